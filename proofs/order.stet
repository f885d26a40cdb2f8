// Why a walk with a stack visits each node once, in document order.

part of tree

internal proof fn Tree.children_are_numbered(self, parent: Id?) {
  claim every at, child in @children(parent) {
    @has(child) and @parent_of(child) == parent and @sibling_index(child) == at
  }
}

// The stack holds the nodes that haven't been visited, but whose parents have.
spec fn Tree.is_frontier(self, order: Set<Id>, pending: [Id]) -> Bool {
  opaque
  has_parents_first(@by_id, order) and has_no_repeat(pending) and every id: Id {
    pending.has(id)
      == (@has(id)
        and not order.has(id)
        and if @parent_of(id) is some(parent) { order.has(parent) })
  }
}

// The children of later nodes are nearer the top of the stack, and so are older siblings.
spec fn Tree.is_stacked(self, order: Set<Id>, pending: [Id]) -> Bool {
  opaque
  every j, upper in pending {
    every i in 0..j {
      rank(order, @parent_of(pending[i])) <= rank(order, @parent_of(upper))
        and if @parent_of(pending[i]) == @parent_of(upper) {
          @sibling_index(upper) < @sibling_index(pending[i])
        }
    }
  }
}

spec fn Tree.may_all_precede(self, order: Set<Id>, pending: [Id]) -> Bool {
  opaque
  every id in pending {
    every earlier in order { @may_precede(order, earlier, id) }
  }
}

spec fn Tree.is_walking(self, order: Set<Id>, pending: [Id]) -> Bool {
  @is_frontier(order, pending)
    and @is_stacked(order, pending)
    and @may_all_precede(order, pending)
    and @is_document_order(order)
}

proof fn Tree.walk_starts(self, order: Set<Id>, pending: [Id]) {
  require order.is_empty(), pending == @children(none).reversed()
  claim @is_walking(order, pending)

  unfold @is_frontier(order, pending)
}

// Whether one pass, which visits `id`, leads from the first order and stack to the second.
spec fn Tree.is_pass(
  self,
  visited: Set<Id>,
  waiting: [Id],
  id: Id,
  order: Set<Id>,
  pending: [Id],
) -> Bool {
  waiting.last() == id
    and pending == waiting[..waiting.size - 1] + @children(id).reversed()
    and if not visited.has(id) {
      order.size == visited.size + 1 and every each: Id {
        rank(order, each) == if each == id { visited.size } else { rank(visited, each) }
      }
    }
}

proof fn Tree.walk_goes_on(
  self,
  visited: Set<Id>,
  waiting: [Id],
  id: Id,
  order: Set<Id>,
  pending: [Id],
) {
  require @is_walking(visited, waiting), @is_pass(visited, waiting, id, order, pending)
  claim @is_walking(order, pending) and visited.size < order.size <= @by_id.size

  @children_are_numbered(id)
  kept = waiting.size - 1
  prove has_parents_first(@by_id, visited) and has_no_repeat(waiting) and every each in waiting {
    @has(each)
      and not visited.has(each)
      and if @parent_of(each) is some(parent) { visited.has(parent) }
  } by {
    unfold @is_frontier(visited, waiting)
  }

  prove not visited.has(id)
  prove every each: Id { order.has(each) == (each == id or visited.has(each)) }
  pigeonhole(order.keys(), each => each, @by_id.keys())
  prove every at in 0..kept {
    pending[at] == waiting[at]
      and @parent_of(pending[at]) != id
      and rank(order, @parent_of(pending[at])) == rank(visited, @parent_of(pending[at]))
  }

  prove every at in kept..pending.size {
    @parent_of(pending[at]) == id and @sibling_index(pending[at]) == pending.size - 1 - at
  }

  prove every each in order {
    rank(order, @parent_of(each)) == rank(visited, @parent_of(each)) and @parent_of(each) != id
  }

  prove @is_frontier(order, pending) by {
    unfold @is_frontier(visited, waiting)
    prove has_parents_first(@by_id, order)
    prove has_no_repeat(pending)
    prove every each: Id { @children(id).has(each) == (@parent_of(each) == id) }
    prove every each: Id {
      pending.has(each) == ((waiting.has(each) and each != id) or @children(id).has(each))
    }

    unfold @is_frontier(order, pending)
  }

  prove @is_stacked(order, pending) by {
    unfold @is_stacked(visited, waiting)
    unfold @is_stacked(order, pending)
  }

  prove @may_all_precede(order, pending) by {
    unfold @is_stacked(visited, waiting)
    unfold @may_all_precede(visited, waiting)
    unfold @may_all_precede(order, pending)
  }

  prove @is_document_order(order) by {
    unfold @may_all_precede(visited, waiting)
    unfold @is_document_order(visited)
    unfold @is_document_order(order)
  }
}

proof fn Tree.walk_ends(self, order: Set<Id>, pending: [Id]) {
  require @is_frontier(order, pending), pending.is_empty()
  claim every id: Id { order.has(id) == @has(id) }

  unfold @is_frontier(order, pending)

  // The parent of a node that was missed was missed too.
  @loop_is_empty(@by_id.keys().filter(id => not order.has(id)))
}

proof fn Tree.branches_keep_their_order(self, order: Set<Id>, ids: Set<Id>) {
  require @is_document_order(order), @are_branches(ids), every id: Id { order.has(id) == @has(id) }
  require every j in 0..ids.size {
    every i in 0..j { rank(order, ids.key_at(i)) <= rank(order, ids.key_at(j)) }
  }

  claim @is_document_order(ids)

  prove every a in ids {
    every b in ids {
      (rank(ids, a) < rank(ids, b)) == (rank(order, a) < rank(order, b))
    }
  }

  prove every id in ids { rank(ids, @parent_of(id)) < rank(ids, id) } by {
    @parent_is_first(order, id)
  }

  prove every id in ids {
    every earlier in ids {
      if rank(ids, earlier) < rank(ids, id) { @may_precede(ids, earlier, id) }
    }
  } by {
    @precedes(order, earlier, id)
    if @parent_of(id) is some(parent)
        and ids.has(parent)
        and rank(ids, parent) < rank(ids, earlier) {
      @parent_is_first(order, earlier)
      if @parent_of(earlier) is some(above) { @branch_has_no_hole(order, ids, id, above) }
    }
  }

  unfold @is_document_order(ids)
}

// A branch has all that's between one of its nodes and that node's child.
proof fn Tree.branch_has_no_hole(self, order: Set<Id>, ids: Set<Id>, child: Id, id: Id) {
  require @is_document_order(order), @are_branches(ids), rank(ids, @parent_of(child)) >= 0
  require 0 <= rank(order, @parent_of(child)) <= rank(order, id) < rank(order, child)
  decreases rank(order, id)
  claim ids.has(id)

  @precedes(order, id, child)
  if @parent_of(child) != id and @parent_of(id) is some(parent) {
    @branch_has_no_hole(order, ids, child, parent)
  }
}

internal proof fn Tree.parent_is_first(self, order: Set<Id>, id: Id) {
  require @is_document_order(order), order.has(id)
  claim @has(id) and rank(order, @parent_of(id)) < rank(order, id)
}

internal proof fn Tree.precedes(self, order: Set<Id>, earlier: Id, id: Id) {
  require @is_document_order(order), 0 <= rank(order, earlier) < rank(order, id)
  claim @may_precede(order, earlier, id)
}

internal proof fn Tree.branches_have_descendants(self, ids: List<Id>, roots: [Id], id: Id) {
  require every parent in ids {
    every child in @children(parent) { ids.has(child) }
  }

  require (every root in roots { ids.has(root) }), @is_within(roots, id)
  claim ids.has(id)

  prove @is_closed(roots, ids, (_, _) => false)

  unfold @leads_to(roots, id, (_, _) => false)
}

internal proof fn Tree.within_is_closed(self, roots: [Id]) {
  claim every root in roots { @is_within(roots, root) }
  claim every id: Id {
    if @parent_of(id) is some(parent) and @is_within(roots, parent) { @is_within(roots, id) }
  }
}

internal proof fn Tree.same_roots_hold_the_same(self, roots: [Id], others: [Id]) {
  require every id: Id { roots.has(id) == others.has(id) }
  claim every id: Id { @is_within(roots, id) == @is_within(others, id) }
}
