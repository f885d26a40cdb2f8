// Document order, in which each node is followed by its descendants.

part of tree

// Returns all the nodes in document order.
pub fn Tree.nodes(self) -> List<Node<Id, Kind, Value>> {
  claim result.size == @by_id.size and result.all_distinct(node => node.id)
  claim every node in result { identical(@by_id.get(node.id), some(node)) }
  claim every id, _ in @by_id {
    any node in result { node.id == id }
  }

  claim never panics
  claim terminates

  order = @order()
  proof pigeonhole(order.keys(), id => id, @by_id.keys())
  proof pigeonhole(@by_id.keys(), id => id, order.keys())
  order.map(id => @by_id[id])
}

// Returns the identifiers in document order. A Set can also say where each one is.
internal fn Tree.order(self) -> Set<Id> {
  claim every id: Id { result.has(id) == @has(id) }
  claim @is_document_order(result)
  claim never panics
  claim terminates

  var order = Set<Id>(), pending = @children(none).reversed()
  order.reserve(@by_id.size)

  // The top level is all that's waiting at first.
  proof @walk_starts(order, pending)

  // If the condition did the popping, an importer couldn't prove that this ends.
  while not pending.is_empty() {
    // No node is on the stack twice, or after its visit, so each pass visits a new one.
    invariant @is_walking(order, pending) and order.size <= @by_id.size
    decreases @by_id.size - order.size

    id = pending.remove(pending.size - 1)
    spec (visited, waiting, top) = (order, pending + [id], id)
    order.add(id)
    for child in reverse @children(id) { pending.push(child) }
    proof @walk_goes_on(visited, waiting, top, order, pending)
  }

  proof @walk_ends(order, pending)
  order
}

// Puts the nodes of some whole branches in document order.
internal fn Tree.in_order(self, ids: Set<Id>) -> Set<Id> {
  proved require @are_branches(ids)
  claim every id: Id { result.has(id) == ids.has(id) }
  claim @is_document_order(result)
  claim never panics
  claim terminates

  order = @order()
  sorted = ids.keys().sorted_by(id => order.position(id) else panic("the node is in this tree"))
  ordered = Set.of(sorted)
  prove every id: Id { ordered.has(id) == ids.has(id) }
  prove ordered.keys() == sorted
  proof @branches_keep_their_order(order, ordered)
  ordered
}

// Whether these are nodes of the tree, with all their descendants.
internal spec fn Tree.are_branches(self, ids: Set<Id>) -> Bool {
  every id in ids {
    @has(id) and every child in @children(id) { ids.has(child) }
  }
}

// A position in an order. The top level comes before them all, as does a node that isn't there.
internal spec fn rank<Id: Key + Copy + Owned>(order: Set<Id>, id: Id?) -> Int {
  if id is some(key) and order.position(key) is some(at) { at } else { -1 }
}

internal spec fn Tree.sibling_index(self, id: Id) -> Int {
  opaque

  claim if @has(id) {
    0 <= result < @children(@parent_of(id)).size and @children(@parent_of(id))[result] == id
  }

  @children(@parent_of(id)).find(id) else -1
}

// Each node comes after its parent and its older siblings. All that's between it and its parent is
// below that parent.
internal spec fn Tree.is_document_order(self, order: Set<Id>) -> Bool {
  opaque
  every id in order {
    @has(id) and rank(order, @parent_of(id)) < rank(order, id) and every earlier in order {
      if rank(order, earlier) < rank(order, id) { @may_precede(order, earlier, id) }
    }
  }
}

internal spec fn Tree.may_precede(self, order: Set<Id>, earlier: Id, id: Id) -> Bool {
  (if @parent_of(earlier) == @parent_of(id) { @sibling_index(earlier) < @sibling_index(id) })
    and if rank(order, earlier) > rank(order, @parent_of(id)) {
      rank(order, @parent_of(earlier)) >= rank(order, @parent_of(id))
    }
}
