// Where in a tree new nodes go, and putting them there.

part of tree

// In `first_in` and `last_in`, none stands for the top level. `after_originals` is for duplicating
// within one document, and puts each branch right after the one that it was copied from.
pub type Place<Id> = first_in(Id?) | last_in(Id?) | after(Id) | after_originals

// The node that the destination needs, for the copy of a branch to go in this place.
pub spec fn Place.anchor(self, branch: Id) -> Id? {
  match self {
    :first_in(parent) | :last_in(parent) => parent
    :after(sibling) => some(sibling)
    :after_originals => some(branch)
  }
}

// A gap among a parent's children. With no `after`, it's the one before the first child.
internal data Gap<Id: Key + Copy + Owned> { parent: Id?, after: Id? }

// The parent that a place gives to the copy of a branch.
pub spec fn Tree.parent_at(self, branch: Id, place: Place<Id>) -> Id? {
  match place {
    :first_in(parent) | :last_in(parent) => parent
    :after(sibling) => @parent_of(sibling)
    :after_originals => @parent_of(branch)
  }
}

// Returns the gap in this tree where the copy of a branch goes.
internal fn Tree.gap_for(self, branch: Id, place: Place<Id>) -> Gap<Id> fails CopyError<Id> {
  claim if succeeds {
    @has_gap(result) and result.parent == @parent_at(branch, place)
  }

  claim if place.anchor(branch) is some(id) and not @has(id) {
    fails :not_in_destination(absent) and absent == id
  } else {
    succeeds
  }

  match place {
    :first_in(parent) => Gap { ..@gap_at_end(parent), after: none }
    :last_in(parent) => @gap_at_end(parent)
    :after(sibling) => @gap_after(sibling)
    :after_originals => @gap_after(branch)
  }
}

internal fn Tree.gap_at_end(self, parent: Id?) -> Gap<Id> fails CopyError<Id> {
  claim if succeeds { @has_gap(result) and result.parent == parent }

  if parent is some(id) and not @has(id) { fail :not_in_destination(id) }
  Gap { parent, after: @children(parent).last() }
}

fn Tree.gap_after(self, sibling: Id) -> Gap<Id> fails CopyError<Id> {
  node = @by_id.get(sibling) else fail :not_in_destination(sibling)
  Gap { parent: node.parent, after: sibling }
}

// A new node, and the sibling that it goes after.
internal data Arrival<Id: Key + Copy + Owned, Kind: Key + Copy + Owned, Value: Copy + Owned> {
  node: Node<Id, Kind, Value>,
  after: Id?,
}

internal spec fn Tree.has_gap(self, gap: Gap<Id>) -> Bool {
  (if gap.parent is some(parent) { @has(parent) })
    and if gap.after is some(sibling) { @children(gap.parent).has(sibling) }
}

// Whether each arrival is new, and goes in a gap of this tree or under another arrival.
internal spec fn Tree.has_room_for(self, arrivals: Map<Id, Arrival<Id, Kind, Value>>) -> Bool {
  opaque
  every id, arrival in arrivals {
    arrival.node.id == id
      and not @has(id)
      and (@has_gap(arrival.gap())
        or (arrival.after is none and arrival.node.parent is some(parent) and arrivals.has(parent)))
  }
}

internal spec fn form_no_loop<Id: Key + Copy + Owned, Kind: Key + Copy + Owned, Value: Copy + Owned>(
  arrivals: Map<Id, Arrival<Id, Kind, Value>>,
) -> Bool {
  opaque
  every ids: List<Id> {
    if every id in ids {
      arrivals.get(id)?.node.parent is some(parent) and ids.has(parent)
    } {
      ids.is_empty()
    }
  }
}

internal fn Arrival.gap(self) -> Gap<Id> { Gap { parent: @node.parent, after: @after } }

// Adds new nodes, which are keyed by their identifiers. Those that go in the same gap keep their
// order.
internal fn Tree.insert_all(edit self, arrivals: Map<Id, Arrival<Id, Kind, Value>>) {
  proved require @has_room_for(arrivals), form_no_loop(arrivals)
  claim every id, arrival in arrivals { identical(@by_id.get(id), some(arrival.node)) }
  claim every id: Id {
    arrivals.has(id) or identical(@by_id.get(id), (old @by_id).get(id))
  }

  claim every parent: Id? { keeps_order(@children(parent), (old self).children(parent)) }
  claim never panics

  for id, arrival in arrivals {
    invariant every done, each in arrivals {
      _rest.has(done) or identical(@by_id.get(done), some(each.node))
    }

    @by_id[id] = arrival.node
  }

  fillings = by_gap(arrivals)
  proof fillings_fit(old self, arrivals, fillings)
  fill_gaps(edit @children_of, fillings)
  proof arrivals_are_listed(old self, arrivals, fillings, @by_id, @children_of)
  proof arrivals_close_no_loop(old self, arrivals, @by_id)
}

fn by_gap<Id: Key + Copy + Owned, Kind: Key + Copy + Owned, Value: Copy + Owned>(
  arrivals: Map<Id, Arrival<Id, Kind, Value>>,
) -> Map<Gap<Id>, List<Id>> {
  claim is_grouping_of(result, arrivals)

  var fillings = Map<Gap<Id>, List<Id>>()
  for id, arrival in arrivals {
    invariant every done, each in arrivals {
      _rest.has(done) or (fillings.get(each.gap()) is some(ids) and ids.has(done))
    }

    invariant every gap, ids in fillings {
      not ids.is_empty() and has_no_repeat(ids) and every done in ids {
        not _rest.has(done) and arrivals.get(done) is some(each) and each.gap() == gap
      }
    }

    fillings.get_or_insert(arrival.gap(), []).push(id)
  }

  fillings
}

fn fill_gaps<Id: Key + Copy + Owned>(
  edit children_of: Map<Id?, List<Id>>,
  fillings: Map<Gap<Id>, List<Id>>,
) {
  proved require every parent: Id? { can_fill(parent, listed(children_of, parent), fillings) }
  claim every parent: Id? {
    is_filled(listed(children_of, parent), parent, listed(old children_of, parent), fillings)
  }

  claim every parent, _ in children_of {
    (old children_of).has(parent) or any gap, _ in fillings { gap.parent == parent }
  }

  parents = Set.of(fillings.map((gap, _) => gap.parent))
  for parent in parents {
    invariant every each: Id? {
      if parents.has(each) and not _rest.has(each) {
        is_filled(listed(children_of, each), each, listed(old children_of, each), fillings)
      } else {
        identical(children_of.get(each), (old children_of).get(each))
      }
    }

    children_of[parent] = filled(parent, listed(children_of, parent), fillings)
  }

  prove every gap, _ in fillings { parents.has(gap.parent) }
  prove every parent: Id? {
    if not parents.has(parent) {
      is_filled(listed(old children_of, parent), parent, listed(old children_of, parent), fillings)
    }
  }
}

// Returns a parent's children, with the new nodes in the gaps among them.
fn filled<Id: Key + Copy + Owned>(
  parent: Id?,
  siblings: [Id],
  fillings: Map<Gap<Id>, List<Id>>,
) -> List<Id> {
  proved require can_fill(parent, siblings, fillings)
  claim is_filled(result, parent, siblings, fillings)

  proof unfold can_fill(parent, siblings, fillings)
  var children = List<Id>()
  children.extend(listed(fillings, Gap { parent, after: none }))
  for at, child in siblings {
    invariant has_no_repeat(children)
    invariant children.filter(id => siblings.has(id)) == siblings[..at]
    invariant every id in siblings { children.has(id) == siblings[..at].has(id) }
    invariant every gap, ids in fillings {
      every id in ids {
        children.has(id)
          == (gap.parent == parent
            and if gap.after is some(sibling) { siblings[..at].has(sibling) })
      }
    }

    invariant every id in children {
      siblings.has(id) or any _, ids in fillings { ids.has(id) }
    }

    children.push(child)
    children.extend(listed(fillings, Gap { parent, after: child }))
  }

  children
}

// Whether a list has all that it had before, in the same order.
pub spec fn keeps_order<Id: Key + Copy + Owned>(now: [Id], before: [Id]) -> Bool {
  opaque
  now.filter(id => before.has(id)) == before
}
