// Where in a tree new nodes go, and putting them there.

part of tree

// In `first_in` and `last_in`, none stands for the top level. `after_originals` is for duplicating
// within one document, and puts each branch right after the one that it was copied from.
pub type Place<Id> = first_in(Id?) | last_in(Id?) | after(Id) | after_originals

// A gap among a parent's children. With no `after`, it's the one before the first child.
internal data Gap<Id: Key + Copy + Owned> { parent: Id?, after: Id? }

// Returns the gap in this tree where the copy of a branch goes.
internal fn Tree.gap_for(self, branch: Id, place: Place<Id>) -> Gap<Id> fails CopyError<Id> {
  match place {
    :first_in(parent) => Gap { ..@gap_at_end(parent), after: none }
    :last_in(parent) => @gap_at_end(parent)
    :after(sibling) => @gap_after(sibling)
    :after_originals => @gap_after(branch)
  }
}

internal fn Tree.gap_at_end(self, parent: Id?) -> Gap<Id> fails CopyError<Id> {
  if parent is some(id) and not @has(id) { fail :not_in_destination(id) }
  Gap { parent, after: @children(parent).last() }
}

fn Tree.gap_after(self, sibling: Id) -> Gap<Id> fails CopyError<Id> {
  node = @by_id.get(sibling) else fail :not_in_destination(sibling)
  Gap { parent: node.parent, after: sibling }
}

// A new node, and the sibling that it goes after.
internal data Arrival<Id: Key + Copy + Owned, Kind: Key + Copy + Owned, Value: Copy + Owned> {
  node: Node<Id, Kind, Value>,
  after: Id?,
}

// Adds new nodes, which are keyed by their identifiers. Those that go in the same gap keep their
// order.
internal fn Tree.insert_all(edit self, arrivals: Map<Id, Arrival<Id, Kind, Value>>) {
  proved require every id, arrival in arrivals { arrival.node.id == id }
  claim every id, arrival in arrivals { identical(@by_id.get(id), some(arrival.node)) }
  claim every id: Id {
    arrivals.has(id) or identical(@by_id.get(id), (old @by_id).get(id))
  }

  var fillings = Map<Gap<Id>, List<Id>>(), parents = Set<Id?>()
  for id, Arrival { node, after } in arrivals {
    invariant every _, ids in fillings { @has_all(ids) }
    invariant every done, arrival in arrivals {
      _rest.has(done) or identical(@by_id.get(done), some(arrival.node))
    }

    fillings.get_or_insert(Gap { parent: node.parent, after }, []).push(id)
    parents.add(node.parent)
    @by_id[id] = node
  }

  for parent in parents { @children_of[parent] = @filled(parent, fillings) }
}

// Returns a parent's children, with the new nodes in the gaps among them.
fn Tree.filled(self, parent: Id?, fillings: Map<Gap<Id>, List<Id>>) -> List<Id> {
  proved require every _, ids in fillings { @has_all(ids) }
  claim @has_all(result)

  var children = List<Id>()
  if fillings.get(Gap { parent, after: none }) is some(ids) { children.extend(ids) }
  for child in @children(parent) {
    children.push(child)
    if fillings.get(Gap { parent, after: child }) is some(ids) { children.extend(ids) }
  }

  children
}

spec fn Tree.has_all(self, ids: [Id]) -> Bool {
  every id in ids { @by_id.has(id) }
}
