// Decides which nodes are copied, which are reused, and where the copies go.

part proofs/plan

import ./errors { CopyError }
import ./fresh
import ./references { Policy, is_copy_of, redirect }
import ./reuse { Matcher }
import ./tree { Arrival, Gap, Node, Place, Reference, Tree }

internal data Plan<Id: Key + Copy + Owned> {
  // The nodes to copy, in the order that they arrive.
  originals: Set<Id>,
  // From each node that's reused to its counterpart in the destination.
  equals: Map<Id, Id>,
  // Where each outermost branch goes. Any other node goes under its parent's copy.
  gaps: Map<Id, Gap<Id>>,
}

internal fn make_plan<Id: Key + Copy + Owned, Kind: Key + Copy + Owned, Value: Copy + Owned, Content: Key + Copy + Owned>(
  source: Tree<Id, Kind, Value>,
  selection: [Id],
  destination: Tree<Id, Kind, Value>,
  place: Place<Id>,
  definitions_in: Id?,
  policy: pure fn(Kind) -> Policy,
  content: pure fn(Value) -> Content,
) -> Plan<Id> fails CopyError<Id> {
  claim if succeeds {
    (every id in selection { result.originals.has(id) })
      and every id in result.originals { not result.equals.has(id) }
  }

  claim if succeeds {
    every id: Id {
      if result.has(id) {
        (every child in source.children(id) { result.has(child) })
          and source.by_id.get(id) is some(node)
          and every reference in node.references {
            if reference.target is some(target)
                and source.has(target)
                and policy(reference.kind) is :bring {
              result.has(target)
            }
          }
      }
    }
  }

  claim if succeeds {
    every _, equal in result.equals { destination.has(equal) }
  }

  claim if succeeds { result.has_places(source, destination) }

  if selection.first_where(id => not source.has(id)) is some(id) { fail :not_in_source(id) }
  selected = source.reach(selection, _ => false)
  needed = source.in_order(source.reach(selection, kind => policy(kind) is :bring))

  definitions_gap = destination.gap_at_end(definitions_in)
  var gaps = Map<Id, Gap<Id>>(), branch_parents = List<Id?>()
  for id in needed {
    invariant every _, gap in gaps { destination.has_gap(gap) }
    invariant every done in needed {
      _rest.has(done) or gaps.has(done) or not source.is_root_of(done, needed)
    }

    if source.is_root_of(id, selected) {
      gaps[id] = destination.gap_for(id, place)
      branch_parents.push(gaps[id].parent)
    } else if source.is_root_of(id, needed) {
      gaps[id] = definitions_gap
    }
  }

  equals = Matcher.new(source, selected, needed, destination)
    .find_reusable(branch_parents, definitions_in, policy, content)

  // The selection goes first, so that a definition can't come between it and its place.
  originals = needed.filter(id => selected.has(id)).union(needed.filter(id => not equals.has(id)))
  prove every id, _ in equals { needed.has(id) and not selected.has(id) }
  prove every id: Id { originals.has(id) == (needed.has(id) and not equals.has(id)) }
  prove every id in needed {
    source.is_closed_at(id, needed, kind => policy(kind) is :bring)
  }

  Plan { originals, equals, gaps }
}

internal fn Plan.has(self, id: Id) -> Bool { @originals.has(id) or @equals.has(id) }

// Whether each copy has a gap in the destination, or else a parent to go under.
internal spec fn Plan.has_places<Id, Kind: Key + Copy + Owned, Value: Copy + Owned>(
  self,
  source: Tree<Id, Kind, Value>,
  destination: Tree<Id, Kind, Value>,
) -> Bool {
  (every _, gap in @gaps { destination.has_gap(gap) }) and every id in @originals {
    @gaps.has(id) or (source.parent_of(id) is some(parent) and @has(parent))
  }
}

// Returns the identifiers that a new node mustn't have. They include those that dangling references
// name, since the node would become their target by accident. One that's cleared names nothing.
internal fn Plan.taken_ids<Id, Kind: Key + Copy + Owned, Value: Copy + Owned>(
  self,
  source: Tree<Id, Kind, Value>,
  destination: Tree<Id, Kind, Value>,
  policy: pure fn(Kind) -> Policy,
) -> Set<Id> {
  claim every id, node in destination.by_id {
    result.has(id) and every reference in node.references {
      if reference.target is some(target) { result.has(target) }
    }
  }

  claim every id in @originals { @is_covered(id, source, policy, result) }

  var taken = Set<Id>()
  for id, node in destination.by_id {
    taken.add(id)
    taken.extend(node.targets())
  }

  for id in @originals {
    invariant every done in @originals {
      _rest.has(done) or @is_covered(done, source, policy, taken)
    }

    taken.extend(source.by_id[id].references.filter_map(each => @kept_target(each, policy)))
  }

  taken
}

// Returns a reference's target, if its copy will name that same identifier.
fn Plan.kept_target<Id, Kind: Key + Copy + Owned>(
  self,
  reference: Reference<Id, Kind>,
  policy: pure fn(Kind) -> Policy,
) -> Id? {
  target = try reference.target
  if @has(target) or policy(reference.kind) is :clear { none } else { target }
}

// Whether each of a node's references is cleared, or names a node in the plan or one that's taken.
internal spec fn Plan.is_covered<Id, Kind: Key + Copy + Owned, Value: Copy + Owned>(
  self,
  id: Id,
  source: Tree<Id, Kind, Value>,
  policy: pure fn(Kind) -> Policy,
  taken: Set<Id>,
) -> Bool {
  source.by_id.get(id) is some(node) and every reference in node.references {
    if reference.target is some(target) and policy(reference.kind) is not :clear {
      @has(target) or taken.has(target)
    }
  }
}

// Returns the table from old identifiers to new ones.
internal fn Plan.assign_ids(self, taken: Set<Id>, fresh_id: fn() -> Id?) -> Map<Id, Id>
    fails CopyError<Id> {
  proved require every id in @originals { not @equals.has(id) }
  claim if succeeds {
    every id: Id { result.has(id) == @has(id) }
  }

  claim if succeeds {
    every id in @originals { result.get(id) is some(new_id) and not taken.has(new_id) }
  }

  claim if succeeds {
    every id, equal in @equals { result.get(id) == equal }
  }

  claim if succeeds { @keeps_apart(result) }

  var new_ids = fresh.assign(@originals, taken, fresh_id)
  spec drawn = new_ids
  for id, equal in @equals {
    invariant every original in @originals { new_ids.get(original) == drawn.get(original) }

    new_ids[id] = equal
  }

  new_ids
}

internal spec fn Plan.keeps_apart(self, new_ids: Map<Id, Id>) -> Bool {
  every a in @originals {
    every b in @originals { a == b or new_ids.get(a) != new_ids.get(b) }
  }
}

// Makes the copies, keyed by their new identifiers.
internal fn Plan.arrivals<Id, Kind: Key + Copy + Owned, Value: Copy + Owned>(
  self,
  source: Tree<Id, Kind, Value>,
  new_ids: Map<Id, Id>,
  policy: pure fn(Kind) -> Policy,
) -> Map<Id, Arrival<Id, Kind, Value>> {
  proved require @keeps_apart(new_ids)
  claim every id in @originals { @has_copy(result, id, source, new_ids, policy) }
  claim every new_id, arrival in result { arrival.node.id == new_id }
  claim every new_id, _ in result {
    any id in @originals { new_ids.get(id) == new_id }
  }

  var arrivals = Map<Id, Arrival<Id, Kind, Value>>()
  for id in @originals {
    invariant every done in @originals {
      _rest.has(done) or @has_copy(arrivals, done, source, new_ids, policy)
    }

    invariant every new_id, _ in arrivals {
      any done in @originals { new_ids.get(done) == new_id }
    }

    original = source.by_id[id]
    gap = @gaps.get(id)
      else Gap { parent: original.parent.map(parent => new_ids[parent]), after: none }
    node = Node {
      id: new_ids[id],
      parent: gap.parent,
      value: original.value,
      references: original.references.map(reference => redirect(reference, new_ids, policy)),
    }

    prove is_copy_of(node, original, new_ids, policy)
    arrivals[node.id] = Arrival { node, after: gap.after }
  }

  arrivals
}

internal spec fn Plan.has_copy<Id, Kind: Key + Copy + Owned, Value: Copy + Owned>(
  self,
  arrivals: Map<Id, Arrival<Id, Kind, Value>>,
  id: Id,
  source: Tree<Id, Kind, Value>,
  new_ids: Map<Id, Id>,
  policy: pure fn(Kind) -> Policy,
) -> Bool {
  source.by_id.get(id) is some(original)
    and new_ids.get(id) is some(new_id)
    and arrivals.get(new_id) is some(arrival)
    and arrival.node.id == new_id
    and is_copy_of(arrival.node, original, new_ids, policy)
    and if @gaps.get(id) is some(gap) {
      arrival.gap() == gap
    } else {
      arrival.after is none
        and if original.parent is some(parent) { arrival.node.parent == new_ids.get(parent) }
    }
}
