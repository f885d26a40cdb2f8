// Decides which nodes are copied, which are reused, and where the copies go.

import ./errors { CopyError }
import ./references { Policy }
import ./reuse { Matcher }
import ./tree { Gap, Place, Tree }

internal data Plan<Id: Key + Copy + Owned> {
  // The nodes to copy, in the order that they arrive.
  originals: Set<Id>,
  // From each node that's reused to its counterpart in the destination.
  equals: Map<Id, Id>,
  // Where each outermost branch goes. Any other node goes under its parent's copy.
  gaps: Map<Id, Gap<Id>>,
}

internal fn make_plan<Id: Key + Copy + Owned, Kind: Key + Copy + Owned, Value: Copy + Owned, Content: Key + Copy + Owned>(
  source: Tree<Id, Kind, Value>,
  selection: [Id],
  destination: Tree<Id, Kind, Value>,
  place: Place<Id>,
  definitions_in: Id?,
  policy: pure fn(Kind) -> Policy,
  content: pure fn(Value) -> Content,
) -> Plan<Id> fails CopyError<Id> {
  if selection.first_where(id => not source.has(id)) is some(id) { fail :not_in_source(id) }
  selected = source.reach(selection, _ => false)
  needed = source.in_order(source.reach(selection, kind => policy(kind) is :bring))

  definitions_gap = destination.gap_at_end(definitions_in)
  var gaps = Map<Id, Gap<Id>>(), branch_parents = List<Id?>()
  for id in needed {
    if source.is_root_of(id, selected) {
      gaps[id] = destination.gap_for(id, place)
      branch_parents.push(gaps[id].parent)
    } else if source.is_root_of(id, needed) {
      gaps[id] = definitions_gap
    }
  }

  equals = Matcher.new(source, selected, needed, destination)
    .find_reusable(branch_parents, definitions_in, policy, content)

  // The selection goes first, so that a definition can't come between it and its place.
  originals = needed.filter(id => selected.has(id)).union(needed.filter(id => not equals.has(id)))
  Plan { originals, equals, gaps }
}

// Returns the identifiers that a new node mustn't have. They include those that dangling references
// name, since the node would become their target by accident.
internal fn Plan.taken_ids<Id, Kind: Key + Copy + Owned, Value: Copy + Owned>(
  self,
  source: Tree<Id, Kind, Value>,
  destination: Tree<Id, Kind, Value>,
) -> Set<Id> {
  var taken = Set<Id>()
  for id, node in destination.by_id {
    taken.add(id)
    taken.extend(node.targets())
  }

  for id in @originals {
    for target in source.by_id[id].targets() {
      if not @originals.has(target) and not @equals.has(target) { taken.add(target) }
    }
  }

  taken
}
