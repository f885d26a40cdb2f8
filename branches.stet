// Duplicates branches of a tree whose nodes refer to one another.

pub module

import ./errors
import ./fresh
import ./references
import ./reuse { Matcher }
import ./tree { Gap }

pub type Tree<Id, Kind, Value> = tree.Tree<Id, Kind, Value>
pub type Node<Id, Kind, Value> = tree.Node<Id, Kind, Value>
pub type Reference<Id, Kind> = tree.Reference<Id, Kind>
pub type Place<Id> = tree.Place<Id>
pub type Policy = references.Policy
pub type LooseReference<Id> = references.LooseReference<Id>
pub type Reason = references.Reason
pub type TreeError<Id> = errors.TreeError<Id>
pub type CopyError<Id> = errors.CopyError<Id>

pub data Copied<Id: Key + Copy + Owned, Kind: Key + Copy + Owned, Value: Copy + Owned> {
  tree: Tree<Id, Kind, Value>,
  // From each node's identifier in the source to the one in the new tree.
  new_ids: Map<Id, Id>,
  // The keys of `new_ids` that weren't copied, because the destination already had their equals.
  reused: Set<Id>,
  // Every reference that has been left without a target.
  loose: List<LooseReference<Id>>,
}

// Copies the selected nodes and their descendants from `source` into `destination`, which can be
// the same tree. They keep the order that they have in the source. Definitions that are brought
// along go at the end of `definitions_in`, where none is the top level.
pub fn duplicate<Id: Key + Copy + Owned, Kind: Key + Copy + Owned, Value: Key + Copy + Owned>(
  source: Tree<Id, Kind, Value>,
  selection: [Id],
  take destination: Tree<Id, Kind, Value>,
  place: Place<Id>,
  definitions_in: Id?,
  policy: pure fn(Kind) -> Policy,
  fresh_id: fn() -> Id?,
) -> Copied<Id, Kind, Value> fails CopyError<Id> {
  duplicate_by(
    source,
    selection,
    destination,
    place,
    definitions_in,
    policy,
    fresh_id,
    value => value,
  )
}

// The same as `duplicate`, except that two values count as equal if their `content` is. That suits
// values that hold floats, or that have a part, such as a label, which shouldn't prevent reuse.
pub fn duplicate_by<Id: Key + Copy + Owned, Kind: Key + Copy + Owned, Value: Copy + Owned, Content: Key + Copy + Owned>(
  source: Tree<Id, Kind, Value>,
  selection: [Id],
  take destination: Tree<Id, Kind, Value>,
  place: Place<Id>,
  definitions_in: Id?,
  policy: pure fn(Kind) -> Policy,
  fresh_id: fn() -> Id?,
  content: pure fn(Value) -> Content,
) -> Copied<Id, Kind, Value> fails CopyError<Id> {
  if selection.first_where(id => not source.has(id)) is some(id) { fail :not_in_source(id) }
  selected = source.reach(selection, _ => false)
  needed = source.in_order(source.reach(selection, kind => policy(kind) is :bring))

  definitions_gap = destination.gap_at_end(definitions_in)
  var gaps = Map<Id, Gap<Id>>(), branch_parents = List<Id?>()
  for id in needed {
    if source.is_root_of(id, selected) {
      gaps[id] = destination.gap_for(id, place)
      branch_parents.push(gaps[id].parent)
    } else if source.is_root_of(id, needed) {
      gaps[id] = definitions_gap
    }
  }

  equals = Matcher.new(source, selected, needed, destination)
    .find_reusable(branch_parents, definitions_in, policy, content)

  // The selection goes first, so that a definition can't come between it and its place.
  originals = needed.keys().filter(id => not equals.has(id)).sorted_by(id => not selected.has(id))

  // A new node mustn't take an identifier that a dangling reference names, or it would become that
  // reference's target by accident.
  var taken = destination.mentioned_ids()
  for id in originals {
    for reference in source.by_id[id].references {
      if reference.target is some(target) and not needed.has(target) { taken.add(target) }
    }
  }

  var new_ids = fresh.assign(originals, taken, fresh_id)
  for id, equal in equals { new_ids[id] = equal }
  destination.insert_all(originals.map(id => {
    node = source.by_id[id]
    gap = gaps.get(id) else Gap { parent: node.parent.map(parent => new_ids[parent]), after: none }
    redirected = node.references.map(reference => references.redirect(reference, new_ids, policy))
    (
      Node { id: new_ids[id], parent: gap.parent, value: node.value, references: redirected },
      gap.after,
    )
  }))

  loose = references.find_loose(source, originals, new_ids, destination)
  Copied { tree: destination, new_ids, reused: Set.of(equals.keys()), loose }
}
