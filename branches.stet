// Duplicates branches of a tree whose nodes refer to one another.

pub module

import ./errors
import ./fresh
import ./references
import ./tree { Gap }

pub type Tree<Id, Kind, Value> = tree.Tree<Id, Kind, Value>
pub type Node<Id, Kind, Value> = tree.Node<Id, Kind, Value>
pub type Reference<Id, Kind> = tree.Reference<Id, Kind>
pub type Place<Id> = tree.Place<Id>
pub type Policy = references.Policy
pub type LooseReference<Id> = references.LooseReference<Id>
pub type Reason = references.Reason
pub type TreeError<Id> = errors.TreeError<Id>
pub type CopyError<Id> = errors.CopyError<Id>

pub data Copied<Id: Key + Copy + Owned, Kind: Key + Copy + Owned, Value: Copy + Owned> {
  tree: Tree<Id, Kind, Value>,
  // From each node's identifier in the source to the one in the new tree.
  new_ids: Map<Id, Id>,
  // Every reference that has been left without a target.
  loose: List<LooseReference<Id>>,
}

// Copies the selected nodes and their descendants from `source` into `destination`, which can be
// the same tree. They keep the order that they have in the source. Definitions that are brought
// along go at the end of `definitions_in`, where none is the top level.
pub fn duplicate<Id: Key + Copy + Owned, Kind: Key + Copy + Owned, Value: Copy + Owned>(
  source: Tree<Id, Kind, Value>,
  selection: [Id],
  take destination: Tree<Id, Kind, Value>,
  place: Place<Id>,
  definitions_in: Id?,
  policy: pure fn(Kind) -> Policy,
  fresh_id: fn() -> Id?,
) -> Copied<Id, Kind, Value> fails CopyError<Id> {
  if selection.first_where(id => not source.has(id)) is some(id) { fail :not_in_source(id) }
  definitions_gap = destination.gap_at_end(definitions_in)
  selected = source.reach(selection, _ => false)
  needed = source.reach(selection, kind => policy(kind) is :bring)
  originals = source.in_order(needed)

  var gaps = Map<Id, Gap<Id>>()
  for id in originals {
    if source.is_root_of(id, selected) {
      gaps[id] = destination.gap_for(id, place)
    } else if source.is_root_of(id, needed) {
      gaps[id] = definitions_gap
    }
  }

  // A new node mustn't take an identifier that a dangling reference names, or it would become that
  // reference's target by accident.
  var taken = destination.mentioned_ids()
  for id in originals {
    for reference in source.by_id[id].references {
      if reference.target is some(target) and not needed.has(target) { taken.add(target) }
    }
  }

  new_ids = fresh.assign(originals, taken, fresh_id)
  destination.insert_all(originals.map(id => {
    node = source.by_id[id]
    gap = gaps.get(id) else Gap { parent: node.parent.map(parent => new_ids[parent]), after: none }
    redirected = node.references.map(reference => references.redirect(reference, new_ids, policy))
    (
      Node { id: new_ids[id], parent: gap.parent, value: node.value, references: redirected },
      gap.after,
    )
  }))

  loose = references.find_loose(source, originals, new_ids, destination)
  Copied { tree: destination, new_ids, loose }
}
