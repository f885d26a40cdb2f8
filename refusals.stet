// The terms of the claims that say when a copy is refused.

import ./errors { CopyError }
import ./names { Choice, name_at }
import ./references { Policy, is_needed, would_keep }
import ./tree { Place, Tree }

// Whether a failure is about a node that the call names, and that really isn't there.
pub spec fn is_mistake<Id: Key + Copy + Owned, Kind: Key + Copy + Owned, Value: Copy + Owned>(
  problem: CopyError<Id>,
  source: Tree<Id, Kind, Value>,
  selection: [Id],
  destination: Tree<Id, Kind, Value>,
  place: Place<Id>,
  definitions_in: Id?,
) -> Bool {
  match problem {
    :not_in_source(id) => selection.has(id) and not source.has(id)
    :not_in_destination(id) => not destination.has(id)
      and (definitions_in == id or any root: Id {
        source.is_outermost(selection, root) and place.anchor(root) == id
      })
    :out_of_ids
      | :repeated_id(_)
      | :splits_definition(_, _)
      | :names_taken(_)
      | :cannot_rename(_) => false
  }
}

pub spec fn has_no_mistake<Id: Key + Copy + Owned, Kind: Key + Copy + Owned, Value: Copy + Owned>(
  source: Tree<Id, Kind, Value>,
  selection: [Id],
  destination: Tree<Id, Kind, Value>,
  place: Place<Id>,
  definitions_in: Id?,
) -> Bool {
  opaque
  (every id in selection { source.has(id) })
    and (if definitions_in is some(id) { destination.has(id) })
    and every root: Id {
      if source.is_outermost(selection, root) and place.anchor(root) is some(id) {
        destination.has(id)
      }
    }
}

// Whether a failure names a selected branch, and the outermost definition that holds it.
pub spec fn is_split<Id: Key + Copy + Owned, Kind: Key + Copy + Owned, Value: Copy + Owned>(
  problem: CopyError<Id>,
  source: Tree<Id, Kind, Value>,
  selection: [Id],
  policy: pure fn(Kind) -> Policy,
  counterparts: Map<Id, Id?>,
) -> Bool {
  problem is :splits_definition(definition, branch)
    and source.is_outermost(selection, branch)
    and source.parent_of(branch) is some(parent)
    and source.is_within([definition], parent)
    and is_needed(source, selection, policy, counterparts, definition)
    and if source.parent_of(definition) is some(above) {
      not is_needed(source, selection, policy, counterparts, above)
    }
}

// Whether a failure is about nodes with names, which are to be asked about or renamed as it says.
pub spec fn is_for_names<Id: Key + Copy + Owned, Kind: Key + Copy + Owned, Value: Copy + Owned, Name: Key + Copy + Owned>(
  problem: CopyError<Id>,
  source: Tree<Id, Kind, Value>,
  name_of: pure fn(Value) -> Name?,
  choice: pure fn(Name) -> Choice,
) -> Bool {
  opaque
  if problem is :names_taken(ids) {
    not ids.is_empty() and every id in ids {
      name_at(source, id, name_of) is some(name) and choice(name) is :ask
    }
  } else {
    problem is :cannot_rename(id)
      and name_at(source, id, name_of) is some(name)
      and choice(name) is not :ask
  }
}

// Whether the destination has or names each of these, or else a needed node would keep it, or go on
// naming it.
pub spec fn are_in_use<Id: Key + Copy + Owned, Kind: Key + Copy + Owned, Value: Copy + Owned>(
  ids: Set<Id>,
  source: Tree<Id, Kind, Value>,
  selection: [Id],
  destination: Tree<Id, Kind, Value>,
  policy: pure fn(Kind) -> Policy,
  counterparts: Map<Id, Id?>,
  keep_ids: Bool,
) -> Bool {
  opaque
  every id in ids {
    destination.mentions(id)
      or (keep_ids and is_needed(source, selection, policy, counterparts, id))
      or (not is_needed(source, selection, policy, counterparts, id) and any holder: Id {
        is_needed(source, selection, policy, counterparts, holder)
          and would_keep(source, holder, id, policy, counterparts)
      })
  }
}

// Counts the needed nodes, apart from those that could keep their identifiers.
pub spec fn count_needed<Id: Key + Copy + Owned, Kind: Key + Copy + Owned, Value: Copy + Owned>(
  source: Tree<Id, Kind, Value>,
  selection: [Id],
  destination: Tree<Id, Kind, Value>,
  policy: pure fn(Kind) -> Policy,
  counterparts: Map<Id, Id?>,
  keep_ids: Bool,
) -> Int {
  opaque
  source.by_id.keys()
    .filter(
      id => is_needed(source, selection, policy, counterparts, id)
        and (not keep_ids or destination.mentions(id))
    ).size
}
