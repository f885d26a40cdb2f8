// What's known of counterparts, and why the selection doesn't lead to any node that's adopted.

part of adoption

spec fn are_named_alike<Id: Key + Copy + Owned, Kind: Key + Copy + Owned, Value: Copy + Owned, Name: Key + Copy + Owned>(
  pairs: Map<Id, Id>,
  source: Tree<Id, Kind, Value>,
  destination: Tree<Id, Kind, Value>,
  name_of: pure fn(Value) -> Name?,
) -> Bool {
  every ours, theirs in pairs {
    destination.has(theirs)
      and name_at(destination, theirs, name_of) == name_at(source, ours, name_of)
  }
}

proof fn wanted_parts_are_adopted<Id: Key + Copy + Owned, Kind: Key + Copy + Owned, Value: Copy + Owned>(
  source: Tree<Id, Kind, Value>,
  candidates: [Id],
  roots: [Id],
  wanted: Set<Id>,
) {
  require source.has_ancestors(wanted, none)
  require every id in candidates {
    source.has(id) and if wanted.has(id) { roots.has(id) }
  }

  claim every id in wanted {
    if source.is_within(candidates, id) { source.is_within(roots, id) }
  }

  source.within_is_closed(roots)
  settled = source.by_id.keys().filter(id => not wanted.has(id) or source.is_within(roots, id))
  prove every id: Id {
    settled.has(id) == (source.has(id) and (not wanted.has(id) or source.is_within(roots, id)))
  }

  prove every parent in settled {
    every child in source.children(parent) { settled.has(child) }
  } by {
    prove source.parent_of(child) == parent
  }

  prove every id in wanted {
    if source.is_within(candidates, id) { settled.has(id) }
  } by {
    source.branches_have_descendants(settled, candidates, id)
  }
}

proof fn nothing_else_is_needed<Id: Key + Copy + Owned, Kind: Key + Copy + Owned, Value: Copy + Owned>(
  source: Tree<Id, Kind, Value>,
  selection: [Id],
  needed: Set<Id>,
  policy: pure fn(Kind) -> Policy,
  counterparts: Map<Id, Id?>,
) {
  require source.are_branches(needed), every id in selection { needed.has(id) }
  require every id in needed {
    every target: Id {
      if source.follows(id, target, (kind, _) => policy(kind) is :bring) {
        needed.has(target) or counterparts.has(target)
      }
    }
  }

  claim every id: Id {
    if references.is_needed(source, selection, policy, counterparts, id) { needed.has(id) }
  }

  prove source.is_closed(
    selection,
    needed.keys(),
    (kind, next) => policy(kind) is :bring and not counterparts.has(next),
  )
  prove every id: Id {
    if references.is_needed(source, selection, policy, counterparts, id) { needed.has(id) }
  } by {
    unfold source.leads_to(
      selection,
      id,
      (kind, next) => policy(kind) is :bring and not counterparts.has(next),
    )
  }
}
