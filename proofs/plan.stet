// What's known of a plan at each stage, and why its copies can be put in the destination.

part of plan

spec fn has_all_brought<Id: Key + Copy + Owned, Kind: Key + Copy + Owned, Value: Copy + Owned>(
  ids: Set<Id>,
  source: Tree<Id, Kind, Value>,
  policy: pure fn(Kind) -> Policy,
  counterparts: Map<Id, Id?>,
) -> Bool {
  opaque
  every id in ids {
    source.by_id.get(id) is some(node) and every reference in node.references {
      if reference.target is some(target)
          and source.has(target)
          and is_brought(reference.kind, target, policy, counterparts) {
        ids.has(target)
      }
    }
  }
}

// Whether the plan has all that the selection leads to, and nothing else.
internal spec fn Plan.has_all_needed<Id, Kind: Key + Copy + Owned, Value: Copy + Owned>(
  self,
  source: Tree<Id, Kind, Value>,
  selection: [Id],
  policy: pure fn(Kind) -> Policy,
) -> Bool {
  opaque
  (every id in selection { @originals.has(id) }) and every id: Id {
    @has(id) == references.is_needed(source, selection, policy, @counterparts, id)
      and if @has(id) {
        (every child in source.children(id) { @has(child) })
          and source.by_id.get(id) is some(node)
          and every reference in node.references {
            if reference.target is some(target)
                and source.has(target)
                and is_brought(reference.kind, target, policy, @counterparts) {
              @has(target)
            }
          }
      }
  }
}

spec fn is_gap_for<Id: Key + Copy + Owned, Kind: Key + Copy + Owned, Value: Copy + Owned>(
  gap: Gap<Id>?,
  id: Id,
  source: Tree<Id, Kind, Value>,
  selected: Set<Id>,
  needed: Set<Id>,
  destination: Tree<Id, Kind, Value>,
  place: Place<Id>,
  definitions_in: Id?,
) -> Bool {
  if source.is_root_of(id, selected) {
    gap is some(found) and found.parent == destination.parent_at(id, place)
  } else if source.is_root_of(id, needed) {
    gap is some(found) and found.parent == definitions_in
  } else {
    gap is none
  }
}

spec fn are_gaps_for<Id: Key + Copy + Owned, Kind: Key + Copy + Owned, Value: Copy + Owned>(
  gaps: Map<Id, Gap<Id>>,
  source: Tree<Id, Kind, Value>,
  selected: Set<Id>,
  needed: Set<Id>,
  destination: Tree<Id, Kind, Value>,
  place: Place<Id>,
  definitions_in: Id?,
) -> Bool {
  opaque
  (every _, gap in gaps { destination.has_gap(gap) }) and every id in needed {
    source.has(id)
      and is_gap_for(gaps.get(id), id, source, selected, needed, destination, place, definitions_in)
  }
}

internal spec fn Plan.has_parents<Id, Kind: Key + Copy + Owned, Value: Copy + Owned>(
  self,
  source: Tree<Id, Kind, Value>,
) -> Bool {
  every id in @originals {
    source.has(id)
      and (@gaps.has(id) or (source.parent_of(id) is some(parent) and @originals.has(parent)))
  }
}

// Whether each copy has a gap in the destination, or else its parent's copy to go under.
internal spec fn Plan.has_places<Id, Kind: Key + Copy + Owned, Value: Copy + Owned>(
  self,
  source: Tree<Id, Kind, Value>,
  destination: Tree<Id, Kind, Value>,
) -> Bool {
  opaque
  @has_parents(source) and every _, gap in @gaps { destination.has_gap(gap) }
}

// Whether each copy that goes in a gap leaves its parent behind.
internal spec fn Plan.splits_nothing<Id, Kind: Key + Copy + Owned, Value: Copy + Owned>(
  self,
  source: Tree<Id, Kind, Value>,
) -> Bool {
  opaque
  every id in @originals {
    if @gaps.has(id) and source.parent_of(id) is some(parent) { not @originals.has(parent) }
  }
}

internal spec fn Plan.has_right_gaps<Id, Kind: Key + Copy + Owned, Value: Copy + Owned>(
  self,
  source: Tree<Id, Kind, Value>,
  selection: [Id],
  destination: Tree<Id, Kind, Value>,
  place: Place<Id>,
  definitions_in: Id?,
) -> Bool {
  opaque
  every id in @originals {
    if source.is_outermost(selection, id) {
      @gaps.get(id) is some(gap) and gap.parent == destination.parent_at(id, place)
    } else if source.parent_of(id) is some(parent) and @has(parent) {
      not @gaps.has(id)
    } else {
      @gaps.get(id) is some(gap) and gap.parent == definitions_in
    }
  }
}

proof fn Plan.gaps_are_right<Id, Kind: Key + Copy + Owned, Value: Copy + Owned>(
  self,
  source: Tree<Id, Kind, Value>,
  selection: [Id],
  selected: Set<Id>,
  needed: Set<Id>,
  destination: Tree<Id, Kind, Value>,
  place: Place<Id>,
  definitions_in: Id?,
) {
  require are_gaps_for(@gaps, source, selected, needed, destination, place, definitions_in)
  require @is_split_of(source, selected, needed), has_all_children(@equals, source, selected)
  require every id: Id { selected.has(id) == source.is_within(selection, id) }
  claim @has_places(source, destination)
  claim @has_right_gaps(source, selection, destination, place, definitions_in)

  unfold has_all_children(@equals, source, selected)
  unfold are_gaps_for(@gaps, source, selected, needed, destination, place, definitions_in)
}

internal spec fn Plan.is_taken<Id, Kind: Key + Copy + Owned, Value: Copy + Owned>(
  self,
  id: Id,
  source: Tree<Id, Kind, Value>,
  destination: Tree<Id, Kind, Value>,
  policy: pure fn(Kind) -> Policy,
) -> Bool {
  destination.mentions(id)
    or (not @has(id) and any original in @originals {
      references.would_keep(source, original, id, policy, @counterparts)
    })
}

// Whether no copy has an identifier that's taken, and with `keep_ids`, each has its own if it can.
internal spec fn Plan.has_free_ids<Id, Kind: Key + Copy + Owned, Value: Copy + Owned>(
  self,
  new_ids: Map<Id, Id>,
  source: Tree<Id, Kind, Value>,
  destination: Tree<Id, Kind, Value>,
  policy: pure fn(Kind) -> Policy,
  keep_ids: Bool,
) -> Bool {
  every id in @originals {
    new_ids.get(id) is some(new_id)
      and not @is_taken(new_id, source, destination, policy)
      and if keep_ids { (new_id == id) == not destination.mentions(id) }
  }
}

internal spec fn Plan.has_same_ids(self, new_ids: Map<Id, Id>) -> Bool {
  every id in @originals { new_ids.get(id) == id }
}

proof fn Plan.asks_for_no_more<Id, Kind: Key + Copy + Owned, Value: Copy + Owned>(
  self,
  same_ids: Set<Id>,
  taken: Set<Id>,
  source: Tree<Id, Kind, Value>,
  selection: [Id],
  destination: Tree<Id, Kind, Value>,
  policy: pure fn(Kind) -> Policy,
  keep_ids: Bool,
) {
  require @has_all_needed(source, selection, policy)
  require every id: Id {
    same_ids.has(id) == (keep_ids and @originals.has(id) and not destination.mentions(id))
  }

  require every id in taken {
    same_ids.has(id) or @is_taken(id, source, destination, policy)
  }

  claim refusals.are_in_use(taken, source, selection, destination, policy, @counterparts, keep_ids)
  claim fresh.count_drawing(@originals.keys(), same_ids)
    <= refusals.count_needed(source, selection, destination, policy, @counterparts, keep_ids)

  prove every id: Id {
    @has(id) == references.is_needed(source, selection, policy, @counterparts, id)
      and (source.has(id) or not @has(id))
  } by {
    unfold @has_all_needed(source, selection, policy)
  }

  drawing = @originals.keys().filter(id => not same_ids.has(id))
  counted = source.by_id.keys().filter(
    id => references.is_needed(source, selection, policy, @counterparts, id)
      and (not keep_ids or destination.mentions(id))
  )

  prove drawing.all_distinct(id => id)
  prove every id in drawing { @originals.has(id) and not same_ids.has(id) }
  prove every id in drawing { source.by_id.keys().has(id) and counted.has(id) }
  pigeonhole(drawing, id => id, counted)
}

// Whether no node is both adopted, and copied or reused.
internal spec fn Plan.leaves_adopted(self) -> Bool {
  every id, _ in @counterparts { not @has(id) }
}

internal spec fn Plan.is_named_by(self, new_ids: Map<Id, Id>) -> Bool {
  @leaves_adopted()
    and (every id: Id {
      if @counterparts.get(id) is some(counterpart) {
        new_ids.get(id) == counterpart
      } else {
        new_ids.has(id) == @has(id)
      }
    })
    and every id, equal in @equals { new_ids.get(id) == equal }
}

internal spec fn Plan.keeps_apart(self, new_ids: Map<Id, Id>) -> Bool {
  opaque
  every a in @originals {
    every b in @originals { a == b or new_ids.get(a) != new_ids.get(b) }
  }
}

// Whether the arrivals are the originals' copies, and nothing else.
internal spec fn Plan.has_copies<Id, Kind: Key + Copy + Owned, Value: Copy + Owned>(
  self,
  arrivals: Map<Id, Arrival<Id, Kind, Value>>,
  source: Tree<Id, Kind, Value>,
  new_ids: Map<Id, Id>,
  new_values: Map<Id, Value>,
  policy: pure fn(Kind) -> Policy,
) -> Bool {
  opaque
  (every id in @originals { @has_copy(arrivals, id, source, new_ids, new_values, policy) })
    and every new_id, _ in arrivals {
      any id in @originals { new_ids.get(id) == new_id }
    }
}

internal spec fn Plan.has_copy<Id, Kind: Key + Copy + Owned, Value: Copy + Owned>(
  self,
  arrivals: Map<Id, Arrival<Id, Kind, Value>>,
  id: Id,
  source: Tree<Id, Kind, Value>,
  new_ids: Map<Id, Id>,
  new_values: Map<Id, Value>,
  policy: pure fn(Kind) -> Policy,
) -> Bool {
  source.by_id.get(id) is some(original)
    and new_ids.get(id) is some(new_id)
    and arrivals.get(new_id) is some(arrival)
    and arrival.node.id == new_id
    and identical(arrival.node.value, new_values.get(id) else original.value)
    and has_references_of(arrival.node, original, new_ids, @counterparts, policy)
    and if @gaps.get(id) is some(gap) {
      arrival.gap() == gap
    } else {
      arrival.after is none
        and if original.parent is some(parent) { arrival.node.parent == new_ids.get(parent) }
    }
}

internal proof fn Plan.copies_fit<Id, Kind: Key + Copy + Owned, Value: Copy + Owned>(
  self,
  source: Tree<Id, Kind, Value>,
  destination: Tree<Id, Kind, Value>,
  new_ids: Map<Id, Id>,
  arrivals: Map<Id, Arrival<Id, Kind, Value>>,
  new_values: Map<Id, Value>,
  policy: pure fn(Kind) -> Policy,
) {
  require @has_places(source, destination)
  require every id, _ in @equals { new_ids.get(id) is some(equal) and destination.has(equal) }
  require every id in @originals {
    new_ids.get(id) is some(new_id) and not destination.has(new_id)
  }

  require @has_copies(arrivals, source, new_ids, new_values, policy)
  claim destination.has_room_for(arrivals)
  claim tree.form_no_loop(arrivals)

  unfold @has_places(source, destination)
  unfold @has_copies(arrivals, source, new_ids, new_values, policy)

  // The originals of a loop would be a loop in the source.
  prove every ids: List<Id> {
    if every id in ids {
      arrivals.get(id)?.node.parent is some(parent) and ids.has(parent)
    } {
      ids.is_empty()
    }
  } by {
    originals = @originals.keys().filter(id => new_ids.get(id) is some(new_id) and ids.has(new_id))
    prove every id in ids { arrivals.has(id) and not destination.has(id) }
    prove every id in @originals { originals.has(id) == ids.has(new_ids[id]) }
    prove every id in originals {
      @originals.has(id)
        and arrivals.get(new_ids[id])?.node.parent is some(parent)
        and ids.has(parent)
    }

    prove every id in originals { not @gaps.has(id) }
    prove every id in originals {
      source.parent_of(id) is some(parent)
        and new_ids.get(parent) is some(new_id)
        and ids.has(new_id)
    }

    prove every id in originals {
      source.parent_of(id) is some(parent) and originals.has(parent)
    }

    source.loop_is_empty(originals)
    prove every id in ids { not arrivals.has(id) }
  }
}

proof fn Plan.only_gaps_are_filled<Id, Kind: Key + Copy + Owned, Value: Copy + Owned>(
  self,
  source: Tree<Id, Kind, Value>,
  destination: Tree<Id, Kind, Value>,
  new_ids: Map<Id, Id>,
  arrivals: Map<Id, Arrival<Id, Kind, Value>>,
  new_values: Map<Id, Value>,
  policy: pure fn(Kind) -> Policy,
  parent: Id,
) {
  require @has_parents(source), @has_copies(arrivals, source, new_ids, new_values, policy)
  require destination.has(parent), every id, _ in arrivals { not destination.has(id) }
  require every id in @originals { @gaps.get(id)?.parent != parent }
  claim every _, arrival in arrivals { arrival.node.parent != parent }

  unfold @has_copies(arrivals, source, new_ids, new_values, policy)
}

internal proof fn Plan.copies_have_arrived<Id, Kind: Key + Copy + Owned, Value: Copy + Owned>(
  self,
  source: Tree<Id, Kind, Value>,
  destination: Tree<Id, Kind, Value>,
  new_tree: Tree<Id, Kind, Value>,
  new_ids: Map<Id, Id>,
  arrivals: Map<Id, Arrival<Id, Kind, Value>>,
  new_values: Map<Id, Value>,
  policy: pure fn(Kind) -> Policy,
) {
  require @has_copies(arrivals, source, new_ids, new_values, policy),
    tree.is_union_of(new_tree.by_id, destination, arrivals)
  claim references.have_arrived(source, @originals, new_ids, new_tree)
}

// Whether a result has this plan's table, and has only changed the destination at its gaps.
internal spec fn Plan.leads_to<Id, Kind: Key + Copy + Owned, Value: Copy + Owned>(
  self,
  reuse: Reuse<Id, Kind, Value>,
  source: Tree<Id, Kind, Value>,
  destination: Tree<Id, Kind, Value>,
) -> Bool {
  opaque
  identical(reuse.source, source)
    and identical(reuse.counterparts, @counterparts)
    and @is_named_by(reuse.new_ids)
    and (every id: Id { reuse.reused.has(id) == @equals.has(id) })
    and every id, node in destination.by_id {
      identical(reuse.tree.by_id.get(id), some(node))
        and (reuse.tree.children(id) == destination.children(id)
          or any original in @originals { @gaps.get(original)?.parent == id })
    }
}

internal spec fn Plan.reuses_only_equals<Id, Kind: Key + Copy + Owned, Value: Copy + Owned, Content: Key + Copy + Owned>(
  self,
  source: Tree<Id, Kind, Value>,
  selection: [Id],
  destination: Tree<Id, Kind, Value>,
  policy: pure fn(Kind) -> Policy,
  content: pure fn(Value) -> Content,
) -> Bool {
  opaque
  every reuse: Reuse<Id, Kind, Value> {
    if @leads_to(reuse, source, destination) {
      every id in reuse.reused { reuse.is_right_at(id, selection, policy, content) }
    }
  }
}

// Once the copies are in, each reused node is still equal, and so has as many references.
internal proof fn Plan.equals_still_fit<Id, Kind: Key + Copy + Owned, Value: Copy + Owned, Content: Key + Copy + Owned>(
  self,
  reuse: Reuse<Id, Kind, Value>,
  selection: [Id],
  destination: Tree<Id, Kind, Value>,
  arrivals: Map<Id, Arrival<Id, Kind, Value>>,
  new_values: Map<Id, Value>,
  policy: pure fn(Kind) -> Policy,
  content: pure fn(Value) -> Content,
) {
  spec source = reuse.source

  require @is_named_by(reuse.new_ids), every id: Id { reuse.reused.has(id) == @equals.has(id) }
  require identical(reuse.counterparts, @counterparts)
  require tree.is_union_of(reuse.tree.by_id, destination, arrivals)
  require every id, _ in arrivals { not destination.has(id) }
  require every parent: Id? {
    tree.keeps_order(reuse.tree.children(parent), destination.children(parent))
  }

  require @has_copies(arrivals, source, reuse.new_ids, new_values, policy), @has_parents(source)
  require @reuses_only_equals(source, selection, destination, policy, content)

  claim every id in reuse.reused { reuse.is_right_at(id, selection, policy, content) }
  claim references.have_arrived(source, reuse.reused, reuse.new_ids, reuse.tree)

  prove every id, _ in destination.by_id {
    if every original in @originals { @gaps.get(original)?.parent != id } {
      reuse.tree.children(id) == destination.children(id)
    }
  } by {
    @only_gaps_are_filled(source, destination, reuse.new_ids, arrivals, new_values, policy, id)
    reuse.tree.has_same_children(destination, arrivals, id)
  }

  prove @leads_to(reuse, source, destination)
  prove every id in reuse.reused {
    reuse.new_ids.get(id) is some(equal)
      and source.by_id.get(id) is some(ours)
      and reuse.tree.by_id.get(equal) is some(theirs)
      and ours.references.size == theirs.references.size
  } by {
    unfold reuse.is_right_at(id, selection, policy, content)
    prove reuse.are_alike(id, reuse.new_ids[id], 1, policy, content)
  }
}

proof fn Plan.reuse_is_right<Id, Kind: Key + Copy + Owned, Value: Copy + Owned, Content: Key + Copy + Owned>(
  self,
  matcher: Matcher<Id, Kind, Value>,
  selection: [Id],
  branch_parents: [Id?],
  place: Place<Id>,
  definitions_in: Id?,
  policy: pure fn(Kind) -> Policy,
  content: pure fn(Value) -> Content,
) {
  spec source = matcher.source
  spec destination = matcher.destination

  require @is_split_of(source, matcher.selected, matcher.needed)
  require identical(matcher.counterparts, @counterparts)
  require every id: Id { matcher.selected.has(id) == source.is_within(selection, id) }
  require are_gaps_for(
    @gaps, source, matcher.selected, matcher.needed, destination, place, definitions_in,
  )
  require every id in matcher.needed {
    if source.is_root_of(id, matcher.selected) {
      branch_parents.has(destination.parent_at(id, place))
    }
  }

  require @equals.is_empty() or any changing: Set<Id> {
    matcher.are_verified(@equals, changing, policy, content)
      and matcher.covers_growth(changing, @equals, branch_parents, definitions_in)
  }

  claim @reuses_only_equals(source, selection, destination, policy, content)

  prove every reuse: Reuse<Id, Kind, Value> {
    if @leads_to(reuse, source, destination) {
      every id in reuse.reused { reuse.is_right_at(id, selection, policy, content) }
    }
  } by {
    prove every changing: Set<Id> {
      if matcher.are_verified(@equals, changing, policy, content)
          and matcher.covers_growth(changing, @equals, branch_parents, definitions_in) {
        every each in reuse.reused { reuse.is_right_at(each, selection, policy, content) }
      }
    } by {
      @result_is_foreseen(
        matcher, reuse, changing, selection, branch_parents, place, definitions_in,
      )
      matcher.equals_are_right(reuse, @equals, selection, changing, policy, content)
    }
  }
}

proof fn Plan.result_is_foreseen<Id, Kind: Key + Copy + Owned, Value: Copy + Owned>(
  self,
  matcher: Matcher<Id, Kind, Value>,
  reuse: Reuse<Id, Kind, Value>,
  changing: Set<Id>,
  selection: [Id],
  branch_parents: [Id?],
  place: Place<Id>,
  definitions_in: Id?,
) {
  spec source = matcher.source
  spec destination = matcher.destination

  require @is_split_of(source, matcher.selected, matcher.needed),
    @leads_to(reuse, source, destination)
  require identical(matcher.counterparts, @counterparts)
  require every id: Id { matcher.selected.has(id) == source.is_within(selection, id) }
  require are_gaps_for(
    @gaps, source, matcher.selected, matcher.needed, destination, place, definitions_in,
  )
  require every id in matcher.needed {
    if source.is_root_of(id, matcher.selected) {
      branch_parents.has(destination.parent_at(id, place))
    }
  }

  require matcher.covers_growth(changing, @equals, branch_parents, definitions_in)

  claim matcher.foresees(reuse, changing) and matcher.is_source_of(reuse, @equals, selection)

  prove every original in @originals {
    if @gaps.get(original)?.parent is some(parent) { changing.has(parent) }
  } by {
    unfold are_gaps_for(
      @gaps, source, matcher.selected, matcher.needed, destination, place, definitions_in,
    )
  }

  unfold @leads_to(reuse, source, destination)
  prove matcher.foresees(reuse, changing) by { unfold matcher.foresees(reuse, changing) }
}

// Whether each needed node is either copied or reused, and the selected branches are copied.
spec fn Plan.is_split_of<Id, Kind: Key + Copy + Owned, Value: Copy + Owned>(
  self,
  source: Tree<Id, Kind, Value>,
  selected: Set<Id>,
  needed: Set<Id>,
) -> Bool {
  source.are_branches(selected)
    and (every id in selected { needed.has(id) })
    and (every id: Id { @has(id) == needed.has(id) })
    and every id, _ in @equals { not selected.has(id) and not @originals.has(id) }
}
