// Why pairings that match, and only depend on one another, are of equal branches.

part of reuse

spec fn Matcher.is_recorded(self, pairing: Pairing, equals: Map<Id, Id>) -> Bool {
  opaque
  @can_compare(pairing) and every id in @needed {
    if pairing.definition.has(rank(@needed, id)) and not @selected.has(id) {
      equals.get(id) is some(equal) and @pairs(pairing, id, equal)
    }
  }
}

spec fn Matcher.has_recorded(
  self,
  pairing: Pairing,
  count: Int,
  before: Map<Id, Id>,
  equals: Map<Id, Id>,
) -> Bool {
  every id: Id {
    if 0 <= rank(@needed, id) - pairing.definition.start < count and not @selected.has(id) {
      equals.get(id) is some(equal) and @pairs(pairing, id, equal)
    } else {
      equals.get(id) == before.get(id)
    }
  }
}

spec fn Matcher.is_verified<Id, Kind, Value, Content: Key + Copy + Owned>(
  self,
  pairing: Pairing,
  changing: Set<Id>,
  policy: pure fn(Kind) -> Policy,
  content: pure fn(Value) -> Content,
) -> Bool {
  opaque
  any verdicts: Verdicts<Pairing> {
    @can_trust(verdicts, changing, policy, content) and is_accepted(pairing, verdicts)
  }
}

// Whether each entry comes from a pairing that was accepted, and is there in full.
internal spec fn Matcher.are_verified<Id, Kind, Value, Content: Key + Copy + Owned>(
  self,
  equals: Map<Id, Id>,
  changing: Set<Id>,
  policy: pure fn(Kind) -> Policy,
  content: pure fn(Value) -> Content,
) -> Bool {
  opaque
  every id, equal in equals {
    not @selected.has(id) and any pairing: Pairing {
      @is_verified(pairing, changing, policy, content)
        and @is_recorded(pairing, equals)
        and @pairs(pairing, id, equal)
    }
  }
}

// Whether a set has each node that the copy will add descendants to.
internal spec fn Matcher.covers_growth(
  self,
  changing: Set<Id>,
  equals: Map<Id, Id>,
  branch_parents: [Id?],
  definitions_in: Id?,
) -> Bool {
  @destination.has_ancestors(changing, none)
    and (every parent in branch_parents {
      if parent is some(id) { changing.has(id) }
    })
    and if definitions_in is some(parent) and not changing.has(parent) {
      every id in @needed { @selected.has(id) or equals.has(id) }
    }
}

spec fn conditions_of(pairing: Pairing, verdicts: Verdicts<Pairing>) -> [Pairing] {
  verdicts.conditions.get(rank(verdicts.asked, pairing)) else []
}

proof fn Matcher.accepted_pairing_matches<Id, Kind, Value, Content: Key + Copy + Owned>(
  self,
  pairing: Pairing,
  verdicts: Verdicts<Pairing>,
  changing: Set<Id>,
  policy: pure fn(Kind) -> Policy,
  content: pure fn(Value) -> Content,
) {
  require @can_trust(verdicts, changing, policy, content), is_accepted(pairing, verdicts)
  claim @can_compare(pairing)
    and @is_outside(pairing, changing)
    and @has_one_shape(pairing, pairing.definition.size)
  claim pairing.at + pairing.definition.size <= @present.size
  claim @matches(pairing, conditions_of(pairing, verdicts), policy, content)
  claim every condition in conditions_of(pairing, verdicts) { is_accepted(condition, verdicts) }

  verdicts.conditions_hold(rank(verdicts.asked, pairing))
  size = pairing.definition.size
  @our_side(pairing).shape_at(@their_side(pairing), size, size - 1)
}

spec fn Matcher.grounds(self, pairing: Pairing, verdicts: Verdicts<Pairing>) -> [Pairing] {
  conditions_of(
    if is_accepted(pairing, verdicts) { pairing } else { @with_twin(pairing) },
    verdicts,
  )
}

proof fn Matcher.upheld_pairing_matches<Id, Kind, Value, Content: Key + Copy + Owned>(
  self,
  pairing: Pairing,
  verdicts: Verdicts<Pairing>,
  changing: Set<Id>,
  policy: pure fn(Kind) -> Policy,
  content: pure fn(Value) -> Content,
) {
  require @can_trust(verdicts, changing, policy, content), @is_upheld(pairing, verdicts)
  claim @can_compare(pairing)
    and @is_outside(pairing, changing)
    and @has_one_shape(pairing, pairing.definition.size)
  claim @matches(pairing, @grounds(pairing, verdicts), policy, content)
  claim every condition in @grounds(pairing, verdicts) {
    is_accepted(condition, verdicts) and @can_compare(condition)
  }

  if is_accepted(pairing, verdicts) {
    @accepted_pairing_matches(pairing, verdicts, changing, policy, content)
  } else {
    @accepted_pairing_matches(@with_twin(pairing), verdicts, changing, policy, content)
    @matches_as_twin_does(pairing, verdicts, policy, content)
  }
}

proof fn Matcher.record_is_verified<Id, Kind, Value, Content: Key + Copy + Owned>(
  self,
  pairing: Pairing,
  verdicts: Verdicts<Pairing>,
  before: Map<Id, Id>,
  equals: Map<Id, Id>,
  changing: Set<Id>,
  policy: pure fn(Kind) -> Policy,
  content: pure fn(Value) -> Content,
) {
  require @can_trust(verdicts, changing, policy, content),
    is_accepted(pairing, verdicts),
    @can_compare(pairing)
  require @are_verified(before, changing, policy, content),
    @has_recorded(pairing, pairing.definition.size, before, equals)
  claim @are_verified(equals, changing, policy, content)

  prove every other: Pairing {
    if @is_recorded(other, before) {
      other.definition == pairing.definition or @is_recorded(other, equals)
    }
  }

  unfold @are_verified(equals, changing, policy, content)
}

proof fn Matcher.parents_pair_off(self, pairing: Pairing, ours: Id, theirs: Id) {
  require @can_compare(pairing),
    @has_one_shape(pairing, pairing.definition.size),
    @pairs(pairing, ours, theirs)
  claim if @source.parent_of(ours) is some(parent) and @needed.has(parent) {
    @destination.parent_of(theirs) is some(other)
      and @pairs(pairing, parent, other)
      and rank(@needed, parent) < rank(@needed, ours)
      and @destination.children(other).get(@source.sibling_index(ours)) == theirs
  } else {
    rank(@present, theirs) == pairing.at
  }

  @span_holds(ours)
  offset = rank(@needed, ours) - pairing.definition.start
  @our_side(pairing).shape_at(@their_side(pairing), pairing.definition.size, offset)
}

proof fn Matcher.child_shares_span(self, parent: Id, child: Id) {
  require @needed.has(parent), @source.parent_of(child) == parent
  claim @needed.has(child) and @span_of[rank(@needed, child)] == @span_of[rank(@needed, parent)]

  @span_holds(child)
}

proof fn Matcher.children_pair_off(self, pairing: Pairing, ours: Id, theirs: Id) {
  require @can_compare(pairing),
    @has_one_shape(pairing, pairing.definition.size),
    @pairs(pairing, ours, theirs)
  claim @source.children(ours).size == @destination.children(theirs).size
    and every at, child in @source.children(ours) {
      @pairs(pairing, child, @destination.children(theirs)[at])
    }

  (left, right) = (@our_side(pairing), @their_side(pairing))
  prove @source.children(ours).size == @destination.children(theirs).size by {
    left.shape_at(right, pairing.definition.size, left.offset_of(ours))
  }

  prove every at, child in @source.children(ours) {
    @pairs(pairing, child, @destination.children(theirs)[at])
  } by {
    @source.children_are_numbered(ours)
    @child_shares_span(ours, child)
    prove pairing.definition.has(rank(@needed, child)) by { @span_holds(child) }
    left.shape_at(right, pairing.definition.size, left.offset_of(child))
  }
}

proof fn Matcher.equal_stays_unchanged(
  self,
  pairing: Pairing,
  ours: Id,
  theirs: Id,
  changing: Set<Id>,
) {
  require @can_compare(pairing),
    @has_one_shape(pairing, pairing.definition.size),
    @pairs(pairing, ours, theirs)
  require @is_outside(pairing, changing), @destination.has_ancestors(changing, none)
  decreases rank(@needed, ours)
  claim not changing.has(theirs)

  @parents_pair_off(pairing, ours, theirs)
  if @source.parent_of(ours) is some(parent)
      and @needed.has(parent)
      and @destination.parent_of(theirs) is some(other) {
    @equal_stays_unchanged(pairing, parent, other, changing)
  }
}

// Whether a result is for this matcher's nodes, and has only grown where it was expected to.
internal spec fn Matcher.foresees(self, reuse: Reuse<Id, Kind, Value>, changing: Set<Id>) -> Bool {
  opaque
  identical(reuse.source, @source)
    and identical(reuse.counterparts, @counterparts)
    and @destination.has_ancestors(changing, none)
    and (every id: Id { reuse.is_copied_or_reused(id) == @needed.has(id) })
    and every id, node in @destination.by_id {
      identical(reuse.tree.by_id.get(id), some(node))
        and (changing.has(id) or reuse.tree.children(id) == @destination.children(id))
    }
}

proof fn Matcher.equal_is_as_it_was(
  self,
  reuse: Reuse<Id, Kind, Value>,
  pairing: Pairing,
  ours: Id,
  theirs: Id,
  changing: Set<Id>,
) {
  require @can_compare(pairing),
    @has_one_shape(pairing, pairing.definition.size),
    @pairs(pairing, ours, theirs)
  require @is_outside(pairing, changing), @foresees(reuse, changing)
  claim identical(reuse.source, @source)
    and identical(reuse.counterparts, @counterparts)
    and every id: Id { reuse.is_copied_or_reused(id) == @needed.has(id) }
  claim identical(reuse.tree.by_id.get(theirs), @destination.by_id.get(theirs))
  claim reuse.tree.children(theirs) == @destination.children(theirs)

  @equal_stays_unchanged(pairing, ours, theirs, changing)
}

proof fn Matcher.paired_nodes_are_alike<Id, Kind, Value, Content: Key + Copy + Owned>(
  self,
  reuse: Reuse<Id, Kind, Value>,
  pairing: Pairing,
  ours: Id,
  theirs: Id,
  steps: Int,
  verdicts: Verdicts<Pairing>,
  changing: Set<Id>,
  policy: pure fn(Kind) -> Policy,
  content: pure fn(Value) -> Content,
) {
  require @can_trust(verdicts, changing, policy, content), @is_upheld(pairing, verdicts)
  require @foresees(reuse, changing), @pairs(pairing, ours, theirs)
  decreases steps
  claim reuse.are_alike(ours, theirs, steps, policy, content)

  if steps <= 0 { return }

  @upheld_pairing_matches(pairing, verdicts, changing, policy, content)
  @equal_is_as_it_was(reuse, pairing, ours, theirs, changing)
  @children_pair_off(pairing, ours, theirs)
  prove every at, child in @source.children(ours) {
    reuse.are_alike(child, reuse.tree.children(theirs)[at], steps - 1, policy, content)
  } by {
    @paired_nodes_are_alike(
      reuse,
      pairing,
      child,
      @destination.children(theirs)[at],
      steps - 1,
      verdicts,
      changing,
      policy,
      content,
    )
  }

  @parents_pair_off(pairing, ours, theirs)
  if @source.parent_of(ours) is some(parent)
      and @needed.has(parent)
      and @destination.parent_of(theirs) is some(other) {
    @equal_is_as_it_was(reuse, pairing, parent, other, changing)
    @paired_nodes_are_alike(
      reuse,
      pairing,
      parent,
      other,
      steps - 1,
      verdicts,
      changing,
      policy,
      content,
    )
  }

  conditions = @grounds(pairing, verdicts)
  @paired_nodes_match(pairing, ours, theirs, conditions, policy, content)
  prove every index, reference in @source.by_id[ours].references {
    if reference.target is some(target)
        and @needed.has(target)
        and @destination.by_id[theirs].references[index].target is some(other) {
      reuse.are_alike(target, other, steps - 1, policy, content)
    }
  } by {
    if reference.target is some(target)
        and @destination.by_id[theirs].references[index].target is some(other) {
      definition = @span_of[rank(@needed, target)]
      ground =
        conditions.first_where(condition => @stands_for(condition, target, other)) else pairing
      next = Pairing { ..ground, definition }
      @paired_nodes_are_alike(
        reuse,
        next,
        target,
        other,
        steps - 1,
        verdicts,
        changing,
        policy,
        content,
      )
    }
  }
}

proof fn Matcher.paired_nodes_match<Id, Kind, Value, Content: Key + Copy + Owned>(
  self,
  pairing: Pairing,
  ours: Id,
  theirs: Id,
  conditions: [Pairing],
  policy: pure fn(Kind) -> Policy,
  content: pure fn(Value) -> Content,
) {
  require @matches(pairing, conditions, policy, content), @pairs(pairing, ours, theirs)
  claim @source.by_id.get(ours) is some(our_node)
    and @destination.by_id.get(theirs) is some(their_node)
    and content(our_node.value) == content(their_node.value)
    and our_node.references.size == their_node.references.size
    and every index, reference in our_node.references {
      @references_match(pairing, reference, their_node.references[index], conditions, policy)
    }

  offset = rank(@needed, ours) - pairing.definition.start
  prove @nodes_match(pairing, offset, conditions, policy, content)
}

proof fn Matcher.descendant_shares_span(self, root: Id, id: Id) {
  require @needed.has(root), @source.is_within([root], id)
  claim @needed.has(id) and @span_of[rank(@needed, id)] == @span_of[rank(@needed, root)]

  span = members_of(@span_of[rank(@needed, root)], @span_of, @needed)
  prove every parent in span {
    every child in @source.children(parent) { span.has(child) }
  } by {
    @child_shares_span(parent, child)
  }

  @source.branches_have_descendants(span, [root], id)
}

// Whether a result's table has these equals, and its selection is this matcher's.
internal spec fn Matcher.is_source_of(
  self,
  reuse: Reuse<Id, Kind, Value>,
  equals: Map<Id, Id>,
  selection: [Id],
) -> Bool {
  opaque
  (every id: Id { reuse.reused.has(id) == equals.has(id) })
    and (every id, equal in equals {
      reuse.new_ids.get(id) == equal and @needed.has(id) and not @selected.has(id)
    })
    and @source.are_branches(@selected)
    and every id: Id { @selected.has(id) == @source.is_within(selection, id) }
}

proof fn Matcher.entry_is_whole(
  self,
  reuse: Reuse<Id, Kind, Value>,
  pairing: Pairing,
  ours: Id,
  theirs: Id,
  equals: Map<Id, Id>,
  selection: [Id],
  changing: Set<Id>,
) {
  require @can_compare(pairing),
    @has_one_shape(pairing, pairing.definition.size),
    @pairs(pairing, ours, theirs)
  require @is_outside(pairing, changing), @foresees(reuse, changing)
  require @is_source_of(reuse, equals, selection), @is_recorded(pairing, equals), equals.has(ours)
  claim reuse.is_whole_at(ours, theirs, selection)

  @equal_is_as_it_was(reuse, pairing, ours, theirs, changing)
  prove if @source.parent_of(ours) is some(parent) and @needed.has(parent) {
    equals.has(parent)
  } by {
    @parents_pair_off(pairing, ours, theirs)
  }

  prove every at, child in @source.children(ours) {
    @selected.has(child)
      or (equals.has(child) and equals.get(child) == @destination.children(theirs).get(at))
  } by {
    @children_pair_off(pairing, ours, theirs)
  }
}

proof fn Matcher.entry_is_right<Id, Kind, Value, Content: Key + Copy + Owned>(
  self,
  reuse: Reuse<Id, Kind, Value>,
  pairing: Pairing,
  ours: Id,
  theirs: Id,
  equals: Map<Id, Id>,
  selection: [Id],
  verdicts: Verdicts<Pairing>,
  changing: Set<Id>,
  policy: pure fn(Kind) -> Policy,
  content: pure fn(Value) -> Content,
) {
  require @can_trust(verdicts, changing, policy, content), is_accepted(pairing, verdicts)
  require @foresees(reuse, changing), @pairs(pairing, ours, theirs)
  require @is_source_of(reuse, equals, selection),
    @is_recorded(pairing, equals),
    equals.get(ours) == theirs
  claim reuse.is_right_at(ours, selection, policy, content)

  @accepted_pairing_matches(pairing, verdicts, changing, policy, content)
  unfold @is_source_of(reuse, equals, selection)
  @entry_is_whole(reuse, pairing, ours, theirs, equals, selection, changing)
  prove every steps: Int { reuse.are_alike(ours, theirs, steps, policy, content) } by {
    @paired_nodes_are_alike(
      reuse, pairing, ours, theirs, steps, verdicts, changing, policy, content,
    )
  }

  prove reuse.stays_inside_at(ours, theirs) by {
    @paired_nodes_match(pairing, ours, theirs, conditions_of(pairing, verdicts), policy, content)
    prove every root in reuse.reused {
      every id: Id {
        if @source.is_within([root], id) {
          @span_of.get(rank(@needed, id)) == @span_of.get(rank(@needed, root))
        }
      }
    } by {
      @descendant_shares_span(root, id)
    }

    prove every index, reference in @source.by_id[ours].references {
      if reference.target is some(target)
          and equals.has(target)
          and @span_of.get(rank(@needed, target)) == pairing.definition {
        @destination.by_id[theirs].references[index].target == equals.get(target)
      }
    }

    unfold reuse.stays_inside_at(ours, theirs)
  }
}

internal proof fn Matcher.equals_are_right<Id, Kind, Value, Content: Key + Copy + Owned>(
  self,
  reuse: Reuse<Id, Kind, Value>,
  equals: Map<Id, Id>,
  selection: [Id],
  changing: Set<Id>,
  policy: pure fn(Kind) -> Policy,
  content: pure fn(Value) -> Content,
) {
  require @are_verified(equals, changing, policy, content),
    @foresees(reuse, changing),
    @is_source_of(reuse, equals, selection)
  claim every id in reuse.reused { reuse.is_right_at(id, selection, policy, content) }

  prove every id, equal in equals {
    every pairing: Pairing {
      if @is_verified(pairing, changing, policy, content)
          and @is_recorded(pairing, equals)
          and @pairs(pairing, id, equal) {
        reuse.is_right_at(id, selection, policy, content)
      }
    }
  } by {
    prove every verdicts: Verdicts<Pairing> {
      if @can_trust(verdicts, changing, policy, content) and is_accepted(pairing, verdicts) {
        reuse.is_right_at(id, selection, policy, content)
      }
    } by {
      @entry_is_right(
        reuse, pairing, id, equal, equals, selection, verdicts, changing, policy, content,
      )
    }

    unfold @is_verified(pairing, changing, policy, content)
  }

  unfold @are_verified(equals, changing, policy, content)
}

// Whether each child of a reused node is reused too, unless it's selected.
internal spec fn has_all_children<Id: Key + Copy + Owned, Kind: Key + Copy + Owned, Value: Copy + Owned>(
  equals: Map<Id, Id>,
  source: Tree<Id, Kind, Value>,
  selected: Set<Id>,
) -> Bool {
  opaque
  every id: Id {
    if source.parent_of(id) is some(parent) and equals.has(parent) {
      equals.has(id) or selected.has(id)
    }
  }
}

proof fn Matcher.children_are_reused<Id, Kind, Value, Content: Key + Copy + Owned>(
  self,
  equals: Map<Id, Id>,
  changing: Set<Id>,
  policy: pure fn(Kind) -> Policy,
  content: pure fn(Value) -> Content,
) {
  require @are_verified(equals, changing, policy, content)
  claim every id, equal in equals {
    @needed.has(id) and not @selected.has(id) and @present.has(equal)
  }

  claim has_all_children(equals, @source, @selected)

  prove every id: Id {
    every pairing: Pairing {
      if @source.parent_of(id) is some(parent)
          and @is_recorded(pairing, equals)
          and @needed.has(parent)
          and pairing.definition.has(rank(@needed, parent)) {
        equals.has(id) or @selected.has(id)
      }
    }
  } by {
    if @source.parent_of(id) is some(parent) { @child_shares_span(parent, id) }
  }
}
