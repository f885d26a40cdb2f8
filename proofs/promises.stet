// Why carrying out a plan keeps the promises.

part of branches

// All that a call works out before it changes the destination.
spec data Work<Id: Key + Copy + Owned, Kind: Key + Copy + Owned, Value: Copy + Owned> {
  call: Call<Id, Kind, Value>,
  decided: Plan<Id>,
  new_values: Map<Id, Value>,
  new_ids: Map<Id, Id>,
  arrivals: Map<Id, Arrival<Id, Kind, Value>>,
}

// What the steps that worked it out claim.
spec fn Work.is_sound<Id, Kind, Value, Content: Key + Copy + Owned>(
  self,
  policy: pure fn(Kind) -> Policy,
  content: pure fn(Value) -> Content,
) -> Bool {
  Call { source, selection, destination, place, definitions_in, keep_ids, counterparts } = @call
  refusals.has_no_mistake(source, selection, destination, place, definitions_in)
    and identical(@decided.counterparts, counterparts)
    and (every _, counterpart in counterparts {
      if counterpart is some(id) { destination.has(id) }
    })
    and (every _, equal in @decided.equals { destination.has(equal) })
    and @decided.has_all_needed(source, selection, policy)
    and @decided.reuses_only_equals(source, selection, destination, policy, content)
    and @decided.has_places(source, destination)
    and @decided.splits_nothing(source)
    and @decided.has_right_gaps(source, selection, destination, place, definitions_in)
    and @decided.is_named_by(@new_ids)
    and @decided.keeps_apart(@new_ids)
    and @decided.has_free_ids(@new_ids, source, destination, policy, keep_ids)
    and @decided.has_copies(@arrivals, source, @new_ids, @new_values, policy)
}

proof fn Work.can_be_carried_out<Id, Kind, Value, Content: Key + Copy + Owned>(
  self,
  policy: pure fn(Kind) -> Policy,
  content: pure fn(Value) -> Content,
) {
  require @is_sound(policy, content)
  claim @call.destination.has_room_for(@arrivals) and tree.form_no_loop(@arrivals)
  claim every id, _ in @arrivals { not @call.destination.has(id) }

  @decided.copies_fit(@call.source, @call.destination, @new_ids, @arrivals, @new_values, policy)
}

// Whether a tree is the destination with the arrivals in it.
spec fn Work.gives(self, new_tree: Tree<Id, Kind, Value>) -> Bool {
  tree.is_union_of(new_tree.by_id, @call.destination, @arrivals)
    and (every id, _ in @arrivals { not @call.destination.has(id) })
    and every parent: Id? {
      tree.keeps_order(new_tree.children(parent), @call.destination.children(parent))
    }
}

spec fn Work.reuse(
  self,
  new_tree: Tree<Id, Kind, Value>,
  reused: Set<Id>,
) -> Reuse<Id, Kind, Value> {
  Reuse {
    source: @call.source,
    tree: new_tree,
    new_ids: @new_ids,
    reused,
    counterparts: @call.counterparts,
  }
}

proof fn Work.entries_have_arrived<Id, Kind, Value, Content: Key + Copy + Owned>(
  self,
  new_tree: Tree<Id, Kind, Value>,
  reused: Set<Id>,
  policy: pure fn(Kind) -> Policy,
  content: pure fn(Value) -> Content,
) {
  require @is_sound(policy, content), @gives(new_tree)
  require every id: Id { reused.has(id) == @decided.equals.has(id) }
  claim references.have_arrived(@call.source, @decided.originals, @new_ids, new_tree)
  claim references.have_arrived(@call.source, reused, @new_ids, new_tree)
  claim every id in reused {
    @reuse(new_tree, reused).is_right_at(id, @call.selection, policy, content)
  }

  Call { source, selection, destination, .. } = @call
  @decided.copies_have_arrived(
    source, destination, new_tree, @new_ids, @arrivals, @new_values, policy,
  )
  @decided.equals_still_fit(
    @reuse(new_tree, reused),
    selection,
    destination,
    @arrivals,
    @new_values,
    policy,
    content,
  )
}

spec fn Copied.comes_from(self, work: Work<Id, Kind, Value>) -> Bool {
  work.gives(@tree)
    and identical(@new_ids, work.new_ids)
    and @has_table_of(work.decided)
    and every id: Id { @renamed.has(id) == work.new_values.has(id) }
}

proof fn Copied.promises_are_kept<Id, Kind, Value, Content: Key + Copy + Owned>(
  self,
  work: Work<Id, Kind, Value>,
  policy: pure fn(Kind) -> Policy,
  content: pure fn(Value) -> Content,
) {
  require work.is_sound(policy, content), @comes_from(work)
  require references.lists_dangling(@loose, @tree), @reports_only_loose(work.call.counterparts)
  require references.lists_emptied(
    @loose, work.call.source, work.decided.originals, @new_ids, @tree,
  )
  require references.lists_emptied(@loose, work.call.source, @reused, @new_ids, @tree)
  claim @keeps_promises(work.call, policy, content)
  claim if @keeps_every_id() { work.decided.has_same_ids(@new_ids) }

  Work { call, decided, new_values, arrivals, .. } = work
  Call { source, selection, destination, place, definitions_in, .. } = call
  work.entries_have_arrived(@tree, @reused, policy, content)
  @table_is_right(decided, source, selection, policy)
  @free_ids_stay(decided, source, destination, policy, call.keep_ids)
  @report_is_full(decided, source)
  @copies_are_right(decided, source, destination, arrivals, new_values, policy)
  @nothing_is_captured(decided, source, destination, arrivals, policy)
  @nothing_is_split(decided, source, selection, destination, arrivals, new_values, policy, content)
  @parents_are_right(
    decided, source, selection, destination, place, definitions_in, arrivals, new_values, policy,
  )
}

spec fn Copied.has_table_of(self, decided: Plan<Id>) -> Bool {
  decided.is_named_by(@new_ids)
    and @adopts(decided.counterparts)
    and (every id: Id { @is_copied(id) == decided.originals.has(id) })
    and every id: Id { @reused.has(id) == decided.equals.has(id) }
}

spec fn Copied.follows(
  self,
  decided: Plan<Id>,
  destination: Tree<Id, Kind, Value>,
  arrivals: Map<Id, Arrival<Id, Kind, Value>>,
) -> Bool {
  @has_table_of(decided)
    and tree.is_union_of(@tree.by_id, destination, arrivals)
    and every id, _ in arrivals { not destination.has(id) }
}

proof fn Copied.table_is_right(
  self,
  decided: Plan<Id>,
  source: Tree<Id, Kind, Value>,
  selection: [Id],
  policy: pure fn(Kind) -> Policy,
) {
  require @has_table_of(decided), decided.has_all_needed(source, selection, policy)
  claim @is_complete(source, selection, policy, decided.counterparts)
    and @has_only_needed(source, selection, policy, decided.counterparts)
}

proof fn Copied.report_is_full(self, decided: Plan<Id>, source: Tree<Id, Kind, Value>) {
  require @has_table_of(decided), references.lists_dangling(@loose, @tree)
  require references.lists_emptied(@loose, source, decided.originals, @new_ids, @tree)
  require references.lists_emptied(@loose, source, @reused, @new_ids, @tree)
  claim @reports_all(source)
}

proof fn Copied.copies_are_right(
  self,
  decided: Plan<Id>,
  source: Tree<Id, Kind, Value>,
  destination: Tree<Id, Kind, Value>,
  arrivals: Map<Id, Arrival<Id, Kind, Value>>,
  new_values: Map<Id, Value>,
  policy: pure fn(Kind) -> Policy,
) {
  require @follows(decided, destination, arrivals), decided.keeps_apart(@new_ids)
  require decided.has_copies(arrivals, source, @new_ids, new_values, policy)
  require every id, _ in new_values { @renamed.has(id) }
  claim @is_faithful(source, policy, decided.counterparts)
  claim @adds_each_once(destination) by { unfold decided.keeps_apart(@new_ids) }

  unfold decided.has_copies(arrivals, source, @new_ids, new_values, policy)
}

proof fn Copied.free_ids_stay(
  self,
  decided: Plan<Id>,
  source: Tree<Id, Kind, Value>,
  destination: Tree<Id, Kind, Value>,
  policy: pure fn(Kind) -> Policy,
  keep_ids: Bool,
) {
  require @has_table_of(decided),
    decided.has_free_ids(@new_ids, source, destination, policy, keep_ids)
  claim if keep_ids { @keeps_free_ids(destination) }
  claim if @keeps_every_id() { decided.has_same_ids(@new_ids) }
}

proof fn Copied.parents_follow_gaps(
  self,
  decided: Plan<Id>,
  source: Tree<Id, Kind, Value>,
  destination: Tree<Id, Kind, Value>,
  arrivals: Map<Id, Arrival<Id, Kind, Value>>,
  new_values: Map<Id, Value>,
  policy: pure fn(Kind) -> Policy,
) {
  require @follows(decided, destination, arrivals),
    decided.has_copies(arrivals, source, @new_ids, new_values, policy)
  claim every id in decided.originals {
    @new_ids.get(id) is some(new_id)
      and if decided.gaps.get(id) is some(gap) {
        @tree.parent_of(new_id) == gap.parent
      } else if source.parent_of(id) is some(parent) {
        @tree.parent_of(new_id) == @new_ids.get(parent)
      }
  }

  unfold decided.has_copies(arrivals, source, @new_ids, new_values, policy)
}

proof fn Copied.parents_are_right(
  self,
  decided: Plan<Id>,
  source: Tree<Id, Kind, Value>,
  selection: [Id],
  destination: Tree<Id, Kind, Value>,
  place: Place<Id>,
  definitions_in: Id?,
  arrivals: Map<Id, Arrival<Id, Kind, Value>>,
  new_values: Map<Id, Value>,
  policy: pure fn(Kind) -> Policy,
) {
  require @follows(decided, destination, arrivals)
  require decided.has_copies(arrivals, source, @new_ids, new_values, policy)
  require decided.has_right_gaps(source, selection, destination, place, definitions_in)
  claim @has_right_parents(source, selection, destination, place, definitions_in)

  @parents_follow_gaps(decided, source, destination, arrivals, new_values, policy)
  unfold @has_right_parents(source, selection, destination, place, definitions_in)
  unfold decided.has_right_gaps(source, selection, destination, place, definitions_in)
}

proof fn Copied.nothing_is_captured(
  self,
  decided: Plan<Id>,
  source: Tree<Id, Kind, Value>,
  destination: Tree<Id, Kind, Value>,
  arrivals: Map<Id, Arrival<Id, Kind, Value>>,
  policy: pure fn(Kind) -> Policy,
) {
  require @follows(decided, destination, arrivals)
  require @is_faithful(source, policy, decided.counterparts), @adds_each_once(destination)
  require every _, equal in decided.equals { destination.has(equal) }
  require every _, counterpart in decided.counterparts {
    if counterpart is some(id) { destination.has(id) }
  }

  require every id in decided.originals {
    @new_ids.get(id) is some(new_id) and not decided.is_taken(new_id, source, destination, policy)
  }

  claim @preserves(destination)
  claim @has_true_targets(source, destination, policy, decided.counterparts)

  prove every id, _ in @tree.by_id {
    destination.has(id) or not decided.is_taken(id, source, destination, policy)
  } by {
    unfold @adds_each_once(destination)
  }

  prove every id, new_id in @new_ids { @tree.has(new_id) } by {
    unfold @is_faithful(source, policy, decided.counterparts)
    cases decided.equals.has(id)
  }
}

proof fn Copied.nothing_is_split<Id, Kind, Value, Content: Key + Copy + Owned>(
  self,
  decided: Plan<Id>,
  source: Tree<Id, Kind, Value>,
  selection: [Id],
  destination: Tree<Id, Kind, Value>,
  arrivals: Map<Id, Arrival<Id, Kind, Value>>,
  new_values: Map<Id, Value>,
  policy: pure fn(Kind) -> Policy,
  content: pure fn(Value) -> Content,
) {
  require @follows(decided, destination, arrivals),
    @is_complete(source, selection, policy, decided.counterparts)
  require decided.has_copies(arrivals, source, @new_ids, new_values, policy),
    decided.splits_nothing(source)
  require @reuses_only_equals(source, selection, destination, policy, content, decided.counterparts)
  claim @copies_whole(source)

  // A node is only reused along with its parent.
  reuse = Reuse {
    source,
    tree: @tree,
    new_ids: @new_ids,
    reused: @reused,
    counterparts: decided.counterparts,
  }

  prove every id in @reused {
    if source.parent_of(id) is some(parent) { not @is_copied(parent) }
  } by {
    unfold @reuses_only_equals(
      source, selection, destination, policy, content, decided.counterparts,
    )
    unfold reuse.is_right_at(id, selection, policy, content)
    unfold reuse.is_whole_at(id, @new_ids[id], selection)
  }

  prove every id in decided.originals {
    every child in source.children(id) {
      source.parent_of(child) == id and decided.originals.has(child) and not decided.gaps.has(child)
    }
  } by {
    unfold @is_complete(source, selection, policy, decided.counterparts)
    unfold decided.splits_nothing(source)
  }

  @parents_follow_gaps(decided, source, destination, arrivals, new_values, policy)
  unfold @copies_whole(source)
}

proof fn Copied.names_are_right<Id, Kind, Value, Name: Key + Copy + Owned>(
  self,
  work: Work<Id, Kind, Value>,
  policy: pure fn(Kind) -> Policy,
  name_of: pure fn(Value) -> Name?,
  choice: pure fn(Name) -> Choice,
  rename: pure fn(Value, Int) -> Value,
) {
  spec (decided, arrivals, new_values) = (work.decided, work.arrivals, work.new_values)
  spec (source, destination) = (work.call.source, work.call.destination)

  require @comes_from(work), @copies_whole(source)
  require decided.has_copies(arrivals, source, @new_ids, new_values, policy)
  require clashes.keeps_names_apart(new_values, decided, source, destination, name_of)
  require every id, value in new_values {
    decided.originals.has(id)
      and source.by_id.get(id) is some(original)
      and names.is_renaming_of(value, original.value, name_of, choice, rename)
  }

  claim names.adds_no_clash(@tree, destination, name_of)
  claim @renames_as_told(source, name_of, choice, rename)

  unfold decided.has_copies(arrivals, source, @new_ids, new_values, policy)

  // Without these steps, the proof isn't found for some types of value.
  prove every id in @renamed {
    new_values.has(id) and decided.originals.has(id) and @is_copied(id)
  }

  prove every id, value in new_values {
    @new_ids.get(id) is some(new_id)
      and @tree.by_id.get(new_id) is some(node)
      and identical(node.value, value)
  } by {
    prove decided.has_copy(arrivals, id, source, @new_ids, new_values, policy)
  }

  outcome = clashes.Outcome {
    decided,
    source,
    destination,
    tree: @tree,
    new_ids: @new_ids,
    new_values,
  }

  prove outcome.follows_plan(name_of) by { unfold @copies_whole(source) }
  outcome.names_are_unique(name_of)
}
