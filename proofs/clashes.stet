// Why no new named definition shares its name, once the clashes are settled.

part of clashes

// The nodes whose copies will have a name, or go straight under one of `theirs`.
spec fn covered_roots<Id: Key + Copy + Owned, Kind: Key + Copy + Owned, Value: Copy + Owned, Name: Key + Copy + Owned>(
  decided: Plan<Id>,
  source: Tree<Id, Kind, Value>,
  theirs: Set<Id>,
  name_of: pure fn(Value) -> Name?,
) -> [Id] {
  opaque

  claim result.size <= decided.originals.size
  claim every id: Id {
    result.has(id)
      == (decided.originals.has(id)
        and (name_at(source, id, name_of) is not none or goes_under(decided, id, theirs)))
  }

  decided.originals.keys()
    .filter(id => name_at(source, id, name_of) is not none or goes_under(decided, id, theirs))
}

spec fn may_be_definition<Id: Key + Copy + Owned, Kind: Key + Copy + Owned, Value: Copy + Owned, Name: Key + Copy + Owned>(
  id: Id,
  decided: Plan<Id>,
  source: Tree<Id, Kind, Value>,
  theirs: Set<Id>,
  name_of: pure fn(Value) -> Name?,
) -> Bool {
  decided.originals.has(id)
    and name_at(source, id, name_of) is not none
    and not goes_under(decided, id, theirs)
    and if source.parent_of(id) is some(parent) {
      not source.is_within(covered_roots(decided, source, theirs, name_of), parent)
    }
}

spec fn are_renamings<Id: Key + Copy + Owned, Kind: Key + Copy + Owned, Value: Copy + Owned>(
  new_values: Map<Id, Value>,
  source: Tree<Id, Kind, Value>,
  rename: pure fn(Value, Int) -> Value,
) -> Bool {
  every id, value in new_values {
    source.by_id.get(id) is some(original) and any number: Int {
      number >= 2 and identical(value, rename(original.value, number))
    }
  }
}

// Whether each value has a name of its own, which wasn't reserved and is now taken.
spec fn have_new_names<Id: Key + Copy + Owned, Value: Copy + Owned, Name: Key + Copy + Owned>(
  new_values: Map<Id, Value>,
  reserved: Set<Name>,
  taken: Set<Name>,
  name_of: pure fn(Value) -> Name?,
) -> Bool {
  every id, value in new_values {
    name_of(value) is some(name)
      and taken.has(name)
      and not reserved.has(name)
      and every other, each in new_values { other == id or name_of(each) != name }
  }
}

internal spec fn new_name<Id: Key + Copy + Owned, Kind: Key + Copy + Owned, Value: Copy + Owned, Name: Key + Copy + Owned>(
  id: Id,
  new_values: Map<Id, Value>,
  source: Tree<Id, Kind, Value>,
  name_of: pure fn(Value) -> Name?,
) -> Name? {
  if new_values.get(id) is some(value) { name_of(value) } else { name_at(source, id, name_of) }
}

spec fn are_apart<Id: Key + Copy + Owned, Kind: Key + Copy + Owned, Value: Copy + Owned, Name: Key + Copy + Owned>(
  new_values: Map<Id, Value>,
  decided: Plan<Id>,
  source: Tree<Id, Kind, Value>,
  destination: Tree<Id, Kind, Value>,
  theirs: Set<Id>,
  name_of: pure fn(Value) -> Name?,
) -> Bool {
  opaque
  (every id in theirs { is_under_name(destination, id, name_of) })
    and (every id, value in new_values {
      name_at(source, id, name_of) is not none and name_of(value) is not none
    })
    and every id in decided.originals {
      name = new_name(id, new_values, source, name_of)
      if may_be_definition(id, decided, source, theirs, name_of) {
        (every other, _ in destination.by_id {
          if is_definition(destination, other, name_of) {
            name_at(destination, other, name_of) != name
          }
        })
          and every other in decided.originals {
            if other != id and may_be_definition(other, decided, source, theirs, name_of) {
              new_name(other, new_values, source, name_of) != name
            }
          }
      }
    }
}

internal spec fn keeps_names_apart<Id: Key + Copy + Owned, Kind: Key + Copy + Owned, Value: Copy + Owned, Name: Key + Copy + Owned>(
  new_values: Map<Id, Value>,
  decided: Plan<Id>,
  source: Tree<Id, Kind, Value>,
  destination: Tree<Id, Kind, Value>,
  name_of: pure fn(Value) -> Name?,
) -> Bool {
  opaque
  any theirs: Set<Id> {
    are_apart(new_values, decided, source, destination, theirs, name_of)
  }
}

proof fn names_are_apart<Id: Key + Copy + Owned, Kind: Key + Copy + Owned, Value: Copy + Owned, Name: Key + Copy + Owned>(
  new_values: Map<Id, Value>,
  arriving: Map<Id, Name>,
  old_names: Set<Name>,
  reserved: Set<Name>,
  taken: Set<Name>,
  decided: Plan<Id>,
  source: Tree<Id, Kind, Value>,
  destination: Tree<Id, Kind, Value>,
  theirs: Set<Id>,
  name_of: pure fn(Value) -> Name?,
) {
  require every id in theirs { is_under_name(destination, id, name_of) }
  require every id: Id {
    if is_definition(destination, id, name_of) and name_at(destination, id, name_of) is some(name) {
      old_names.has(name)
    }
  }

  require every id: Id {
    if may_be_definition(id, decided, source, theirs, name_of) { arriving.has(id) }
  }

  require every id, name in arriving { name_at(source, id, name_of) == name and reserved.has(name) }
  require every name in old_names { reserved.has(name) }
  require every id, name in arriving {
    new_values.has(id)
      or (not old_names.has(name)
        and every other, same in arriving { other == id or same != name or new_values.has(other) })
  }

  require have_new_names(new_values, reserved, taken, name_of),
    every id, _ in new_values { arriving.has(id) }
  claim are_apart(new_values, decided, source, destination, theirs, name_of)
}

// What the names' proof needs to know of a finished copy.
internal spec data Outcome<Id: Key + Copy + Owned, Kind: Key + Copy + Owned, Value: Copy + Owned> {
  decided: Plan<Id>,
  source: Tree<Id, Kind, Value>,
  destination: Tree<Id, Kind, Value>,
  tree: Tree<Id, Kind, Value>,
  new_ids: Map<Id, Id>,
  new_values: Map<Id, Value>,
}

internal spec fn Outcome.follows_plan<Id, Kind, Value, Name: Key + Copy + Owned>(
  self,
  name_of: pure fn(Value) -> Name?,
) -> Bool {
  (every id, node in @destination.by_id { identical(@tree.by_id.get(id), some(node)) })
    and (every new_id, _ in @tree.by_id {
      @destination.has(new_id) or any id in @decided.originals { @new_ids.get(id) == new_id }
    })
    and every id in @decided.originals {
      @new_ids.get(id) is some(new_id)
        and name_at(@tree, new_id, name_of) == new_name(id, @new_values, @source, name_of)
        and (if @decided.gaps.get(id) is some(gap) { @tree.parent_of(new_id) == gap.parent })
        and every child in @source.children(id) {
          @decided.originals.has(child)
            and @new_ids.get(child) is some(part)
            and @tree.parent_of(part) == new_id
        }
    }
}

proof fn old_names_still_cover<Id: Key + Copy + Owned, Kind: Key + Copy + Owned, Value: Copy + Owned, Name: Key + Copy + Owned>(
  destination: Tree<Id, Kind, Value>,
  new_tree: Tree<Id, Kind, Value>,
  name_of: pure fn(Value) -> Name?,
) {
  require every id, node in destination.by_id { identical(new_tree.by_id.get(id), some(node)) }
  claim every id: Id {
    if is_under_name(destination, id, name_of) { is_under_name(new_tree, id, name_of) }
  }

  new_tree.within_is_closed(named_nodes(new_tree, name_of))
  covered = destination.by_id.keys().filter(id => is_under_name(new_tree, id, name_of))
  prove every id: Id {
    covered.has(id) == (destination.has(id) and is_under_name(new_tree, id, name_of))
  }

  prove every parent in covered {
    every child in destination.children(parent) { covered.has(child) }
  } by {
    prove destination.parent_of(child) == parent
    prove new_tree.parent_of(child) == parent
  }

  prove every id in named_nodes(destination, name_of) { covered.has(id) } by {
    prove named_nodes(new_tree, name_of).has(id)
  }

  prove every id: Id {
    if is_under_name(destination, id, name_of) { covered.has(id) }
  } by {
    destination.branches_have_descendants(covered, named_nodes(destination, name_of), id)
  }
}

proof fn Outcome.copies_are_covered<Id, Kind, Value, Name: Key + Copy + Owned>(
  self,
  roots: [Id],
  name_of: pure fn(Value) -> Name?,
) {
  require @follows_plan(name_of)
  require every id in roots {
    @decided.originals.has(id) and is_under_name(@tree, @new_ids.get(id), name_of)
  }

  claim every id: Id {
    if @source.is_within(roots, id) {
      @decided.originals.has(id) and is_under_name(@tree, @new_ids.get(id), name_of)
    }
  }

  @tree.within_is_closed(named_nodes(@tree, name_of))
  covered = @decided.originals.keys().filter(id => is_under_name(@tree, @new_ids.get(id), name_of))
  prove every id: Id {
    covered.has(id)
      == (@decided.originals.has(id) and is_under_name(@tree, @new_ids.get(id), name_of))
  }

  prove every parent in covered {
    every child in @source.children(parent) { covered.has(child) }
  } by {
    prove @decided.originals.has(child) and @tree.parent_of(@new_ids[child]) == @new_ids.get(parent)
  }

  prove every id: Id {
    if @source.is_within(roots, id) { covered.has(id) }
  } by {
    @source.branches_have_descendants(covered, roots, id)
  }
}

proof fn Outcome.definitions_were_foreseen<Id, Kind, Value, Name: Key + Copy + Owned>(
  self,
  theirs: Set<Id>,
  name_of: pure fn(Value) -> Name?,
) {
  require @follows_plan(name_of), every id in theirs { is_under_name(@tree, id, name_of) }
  require every id, value in @new_values {
    name_at(@source, id, name_of) is not none and name_of(value) is not none
  }

  claim every id in @decided.originals {
    if @new_ids.get(id) is some(new_id) and is_definition(@tree, new_id, name_of) {
      may_be_definition(id, @decided, @source, theirs, name_of)
    }
  } by {
    prove @source.children(@source.parent_of(id)).has(id)
  }

  roots = covered_roots(@decided, @source, theirs, name_of)
  prove every id in roots { is_under_name(@tree, @new_ids.get(id), name_of) } by {
    @tree.within_is_closed(named_nodes(@tree, name_of))
    prove goes_under(@decided, id, theirs) or named_nodes(@tree, name_of).has(@new_ids[id])
  }

  @copies_are_covered(roots, name_of)
}

proof fn Outcome.names_differ<Id, Kind, Value, Name: Key + Copy + Owned>(
  self,
  id: Id,
  new_id: Id,
  other: Id,
  theirs: Set<Id>,
  name_of: pure fn(Value) -> Name?,
) {
  require @follows_plan(name_of),
    are_apart(@new_values, @decided, @source, @destination, theirs, name_of)
  require @decided.originals.has(id), @new_ids.get(id) == new_id, other != new_id
  require is_definition(@tree, new_id, name_of), is_definition(@tree, other, name_of)
  claim name_at(@tree, new_id, name_of) != name_at(@tree, other, name_of)

  unfold are_apart(@new_values, @decided, @source, @destination, theirs, name_of)
  old_names_still_cover(@destination, @tree, name_of)
  @definitions_were_foreseen(theirs, name_of)
  prove may_be_definition(id, @decided, @source, theirs, name_of)
  prove name_at(@tree, new_id, name_of) == new_name(id, @new_values, @source, name_of)
  if @decided.originals.keys().first_where(each => @new_ids.get(each) == other) is some(original) {
    prove may_be_definition(original, @decided, @source, theirs, name_of)
    prove name_at(@tree, other, name_of) == new_name(original, @new_values, @source, name_of)
  } else {
    prove @destination.has(other)
    prove is_definition(@destination, other, name_of)
    prove name_at(@tree, other, name_of) == name_at(@destination, other, name_of)
  }
}

internal proof fn Outcome.names_are_unique<Id, Kind, Value, Name: Key + Copy + Owned>(
  self,
  name_of: pure fn(Value) -> Name?,
) {
  require @follows_plan(name_of),
    keeps_names_apart(@new_values, @decided, @source, @destination, name_of)
  claim names.adds_no_clash(@tree, @destination, name_of)

  prove every theirs: Set<Id> {
    if are_apart(@new_values, @decided, @source, @destination, theirs, name_of) {
      names.adds_no_clash(@tree, @destination, name_of)
    }
  } by {
    prove every id in @decided.originals {
      every other, _ in @tree.by_id {
        if @new_ids.get(id) is some(new_id)
            and other != new_id
            and is_definition(@tree, new_id, name_of)
            and is_definition(@tree, other, name_of) {
          name_at(@tree, new_id, name_of) != name_at(@tree, other, name_of)
        }
      }
    } by {
      @names_differ(id, @new_ids[id], other, theirs, name_of)
    }

    unfold names.adds_no_clash(@tree, @destination, name_of)
  }

  unfold keeps_names_apart(@new_values, @decided, @source, @destination, name_of)
}
