// Keeps each new named definition from sharing its name with another.

part proofs/clashes

import ./errors { CopyError }
import ./names { Choice, is_definition, is_under_name, name_at, named_branches, named_nodes }
import ./plan { Plan }
import ./refusals
import ./tree { Tree }

// Returns the new value of each copy that has to be renamed, by its old identifier.
internal fn settle<Id: Key + Copy + Owned, Kind: Key + Copy + Owned, Value: Copy + Owned, Name: Key + Copy + Owned>(
  decided: Plan<Id>,
  source: Tree<Id, Kind, Value>,
  destination: Tree<Id, Kind, Value>,
  name_of: pure fn(Value) -> Name?,
  choice: pure fn(Name) -> Choice,
  rename: pure fn(Value, Int) -> Value,
) -> Map<Id, Value> fails CopyError<Id> {
  proved require decided.has_parents(source)
  claim if succeeds {
    keeps_names_apart(result, decided, source, destination, name_of)
  }

  claim if succeeds {
    every id, value in result {
      decided.originals.has(id)
        and source.by_id.get(id) is some(original)
        and names.is_renaming_of(value, original.value, name_of, choice, rename)
    }
  }

  claim if names.has_no_names(source, name_of) { succeeds and result.is_empty() }
  claim if fails problem { problem is :names_taken(_) | :cannot_rename(_) }
  claim if fails problem { refusals.is_for_names(problem, source, name_of, choice) }
  claim never panics
  claim terminates

  // This saves the calls that have no names from looking up each copy.
  if source.by_id.all((_, node) => name_of(node.value) is none) {
    prove are_apart(Map<Id, Value>(), decided, source, destination, Set<Id>(), name_of)
    return Map()
  }

  theirs = named_branches(destination, name_of)
  var taken = Set.of(names.definitions(destination, theirs, name_of).values())
  spec old_names = taken

  arriving = new_definitions(decided, source, theirs, name_of)
  clashing = reserve_names(arriving, edit taken)
  prove every id, _ in clashing { decided.originals.has(id) and source.has(id) }
  to_ask = clashing.filter((_, name) => choice(name) is :ask).keys()
  if not to_ask.is_empty() { fail :names_taken(to_ask) }

  spec reserved = taken
  new_values = rename_all(clashing, source, edit taken, name_of, rename)
  proof names_are_apart(
    new_values, arriving, old_names, reserved, taken, decided, source, destination, theirs, name_of,
  )
  new_values
}

fn rename_all<Id: Key + Copy + Owned, Kind: Key + Copy + Owned, Value: Copy + Owned, Name: Key + Copy + Owned>(
  clashing: Map<Id, Name>,
  source: Tree<Id, Kind, Value>,
  edit taken: Set<Name>,
  name_of: pure fn(Value) -> Name?,
  rename: pure fn(Value, Int) -> Value,
) -> Map<Id, Value> fails CopyError<Id> {
  proved require every id, _ in clashing { source.has(id) }
  claim if succeeds {
    every id: Id { result.has(id) == clashing.has(id) }
  }

  claim if succeeds {
    are_renamings(result, source, rename) and have_new_names(result, old taken, taken, name_of)
  }

  claim if fails problem { problem is :cannot_rename(id) and clashing.has(id) }
  claim never panics
  claim terminates

  var new_values = Map<Id, Value>()
  for id, _ in clashing {
    invariant every each: Id {
      new_values.has(each) == (clashing.has(each) and not _rest.has(each))
    }

    invariant are_renamings(new_values, source, rename)
    invariant every name in old taken { taken.has(name) }
    invariant have_new_names(new_values, old taken, taken, name_of)

    new_values[id] = with_free_name(source.by_id[id].value, edit taken, name_of, rename)
      else fail :cannot_rename(id)
  }

  new_values
}

// Returns the names of the copies that will be named definitions, in the order that they arrive.
// `theirs` has the destination's named branches.
fn new_definitions<Id: Key + Copy + Owned, Kind: Key + Copy + Owned, Value: Copy + Owned, Name: Key + Copy + Owned>(
  decided: Plan<Id>,
  source: Tree<Id, Kind, Value>,
  theirs: Set<Id>,
  name_of: pure fn(Value) -> Name?,
) -> Map<Id, Name> {
  proved require every id in decided.originals { source.has(id) }
  claim every id, name in result {
    decided.originals.has(id) and name_at(source, id, name_of) == name
  }

  claim every id: Id {
    if may_be_definition(id, decided, source, theirs, name_of) { result.has(id) }
  }

  claim never panics
  claim terminates

  roots = decided.originals.filter(id => {
    name_of(source.by_id[id].value) is not none or goes_under(decided, id, theirs)
  })

  proof source.same_roots_hold_the_same(
    roots.keys(),
    covered_roots(decided, source, theirs, name_of),
  )
  ours = source.with_descendants(roots.keys())
  outermost = names.definitions(source, decided.originals.filter(id => ours.has(id)), name_of)
  outermost.filter((id, _) => not goes_under(decided, id, theirs))
}

// Whether a node's copy will be a child of one of these nodes of the destination.
fn goes_under<Id: Key + Copy + Owned>(decided: Plan<Id>, id: Id, parents: Set<Id>) -> Bool {
  decided.gaps.get(id)?.parent is some(parent) and parents.has(parent)
}

// Adds each definition's name to those that are taken. Returns the ones whose names were there.
fn reserve_names<Id: Key + Copy + Owned, Name: Key + Copy + Owned>(
  arriving: Map<Id, Name>,
  edit taken: Set<Name>,
) -> Map<Id, Name> {
  claim every id, name in result { arriving.get(id) == name }
  claim (every name in old taken { taken.has(name) })
    and every _, name in arriving { taken.has(name) }
  claim every id, name in arriving {
    result.has(id)
      or (not (old taken).has(name)
        and every other, same in arriving { other == id or same != name or result.has(other) })
  }

  var clashing = Map<Id, Name>()
  for id, name in arriving {
    invariant every each in old taken { taken.has(each) }
    invariant every done, each in arriving { _rest.has(done) or taken.has(each) }
    invariant every done, each in arriving {
      _rest.has(done)
        or clashing.has(done)
        or (not (old taken).has(each) and every other, same in arriving {
          other == done or same != each or _rest.has(other) or clashing.has(other)
        })
    }

    if not taken.add(name) { clashing[id] = name }
  }

  clashing
}

// Renames a value with the first number from 2 that gives it a free name, which is then taken.
// Returns none if the renaming gives no name, or repeats one.
fn with_free_name<Value: Copy + Owned, Name: Key + Copy + Owned>(
  value: Value,
  edit taken: Set<Name>,
  name_of: pure fn(Value) -> Name?,
  rename: pure fn(Value, Int) -> Value,
) -> Value? {
  claim if result is some(found) {
    name_of(found) is some(free)
      and not (old taken).has(free)
      and taken.has(free)
      and any number: Int { number >= 2 and identical(found, rename(value, number)) }
  }

  claim every each in old taken { taken.has(each) }
  claim never panics
  claim terminates

  var tried = Set<Name>()
  loop {
    decreases taken.keys().count(each => not tried.has(each))

    renamed = rename(value, tried.size + 2)
    name = try name_of(renamed)
    if taken.add(name) { return renamed }
    if not tried.put(name) { return none }
  }
}
