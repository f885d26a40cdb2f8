// Keeps each new named definition from sharing its name with another.

import ./errors { CopyError }
import ./names { Choice, named_branches }
import ./plan { Plan }
import ./tree { Tree }

// Returns the new value of each copy that has to be renamed, by its old identifier.
internal fn settle<Id: Key + Copy + Owned, Kind: Key + Copy + Owned, Value: Copy + Owned, Name: Key + Copy + Owned>(
  decided: Plan<Id>,
  source: Tree<Id, Kind, Value>,
  destination: Tree<Id, Kind, Value>,
  name_of: pure fn(Value) -> Name?,
  choice: pure fn(Name) -> Choice,
  rename: pure fn(Value, Int) -> Value,
) -> Map<Id, Value> fails CopyError<Id> {
  proved require decided.has_parents(source)
  claim if names.has_no_names(source, name_of) { succeeds and result.is_empty() }
  claim if fails problem { problem is :names_taken(_) | :cannot_rename(_) }
  claim never panics
  claim terminates

  // This saves the calls that have no names from looking up each copy.
  if source.by_id.all((_, node) => name_of(node.value) is none) { return Map() }

  theirs = named_branches(destination, name_of)
  var taken = Set.of(names.definitions(destination, theirs, name_of).values())
  clashing = reserve_names(new_definitions(decided, source, theirs, name_of), edit taken)
  prove every id, _ in clashing { decided.originals.has(id) and source.has(id) }
  to_ask = clashing.filter((_, name) => choice(name) is :ask).keys()
  if not to_ask.is_empty() { fail :names_taken(to_ask) }

  var new_values = Map<Id, Value>()
  for id, _ in clashing {
    new_values[id] = with_free_name(source.by_id[id].value, edit taken, name_of, rename)
      else fail :cannot_rename(id)
  }

  new_values
}

// Returns the names of the copies that will be named definitions, in the order that they arrive.
// `theirs` has the destination's named branches.
fn new_definitions<Id: Key + Copy + Owned, Kind: Key + Copy + Owned, Value: Copy + Owned, Name: Key + Copy + Owned>(
  decided: Plan<Id>,
  source: Tree<Id, Kind, Value>,
  theirs: Set<Id>,
  name_of: pure fn(Value) -> Name?,
) -> Map<Id, Name> {
  proved require every id in decided.originals { source.has(id) }
  claim every id, _ in result { decided.originals.has(id) }
  claim never panics
  claim terminates

  roots = decided.originals.filter(id => {
    name_of(source.by_id[id].value) is not none or goes_under(decided, id, theirs)
  })

  ours = source.with_descendants(roots.keys())
  outermost = names.definitions(source, decided.originals.filter(id => ours.has(id)), name_of)
  outermost.filter((id, _) => not goes_under(decided, id, theirs))
}

// Whether a node's copy will be a child of one of these nodes of the destination.
fn goes_under<Id: Key + Copy + Owned>(decided: Plan<Id>, id: Id, parents: Set<Id>) -> Bool {
  decided.gaps.get(id)?.parent is some(parent) and parents.has(parent)
}

// Adds each definition's name to those that are taken. Returns the ones whose names were there.
fn reserve_names<Id: Key + Copy + Owned, Name: Key + Copy + Owned>(
  arriving: Map<Id, Name>,
  edit taken: Set<Name>,
) -> Map<Id, Name> {
  claim every id, name in result { arriving.get(id) == name }

  var clashing = Map<Id, Name>()
  for id, name in arriving {
    if not taken.add(name) { clashing[id] = name }
  }

  clashing
}

// Renames a value with the first number from 2 that gives it a free name, which is then taken.
// Returns none if the renaming gives no name, or repeats one.
fn with_free_name<Value: Copy + Owned, Name: Key + Copy + Owned>(
  value: Value,
  edit taken: Set<Name>,
  name_of: pure fn(Value) -> Name?,
  rename: pure fn(Value, Int) -> Value,
) -> Value? {
  claim never panics
  claim terminates

  var tried = Set<Name>()
  loop {
    decreases taken.keys().count(each => not tried.has(each))

    renamed = rename(value, tried.size + 2)
    name = try name_of(renamed)
    if taken.add(name) { return renamed }
    if not tried.put(name) { return none }
  }
}
