// Decides which named definitions are adopted, and pairs their nodes with their namesakes'.

import ./names { Choice, named_branches }
import ./references { Policy }
import ./tree { Tree }

// Returns each unselected node of the adopted definitions, with its counterpart if it has one.
pub fn find_counterparts<Id: Key + Copy + Owned, Kind: Key + Copy + Owned, Value: Copy + Owned, Name: Key + Copy + Owned>(
  source: Tree<Id, Kind, Value>,
  selection: [Id],
  destination: Tree<Id, Kind, Value>,
  policy: pure fn(Kind) -> Policy,
  name_of: pure fn(Value) -> Name?,
  choice: pure fn(Name) -> Choice,
) -> Map<Id, Id?> {
  namesakes = find_namesakes(source, destination, name_of, choice)

  // A selection that the source lacks is refused when the plan is made.
  if namesakes.is_empty() or not selection.all(id => source.has(id)) { return Map() }

  // No reference is followed into these, but one is still reached if it's inside a larger branch.
  adoptable = source.with_descendants(namesakes.keys())
  needed =
    source.reach(selection, (kind, target) => policy(kind) is :bring and not adoptable.has(target))
  wanted = source.with_ancestors(unmet_targets(source, needed, policy))
  roots = namesakes.filter((id, _) => wanted.has(id))

  adopted = source.with_descendants(roots.keys())
  pairs = pair_off(source, adopted, destination, roots, name_of)
  Map.of(adopted.difference(needed).keys(), id => (id, pairs.get(id)))
}

// Returns the namesake of each named definition that has one, and has the choice `:use_theirs`.
fn find_namesakes<Id: Key + Copy + Owned, Kind: Key + Copy + Owned, Value: Copy + Owned, Name: Key + Copy + Owned>(
  source: Tree<Id, Kind, Value>,
  destination: Tree<Id, Kind, Value>,
  name_of: pure fn(Value) -> Name?,
  choice: pure fn(Name) -> Choice,
) -> Map<Id, Id> {
  ours = names.definitions(source, named_branches(source, name_of), name_of)
  if ours.is_empty() { return Map() }

  in_order = destination.in_order(named_branches(destination, name_of))
  theirs = names.definitions(destination, in_order, name_of)
  var first_with = Map<Name, Id>()
  for id, name in theirs {
    if not first_with.has(name) { first_with[name] = id }
  }

  var namesakes = Map<Id, Id>()
  for id, name in ours {
    if first_with.get(name) is some(first) and choice(name) is :use_theirs {
      namesakes[id] = if theirs.get(id) == name { id } else { first }
    }
  }

  namesakes
}

// Returns the other nodes that the needed ones would bring.
fn unmet_targets<Id: Key + Copy + Owned, Kind: Key + Copy + Owned, Value: Copy + Owned>(
  source: Tree<Id, Kind, Value>,
  needed: Set<Id>,
  policy: pure fn(Kind) -> Policy,
) -> List<Id?> {
  var targets = List<Id?>()
  for id in needed {
    for target in source.followed(id, (kind, _) => policy(kind) is :bring) {
      if not needed.has(target) { targets.push(target) }
    }
  }

  targets
}

// Returns the counterparts in the adopted branches, given those of their roots.
fn pair_off<Id: Key + Copy + Owned, Kind: Key + Copy + Owned, Value: Copy + Owned, Name: Key + Copy + Owned>(
  source: Tree<Id, Kind, Value>,
  adopted: Set<Id>,
  destination: Tree<Id, Kind, Value>,
  roots: Map<Id, Id>,
  name_of: pure fn(Value) -> Name?,
) -> Map<Id, Id> {
  // Many definitions may share a namesake, so its children are grouped just once.
  theirs = children_by_name(destination, destination.with_descendants(roots.values()), name_of)
  var pairs = copy roots

  // A parent comes before its children in `adopted`, so it has had its turn already.
  for (parent, name), children in children_by_name(source, adopted, name_of) {
    counterpart = pairs.get(parent) else continue
    others = theirs.get((counterpart, name)) else continue
    for nth, child in children { pairs[child] = others.get(nth) else break }
  }

  pairs
}

// Lists the children of these nodes, in order, under their parent and their name.
fn children_by_name<Id: Key + Copy + Owned, Kind: Key + Copy + Owned, Value: Copy + Owned, Name: Key + Copy + Owned>(
  tree: Tree<Id, Kind, Value>,
  parents: Set<Id>,
  name_of: pure fn(Value) -> Name?,
) -> Map<(Id, Name?), List<Id>> {
  var groups = Map<(Id, Name?), List<Id>>()
  for parent in parents {
    for child in tree.children(parent) {
      groups.get_or_insert((parent, name_of(tree.by_id[child].value)), []).push(child)
    }
  }

  groups
}
