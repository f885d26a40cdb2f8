// Decides which named definitions are adopted, and pairs their nodes with their namesakes'.

part proofs/adoption

import ./names { Choice, may_adopt, name_at, named_branches }
import ./references { Policy }
import ./tree { Tree }

// Returns each unselected node of the adopted definitions, with its counterpart if it has one.
pub fn find_counterparts<Id: Key + Copy + Owned, Kind: Key + Copy + Owned, Value: Copy + Owned, Name: Key + Copy + Owned>(
  source: Tree<Id, Kind, Value>,
  selection: [Id],
  destination: Tree<Id, Kind, Value>,
  policy: pure fn(Kind) -> Policy,
  name_of: pure fn(Value) -> Name?,
  choice: pure fn(Name) -> Choice,
) -> Map<Id, Id?> {
  claim if names.has_no_names(source, name_of) { identical(result, Map<Id, Id?>()) }
  claim every id, _ in result {
    not references.is_needed(source, selection, policy, result, id)
  }

  // Nothing is adopted unless the caller chose that, and no node stands for one with another name.
  claim result.is_empty() or any roots: List<Id> {
    holds_only_chosen(result, roots, source, destination, name_of, choice)
  }

  claim every id, counterpart in result {
    if counterpart is some(theirs) {
      destination.has(theirs)
        and name_at(destination, theirs, name_of) == name_at(source, id, name_of)
    }
  }

  claim never panics
  claim terminates

  namesakes = find_namesakes(source, destination, name_of, choice)

  // A selection that the source lacks is refused when the plan is made.
  if namesakes.is_empty() or not selection.all(id => source.has(id)) { return Map() }

  // No reference is followed into these, but one is still reached if it's inside a larger branch.
  adoptable = source.with_descendants(namesakes.keys())
  needed =
    source.reach(selection, (kind, target) => policy(kind) is :bring and not adoptable.has(target))
  wanted = source.with_ancestors(unmet_targets(source, needed, policy))
  roots = namesakes.filter((id, _) => wanted.has(id))

  adopted = source.with_descendants(roots.keys())
  pairs = pair_off(source, adopted, destination, roots, name_of)
  var counterparts = Map<Id, Id?>()
  for id in adopted {
    invariant every each: Id {
      counterparts.has(each) == (adopted.has(each) and not needed.has(each) and not _rest.has(each))
    }

    invariant every each, counterpart in counterparts { counterpart == pairs.get(each) }

    if not needed.has(id) { counterparts[id] = pairs.get(id) }
  }

  proof wanted_parts_are_adopted(source, namesakes.keys(), roots.keys(), wanted)
  prove every id in needed {
    every target: Id {
      if source.follows(id, target, (kind, _) => policy(kind) is :bring)
          and not needed.has(target) {
        adoptable.has(target) and wanted.has(target)
      }
    }
  } by {
    prove not source.is_step(
      id,
      target,
      (kind, next) => policy(kind) is :bring and not adoptable.has(next),
    )
  }

  proof nothing_else_is_needed(source, selection, needed, policy, counterparts)
  prove holds_only_chosen(counterparts, roots.keys(), source, destination, name_of, choice)
  counterparts
}

pub spec fn holds_only_chosen<Id: Key + Copy + Owned, Kind: Key + Copy + Owned, Value: Copy + Owned, Name: Key + Copy + Owned>(
  counterparts: Map<Id, Id?>,
  roots: [Id],
  source: Tree<Id, Kind, Value>,
  destination: Tree<Id, Kind, Value>,
  name_of: pure fn(Value) -> Name?,
  choice: pure fn(Name) -> Choice,
) -> Bool {
  opaque
  (every root in roots { may_adopt(root, source, destination, name_of, choice) })
    and every id, _ in counterparts { source.is_within(roots, id) }
}

// Returns the namesake of each named definition that has one, and has the choice `:use_theirs`.
fn find_namesakes<Id: Key + Copy + Owned, Kind: Key + Copy + Owned, Value: Copy + Owned, Name: Key + Copy + Owned>(
  source: Tree<Id, Kind, Value>,
  destination: Tree<Id, Kind, Value>,
  name_of: pure fn(Value) -> Name?,
  choice: pure fn(Name) -> Choice,
) -> Map<Id, Id> {
  claim are_named_alike(result, source, destination, name_of)
  claim every id, _ in result {
    name_at(source, id, name_of) is not none and may_adopt(id, source, destination, name_of, choice)
  }

  claim never panics
  claim terminates

  ours = names.definitions(source, named_branches(source, name_of), name_of)
  if ours.is_empty() { return Map() }

  in_order = destination.in_order(named_branches(destination, name_of))
  theirs = names.definitions(destination, in_order, name_of)
  var first_with = Map<Name, Id>()
  for id, name in theirs {
    invariant every each, first in first_with { theirs.get(first) == each }

    if not first_with.has(name) { first_with[name] = id }
  }

  var namesakes = Map<Id, Id>()
  for id, name in ours {
    invariant every done, namesake in namesakes {
      ours.get(done) is some(shared)
        and theirs.get(namesake) == shared
        and choice(shared) is :use_theirs
    }

    if first_with.get(name) is some(first) and choice(name) is :use_theirs {
      namesakes[id] = if theirs.get(id) == name { id } else { first }
    }
  }

  namesakes
}

// Returns the other nodes that the needed ones would bring.
fn unmet_targets<Id: Key + Copy + Owned, Kind: Key + Copy + Owned, Value: Copy + Owned>(
  source: Tree<Id, Kind, Value>,
  needed: Set<Id>,
  policy: pure fn(Kind) -> Policy,
) -> List<Id?> {
  proved require every id in needed { source.has(id) }
  claim source.has_each(result)
  claim every id in needed {
    every target: Id {
      if source.follows(id, target, (kind, _) => policy(kind) is :bring) {
        needed.has(target) or result.has(target)
      }
    }
  }

  claim never panics

  var targets = List<Id?>()
  for id in needed {
    for target in source.followed(id, (kind, _) => policy(kind) is :bring) {
      if not needed.has(target) { targets.push(target) }
    }
  }

  targets
}

// Returns the counterparts in the adopted branches, given those of their roots.
fn pair_off<Id: Key + Copy + Owned, Kind: Key + Copy + Owned, Value: Copy + Owned, Name: Key + Copy + Owned>(
  source: Tree<Id, Kind, Value>,
  adopted: Set<Id>,
  destination: Tree<Id, Kind, Value>,
  roots: Map<Id, Id>,
  name_of: pure fn(Value) -> Name?,
) -> Map<Id, Id> {
  proved require are_named_alike(roots, source, destination, name_of)
  claim are_named_alike(result, source, destination, name_of)
  claim never panics
  claim terminates

  // Many definitions may share a namesake, so its children are grouped just once.
  theirs = children_by_name(destination, destination.with_descendants(roots.values()), name_of)
  var pairs = copy roots

  // A parent comes before its children in `adopted`, so it has had its turn already.
  for (parent, name), children in children_by_name(source, adopted, name_of) {
    counterpart = pairs.get(parent) else continue
    others = theirs.get((counterpart, name)) else continue
    for nth, child in children { pairs[child] = others.get(nth) else break }
  }

  pairs
}

// Lists the children of these nodes, in order, under their parent and their name.
fn children_by_name<Id: Key + Copy + Owned, Kind: Key + Copy + Owned, Value: Copy + Owned, Name: Key + Copy + Owned>(
  tree: Tree<Id, Kind, Value>,
  parents: Set<Id>,
  name_of: pure fn(Value) -> Name?,
) -> Map<(Id, Name?), List<Id>> {
  claim every group, children in result {
    every child in children { tree.has(child) and name_at(tree, child, name_of) == group.1 }
  }

  claim never panics

  var groups = Map<(Id, Name?), List<Id>>()
  for parent in parents {
    for child in tree.children(parent) {
      groups.get_or_insert((parent, name_of(tree.by_id[child].value)), []).push(child)
    }
  }

  groups
}
