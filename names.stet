// Which nodes are named definitions, and what a caller can choose for a name.

import ./tree { Tree }

// What to do if the destination already has a definition with some name. `use_theirs` adopts that
// one where it can, `keep_both` renames the copy, and `ask` refuses to make such a copy.
pub type Choice = use_theirs | keep_both | ask

pub spec fn name_at<Id: Key + Copy + Owned, Kind: Key + Copy + Owned, Value: Copy + Owned, Name: Key + Copy + Owned>(
  tree: Tree<Id, Kind, Value>,
  id: Id,
  name_of: pure fn(Value) -> Name?,
) -> Name? {
  if tree.by_id.get(id) is some(node) { name_of(node.value) } else { none }
}

pub spec fn named_nodes<Id: Key + Copy + Owned, Kind: Key + Copy + Owned, Value: Copy + Owned, Name: Key + Copy + Owned>(
  tree: Tree<Id, Kind, Value>,
  name_of: pure fn(Value) -> Name?,
) -> [Id] {
  opaque

  claim result.size <= tree.by_id.size
  claim every id: Id { result.has(id) == (name_at(tree, id, name_of) is not none) }

  tree.by_id.keys().filter(id => name_at(tree, id, name_of) is not none)
}

// Whether a child of this parent has a named ancestor.
pub spec fn is_under_name<Id: Key + Copy + Owned, Kind: Key + Copy + Owned, Value: Copy + Owned, Name: Key + Copy + Owned>(
  tree: Tree<Id, Kind, Value>,
  parent: Id?,
  name_of: pure fn(Value) -> Name?,
) -> Bool {
  parent is some(id) and tree.is_within(named_nodes(tree, name_of), id)
}

// A named definition has a name, and no named ancestor.
pub spec fn is_definition<Id: Key + Copy + Owned, Kind: Key + Copy + Owned, Value: Copy + Owned, Name: Key + Copy + Owned>(
  tree: Tree<Id, Kind, Value>,
  id: Id,
  name_of: pure fn(Value) -> Name?,
) -> Bool {
  name_at(tree, id, name_of) is not none and not is_under_name(tree, tree.parent_of(id), name_of)
}

// Whether each named definition that's new in a tree is the only one with its name.
pub spec fn adds_no_clash<Id: Key + Copy + Owned, Kind: Key + Copy + Owned, Value: Copy + Owned, Name: Key + Copy + Owned>(
  tree: Tree<Id, Kind, Value>,
  before: Tree<Id, Kind, Value>,
  name_of: pure fn(Value) -> Name?,
) -> Bool {
  opaque
  every id, _ in tree.by_id {
    every other, _ in tree.by_id {
      if not before.has(id)
          and other != id
          and is_definition(tree, id, name_of)
          and is_definition(tree, other, name_of) {
        name_at(tree, id, name_of) != name_at(tree, other, name_of)
      }
    }
  }
}

pub spec fn has_no_names<Id: Key + Copy + Owned, Kind: Key + Copy + Owned, Value: Copy + Owned, Name: Key + Copy + Owned>(
  tree: Tree<Id, Kind, Value>,
  name_of: pure fn(Value) -> Name?,
) -> Bool {
  every _, node in tree.by_id { name_of(node.value) is none }
}

// Whether a node is a named definition that has a namesake, and the choice `:use_theirs`.
pub spec fn may_adopt<Id: Key + Copy + Owned, Kind: Key + Copy + Owned, Value: Copy + Owned, Name: Key + Copy + Owned>(
  id: Id,
  source: Tree<Id, Kind, Value>,
  destination: Tree<Id, Kind, Value>,
  name_of: pure fn(Value) -> Name?,
  choice: pure fn(Name) -> Choice,
) -> Bool {
  opaque
  is_definition(source, id, name_of)
    and name_at(source, id, name_of) is some(name)
    and choice(name) is :use_theirs
    and any namesake: Id {
      is_definition(destination, namesake, name_of)
        and name_at(destination, namesake, name_of) == name
    }
}

// Whether a value comes from renaming one that the caller didn't want to be asked about.
pub spec fn is_renaming_of<Value: Copy + Owned, Name: Key + Copy + Owned>(
  value: Value,
  original: Value,
  name_of: pure fn(Value) -> Name?,
  choice: pure fn(Name) -> Choice,
  rename: pure fn(Value, Int) -> Value,
) -> Bool {
  name_of(original) is some(name)
    and choice(name) is not :ask
    and any number: Int { number >= 2 and identical(value, rename(original, number)) }
}

// Returns the nodes that have a name, or an ancestor with one. The outermost of them are the named
// definitions.
internal fn named_branches<Id: Key + Copy + Owned, Kind: Key + Copy + Owned, Value: Copy + Owned, Name: Key + Copy + Owned>(
  tree: Tree<Id, Kind, Value>,
  name_of: pure fn(Value) -> Name?,
) -> Set<Id> {
  claim every id: Id { result.has(id) == is_under_name(tree, id, name_of) }
  claim every id: Id {
    if name_at(tree, id, name_of) is not none { result.has(id) }
  }

  claim tree.are_branches(result)
  claim never panics
  claim terminates

  named =
    tree.by_id.filter_map((id, node) => if name_of(node.value) is none { none } else { some(id) })
  prove every id: Id { named.has(id) == (name_at(tree, id, name_of) is not none) }
  proof tree.same_roots_hold_the_same(named, named_nodes(tree, name_of))
  tree.with_descendants(named)
}

// Returns the name of each named definition, in the order that it has among the named branches.
internal fn definitions<Id: Key + Copy + Owned, Kind: Key + Copy + Owned, Value: Copy + Owned, Name: Key + Copy + Owned>(
  tree: Tree<Id, Kind, Value>,
  branches: Set<Id>,
  name_of: pure fn(Value) -> Name?,
) -> Map<Id, Name> {
  proved require every id in branches { tree.has(id) }
  claim every id: Id {
    result.get(id)
      == if branches.has(id) and tree.is_root_of(id, branches) {
        name_at(tree, id, name_of)
      } else {
        none
      }
  }

  claim never panics

  var found = Map<Id, Name>()
  for id in branches {
    if tree.is_root_of(id, branches) and name_of(tree.by_id[id].value) is some(name) {
      found[id] = name
    }
  }

  found
}
