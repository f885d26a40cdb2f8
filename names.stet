// Which nodes are named definitions, and what a caller can choose for a name.

import ./tree { Tree }

// What to do if the destination already has a definition with some name. `use_theirs` adopts that
// one where it can, `keep_both` renames the copy, and `ask` refuses to make such a copy.
pub type Choice = use_theirs | keep_both | ask

pub spec fn name_at<Id: Key + Copy + Owned, Kind: Key + Copy + Owned, Value: Copy + Owned, Name: Key + Copy + Owned>(
  tree: Tree<Id, Kind, Value>,
  id: Id,
  name_of: pure fn(Value) -> Name?,
) -> Name? {
  if tree.by_id.get(id) is some(node) { name_of(node.value) } else { none }
}

pub spec fn has_no_names<Id: Key + Copy + Owned, Kind: Key + Copy + Owned, Value: Copy + Owned, Name: Key + Copy + Owned>(
  tree: Tree<Id, Kind, Value>,
  name_of: pure fn(Value) -> Name?,
) -> Bool {
  every _, node in tree.by_id { name_of(node.value) is none }
}

// Returns the nodes that have a name, or an ancestor with one. The outermost of them are the named
// definitions.
internal fn named_branches<Id: Key + Copy + Owned, Kind: Key + Copy + Owned, Value: Copy + Owned, Name: Key + Copy + Owned>(
  tree: Tree<Id, Kind, Value>,
  name_of: pure fn(Value) -> Name?,
) -> Set<Id> {
  claim tree.are_branches(result)
  claim never panics
  claim terminates

  tree.with_descendants(tree.by_id.filter_map((id, node) => if name_of(node.value) is none {
    none
  } else {
    some(id)
  }))
}

// Returns the name of each named definition, in the order that it has among the named branches.
internal fn definitions<Id: Key + Copy + Owned, Kind: Key + Copy + Owned, Value: Copy + Owned, Name: Key + Copy + Owned>(
  tree: Tree<Id, Kind, Value>,
  branches: Set<Id>,
  name_of: pure fn(Value) -> Name?,
) -> Map<Id, Name> {
  proved require every id in branches { tree.has(id) }
  claim every id: Id {
    result.get(id)
      == if branches.has(id) and tree.is_root_of(id, branches) {
        name_at(tree, id, name_of)
      } else {
        none
      }
  }

  claim never panics

  var found = Map<Id, Name>()
  for id in branches {
    if tree.is_root_of(id, branches) and name_of(tree.by_id[id].value) is some(name) {
      found[id] = name
    }
  }

  found
}
