// An ordered tree whose nodes can refer to one another by identifier.
//
// It's stored flat, and nothing here recurses, so a tree can be of any depth.

part build, order, place, reach, proofs/build, proofs/order, proofs/place, proofs/shape

import ./errors { CopyError, TreeError }

// A reference with no target is an empty slot. A target doesn't have to be in the tree.
pub data Reference<Id: Key + Copy + Owned, Kind: Key + Copy + Owned> { kind: Kind, target: Id? }

// A node with no parent is at the top level, where there can be several.
pub data Node<Id: Key + Copy + Owned, Kind: Key + Copy + Owned, Value: Copy + Owned> {
  id: Id,
  parent: Id? = none,
  value: Value,
  references: List<Reference<Id, Kind>> = [],
}

pub spec fn Node.names(self, id: Id) -> Bool {
  any reference in @references { reference.target == id }
}

internal fn Node.targets(self) -> List<Id> {
  claim every id: Id { result.has(id) == @names(id) }

  @references.filter_map(reference => reference.target)
}

pub type Tree<Id: Key + Copy + Owned, Kind: Key + Copy + Owned, Value: Copy + Owned> {
  pub readonly by_id: Map<Id, Node<Id, Kind, Value>>,
  // The top level is under none. A leaf has no entry, so that equal trees have equal Maps.
  children_of: Map<Id?, List<Id>>,
}
  // No two nodes have the same identifier, since each is stored under its own.
  claim every id, node in @by_id { node.id == id }
  claim lists_each_child_once(@by_id, @children_of)
  // Going up from any node leads to the top level.
  claim every _, node in @by_id {
    if node.parent is some(parent) { @by_id.has(parent) }
  }
  claim has_no_loop(@by_id)

pub Tree is Equal

// Each node is among its parent's children once, and among no others.
spec fn lists_each_child_once<Id: Key + Copy + Owned, Kind: Key + Copy + Owned, Value: Copy + Owned>(
  by_id: Map<Id, Node<Id, Kind, Value>>,
  children_of: Map<Id?, List<Id>>,
) -> Bool {
  (every id, node in by_id {
    children_of.get(node.parent) is some(children) and children.has(id)
  })
    and every parent, children in children_of {
      not children.is_empty()
        and has_no_repeat(children)
        and every child in children { by_id.get(child) is some(node) and node.parent == parent }
    }
}

spec fn has_no_repeat<Id: Key + Copy + Owned>(ids: [Id]) -> Bool { ids.all_distinct(id => id) }

spec fn has_no_loop<Id: Key + Copy + Owned, Kind: Key + Copy + Owned, Value: Copy + Owned>(
  by_id: Map<Id, Node<Id, Kind, Value>>,
) -> Bool {
  opaque
  every ids: List<Id> {
    if is_loop(by_id, ids) { ids.is_empty() }
  }
}

// In a loop, each node's parent is in the loop too.
internal spec fn is_loop<Id: Key + Copy + Owned, Kind: Key + Copy + Owned, Value: Copy + Owned>(
  by_id: Map<Id, Node<Id, Kind, Value>>,
  ids: [Id],
) -> Bool {
  every id in ids { by_id.get(id)?.parent is some(parent) and ids.has(parent) }
}

pub fn Tree.has(self, id: Id) -> Bool { @by_id.has(id) }

// Whether a node has an identifier, or a reference names it.
pub spec fn Tree.mentions(self, id: Id) -> Bool {
  opaque

  claim if @has(id) { result }

  any key, node in @by_id { key == id or node.names(id) }
}

internal fn Tree.references(self) -> Set<Reference<Id, Kind>> {
  claim @has_only(result)

  var found = Set<Reference<Id, Kind>>()
  for _, node in @by_id { found.extend(node.references) }
  found
}

internal spec fn Tree.has_only(self, references: Set<Reference<Id, Kind>>) -> Bool {
  every _, node in @by_id {
    every reference in node.references { references.has(reference) }
  }
}

pub spec fn Tree.parent_of(self, id: Id) -> Id? { @by_id.get(id)?.parent }

// Returns a node's children in order, or with none, the nodes at the top level.
pub fn Tree.children(self, parent: Id?) -> [Id] { listed(@children_of, parent) }

fn listed<Name: Key, Id>(lists: Map<Name, List<Id>>, name: Name) -> [Id] { lists.get(name) else [] }
