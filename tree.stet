// An ordered tree whose nodes can refer to one another by identifier.
//
// It's stored flat, and nothing here recurses, so a tree can be of any depth.

part place

import ./errors { CopyError, TreeError }

// A reference with no target is an empty slot. A target doesn't have to be in the tree.
pub data Reference<Id: Key + Copy + Owned, Kind: Key + Copy + Owned> { kind: Kind, target: Id? }

// A node with no parent is at the top level, where there can be several.
pub data Node<Id: Key + Copy + Owned, Kind: Key + Copy + Owned, Value: Copy + Owned> {
  id: Id,
  parent: Id? = none,
  value: Value,
  references: List<Reference<Id, Kind>> = [],
}

internal fn Node.targets(self) -> List<Id> {
  claim every reference in @references {
    if reference.target is some(target) { result.has(target) }
  }

  @references.filter_map(reference => reference.target)
}

pub type Tree<Id: Key + Copy + Owned, Kind: Key + Copy + Owned, Value: Copy + Owned> {
  pub readonly by_id: Map<Id, Node<Id, Kind, Value>>,
  // The top level is under none. A leaf has no entry, so that equal trees have equal Maps.
  children_of: Map<Id?, List<Id>>,
}
  // No two nodes have the same identifier, since each is stored under its own.
  claim every id, node in @by_id { node.id == id }
  claim every _, children in @children_of {
    every child in children { @by_id.has(child) }
  }

pub Tree is Equal

// Builds a tree from its nodes. Siblings keep the order that they have in the list, and a parent
// can come before or after its children.
pub fn Tree.of(take nodes: List<Node<Id, Kind, Value>>) -> Tree<Id, Kind, Value>
    fails TreeError<Id> {
  var tree = Tree<Id, Kind, Value> { by_id: Map(), children_of: Map() }
  for node in take nodes {
    if tree.has(node.id) { fail :duplicate_id(node.id) }
    tree.children_of.get_or_insert(node.parent, []).push(node.id)
    tree.by_id[node.id] = node
  }

  for id, node in tree.by_id {
    if node.parent is some(parent) and not tree.has(parent) { fail :unknown_parent(id) }
  }

  rooted = tree.order()
  for id, _ in tree.by_id {
    if not rooted.has(id) { fail :unrooted(id) }
  }

  tree
}

pub fn Tree.has(self, id: Id) -> Bool { @by_id.has(id) }

// Returns a node's children in order, or with none, the nodes at the top level.
pub fn Tree.children(self, parent: Id?) -> [Id] { @children_of.get(parent) else [] }

// Returns all the nodes in document order, where each is followed by its descendants.
pub fn Tree.nodes(self) -> List<Node<Id, Kind, Value>> { @order().map(id => @by_id[id]) }

// Returns the identifiers in document order. A Set can also say where each one is.
internal fn Tree.order(self) -> Set<Id> {
  claim every id in result { @has(id) }

  var order = Set<Id>(), pending = @children(none).reversed()
  order.reserve(@by_id.size)
  while pending.pop() is some(id) {
    invariant (every each in pending { @has(each) }) and every each in order { @has(each) }

    order.add(id)
    for child in reverse @children(id) { pending.push(child) }
  }

  order
}

// Returns the given nodes, and all that they lead to through children and through the kinds of
// reference that should be followed.
internal fn Tree.reach(self, roots: [Id], should_follow: pure fn(Kind) -> Bool) -> Set<Id> {
  claim every id in roots { result.has(id) }
  claim every id in result { @is_closed_at(id, result, should_follow) }

  var found = Set.of(roots), done = 0
  while done < found.size {
    invariant every id in roots { found.has(id) }
    invariant every at in 0..done { @is_closed_at(found.key_at(at), found, should_follow) }

    id = copy found.key_at(done)
    found.extend(@children(id))
    found.extend(@followed(id, should_follow))
    done += 1
  }

  found
}

fn Tree.followed(self, id: Id, should_follow: pure fn(Kind) -> Bool) -> List<Id> {
  claim @by_id.get(id) is some(node) and every reference in node.references {
    if reference.target is some(target) and @has(target) and should_follow(reference.kind) {
      result.has(target)
    }
  }

  @by_id[id].references.filter_map(reference => {
    if reference.target is some(target) and @has(target) and should_follow(reference.kind) {
      some(target)
    } else {
      none
    }
  })
}

// Whether a set has a node's children, and the targets that it should be followed to.
internal spec fn Tree.is_closed_at(
  self,
  id: Id,
  found: Set<Id>,
  should_follow: pure fn(Kind) -> Bool,
) -> Bool {
  (every child in @children(id) { found.has(child) })
    and @by_id.get(id) is some(node)
    and every reference in node.references {
      if reference.target is some(target) and @has(target) and should_follow(reference.kind) {
        found.has(target)
      }
    }
}

// Whether a node is one of the outermost in a set of whole branches.
internal fn Tree.is_root_of(self, id: Id, branches: Set<Id>) -> Bool {
  branches.has(id) and not (@by_id[id].parent is some(parent) and branches.has(parent))
}

// Puts some of the tree's nodes in document order.
internal fn Tree.in_order(self, ids: Set<Id>) -> Set<Id> {
  claim every id: Id { result.has(id) == ids.has(id) }

  order = @order()
  Set.of(ids.keys().sorted_by(id => order.position(id) else panic("the node is in this tree")))
}

// Returns the given nodes and all their ancestors. A none stands for the top level.
internal fn Tree.with_ancestors(self, ids: [Id?]) -> Set<Id> {
  var found = Set<Id>()
  for start in ids {
    var next = start
    while next is some(id) and found.add(id) { next = @by_id[id].parent }
  }

  found
}
