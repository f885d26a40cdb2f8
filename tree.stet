// An ordered tree whose nodes can refer to one another by identifier.
//
// It's stored flat, and nothing here recurses, so a tree can be of any depth.

part build, order, place, proofs/order, proofs/place, proofs/shape

import ./errors { CopyError, TreeError }

// A reference with no target is an empty slot. A target doesn't have to be in the tree.
pub data Reference<Id: Key + Copy + Owned, Kind: Key + Copy + Owned> { kind: Kind, target: Id? }

// A node with no parent is at the top level, where there can be several.
pub data Node<Id: Key + Copy + Owned, Kind: Key + Copy + Owned, Value: Copy + Owned> {
  id: Id,
  parent: Id? = none,
  value: Value,
  references: List<Reference<Id, Kind>> = [],
}

pub spec fn Node.names(self, id: Id) -> Bool {
  any reference in @references { reference.target == id }
}

internal fn Node.targets(self) -> List<Id> {
  claim every id: Id { result.has(id) == @names(id) }

  @references.filter_map(reference => reference.target)
}

pub type Tree<Id: Key + Copy + Owned, Kind: Key + Copy + Owned, Value: Copy + Owned> {
  pub readonly by_id: Map<Id, Node<Id, Kind, Value>>,
  // The top level is under none. A leaf has no entry, so that equal trees have equal Maps.
  children_of: Map<Id?, List<Id>>,
}
  // No two nodes have the same identifier, since each is stored under its own.
  claim every id, node in @by_id { node.id == id }
  claim lists_each_child_once(@by_id, @children_of)
  // Going up from any node leads to the top level.
  claim every _, node in @by_id {
    if node.parent is some(parent) { @by_id.has(parent) }
  }
  claim has_no_loop(@by_id)

pub Tree is Equal

// Each node is among its parent's children once, and among no others.
spec fn lists_each_child_once<Id: Key + Copy + Owned, Kind: Key + Copy + Owned, Value: Copy + Owned>(
  by_id: Map<Id, Node<Id, Kind, Value>>,
  children_of: Map<Id?, List<Id>>,
) -> Bool {
  (every id, node in by_id {
    children_of.get(node.parent) is some(children) and children.has(id)
  })
    and every parent, children in children_of {
      not children.is_empty()
        and has_no_repeat(children)
        and every child in children { by_id.get(child) is some(node) and node.parent == parent }
    }
}

spec fn has_no_repeat<Id: Key + Copy + Owned>(ids: [Id]) -> Bool { ids.all_distinct(id => id) }

spec fn has_no_loop<Id: Key + Copy + Owned, Kind: Key + Copy + Owned, Value: Copy + Owned>(
  by_id: Map<Id, Node<Id, Kind, Value>>,
) -> Bool {
  opaque
  every ids: List<Id> {
    if is_loop(by_id, ids) { ids.is_empty() }
  }
}

// In a loop, each node's parent is in the loop too.
internal spec fn is_loop<Id: Key + Copy + Owned, Kind: Key + Copy + Owned, Value: Copy + Owned>(
  by_id: Map<Id, Node<Id, Kind, Value>>,
  ids: [Id],
) -> Bool {
  every id in ids { by_id.get(id)?.parent is some(parent) and ids.has(parent) }
}

pub fn Tree.has(self, id: Id) -> Bool { @by_id.has(id) }

// Whether a node has an identifier, or a reference names it.
pub spec fn Tree.mentions(self, id: Id) -> Bool {
  opaque

  claim if @has(id) { result }

  any key, node in @by_id { key == id or node.names(id) }
}

pub spec fn Tree.parent_of(self, id: Id) -> Id? { @by_id.get(id)?.parent }

// Returns a node's children in order, or with none, the nodes at the top level.
pub fn Tree.children(self, parent: Id?) -> [Id] { listed(@children_of, parent) }

fn listed<Name: Key, Id>(lists: Map<Name, List<Id>>, name: Name) -> [Id] { lists.get(name) else [] }

// Returns the given nodes, and all that they lead to through children and through the kinds of
// reference that should be followed.
internal fn Tree.reach(self, roots: [Id], should_follow: pure fn(Kind) -> Bool) -> Set<Id> {
  proved require every id in roots { @has(id) }
  claim every id in result { @has(id) }
  claim @is_closed(roots, result, should_follow)
  claim every id: Id { result.has(id) == @leads_to(roots, id, should_follow) }

  var found = Set.of(roots), done = 0
  while done < found.size {
    invariant every id in roots { found.has(id) }
    invariant every id in found { @has(id) }
    invariant every closed: Set<Id> {
      if @is_closed(roots, closed, should_follow) {
        every id in found { closed.has(id) }
      }
    }

    invariant every at in 0..done { @is_closed_at(found.key_at(at), found, should_follow) }

    id = copy found.key_at(done)
    found.extend(@children(id))
    found.extend(@followed(id, should_follow))
    done += 1
  }

  found
}

fn Tree.followed(self, id: Id, should_follow: pure fn(Kind) -> Bool) -> List<Id> {
  claim @by_id.get(id) is some(node) and every reference in node.references {
    if reference.target is some(target) and @has(target) and should_follow(reference.kind) {
      result.has(target)
    }
  }

  claim every target in result {
    @has(target) and any reference in @by_id[id].references {
      reference.target == target and should_follow(reference.kind)
    }
  }

  @by_id[id].references.filter_map(reference => {
    if reference.target is some(target) and @has(target) and should_follow(reference.kind) {
      some(target)
    } else {
      none
    }
  })
}

// Whether no set can have the roots, and all that each of its nodes leads to, without this node.
pub spec fn Tree.leads_to(self, roots: [Id], id: Id, should_follow: pure fn(Kind) -> Bool) -> Bool {
  opaque
  every closed: Set<Id> {
    if @is_closed(roots, closed, should_follow) { closed.has(id) }
  }
}

spec fn Tree.is_closed(
  self,
  roots: [Id],
  found: Set<Id>,
  should_follow: pure fn(Kind) -> Bool,
) -> Bool {
  (every id in roots { found.has(id) })
    and every id in found { @is_closed_at(id, found, should_follow) }
}

// Whether a node is one of these, or is below one.
pub spec fn Tree.is_within(self, roots: [Id], id: Id) -> Bool { @leads_to(roots, id, _ => false) }

// Whether a node is one of these, and isn't below another.
pub spec fn Tree.is_outermost(self, roots: [Id], id: Id) -> Bool {
  @is_within(roots, id) and not (@parent_of(id) is some(parent) and @is_within(roots, parent))
}

// Whether a set has a node's children, and the targets that it should be followed to.
internal spec fn Tree.is_closed_at(
  self,
  id: Id,
  found: Set<Id>,
  should_follow: pure fn(Kind) -> Bool,
) -> Bool {
  (every child in @children(id) { found.has(child) })
    and @by_id.get(id) is some(node)
    and every reference in node.references {
      if reference.target is some(target) and @has(target) and should_follow(reference.kind) {
        found.has(target)
      }
    }
}

// Whether a node is one of the outermost in a set of whole branches.
internal fn Tree.is_root_of(self, id: Id, branches: Set<Id>) -> Bool {
  branches.has(id) and not (@by_id[id].parent is some(parent) and branches.has(parent))
}

// Returns the given nodes and all their ancestors. A none stands for the top level.
internal fn Tree.with_ancestors(self, ids: [Id?]) -> Set<Id> {
  var found = Set<Id>()
  for start in ids {
    var next = start
    while next is some(id) and found.add(id) { next = @by_id[id].parent }
  }

  found
}
