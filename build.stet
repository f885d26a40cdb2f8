// Builds a tree from a flat list, which may not describe one.

part of tree

// Builds a tree from its nodes. Siblings keep the order that they have in the list, and a parent
// can come before or after its children.
pub fn Tree.of(take nodes: List<Node<Id, Kind, Value>>) -> Tree<Id, Kind, Value>
    fails TreeError<Id> {
  claim if succeeds {
    result.by_id.size == nodes.size
      and every node in nodes { identical(result.by_id.get(node.id), some(node)) }
  }

  claim if fails problem { is_fault_of(problem, nodes) }
  claim never panics
  claim terminates

  var by_id = Map<Id, Node<Id, Kind, Value>>(), children_of = Map<Id?, List<Id>>()
  for at, node in take nodes {
    invariant is_index_of(by_id, (old nodes)[..at])
    invariant every id, each in by_id { each.id == id }
    invariant lists_each_child_once(by_id, children_of)

    if by_id.has(node.id) { fail :duplicate_id(node.id) }
    children_of.get_or_insert(node.parent, []).push(node.id)
    by_id[node.id] = node
  }

  for id, node in by_id {
    if node.parent is some(parent) and not by_id.has(parent) { fail :unknown_parent(id) }
  }

  rooted = find_rooted(by_id, children_of)
  for id, _ in by_id {
    if not rooted.has(id) {
      proof unrooted_node_is_a_fault(old nodes, by_id, rooted, id)
      fail :unrooted(id)
    }
  }

  proof no_loop_if_parents_are_first(by_id, rooted)
  Tree { by_id, children_of }
}

// Whether a list really has the fault that it was refused for.
pub spec fn is_fault_of<Id: Key + Copy + Owned, Kind: Key + Copy + Owned, Value: Copy + Owned>(
  problem: TreeError<Id>,
  nodes: [Node<Id, Kind, Value>],
) -> Bool {
  match problem {
    :duplicate_id(id) => any at, node in nodes {
      node.id == id and any earlier in nodes[..at] { earlier.id == id }
    }
    :unknown_parent(id) => any node in nodes {
      node.id == id and node.parent is some(parent) and every other in nodes { other.id != parent }
    }
    :unrooted(id) => any ids: List<Id> { ids.has(id) and has_all_parents(ids, nodes) }
  }
}

spec fn has_all_parents<Id: Key + Copy + Owned, Kind: Key + Copy + Owned, Value: Copy + Owned>(
  ids: [Id],
  nodes: [Node<Id, Kind, Value>],
) -> Bool {
  opaque
  every id in ids {
    any node in nodes {
      node.id == id and node.parent is some(parent) and ids.has(parent)
    }
  }
}

// Returns the nodes that are at the top level, or below one that is.
fn find_rooted<Id: Key + Copy + Owned, Kind: Key + Copy + Owned, Value: Copy + Owned>(
  by_id: Map<Id, Node<Id, Kind, Value>>,
  children_of: Map<Id?, List<Id>>,
) -> Set<Id> {
  proved require lists_each_child_once(by_id, children_of)
  claim has_parents_first(by_id, result) and has_children_of(by_id, result, result.size)
  claim never panics
  claim terminates

  var found = Set<Id>(), done = 0
  found.reserve(by_id.size)
  if children_of.get(none) is some(top) { found.extend(top) }
  while done < found.size {
    invariant has_parents_first(by_id, found) and has_children_of(by_id, found, done)
    decreases by_id.size - done

    proof pigeonhole(found.keys(), id => id, by_id.keys())
    if children_of.get(some(found.key_at(done))) is some(children) { found.extend(children) }
    done += 1
  }

  found
}
