// Why a list is accepted if it describes a tree, and only then.

part of tree

spec fn has_parents_first<Id: Key + Copy + Owned, Kind: Key + Copy + Owned, Value: Copy + Owned>(
  by_id: Map<Id, Node<Id, Kind, Value>>,
  order: Set<Id>,
) -> Bool {
  every id in order {
    by_id.get(id) is some(node)
      and if node.parent is some(parent) { 0 <= rank(order, parent) < rank(order, id) }
  }
}

proof fn no_loop_if_parents_are_first<Id: Key + Copy + Owned, Kind: Key + Copy + Owned, Value: Copy + Owned>(
  by_id: Map<Id, Node<Id, Kind, Value>>,
  order: Set<Id>,
) {
  require has_parents_first(by_id, order), every id, _ in by_id { order.has(id) }
  claim has_no_loop(by_id)

  prove every ids: List<Id> {
    if is_loop(by_id, ids) { ids.is_empty() }
  } by {
    prove every n in 0..=order.size {
      every id in ids { rank(order, id) >= n }
    }
  }
}

spec fn is_index_of<Id: Key + Copy + Owned, Kind: Key + Copy + Owned, Value: Copy + Owned>(
  by_id: Map<Id, Node<Id, Kind, Value>>,
  nodes: [Node<Id, Kind, Value>],
) -> Bool {
  by_id.size == nodes.size
    and (every node in nodes { identical(by_id.get(node.id), some(node)) })
    and every id, _ in by_id {
      any node in nodes { node.id == id }
    }
}

// Whether a set has the top level, and the children of its first few nodes.
spec fn has_children_of<Id: Key + Copy + Owned, Kind: Key + Copy + Owned, Value: Copy + Owned>(
  by_id: Map<Id, Node<Id, Kind, Value>>,
  found: Set<Id>,
  count: Int,
) -> Bool {
  every id, node in by_id {
    if node.parent is none or 0 <= rank(found, node.parent) < count { found.has(id) }
  }
}

proof fn unrooted_node_is_a_fault<Id: Key + Copy + Owned, Kind: Key + Copy + Owned, Value: Copy + Owned>(
  nodes: [Node<Id, Kind, Value>],
  by_id: Map<Id, Node<Id, Kind, Value>>,
  rooted: Set<Id>,
  id: Id,
) {
  require is_index_of(by_id, nodes), has_children_of(by_id, rooted, rooted.size)
  require every _, node in by_id {
    if node.parent is some(parent) { by_id.has(parent) }
  }

  require by_id.has(id), not rooted.has(id)
  claim any ids: List<Id> { ids.has(id) and has_all_parents(ids, nodes) }

  unrooted = by_id.keys().filter(each => not rooted.has(each))
  prove is_loop(by_id, unrooted)
  prove has_all_parents(unrooted, nodes)
}
