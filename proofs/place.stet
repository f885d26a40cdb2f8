// Why a tree is still a tree once new nodes have been put in its gaps.

part of tree

spec fn is_grouping_of<Id: Key + Copy + Owned, Kind: Key + Copy + Owned, Value: Copy + Owned>(
  fillings: Map<Gap<Id>, List<Id>>,
  arrivals: Map<Id, Arrival<Id, Kind, Value>>,
) -> Bool {
  (every id, arrival in arrivals { fillings.get(arrival.gap()) is some(ids) and ids.has(id) })
    and every gap, ids in fillings {
      not ids.is_empty()
        and has_no_repeat(ids)
        and every id in ids { arrivals.get(id) is some(arrival) and arrival.gap() == gap }
    }
}

spec fn can_fill<Id: Key + Copy + Owned>(
  parent: Id?,
  siblings: [Id],
  fillings: Map<Gap<Id>, List<Id>>,
) -> Bool {
  opaque
  has_no_repeat(siblings) and every gap, ids in fillings {
    has_no_repeat(ids)
      and (if gap.parent == parent and gap.after is some(sibling) { siblings.has(sibling) })
      and every id in ids {
        not siblings.has(id)
          and every other, others in fillings { other == gap or not others.has(id) }
      }
  }
}

spec fn is_filled<Id: Key + Copy + Owned>(
  children: [Id],
  parent: Id?,
  siblings: [Id],
  fillings: Map<Gap<Id>, List<Id>>,
) -> Bool {
  opaque
  has_no_repeat(children)
    and keeps_order(children, siblings)
    and (every id in siblings { children.has(id) })
    and (every gap, ids in fillings {
      every id in ids { children.has(id) == (gap.parent == parent) }
    })
    and every id in children {
      siblings.has(id) or any _, ids in fillings { ids.has(id) }
    }
}

proof fn fillings_fit<Id: Key + Copy + Owned, Kind: Key + Copy + Owned, Value: Copy + Owned>(
  tree: Tree<Id, Kind, Value>,
  arrivals: Map<Id, Arrival<Id, Kind, Value>>,
  fillings: Map<Gap<Id>, List<Id>>,
) {
  require tree.has_room_for(arrivals), is_grouping_of(fillings, arrivals)
  claim every parent: Id? { can_fill(parent, listed(tree.children_of, parent), fillings) }
}

internal spec fn is_union_of<Id: Key + Copy + Owned, Kind: Key + Copy + Owned, Value: Copy + Owned>(
  by_id: Map<Id, Node<Id, Kind, Value>>,
  tree: Tree<Id, Kind, Value>,
  arrivals: Map<Id, Arrival<Id, Kind, Value>>,
) -> Bool {
  (every id, arrival in arrivals { identical(by_id.get(id), some(arrival.node)) })
    and every id: Id {
      arrivals.has(id) or identical(by_id.get(id), tree.by_id.get(id))
    }
}

proof fn arrivals_are_listed<Id: Key + Copy + Owned, Kind: Key + Copy + Owned, Value: Copy + Owned>(
  tree: Tree<Id, Kind, Value>,
  arrivals: Map<Id, Arrival<Id, Kind, Value>>,
  fillings: Map<Gap<Id>, List<Id>>,
  by_id: Map<Id, Node<Id, Kind, Value>>,
  children_of: Map<Id?, List<Id>>,
) {
  require every id, _ in arrivals { not tree.has(id) }
  require is_grouping_of(fillings, arrivals), is_union_of(by_id, tree, arrivals)
  require every parent: Id? {
    is_filled(listed(children_of, parent), parent, listed(tree.children_of, parent), fillings)
  }

  require every parent, _ in children_of {
    tree.children_of.has(parent) or any gap, _ in fillings { gap.parent == parent }
  }

  claim lists_each_child_once(by_id, children_of)
  claim every parent: Id? {
    keeps_order(listed(children_of, parent), tree.children(parent))
  }

  prove every id, node in by_id { listed(children_of, node.parent).has(id) } by {
    unfold is_filled(
      listed(children_of, node.parent),
      node.parent,
      listed(tree.children_of, node.parent),
      fillings,
    )
  }

  prove every parent, children in children_of {
    not children.is_empty()
      and has_no_repeat(children)
      and every child in children { by_id.get(child) is some(node) and node.parent == parent }
  } by {
    unfold is_filled(
      listed(children_of, parent),
      parent,
      listed(tree.children_of, parent),
      fillings,
    )
  }
}

proof fn arrivals_close_no_loop<Id: Key + Copy + Owned, Kind: Key + Copy + Owned, Value: Copy + Owned>(
  tree: Tree<Id, Kind, Value>,
  arrivals: Map<Id, Arrival<Id, Kind, Value>>,
  by_id: Map<Id, Node<Id, Kind, Value>>,
) {
  require every id, _ in arrivals { not tree.has(id) }
  require form_no_loop(arrivals), is_union_of(by_id, tree, arrivals)
  claim has_no_loop(by_id)

  prove every ids: List<Id> {
    if is_loop(by_id, ids) { ids.is_empty() }
  } by {
    tree.loop_is_empty(ids.filter(id => tree.has(id)))
    prove every id in ids { not tree.has(id) }
  }
}

internal proof fn Tree.loop_is_empty(self, ids: List<Id>) {
  require is_loop(@by_id, ids), ids.size <= Size.max_items()
  claim ids.is_empty()
}

internal proof fn Tree.has_same_children(
  self,
  before: Tree<Id, Kind, Value>,
  arrivals: Map<Id, Arrival<Id, Kind, Value>>,
  id: Id,
) {
  require is_union_of(@by_id, before, arrivals), keeps_order(@children(id), before.children(id))
  require every _, arrival in arrivals { arrival.node.parent != id }
  claim @children(id) == before.children(id)

  prove every child in @children(id) { before.children(id).has(child) }

  unfold keeps_order(@children(id), before.children(id))
}
