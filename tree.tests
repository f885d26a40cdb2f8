type Bare = Tree<Int, Int, Int>

fn node(id: Int, parent: Int? = none) -> Node<Int, Int, Int> { Node { id, parent, value: 0 } }

test "nodes come back in document order, wherever their parents were listed" {
  tree = Bare.of([node(4, 2), node(3, 1), node(2, 1), node(1), node(5, 3), node(0)])
  expect tree.nodes().map(each => each.id) == [1, 3, 5, 2, 4, 0]
  expect tree.children(none) == [1, 0] and tree.children(1) == [3, 2]
  expect tree.children(4).is_empty() and tree.children(9).is_empty()
  expect Bare.of(tree.nodes()) == tree
}

test "trees whose siblings are in different orders aren't equal" {
  expect Bare.of([node(1), node(2)]) != Bare.of([node(2), node(1)])
}

test "a tree can be empty" { expect Bare.of([]).nodes().is_empty() }

test "nodes that don't form a tree are refused" {
  expect Bare.of([node(1), node(2, 1), node(1)]) fails :duplicate_id(1)
  expect Bare.of([node(1), node(2, 3)]) fails :unknown_parent(2)
  expect Bare.of([node(1), node(2, 2)]) fails :unrooted(2)
  expect Bare.of([node(1), node(2, 3), node(3, 2)]) fails :unrooted(2)
}

// Returns the first fault of the first kind that the list has.
fn fault(nodes: [Node<Int, Int, Int>]) -> TreeError<Int>? {
  var parents = Map<Int, Int?>()
  for each in nodes {
    if parents.has(each.id) { return :duplicate_id(each.id) }
    parents[each.id] = each.parent
  }

  for id, parent in parents {
    if parent is some(above) and not parents.has(above) { return :unknown_parent(id) }
  }

  for id, parent in parents {
    var ancestor = parent
    for _ in nodes {
      if ancestor is some(above) { ancestor = parents[above] }
    }

    if ancestor is not none { return :unrooted(id) }
  }

  none
}

fn below(nodes: [Node<Int, Int, Int>], parent: Int?) -> List<Node<Int, Int, Int>> {
  nodes.filter(each => each.parent == parent).flat_map(each => [each] + below(nodes, each.id))
}

test "every short list is built as it's written, or refused for its first fault" {
  var choices = List<Node<Int, Int, Int>>()
  for id in 0..4 {
    choices += [node(id), node(id, 0), node(id, 1), node(id, 2), node(id, 3)]
  }

  var lists: List<List<Node<Int, Int, Int>>> = [[]]
  for _ in 0..4 {
    lists = lists.flat_map(nodes => choices.map(choice => nodes + [choice]))
    for nodes in lists {
      tree = Bare.of(nodes) catch error {
        expect fault(nodes) == error
        continue
      }

      expect fault(nodes) is none and tree.nodes() == below(nodes, none)
    }
  }
}
