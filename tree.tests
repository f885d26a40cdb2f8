type Bare = Tree<Int, Int, Int>

fn node(id: Int, parent: Int? = none) -> Node<Int, Int, Int> { Node { id, parent, value: 0 } }

test "nodes come back in document order, wherever their parents were listed" {
  tree = Bare.of([node(4, 2), node(3, 1), node(2, 1), node(1), node(5, 3), node(0)])
  expect tree.nodes().map(each => each.id) == [1, 3, 5, 2, 4, 0]
  expect tree.children(none) == [1, 0] and tree.children(1) == [3, 2]
  expect tree.children(4).is_empty() and tree.children(9).is_empty()
  expect Bare.of(tree.nodes()) == tree
}

test "trees whose siblings are in different orders aren't equal" {
  expect Bare.of([node(1), node(2)]) != Bare.of([node(2), node(1)])
}

test "a tree can be empty" { expect Bare.of([]).nodes().is_empty() }

test "nodes that don't form a tree are refused" {
  expect Bare.of([node(1), node(2, 1), node(1)]) fails :duplicate_id(1)
  expect Bare.of([node(1), node(2, 3)]) fails :unknown_parent(2)
  expect Bare.of([node(1), node(2, 2)]) fails :unrooted(2)
  expect Bare.of([node(1), node(2, 3), node(3, 2)]) fails :unrooted(2)
}
