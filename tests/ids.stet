// Identifiers for the tests and the scripts.
import branches { Node, Reference }
import random { Rng }

// A supply that counts up from `first`. Pass it to a copy as `() => supply.next()`.
pub data Counter { first: Int, drawn: Int = 0 }

pub fn Counter.next(edit self) -> Int {
  @drawn += 1
  @first + @drawn - 1
}

// Returns the same nodes under other identifiers, which their parents and references follow.
pub fn renumbered<Kind: Key + Copy + Owned, Value: Copy + Owned>(
  nodes: [Node<Int, Kind, Value>],
  new_id: pure fn(Int) -> Int,
) -> List<Node<Int, Kind, Value>> {
  nodes.map(node => Node {
    ..node,
    id: new_id(node.id),
    parent: node.parent.map(new_id),
    references: node.references.map(each => Reference { ..each, target: each.target.map(new_id) }),
  })
}

// Returns the same nodes, after the traders among them have shuffled their identifiers.
pub fn traded<Kind: Key + Copy + Owned, Value: Copy + Owned>(
  nodes: [Node<Int, Kind, Value>],
  traders: [Node<Int, Kind, Value>],
  edit rng: Rng,
) -> List<Node<Int, Kind, Value>> {
  var ids = traders.map(node => node.id)
  rng.shuffle(edit ids)
  new_ids = Map.of_pairs(List.filled_by(ids.size, at => (traders[at].id, ids[at])))
  renumbered(nodes, id => new_ids.get(id) else id)
}
