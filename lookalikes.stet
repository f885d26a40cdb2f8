// Narrows down the candidates for each definition, so that it isn't compared with every node.
//
// The nodes of both trees become the vertices of one graph: first the destination's, then the
// needed ones, and then the targets that neither has. A definition and its equal always end up in
// the same class. The reverse isn't so, since the classes ignore where in a branch a reference
// lands, and the references that could be cleared.

part of reuse

// What can be seen of a node without following any edge.
data Look<Kind: Key + Copy + Owned, Content: Key + Copy + Owned> {
  content: Content,
  child_count: Int,
  kinds: List<Kind>,
}

fn look_of<Id: Key + Copy + Owned, Kind: Key + Copy + Owned, Value: Copy + Owned, Content: Key + Copy + Owned>(
  tree: Tree<Id, Kind, Value>,
  id: Id,
  content: pure fn(Value) -> Content,
) -> Look<Kind, Content> {
  proved require tree.has(id)

  node = tree.by_id[id]
  Look {
    content: content(node.value),
    child_count: tree.children(id).size,
    kinds: node.references.map(reference => reference.kind),
  }
}

// Returns the node's children, and then its references' targets, with none for those to ignore.
fn successors<Id: Key + Copy + Owned, Kind: Key + Copy + Owned, Value: Copy + Owned>(
  tree: Tree<Id, Kind, Value>,
  id: Id,
  policy: pure fn(Kind) -> Policy,
) -> List<Id?> {
  proved require tree.has(id)

  targets = tree.by_id[id].references.map(reference => {
    if policy(reference.kind) is :clear { none } else { reference.target }
  })

  tree.children(id).map(child => some(child)) + targets
}

fn Matcher.lookalikes<Id, Kind, Value, Content: Key + Copy + Owned>(
  self,
  policy: pure fn(Kind) -> Policy,
  content: pure fn(Value) -> Content,
) -> Partition {
  claim result.size() >= @present.size + @needed.size
  claim never panics
  claim terminates

  // A node that can't be part of a match keeps a label of its own, and needs no edges.
  var labels = List.filled_by(@present.size + @needed.size, vertex => -1 - vertex)
  var looks = Set<Look<Kind, Content>>(), absent = Set<Id>(), edges = List<Edge>()
  for definition in @definitions {
    invariant is_graph(edges, labels.size + absent.size)

    for position in definition.start..definition.start + definition.size {
      invariant is_graph(edges, labels.size + absent.size)
      invariant every edge in edges { @present.size <= edge.from < @present.size + position }

      id = @needed.key_at(position)
      from = @present.size + position
      labels[from] = number(edit looks, look_of(@source, id, content))
      @add_edges(from, successors(@source, id, policy), edit edges, edit absent)
    }
  }

  for from in 0..@present.size {
    invariant every edge in edges { edge.from < from or edge.from >= @present.size }

    id = @present.key_at(from)
    labels[from] = looks.position(look_of(@destination, id, content)) else continue
    @add_edges(from, successors(@destination, id, policy), edit edges, edit absent)
  }

  for _ in 0..absent.size { labels.push(-1 - labels.size) }
  partition.refine(labels, edges)
}

fn Matcher.add_edges(
  self,
  from: Int,
  targets: [Id?],
  edit edges: List<Edge>,
  edit absent: Set<Id>,
) {
  spec nodes = @present.size + @needed.size
  proved require 0 <= from < nodes,
    is_graph(edges, nodes + absent.size),
    every edge in edges { edge.from != from }
  claim is_graph(edges, nodes + absent.size)
  claim every edge in edges { edge.from == from or (old edges).has(edge) }
  claim never panics

  for slot, successor in targets {
    invariant is_graph(edges, nodes + absent.size)
    invariant every edge in edges {
      if edge.from == from { edge.slot < slot } else { (old edges).has(edge) }
    }

    target = successor else continue
    to = if from >= @present.size and @needed.position(target) is some(at) {
      @present.size + at
    } else {
      @outside_vertex(target, edit absent)
    }

    edges.push(Edge { from, slot, to })
  }
}

// Returns the vertex of whatever an identifier means at the destination, even if that's nothing.
fn Matcher.outside_vertex(self, id: Id, edit absent: Set<Id>) -> Int {
  @present.position(id) else (@present.size + @needed.size + number(edit absent, id))
}

// Gives each different item the next number.
fn number<Item: Key + Copy + Owned>(edit seen: Set<Item>, item: Item) -> Int {
  if seen.position(item) is some(position) { return position }
  seen.add(item)
  seen.size - 1
}
