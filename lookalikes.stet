// Narrows down the candidates for each definition, so that it isn't compared with every node.
//
// The nodes of both trees become the vertices of one graph: first the destination's, then the
// needed ones, and then the targets that neither has. A definition's equals are always among
// its candidates. The reverse isn't so, since the graph ignores where in a branch a reference
// lands.

part of reuse

// What can be seen of a node without following any edge.
data Look<Kind: Key + Copy + Owned, Content: Key + Copy + Owned> {
  content: Content,
  child_count: Int,
  kinds: List<Kind>,
}

fn look_of<Id: Key + Copy + Owned, Kind: Key + Copy + Owned, Value: Copy + Owned, Content: Key + Copy + Owned>(
  tree: Tree<Id, Kind, Value>,
  id: Id,
  content: pure fn(Value) -> Content,
) -> Look<Kind, Content> {
  proved require tree.has(id)

  node = tree.by_id[id]
  Look {
    content: content(node.value),
    child_count: tree.children(id).size,
    kinds: node.references.map(reference => reference.kind),
  }
}

data Successor<Id: Key + Copy + Owned> { target: Id?, can_be_cleared: Bool = false }

// Returns the node's children, and then its references' targets.
fn successors<Id: Key + Copy + Owned, Kind: Key + Copy + Owned, Value: Copy + Owned>(
  tree: Tree<Id, Kind, Value>,
  id: Id,
  policy: pure fn(Kind) -> Policy,
) -> List<Successor<Id>> {
  proved require tree.has(id)

  targets = tree.by_id[id].references.map(reference => {
    Successor { target: reference.target, can_be_cleared: policy(reference.kind) is :clear }
  })

  tree.children(id).map(child => Successor { target: some(child) }) + targets
}

fn Matcher.lookalikes<Id, Kind, Value, Content: Key + Copy + Owned>(
  self,
  policy: pure fn(Kind) -> Policy,
  content: pure fn(Value) -> Content,
) -> Candidates {
  claim result.size() >= @present.size + @needed.size
  claim never panics
  claim terminates

  // A node that can't be part of a match keeps a label of its own, and needs no edges.
  var graph = Graph { labels: List.filled_by(@present.size + @needed.size, vertex => -1 - vertex) }
  var looks = Set<Look<Kind, Content>>(), absent = Set<Id>()
  for definition in @definitions {
    invariant graph.fits(graph.labels.size + absent.size)

    for position in definition.start..definition.start + definition.size {
      invariant graph.fits(graph.labels.size + absent.size)
      invariant every edge in graph.edges { @present.size <= edge.from < @present.size + position }

      id = @needed.key_at(position)
      from = @present.size + position
      graph.labels[from] = number(edit looks, look_of(@source, id, content))
      @add_edges(from, successors(@source, id, policy), edit graph, edit absent)
    }
  }

  for from in 0..@present.size {
    invariant every edge in graph.edges { edge.from < from or edge.from >= @present.size }

    id = @present.key_at(from)
    graph.labels[from] = looks.position(look_of(@destination, id, content)) else continue
    @add_edges(from, successors(@destination, id, policy), edit graph, edit absent)
  }

  for _ in 0..absent.size { graph.labels.push(-1 - graph.labels.size) }
  Candidates.new(graph)
}

fn Matcher.add_edges(
  self,
  from: Int,
  targets: [Successor<Id>],
  edit graph: Graph,
  edit absent: Set<Id>,
) {
  spec nodes = @present.size + @needed.size
  proved require 0 <= from < nodes,
    graph.fits(nodes + absent.size),
    every edge in graph.edges { edge.from != from }
  claim graph.fits(nodes + absent.size)
  claim every edge in graph.edges { edge.from == from or (old graph.edges).has(edge) }
  claim never panics

  is_ours = from >= @present.size
  for slot, successor in targets {
    invariant graph.fits(nodes + absent.size)
    invariant every edge in graph.edges {
      if edge.from == from { edge.slot < slot } else { (old graph.edges).has(edge) }
    }

    if successor.target is not some(target) {
      if successor.can_be_cleared and not is_ours {
        graph.blanks.push(Blank { vertex: from, slot })
      }
    } else if is_ours and @needed.position(target) is some(at) {
      graph.edges.push(Edge { from, slot, to: @present.size + at })
    } else {
      edge = Edge { from, slot, to: @outside_vertex(target, edit absent) }
      graph.edges.push(edge)
      if successor.can_be_cleared and is_ours { graph.optional.push(edge) }
    }
  }
}

// Returns the vertex of whatever an identifier means at the destination, even if that's nothing.
fn Matcher.outside_vertex(self, id: Id, edit absent: Set<Id>) -> Int {
  @present.position(id) else (@present.size + @needed.size + number(edit absent, id))
}

// Gives each different item the next number.
fn number<Item: Key + Copy + Owned>(edit seen: Set<Item>, item: Item) -> Int {
  if seen.position(item) is some(position) { return position }
  seen.add(item)
  seen.size - 1
}
