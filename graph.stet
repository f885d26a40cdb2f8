// A graph with two sides, whose vertices have labels and numbered slots for their edges.

import ./partition { Edge, is_graph }
import ./vertices { Layout, Side, Spot, Vertex }

// Vertices can only match if they have the same label, and it isn't `unique`. A node's has the
// number of its look, and a landing's has that of the node before it.
internal type Label = unique | node(Size) | landing(Size)

// Returns the number that stands for a vertex's label. No other vertex shares that of a unique one.
fn Label.number(self, vertex: Int, layout: Layout) -> Int {
  proved require 0 <= vertex < layout.size()

  match self {
    :unique => -1 - vertex
    :node(look) => look
    :landing(look) => layout.size() + look
  }
}

// Two vertices match if their slots do. An `optional` edge matches a `blank` on the other side, and
// apart from that they're the same as an `edge` and an `empty` slot.
internal type Slot = empty | edge(Vertex) | blank | optional(Vertex)

internal fn Slot.edge_to(to: Vertex?) -> Slot {
  if to is some(vertex) { :edge(vertex) } else { :empty }
}

internal fn Slot.optional_to(to: Vertex?) -> Slot {
  if to is some(vertex) { :optional(vertex) } else { :empty }
}

internal spec fn Slot.fits(self, layout: Layout) -> Bool {
  match self {
    :edge(to) | :optional(to) => layout.has(to)
    :empty | :blank => true
  }
}

internal data Blank { vertex: Int, slot: Int }

// The slots in which one side may differ from the other.
internal data Leeway { optional: List<Edge> = [], blanks: List<Blank> = [] }

internal spec fn Leeway.fits(self, size: Int) -> Bool {
  (every edge in @optional { 0 <= edge.from < size and 0 <= edge.to < size })
    and every blank in @blanks { 0 <= blank.vertex < size }
}

// Vertices and labels are given by their numbers here, and `edges` includes the optional ones.
internal type Graph {
  internal readonly layout: Layout,
  internal readonly labels: List<Int>,
  internal readonly edges: List<Edge> = [],
  internal readonly ours: Leeway = Leeway {},
  internal readonly theirs: Leeway = Leeway {},
}
  claim @labels.size == @layout.size() and is_graph(@edges, @labels.size)
  claim @ours.fits(@labels.size) and @theirs.fits(@labels.size)

// Each vertex starts out unique, with no edges.
internal fn Graph.new(layout: Layout) -> Graph {
  claim result.layout == layout and result.is_bare_from(0)
  claim never panics

  Graph {
    layout,
    labels: List.filled_by(layout.size(), vertex => Label.unique.number(vertex, layout)),
  }
}

// Whether no edge leaves this vertex, or any later one.
internal spec fn Graph.is_bare_from(self, first: Int) -> Bool {
  every edge in @edges { edge.from < first }
}

internal fn Graph.describe(edit self, from: Int, label: Label, side: Side, slots: [Slot]) {
  proved require 0 <= from < @labels.size, @is_bare_from(from)
  proved require every each in slots { each.fits(@layout) }
  claim @layout == old @layout and @is_bare_from(from + 1)
  claim never panics

  @labels[from] = label.number(from, @layout)
  for slot, each in slots {
    invariant every edge in @edges { edge.from < from or (edge.from == from and edge.slot < slot) }

    edit leeway = if side is :ours { @ours } else { @theirs }
    match each {
      :empty => {}
      :blank => leeway.blanks.push(Blank { vertex: from, slot })
      :edge(to) | :optional(to) => {
        edge = Edge { from, slot, to: @layout.number(to) }
        if each is :optional(_) { leeway.optional.push(edge) }
        @edges.push(edge)
      }
    }
  }
}

// Whether the destination's node at this position could be part of a match.
internal fn Graph.can_match(self, at: Int) -> Bool {
  proved require 0 <= at < @layout.theirs

  vertex = @layout.number(:node(Spot.theirs(at)))
  @labels[vertex] != Label.unique.number(vertex, @layout)
}

// Keeps the destination's nodes at these positions from matching, and so any node that could only
// match if they did. Returns whether any of them could have.
internal fn Graph.rule_out(edit self, positions: [Int]) -> Bool {
  proved require every at in positions { 0 <= at < @layout.theirs }
  claim @layout == old @layout
  claim never panics

  could_match = positions.any(at => @can_match(at))
  for at in positions {
    vertex = @layout.number(:node(Spot.theirs(at)))
    @labels[vertex] = Label.unique.number(vertex, @layout)
  }

  could_match
}
