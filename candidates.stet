// Finds the vertices of a graph that could match one another, if some edges are optional.
//
// Matching isn't an equivalence then, so no one partition describes it. But two vertices that match
// either have all the same edges, or else one leads to an optional edge and the other to a blank.
// Only those that do so are compared without such edges.

import ./partition { Edge, Partition, is_graph }

// An empty slot, which can stand in for an optional edge.
internal data Blank { vertex: Int, slot: Int }

internal data Graph {
  // There's one for each vertex.
  labels: List<Int>,
  edges: List<Edge> = [],
  // These are in `edges` too.
  optional: List<Edge> = [],
  blanks: List<Blank> = [],
}

internal spec fn Graph.fits(self, size: Int) -> Bool {
  is_graph(@edges, size)
    and (every edge in @optional { 0 <= edge.from < size and 0 <= edge.to < size })
    and every blank in @blanks { 0 <= blank.vertex < size }
}

// What's in one of a vertex's slots. If it `may_differ`, it's an optional edge or a blank.
internal data Successor { to: Int?, may_differ: Bool = false }

internal spec fn Successor.fits(self, size: Int) -> Bool {
  if @to is some(vertex) { 0 <= vertex < size }
}

internal fn Graph.add_edges(edit self, from: Int, successors: [Successor]) {
  proved require every edge in @edges { edge.from != from }
  claim every size: Int {
    if (old self).fits(size) and 0 <= from < size and every each in successors { each.fits(size) } {
      @fits(size)
    }
  }

  claim every edge in @edges { edge.from == from or (old @edges).has(edge) }
  claim never panics

  for slot, successor in successors {
    invariant every edge in @edges {
      if edge.from == from { edge.slot < slot } else { (old @edges).has(edge) }
    }

    if successor.to is some(to) {
      @edges.push(Edge { from, slot, to })
      if successor.may_differ { @optional.push(Edge { from, slot, to }) }
    } else if successor.may_differ {
      @blanks.push(Blank { vertex: from, slot })
    }
  }
}

internal type Candidates { strict: Partition, lenient: Partition? }
  claim if @lenient is some(other) { other.size() == @strict.size() }

internal spec fn Candidates.size(self) -> Int { @strict.size() }

internal fn Candidates.new(graph: Graph) -> Candidates {
  proved require graph.fits(graph.labels.size)
  claim result.size() == graph.labels.size
  claim never panics
  claim terminates

  Candidates {
    strict: partition.refine(graph.labels, graph.edges),
    lenient: graph.lenient_classes(),
  }
}

// Returns the first vertex, from `start` on, that could match this one.
internal fn Candidates.next(self, vertex: Int, start: Int) -> Int? {
  proved require 0 <= vertex < @size()
  claim if result is some(found) { found >= start }
  claim never panics

  strict = @strict.next_peer(vertex, start)
  lenient = @lenient?.next_peer(vertex, start) else return strict
  min(strict else lenient, lenient)
}

// Returns none if no blank could stand in for an edge.
fn Graph.lenient_classes(self) -> Partition? {
  proved require @fits(@labels.size)
  claim if result is some(classes) { classes.size() == @labels.size }
  claim never panics
  claim terminates

  blank_slots = Set.of(@blanks.map(blank => (@labels[blank.vertex], blank.slot)))
  waived = @optional.filter(edge => blank_slots.has((@labels[edge.from], edge.slot)))
  if waived.is_empty() { return none }

  waived_slots = Set.of(waived.map(edge => (@labels[edge.from], edge.slot)))
  stand_ins = @blanks.filter(blank => waived_slots.has((@labels[blank.vertex], blank.slot)))
  affected = @leading_to(waived.map(edge => edge.from) + stand_ins.map(blank => blank.vertex))

  // A match may keep some of these edges, so any edge that could be paired with one goes too.
  ignored = Set.of(waived.map(edge => @between_labels(edge)))
  required = @edges.filter(edge => not ignored.has(@between_labels(edge)))
  partition.refine(@labels, required).among(affected)
}

fn Graph.between_labels(self, edge: Edge) -> Edge {
  Edge { ..edge, from: @labels[edge.from], to: @labels[edge.to] }
}

// Returns these vertices, and all that have a path to one.
fn Graph.leading_to(self, ends: [Int]) -> Set<Int> {
  proved require @fits(@labels.size), every vertex in ends { 0 <= vertex < @labels.size }
  claim never panics
  claim terminates

  incoming = partition.by_target(@edges, @labels.size)
  var found = Set.of(ends), done = 0
  while done < found.size {
    invariant every vertex in found { 0 <= vertex < @labels.size }
    decreases @labels.size - done

    proof pigeonhole_in_range(found.keys(), vertex => vertex, 0, @labels.size)
    found.extend(incoming[found.key_at(done)].map(edge => edge.from))
    done += 1
  }

  found
}
