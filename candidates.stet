// Finds the vertices on two sides of a graph that could match, if some of their edges are optional.
//
// Matching isn't an equivalence then, so no one partition describes it. But two vertices that match
// either have all the same edges, or else one leads to an optional edge and the other to a blank.
// Only those that do so are compared without such edges.

import ./partition { Edge, is_graph }

// An empty slot, which can stand in for an optional edge of the other side.
internal data Blank { vertex: Int, slot: Int }

internal data Side { optional: List<Edge> = [], blanks: List<Blank> = [] }

// There's a label for each vertex, and `edges` includes the optional ones.
internal data Graph {
  labels: List<Int>,
  edges: List<Edge> = [],
  ours: Side = Side {},
  theirs: Side = Side {},
}

spec fn Side.fits(self, size: Int) -> Bool {
  (every edge in @optional { 0 <= edge.from < size and 0 <= edge.to < size })
    and every blank in @blanks { 0 <= blank.vertex < size }
}

internal spec fn Graph.fits(self, size: Int) -> Bool {
  is_graph(@edges, size) and @ours.fits(size) and @theirs.fits(size)
}

// What's in one of a vertex's slots. If it `may_differ`, it's an optional edge or a blank.
internal data Successor { to: Int?, may_differ: Bool = false }

internal spec fn Successor.fits(self, size: Int) -> Bool {
  if @to is some(vertex) { 0 <= vertex < size }
}

internal fn Graph.add_edges(edit self, from: Int, is_ours: Bool, successors: [Successor]) {
  proved require every edge in @edges { edge.from != from }
  claim every size: Int {
    if (old self).fits(size) and 0 <= from < size and every each in successors { each.fits(size) } {
      @fits(size)
    }
  }

  claim every edge in @edges { edge.from == from or (old @edges).has(edge) }
  claim never panics

  for slot, successor in successors {
    invariant every edge in @edges {
      if edge.from == from { edge.slot < slot } else { (old @edges).has(edge) }
    }

    edit side = if is_ours { @ours } else { @theirs }
    if successor.to is some(to) {
      if successor.may_differ { side.optional.push(Edge { from, slot, to }) }
      @edges.push(Edge { from, slot, to })
    } else if successor.may_differ {
      side.blanks.push(Blank { vertex: from, slot })
    }
  }
}

// Each vertex's class, if it's in one, and the turns of each class's candidates, in ascending
// order.
data Grouping { class_of: List<Int?>, turns_in: List<List<Int>> }

spec fn Grouping.fits(self, size: Int) -> Bool {
  @class_of.size == size and every each in @class_of {
    if each is some(class) { 0 <= class < @turns_in.size }
  }
}

fn Grouping.new(classes: [Int], order: [Int], is_member: pure fn(Int) -> Bool) -> Grouping {
  proved require every class in classes { 0 <= class < classes.size }
  proved require every vertex in order { 0 <= vertex < classes.size }
  claim result.fits(classes.size)
  claim never panics

  class_of =
    List.filled_by(classes.size, at => if is_member(at) { some(classes[at]) } else { none })
  var turns_in = List.filled(classes.size, List<Int>())
  for turn, vertex in order {
    if class_of[vertex] is some(class) { turns_in[class].push(turn) }
  }

  Grouping { class_of, turns_in }
}

// Two vertices could match if any of the groupings has them in one class.
internal type Candidates { internal readonly size: Size, groupings: List<Grouping> }
  claim every each in @groupings { each.fits(@size) }

// `order` has the vertices that can be candidates. A vertex's position there is its turn.
internal fn Candidates.new(graph: Graph, order: [Int]) -> Candidates {
  proved require graph.fits(graph.labels.size)
  proved require every vertex in order { 0 <= vertex < graph.labels.size }
  claim result.size == graph.labels.size
  claim never panics
  claim terminates

  ours = graph.waiver(graph.ours, graph.theirs)
  theirs = graph.waiver(graph.theirs, graph.ours)
  both = Waiver {
    ignored: ours.ignored.union(theirs.ignored),
    affected: ours.affected.intersection(theirs.affected),
  }

  exact = partition.refine(graph.labels, graph.edges)
  var groupings: List<Grouping> = [Grouping.new(exact, order, _ => true)]
  for waiver in [ours, theirs, both] {
    if waiver.affected.is_empty() { continue }
    required = graph.edges.filter(edge => not waiver.ignored.has(graph.between_labels(edge)))
    classes = partition.refine(graph.labels, required)
    groupings.push(Grouping.new(classes, order, vertex => waiver.affected.has(vertex)))
  }

  Candidates { size: graph.labels.size, groupings }
}

internal fn Candidates.could_match(self, vertex: Int, other: Int) -> Bool {
  proved require 0 <= vertex < @size, 0 <= other < @size
  claim never panics

  @groupings.any(each => each.class_of[vertex] is some(class) and each.class_of[other] == class)
}

// Returns the first turn, from `start` on, of a candidate that could match this vertex.
internal fn Candidates.next_turn(self, vertex: Int, start: Int) -> Int? {
  proved require 0 <= vertex < @size
  claim if result is some(found) { found >= start }
  claim never panics

  var first: Int? = none
  for each in @groupings {
    turns = each.turns_in[each.class_of[vertex] else continue]
    if turns.get(turns.partition_point(turn => turn < start)) is some(turn) {
      first = min(turn, first else turn)
    }
  }

  first
}

// The edges that some vertices don't have to agree on. They're given by their ends' labels, since a
// match may keep one, and whichever edge that's paired with has to be ignored too.
data Waiver { ignored: Set<Edge>, affected: Set<Int> }

// Waives the optional edges of one side that the other has blanks for.
fn Graph.waiver(self, side: Side, other: Side) -> Waiver {
  proved require @fits(@labels.size), side.fits(@labels.size), other.fits(@labels.size)
  claim never panics
  claim terminates

  optional_slots = Set.of(side.optional.map(edge => (@labels[edge.from], edge.slot)))
  stand_ins = other.blanks.filter(blank => optional_slots.has((@labels[blank.vertex], blank.slot)))
  if stand_ins.is_empty() { return Waiver { ignored: Set(), affected: Set() } }

  blank_slots = Set.of(stand_ins.map(blank => (@labels[blank.vertex], blank.slot)))
  waived = side.optional.filter(edge => blank_slots.has((@labels[edge.from], edge.slot)))
  Waiver {
    ignored: Set.of(waived.map(edge => @between_labels(edge))),
    affected: @leading_to(waived.map(edge => edge.from) + stand_ins.map(blank => blank.vertex)),
  }
}

fn Graph.between_labels(self, edge: Edge) -> Edge {
  Edge { ..edge, from: @labels[edge.from], to: @labels[edge.to] }
}

// Returns these vertices, and all that have a path to one.
fn Graph.leading_to(self, ends: [Int]) -> Set<Int> {
  proved require @fits(@labels.size), every vertex in ends { 0 <= vertex < @labels.size }
  claim never panics
  claim terminates

  incoming = partition.by_target(@edges, @labels.size)
  var found = Set.of(ends), done = 0
  while done < found.size {
    invariant every vertex in found { 0 <= vertex < @labels.size }
    decreases @labels.size - done

    proof pigeonhole_in_range(found.keys(), vertex => vertex, 0, @labels.size)
    found.extend(incoming[found.key_at(done)].map(edge => edge.from))
    done += 1
  }

  found
}
