// Finds the vertices on two sides of a graph that could match, if some of their edges are optional.
//
// Matching isn't an equivalence then, so no one partition describes it. But two vertices that match
// either have all the same edges, or else one leads to an optional edge and the other to a blank.
// Only those that do so are compared without such edges.

import ./partition { Edge, is_graph }

// An empty slot, which can stand in for an optional edge of the other side.
internal data Blank { vertex: Int, slot: Int }

internal data Side { optional: List<Edge> = [], blanks: List<Blank> = [] }

// There's a label for each vertex, and `edges` includes the optional ones.
internal data Graph {
  labels: List<Int>,
  edges: List<Edge> = [],
  ours: Side = Side {},
  theirs: Side = Side {},
}

spec fn Side.fits(self, size: Int) -> Bool {
  (every edge in @optional { 0 <= edge.from < size and 0 <= edge.to < size })
    and every blank in @blanks { 0 <= blank.vertex < size }
}

internal spec fn Graph.fits(self, size: Int) -> Bool {
  is_graph(@edges, size) and @ours.fits(size) and @theirs.fits(size)
}

// What's in one of a vertex's slots. If it `may_differ`, it's an optional edge or a blank.
internal data Successor { to: Int?, may_differ: Bool = false }

internal spec fn Successor.fits(self, size: Int) -> Bool {
  if @to is some(vertex) { 0 <= vertex < size }
}

internal fn Graph.add_edges(edit self, from: Int, is_ours: Bool, successors: [Successor]) {
  proved require every edge in @edges { edge.from != from }
  claim every size: Int {
    if (old self).fits(size) and 0 <= from < size and every each in successors { each.fits(size) } {
      @fits(size)
    }
  }

  claim every edge in @edges { edge.from == from or (old @edges).has(edge) }
  claim never panics

  for slot, successor in successors {
    invariant every edge in @edges {
      if edge.from == from { edge.slot < slot } else { (old @edges).has(edge) }
    }

    edit side = if is_ours { @ours } else { @theirs }
    if successor.to is some(to) {
      if successor.may_differ { side.optional.push(Edge { from, slot, to }) }
      @edges.push(Edge { from, slot, to })
    } else if successor.may_differ {
      side.blanks.push(Blank { vertex: from, slot })
    }
  }
}

// Each vertex's class, if it's in one, and the turns of each class's candidates, in ascending
// order.
data Grouping { class_of: List<Int?>, turns_in: List<List<Int>> }

spec fn Grouping.fits(self, size: Int) -> Bool {
  @class_of.size == size and every each in @class_of {
    if each is some(class) { 0 <= class < @turns_in.size }
  }
}

fn Grouping.new(classes: [Int], order: [Int], is_member: pure fn(Int) -> Bool) -> Grouping {
  proved require every class in classes { 0 <= class < classes.size }
  proved require every vertex in order { 0 <= vertex < classes.size }
  claim result.fits(classes.size)
  claim never panics

  class_of =
    List.filled_by(classes.size, at => if is_member(at) { some(classes[at]) } else { none })
  var turns_in = List.filled(classes.size, List<Int>())
  for turn, vertex in order {
    if class_of[vertex] is some(class) { turns_in[class].push(turn) }
  }

  Grouping { class_of, turns_in }
}

// Two vertices could match if any of the groupings has them in one class.
internal type Candidates { internal readonly size: Size, groupings: List<Grouping> }
  claim every each in @groupings { each.fits(@size) }

// `order` has the vertices that can be candidates. A vertex's position there is its turn.
internal fn Candidates.new(graph: Graph, order: [Int]) -> Candidates {
  proved require graph.fits(graph.labels.size)
  proved require every vertex in order { 0 <= vertex < graph.labels.size }
  claim result.size == graph.labels.size
  claim never panics
  claim terminates

  exact = partition.refine(graph.labels, graph.edges)
  var groupings: List<Grouping> = [Grouping.new(exact, order, _ => true)]
  doubtful = graph.ours.against(graph.theirs, graph.labels).optional
    + graph.theirs.against(graph.ours, graph.labels).optional
  if doubtful.is_empty() { return Candidates { size: graph.labels.size, groupings } }

  // If edges were waived by label, one blank would blur all the vertices that look like its own. So
  // they're first told apart by the edges that aren't in doubt.
  ignored = Set.of(doubtful.map(edge => between_classes(edge, graph.labels)))
  certain = graph.edges_except(ignored, graph.labels)
  rough = partition.refine(graph.labels, certain)

  ours = graph.waiver(graph.ours.against(graph.theirs, rough), rough)
  theirs = graph.waiver(graph.theirs.against(graph.ours, rough), rough)
  both = Waiver {
    ignored: ours.ignored.union(theirs.ignored),
    affected: ours.affected.intersection(theirs.affected),
  }

  for waiver in [ours, theirs, both] {
    if waiver.affected.is_empty() { continue }

    // These include all the certain edges, and if there are no others, they have nothing to split.
    required = graph.edges_except(waiver.ignored, rough)
    classes = if required.size > certain.size {
      partition.refine(rough, required)
    } else {
      copy rough
    }

    groupings.push(Grouping.new(classes, order, vertex => waiver.affected.has(vertex)))
  }

  Candidates { size: graph.labels.size, groupings }
}

internal fn Candidates.could_match(self, vertex: Int, other: Int) -> Bool {
  proved require 0 <= vertex < @size, 0 <= other < @size
  claim never panics

  @groupings.any(each => each.class_of[vertex] is some(class) and each.class_of[other] == class)
}

// Returns the first turn, from `start` on, of a candidate that could match this vertex.
internal fn Candidates.next_turn(self, vertex: Int, start: Int) -> Int? {
  proved require 0 <= vertex < @size
  claim if result is some(found) { found >= start }
  claim never panics

  var first: Int? = none
  for each in @groupings {
    turns = each.turns_in[each.class_of[vertex] else continue]
    if turns.get(turns.partition_point(turn => turn < start)) is some(turn) {
      first = min(turn, first else turn)
    }
  }

  first
}

// Returns this side's optional edges that the other has blanks for, and those blanks. A blank is
// for an edge if they're in the same slot, and their vertices are in one class.
fn Side.against(self, other: Side, classes: [Int]) -> Side {
  proved require @fits(classes.size), other.fits(classes.size)
  claim result.fits(classes.size)
  claim never panics

  optional_slots = Set.of(@optional.map(edge => (classes[edge.from], edge.slot)))
  blanks = other.blanks.filter(blank => optional_slots.has((classes[blank.vertex], blank.slot)))
  if blanks.is_empty() { return Side {} }

  blank_slots = Set.of(blanks.map(blank => (classes[blank.vertex], blank.slot)))
  Side {
    optional: @optional.filter(edge => blank_slots.has((classes[edge.from], edge.slot))),
    blanks,
  }
}

// The edges that some vertices don't have to agree on. They're given by their ends' classes, since
// a match may keep one, and whichever edge that's paired with has to be ignored too.
data Waiver { ignored: Set<Edge>, affected: Set<Int> }

fn Graph.waiver(self, waived: Side, classes: [Int]) -> Waiver {
  proved require @fits(@labels.size), waived.fits(@labels.size), classes.size == @labels.size
  claim never panics
  claim terminates

  if waived.blanks.is_empty() { return Waiver { ignored: Set(), affected: Set() } }
  Waiver {
    ignored: Set.of(waived.optional.map(edge => between_classes(edge, classes))),
    affected: @leading_to(
      waived.optional.map(edge => edge.from) + waived.blanks.map(blank => blank.vertex)
    ),
  }
}

fn Graph.edges_except(self, ignored: Set<Edge>, classes: [Int]) -> List<Edge> {
  proved require is_graph(@edges, classes.size)
  claim is_graph(result, classes.size)
  claim never panics

  @edges.filter(edge => not ignored.has(between_classes(edge, classes)))
}

fn between_classes(edge: Edge, classes: [Int]) -> Edge {
  Edge { ..edge, from: classes[edge.from], to: classes[edge.to] }
}

// Returns these vertices, and all that have a path to one.
fn Graph.leading_to(self, ends: [Int]) -> Set<Int> {
  proved require @fits(@labels.size), every vertex in ends { 0 <= vertex < @labels.size }
  claim never panics
  claim terminates

  incoming = partition.by_target(@edges, @labels.size)
  var found = Set.of(ends), done = 0
  while done < found.size {
    invariant every vertex in found { 0 <= vertex < @labels.size }
    decreases @labels.size - done

    proof pigeonhole_in_range(found.keys(), vertex => vertex, 0, @labels.size)
    found.extend(incoming[found.key_at(done)].map(edge => edge.from))
    done += 1
  }

  found
}
