// Finds the vertices on two sides of a graph that could match, if some of their edges are optional.
//
// Matching isn't an equivalence then, so no one partition describes it. But two vertices that match
// either have all the same edges, or else one leads to an optional edge and the other to a blank.
// Only those that do so are compared without such edges.

import ./graph { Graph, Leeway }
import ./partition { Edge, is_graph }
import ./vertices { Layout, Spot }

// Each vertex's class, if it's in one, and the turns of each class's candidates, in ascending
// order.
data Grouping { class_of: List<Int?>, turns_in: List<List<Int>> }

spec fn Grouping.fits(self, size: Int) -> Bool {
  @class_of.size == size and every each in @class_of {
    if each is some(class) { 0 <= class < @turns_in.size }
  }
}

fn Grouping.new(classes: [Int], order: [Int], is_member: pure fn(Int) -> Bool) -> Grouping {
  proved require are_classes(classes)
  proved require every vertex in order { 0 <= vertex < classes.size }
  claim result.fits(classes.size)
  claim never panics

  class_of =
    List.filled_by(classes.size, at => if is_member(at) { some(classes[at]) } else { none })
  var turns_in = List.filled(classes.size, List<Int>())
  for turn, vertex in order {
    if class_of[vertex] is some(class) { turns_in[class].push(turn) }
  }

  Grouping { class_of, turns_in }
}

// The nodes of the destination that could match each of ours. Two could if any of the groupings has
// them in one class.
internal type Candidates {
  internal readonly layout: Layout,
  // The positions of the nodes that can be candidates. A node's place here is its turn.
  internal readonly order: List<Int>,
  groupings: List<Grouping>,
}
  claim every at in @order { 0 <= at < @layout.theirs }
  claim every each in @groupings { each.fits(@layout.size()) }

internal fn Candidates.new(graph: Graph, order: [Int]) -> Candidates {
  proved require every at in order { 0 <= at < graph.layout.theirs }
  claim result.layout == graph.layout
  claim never panics
  claim terminates

  vertices = order.map(at => graph.layout.number(:node(Spot.theirs(at))))
  exact = partition.refine(graph.labels, graph.edges)
  var groupings: List<Grouping> = [Grouping.new(exact, vertices, _ => true)]
  if Rough.of(graph) is some(rough) {
    for waiver in waivers(graph, rough.classes) {
      if waiver.affected.is_empty() { continue }
      classes = rough.refined(edges_except(graph, waiver.ignored, rough.classes))
      groupings.push(Grouping.new(classes, vertices, vertex => waiver.affected.has(vertex)))
    }
  }

  Candidates { layout: graph.layout, order, groupings }
}

// Whether the nodes at these positions could match.
internal fn Candidates.could_match(self, ours: Int, theirs: Int) -> Bool {
  proved require 0 <= ours < @layout.ours, 0 <= theirs < @layout.theirs
  claim never panics

  vertex = @layout.number(:node(Spot.ours(ours)))
  other = @layout.number(:node(Spot.theirs(theirs)))
  @groupings.any(each => each.class_of[vertex] is some(class) and each.class_of[other] == class)
}

internal data Candidate { turn: Int, at: Int }

// Returns the first candidate, from the turn `start` on, that could match our node at this
// position.
internal fn Candidates.next(self, ours: Int, start: Int) -> Candidate? {
  proved require 0 <= ours < @layout.ours
  claim if result is some(found) {
    start <= found.turn < @order.size and 0 <= found.at < @layout.theirs
  }

  claim never panics

  vertex = @layout.number(:node(Spot.ours(ours)))
  var first: Int? = none
  for each in @groupings {
    turns = each.turns_in[each.class_of[vertex] else continue]
    if turns.get(turns.partition_point(turn => turn < start)) is some(turn) {
      first = min(turn, first else turn)
    }
  }

  turn = try first
  Candidate { turn, at: try @order.get(turn) }
}

// The classes by just the edges that no blank could stand in for, and how many those edges are.
//
// If edges were waived by label, one blank would blur all the vertices that look like its own. So
// they're waived by these classes.
data Rough { classes: List<Int>, certain_edges: Int }

spec fn are_classes(classes: [Int]) -> Bool {
  every class in classes { 0 <= class < classes.size }
}

// Returns none if no edge is in doubt.
fn Rough.of(graph: Graph) -> Rough? {
  claim if result is some(rough) {
    rough.classes.size == graph.labels.size and are_classes(rough.classes)
  }

  claim never panics
  claim terminates

  labels = graph.labels
  doubtful = against(graph.ours, graph.theirs, labels).optional
    + against(graph.theirs, graph.ours, labels).optional
  if doubtful.is_empty() { return none }

  ignored = Set.of(doubtful.map(edge => between_classes(edge, labels)))
  certain = edges_except(graph, ignored, labels)
  Rough { classes: partition.refine(labels, certain), certain_edges: certain.size }
}

// Splits the classes by these edges, which include all the certain ones.
fn Rough.refined(self, edges: [Edge]) -> List<Int> {
  proved require is_graph(edges, @classes.size), are_classes(@classes)
  claim result.size == @classes.size and are_classes(result)
  claim never panics
  claim terminates

  if edges.size > @certain_edges { partition.refine(@classes, edges) } else { @classes }
}

// Returns one side's optional edges that the other has blanks for, and those blanks. A blank is
// for an edge if they're in the same slot, and their vertices are in one class.
fn against(side: Leeway, other: Leeway, classes: [Int]) -> Leeway {
  proved require side.fits(classes.size), other.fits(classes.size)
  claim result.fits(classes.size)
  claim never panics

  optional_slots = Set.of(side.optional.map(edge => (classes[edge.from], edge.slot)))
  blanks = other.blanks.filter(blank => optional_slots.has((classes[blank.vertex], blank.slot)))
  if blanks.is_empty() { return Leeway {} }

  blank_slots = Set.of(blanks.map(blank => (classes[blank.vertex], blank.slot)))
  Leeway {
    optional: side.optional.filter(edge => blank_slots.has((classes[edge.from], edge.slot))),
    blanks,
  }
}

// The edges that some vertices don't have to agree on. They're given by their ends' classes, since
// a match may keep one, and whichever edge that's paired with has to be ignored too.
data Waiver { ignored: Set<Edge>, affected: Set<Int> }

// A match may do without optional edges of ours, of theirs, or of both.
fn waivers(graph: Graph, classes: [Int]) -> [Waiver; 3] {
  proved require classes.size == graph.labels.size
  claim never panics
  claim terminates

  ours = Waiver.new(graph, against(graph.ours, graph.theirs, classes), classes)
  theirs = Waiver.new(graph, against(graph.theirs, graph.ours, classes), classes)
  both = Waiver {
    ignored: ours.ignored.union(theirs.ignored),
    affected: ours.affected.intersection(theirs.affected),
  }

  [ours, theirs, both]
}

fn Waiver.new(graph: Graph, waived: Leeway, classes: [Int]) -> Waiver {
  proved require waived.fits(classes.size), classes.size == graph.labels.size
  claim never panics
  claim terminates

  if waived.blanks.is_empty() { return Waiver { ignored: Set(), affected: Set() } }
  Waiver {
    ignored: Set.of(waived.optional.map(edge => between_classes(edge, classes))),
    affected: leading_to(
      graph,
      waived.optional.map(edge => edge.from) + waived.blanks.map(blank => blank.vertex),
    ),
  }
}

fn edges_except(graph: Graph, ignored: Set<Edge>, classes: [Int]) -> List<Edge> {
  proved require classes.size == graph.labels.size
  claim is_graph(result, classes.size)
  claim never panics

  graph.edges.filter(edge => not ignored.has(between_classes(edge, classes)))
}

fn between_classes(edge: Edge, classes: [Int]) -> Edge {
  Edge { ..edge, from: classes[edge.from], to: classes[edge.to] }
}

// Returns these vertices, and all that have a path to one.
fn leading_to(graph: Graph, ends: [Int]) -> Set<Int> {
  proved require every vertex in ends { 0 <= vertex < graph.labels.size }
  claim never panics
  claim terminates

  incoming = partition.by_target(graph.edges, graph.labels.size)
  var found = Set.of(ends), done = 0
  while done < found.size {
    invariant every vertex in found { 0 <= vertex < graph.labels.size }
    decreases graph.labels.size - done

    proof pigeonhole_in_range(found.keys(), vertex => vertex, 0, graph.labels.size)
    found.extend(incoming[found.key_at(done)].map(edge => edge.from))
    done += 1
  }

  found
}
