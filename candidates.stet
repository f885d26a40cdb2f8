// Finds the vertices on two sides of a graph that could match, if some of their edges are optional.
//
// Matching isn't an equivalence then, so no one partition describes it. But two vertices that match
// either have all the same edges, or else one leads to an optional edge and the other to a blank.
// Only those that do so are compared without such edges.

import ./graph { Graph, Leeway }
import ./partition { Edge, is_graph }
import ./vertices { Layout, Spot }

// Each vertex's class, if it's in one, and the turns of each class's candidates, in ascending
// order.
data Grouping { class_of: List<Int?>, turns_in: List<List<Int>> }

spec fn Grouping.fits(self, size: Int) -> Bool {
  @class_of.size == size and every each in @class_of {
    if each is some(class) { 0 <= class < @turns_in.size }
  }
}

fn Grouping.new(classes: [Int], order: [Int], is_member: pure fn(Int) -> Bool) -> Grouping {
  proved require every class in classes { 0 <= class < classes.size }
  proved require every vertex in order { 0 <= vertex < classes.size }
  claim result.fits(classes.size)
  claim never panics

  class_of =
    List.filled_by(classes.size, at => if is_member(at) { some(classes[at]) } else { none })
  var turns_in = List.filled(classes.size, List<Int>())
  for turn, vertex in order {
    if class_of[vertex] is some(class) { turns_in[class].push(turn) }
  }

  Grouping { class_of, turns_in }
}

// Two vertices could match if any of the groupings has them in one class.
internal type Candidates { internal readonly layout: Layout, groupings: List<Grouping> }
  claim every each in @groupings { each.fits(@layout.size()) }

// `order` has the positions of the destination's nodes that can be candidates. A node's place there
// is its turn.
internal fn Candidates.new(graph: Graph, order: [Int]) -> Candidates {
  proved require every at in order { 0 <= at < graph.layout.theirs }
  claim result.layout == graph.layout
  claim never panics
  claim terminates

  labels = graph.label_numbers()
  vertices = order.map(at => graph.layout.number(:node(Spot.theirs(at))))
  exact = partition.refine(labels, graph.edges)
  var groupings: List<Grouping> = [Grouping.new(exact, vertices, _ => true)]
  doubtful = against(graph.ours, graph.theirs, labels).optional
    + against(graph.theirs, graph.ours, labels).optional
  if doubtful.is_empty() { return Candidates { layout: graph.layout, groupings } }

  // If edges were waived by label, one blank would blur all the vertices that look like its own. So
  // they're first told apart by the edges that aren't in doubt.
  ignored = Set.of(doubtful.map(edge => between_classes(edge, labels)))
  certain = edges_except(graph, ignored, labels)
  rough = partition.refine(labels, certain)

  ours = Waiver.new(graph, against(graph.ours, graph.theirs, rough), rough)
  theirs = Waiver.new(graph, against(graph.theirs, graph.ours, rough), rough)
  both = Waiver {
    ignored: ours.ignored.union(theirs.ignored),
    affected: ours.affected.intersection(theirs.affected),
  }

  for waiver in [ours, theirs, both] {
    if waiver.affected.is_empty() { continue }

    // These include all the certain edges, and if there are no others, they have nothing to split.
    required = edges_except(graph, waiver.ignored, rough)
    classes = if required.size > certain.size {
      partition.refine(rough, required)
    } else {
      copy rough
    }

    groupings.push(Grouping.new(classes, vertices, vertex => waiver.affected.has(vertex)))
  }

  Candidates { layout: graph.layout, groupings }
}

// Whether the nodes at these positions could match.
internal fn Candidates.could_match(self, ours: Int, theirs: Int) -> Bool {
  proved require 0 <= ours < @layout.ours, 0 <= theirs < @layout.theirs
  claim never panics

  vertex = @layout.number(:node(Spot.ours(ours)))
  other = @layout.number(:node(Spot.theirs(theirs)))
  @groupings.any(each => each.class_of[vertex] is some(class) and each.class_of[other] == class)
}

// Returns the first turn, from `start` on, of a candidate that could match our node at this
// position.
internal fn Candidates.next_turn(self, ours: Int, start: Int) -> Int? {
  proved require 0 <= ours < @layout.ours
  claim if result is some(found) { found >= start }
  claim never panics

  vertex = @layout.number(:node(Spot.ours(ours)))
  var first: Int? = none
  for each in @groupings {
    turns = each.turns_in[each.class_of[vertex] else continue]
    if turns.get(turns.partition_point(turn => turn < start)) is some(turn) {
      first = min(turn, first else turn)
    }
  }

  first
}

// Returns one side's optional edges that the other has blanks for, and those blanks. A blank is
// for an edge if they're in the same slot, and their vertices are in one class.
fn against(side: Leeway, other: Leeway, classes: [Int]) -> Leeway {
  proved require side.fits(classes.size), other.fits(classes.size)
  claim result.fits(classes.size)
  claim never panics

  optional_slots = Set.of(side.optional.map(edge => (classes[edge.from], edge.slot)))
  blanks = other.blanks.filter(blank => optional_slots.has((classes[blank.vertex], blank.slot)))
  if blanks.is_empty() { return Leeway {} }

  blank_slots = Set.of(blanks.map(blank => (classes[blank.vertex], blank.slot)))
  Leeway {
    optional: side.optional.filter(edge => blank_slots.has((classes[edge.from], edge.slot))),
    blanks,
  }
}

// The edges that some vertices don't have to agree on. They're given by their ends' classes, since
// a match may keep one, and whichever edge that's paired with has to be ignored too.
data Waiver { ignored: Set<Edge>, affected: Set<Int> }

fn Waiver.new(graph: Graph, waived: Leeway, classes: [Int]) -> Waiver {
  proved require waived.fits(classes.size), classes.size == graph.labels.size
  claim never panics
  claim terminates

  if waived.blanks.is_empty() { return Waiver { ignored: Set(), affected: Set() } }
  Waiver {
    ignored: Set.of(waived.optional.map(edge => between_classes(edge, classes))),
    affected: leading_to(
      graph,
      waived.optional.map(edge => edge.from) + waived.blanks.map(blank => blank.vertex),
    ),
  }
}

fn edges_except(graph: Graph, ignored: Set<Edge>, classes: [Int]) -> List<Edge> {
  proved require classes.size == graph.labels.size
  claim is_graph(result, classes.size)
  claim never panics

  graph.edges.filter(edge => not ignored.has(between_classes(edge, classes)))
}

fn between_classes(edge: Edge, classes: [Int]) -> Edge {
  Edge { ..edge, from: classes[edge.from], to: classes[edge.to] }
}

// Returns these vertices, and all that have a path to one.
fn leading_to(graph: Graph, ends: [Int]) -> Set<Int> {
  proved require every vertex in ends { 0 <= vertex < graph.labels.size }
  claim never panics
  claim terminates

  incoming = partition.by_target(graph.edges, graph.labels.size)
  var found = Set.of(ends), done = 0
  while done < found.size {
    invariant every vertex in found { 0 <= vertex < graph.labels.size }
    decreases graph.labels.size - done

    proof pigeonhole_in_range(found.keys(), vertex => vertex, 0, graph.labels.size)
    found.extend(incoming[found.key_at(done)].map(edge => edge.from))
    done += 1
  }

  found
}
