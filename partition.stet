// Sorts the vertices of a graph into classes that can't be told apart by following edges, as in
// Hopcroft's way of minimizing an automaton. A vertex changes class at most log n times.

part proofs/partition

internal data Edge { from: Int, slot: Int, to: Int }

// A class is a run of `Partition.members`, whose first `marked` vertices are about to be split off.
data Run { start: Int, end: Int, marked: Int = 0 }

type Partition {
  members: List<Int>,
  position_of: List<Int>,
  class_of: List<Int>,
  classes: List<Run>,
}
  claim are_inverses(@members, @position_of) and @class_of.size == @members.size
  claim are_runs_of(@classes, @members, @position_of, @class_of)

spec fn Partition.size(self) -> Int { @members.size }

// Whether the edges are between this many vertices, and no vertex has two in one slot.
internal spec fn is_graph(edges: [Edge], size: Int) -> Bool {
  (every edge in edges { 0 <= edge.from < size and 0 <= edge.to < size })
    and edges.all_distinct(edge => (edge.from, edge.slot))
}

// Returns the number of each vertex's class, given its label. These are the largest classes in
// which all vertices have the same label, and their edges in each slot lead to the same class.
internal fn refine(labels: [Int], edges: [Edge]) -> List<Int> {
  proved require is_graph(edges, labels.size)
  claim result.size == labels.size and every class in result { 0 <= class < labels.size }
  claim never panics
  claim terminates

  incoming = by_target(edges, labels.size)

  // A split appends a class, which then gets its own turn.
  var partition = Partition.by_label(labels), class = 0
  while class < partition.classes.size {
    decreases labels.size - class

    proof partition.classes_are_few()
    arriving = partition.edges_into(class, incoming)
    proof sources_differ(arriving, edges, labels.size)
    for same_slot in arriving.chunks_by(slot_of) { partition.separate_sources(same_slot) }

    class += 1
  }

  proof partition.classes_are_few()
  partition.class_of
}

internal fn by_target(edges: [Edge], size: Size) -> List<List<Edge>> {
  proved require is_graph(edges, size)
  claim result.size == size and is_by_target(result)
  claim every arriving in result {
    every edge in arriving { edges.has(edge) }
  }

  claim never panics

  var incoming = List.filled(size, List<Edge>())
  for done, edge in edges {
    invariant every arriving in incoming {
      every each in arriving { edges[..done].has(each) }
    }

    incoming[edge.to].push(edge)
  }

  incoming
}

// Returns the edges that lead to a class, in the order of their slots.
fn Partition.edges_into(self, class: Int, incoming: [List<Edge>]) -> List<Edge> {
  proved require 0 <= class < @classes.size, incoming.size == @size(), is_by_target(incoming)
  claim result.all_distinct(edge => edge)
  claim every edge in result { incoming.get(edge.to) is some(edges) and edges.has(edge) }
  claim never panics

  var arriving = List<Edge>()
  for position in @classes[class].start..@classes[class].end {
    invariant every edge in arriving {
      incoming.get(edge.to) is some(edges) and edges.has(edge) and @position_of[edge.to] < position
    }

    arriving.extend(incoming[@members[position]])
  }

  if arriving.size > 1 { arriving.sort_by_int(slot_of) }
  arriving
}

fn slot_of(edge: Edge) -> Int { edge.slot }

fn Partition.by_label(labels: [Int]) -> Partition {
  claim result.size() == labels.size and result.has_no_marks()
  claim never panics

  var members = List.filled_by(labels.size, vertex => vertex)
  members.sort_by_int(vertex => labels[vertex])

  var position_of = List.filled(labels.size, 0), class_of = List.filled(labels.size, 0)
  var classes = List<Run>(), start = 0
  for position, vertex in members {
    invariant 0 <= start <= position and (position < members.size or start == position)
    invariant every at in 0..position { position_of[members[at]] == at }
    invariant every at in start..position { class_of[members[at]] == classes.size }
    invariant every at in 0..start {
      classes.get(class_of[members[at]]) is some(run) and run.start <= at < run.end
    }

    invariant every class, run in classes {
      0 <= run.start < run.end <= start
        and run.marked == 0
        and every at in run.start..run.end { class_of[members[at]] == class }
    }

    position_of[vertex] = position
    class_of[vertex] = classes.size
    end = position + 1
    if end == members.size or labels[members[end]] != labels[vertex] {
      classes.push(Run { start, end })
      start = end
    }
  }

  Partition { members, position_of, class_of, classes }
}

// Splits each class into the vertices that one of these edges leaves, and the rest.
fn Partition.separate_sources(edit self, edges: [Edge]) {
  proved require have_different_sources(edges, @size()), @has_no_marks()
  claim @size() == (old self).size() and @has_no_marks()
  claim never panics

  var touched = List<Int>()
  for done, edge in edges {
    // No vertex is marked twice, so a class can't have more marks than members.
    invariant every at in done..edges.size { @is_unmarked(edges[at].from) }
    invariant every class in touched { 0 <= class < @classes.size }

    class = @class_of[edge.from]
    if @classes[class].marked == 0 { touched.push(class) }
    @mark(edge.from)
  }

  for done, class in touched {
    invariant every each, run in @classes { run.marked == 0 or touched[done..].has(each) }

    @split(class)
  }
}

// Moves a vertex to the end of its class's marked ones.
fn Partition.mark(edit self, vertex: Int) {
  proved require @is_unmarked(vertex)
  claim @size() == (old self).size() and @classes.size == old @classes.size
  claim every class, run in @classes {
    class == (old @class_of)[vertex] or run == (old @classes)[class]
  }

  claim every other: Int {
    if other != vertex and (old self).is_unmarked(other) { @is_unmarked(other) }
  }

  claim never panics

  class = @class_of[vertex]
  (from, to) = (@position_of[vertex], @classes[class].start + @classes[class].marked)
  displaced = @members[to]
  @members[from] = displaced
  @position_of[displaced] = from
  @members[to] = vertex
  @position_of[vertex] = to
  @classes[class].marked += 1
}

// The smaller part becomes the new class. Otherwise a long chain would take quadratic time.
fn Partition.split(edit self, class: Int) {
  proved require 0 <= class < @classes.size
  claim @size() == (old self).size() and @classes.size >= old @classes.size
  claim every each, run in @classes {
    run.marked == 0 or (each != class and (old @classes).get(each) == run)
  }

  claim never panics

  Run { start, end, marked } = @classes[class]
  front = Run { start, end: start + marked }
  back = Run { start: front.end, end }
  (smaller, larger) = if marked <= end - back.start { (front, back) } else { (back, front) }
  @classes[class] = larger
  if smaller.start == smaller.end { return }

  for position in smaller.start..smaller.end {
    invariant @class_of.size == @members.size and every vertex, at in @position_of {
      @class_of[vertex]
        == if smaller.start <= at < position { @classes.size } else { (old @class_of)[vertex] }
    }

    @class_of[@members[position]] = @classes.size
  }

  @classes.push(smaller)
}
