// Sorts the vertices of a graph into classes that can't be told apart by following edges, as in
// Hopcroft's way of minimizing an automaton. A vertex changes class at most log n times.

// A vertex has at most one edge in each slot.
internal data Edge { from: Int, slot: Int, to: Int }

// A class is a run of `Partition.members`, whose first `marked` vertices are about to be split off.
data Run { start: Int, end: Int, marked: Int = 0 }

internal type Partition {
  members: List<Int>,
  position_of: List<Int>,
  class_of: List<Int>,
  classes: List<Run>,
}
  claim every vertex in @members { 0 <= vertex < @members.size }

// Returns the largest classes in which all vertices have the same label, and their edges in each
// slot lead to the same class. There's a label for each vertex.
internal fn refine(labels: [Int], edges: [Edge]) -> Partition {
  var incoming = List.filled(labels.size, List<Edge>())
  for edge in edges { incoming[edge.to].push(edge) }

  // A split appends a class, which then gets its own turn.
  var partition = Partition.by_label(labels), class = 0
  while class < partition.classes.size {
    var arriving = List<Edge>()
    for vertex in partition.members_of(class) { arriving.extend(incoming[vertex]) }
    arriving.sort_by_int(edge => edge.slot)
    for same_slot in arriving.chunks_by(edge => edge.slot) { partition.separate_sources(same_slot) }
    class += 1
  }

  // Splitting has shuffled each class.
  Partition.by_label(partition.class_of)
}

// Returns the vertices that are in the same class as this one, in ascending order.
internal fn Partition.peers(self, vertex: Int) -> [Int] {
  claim every peer in result { peer >= 0 }

  @members_of(@class_of[vertex])
}

fn Partition.by_label(labels: [Int]) -> Partition {
  var members = List.filled_by(labels.size, vertex => vertex)
  members.sort_by_int(vertex => labels[vertex])

  var position_of = List.filled(labels.size, 0), class_of = List.filled(labels.size, 0)
  var classes = List<Run>(), start = 0
  for position, vertex in members {
    position_of[vertex] = position
    class_of[vertex] = classes.size
    end = position + 1
    if end == members.size or labels[members[end]] != labels[vertex] {
      classes.push(Run { start, end })
      start = end
    }
  }

  Partition { members, position_of, class_of, classes }
}

fn Partition.members_of(self, class: Int) -> [Int] {
  @members[@classes[class].start..@classes[class].end]
}

// Splits each class into the vertices that one of these edges leaves, and the rest.
fn Partition.separate_sources(edit self, edges: [Edge]) {
  var touched = List<Int>()
  for edge in edges {
    class = @class_of[edge.from]
    if @classes[class].marked == 0 { touched.push(class) }
    @swap(@position_of[edge.from], @classes[class].start + @classes[class].marked)
    @classes[class].marked += 1
  }

  for class in touched { @split(class) }
}

fn Partition.swap(edit self, first: Int, second: Int) {
  @members.swap(first, second)
  @position_of[@members[first]] = first
  @position_of[@members[second]] = second
}

// The smaller part becomes the new class. Otherwise a long chain would take quadratic time.
fn Partition.split(edit self, class: Int) {
  Run { start, end, marked } = @classes[class]
  front = Run { start, end: start + marked }
  back = Run { start: front.end, end }
  (smaller, larger) = if marked <= end - back.start { (front, back) } else { (back, front) }
  @classes[class] = larger
  if smaller.start == smaller.end { return }

  for position in smaller.start..smaller.end { @class_of[@members[position]] = @classes.size }
  @classes.push(smaller)
}
