// Why a partition's indexes stay in range, and why refining one comes to an end.

part of partition

spec fn are_inverses(members: [Int], position_of: [Int]) -> Bool {
  members.size == position_of.size
    and (every position, vertex in members { position_of.get(vertex) == position })
    and every vertex, position in position_of { members.get(position) == vertex }
}

// Each vertex is in its class's run, and no other vertex is.
spec fn are_runs_of(classes: [Run], members: [Int], position_of: [Int], class_of: [Int]) -> Bool {
  (every vertex, position in position_of {
    class_of.get(vertex) is some(class)
      and classes.get(class) is some(run)
      and run.start <= position < run.end
  })
    and every class, run in classes {
      0 <= run.start < run.end <= members.size
        and 0 <= run.marked <= run.end - run.start
        and every position in run.start..run.end { class_of.get(members[position]) == class }
    }
}

spec fn Partition.has_no_marks(self) -> Bool {
  every run in @classes { run.marked == 0 }
}

spec fn Partition.is_unmarked(self, vertex: Int) -> Bool {
  @class_of.get(vertex) is some(class)
    and @classes.get(class) is some(run)
    and @position_of[vertex] >= run.start + run.marked
}

spec fn is_by_target(incoming: [List<Edge>]) -> Bool {
  every vertex, edges in incoming {
    edges.all_distinct(edge => edge) and every edge in edges { edge.to == vertex }
  }
}

spec fn have_different_sources(edges: [Edge], size: Int) -> Bool {
  edges.all_distinct(edge => edge.from) and every edge in edges { 0 <= edge.from < size }
}

// No two classes start at the same position.
proof fn Partition.classes_are_few(self) {
  claim @classes.size <= @size()

  pigeonhole_in_range(@classes, run => run.start, 0, @size())
}

proof fn sources_differ(arriving: [Edge], edges: [Edge], size: Int) {
  require is_graph(edges, size),
    arriving.all_distinct(edge => edge),
    every edge in arriving { edges.has(edge) }
  decreases arriving.size
  claim every same_slot in arriving.chunks_by(slot_of) { have_different_sources(same_slot, size) }

  if arriving.is_empty() { return }
  unfold arriving.chunks_by(slot_of)
  first = arriving.chunks_by(slot_of)[0]
  prove first == arriving[..first.size] and every edge in first { edge.slot == arriving[0].slot }
  prove have_different_sources(first, size)
  sources_differ(arriving[first.size..], edges, size)
}
