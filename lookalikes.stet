// Narrows down the candidates for each definition, so that it isn't compared with every node.
//
// Both trees become one graph. Its vertices are the destination's nodes, then the needed ones, and
// then the markers.
//
// A definition's equals are always among its candidates, but not every candidate is equal. Any
// reason for `compare` to refuse that the graph doesn't show can make a copy quadratic.

part of reuse

// What can be seen of a node without following any edge.
data Look<Kind: Key + Copy + Owned, Content: Key + Copy + Owned> {
  content: Content,
  child_count: Int,
  kinds: List<Kind>,
}

fn look_of<Id: Key + Copy + Owned, Kind: Key + Copy + Owned, Value: Copy + Owned, Content: Key + Copy + Owned>(
  tree: Tree<Id, Kind, Value>,
  id: Id,
  content: pure fn(Value) -> Content,
) -> Look<Kind, Content> {
  proved require tree.has(id)

  node = tree.by_id[id]
  Look {
    content: content(node.value),
    child_count: tree.children(id).size,
    kinds: node.references.map(reference => reference.kind),
  }
}

// The vertices that tell references to identical nodes apart.
data Markers<Id: Key + Copy + Owned> {
  // Each stands for all that comes before a node in its definition, and is listed under that node.
  landings: Set<Int>,
  // The identifiers that definitions name outside the needed nodes, or those nodes' counterparts.
  names: Set<Id>,
}

fn Matcher.graph<Id, Kind, Value, Content: Key + Copy + Owned>(
  self,
  policy: pure fn(Kind) -> Policy,
  content: pure fn(Value) -> Content,
) -> Graph {
  claim result.labels.size >= @node_count() and result.fits(result.labels.size)
  claim never panics
  claim terminates

  labels = @labels(content)
  targets = Set.of(@definitions.flat_map(definition => @targets_of(definition)))
  landings = @landings(labels, targets)
  names = targets.filter_map(id => if @needed.has(id) { none } else { @outside_target(id) })
  markers = Markers { landings, names: Set.of(names) }
  var graph = Graph { labels }

  // A landing is labeled by the node before it, in a range that no look has.
  for node in landings { graph.labels.push(labels.size + labels[node - 1]) }

  // One more vertex stands for all the other targets that the destination lacks, and the last for
  // the selection's copy.
  for _ in 0..markers.names.size + 2 { graph.labels.push(-1 - graph.labels.size) }
  for from in 0..labels.size + landings.size {
    invariant graph.labels.size == @copy_vertex(markers) + 1
    invariant graph.fits(graph.labels.size)
    invariant every edge in graph.edges { edge.from < from }

    if graph.labels[from] < 0 { continue }
    if from < labels.size {
      graph.add_edges(from, from >= @present.size, @successors(from, markers, policy))
    } else {
      previous = landings.key_at(from - labels.size) - 1
      successors = [Successor { to: previous }, @landing_on(previous, landings)]
      graph.add_edges(from, previous >= @present.size, successors)
    }
  }

  graph
}

// Gives these nodes of the destination labels of their own. Then they aren't candidates, and nor is
// a node that could only match if they did. Returns whether any label changed.
fn Matcher.rule_out(self, ids: Set<Id>, edit labels: [Int]) -> Bool {
  proved require labels.size >= @node_count()
  claim never panics

  vertices = ids.filter_map(id => @present.position(id)).filter(vertex => labels[vertex] >= 0)
  for vertex in vertices { labels[vertex] = -1 - vertex }
  not vertices.is_empty()
}

fn Matcher.node_count(self) -> Int { @present.size + @needed.size }

fn Matcher.missing_vertex(self, markers: Markers<Id>) -> Int {
  @node_count() + markers.landings.size + markers.names.size
}

fn Matcher.copy_vertex(self, markers: Markers<Id>) -> Int { @missing_vertex(markers) + 1 }

fn Matcher.node_at(self, vertex: Int) -> read Node<Id, Kind, Value> {
  proved require 0 <= vertex < @node_count()

  if vertex < @present.size { return @destination.by_id[@present.key_at(vertex)] }
  @source.by_id[@needed.key_at(vertex - @present.size)]
}

// Numbers the nodes by their looks. One that can't be part of a match has a negative label of its
// own, and needs no edges.
fn Matcher.labels<Id, Kind, Value, Content: Key + Copy + Owned>(
  self,
  content: pure fn(Value) -> Content,
) -> List<Int> {
  claim result.size == @node_count() and every label in result { label <= Size.max_items() }
  claim never panics

  var labels = List.filled_by(@node_count(), vertex => -1 - vertex)
  var looks = Set<Look<Kind, Content>>()
  for definition in @definitions {
    for at in definition.start..definition.start + definition.size {
      labels[@present.size + at] = number(edit looks, look_of(@source, @needed.key_at(at), content))
    }
  }

  for at in 0..@present.size {
    labels[at] = looks.position(look_of(@destination, @present.key_at(at), content)) else continue
  }

  labels
}

// Returns the nodes that have landings. In the source, those are below a definition's root, if any
// such node is among the targets. In the destination, they're the ones that have the same setting
// as one of those.
fn Matcher.landings(self, labels: [Int], targets: Set<Id>) -> Set<Int> {
  proved require labels.size == @node_count()
  claim every node in result { 0 < node < labels.size }
  claim never panics

  var landings = Set<Int>(), settings = Set<Setting>()
  entered = Set.of(targets.filter_map(id => {
    at = try @needed.position(id)
    if at > @span_of[at].start { some(@span_of[at]) } else { none }
  }))

  for definition in @definitions {
    if not entered.has(definition) { continue }
    root = @present.size + definition.start
    for node in root + 1..root + definition.size {
      landings.add(node)
      settings.add(@setting(node, labels))
    }
  }

  if landings.is_empty() { return landings }
  for node in 1..@present.size {
    if settings.has(@setting(node, labels)) { landings.add(node) }
  }

  landings
}

// The labels of a node, the one before it and its parent.
data Setting { node: Int, previous: Int, parent: Int? }

fn Matcher.setting(self, node: Int, labels: [Int]) -> Setting {
  proved require labels.size == @node_count(), 0 < node < labels.size
  claim never panics

  parent = if @node_at(node).parent is some(id) { @vertex_of(id, node) } else { none }
  Setting { node: labels[node], previous: labels[node - 1], parent: parent.map(at => labels[at]) }
}

fn Matcher.targets_of(self, definition: Span) -> List<Id> {
  proved require definition.is_in(@span_of)
  claim never panics

  var targets = List<Id>()
  for at in definition.start..definition.start + definition.size {
    targets.extend(@node_at(@present.size + at).targets())
  }

  targets
}

// Returns a node's children, and then each reference's target, landing and name.
fn Matcher.successors(
  self,
  from: Int,
  markers: Markers<Id>,
  policy: pure fn(Kind) -> Policy,
) -> List<Successor> {
  proved require 0 <= from < @node_count()
  claim every each in result { each.fits(@copy_vertex(markers) + 1) }
  claim never panics

  tree = if from >= @present.size { @source } else { @destination }
  node = @node_at(from)

  var found = List<Successor>()
  for child in tree.children(node.id) { found.push(Successor { to: @vertex_of(child, from) }) }
  for reference in node.references {
    can_be_cleared = policy(reference.kind) is :clear
    found.extend(@slots_for(reference.target, from, can_be_cleared, markers))
  }

  found
}

// Returns one reference's target, landing and name.
fn Matcher.slots_for(
  self,
  target: Id?,
  holder: Int,
  can_be_cleared: Bool,
  markers: Markers<Id>,
) -> [Successor; 3] {
  proved require 0 <= holder < @node_count()
  claim every each in result { each.fits(@copy_vertex(markers) + 1) }
  claim never panics

  is_ours = holder >= @present.size
  blank = Successor { to: none, may_differ: can_be_cleared and not is_ours }
  id = target else return [blank; 3]

  if is_ours and @needed.position(id) is some(position) {
    // A selected part counts in its own definition, but any other has to point at its copy.
    needs_copy = @span_of[position] != @span_of[holder - @present.size] and @selected.has(id)
    vertex = if needs_copy { @copy_vertex(markers) } else { @present.size + position }

    // A needed target has no name, and may equal a node of the destination that has one.
    any_name = Successor { to: none, may_differ: true }
    return [Successor { to: vertex }, @landing_on(vertex, markers.landings), any_name]
  }

  outside = (if is_ours { @outside_target(id) } else { target }) else return [blank; 3]
  name = markers.names.position(outside).map(at => @node_count() + markers.landings.size + at)
  to = @present.position(outside) else name else @missing_vertex(markers)
  is_cleared = is_ours and can_be_cleared and not @counterparts.has(id)
  [
    Successor { to, may_differ: is_cleared },
    @landing_on(to, markers.landings),
    Successor { to: name, may_differ: if is_ours { is_cleared } else { name is not none } },
  ]
}

// Returns what a definition's target means at the destination, given that it isn't a needed node.
fn Matcher.outside_target(self, id: Id) -> Id? { @counterparts.get(id) else some(id) }

// Returns what an identifier means to the node that holds it. Unless both are needed nodes, that's
// whatever has it at the destination.
fn Matcher.vertex_of(self, id: Id, holder: Int) -> Int? {
  if holder >= @present.size and @needed.position(id) is some(at) {
    @present.size + at
  } else {
    @present.position(id)
  }
}

// A definition's root has no landing. Any node of the destination could be its equal, so theirs are
// optional.
fn Matcher.landing_on(self, vertex: Int, landings: Set<Int>) -> Successor {
  match landings.position(vertex) {
    some(at) => Successor { to: @node_count() + at, may_differ: vertex < @present.size }
    none => Successor { to: none, may_differ: @present.size <= vertex < @node_count() }
  }
}

// Gives each different item the next number.
fn number<Item: Key + Copy + Owned>(edit seen: Set<Item>, item: Item) -> Int {
  if seen.position(item) is some(position) { return position }
  seen.add(item)
  seen.size - 1
}
