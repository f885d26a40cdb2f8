// Narrows down the candidates for each definition, so that it isn't compared with every node.
//
// Both trees become one graph. Its vertices are the destination's nodes, then the needed ones, then
// the landings, and then the targets that neither tree has. A landing stands for all that comes
// before a node in its definition, which tells references to identical parts apart.
//
// A definition's equals are always among its candidates, but not every candidate is equal.

part of reuse

// What can be seen of a node without following any edge.
data Look<Kind: Key + Copy + Owned, Content: Key + Copy + Owned> {
  content: Content,
  child_count: Int,
  kinds: List<Kind>,
}

fn look_of<Id: Key + Copy + Owned, Kind: Key + Copy + Owned, Value: Copy + Owned, Content: Key + Copy + Owned>(
  tree: Tree<Id, Kind, Value>,
  id: Id,
  content: pure fn(Value) -> Content,
) -> Look<Kind, Content> {
  proved require tree.has(id)

  node = tree.by_id[id]
  Look {
    content: content(node.value),
    child_count: tree.children(id).size,
    kinds: node.references.map(reference => reference.kind),
  }
}

fn Matcher.lookalikes<Id, Kind, Value, Content: Key + Copy + Owned>(
  self,
  policy: pure fn(Kind) -> Policy,
  content: pure fn(Value) -> Content,
) -> Candidates {
  claim result.size() >= @node_count()
  claim never panics
  claim terminates

  labels = @labels(content)
  landings = @landings(labels)
  var graph = Graph { labels: labels + landings.keys().map(node => labels.size + labels[node - 1]) }
  var absent = Set<Id>()
  for from in 0..labels.size + landings.size {
    invariant graph.labels.size == labels.size + landings.size
    invariant graph.fits(graph.labels.size + absent.size)
    invariant every edge in graph.edges { edge.from < from }

    if graph.labels[from] < 0 { continue }
    successors = if from < labels.size {
      @successors(from, landings, policy, edit absent)
    } else {
      previous = landings.key_at(from - labels.size) - 1
      [Successor { to: previous }, @landing_on(previous, landings)].list()
    }

    graph.add_edges(from, successors)
  }

  for _ in 0..absent.size { graph.labels.push(-1 - graph.labels.size) }
  Candidates.new(graph)
}

fn Matcher.node_count(self) -> Int { @present.size + @needed.size }

fn Matcher.node_at(self, vertex: Int) -> read Node<Id, Kind, Value> {
  proved require 0 <= vertex < @node_count()

  if vertex < @present.size { return @destination.by_id[@present.key_at(vertex)] }
  @source.by_id[@needed.key_at(vertex - @present.size)]
}

// Numbers the nodes by their looks. One that can't be part of a match has a negative label of its
// own, and needs no edges.
fn Matcher.labels<Id, Kind, Value, Content: Key + Copy + Owned>(
  self,
  content: pure fn(Value) -> Content,
) -> List<Int> {
  claim result.size == @node_count() and every label in result { label <= Size.max_items() }
  claim never panics

  var labels = List.filled_by(@node_count(), vertex => -1 - vertex)
  var looks = Set<Look<Kind, Content>>()
  for definition in @definitions {
    for at in definition.start..definition.start + definition.size {
      labels[@present.size + at] = number(edit looks, look_of(@source, @needed.key_at(at), content))
    }
  }

  for at in 0..@present.size {
    labels[at] = looks.position(look_of(@destination, @present.key_at(at), content)) else continue
  }

  labels
}

// Returns the nodes that have landings. In the source, those are below a definition's root. In the
// destination, they're the ones that have the same setting as one of those.
fn Matcher.landings(self, labels: [Int]) -> Set<Int> {
  proved require labels.size == @node_count()
  claim every node in result { 0 < node < labels.size }
  claim never panics

  var landings = Set<Int>(), settings = Set<Setting>()
  entered = @entered_spans()
  for definition in @definitions {
    if not entered.has(definition) { continue }
    root = @present.size + definition.start
    for node in root + 1..root + definition.size {
      landings.add(node)
      settings.add(@setting(node, labels))
    }
  }

  for node in 1..@present.size {
    if settings.has(@setting(node, labels)) { landings.add(node) }
  }

  landings
}

// The labels of a node, the one before it and its parent.
data Setting { node: Int, previous: Int, parent: Int? }

fn Matcher.setting(self, node: Int, labels: [Int]) -> Setting {
  proved require labels.size == @node_count(), 0 < node < labels.size
  claim never panics

  parent = if @node_at(node).parent is some(id) { @vertex_of(id, node) } else { none }
  Setting { node: labels[node], previous: labels[node - 1], parent: parent.map(at => labels[at]) }
}

// Returns the spans in which a definition refers to some node other than the root.
fn Matcher.entered_spans(self) -> Set<Span> {
  claim never panics

  var entered = Set<Span>()
  for definition in @definitions {
    for at in definition.start..definition.start + definition.size {
      for target in @source.by_id[@needed.key_at(at)].targets() {
        position = @needed.position(target) else continue
        if position > @span_of[position].start { entered.add(@span_of[position]) }
      }
    }
  }

  entered
}

// Returns a node's children, and then each reference's target and landing.
fn Matcher.successors(
  self,
  from: Int,
  landings: Set<Int>,
  policy: pure fn(Kind) -> Policy,
  edit absent: Set<Id>,
) -> List<Successor> {
  proved require 0 <= from < @node_count()
  claim absent.size >= old absent.size
  claim every each in result { each.fits(@node_count() + landings.size + absent.size) }
  claim never panics

  is_ours = from >= @present.size
  tree = if is_ours { @source } else { @destination }
  node = @node_at(from)

  var found = List<Successor>()
  for child in tree.children(node.id) { found.push(Successor { to: @vertex_of(child, from) }) }
  for reference in node.references {
    can_be_cleared = policy(reference.kind) is :clear
    if reference.target is some(target) {
      to = @vertex_of(target, from)
        else (@node_count() + landings.size + number(edit absent, target))
      found.push(Successor {
        to,
        may_differ: is_ours and can_be_cleared and not @needed.has(target),
      })

      found.push(@landing_on(to, landings))
    } else {
      found.grow_by(2, Successor { to: none, may_differ: can_be_cleared and not is_ours })
    }
  }

  found
}

// Returns what an identifier means to the node that holds it. Unless both are needed nodes, that's
// whatever has it at the destination.
fn Matcher.vertex_of(self, id: Id, holder: Int) -> Int? {
  if holder >= @present.size and @needed.position(id) is some(at) {
    @present.size + at
  } else {
    @present.position(id)
  }
}

// A definition's root has no landing. Any node of the destination could be its equal, so theirs are
// optional.
fn Matcher.landing_on(self, vertex: Int, landings: Set<Int>) -> Successor {
  match landings.position(vertex) {
    some(at) => Successor { to: @node_count() + at, may_differ: vertex < @present.size }
    none => Successor { to: none, may_differ: @present.size <= vertex < @node_count() }
  }
}

// Gives each different item the next number.
fn number<Item: Key + Copy + Owned>(edit seen: Set<Item>, item: Item) -> Int {
  if seen.position(item) is some(position) { return position }
  seen.add(item)
  seen.size - 1
}
