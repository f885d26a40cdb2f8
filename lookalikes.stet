// Narrows down the candidates for each definition, so that it isn't compared with every node.
//
// Both trees become one graph, and a definition's candidates are the nodes that can't be told from
// its root by following edges. Its equals are always among them, but not every candidate is equal.
// Any reason for `compare` to refuse that the graph doesn't show can make a copy quadratic.
//
// A node has a slot for each child, and three for each reference. The first of those leads to the
// target, which isn't enough if several nodes look like it. The other two lead to markers, which
// are shown here in the notation of tests/sketch.tests. lookalikes.tests runs these examples.
//
// A *landing* says where a target is in its definition.
//
//     ours     g=sum keep:t                 h=row( s=cell t=cell )
//     theirs   v=sum keep:y  w=sum keep:z   x=row( y=cell z=cell )
//
// The cells all look alike, so both sums would be candidates for g. A node's landing leads to the
// node before it and to that one's landing, back to the root. So those of t and z pass a cell on
// the way to a row, that of y doesn't, and only w is left.
//
// Any node of theirs could be an equal's root, so we can't tell where its landings should stop. If
// x had one, the way back from z would go on past the row, where ours ends. So a node of theirs
// only gets a landing if one of ours has the same *setting*, which is its look along with those of
// its parent and the node before it. That leaves out x, and usually most of the destination.
//
// An *identifier* says which node is named by a reference that leaves the needed ones.
//
//     ours     g=rule keep:p
//     theirs   v=rule keep:p  w=rule keep:q  p=pin  q=pin
//
// The pins look alike too, but only v has an edge to the vertex for the identifier p.

part of reuse

// What can be seen of a node without following any edge.
data Look<Kind: Key + Copy + Owned, Content: Key + Copy + Owned> {
  content: Content,
  child_count: Int,
  kinds: List<Kind>,
}

fn look_of<Id: Key + Copy + Owned, Kind: Key + Copy + Owned, Value: Copy + Owned, Content: Key + Copy + Owned>(
  tree: Tree<Id, Kind, Value>,
  node: Node<Id, Kind, Value>,
  content: pure fn(Value) -> Content,
) -> Look<Kind, Content> {
  Look {
    content: content(node.value),
    child_count: tree.children(node.id).size,
    kinds: node.references.map(reference => reference.kind),
  }
}

// The number of each node's look. It has none if no node of a definition looks like it, or if it's
// ours and isn't in a definition. Then it can't be part of a match.
data Looks { ours: List<Size?>, theirs: List<Size?> }

fn Looks.of(self, spot: Spot) -> Size? {
  proved require 0 <= spot.at < if spot.side is :ours { @ours.size } else { @theirs.size }

  if spot.side is :ours { @ours[spot.at] } else { @theirs[spot.at] }
}

// The looks of a node, the one before it and its parent.
data Setting { node: Size, previous: Size, parent: Size }

data Markers<Id: Key + Copy + Owned> {
  // The nodes that have landings.
  landings: Set<Spot>,
  // The identifiers that the definitions' equals may have to name.
  identifiers: Set<Id>,
}

// Where a reference in a definition leads. `needed` has a position among our nodes, and `selection`
// means that it has to point at a copy. The identifiers are those that an equal would name.
type Lead<Id> = nowhere | needed(Int) | selection | outside(Id) | cleared(Id)

spec fn Matcher.has(self, spot: Spot) -> Bool {
  0 <= spot.at < if spot.side is :ours { @needed.size } else { @present.size }
}

spec fn Matcher.has_looks(self, looks: Looks) -> Bool {
  looks.ours.size == @needed.size and looks.theirs.size == @present.size
}

spec fn Matcher.is_laid_out_by(self, layout: Layout) -> Bool {
  layout.ours == @needed.size and layout.theirs == @present.size
}

fn Matcher.layout(self, markers: Markers<Id>) -> Layout {
  Layout {
    theirs: @present.size,
    ours: @needed.size,
    landings: markers.landings.size,
    identifiers: markers.identifiers.size,
  }
}

fn Matcher.graph<Id, Kind, Value, Content: Key + Copy + Owned>(
  self,
  policy: pure fn(Kind) -> Policy,
  content: pure fn(Value) -> Content,
) -> Graph {
  claim @is_laid_out_by(result.layout)
  claim never panics
  claim terminates

  looks = @looks(content)
  markers = @markers(looks, policy)
  var graph = Graph.new(@layout(markers))
  for from in 0..graph.layout.size() {
    match graph.layout.vertex(from) {
      :node(spot) => {
        look = looks.of(spot) else continue
        graph.describe(from, :node(look), spot.side, @slots(spot, markers, policy))
      }
      :landing(at) => {
        previous = markers.landings.key_at(at).previous()
        look = looks.of(previous) else continue
        slots: [Slot; 2] = [:edge(:node(previous)), markers.landing_slot(previous)]
        graph.describe(from, :landing(look), previous.side, slots)
      }
      // Each of these only matches itself.
      :identifier(_) | :missing | :selection => {}
    }
  }

  graph
}

fn Matcher.tree_on(self, side: Side) -> read Tree<Id, Kind, Value> {
  if side is :ours { @source } else { @destination }
}

fn Matcher.node_at(self, spot: Spot) -> read Node<Id, Kind, Value> {
  proved require @has(spot)

  if spot.side is :ours { return @source.by_id[@needed.key_at(spot.at)] }
  @destination.by_id[@present.key_at(spot.at)]
}

fn Matcher.spot_of(self, id: Id, side: Side) -> Spot? {
  at = try if side is :ours { @needed.position(id) } else { @present.position(id) }
  Spot { side, at }
}

fn Matcher.looks<Id, Kind, Value, Content: Key + Copy + Owned>(
  self,
  content: pure fn(Value) -> Content,
) -> Looks {
  claim @has_looks(result)
  claim never panics

  var ours: List<Size?> = List.filled(@needed.size, none), seen = Set<Look<Kind, Content>>()
  for definition in @definitions {
    for at in definition.start..definition.start + definition.size {
      ours[at] = number(edit seen, look_of(@source, @node_at(Spot.ours(at)), content))
    }
  }

  theirs: List<Size?> = List.filled_by(@present.size, at => {
    seen.position(look_of(@destination, @node_at(Spot.theirs(at)), content))
  })

  Looks { ours, theirs }
}

fn Matcher.lead(
  self,
  definition: Span,
  reference: Reference<Id, Kind>,
  policy: pure fn(Kind) -> Policy,
) -> Lead<Id> {
  target = reference.target else return :nowhere
  if @needed.position(target) is some(at) {
    // A selected part still counts in its own definition.
    return if @span_of[at] != definition and @selected.has(target) {
      :selection
    } else {
      :needed(at)
    }
  }

  if @counterparts.get(target) is some(counterpart) {
    return if counterpart is some(id) { :outside(id) } else { :nowhere }
  }

  if policy(reference.kind) is :clear { :cleared(target) } else { :outside(target) }
}

spec fn Matcher.can_land_on(self, landings: Set<Spot>) -> Bool {
  every spot in landings { @has(spot) and spot.at > 0 }
}

fn Matcher.markers(self, looks: Looks, policy: pure fn(Kind) -> Policy) -> Markers<Id> {
  proved require @has_looks(looks)
  claim @can_land_on(result.landings)
  claim never panics

  var entered = Set<Span>(), identifiers = Set<Id>()
  for definition in @definitions {
    for at in definition.start..definition.start + definition.size {
      for reference in @node_at(Spot.ours(at)).references {
        match @lead(definition, reference, policy) {
          :needed(target) => if target > @span_of[target].start { entered.add(@span_of[target]) }
          :outside(id) | :cleared(id) => { identifiers.add(id) }
          :nowhere | :selection => {}
        }
      }
    }
  }

  Markers { landings: @landings(entered, looks), identifiers }
}

// Returns the nodes that have landings, given the definitions that are referred to below their
// roots. Ours are all of those definitions' parts.
fn Matcher.landings(self, entered: Set<Span>, looks: Looks) -> Set<Spot> {
  proved require @has_looks(looks)
  claim @can_land_on(result)
  claim never panics

  var landings = Set<Spot>(), settings = Set<Setting>()
  if entered.is_empty() { return landings }
  for definition in @definitions {
    if not entered.has(definition) { continue }
    for at in definition.start + 1..definition.start + definition.size {
      landings.add(Spot.ours(at))
      if @setting(Spot.ours(at), looks) is some(setting) { settings.add(setting) }
    }
  }

  for at in 1..@present.size {
    if @setting(Spot.theirs(at), looks) is some(setting) and settings.has(setting) {
      landings.add(Spot.theirs(at))
    }
  }

  landings
}

// Returns none for a node that couldn't be below the root of a match.
fn Matcher.setting(self, spot: Spot, looks: Looks) -> Setting? {
  proved require @has_looks(looks), @has(spot), spot.at > 0
  claim never panics

  node = try looks.of(spot)
  previous = try looks.of(spot.previous())
  parent = try @spot_of(try @node_at(spot).parent, spot.side)
  Setting { node, previous, parent: try looks.of(parent) }
}

// Returns a node's children, and then each reference's target, landing and identifier.
fn Matcher.slots(
  self,
  spot: Spot,
  markers: Markers<Id>,
  policy: pure fn(Kind) -> Policy,
) -> List<Slot> {
  proved require @has(spot)
  claim every slot in result { slot.fits(@layout(markers)) }
  claim never panics

  node = @node_at(spot)
  var slots = List<Slot>()
  for child in @tree_on(spot.side).children(node.id) {
    slots.push(Slot.edge_to(@spot_of(child, spot.side).map(each => Vertex.node(each))))
  }

  for reference in node.references {
    slots.extend(match spot.side {
      :ours => @our_slots(@span_of[spot.at], reference, markers, policy)
      :theirs => @their_slots(reference, markers, policy)
    })
  }

  slots
}

// Each optional edge here and in `their_slots` is one that a blank on the other side may stand in
// for. There are three such pairs:
// - A reference of ours that would be cleared, and one of theirs that has been.
// - An identifier that they name, and a needed target of ours, whose equal may have any.
// - A landing on a node of theirs, and a root of ours, whose equal may be inside something else.
fn Matcher.our_slots(
  self,
  definition: Span,
  reference: Reference<Id, Kind>,
  markers: Markers<Id>,
  policy: pure fn(Kind) -> Policy,
) -> [Slot; 3] {
  claim every slot in result { slot.fits(@layout(markers)) }
  claim never panics

  match @lead(definition, reference, policy) {
    :nowhere => [:empty, :empty, :empty]
    :selection => [:edge(:selection), :empty, :empty]
    :needed(at) => [:edge(:node(Spot.ours(at))), markers.landing_slot(Spot.ours(at)), :blank]
    :outside(id) => {
      Named { target, landing, identifier } = @named(id, markers)
      [:edge(target), landing, Slot.edge_to(identifier)]
    }
    :cleared(id) => {
      Named { target, landing, identifier } = @named(id, markers)
      [:optional(target), landing, Slot.optional_to(identifier)]
    }
  }
}

fn Matcher.their_slots(
  self,
  reference: Reference<Id, Kind>,
  markers: Markers<Id>,
  policy: pure fn(Kind) -> Policy,
) -> [Slot; 3] {
  claim every slot in result { slot.fits(@layout(markers)) }
  claim never panics

  if reference.target is some(id) {
    Named { target, landing, identifier } = @named(id, markers)
    return [:edge(target), landing, Slot.optional_to(identifier)]
  }

  if policy(reference.kind) is :clear { [:blank, :blank, :blank] } else { [:empty, :empty, :empty] }
}

// What a reference would lead to if it named some identifier at the destination.
data Named { target: Vertex, landing: Slot, identifier: Vertex? }

fn Matcher.named(self, id: Id, markers: Markers<Id>) -> Named {
  identifier = markers.identifiers.position(id).map(at => Vertex.identifier(at))
  spot = @spot_of(id, :theirs)
    else return Named { target: identifier else :missing, landing: :empty, identifier }

  Named { target: :node(spot), landing: markers.landing_slot(spot), identifier }
}

fn Markers.landing_slot(self, spot: Spot) -> Slot {
  match (spot.side, @landings.position(spot)) {
    (:ours, some(at)) => :edge(:landing(at))
    (:ours, none) => :blank
    (:theirs, some(at)) => :optional(:landing(at))
    (:theirs, none) => :empty
  }
}

// Gives each different item the next number.
fn number<Item: Key + Copy + Owned>(edit seen: Set<Item>, item: Item) -> Size {
  if seen.position(item) is some(position) { return position }
  seen.add(item)
  seen.size - 1
}
