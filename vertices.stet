// The vertices of the graph in which both trees are compared, and the numbers that they go by.
// lookalikes.stet says why each kind is needed.

// The needed nodes of the source are ours, and the destination's nodes are theirs.
internal type Side = ours | theirs

// A node, by its position in its side's document order.
internal data Spot { side: Side, at: Int }

internal fn Spot.ours(at: Int) -> Spot { Spot { side: :ours, at } }

internal fn Spot.theirs(at: Int) -> Spot { Spot { side: :theirs, at } }

internal fn Spot.previous(self) -> Spot { Spot { ..self, at: @at - 1 } }

// Landings and identifiers are given by their positions in `Markers`. `missing` stands for any
// other target that the destination lacks, and `selection` for the selection's copy.
internal type Vertex = node(Spot) | landing(Int) | identifier(Int) | missing | selection

// How many vertices there are of each kind. They're numbered in this order, and then come `missing`
// and `selection`.
internal data Layout { theirs: Size, ours: Size, landings: Size, identifiers: Size }

internal fn Layout.size(self) -> Int { @first_single() + 2 }

internal spec fn Layout.has(self, vertex: Vertex) -> Bool {
  match vertex {
    :node(spot) => 0 <= spot.at < if spot.side is :ours { @ours } else { @theirs }
    :landing(at) => 0 <= at < @landings
    :identifier(at) => 0 <= at < @identifiers
    :missing | :selection => true
  }
}

internal fn Layout.number(self, vertex: Vertex) -> Int {
  proved require @has(vertex)
  claim 0 <= result < @size() and @vertex(result) == vertex
  claim never panics

  match vertex {
    :node(spot) => if spot.side is :ours { @theirs + spot.at } else { spot.at }
    :landing(at) => @first_landing() + at
    :identifier(at) => @first_identifier() + at
    :missing => @first_single()
    :selection => @first_single() + 1
  }
}

internal fn Layout.vertex(self, number: Int) -> Vertex {
  proved require 0 <= number < @size()
  claim @has(result)
  claim never panics

  if number < @theirs { return :node(Spot.theirs(number)) }
  if number < @first_landing() { return :node(Spot.ours(number - @theirs)) }
  if number < @first_identifier() { return :landing(number - @first_landing()) }
  if number < @first_single() { return :identifier(number - @first_identifier()) }
  if number == @first_single() { :missing } else { :selection }
}

fn Layout.first_landing(self) -> Int { @theirs + @ours }

fn Layout.first_identifier(self) -> Int { @first_landing() + @landings }

fn Layout.first_single(self) -> Int { @first_identifier() + @identifiers }
