// Why a span is a whole branch.

part of reuse

spec fn Span.has(self, position: Int) -> Bool { @start <= position < @start + @size }

spec fn Span.is_in(self, span_of: [Span]) -> Bool {
  0 <= @start < @start + @size <= span_of.size
    and every at in @start..@start + @size { span_of[at] == self }
}

spec fn members_of<Id: Key + Copy + Owned>(span: Span, span_of: [Span], needed: Set<Id>) -> [Id] {
  opaque

  claim result.size <= needed.size
  claim every id: Id {
    result.has(id) == (needed.has(id) and span_of.get(rank(needed, id)) == span)
  }

  needed.keys().filter(id => span_of.get(rank(needed, id)) == span)
}

spec fn are_in_order(spans: [Span]) -> Bool {
  every at in 1..spans.size { spans[at - 1].start + spans[at - 1].size <= spans[at].start }
}

// A span starts at each outermost node, and nowhere else.
spec fn are_spans_of<Id: Key + Copy + Owned, Kind: Key + Copy + Owned, Value: Copy + Owned>(
  span_of: [Span],
  source: Tree<Id, Kind, Value>,
  needed: Set<Id>,
) -> Bool {
  opaque
  span_of.size <= needed.size and every at, span in span_of {
    span.has(at)
      and span.is_in(span_of)
      and (span.start == at) == (rank(needed, source.parent_of(needed.key_at(at))) < 0)
  }
}

proof fn Matcher.span_holds(self, id: Id) {
  require @needed.has(id)

  spec span = @span_of[rank(@needed, id)]
  spec above = rank(@needed, @source.parent_of(id))
  claim span.has(rank(@needed, id)) and span.is_in(@span_of)
  claim if span.start == rank(@needed, id) {
    above < 0
  } else {
    span.start <= above < rank(@needed, id)
  }

  start = @span_of[rank(@needed, id)].start
  if start < rank(@needed, id) { @source.precedes(@needed, @needed.key_at(start), id) }
}

spec fn Matcher.can_compare(self, pairing: Pairing) -> Bool {
  pairing.definition.is_in(@span_of) and 0 <= pairing.at < @present.size
}

spec fn Matcher.our_side(self, pairing: Pairing) -> Stretch<Id, Kind, Value> {
  Stretch { tree: @source, order: @needed, start: pairing.definition.start }
}

spec fn Matcher.their_side(self, pairing: Pairing) -> Stretch<Id, Kind, Value> {
  Stretch { tree: @destination, order: @present, start: pairing.at }
}

spec fn Matcher.has_one_shape(self, pairing: Pairing, size: Int) -> Bool {
  @our_side(pairing).is_shaped_as(@their_side(pairing), size)
}

spec fn Matcher.have_as_many_children(self, pairing: Pairing, offset: Int) -> Bool {
  @source.children(@our_side(pairing).id_at(offset)).size
    == @destination.children(@their_side(pairing).id_at(offset)).size
}

// While the numbers of children agree, the destination's branch can't end before the definition.
proof fn Matcher.next_nodes_correspond(self, pairing: Pairing, offset: Int) {
  require @can_compare(pairing),
    0 <= offset < pairing.definition.size,
    @has_one_shape(pairing, offset)
  claim pairing.at + offset < @present.size
    and if @have_as_many_children(pairing, offset) { @has_one_shape(pairing, offset + 1) }

  if offset > 0 {
    @span_holds(@needed.key_at(pairing.definition.start + offset))
    @our_side(pairing).shape_goes_on(@their_side(pairing), offset)
  }
}
