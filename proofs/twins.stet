// Why a definition matches whatever its twin does.

part of reuse

spec fn Matcher.node_can_stand_for<Id, Kind, Value, Content: Key + Copy + Owned>(
  self,
  twin: Span,
  definition: Span,
  offset: Int,
  policy: pure fn(Kind) -> Policy,
  content: pure fn(Value) -> Content,
) -> Bool {
  opaque
  every at in 0..@present.size {
    (known, wanted) = (Pairing { definition: twin, at }, Pairing { definition, at })
    (if @have_as_many_children(known, offset) { @have_as_many_children(wanted, offset) })
      and every verdicts: Verdicts<Pairing> {
        conditions = conditions_of(known, verdicts)
        if @nodes_match(known, offset, conditions, policy, content) {
          @nodes_match(wanted, offset, conditions, policy, content)
        }
      }
  }
}

proof fn Matcher.same_form_can_stand_for<Id, Kind, Value, Content: Key + Copy + Owned>(
  self,
  twin: Span,
  definition: Span,
  offset: Int,
  theirs: Set<Reference<Id, Kind>>,
  policy: pure fn(Kind) -> Policy,
  content: pure fn(Value) -> Content,
) {
  require definition.is_in(@span_of), twin.is_in(@span_of), @destination.has_only(theirs)
  require 0 <= offset < definition.size, definition.size == twin.size

  spec ours = @source.by_id[@needed.key_at(definition.start + offset)]
  spec other = @source.by_id[@needed.key_at(twin.start + offset)]

  require content(ours.value) == content(other.value),
    @source.children(ours.id).size == @source.children(other.id).size,
    ours.references.size == other.references.size
  require every index, reference in ours.references {
    reference.kind == other.references[index].kind
      and @aim(definition, reference, theirs, policy)
        == @aim(twin, other.references[index], theirs, policy)
      and @twin_reached(reference) == @twin_reached(other.references[index])
  }

  claim @node_can_stand_for(twin, definition, offset, policy, content)

  prove every at in 0..@present.size {
    every verdicts: Verdicts<Pairing> {
      grounds = conditions_of(Pairing { definition: twin, at }, verdicts)
      if @nodes_match(Pairing { definition: twin, at }, offset, grounds, policy, content) {
        @nodes_match(Pairing { definition, at }, offset, grounds, policy, content)
      }
    }
  } by {
    conditions = conditions_of(Pairing { definition: twin, at }, verdicts)
    equal = @destination.by_id[@present.key_at(at + offset)]
    prove every index, reference in ours.references {
      @references_match(
        Pairing { definition, at },
        reference,
        equal.references[index],
        conditions,
        policy,
      )
    } by {
      prove theirs.has(equal.references[index])
      if reference.target is some(target) and @needed.has(target) { @span_holds(target) }
    }
  }
}

spec fn Matcher.can_stand_for<Id, Kind, Value, Content: Key + Copy + Owned>(
  self,
  twin: Span,
  definition: Span,
  policy: pure fn(Kind) -> Policy,
  content: pure fn(Value) -> Content,
) -> Bool {
  twin.size == definition.size and every offset in 0..definition.size {
    @node_can_stand_for(twin, definition, offset, policy, content)
  }
}

spec fn Matcher.has_true_twin<Id, Kind, Value, Content: Key + Copy + Owned>(
  self,
  definition: Span,
  policy: pure fn(Kind) -> Policy,
  content: pure fn(Value) -> Content,
) -> Bool {
  @twin(definition) == definition or @can_stand_for(@twin(definition), definition, policy, content)
}

internal spec fn Matcher.has_true_twins<Id, Kind, Value, Content: Key + Copy + Owned>(
  self,
  policy: pure fn(Kind) -> Policy,
  content: pure fn(Value) -> Content,
) -> Bool {
  opaque
  every at, span in @span_of {
    if span.start == at { @has_true_twin(span, policy, content) }
  }
}

spec fn Matcher.with_twin(self, pairing: Pairing) -> Pairing {
  Pairing { ..pairing, definition: @twin(pairing.definition) }
}

proof fn Matcher.matches_as_twin_does<Id, Kind, Value, Content: Key + Copy + Owned>(
  self,
  pairing: Pairing,
  verdicts: Verdicts<Pairing>,
  policy: pure fn(Kind) -> Policy,
  content: pure fn(Value) -> Content,
) {
  spec conditions = conditions_of(@with_twin(pairing), verdicts)

  require @has_true_twins(policy, content), @can_compare(pairing)
  require @matches(@with_twin(pairing), conditions, policy, content)

  claim @matches(pairing, conditions, policy, content)

  (known, size) = (@with_twin(pairing), pairing.definition.size)
  if known == pairing { return }
  prove @span_of[pairing.definition.start] == pairing.definition
  prove @has_true_twin(pairing.definition, policy, content)
  prove every offset in 0..size {
    @have_as_many_children(pairing, offset)
      and @nodes_match(pairing, offset, conditions, policy, content)
  } by {
    @our_side(known).shape_at(@their_side(known), size, offset)
    unfold @node_can_stand_for(known.definition, pairing.definition, offset, policy, content)
  }

  @shape_follows_children(pairing, size)
}

proof fn Matcher.shape_follows_children(self, pairing: Pairing, size: Int) {
  require @can_compare(pairing), 0 <= size <= pairing.definition.size
  require every offset in 0..size { @have_as_many_children(pairing, offset) }
  decreases size
  claim @has_one_shape(pairing, size)

  if size > 0 {
    @shape_follows_children(pairing, size - 1)
    @next_nodes_correspond(pairing, size - 1)
  }
}
