// What comparing a definition with one branch of the destination shows.

part of reuse

// Whether two nodes are at the same offset in a pairing's branches.
spec fn Matcher.pairs(self, pairing: Pairing, ours: Id, theirs: Id) -> Bool {
  @needed.has(ours)
    and @present.has(theirs)
    and pairing.definition.has(rank(@needed, ours))
    and rank(@present, theirs) - pairing.at == rank(@needed, ours) - pairing.definition.start
}

// Whether a condition is about the twin of a node's definition, and pairs the node with this one.
spec fn Matcher.stands_for(self, condition: Pairing, ours: Id, theirs: Id) -> Bool {
  @span_of.get(rank(@needed, ours)) is some(definition)
    and condition.definition == @twin(definition)
    and @pairs(Pairing { ..condition, definition }, ours, theirs)
}

spec fn Matcher.references_match(
  self,
  pairing: Pairing,
  ours: Reference<Id, Kind>,
  theirs: Reference<Id, Kind>,
  conditions: [Pairing],
  policy: pure fn(Kind) -> Policy,
) -> Bool {
  ours.kind == theirs.kind
    and if ours.target is some(target) and @needed.has(target) {
      theirs.target is some(other)
        and if @span_of.get(rank(@needed, target)) == pairing.definition {
          @pairs(pairing, target, other)
        } else {
          not @selected.has(target)
            and any condition in conditions { @stands_for(condition, target, other) }
        }
    } else if ours.target is some(part) and @counterparts.get(part) is some(counterpart) {
      theirs.target == counterpart
    } else {
      theirs.target == ours.target or (theirs.target is none and policy(ours.kind) is :clear)
    }
}

spec fn Matcher.nodes_match<Id, Kind, Value, Content: Key + Copy + Owned>(
  self,
  pairing: Pairing,
  offset: Int,
  conditions: [Pairing],
  policy: pure fn(Kind) -> Policy,
  content: pure fn(Value) -> Content,
) -> Bool {
  opaque
  @our_side(pairing).id_at(offset) is some(our_id)
    and @their_side(pairing).id_at(offset) is some(their_id)
    and @source.by_id.get(our_id) is some(ours)
    and @destination.by_id.get(their_id) is some(theirs)
    and content(ours.value) == content(theirs.value)
    and ours.references.size == theirs.references.size
    and every index, reference in ours.references {
      @references_match(pairing, reference, theirs.references[index], conditions, policy)
    }
}

// Whether a pairing's branches are equal, supposing that those of the conditions are.
spec fn Matcher.matches<Id, Kind, Value, Content: Key + Copy + Owned>(
  self,
  pairing: Pairing,
  conditions: [Pairing],
  policy: pure fn(Kind) -> Policy,
  content: pure fn(Value) -> Content,
) -> Bool {
  opaque
  @has_one_shape(pairing, pairing.definition.size) and every offset in 0..pairing.definition.size {
    @nodes_match(pairing, offset, conditions, policy, content)
  }
}

spec fn Matcher.adds_to(self, before: [Pairing], conditions: [Pairing]) -> Bool {
  (every condition in before { conditions.has(condition) })
    and every condition in conditions { before.has(condition) or @can_compare(condition) }
}

proof fn Matcher.nodes_still_match<Id, Kind, Value, Content: Key + Copy + Owned>(
  self,
  pairing: Pairing,
  offset: Int,
  before: [Pairing],
  conditions: [Pairing],
  policy: pure fn(Kind) -> Policy,
  content: pure fn(Value) -> Content,
) {
  require @nodes_match(pairing, offset, before, policy, content), @adds_to(before, conditions)
  claim @nodes_match(pairing, offset, conditions, policy, content)
}

spec fn Matcher.is_outside(self, pairing: Pairing, changing: Set<Id>) -> Bool {
  @their_side(pairing).id_at(0) is some(root) and not changing.has(root)
}

// Whether each pairing that has been looked into, and not refuted, matched.
spec fn Matcher.can_trust<Id, Kind, Value, Content: Key + Copy + Owned>(
  self,
  verdicts: Verdicts<Pairing>,
  changing: Set<Id>,
  policy: pure fn(Kind) -> Policy,
  content: pure fn(Value) -> Content,
) -> Bool {
  opaque
  @has_true_twins(policy, content)
    and (every pairing in verdicts.asked { @can_compare(pairing) })
    and every at in 0..verdicts.done {
      if verdicts.holds(verdicts.asked.key_at(at)) {
        @matches(verdicts.asked.key_at(at), verdicts.conditions[at], policy, content)
          and @is_outside(verdicts.asked.key_at(at), changing)
      }
    }
}

spec fn is_accepted(pairing: Pairing, verdicts: Verdicts<Pairing>) -> Bool {
  verdicts.done == verdicts.asked.size and verdicts.asked.has(pairing) and verdicts.holds(pairing)
}

// Whether a pairing was accepted, or its twin's was.
spec fn Matcher.is_upheld(self, pairing: Pairing, verdicts: Verdicts<Pairing>) -> Bool {
  is_accepted(pairing, verdicts)
    or (@can_compare(pairing) and is_accepted(@with_twin(pairing), verdicts))
}

proof fn Matcher.pairings_are_few<Id, Kind, Value, Content: Key + Copy + Owned>(
  self,
  verdicts: Verdicts<Pairing>,
  changing: Set<Id>,
  policy: pure fn(Kind) -> Policy,
  content: pure fn(Value) -> Content,
) {
  require @can_trust(verdicts, changing, policy, content)
  claim verdicts.asked.size <= @needed.size * @present.size

  asked = verdicts.asked.keys()
  prove every each in asked {
    @span_of.get(each.definition.start) == each.definition and 0 <= each.at < @present.size
  }

  cells_are_few(asked.map(each => (each.definition.start, each.at)), @needed.size, @present.size)
}

proof fn cells_are_few(cells: [(Int, Int)], rows: Int, columns: Int) {
  require rows >= 0, columns >= 0, cells.all_distinct(cell => cell)
  require every cell in cells { 0 <= cell.0 < rows and 0 <= cell.1 < columns }
  claim cells.size <= rows * columns

  pigeonhole_in_range(cells, cell => cell.0 * columns + cell.1, 0, rows * columns)
}
