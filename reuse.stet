// Finds the definitions that needn't be copied, because the destination has their equals.
//
// Both trees are numbered in document order. A branch is then a run of positions, and in two
// branches of the same shape, the nodes that correspond are at the same offset from their roots.

part lookalikes, twins, proofs/equals, proofs/matches, proofs/spans, proofs/twins

import ./candidates { Candidate, Candidates }
import ./equality { Reuse }
import ./graph { Graph, Slot }
import ./partition { Edge, is_graph }
import ./references { Policy }
import ./tree { Node, Reference, Stretch, Tree, rank }
import ./verdicts { Verdicts }
import ./vertices { Layout, Side, Spot, Vertex }

// The positions of an outermost branch among the needed nodes. Unless its root was selected, it's a
// definition.
data Span { start: Int, size: Int }

// Asks whether a definition equals the branch at a position in the destination.
data Pairing { definition: Span, at: Int }

internal type Matcher<Id: Key + Copy + Owned, Kind: Key + Copy + Owned, Value: Copy + Owned> {
  internal readonly source: read Tree<Id, Kind, Value>,
  internal readonly destination: read Tree<Id, Kind, Value>,
  internal readonly selected: read Set<Id>,
  // The source's nodes that the copy needs, and the span that each is in.
  internal readonly needed: read Set<Id>,
  span_of: List<Span>,
  definitions: List<Span>,
  // Where a reference into an adopted definition has to lead.
  internal readonly counterparts: read Map<Id, Id?>,
  // All of the destination's nodes.
  present: Set<Id>,
  // A comparison only needs these if some definition refers to another, so otherwise it's none.
  twins: Twins? = none,
}
  claim @source.are_branches(@needed) and @source.is_document_order(@needed)
  claim @destination.is_document_order(@present)
    and every id: Id { @present.has(id) == @destination.has(id) }
  claim @span_of.size == @needed.size and are_spans_of(@span_of, @source, @needed)
  claim are_in_order(@definitions)
    and every definition in @definitions { definition.is_in(@span_of) }
  claim if @twins is some(twins) { twins.are_in(@span_of) }

internal fn Matcher.new(
  source: Tree<Id, Kind, Value>,
  selected: Set<Id>,
  needed: Set<Id>,
  counterparts: Map<Id, Id?>,
  destination: Tree<Id, Kind, Value>,
) -> Matcher<Id, Kind, Value> {
  proved require source.are_branches(needed), source.is_document_order(needed)
  claim identical(result.source, source) and identical(result.destination, destination)
  claim identical(result.selected, selected) and identical(result.needed, needed)
  claim identical(result.counterparts, counterparts)
  claim never panics

  proof if needed.size > 0 { source.parent_is_first(needed, needed.key_at(0)) }
  var span_of = List<Span>(), definitions = List<Span>()
  for last in 0..needed.size {
    invariant span_of.size <= last and are_spans_of(span_of, source, needed)
    invariant are_in_order(definitions)
      and every definition in definitions { definition.is_in(span_of) }
    invariant if last == needed.size {
      span_of.size == last
    } else {
      every at in span_of.size..=last {
        source.is_root_of(needed.key_at(at), needed) == (at == span_of.size)
      }
    }

    end = last + 1
    if end < needed.size and not source.is_root_of(needed.key_at(end), needed) { continue }
    span = Span { start: span_of.size, size: end - span_of.size }
    span_of.grow_to(end, span)
    if not selected.has(needed.key_at(span.start)) { definitions.push(span) }
  }

  Matcher {
    source,
    destination,
    selected,
    needed,
    span_of,
    definitions,
    counterparts,
    present: destination.order(),
  }
}

// Maps the nodes of each definition that can be reused to their equals in the destination.
//
// A node that's about to gain descendants wouldn't stay equal, so it's never reused. Those are the
// selection's new ancestors, and if any definition has to be copied, that one's too.
internal fn Matcher.find_reusable<Id, Kind, Value, Content: Key + Copy + Owned>(
  self,
  branch_parents: [Id?],
  definitions_in: Id?,
  policy: pure fn(Kind) -> Policy,
  content: pure fn(Value) -> Content,
) -> Map<Id, Id> {
  proved require @destination.has_each(branch_parents), @destination.has_each([definitions_in])
  proved require @has_true_twins(policy, content)
  claim every id, equal in result {
    @needed.has(id) and not @selected.has(id) and @present.has(equal)
  }

  claim has_all_children(result, @source, @selected)
  claim result.is_empty() or any changing: Set<Id> {
    @are_verified(result, changing, policy, content)
      and @covers_growth(changing, result, branch_parents, definitions_in)
  }

  claim never panics
  claim terminates

  if @definitions.is_empty() { return Map() }
  var graph = @graph(policy, content)
  order = @preference(definitions_in, graph)
  above_selection = @destination.with_ancestors(branch_parents)
  _ = graph.rule_out(@positions_of(above_selection))
  var candidates = Candidates.new(graph, order)
  equals = @find_equals(candidates, above_selection, policy, content)
  if definitions_in is none or @needed.all(id => @selected.has(id) or equals.has(id)) {
    return equals
  }

  changing = @destination.with_ancestors(branch_parents + [definitions_in])
  if graph.rule_out(@positions_of(changing)) { candidates = Candidates.new(graph, order) }
  @find_equals(candidates, changing, policy, content)
}

// Returns the destination's nodes that could be part of a match, in the order that they're tried.
// Those where definitions go come first, since any other may be a part of something that's later
// edited or deleted.
fn Matcher.preference(self, definitions_in: Id?, graph: Graph) -> List<Int> {
  proved require @is_laid_out_by(graph.layout)
  claim every at in result { 0 <= at < @present.size }
  claim never panics

  var children = List<Int>(), others = List<Int>()
  for at in 0..@present.size {
    if not graph.can_match(at) { continue }
    if @node_at(Spot.theirs(at)).parent == definitions_in {
      children.push(at)
    } else {
      others.push(at)
    }
  }

  children + others
}

fn Matcher.positions_of(self, theirs: Set<Id>) -> List<Int> {
  claim every at in result { 0 <= at < @present.size }

  theirs.filter_map(id => @present.position(id))
}

// One pass through the definitions, and what it has learned so far.
data Search<Id: Key + Copy + Owned> {
  candidates: read Candidates,
  // The nodes that are about to gain descendants.
  changing: read Set<Id>,
  verdicts: Verdicts<Pairing>,
  // This is none until a candidate is refused.
  progress: Progress? = none,
}

spec fn Matcher.can_go_on<Id, Kind, Value, Content: Key + Copy + Owned>(
  self,
  search: Search<Id>,
  policy: pure fn(Kind) -> Policy,
  content: pure fn(Value) -> Content,
) -> Bool {
  @is_laid_out_by(search.candidates.layout)
    and @can_trust(search.verdicts, search.changing, policy, content)
    and if search.progress is some(progress) { progress.fits(@span_of) }
}

fn Matcher.find_equals<Id, Kind, Value, Content: Key + Copy + Owned>(
  self,
  candidates: Candidates,
  changing: Set<Id>,
  policy: pure fn(Kind) -> Policy,
  content: pure fn(Value) -> Content,
) -> Map<Id, Id> {
  proved require @is_laid_out_by(candidates.layout), @has_true_twins(policy, content)
  claim every id, equal in result {
    @needed.has(id) and not @selected.has(id) and @present.has(equal)
  }

  claim @are_verified(result, changing, policy, content)
    and has_all_children(result, @source, @selected)
  claim never panics
  claim terminates

  var search = Search { candidates, changing, verdicts: Verdicts<Pairing>.new() }
  var equals = Map<Id, Id>()
  for definition in @definitions {
    invariant @can_go_on(search, policy, content) and identical(search.changing, changing)
    invariant @are_verified(equals, changing, policy, content)

    at = @first_equal(definition, edit search, policy, content) else continue
    pairing = Pairing { definition, at }
    spec before = equals
    proof @accepted_pairing_matches(pairing, search.verdicts, changing, policy, content)
    @record(pairing, edit equals)
    proof @record_is_verified(pairing, search.verdicts, before, equals, changing, policy, content)
  }

  proof @children_are_reused(equals, changing, policy, content)
  equals
}

fn Matcher.record(self, pairing: Pairing, edit equals: Map<Id, Id>) {
  proved require @can_compare(pairing), pairing.at + pairing.definition.size <= @present.size
  claim @has_recorded(pairing, pairing.definition.size, old equals, equals)
  claim never panics

  for offset in 0..pairing.definition.size {
    invariant @has_recorded(pairing, offset, old equals, equals)

    id = @needed.key_at(pairing.definition.start + offset)
    if not @selected.has(id) { equals[id] = @present.key_at(pairing.at + offset) }
  }
}

// The node with the same identifier is tried first, so that within one document a copy shares the
// very definition that its original uses, and not one that looks like it.
fn Matcher.first_equal<Id, Kind, Value, Content: Key + Copy + Owned>(
  self,
  definition: Span,
  edit search: Search<Id>,
  policy: pure fn(Kind) -> Policy,
  content: pure fn(Value) -> Content,
) -> Int? {
  proved require definition.is_in(@span_of), @can_go_on(search, policy, content)
  claim @can_go_on(search, policy, content) and identical(search.changing, old search.changing)
  claim if result is some(at) { is_accepted(Pairing { definition, at }, search.verdicts) }
  claim never panics
  claim terminates

  if @present.position(@needed.key_at(definition.start)) is some(at)
      and search.candidates.could_match(definition.start, at)
      and @is_equal(Pairing { definition, at }, edit search, policy, content) {
    return at
  }

  first = try search.candidates.next(definition.start, 0)
  if @is_equal(Pairing { definition, at: first.at }, edit search, policy, content) {
    return first.at
  }

  // Twins share their progress, so that many of them don't each try the same near misses.
  var progress = search.progress.take() else @start_progress(policy, content)
  edit turn = progress.turn_for[progress.twins.of(definition).start]
  turn = max(turn, first.turn + 1)
  found = @next_equal(definition, edit turn, edit search, policy, content)
  search.progress = progress
  found
}

// Tries the candidates from a turn on, and moves that turn past those that it refuses.
fn Matcher.next_equal<Id, Kind, Value, Content: Key + Copy + Owned>(
  self,
  definition: Span,
  edit start: Int,
  edit search: Search<Id>,
  policy: pure fn(Kind) -> Policy,
  content: pure fn(Value) -> Content,
) -> Int? {
  proved require definition.is_in(@span_of), @can_go_on(search, policy, content)
  claim @can_go_on(search, policy, content) and identical(search.changing, old search.changing)
  claim if result is some(at) { is_accepted(Pairing { definition, at }, search.verdicts) }
  claim never panics
  claim terminates

  while search.candidates.next(definition.start, start) is some(Candidate { turn, at }) {
    decreases search.candidates.order.size - start

    if @is_equal(Pairing { definition, at }, edit search, policy, content) { return at }
    start = turn + 1
  }

  none
}

fn Matcher.is_equal<Id, Kind, Value, Content: Key + Copy + Owned>(
  self,
  pairing: Pairing,
  edit search: Search<Id>,
  policy: pure fn(Kind) -> Policy,
  content: pure fn(Value) -> Content,
) -> Bool {
  proved require @can_compare(pairing),
    @can_trust(search.verdicts, search.changing, policy, content)
  claim @can_trust(search.verdicts, search.changing, policy, content)
  claim if result { is_accepted(pairing, search.verdicts) }
  claim never panics
  claim terminates

  // There can be far more of these quick refusals than would be worth remembering.
  if not search.verdicts.asked.has(pairing)
      and @compare(pairing, search.changing, policy, content) is none {
    return false
  }

  search.verdicts.ask(pairing)
  while search.verdicts.next_open() is some(open) {
    invariant @can_trust(search.verdicts, search.changing, policy, content)
      and search.verdicts.asked.has(pairing)
    decreases @needed.size * @present.size - search.verdicts.done

    proof @pairings_are_few(search.verdicts, search.changing, policy, content)
    proof unfold @can_trust(search.verdicts, search.changing, policy, content)
    search.verdicts.answer(@compare(open, search.changing, policy, content))
  }

  search.verdicts.holds(pairing)
}

// Returns none if the two branches differ. Otherwise they're equal as long as the returned pairings
// are, which are of the other definitions that they refer to.
fn Matcher.compare<Id, Kind, Value, Content: Key + Copy + Owned>(
  self,
  pairing: Pairing,
  changing: Set<Id>,
  policy: pure fn(Kind) -> Policy,
  content: pure fn(Value) -> Content,
) -> List<Pairing>? {
  proved require @can_compare(pairing)
  claim if result is some(conditions) {
    @matches(pairing, conditions, policy, content)
      and @is_outside(pairing, changing)
      and every condition in conditions { @can_compare(condition) }
  }

  claim never panics

  if changing.has(@present.key_at(pairing.at)) { return none }

  var conditions = List<Pairing>()
  for offset in 0..pairing.definition.size {
    // While the numbers of children agree, the destination's branch can't end before this one does.
    invariant @has_one_shape(pairing, offset)

    proof @next_nodes_correspond(pairing, offset)
    spec before = conditions
    if not @compare_nodes(pairing, offset, policy, content, edit conditions) { return none }
    prove every done in 0..offset { @nodes_match(pairing, done, conditions, policy, content) } by {
      @nodes_still_match(pairing, done, before, conditions, policy, content)
    }
  }

  conditions
}

fn Matcher.compare_nodes<Id, Kind, Value, Content: Key + Copy + Owned>(
  self,
  pairing: Pairing,
  offset: Int,
  policy: pure fn(Kind) -> Policy,
  content: pure fn(Value) -> Content,
  edit conditions: List<Pairing>,
) -> Bool {
  proved require @can_compare(pairing),
    0 <= offset < pairing.definition.size,
    pairing.at + offset < @present.size
  claim if result {
    @nodes_match(pairing, offset, conditions, policy, content)
      and @have_as_many_children(pairing, offset)
  }

  claim @adds_to(old conditions, conditions)
  claim never panics

  ours = @source.by_id[@needed.key_at(pairing.definition.start + offset)]
  theirs = @destination.by_id[@present.key_at(pairing.at + offset)]
  if content(ours.value) != content(theirs.value)
      or @source.children(ours.id).size != @destination.children(theirs.id).size
      or ours.references.size != theirs.references.size {
    return false
  }

  for index, reference in ours.references {
    invariant every done in 0..index {
      @references_match(pairing, ours.references[done], theirs.references[done], conditions, policy)
    }

    if not @can_match(pairing, reference, theirs.references[index], policy, edit conditions) {
      return false
    }
  }

  true
}

// Whether a reference in the destination can stand in for one in a definition. If that depends on
// another definition, its pairing is added to `conditions`.
fn Matcher.can_match(
  self,
  pairing: Pairing,
  ours: Reference<Id, Kind>,
  theirs: Reference<Id, Kind>,
  policy: pure fn(Kind) -> Policy,
  edit conditions: List<Pairing>,
) -> Bool {
  proved require @can_compare(pairing)
  claim if result { @references_match(pairing, ours, theirs, conditions, policy) }
  claim @adds_to(old conditions, conditions)
  claim never panics

  if ours.kind != theirs.kind { return false }
  target = ours.target else return theirs.target is none
  our_position = @needed.position(target) else {
    if @counterparts.get(target) is some(counterpart) { return theirs.target == counterpart }
    return theirs.target == ours.target or (theirs.target is none and policy(ours.kind) is :clear)
  }

  their_target = theirs.target else return false
  their_position = @present.position(their_target) else return false
  span = @span_of[our_position]
  their_root = their_position - (our_position - span.start)
  if span == pairing.definition { return their_root == pairing.at }

  // This one has to point at the selection's copy, which nothing in the destination does yet.
  if @selected.has(target) { return false }

  // Ours leaves its branch, so theirs has to as well.
  if their_root < 0 or 0 <= their_position - pairing.at < pairing.definition.size { return false }
  conditions.push(Pairing { definition: @twin(span), at: their_root })
  true
}
