// Finds the definitions that have just the same equals, so that one can be compared for them all.
// Otherwise each member of a loop of them would be paired with each node of a loop like it.

part of reuse

// For each position among the needed nodes, the first span that has just the same equals as the one
// there.
data Twins { first_at: List<Span> }

fn Twins.of(self, definition: Span) -> Span { @first_at.get(definition.start) else definition }

spec fn Twins.are_in(self, span_of: [Span]) -> Bool {
  every twin in @first_at { twin.is_in(span_of) }
}

// The part of a reference's lead that twins have in common. It doesn't say which other definition
// is meant, and its numbers are offsets from a definition's root.
type Aim<Id> = nowhere | inside(Int) | elsewhere(Int) | selection | outside(Id) | cleared(Id)

// Twins have the same forms, and the other definitions that they refer to are twins too.
data Form<Id: Key + Copy + Owned, Kind: Key + Copy + Owned, Content: Key + Copy + Owned> {
  look: Look<Kind, Content>,
  aims: List<Aim<Id>>,
}

// Returns the definition that's compared in place of this one.
fn Matcher.twin(self, definition: Span) -> Span {
  if @twins is some(twins) { twins.of(definition) } else { definition }
}

internal fn Matcher.find_twins<Id, Kind, Value, Content: Key + Copy + Owned>(
  edit self,
  policy: pure fn(Kind) -> Policy,
  content: pure fn(Value) -> Content,
) {
  claim @has_true_twins(policy, content)
  claim never panics
  claim terminates

  @twins = none
  links = @links()
  if links.is_empty() { return }

  theirs = @destination.references()
  @twins = @propose_twins(links, theirs, policy, content)

  // The proofs rely on this check, and not on the search. If each definition is its own twin, a
  // copy is only slower.
  if not @check_twins(theirs, policy, content) { @twins = Twins { first_at: @span_of } }
}

// Returns the references from one definition to another, as edges between their roots' positions.
fn Matcher.links(self) -> List<Edge> {
  claim is_graph(result, @needed.size)
  claim never panics

  var links = List<Edge>()
  for from, span in @span_of {
    if from > span.start or @selected.has(@needed.key_at(from)) { continue }
    positions = @targets_of(span).filter_map(id => @needed.position(id))
    for slot, at in positions {
      invariant is_graph(links, @needed.size)
      invariant every link in links { link.from < from or (link.from == from and link.slot < slot) }

      if @span_of[at] != span { links.push(Edge { from, slot, to: @span_of[at].start }) }
    }
  }

  links
}

fn Matcher.targets_of(self, definition: Span) -> List<Id> {
  proved require definition.is_in(@span_of)
  claim never panics

  var targets = List<Id>()
  for at in definition.start..definition.start + definition.size {
    targets.extend(@node_at(Spot.ours(at)).targets())
  }

  targets
}

// `theirs` has the destination's references, here and below.
fn Matcher.propose_twins<Id, Kind, Value, Content: Key + Copy + Owned>(
  self,
  links: [Edge],
  theirs: Set<Reference<Id, Kind>>,
  policy: pure fn(Kind) -> Policy,
  content: pure fn(Value) -> Content,
) -> Twins {
  proved require is_graph(links, @needed.size)
  claim result.are_in(@span_of)
  claim never panics
  claim terminates

  class_of = partition.refine(@form_numbers(theirs, policy, content), links)
  var first_in: List<Span?> = List.filled(@needed.size, none), first_at = List<Span>()
  for span in @span_of {
    invariant every each in first_in {
      if each is some(first) { first.is_in(@span_of) }
    }

    class = class_of[span.start]
    twin = first_in[class] else span
    first_in[class] = twin
    first_at.push(twin)
  }

  Twins { first_at }
}

// Returns a number for each position. Only the roots of definitions with the same forms share one.
fn Matcher.form_numbers<Id, Kind, Value, Content: Key + Copy + Owned>(
  self,
  theirs: Set<Reference<Id, Kind>>,
  policy: pure fn(Kind) -> Policy,
  content: pure fn(Value) -> Content,
) -> List<Int> {
  claim result.size == @needed.size
  claim never panics

  var numbers = List.filled_by(@needed.size, at => -1 - at)
  var seen = Set<List<Form<Id, Kind, Content>>>()
  for definition in @definitions {
    forms = List.filled_by(definition.size, offset => {
      @form(definition, @node_at(Spot.ours(definition.start + offset)), theirs, policy, content)
    })

    numbers[definition.start] = number(edit seen, forms)
  }

  numbers
}

fn Matcher.check_twins<Id, Kind, Value, Content: Key + Copy + Owned>(
  self,
  theirs: Set<Reference<Id, Kind>>,
  policy: pure fn(Kind) -> Policy,
  content: pure fn(Value) -> Content,
) -> Bool {
  proved require @destination.has_only(theirs)
  claim if result { @has_true_twins(policy, content) }
  claim never panics

  for at, span in @span_of {
    if at > span.start or @twin(span) == span { continue }
    if not @check_twin(span, @twin(span), theirs, policy, content) { return false }
  }

  true
}

fn Matcher.check_twin<Id, Kind, Value, Content: Key + Copy + Owned>(
  self,
  definition: Span,
  twin: Span,
  theirs: Set<Reference<Id, Kind>>,
  policy: pure fn(Kind) -> Policy,
  content: pure fn(Value) -> Content,
) -> Bool {
  proved require definition.is_in(@span_of), twin.is_in(@span_of), @destination.has_only(theirs)
  claim if result { @can_stand_for(twin, definition, policy, content) }
  claim never panics

  if definition.size != twin.size { return false }
  for offset in 0..definition.size {
    invariant every done in 0..offset {
      @node_can_stand_for(twin, definition, done, policy, content)
    }

    ours = @node_at(Spot.ours(definition.start + offset))
    other = @node_at(Spot.ours(twin.start + offset))
    if @form(definition, ours, theirs, policy, content)
        != @form(twin, other, theirs, policy, content) {
      return false
    }

    for index, reference in ours.references {
      if @twin_reached(reference) != @twin_reached(other.references[index]) { return false }
    }

    proof @same_form_can_stand_for(twin, definition, offset, theirs, policy, content)
  }

  true
}

// Returns the twin of the span that a reference leads to, if its target is needed.
fn Matcher.twin_reached(self, reference: Reference<Id, Kind>) -> Span? {
  at = try @needed.position(try reference.target)
  @twin(@span_of[at])
}

fn Matcher.form<Id, Kind, Value, Content: Key + Copy + Owned>(
  self,
  definition: Span,
  node: Node<Id, Kind, Value>,
  theirs: Set<Reference<Id, Kind>>,
  policy: pure fn(Kind) -> Policy,
  content: pure fn(Value) -> Content,
) -> Form<Id, Kind, Content> {
  Form {
    look: look_of(@source, node, content),
    aims: node.references.map(each => @aim(definition, each, theirs, policy)),
  }
}

fn Matcher.aim(
  self,
  definition: Span,
  reference: Reference<Id, Kind>,
  theirs: Set<Reference<Id, Kind>>,
  policy: pure fn(Kind) -> Policy,
) -> Aim<Id> {
  match @lead(definition, reference, policy) {
    :nowhere => :nowhere
    :needed(at) => {
      span = @span_of[at]
      if span == definition { :inside(at - span.start) } else { :elsewhere(at - span.start) }
    }
    :selection => :selection
    :outside(id) => :outside(id)
    // This can only match an empty reference, unless the destination has it too.
    :cleared(id) => if theirs.has(reference) { :cleared(id) } else { :nowhere }
  }
}

// The turn that each set of twins has reached in its search for an equal, under the position of the
// first of them.
data Progress { twins: Twins, turn_for: List<Int> }

spec fn Progress.fits(self, span_of: [Span]) -> Bool {
  @twins.are_in(span_of) and @turn_for.size == span_of.size
}

// If no definition refers to another, this is the first need for twins. Most such searches end at
// their first candidates, and never get here.
fn Matcher.start_progress<Id, Kind, Value, Content: Key + Copy + Owned>(
  self,
  policy: pure fn(Kind) -> Policy,
  content: pure fn(Value) -> Content,
) -> Progress {
  claim result.fits(@span_of)
  claim never panics
  claim terminates

  Progress {
    twins: @twins else @propose_twins([], @destination.references(), policy, content),
    turn_for: List.filled(@needed.size, 0),
  }
}
