// Finds the definitions that have just the same equals, so that one can be compared for them all.
// Otherwise each member of a loop of them would be paired with each node of a loop like it.

part of reuse

// Where a reference in a definition leads, as far as that can affect which branches it equals.
type Aim<Id> = nothing | outside(Id) | cleared(Id) | inside(Int) | selection | elsewhere(Span, Int)

data Form<Id: Key + Copy + Owned, Kind: Key + Copy + Owned, Content: Key + Copy + Owned> {
  look: Look<Kind, Content>,
  aims: List<Aim<Id>>,
}

// Returns the definition that's compared in place of this one.
fn Matcher.twin(self, definition: Span) -> Span { @twins.get(definition) else definition }

internal fn Matcher.find_twins<Id, Kind, Value, Content: Key + Copy + Owned>(
  edit self,
  policy: pure fn(Kind) -> Policy,
  content: pure fn(Value) -> Content,
) {
  claim @has_true_twins(policy, content)
  claim never panics
  claim terminates

  @twins.clear()
  links = @links()
  if links.is_empty() { return }

  theirs = @destination.references()
  @twins = @propose_twins(@twin_classes(links, theirs, policy, content))

  // The proofs rely on this check, and not on the search. Without twins, a copy is only slower.
  if not @twins.all((definition, twin) => @check_twin(definition, twin, theirs, policy, content)) {
    @twins.clear()
  }
}

// Returns the references from one definition to another, as edges between their roots' positions.
fn Matcher.links(self) -> List<Edge> {
  claim is_graph(result, @needed.size)
  claim never panics

  var links = List<Edge>()
  for from, span in @span_of {
    if from > span.start or @selected.has(@needed.key_at(from)) { continue }
    positions = @targets_of(span).filter_map(id => @needed.position(id))
    for slot, at in positions {
      invariant is_graph(links, @needed.size)
      invariant every link in links { link.from < from or (link.from == from and link.slot < slot) }

      if @span_of[at] != span { links.push(Edge { from, slot, to: @span_of[at].start }) }
    }
  }

  links
}

fn Matcher.targets_of(self, definition: Span) -> List<Id> {
  proved require definition.is_in(@span_of)
  claim never panics

  var targets = List<Id>()
  for at in definition.start..definition.start + definition.size {
    targets.extend(@node_at(Spot.ours(at)).targets())
  }

  targets
}

// Returns a number for each position, which is the same at the roots of twins.
fn Matcher.twin_classes<Id, Kind, Value, Content: Key + Copy + Owned>(
  self,
  links: [Edge],
  theirs: Set<Reference<Id, Kind>>,
  policy: pure fn(Kind) -> Policy,
  content: pure fn(Value) -> Content,
) -> List<Int> {
  proved require is_graph(links, @needed.size)
  claim result.size == @needed.size and every class in result { 0 <= class < @needed.size }
  claim never panics
  claim terminates

  var labels = List.filled_by(@needed.size, at => -1 - at)
  var seen = Set<List<Form<Id, Kind, Content>>>()
  for definition in @definitions {
    // The links say which definitions it leads to.
    forms = List.filled_by(definition.size, offset => {
      @form(definition, offset, theirs, _ => Span { start: 0, size: 0 }, policy, content)
    })

    labels[definition.start] = number(edit seen, forms)
  }

  partition.refine(labels, links)
}

fn Matcher.propose_twins(self, class_of: [Int]) -> Map<Span, Span> {
  proved require class_of.size == @needed.size,
    every class in class_of { 0 <= class < @needed.size }
  claim every definition, twin in result { definition.is_in(@span_of) and twin.is_in(@span_of) }
  claim never panics

  var twins = Map<Span, Span>(), first_in: List<Span?> = List.filled(@needed.size, none)
  for definition in @definitions {
    invariant every each in first_in {
      if each is some(first) { first.is_in(@span_of) }
    }

    class = class_of[definition.start]
    if first_in[class] is some(first) {
      twins[definition] = first
    } else {
      first_in[class] = definition
    }
  }

  twins
}

fn Matcher.check_twin<Id, Kind, Value, Content: Key + Copy + Owned>(
  self,
  definition: Span,
  twin: Span,
  theirs: Set<Reference<Id, Kind>>,
  policy: pure fn(Kind) -> Policy,
  content: pure fn(Value) -> Content,
) -> Bool {
  proved require definition.is_in(@span_of), twin.is_in(@span_of), @destination.has_only(theirs)
  claim if result { @can_stand_for(twin, definition, policy, content) }
  claim never panics

  if definition.size != twin.size { return false }
  for offset in 0..definition.size {
    invariant every done in 0..offset {
      @node_can_stand_for(twin, definition, done, policy, content)
    }

    ours = @form(definition, offset, theirs, span => @twin(span), policy, content)
    if ours != @form(twin, offset, theirs, span => @twin(span), policy, content) { return false }
    proof @same_form_can_stand_for(twin, definition, offset, theirs, policy, content)
  }

  true
}

// `theirs` has the destination's references.
fn Matcher.form<Id, Kind, Value, Content: Key + Copy + Owned>(
  self,
  definition: Span,
  offset: Int,
  theirs: Set<Reference<Id, Kind>>,
  stand_in: pure fn(Span) -> Span,
  policy: pure fn(Kind) -> Policy,
  content: pure fn(Value) -> Content,
) -> Form<Id, Kind, Content> {
  proved require definition.is_in(@span_of), 0 <= offset < definition.size

  node = @node_at(Spot.ours(definition.start + offset))
  Form {
    look: look_of(@source, node, content),
    aims: node.references.map(each => @aim(definition, each, theirs, stand_in, policy)),
  }
}

// A reference that would be cleared can only match an empty one, unless the destination has it too.
fn Matcher.aim(
  self,
  definition: Span,
  reference: Reference<Id, Kind>,
  theirs: Set<Reference<Id, Kind>>,
  stand_in: pure fn(Span) -> Span,
  policy: pure fn(Kind) -> Policy,
) -> Aim<Id> {
  target = reference.target else return :nothing
  at = @needed.position(target) else {
    if @counterparts.get(target) is some(counterpart) {
      return if counterpart is some(id) { :outside(id) } else { :nothing }
    }

    if policy(reference.kind) is not :clear { return :outside(target) }
    return if theirs.has(reference) { :cleared(target) } else { :nothing }
  }

  span = @span_of[at]
  if span == definition { return :inside(at - span.start) }
  if @selected.has(target) { :selection } else { :elsewhere(stand_in(span), at - span.start) }
}

// The turn that each class of twins has reached in its search for an equal. Most searches end at
// their first candidate, so the classes are only found once one is refused.
data Progress { class_of: List<Int> = [], turn_for: List<Int> = [] }

spec fn Progress.fits(self, size: Int) -> Bool {
  @class_of.is_empty()
    or (@class_of.size == size
      and @turn_for.size == size
      and every class in @class_of { 0 <= class < size })
}

// Notes that a definition has no equal before this turn, and returns the turn to go on from. That's
// later if a twin has got further, so that many of them don't each try the same near misses.
fn Matcher.resume<Id, Kind, Value, Content: Key + Copy + Owned>(
  self,
  definition: Span,
  turn: Int,
  edit progress: Progress,
  policy: pure fn(Kind) -> Policy,
  content: pure fn(Value) -> Content,
) -> Int {
  proved require definition.is_in(@span_of), progress.fits(@needed.size)
  claim result >= turn and progress.fits(@needed.size)
  claim never panics
  claim terminates

  if progress.class_of.is_empty() {
    progress.class_of = @twin_classes(@links(), @destination.references(), policy, content)
    progress.turn_for = List.filled(@needed.size, 0)
  }

  class = progress.class_of[definition.start]
  progress.turn_for[class] = max(turn, progress.turn_for[class])
  progress.turn_for[class]
}
