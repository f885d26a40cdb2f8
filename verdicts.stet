// Answers questions that depend on one another, perhaps in loops. The answer is yes unless the
// question leads to one whose own answer is no. Answers are kept, so that a long chain is followed
// only once.

internal type Verdicts<Question: Key + Copy + Owned> {
  internal readonly asked: Set<Question>,
  // Questions are looked into in the order that they're asked, and this many have been.
  internal readonly done: Size,
  refuted: Set<Question>,
  dependents: Map<Question, List<Question>>,
  // What each of those questions depends on.
  internal readonly conditions: ProofOnly<List<List<Question>>>,
}
  claim @conditions.size == @done and @done <= @asked.size
  claim every at, needs in @conditions {
    every need in needs {
      at < @asked.size
        and @asked.has(need)
        and @dependents.get(need) is some(questions)
        and questions.has(@asked.key_at(at))
    }
  }
  claim has_spread(@refuted, @dependents, [])

internal fn Verdicts.new() -> Verdicts<Question> {
  claim result.asked.is_empty()

  Verdicts { asked: Set(), done: 0, refuted: Set(), dependents: Map(), conditions: proof_only([]) }
}

internal fn Verdicts.ask(edit self, question: Question) {
  claim @asked.has(question) and @follows(old self, [question]) and @conditions == old @conditions

  @asked.add(question)
}

// Returns the next question to look into.
internal fn Verdicts.next_open(self) -> Question? {
  if @done < @asked.size { @asked.key_at(@done) } else { none }
}

// Takes the questions that the next open one depends on, or none if its own answer is no.
internal fn Verdicts.answer(edit self, conditions: List<Question>?) {
  proved require @done < @asked.size
  claim @follows(old self, conditions else [])
    and @conditions == old @conditions + [conditions else []]
  claim if conditions is none { not @holds(@asked.key_at(old @done)) }
  claim never panics
  claim terminates

  question = copy @asked.key_at(@done)
  var is_refuted = conditions is none
  if conditions is some(needs) {
    @asked.extend(needs)
    add_dependent(edit @dependents, question, needs)
    is_refuted = needs.any(need => @refuted.has(need))
  }

  if is_refuted { refute(edit @refuted, question, @dependents) }
  @done += 1
  @conditions = proof_only(@conditions + [conditions else []])
}

// The answer is final once no question is open.
internal fn Verdicts.holds(self, question: Question) -> Bool { not @refuted.has(question) }

internal proof fn Verdicts.conditions_hold(self, at: Int) {
  require 0 <= at < @done, @holds(@asked.key_at(at))
  claim every need in @conditions[at] { @asked.has(need) and @holds(need) }
}

// Whether at most these questions have been asked since, and no refusal has been taken back.
internal spec fn Verdicts.follows(self, before: Verdicts<Question>, questions: [Question]) -> Bool {
  before.asked.size <= @asked.size
    and (every at in 0..before.asked.size { @asked.key_at(at) == before.asked.key_at(at) })
    and (every question in @asked { before.asked.has(question) or questions.has(question) })
    and every question in before.refuted { @refuted.has(question) }
}

fn add_dependent<Question: Key + Copy + Owned>(
  edit dependents: Map<Question, List<Question>>,
  question: Question,
  needs: [Question],
) {
  claim every need: Question {
    every each: Question {
      depends(dependents, each, need)
        == (depends(old dependents, each, need) or (each == question and needs.has(need)))
    }
  }

  for at, need in needs {
    invariant every other: Question {
      every each: Question {
        depends(dependents, each, other)
          == (depends(old dependents, each, other) or (each == question and needs[..at].has(other)))
      }
    }

    dependents.get_or_insert(need, []).push(question)
  }
}

fn refute<Question: Key + Copy + Owned>(
  edit refuted: Set<Question>,
  question: Question,
  dependents: Map<Question, List<Question>>,
) {
  proved require has_spread(refuted, dependents, [question])
  claim has_spread(refuted, dependents, []) and refuted.has(question)
  claim every each in old refuted { refuted.has(each) }
  claim never panics
  claim terminates

  var pending: List<Question> = [question]
  while pending.pop() is some(next) {
    invariant has_spread(refuted, dependents, pending)
      and (refuted.has(question) or pending.has(question))
    decreases (dependents.keys().count(each => not refuted.has(each)), pending.size)

    if refuted.add(next) and dependents.get(next) is some(questions) { pending.extend(questions) }
  }
}

spec fn depends<Question: Key + Copy + Owned>(
  dependents: Map<Question, List<Question>>,
  question: Question,
  need: Question,
) -> Bool {
  dependents.get(need) is some(questions) and questions.has(question)
}

// Whether each question that depends on a refuted one is refuted too, or is about to be.
spec fn has_spread<Question: Key + Copy + Owned>(
  refuted: Set<Question>,
  dependents: Map<Question, List<Question>>,
  pending: [Question],
) -> Bool {
  every need, questions in dependents {
    if refuted.has(need) {
      every question in questions { refuted.has(question) or pending.has(question) }
    }
  }
}
