// Answers questions that depend on one another, perhaps in loops. The answer is yes unless the
// question leads to one whose own answer is no. Answers are kept, so that a long chain is followed
// only once.

internal type Verdicts<Question: Key + Copy + Owned> {
  asked: Set<Question>,
  refuted: Set<Question>,
  dependents: Map<Question, List<Question>>,
}

internal fn Verdicts.new() -> Verdicts<Question> {
  Verdicts { asked: Set(), refuted: Set(), dependents: Map() }
}

// `conditions` returns the questions that one depends on, or none if its own answer is no.
internal fn Verdicts.holds(
  edit self,
  start: Question,
  conditions: fn(Question) -> List<Question>?,
) -> Bool {
  // There can be far more of these quick refusals than would be worth remembering.
  if not @asked.has(start) and conditions(start) is none { return false }

  var done = @asked.size
  @asked.add(start)
  while done < @asked.size {
    question = copy @asked.key_at(done)
    done += 1
    needs = conditions(question) else {
      @refute(question)
      continue
    }

    for need in needs {
      @asked.add(need)
      @dependents.get_or_insert(need, []).push(question)
      if @refuted.has(need) { @refute(question) }
    }
  }

  not @refuted.has(start)
}

fn Verdicts.refute(edit self, question: Question) {
  var pending: List<Question> = [question]
  while pending.pop() is some(next) {
    if @refuted.add(next) and @dependents.get(next) is some(dependents) {
      pending.extend(dependents)
    }
  }
}
