// What an applicant's statements add up to, and what that settles.
import ./answer { Answer, Range, Statement, Subject, accepts, implications, subjects }
import ./meaning {
  answers_alike, asks_about, exclude_each_other, is_consistent, is_forced, is_possible,
  is_satisfiable, is_true_when, is_within,
}
import ./question { Ask, Cut, Question }

// The positions of the two statements that bound a subject most tightly, from below and from above.
// One statement may be both.
pub data Bounds { floor: Size, ceiling: Size }

pub type Knowledge {
  pub readonly statements: List<Frozen<Statement>>,
  bounds: Map<Subject, Bounds>,
}
  claim has_bounds_of(@bounds, @statements, @statements.size)

// Whether `bounds` is right for the first `count` statements.
spec fn has_bounds_of(
  bounds: Map<Subject, Bounds>,
  statements: [Frozen<Statement>],
  count: Int,
) -> Bool {
  0 <= count <= statements.size
    and every subject, found in bounds {
      found.floor < count
        and statements[found.floor].subject == subject
        and found.ceiling < count
        and statements[found.ceiling].subject == subject
    }
    and every i in 0..count {
      bounds.get(statements[i].subject) is some(found)
        and found.floor < count
        and found.ceiling < count
        and statements[found.floor].range.at_least >= statements[i].range.at_least
        and not statements[i].range.ends_before(statements[found.ceiling].range)
    }
}

pub fn Knowledge.new(take statements: List<Frozen<Statement>>) -> Knowledge {
  claim result.statements == statements

  var bounds = Map<Subject, Bounds>()
  for at, statement in statements {
    invariant has_bounds_of(bounds, statements, at)

    var tightest = bounds.get(statement.subject) else Bounds { floor: at, ceiling: at }
    range = statement.range
    if range.at_least > statements[tightest.floor].range.at_least { tightest.floor = at }
    if range.ends_before(statements[tightest.ceiling].range) { tightest.ceiling = at }
    bounds[statement.subject] = tightest
  }

  Knowledge { statements, bounds }
}

// The values that the subject may have. It's empty if the statements contradict each other.
fn Knowledge.range_of(self, subject: Subject) -> Range {
  claim every value: Size {
    is_within(value, result) == is_possible(@statements, subject, value)
  }

  Bounds { floor, ceiling } = @bounds.get(subject) else return Range {}
  Range { at_least: @statements[floor].range.at_least, under: @statements[ceiling].range.under }
}

// A conflict has the positions of two statements that can't both be true.
pub type Verdict = settled(Answer) | open | conflict(Bounds)

pub fn Knowledge.verdict(self, question: Question) -> Verdict {
  claim (result is :conflict(_)) == not is_consistent(@statements, question)
  claim if result is :conflict(pair) {
    pair.floor < @statements.size
      and pair.ceiling < @statements.size
      and asks_about(question, @statements[pair.floor].subject)
      and exclude_each_other(@statements[pair.floor], @statements[pair.ceiling])
  }

  claim if result is :settled(answer) {
    accepts(question.ask, answer) and is_forced(@statements, question, answer)
  }

  claim if result is :open {
    every answer: Answer { not is_forced(@statements, question, answer) }
  }

  asked = subjects(question)
  if asked.first_where(subject => @range_of(subject).is_empty()) is some(subject) {
    return :conflict(@bounds.get(subject) else panic("only statements can empty a range"))
  }

  prove every subject in asked {
    is_possible(@statements, subject, @range_of(subject).at_least)
  }

  for subject in asked {
    if dividing_cut(@range_of(subject), question.ask) is some(cut) {
      // Both of these values are possible, and no answer is true of both.
      prove is_possible(@statements, subject, cut - 1) and is_possible(@statements, subject, cut)
      prove every answer: Answer {
        not is_true_when(question.ask, answer, subject, cut - 1)
          or not is_true_when(question.ask, answer, subject, cut)
      }

      return :open
    }
  }

  :settled(@lowest_answer(question))
}

// A point inside the range at which the answer changes.
fn dividing_cut(range: Range, ask: Ask) -> Cut? {
  claim if result is some(cut) { is_within(cut - 1, range) and is_within(cut, range) }
  claim if result is some(cut) { not answers_alike(ask, cut - 1, cut) }
  claim if result is none {
    every value: Size {
      if is_within(value, range) { answers_alike(ask, range.at_least, value) }
    }
  }

  match ask {
    :at_least(cut) | :under(cut) => if range.spans(cut) { cut } else { none }
    :bands(cuts) => cuts.first_where(cut => range.spans(cut))
    :checklist(_) => if range.spans(1) { 1 } else { none }
  }
}

// The answer of an applicant who has the lowest possible value of each subject.
fn Knowledge.lowest_answer(self, question: Question) -> Answer {
  claim accepts(question.ask, result)
  claim every subject: Subject {
    if asks_about(question, subject) {
      is_true_when(question.ask, result, subject, @range_of(subject).at_least)
    }
  }

  fact = question.fact
  lowest = @range_of(Subject { fact }).at_least
  match question.ask {
    :at_least(cut) => if lowest >= cut { :yes } else { :no }
    :under(cut) => if lowest < cut { :yes } else { :no }
    :bands(cuts) => :band(cuts.find_where(cut => lowest < cut) else cuts.size)
    :checklist(options) =>
      :ticked(options.filter(option => @range_of(Subject { fact, option }).at_least > 0))
  }
}

// The positions of enough statements to settle the answer, which has to be the question's verdict.
pub fn Knowledge.reasons(self, question: Question, answer: Answer) -> List<Size> {
  proved require accepts(question.ask, answer)
  proved require is_consistent(@statements, question) and is_forced(@statements, question, answer)
  claim every position in result {
    position < @statements.size and asks_about(question, @statements[position].subject)
  }

  claim is_forced(result.map(position => @statements[position]), question, answer)

  var reasons = List<Size>()
  implied = implications(question, answer)
  for at, needed in implied {
    invariant every position in reasons {
      position < @statements.size and asks_about(question, @statements[position].subject)
    }

    invariant every i in 0..at { @confines(reasons, implied[i]) }

    spec range = @range_of(needed.subject)
    prove is_possible(@statements, needed.subject, range.at_least)
    prove is_within(range.at_least, needed.range)
    prove if needed.range.under is some(end) { not is_possible(@statements, needed.subject, end) }
    bounds = @bounds.get(needed.subject) else panic("only statements can settle a question")
    if needed.range.at_least > 0 { reasons.push_unique(bounds.floor) }
    if needed.range.under is not none { reasons.push_unique(bounds.ceiling) }
  }

  reasons
}

// Whether the statements at these positions rule out every value that `needed` does.
spec fn Knowledge.confines(self, positions: [Size], needed: Statement) -> Bool {
  every value: Size {
    is_within(value, needed.range) or any position in positions {
      position < @statements.size
        and @statements[position].subject == needed.subject
        and not is_within(value, @statements[position].range)
    }
  }
}
