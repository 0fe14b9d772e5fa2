// Answers, and what they imply. Every kind of answer comes down to the same thing: that a number
// is in some range.
import ./fact { OptionName }
import ./meaning {
  asks_about, exclude_each_other, is_choice, is_satisfiable, is_true_when, is_within,
}
import ./question { Ask, Question }

pub type Ticks = List<OptionName> where Set.of(it).size == it.size, "can't repeat an option"

// Bands count from 0. An option that isn't ticked is one that the applicant doesn't have.
pub type Answer = yes | no | band(Int) | ticked(Ticks)

// One number about an applicant. It's either a fact that's a number, or one option of a fact, which
// is 0 if they don't have it.
pub data Subject { fact: Text, option: Text? = none }

pub data Range { at_least: Size = 0, under: Size? = none }

pub data Statement { subject: Subject, range: Range }

pub fn accepts(ask: Ask, answer: Answer) -> Bool {
  claim result == is_choice(ask, answer)

  match ask {
    :at_least(_) | :under(_) => answer is :yes | :no
    :bands(cuts) => answer is :band(band) and 0 <= band <= cuts.size
    :checklist(options) => answer is :ticked(ticks) and ticks.all(tick => options.has(tick))
  }
}

pub fn subjects(question: Question) -> List<Subject> {
  claim every subject: Subject { result.has(subject) == asks_about(question, subject) }

  match question.ask {
    :at_least(_) | :under(_) | :bands(_) => [Subject { fact: question.fact }]
    :checklist(options) => options.map(option => Subject { fact: question.fact, option })
  }
}

// What an answer says about each subject of its question: all that it means, and nothing more.
pub fn implications(question: Question, answer: Answer) -> List<Statement> {
  require accepts(question.ask, answer)
  claim every statement in result { asks_about(question, statement.subject) }
  claim every statement in result { is_satisfiable(statement) }
  claim every subject: Subject {
    if asks_about(question, subject) {
      any statement in result { statement.subject == subject }
    }
  }

  claim every statement in result {
    every value: Size {
      is_within(value, statement.range)
        == is_true_when(question.ask, answer, statement.subject, value)
    }
  }

  subjects(question)
    .map(subject => Statement { subject, range: implied_range(question.ask, answer, subject) })
}

fn implied_range(ask: Ask, answer: Answer, subject: Subject) -> Range {
  match (ask, answer) {
    (:at_least(cut), :yes) | (:under(cut), :no) => Range { at_least: cut }
    (:at_least(cut), :no) | (:under(cut), :yes) => Range { under: cut }
    (:bands(cuts), :band(band)) => Range {
      at_least: if band == 0 { 0 } else { cuts[band - 1] },
      under: cuts.get(band),
    }
    (:checklist(_), :ticked(ticks)) => {
      is_held = ticks.any(tick => subject.option == some(tick))
      if is_held { Range { at_least: 1 } } else { Range { under: 1 } }
    }
    else => panic("the answer was accepted for this question")
  }
}

pub fn Statement.contradicts(self, other: Statement) -> Bool {
  claim if result { exclude_each_other(self, other) }
  claim if is_satisfiable(self) and is_satisfiable(other) and exclude_each_other(self, other) {
    result
  }

  @subject == other.subject and (@range.is_below(other.range) or other.range.is_below(@range))
}

fn Range.is_below(self, other: Range) -> Bool { @under is some(end) and end <= other.at_least }

pub fn Range.is_empty(self) -> Bool { @is_below(self) }

pub fn Range.ends_before(self, other: Range) -> Bool {
  end = @under else return false
  other_end = other.under else return true
  end < other_end
}

// Whether the range has values on both sides of the cut.
pub fn Range.spans(self, cut: Int) -> Bool {
  @at_least < cut and not (@under is some(end) and end <= cut)
}
