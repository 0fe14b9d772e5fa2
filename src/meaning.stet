// What questions and answers mean, in the terms that the claims use. None of this runs, and it
// shares no function with the code that it judges.
import ./answer { Answer, Range, Statement, Subject }
import ./covering { Covers }
import ./question { Ask, Question }

// How someone might stand on one fact. They hold every option that they don't lack.
pub spec data Person { number: Size, lacks: SpecSet<Text> }

pub spec fn Person.holds(self, option: Text) -> Bool { not @lacks.has(option) }

// Whether they hold all that's covered by what they hold.
pub spec fn Person.respects(self, covers: Covers) -> Bool {
  every option: Text {
    every covered: Text {
      if covers.get(option) is some(listed) and listed.has(covered) and @holds(option) {
        @holds(covered)
      }
    }
  }
}

// Whether everyone who holds `option` holds `other`.
pub spec fn implies(covers: Covers, option: Text, other: Text) -> Bool {
  every person: Person {
    if person.respects(covers) and person.holds(option) { person.holds(other) }
  }
}

pub spec fn asks_about(question: Question, subject: Subject) -> Bool {
  subject.fact == question.fact and match question.ask {
    :at_least(_) | :under(_) | :bands(_) => subject.option is none
    :checklist(options) => any option in options { subject.option == some(option) }
  }
}

// Whether the answer tells the truth about `subject`, for an applicant whose value of it is
// `value`.
pub spec fn is_true_when(ask: Ask, answer: Answer, subject: Subject, value: Int) -> Bool {
  match ask {
    :at_least(cut) => if value >= cut { answer is :yes } else { answer is :no }
    :under(cut) => if value < cut { answer is :yes } else { answer is :no }
    :bands(cuts) => answer is :band(band)
      and 0 <= band <= cuts.size
      and every i in 0..cuts.size { (value >= cuts[i]) == (i < band) }
    :checklist(_) => answer is :ticked(ticks)
      and (value > 0) == any tick in ticks { subject.option == some(tick) }
  }
}

// Whether applicants with these two values would give the same answer.
pub spec fn answers_alike(ask: Ask, one: Int, other: Int) -> Bool {
  match ask {
    :at_least(cut) | :under(cut) => (one >= cut) == (other >= cut)
    :bands(cuts) => every cut in cuts { (one >= cut) == (other >= cut) }
    :checklist(_) => (one > 0) == (other > 0)
  }
}

pub spec fn is_within(value: Int, range: Range) -> Bool {
  value >= range.at_least and if range.under is some(end) { value < end }
}

// Whether every one of the statements could be true of an applicant with this value.
pub spec fn is_possible(statements: [Frozen<Statement>], subject: Subject, value: Int) -> Bool {
  every statement in statements {
    if statement.subject == subject { is_within(value, statement.range) }
  }
}

// Whether the statements leave no possibility in which the answer is untrue.
pub spec fn is_forced(statements: [Frozen<Statement>], question: Question, answer: Answer) -> Bool {
  every subject: Subject {
    every value: Size {
      if asks_about(question, subject) and is_possible(statements, subject, value) {
        is_true_when(question.ask, answer, subject, value)
      }
    }
  }
}

// Whether the statements leave some possibility for each thing that the question asks about.
pub spec fn is_consistent(statements: [Frozen<Statement>], question: Question) -> Bool {
  every subject: Subject {
    if asks_about(question, subject) {
      any value: Size { is_possible(statements, subject, value) }
    }
  }
}

pub spec fn exclude_each_other(one: Statement, other: Statement) -> Bool {
  one.subject == other.subject and every value: Size {
    not (is_within(value, one.range) and is_within(value, other.range))
  }
}

// Whether some applicant could say this.
pub spec fn is_satisfiable(statement: Statement) -> Bool {
  is_within(statement.range.at_least, statement.range)
}

// Whether the statement is just what the answer says about one of the things that were asked.
pub spec fn is_implied(statement: Statement, question: Question, answer: Answer) -> Bool {
  asks_about(question, statement.subject) and every value: Size {
    is_within(value, statement.range)
      == is_true_when(question.ask, answer, statement.subject, value)
  }
}

// Whether the answer is one that the question offers.
pub spec fn is_choice(ask: Ask, answer: Answer) -> Bool {
  match answer {
    :yes | :no => ask is :at_least(_) | :under(_)
    :band(band) => ask is :bands(cuts) and 0 <= band <= cuts.size
    :ticked(ticks) => ask is :checklist(options) and every tick in ticks { options.has(tick) }
  }
}
