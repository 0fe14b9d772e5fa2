// What an applicant confirmed for one form, and what the service remembers from it.
import json { Json }
import ./answer { Answer, Statement, accepts, implications }
import ./covering { Covering, Covers, CoversByFact }
import ./kept { Kept }
import ./knowledge { Knowledge }
import ./meaning { Person, exclude_each_other, is_choice, is_implied, is_true_of }
import ./question { Question }

// `question` is a position on the form.
pub data Confirmed is Json { question: Int, answer: Answer }

// The statement is shared and not copied, since a screening may go through a quarter of a million.
pub data Remembered { question: Int, statement: Frozen<Statement> }

// The employer is shown `answers`. Only the applicant is shown `remembered`, which is what those
// imply, less what has been forgotten. It still makes sense once the form has been deleted.
pub data Application {
  applicant_name: Text,
  confirmed_at: Moment,
  answers: List<Confirmed>,
  remembered: List<Remembered>,
}

pub type Refusal =
  | no_such_question(Int)
  | answered_twice(Int)
  | not_a_choice(Int)
  | contradictory(List<Remembered>)

// Questions may be left unanswered. The answers may contradict those on other forms, since people
// change, but not each other.
pub fn confirm(
  questions: [Question],
  covers_by_fact: CoversByFact,
  answers: [Confirmed],
  name: Str,
  now: Moment,
) -> Application {
  proved require every question in questions { covers_by_fact.has(question.fact) }
  claim if succeeds { result.answers == answers and result.confirmed_at == now }
  claim if succeeds { result.applicant_name == name }
  claim if succeeds { means_the_same(result.remembered, questions, answers) }
  claim if succeeds {
    result.remembers_only_its_answers(questions) and result.is_coherent()
  }

  // It's refused only for the reason that's given, so any answers that someone could give pass.
  claim if fails refusal { refusal.is_deserved(questions, covers_by_fact, answers) }
  claim if succeeds { are_choices(questions, answers) }
  claim if succeeds { are_possible(questions, covers_by_fact, answers) }

  check_answers(questions, answers)
  remembered = implied_by(questions, answers)

  // A direct clash is the plainest to report, so it comes first.
  for at, later in remembered {
    clash = remembered[..at].first_where(earlier => {
      earlier.statement.directly_contradicts(later.statement)
    })

    if clash is some(earlier) {
      spec fact = later.statement.fact
      prove covers_by_fact.has(fact)
        and exclude_everyone([earlier, later], fact, covers_by_fact[fact])
      prove not is_possible(fact, covers_by_fact[fact], remembered)
      prove not are_possible(questions, covers_by_fact, answers)
      fail Refusal.contradictory([earlier, later])
    }
  }

  for fact, covers in covers_by_fact {
    if contradiction_about(fact, covers, remembered) is some(between) {
      fail Refusal.contradictory(between)
    }
  }

  prove every fact: Text {
    any person: Person { fits_memory(person, fact, remembered) }
  } by {
    if not covers_by_fact.has(fact) {
      prove fits_memory(Person { number: 0, lacks: SpecSet<Text>() }, fact, remembered)
    }
  }

  Application { applicant_name: name, confirmed_at: now, answers, remembered }
}

fn contradiction_about(fact: Text, covers: Covers, remembered: [Remembered]) -> List<Remembered>? {
  claim (result is none) == is_possible(fact, covers, remembered)
  claim if result is some(between) {
    every each in between { remembered.has(each) } and exclude_everyone(between, fact, covers)
  }

  about_fact = remembered.filter(each => each.statement.fact == fact)
  known = Knowledge(about_fact.map(each => each.statement.says), Frozen.of(Covering(covers)))

  findings = try known.contradiction()
  between = findings.map(finding => {
    about_fact.first_where(each => each.statement.says == finding) else panic("it was said")
  })

  between
}

fn check_answers(questions: [Question], answers: [Confirmed]) {
  claim if succeeds { are_choices(questions, answers) }
  claim if fails refusal {
    refusal is not :contradictory(_) and not are_choices(questions, answers)
  }

  for at, confirmed in answers {
    position = confirmed.question
    question = questions.get(position) else fail Refusal.no_such_question(position)
    if not accepts(question.ask, confirmed.answer) { fail Refusal.not_a_choice(position) }
    if answers[..at].any(earlier => earlier.question == position) {
      fail Refusal.answered_twice(position)
    }
  }
}

fn implied_by(questions: [Question], answers: [Confirmed]) -> List<Remembered> {
  proved require every confirmed in answers {
    questions.get(confirmed.question) is some(question) and accepts(question.ask, confirmed.answer)
  }

  claim means_the_same(result, questions, answers)
  claim every each in result { each.is_from(questions, answers) }

  answers.flat_map(confirmed => {
    Question { fact, ask } = questions[confirmed.question]
    implications(ask, confirmed.answer).map(says => Remembered {
      question: confirmed.question,
      statement: Frozen.of(Statement { fact, says }),
    })
  })
}

// Stops suggesting from one answer. The employer still has it.
pub fn Application.forget(edit self, question: Int) {
  claim @is_left_of(old self)
  claim every each in old @remembered { @remembered.has(each) == (each.question != question) }

  @remembered.retain(each => each.question != question)
}

// This goes statement by statement. So a checklist's answer, or a "no" to any of several, loses
// only the options that are contradicted, while a number's answer or a "yes" goes or stays whole.
pub fn Application.forget_contradictions(edit self, kept: Kept) {
  claim @is_left_of(old self)
  claim every each in old @remembered {
    @remembered.has(each) == not exclude_each_other(kept.statement, each.statement, kept.covers)
  }

  claim @remembered.size < old @remembered.size or self == old self

  @remembered.retain(each => not kept.contradicts(each.statement))
}

// Whether what's remembered rules out just the people that the answers do.
pub spec fn means_the_same(
  remembered: [Remembered],
  questions: [Question],
  answers: [Confirmed],
) -> Bool {
  every fact: Text {
    every person: Person {
      fits_memory(person, fact, remembered) == would_confirm(person, fact, questions, answers)
    }
  }
}

// Whether each answer is to a different question on the form, and is one of its choices.
pub spec fn are_choices(questions: [Question], answers: [Confirmed]) -> Bool {
  every at in 0..answers.size {
    questions.get(answers[at].question) is some(question)
      and is_choice(question.ask, answers[at].answer)
      and every earlier in 0..at { answers[earlier].question != answers[at].question }
  }
}

// Whether, for each fact, there's someone who would give all of these answers.
pub spec fn are_possible(
  questions: [Question],
  covers_by_fact: CoversByFact,
  answers: [Confirmed],
) -> Bool {
  every fact, covers in covers_by_fact {
    any person: Person {
      person.respects(covers) and would_confirm(person, fact, questions, answers)
    }
  }
}

spec fn is_possible(fact: Text, covers: Covers, remembered: [Remembered]) -> Bool {
  any person: Person {
    person.respects(covers) and fits_memory(person, fact, remembered)
  }
}

// Whether these are all about the fact, and can't all be true.
spec fn exclude_everyone(between: [Remembered], fact: Text, covers: Covers) -> Bool {
  every each in between { each.statement.fact == fact } and not is_possible(fact, covers, between)
}

spec fn fits_memory(person: Person, fact: Text, remembered: [Remembered]) -> Bool {
  every each in remembered {
    if each.statement.fact == fact { is_true_of(each.statement.says, person) }
  }
}

pub spec fn would_confirm(
  person: Person,
  fact: Text,
  questions: [Question],
  answers: [Confirmed],
) -> Bool {
  every confirmed in answers {
    if questions.get(confirmed.question) is some(question) and question.fact == fact {
      person.would_give(question.ask, confirmed.answer)
    }
  }
}

spec fn Refusal.is_deserved(
  self,
  questions: [Question],
  covers_by_fact: CoversByFact,
  answers: [Confirmed],
) -> Bool {
  match self {
    :no_such_question(_) | :answered_twice(_) | :not_a_choice(_) =>
      not are_choices(questions, answers)
    :contradictory(between) => not are_possible(questions, covers_by_fact, answers)
      and every each in between { each.is_from(questions, answers) }
      and any fact, covers in covers_by_fact { exclude_everyone(between, fact, covers) }
  }
}

// Whether this is implied by the answer to the question that it names.
spec fn Remembered.is_from(self, questions: [Question], answers: [Confirmed]) -> Bool {
  questions.get(@question) is some(Question { fact, ask }) and any confirmed in answers {
    confirmed.question == @question
      and @statement.fact == fact
      and is_implied(@statement.says, ask, confirmed.answer)
  }
}

pub spec fn Application.remembers_only_its_answers(self, questions: [Question]) -> Bool {
  every each in @remembered { each.is_from(questions, @answers) }
}

// Whether all that's remembered could be true at once, leaving covers aside.
pub spec fn Application.is_coherent(self) -> Bool {
  every fact: Text {
    any person: Person { fits_memory(person, fact, @remembered) }
  }
}

// Whether this is `earlier` with nothing added or changed, though some of it may be forgotten.
pub spec fn Application.is_left_of(self, earlier: Application) -> Bool {
  @applicant_name == earlier.applicant_name
    and @confirmed_at == earlier.confirmed_at
    and @answers == earlier.answers
    and every each in @remembered { earlier.remembered.has(each) }
}
