// Sorts a form's questions for one applicant.
import ./answer { Answer, Statement, accepts }
import ./evidence { Evidence, Freshness, History, unexpired }
import ./knowledge { Knowledge }
import ./meaning { asks_about, exclude_each_other, is_consistent, is_forced }
import ./question { Question }

// Each `question` is a position on the form.
pub data Settled { question: Int, answer: Answer, because: List<Evidence> }

// `between` is two statements that can't both be true. There may be other such pairs.
pub data Conflict { question: Int, between: [Evidence; 2] }

pub data Screening {
  settled: List<Settled> = [],
  open: List<Int> = [],
  conflicts: List<Conflict> = [],
}

pub fn screen(
  questions: [Question],
  history: History,
  freshness: Freshness,
  now: Moment,
) -> Screening {
  spec said = unexpired(history, freshness, now).map(found => found.statement)

  // An answer that's left out could turn a conflict into a suggestion.
  proved require every question in questions { freshness.has(question.fact) }

  claim never panics
  claim unexpired(history, freshness, now) returns _  // So that a caller's proof can name it.
  claim result.lists_each_once(questions.size)
  claim result.is_right(questions, said)
  claim result.has_good_reasons(questions)
  claim every found: Evidence {
    if result.cites(found) { unexpired(history, freshness, now).has(found) }
  }

  evidence = unexpired(history, freshness, now)
  known = Knowledge(evidence.map(found => found.statement))
  var screening = Screening {}
  for at, question in questions {
    invariant screening.lists_each_once(at)

    match known.verdict(question) {
      :settled(answer) => {
        because = known.reasons(question, answer).map(position => evidence[position])
        screening.settled.push(Settled { question: at, answer, because })
      }
      :open => screening.open.push(at)
      :conflict(pair) => {
        between = [evidence[pair.floor], evidence[pair.ceiling]]
        screening.conflicts.push(Conflict { question: at, between })
      }
    }
  }

  screening
}

// Whether each of the first `count` questions is listed exactly once, and nothing else is.
pub spec fn Screening.lists_each_once(self, count: Int) -> Bool {
  every at: Int {
    times = @settled.count(item => item.question == at)
      + @open.count(item => item == at)
      + @conflicts.count(item => item.question == at)

    times == if 0 <= at < count { 1 } else { 0 }
  }
}

// Whether each question that's listed is in the list where it belongs.
pub spec fn Screening.is_right(self, questions: [Question], said: [Frozen<Statement>]) -> Bool {
  are_suggestions_forced = every item in @settled {
    questions.get(item.question) is some(question)
      and is_consistent(said, question)
      and accepts(question.ask, item.answer)
      and is_forced(said, question, item.answer)
  }

  are_open_ones_unsettled = every at in @open {
    questions.get(at) is some(question)
      and is_consistent(said, question)
      and every answer: Answer { not is_forced(said, question, answer) }
  }

  are_conflicts_real = every item in @conflicts {
    questions.get(item.question) is some(question)
      and not is_consistent(said, question)
      and said.has(item.between[0].statement)
      and said.has(item.between[1].statement)
      and asks_about(question, item.between[0].statement.subject)
      and exclude_each_other(item.between[0].statement, item.between[1].statement)
  }

  are_suggestions_forced and are_open_ones_unsettled and are_conflicts_real
}

// Whether each suggestion's reasons are about its question, and would settle it by themselves.
pub spec fn Screening.has_good_reasons(self, questions: [Question]) -> Bool {
  every item in @settled {
    questions.get(item.question) is some(question)
      and every found in item.because { asks_about(question, found.statement.subject) }
      and is_forced(item.because.map(found => found.statement), question, item.answer)
  }
}

// Whether this is shown as a reason for a suggestion, or as one side of a conflict.
pub spec fn Screening.cites(self, found: Evidence) -> Bool {
  any item in @settled { item.because.has(found) }
    or any item in @conflicts { item.between[0] == found or item.between[1] == found }
}
