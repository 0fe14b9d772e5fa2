// Sorts a form's questions for one applicant.
import ./answer { Answer, Finding, Statement }
import ./application { Confirmed, are_possible, would_confirm }
import ./covering { Covering, Covers, CoversByFact }
import ./evidence { Evidence, Freshness, History, unexpired }
import ./knowledge { Knowledge }
import ./meaning { is_in_conflict, is_open, is_settled, said_about, same_findings_give_the_same }
import ./question { Question }

// Each `question` is a position on the form.
pub data Settled { question: Int, answer: Answer, because: List<Evidence> }

// `between` is statements that can't all be true. There may be other such groups.
pub data Conflict { question: Int, between: List<Evidence> }

pub data Screening {
  settled: List<Settled> = [],
  open: List<Int> = [],
  conflicts: List<Conflict> = [],
}

pub fn screen(
  questions: [Question],
  history: History,
  freshness: Freshness,
  covers_by_fact: CoversByFact,
  now: Moment,
) -> Screening {
  spec said = unexpired(history, freshness, now).map(found => found.statement)

  // An answer that's left out could turn a conflict into a suggestion.
  proved require every question in questions { freshness.has(question.fact) }
  proved require every question in questions { covers_by_fact.has(question.fact) }

  claim never panics
  claim unexpired(history, freshness, now) returns _  // So that a caller's proof can name it.
  claim result.lists_each_once(questions.size)
  claim result.is_right(questions, said, covers_by_fact)

  // So `confirm` wouldn't refuse the suggestions as contradictory.
  claim are_possible(questions, covers_by_fact, result.suggestions())
  claim every found: Evidence {
    if result.cites(found) { unexpired(history, freshness, now).has(found) }
  }

  sources = first_sources(unexpired(history, freshness, now))
  known = knowledge_by_fact(sources, covers_by_fact)
  var screening = Screening {}
  for at, question in questions {
    invariant screening.lists_each_once(at)
    invariant every item in screening.settled {
      questions.get(item.question) is some(Question { fact, ask })
        and known.get(fact) is some(found)
        and found.example().would_give(ask, item.answer)
    }

    invariant screening.is_right(questions, said, covers_by_fact)
    invariant every found: Evidence {
      if screening.cites(found) { sources.get(found.statement) == some(found) }
    }

    verdict = known[question.fact].verdict(question.ask)
    spec about = said_about(said, question.fact)
    spec covers = covers_by_fact[question.fact]
    prove every says: Finding {
      about.has(says) == sources.has(Statement { fact: question.fact, says })
    }

    proof same_findings_give_the_same(known[question.fact].said(), about, covers, question.ask)
    prove verdict.is_right(about, covers, question.ask)
    match verdict {
      :settled(answer, findings) => {
        because = cited(sources, question.fact, findings)
        screening.settled.push(Settled { question: at, answer, because })
      }
      :open => screening.open.push(at)
      :conflict(findings) => {
        between = cited(sources, question.fact, findings)
        screening.conflicts.push(Conflict { question: at, between })
      }
    }
  }

  prove every fact, covers in covers_by_fact {
    known[fact].example().respects(covers)
      and would_confirm(known[fact].example(), fact, questions, screening.suggestions())
  }

  screening
}

// Each different statement, with the first answer that it came from.
type Sources = Map<Statement, Evidence>

fn first_sources(evidence: [Evidence]) -> Sources {
  claim every found in evidence { result.has(found.statement) }
  claim every statement, found in result { found.statement == statement and evidence.has(found) }

  var sources: Sources = Map()
  for found in evidence {
    if not sources.has(found.statement) { sources[found.statement] = found }
  }

  sources
}

fn knowledge_by_fact(sources: Sources, covers_by_fact: CoversByFact) -> Map<Text, Knowledge> {
  claim every fact, covers in covers_by_fact {
    result.get(fact) is some(known) and knows_all_about(known, fact, sources, covers)
  }

  var known = Map<Text, Knowledge>()
  for fact, covers in covers_by_fact {
    invariant every done, its_covers in covers_by_fact {
      _rest.has(done)
        or (known.get(done) is some(found) and knows_all_about(found, done, sources, its_covers))
    }

    var said = List<Finding>()
    for statement, _ in sources {
      invariant every says: Finding {
        said.has(says)
          == (sources.has(Statement { fact, says }) and not _rest.has(Statement { fact, says }))
      }

      if statement.fact == fact { said.push(statement.says) }
    }

    known[fact] = Knowledge(said, Frozen.of(Covering(covers)))
  }

  known
}

spec fn knows_all_about(known: Knowledge, fact: Text, sources: Sources, covers: Covers) -> Bool {
  identical(known.covers(), covers) and every says: Finding {
    known.said().has(says) == sources.has(Statement { fact, says })
  }
}

fn cited(sources: Sources, fact: Text, findings: [Finding]) -> List<Evidence> {
  proved require every says in findings { sources.has(Statement { fact, says }) }
  proved require every statement, found in sources { found.statement == statement }
  claim findings_of(result) == findings
  claim every found in result {
    found.statement.fact == fact and sources.get(found.statement) == some(found)
  }

  findings.map(says => sources[Statement { fact, says }])
}

// Whether each of the first `count` questions is listed exactly once, and nothing else is.
pub spec fn Screening.lists_each_once(self, count: Int) -> Bool {
  every at: Int {
    times = @settled.count(item => item.question == at)
      + @open.count(item => item == at)
      + @conflicts.count(item => item.question == at)

    times == if 0 <= at < count { 1 } else { 0 }
  }
}

// Whether each question that's listed is in the list where it belongs, for the reasons it gives.
pub spec fn Screening.is_right(
  self,
  questions: [Question],
  said: [Frozen<Statement>],
  covers_by_fact: CoversByFact,
) -> Bool {
  are_suggestions_forced = every item in @settled {
    questions.get(item.question) is some(Question { fact, ask })
      and covers_by_fact.get(fact) is some(covers)
      and every found in item.because { found.statement.fact == fact }
      and is_settled(said_about(said, fact), covers, ask, item.answer, findings_of(item.because))
  }

  are_open_ones_unsettled = every at in @open {
    questions.get(at) is some(Question { fact, ask })
      and covers_by_fact.get(fact) is some(covers)
      and is_open(said_about(said, fact), covers, ask)
  }

  are_conflicts_real = every item in @conflicts {
    questions.get(item.question) is some(Question { fact, ask })
      and covers_by_fact.get(fact) is some(covers)
      and every found in item.between { found.statement.fact == fact }
      and is_in_conflict(said_about(said, fact), covers, ask, findings_of(item.between))
  }

  are_suggestions_forced and are_open_ones_unsettled and are_conflicts_real
}

pub spec fn Screening.suggestions(self) -> [Confirmed] {
  @settled.map(item => Confirmed { question: item.question, answer: item.answer })
}

pub spec fn findings_of(evidence: [Evidence]) -> [Finding] {
  evidence.map(found => found.statement.says)
}

// Whether this is shown as a reason for a suggestion, or as one side of a conflict.
pub spec fn Screening.cites(self, found: Evidence) -> Bool {
  any item in @settled { item.because.has(found) }
    or any item in @conflicts { item.between.has(found) }
}
