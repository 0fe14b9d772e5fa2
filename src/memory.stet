// Reads and forgets what the service remembers of an applicant. The claims here are about the
// tables themselves, so they also cover finding the right applications and facts.
import error
import server/private_rows { Private }
import ./access { Viewer }
import ./answer { Statement }
import ./application { Application }
import ./evidence { Evidence, is_fresh, unexpired, unexpired_in }
import ./knowledge { Knowledge }
import ./meaning { asks_about, is_possible }
import ./question { Question }
import ./screening { Screening }
import ./state { State }

pub fn screen(state: State, viewer: Viewer, questions: [Question], now: Moment) -> Screening {
  claim result.lists_each_once(questions.size)
  claim result.is_right(questions, all_that_counts(state, viewer.id(), now))
  claim result.has_good_reasons(questions)
  claim every found: Evidence {
    if result.cites(found) { counts(state, viewer.id(), now, found) }
  }

  history = access.history(state, viewer)
  freshness = state.freshness_of(questions.map(question => question.fact))
  screened = screening.screen(questions, history, freshness, now)

  spec said = unexpired(history, freshness, now).map(found => found.statement)
  spec all = all_that_counts(state, viewer.id(), now)
  prove every found in unexpired(history, freshness, now) { counts(state, viewer.id(), now, found) }

  prove every found in unexpired(history, freshness, now) {
    counted_in(state, viewer.id(), found.form, now).has(found.statement)
  }

  prove every statement in said { all.has(statement) }
  prove every form_id: Text {
    every statement in counted_in(state, viewer.id(), form_id, now) {
      if freshness.has(statement.subject.fact) {
        evidence.is_unexpired(history, freshness, now, statement)
      }
    }
  }

  prove every statement in all {
    if freshness.has(statement.subject.fact) { said.has(statement) }
  }

  prove every question in questions {
    every subject: answer.Subject {
      every value: Size {
        if asks_about(question, subject) {
          is_possible(said, subject, value) == is_possible(all, subject, value)
        }
      }
    }
  }

  screened
}

// What one of the viewer's applications still implies.
pub fn still_counted(state: State, viewer: Viewer, form_id: Str, now: Moment) -> List<Evidence> {
  claim if succeeds {
    every found in result {
      found.form == form_id and counts(state, viewer.id(), now, found)
    }
  }

  claim if succeeds {
    state.application(viewer.id(), form_id) is some(sent) and every each in sent.remembered {
      if is_fresh_by(state, sent, each.statement, now) {
        any found in result {
          found.question == each.question and found.statement == each.statement
        }
      }
    }
  }

  sent = access.own_application(state, viewer, form_id)
  freshness = state.freshness_of(sent.remembered.map(each => each.statement.subject.fact))
  unexpired_in(form_id, sent, freshness, now)
}

// Stops suggesting from one answer.
pub fn forget(edit state: State, viewer: Viewer, form_id: Str, question: Int) {
  claim has_only_forgotten(state, old state)

  var sent = access.own_application(state, viewer, form_id)
  if not sent.answers.any(each => each.question == question) { fail error.not_found() }
  sent.forget(question)
  state.applications.put(viewer.key(form_id), Private(viewer.id(), sent))
}

// The applicant says that this answer is the right one, so whatever contradicts it is forgotten.
pub fn keep(edit state: State, viewer: Viewer, form_id: Str, question: Int, now: Moment) {
  claim has_only_forgotten(state, old state)

  statements = still_counted(state, viewer, form_id, now)
    .filter(found => found.question == question)
    .map(found => found.statement)

  if statements.is_empty() { fail error.not_found() }
  kept = Knowledge(statements)
  for (_, other_form) in state.applications.all().under(viewer.id()).keys() {
    invariant has_only_forgotten(state, old state)

    var other = access.own_application(state, viewer, other_form)
    count_before = other.remembered.size
    other.forget_contradictions(kept)
    if other.remembered.size < count_before {
      state.applications.put(viewer.key(other_form), Private(viewer.id(), other))
    }
  }
}

// Whether the only difference is that some applications remember less.
spec fn has_only_forgotten(state: State, before: State) -> Bool {
  identical(state.facts, before.facts)
    and identical(state.forms, before.forms)
    and every applicant: Text {
      every form_id: Text {
        match (state.application(applicant, form_id), before.application(applicant, form_id)) {
          (some(sent), some(earlier)) => sent.is_left_of(earlier)
          (sent, earlier) => sent is none and earlier is none
        }
      }
    }
}

// Whether the application is younger than the statement's fact allows.
spec fn is_fresh_by(state: State, sent: Application, statement: Statement, now: Moment) -> Bool {
  state.facts.row(statement.subject.fact) is some(fact) and is_fresh(sent, fact.fresh_days, now)
}

// Every unexpired statement in any of the applicant's stored applications, whatever it's about.
spec fn all_that_counts(state: State, applicant: Str, now: Moment) -> [Frozen<Statement>] {
  opaque

  claim every statement in result {
    any form_id: Text { counted_in(state, applicant, form_id, now).has(statement) }
  }

  claim every form_id: Text {
    every statement in counted_in(state, applicant, form_id, now) { result.has(statement) }
  }

  state.applications.entries()
    .filter(entry => entry.0.0 == applicant)
    .flat_map(entry => counted_in(state, applicant, entry.0.1, now))
}

spec fn counted_in(state: State, applicant: Str, form_id: Str, now: Moment) -> [Frozen<Statement>] {
  sent = state.application(applicant, form_id) else return []
  sent.remembered
    .filter(each => is_fresh_by(state, sent, each.statement, now))
    .map(each => each.statement)
}

// Whether the applicant's application to the form that's named remembers this from the question
// that's named, and it expires when it says, which isn't yet.
spec fn counts(state: State, applicant: Str, now: Moment, found: Evidence) -> Bool {
  state.application(applicant, found.form) is some(sent)
    and state.facts.row(found.statement.subject.fact) is some(fact)
    and is_fresh(sent, fact.fresh_days, now)
    and found.expires_at == sent.confirmed_at + 24h * fact.fresh_days
    and any each in sent.remembered {
      each.question == found.question and each.statement == found.statement
    }
}
