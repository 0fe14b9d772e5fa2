// Reads and forgets what the service remembers of an applicant. The claims here are about the
// tables themselves, so they also include finding the right applications and facts.
part memory_terms, memory_lemmas

import error
import server/private_rows { Private }
import ./access { Viewer }
import ./answer { Finding, Statement }
import ./application { Application, Remembered, are_possible }
import ./covering { CoversByFact }
import ./evidence { Evidence, is_fresh, unexpired, unexpired_in }
import ./kept { Kept, someone_could_say_it }
import ./meaning {
  Person, exclude_each_other, is_true_of, names, said_about, same_findings_give_the_same,
}
import ./question { Question }
import ./screening { Screening }
import ./state { State }

pub fn screen(state: State, viewer: Viewer, questions: [Question], now: Moment) -> Screening {
  claim result.lists_each_once(questions.size)
  claim result.is_right(
    questions,
    all_that_counts(state, viewer.id(), now),
    state.covers_for(questions),
  )
  claim are_possible(questions, state.covers_for(questions), result.suggestions())
  claim every found: Evidence {
    if result.cites(found) { counts(state, viewer.id(), now, found) }
  }

  history = access.history(state, viewer)
  freshness = state.freshness_of(questions.map(question => question.fact))
  screened = screening.screen(questions, history, freshness, state.covers_for(questions), now)

  // What was screened leaves out only statements about facts that no question asks about.
  spec said = unexpired(history, freshness, now).map(found => found.statement)
  spec all = all_that_counts(state, viewer.id(), now)

  prove every statement in said { all.has(statement) }
  prove every form_id: Text {
    every statement in counted_in(state, viewer.id(), form_id, now) {
      if freshness.has(statement.fact) { evidence.is_unexpired(history, freshness, now, statement) }
    }
  }

  prove every question in questions {
    every finding: Finding {
      said_about(said, question.fact).has(finding) == said_about(all, question.fact).has(finding)
    }
  }

  proof only_what_is_asked_about_matters(
    screened,
    questions,
    said,
    all,
    state.covers_for(questions),
  )

  screened
}

// What one of the viewer's applications still implies.
pub fn still_counted(state: State, viewer: Viewer, form_id: Str, now: Moment) -> List<Evidence> {
  claim if succeeds {
    every found in result {
      found.form == form_id and counts(state, viewer.id(), now, found)
    }
  }

  claim if succeeds {
    state.application(viewer.id(), form_id) is some(sent) and every each in sent.remembered {
      if is_fresh_by(state, sent, each.statement, now) {
        any found in result {
          found.question == each.question and found.statement == each.statement
        }
      }
    }
  }

  sent = access.own_application(state, viewer, form_id)
  freshness = state.freshness_of(sent.remembered.map(each => each.statement.fact))
  unexpired_in(form_id, sent, freshness, now)
}

// Stops suggesting from one answer.
pub fn forget(edit state: State, viewer: Viewer, form_id: Str, question: Int) {
  claim has_only_forgotten(state, old state, viewer.id())
  claim if succeeds {
    every id: Text {
      every each: Remembered {
        is_that_answer = id == form_id and each.question == question
        remembers(state, viewer.id(), id, each)
          == (remembers(old state, viewer.id(), id, each) and not is_that_answer)
      }
    }
  }

  claim if (old state).is_valid() {
    succeeds
      == ((old state).application(viewer.id(), form_id) is some(sent)
        and any confirmed in sent.answers { confirmed.question == question })
  }

  var sent = access.own_application(state, viewer, form_id)
  if not sent.answers.any(each => each.question == question) { fail error.not_found() }
  sent.forget(question)
  save_remainder(edit state, viewer, form_id, sent)
}

// The applicant says that this answer is right about one option, or about its number if `option` is
// none. Of a "yes" to any of several, `option` is the one that's held. Whatever contradicts that is
// forgotten.
pub fn keep(
  edit state: State,
  viewer: Viewer,
  form_id: Str,
  question: Int,
  option: Text?,
  now: Moment,
) {
  spec said = counted_from(old state, viewer.id(), form_id, question, now)

  claim has_only_forgotten(state, old state, viewer.id())
  claim if (old state).is_valid() {
    succeeds == any statement in said { is_about(statement.says, option) }
  }

  claim if fails and (old state).is_valid() { identical(state, old state) }

  // It forgets all that contradicts what's kept, and nothing else. So that still counts, and no one
  // statement contradicts it.
  claim if succeeds and (old state).is_valid() {
    any kept in said {
      is_about(kept.says, option)
        and is_cleared(state, old state, viewer.id(), as_chosen(kept, option))
        and is_unopposed(state, viewer.id(), now, kept)
    }
  }

  statement = statement_to_keep(state, viewer, form_id, question, option, now)
  says: Finding = match (statement.says, option) {
    (:holds_any(_), some(held)) => :holds(held)
    else => statement.says
  }

  covers = state.read_fact(statement.fact, fact => copy fact.covers)
  forget_contradictions(edit state, viewer, Kept(Statement { fact: statement.fact, says }, covers))
  prove if (old state).is_valid() { is_unopposed(state, viewer.id(), now, statement) } by {
    clearing_ends_the_conflict(state, old state, viewer.id(), form_id, statement, option, now)
  }
}

fn statement_to_keep(
  state: State,
  viewer: Viewer,
  form_id: Str,
  question: Int,
  option: Text?,
  now: Moment,
) -> Frozen<Statement> {
  spec said = counted_from(state, viewer.id(), form_id, question, now)

  claim if succeeds { said.has(result) and is_about(result.says, option) }
  claim if fails and state.is_valid() {
    every statement in said { not is_about(statement.says, option) }
  }

  statements = still_counted(state, viewer, form_id, now)
    .filter(found => found.question == question)
    .map(found => found.statement)

  prove every statement in statements { said.has(statement) }
  prove every statement in said { statements.has(statement) }
  if statements.is_empty() { fail error.not_found() }
  if statements.all(statement => (statement.says is :within(_)) != (option is none)) {
    fail error.new(
      422,
      "name an option to keep a checklist's answer, and none to keep a number's",
      code: "bad_option",
    )
  }

  error.found(statements.first_where(statement => match option {
    some(named) => statement.says.options().has(named)
    none => statement.says is :within(_)
  }))
}

fn forget_contradictions(edit state: State, viewer: Viewer, kept: Kept) {
  claim has_only_forgotten(state, old state, viewer.id())
  claim if (old state).is_valid() { succeeds }
  claim spares_what_agrees(state, old state, viewer.id(), kept)
  claim if succeeds {
    every form_id: Text { has_no_contradiction(state, viewer.id(), form_id, kept) }
  }

  keys = state.applications.all().under(viewer.id()).keys()
  for done, (_, form_id) in keys {
    invariant has_only_forgotten(state, old state, viewer.id())
    invariant spares_what_agrees(state, old state, viewer.id(), kept)
    invariant every i in 0..done { has_no_contradiction(state, viewer.id(), keys[i].1, kept) }

    var sent = access.own_application(state, viewer, form_id)
    count_before = sent.remembered.size
    sent.forget_contradictions(kept)
    if sent.remembered.size < count_before { save_remainder(edit state, viewer, form_id, sent) }
  }
}

// Replaces one of the viewer's applications with what's left of it.
fn save_remainder(edit state: State, viewer: Viewer, form_id: Str, take sent: Application) {
  proved require state.applications.row(viewer.key(form_id))?.owner == some(viewer.id())
  proved require state.application(viewer.id(), form_id) is some(earlier)
    and sent.is_left_of(earlier)
  claim has_only_forgotten(state, old state, viewer.id())
  claim state.application(viewer.id(), form_id) == some(old sent)
  claim every other: Text {
    other == form_id
      or state.application(viewer.id(), other) == (old state).application(viewer.id(), other)
  }

  state.applications.put(viewer.key(form_id), Private(viewer.id(), sent))
}
