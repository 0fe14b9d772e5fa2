// The terms that memory.stet's claims use. None of this runs.
part of memory

spec fn remembers(state: State, applicant: Str, form_id: Str, each: Remembered) -> Bool {
  state.application(applicant, form_id) is some(sent) and sent.remembered.has(each)
}

// Whether the application is younger than the statement's fact allows.
spec fn is_fresh_by(state: State, sent: Application, statement: Statement, now: Moment) -> Bool {
  state.facts.row(statement.fact) is some(fact) and is_fresh(sent, fact.fresh_days, now)
}

// Whether the applicant's application to the form that's named remembers this from the question
// that's named, and it expires when it says, which isn't yet.
spec fn counts(state: State, applicant: Str, now: Moment, found: Evidence) -> Bool {
  state.application(applicant, found.form) is some(sent)
    and state.facts.row(found.statement.fact) is some(fact)
    and is_fresh(sent, fact.fresh_days, now)
    and found.expires_at == sent.confirmed_at + 24h * fact.fresh_days
    and any each in sent.remembered {
      each.question == found.question and each.statement == found.statement
    }
}

// Every unexpired statement in any of the applicant's stored applications, whatever it's about.
spec fn all_that_counts(state: State, applicant: Str, now: Moment) -> [Frozen<Statement>] {
  opaque

  claim every statement in result {
    any form_id: Text { counted_in(state, applicant, form_id, now).has(statement) }
  }

  claim every form_id: Text {
    every statement in counted_in(state, applicant, form_id, now) { result.has(statement) }
  }

  state.applications.entries()
    .filter(entry => entry.0.0 == applicant)
    .flat_map(entry => counted_in(state, applicant, entry.0.1, now))
}

// The unexpired statements that are remembered from one application.
spec fn counted_in(state: State, applicant: Str, form_id: Str, now: Moment) -> [Frozen<Statement>] {
  sent = state.application(applicant, form_id) else return []
  sent.remembered
    .filter(each => is_fresh_by(state, sent, each.statement, now))
    .map(each => each.statement)
}

// The unexpired statements that are remembered from one answer.
spec fn counted_from(
  state: State,
  applicant: Str,
  form_id: Str,
  question: Int,
  now: Moment,
) -> [Frozen<Statement>] {
  sent = state.application(applicant, form_id) else return []
  sent.remembered
    .filter(each => each.question == question and is_fresh_by(state, sent, each.statement, now))
    .map(each => each.statement)
}

// Whether the only difference is that some of this applicant's applications remember less.
spec fn has_only_forgotten(state: State, before: State, applicant: Str) -> Bool {
  identical(state.facts, before.facts)
    and identical(state.forms, before.forms)
    and identical(state.form_copies, before.form_copies)
    and every key: (Text, Text) {
      (row, old_row) = (state.applications.row(key), before.applications.row(key))
      identical(row, old_row)
        or (key.0 == applicant
          and row?.owner == some(applicant)
          and old_row?.owner == some(applicant)
          and state.application(key.0, key.1) is some(sent)
          and before.application(key.0, key.1) is some(earlier)
          and sent.is_left_of(earlier))
    }
}

// Whether the finding is about that option, or about a number if there's none.
spec fn is_about(finding: Finding, option: Text?) -> Bool {
  if option is some(named) { names(finding, named) } else { finding is :within(_) }
}

// What the applicant says by keeping the statement with that option.
spec fn as_chosen(statement: Statement, option: Text?) -> Statement {
  if statement.says is :holds_any(_) and option is some(held) {
    Statement { fact: statement.fact, says: :holds(held) }
  } else {
    statement
  }
}

// Whether nobody could say both, given the covers that are stored for their fact.
spec fn clash(state: State, one: Statement, other: Statement) -> Bool {
  state.facts.row(one.fact) is some(fact) and exclude_each_other(one, other, fact.covers)
}

// Whether each application remembers just what it did before, less what contradicts `kept`.
spec fn is_cleared(state: State, before: State, applicant: Str, kept: Statement) -> Bool {
  every form_id: Text {
    every each: Remembered {
      remembers(state, applicant, form_id, each)
        == (remembers(before, applicant, form_id, each) and not clash(before, kept, each.statement))
    }
  }
}

// Whether `kept` counts, and nothing that counts contradicts it.
spec fn is_unopposed(state: State, applicant: Str, now: Moment, kept: Frozen<Statement>) -> Bool {
  counted = all_that_counts(state, applicant, now)
  counted.has(kept) and every other in counted { not clash(state, kept, other) }
}

// Whether nothing has been forgotten unless it contradicts `kept`.
spec fn spares_what_agrees(state: State, before: State, applicant: Str, kept: Kept) -> Bool {
  every form_id: Text {
    every each: Remembered {
      if remembers(before, applicant, form_id, each)
          and not exclude_each_other(kept.statement, each.statement, kept.covers) {
        remembers(state, applicant, form_id, each)
      }
    }
  }
}

// Whether the application remembers nothing that contradicts `kept`.
spec fn has_no_contradiction(state: State, applicant: Str, form_id: Str, kept: Kept) -> Bool {
  every each: Remembered {
    if remembers(state, applicant, form_id, each) {
      not exclude_each_other(kept.statement, each.statement, kept.covers)
    }
  }
}
