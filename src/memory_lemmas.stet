// Steps in the proofs of memory.stet's claims.
part of memory

proof fn clearing_ends_the_conflict(
  state: State,
  before: State,
  applicant: Str,
  form_id: Str,
  kept: Frozen<Statement>,
  option: Text?,
  now: Moment,
) {
  require before.is_valid() and has_only_forgotten(state, before, applicant)
  require counted_in(before, applicant, form_id, now).has(kept)
  require is_about(kept.says, option)
  require is_cleared(state, before, applicant, as_chosen(kept, option))

  claim is_unopposed(state, applicant, now, kept)

  chosen = as_chosen(kept, option)
  prove every person: Person {
    if is_true_of(chosen.says, person) { is_true_of(kept.says, person) }
  }

  prove every other: Statement {
    if clash(state, kept, other) { clash(before, chosen, other) }
  }

  prove not clash(before, chosen, kept) by {
    if before.facts.row(kept.fact) is some(fact) { someone_could_say_it(chosen.says, fact.covers) }
  }

  if before.application(applicant, form_id) is some(earlier) {
    prove any each in earlier.remembered { each.statement == kept }
    prove every each in earlier.remembered {
      if each.statement == kept { remembers(state, applicant, form_id, each) }
    }

    prove state.application(applicant, form_id) is some(sent)
      and sent.confirmed_at == earlier.confirmed_at
    prove counted_in(state, applicant, form_id, now).has(kept)
  }
}

proof fn forgetting_keeps_the_state_valid(state: State, before: State, applicant: Str) {
  about has_only_forgotten(state, before, applicant)
  claim if has_only_forgotten(state, before, applicant) and before.is_valid() { state.is_valid() }
}

proof fn only_what_is_asked_about_matters(
  screened: Screening,
  questions: [Question],
  said: [Frozen<Statement>],
  all: [Frozen<Statement>],
  covers_by_fact: CoversByFact,
) {
  require screened.is_right(questions, said, covers_by_fact)
  require every question in questions {
    every finding: Finding {
      said_about(said, question.fact).has(finding) == said_about(all, question.fact).has(finding)
    }
  }

  claim screened.is_right(questions, all, covers_by_fact)

  prove every question in questions {
    if covers_by_fact.get(question.fact) is some(covers) {
      meaning.carries_over(
        said_about(said, question.fact),
        said_about(all, question.fact),
        covers,
        question.ask,
      )
    }
  } by {
    if covers_by_fact.get(question.fact) is some(covers) {
      same_findings_give_the_same(
        said_about(said, question.fact),
        said_about(all, question.fact),
        covers,
        question.ask,
      )
    }
  }
}
