// Steps in the proofs of memory.stet's claims.
part of memory

proof fn clearing_ends_the_conflict(
  state: State,
  before: State,
  applicant: Str,
  form_id: Str,
  question: Int,
  now: Moment,
) {
  spec kept = counted_from(before, applicant, form_id, question, now)

  require before.is_valid() and has_only_forgotten(state, before, applicant)
  require every id: Text { is_cleared(state, before, applicant, id, kept) }

  claim is_unopposed(state, applicant, now, kept)

  if before.application(applicant, form_id) is some(earlier) {
    prove earlier.is_coherent()
    prove every statement in kept {
      any each in earlier.remembered { each.statement == statement }
    }

    prove is_cleared(state, before, applicant, form_id, kept)
    prove every each in earlier.remembered { agrees_with_all(each.statement, kept) }
    prove every each in earlier.remembered { remembers(state, applicant, form_id, each) }
    prove state.application(applicant, form_id) is some(sent)
      and sent.confirmed_at == earlier.confirmed_at
    prove every statement in kept { counted_in(state, applicant, form_id, now).has(statement) }
  }

  prove every id: Text {
    every other in counted_in(state, applicant, id, now) { agrees_with_all(other, kept) }
  } by {
    prove is_cleared(state, before, applicant, id, kept)
    if state.application(applicant, id) is some(sent) {
      prove every each in sent.remembered { remembers(state, applicant, id, each) }
      prove every each in sent.remembered { agrees_with_all(each.statement, kept) }
    }
  }
}

proof fn forgetting_keeps_the_state_valid(state: State, before: State, applicant: Str) {
  about has_only_forgotten(state, before, applicant)
  claim if has_only_forgotten(state, before, applicant) and before.is_valid() { state.is_valid() }
}
