// Steps in the proofs of memory.stet's claims.
part of memory

proof fn clearing_ends_the_conflict(
  state: State,
  before: State,
  applicant: Str,
  form_id: Str,
  kept: Frozen<Statement>,
  option: Text?,
  now: Moment,
) {
  require before.is_valid() and has_only_forgotten(state, before, applicant)
  require counted_in(before, applicant, form_id, now).has(kept)
  require is_about(kept.says, option)
  require is_cleared(state, before, applicant, as_chosen(kept, option))

  claim is_unopposed(state, applicant, now, kept)

  if before.application(applicant, form_id) is some(earlier) {
    prove any each in earlier.remembered { each.statement == kept }
    prove every each in earlier.remembered {
      if each.statement == kept { remembers(state, applicant, form_id, each) }
    }

    prove state.application(applicant, form_id) is some(sent)
      and sent.confirmed_at == earlier.confirmed_at
    prove counted_in(state, applicant, form_id, now).has(kept)
  }
}

proof fn forgetting_keeps_the_state_valid(state: State, before: State, applicant: Str) {
  about has_only_forgotten(state, before, applicant)
  claim if has_only_forgotten(state, before, applicant) and before.is_valid() { state.is_valid() }
}
