// The rules that every change to the tables has to pass.
part of state

pub State is saved_state.Stored {
  keeps_members = true

  fn rules(before: State, after: State, edit tx: Tx) {
    // A new table won't compile until it's listed here.
    State { facts: _, forms, applications, form_copies: _ } = after

    // Each of these is checked on every change, and it's proved that no route can break it. They
    // don't share a helper, since `stet review` then wouldn't raise the alarm if one were removed.
    by_staff = tx.keeps_rule("only staff define facts", only_staff_change_facts(before, after, tx))
    proved require by_staff

    grow = tx.keeps_rule("a fact keeps its kind and its options", facts_only_grow(before, after))
    proved require grow

    stay = tx.keeps_rule("a fact's earlier options cover the same", covers_stay(before, after))
    proved require stay

    by_employer =
      tx.keeps_rule("only its employer can add or remove a form", only_own_forms(before, after, tx))
    proved require by_employer

    fixed = tx.keeps_rule("a form is never edited", forms_are_fixed(before, after))
    proved require fixed

    suit = tx.keeps_rule("a question suits its fact", questions_suit(before, after))
    proved require suit

    new = tx.keeps_rule("a new form has no applications", forms_are_new(before, after))
    proved require new

    by_applicant = tx.keeps_rule(
      "only its applicant can change an application",
      only_own_applications(before, after, tx),
    )
    proved require by_applicant

    same = tx.keeps_rule("a form's copy is the same as the form", copies_are_true(before, after))
    proved require same

    last = tx.keeps_rule(
      "a form's copy lasts just as long as its applications",
      copies_last(before, after),
    )
    proved require last

    // An honest request can go over a quota, so these are checked and not proved.
    tx.guard_rule(
      "an employer has at most 1,000 forms",
      forms.count_by(it => it.employer, tx.user_id) <= 1_000,
      message: "You have too many forms. Delete one first.",
    )

    tx.guard_rule(
      "an applicant has at most 1,000 applications",
      applications.count_under(tx.user_id) <= 1_000,
      message: "You have too many applications. Withdraw one first.",
    )

    // These two never run, since keeping one answer may rewrite a quarter of a million statements.
    if not tx.skips_proof {
      proved require only_confirms_or_forgets(before, after, tx.now)
      proved require if before.is_valid() { after.is_valid() }
    }
  }
}

fn only_staff_change_facts(before: State, after: State, tx: Tx) -> Bool {
  after.facts.all_changes(before.facts, (_, _, _) => tx.role >= staff_role)
}

fn facts_only_grow(before: State, after: State) -> Bool {
  after.facts.all_changes(before.facts, (_, old_fact, new_fact) => {
    earlier = old_fact else return true
    new_fact is some(revised) and earlier.may_become(revised)
  })
}

fn covers_stay(before: State, after: State) -> Bool {
  after.facts.all_changes(before.facts, (_, old_fact, new_fact) => {
    earlier = old_fact else return true
    new_fact is some(revised) and earlier.covers_alike(revised)
  })
}

fn only_own_forms(before: State, after: State, tx: Tx) -> Bool {
  after.forms.all_old_rows(before.forms, form => form.employer == tx.user_id)
    and after.forms.all_new_values(before.forms, form => form.employer, id => id == tx.user_id)
}

fn forms_are_fixed(before: State, after: State) -> Bool {
  after.forms.all_changes(before.forms, (_, old_form, new_form) => {
    old_form is none or new_form is none
  })
}

fn questions_suit(before: State, after: State) -> Bool {
  after.forms.all_new_values(
    before.forms,
    form => form.questions,
    questions => questions.all(question => after.can_ask(question)),
  )
}

// An application outlasts its form, and would pass to a new one that had the same id.
fn forms_are_new(before: State, after: State) -> Bool {
  after.forms.all_changes(before.forms, (id, _, new_form) => {
    new_form is none or not after.has_applications_to(id)
  })
}

fn only_own_applications(before: State, after: State, tx: Tx) -> Bool {
  after.applications.all_changes(before.applications, ((applicant, _), _, row) => {
    applicant == tx.user_id and (row is none or row?.owner == applicant)
  })
}

fn copies_are_true(before: State, after: State) -> Bool {
  after.form_copies.all_changes(before.form_copies, (id, _, new_copy) => {
    new_copy is none or new_copy == after.forms.get(id)
  })
}

// A form has a copy just when it has applications. A change to either table could break that.
fn copies_last(before: State, after: State) -> Bool {
  changed_copies_are_needed(before, after) and changed_applications_are_copied(before, after)
}

// A copy is only made for an application, and only dropped once there's none.
fn changed_copies_are_needed(before: State, after: State) -> Bool {
  after.form_copies.all_changes(before.form_copies, (id, _, _) => {
    after.form_copies.has(id) == after.has_applications_to(id)
  })
}

// A new application has a copy, and the last one to go leaves none. One that was already there may
// be older than `form_copies`, so it may be changed or removed without one.
fn changed_applications_are_copied(before: State, after: State) -> Bool {
  after.applications.all_changes(before.applications, ((_, id), old_row, _) => {
    if after.form_copies.has(id) {
      after.has_applications_to(id)
    } else {
      old_row is not none or not after.has_applications_to(id)
    }
  })
}
