// The terms that claims about the tables use. None of this runs.
part of state

// What's stored for an applicant and a form. Only claims can look inside a row this way.
pub spec fn State.application(self, applicant: Str, form_id: Str) -> Application? {
  stored = try @applications.row((applicant, form_id))
  stored.read(private_rows.read_as(stored.owner))
}

spec fn State.is_applied_to(self, form_id: Str) -> Bool {
  any applicant: Text { @application(applicant, form_id) is not none }
}

// Whether the form's copy is as it was, unless its last application has gone and so has it.
spec fn State.has_copy_left_of(self, before: State, form_id: Str) -> Bool {
  is_emptied = before.is_applied_to(form_id) and not @is_applied_to(form_id)
  identical(
    @form_copies.row(form_id),
    if is_emptied { none } else { before.form_copies.row(form_id) },
  )
}

// Whether each application is either confirmed now, with a copy of its form and all that it implies
// remembered, or is as it was but for what's been forgotten.
spec fn only_confirms_or_forgets(before: State, after: State, now: Moment) -> Bool {
  every applicant: Text {
    every form_id: Text {
      if after.application(applicant, form_id) is some(sent) {
        (before.application(applicant, form_id) is some(earlier) and sent.is_left_of(earlier))
          or (after.forms.row(form_id) is some(form)
            and after.form_copies.row(form_id) is not none
            and sent.confirmed_at == now
            and are_choices(form.questions, sent.answers)
            and could_be_true(after.facts, form.questions, sent.answers)
            and means_the_same(sent.remembered, form.questions, sent.answers))
      }
    }
  }
}

// Whether someone could give all of the answers, by the covers that are stored.
pub spec fn could_be_true(
  facts: store.Table<Text, Fact>,
  questions: [Question],
  answers: [Confirmed],
) -> Bool {
  opaque

  every question in questions {
    facts.row(question.fact) is some(fact) and any person: Person {
      person.respects(fact.covers) and would_confirm(person, question.fact, questions, answers)
    }
  }
}

// Whether each application is under its owner's key, agrees with itself, and remembers only what
// its answers imply. Once its form is deleted there's nothing to compare it with, but then it can
// only forget.
pub spec fn State.is_valid(self) -> Bool {
  every applicant: Text {
    every form_id: Text {
      if @application(applicant, form_id) is some(sent) {
        @applications.row((applicant, form_id))?.owner == some(applicant)
          and sent.is_coherent()
          and if @forms.row(form_id) is some(form) {
            sent.remembers_only_its_answers(form.questions)
          }
      }
    }
  }
}

pub proof fn new_state_is_valid() { claim State {}.is_valid() }
