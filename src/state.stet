// The stored data, and the rules that every change to it has to pass.
import server/private_rows { Private }
import server/saved_state { Tx }
import server/store
import ./application { Application, Confirmed, are_choices, means_the_same, would_confirm }
import ./covering { Coverings }
import ./evidence { Freshness }
import ./fact { Fact }
import ./form { Form }
import ./meaning { Person }
import ./question { Question }

pub const staff_role = 1
pub const admin_role = 2

pub data FormIndexes { employer: store.Index<Text> }

pub FormIndexes is store.Indexes<Text, Form> {
  fn add_keys(edit self, _id: Text, form: Form) { @employer.add(form.employer) }
}

pub data ApplicationIndexes { form: store.Index<Text> }

pub ApplicationIndexes is store.Indexes<(Text, Text), Private<Application>> {
  fn add_keys(edit self, key: (Text, Text), _row: Private<Application>) { @form.add(key.1) }
}

pub type State {
  pub facts: store.Table<Text, Fact> = store.Table(),
  pub forms: store.Table<Text, Form, store.InMemory, FormIndexes> = store.Table(),

  // By applicant and form. An application is the applicant's own record, so it outlasts its form.
  pub applications: store.Table<(
    Text,
    Text,
  ), Private<Application>, store.InMemory, ApplicationIndexes> = store.Table(),

  // A copy of each form that has applications, so that its applicants can read them once it's
  // deleted. It isn't in each application, since a keep may rewrite 1,000 of those in one change.
  // Nor is it made as the form is deleted, which has to work on a full server.
  pub form_copies: store.Table<Text, Form> = store.Table(),
}

pub State is store.Tables

pub const database = saved_state.Database<State>.new()

// What's stored for an applicant and a form. Only claims can look inside a row this way.
pub spec fn State.application(self, applicant: Str, form_id: Str) -> Application? {
  stored = try @applications.row((applicant, form_id))
  stored.read(private_rows.read_as(stored.owner))
}

spec fn State.is_applied_to(self, form_id: Str) -> Bool {
  any applicant: Text { @application(applicant, form_id) is not none }
}

pub fn State.can_ask(self, question: Question) -> Bool {
  @facts.read(question.fact, fact => question.ask.suits(fact)) == true
}

pub fn State.has_applications_to(self, form_id: Str) -> Bool {
  claim result == @is_applied_to(form_id)

  @applications.count_by(it => it.form, form_id) > 0
}

// Reads part of the form that an application answers. An application that's older than
// `form_copies` may have only the form itself, and so gets none once that's deleted.
pub inline fn State.read_answered_form<T: Owned>(self, id: Str, part: fn(Form) -> T) -> T? {
  @form_copies.read(id, part) else @forms.read(id, part)
}

// Reads part of a fact that a stored row names. A whole one may have 2,000 names to copy.
pub inline fn State.read_fact<T: Owned>(self, id: Str, part: fn(Fact) -> T) -> T {
  @facts.read(id, part) else panic("a fact is never removed")
}

pub fn State.freshness_of(self, fact_ids: [Text]) -> Freshness {
  claim every id in fact_ids { result.has(id) }
  claim every id, days in result { @facts.row(id)?.fresh_days == some(days) }

  Map.of(fact_ids, id => (id, @read_fact(id, fact => fact.fresh_days)))
}

// The covers of each fact that the questions ask about.
pub fn State.coverings_for(self, questions: [Question]) -> Coverings {
  claim every question in questions { result.has(question.fact) }
  claim every id, covers in result {
    @facts.row(id) is some(fact) and identical(fact.covers, covers)
  }

  fact_ids = Set.of(questions.map(question => question.fact)).keys()
  Map.of(fact_ids, id => (id, @read_fact(id, fact => copy fact.covers)))
}

// `form` is the one that it answers, which is copied unless it already has been.
pub fn State.save_application(
  edit self,
  key: (Text, Text),
  take sent: Application,
  take form: Form,
) {
  @applications.put(key, Private(key.0, sent))
  if not @form_copies.has(key.1) { @form_copies.insert(key.1, form) }
}

// The form's copy goes with its last application.
pub fn State.remove_application(edit self, key: (Text, Text)) {
  @applications.remove(key)
  if not @has_applications_to(key.1) { @form_copies.remove(key.1) }
}

// Deletes a removed member's rows. The library calls it as that member.
pub fn State.remove_member(edit self, edit tx: Tx, _member_id: Str) {
  // All of theirs go, and nobody else's.
  claim every key: (Text, Text) {
    identical(
      @applications.row(key),
      if key.0 == tx.user_id { none } else { (old self).applications.row(key) },
    )
  }

  claim every id: Text {
    form = (old self).forms.row(id)
    identical(@forms.row(id), if form?.employer == some(tx.user_id) { none } else { form })
  }

  claim every id: Text { @has_copy_left_of(old self, id) }

  // A new table won't compile until it's listed here.
  State { facts: _, forms: _, applications: _, form_copies: _ } = self
  own_keys = @applications.all().under(tx.user_id).keys()
  for done, own_key in own_keys {
    invariant every key: (Text, Text) {
      identical(
        @applications.row(key),
        if own_keys[..done].has(key) { none } else { (old self).applications.row(key) },
      )
    }

    invariant every id: Text { @has_copy_left_of(old self, id) }

    @remove_application(own_key)
  }

  own_forms = @forms.all_with_key(it => it.employer, tx.user_id).keys()
  for done, form_id in own_forms {
    invariant every id: Text {
      identical(
        @forms.row(id),
        if own_forms[..done].has(id) { none } else { (old self).forms.row(id) },
      )
    }

    @forms.remove(form_id)
  }
}

pub State is saved_state.Stored {
  keeps_members = true

  fn rules(before: State, after: State, edit tx: Tx) {
    // A new table won't compile until it's listed here.
    State { facts, forms, applications, form_copies } = after

    only_staff = facts.all_changes(before.facts, (_, _, _) => tx.role >= staff_role)
    kept_only_staff = tx.keeps_rule("only staff define facts", only_staff)
    proved require kept_only_staff

    facts_only_grow = facts.all_changes(before.facts, (_, old_fact, new_fact) => {
      earlier = old_fact else return true
      new_fact is some(revised) and earlier.may_become(revised)
    })

    kept_facts_only_grow = tx.keeps_rule("a fact keeps its kind and its options", facts_only_grow)
    proved require kept_facts_only_grow

    covers_stay = facts.all_changes(before.facts, (_, old_fact, new_fact) => {
      earlier = old_fact else return true
      new_fact is some(revised) and earlier.covers_alike(revised)
    })

    kept_covers_stay = tx.keeps_rule("a fact's earlier options cover the same", covers_stay)
    proved require kept_covers_stay

    only_own_forms = forms.all_old_rows(before.forms, form => form.employer == tx.user_id)
      and forms.all_new_values(before.forms, form => form.employer, id => id == tx.user_id)

    kept_only_own_forms =
      tx.keeps_rule("only its employer can add or remove a form", only_own_forms)
    proved require kept_only_own_forms

    forms_are_fixed = forms.all_changes(
      before.forms,
      (_, old_form, new_form) => old_form is none or new_form is none,
    )

    kept_forms_are_fixed = tx.keeps_rule("a form is never edited", forms_are_fixed)
    proved require kept_forms_are_fixed

    questions_suit = forms.all_new_values(
      before.forms,
      form => form.questions,
      questions => questions.all(question => after.can_ask(question)),
    )

    kept_questions_suit = tx.keeps_rule("a question suits its fact", questions_suit)
    proved require kept_questions_suit

    // An application outlasts its form, and would pass to a new one that had the same id.
    forms_are_new = forms.all_changes(before.forms, (id, _, new_form) => {
      new_form is none or not after.has_applications_to(id)
    })

    kept_forms_are_new = tx.keeps_rule("a new form has no applications", forms_are_new)
    proved require kept_forms_are_new

    tx.guard_rule(
      "an employer has at most 1,000 forms",
      forms.count_by(it => it.employer, tx.user_id) <= 1_000,
      message: "You have too many forms. Delete one first.",
    )

    only_own_applications = applications.all_changes(
      before.applications,
      ((applicant, _), _, row) => applicant == tx.user_id
        and (row is none or row?.owner == applicant),
    )

    kept_only_own_applications =
      tx.keeps_rule("only its applicant can change an application", only_own_applications)
    proved require kept_only_own_applications

    tx.guard_rule(
      "an applicant has at most 1,000 applications",
      applications.count_under(tx.user_id) <= 1_000,
      message: "You have too many applications. Withdraw one first.",
    )

    copies_are_true = form_copies.all_changes(before.form_copies, (id, _, new_copy) => {
      new_copy is none or new_copy == forms.get(id)
    })

    kept_copies_are_true = tx.keeps_rule("a form's copy is the same as the form", copies_are_true)
    proved require kept_copies_are_true

    // An application that's older than this table may have no copy.
    copies_last = form_copies.all_changes(
      before.form_copies,
      (id, _, _) => after.has_copy_as_needed(id),
    )
      and applications.all_changes(before.applications, ((_, id), old_row, _) => {
        after.has_copy_as_needed(id) or (old_row is not none and not form_copies.has(id))
      })

    kept_copies_last =
      tx.keeps_rule("a form's copy lasts just as long as its applications", copies_last)
    proved require kept_copies_last

    // These two never run, since keeping one answer may rewrite a quarter of a million statements.
    if not tx.skips_proof {
      proved require only_confirms_or_forgets(before, after, tx.now)
      proved require if before.is_valid() { after.is_valid() }
    }
  }
}

// Whether the form's copy is as it was, unless its last application has gone and so has it.
spec fn State.has_copy_left_of(self, before: State, form_id: Str) -> Bool {
  is_emptied = before.is_applied_to(form_id) and not @is_applied_to(form_id)
  identical(
    @form_copies.row(form_id),
    if is_emptied { none } else { before.form_copies.row(form_id) },
  )
}

fn State.has_copy_as_needed(self, form_id: Str) -> Bool {
  @form_copies.has(form_id) == @has_applications_to(form_id)
}

// Whether each application is either confirmed now, with a copy of its form and all that it implies
// remembered, or is as it was but for what's been forgotten.
spec fn only_confirms_or_forgets(before: State, after: State, now: Moment) -> Bool {
  every applicant: Text {
    every form_id: Text {
      if after.application(applicant, form_id) is some(sent) {
        (before.application(applicant, form_id) is some(earlier) and sent.is_left_of(earlier))
          or (after.forms.row(form_id) is some(form)
            and after.form_copies.row(form_id) is not none
            and sent.confirmed_at == now
            and are_choices(form.questions, sent.answers)
            and could_be_true(after.facts, form.questions, sent.answers)
            and means_the_same(sent.remembered, form.questions, sent.answers))
      }
    }
  }
}

// Whether someone could give all of the answers, by the covers that are stored.
pub spec fn could_be_true(
  facts: store.Table<Text, Fact>,
  questions: [Question],
  answers: [Confirmed],
) -> Bool {
  opaque

  every question in questions {
    facts.row(question.fact) is some(fact) and any person: Person {
      person.respects(fact.covers) and would_confirm(person, question.fact, questions, answers)
    }
  }
}

// Whether each application is under its owner's key, agrees with itself, and remembers only what
// its answers imply. Once its form is deleted there's nothing to compare it with, but then it can
// only forget.
pub spec fn State.is_valid(self) -> Bool {
  every applicant: Text {
    every form_id: Text {
      if @application(applicant, form_id) is some(sent) {
        @applications.row((applicant, form_id))?.owner == some(applicant)
          and sent.is_coherent()
          and if @forms.row(form_id) is some(form) {
            sent.remembers_only_its_answers(form.questions)
          }
      }
    }
  }
}

pub proof fn new_state_is_valid() { claim State {}.is_valid() }
