// The stored data. state_rules.stet has the rules that every change to it has to pass.
part state_rules, state_terms

import server/private_rows { Private }
import server/saved_state { Tx }
import server/store
import ./application { Application, Confirmed, are_choices, means_the_same, would_confirm }
import ./covering { CoversByFact }
import ./evidence { Freshness }
import ./fact { Fact }
import ./form { Form }
import ./meaning { Person }
import ./question { Question }

pub const staff_role = 1
pub const admin_role = 2

pub data FormIndexes { employer: store.Index<Text> }

pub FormIndexes is store.Indexes<Text, Form> {
  fn add_keys(edit self, _id: Text, form: Form) { @employer.add(form.employer) }
}

pub data ApplicationIndexes { form: store.Index<Text> }

pub ApplicationIndexes is store.Indexes<(Text, Text), Private<Application>> {
  fn add_keys(edit self, key: (Text, Text), _row: Private<Application>) { @form.add(key.1) }
}

pub type State {
  pub facts: store.Table<Text, Fact> = store.Table(),
  pub forms: store.Table<Text, Form, store.InMemory, FormIndexes> = store.Table(),

  // By applicant and form. An application is the applicant's own record, so it outlasts its form.
  pub applications: store.Table<(
    Text,
    Text,
  ), Private<Application>, store.InMemory, ApplicationIndexes> = store.Table(),

  // A copy of each form that has applications, so that its applicants can read them once it's
  // deleted. It isn't in each application, since a keep may rewrite 1,000 of those in one change.
  // Nor is it made as the form is deleted, which has to work on a full server.
  pub form_copies: store.Table<Text, Form> = store.Table(),
}

pub State is store.Tables

pub const database = saved_state.Database<State>.new()

pub fn State.can_ask(self, question: Question) -> Bool {
  @facts.read(question.fact, fact => question.ask.suits(fact)) == true
}

pub fn State.has_applications_to(self, form_id: Str) -> Bool {
  claim result == @is_applied_to(form_id)

  @applications.count_by(it => it.form, form_id) > 0
}

// Reads part of the form that an application answers. An application that's older than
// `form_copies` may have only the form itself, and so gets none once that's deleted.
pub inline fn State.read_answered_form<T: Owned>(self, id: Str, part: fn(Form) -> T) -> T? {
  @form_copies.read(id, part) else @forms.read(id, part)
}

// Reads part of a fact that a stored row names. A whole one may have 2,000 names to copy.
pub inline fn State.read_fact<T: Owned>(self, id: Str, part: fn(Fact) -> T) -> T {
  @facts.read(id, part) else panic("a fact is never removed")
}

pub fn State.freshness_of(self, fact_ids: [Text]) -> Freshness {
  claim every id in fact_ids { result.has(id) }
  claim every id, days in result { @facts.row(id)?.fresh_days == some(days) }

  Map.of(fact_ids, id => (id, @read_fact(id, fact => fact.fresh_days)))
}

// The covers of each fact that the questions ask about.
pub fn State.covers_for(self, questions: [Question]) -> CoversByFact {
  claim every question in questions { result.has(question.fact) }
  claim every id, covers in result {
    @facts.row(id) is some(fact) and identical(fact.covers, covers)
  }

  fact_ids = Set.of(questions.map(question => question.fact)).keys()
  Map.of(fact_ids, id => (id, @read_fact(id, fact => copy fact.covers)))
}

// `form` is the one that it answers, which is copied unless it already has been.
pub fn State.save_application(
  edit self,
  key: (Text, Text),
  take sent: Application,
  take form: Form,
) {
  @applications.put(key, Private(key.0, sent))
  if not @form_copies.has(key.1) { @form_copies.insert(key.1, form) }
}

// The form's copy goes with its last application.
pub fn State.remove_application(edit self, key: (Text, Text)) {
  @applications.remove(key)
  if not @has_applications_to(key.1) { @form_copies.remove(key.1) }
}

// Deletes a removed member's rows. The library calls it as that member.
pub fn State.remove_member(edit self, edit tx: Tx, _member_id: Str) {
  // All of theirs go, and nobody else's.
  claim every key: (Text, Text) {
    identical(
      @applications.row(key),
      if key.0 == tx.user_id { none } else { (old self).applications.row(key) },
    )
  }

  claim every id: Text {
    form = (old self).forms.row(id)
    identical(@forms.row(id), if form?.employer == some(tx.user_id) { none } else { form })
  }

  claim every id: Text { @has_copy_left_of(old self, id) }

  // A new table won't compile until it's listed here.
  State { facts: _, forms: _, applications: _, form_copies: _ } = self
  own_keys = @applications.all().under(tx.user_id).keys()
  for done, own_key in own_keys {
    invariant every key: (Text, Text) {
      identical(
        @applications.row(key),
        if own_keys[..done].has(key) { none } else { (old self).applications.row(key) },
      )
    }

    invariant every id: Text { @has_copy_left_of(old self, id) }

    @remove_application(own_key)
  }

  own_forms = @forms.all_with_key(it => it.employer, tx.user_id).keys()
  for done, form_id in own_forms {
    invariant every id: Text {
      identical(
        @forms.row(id),
        if own_forms[..done].has(id) { none } else { (old self).forms.row(id) },
      )
    }

    @forms.remove(form_id)
  }
}
