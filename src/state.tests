// These tests break each rule in `State.rules` on purpose. The routes never do, so nothing else
// would notice if a rule were weakened or removed.

fn licenses(take options: fact.Options) -> Fact {
  Fact { label: "Licenses", kind: :options(options), fresh_days: 30 }
}

fn form_by(employer: Str, option: fact.OptionName = "car") -> Form {
  questions: List<Question> = [Question { fact: "licenses", ask: :checklist([option]) }]
  Form { employer, employer_name: employer, title: "Driver", questions }
}

fn application_by(name: Str) -> Application {
  Application { applicant_name: name, confirmed_at: Moment.epoch(), answers: [], remembered: [] }
}

// Saves an application as the server does.
fn State.apply(edit self, applicant: Str, form_id: Str) {
  form = @forms.get(form_id) else panic("there's such a form")
  @save_application((applicant, form_id), application_by(applicant), form)
}

fn row_of(name: Str) -> Private<Application> { Private(name, application_by(name)) }

fn sample_state() -> State {
  var state = State {}
  state.facts.put("licenses", licenses(["car"]))
  state.forms.put("driver", form_by("acme"))
  state.apply("ann", "driver")
  state
}

// Returns whether the rules let a member make this edit. Only "admin" is staff.
fn is_allowed(user_id: Str, before: State = sample_state(), make_edit: fn(edit State)) -> Bool {
  role = if user_id == "admin" { staff_role } else { 0 }
  var after = copy before, tx = saved_state.fake_tx(user_id, Moment.epoch(), role)
  make_edit(edit after)
  saved_state.run_rules(before, after, edit tx)
  tx.broken_rule is none
}

test "only staff define facts" {
  expect is_allowed("admin", state => state.facts.put("permits", licenses(["work"])))
  expect not is_allowed("ann", state => state.facts.put("permits", licenses(["work"])))
}

test "a fact keeps its kind and its options" {
  expect is_allowed("admin", state => state.facts.put("licenses", licenses(["car", "bus"])))
  expect not is_allowed("admin", state => state.facts.put("licenses", licenses(["bus"])))
  expect not is_allowed("admin", state => state.facts.remove("licenses"))
}

test "a fact's earlier options cover the same" {
  both = licenses(["car", "bus"])
  covering = Fact { ..both, covers: Map.of_pairs([("bus", ["car"])]) }
  expect is_allowed("admin", state => state.facts.put("licenses", covering))

  var before = State {}, after = State {}
  var tx = saved_state.fake_tx("admin", Moment.epoch(), staff_role)
  before.facts.put("licenses", both)
  after.facts.put("licenses", covering)
  saved_state.run_rules(before, after, edit tx)
  expect tx.broken_rule is not none
}

test "only its employer can add or remove a form" {
  expect is_allowed("acme", state => state.forms.put("other", form_by("acme")))
  expect is_allowed("acme", state => state.forms.remove("driver"))
  expect not is_allowed("ann", state => state.forms.put("other", form_by("acme")))
  expect not is_allowed("ann", state => state.forms.remove("driver"))
}

test "a form is never edited" {
  edited = Form { ..form_by("acme"), title: "Cook" }
  expect not is_allowed("acme", state => state.forms.put("driver", edited))
}

test "a question suits its fact" {
  expect not is_allowed("acme", state => state.forms.put("other", form_by("acme", "bus")))
}

test "a new form has no applications" {
  expect not is_allowed("ann", state => {
    state.forms.put("reused", form_by("ann"))
    state.apply("ann", "reused")
  })
}

test "an employer has at most 1,000 forms" {
  count = each(1_000, 1_001)
  allowed = is_allowed("acme", state => {
    for i in 1..count { state.forms.put("{i}", form_by("acme")) }
  })

  expect allowed == (count == 1_000)
}

test "a removed employer's forms are deleted, and nobody else's are" {
  var state = sample_state(), tx = saved_state.fake_tx("acme", Moment.epoch())
  state.forms.put("other", form_by("bolt"))
  state.remove_member(edit tx, "acme")
  expect state.forms.all().keys() == ["other"]
}

test "only its applicant can change an application" {
  expect is_allowed("ann", state => state.remove_application(("ann", "driver")))
  expect is_allowed("bo", state => state.apply("bo", "driver"))
  expect not is_allowed(each("acme", "admin"), state => state.remove_application(("ann", "driver")))
  expect not is_allowed("bo", state => state.applications.put(("bo", "driver"), row_of("ann")))
}

test "a form's copy is the same as the form" {
  edited = Form { ..form_by("acme"), title: "Cook" }
  expect not is_allowed("acme", state => state.form_copies.put("driver", edited))
}

test "a form's copy lasts just as long as its applications" {
  expect not is_allowed("acme", state => state.form_copies.remove("driver"))
  expect not is_allowed("ann", state => state.applications.remove(("ann", "driver")))
  expect not is_allowed("ann", state => state.applications.put(("ann", "other"), row_of("ann")))
  expect not is_allowed("acme", state => {
    state.forms.put("other", form_by("acme"))
    state.form_copies.put("other", form_by("acme"))
  })
}

test "an applicant has at most 1,000 applications" {
  count = each(1_000, 1_001)
  var before = sample_state()
  for i in 1..count { before.forms.put("{i}", form_by("bolt")) }
  allowed = is_allowed("ann", before: before, state => {
    for i in 1..count { state.apply("ann", "{i}") }
  })

  expect allowed == (count == 1_000)
}

test "a removed applicant's applications are deleted, and nobody else's are" {
  var state = sample_state(), tx = saved_state.fake_tx("ann", Moment.epoch())
  state.apply("bo", "driver")
  state.remove_member(edit tx, "ann")
  expect state.applications.all().keys() == [("bo", "driver")]
}
