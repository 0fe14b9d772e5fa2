// An employer can time their list, so the work that it takes mustn't depend on what's private.
// These tests count the bytes that it allocates, which unlike its time are the same in every run.
import sim
import ./memory
import ./question { Question }

fn viewer_named(id: Str) -> Viewer { writer_for(saved_state.fake_tx(id, Moment.epoch())) }

// Each employer has one form, whose id is their name.
fn state_with_forms(questions: List<Question>) -> State {
  var state = State {}
  for employer in ["acme", "bolt"] {
    state.forms.put(employer, Form { employer, employer_name: employer, title: "Job", questions })
  }

  state
}

fn apply(edit state: State, applicant: Str, form_id: Str, answers: [Confirmed]) {
  form = state.forms.get(form_id) else panic("there's such a form")
  sent = application.confirm(form.questions, answers, applicant, Moment.epoch())
  state.applications.put((applicant, form_id), Private(applicant, sent))
}

fn cost_of_acmes_list(state: State) -> Int {
  acme = viewer_named("acme")
  sim.bytes_allocated(() => { _ = received_page(state, acme, "acme", Wanted { limit: 1 }) })
}

test "an employer's list costs the same once their applicant has forgotten an answer" {
  var state = state_with_forms([Question { fact: "experience", ask: :at_least(5) }])
  apply(edit state, "ann", "acme", [Confirmed { question: 0, answer: :yes }])
  before = cost_of_acmes_list(state)
  memory.forget(edit state, viewer_named("ann"), "acme", 0)
  expect cost_of_acmes_list(state) == before
}
