// An employer can time their list, so the work that it takes mustn't depend on what's private.
// These tests count the bytes that it allocates, which unlike its time are the same in every run.
import error
import sim
import server/saved_state
import ./access { Viewer, received_page, writer_for }
import ./application { Confirmed }
import ./fact { Fact }
import ./form { Form }
import ./memory
import ./model { PersonNumber, Ranking, Shape, picked_option }
import ./paging { Wanted }
import ./question { Question }
import ./shortlist { Filter }
import ./state { State }

fn viewer_named(id: Str) -> Viewer { writer_for(saved_state.fake_tx(id, Moment.epoch())) }

// A van's license covers a car's.
const ranking = Ranking { pairs: [(3, 0), none, none] }

// Each employer has one form, whose id is their name.
fn state_with_forms(questions: List<Question>) -> State {
  var state = State {}
  state.facts.put("experience", Fact { label: "Years", kind: :number, fresh_days: 1 })
  kind: fact.Kind = :options(["car", "bus", "truck", "van"])
  covers = ranking.covers()
  state.facts.put("licenses", Fact { label: "Licenses", kind, fresh_days: 1, covers })
  for employer in ["acme", "bolt"] {
    state.forms.put(employer, Form { employer, employer_name: employer, title: "Job", questions })
  }

  state
}

fn apply(edit state: State, applicant: Str, form_id: Str, answers: [Confirmed]) {
  form = state.forms.get(form_id) else panic("there's such a form")
  covers_by_fact = state.covers_for(form.questions)
  sent = application.confirm(form.questions, covers_by_fact, answers, applicant, Moment.epoch())
  state.save_application((applicant, form_id), sent, form)
}

// The full list, and a shortlist by each fact.
fn cost_of_acmes_lists(state: State) -> List<Int> {
  acme = viewer_named("acme")
  filters = [
    Filter {},
    Filter { fact: ["experience"], at_least: [3] },
    Filter { fact: ["licenses"], holds: ["car"] },
  ]

  filters.map(filter => sim.bytes_allocated(() => {
    _ = received_page(state, acme, "acme", [], filter, Wanted { limit: 1 })
  }))
}

test "an employer's list costs the same once their applicant has forgotten an answer" {
  var state = state_with_forms([Question { fact: "experience", ask: :at_least(5) }])
  apply(edit state, "ann", "acme", [Confirmed { question: 0, answer: :yes }])
  before = cost_of_acmes_lists(state)
  memory.forget(edit state, viewer_named("ann"), "acme", 0)
  expect cost_of_acmes_lists(state) == before
}

fn answers_of(person: PersonNumber, questions: [Question]) -> List<Confirmed> {
  speaker = ranking.person(person)
  List.filled_by(questions.size, at => Confirmed {
    question: at,
    answer: speaker.answers(questions[at]),
  })
}

type Applicant = ann | bo
type Employer = acme | bolt
type Position = Int where 0 <= it < 3

// All that an applicant can do without Acme's knowing.
type PrivateStep =
  | tell_bolt(PersonNumber)
  | withdraw_from_bolt
  | forget(Employer, Position)
  | forget_all(Employer)
  | keep(Employer, Position, part: u8)

fn PrivateStep.take_as(self, applicant: Str, edit state: State, questions: [Question]) {
  viewer = viewer_named(applicant)
  match self {
    :tell_bolt(person) => apply(edit state, applicant, "bolt", answers_of(person, questions))
    :withdraw_from_bolt => state.remove_application(viewer.key("bolt"))
    :forget(employer, at) => memory.forget(edit state, viewer, employer.name, at)
    :forget_all(employer) => for at in 0..questions.size {
      memory.forget(edit state, viewer, employer.name, at)
    }
    :keep(employer, at, part) => {
      option = picked_option(questions[at], part)
      memory.keep(edit state, viewer, employer.name, at, option, Moment.epoch())
    }
  }
}

// Ann is on Acme's first page, and Bo is read to see if there's another. A large table stores its
// rows differently, so there may be a crowd after them.
test "nothing that applicants do in private changes what an employer's list costs" (
  shapes: [Shape; 3],
  person: PersonNumber,
  is_crowded: Bool,
  steps: [(Applicant, PrivateStep); 6],
) {
  questions = shapes.map(shape => shape.question())
  answers = answers_of(person, questions)
  var state = state_with_forms(questions)
  for applicant in Applicant.all { apply(edit state, applicant.name, "acme", answers) }
  if is_crowded {
    for i in 0..3_000 { apply(edit state, "other {i}", "acme", answers) }
  }

  before = cost_of_acmes_lists(state)
  for (applicant, step) in steps {
    // The answer that a step names may not be there.
    step.take_as(applicant.name, edit state, questions) catch error.Error { status: 404, .. } {}
    expect cost_of_acmes_lists(state) == before
  }
}
