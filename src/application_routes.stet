// Applicants confirm their answers to a form, and can read or withdraw them later. The form's
// employer reads them too.
import error
import json { Json }
import server/http { Request, Response, SignedIn }
import server/verbs { Verbs }
import ./access { Received }
import ./application { Application, Confirmed, Refusal, Remembered }
import ./paging { Page, Wanted }
import ./question_view { QuestionView, question_views }
import ./shortlist { Filter, parameters_of }
import ./state { State, could_be_true, database }

// A member has one application for each form, so the form's id names it.
pub fn add_routes(edit router: http.Router<Text>) {
  router.write("PUT /applications/:form", confirm)
  router.read("GET /applications", list)
  router.read("GET /applications/:form", show)
  router.write("DELETE /applications/:form", withdraw)
  router.read("GET /forms/:form/applications", list_received)
}

data Confirmation is Json { answers: List<Confirmed> }
data Receipt is Json { form: Text, confirmed_at: Moment, answers: List<Confirmed> }

fn confirm(caller: SignedIn<Text>, request: Request, form: Str, body: Confirmation) -> Response {
  database.write(request, caller, (state, tx) => {
    asked = error.found(state.forms.get(form))
    questions = asked.questions
    name = access.writer_name(tx)
    covers = state.covers_for(questions)
    sent = application.confirm(questions, covers, body.answers, name, tx.now) catch refusal {
      return refusal_reply(refusal)
    }

    // `State.rules` asks this of every application that's confirmed.
    prove could_be_true(state.facts, questions, sent.answers)
    key = access.writer_for(tx).key(form)
    status: u16 = if state.applications.has(key) { 200 } else { 201 }
    state.save_application(key, sent, asked)
    http.json_of(status, Receipt { form, confirmed_at: sent.confirmed_at, answers: sent.answers })
  })
}

data Problem is Json { error: Text, message: Text }

fn refusal_reply(refusal: Refusal) -> Response {
  match refusal {
    :no_such_question(at) =>
      fail error.new(422, "the form has no question {at}", code: "bad_answer")
    :answered_twice(at) =>
      fail error.new(422, "question {at} is answered twice", code: "bad_answer")
    :not_a_choice(at) => fail error.new(422, "question {at} has no such choice", code: "bad_answer")

    // An `error.Error` may be logged, so its message can't name an option.
    :contradictory(between) =>
      http.json(422, json.encode(Problem { error: "contradictory", message: explained(between) }))
  }
}

fn explained(between: [Remembered]) -> Text {
  positions = Set.of(between.map(each => each.question)).keys().map(at => "{at}")
  clash = match positions {
    [only] => "the answer to question {only} can't be true"
    [one, other] => "the answers to questions {one} and {other} can't both be true"
    else => "the answers to questions {positions.join(", ")} can't all be true"
  }

  match between.map(each => each.statement.says) {
    [:holds(held), :lacks(lacked)] if held != lacked => "{held} covers {lacked}, so {clash}"
    else => clash
  }
}

// The optional fields here and in `ApplicationView` are the form's. They're left out only if it was
// deleted without ever being copied.
data ApplicationSummary is Json {
  form: Text,
  title: Text? = none,
  employer: Text? = none,
  confirmed_at: Moment,
  answers: List<Confirmed>,
}

fn application_summary(state: State, form: Str, sent: Application) -> ApplicationSummary {
  Application { confirmed_at, answers, .. } = sent
  state.read_answered_form(form, asked => ApplicationSummary {
    form,
    title: asked.title,
    employer: asked.employer_name,
    confirmed_at,
    answers,
  }) else ApplicationSummary { form, confirmed_at, answers }
}

fn list(caller: SignedIn<Text>, request: Request, wanted: Wanted) -> Page<ApplicationSummary> {
  database.read(request, state => {
    viewer = access.viewer_for(caller)
    rows = state.applications.all().under(viewer.id())
    page = rows.page(wanted.from, wanted.limit, ((_, form), stored) => {
      application_summary(state, form, try access.read_own(viewer, stored))
    })

    Page { items: page.items, next: page.next }
  })
}

data ApplicationView is Json {
  form: Text,
  title: Text? = none,
  employer: Text? = none,
  questions: List<QuestionView>? = none,
  confirmed_at: Moment,
  answers: List<Confirmed>,
}

fn application_view(state: State, form: Str, sent: Application) -> ApplicationView {
  Application { confirmed_at, answers, .. } = sent
  state.read_answered_form(form, asked => ApplicationView {
    form,
    title: asked.title,
    employer: asked.employer_name,
    questions: question_views(state, asked),
    confirmed_at,
    answers,
  }) else ApplicationView { form, confirmed_at, answers }
}

fn show(caller: SignedIn<Text>, request: Request, form: Str) -> ApplicationView {
  database.read(request, state => {
    application_view(state, form, access.own_application(state, access.viewer_for(caller), form))
  })
}

fn withdraw(caller: SignedIn<Text>, request: Request, form: Str) -> Response {
  database.write(request, caller, (state, tx) => {
    viewer = access.writer_for(tx)
    _ = access.own_application(state, viewer, form)
    state.remove_application(viewer.key(form))
    http.empty(204)
  })
}

data ReceivedView is Json { applicant: Text, confirmed_at: Moment, answers: List<Confirmed> }

fn received_view(received: Received) -> ReceivedView {
  Received { applicant_name, confirmed_at, answers } = received
  ReceivedView { applicant: applicant_name, confirmed_at, answers }
}

fn list_received(
  caller: SignedIn<Text>,
  request: Request,
  form: Str,
  filter: Filter,
  wanted: Wanted,
) -> Page<ReceivedView> {
  parameters = parameters_of(request)
  database.read(request, state => {
    viewer = access.viewer_for(caller)
    page = access.received_page(state, viewer, form, parameters, filter, wanted)
    Page { items: page.items.map(received_view), next: page.next }
  })
}
