// Employers build forms from the facts.
import error
import json { Json }
import server/http { Created, Reply, Request, Response, SignedIn }
import server/verbs { Verbs }
import ./access
import ./fact { Label }
import ./form { Form, Questions }
import ./paging { Page, Wanted }
import ./question_view { QuestionView, question_views }
import ./state { database, State }

pub fn add_routes(edit router: http.Router<Text>) {
  router.write("POST /forms", create)
  router.read("GET /forms", list_own)
  router.read("GET /forms/:id", show)
  router.write("DELETE /forms/:id", delete)
}

data FormView is Json { id: Text, employer: Text, title: Text, questions: List<QuestionView> }

fn form_view(state: State, id: Str, form: Form) -> FormView {
  questions = question_views(state, form)
  FormView { id, employer: form.employer_name, title: form.title, questions }
}

data NewForm is Json { title: Label, questions: Questions }

fn create(caller: SignedIn<Text>, request: Request, new: NewForm) -> Response {
  database.write(request, caller, (state, tx) => {
    if new.questions.find_where(question => not state.can_ask(question)) is some(position) {
      fail error.new(
        422,
        "question {position} needs a fact of the right kind, which has all of its options",
        code: "bad_question",
      )
    }

    form = Form {
      employer: tx.user_id,
      employer_name: access.writer_name(tx),
      title: new.title,
      questions: new.questions,
    }

    id = tx.new_id()
    if state.has_applications_to(id) { panic("a form's id is never used again") }
    state.forms.insert(id, form)
    Created(form_view(state, id, form)).respond()
  })
}

data FormSummary is Json { id: Text, title: Text }

fn list_own(caller: SignedIn<Text>, request: Request, wanted: Wanted) -> Page<FormSummary> {
  database.read(request, state => {
    forms = state.forms.all_with_key(it => it.employer, caller.id)
    page =
      forms.page(wanted.from, wanted.limit, (id, form) => FormSummary { id, title: form.title })
    Page { items: page.items, next: page.next }
  })
}

fn show(_: SignedIn<Text>, request: Request, id: Str) -> FormView {
  database.read(request, state => form_view(state, id, error.found(state.forms.get(id))))
}

fn delete(caller: SignedIn<Text>, request: Request, id: Str) -> Response {
  database.write(request, caller, (state, tx) => {
    _ = access.own_form(state, access.writer_for(tx), id)
    state.forms.remove(id)
    http.empty(204)
  })
}
