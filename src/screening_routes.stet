// Shows an applicant what their earlier answers imply, and lets them resolve contradictions.
import error
import format
import json { Json }
import server/http { Request, Response, SignedIn }
import server/verbs { Verbs }
import ./access
import ./answer { Answer }
import ./evidence { Evidence }
import ./memory
import ./question { Checklist }
import ./question_view { QuestionView, question_view }
import ./state { database }

pub fn add_routes(edit router: http.Router<Text>) {
  router.read("GET /forms/:form/screening", screen)
  router.read("GET /applications/:form/remembered", show_remembered)
  router.write("DELETE /applications/:form/remembered/:question", forget)

  // This may rewrite every one of the caller's applications.
  router.with(http.Options { cpu: 2s }, group => {
    group.write("POST /applications/:form/remembered/:question/keep", keep)
  })
}

// A statement about a number has `at_least`, `under` or both. One about an option has `held`, and a
// "yes" to any of several has `any_of`.
data EvidenceView is Json {
  form: Text,
  question: Int,
  fact: Text,
  at_least: Int? = none,
  under: Int? = none,
  option: Text? = none,
  held: Bool? = none,
  any_of: Checklist? = none,
  expires_at: Moment,
}

fn evidence_view(evidence: Evidence) -> EvidenceView {
  Evidence { form, question, statement, expires_at } = evidence
  view = EvidenceView { form, question, fact: statement.fact, expires_at }
  match statement.says {
    :within(range) => EvidenceView {
      ..view,
      at_least: if range.at_least > 0 { range.at_least } else { none },
      under: range.under,
    }
    :holds(option) => EvidenceView { ..view, option, held: true }
    :lacks(option) => EvidenceView { ..view, option, held: false }
    :holds_any(options) => EvidenceView { ..view, any_of: options }
  }
}

data SettledView { asked: format.Flat<QuestionView>, answer: Answer, because: List<EvidenceView> }
data ConflictView { asked: format.Flat<QuestionView>, between: List<EvidenceView> }

data ScreeningView is Json {
  settled: List<SettledView>,
  open: List<QuestionView>,
  conflicts: List<ConflictView>,
}

// This saves nothing, so the employer learns of a suggestion only if the applicant confirms it.
fn screen(caller: SignedIn<Text>, request: Request, form: Str) -> ScreeningView {
  now = Clock.now()
  database.read(request, state => {
    asked = error.found(state.forms.get(form))
    result = memory.screen(state, access.viewer_for(caller), asked.questions, now)
    ScreeningView {
      settled: result.settled.map(item => SettledView {
        asked: format.Flat(question_view(state, asked, item.question)),
        answer: item.answer,
        because: item.because.map(evidence_view),
      }),
      open: result.open.map(position => question_view(state, asked, position)),
      conflicts: result.conflicts.map(item => ConflictView {
        asked: format.Flat(question_view(state, asked, item.question)),
        between: item.between.map(evidence_view),
      }),
    }
  })
}

data RememberedView is Json { remembered: List<EvidenceView> }

fn show_remembered(caller: SignedIn<Text>, request: Request, form: Str) -> RememberedView {
  now = Clock.now()
  database.read(request, state => {
    counted = memory.still_counted(state, access.viewer_for(caller), form, now)
    RememberedView { remembered: counted.map(evidence_view) }
  })
}

fn forget(caller: SignedIn<Text>, request: Request, form: Str, question: Int) -> Response {
  database.write(request, caller, (state, tx) => {
    memory.forget(edit state, access.writer_for(tx), form, question)
    http.empty(204)
  })
}

// An empty `option` counts as given, so it's refused like any other that the answer doesn't name.
data Choice { option: Text? }
Choice is http.Query { null_is_none = false }

fn keep(
  caller: SignedIn<Text>,
  request: Request,
  form: Str,
  question: Int,
  choice: Choice,
) -> Response {
  database.write(request, caller, (state, tx) => {
    memory.keep(edit state, access.writer_for(tx), form, question, choice.option, tx.now)
    http.empty(204)
  })
}
