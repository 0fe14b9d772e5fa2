// Shows an applicant what their earlier answers imply, and lets them resolve contradictions.
import error
import format
import json { Json }
import server/http { Request, Response, SignedIn }
import server/private_rows { Private }
import server/verbs { Verbs }
import ./access
import ./answer { Answer, Statement }
import ./evidence { Evidence }
import ./form_routes { QuestionView, question_view }
import ./knowledge { Knowledge }
import ./memory
import ./state { database }

pub fn add_routes(edit router: http.Router<Text>) {
  router.read("GET /forms/:form/screening", screen)
  router.read("GET /applications/:form/remembered", show_remembered)
  router.write("DELETE /applications/:form/remembered/:question", forget)

  // This may rewrite every one of the caller's applications.
  router.with(http.Options { cpu: 2s }, group => {
    group.write("POST /applications/:form/remembered/:question/keep", keep)
  })
}

// A statement about a number has `at_least`, `under` or both. One about an option has `held`.
data EvidenceView is Json {
  form: Text,
  question: Int,
  fact: Text,
  at_least: Int?,
  under: Int?,
  option: Text?,
  held: Bool?,
  expires_at: Moment,
}

fn evidence_view(evidence: Evidence) -> EvidenceView {
  Statement { subject, range } = evidence.statement
  is_number = subject.option is none
  EvidenceView {
    form: evidence.form,
    question: evidence.question,
    fact: subject.fact,
    at_least: if is_number and range.at_least > 0 { range.at_least } else { none },
    under: if is_number { range.under } else { none },
    option: subject.option,
    held: if is_number { none } else { range.at_least > 0 },
    expires_at: evidence.expires_at,
  }
}

data SettledView { asked: format.Flat<QuestionView>, answer: Answer, because: List<EvidenceView> }
data ConflictView { asked: format.Flat<QuestionView>, between: List<EvidenceView> }

data ScreeningView is Json {
  settled: List<SettledView>,
  open: List<QuestionView>,
  conflicts: List<ConflictView>,
}

// This saves nothing, so the employer learns of a suggestion only if the applicant confirms it.
fn screen(caller: SignedIn<Text>, request: Request, form: Str) -> ScreeningView {
  now = Clock.now()
  database.read(request, state => {
    asked = error.found(state.forms.get(form))
    result = memory.screen(state, access.viewer_for(caller), asked.questions, now)
    ScreeningView {
      settled: result.settled.map(item => SettledView {
        asked: format.Flat(question_view(state, asked, item.question)),
        answer: item.answer,
        because: item.because.map(evidence_view),
      }),
      open: result.open.map(position => question_view(state, asked, position)),
      conflicts: result.conflicts.map(item => ConflictView {
        asked: format.Flat(question_view(state, asked, item.question)),
        between: item.between.map(evidence_view),
      }),
    }
  })
}

data RememberedView is Json { remembered: List<EvidenceView> }

fn show_remembered(caller: SignedIn<Text>, request: Request, form: Str) -> RememberedView {
  now = Clock.now()
  database.read(request, state => {
    counted = memory.still_counted(state, access.viewer_for(caller), form, now)
    RememberedView { remembered: counted.map(evidence_view) }
  })
}

fn forget(caller: SignedIn<Text>, request: Request, form: Str, question: Int) -> Response {
  database.write(request, caller, (state, tx) => {
    viewer = access.writer_for(tx)
    var sent = access.own_application(state, viewer, form)
    if not sent.answers.any(each => each.question == question) { fail error.not_found() }
    sent.forget(question)
    state.applications.put(viewer.key(form), Private(tx.user_id, sent))
    http.empty(204)
  })
}

// The applicant says that this answer is the right one, so whatever contradicts it is forgotten.
fn keep(caller: SignedIn<Text>, request: Request, form: Str, question: Int) -> Response {
  database.write(request, caller, (state, tx) => {
    viewer = access.writer_for(tx)
    statements = memory.still_counted(state, viewer, form, tx.now)
      .filter(evidence => evidence.question == question)
      .map(evidence => evidence.statement)

    if statements.is_empty() { fail error.not_found() }
    kept = Knowledge(statements)
    for (_, other_form) in state.applications.all().under(viewer.id()).keys() {
      var other = access.own_application(state, viewer, other_form)
      count_before = other.remembered.size
      other.forget_contradictions(kept)
      if other.remembered.size < count_before {
        state.applications.put(viewer.key(other_form), Private(tx.user_id, other))
      }
    }

    http.empty(204)
  })
}
