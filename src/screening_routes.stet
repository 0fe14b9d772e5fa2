// Shows an applicant what their earlier answers imply.
import error
import format
import json { Json }
import server/http { Request, SignedIn }
import server/verbs { Verbs }
import ./access
import ./answer { Answer, Statement }
import ./evidence { Evidence }
import ./form_routes { QuestionView, question_view }
import ./screening
import ./state { database }

pub fn add_routes(edit router: http.Router<Text>) {
  router.read("GET /forms/:form/screening", screen)
}

// A statement about a number has `at_least`, `under` or both. One about an option has `held`.
data EvidenceView is Json {
  form: Text,
  question: Int,
  fact: Text,
  at_least: Int?,
  under: Int?,
  option: Text?,
  held: Bool?,
  expires_at: Moment,
}

fn evidence_view(evidence: Evidence) -> EvidenceView {
  Statement { subject, range } = evidence.statement
  is_number = subject.option is none
  EvidenceView {
    form: evidence.form,
    question: evidence.question,
    fact: subject.fact,
    at_least: if is_number and range.at_least > 0 { range.at_least } else { none },
    under: if is_number { range.under } else { none },
    option: subject.option,
    held: if is_number { none } else { range.at_least > 0 },
    expires_at: evidence.expires_at,
  }
}

data SettledView { asked: format.Flat<QuestionView>, answer: Answer, because: List<EvidenceView> }
data ConflictView { asked: format.Flat<QuestionView>, between: List<EvidenceView> }

data ScreeningView is Json {
  settled: List<SettledView>,
  open: List<QuestionView>,
  conflicts: List<ConflictView>,
}

// This saves nothing, so the employer learns of a suggestion only if the applicant confirms it.
fn screen(caller: SignedIn<Text>, request: Request, form: Str) -> ScreeningView {
  now = Clock.now()
  database.read(request, state => {
    asked = error.found(state.forms.get(form))
    history = access.history(state, access.viewer_for(caller))
    freshness = state.freshness_of(asked.questions.map(question => question.fact))
    result = screening.screen(asked.questions, history, freshness, now)
    ScreeningView {
      settled: result.settled.map(item => SettledView {
        asked: format.Flat(question_view(state, asked, item.question)),
        answer: item.answer,
        because: item.because.map(evidence_view),
      }),
      open: result.open.map(position => question_view(state, asked, position)),
      conflicts: result.conflicts.map(item => ConflictView {
        asked: format.Flat(question_view(state, asked, item.question)),
        between: item.between.map(evidence_view),
      }),
    }
  })
}
