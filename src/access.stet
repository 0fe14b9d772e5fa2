// Who may do what. Handlers don't test the caller themselves.
//
// Any member may read a form whose id they know, since that's how they apply.
import error
import server/http
import server/private_rows { Private, Reader }
import server/saved_state { Tx }
import ./application { Application, Confirmed }
import ./evidence { History }
import ./form { Form }
import ./state { State }

// Who is asking. The field is private, so that handlers can't read a row themselves.
pub check Viewer { reader: Reader }

pub fn viewer_for(caller: http.SignedIn<Text>) -> Viewer {
  claim result.reader.owner == caller.id

  Viewer { reader: private_rows.read_as(caller.id) }
}

// Who a change is for, which a handler can't set.
pub fn writer_for(tx: Tx) -> Viewer {
  claim result.reader.owner == tx.user_id

  Viewer { reader: private_rows.read_as(tx.user_id) }
}

pub fn writer_name(tx: Tx) -> Text {
  member = tx.members.get(tx.user_id) else panic("a signed-in writer is a member")
  member.name
}

pub fn Viewer.id(self) -> Str { @reader.owner }

// The key of the viewer's application to a form.
pub fn Viewer.key(self, form_id: Str) -> (Text, Text) { (@id(), form_id) }

// Fails unless the viewer is the form's employer.
pub fn own_form(state: State, viewer: Viewer, form_id: Str) -> Form {
  form = error.found(state.forms.get(form_id))
  if form.employer != viewer.id() { fail error.forbidden("that's another employer's form") }
  form
}

// Returns none unless the viewer is the applicant.
pub fn read_own(viewer: Viewer, stored: Private<Application>) -> Application? {
  claim (result is not none) == (stored.owner == viewer.reader.owner)

  stored.read(viewer.reader)
}

pub fn own_application(state: State, viewer: Viewer, form_id: Str) -> Application {
  claim if succeeds { state.application(viewer.id(), form_id) == some(result) }
  claim succeeds
    == (state.applications.row(viewer.key(form_id))?.owner == some(viewer.reader.owner))

  stored = error.found(state.applications.get(viewer.key(form_id)))
  error.found(read_own(viewer, stored))
}

// All of the viewer's own applications.
pub fn history(state: State, viewer: Viewer) -> History {
  claim every entry in result { state.application(viewer.id(), entry.0) == some(entry.1) }
  claim every form_id: Text {
    if state.application(viewer.id(), form_id) is some(sent) {
      any entry in result { entry.0 == form_id and entry.1 == sent }
    }
  }

  var own: History = []
  for row in state.applications.all().under(viewer.id()) {
    invariant every entry in own { state.application(viewer.id(), entry.0) == some(entry.1) }
    invariant every form_id: Text {
      if state.application(viewer.id(), form_id) is some(sent) {
        _rest.rows_left().has(viewer.key(form_id))
          or any entry in own { entry.0 == form_id and entry.1 == sent }
      }
    }

    sent = read_own(viewer, row.value()) else panic("an application's key names its owner")
    own.push((row.key().1, sent))
  }

  own
}

// The part of an application that its employer may see.
pub data Received { applicant_name: Text, confirmed_at: Moment, answers: List<Confirmed> }

// Returns none unless there's such an application, and the form is the viewer's.
pub fn read_received(state: State, viewer: Viewer, applicant: Str, form_id: Str) -> Received? {
  claim if result is some(received) {
    state.forms.row(form_id)?.employer == some(viewer.reader.owner)
      and state.applications.row((applicant, form_id)) is some(stored)
      and stored.read(private_rows.read_as(applicant))?.answers == some(received.answers)
  }

  employer = try state.forms.read(form_id, form => copy form.employer)
  if employer != viewer.id() { return none }
  stored = try state.applications.get((applicant, form_id))
  Application { applicant_name, confirmed_at, answers, .. } =
    try stored.read(private_rows.read_as(applicant))

  Received { applicant_name, confirmed_at, answers }
}
