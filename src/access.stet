// Who may do what. Handlers don't test the caller themselves.
//
// Any member may read a form whose id they know, since that's how they apply.
import error
import server/http
import server/private_rows { Private, Reader }
import server/saved_state { Tx }
import ./application { Application }
import ./form { Form }
import ./state { State }

// Who is asking. The field is private, so that handlers can't read a row themselves.
pub check Viewer { reader: Reader }

pub fn viewer_for(caller: http.SignedIn<Text>) -> Viewer {
  claim result.reader.owner == caller.id

  Viewer { reader: private_rows.read_as(caller.id) }
}

// Who a change is for, which a handler can't set.
pub fn writer_for(tx: Tx) -> Viewer {
  claim result.reader.owner == tx.user_id

  Viewer { reader: private_rows.read_as(tx.user_id) }
}

pub fn writer_name(tx: Tx) -> Text {
  member = tx.members.get(tx.user_id) else panic("a signed-in writer is a member")
  member.name
}

pub fn Viewer.id(self) -> Str { @reader.owner }

// The key of the viewer's application to a form.
pub fn Viewer.key(self, form_id: Str) -> (Text, Text) { (@id(), form_id) }

// Fails unless the viewer is the form's employer.
pub fn own_form(state: State, viewer: Viewer, form_id: Str) -> Form {
  form = error.found(state.forms.get(form_id))
  if form.employer != viewer.id() { fail error.forbidden("that's another employer's form") }
  form
}

// Returns none unless the viewer is the applicant.
pub fn read_own(viewer: Viewer, stored: Private<Application>) -> Application? {
  claim if result is not none { stored.owner == viewer.reader.owner }

  stored.read(viewer.reader)
}

pub fn own_application(state: State, viewer: Viewer, form_id: Str) -> Application {
  stored = error.found(state.applications.get(viewer.key(form_id)))
  error.found(read_own(viewer, stored))
}
