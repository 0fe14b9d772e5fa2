// Who may do what. Handlers don't test the caller themselves.
//
// Any member may read a form whose id they know, since that's how they apply.
import error
import settings
import sha256
import url
import server/config
import server/http
import server/private_rows { Private, Reader }
import server/saved_state { Tx }
import ./application { Application, Confirmed }
import ./evidence { History }
import ./form { Form }
import ./paging { Page, Wanted }
import ./shortlist { Filter, are_all_known, check_parameters }
import ./state { State }

// Who may join.
pub type Admission = anyone | with_key(hash: [u8; 32])

// Fails if the key is one that no header could carry, such as one that ends with a space.
pub fn admission_from_env() -> Admission {
  if settings.secret("JOIN_KEY") is none { return :anyone }
  :with_key(config.secret_hash("JOIN_KEY"))
}

pub fn may_join(request: http.Request) -> Bool { settings.Given<Admission>.get().admits(request) }

fn Admission.admits(self, request: http.Request) -> Bool {
  claim if result and self is :with_key(hash) {
    any sent in request.headers_to_forward(["join-key"]) { sha256.sha256(sent.1) == hash }
  }

  :with_key(hash) = self else return true

  // Unlike `header`, this doesn't turn a repeated or garbled key into a 400.
  [(_, key)] = request.headers_to_forward(["join-key"]) else return false
  sha256.constant_time_eq(sha256.sha256(key), hash)
}

// Who is asking. The field is private, so that handlers can't read a row themselves.
pub check Viewer { reader: Reader }

pub fn viewer_for(caller: http.SignedIn<Text>) -> Viewer {
  claim result.reader.owner == caller.id

  Viewer { reader: private_rows.read_as(caller.id) }
}

// Who a change is for, which a handler can't set.
pub fn writer_for(tx: Tx) -> Viewer {
  claim result.reader.owner == tx.user_id

  Viewer { reader: private_rows.read_as(tx.user_id) }
}

pub fn writer_name(tx: Tx) -> Text {
  member = tx.members.get(tx.user_id) else panic("a signed-in writer is a member")
  member.name
}

pub fn Viewer.id(self) -> Str { @reader.owner }

// The key of the viewer's application to a form.
pub fn Viewer.key(self, form_id: Str) -> (Text, Text) { (@id(), form_id) }

// Fails unless the viewer is the form's employer.
pub fn own_form(state: State, viewer: Viewer, form_id: Str) -> Form {
  claim succeeds == viewer.is_employer_of(state, form_id)
  claim if succeeds { state.forms.row(form_id) == some(result) }

  form = error.found(state.forms.get(form_id))
  if form.employer != viewer.id() { fail error.forbidden("that's another employer's form") }
  form
}

// Returns none unless the viewer is the applicant.
pub fn read_own(viewer: Viewer, stored: Private<Application>) -> Application? {
  claim (result is not none) == (stored.owner == viewer.reader.owner)

  stored.read(viewer.reader)
}

pub fn own_application(state: State, viewer: Viewer, form_id: Str) -> Application {
  claim if succeeds { state.application(viewer.id(), form_id) == some(result) }
  claim succeeds
    == (state.applications.row(viewer.key(form_id))?.owner == some(viewer.reader.owner))

  stored = error.found(state.applications.get(viewer.key(form_id)))
  error.found(read_own(viewer, stored))
}

// All of the viewer's own applications.
pub fn history(state: State, viewer: Viewer) -> History {
  claim every entry in result { state.application(viewer.id(), entry.0) == some(entry.1) }
  claim every form_id: Text {
    if state.application(viewer.id(), form_id) is some(sent) {
      any entry in result { entry.0 == form_id and entry.1 == sent }
    }
  }

  var own: History = []
  for row in state.applications.all().under(viewer.id()) {
    invariant every entry in own { state.application(viewer.id(), entry.0) == some(entry.1) }
    invariant every form_id: Text {
      if state.application(viewer.id(), form_id) is some(sent) {
        _rest.rows_left().has(viewer.key(form_id))
          or any entry in own { entry.0 == form_id and entry.1 == sent }
      }
    }

    sent = read_own(viewer, row.value()) else panic("an application's key names its owner")
    own.push((row.key().1, sent))
  }

  own
}

// The part of an application that its employer may see.
pub data Received { applicant_name: Text, confirmed_at: Moment, answers: List<Confirmed> }

// Returns none unless there's such an application, and the form is the viewer's.
pub fn read_received(state: State, viewer: Viewer, applicant: Str, form_id: Str) -> Received? {
  claim if result is not none { viewer.is_employer_of(state, form_id) }
  claim if result is not none { result == confirmed_part(state, applicant, form_id) }
  claim if state.is_valid() and viewer.is_employer_of(state, form_id) {
    result == confirmed_part(state, applicant, form_id)
  }

  employer = try state.forms.read(form_id, form => copy form.employer)
  if employer != viewer.id() { return none }

  // Don't copy the row, since the time that takes would show the employer how much is remembered.
  try state.applications.read((applicant, form_id), stored => {
    sent = stored.read(private_rows.read_as(applicant)) else return none
    Received {
      applicant_name: sent.applicant_name,
      confirmed_at: sent.confirmed_at,
      answers: sent.answers,
    }
  })
}

// One page of the applications to a form that pass the filter. `parameters` is the whole query that
// `filter` and `wanted` were read from. Fails unless the viewer is the form's employer, or else if
// a parameter is unknown or the filter is bad.
pub fn received_page(
  state: State,
  viewer: Viewer,
  form_id: Str,
  parameters: [url.Param],
  filter: Filter,
  wanted: Wanted,
) -> Page<Received> {
  claim succeeds
    == (viewer.is_employer_of(state, form_id)
      and are_all_known(parameters)
      and filter.is_sound(state))
  claim if succeeds {
    every received in result.items {
      any applicant: Text { confirmed_part(state, applicant, form_id) == some(received) }
    }
  }

  // Nobody is listed by a guess, or by anything that the item doesn't show.
  claim if succeeds {
    state.forms.row(form_id) is some(form) and every received in result.items {
      filter.is_settled_by(state, form.questions, received.answers)
    }
  }

  form = own_form(state, viewer, form_id)
  check_parameters(parameters)
  shortlist = filter.shortlist(state, form.questions)
  rows = state.applications.all_with_key(it => it.form, form_id)
  page = rows.page(wanted.from, wanted.limit, ((applicant, _), _) => {
    received = try read_received(state, viewer, applicant, form_id)
    if shortlist is some(only) and not only.admits(received.answers) { return none }
    received
  })

  Page { items: page.items, next: page.next }
}

spec fn Viewer.is_employer_of(self, state: State, form_id: Str) -> Bool {
  state.forms.row(form_id)?.employer == some(@reader.owner)
}

// This reads one application, and not what's remembered from it. So it can't depend on what the
// applicant has said elsewhere, kept or forgotten.
spec fn confirmed_part(state: State, applicant: Str, form_id: Str) -> Received? {
  sent = try state.application(applicant, form_id)
  Received {
    applicant_name: sent.applicant_name,
    confirmed_at: sent.confirmed_at,
    answers: sent.answers,
  }
}
