// A service in which an applicant's earlier answers settle the screening questions that they imply.
// NOTES.md lists the rules that must always hold, and README.md says what checks each of them.

import cores
import settings
import system
import server/auth
import server/config
import server/http
import server/members
import server/private_rows
import server/saved_state
import ./access
import ./accounts
import ./application_routes
import ./fact_routes
import ./form_routes
import ./screening_routes
import ./state { admin_role, database, staff_role }

// A saved application can only be read through these, each of which claims who it reads for.
claim never uses private_rows.read_as except [
  access.viewer_for,
  access.writer_for,
  access.read_received,
]

// No route makes an account unless its request has passed the check of the join key.
claim before members.sign_up_by_name(request, _) inside accounts.join {
  access.may_join(request) returned true
}

fn add_routes(edit router: http.Router<Text>) {
  accounts.add_routes(edit router)
  fact_routes.add_routes(edit router)
  form_routes.add_routes(edit router)
  application_routes.add_routes(edit router)
  screening_routes.add_routes(edit router)
  router.health("/healthz", () => true)
}

fn sign_in(request: http.SignInRequest) -> auth.SignIn<Text> {
  members.identify_caller(request, database.members())
}

fn main() {
  system.private_file_modes()  // so that this machine's other users can't read what it saves
  host = settings.host("HOST") else "127.0.0.1"
  port = settings.port("PORT") else 8080
  http_config = http.Config { max_body: 262_144, staff_role, logged_params: ["id", "form"] }

  // Each key keeps its reply in memory for a day, outside the quotas. This many of the largest
  // replies take 200 MB.
  store_options = saved_state.Options { max_idempotency_keys_per_caller: 2_000 }

  // Check the settings first, since opening the data may upgrade it, and that can't be undone.
  http_config.validate(host)
  admission = access.admission_from_env()
  with settings.Given = settings.give(admission), saved_state.Store = database.open(store_options) {
    members.add_admin_from_env("STAFF_NAME", "STAFF_PASSWORD", database)
    members.add_admin_from_env("ADMIN_NAME", "ADMIN_PASSWORD", database, role: admin_role)
    cores.each(config.core_count(port), _ => {
      http.serve(
        host,
        port,
        http_config,
        sign_in,
        http.coded_errors,
        add_routes,
        store: database.upkeep(),
      )
    })
  }
}
