// Runs the built server on the most that one applicant can store: 1,000 applications, each to a
// form with the most questions and the longest options.
import exec
import json { Json }
import settings
import tasks
import web

const application_count = 1_000
const checklist_count = 4
const options_per_checklist = 50
const question_count = 50
const longest_option = 80
const years = "years-with-the-longest-id-that-there-is_"
const licenses = "licenses-with-the-longest-id-there-is___"
const password: Literal = "a long password"

fn start() -> exec.Child {
  program = settings.program("PROGRAM") else panic("PROGRAM isn't set")
  options = exec.Start {
    output: :pipe,
    error: :inherit,
    settings: [
      exec.EnvVar { name: "STAFF_NAME", value: "staff" },
      exec.EnvVar { name: "STAFF_PASSWORD", value: "{password}" },
    ],
    overrides: exec.any_environment(),
  }

  :started(server) = exec.start(program, options) else panic("the server didn't start")
  if Exec.stream(server, :output)?.next() is none { panic("the server didn't start") }
  server
}

fn call(api: web.Client, method: Str, path: Url, body: Str = "") -> json.Doc {
  request = web.Request {
    method,
    body: if body == "" { :empty } else { :bytes("application/json", body) },
  }

  reply = api.request(path, request)
  json.parse(if reply.status == 204 { "null".bytes } else { reply.body })
}

fn signed_in(path: Url, name: Str) -> web.Client {
  url = settings.url("URL") else panic("URL isn't set")
  var api = web.Client { site: web.site(url) }
  login = json.object().put("name", name).put("password", password).finish()
  api.auth = web.bearer_from_secret(call(api, "POST", path, login).at("token").text(), url)
  api
}

fn option_names(from: Int, count: Int) -> List<Text> {
  List.filled_by(count, i => "{from + i}".pad_start(longest_option, 'x'))
}

fn define_facts(staff: web.Client) {
  _ = call(staff, "PUT", "/facts/{years}", `{"label":"Years","kind":"number","fresh_days":30}`)
  kind = json.object().put("options", option_names(0, 500))
  fact = json.object().put("label", "Licenses").object("kind", kind).put("fresh_days", 30)
  _ = call(staff, "PUT", "/facts/{licenses}", fact.finish())
}

fn checklist_options(position: Int) -> List<Text> {
  option_names(position * options_per_checklist, options_per_checklist)
}

fn largest_form() -> Text {
  questions = List.filled_by(question_count, i => {
    (fact, ask) = if i < checklist_count {
      (licenses, json.object().put("checklist", checklist_options(i)))
    } else {
      (years, json.object().put("bands", List.filled_by(20, cut => cut + 1)))
    }

    json.object().put("fact", fact).object("ask", ask).finish()
  })

  `{"title":"Driver","questions":[` + questions.join(",") + "]}"
}

// The applicant has every license, but for the first `missing` of each checklist.
fn answers(missing: Int) -> Text {
  confirmed = List.filled_by(question_count, i => {
    answer = if i < checklist_count {
      json.object().put("ticked", copy checklist_options(i)[missing..])
    } else {
      json.object().put("band", 7)
    }

    json.object().put("question", i).object("answer", answer).finish()
  })

  `{"answers":[` + confirmed.join(",") + "]}"
}

fn expect_screening(ann: web.Client, form: Str, settled: Int, conflicts: Int) {
  started = Clock.monotonic()
  screening = call(ann, "GET", "/forms/{form}/screening")
  Log.line("a screening took {Clock.monotonic() - started}")
  sizes = ["settled", "open", "conflicts"].map(list => screening.at(list).items().count())
  if sizes != [settled, 0, conflicts] { panic("the screening is wrong") }
}

// Her applications are deleted in the background, so this waits for that.
fn remove_applicant(staff: web.Client, acme: web.Client, form: Str) {
  started = Clock.monotonic()
  _ = call(staff, "DELETE", "/members/ann")
  while call(acme, "GET", "/forms/{form}/applications").at("items").items().count() > 0 {
    if Clock.monotonic() - started > 30s {
      panic("a removed member's applications are still there")
    }

    _ = tasks.sleep(20ms)
  }

  Log.line("removing the applicant took {Clock.monotonic() - started}")
}

fn main() {
  var server = start()
  staff = signed_in("/login", "staff")
  define_facts(staff)
  (acme, ann) = (signed_in("/join", "acme"), signed_in("/join", "ann"))
  (form, with_licenses) = (largest_form(), answers(missing: 0))
  var last = ""
  for _ in 0..application_count {
    last = call(acme, "POST", "/forms", form).at("id").text()
    _ = call(ann, "PUT", "/applications/{last}", with_licenses)
  }

  expect_screening(ann, last, settled: question_count, conflicts: 0)
  _ = call(ann, "GET", "/applications?limit=200")
  _ = call(acme, "GET", "/forms/{last}/applications")

  // This contradicts every other application, and keeping it rewrites them all.
  _ = call(ann, "PUT", "/applications/{last}", answers(missing: 1))
  expect_screening(ann, last, settled: question_count - checklist_count, conflicts: checklist_count)
  started = Clock.monotonic()
  _ = call(ann, "POST", "/applications/{last}/remembered/0/keep?option={checklist_options(0)[0]}")
  Log.line("keeping an answer took {Clock.monotonic() - started}")

  // All of that is really on the disk.
  _ = exec.stop(server, :kill, 0s)
  server = start()
  expect_screening(
    ann,
    last,
    settled: question_count - checklist_count + 1,
    conflicts: checklist_count - 1,
  )

  remove_applicant(staff, acme, last)
  if exec.stop(server, :term, 10s) is not :exited(0) { panic("the server didn't stop cleanly") }
}
