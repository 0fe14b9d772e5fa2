// Runs the built server on the most that one applicant can store: 1,000 applications, each to a
// form with the most questions and the longest options. One applicant ticks checklists, and two
// more say "yes" to any of several, with facts that have the most covers. Then an employer
// shortlists a crowd of applicants by one of those facts.
import exec
import json { Json }
import settings
import tasks
import web

const application_count = 1_000
const checklist_count = 4
const options_per_checklist = 50
const question_count = 50
const crowd_size = 500  // One address can't sign up many more at once.
const longest_option = 80
const years = "years-with-the-longest-id-that-there-is_"
const licenses = "licenses-with-the-longest-id-there-is___"
const password: Literal = "a long password"

fn start() -> exec.Child {
  program = settings.program("PROGRAM") else panic("PROGRAM isn't set")
  options = exec.Start {
    output: :pipe,
    error: :inherit,
    settings: [
      exec.EnvVar { name: "STAFF_NAME", value: "staff" },
      exec.EnvVar { name: "STAFF_PASSWORD", value: "{password}" },
    ],
    overrides: exec.any_environment(),
  }

  :started(server) = exec.start(program, options) else panic("the server didn't start")
  if Exec.stream(server, :output)?.next() is none { panic("the server didn't start") }
  server
}

fn call(api: web.Client, method: Str, path: Url, body: Str = "") -> json.Doc {
  request = web.Request {
    method,
    body: if body == "" { :empty } else { :bytes("application/json", body) },
  }

  reply = api.request(path, request)
  json.parse(if reply.status == 204 { "null".bytes } else { reply.body })
}

fn signed_in(path: Url, name: Str) -> web.Client {
  url = settings.url("URL") else panic("URL isn't set")
  var api = web.Client { site: web.site(url) }
  login = json.object().put("name", name).put("password", password).finish()
  api.auth = web.bearer_from_secret(call(api, "POST", path, login).at("token").text(), url)
  api
}

fn option_names(from: Int, count: Int) -> List<Text> {
  List.filled_by(count, i => "{from + i}".pad_start(longest_option, 'x'))
}

fn define_facts(staff: web.Client) {
  _ = call(staff, "PUT", "/facts/{years}", `{"label":"Years","kind":"number","fresh_days":30}`)
  kind = json.object().put("options", option_names(0, 500))
  fact = json.object().put("label", "Licenses").object("kind", kind).put("fresh_days", 30)
  _ = call(staff, "PUT", "/facts/{licenses}", fact.finish())
}

fn checklist_options(position: Int) -> List<Text> {
  option_names(position * options_per_checklist, options_per_checklist)
}

fn largest_form() -> Text {
  questions = List.filled_by(question_count, i => {
    (fact, ask) = if i < checklist_count {
      (licenses, json.object().put("checklist", checklist_options(i)))
    } else {
      (years, json.object().put("bands", List.filled_by(20, cut => cut + 1)))
    }

    json.object().put("fact", fact).object("ask", ask).finish()
  })

  `{"title":"Driver","questions":[` + questions.join(",") + "]}"
}

// The applicant has every license, but for the first `missing` of each checklist.
fn answers(missing: Int) -> Text {
  confirmed = List.filled_by(question_count, i => {
    answer = if i < checklist_count {
      json.object().put("ticked", copy checklist_options(i)[missing..])
    } else {
      json.object().put("band", 7)
    }

    json.object().put("question", i).object("answer", answer).finish()
  })

  `{"answers":[` + confirmed.join(",") + "]}"
}

fn expect_screening(ann: web.Client, form: Str, settled: Int, conflicts: Int) {
  started = Clock.monotonic()
  screening = call(ann, "GET", "/forms/{form}/screening")
  took = Clock.monotonic() - started
  Log.line("a screening took {took}")
  if took > 2s { panic("the screening is too slow") }
  sizes = ["settled", "open", "conflicts"].map(list => screening.at(list).items().count())
  if sizes != [settled, 0, conflicts] { panic("the screening is wrong") }
}

// Her applications are deleted in the background, so this waits for that.
fn remove_applicant(staff: web.Client, acme: web.Client, form: Str) {
  started = Clock.monotonic()
  _ = call(staff, "DELETE", "/members/ann")
  while call(acme, "GET", "/forms/{form}/applications").at("items").items().count() > 0 {
    if Clock.monotonic() - started > 30s {
      panic("a removed member's applications are still there")
    }

    _ = tasks.sleep(20ms)
  }

  Log.line("removing the applicant took {Clock.monotonic() - started}")
}

// Fay applies to every one of Acme's forms, and reads them all once Acme has gone.
fn remove_employer(staff: web.Client, forms: [Text]) {
  fay = signed_in("/join", "fay")
  for form in forms {
    _ = call(fay, "PUT", "/applications/{form}", `{"answers":[]}`)
  }

  started = Clock.monotonic()
  _ = call(staff, "DELETE", "/members/acme")
  while fay.send("/forms/{forms[0]}", web.Request {}).status() != 404 {
    if Clock.monotonic() - started > 30s { panic("a removed member's forms are still there") }
    _ = tasks.sleep(20ms)
  }

  Log.line("removing the employer took {Clock.monotonic() - started}")
  for form in forms {
    if call(fay, "GET", "/applications/{form}").at("questions").items().count() != question_count {
      panic("an application has lost its questions")
    }
  }

  _ = call(staff, "DELETE", "/members/fay")
}

fn option_name(number: Int) -> Text { option_names(number, 1)[0] }

fn covering_id(number: Int) -> Text { "{number}".pad_start(licenses.size, 'x') }

// This has 1,000 pairs. Options 50 to 399 are a chain, in which each covers the two before it, and
// option 50 covers all of 0 to 49. Each of 400 to 499 covers two or three of 0 to 2.
fn covering_fact() -> Text {
  var covers = Map<Text, List<Text>>()
  covers[option_name(50)] = option_names(0, 50)
  for i in 51..400 { covers[option_name(i)] = option_names(i - 2, 2) }
  for i in 400..500 {
    covers[option_name(i)] = option_names(0, if i < 452 { 3 } else { 2 })
  }

  kind = json.object().put("options", option_names(0, 500))
  json.object()
    .put("label", "Licenses")
    .object("kind", kind)
    .put("fresh_days", 30)
    .put("covers", covers)
    .finish()
}

fn question(fact: Int, kind: Str, options: List<Text>) -> Text {
  json.object()
    .put("fact", covering_id(fact))
    .object("ask", json.object().put(kind, options))
    .finish()
}

// The member builds the form, since an employer has only 1,000.
fn new_form(member: web.Client, questions: [Text]) -> Text {
  call(member, "POST", "/forms", `{"title":"Driver","questions":[` + questions.join(",") + "]}")
    .at("id")
    .text()
}

// Gives the same answer to every question of a new form, and returns the form's id.
fn answer_all(member: web.Client, questions: [Text], answer: Str) -> Text {
  form = new_form(member, questions)
  confirmed = List.filled_by(questions.size, i => {
    json.object().put("question", i).put("answer", answer).finish()
  })

  _ = call(member, "PUT", "/applications/{form}", `{"answers":[` + confirmed.join(",") + "]}")
  form
}

// No two of these are the same. Three of the options are high in the chain, and one is outside it.
fn nth_any_of(fact: Int, n: Int) -> Text {
  numbers = [200 + n % 50, 250 + n / 50 % 50, 300 + n / 2_500, 400 + n % 100]
  question(fact, "any_of", numbers.map(option_name))
}

// Bo's last "yes" settles 398 options, and each of 49,950 earlier ones almost does.
fn screen_many_yeses(bo: web.Client, employer: web.Client) {
  for form in 0..application_count - 1 {
    _ = answer_all(bo, List.filled_by(50, i => nth_any_of(0, form * 50 + i)), "yes")
  }

  last = answer_all(bo, [question(0, "any_of", option_names(398, 2))], "yes")
  checklists = List.filled_by(checklist_count, i => question(0, "checklist", checklist_options(i)))
  expect_screening(bo, new_form(employer, checklists), settled: checklist_count, conflicts: 0)

  // Every one of those options covers option 0, so keeping its denial forgets them all.
  _ = call(bo, "DELETE", "/applications/{last}")
  denial = new_form(employer, [question(0, "any_of", option_names(0, 1))])
  _ = call(bo, "PUT", "/applications/{denial}", `{"answers":[{"question":0,"answer":"no"}]}`)
  expect_screening(bo, last, settled: 0, conflicts: 1)
  started = Clock.monotonic()
  _ = call(bo, "POST", "/applications/{denial}/remembered/0/keep?option={option_name(0)}")
  Log.line("keeping a denial took {Clock.monotonic() - started}")
  expect_screening(bo, last, settled: 1, conflicts: 0)
}

// Cy has a contradiction of 51 statements about each of 50 facts.
fn screen_many_conflicts(cy: web.Client, employer: web.Client) {
  for fact in 0..question_count {
    lowest = [question(fact, "any_of", option_names(0, 50))]
    _ = answer_all(cy, lowest, "yes")
    _ = answer_all(cy, lowest, "no")
  }

  for form in 2 * question_count..application_count {
    _ = answer_all(
      cy,
      List.filled_by(question_count, i => nth_any_of(form % 50, form * 50 + i)),
      "yes",
    )
  }

  form = new_form(employer, List.filled_by(question_count, fact => {
    question(fact, "checklist", option_names(0, 4))
  }))

  expect_screening(cy, form, settled: 0, conflicts: question_count)
}

fn screen_with_covers(staff: web.Client) {
  fact = covering_fact()
  for number in 0..question_count { _ = call(staff, "PUT", "/facts/{covering_id(number)}", fact) }
  started = Clock.monotonic()
  _ = call(staff, "PUT", "/facts/{covering_id(0)}", fact.replace("Licenses", "Permits"))
  Log.line("revising a fact took {Clock.monotonic() - started}")
  _ = call(staff, "GET", "/facts?limit=200")

  bolt = signed_in("/join", "bolt")
  screen_many_yeses(signed_in("/join", "bo"), bolt)
  screen_many_conflicts(signed_in("/join", "cy"), bolt)
}

fn expect_shortlist(employer: web.Client, form: Str, option: Int, count: Int) {
  (fact, held) = (covering_id(0), option_name(option))
  started = Clock.monotonic()
  page = call(employer, "GET", "/forms/{form}/applications?fact={fact}&holds={held}&limit=200")
  took = Clock.monotonic() - started
  Log.line("a shortlist took {took}")
  if took > 2s { panic("the shortlist is too slow") }
  if page.at("items").items().count() != count { panic("the shortlist is wrong") }
}

// Each applicant's denials rule out most options. That leaves several behind their "yes", all of
// which cover option 0. A shortlist that has nobody goes through every application.
fn shortlist_a_crowd(employer: web.Client) {
  denied = [2, 52, 400].map(from => question(0, "any_of", option_names(from, 50)))
  affirmed = question(0, "any_of", option_names(0, 1) + option_names(451, 49))
  form = new_form(employer, denied + [affirmed])
  confirmed = List.filled_by(4, i => {
    json.object().put("question", i).put("answer", if i < 3 { "no" } else { "yes" }).finish()
  })

  // Hashing a password is slow, so they join in three queues.
  _ = tasks.map_index(3, queue => {
    for number in queue..crowd_size by 3 {
      applicant = signed_in("/join", "applicant{number}")
      _ = call(
        applicant,
        "PUT",
        "/applications/{form}",
        `{"answers":[` + confirmed.join(",") + "]}",
      )
    }
  })

  expect_shortlist(employer, form, option: 0, count: 200)
  expect_shortlist(employer, form, option: 1, count: 0)
}

fn main() {
  var server = start()
  staff = signed_in("/login", "staff")
  define_facts(staff)
  (acme, ann) = (signed_in("/join", "acme"), signed_in("/join", "ann"))
  (form, with_licenses) = (largest_form(), answers(missing: 0))
  forms =
    List.filled_by(application_count, _ => "{call(acme, "POST", "/forms", form).at("id").text()}")
  for id in forms { _ = call(ann, "PUT", "/applications/{id}", with_licenses) }
  last = forms[application_count - 1]
  expect_screening(ann, last, settled: question_count, conflicts: 0)
  _ = call(ann, "GET", "/applications?limit=200")
  _ = call(acme, "GET", "/forms/{last}/applications")

  // This contradicts every other application, and keeping it rewrites them all.
  _ = call(ann, "PUT", "/applications/{last}", answers(missing: 1))
  expect_screening(ann, last, settled: question_count - checklist_count, conflicts: checklist_count)
  started = Clock.monotonic()
  _ = call(ann, "POST", "/applications/{last}/remembered/0/keep?option={checklist_options(0)[0]}")
  Log.line("keeping an answer took {Clock.monotonic() - started}")

  // All of that is really on the disk.
  _ = exec.stop(server, :kill, 0s)
  server = start()
  expect_screening(
    ann,
    last,
    settled: question_count - checklist_count + 1,
    conflicts: checklist_count - 1,
  )

  remove_applicant(staff, acme, last)
  remove_employer(staff, forms)
  screen_with_covers(staff)
  shortlist_a_crowd(signed_in("/join", "crux"))
  if exec.stop(server, :term, 10s) is not :exited(0) { panic("the server didn't stop cleanly") }
}
