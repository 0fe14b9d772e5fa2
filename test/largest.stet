// Runs the built server on the most that one applicant can store: 1,000 applications, each to a
// form with the most questions and the longest options. `main` goes through these scenarios:
// - Ann ticks checklists, and keeps an answer that contradicts all of her other applications.
// - Staff remove her, and then the employer whose 1,000 forms she applied to.
// - Bo and Cy say "yes" to any of several, with facts that have the most covers.
// - An employer shortlists a crowd of applicants by one of those facts.
import exec
import json { Json }
import settings
import tasks
import web

const application_count = 1_000
const checklist_count = 4
const options_per_checklist = 50
const question_count = 50
const crowd_size = 500  // One address can't sign up many more at once.
const longest_option = 80
const years = "years-with-the-longest-id-that-there-is_"
const licenses = "licenses-with-the-longest-id-there-is___"
const yes = `"yes"`
const no = `"no"`
const password: Literal = "a long password"

fn start() -> exec.Child {
  program = settings.program("PROGRAM") else panic("PROGRAM isn't set")
  options = exec.Start {
    output: :pipe,
    error: :inherit,
    settings: [
      exec.EnvVar { name: "STAFF_NAME", value: "staff" },
      exec.EnvVar { name: "STAFF_PASSWORD", value: "{password}" },
    ],
    overrides: exec.any_environment(),
  }

  :started(server) = exec.start(program, options) else panic("the server didn't start")
  if Exec.stream(server, :output)?.next() is none { panic("the server didn't start") }
  server
}

fn call(api: web.Client, method: Str, path: Url, body: Str = "") -> json.Doc {
  request = web.Request {
    method,
    body: if body == "" { :empty } else { :bytes("application/json", body) },
  }

  reply = api.request(path, request)
  json.parse(if reply.status == 204 { "null".bytes } else { reply.body })
}

fn signed_in(path: Url, name: Str) -> web.Client {
  url = settings.url("URL") else panic("URL isn't set")
  var api = web.Client { site: web.site(url) }
  login = json.object().put("name", name).put("password", password).finish()
  api.auth = web.bearer_from_secret(call(api, "POST", path, login).at("token").text(), url)
  api
}

// Facts, questions and answers are all JSON.
fn question(fact: Str, kind: Str, options: List<Text>) -> Text {
  json.object().put("fact", fact).object("ask", json.object().put(kind, options)).finish()
}

// Returns the form's id.
fn new_form(employer: web.Client, questions: [Text]) -> Text {
  call(employer, "POST", "/forms", `{"title":"Driver","questions":[` + questions.join(",") + "]}")
    .at("id")
    .text()
}

// Answers the form's first questions, in order.
fn apply(applicant: web.Client, form: Str, answers: [Text]) {
  confirmed = List.filled_by(answers.size, i => "\{\"question\":{i},\"answer\":{answers[i]}}")
  _ = call(applicant, "PUT", "/applications/{form}", `{"answers":[` + confirmed.join(",") + "]}")
}

// Keeps what the answer to the form's first question says of the option.
fn keep(applicant: web.Client, form: Str, option: Str) {
  _ = call(applicant, "POST", "/applications/{form}/remembered/0/keep?option={option}")
}

// Logs how long the work took, and returns that.
fn timed<E>(what: Literal, work: fn() fails E) -> Duration {
  started = Clock.monotonic()
  work()
  took = Clock.monotonic() - started
  Log.line("{what} took {took}")
  took
}

fn expect_screening(applicant: web.Client, form: Str, settled: Int, conflicts: Int) {
  took = timed("a screening", () => {
    screening = call(applicant, "GET", "/forms/{form}/screening")
    sizes = ["settled", "open", "conflicts"].map(list => screening.at(list).items().count())
    if sizes != [settled, 0, conflicts] { panic("the screening is wrong") }
  })

  if took > 2s { panic("the screening is too slow") }
}

// A removed member's rows are deleted in the background, so this waits until they have gone.
fn remove<E>(staff: web.Client, name: Str, has_gone: fn() -> Bool fails E) {
  started = Clock.monotonic()
  _ = call(staff, "DELETE", "/members/{name}")
  while not has_gone() {
    if Clock.monotonic() - started > 30s { panic("a removed member's rows are still there") }
    _ = tasks.sleep(20ms)
  }

  Log.line("removing {name} took {Clock.monotonic() - started}")
}

fn option_names(from: Int, count: Int) -> List<Text> {
  List.filled_by(count, i => option_name(from + i))
}

fn option_name(number: Int) -> Text { "{number}".pad_start(longest_option, 'x') }

fn licenses_fact(covers: Map<Text, List<Text>>) -> Text {
  json.object()
    .put("label", "Licenses")
    .object("kind", json.object().put("options", option_names(0, 500)))
    .put("fresh_days", 30)
    .put("covers", covers)
    .finish()
}

fn checklist_options(position: Int) -> List<Text> {
  option_names(position * options_per_checklist, options_per_checklist)
}

// Returns the forms' ids.
fn build_largest_forms(staff: web.Client, employer: web.Client) -> List<Text> {
  _ = call(staff, "PUT", "/facts/{years}", `{"label":"Years","kind":"number","fresh_days":30}`)
  _ = call(staff, "PUT", "/facts/{licenses}", licenses_fact(Map()))
  bands = json.object().put("bands", List.filled_by(20, cut => cut + 1))
  about_years = json.object().put("fact", years).object("ask", bands).finish()
  questions = List.filled_by(question_count, i => {
    if i < checklist_count {
      question(licenses, "checklist", checklist_options(i))
    } else {
      about_years
    }
  })

  List.filled_by(application_count, _ => new_form(employer, questions))
}

// The applicant has every license, but for the first `missing` of each checklist.
fn largest_answers(missing: Int) -> List<Text> {
  List.filled_by(question_count, i => {
    if i >= checklist_count { return `{"band":7}` }
    json.object().put("ticked", copy checklist_options(i)[missing..]).finish()
  })
}

fn screen_many_checklists(edit server: exec.Child, employer: web.Client, forms: [Text]) {
  (ann, with_licenses) = (signed_in("/join", "ann"), largest_answers(missing: 0))
  for form in forms { apply(ann, form, with_licenses) }
  last = forms[application_count - 1]
  expect_screening(ann, last, settled: question_count, conflicts: 0)
  _ = call(ann, "GET", "/applications?limit=200")
  _ = call(employer, "GET", "/forms/{last}/applications")

  // This contradicts every other application, and keeping it rewrites them all.
  apply(ann, last, largest_answers(missing: 1))
  undisputed = question_count - checklist_count
  expect_screening(ann, last, settled: undisputed, conflicts: checklist_count)
  _ = timed("keeping an answer", () => keep(ann, last, option_name(0)))

  // All of that is really on the disk.
  _ = exec.stop(server, :kill, 0s)
  server = start()
  expect_screening(ann, last, settled: undisputed + 1, conflicts: checklist_count - 1)
}

fn remove_applicant(staff: web.Client, acme: web.Client, forms: [Text]) {
  last = forms[application_count - 1]
  remove(staff, "ann", () => {
    call(acme, "GET", "/forms/{last}/applications").at("items").items().count() == 0
  })
}

// Fay applies to every one of Acme's forms, and reads them all once Acme has gone.
fn remove_employer(staff: web.Client, forms: [Text]) {
  fay = signed_in("/join", "fay")
  for form in forms { apply(fay, form, []) }
  remove(staff, "acme", () => fay.send("/forms/{forms[0]}", web.Request {}).status() == 404)
  for form in forms {
    if call(fay, "GET", "/applications/{form}").at("questions").items().count() != question_count {
      panic("an application has lost its questions")
    }
  }

  _ = call(staff, "DELETE", "/members/fay")
}

fn covering_id(number: Int) -> Text { "{number}".pad_start(licenses.size, 'x') }

// This has 1,000 pairs. Options 50 to 399 are a chain, in which each covers the two before it, and
// option 50 covers all of 0 to 49. Each of 400 to 499 covers two or three of 0 to 2.
fn covering_fact() -> Text {
  var covers = Map<Text, List<Text>>()
  covers[option_name(50)] = option_names(0, 50)
  for i in 51..400 { covers[option_name(i)] = option_names(i - 2, 2) }
  for i in 400..500 {
    covers[option_name(i)] = option_names(0, if i < 452 { 3 } else { 2 })
  }

  licenses_fact(covers)
}

// These two ask about one of the facts that have covers, by its number.
fn any_of(fact: Int, options: List<Text>) -> Text { question(covering_id(fact), "any_of", options) }

fn checklist(fact: Int, options: List<Text>) -> Text {
  question(covering_id(fact), "checklist", options)
}

// Gives the same answer to every question of a new form, and returns the form's id. The applicant
// builds it, since an employer has only 1,000.
fn answer_all(applicant: web.Client, questions: [Text], answer: Text) -> Text {
  form = new_form(applicant, questions)
  apply(applicant, form, List.filled(questions.size, answer))
  form
}

// No two of these are the same. Three of the options are high in the chain, and one is outside it.
fn nth_any_of(fact: Int, n: Int) -> Text {
  numbers = [200 + n % 50, 250 + n / 50 % 50, 300 + n / 2_500, 400 + n % 100]
  any_of(fact, numbers.map(option_name))
}

// Bo's last "yes" settles 398 options, and each of 49,950 earlier ones almost does.
fn screen_many_yeses(bo: web.Client, employer: web.Client) {
  for form in 0..application_count - 1 {
    _ = answer_all(bo, List.filled_by(50, i => nth_any_of(0, form * 50 + i)), yes)
  }

  last = answer_all(bo, [any_of(0, option_names(398, 2))], yes)
  checklists = List.filled_by(checklist_count, i => checklist(0, checklist_options(i)))
  expect_screening(bo, new_form(employer, checklists), settled: checklist_count, conflicts: 0)

  // Every one of those options covers option 0, so keeping its denial forgets them all.
  _ = call(bo, "DELETE", "/applications/{last}")
  denial = new_form(employer, [any_of(0, option_names(0, 1))])
  apply(bo, denial, [no])
  expect_screening(bo, last, settled: 0, conflicts: 1)
  _ = timed("keeping a denial", () => keep(bo, denial, option_name(0)))
  expect_screening(bo, last, settled: 1, conflicts: 0)
}

// Cy has a contradiction of 51 statements about each of 50 facts.
fn screen_many_conflicts(cy: web.Client, employer: web.Client) {
  for fact in 0..question_count {
    lowest = [any_of(fact, option_names(0, 50))]
    _ = answer_all(cy, lowest, yes)
    _ = answer_all(cy, lowest, no)
  }

  for form in 2 * question_count..application_count {
    _ = answer_all(
      cy,
      List.filled_by(question_count, i => nth_any_of(form % 50, form * 50 + i)),
      yes,
    )
  }

  form = new_form(employer, List.filled_by(question_count, fact => {
    checklist(fact, option_names(0, 4))
  }))

  expect_screening(cy, form, settled: 0, conflicts: question_count)
}

fn screen_with_covers(staff: web.Client) {
  fact = covering_fact()
  for number in 0..question_count { _ = call(staff, "PUT", "/facts/{covering_id(number)}", fact) }
  _ = timed("revising a fact", () => {
    _ = call(staff, "PUT", "/facts/{covering_id(0)}", fact.replace("Licenses", "Permits"))
  })

  _ = call(staff, "GET", "/facts?limit=200")

  bolt = signed_in("/join", "bolt")
  screen_many_yeses(signed_in("/join", "bo"), bolt)
  screen_many_conflicts(signed_in("/join", "cy"), bolt)
}

fn expect_shortlist(employer: web.Client, form: Str, option: Int, count: Int) {
  (fact, held) = (covering_id(0), option_name(option))
  took = timed("a shortlist", () => {
    page = call(employer, "GET", "/forms/{form}/applications?fact={fact}&holds={held}&limit=200")
    if page.at("items").items().count() != count { panic("the shortlist is wrong") }
  })

  if took > 2s { panic("the shortlist is too slow") }
}

// Each applicant's denials rule out most options. That leaves several behind their "yes", all of
// which cover option 0. A shortlist that has nobody goes through every application.
fn shortlist_a_crowd(employer: web.Client) {
  denied = [2, 52, 400].map(from => any_of(0, option_names(from, 50)))
  affirmed = any_of(0, option_names(0, 1) + option_names(451, 49))
  form = new_form(employer, denied + [affirmed])

  // Hashing a password is slow, so they join in three queues.
  _ = tasks.map_index(3, queue => {
    for number in queue..crowd_size by 3 {
      apply(signed_in("/join", "applicant{number}"), form, [no, no, no, yes])
    }
  })

  expect_shortlist(employer, form, option: 0, count: 200)
  expect_shortlist(employer, form, option: 1, count: 0)
}

fn main() {
  var server = start()
  (staff, acme) = (signed_in("/login", "staff"), signed_in("/join", "acme"))
  forms = build_largest_forms(staff, acme)
  screen_many_checklists(edit server, acme, forms)
  remove_applicant(staff, acme, forms)
  remove_employer(staff, forms)
  screen_with_covers(staff)
  shortlist_a_crowd(signed_in("/join", "crux"))
  if exec.stop(server, :term, 10s) is not :exited(0) { panic("the server didn't stop cleanly") }
}
