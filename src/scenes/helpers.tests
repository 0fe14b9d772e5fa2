// What the scenes in this folder share. A scene runs the real server on a simulated network, disk
// and clock.
import json
import server/scenarios { Reply, TestClient, anonymous, as_user }
import ../main

with scenarios

pub fn with_server(scene: fn()) {
  scenarios.run(main.main, settings: ["STAFF_NAME=staff", "STAFF_PASSWORD=staff password"], scene)
}

// Unless a test gives another, a member's password is their name followed by " password".
fn credentials(name: Str, password: Str?) -> Text {
  "name={name.percent_encode()}&password={(password else "{name} password").percent_encode()}"
}

pub fn post_join(name: Str, password: Str? = none, visitor: TestClient = anonymous()) -> Reply {
  visitor.post("/join", credentials(name, password), :form)
}

pub fn post_login(name: Str, password: Str? = none, visitor: TestClient = anonymous()) -> Reply {
  visitor.post("/login", credentials(name, password), :form)
}

pub fn sign_up(name: Str) -> TestClient { as_user(name).with_login(post_join(name)) }
pub fn log_in(name: Str) -> TestClient { as_user(name).with_login(post_login(name)) }

pub fn post_password(member: TestClient, old_password: Str, new_password: Str) -> Reply {
  body = json.object().put("old_password", old_password).put("new_password", new_password)
  member.post("/me/password", body.finish())
}

pub fn leave_as(member: TestClient, password: Str) -> Reply {
  member.call("DELETE", "/me", json.object().put("password", password).finish())
}

// An error's status and code, such as "422 bad_covers".
pub fn refusal(reply: Reply) -> Text { "{reply.status()} {reply.text_at("error")}" }

// Facts, questions and answers are all JSON. These are the two facts that `with_facts` defines.
pub const experience = `{"label":"Years of experience","kind":"number","fresh_days":20}`
pub const licenses = `{"label":"Licenses","kind":{"options":["car","truck","bus"]},"fresh_days":10}`

pub fn with_facts(scene: fn()) {
  with_server(() => {
    staff = log_in("staff")
    expect staff.put("/facts/experience", experience).status() == 201
    expect staff.put("/facts/licenses", licenses).status() == 201
    scene()
  })
}

// These are the two that `with_classes` defines, as "years" and "licenses".
pub const years = `{"label":"Years","kind":"number","fresh_days":2}`
pub const class_licenses = licenses_with(classes)

pub const class_options: List<Text> = ["class_a", "class_b", "class_c", "forklift", "crane"]
pub const classes = `"class_a":["class_b"],"class_b":["class_c"]`

pub fn with_classes(scene: fn()) {
  with_server(() => {
    staff = log_in("staff")
    expect staff.put("/facts/years", years).status() == 201
    expect staff.put("/facts/licenses", class_licenses).status() == 201
    scene()
  })
}

pub fn numbered(count: Int) -> List<Text> { List.filled_by(count, i => "{i}") }

pub fn fact_with(options: List<Text>, label: Str = "Skills", fresh_days: Int = 1) -> Text {
  kind = json.object().put("options", options)
  json.object().put("label", label).object("kind", kind).put("fresh_days", fresh_days).finish()
}

// `covers` is the members of a JSON object.
pub fn with_covers(fact: Str, covers: Str) -> Text {
  fact.trim_suffix("}") + `,"covers":{` + covers + "}}"
}

pub fn licenses_with(covers: Str, added: [Text] = []) -> Text {
  with_covers(fact_with(class_options + added, label: "Licenses", fresh_days: 30), covers)
}

pub fn question_about(fact: Str, ask: Str) -> Text { "\{\"fact\":\"{fact}\",\"ask\":{ask}}" }

pub fn at_least(cut: Int, fact: Str = "experience") -> Text {
  question_about(fact, json.object().put("at_least", cut).finish())
}

pub fn bands(cuts: List<Int>, fact: Str = "experience") -> Text {
  question_about(fact, json.object().put("bands", cuts).finish())
}

pub fn checklist(options: List<Text>) -> Text {
  question_about("licenses", json.object().put("checklist", options).finish())
}

pub fn any_of(options: List<Text>) -> Text {
  question_about("licenses", json.object().put("any_of", options).finish())
}

pub fn post_form(employer: TestClient, questions: [Text], title: Str? = none) -> Reply {
  quoted = json.quote(title else "A job at {employer.name}")
  employer.post("/forms", `{"title":` + quoted + `,"questions":[` + questions.join(",") + "]}")
}

// Returns the new form's id.
pub fn new_form(employer: TestClient, questions: [Text], title: Str? = none) -> Text {
  post_form(employer, questions, title).text_at("id")
}

pub fn new_driver_form(employer: TestClient) -> Text {
  new_form(employer, [bands([2, 5], fact: "years"), at_least(5, fact: "years")], title: "Driver")
}

pub const yes = `"yes"`
pub const no = `"no"`
pub const skipped = ""

pub fn band(number: Int) -> Text { json.object().put("band", number).finish() }
pub fn ticked(ticks: List<Text>) -> Text { json.object().put("ticked", ticks).finish() }

// Answers the form's first questions in order, but for any that are `skipped`.
pub fn apply(applicant: TestClient, form: Str, answers: [Str]) -> Reply {
  var confirmed = List<Text>()
  for i, answer in answers {
    if answer != skipped { confirmed.push("\{\"question\":{i},\"answer\":{answer}}") }
  }

  applicant.put("/applications/{form}", `{"answers":[` + confirmed.join(",") + "]}")
}

pub fn screening_of(applicant: TestClient, form: Str) -> Reply {
  applicant.get("/forms/{form}/screening")
}

// The suggested answer as JSON, "open" or "conflict", for a form that has one question.
pub fn verdict(applicant: TestClient, form: Str) -> Text {
  reply = screening_of(applicant, form)
  match (reply.int_at("settled.size"), reply.int_at("open.size"), reply.int_at("conflicts.size")) {
    (1, 0, 0) => reply.json_at("settled.0.answer")
    (0, 1, 0) => "open"
    (0, 0, 1) => "conflict"
    else => panic("the question isn't listed exactly once")
  }
}

// Keeps the answer to the form's first question, or what it says of one option.
pub fn keep(applicant: TestClient, form: Str, option: Str? = none) -> Reply {
  query = if option is some(name) { "?option={name.percent_encode()}" } else { "" }
  applicant.post("/applications/{form}/remembered/0/keep{query}", "")
}
