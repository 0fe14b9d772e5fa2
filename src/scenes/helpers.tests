// What the scenes in this folder share. A scene runs the real server on a simulated network, disk
// and clock.
import json
import server/scenarios { Reply, TestClient, anonymous, as_user }
import ../main

with scenarios

pub fn with_server(scene: fn()) {
  scenarios.run(main.main, settings: ["STAFF_NAME=staff", "STAFF_PASSWORD=staff password"], scene)
}

// Unless a test gives another, a member's password is their name followed by " password".
fn credentials(name: Str, password: Str?) -> Text {
  "name={name.percent_encode()}&password={(password else "{name} password").percent_encode()}"
}

pub fn post_join(name: Str, password: Str? = none, visitor: TestClient = anonymous()) -> Reply {
  visitor.post("/join", credentials(name, password), :form)
}

pub fn post_login(name: Str, password: Str? = none, visitor: TestClient = anonymous()) -> Reply {
  visitor.post("/login", credentials(name, password), :form)
}

pub fn sign_up(name: Str) -> TestClient { as_user(name).with_login(post_join(name)) }
pub fn log_in(name: Str) -> TestClient { as_user(name).with_login(post_login(name)) }

pub fn post_password(member: TestClient, old_password: Str, new_password: Str) -> Reply {
  body = json.object().put("old_password", old_password).put("new_password", new_password)
  member.post("/me/password", body.finish())
}

pub fn leave_as(member: TestClient, password: Str) -> Reply {
  member.call("DELETE", "/me", json.object().put("password", password).finish())
}

pub const experience = `{"label":"Years of experience","kind":"number","fresh_days":20}`
pub const licenses = `{"label":"Licenses","kind":{"options":["car","truck","bus"]},"fresh_days":10}`

fn define_facts() {
  staff = log_in("staff")
  expect staff.put("/facts/experience", experience).status() == 201
  expect staff.put("/facts/licenses", licenses).status() == 201
}

pub fn with_facts(scene: fn()) {
  with_server(() => {
    define_facts()
    scene()
  })
}

pub fn years(ask: Str) -> Text { `{"fact":"experience","ask":` + ask + "}" }

pub fn at_least(cut: Int) -> Text { years(json.object().put("at_least", cut).finish()) }

pub fn checklist(options: List<Text>) -> Text {
  `{"fact":"licenses","ask":{"checklist":` + json.encode(options) + "}}"
}

pub fn any_of(options: List<Text>) -> Text { checklist(options).replace("checklist", "any_of") }

pub fn post_form(employer: TestClient, questions: [Text]) -> Reply {
  title = json.quote("A job at {employer.name}")
  employer.post("/forms", `{"title":` + title + `,"questions":[` + questions.join(",") + "]}")
}

// Returns the new form's id.
pub fn new_form(employer: TestClient, questions: [Text]) -> Text {
  post_form(employer, questions).text_at("id")
}

pub fn numbered(count: Int) -> List<Text> { List.filled_by(count, i => "{i}") }

pub fn fact_with(options: List<Text>, label: Str = "Skills", fresh_days: Int = 1) -> Text {
  kind = json.object().put("options", options)
  json.object().put("label", label).object("kind", kind).put("fresh_days", fresh_days).finish()
}

pub const yes = `"yes"`
pub const no = `"no"`

// Answers the form's first questions, in order. Each answer is JSON.
pub fn apply(applicant: TestClient, form: Str, answers: [Str]) -> Reply {
  confirmed = List.filled_by(answers.size, i => "\{\"question\":{i},\"answer\":{answers[i]}}")
  applicant.put("/applications/{form}", `{"answers":[` + confirmed.join(",") + "]}")
}

pub fn screening_of(applicant: TestClient, form: Str) -> Reply {
  applicant.get("/forms/{form}/screening")
}

// The suggested answer as JSON, "open" or "conflict", for a form that has one question.
pub fn verdict(applicant: TestClient, form: Str) -> Text {
  reply = screening_of(applicant, form)
  match (reply.int_at("settled.size"), reply.int_at("open.size"), reply.int_at("conflicts.size")) {
    (1, 0, 0) => reply.json_at("settled.0.answer")
    (0, 1, 0) => "open"
    (0, 0, 1) => "conflict"
    else => panic("the question isn't listed exactly once")
  }
}

pub fn keep(applicant: TestClient, form: Str) -> Int {
  applicant.post("/applications/{form}/remembered/0/keep", "").status()
}

pub fn keep_option(applicant: TestClient, form: Str, option: Str) -> Reply {
  applicant.post("/applications/{form}/remembered/0/keep?option={option.percent_encode()}", "")
}
