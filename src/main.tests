// These tests run the real server on a simulated network, disk and clock.
import json
import tasks
import server/access_test { Customer }
import server/request_search
import server/scenarios { Reply, TestClient, anonymous, as_user, day, kill, start, wait }
import server/two_worlds

with scenarios

fn with_server(scene: fn()) {
  scenarios.run(main, settings: ["STAFF_NAME=staff", "STAFF_PASSWORD=staff password"], scene)
}

fn sign_up(name: Str) -> TestClient {
  as_user(name).with_login(anonymous().post("/join", "name={name}&password={name}+password", :form))
}

fn log_in(name: Str) -> TestClient {
  as_user(name)
    .with_login(anonymous().post("/login", "name={name}&password={name}+password", :form))
}

const experience = `{"label":"Years of experience","kind":"number","fresh_days":20}`
const licenses = `{"label":"Licenses","kind":{"options":["car","truck","bus"]},"fresh_days":10}`

test "only staff define facts" {
  with_server(() => {
    expect anonymous().put("/facts/experience", experience).status() == 401
    expect sign_up("ann").put("/facts/experience", experience).status() == 403
    expect log_in("staff").put("/facts/experience", experience).status() == 201
  })
}

test "a fact can be revised, but can't change its kind or lose an option" {
  with_server(() => {
    staff = log_in("staff")
    expect staff.put("/facts/licenses", licenses).status() == 201
    expect staff.put("/facts/licenses", licenses.replace(`"bus"`, `"bus","tram"`)).status() == 200
    expect staff.put("/facts/licenses", licenses).text_at("error") == "fact_narrowed"
    expect staff.put("/facts/licenses", experience).status() == 409
  })
}

test "members read the facts a page at a time" {
  with_server(() => {
    (staff, ann) = (log_in("staff"), sign_up("ann"))
    expect staff.put("/facts/licenses", licenses).status() == 201
    expect staff.put("/facts/experience", experience).status() == 201
    first = ann.get("/facts?limit=1")
    expect first.json_at("items")
      == `[{"id":"experience","label":"Years of experience","kind":"number","fresh_days":20}]`

    second = ann.get("/facts?limit=1&from={first.text_at("next")}")
    expect second.text_at("items.0.id") == "licenses" and second.json_at("next") == "null"
  })
}

test "a malformed fact is refused" {
  with_server(() => {
    staff = log_in("staff")
    expect staff.put("/facts/Licenses", licenses).status() == 404
    for (good, bad) in [("10", "0"), ("truck", "car"), ("Licenses", " "), ("options", "list")] {
      expect staff.put("/facts/licenses", licenses.replace(good, bad)).status() == 400
    }
  })
}

fn define_facts() {
  staff = log_in("staff")
  expect staff.put("/facts/experience", experience).status() == 201
  expect staff.put("/facts/licenses", licenses).status() == 201
}

fn with_facts(scene: fn()) {
  with_server(() => {
    define_facts()
    scene()
  })
}

fn years(ask: Str) -> Text { `{"fact":"experience","ask":` + ask + "}" }

fn at_least(cut: Int) -> Text { years(json.object().put("at_least", cut).finish()) }

fn checklist(options: List<Text>) -> Text {
  `{"fact":"licenses","ask":{"checklist":` + json.encode(options) + "}}"
}

fn post_form(employer: TestClient, questions: [Text]) -> Reply {
  title = json.quote("A job at {employer.name}")
  employer.post("/forms", `{"title":` + title + `,"questions":[` + questions.join(",") + "]}")
}

// Returns the new form's id.
fn new_form(employer: TestClient, questions: [Text]) -> Text {
  post_form(employer, questions).text_at("id")
}

test "any member can read a form, but only its employer lists or deletes it" {
  with_facts(() => {
    (acme, ann) = (sign_up("acme"), sign_up("ann"))
    id = new_form(acme, [at_least(5), checklist(["bus", "car"])])
    form = "/forms/{id}"
    shown = ann.get(form)
    expect shown.text_at("employer") == "acme"
    expect shown.text_at("questions.0.text") == "Years of experience: at least 5?"
    expect shown.json_at("questions.1.choices") == `["bus","car"]`
    expect acme.get("/forms").int_at("items.size") == 1
    expect ann.get("/forms").int_at("items.size") == 0
    expect ann.delete(form).status() == 403
    expect acme.delete(form).status() == 204
    expect ann.get(form).status() == 404
  })
}

test "a form is refused unless it has questions that suit their facts" {
  with_facts(() => {
    acme = sign_up("acme")
    expect post_form(acme, []).status() == 400
    expect post_form(acme, List.filled(51, at_least(1))).status() == 400
    unknown_fact = at_least(1).replace("experience", "age")
    for question in [unknown_fact, checklist(["tram"]), years(`{"checklist":["car"]}`)] {
      refusal = post_form(acme, [at_least(1), question])
      expect refusal.status() == 422 and refusal.contains("question 1 ")
    }
  })
}

const yes = `"yes"`
const no = `"no"`

// Answers the form's first questions, in order. Each answer is JSON.
fn apply(applicant: TestClient, form: Str, answers: [Str]) -> Reply {
  confirmed = List.filled_by(answers.size, i => "\{\"question\":{i},\"answer\":{answers[i]}}")
  applicant.put("/applications/{form}", `{"answers":[` + confirmed.join(",") + "]}")
}

test "an application survives a crash, is replaced whole, and can be withdrawn" {
  with_facts(() => {
    ann = sign_up("ann")
    form = new_form(sign_up("acme"), [at_least(5), checklist(["bus", "car"])])
    expect apply(ann, form, [yes, `{"ticked":["car"]}`]).status() == 201
    kill()
    start([])
    expect ann.get("/applications").json_at("items.0.answers.1.answer") == `{"ticked":["car"]}`
    expect apply(ann, form, [no]).status() == 200
    expect ann.get("/applications/{form}").json_at("answers") == `[{"question":0,"answer":"no"}]`
    expect ann.delete("/applications/{form}").status() == 204
    expect ann.get("/applications/{form}").status() == 404
    expect ann.delete("/applications/{form}").status() == 404
  })
}

test "a refused application leaves the earlier one as it was" {
  with_facts(() => {
    ann = sign_up("ann")
    form = new_form(sign_up("acme"), [at_least(5), at_least(3)])
    saved = apply(ann, form, [no, yes])
    expect apply(ann, form, [yes, no]).text_at("error") == "contradictory"
    expect apply(ann, form, [`{"band":0}`]).text_at("error") == "bad_answer"
    expect apply(ann, form, [no, no, no]).text_at("error") == "bad_answer"
    expect apply(ann, "nowhere", [yes]).status() == 404
    expect ann.get("/applications/{form}").body == saved.body
  })
}

test "whatever fails, an acknowledged application is kept, and a retry doesn't add another" {
  with_facts(() => {
    (acme, ann) = (sign_up("acme"), sign_up("ann"))
    forms = [new_form(acme, [at_least(5)]), new_form(acme, [at_least(3)])]
    replies = simulate(() => tasks.map_index(2, i => apply(ann, forms[i], [yes])))
    for i, reply in replies {
      if reply.end is :status(201) {
        expect ann.get("/applications/{forms[i]}").body == reply.body
      }
    }

    for form in forms { expect apply(ann, form, [yes]).status() is 200 | 201 }
    expect ann.get("/applications").int_at("items.size") == 2
  })
}

test "an employer sees only the answers that were confirmed for their own form" {
  with_facts(() => {
    (acme, bolt, ann) = (sign_up("acme"), sign_up("bolt"), sign_up("ann"))
    acme_form = new_form(acme, [at_least(5)])
    bolt_form = new_form(bolt, [at_least(3), at_least(4)])
    received = "/forms/{bolt_form}/applications"
    expect apply(ann, acme_form, [yes]).status() == 201
    expect bolt.get(received).json_at("items") == "[]"

    // Ann's answer to Acme settles both of Bolt's questions, but she confirms only one.
    at = apply(ann, bolt_form, [yes]).json_at("confirmed_at")
    expect bolt.get(received).json_at("items")
      == `[{"applicant":"ann","confirmed_at":` + at + `,"answers":[{"question":0,"answer":"yes"}]}]`

    for other in [acme, ann, log_in("staff")] { expect other.get(received).status() == 403 }
    expect ann.delete("/applications/{bolt_form}").status() == 204
    expect bolt.get(received).json_at("items") == "[]"
  })
}

test "an employer pages through their applicants, and loses one who deletes their account" {
  with_facts(() => {
    (acme, ann, bo) = (sign_up("acme"), sign_up("ann"), sign_up("bo"))
    form = new_form(acme, [at_least(5)])
    for applicant in [ann, bo] { expect apply(applicant, form, [yes]).status() == 201 }
    first = acme.get("/forms/{form}/applications?limit=1")
    second = acme.get("/forms/{form}/applications?limit=1&from={first.text_at("next")}")
    expect [first, second].map(page => page.text_at("items.0.applicant")).sorted() == ["ann", "bo"]
    expect ann.delete("/me").status() == 204
    wait(1m)
    expect acme.get("/forms/{form}/applications").int_at("items.size") == 1
  })
}

// A member who has built a form and applied to it, so that every route has something to work on.
fn set_up_customer(name: Str) -> Customer {
  (member, spare, staff) = (sign_up(name), log_in(name), log_in("staff"))
  questions = [
    at_least(5),
    years(`{"under":2}`),
    years(`{"bands":[2,8]}`),
    checklist(["car", "bus"]),
  ]
  form = new_form(member, questions)
  expect apply(member, form, [yes, no, `{"band":1}`, `{"ticked":["car"]}`]).status() == 201
  expect staff.put("/facts/experience", experience).status() == 200
  expect staff.put("/facts/licenses", licenses).status() == 200
  Customer {
    people: [member],
    staff: [staff],
    staff_only: ["PUT /facts/:id"],
    leavers: [(spare, spare.new_request("POST", "/logout", ""))],
  }
}

test "each route keeps members apart" {
  set_time_limit(5m)
  access_test.run(with_facts, set_up_customer, [
    :shared("GET /facts"),
    // Whoever has a form's id may read it and apply.
    :shared_input("GET /forms/:id", "id"),
    :shared_input("PUT /applications/:form", "form"),
  ])
}

test "no sequence of requests breaks a rule" (seed: request_search.Seed) {
  request_search.run(with_facts, seed, set_up_customer)
}

test "an employer can't tell that their applicant has applied elsewhere" {
  two_worlds.run(with_facts, worlds => {
    (acme, bolt, ann) = (sign_up("acme"), sign_up("bolt"), sign_up("ann"))
    (acme_form, bolt_form) = (new_form(acme, [at_least(5)]), new_form(bolt, [at_least(3)]))
    _ = worlds.secretly(owner: ann, outsiders: [bolt, anonymous()], () => apply(ann, acme_form, [
      yes,
    ]))

    // This contradicts her secret answer.
    expect apply(ann, bolt_form, [no]).status() == 201
  })
}

test "an old session needs the password to delete the account" {
  with_server(() => {
    ann = sign_up("ann")
    wait(day)
    expect ann.delete("/me").status() == 403
    expect ann.call("DELETE", "/me", `{"password":"ann password"}`).status() == 204
  })
}
