// These tests run the real server on a simulated network, disk and clock.
import json
import tasks
import server/access_test { Customer }
import server/request_search
import server/scenarios { Reply, TestClient, anonymous, as_user, day, kill, start, wait }
import server/two_worlds
import ./scenes/helpers {
  any_of, apply, at_least, checklist, experience, fact_with, keep, keep_option, leave_as, licenses,
  log_in, new_form, no, numbered, post_form, post_password, screening_of, sign_up, verdict,
  with_facts, with_server, years, yes,
}

with scenarios

test "only staff define facts" {
  with_server(() => {
    expect anonymous().put("/facts/experience", experience).status() == 401
    expect sign_up("ann").put("/facts/experience", experience).status() == 403
    expect log_in("staff").put("/facts/experience", experience).status() == 201
  })
}

test "a fact can be revised, but can't change its kind or lose an option" {
  with_server(() => {
    staff = log_in("staff")
    expect staff.put("/facts/licenses", licenses).status() == 201
    expect staff.put("/facts/licenses", licenses.replace(`"bus"`, `"bus","tram"`)).status() == 200
    expect staff.put("/facts/licenses", licenses).text_at("error") == "fact_narrowed"
    expect staff.put("/facts/licenses", experience).status() == 409
  })
}

test "members read the facts a page at a time" {
  with_server(() => {
    (staff, ann) = (log_in("staff"), sign_up("ann"))
    expect staff.put("/facts/licenses", licenses).status() == 201
    expect staff.put("/facts/experience", experience).status() == 201
    first = ann.get("/facts?limit=1")
    expect first.json_at("items")
      == `[{"id":"experience","label":"Years of experience","kind":"number","fresh_days":20}]`

    second = ann.get("/facts?limit=1&from={first.text_at("next")}")
    expect second.text_at("items.0.id") == "licenses" and second.json_at("next") == "null"
  })
}

test "a malformed fact is refused" {
  with_server(() => {
    staff = log_in("staff")
    expect staff.put("/facts/Licenses", licenses).status() == 404
    for (good, bad) in [("10", "0"), ("truck", "car"), ("Licenses", " "), ("options", "list")] {
      expect staff.put("/facts/licenses", licenses.replace(good, bad)).status() == 400
    }
  })
}

test "any member can read a form, but only its employer lists or deletes it" {
  with_facts(() => {
    (acme, ann) = (sign_up("acme"), sign_up("ann"))
    id = new_form(acme, [at_least(5), checklist(["bus", "car"])])
    form = "/forms/{id}"
    shown = ann.get(form)
    expect shown.text_at("employer") == "acme"
    expect shown.text_at("questions.0.text") == "Years of experience: at least 5?"
    expect shown.json_at("questions.1.choices") == `["bus","car"]`
    expect acme.get("/forms").int_at("items.size") == 1
    expect ann.get("/forms").int_at("items.size") == 0
    expect ann.delete(form).status() == 403
    expect acme.delete(form).status() == 204
    expect ann.get(form).status() == 404
  })
}

test "a form is refused unless it has questions that suit their facts" {
  with_facts(() => {
    acme = sign_up("acme")
    expect post_form(acme, []).status() == 400
    expect post_form(acme, List.filled(51, at_least(1))).status() == 400
    unknown_fact = at_least(1).replace("experience", "age")
    for question in [unknown_fact, checklist(["tram"]), years(`{"checklist":["car"]}`)] {
      refusal = post_form(acme, [at_least(1), question])
      expect refusal.status() == 422 and refusal.contains("question 1 ")
    }
  })
}

test "a fact is accepted at each of its limits, and refused just past it" {
  extra = each(0, 1)
  with_server(() => {
    staff = log_in("staff")
    for i, fact in [
      fact_with(numbered(500 + extra)),
      fact_with(["x".repeat(80 + extra)]),
      fact_with(["a"], label: "x".repeat(200 + extra)),
      fact_with(["a"], fresh_days: 36_500 + extra),
    ] {
      expect staff.put("/facts/{i}", fact).status() == if extra == 0 { 201 } else { 400 }
    }

    long_id = "x".repeat(40 + extra)
    expect staff.put("/facts/{long_id}", experience).status() == if extra == 0 { 201 } else { 404 }
    long_body = experience.pad_end(256 * 1024 + extra)
    expect staff.put("/facts/padded", long_body).status() == if extra == 0 { 201 } else { 413 }
  })
}

test "a form is accepted at each of its limits, and refused just past it" {
  extra = each(0, 1)
  with_server(() => {
    (staff, acme) = (log_in("staff"), sign_up("acme"))
    expect staff.put("/facts/experience", experience).status() == 201
    expect staff.put("/facts/licenses", fact_with(numbered(51))).status() == 201
    cuts = List.filled_by(20 + extra, i => i + 1)
    forms: List<List<Text>> = [
      List.filled(50 + extra, at_least(1)),
      [at_least(1_000_000_000_000 + extra)],
      [years(json.object().put("bands", cuts).finish())],
      [checklist(numbered(50 + extra))],
      List.filled(4, checklist(numbered(50))) + List.filled(extra, checklist(["0"])),
      [any_of(numbered(50 + extra))],
      List.filled(4, any_of(numbered(50))) + List.filled(extra, checklist(["0"])),
    ]

    for questions in forms {
      expect post_form(acme, questions).status() == if extra == 0 { 201 } else { 400 }
    }
  })
}

test "an application survives a crash, is replaced whole, and can be withdrawn" {
  with_facts(() => {
    ann = sign_up("ann")
    form = new_form(sign_up("acme"), [at_least(5), checklist(["bus", "car"])])
    expect apply(ann, form, [yes, `{"ticked":["car"]}`]).status() == 201
    kill()
    start([])
    expect ann.get("/applications").json_at("items.0.answers.1.answer") == `{"ticked":["car"]}`
    expect apply(ann, form, [no]).status() == 200
    expect ann.get("/applications/{form}").json_at("answers") == `[{"question":0,"answer":"no"}]`
    expect ann.delete("/applications/{form}").status() == 204
    expect ann.get("/applications/{form}").status() == 404
    expect ann.delete("/applications/{form}").status() == 404
  })
}

test "a refused application leaves the earlier one as it was" {
  with_facts(() => {
    ann = sign_up("ann")
    form = new_form(sign_up("acme"), [at_least(5), at_least(3)])
    expect apply(ann, form, [no, yes]).status() == 201
    saved = ann.get("/applications/{form}").body
    expect apply(ann, form, [yes, no]).text_at("error") == "contradictory"
    backward = `{"answers":[{"question":1,"answer":"no"},{"question":0,"answer":"yes"}]}`
    expect ann.put("/applications/{form}", backward).text_at("message")
      == "the answers to questions 1 and 0 can't both be true"
    expect apply(ann, form, [`{"band":0}`]).text_at("error") == "bad_answer"
    expect apply(ann, form, [no, no, no]).text_at("error") == "bad_answer"
    expect apply(ann, "nowhere", [yes]).status() == 404
    expect ann.get("/applications/{form}").body == saved
  })
}

test "whatever fails, an acknowledged application is kept, and a retry doesn't add another" {
  with_facts(() => {
    (acme, ann) = (sign_up("acme"), sign_up("ann"))
    forms = [new_form(acme, [at_least(5)]), new_form(acme, [at_least(3)])]
    replies = simulate(() => tasks.map_index(2, i => apply(ann, forms[i], [yes])))
    for i, reply in replies {
      if reply.end is :status(201) {
        shown = ann.get("/applications/{forms[i]}")
        for field in ["form", "confirmed_at", "answers"] {
          expect shown.json_at(field) == reply.json_at(field)
        }
      }
    }

    for form in forms { expect apply(ann, form, [yes]).status() is 200 | 201 }
    expect ann.get("/applications").int_at("items.size") == 2
  })
}

test "an employer sees only the answers that were confirmed for their own form" {
  with_facts(() => {
    (acme, bolt, ann) = (sign_up("acme"), sign_up("bolt"), sign_up("ann"))
    acme_form = new_form(acme, [at_least(5)])
    bolt_form = new_form(bolt, [at_least(3), at_least(4)])
    received = "/forms/{bolt_form}/applications"
    expect apply(ann, acme_form, [yes]).status() == 201
    expect bolt.get(received).json_at("items") == "[]"

    // Ann's answer to Acme settles both of Bolt's questions, but she confirms only one.
    at = apply(ann, bolt_form, [yes]).json_at("confirmed_at")
    expect bolt.get(received).json_at("items")
      == `[{"applicant":"ann","confirmed_at":` + at + `,"answers":[{"question":0,"answer":"yes"}]}]`

    for other in [acme, ann, log_in("staff")] { expect other.get(received).status() == 403 }
    expect ann.delete("/applications/{bolt_form}").status() == 204
    expect bolt.get(received).json_at("items") == "[]"
  })
}

test "an employer pages through their applicants, and loses one who deletes their account" {
  with_facts(() => {
    (acme, ann, bo) = (sign_up("acme"), sign_up("ann"), sign_up("bo"))
    form = new_form(acme, [at_least(5)])
    for applicant in [ann, bo] { expect apply(applicant, form, [yes]).status() == 201 }
    first = acme.get("/forms/{form}/applications?limit=1")
    second = acme.get("/forms/{form}/applications?limit=1&from={first.text_at("next")}")
    expect [first, second].map(page => page.text_at("items.0.applicant")).sorted() == ["ann", "bo"]
    expect leave_as(ann, "ann password").status() == 204
    wait(1m)
    expect acme.get("/forms/{form}/applications").int_at("items.size") == 1
  })
}

test "a screening has suggestions with their reasons, remaining questions and contradictions" {
  with_facts(() => {
    (acme, bolt, ann) = (sign_up("acme"), sign_up("bolt"), sign_up("ann"))
    first = new_form(acme, [at_least(5), checklist(["car", "bus"])])
    second = new_form(acme, [checklist(["bus"])])
    expect apply(ann, first, [yes, `{"ticked":["car"]}`]).status() == 201
    expect apply(ann, second, [`{"ticked":["bus"]}`]).status() == 201

    form =
      new_form(bolt, [at_least(8), checklist(["bus", "truck"]), at_least(3), checklist(["car"])])
    reply = screening_of(ann, form)
    expect reply.int_at("open.size") == 1 and reply.int_at("open.0.question") == 0
    expect reply.int_at("settled.size") == 2 and reply.int_at("settled.0.question") == 2
    expect reply.text_at("settled.0.text") == "Years of experience: at least 3?"
    expect reply.json_at("settled.0.answer") == yes
    expect reply.text_at("settled.0.because.0.form") == first
    expect reply.int_at("settled.0.because.0.at_least") == 5
    expect reply.is_time_near("settled.0.because.0.expires_at", day * 20)
    expect reply.json_at("settled.1.answer") == `{"ticked":["car"]}`
    expect reply.int_at("conflicts.size") == 1 and reply.int_at("conflicts.0.question") == 1
    expect reply.text_at("conflicts.0.between.0.option") == "bus"
    for (i, source, held) in [(0, second, "true"), (1, first, "false")] {
      expect reply.text_at("conflicts.0.between.{i}.form") == source
      expect reply.json_at("conflicts.0.between.{i}.held") == held
    }

    // Ann's answers settle nothing for anyone else, and Bolt hasn't been sent the suggestions.
    expect screening_of(bolt, form).int_at("open.size") == 4
    expect bolt.get("/forms/{form}/applications").json_at("items") == "[]"
  })
}

test "confirming a suggestion renews what it says, and not the answer behind it" {
  with_facts(() => {
    (acme, ann) = (sign_up("acme"), sign_up("ann"))
    (five, three) = (new_form(acme, [at_least(5)]), new_form(acme, [at_least(3)]))
    expect apply(ann, five, [yes]).status() == 201
    wait(day * 2)
    expect verdict(ann, three) == yes
    expect apply(ann, three, [yes]).status() == 201

    // Staff shorten how long answers stay fresh, and that applies to those already given.
    shorter = experience.replace("20", "3")
    expect log_in("staff").put("/facts/experience", shorter).status() == 200
    wait(day - 1m)
    expect verdict(ann, five) == yes
    wait(2m)
    expect verdict(ann, five) == "open" and verdict(ann, three) == yes

    // The employer still has the answer that expired.
    expect acme.get("/forms/{five}/applications").json_at("items.0.answers.0.answer") == yes
  })
}

test "an answer outlasts its form and its employer, but not its withdrawal" {
  with_facts(() => {
    (acme, bolt, ann) = (sign_up("acme"), sign_up("bolt"), sign_up("ann"))
    (five, three) = (new_form(acme, [at_least(5)]), new_form(bolt, [at_least(3)]))
    expect apply(ann, five, [yes]).status() == 201
    expect leave_as(acme, "acme password").status() == 204
    wait(1m)
    expect screening_of(ann, five).status() == 404 and verdict(ann, three) == yes
    expect ann.delete("/applications/{five}").status() == 204
    expect verdict(ann, three) == "open"
  })
}

test "contradicting answers that are sent at once are both kept, and shown as a conflict" {
  with_facts(() => {
    (acme, ann) = (sign_up("acme"), sign_up("ann"))
    (forms, answers) = ([new_form(acme, [at_least(5)]), new_form(acme, [at_least(3)])], [yes, no])
    statuses =
      simulate(only: [], () => tasks.map_index(2, i => apply(ann, forms[i], [answers[i]]).status()))
    expect statuses == [201, 201] and verdict(ann, forms[0]) == "conflict"
  })
}

test "forgetting an answer stops its suggestions, and the employer keeps it" {
  with_facts(() => {
    (acme, ann) = (sign_up("acme"), sign_up("ann"))
    first = new_form(acme, [at_least(5), checklist(["car"])])
    three = new_form(acme, [at_least(3)])
    expect apply(ann, first, [yes, `{"ticked":[]}`]).status() == 201
    received = acme.get("/forms/{first}/applications").body
    remembered = "/applications/{first}/remembered"
    expect ann.get(remembered).int_at("remembered.size") == 2
    expect ann.delete("{remembered}/2").status() == 404
    expect ann.delete("{remembered}/0").status() == 204
    expect verdict(ann, three) == "open"
    expect ann.get(remembered).text_at("remembered.0.option") == "car"
    expect acme.get("/forms/{first}/applications").body == received
  })
}

test "keeping an answer forgets all that contradict it, and no others" {
  with_facts(() => {
    (acme, ann) = (sign_up("acme"), sign_up("ann"))
    forms = [2, 3, 5, 9].map(cut => new_form(acme, [at_least(cut)]))
    for i, answer in [no, no, yes, no] { expect apply(ann, forms[i], [answer]).status() == 201 }
    received = acme.get("/forms/{forms[0]}/applications").body
    expect forms.all(form => verdict(ann, form) == "conflict")
    expect keep(ann, forms[2]) == 204
    expect forms.map(form => verdict(ann, form)) == [yes, yes, yes, no]
    expect acme.get("/forms/{forms[0]}/applications").body == received
  })
}

test "keeping an answer that agrees with both sides leaves them in conflict" {
  with_facts(() => {
    (acme, ann) = (sign_up("acme"), sign_up("ann"))
    forms = [2, 3, 5].map(cut => new_form(acme, [at_least(cut)]))
    for i, answer in [yes, no, yes] { expect apply(ann, forms[i], [answer]).status() == 201 }
    expect keep(ann, forms[0]) == 204 and verdict(ann, forms[0]) == "conflict"
    expect keep(ann, forms[1]) == 204
    expect forms.map(form => verdict(ann, form)) == [yes, no, no]
  })
}

test "keeping a checklist's answer forgets only the options that contradict it" {
  with_facts(() => {
    (acme, ann) = (sign_up("acme"), sign_up("ann"))
    (both, bus) =
      (new_form(acme, [checklist(["car", "bus"])]), new_form(acme, [checklist(["bus"])]))
    expect apply(ann, both, [`{"ticked":["car"]}`]).status() == 201
    expect apply(ann, bus, [`{"ticked":["bus"]}`]).status() == 201
    expect keep_option(ann, bus, "bus").status() == 204
    expect verdict(ann, both) == `{"ticked":["car","bus"]}`
  })
}

// Returns three forms. The applicant says "car, and no bus" on the first, "no car" on the second,
// and "bus" on the third.
fn dispute_car_and_bus(employer: TestClient, applicant: TestClient) -> (Text, Text, Text) {
  both = new_form(employer, [checklist(["car", "bus"])])
  car = new_form(employer, [checklist(["car"])])
  bus = new_form(employer, [checklist(["bus"])])
  expect apply(applicant, both, [`{"ticked":["car"]}`]).status() == 201
  expect apply(applicant, car, [`{"ticked":[]}`]).status() == 201
  expect apply(applicant, bus, [`{"ticked":["bus"]}`]).status() == 201
  (both, car, bus)
}

// The option that's shown as in conflict, for a form that has one question.
fn disputed_option(applicant: TestClient, form: Str) -> Text {
  screening_of(applicant, form).text_at("conflicts.0.between.0.option")
}

test "settling a conflict about one option leaves the next one to the applicant" {
  with_facts(() => {
    (acme, ann) = (sign_up("acme"), sign_up("ann"))
    (both, car, bus) = dispute_car_and_bus(acme, ann)
    expect disputed_option(ann, car) == "car"
    expect keep_option(ann, both, "car").status() == 204
    expect verdict(ann, car) == `{"ticked":["car"]}`
    expect verdict(ann, bus) == "conflict"
    expect disputed_option(ann, both) == "bus" and disputed_option(ann, bus) == "bus"

    expect keep_option(ann, bus, "bus").status() == 204
    expect verdict(ann, both) == `{"ticked":["car","bus"]}`
    expect acme.get("/forms/{both}/applications").json_at("items.0.answers.0.answer")
      == `{"ticked":["car"]}`

    expect keep_option(ann, both, "bus").status() == 404
    expect keep_option(ann, both, "car").status() == 204
  })
}

test "an option that wasn't ticked can be kept" {
  with_facts(() => {
    ann = sign_up("ann")
    (both, car, bus) = dispute_car_and_bus(sign_up("acme"), ann)
    expect keep_option(ann, both, "bus").status() == 204
    expect verdict(ann, bus) == `{"ticked":[]}`
    expect disputed_option(ann, both) == "car" and disputed_option(ann, car) == "car"
  })
}

test "keeping a checklist's answer needs an option that it covers" {
  with_facts(() => {
    ann = sign_up("ann")
    (both, car, bus) = dispute_car_and_bus(sign_up("acme"), ann)
    refusal = ann.post("/applications/{both}/remembered/0/keep", "")
    expect refusal.status() == 422 and refusal.text_at("error") == "bad_option"
    for option in ["van", "Car", "truck", "car ", "", "x".repeat(81)] {
      expect keep_option(ann, both, option).status() == 404
    }

    expect [both, car, bus].all(form => verdict(ann, form) == "conflict")

    // Once an answer is forgotten or has expired, that's the first refusal.
    expect ann.delete("/applications/{both}/remembered/0").status() == 204
    expect keep(ann, both) == 404 and keep(ann, bus) == 422
    wait(day * 10)
    expect keep(ann, bus) == 404 and keep_option(ann, bus, "bus").status() == 404
  })
}

test "keeping a number's answer takes no option" {
  with_facts(() => {
    (acme, ann) = (sign_up("acme"), sign_up("ann"))
    (five, three) = (new_form(acme, [at_least(5)]), new_form(acme, [at_least(3)]))
    expect apply(ann, five, [yes]).status() == 201 and apply(ann, three, [no]).status() == 201
    for option in ["car", ""] {
      refusal = keep_option(ann, five, option)
      expect refusal.status() == 422 and refusal.text_at("error") == "bad_option"
    }

    expect verdict(ann, three) == "conflict"
    expect keep(ann, five) == 204 and verdict(ann, three) == yes
    expect keep_option(ann, three, "car").status() == 404
  })
}

test "an option can be kept however it's spelled, and once its form has been deleted" {
  options: List<Text> = ["C++", "C  ", " C", "a&option=b", "50%", "a/b?c#d", "é", "a\r\nb", "a\nb"]
  with_server(() => {
    (acme, ann) = (sign_up("acme"), sign_up("ann"))
    expect log_in("staff").put("/facts/licenses", fact_with(options)).status() == 201
    (ticked, unticked) =
      (new_form(acme, [checklist(options)]), new_form(acme, [checklist(options)]))
    expect apply(ann, ticked, [json.object().put("ticked", options).finish()]).status() == 201
    expect apply(ann, unticked, [`{"ticked":[]}`]).status() == 201
    expect acme.delete("/forms/{ticked}").status() == 204
    for option in options {
      expect disputed_option(ann, unticked) == option
      expect keep_option(ann, ticked, option).status() == 204
    }

    expect verdict(ann, unticked) == json.object().put("ticked", options).finish()
  })
}

test "a conflict ends when one side expires, and that side can't then be kept" {
  with_facts(() => {
    (acme, ann) = (sign_up("acme"), sign_up("ann"))
    (three, five) = (new_form(acme, [at_least(3)]), new_form(acme, [at_least(5)]))
    expect apply(ann, three, [no]).status() == 201
    wait(day * 19)
    expect apply(ann, five, [yes]).status() == 201
    expect verdict(ann, three) == "conflict"
    wait(day)
    expect keep(ann, three) == 404 and verdict(ann, three) == yes
  })
}

test "when both sides of a conflict are kept at once, just one of them stays" {
  with_facts(() => {
    (acme, ann) = (sign_up("acme"), sign_up("ann"))
    (forms, answers) = ([new_form(acme, [at_least(5)]), new_form(acme, [at_least(5)])], [yes, no])
    for i, form in forms { expect apply(ann, form, [answers[i]]).status() == 201 }
    statuses = simulate(only: [], () => tasks.map_index(2, i => keep(ann, forms[i])))
    expect statuses.sorted() == [204, 404]
    expect verdict(ann, forms[0]) == if statuses[0] == 204 { yes } else { no }
  })
}

// A question of each kind, with an answer.
fn answered_questions() -> List<(Text, Str)> {
  [
    (at_least(5), yes),
    (years(`{"under":2}`), no),
    (years(`{"bands":[2,8]}`), `{"band":1}`),
    (checklist(["car", "bus"]), `{"ticked":["car"]}`),
    (any_of(["car", "truck"]), yes),
  ]
}

// A condition of each kind.
const shortlist_queries: List<Text> = [
  "fact=experience&at_least=4",
  "fact=experience&under=4",
  "fact=licenses&holds=car",
]

fn shortlists_of(form: Str) -> List<Text> {
  shortlist_queries.map(query => "/forms/{form}/applications?{query}")
}

// A member who has built a form of each kind and applied to it, so that every route has something
// to work on.
fn set_up_customer(name: Str) -> Customer {
  expect leave_as(sign_up(name), "{name} password").status() == 204
  expect post_password(sign_up(name), "{name} password", "{name} password").status() == 200
  (member, spare) = (log_in(name), log_in(name))
  for (question, answer) in answered_questions() {
    form = new_form(member, [question])
    expect apply(member, form, [answer]).status() == 201
    for path in shortlists_of(form) { expect member.get(path).status() == 200 }
    if answer.contains("ticked") { expect keep_option(member, form, "car").status() == 204 }
  }

  // This application outlasts its form, and keeping another's answer forgets what it said.
  (deleted, other) = (new_form(member, [at_least(9)]), new_form(member, [at_least(9)]))
  expect apply(member, deleted, [yes]).status() == 201
    and apply(member, other, [no]).status() == 201
  expect member.delete("/forms/{deleted}").status() == 204 and keep(member, other) == 204

  Customer {
    people: [member],
    staff: [log_in("staff")],
    staff_only: ["PUT /facts/:id", "DELETE /members/:name"],
    leavers: [(spare, spare.new_request("POST", "/logout", ""))],
  }
}

// This prints three "not tested" notes, which no set-up has removed. To try a case of `ask` or
// `kind`, or `covers`, or a shortlist's filter, it takes one request that worked and changes only
// that field. So it asks for a checklist about `experience`, gives that fact options or covers, or
// sends a bad filter, and the server is right to refuse those. The two tests after it send those
// cases instead.
test "each route keeps members apart" {
  set_time_limit(5m)
  access_test.run(with_facts, set_up_customer, [
    :shared("GET /facts"),
    // Whoever has a form's id may read it and apply.
    :shared_input("GET /forms/:id", "id"),
    :shared_input("GET /forms/:form/screening", "form"),
    :shared_input("PUT /applications/:form", "form"),
  ])
}

test "only staff define or revise a fact, whatever its kind" {
  fact = each(experience, licenses, licenses.replace(`"kind"`, `"covers":{"bus":["car"]},"kind"`))
  with_server(() => {
    (staff, ann) = (log_in("staff"), sign_up("ann"))
    for (body, status) in [(fact, 201), (fact.replace(`0}`, `5}`), 200)] {
      before = ann.get("/facts").body
      expect anonymous().put("/facts/new", body).status() == 401
      expect ann.put("/facts/new", body).status() == 403
      expect ann.get("/facts").body == before
      expect staff.put("/facts/new", body).status() == status
      expect ann.get("/facts").body != before
    }
  })
}

test "a form and its applications are only its employer's, whatever it asks" {
  (question, answer) = each(answered_questions())
  with_facts(() => {
    (acme, bolt, ann) = (sign_up("acme"), sign_up("bolt"), sign_up("ann"))
    expect post_form(anonymous(), [question]).status() == 401
    (form, twin) = (new_form(acme, [question]), new_form(bolt, [question]))
    expect apply(ann, form, [answer]).status() == 201
    expect not bolt.get("/forms").contains(form)
    expect bolt.get("/forms/{twin}/applications").json_at("items") == "[]"
    expect bolt.get("/forms/{form}/applications").status() == 403
    for path in shortlists_of(form) { expect bolt.get(path).status() == 403 }
    expect bolt.delete("/forms/{form}").status() == 403
    expect acme.get("/forms/{form}/applications").json_at("items.0.answers.0.answer") == answer
  })
}

test "no sequence of requests breaks a rule" (seed: request_search.Seed) {
  set_time_limit(120s)
  request_search.run(with_facts, seed, set_up_customer)
}

test "an employer can't tell that their applicant has applied elsewhere" {
  two_worlds.run(with_facts, worlds => {
    (acme, bolt, ann) = (sign_up("acme"), sign_up("bolt"), sign_up("ann"))
    (acme_form, bolt_form) = (new_form(acme, [at_least(5)]), new_form(bolt, [at_least(3)]))
    _ = worlds.secretly(owner: ann, outsiders: [bolt, anonymous()], () => apply(ann, acme_form, [
      yes,
    ]))

    // This contradicts her secret answer.
    expect apply(ann, bolt_form, [no]).status() == 201
    worlds.also_get(shortlists_of(bolt_form))
  })
}

test "an employer can't tell what their form's screening suggested, or that it was asked for" {
  is_always_screened = each(true, false)
  two_worlds.run(with_facts, worlds => {
    (acme, bolt, ann) = (sign_up("acme"), sign_up("bolt"), sign_up("ann"))
    (acme_form, bolt_form) = (new_form(acme, [at_least(5)]), new_form(bolt, [at_least(3)]))
    _ = worlds.secretly_either(
      owner: ann,
      outsiders: [bolt, anonymous()],
      () => {
        expect apply(ann, acme_form, [yes]).status() == 201
        screening_of(ann, bolt_form)
      },
      () => {
        reply = apply(ann, acme_form, [no])
        if is_always_screened { screening_of(ann, bolt_form) } else { reply }
      },
    )

    // In one world she confirms a suggestion, and in the other she answers an open question.
    expect apply(ann, bolt_form, [yes]).status() == 201
    worlds.also_get(shortlists_of(bolt_form))
  })
}

test "an employer who asks for any of several can't tell which is held" {
  two_worlds.run(with_facts, worlds => {
    (acme, bolt, ann) = (sign_up("acme"), sign_up("bolt"), sign_up("ann"))
    which = new_form(acme, [checklist(["car", "bus"])])
    either = new_form(bolt, [any_of(["car", "bus"])])
    _ = worlds.secretly_either(
      owner: ann,
      outsiders: [bolt, anonymous()],
      () => apply(ann, which, [`{"ticked":["car"]}`]),
      () => apply(ann, which, [`{"ticked":["bus"]}`]),
    )

    expect verdict(ann, either) == yes and apply(ann, either, [yes]).status() == 201
    for option in ["car", "bus"] { expect keep_option(bolt, either, option).status() == 404 }
    worlds.also_get(shortlists_of(either))
  })
}

test "an employer can't tell which option their applicant named to keep a yes" {
  two_worlds.run(with_facts, worlds => {
    (bolt, ann) = (sign_up("bolt"), sign_up("ann"))
    (either, which) =
      (new_form(bolt, [any_of(["car", "bus"])]), new_form(bolt, [checklist(["car", "bus"])]))
    expect apply(ann, either, [yes]).status() == 201
    expect apply(ann, which, [`{"ticked":[]}`]).status() == 201
    _ = worlds.secretly_either(
      owner: ann,
      outsiders: [bolt, anonymous()],
      () => keep_option(ann, either, "car"),
      () => keep_option(ann, either, "bus"),
    )

    worlds.also_get(shortlists_of(either))
  })
}

type PrivateStep = keep_theirs | keep_other | forget_theirs | forget_other | withdraw_other

test "an employer can't tell that their applicant kept, forgot or withdrew an answer" {
  set_time_limit(2m)
  step = each(PrivateStep.all)
  two_worlds.run(with_facts, worlds => {
    (acme, bolt, ann) = (sign_up("acme"), sign_up("bolt"), sign_up("ann"))
    (other, theirs) = (new_form(acme, [at_least(5)]), new_form(bolt, [at_least(3)]))
    expect apply(ann, other, [yes]).status() == 201 and apply(ann, theirs, [no]).status() == 201
    reply = worlds.secretly(owner: ann, outsiders: [bolt, anonymous()], () => match step {
      :keep_theirs => ann.post("/applications/{theirs}/remembered/0/keep", "")
      :keep_other => ann.post("/applications/{other}/remembered/0/keep", "")
      :forget_theirs => ann.delete("/applications/{theirs}/remembered/0")
      :forget_other => ann.delete("/applications/{other}/remembered/0")
      :withdraw_other => ann.delete("/applications/{other}")
    })

    expect reply.status() == 204
    worlds.also_get(shortlists_of(theirs))
  })
}

test "an employer can't tell what a withdrawn application said, or that there was one" {
  two_worlds.run(with_facts, worlds => {
    (bolt, ann, bo) = (sign_up("bolt"), sign_up("ann"), sign_up("bo"))
    (form, other) = (new_form(bolt, [at_least(3)]), new_form(bo, [at_least(5)]))
    _ = worlds.secretly(owner: ann, outsiders: [bolt, anonymous()], () => {
      expect apply(ann, form, [no]).status() == 201
      expect ann.delete("/applications/{form}").status() == 204

      // A secret has to leave something that its owner can see.
      apply(ann, other, [yes])
    })

    expect apply(bo, form, [yes]).status() == 201

    // A page's `next` would give away a row that had only been hidden.
    worlds.also_get(["/forms/{form}/applications?limit=1"])
  })
}

test "an old session needs the password to delete the account" {
  with_server(() => {
    ann = sign_up("ann")
    wait(day)
    expect ann.delete("/me").status() == 403
    expect ann.call("DELETE", "/me", `{"password":"ann password"}`).status() == 204
  })
}

fn apply_with_key(applicant: TestClient, form: Str, key: Int) -> Reply {
  apply(applicant.with_header("idempotency-key", "key-{key}"), form, [yes])
}

// That's enough to fill both of their quotas in one day.
test "a member can have only 2,000 replies a day stored for retries" {
  set_time_limit(5m)
  with_facts(() => {
    (ann, bo) = (sign_up("ann"), sign_up("bo"))
    form = new_form(sign_up("acme"), [at_least(5)])
    first = apply_with_key(ann, form, 0)

    // Ann still has just one application, but each reply is stored.
    for key in 1..2_000 { expect apply_with_key(ann, form, key).status() == 200 }
    expect apply_with_key(ann, form, 2_000).status() == 429

    // That doesn't stop her retries, her writes without a key, anyone else, or her next day.
    expect apply_with_key(ann, form, 0).body == first.body
    expect apply(ann, form, [yes]).status() == 200
    expect apply_with_key(bo, form, 2_000).status() == 201
    wait(day + 1h)
    expect apply_with_key(ann, form, 2_000).status() == 200
  })
}
