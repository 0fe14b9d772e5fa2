// Scenes about who may use each route, and what an employer mustn't be able to tell.
import server/access_test { Customer }
import server/request_search
import server/scenarios { anonymous }
import server/two_worlds
import ./helpers {
  any_of, apply, at_least, band, bands, checklist, experience, keep, leave_as, licenses, log_in,
  new_form, no, post_form, post_password, question_about, screening_of, sign_up, ticked, verdict,
  with_facts, with_server, yes,
}

with scenarios

// A question of each kind, with an answer.
fn answered_questions() -> List<(Text, Text)> {
  [
    (at_least(5), yes),
    (question_about("experience", `{"under":2}`), no),
    (bands([2, 8]), band(1)),
    (checklist(["car", "bus"]), ticked(["car"])),
    (any_of(["car", "truck"]), yes),
  ]
}

// A condition of each kind.
const shortlist_queries: List<Text> = [
  "fact=experience&at_least=4",
  "fact=experience&under=4",
  "fact=licenses&holds=car",
]

fn shortlists_of(form: Str) -> List<Text> {
  shortlist_queries.map(query => "/forms/{form}/applications?{query}")
}

// A member who has built a form of each kind and applied to it, so that every route has something
// to work on.
fn set_up_customer(name: Str) -> Customer {
  expect leave_as(sign_up(name), "{name} password").status() == 204
  expect post_password(sign_up(name), "{name} password", "{name} password").status() == 200
  (member, spare) = (log_in(name), log_in(name))
  for (question, answer) in answered_questions() {
    form = new_form(member, [question])
    expect apply(member, form, [answer]).status() == 201
    for path in shortlists_of(form) { expect member.get(path).status() == 200 }
    if answer.contains("ticked") { expect keep(member, form, "car").status() == 204 }
  }

  // This application outlasts its form, and keeping another's answer forgets what it said.
  (deleted, other) = (new_form(member, [at_least(9)]), new_form(member, [at_least(9)]))
  expect apply(member, deleted, [yes]).status() == 201
    and apply(member, other, [no]).status() == 201
  expect member.delete("/forms/{deleted}").status() == 204 and keep(member, other).status() == 204

  Customer {
    people: [member],
    staff: [log_in("staff")],
    staff_only: ["PUT /facts/:id", "DELETE /members/:name"],
    leavers: [(spare, spare.new_request("POST", "/logout", ""))],
  }
}

// This prints three "not tested" notes, which no set-up has removed. To try a case of `ask` or
// `kind`, or `covers`, or a shortlist's filter, it takes one request that worked and changes only
// that field. So it asks for a checklist about `experience`, gives that fact options or covers, or
// sends a bad filter, and the server is right to refuse those. The two tests after it send those
// cases instead.
test "each route keeps members apart" {
  set_time_limit(5m)
  access_test.run(with_facts, set_up_customer, [
    :shared("GET /facts"),
    // Whoever has a form's id may read it and apply.
    :shared_input("GET /forms/:id", "id"),
    :shared_input("GET /forms/:form/screening", "form"),
    :shared_input("PUT /applications/:form", "form"),
  ])
}

test "only staff define or revise a fact, whatever its kind" {
  fact = each(experience, licenses, licenses.replace(`"kind"`, `"covers":{"bus":["car"]},"kind"`))
  with_server(() => {
    (staff, ann) = (log_in("staff"), sign_up("ann"))
    for (body, status) in [(fact, 201), (fact.replace(`0}`, `5}`), 200)] {
      before = ann.get("/facts").body
      expect anonymous().put("/facts/new", body).status() == 401
      expect ann.put("/facts/new", body).status() == 403
      expect ann.get("/facts").body == before
      expect staff.put("/facts/new", body).status() == status
      expect ann.get("/facts").body != before
    }
  })
}

test "a form and its applications are only its employer's, whatever it asks" {
  (question, answer) = each(answered_questions())
  with_facts(() => {
    (acme, bolt, ann) = (sign_up("acme"), sign_up("bolt"), sign_up("ann"))
    expect post_form(anonymous(), [question]).status() == 401
    (form, twin) = (new_form(acme, [question]), new_form(bolt, [question]))
    expect apply(ann, form, [answer]).status() == 201
    expect not bolt.get("/forms").contains(form)
    expect bolt.get("/forms/{twin}/applications").json_at("items") == "[]"
    expect bolt.get("/forms/{form}/applications").status() == 403
    for path in shortlists_of(form) { expect bolt.get(path).status() == 403 }
    expect bolt.delete("/forms/{form}").status() == 403
    expect acme.get("/forms/{form}/applications").json_at("items.0.answers.0.answer") == answer
  })
}

test "no sequence of requests breaks a rule" (seed: request_search.Seed) {
  set_time_limit(120s)
  request_search.run(with_facts, seed, set_up_customer)
}

test "an employer can't tell that their applicant has applied elsewhere" {
  two_worlds.run(with_facts, worlds => {
    (acme, bolt, ann) = (sign_up("acme"), sign_up("bolt"), sign_up("ann"))
    (acme_form, bolt_form) = (new_form(acme, [at_least(5)]), new_form(bolt, [at_least(3)]))
    _ = worlds.secretly(owner: ann, outsiders: [bolt, anonymous()], () => apply(ann, acme_form, [
      yes,
    ]))

    // This contradicts her secret answer.
    expect apply(ann, bolt_form, [no]).status() == 201
    worlds.also_get(shortlists_of(bolt_form))
  })
}

test "an employer can't tell what their form's screening suggested, or that it was asked for" {
  is_always_screened = each(true, false)
  two_worlds.run(with_facts, worlds => {
    (acme, bolt, ann) = (sign_up("acme"), sign_up("bolt"), sign_up("ann"))
    (acme_form, bolt_form) = (new_form(acme, [at_least(5)]), new_form(bolt, [at_least(3)]))
    _ = worlds.secretly_either(
      owner: ann,
      outsiders: [bolt, anonymous()],
      () => {
        expect apply(ann, acme_form, [yes]).status() == 201
        screening_of(ann, bolt_form)
      },
      () => {
        reply = apply(ann, acme_form, [no])
        if is_always_screened { screening_of(ann, bolt_form) } else { reply }
      },
    )

    // In one world she confirms a suggestion, and in the other she answers an open question.
    expect apply(ann, bolt_form, [yes]).status() == 201
    worlds.also_get(shortlists_of(bolt_form))
  })
}

test "an employer who asks for any of several can't tell which is held" {
  two_worlds.run(with_facts, worlds => {
    (acme, bolt, ann) = (sign_up("acme"), sign_up("bolt"), sign_up("ann"))
    which = new_form(acme, [checklist(["car", "bus"])])
    either = new_form(bolt, [any_of(["car", "bus"])])
    _ = worlds.secretly_either(
      owner: ann,
      outsiders: [bolt, anonymous()],
      () => apply(ann, which, [ticked(["car"])]),
      () => apply(ann, which, [ticked(["bus"])]),
    )

    expect verdict(ann, either) == yes and apply(ann, either, [yes]).status() == 201
    for option in ["car", "bus"] { expect keep(bolt, either, option).status() == 404 }
    worlds.also_get(shortlists_of(either))
  })
}

test "an employer can't tell which option their applicant named to keep a yes" {
  two_worlds.run(with_facts, worlds => {
    (bolt, ann) = (sign_up("bolt"), sign_up("ann"))
    (either, which) =
      (new_form(bolt, [any_of(["car", "bus"])]), new_form(bolt, [checklist(["car", "bus"])]))
    expect apply(ann, either, [yes]).status() == 201
    expect apply(ann, which, [ticked([])]).status() == 201
    _ = worlds.secretly_either(
      owner: ann,
      outsiders: [bolt, anonymous()],
      () => keep(ann, either, "car"),
      () => keep(ann, either, "bus"),
    )

    worlds.also_get(shortlists_of(either))
  })
}

type PrivateStep = keep_theirs | keep_other | forget_theirs | forget_other | withdraw_other

test "an employer can't tell that their applicant kept, forgot or withdrew an answer" {
  set_time_limit(2m)
  step = each(PrivateStep.all)
  two_worlds.run(with_facts, worlds => {
    (acme, bolt, ann) = (sign_up("acme"), sign_up("bolt"), sign_up("ann"))
    (other, theirs) = (new_form(acme, [at_least(5)]), new_form(bolt, [at_least(3)]))
    expect apply(ann, other, [yes]).status() == 201 and apply(ann, theirs, [no]).status() == 201
    reply = worlds.secretly(owner: ann, outsiders: [bolt, anonymous()], () => match step {
      :keep_theirs => keep(ann, theirs)
      :keep_other => keep(ann, other)
      :forget_theirs => ann.delete("/applications/{theirs}/remembered/0")
      :forget_other => ann.delete("/applications/{other}/remembered/0")
      :withdraw_other => ann.delete("/applications/{other}")
    })

    expect reply.status() == 204
    worlds.also_get(shortlists_of(theirs))
  })
}

test "an employer can't tell what a withdrawn application said, or that there was one" {
  two_worlds.run(with_facts, worlds => {
    (bolt, ann, bo) = (sign_up("bolt"), sign_up("ann"), sign_up("bo"))
    (form, other) = (new_form(bolt, [at_least(3)]), new_form(bo, [at_least(5)]))
    _ = worlds.secretly(owner: ann, outsiders: [bolt, anonymous()], () => {
      expect apply(ann, form, [no]).status() == 201
      expect ann.delete("/applications/{form}").status() == 204

      // A secret has to leave something that its owner can see.
      apply(ann, other, [yes])
    })

    expect apply(bo, form, [yes]).status() == 201

    // A page's `next` would give away a row that had only been hidden.
    worlds.also_get(["/forms/{form}/applications?limit=1"])
  })
}
