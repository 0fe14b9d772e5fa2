// Scenes about confirming and withdrawing an application, and what its employer is shown.
import server/scenarios { kill, start, wait }
import ./helpers {
  apply, at_least, band, checklist, leave_as, log_in, new_form, no, sign_up, ticked, with_facts,
  yes,
}

with scenarios

test "an application survives a crash, is replaced whole, and can be withdrawn" {
  with_facts(() => {
    ann = sign_up("ann")
    form = new_form(sign_up("acme"), [at_least(5), checklist(["bus", "car"])])
    expect apply(ann, form, [yes, ticked(["car"])]).status() == 201
    kill()
    start([])
    expect ann.get("/applications").json_at("items.0.answers.1.answer") == ticked(["car"])
    expect apply(ann, form, [no]).status() == 200
    expect ann.get("/applications/{form}").json_at("answers") == `[{"question":0,"answer":"no"}]`
    expect ann.delete("/applications/{form}").status() == 204
    expect ann.get("/applications/{form}").status() == 404
    expect ann.delete("/applications/{form}").status() == 404
  })
}

test "a refused application leaves the earlier one as it was" {
  with_facts(() => {
    ann = sign_up("ann")
    form = new_form(sign_up("acme"), [at_least(5), at_least(3)])
    expect apply(ann, form, [no, yes]).status() == 201
    saved = ann.get("/applications/{form}").body
    expect apply(ann, form, [yes, no]).text_at("error") == "contradictory"
    backward = `{"answers":[{"question":1,"answer":"no"},{"question":0,"answer":"yes"}]}`
    expect ann.put("/applications/{form}", backward).text_at("message")
      == "the answers to questions 1 and 0 can't both be true"
    expect apply(ann, form, [band(0)]).text_at("error") == "bad_answer"
    expect apply(ann, form, [no, no, no]).text_at("error") == "bad_answer"
    expect apply(ann, "nowhere", [yes]).status() == 404
    expect ann.get("/applications/{form}").body == saved
  })
}

test "an employer sees only the answers that were confirmed for their own form" {
  with_facts(() => {
    (acme, bolt, ann) = (sign_up("acme"), sign_up("bolt"), sign_up("ann"))
    acme_form = new_form(acme, [at_least(5)])
    bolt_form = new_form(bolt, [at_least(3), at_least(4)])
    received = "/forms/{bolt_form}/applications"
    expect apply(ann, acme_form, [yes]).status() == 201
    expect bolt.get(received).json_at("items") == "[]"

    // Ann's answer to Acme settles both of Bolt's questions, but she confirms only one.
    at = apply(ann, bolt_form, [yes]).json_at("confirmed_at")
    expect bolt.get(received).json_at("items")
      == `[{"applicant":"ann","confirmed_at":` + at + `,"answers":[{"question":0,"answer":"yes"}]}]`

    for other in [acme, ann, log_in("staff")] { expect other.get(received).status() == 403 }
    expect ann.delete("/applications/{bolt_form}").status() == 204
    expect bolt.get(received).json_at("items") == "[]"
  })
}

test "an employer pages through their applicants, and loses one who deletes their account" {
  with_facts(() => {
    (acme, ann, bo) = (sign_up("acme"), sign_up("ann"), sign_up("bo"))
    form = new_form(acme, [at_least(5)])
    for applicant in [ann, bo] { expect apply(applicant, form, [yes]).status() == 201 }
    first = acme.get("/forms/{form}/applications?limit=1")
    second = acme.get("/forms/{form}/applications?limit=1&from={first.text_at("next")}")
    expect [first, second].map(page => page.text_at("items.0.applicant")).sorted() == ["ann", "bo"]
    expect leave_as(ann, "ann password").status() == 204
    wait(1m)
    expect acme.get("/forms/{form}/applications").int_at("items.size") == 1
  })
}
