// Scenes about an employer who builds and deletes forms.
import server/scenarios
import ./helpers {
  any_of, at_least, bands, checklist, experience, fact_with, log_in, new_form, numbered, post_form,
  question_about, sign_up, with_facts, with_server,
}

with scenarios

test "any member can read a form, but only its employer lists or deletes it" {
  with_facts(() => {
    (acme, ann) = (sign_up("acme"), sign_up("ann"))
    id = new_form(acme, [at_least(5), checklist(["bus", "car"])])
    form = "/forms/{id}"
    shown = ann.get(form)
    expect shown.text_at("employer") == "acme"
    expect shown.text_at("questions.0.text") == "Years of experience: at least 5?"
    expect shown.json_at("questions.1.choices") == `["bus","car"]`
    expect acme.get("/forms").int_at("items.size") == 1
    expect ann.get("/forms").int_at("items.size") == 0
    expect ann.delete(form).status() == 403
    expect acme.delete(form).status() == 204
    expect ann.get(form).status() == 404
  })
}

test "a form is refused unless it has questions that suit their facts" {
  with_facts(() => {
    acme = sign_up("acme")
    expect post_form(acme, []).status() == 400
    expect post_form(acme, List.filled(51, at_least(1))).status() == 400
    unknown_fact = at_least(1, fact: "age")
    wrong_kind = question_about("experience", `{"checklist":["car"]}`)
    for question in [unknown_fact, checklist(["tram"]), wrong_kind] {
      reply = post_form(acme, [at_least(1), question])
      expect reply.status() == 422 and reply.contains("question 1 ")
    }
  })
}

test "a form is accepted at each of its limits, and refused just past it" {
  extra = each(0, 1)
  with_server(() => {
    (staff, acme) = (log_in("staff"), sign_up("acme"))
    expect staff.put("/facts/experience", experience).status() == 201
    expect staff.put("/facts/licenses", fact_with(numbered(51))).status() == 201
    cuts = List.filled_by(20 + extra, i => i + 1)
    forms: List<List<Text>> = [
      List.filled(50 + extra, at_least(1)),
      [at_least(1_000_000_000_000 + extra)],
      [bands(cuts)],
      [checklist(numbered(50 + extra))],
      List.filled(4, checklist(numbered(50))) + List.filled(extra, checklist(["0"])),
      [any_of(numbered(50 + extra))],
      List.filled(4, any_of(numbered(50))) + List.filled(extra, checklist(["0"])),
    ]

    for questions in forms {
      expect post_form(acme, questions).status() == if extra == 0 { 201 } else { 400 }
    }
  })
}
