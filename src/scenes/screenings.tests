// Scenes about what a screening suggests, as answers are given, expire and are forgotten.
import tasks
import server/scenarios { day, wait }
import ./helpers {
  apply, at_least, checklist, experience, leave_as, log_in, new_form, no, screening_of, sign_up,
  ticked, verdict, with_classes, with_facts, yes,
}

with scenarios

test "a screening has suggestions with their reasons, remaining questions and contradictions" {
  with_facts(() => {
    (acme, bolt, ann) = (sign_up("acme"), sign_up("bolt"), sign_up("ann"))
    first = new_form(acme, [at_least(5), checklist(["car", "bus"])])
    second = new_form(acme, [checklist(["bus"])])
    expect apply(ann, first, [yes, ticked(["car"])]).status() == 201
    expect apply(ann, second, [ticked(["bus"])]).status() == 201

    form =
      new_form(bolt, [at_least(8), checklist(["bus", "truck"]), at_least(3), checklist(["car"])])
    reply = screening_of(ann, form)
    expect reply.int_at("open.size") == 1 and reply.int_at("open.0.question") == 0
    expect reply.int_at("settled.size") == 2 and reply.int_at("settled.0.question") == 2
    expect reply.text_at("settled.0.text") == "Years of experience: at least 3?"
    expect reply.json_at("settled.0.answer") == yes
    expect reply.text_at("settled.0.because.0.form") == first
    expect reply.int_at("settled.0.because.0.at_least") == 5
    expect reply.is_time_near("settled.0.because.0.expires_at", day * 20)
    expect reply.json_at("settled.1.answer") == ticked(["car"])
    expect reply.int_at("conflicts.size") == 1 and reply.int_at("conflicts.0.question") == 1
    expect reply.text_at("conflicts.0.between.0.option") == "bus"
    for (i, source, held) in [(0, second, "true"), (1, first, "false")] {
      expect reply.text_at("conflicts.0.between.{i}.form") == source
      expect reply.json_at("conflicts.0.between.{i}.held") == held
    }

    // Ann's answers settle nothing for anyone else, and Bolt hasn't been sent the suggestions.
    expect screening_of(bolt, form).int_at("open.size") == 4
    expect bolt.get("/forms/{form}/applications").json_at("items") == "[]"
  })
}

test "of two answers that say the same, the reason is the one on the form that was built first" {
  with_classes(() => {
    (acme, ann) = (sign_up("acme"), sign_up("ann"))
    (five, three) = (at_least(5, fact: "years"), at_least(3, fact: "years"))
    (first, second, third) =
      (new_form(acme, [five]), new_form(acme, [five]), new_form(acme, [three]))
    for form in [second, first] { expect apply(ann, form, [yes]).status() == 201 }
    for form in [first, second] {
      reply = screening_of(ann, third)
      expect reply.int_at("settled.0.because.size") == 1
      expect reply.text_at("settled.0.because.0.form") == form
      expect ann.delete("/applications/{form}/remembered/0").status() == 204
    }
  })
}

test "confirming a suggestion renews what it says, and not the answer behind it" {
  with_facts(() => {
    (acme, ann) = (sign_up("acme"), sign_up("ann"))
    (five, three) = (new_form(acme, [at_least(5)]), new_form(acme, [at_least(3)]))
    expect apply(ann, five, [yes]).status() == 201
    wait(day * 2)
    expect verdict(ann, three) == yes
    expect apply(ann, three, [yes]).status() == 201

    // Staff shorten how long answers stay fresh, and that applies to those already given.
    shorter = experience.replace("20", "3")
    expect log_in("staff").put("/facts/experience", shorter).status() == 200
    wait(day - 1m)
    expect verdict(ann, five) == yes
    wait(2m)
    expect verdict(ann, five) == "open" and verdict(ann, three) == yes

    // The employer still has the answer that expired.
    expect acme.get("/forms/{five}/applications").json_at("items.0.answers.0.answer") == yes
  })
}

test "an answer outlasts its form and its employer, but not its withdrawal" {
  with_facts(() => {
    (acme, bolt, ann) = (sign_up("acme"), sign_up("bolt"), sign_up("ann"))
    (five, three) = (new_form(acme, [at_least(5)]), new_form(bolt, [at_least(3)]))
    expect apply(ann, five, [yes]).status() == 201
    expect leave_as(acme, "acme password").status() == 204
    wait(1m)
    expect screening_of(ann, five).status() == 404 and verdict(ann, three) == yes
    expect ann.delete("/applications/{five}").status() == 204
    expect verdict(ann, three) == "open"
  })
}

test "contradicting answers that are sent at once are both kept, and shown as a conflict" {
  with_facts(() => {
    (acme, ann) = (sign_up("acme"), sign_up("ann"))
    (forms, answers) = ([new_form(acme, [at_least(5)]), new_form(acme, [at_least(3)])], [yes, no])
    statuses =
      simulate(only: [], () => tasks.map_index(2, i => apply(ann, forms[i], [answers[i]]).status()))
    expect statuses == [201, 201] and verdict(ann, forms[0]) == "conflict"
  })
}

test "forgetting an answer stops its suggestions, and the employer keeps it" {
  with_facts(() => {
    (acme, ann) = (sign_up("acme"), sign_up("ann"))
    first = new_form(acme, [at_least(5), checklist(["car"])])
    three = new_form(acme, [at_least(3)])
    expect apply(ann, first, [yes, ticked([])]).status() == 201
    received = acme.get("/forms/{first}/applications").body
    remembered = "/applications/{first}/remembered"
    expect ann.get(remembered).int_at("remembered.size") == 2
    expect ann.delete("{remembered}/2").status() == 404
    expect ann.delete("{remembered}/0").status() == 204
    expect verdict(ann, three) == "open"
    expect ann.get(remembered).text_at("remembered.0.option") == "car"
    expect acme.get("/forms/{first}/applications").body == received
  })
}
