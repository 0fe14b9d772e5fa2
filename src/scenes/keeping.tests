// Scenes about an applicant who ends a conflict by keeping one side of it.
import tasks
import server/scenarios { TestClient, day, wait }
import ./helpers {
  apply, at_least, checklist, fact_with, keep, log_in, new_form, no, refusal, screening_of, sign_up,
  ticked, verdict, with_facts, with_server, yes,
}

with scenarios

test "keeping an answer forgets all that contradict it, and no others" {
  with_facts(() => {
    (acme, ann) = (sign_up("acme"), sign_up("ann"))
    forms = [2, 3, 5, 9].map(cut => new_form(acme, [at_least(cut)]))
    for i, answer in [no, no, yes, no] { expect apply(ann, forms[i], [answer]).status() == 201 }
    received = acme.get("/forms/{forms[0]}/applications").body
    expect forms.all(form => verdict(ann, form) == "conflict")
    expect keep(ann, forms[2]).status() == 204
    expect forms.map(form => verdict(ann, form)) == [yes, yes, yes, no]
    expect acme.get("/forms/{forms[0]}/applications").body == received
  })
}

test "keeping an answer that agrees with both sides leaves them in conflict" {
  with_facts(() => {
    (acme, ann) = (sign_up("acme"), sign_up("ann"))
    forms = [2, 3, 5].map(cut => new_form(acme, [at_least(cut)]))
    for i, answer in [yes, no, yes] { expect apply(ann, forms[i], [answer]).status() == 201 }
    expect keep(ann, forms[0]).status() == 204 and verdict(ann, forms[0]) == "conflict"
    expect keep(ann, forms[1]).status() == 204
    expect forms.map(form => verdict(ann, form)) == [yes, no, no]
  })
}

test "keeping a checklist's answer forgets only the options that contradict it" {
  with_facts(() => {
    (acme, ann) = (sign_up("acme"), sign_up("ann"))
    (both, bus) =
      (new_form(acme, [checklist(["car", "bus"])]), new_form(acme, [checklist(["bus"])]))
    expect apply(ann, both, [ticked(["car"])]).status() == 201
    expect apply(ann, bus, [ticked(["bus"])]).status() == 201
    expect keep(ann, bus, "bus").status() == 204
    expect verdict(ann, both) == ticked(["car", "bus"])
  })
}

// Returns three forms. The applicant says "car, and no bus" on the first, "no car" on the second,
// and "bus" on the third.
fn dispute_car_and_bus(employer: TestClient, applicant: TestClient) -> (Text, Text, Text) {
  both = new_form(employer, [checklist(["car", "bus"])])
  car = new_form(employer, [checklist(["car"])])
  bus = new_form(employer, [checklist(["bus"])])
  expect apply(applicant, both, [ticked(["car"])]).status() == 201
  expect apply(applicant, car, [ticked([])]).status() == 201
  expect apply(applicant, bus, [ticked(["bus"])]).status() == 201
  (both, car, bus)
}

// The option that's shown as in conflict, for a form that has one question.
fn disputed_option(applicant: TestClient, form: Str) -> Text {
  screening_of(applicant, form).text_at("conflicts.0.between.0.option")
}

test "settling a conflict about one option leaves the next one to the applicant" {
  with_facts(() => {
    (acme, ann) = (sign_up("acme"), sign_up("ann"))
    (both, car, bus) = dispute_car_and_bus(acme, ann)
    expect disputed_option(ann, car) == "car"
    expect keep(ann, both, "car").status() == 204
    expect verdict(ann, car) == ticked(["car"])
    expect verdict(ann, bus) == "conflict"
    expect disputed_option(ann, both) == "bus" and disputed_option(ann, bus) == "bus"

    expect keep(ann, bus, "bus").status() == 204
    expect verdict(ann, both) == ticked(["car", "bus"])
    expect acme.get("/forms/{both}/applications").json_at("items.0.answers.0.answer")
      == ticked(["car"])

    expect keep(ann, both, "bus").status() == 404
    expect keep(ann, both, "car").status() == 204
  })
}

test "an option that wasn't ticked can be kept" {
  with_facts(() => {
    ann = sign_up("ann")
    (both, car, bus) = dispute_car_and_bus(sign_up("acme"), ann)
    expect keep(ann, both, "bus").status() == 204
    expect verdict(ann, bus) == ticked([])
    expect disputed_option(ann, both) == "car" and disputed_option(ann, car) == "car"
  })
}

test "keeping a checklist's answer needs an option that it names" {
  with_facts(() => {
    ann = sign_up("ann")
    (both, car, bus) = dispute_car_and_bus(sign_up("acme"), ann)
    expect refusal(keep(ann, both)) == "422 bad_option"
    for option in ["van", "Car", "truck", "car ", "", "x".repeat(81)] {
      expect keep(ann, both, option).status() == 404
    }

    expect [both, car, bus].all(form => verdict(ann, form) == "conflict")

    // Once an answer is forgotten or has expired, that's the first refusal.
    expect ann.delete("/applications/{both}/remembered/0").status() == 204
    expect keep(ann, both).status() == 404 and keep(ann, bus).status() == 422
    wait(day * 10)
    expect keep(ann, bus).status() == 404 and keep(ann, bus, "bus").status() == 404
  })
}

test "keeping a number's answer takes no option" {
  with_facts(() => {
    (acme, ann) = (sign_up("acme"), sign_up("ann"))
    (five, three) = (new_form(acme, [at_least(5)]), new_form(acme, [at_least(3)]))
    expect apply(ann, five, [yes]).status() == 201 and apply(ann, three, [no]).status() == 201
    for option in ["car", ""] { expect refusal(keep(ann, five, option)) == "422 bad_option" }

    expect verdict(ann, three) == "conflict"
    expect keep(ann, five).status() == 204 and verdict(ann, three) == yes
    expect keep(ann, three, "car").status() == 404
  })
}

test "an option can be kept however it's spelled, and once its form has been deleted" {
  options: List<Text> = ["C++", "C  ", " C", "a&option=b", "50%", "a/b?c#d", "é", "a\r\nb", "a\nb"]
  with_server(() => {
    (acme, ann) = (sign_up("acme"), sign_up("ann"))
    expect log_in("staff").put("/facts/licenses", fact_with(options)).status() == 201
    (all_ticked, unticked) =
      (new_form(acme, [checklist(options)]), new_form(acme, [checklist(options)]))
    expect apply(ann, all_ticked, [ticked(options)]).status() == 201
    expect apply(ann, unticked, [ticked([])]).status() == 201
    expect acme.delete("/forms/{all_ticked}").status() == 204
    for option in options {
      expect disputed_option(ann, unticked) == option
      expect keep(ann, all_ticked, option).status() == 204
    }

    expect verdict(ann, unticked) == ticked(options)
  })
}

test "a conflict ends when one side expires, and that side can't then be kept" {
  with_facts(() => {
    (acme, ann) = (sign_up("acme"), sign_up("ann"))
    (three, five) = (new_form(acme, [at_least(3)]), new_form(acme, [at_least(5)]))
    expect apply(ann, three, [no]).status() == 201
    wait(day * 19)
    expect apply(ann, five, [yes]).status() == 201
    expect verdict(ann, three) == "conflict"
    wait(day)
    expect keep(ann, three).status() == 404 and verdict(ann, three) == yes
  })
}

test "when both sides of a conflict are kept at once, just one of them stays" {
  with_facts(() => {
    (acme, ann) = (sign_up("acme"), sign_up("ann"))
    (forms, answers) = ([new_form(acme, [at_least(5)]), new_form(acme, [at_least(5)])], [yes, no])
    for i, form in forms { expect apply(ann, form, [answers[i]]).status() == 201 }
    statuses = simulate(only: [], () => tasks.map_index(2, i => keep(ann, forms[i]).status()))
    expect statuses.sorted() == [204, 404]
    expect verdict(ann, forms[0]) == if statuses[0] == 204 { yes } else { no }
  })
}
