// Scenes about an applicant who reads what she was asked, even once the form has been deleted.
import json
import tasks
import server/scenarios { TestClient, day, kill, move_clock, start, wait }
import ../question { Cut }
import ./helpers {
  apply, at_least, band, leave_as, log_in, new_driver_form, new_form, no, screening_of, sign_up,
  with_classes, years, yes,
}

with scenarios

// The names of a JSON object's members, in alphabetical order.
fn fields_of(object: Str) -> Text {
  json.parse(object).root().entries().map(entry => "{entry.name}").sorted().join(" ")
}

data Cast { staff: TestClient, acme: TestClient, fay: TestClient, form: Text }

fn with_application(scene: fn(Cast)) {
  with_classes(() => {
    (staff, acme, fay) = (log_in("staff"), sign_up("acme"), sign_up("fay"))
    form = new_driver_form(acme)
    confirmed = apply(fay, form, [band(1)])
    expect fields_of(confirmed.body) == "answers confirmed_at form"
    scene(Cast { staff, acme, fay, form })
  })
}

test "an application shows who asked what" {
  with_application(Cast { acme, fay, form, .. } => {
    shown = fay.get("/applications/{form}")
    expect fields_of(shown.body) == "answers confirmed_at employer form questions title"
    expect shown.text_at("title") == "Driver" and shown.text_at("employer") == "acme"
    expect shown.json_at("questions") == fay.get("/forms/{form}").json_at("questions")
    expect shown.int_at("questions.size") == 2
    expect shown.text_at("questions.0.text") == "Years: which band?"
    expect shown.json_at("questions.0.choices") == `["under 2","2 to under 5","at least 5"]`
    expect shown.json_at("answers") == `[{"question":0,"answer":{"band":1}}]`

    list = fay.get("/applications")
    expect fields_of(list.json_at("items.0")) == "answers confirmed_at employer form title"
    expect list.text_at("items.0.title") == "Driver" and list.text_at("items.0.employer") == "acme"
    expect fields_of(acme.get("/forms/{form}/applications").json_at("items.0"))
      == "answers applicant confirmed_at"
  })
}

test "an application shows who asked what after its form or its employer has gone" {
  is_employer_removed = each(false, true)
  with_application(Cast { staff, acme, fay, form } => {
    (ben, path) = (sign_up("ben"), "/applications/{form}")
    (shown, list) = (fay.get(path).body, fay.get("/applications").body)
    expect fay.delete("{path}/remembered/0").status() == 204
    ending = if is_employer_removed {
      staff.delete("/members/acme")
    } else {
      acme.delete("/forms/{form}")
    }

    expect ending.status() == 204
    wait(1m)
    start([])
    expect fay.get(path).body == shown and fay.get("/applications").body == list
    for member in [fay, ben] {
      expect member.get("/forms/{form}").status() == 404
      expect screening_of(member, form).status() == 404
      expect apply(member, form, [band(1)]).status() == 404
    }

    expect ben.get(path).status() == 404
    expect staff.put("/facts/years", years.replace("Years", "Experience")).status() == 200
    expect fay.get(path).text_at("questions.0.text") == "Experience: which band?"
    expect fay.delete(path).status() == 204 and fay.get(path).status() == 404
  })
}

// One field of each item of a list, which is read one item to a page.
fn paged(member: TestClient, path: Str, field: Str) -> List<Text> {
  var values = List<Text>(), from = ""
  loop {
    page = member.get("{path}?limit=1&from={from}")
    values.push(page.text_at("items.0.{field}"))
    if page.json_at("next") == "null" { return values }
    from = page.text_at("next")
  }
}

test "applications are listed in the order that their forms were built, deleted or not" {
  with_classes(() => {
    (acme, ann) = (sign_up("acme"), sign_up("ann"))
    forms =
      ["One", "Two", "Three"].map(title => new_form(acme, [at_least(5, fact: "years")], title))
    for form in forms.reversed() { expect apply(ann, form, []).status() == 201 }
    expect acme.delete("/forms/{forms[1]}").status() == 204
    expect paged(ann, "/applications", "title") == ["One", "Two", "Three"]
    expect paged(ann, "/applications", "employer") == ["acme", "acme", "acme"]
    expect paged(acme, "/forms", "title") == ["One", "Three"]
    expect ann.get("/applications/{forms[1]}/remembered").body == `{"remembered":[]}`
  })
}

test "an application to a deleted form counts toward the quota until it's withdrawn" {
  set_time_limit(5m)
  with_classes(() => {
    (acme, ann, bolt) = (sign_up("acme"), sign_up("ann"), sign_up("bolt"))
    forms = List.filled_by(1_000, _ => new_driver_form(acme))
    for form in forms { expect apply(ann, form, []).status() == 201 }
    expect acme.delete("/forms/{forms[0]}").status() == 204

    one_more = new_driver_form(bolt)
    reply = apply(ann, one_more, [])
    expect reply.status() == 409
    expect reply.text_at("message") == "You have too many applications. Withdraw one first."
    expect apply(ann, forms[1], [band(1)]).status() == 200
    expect ann.delete("/applications/{forms[0]}").status() == 204
    expect apply(ann, one_more, []).status() == 201
  })
}

test "whatever fails, an application that races its form's deletion is refused or stays readable" {
  with_application(Cast { acme, fay, form, .. } => {
    (ben, path) = (sign_up("ben"), "/applications/{form}")
    questions = fay.get(path).json_at("questions")
    replies = simulate(() => tasks.map_index(3, task => match task {
      0 => apply(ben, form, [band(1)])
      1 => acme.delete("/forms/{form}")
      else => fay.delete(path)
    }))

    kill()
    start([])
    if replies[0].end is :status(201) { expect ben.get(path).status() == 200 }
    if replies[0].end is :status(404) { expect ben.get(path).status() == 404 }
    for shown in [ben.get(path), fay.get(path)] {
      expect shown.status() == 404 or shown.json_at("questions") == questions
    }
  })
}

// Any of them may be an employer or an applicant, even to their own form.
type Who = ann | bo | cy

// A `u8` picks one of the forms that were ever built.
type Step =
  | build(Who, Cut)
  | apply(Who, u8, says_yes: Bool)
  | forget(Who, u8)
  | withdraw(Who, u8)
  | delete(u8)
  | leave(Who)
  | be_removed(Who)
  | expire
  | relabel
  | crash

type Steps = List<Step> where it.size <= 10

data Built { id: Text, employer: Who, title: Text, cut: Int, is_open: Bool = true }

// `told` has each answer that hasn't been withdrawn, by its applicant and the form's position.
data Board {
  staff: TestClient,
  members: [TestClient; 3],
  label: Text = "Years",
  forms: List<Built> = [],
  told: Map<(Who, Int), Text> = Map(),
}

fn Board.picked(self, pick: u8) -> Int { Int(pick) % @forms.size }

// Someone else takes the name, so that later steps have a member to act as.
fn Board.replace_member(edit self, who: Who) {
  wait(1m)
  @told.retain(((applicant, _), _) => applicant != who)
  for edit form in @forms {
    if form.employer == who { form.is_open = false }
  }

  @members[Int(who)] = sign_up(who.name)
}

fn Board.take_step(edit self, step: Step) {
  match step {
    :build(employer, cut) => {
      title = "Job {@forms.size}"
      id = new_form(@members[Int(employer)], [at_least(cut, fact: "years")], title)
      @forms.push(Built { id, employer, title, cut })
    }
    :apply(who, pick, says_yes) => {
      (at, answer) = (@picked(pick), if says_yes { yes } else { no })
      expect (apply(@members[Int(who)], @forms[at].id, [answer]).status() != 404)
        == @forms[at].is_open
      if @forms[at].is_open { @told[(who, at)] = answer }
    }
    :forget(who, pick) => {
      at = @picked(pick)
      reply = @members[Int(who)].delete("/applications/{@forms[at].id}/remembered/0")
      expect reply.status() == if @told.has((who, at)) { 204 } else { 404 }
    }
    :withdraw(who, pick) => {
      at = @picked(pick)
      reply = @members[Int(who)].delete("/applications/{@forms[at].id}")
      expect reply.status() == if @told.swap_remove((who, at)) is none { 404 } else { 204 }
    }
    :delete(pick) => {
      at = @picked(pick)
      reply = @members[Int(@forms[at].employer)].delete("/forms/{@forms[at].id}")
      expect reply.status() == if @forms[at].is_open { 204 } else { 404 }
      @forms[at].is_open = false
    }
    :leave(who) => {
      expect leave_as(@members[Int(who)], "{who.name} password").status() == 204
      @replace_member(who)
    }
    :be_removed(who) => {
      expect @staff.delete("/members/{who.name}").status() == 204
      @replace_member(who)
    }
    :expire => move_clock(day * 2)
    :relabel => {
      @label.add("!")
      expect @staff.put("/facts/years", years.replace("Years", @label)).status() == 200
    }
    :crash => {
      kill()
      start([])
    }
  }
}

fn Board.check(self, who: Who) {
  var listed = List<Text>()
  for at, form in @forms {
    shown = @members[Int(who)].get("/applications/{form.id}")
    answer = @told.get((who, at)) else {
      expect shown.status() == 404
      continue
    }

    expect shown.text_at("title") == form.title and shown.text_at("employer") == form.employer.name
    expect shown.text_at("questions.0.text") == "{@label}: at least {form.cut}?"
    expect shown.json_at("answers.0.answer") == answer
    listed.push("{form.id} {form.title} {form.employer.name}")
  }

  list = @members[Int(who)].get("/applications")
  expect listed.sorted() == List.filled_by(list.int_at("items.size"), i => {
    ["form", "title", "employer"].map(field => list.text_at("items.{i}.{field}")).join(" ")
  })
}

// It starts with a form that two have applied to, so that one's steps could harm the other.
test "while I have an application I can read who asked me what, whatever anyone does" (
  employer: Who,
  steps: Steps,
) {
  with_classes(() => {
    members = [sign_up("ann"), sign_up("bo"), sign_up("cy")]
    var board = Board { staff: log_in("staff"), members }
    opening: List<Step> = [:build(employer, 5), :apply(:ann, 0, true), :apply(:bo, 0, false)]
    for step in opening + steps {
      board.take_step(step)
      for who in Who.all { board.check(who) }
    }
  })
}
