// Scenes about licenses that cover each other, and about asking for any of several.
import json { Json }
import server/scenarios { Reply, TestClient, day, kill, start, wait }
import ./helpers {
  any_of, apply, at_least, checklist, class_licenses, class_options, classes, experience, fact_with,
  keep, licenses_with, log_in, new_form, no, numbered, post_form, refusal, screening_of, sign_up,
  ticked, verdict, with_classes, with_covers, with_server, yes,
}

with scenarios

fn define(fact: Str) -> Reply { log_in("staff").put("/facts/licenses", fact) }

test "a fact shows its covers only if it has some" {
  with_server(() => {
    for covers in ["", `"crane":[]`] { expect not define(licenses_with(covers)).contains("covers") }
    repeated = classes.replace(`["class_c"]`, `["class_c","class_c"],"crane":[]`)
    expect log_in("staff").put("/facts/classes", licenses_with(repeated)).status() == 201
    expect sign_up("ann").get("/facts").json_at("items.0.covers") == "\{{classes}}"
  })
}

test "covers are refused for an unknown option, a loop or a number" {
  with_server(() => {
    for fact in [
      licenses_with(classes + `,"class_c":["class_a"]`),
      licenses_with(`"crane":["crane"]`),
      licenses_with(`"crane":["van"]`),
      licenses_with(`"van":["crane"]`),
      licenses_with(`"van":[]`),
      licenses_with(`"crane":[""]`),
      with_covers(experience, `"a":["b"]`),
    ] {
      expect refusal(define(fact)) == "422 bad_covers"
    }

    expect define(with_covers(experience, "")).status() == 201
  })
}

test "a fact has at most 1,000 pairs" {
  extra = each(0, 1)
  names = numbered(500)
  covers = json.object()
    .put("0", copy names[1..])
    .put("1", copy names[2..])
    .put("2", copy names[3..6 + extra])
    .finish()

  with_server(() => {
    reply = define(with_covers(fact_with(names), covers[1..covers.size - 1]))
    expect reply.status() == if extra == 0 { 201 } else { 422 }
  })
}

test "a revision can't change which of the earlier options cover which" {
  with_server(() => {
    expect define(class_licenses).status() == 201
    for added in [`"class_c":["class_a"]`, `"crane":["crane"]`, `"crane":["van"]`] {
      expect refusal(define(licenses_with("{classes},{added}"))) == "422 bad_covers"
    }

    for fact in [
      licenses_with(classes + `,"crane":["forklift"]`),
      fact_with(class_options),
      licenses_with(classes + `,"crane":["tower"],"tower":["forklift"]`, ["tower"]),
    ] {
      expect refusal(define(fact)) == "409 covers_changed"
    }

    expect refusal(define(fact_with(["crane"]))) == "409 fact_narrowed"
    expect refusal(define(with_covers(fact_with(["crane"]), classes))) == "422 bad_covers"

    // These say the same of the earlier options in other ways.
    expect define(licenses_with(classes.replace(`["class_b"]`, `["class_b","class_c"]`))).status()
      == 200
    through_new = `"class_a":["ab"],"ab":["class_b"],"class_b":["class_c"]`
    expect define(licenses_with(through_new, ["ab"])).status() == 200
  })
}

// Ann answers Acme's questions, each on a form of its own.
data Board { acme: TestClient, ann: TestClient }

fn with_licenses(scene: fn(Board)) {
  with_classes(() => scene(Board { acme: sign_up("acme"), ann: sign_up("ann") }))
}

// Returns the form's id.
fn Board.tell(self, question: Text, answer: Str) -> Text {
  form = new_form(@acme, [question])
  expect apply(@ann, form, [answer]).status() == 201
  form
}

fn Board.verdict(self, question: Text) -> Text { verdict(@ann, new_form(@acme, [question])) }

data Shown is Json { option: Text?, held: Bool?, any_of: List<Text>? }

fn in_words(statements: Str) -> List<Text> {
  json.decode<List<Shown>>(statements).map(shown => match (shown.option, shown.held, shown.any_of) {
    (some(option), some(true), none) => "holds {option}"
    (some(option), some(false), none) => "no {option}"
    (none, none, some(named)) => "any of {named.join(", ")}"
    else => panic("that's no statement about options")
  })
}

fn Board.because(self, question: Text) -> List<Text> {
  in_words(screening_of(@ann, new_form(@acme, [question])).json_at("settled.0.because"))
}

fn Board.between(self, question: Text) -> List<Text> {
  in_words(screening_of(@ann, new_form(@acme, [question])).json_at("conflicts.0.between"))
}

fn Board.forget(self, form: Str) {
  expect @ann.delete("/applications/{form}/remembered/0").status() == 204
}

test "a license settles all that it covers, until it's forgotten" {
  with_licenses(board => {
    first = board.tell(checklist(["class_a"]), ticked(["class_a"]))
    lower = checklist(["class_c", "class_b"])
    expect board.verdict(lower) == ticked(["class_c", "class_b"])
    expect board.because(lower) == ["holds class_a"]
    expect board.verdict(checklist(["class_c", "forklift"])) == "open"

    either = any_of(["class_b", "forklift"])
    expect board.verdict(either) == yes
    received = board.acme.get("/forms/{board.tell(either, yes)}/applications")
    expect received.json_at("items.0.answers") == `[{"question":0,"answer":"yes"}]`
    expect not received.contains("class_")

    board.forget(first)
    expect board.verdict(lower) == "open" and board.verdict(either) == yes
  })
}

test "lacking a license rules out all that cover it, and says nothing of those that it covers" {
  with_licenses(board => {
    _ = board.tell(checklist(["class_b"]), ticked([]))
    expect board.verdict(checklist(["class_a"])) == ticked([])
    expect board.because(checklist(["class_a", "class_b"])) == ["no class_b"]
    expect board.verdict(checklist(["class_c"])) == "open"
  })
}

test "a contradiction puts the linked options in conflict, and no others" {
  with_licenses(board => {
    _ = board.tell(checklist(["class_a", "forklift"]), ticked(["class_a", "forklift"]))
    _ = board.tell(checklist(["class_b", "crane"]), ticked([]))
    expect board.between(checklist(["class_c"])) == ["holds class_a", "no class_b"]
    expect board.verdict(checklist(["forklift", "crane"])) == ticked(["forklift"])
  })
}

test "an application can't tick a license and deny one that it covers" {
  with_licenses(board => {
    form = new_form(board.acme, [checklist(["class_a", "class_c"]), checklist(["class_b"])])
    reply = apply(board.ann, form, [ticked(["class_a"])])
    expect refusal(reply) == "422 contradictory"
    expect reply.text_at("message")
      == "class_a covers class_c, so the answer to question 0 can't be true"
    expect apply(board.ann, form, [ticked([]), ticked(["class_b"])]).text_at("message")
      == "class_b covers class_c, so the answers to questions 1 and 0 can't both be true"
    expect board.ann.get("/applications/{form}").status() == 404
  })
}

test "an application's direct contradiction is named before one that takes covering" {
  with_licenses(board => {
    form = new_form(board.acme, [
      checklist(["class_a", "class_c"]),
      at_least(5, fact: "years"),
      at_least(3, fact: "years"),
    ])

    reply = apply(board.ann, form, [ticked(["class_a"]), yes, no])
    expect refusal(reply) == "422 contradictory"
    expect reply.text_at("message") == "the answers to questions 1 and 2 can't both be true"
    expect apply(board.ann, form, [ticked(["class_a"]), yes, yes]).text_at("message")
      == "class_a covers class_c, so the answer to question 0 can't be true"
  })
}

test "an earlier answer settles a new option that it covers" {
  with_licenses(board => {
    _ = board.tell(checklist(["class_a"]), ticked(["class_a"]))
    expect define(licenses_with(classes + `,"class_c":["moped"]`, ["moped"])).status() == 200
    expect board.verdict(checklist(["moped"])) == ticked(["moped"])
  })
}

fn Board.remembered(self, form: Str) -> List<Text> {
  in_words(@ann.get("/applications/{form}/remembered").json_at("remembered"))
}

test "keeping a license forgets each denial of one that it covers" {
  with_licenses(board => {
    held = board.tell(checklist(["class_b"]), ticked(["class_b"]))
    denied = board.tell(checklist(["class_a", "class_b", "class_c", "crane"]), ticked([]))
    expect keep(board.ann, held, "class_c").status() == 404
    expect keep(board.ann, held, "class_b").status() == 204
    expect board.remembered(denied) == ["no class_a", "no crane"]
  })
}

test "keeping a denial forgets each license that covers it, even one that has expired" {
  with_licenses(board => {
    all = copy class_options
    held = board.tell(checklist(all), ticked(all))
    wait(day * 2)
    expect define(class_licenses.replace("30", "1")).status() == 200
    denied = board.tell(checklist(["class_b"]), ticked([]))
    expect board.remembered(held) == []
    expect keep(board.ann, denied, "class_b").status() == 204
    expect define(class_licenses).status() == 200
    expect board.remembered(held) == ["holds class_c", "holds forklift", "holds crane"]
  })
}

test "a no to any of several is remembered as a denial of each" {
  with_licenses(board => {
    form = board.tell(any_of(["class_b", "crane"]), no)
    expect board.remembered(form) == ["no class_b", "no crane"]
    expect board.verdict(checklist(["class_a", "crane"])) == ticked([])
    expect board.verdict(any_of(["class_a", "class_b"])) == no
    expect board.verdict(any_of(["class_c"])) == "open"
    expect refusal(apply(board.ann, form, [ticked([])])) == "422 bad_answer"
    expect refusal(post_form(board.acme, [any_of(["van"])])) == "422 bad_question"
  })
}

test "a yes settles what all of its options cover, even after a restart" {
  with_licenses(board => {
    form = board.tell(any_of(["class_a", "class_b"]), yes)
    for _ in 0..2 {
      expect board.remembered(form) == ["any of class_a, class_b"]
      expect board.verdict(any_of(["class_b"])) == yes
      expect board.verdict(checklist(["class_c"])) == ticked(["class_c"])
      expect board.verdict(checklist(["class_a"])) == "open"
      kill()
      start([])
    }
  })
}

test "a tick takes the place of a yes as the reason for what both settle" {
  with_licenses(board => {
    _ = board.tell(any_of(["class_a", "class_b"]), yes)
    expect board.because(checklist(["class_c"])) == ["any of class_a, class_b"]
    _ = board.tell(checklist(["class_a"]), ticked(["class_a"]))
    expect board.because(checklist(["class_c"])) == ["holds class_a"]
  })
}

test "a yes and a denial settle the other option, until the yes expires" {
  with_licenses(board => {
    crane = checklist(["crane"])
    _ = board.tell(any_of(["forklift", "crane"]), yes)
    expect board.verdict(any_of(["crane", "forklift", "class_a"])) == yes
    expect board.verdict(crane) == "open"
    wait(day * 10)
    _ = board.tell(checklist(["forklift"]), ticked([]))
    expect board.verdict(crane) == ticked(["crane"])
    expect board.because(crane) == ["any of forklift, crane", "no forklift"]
    wait(day * 20)

    // Their sessions have ended too.
    later = Board { acme: log_in("acme"), ann: log_in("ann") }
    expect later.verdict(crane) == "open" and later.verdict(checklist(["forklift"])) == ticked([])
  })
}

test "a conflict of three statements stays until the yes is kept with the option that's held" {
  with_licenses(board => {
    either = board.tell(any_of(["forklift", "crane"]), yes)
    no_forklift = board.tell(checklist(["forklift"]), ticked([]))
    no_crane = board.tell(checklist(["crane"]), ticked([]))
    _ = board.tell(checklist(["class_c"]), ticked(["class_c"]))
    expect keep(board.ann, no_forklift, "forklift").status() == 204
    for question in [checklist(["crane"]), any_of(["class_c", "forklift"])] {
      expect board.between(question) == ["any of forklift, crane", "no forklift", "no crane"]
    }

    expect board.verdict(checklist(["class_c"])) == ticked(["class_c"])
    expect refusal(keep(board.ann, either)) == "422 bad_option"
    expect keep(board.ann, either, "class_c").status() == 404
    expect keep(board.ann, either, "crane").status() == 204
    expect [either, no_forklift, no_crane].map(form => board.remembered(form).size) == [1, 1, 0]
    expect board.verdict(checklist(["forklift", "crane"])) == ticked(["crane"])
    board.forget(no_forklift)
    expect board.verdict(checklist(["crane"])) == "open"
  })
}

test "keeping a no forgets the license that covers it, and the employer keeps that" {
  with_licenses(board => {
    both = checklist(["class_a", "forklift"])
    first = board.tell(both, ticked(["class_a", "forklift"]))
    neither = board.tell(any_of(["class_c", "crane"]), no)
    expect board.between(checklist(["class_b"])) == ["holds class_a", "no class_c"]
    expect board.verdict(checklist(["forklift", "crane"])) == ticked(["forklift"])
    expect keep(board.ann, neither).status() == 422
    expect keep(board.ann, neither, "class_c").status() == 204
    expect board.verdict(both) == ticked(["forklift"])
    expect board.acme.get("/forms/{first}/applications").json_at("items.0.answers.0.answer")
      == ticked(["class_a", "forklift"])
  })
}

test "keeping a denial forgets a yes only if it rules out all of its options" {
  with_licenses(board => {
    covering = board.tell(any_of(["class_a", "class_b"]), yes)
    wider = board.tell(any_of(["class_a", "crane"]), yes)
    denied = board.tell(checklist(["class_b"]), ticked([]))
    expect keep(board.ann, denied, "class_b").status() == 204
    expect [covering, wider].map(form => board.remembered(form).size) == [0, 1]
  })
}

test "a conflict shows no denial that another makes needless" {
  with_licenses(board => {
    _ = board.tell(any_of(["class_a", "class_b", "crane"]), yes)
    _ = board.tell(checklist(["class_a", "class_b", "crane"]), ticked([]))
    expect board.between(checklist(["class_c"]))
      == ["any of class_a, class_b, crane", "no class_b", "no crane"]
  })
}

test "an application can't say yes to any of several and deny each" {
  with_licenses(board => {
    questions = [any_of(["forklift", "crane"]), checklist(["forklift"]), checklist(["crane"])]
    form = new_form(board.acme, questions)
    reply = apply(board.ann, form, [yes, ticked([]), ticked([])])
    expect refusal(reply) == "422 contradictory"
    expect reply.text_at("message") == "the answers to questions 0, 1, 2 can't all be true"
    expect apply(board.ann, form, [yes, ticked([])]).status() == 201
  })
}
