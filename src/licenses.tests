// Scenes about licenses that cover each other.
import json
import server/scenarios { Reply }
import ./main { experience, fact_with, log_in, numbered, sign_up, with_server }

with scenarios

const options: List<Text> = ["class_a", "class_b", "class_c", "forklift", "crane"]
const classes = `"class_a":["class_b"],"class_b":["class_c"]`

// `covers` is the members of a JSON object.
fn with_covers(fact: Str, covers: Str) -> Text {
  fact.trim_suffix("}") + `,"covers":{` + covers + "}}"
}

fn licenses(covers: Str, added: [Text] = []) -> Text {
  with_covers(fact_with(options + added, label: "Licenses", fresh_days: 30), covers)
}

fn define(fact: Str) -> Reply { log_in("staff").put("/facts/licenses", fact) }

fn refusal(reply: Reply) -> Text { "{reply.status()} {reply.text_at("error")}" }

test "a fact shows its covers only if it has some" {
  with_server(() => {
    for covers in ["", `"crane":[]`] { expect not define(licenses(covers)).contains("covers") }
    repeated = classes.replace(`["class_c"]`, `["class_c","class_c"],"crane":[]`)
    expect log_in("staff").put("/facts/classes", licenses(repeated)).status() == 201
    expect sign_up("ann").get("/facts").json_at("items.0.covers") == "\{{classes}}"
  })
}

test "covers are refused for an unknown option, a loop or a number" {
  with_server(() => {
    for fact in [
      licenses(classes + `,"class_c":["class_a"]`),
      licenses(`"crane":["crane"]`),
      licenses(`"crane":["van"]`),
      licenses(`"van":["crane"]`),
      licenses(`"van":[]`),
      licenses(`"crane":[""]`),
      with_covers(experience, `"a":["b"]`),
    ] {
      expect refusal(define(fact)) == "422 bad_covers"
    }

    expect define(with_covers(experience, "")).status() == 201
  })
}

test "a fact has at most 1,000 pairs" {
  extra = each(0, 1)
  names = numbered(500)
  covers = json.object()
    .put("0", copy names[1..])
    .put("1", copy names[2..])
    .put("2", copy names[3..6 + extra])
    .finish()

  with_server(() => {
    reply = define(with_covers(fact_with(names), covers[1..covers.size - 1]))
    expect reply.status() == if extra == 0 { 201 } else { 422 }
  })
}

test "a revision can't change which of the earlier options cover which" {
  with_server(() => {
    expect define(licenses(classes)).status() == 201
    for added in [`"class_c":["class_a"]`, `"crane":["crane"]`, `"crane":["van"]`] {
      expect refusal(define(licenses("{classes},{added}"))) == "422 bad_covers"
    }

    for fact in [
      licenses(classes + `,"crane":["forklift"]`),
      fact_with(options),
      licenses(classes + `,"crane":["tower"],"tower":["forklift"]`, ["tower"]),
    ] {
      expect refusal(define(fact)) == "409 covers_changed"
    }

    expect refusal(define(fact_with(["crane"]))) == "409 fact_narrowed"
    expect refusal(define(with_covers(fact_with(["crane"]), classes))) == "422 bad_covers"

    // These say the same of the earlier options in other ways.
    expect define(licenses(classes.replace(`["class_b"]`, `["class_b","class_c"]`))).status() == 200
    through_new = `"class_a":["ab"],"ab":["class_b"],"class_b":["class_c"]`
    expect define(licenses(through_new, ["ab"])).status() == 200
  })
}
