// Scenes about an applicant who reads what she was asked, even once the form has been deleted.
import json
import server/scenarios { Reply, TestClient, kill, start, wait }
import ./main { apply, log_in, screening_of, sign_up, with_server, yes }

with scenarios

const years = `{"label":"Years","kind":"number","fresh_days":2}`

const driver = `{"title":"Driver","questions":[`
  + `{"fact":"years","ask":{"bands":[2,5]}},{"fact":"years","ask":{"at_least":5}}]}`

const band_1 = `{"band":1}`

// The names of a JSON object's members, in alphabetical order.
fn fields_of(object: Str) -> Text {
  json.parse(object).root().entries().map(entry => "{entry.name}").sorted().join(" ")
}

data Cast { staff: TestClient, acme: TestClient, fay: TestClient, form: Text }

fn with_application(scene: fn(Cast)) {
  with_server(() => {
    (staff, acme, fay) = (log_in("staff"), sign_up("acme"), sign_up("fay"))
    expect staff.put("/facts/years", years).status() == 201
    form = acme.post("/forms", driver).text_at("id")
    confirmed = apply(fay, form, [band_1])
    expect fields_of(confirmed.body) == "answers confirmed_at form"
    scene(Cast { staff, acme, fay, form })
  })
}

test "an application shows who asked what" {
  with_application(Cast { acme, fay, form, .. } => {
    shown = fay.get("/applications/{form}")
    expect fields_of(shown.body) == "answers confirmed_at employer form questions title"
    expect shown.text_at("title") == "Driver" and shown.text_at("employer") == "acme"
    expect shown.json_at("questions") == fay.get("/forms/{form}").json_at("questions")
    expect shown.int_at("questions.size") == 2
    expect shown.text_at("questions.0.text") == "Years: which band?"
    expect shown.json_at("questions.0.choices") == `["under 2","2 to under 5","at least 5"]`
    expect shown.json_at("answers") == `[{"question":0,"answer":{"band":1}}]`

    list = fay.get("/applications")
    expect fields_of(list.json_at("items.0")) == "answers confirmed_at employer form title"
    expect list.text_at("items.0.title") == "Driver" and list.text_at("items.0.employer") == "acme"
    expect fields_of(acme.get("/forms/{form}/applications").json_at("items.0"))
      == "answers applicant confirmed_at"
  })
}

test "an application shows who asked what after its form or its employer has gone" {
  is_employer_removed = each(false, true)
  with_application(Cast { staff, acme, fay, form } => {
    (ben, path) = (sign_up("ben"), "/applications/{form}")
    (shown, list) = (fay.get(path).body, fay.get("/applications").body)
    expect fay.delete("{path}/remembered/0").status() == 204
    ending = if is_employer_removed {
      staff.delete("/members/acme")
    } else {
      acme.delete("/forms/{form}")
    }

    expect ending.status() == 204
    wait(1m)
    start([])
    expect fay.get(path).body == shown and fay.get("/applications").body == list
    for member in [fay, ben] {
      expect member.get("/forms/{form}").status() == 404
      expect screening_of(member, form).status() == 404
      expect apply(member, form, [band_1]).status() == 404
    }

    expect ben.get(path).status() == 404
    expect staff.put("/facts/years", years.replace("Years", "Experience")).status() == 200
    expect fay.get(path).text_at("questions.0.text") == "Experience: which band?"
    expect fay.delete(path).status() == 204 and fay.get(path).status() == 404
  })
}
