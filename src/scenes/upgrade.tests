// Scenes on the data in earlier_data/, which was saved by the last release that didn't keep a
// deleted form. Fay had applied to Acme's "Driver", and said "at least 3" on a form that Acme then
// deleted. ann@example.com had joined.
import server/scenarios { TestClient, as_user, move_clock, start }
import ../main
import ./helpers { apply, band, bands, new_form, screening_of, sign_up }

with scenarios

const saved = embed "earlier_data/"
const driver = "0664788d6f0bb0158b086eabc6d1642f"
const deleted = "0664788d6f138088c2006a432c38d636"

// A scene can't check a password that was hashed outside it, so these are sessions in that data.
table Member | token: Str {
  admin      | "s_a15c52123c4afd0caf1f01acfa2bffd2"
  acme       | "s_cee467fc823e6a1c1a2aa6221146da4d"
  ann        | "s_62ce1ef37ea564b7f0c014cedd05a386"
  fay        | "s_31b1c87a432e4ea26bf6a317f62ba026"
}

fn Member.client(self) -> TestClient {
  as_user(@name).with_header("authorization", "Bearer {@token}")
}

fn with_earlier_data(scene: fn()) {
  paths = saved.map(((name, _)) => "data/{name}")
  files = List.filled_by(saved.size, i => (paths[i][..], saved[i].1))
  scenarios.run(main.main, autostart: false, files: files, () => {
    move_clock(-24h * 52)  // to the day after it was saved
    start([])
    scene()
  })
}

test "a member who joined earlier by an email address can be removed" {
  with_earlier_data(() => {
    expect Member.acme.client().delete("/members/ann@example.com").status() == 403
    expect Member.ann.client().get("/applications").status() == 200
    expect Member.admin.client().delete("/members/ann@example.com").status() == 204
    expect Member.ann.client().get("/applications").status() == 401
  })
}

test "an earlier application shows who asked what, unless its form had already been deleted" {
  with_earlier_data(() => {
    fay = Member.fay.client()
    lost = fay.get("/applications/{deleted}")
    expect lost.body
      == `{"form":"`
        + deleted
        + `","confirmed_at":"2027-01-07T10:46:31.987Z",`
        + `"answers":[{"question":0,"answer":"yes"}]}`
    expect fay.get("/applications").json_at("items.1") == lost.body

    shown = fay.get("/applications/{driver}")
    expect shown.text_at("title") == "Driver" and shown.text_at("employer") == "acme"
    expect shown.json_at("questions") == fay.get("/forms/{driver}").json_at("questions")

    // It takes the "at least 3" from the lost form to settle this.
    cook = new_form(Member.acme.client(), [bands([3, 5], fact: "years")])
    expect screening_of(fay, cook).json_at("settled.0.answer") == band(1)

    for form in [driver, deleted] {
      expect fay.delete("/applications/{form}/remembered/0").status() == 204
      expect fay.delete("/applications/{form}").status() == 204
    }
  })
}

test "an earlier application outlasts its form if it has been sent again" {
  is_sent_again = each(false, true)
  with_earlier_data(() => {
    fay = Member.fay.client()
    if is_sent_again { expect apply(fay, driver, [band(1)]).status() == 200 }

    expect Member.acme.client().delete("/forms/{driver}").status() == 204
    shown = fay.get("/applications/{driver}")
    expect shown.json_at("answers") == `[{"question":0,"answer":{"band":1}}]`
    for part in ["Driver", "acme", "Years: which band?"] {
      expect shown.contains(part) == is_sent_again
    }
  })
}

test "an earlier application outlasts its form if someone has applied since, even if they withdrew" {
  with_earlier_data(() => {
    (fay, gus, path) = (Member.fay.client(), sign_up("gus"), "/applications/{driver}")
    questions = fay.get("/forms/{driver}").json_at("questions")
    expect apply(gus, driver, [band(0)]).status() == 201 and gus.delete(path).status() == 204
    expect Member.acme.client().delete("/forms/{driver}").status() == 204
    shown = fay.get(path)
    expect shown.text_at("title") == "Driver" and shown.text_at("employer") == "acme"
    expect shown.json_at("questions") == questions
  })
}
