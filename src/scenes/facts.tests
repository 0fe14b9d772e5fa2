// Scenes about staff who define and revise facts.
import server/scenarios { anonymous }
import ./helpers { experience, fact_with, licenses, log_in, numbered, sign_up, with_server }

with scenarios

test "only staff define facts" {
  with_server(() => {
    expect anonymous().put("/facts/experience", experience).status() == 401
    expect sign_up("ann").put("/facts/experience", experience).status() == 403
    expect log_in("staff").put("/facts/experience", experience).status() == 201
  })
}

test "a fact can be revised, but can't change its kind or lose an option" {
  with_server(() => {
    staff = log_in("staff")
    expect staff.put("/facts/licenses", licenses).status() == 201
    expect staff.put("/facts/licenses", licenses.replace(`"bus"`, `"bus","tram"`)).status() == 200
    expect staff.put("/facts/licenses", licenses).text_at("error") == "fact_narrowed"
    expect staff.put("/facts/licenses", experience).status() == 409
  })
}

test "members read the facts a page at a time" {
  with_server(() => {
    (staff, ann) = (log_in("staff"), sign_up("ann"))
    expect staff.put("/facts/licenses", licenses).status() == 201
    expect staff.put("/facts/experience", experience).status() == 201
    first = ann.get("/facts?limit=1")
    expect first.json_at("items")
      == `[{"id":"experience","label":"Years of experience","kind":"number","fresh_days":20}]`

    second = ann.get("/facts?limit=1&from={first.text_at("next")}")
    expect second.text_at("items.0.id") == "licenses" and second.json_at("next") == "null"
  })
}

test "a malformed fact is refused" {
  with_server(() => {
    staff = log_in("staff")
    expect staff.put("/facts/Licenses", licenses).status() == 404
    for (good, bad) in [("10", "0"), ("truck", "car"), ("Licenses", " "), ("options", "list")] {
      expect staff.put("/facts/licenses", licenses.replace(good, bad)).status() == 400
    }
  })
}

test "a fact is accepted at each of its limits, and refused just past it" {
  extra = each(0, 1)
  with_server(() => {
    staff = log_in("staff")
    for i, fact in [
      fact_with(numbered(500 + extra)),
      fact_with(["x".repeat(80 + extra)]),
      fact_with(["a"], label: "x".repeat(200 + extra)),
      fact_with(["a"], fresh_days: 36_500 + extra),
    ] {
      expect staff.put("/facts/{i}", fact).status() == if extra == 0 { 201 } else { 400 }
    }

    long_id = "x".repeat(40 + extra)
    expect staff.put("/facts/{long_id}", experience).status() == if extra == 0 { 201 } else { 404 }
    long_body = experience.pad_end(256 * 1024 + extra)
    expect staff.put("/facts/padded", long_body).status() == if extra == 0 { 201 } else { 413 }
  })
}
