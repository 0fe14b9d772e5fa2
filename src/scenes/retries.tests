// Scenes about a client who sends a write again.
import tasks
import server/scenarios { Reply, TestClient, day, wait }
import ./helpers { apply, at_least, new_form, sign_up, with_facts, yes }

with scenarios

test "whatever fails, an acknowledged application is kept, and a retry doesn't add another" {
  with_facts(() => {
    (acme, ann) = (sign_up("acme"), sign_up("ann"))
    forms = [new_form(acme, [at_least(5)]), new_form(acme, [at_least(3)])]
    replies = simulate(() => tasks.map_index(2, i => apply(ann, forms[i], [yes])))
    for i, reply in replies {
      if reply.end is :status(201) {
        shown = ann.get("/applications/{forms[i]}")
        for field in ["form", "confirmed_at", "answers"] {
          expect shown.json_at(field) == reply.json_at(field)
        }
      }
    }

    for form in forms { expect apply(ann, form, [yes]).status() is 200 | 201 }
    expect ann.get("/applications").int_at("items.size") == 2
  })
}

fn apply_with_key(applicant: TestClient, form: Str, key: Int) -> Reply {
  apply(applicant.with_header("idempotency-key", "key-{key}"), form, [yes])
}

// That's enough to fill both of their quotas in one day.
test "a member can have only 2,000 replies a day stored for retries" {
  set_time_limit(5m)
  with_facts(() => {
    (ann, bo) = (sign_up("ann"), sign_up("bo"))
    form = new_form(sign_up("acme"), [at_least(5)])
    first = apply_with_key(ann, form, 0)

    // Ann still has just one application, but each reply is stored.
    for key in 1..2_000 { expect apply_with_key(ann, form, key).status() == 200 }
    expect apply_with_key(ann, form, 2_000).status() == 429

    // That doesn't stop her retries, her writes without a key, anyone else, or her next day.
    expect apply_with_key(ann, form, 0).body == first.body
    expect apply(ann, form, [yes]).status() == 200
    expect apply_with_key(bo, form, 2_000).status() == 201
    wait(day + 1h)
    expect apply_with_key(ann, form, 2_000).status() == 200
  })
}
