// Scenes about a client who sends a write again.
import tasks
import server/scenarios { TestClient, anonymous, as_user, day, wait }
import ./helpers {
  apply, at_least, new_form, post_join, post_login, post_password, sign_up, with_facts, yes,
}

with scenarios

test "whatever fails, an acknowledged application is kept, and a retry doesn't add another" {
  with_facts(() => {
    (acme, ann) = (sign_up("acme"), sign_up("ann"))
    forms = [new_form(acme, [at_least(5)]), new_form(acme, [at_least(3)])]
    replies = simulate(() => tasks.map_index(2, i => apply(ann, forms[i], [yes])))
    for i, reply in replies {
      if reply.end is :status(201) {
        shown = ann.get("/applications/{forms[i]}")
        for field in ["form", "confirmed_at", "answers"] {
          expect shown.json_at(field) == reply.json_at(field)
        }
      }
    }

    for form in forms { expect apply(ann, form, [yes]).status() is 200 | 201 }
    expect ann.get("/applications").int_at("items.size") == 2
  })
}

fn with_key(client: TestClient, key: Int) -> TestClient {
  client.with_header("idempotency-key", "key-{key}")
}

test "the routes for one's own account don't repeat their first reply" {
  with_facts(() => {
    (acme, password) = (sign_up("acme"), "ben password")
    joins = List.filled_by(2, _ => post_join("Ben", password, with_key(anonymous(), 0)))
    expect joins.map(reply => reply.status()) == [200, 409]

    logins = List.filled_by(2, _ => post_login("BEN", password, with_key(anonymous(), 1)))
    expect logins.map(reply => reply.status()) == [200, 200]
    expect logins[0].text_at("token") != logins[1].text_at("token")

    ben = with_key(as_user("ben").with_login(logins[0]), 2)
    changes = List.filled_by(2, _ => post_password(ben, password, "a newer password"))
    expect changes.map(reply => reply.status()) == [200, 401]

    // His name is shown as he wrote it when he joined.
    form = new_form(acme, [at_least(5)])
    expect apply(as_user("ben").with_login(changes[0]), form, [yes]).status() == 201
    expect acme.get("/forms/{form}/applications").text_at("items.0.applicant") == "Ben"
  })
}

// That's enough to fill both of their quotas in one day.
test "a member can have only 2,000 replies a day stored for retries" {
  set_time_limit(5m)
  with_facts(() => {
    (ann, bo) = (sign_up("ann"), sign_up("bo"))
    form = new_form(sign_up("acme"), [at_least(5)])
    first = apply(with_key(ann, 0), form, [yes])

    // Ann still has just one application, but each reply is stored.
    for key in 1..2_000 {
      expect apply(with_key(ann, key), form, [yes]).status() == 200
    }

    expect apply(with_key(ann, 2_000), form, [yes]).status() == 429

    // That doesn't stop her retries, her writes without a key, anyone else, or her next day.
    expect apply(with_key(ann, 0), form, [yes]).body == first.body
    expect apply(ann, form, [yes]).status() == 200
    expect apply(with_key(bo, 2_000), form, [yes]).status() == 201
    wait(day + 1h)
    expect apply(with_key(ann, 2_000), form, [yes]).status() == 200
  })
}
