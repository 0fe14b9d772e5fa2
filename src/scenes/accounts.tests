// Scenes about joining, logging in, changing a password, leaving and being removed.
import json
import tasks
import server/scenarios {
  Reply, TestClient, anonymous, as_user, checkpoint, day, kill, start, wait,
}
import ./helpers {
  apply, at_least, experience, leave_as, log_in, new_form, post_join, post_login, post_password,
  refusal, sign_up, verdict, with_facts, with_server, yes,
}

with scenarios

const join_key = "a-long-key-for-the-board"

fn with_key(key: Str) -> TestClient { anonymous().with_header("join-key", key) }

test "joining and logging in take JSON as well as a form" {
  with_server(() => {
    for path in ["/join", "/login"] {
      reply = anonymous().post(path, `{"name":"ann","password":"ann password"}`)
      expect token_status(as_user("ann").with_login(reply)) == 200
    }

    expect post_login("ann").status() == 200
  })
}

test "while a join key is set, joining needs it and logging in doesn't" {
  with_server(() => {
    _ = sign_up("ann")
    since = checkpoint()
    start(["JOIN_KEY={join_key}"])
    wrong_keys: List<Text> = [
      "",
      "wrong",
      join_key[1..],
      join_key[..8],
      "{join_key}s",
      join_key.upper_ascii(),
    ]
    for stranger in wrong_keys.map(key => with_key(key)) + [anonymous()] {
      for reply in [
        post_join("ben", visitor: stranger),
        post_join("ann", visitor: stranger),
        stranger.post("/join", ""),
      ] {
        expect refusal(reply) == "403 join_key"
        expect not reply.contains(join_key)
      }
    }

    expect post_login("ben").status() == 401
    joined = post_join("ben", visitor: with_key(join_key))
    expect joined.status() == 200 and not joined.contains(join_key)
    expect post_join("ann", visitor: with_key(join_key)).status() == 409
    expect post_login("ann").status() == 200 and post_login("ben").status() == 200
    expect since.places_reached(join_key).is_empty()
  })
}

test "a join key can be replaced, and an empty one lets anyone join" {
  with_server(() => {
    start(["JOIN_KEY={join_key}"])
    start(["JOIN_KEY=short"])
    expect post_join("ann", visitor: with_key(join_key)).status() == 403
    expect post_join("ann", visitor: with_key("short")).status() == 200
    start(["JOIN_KEY="])
    expect post_join("ben").status() == 200
    expect post_join("cy", visitor: with_key("wrong")).status() == 200
  })
}

test "the server doesn't start with a join key that nobody could send" {
  with_server(() => {
    since = checkpoint()
    start(["JOIN_KEY={join_key} "])
    expect since.exit_codes() == [0, 2]  // The first is that of the server that it replaces.
    expect since.was_logged("JOIN_KEY") and not since.was_logged(join_key)
  })
}

fn remove_as(caller: TestClient, name: Str) -> Int {
  caller.delete("/members/{name.percent_encode()}").status()
}

fn token_status(member: TestClient) -> Int { member.get("/applications").status() }

type Rank = member | staff | admin

// Staff and admins are added by restarting the server.
fn add_member(name: Str, rank: Rank) -> TestClient {
  if rank is :member { return sign_up(name) }
  prefix = rank.name.upper_ascii()
  start(["{prefix}_NAME={name}", "{prefix}_PASSWORD={name} password"])
  log_in(name)
}

test "removing a member takes their forms and applications, and nobody else's" {
  with_facts(() => {
    (staff, acme, ann, ben) = (log_in("staff"), sign_up("acme"), sign_up("ann"), sign_up("ben"))
    (five, three) = (new_form(acme, [at_least(5)]), new_form(staff, [at_least(3)]))
    for applicant in [ann, ben] { expect apply(applicant, five, [yes]).status() == 201 }
    expect apply(staff, three, [yes]).status() == 201
    bens = ben.get("/applications").body

    expect remove_as(acme, "ann") == 403 and remove_as(acme, "nobody") == 403
    expect remove_as(anonymous(), "ann") == 401 and remove_as(staff, "nobody") == 404
    expect remove_as(staff, "ann") == 204
    expect token_status(ann) == 401 and post_login("ann").status() == 401
    wait(1m)
    received = acme.get("/forms/{five}/applications")
    expect received.int_at("items.size") == 1 and received.text_at("items.0.applicant") == "ben"

    expect remove_as(staff, "acme") == 204
    wait(1m)
    expect ben.get("/forms/{five}").status() == 404 and ben.get("/applications").body == bens
    expect verdict(ben, three) == yes and verdict(staff, three) == yes
  })
}

test "removing a member needs a higher rank than theirs" {
  (callers_rank, targets_rank) = (each(Rank.all), each(Rank.all))
  with_server(() => {
    (caller, target) = (add_member("caller", callers_rank), add_member("target", targets_rank))
    outranks = Int(callers_rank) > Int(targets_rank)
    expect remove_as(caller, "caller") == 403
    expect remove_as(caller, "nobody") == if callers_rank is :member { 403 } else { 404 }
    expect remove_as(caller, "target") == if outranks { 204 } else { 403 }
    expect token_status(target) == if outranks { 401 } else { 200 }
    expect token_status(caller) == 200
  })
}

test "an admin has the rights of staff, and removing one of them lasts" {
  with_facts(() => {
    admin = add_member("admin", :admin)
    form = new_form(sign_up("acme"), [at_least(5)])
    expect admin.put("/facts/age", experience).status() == 201
    expect admin.get("/forms/{form}/applications").status() == 403
    facts = admin.get("/facts").body
    expect remove_as(admin, "staff") == 204
    wait(1m)
    start(["STAFF_NAME=staff"])
    expect post_login("staff").status() == 401 and admin.get("/facts").body == facts

    // Whoever takes the name next doesn't become staff by it.
    namesake = sign_up("staff")
    start(["STAFF_NAME=staff"])
    expect namesake.put("/facts/age", experience).status() == 403
  })
}

test "removing a member and taking their name shows none of their answers" {
  with_facts(() => {
    form = new_form(sign_up("acme"), [at_least(5)])
    expect apply(sign_up("ann"), form, [yes]).status() == 201
    expect remove_as(log_in("staff"), "ann") == 204
    namesake = sign_up("ann")
    expect namesake.get("/applications").json_at("items") == "[]"
    expect verdict(namesake, form) == "open"
  })
}

// A password that's made from an odd name may be refused, which would hide whether the name is.
const long_password = "a long password"

test "no choice of name stops staff removing a member" {
  with_server(() => {
    // These would be ambiguous in a path.
    for name in [".", "..", "..;", "a/b"] { expect post_join(name, long_password).status() == 400 }

    staff = log_in("staff")
    for name in ["...", "a\\b", "a b", "a%2Fb", "%2e%2e", "a?b#c+d;e", "*", "É", "x".repeat(64)] {
      expect post_join(name, long_password).status() == 200 and remove_as(staff, name) == 204
    }
  })
}

test "staff remove a member whose name is an email address like any other" {
  names = ["ann@example.com", "Bea@Example.com", "a@b", "x@"]
  with_facts(() => {
    (staff, acme) = (log_in("staff"), sign_up("acme"))
    form = new_form(acme, [at_least(5)])
    applicants = names.map(name => sign_up(name))
    for applicant in applicants { expect apply(applicant, form, [yes]).status() == 201 }
    for name in ["ann@example.com", "bea%40example.com", "a@b", "x@"] {
      expect staff.delete("/members/{name}").status() == 204
    }

    wait(1m)
    for restarts in [false, true] {
      if restarts { start([]) }
      expect applicants.all(applicant => token_status(applicant) == 401)
      expect names.all(name => post_login(name).status() == 401)
      expect acme.get("/forms/{form}/applications").json_at("items") == "[]"
    }

    expect remove_as(staff, "ann@example.com") == 404
      and post_join("ann@example.com").status() == 200
  })
}

test "ranks apply to a member whose name is an email address" {
  with_server(() => {
    (acme, ann) = (sign_up("acme"), sign_up("ann@example.com"))
    (kim, admin) = (add_member("kim@example.com", :staff), add_member("admin", :admin))
    expect remove_as(acme, "ann@example.com") == 403
    expect refusal(log_in("staff").delete("/members/kim@example.com")) == "403 outranked"
    expect [ann, kim].map(token_status) == [200, 200]
    expect remove_as(admin, "ann@example.com") == 204 and remove_as(admin, "kim@example.com") == 204
    expect [ann, kim].map(token_status) == [401, 401]
  })
}

// Names are drawn from every printable ASCII character, and from any text at all.
type Printable = u8 where ' ' <= it <= '~'

test "every name that can join can be removed" (before: Text, mark: Printable, after: Text) {
  with_server(() => {
    staff = log_in("staff")
    for name in ["{before}{Char(mark)}{after}", "a{Char(mark)}b", "{before}@{after}"] {
      if post_join(name, long_password).status() == 200 {
        expect (name, remove_as(staff, name)) == (name, 204)
      }
    }
  })
}

test "whatever fails, removing a member while they apply leaves only others' applications" {
  with_facts(() => {
    (staff, acme, ann) = (log_in("staff"), sign_up("acme"), sign_up("ann"))
    form = new_form(acme, [at_least(5)])
    expect apply(sign_up("ben"), form, [yes]).status() == 201
    replies = simulate(() => tasks.map_index(2, i => {
      if i == 0 { staff.delete("/members/ann") } else { apply(ann, form, [yes]) }
    }))

    kill()
    start([])
    if replies[0].end is not :status(204) { expect remove_as(staff, "ann") is 204 | 404 }
    expect token_status(ann) == 401
    wait(1m)
    received = acme.get("/forms/{form}/applications")
    expect received.int_at("items.size") == 1 and received.text_at("items.0.applicant") == "ben"
  })
}

test "a wrong or missing password doesn't delete an account, however new or old the session" {
  age = each(0s, day)
  with_facts(() => {
    (acme, ann) = (sign_up("acme"), sign_up("ann"))
    form = new_form(acme, [at_least(5)])
    received = "/forms/{form}/applications"
    expect apply(ann, form, [yes]).status() == 201
    wait(age)
    for password in ["totally wrong one", "acme password"] {
      body = json.object().put("name", "acme").put("password", password).finish()
      expect refusal(ann.call("DELETE", "/me", body)) == "403 bad_password"
    }

    expect ann.call("DELETE", "/me", "\{}").status() == 403 and ann.delete("/me").status() == 403
    wait(1m)
    expect token_status(ann) == 200 and acme.get(received).text_at("items.0.applicant") == "ann"

    // The name is ignored.
    expect ann.call("DELETE", "/me", `{"name":"acme","password":"ann password"}`).status() == 204
    wait(1m)
    expect token_status(ann) == 401 and acme.get(received).json_at("items") == "[]"
  })
}

test "once a password has been changed, only the new one deletes the account" {
  with_server(() => {
    ann = as_user("ann")
      .with_login(post_password(sign_up("ann"), "ann password", "a newer password"))
    expect refusal(leave_as(ann, "ann password")) == "403 bad_password"
    expect leave_as(ann, "a newer password").status() == 204
  })
}

type TokenSource = login | new_password | new_account

fn token_from(source: TokenSource, rank: Rank) -> TestClient {
  first = add_member("ann", rank)
  match source {
    :login => log_in("ann")
    :new_password => as_user("ann").with_login(post_password(first, "ann password", "ann password"))
    :new_account => first
  }
}

// What someone might try who has Ann's token, but not her password.
type Attempt =
  | no_body
  | name_alone
  | null_password
  | json_password(Text)
  | form_password(Text)
  | near_miss(added: Printable)
  | remove_by_name

fn Attempt.make_as(self, ann: TestClient) -> Reply {
  match self {
    :no_body => ann.delete("/me")
    :name_alone => ann.call("DELETE", "/me", `{"name":"ann"}`)
    :null_password => ann.call("DELETE", "/me", `{"password":null}`)
    :json_password(guess) => leave_as(ann, "?{guess}")
    :form_password(guess) => ann.call("DELETE", "/me", "password=?{guess.percent_encode()}", :form)
    :near_miss(added) => leave_as(ann, "ann password{Char(added)}")
    :remove_by_name => ann.delete("/members/ann")
  }
}

type Minutes = Int where 0 <= it <= 20

test "a token never deletes its own account without the password, and always does with it" (
  rank: Rank,
  source: TokenSource,
  age: Minutes,
  attempts: [Attempt; 3],
) {
  with_server(() => {
    ann = token_from(source, rank)
    wait(1m * age, jumps: 1)
    for attempt in attempts {
      expect attempt.make_as(ann).status() == 403 and token_status(ann) == 200
    }

    expect leave_as(ann, "ann password").status() == 204 and token_status(ann) == 401
  })
}

test "a new password ends every earlier token, and only it logs in" {
  with_facts(() => {
    tokens = [sign_up("ann"), log_in("ann")]
    expect apply(tokens[0], new_form(sign_up("acme"), [at_least(5)]), [yes]).status() == 201
    changed = post_password(tokens[0], "ann password", "a newer password")
    expect changed.status() == 200
    ann = as_user("ann").with_header("authorization", "Bearer {changed.text_at("token")}")
    for restarts in [false, true] {
      if restarts {
        kill()
        start([])
      }

      expect tokens.map(token_status) == [401, 401]
      expect ann.get("/applications").int_at("items.size") == 1
      expect post_login("ann").status() == 401
      expect post_login("ann", "a newer password").status() == 200
    }
  })
}

test "a wrong old password, or a new one that joining would refuse, changes nothing" {
  with_server(() => {
    tokens = [sign_up("ann"), log_in("ann")]
    expect post_password(tokens[0], "a wrong password", "a newer password").status() == 403
    expect tokens[0].post("/me/password", `{"new_password":"a newer password"}`).status() == 400
    for unfit in ["", "7 chars", "password", "long".repeat(1_025)] {
      expect post_join("ben", unfit).status() == 400
      expect post_password(tokens[0], "ann password", unfit).status() == 400
    }

    expect tokens.map(token_status) == [200, 200]
    expect post_login("ann", "a newer password").status() == 401
    expect post_login("ann").status() == 200
  })
}

test "a restart doesn't bring back the password that staff or an admin were added with" {
  rank = each(Rank.staff, Rank.admin)
  with_server(() => {
    expect post_password(add_member("sam", rank), "sam password", "a newer password").status()
      == 200
    start([])
    expect post_login("sam").status() == 401
    expect post_login("sam", "a newer password").status() == 200
  })
}

test "when two sessions change the password at once, just one of them does" {
  with_server(() => {
    tokens = [sign_up("ann"), log_in("ann")]
    statuses = simulate(only: [], () => tasks.map_index(2, i => {
      post_password(tokens[i], "ann password", "newer password {i}").status()
    }))

    expect statuses.count(status => status == 200) == 1
    for i, status in statuses {
      expect post_login("ann", "newer password {i}").status()
        == if status == 200 { 200 } else { 401 }
    }
  })
}
