import server/scenarios { Reply, TestClient, anonymous, checkpoint, start }
import ./main { sign_up, with_server }

with scenarios

const join_key = "a-long-key-for-the-board"

fn with_key(key: Str) -> TestClient { anonymous().with_header("join-key", key) }

fn try_to_join(visitor: TestClient, name: Str) -> Reply {
  visitor.post("/join", "name={name}&password={name}+password", :form)
}

fn login_status(name: Str, password: Str) -> Int {
  anonymous().post("/login", "name={name}&password={password.percent_encode()}", :form).status()
}

test "while a join key is set, joining needs it and logging in doesn't" {
  with_server(() => {
    _ = sign_up("ann")
    since = checkpoint()
    start(["JOIN_KEY={join_key}"])
    wrong_keys: List<Text> = [
      "",
      "wrong",
      join_key[1..],
      join_key[..8],
      "{join_key}s",
      join_key.upper_ascii(),
    ]
    for stranger in wrong_keys.map(key => with_key(key)) + [anonymous()] {
      for refusal in [
        try_to_join(stranger, "ben"),
        try_to_join(stranger, "ann"),
        stranger.post("/join", ""),
      ] {
        expect refusal.status() == 403 and refusal.text_at("error") == "join_key"
        expect not refusal.contains(join_key)
      }
    }

    expect login_status("ben", "ben password") == 401
    joined = try_to_join(with_key(join_key), "ben")
    expect joined.status() == 200 and not joined.contains(join_key)
    expect try_to_join(with_key(join_key), "ann").status() == 409
    expect login_status("ann", "ann password") == 200 and login_status("ben", "ben password") == 200
    expect since.places_reached(join_key).is_empty()
  })
}

test "a join key can be replaced, and an empty one lets anyone join" {
  with_server(() => {
    start(["JOIN_KEY={join_key}"])
    start(["JOIN_KEY=short"])
    expect try_to_join(with_key(join_key), "ann").status() == 403
    expect try_to_join(with_key("short"), "ann").status() == 200
    start(["JOIN_KEY="])
    expect try_to_join(anonymous(), "ben").status() == 200
    expect try_to_join(with_key("wrong"), "cy").status() == 200
  })
}

test "the server doesn't start with a join key that nobody could send" {
  with_server(() => {
    since = checkpoint()
    start(["JOIN_KEY={join_key} "])
    expect since.exit_codes() == [0, 2]  // The first is that of the server that it replaces.
    expect since.was_logged("JOIN_KEY") and not since.was_logged(join_key)
  })
}
