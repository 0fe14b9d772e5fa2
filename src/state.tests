// These tests break each rule in `State.rules` on purpose. The routes never do, so nothing else
// would notice if a rule were weakened or removed.

fn licenses(take options: fact.Options) -> Fact {
  Fact { label: "Licenses", kind: :options(options), fresh_days: 30 }
}

fn sample_state() -> State {
  var state = State {}
  state.facts.put("licenses", licenses(["car"]))
  state
}

// Returns whether the rules let a member make this edit to the sample. Only "admin" is staff.
fn is_allowed(user_id: Str, make_edit: fn(edit State)) -> Bool {
  before = sample_state()
  role = if user_id == "admin" { staff_role } else { 0 }
  var after = copy before, tx = saved_state.fake_tx(user_id, Moment.epoch(), role)
  make_edit(edit after)
  saved_state.run_rules(before, after, edit tx)
  tx.broken_rule is none
}

test "only staff define facts" {
  expect is_allowed("admin", state => state.facts.put("permits", licenses(["work"])))
  expect not is_allowed("ann", state => state.facts.put("permits", licenses(["work"])))
}

test "a fact keeps its kind and its options" {
  expect is_allowed("admin", state => state.facts.put("licenses", licenses(["car", "bus"])))
  expect not is_allowed("admin", state => state.facts.put("licenses", licenses(["bus"])))
  expect not is_allowed("admin", state => state.facts.remove("licenses"))
}
