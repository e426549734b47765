// These tests break each rule in `State.rules` on purpose. The routes never do, so nothing else
// would notice if a rule were weakened or removed.

const nitrate = LabTest { unit: "mg/L", blank_limit: 0.05, holding_minutes: 2880 }

fn busy_lab() -> State {
  var state = State {}
  state.lab_tests.put("nitrate", nitrate)
  state.people.put("cleo", person(:clerk))
  for name in ["ann", "bo"] { state.people.put(name, person(:analyst)) }
  state
}

fn person(role: records.Role) -> Person {
  Person { roles: [role], token_hash: Random.below(1 << 50).hex(16) }
}

// Returns the name of the rule that stops `user_id` from making this edit, or "" if none does.
fn rule_broken(user_id: Str, make_edit: fn(edit State)) -> Text {
  before = busy_lab()
  var after = copy before, tx = saved_state.fake_tx(user_id, Moment.epoch())
  make_edit(edit after)
  saved_state.run_rules(before, after, edit tx)
  if tx.broken_rule is some(broken) { broken.text() } else { "" }
}

test "a test's limits never change" {
  rule = "a test's limits never change"
  looser = LabTest { ..nitrate, blank_limit: 1 }
  expect rule_broken(manager, state => state.lab_tests.put("nitrate-2", looser)) == ""
  expect rule_broken(manager, state => state.lab_tests.put("nitrate", looser)) == rule
  expect rule_broken(manager, state => state.lab_tests.remove("nitrate")) == rule
}

test "a name always means the same person" {
  rule = "a name always means the same person"
  expect rule_broken(manager, state => state.people.remove("ann")) == rule
  expect rule_broken(manager, state => state.people.put(manager, person(:reviewer))) == rule
}

test "only the manager sets up people and tests" {
  rule = "only the manager sets up people and tests"
  expect rule_broken(manager, state => state.people.put("ann", person(:reviewer))) == ""
  expect rule_broken("ann", state => state.people.put("ann", person(:reviewer))) == rule
  expect rule_broken("ann", state => state.lab_tests.put("nitrate-2", nitrate)) == rule
}
