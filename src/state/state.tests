// These tests break each rule on purpose. The routes never do, so nothing else would notice if a
// rule were weakened.

// Eve edits the hunt "h", in which Ann and Bo are volunteers.
fn sample() -> State {
  var state = State {}
  state.hunts.insert("h", Hunt { name: "Winter", founder: "eve" })
  state.people.insert(("h", "eve"), Person { name: "eve", role: :editor })
  for name in ["ann", "bo"] {
    state.people.insert(("h", name), Person { name, role: :volunteer })
  }

  state
}

// The name of the rule that `user` would break by this change, or "" if it's allowed.
fn State.broken_by(self, user: Str, change: fn(edit State)) -> Text {
  var after = copy self, tx = saved_state.fake_tx(user, Moment.epoch())
  change(edit after)
  saved_state.run_rules(self, after, edit tx)
  if tx.broken_rule is some(rule) { "{rule.text()}" } else { "" }
}

fn State.force_role(edit self, id: Str, role: Role) {
  expect @people.update(("h", id), person => person.role = role)
}

test "only an editor gives someone a role" {
  rule = "only an editor gives someone a role"
  expect sample().broken_by("eve", state => state.force_role("ann", :editor)) == ""
  expect sample().broken_by("ann", state => state.force_role("ann", :removed)) == ""
  expect sample().broken_by("ann", state => state.force_role("ann", :editor)) == rule
  expect sample().broken_by("ann", state => state.force_role("bo", :removed)) == rule
}
