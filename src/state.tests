// These tests break each rule in `State.rules` on purpose. The routes never do, so nothing else
// would notice if a rule were weakened or removed.

// Returns whether the rules let a caller with this role make the edit.
fn is_allowed(before: State, role: Int, make_edit: fn(edit State)) -> Bool {
  var after = copy before, tx = saved_state.fake_tx("someone", Moment.epoch(), role: role)
  make_edit(edit after)
  saved_state.run_rules(before, after, edit tx)
  tx.broken_rule is none
}

test "only an operator sets up customers and keys" {
  role = each(0..=operator_role)
  is_added = is_allowed(State {}, role, state => state.customers.put("a", Customer { name: "A" }))
  expect is_added == (role == operator_role)

  key = Key { email: "ann@a.example", role: :admin, hash: "00" }
  is_issued = is_allowed(State {}, role, state => state.keys.put(("a", "1"), key))
  expect is_issued == (role == operator_role)
}
