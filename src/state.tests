// These tests break each rule in `State.rules` on purpose. The routes never do, so nothing else
// would notice if a rule were weakened or removed.

// Returns whether the rules let a caller with this role make the edit.
fn is_allowed(before: State, role: Int, make_edit: fn(edit State)) -> Bool {
  var after = copy before, tx = saved_state.fake_tx("someone", Moment.epoch(), role: role)
  make_edit(edit after)
  saved_state.run_rules(before, after, edit tx)
  tx.broken_rule is none
}

test "only an operator sets up customers and keys" {
  role = each(0..=operator_role)
  is_added = is_allowed(State {}, role, state => state.customers.put("a", Customer { name: "A" }))
  expect is_added == (role == operator_role)

  key = Key { email: "ann@a.example", role: :admin, hash: "00" }
  is_issued = is_allowed(State {}, role, state => state.keys.put(("a", "1"), key))
  expect is_issued == (role == operator_role)
}

const march_1 = time.Date { year: 2027, month: 3, day: 1 }

fn an_edit() -> Activity {
  Activity {
    at: march_1.start_of_day(),
    workspace: "w",
    project: "p",
    role: :member,
    action: :edit,
  }
}

fn with_ann() -> State {
  var state = State {}
  state.people.insert(("a", "ann"), Person { number: 0, first_day: march_1 })
  state.activity.insert(activity_key("a", "ann", an_edit()), an_edit())
  state
}

test "only the product adds activity, and nobody alters it" {
  (role, key) = (each(0..=operator_role), activity_key("a", "ann", an_edit()))
  is_added = is_allowed(State {}, role, state => state.activity.put(key, an_edit()))
  expect is_added == (role == product_role)
  expect not is_allowed(with_ann(), role, state => state.activity.remove(key))
}

test "a person keeps their number" {
  renumbered = Person { number: 1, first_day: march_1 }
  expect not is_allowed(
    with_ann(),
    product_role,
    state => state.people.put(("a", "ann"), renumbered),
  )
  expect not is_allowed(with_ann(), product_role, state => state.people.remove(("a", "ann")))
}

fn a_contract() -> Contract {
  Contract { terms: Terms { seats: 1, seat_price_cents: 100, currency: "USD" } }
}

test "only an operator sets a contract's terms" {
  role = each(0..=operator_role)
  is_added = is_allowed(State {}, role, state => state.contracts.put(("a", march_1), a_contract()))
  expect is_added == (role == operator_role)
}
