import tasks
import server/scenarios
import ./scenes { add_customer, issue_key, operator, put_contract, with_server }

test "an operator adds, amends and withdraws a contract, which the customer can read"
    with scenarios {
  with_server(() => {
    add_customer("acme")
    finance = issue_key("acme", "fay", "finance").client
    expect put_contract("acme", "2027-04-01", seats: 5).status() == 201
    expect put_contract("acme", "2027-04-01", seats: 8).status() == 200

    listed = finance.get("/customers/acme/contracts")
    expect listed.text_at("contracts.0.last_day") == "2028-03-31"
    expect listed.int_at("contracts.0.terms.seats") == 8
    expect listed.int_at("contracts.0.terms.dormant_after_days") == 30

    expect operator().delete("/customers/acme/contracts/2027-04-01").status() == 204
    expect finance.get("/customers/acme/contracts").int_at("contracts.size") == 0
  })
}

test "a contract may follow another, but not share a day with it" with scenarios {
  with_server(() => {
    for id in ["acme", "bolt"] { add_customer(id) }
    expect put_contract("acme", "2028-04-01", seats: 5).status() == 201
    for starts in ["2027-04-02", "2029-03-31"] {
      expect put_contract("acme", starts, seats: 5).status() == 409
    }

    for starts in ["2027-04-01", "2029-04-01"] {
      expect put_contract("acme", starts, seats: 5).status() == 201
    }

    expect put_contract("bolt", "2028-05-01", seats: 5).status() == 201
  })
}

test "of two overlapping contracts that come at once, one is saved" with scenarios {
  with_server(() => {
    add_customer("acme")
    statuses = simulate(only: [], () => {
      tasks.map_index(2, i => put_contract("acme", "2027-04-0{i + 1}", seats: 5).status())
    })

    expect statuses.sorted() == [201, 409]
  })
}

test "a contract's numbers and dates have to be in range" with scenarios {
  with_server(() => {
    add_customer("acme")
    expect put_contract("acme", "2027-04-01", seats: -1).status() == 400
    expect put_contract("acme", "9999-12-31", seats: 1).status() == 404
    expect put_contract("bolt", "2027-04-01", seats: 1).status() == 404
  })
}
