// These tests find each route by themselves, including any that you add. If one of them can't make
// a request work, send that route one in `set_up_customer`.
import server/access_test { Customer }
import server/request_search
import server/scenarios
import ./scenes {
  add_customer, event, issue_key, operator, product, put_contract, removal, send_events,
  send_removals, with_server,
}

fn set_up_customer(name: Str) -> Customer {
  add_customer(name)
  admin = issue_key(name, "admin", "admin").client
  finance = issue_key(name, "finance", "finance").client
  spare = issue_key(name, "spare", "admin")

  // A count has no names in it, so each customer has a different number of people.
  third = if name == access_test.names[0] { 1 } else { 2 }
  events = [0, 1, third].map(i => event("person{i}", "2027-02-26", project: "design/{name} plans"))
  expect send_events(name, events).status() == 200
  expect send_removals(name, [removal("person0", "2027-02-27", "{name} sales")]).status() == 200
  for starts in ["2026-11-28", "2027-11-28", "2028-11-28"] {
    expect put_contract(name, starts, seats: 1).status() == 201
  }

  expect operator().delete("/customers/{name}/contracts/2028-11-28").status() == 204
  scenarios.wait(3s)  // The days that have passed are closed in this time.

  for trace_path in ["people/person0@example.com", "trace?email=person0@example.com"] {
    expect finance.get("/customers/{name}/statements/2026-11-28/{trace_path}").status() == 200
  }

  expect finance.get("/customers/{name}/removals?email=person0@example.com").status() == 200

  Customer {
    people: [admin, finance],
    staff: [operator(), product()],
    staff_only: [
      "/customers",
      "/customers/:customer/keys/*",
      "/customers/:customer/contracts/:starts",
      "/customers/:customer/activity",
      "POST /customers/:customer/removals",
    ],
    refused: [
      (finance, "/customers/:customer/today"),
      (finance, "/customers/:customer/people"),
      (finance, "/customers/:customer/warnings"),
      (finance, "/customers/:customer/days/*"),
    ],
    leavers: [(spare.client, operator().new_request("DELETE", spare.key_path, ""))],
  }
}

test "each route keeps customers apart" with scenarios {
  set_time_limit(5m)
  access_test.run(with_server, set_up_customer)
}

test "no sequence of requests breaks a rule" (seed: request_search.Seed) with scenarios {
  set_time_limit(120s)
  request_search.run(with_server, seed, set_up_customer)
}
