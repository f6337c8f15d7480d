// These tests compare all that outsiders are sent, with a secret and without it.
import server/scenarios { TestClient, anonymous }
import server/two_worlds
import ./main
import ./scenes { add_customer, backdate, event, issue_key, operator, removal, report, with_server }

test "an outsider can't tell that we're a customer" with scenarios {
  set_time_limit(5m)
  two_worlds.run(with_server, worlds => {
    add_customer("bolt")
    outsider = issue_key("bolt", "al", "admin").client
    _ = worlds.secretly(operator(), [outsider], () => {
      operator().post("/customers", `{"id":"acme","name":"Acme"}`)
    })

    // two_worlds can't make these writes up by itself.
    _ = outsider.post("/customers/acme/activity", `{"events":[]}`)
    _ = outsider.post("/customers/acme/removals", `{"removals":[]}`)
    terms = `{"seats":1,"seat_price_cents":1,"currency":"USD"}`
    _ = outsider.put("/customers/acme/contracts/2027-03-01", terms)
  })
}

// Gives the customer these people, a warning and a statement.
fn run_a_quarter(customer: Str, people: [Str], active_on: Str, seats: Int) {
  events = people.map(name => event(name, active_on))
  report(events, [removal(people[1], active_on, "at {active_on}")], customer)
  backdate("2026-11-28", seats, customer: customer)
}

// The replies to these don't have a time or the customer's name in them.
const reads_of_people: List<Text> = [
  "today",
  "people",
  "days",
  "days/2027-02-27",
  "statements/2026-11-28/people.csv",
  "statements/2026-11-28/people/ann@example.com",
  "statements/2026-11-28/trace?email=ann@example.com",
  "statements/2026-11-28/trace?email=di@example.com",
]

fn replies(client: TestClient, customer: Str, paths: [Text]) -> List<(Int, Text)> {
  paths.map(path => {
    reply = client.get("/customers/{customer}/{path}")
    (reply.status(), "{reply.body}")
  })
}

// two_worlds would try every word of this scene in every part of a path, which is too many
// requests.
test "nor who we have or what we owe, even if we have some of their people" with scenarios {
  with_server(() => {
    for id in ["acme", "bolt", "cork"] { add_customer(id) }
    run_a_quarter("bolt", ["ann", "bo"], "2027-02-20", seats: 1)
    outsiders =
      ["admin", "finance"].map(role => issue_key("bolt", role, role).client) + [anonymous()]
    paths = reads_of_people + [
      "contracts", "keys", "warnings", "statements", "statements/2026-11-28",
      "removals?email=bo@example.com",
    ]

    before = outsiders.map(it => replies(it, "acme", paths) + replies(it, "bolt", paths))

    run_a_quarter("acme", ["di", "bo", "ann"], "2027-02-10", seats: 0)
    expect replies(operator(), "acme", paths).all(((status, _)) => status == 200)
    expect outsiders.map(it => replies(it, "acme", paths) + replies(it, "bolt", paths)) == before

    // Someone who comes after Acme is billed just as Bolt was before it.
    run_a_quarter("cork", ["ann", "bo"], "2027-02-20", seats: 1)
    expect replies(operator(), "cork", reads_of_people)
      == replies(operator(), "bolt", reads_of_people)
  })
}

test "the server doesn't start if the product has an operator's token or name" with scenarios {
  product_tokens =
    each("app:the-operator-secret", "app:the-product-secret,olga:a-third-long-secret")
  settings: List<Text> = [
    "OPERATOR_TOKENS=olga:the-operator-secret",
    "PRODUCT_TOKENS={product_tokens}",
  ]

  scenarios.run(main.main, autostart: false, settings: settings, () => {
    process = scenarios.start_command("")
    expect process.wait_for_exit(10s) == 2
  })
}
