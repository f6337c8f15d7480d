import server/scenarios
import ./scenes {
  add_customer, backdate, begin_on, column, event, issue_key, operator, put_contract, read, report,
  send_events, skip_to, with_server,
}

// The quarter runs from 2026-12-02 to 2027-03-01, which is 90 days, and has one seat.
// - Ann is active throughout.
// - Bo is billable for 30 days from December 10, goes dormant, and returns for the last 2 days.
// - Cy is a guest from January 1, whose third project makes them billable from January 21 to 30.
fn run_a_quarter() {
  add_customer("acme")
  anns_days = ["2026-12-01", "2026-12-25", "2027-01-20", "2027-02-15"]
  _ = send_events("acme", anns_days.map(day => event("ann", day)))
  _ = send_events("acme", [
    event("bo", "2026-12-10", project: "design/logo"),
    event("bo", "2026-12-10", project: "sales/deck"),
    event("bo", "2027-02-28", action: "view"),
    event("cy", "2027-01-01", role: "guest", project: "design/a"),
    event("cy", "2027-01-11", role: "guest", project: "design/b"),
    event("cy", "2027-01-21", role: "guest", project: "sales/c"),
  ])

  expect put_contract("acme", "2026-12-02", seats: 1).status() == 201
}

const path = "/customers/acme/statements/2026-12-02"

test "a statement lists each person's days once the quarter has closed, and never changes"
    with scenarios {
  with_server(() => {
    run_a_quarter()
    finance = issue_key("acme", "fay", "finance").client
    skip_to("2027-03-02T05:59:00Z")
    expect finance.get(path).status() == 404

    skip_to("2027-03-02T06:00:00Z")
    shown = finance.get(path)
    expect shown.text_at("statement.last_day") == "2027-03-01"
    expect shown.int_at("statement.totals.charged_days") == 42
    expect shown.int_at("statement.totals.amount_due_cents") == 4200
    expect [0, 1, 2].map(i => shown.json_at("people.{i}")) == [
      `{"email":"ann@example.com","billable_days":90,"extra_days":0,"free_guest_days":0,"dormant_days":0,"share_cents":0}`,
      `{"email":"bo@example.com","billable_days":32,"extra_days":32,"free_guest_days":0,"dormant_days":50,"share_cents":3200}`,
      `{"email":"cy@example.com","billable_days":10,"extra_days":10,"free_guest_days":40,"dormant_days":10,"share_cents":1000}`,
    ]

    _ = send_events("acme", [event("bo", "2027-01-15"), event("di", "2027-01-15")])
    _ = put_contract("acme", "2026-12-02", seats: 0)
    skip_to("2027-03-03T06:00:00Z")
    expect finance.get(path).body == shown.body
    expect finance.get("/customers/acme/statements").int_at("statements.size") == 1
  })
}

test "credit carries from quarter to quarter, and ends with the contract's year" with scenarios {
  with_server(() => {
    add_customer("acme")
    finance = issue_key("acme", "fay", "finance").client
    for day in ["2025-07-01", "2026-03-01"] {
      _ = send_events("acme", ["ann", "bo", "cy", "di"].map(name => event(name, day)))
    }

    for starts in ["2025-03-01", "2026-03-01"] { _ = put_contract("acme", starts, seats: 1) }
    scenarios.wait(1m)
    listed = finance.get("/customers/acme/statements")
    expect listed.int_at("statements.size") == 8

    // Each burst is 4 people for 30 days, in a quarter of 92 prepaid days.
    totals = [0, 1, 2, 3, 4].map(i => "statements.{i}.totals")
    expect totals.map(at => listed.int_at("{at}.credit_days_after")) == [92, 64, 155, 245, 0]
    expect totals.map(at => listed.int_at("{at}.amount_due_cents")) == [0, 0, 0, 0, 2800]
  })
}

test "a new price applies to the whole open quarter, and new seats to its open days"
    with scenarios {
  with_server(() => {
    run_a_quarter()
    scenarios.wait(10s)
    amended =
      put_contract("acme", "2026-12-02", seats: 3, price: 73_000, currency: "EUR", query: "")
    expect amended.status() == 200

    // The last day has a seat for Bo, and a spare one that cancels another extra day.
    skip_to("2027-03-02T06:00:00Z")
    shown = operator().get(path)
    expect shown.text_at("statement.currency") == "EUR"
    expect shown.int_at("statement.seat_price_cents") == 73_000
    expect shown.int_at("statement.days_in_year") == 365
    expect shown.json_at("statement.totals")
      == `{"prepaid_days":92,"billable_days":132,"extra_days":41,"unused_days":1,"credit_days_before":0,"credit_days_after":0,"charged_days":40,"amount_due_cents":8000}`
  })
}

test "each of a person's billable days traces to their activity" with scenarios {
  with_server(() => {
    run_a_quarter()
    skip_to("2027-03-02T06:00:00Z")
    finance = issue_key("acme", "fay", "finance").client

    bo = finance.get("{path}/people/Bo@example.com")
    expect bo.int_at("days.size") == 32
    expect bo.text_at("days.29.day") == "2027-01-08" and bo.text_at("days.30.day") == "2027-02-28"
    expect bo.json_at("days.30.is_extra") == "true"
    expect bo.text_at("days.30.evidence.0.action") == "view"

    cy = finance.get("{path}/people/cy@example.com")
    expect [0, 1, 2].map(i => cy.text_at("days.0.evidence.{i}.project")) == ["c", "b", "a"]
    expect finance.get("{path}/people/nobody@example.com").status() == 404
  })
}

// Bills these people for one day, and asks for a trace under each name that the statement lists.
fn expect_everyone_traces(names: [Text]) {
  add_customer("acme")
  for name in names { _ = send_events("acme", [event(name, "2027-02-27")]) }
  backdate("2026-11-28")

  statement = "/customers/acme/statements/2026-11-28"
  shown = operator().get(statement)
  expect shown.int_at("people.size") == names.size
  expect shown.int_at("statement.totals.charged_days") == names.size
  for i in 0..names.size {
    address = shown.text_at("people.{i}.email")
    traced = operator().get("{statement}/trace?email={address.percent_encode()}")
    expect traced.text_at("person.email") == address and traced.int_at("days.size") == 1
  }
}

test "whoever is charged can be traced, however odd their address" with scenarios {
  unfit_for_a_path: List<Text> = [
    "a\u{0}b",
    "a\nb",
    "a\u{7f}b",
    "a/../b",
    "a/./b",
    "../b",
    "a/..;/b",
    "a\\..\\b",
  ]
  special_in_a_query: List<Text> = ["a+b", "a b", "a&email=b", "a#b", "a%41"]
  changed_by_normalizing: List<Text> = ["\u{a0}A", "J\u{30c}", "ẞ", "İ".repeat(154)]
  with_server(
    () => expect_everyone_traces(unfit_for_a_path + special_in_a_query + changed_by_normalizing)
  )
}

test "a statement downloads as a sheet, in which an address can't run as a formula" with scenarios {
  with_server(() => {
    run_a_quarter()
    _ = send_events("acme", [event("=1/2", "2027-03-01")])
    expect operator().get("{path}/people.csv").status() == 404

    skip_to("2027-03-02T06:00:00Z")
    rows = operator().get("{path}/people.csv").body.replace("\"", "").lines().map(row => "{row}")
    expect rows[0].ends_with(
      "email,billable_days,extra_days,free_guest_days,dormant_days,share_cents"
    )
    expect rows[1..3] == ["'=1/2@example.com,1,1,0,0,100", "ann@example.com,90,0,0,0,0"]
    expect operator().get("{path}/people/=1%2F2@example.com").int_at("days.size") == 1
  })
}

test "a leap year's day costs a 366th, and an empty address traces to nobody" with scenarios {
  with_server(() => {
    begin_on("2027-01-07")
    report([event("ann", "2024-02-01", at: "12:00:00")])
    backdate("2024-01-01")
    shown = read("statements/2024-01-01")
    expect shown.int_at("statement.days_in_year") == 366
    expect shown.int_at("statement.totals.charged_days") == 30
    expect shown.int_at("statement.totals.amount_due_cents") == 2991
    expect column(shown, "people", "share_cents") == ["2991"]

    expect read("statements/2024-01-01/trace").status() == 400
    for empty in ["", "\u{200b}".percent_encode()] {
      expect read("statements/2024-01-01/trace?email={empty}").status() == 404
      expect read("removals?email={empty}").status() == 400
    }
  })
}

test "someone is listed from their earliest activity, and a day's evidence is its first report"
    with scenarios {
  with_server(() => {
    begin_on("2027-01-07")
    for (day, at, known) in [("20", "15:00:00", 0), ("20", "09:00:00", 1), ("10", "12:00:00", 0)] {
      receipt = send_events("acme", [event("ann", "2026-01-{day}", at: at)])
      expect receipt.int_at("already_known") == known
    }

    backdate("2026-01-01")
    expect column(read("days/2026-01-09"), "people", "email").is_empty()
    expect column(read("days/2026-01-10"), "people", "email") == ["ann@example.com"]

    traced = read("statements/2026-01-01/trace?email=ann@example.com")
    expect ["billable_days", "dormant_days", "share_cents"].map(it => traced.int_at("person.{it}"))
      == [40, 41, 4000]
    expect traced.text_at("days.10.day") == "2026-01-20"
    expect column(traced, "days.10.evidence", "at").map(it => it.first_bytes(16))
      == ["2026-01-20T15:00"]
  })
}
