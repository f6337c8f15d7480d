// How shares are worked out, and then how the routes show them.
import tasks
import server/scenarios { TestClient, kill, start }
import ./scenes { add_customer, backdate, event, issue_key, removal, report, skip_to, with_server }

type QuarterDays = Int where 0 <= it <= 92
type Cents = Int where 0 <= it <= 1_000_000_000_000_000

// The shares of people who are listed in this order, with these extra days.
fn shares_of(days: [Int], amount_due_cents: Int) -> List<Int> {
  people = List.filled_by(days.size, i => Sharer { email: i.zero_pad(6), extra_days: days[i] })
  totals = Settlement {
    prepaid_days: 0,
    billable_days: days.sum(),
    extra_days: days.sum(),
    unused_days: 0,
    credit_days_before: 0,
    credit_days_after: 0,
    charged_days: days.sum(),
    amount_due_cents,
  }

  split = split_among(people, totals)
  people.map(it => split.share(it))
}

test "shares are in proportion to extra days" { expect shares_of([30, 10], 4000) == [3000, 1000] }

test "the cents left over go to the first people, and not to the largest remainders" {
  expect shares_of([30, 30, 30], 2465) == [822, 822, 821]
  expect shares_of([1, 2, 4], 191) == [28, 54, 109]
  expect shares_of([2, 1, 1], 2) == [2, 0, 0]
}

test "someone with no extra days is passed over" {
  expect shares_of([0, 30, 0, 30, 30, 0], 2465) == [0, 822, 0, 822, 821, 0]
}

test "if nothing is due, every share is 0" {
  expect shares_of([0, 30], 0) == [0, 0]
  expect shares_of([0, 0], 0) == [0, 0]
  expect shares_of([], 0).is_empty()
}

test "shares agree with handing the cents out one by one" (drawn: List<QuarterDays>, due: Cents) {
  days = drawn.map(it => Int(it)) + [1]
  var expected = days.map(it => due * it / days.sum())
  for i, own in days {
    if own > 0 and expected.sum() < due { expected[i] += 1 }
  }

  expect expected.sum() == due
  expect shares_of(days, due) == expected
}

// The rest of these tests run the server.
const first_quarter = "/customers/acme/statements/2026-01-01"
const second_quarter = "/customers/acme/statements/2026-04-01"

fn edits(names: [Str], day: Str) -> List<Text> {
  names.map(name => event(name, "2026-{day}", at: "12:00:00"))
}

// Closes all of 2026 for a new customer, and returns a client with a finance key.
fn settle_2026(
  events: [Text],
  seats: Int,
  price: Int,
  removals: [Text] = [],
  customer: Str = "acme",
) -> TestClient {
  skip_to("2027-01-06T12:00:00Z")
  add_customer(customer)
  report(events, removals, customer)
  backdate("2026-01-01", seats, price, customer: customer)
  issue_key(customer, "fay", "finance").client
}

fn total(client: TestClient, statement: Str, name: Str) -> Int {
  client.get(statement).int_at("statement.totals.{name}")
}

// Reads every page, and returns each person's name and share.
fn listed(client: TestClient, statement: Str, limit: Int = 100) -> List<(Text, Int)> {
  var found = List<(Text, Int)>(), cursor = ""
  loop {
    page = client.get("{statement}?limit={limit}&cursor={cursor}")
    for i in 0..page.int_at("people.size") {
      name = page.text_at("people.{i}.email").replace("@example.com", "")
      found.push((name, page.int_at("people.{i}.share_cents")))
    }

    if not page.contains(`"next"`) { return found }
    cursor = page.text_at("next").percent_encode()
  }
}

fn sheet_rows(client: TestClient, statement: Str) -> List<Text> {
  client.get("{statement}/people.csv").body.replace("\"", "").lines().map(row => "{row}")
}

fn expect_shown_everywhere(client: TestClient, statement: Str, shares: List<(Text, Int)>) {
  for limit in [1, 2, 1000] { expect listed(client, statement, limit) == shares }

  rows = sheet_rows(client, statement)[1..]
  expect rows.size == shares.size
  for i, (name, share) in shares {
    expect rows[i].starts_with("{name}@example.com,") and rows[i].ends_with(",{share}")
    for trace_path in ["people/{name}@example.com", "trace?email={name}@Example.com"] {
      expect client.get("{statement}/{trace_path}").int_at("person.share_cents") == share
    }
  }
}

test "each quarter is shared by its own extra days" with scenarios {
  with_server(() => {
    finance =
      settle_2026(edits(["ann"], "01-10") + edits(["bob"], "03-22"), seats: 0, price: 36_500)
    expect total(finance, first_quarter, "amount_due_cents") == 4000
    expect listed(finance, first_quarter) == [("ann", 3000), ("bob", 1000)]
    expect total(finance, second_quarter, "amount_due_cents") == 2000
    expect listed(finance, second_quarter) == [("ann", 0), ("bob", 2000)]
  })
}

test "a share is the same on any page, in a trace, in the sheet and after a restart"
    with scenarios {
  with_server(() => {
    finance = settle_2026(edits(["cy", "bob", "ann"], "01-10"), seats: 0, price: 10_000)
    expect total(finance, first_quarter, "extra_days") == 90
    expect total(finance, first_quarter, "amount_due_cents") == 2465
    expect_shown_everywhere(finance, first_quarter, [("ann", 822), ("bob", 822), ("cy", 821)])

    rows = sheet_rows(finance, first_quarter)
    expect rows[0].trim_prefix("\u{feff}")
      == "email,billable_days,extra_days,free_guest_days,dormant_days,share_cents"
    expect rows[3] == "cy@example.com,30,30,0,51,821"

    kill()
    start([])
    expect_shown_everywhere(finance, first_quarter, [("ann", 822), ("bob", 822), ("cy", 821)])
  })
}

test "a leftover cent goes by the statement's order, and not by days or by who came first"
    with scenarios {
  with_server(() => {
    events = edits(["cy"], "03-28") + edits(["bob"], "03-30") + edits(["ann"], "03-31")
    finance = settle_2026(events, seats: 0, price: 10_000)
    expect total(finance, first_quarter, "extra_days") == 7
    expect total(finance, first_quarter, "amount_due_cents") == 191
    expect listed(finance, first_quarter) == [("ann", 28), ("bob", 54), ("cy", 109)]
  })
}

test "credit is spread in proportion" with scenarios {
  with_server(() => {
    events = edits(["zoe"], "01-01") + edits(["zoe"], "01-31") + edits(["ann", "bob"], "01-10")
    finance = settle_2026(events, seats: 1, price: 36_500, removals: [removal("bob", "2026-01-25")])
    expect total(finance, first_quarter, "extra_days") == 45
    expect total(finance, first_quarter, "unused_days") == 30
    expect total(finance, first_quarter, "amount_due_cents") == 1500
    expect listed(finance, first_quarter) == [("ann", 1000), ("bob", 500), ("zoe", 0)]
  })
}

test "nobody has a share when nothing is due, with extra days or without" with scenarios {
  with_server(() => {
    finance = settle_2026(edits(["ann", "bob"], "01-10"), seats: 1, price: 36_500)
    expect finance.get(first_quarter).int_at("people.1.extra_days") == 30
    expect total(finance, second_quarter, "extra_days") == 0
    for statement in [first_quarter, second_quarter] {
      expect total(finance, statement, "amount_due_cents") == 0
      expect_shown_everywhere(finance, statement, [("ann", 0), ("bob", 0)])
    }
  })
}

test "the leftover cents of a large amount run on past the first page" with scenarios {
  set_time_limit(5m)
  with_server(() => {
    names = List.filled_by(300, i => "p{i.zero_pad(3)}")
    events = names.map(name => event(name, "2026-01-10", at: "12:00:00"))
    finance = settle_2026(events, seats: 0, price: 10_000_000_000)
    expect total(finance, first_quarter, "amount_due_cents") == 246_575_342_465

    shares = List.filled_by(300, i => (names[i], if i < 65 { 821_917_809 } else { 821_917_808 }))
    for limit in [50, 1000] { expect listed(finance, first_quarter, limit) == shares }
  })
}

test "no cent goes to someone who was dormant, a free guest or in a prepaid seat" with scenarios {
  with_server(() => {
    seated = ["2026-01-01", "2026-01-31", "2026-03-02"].map(day => event("aaron", day))
    free = [event("abe", "2025-06-01"), event("ada", "2026-01-10", role: "guest")]
    finance =
      settle_2026(seated + free + edits(["ann", "bob", "cy"], "01-10"), seats: 1, price: 10_000)
    expect total(finance, first_quarter, "amount_due_cents") == 2465
    expect_shown_everywhere(finance, first_quarter, [
      ("aaron", 0),
      ("abe", 0),
      ("ada", 0),
      ("ann", 822),
      ("bob", 822),
      ("cy", 821),
    ])
  })
}

// The store puts the lines in order, and shares.stet compares their addresses, so the two must
// agree.
test "leftover cents follow the list, however odd its addresses" with scenarios {
  with_server(() => {
    names: List<Str> = [
      "é",
      "😀",
      "\u{ffee}",
      "z",
      "a\u{0}",
      "a\u{1}",
      "a",
      "a.b",
      "a@example.com\u{0}@example.com",
    ]
    cents = each(1, 4, 8)
    finance = settle_2026(edits(names, "03-31"), seats: 0, price: (365 * cents).ceil_div(9))
    expect total(finance, first_quarter, "amount_due_cents") == cents
    expect listed(finance, first_quarter).map(it => it.1) == List.filled_by(9, i => Int(i < cents))
  })
}

test "readers of several statements at the same time each get their own statement's shares"
    with scenarios {
  set_time_limit(5m)
  with_server(() => {
    events = edits(["ann", "bob", "cy"], "03-31")
    acme = settle_2026(events, seats: 0, price: 10_000)
    bolt = settle_2026(events, seats: 0, price: 20_000, customer: "bolt")
    readers: List<(TestClient, Text, List<Int>)> = [
      (acme, first_quarter, [28, 27, 27]),
      (acme, second_quarter, [795, 794, 794]),
      (bolt, "/customers/bolt/statements/2026-01-01", [55, 55, 54]),
    ]

    simulate(only: [], () => {
      _ = tasks.map_index(6, i => {
        (client, statement, expected) = readers[i % 3]
        expect listed(client, statement, limit: 2).map(it => it.1) == expected
      })
    })

    // Having been read by its owner doesn't open a statement to anyone else.
    for rest in ["", "/people.csv", "/trace?email=ann@example.com"] {
      expect bolt.get("{first_quarter}{rest}").status() == 404
    }
  })
}

test "asking before a statement is issued doesn't affect its shares" with scenarios {
  with_server(() => {
    finance = settle_2026(edits(["ann", "bob", "cy"], "12-31"), seats: 0, price: 10_000)
    backdate("2027-01-01", price: 10_000)
    statement = "/customers/acme/statements/2027-01-01"
    for rest in ["", "/people.csv", "/trace?email=ann@example.com"] {
      expect finance.get("{statement}{rest}").status() == 404
    }

    skip_to("2027-04-01T06:00:00Z")
    expect_shown_everywhere(finance, statement, [("ann", 795), ("bob", 794), ("cy", 794)])
  })
}

test "nor does a first request for it that's refused" with scenarios {
  with_server(() => {
    finance = settle_2026(edits(["ann", "bob", "cy"], "01-10"), seats: 0, price: 10_000)
    expect finance.get("{first_quarter}/trace?email=di@example.com").status() == 404
    expect_shown_everywhere(finance, first_quarter, [("ann", 822), ("bob", 822), ("cy", 821)])
  })
}
