// Adding and withdrawing contracts, including `?backdate`. amendments.tests has changes to them.
import tasks
import time
import server/scenarios
import ./scenes {
  add_customer, backdate, begin_on, days_and_cents, event, issue_key, operator, put_contract, read,
  report, skip_to, with_server,
}

test "an operator adds, amends and withdraws a contract, which the customer can read"
    with scenarios {
  with_server(() => {
    add_customer("acme")
    finance = issue_key("acme", "fay", "finance").client
    expect put_contract("acme", "2027-04-01", seats: 5).status() == 201
    expect put_contract("acme", "2027-04-01", seats: 8).status() == 200

    listed = finance.get("/customers/acme/contracts")
    expect listed.text_at("contracts.0.last_day") == "2028-03-31"
    expect listed.int_at("contracts.0.terms.seats") == 8
    expect listed.int_at("contracts.0.terms.dormant_after_days") == 30

    expect operator().delete("/customers/acme/contracts/2027-04-01").status() == 204
    expect finance.get("/customers/acme/contracts").int_at("contracts.size") == 0
  })
}

test "a contract may follow another, but not share a day with it" with scenarios {
  with_server(() => {
    for id in ["acme", "bolt"] { add_customer(id) }
    expect put_contract("acme", "2028-04-01", seats: 5).status() == 201
    for starts in ["2027-04-02", "2029-03-31"] {
      expect put_contract("acme", starts, seats: 5).status() == 409
    }

    for starts in ["2027-04-01", "2029-04-01"] {
      expect put_contract("acme", starts, seats: 5).status() == 201
    }

    expect put_contract("bolt", "2028-05-01", seats: 5).status() == 201
  })
}

test "an overlap is the reason that's given, whatever else is wrong with the contract"
    with scenarios {
  with_server(() => {
    begin_on("2027-01-07")
    backdate("2025-06-01", seats: 5, dormant_after_days: 90)

    // The first is also too short for the days after it. The second also starts on a closed day,
    // which was counted with more seats.
    for starts in ["2025-01-01", "2026-01-01"] {
      refused = put_contract("acme", starts, seats: 0)
      expect refused.status() == 409 and refused.contains("That overlaps another contract.")
    }
  })
}

test "of two overlapping contracts that come at once, one is saved" with scenarios {
  with_server(() => {
    add_customer("acme")
    statuses = simulate(only: [], () => {
      tasks.map_index(2, i => put_contract("acme", "2027-04-0{i + 1}", seats: 5).status())
    })

    expect statuses.sorted() == [201, 409]
  })
}

test "a contract's numbers and dates have to be in range" with scenarios {
  with_server(() => {
    add_customer("acme")
    expect put_contract("acme", "2027-04-01", seats: -1).status() == 400
    expect put_contract("acme", "9999-12-31", seats: 1).status() == 404
    expect put_contract("bolt", "2027-04-01", seats: 1).status() == 404
  })
}

fn has_nothing(customer: Str) -> Bool {
  ["contracts", "days", "statements"].all(list => {
    operator().get("/customers/{customer}/{list}").int_at("{list}.size") == 0
  })
}

test "a mistyped first day bills nothing, and doesn't block the right one" with scenarios {
  with_server(() => {
    begin_on("2027-01-06")
    for (starts, days) in [("2026-10-01", 97), ("2027-01-05", 1), ("2025-01-01", 365)] {
      for query in ["", "?backdate=false"] {
        refused = put_contract("acme", starts, seats: 1, query: query)
        expect refused.status() == 409 and refused.text_at("error") == "would_backdate"
        for words in [" {days} of ", "billed for good", "?backdate=true"] {
          expect refused.text_at("message").contains(words)
        }
      }
    }

    expect put_contract("acme", "2026-10-01", seats: 1, query: "?backdate=maybe").status() == 400
    scenarios.wait(10s)
    expect has_nothing("acme")
    expect put_contract("acme", "2027-01-10", seats: 1, query: "").status() == 201
  })
}

type DaysAgo = Int where -40 <= it <= 800

// Expects what's right for a new contract that starts `days_ago`, at a customer of its own.
fn try_first_day(customer: Str, today: time.Date, days_ago: Int, query: Str) {
  add_customer(customer)
  starts = today.plus_days(-days_ago) else panic("that's near 2027")
  reply = put_contract(customer, "{starts}", seats: 1, query: query)
  if days_ago <= 0 or query == "?backdate=true" {
    expect reply.status() == 201
    return
  }

  renews = starts.plus_months(12) else panic("that's near 2027")
  past = starts.through(today).count(day => day < today and day < renews)
  expect reply.status() == 409 and reply.text_at("error") == "would_backdate"
  expect reply.text_at("message").contains(" {past} of ")
  expect has_nothing(customer)
}

test "a first day is in the past only if that's asked for, at any time of day" (
  days_ago: DaysAgo,
  is_at_night: Bool,
) with scenarios {
  set_time_limit(120s)
  with_server(() => {
    today = time.Date { year: 2029, month: 1, day: 6 }
    skip_to(if is_at_night { "{today}T23:59:00Z" } else { "{today}T00:00:00Z" })
    for i, query in ["", "?backdate=false", "?backdate=true"] {
      for j, ago in [days_ago, 0, 1] { try_first_day("c{i}{j}", today, ago, query) }
    }
  })
}

test "backdate is true or false, and an amendment needs neither" with scenarios {
  with_server(() => {
    add_customer("acme")
    for value in ["", "1", "0", "on", "yes", "TRUE", "False", "true%20", "true&backdate=false"] {
      for starts in ["2027-02-01", "2027-04-01"] {
        expect put_contract("acme", starts, seats: 1, query: "?backdate={value}").status() == 400
      }
    }

    expect has_nothing("acme")
    expect put_contract("acme", "2027-02-01", seats: 1).status() == 201
    for query in ["", "?backdate=false", "?backdate=true"] {
      expect put_contract("acme", "2027-02-01", seats: 2, query: query).status() == 200
    }
  })
}

test "the days between two contracts aren't billed, but the window grows through them"
    with scenarios {
  with_server(() => {
    begin_on("2027-01-07")
    report([event("ann", "2025-12-25", at: "12:00:00")])
    backdate("2025-01-01")
    backdate("2026-01-11", dormant_after_days: 60)
    for day in ["01", "10"] { expect read("days/2026-01-{day}").status() == 404 }
    expect ["11", "29", "30"].map(
      it => read("days/2026-01-{it}").int_at("policy.dormant_after_days")
    ) == [41, 59, 60]

    expect days_and_cents("2025-10-01") == (7, 700) and days_and_cents("2026-01-11") == (43, 4300)

    refused = operator().delete("/customers/acme/contracts/2026-01-11")
    expect refused.status() == 409 and refused.text_at("error") == "already_billed"
    expect operator().delete("/customers/acme/contracts/2026-01-12").status() == 404
  })
}
