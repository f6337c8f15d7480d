import tasks
import server/scenarios
import ./recording
import ./scenes {
  add_customer, event, operator, put_contract, read, send_events, skip_to, with_server,
}
import ./standing { Activity, Removal }
import ./terms { Terms }

test "a day closes at 06:00 the next morning, and a late report only counts from then on"
    with scenarios {
  with_server(() => {
    add_customer("acme")
    _ = put_contract("acme", "2027-03-01", seats: 1)
    skip_to("2027-03-02T05:59:00Z")
    _ = send_events("acme", [event("zoe", "2027-03-01"), event("bo", "2027-03-01")])
    expect read("days/2027-03-01").status() == 404

    skip_to("2027-03-02T06:00:00Z")
    closed = read("days/2027-03-01")
    expect closed.int_at("totals.full_members") == 2 and closed.int_at("totals.extra_seats") == 1

    // Zoe was reported first, so the prepaid seat is hers.
    expect closed.text_at("people.0.email") == "bo@example.com"
    expect closed.json_at("people.0.is_extra") == "true"
    expect closed.text_at("people.0.evidence.0.project") == "logo"

    _ = send_events("acme", [event("cy", "2027-03-01")])
    _ = put_contract("acme", "2027-03-01", seats: 3)
    skip_to("2027-03-03T06:00:00Z")
    expect read("days/2027-03-01").body == closed.body

    days = read("days")
    expect days.int_at("days.size") == 2
    expect days.int_at("days.0.full_members") == 3 and days.int_at("days.0.extra_seats") == 0
    expect operator().delete("/customers/acme/contracts/2027-03-01").status() == 409
  })
}

const march_1 = time.Date { year: 2027, month: 3, day: 1 }

fn record_view(edit state: State, name: Str) {
  activity = Activity {
    at: march_1.start_of_day(),
    workspace: "w",
    project: "p",
    role: :member,
    action: :view,
  }

  _ = recording.record(edit state, "acme", "{name}@example.com", activity)
}

test "a newcomer and an amendment between two steps don't upset the day's count" {
  var state = State {}
  terms = Terms { seats: 1, seat_price_cents: 100, currency: "USD" }
  state.contracts.insert(("acme", march_1), Contract { terms, open_day: march_1 })
  for name in ["cy", "di", "ed"] { record_view(edit state, name) }

  _ = step(edit state, "acme", march_1, Moment.epoch(), batch: 2)
  expect not state.is_closed("acme", march_1)
  record_view(edit state, "ann")
  expect state.contracts.update(("acme", march_1), contract => { contract.terms.seats = 9 })

  _ = step(edit state, "acme", march_1, Moment.epoch(), batch: 2)
  expect state.is_closed("acme", march_1)
  expect state.entries.all().values().map(it => it.is_extra) == [true, false, true, true]
  expect state.days.get(("acme", march_1))?.count.extra_seats() == 3
}

// This runs many times, each with a different fault while the quarter's last day is being closed.
test "whatever fails, no day is lost or counted twice" with scenarios {
  set_time_limit(120s)
  with_server(() => {
    add_customer("acme")
    _ = send_events("acme", [event("ann", "2027-02-27"), event("bo", "2027-02-28")])
    _ = put_contract("acme", "2026-12-02", seats: 0)
    skip_to("2027-03-02T05:59:45Z")

    late = [event("bo", "2027-03-01")]
    simulate(() => {
      _ = tasks.all(
        () => scenarios.wait(7s),
        () => {
          scenarios.wait(5s)
          send_events("acme", late)
        },
      )
    })

    scenarios.wait(2m)
    shown = read("statements/2026-12-02")
    expect shown.int_at("statement.totals.amount_due_cents") == 500
    expect [0, 1].map(i => shown.int_at("people.{i}.billable_days")) == [3, 2]
  })
}

test "under the most generous terms, where one guest can take long to class, a step takes few" {
  var state = State {}
  terms = Terms {
    seats: 1,
    seat_price_cents: 100,
    currency: "USD",
    dormant_after_days: 365,
    free_guest_projects: 100,
  }

  state.contracts.insert(("acme", march_1), Contract { terms, open_day: march_1 })
  for name in ["ann", "bo", "cy"] { record_view(edit state, name) }

  _ = step(edit state, "acme", march_1, Moment.epoch(), people_per_step)
  expect state.entries.size() == 2
}

test "so it does if people have left many workspaces, whose rows it may have to pass over" {
  var state = State {}
  terms = Terms { seats: 1, seat_price_cents: 100, currency: "USD" }
  state.contracts.insert(("acme", march_1), Contract { terms, open_day: march_1 })
  at = march_1.start_of_day()
  for name in ["ann", "bo", "cy"] {
    record_view(edit state, name)
    for workspace in 0..60 {
      removal = Removal { workspace: "{workspace}", change: :removed, at, reported_at: at }
      _ = recording.record_removal(edit state, "acme", "{name}@example.com", removal)
    }
  }

  for counted in [2, 3] {
    _ = step(edit state, "acme", march_1, Moment.epoch(), people_per_step)
    expect state.entries.size() == counted
  }

  expect state.is_closed("acme", march_1)
}
