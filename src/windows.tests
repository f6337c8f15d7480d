// No day's window starts before an earlier day's, so nobody who's dormant is billed before they
// return.
import tasks
import server/saved_state
import server/scenarios
import ./closing
import ./recording
import ./scenes {
  add_customer, backdate, classes, event, put_contract, read, send_events, skip_to, with_server,
}
import ./standing { Activity }
import ./state { Contract, operator_role }

fn date(text: Str) -> time.Date { time.Date.parse(text) else panic("that's a date") }

fn record_view(edit state: State, address: Str, day: Str) {
  at = date(day).start_of_day()
  activity = Activity { at, workspace: "w", project: "p", role: :member, action: :view }
  _ = recording.record(edit state, "acme", address, activity)
}

test "a renewal with a longer window doesn't bring back someone who's dormant" with scenarios {
  with_server(() => {
    add_customer("acme")
    _ = send_events("acme", [event("ann", "2027-01-20"), event("bo", "2027-02-01")])
    _ = put_contract("acme", "2026-03-01", seats: 0)
    scenarios.wait(20s)
    expect read("days/2027-02-28").int_at("totals.dormant") == 1

    renewal = put_contract("acme", "2027-03-01", seats: 0, dormant_after_days: 90, query: "")
    expect renewal.status() == 201
    expect read("today").int_at("dormant") == 1

    // Bo wasn't dormant yet, so he gets the 90 days.
    skip_to("2027-03-11T06:00:00Z")
    expect classes("days/2027-03-10") == ["dormant", "full_member"]
  })
}

test "nor does it when the year before is still being closed" {
  var state = State {}
  terms = Terms { seats: 0, seat_price_cents: 100, currency: "USD" }
  (earlier, later) = (date("2026-06-01"), date("2027-06-01"))
  state.contracts.insert(("acme", earlier), Contract { terms, open_day: earlier })
  longer = Terms { ..terms, dormant_after_days: 120 }
  state.contracts.insert(("acme", later), Contract { terms: longer, open_day: later })
  record_view(edit state, "ann@example.com", "2027-03-01")

  for _ in 0..each(0, 1, 364, 365) {
    _ = closing.step(edit state, "acme", earlier, Moment.epoch(), batch: 1)
  }

  _ = closing.step(edit state, "acme", later, Moment.epoch(), batch: 1)
  expect state.days.get(("acme", later))?.policy.dormant_after_days == 31
  expect state.entries.get(("acme", later, "ann@example.com"))?.standing.class == some(:dormant)
}

test "nor when two backdated contracts are added one straight after the other" with scenarios {
  with_server(() => {
    add_customer("acme")
    _ = send_events("acme", [event("ann", "2026-12-01")])
    backdate("2026-02-01", dormant_after_days: 30, then_wait: 0s)
    backdate("2027-02-01", dormant_after_days: 90)
    for day in ["2027-01-31", "2027-02-01"] { expect classes("days/{day}") == ["dormant"] }
  })
}

test "when both come at once, the earlier is refused or the dormant person stays so"
    with scenarios {
  set_time_limit(120s)
  with_server(() => {
    add_customer("acme")
    _ = send_events("acme", [event("ann", "2026-12-01")])
    (earlier, later) = simulate(only: [], () => {
      tasks.all(
        () => put_contract("acme", "2026-02-01", seats: 0, dormant_after_days: 30),
        () => put_contract("acme", "2027-02-01", seats: 0, dormant_after_days: 90),
      )
    })

    scenarios.wait(1m)
    expect later.status() == 201
    class = classes("days/2027-02-01")[0]
    expect (earlier.status(), class[..]) is (201, "dormant") | (409, "full_member")
  })
}

test "an earlier contract can't make someone dormant before a day that they were billed for"
    with scenarios {
  with_server(() => {
    add_customer("acme")
    _ = send_events("acme", [event("ann", "2026-12-01")])
    backdate("2027-02-01", dormant_after_days: 90)
    expect classes("days/2027-02-01") == ["full_member"]

    for too_short in [30, 88] {
      refused = put_contract("acme", "2026-02-01", seats: 0, dormant_after_days: too_short)
      expect refused.status() == 409 and refused.contains("dormant_after_days")
    }

    backdate("2026-02-01", dormant_after_days: 89)
    expect classes("days/2027-01-31") == ["full_member"]

    // Once its last day is closed, its terms can't class anyone.
    expect put_contract("acme", "2026-02-01", seats: 0, dormant_after_days: 30).status() == 200
  })
}

// The rest of these tests add, amend and close three years' contracts in any order, and the daily
// job must never be held up by `State.rules`.

// The second year follows the first at once, and there's a gap before the third.
table Year | starts: Str {
  first    | "2023-01-01"
  second   | "2024-01-01"
  third    | "2025-01-20"
}

table Window | days: Int {
  a_day      | 1
  a_month    | 30
  a_quarter  | 90
  a_year     | 365
}

table Run       | steps: Int {
  not_yet       | 0
  half_a_day    | 1
  a_week        | 14
  all_but_a_day | 728
  to_the_end    | 732
}

type Seats = Int where 0 <= it <= 2

// An operator adds or amends a year's contract, and the job then takes some steps on it.
data Move { year: Year, window: Window, seats: Seats = 0, run: Run }
type Moves = List<Move> where 2 <= it.size <= 6

// All that the two people ever do.
const active_days: List<(Text, Text)> = [
  ("ann@example.com", "2022-12-31"),
  ("ann@example.com", "2023-11-01"),
  ("ann@example.com", "2024-12-15"),
  ("bo@example.com", "2022-06-01"),
  ("bo@example.com", "2023-12-30"),
  ("bo@example.com", "2024-10-20"),
]

// Makes the change as the store would, or returns the rule that it breaks.
fn change(edit state: State, role: Int, make_edit: fn(edit State)) -> Text? {
  var after = copy state, tx = saved_state.fake_tx("someone", Moment.epoch(), role: role)
  make_edit(edit after)
  saved_state.run_rules(state, after, edit tx)
  if tx.broken_rule is some(rule) { return "{rule.text()}" }
  state = after
  none
}

fn put_terms(edit state: State, year: Year, window: Window, seats: Int) {
  starts = date(year.starts)
  terms = Terms { seats, seat_price_cents: 100, currency: "USD", dormant_after_days: window.days }
  known = state.contracts.get(("acme", starts)) else Contract { terms, open_day: starts }
  state.contracts.put(("acme", starts), Contract { ..known, terms })
}

fn agree(edit state: State, year: Year, window: Window, seats: Int) {
  starts = date(year.starts)
  days = state.days.all().from(("acme", starts)).through(("acme", contract_year(starts).last_day))
  prepaid = days.map(row => row.value().count.seats).max() else 0
  var refusal = change(edit state, operator_role, it => put_terms(edit it, year, window, seats))

  // The operator is refused if that's too few seats, and sends the rest of the terms again.
  if seats < prepaid {
    expect refusal is not none
    refusal = change(edit state, operator_role, it => put_terms(edit it, year, window, prepaid))
  }

  // Only a later day with a longer window is a reason to refuse.
  later = state.days.all().after(("acme", contract_year(starts).last_day)).limit(1).values()
  expect refusal is none or later.any(it => it.policy.dormant_after_days > window.days)
}

fn close(edit state: State, year: Year, run: Run) {
  starts = date(year.starts)
  ends = contract_year(starts).last_day
  for done in 0..run.steps {
    day = state.contracts.get(("acme", starts))?.open_day else return
    if day > ends { return }

    // The rules are slow in a test, so they're run where a move or another year can matter.
    if done >= 4 and day < ends {
      _ = closing.step(edit state, "acme", starts, Moment.epoch(), batch: 1)
      continue
    }

    refusal = change(edit state, 0, it => {
      _ = closing.step(edit it, "acme", starts, Moment.epoch(), batch: 1)
    })

    expect refusal is none
  }
}

fn with_activity() -> State {
  var state = State {}
  for (address, day) in active_days { record_view(edit state, address, day) }

  state
}

fn play(moves: [Move]) {
  var state = with_activity()
  for move in moves {
    agree(edit state, move.year, move.window, move.seats)
    close(edit state, move.year, move.run)
  }

  for year in Year.all { close(edit state, year, :to_the_end) }

  expect state.days.all().map(row => row.value().policy.window(row.key().1).from).is_sorted()

  var dormant_on = Map<Text, time.Date>()
  for ((_, day, person), entry) in state.entries.all().to_list() {
    if entry.standing.class is :dormant {
      dormant_on[person] = day
    } else if dormant_on.get(person) is some(since) {
      expect active_days.any(((who, when)) => who == person and since < date(when) <= day)
    }
  }
}

test "in any order, a dormant person isn't billed until they return" (moves: Moves) {
  set_time_limit(120s)
  play(moves)
}

test "a window that's shortened after the next year has begun doesn't bring anyone back" {
  play([
    Move { year: :first, window: :a_quarter, run: each(Run.half_a_day, :all_but_a_day) },
    Move { year: :second, window: :a_year, run: :half_a_day },
    Move { year: :first, window: :a_month, run: :not_yet },
  ])
}

test "nor does a year that's added between two others" {
  play([
    Move { year: :first, window: :a_month, run: :not_yet },
    Move { year: :third, window: :a_year, run: :half_a_day },
    Move { year: :second, window: each(Window.a_month, :a_year), run: :not_yet },
  ])
}

// An earlier release didn't check windows against each other, so its days may have any that was
// agreed. These moves are saved in that way, and then the job has to finish each year.
fn finish_after_upgrade(moves: [Move]) {
  var state = with_activity()
  for move in moves {
    put_terms(edit state, move.year, move.window, move.seats)
    starts = date(move.year.starts)
    for _ in 0..move.run.steps {
      Contract { terms, open_day, .. } =
        state.contracts.get(("acme", starts)) else panic("it's put")
      if not contract_year(starts).has(open_day) { break }
      if not state.days.has(("acme", open_day)) {
        record = DayRecord {
          policy: terms.policy(),
          warn_at_percent: terms.warn_at_percent,
          count: Headcount(terms.seats),
        }

        state.days.put(("acme", open_day), record)
      }

      _ = closing.step(edit state, "acme", starts, Moment.epoch(), batch: 1)
    }
  }

  for move in moves { close(edit state, move.year, :to_the_end) }
  expect state.statements.size() == 4 * state.contracts.size()
}

test "a year that was still closing at an upgrade gets its last statement" {
  finish_after_upgrade([
    Move { year: :second, window: :a_quarter, run: :a_week },
    Move { year: :first, window: :a_month, run: :all_but_a_day },
  ])
}

test "whatever windows were saved before an upgrade, every year is settled" (moves: Moves) {
  set_time_limit(120s)
  finish_after_upgrade(moves)
}
