// When several of a contract's days are due to close at once, only their latest warning is mailed.
import time
import server/scenarios { Checkpoint, checkpoint, kill, move_clock, power_loss, start, wait }
import ./scenes {
  backdate, begin_on, column, event, issue_key, operator, read, report, skip_to, with_mail,
}

const new_year = time.Date { year: 2026, month: 1, day: 1 }

fn plus(day: time.Date, days: Int) -> time.Date {
  day.plus_days(days) else panic("that's near 2026")
}

// It's noon on 2027-01-07. Al has an administrator's key, and Fay a finance key.
fn set_up() {
  begin_on("2027-01-07")
  for (name, role) in [("al", "admin"), ("fay", "finance")] { _ = issue_key("acme", name, role) }
}

fn report_edits(days: [Text]) { report(days.map(day => event("ann", day, at: "12:00:00"))) }

// With no seats and this window, each day on which Ann returns from being dormant has a warning.
const short_window = 3

fn warnings_listed() -> Int { read("warnings?limit=1000").int_at("warnings.size") }

// The job may take a second to notice a contract, and then closes its year in less than that.
fn wait_for_a_warning() {
  for _ in 0..300 {
    if warnings_listed() > 0 { return }
    wait(10ms)
  }

  panic("no warning was issued")
}

// Returns the days that an administrator's mail has been about, in order.
fn days_mailed(since: Checkpoint, name: Str = "al") -> List<Text> {
  mails = since.outgoing_calls("MAIL {name}@acme.example")
  days: List<Text> = mails.map(mail => "{mail.body.trim_prefix("On ").cut(',').0}")
  days.sorted()
}

test "a backdated year's 52 warnings bring one mail, even if the power fails as it closes"
    with scenarios {
  with_mail(() => {
    set_up()
    report_edits(List.filled_by(52, week => "{plus(new_year, week * 7)}"))
    since = checkpoint()
    backdate("2026-01-01", dormant_after_days: short_window, then_wait: 0s)
    if each(false, true) {
      wait_for_a_warning()
      expect warnings_listed() < 52
      power_loss()
      start([])
    }

    wait(1m)
    expect warnings_listed() == 52
    expect days_mailed(since) == ["2026-12-24"]
    expect since.outgoing_calls("MAIL fay@acme.example").size == 4
  })
}

test "once a contract has caught up, each warning is mailed as its day closes" with scenarios {
  with_mail(() => {
    set_up()
    report_edits(["2026-11-01", "2026-11-15", "2027-01-02"])
    since = checkpoint()
    backdate("2026-11-01", dormant_after_days: short_window)
    expect warnings_listed() == 3 and days_mailed(since) == ["2027-01-02"]

    for date in 7..=12 {
      day = time.Date { year: 2027, month: 1, day: date }
      skip_to("{day}T12:00:00Z")
      if date is 7 | 11 { report_edits(["{day}"]) }

      morning = checkpoint()
      skip_to("{plus(day, 1)}T06:00:00Z")
      expected: List<Text> = if date is 7 | 11 { ["{day}"] } else { [] }
      expect days_mailed(morning) == expected
    }

    expect days_mailed(since) == ["2027-01-02", "2027-01-07", "2027-01-11"]
  })
}

test "a held warning waits for the last day, and goes to those who had a key as it was issued"
    with scenarios {
  with_mail(() => {
    set_up()
    leaver = issue_key("acme", "lee", "admin")
    report_edits(["2026-01-01"])
    since = checkpoint()
    backdate("2026-01-01", dormant_after_days: short_window, then_wait: 0s)
    wait_for_a_warning()
    _ = issue_key("acme", "nia", "admin")
    expect operator().delete(leaver.key_path).status() == 204

    wait(100ms)
    expect read("days/2026-12-31").status() == 404
    expect days_mailed(since).is_empty()

    kill()
    start([])
    wait(1m)
    expect days_mailed(since) == ["2026-01-01"]
    expect days_mailed(since, "lee").is_empty() and days_mailed(since, "nia").is_empty()
  })
}

// With one seat and a window of a day, one person makes a day near, and two make it over.
type People = Int where 0 <= it <= 2
type History = [People; 10]

fn report_people(day: time.Date, people: Int) {
  report(List.filled_by(people, i => event("person{i}", "{day}", at: "01:00:00")))
}

// Reports come at 03:00, for the two days that are open. Then the server is down for some days, or
// for none, so that one day closes by itself.
type Days = Int where 0 <= it <= 3
data Turn { yesterday: People, today: People, days_down: Days }
type Turns = [Turn; 4]

// Which day of January the second contract starts on.
type Renews = Int where 1 <= it <= 12

// Expects mail about each contract's latest warning from `first` to `last`, and about no other.
fn expect_latest_mailed(since: Checkpoint, first: time.Date, last: time.Date, renews: time.Date) {
  latest_first = column(read("warnings"), "warnings", "day")
    .map(day => { time.Date.parse(day) else panic("that's a date") })

  issued = latest_first.filter(day => first <= day <= last)
  expected: List<Text> = [true, false].filter_map(is_first_year => {
    day = try issued.first_where(it => (it < renews) == is_first_year)
    "{day}"
  })

  expect days_mailed(since) == expected
}

test "of each contract's days that close together, just the latest warning is mailed" (
  history: History,
  turns: Turns,
  renews_on: Renews,
) with scenarios {
  set_time_limit(120s)
  with_mail(() => {
    set_up()
    var today = time.Date { year: 2027, month: 1, day: 7 }
    for ago, people in history { report_people(plus(today, -1 - ago), people) }

    (starts, renews) =
      (time.Date { ..new_year, day: renews_on }, time.Date { ..today, day: renews_on })
    backdated = checkpoint()
    for day in [starts, renews] {
      backdate("{day}", seats: 1, dormant_after_days: 1, then_wait: 0s)
    }

    wait(20s)
    expect_latest_mailed(backdated, starts, plus(today, -1), renews)

    for turn in turns {
      yesterday = today
      skip_to("{plus(yesterday, 1)}T03:00:00Z")
      report_people(yesterday, turn.yesterday)
      report_people(plus(yesterday, 1), turn.today)

      since = checkpoint()
      if turn.days_down > 0 {
        kill()
        move_clock(24h * turn.days_down + 4h)
        start([])
      }

      today = plus(yesterday, 1 + turn.days_down)
      skip_to("{today}T12:00:00Z")
      expect_latest_mailed(since, yesterday, plus(today, -1), renews)
    }
  })
}
