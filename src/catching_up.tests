// When several of a contract's days are due to close at once, only their latest warning is mailed.
import json
import time
import server/scenarios { Checkpoint, checkpoint, power_loss, start, wait }
import ./scenes { add_customer, event, issue_key, operator, send_events, skip_to, with_mail }

const new_year = time.Date { year: 2026, month: 1, day: 1 }

fn plus(day: time.Date, days: Int) -> time.Date {
  day.plus_days(days) else panic("that's near 2026")
}

// It's noon on 2027-01-07. Al has an administrator's key, and Fay a finance key.
fn set_up() {
  skip_to("2027-01-07T12:00:00Z")
  add_customer("acme")
  for (name, role) in [("al", "admin"), ("fay", "finance")] { _ = issue_key("acme", name, role) }
}

fn report_edits(days: [Text]) {
  expect send_events("acme", days.map(day => event("ann", day, at: "12:00:00"))).status() == 200
}

// With no seats, each day on which Ann returns from being dormant has a warning.
fn backdate(starts: Str, dormant_after_days: Int = 3) {
  terms = json.object()
    .put("seats", 0)
    .put("seat_price_cents", 36_500)
    .put("currency", "USD")
    .put("dormant_after_days", dormant_after_days)

  path = "/customers/acme/contracts/{starts}?backdate=true"
  expect operator().put(path, terms.finish()).status() == 201
}

fn warnings_listed() -> Int {
  operator().get("/customers/acme/warnings?limit=1000").int_at("warnings.size")
}

// Returns the days that an administrator's mail has been about, in order.
fn days_mailed(since: Checkpoint, name: Str = "al") -> List<Text> {
  mails = since.outgoing_calls("MAIL {name}@acme.example")
  days: List<Text> = mails.map(mail => "{mail.body.trim_prefix("On ").cut(',').0}")
  days.sorted()
}

test "a backdated year's 52 warnings bring one mail, even if the power fails as it closes"
    with scenarios {
  with_mail(() => {
    set_up()
    report_edits(List.filled_by(52, week => "{plus(new_year, week * 7)}"))
    since = checkpoint()
    backdate("2026-01-01")
    if each(false, true) {
      wait(500ms)
      expect 0 < warnings_listed() < 52
      power_loss()
      start([])
    }

    wait(1m)
    expect warnings_listed() == 52
    expect days_mailed(since) == ["2026-12-24"]
    expect since.outgoing_calls("MAIL fay@acme.example").size == 4
  })
}

test "once a contract has caught up, each warning is mailed as its day closes" with scenarios {
  with_mail(() => {
    set_up()
    report_edits(["2026-11-01", "2026-11-15", "2027-01-02"])
    since = checkpoint()
    backdate("2026-11-01")
    wait(1m)
    expect warnings_listed() == 3 and days_mailed(since) == ["2027-01-02"]

    for date in 7..=12 {
      day = time.Date { year: 2027, month: 1, day: date }
      skip_to("{day}T12:00:00Z")
      if date is 7 | 11 { report_edits(["{day}"]) }

      morning = checkpoint()
      skip_to("{plus(day, 1)}T06:00:00Z")
      expected: List<Text> = if date is 7 | 11 { ["{day}"] } else { [] }
      expect days_mailed(morning) == expected
    }

    expect days_mailed(since) == ["2027-01-02", "2027-01-07", "2027-01-11"]
  })
}
