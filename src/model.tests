// Runs a contract's whole year, and compares its statements with a slow model that's written from
// README.md's words. The model calls none of the code that it checks.
import time
import ./closing
import ./recording
import ./shares { Sharer }
import ./standing { Action, Activity, Change, Label, Removal, Role }
import ./state { Contract, State }
import ./terms { Terms }

type Few = Int where 0 <= it <= 3
type Week = Int where -2 <= it <= 30
type Window = Int where 1 <= it <= 120

// Something that a person did in a week of the contract, and that was reported `days_late`.
data Done {
  person: Few,
  week: Week,
  days_late: Few,
  workspace: Bool,
  project: Bool,
  role: Role,
  action: Action,
}

// A removal, up to three days after a week's activity, which was reported `days_late`.
data Departure {
  person: Few,
  week: Week,
  days_after: Few,
  days_late: Few,
  workspace: Bool?,
  change: Change,
}

fn Departure.day(self) -> Int { @week * 7 + @days_after }

const starts = time.Date { year: 2027, month: 1, day: 1 }
const quarter_days = [90, 91, 92, 92]
const price = 10_000

fn date_of(day: Int) -> time.Date { starts.plus_days(day) else panic("that's near 2027") }

fn report(edit state: State, customer: Str, done: Done) {
  activity = Activity {
    at: date_of(done.week * 7).start_of_day() + 12h,
    workspace: "{done.workspace}",
    project: "{done.project}",
    role: done.role,
    action: done.action,
  }

  // Each workspace spells the address its own way.
  name = if done.workspace { "PERSON" } else { "person" }
  _ = recording.record(edit state, customer, "{name}{done.person}@example.com", activity)
}

fn report_removal(edit state: State, customer: Str, departure: Departure) {
  at = date_of(departure.day()).start_of_day() + 6h
  workspace: Label? = if departure.workspace is some(which) { "{which}" } else { none }
  removal = Removal { workspace, change: departure.change, at, reported_at: at }
  _ = recording.record_removal(
    edit state,
    customer,
    "Person{departure.person}@example.com",
    removal,
  )
}

fn run_year(everything: [Done], removals: [Departure], terms: Terms, batch: Int) -> State {
  var state = State {}
  state.contracts.insert(("acme", starts), Contract { terms, open_day: starts })
  for day in -14..365 {
    for done in everything {
      if done.week * 7 + done.days_late == day { report(edit state, "acme", done) }

      // What the same people do at another customer makes no difference.
      if day == 0 { report(edit state, "acme2", Done { ..done, role: :member }) }
    }

    for departure in removals {
      if departure.day() + departure.days_late == day {
        report_removal(edit state, "acme", departure)
      }

      if day == 0 {
        report_removal(edit state, "acme2", Departure { ..departure, workspace: none })
      }
    }

    while day >= 0 and not state.is_closed("acme", date_of(day)) {
      _ = closing.step(edit state, "acme", starts, Moment.epoch(), batch)
    }
  }

  state
}

// Returns what the activity counts as on that day, if anything.
fn after_removals(done: Done, removals: [Departure], day: Int) -> Done? {
  if done.week * 7 == day { return done }
  taken = removals.filter(it => {
    it.person == done.person
      and it.day() + it.days_late <= day
      and (it.workspace else done.workspace) == done.workspace
      and done.week * 7 <= it.day() <= day
  })

  if taken.any(it => it.change is :removed) { return none }
  if taken.any(it => it.change is :made_guest) and done.role is :member {
    return Done { ..done, role: :guest, action: :view }
  }

  done
}

// Returns whether the person is billable, for each day of the year.
fn billable_days(
  everything: [Done],
  removals: [Departure],
  terms: Terms,
  person: Int,
) -> List<Bool> {
  var billable = List<Bool>(), dormant_days = List<Int>()
  for day in 0..365 {
    known = everything.filter(it => it.person == person and it.week * 7 + it.days_late <= day)
    recent = known.filter_map(it => after_removals(it, removals, day)).filter(it => {
      day < it.week * 7 + terms.dormant_after_days
        and not (dormant_days.last() is some(listed) and it.week * 7 <= listed)
    })

    edited = Set.of(recent.filter(it => it.action is :edit).map(it => (it.workspace, it.project)))
    billable.push(recent.any(it => it.role is :member) or edited.size > terms.free_guest_projects)
    if recent.is_empty() and not known.is_empty() { dormant_days.push(day) }
  }

  billable
}

// The people who were first reported before this one, and so get a prepaid seat first.
fn reported_before(everything: [Done], person: Int) -> Set<Int> {
  in_order = everything.sorted_by(it => it.week * 7 + it.days_late).map(it => it.person)
  Set.of(in_order[..in_order.find(person) else panic("they've been reported")])
}

// Each part is rounded down, and the cents left go one each to the first who have an extra day.
fn shares_of(due: Int, extra_days: [Int]) -> List<Int> {
  var cents = extra_days.map(days => if due == 0 { 0 } else { due * days / extra_days.sum() })
  for person, days in extra_days {
    if days > 0 and cents.sum() < due { cents[person] += 1 }
  }

  cents
}

test "a year's statements agree with the model" (
  everything: List<Done>,
  all_removals: List<Departure>,
  seats: Few,
  window: Window,
  free_guest_projects: Few,
  batch: Few,
) {
  set_time_limit(120s)
  removals = all_removals[..each(0, all_removals.size)]
  terms = Terms {
    seats,
    seat_price_cents: price,
    currency: "USD",
    dormant_after_days: window,
    free_guest_projects,
  }

  state = run_year(everything, removals, terms, batch + 1)
  expect state.statements.size() == 4

  is_billable = List.filled_by(4, person => billable_days(everything, removals, terms, person))
  var first = 0, credit = 0
  for length in quarter_days {
    var billable = 0, extra_days_of = List<Int>()
    for person in 0..=3 {
      var days = 0, extra_days = 0
      for day in first..first + length {
        if not is_billable[person][day] { continue }
        days += 1
        ahead = reported_before(everything, person)
        if ahead.count(other => is_billable[other][day]) >= seats { extra_days += 1 }
      }

      line = state.lines.get(("acme", date_of(first), "person{person}@example.com"))
      expect (line?.billable_days else 0) == days
      expect (line?.extra_days else 0) == extra_days
      billable += days
      extra_days_of.push(extra_days)
    }

    totals = state.statements.get(("acme", date_of(first)))?.totals else panic("it's been issued")
    owed = billable - seats * length - credit
    expect totals.billable_days == billable
    expect totals.amount_due_cents == max(owed, 0) * price / 365

    lines = state.lines.all().under(("acme", date_of(first))).to_list()
    people = lines.map(((key, line)) => Sharer { email: key.2, extra_days: line.extra_days })
    expect people.sum(it => it.extra_days) == totals.extra_days

    split = shares.split_among(people, totals)
    for person, expected in shares_of(totals.amount_due_cents, extra_days_of) {
      listed = people.first_where(it => it.email == "person{person}@example.com")
      expect (listed.map(it => split.share(it)) else 0) == expected
    }

    first += length
    credit = max(-owed, 0)
  }
}

test "over a year, removals bill nobody on more days, and free no day of a member's work" (
  everything: List<Done>,
  removals: List<Departure>,
  window: Window,
  free_guest_projects: Few,
) {
  set_time_limit(120s)
  terms = Terms {
    seats: 1,
    seat_price_cents: price,
    currency: "USD",
    dormant_after_days: window,
    free_guest_projects,
  }

  without = run_year(everything, [], terms, batch: 4)
  for (key, entry) in run_year(everything, removals, terms, batch: 4).entries.all().to_list() {
    usual = without.entries.get(key) else panic("a removal lists nobody")
    is_billed = entry.standing.class is :full_member
    expect not is_billed or usual.standing.class is :full_member
    expect not entry.is_extra or usual.is_extra
    expect is_billed or not everything.any(it => {
      it.role is :member
        and it.days_late == 0
        and date_of(it.week * 7) == key.1
        and key.2 == "person{it.person}@example.com"
    })
  }
}
