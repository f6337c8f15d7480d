// Once a day has listed someone as dormant, what they did until then counts on no later day.
import time
import server/scenarios { kill, start }
import ./closing
import ./history
import ./membership
import ./recording
import ./standing { Action, Activity, Change, Class, Label, Policy, Removal, Role, Standing }
import ./state { Contract, Entry, State }
import ./terms { Terms }
import ./scenes {
  backdate, begin_on, classes, days_and_cents, event, read, report, send_events, with_server,
}

const noon = "12:00:00"

const early_january: List<Text> = [
  "days/2027-01-01", "days/2027-01-02", "days/2027-01-03", "days/2027-01-04", "days/2027-01-05",
]

test "a late report doesn't bill someone who's dormant, but coming back does" with scenarios {
  with_server(() => {
    begin_on("2027-01-06")
    report([event("zoe", "2026-10-01", at: noon)])
    backdate("2026-01-01")
    expect classes("days/2026-12-31") == ["dormant"]
    if each(false, true) {
      kill()
      start([])
    }

    late = ["zoe", "yan"].map(name => event(name, "2026-12-20", at: noon))
    expect send_events("acme", late).int_at("recorded") == 2
    backdate("2027-01-01")
    for path in early_january + ["people"] { expect classes(path) == ["full_member", "dormant"] }
    expect read("today").int_at("full_members") == 1 and read("today").int_at("dormant") == 1

    _ = send_events("acme", [event("zoe", "2027-01-06", action: "view", at: "09:00:00")])
    today = read("people")
    expect today.text_at("people.1.class") == "full_member"
    expect today.int_at("people.1.evidence.size") == 1
    expect today.text_at("people.1.evidence.0.action") == "view"
    expect today.text_at("people.1.evidence.0.at").starts_with("2027-01-06T09:00:00")
    expect days_and_cents("2026-10-01") == (30, 3000)
  })
}

fn guest_edit(name: Str, project: Str, day: Str, at: Str = noon) -> Text {
  event(name, day, role: "guest", project: "design/{project}", at: at)
}

test "nor does it add to the projects of a guest who was dormant" with scenarios {
  with_server(() => {
    begin_on("2027-01-06")
    report([guest_edit("gus", "A", "2026-10-01"), guest_edit("gil", "A", "2026-12-15")])
    backdate("2026-01-01")
    expect classes("days/2026-12-31") == ["free_guest", "dormant"]

    _ = send_events("acme", [
      guest_edit("gus", "A", "2026-12-20"),
      guest_edit("gus", "B", "2026-12-31", at: "23:59:59"),
      guest_edit("gus", "C", "2027-01-01", at: "00:00:00"),
      guest_edit("gil", "B", "2026-12-20"),
      guest_edit("gil", "C", "2026-12-20"),
    ])

    backdate("2027-01-01")
    for path in early_january { expect classes(path) == ["full_member", "free_guest"] }
  })
}

test "it still counts on earlier days that weren't closed" with scenarios {
  with_server(() => {
    begin_on("2027-01-06")
    report([event("zoe", "2026-10-01", at: noon)])
    backdate("2027-01-01")
    for path in early_january { expect classes(path) == ["dormant"] }

    _ = send_events("acme", [event("zoe", "2026-12-20", at: noon)])
    expect classes("people") == ["dormant"]

    backdate("2026-01-01")
    for day in ["10-31", "12-19"] { expect classes("days/2026-{day}") == ["dormant"] }
    for day in ["12-20", "12-31"] { expect classes("days/2026-{day}") == ["full_member"] }
    expect days_and_cents("2026-10-01") == (42, 4200)
    expect classes("people") == ["dormant"]
  })
}

// The rest of these tests count days from 1 January 2027, where one contract follows another.
const new_year = time.Date { year: 2027, month: 1, day: 1 }
const last_year = time.Date { ..new_year, year: 2026 }
const people: List<Text> = ["al@example.com", "bo@example.com"]

fn date_of(day: Int) -> time.Date { new_year.plus_days(day) else panic("that's near 2027") }

type Few = Int where 0 <= it <= 2
type Person = Int where 0 <= it <= 1
type Day = Int where -8 <= it <= 8
type Window = Int where 2 <= it <= 8

data Done {
  person: Person,
  day: Day,
  is_at_night: Bool,
  workspace: Bool,
  project: Few,
  role: Role,
  action: Action,
}

fn moment_of(day: Int, is_at_night: Bool) -> Moment {
  date_of(day).start_of_day() + if is_at_night { 24h - 1ms } else { 0s }
}

fn Done.activity(self) -> Activity {
  at = moment_of(@day, @is_at_night)
  Activity { at, workspace: "{@workspace}", project: "{@project}", role: @role, action: @action }
}

data Departure { person: Person, day: Day, is_at_night: Bool, workspace: Bool?, change: Change }

fn Departure.removal(self) -> Removal {
  at = moment_of(@day, @is_at_night)
  workspace: Label? = if @workspace is some(which) { "{which}" } else { none }
  Removal { workspace, change: @change, at, reported_at: at }
}

// The product reports something, and the job then counts some people under each contract.
data Turn { done: Done, departure: Departure?, steps_last_year: Few, steps_this_year: Few }
type Turns = List<Turn> where 4 <= it.size <= 16

// Both people did something long ago, and the last four days of 2026 are still to be closed.
fn near_new_year(terms: Terms) -> State {
  var state = State {}
  for starts in [last_year, new_year] {
    state.contracts.insert(("acme", starts), Contract { terms, open_day: starts })
  }

  for _ in 0..361 {
    _ = closing.step(edit state, "acme", last_year, Moment.epoch(), batch: 1)
  }

  done = Done {
    person: 0,
    day: 0,
    is_at_night: false,
    workspace: false,
    project: 0,
    role: :member,
    action: :view,
  }

  for person in people {
    long_ago = Activity { ..done.activity(), at: last_year.start_of_day() }
    _ = recording.record(edit state, "acme", person, long_ago)
  }

  state
}

fn dormant_days(state: State, person: Str) -> List<time.Date> {
  state.entries.all().to_list().filter_map((((_, day, whose), entry)) => {
    if whose == person and entry.standing.class is :dormant { day } else { none }
  })
}

// Expects the standing that README.md's words give, from what's been reported and listed so far.
fn expect_standing(
  state: State,
  reported: [Done],
  removals: [Departure],
  terms: Terms,
  person: Int,
  day: time.Date,
) {
  listed = dormant_days(state, people[person])
  recent = reported.filter(it => {
    it.person == person
      and 0 <= time.days_between(date_of(it.day), day) < terms.dormant_after_days
      and not listed.any(dormant => date_of(it.day) <= dormant < day)
  })

  counting = recent.filter_map(it => after_removals(it, removals, day))
  workspaces = Set.of(counting.filter(it => it.role is :member).map(it => "{it.workspace}"))
  expect membership.member_of(state, ("acme", people[person]), terms.policy(), day)
    == workspaces.keys().sorted()

  edited = Set.of(counting.filter(it => it.action is :edit).map(it => (it.workspace, it.project)))
  is_billable = counting.any(it => it.role is :member) or edited.size > terms.free_guest_projects
  class: Class = if is_billable {
    :full_member
  } else if counting.is_empty() {
    :dormant
  } else {
    :free_guest
  }

  found = state.entries.get(("acme", day, people[person]))?.standing
    else so_far(state, people[person], terms, day)
  expect found.class == class
  expect found.evidence.all(shown => counting.any(it => it.activity() == shown))
}

// Returns what the activity counts as on that day, if anything.
fn after_removals(done: Done, removals: [Departure], day: time.Date) -> Done? {
  if date_of(done.day) == day { return done }
  taken = removals.filter(it => {
    it.person == done.person
      and (it.workspace else done.workspace) == done.workspace
      and date_of(done.day) <= date_of(it.day) <= day
  })

  if taken.any(it => it.change is :removed) { return none }
  if taken.is_empty() or done.role is :guest { return done }
  Done { ..done, role: :guest, action: :view }
}

// How the person would be shown if `day` were today.
fn so_far(state: State, person: Str, terms: Terms, day: time.Date) -> Standing {
  known = state.people.get(("acme", person)) else panic("they've been reported")
  history.standing_of(state, ("acme", person), known, terms.policy(), day) else panic("long ago")
}

test "however reports and two years' days are mixed, only what follows dormancy counts" (
  turns: Turns,
  window: Window,
  free_guest_projects: Few,
) {
  set_time_limit(120s)
  terms = Terms {
    seats: 0,
    seat_price_cents: 100,
    currency: "USD",
    dormant_after_days: window,
    free_guest_projects,
  }

  var state = near_new_year(terms), reported = List<Done>(), removals = List<Departure>()
  has_removals = each(false, true)
  for turn in turns {
    _ = recording.record(edit state, "acme", people[turn.done.person], turn.done.activity())
    reported.push(turn.done)
    if has_removals and turn.departure is some(departure) {
      _ = recording.record_removal(
        edit state,
        "acme",
        people[departure.person],
        departure.removal(),
      )
      removals.push(departure)
    }

    for (starts, steps) in [(last_year, turn.steps_last_year), (new_year, turn.steps_this_year)] {
      for _ in 0..steps {
        contract = state.contracts.get(("acme", starts)) else panic("it's been added")
        if contract.open_day.year > starts.year { break }
        _ = closing.step(edit state, "acme", starts, Moment.epoch(), batch: 1)
        expect_standing(state, reported, removals, terms, contract.next_person, contract.open_day)
      }
    }

    today =
      state.contracts.get(("acme", new_year))?.open_day.plus_days(1) else panic("it's been added")
    expect_standing(state, reported, removals, terms, turn.done.person, today)
  }

  // That holds in the end too, even of a dormant day that was closed after the one that bills them.
  // Only a removal that came too late for the billed day can be an exception, as NOTES.md says.
  for ((_, day, person), entry) in state.entries.all().to_list() {
    for dormant in dormant_days(state, person).filter(it => it < day) {
      expect entry.standing.evidence.all(shown => {
        dormant < time.date(shown.at) or reported.any(it => {
          people[it.person] == person
            and it.activity() == shown
            and after_removals(it, removals, dormant) is none
        })
      })
    }
  }
}

test "someone whom an earlier release billed on a late report is dormant again" {
  terms = Terms { seats: 0, seat_price_cents: 100, currency: "USD" }
  late = Done {
    person: 0,
    day: -8,
    is_at_night: false,
    workspace: false,
    project: 0,
    role: :member,
    action: :edit,
  }

  var state = State {}
  _ = recording.record(edit state, "acme", people[0], late.activity())

  // Being dormant at one customer makes no difference at another.
  dormant_at = each("acm", "acme", "bolt")
  dormant = Entry { standing: Standing { class: :dormant }, is_extra: false }
  state.entries.insert((dormant_at, date_of(-1), people[0]), dormant)

  standing = Standing { class: :full_member, evidence: [late.activity()] }
  for day in 0..5 {
    state.entries.insert(("acme", date_of(day), people[0]), Entry { standing, is_extra: true })
  }

  class = so_far(state, people[0], terms, date_of(5)).class
  expect if dormant_at == "acme" { class is :dormant } else { class is :full_member }
}
