// The routes that show a customer's administrators who is billable.
import error
import json { Json }
import time
import server/http { Request, SignedIn }
import server/verbs { Verbs }
import ./access
import ./headcount { Level }
import ./history { standing_of }
import ./membership { member_of }
import ./paging { Paging }
import ./standing { Activity, Class, Policy, Standing }
import ./state { DayRecord, State, Warning, database }
import ./terms { Terms }
import ./windows { begin_day }

pub fn add_routes(edit router: http.Router<Text>) {
  // These class people on the spot, which takes over a second for 50,000 of them.
  router.with(http.Options { slow: :cut }, group => {
    group.read("GET /customers/:customer/today", show_today)
    group.read("GET /customers/:customer/people", list_people)
  })

  router.read("GET /customers/:customer/days", list_days)
  router.read("GET /customers/:customer/days/:day", show_day)
  router.read("GET /customers/:customer/warnings", list_warnings)
}

data DayView is Json {
  day: time.Date,
  seats: Int,
  full_members: Int,
  free_guests: Int,
  dormant: Int,
  extra_seats: Int,
  level: Level,
}

fn day_view(day: time.Date, record: DayRecord) -> DayView {
  count = record.count
  DayView {
    day,
    seats: count.seats,
    full_members: count.full_members,
    free_guests: count.free_guests,
    dormant: count.dormant,
    extra_seats: count.extra_seats(),
    level: record.level(),
  }
}

// Today's numbers are from the activity so far.
fn show_today(caller: SignedIn<Text>, request: Request, customer: Str) -> DayView {
  today = time.date(Clock.now())
  database.read(request, state => {
    viewer = access.viewer(state, caller, customer, :usage)
    var record = begin_today(state, viewer.customer, today)
    for row in state.people.all().under(viewer.customer) {
      found = standing_of(state, row.key(), row.value(), record.policy, today) else continue
      _ = record.count.add(found.class)
    }

    day_view(today, record)
  })
}

data PersonView is Json {
  email: Text,
  class: Class,
  evidence: List<Activity>,
  member_of: List<Text>,
}

data PeopleList is Json { day: time.Date, people: List<PersonView>, next: Text? }

fn list_people(
  caller: SignedIn<Text>,
  request: Request,
  customer: Str,
  paging: Paging,
) -> PeopleList {
  today = time.date(Clock.now())
  database.read(request, state => {
    viewer = access.viewer(state, caller, customer, :usage)
    policy = begin_today(state, viewer.customer, today).policy
    rows = state.people.all().under(viewer.customer)
    page = rows.page(paging.cursor, paging.limit, (whose, person) => {
      found = try standing_of(state, whose, person, policy, today)
      workspaces = if found.class is :full_member {
        member_of(state, whose, policy, today)
      } else {
        []
      }

      PersonView {
        email: whose.1,
        class: found.class,
        evidence: found.evidence,
        member_of: workspaces,
      }
    })

    PeopleList { day: today, people: page.items, next: page.next }
  })
}

fn begin_today(state: State, customer: Str, today: time.Date) -> DayRecord {
  (_, contract) = state.contract_on(customer, today)
    else fail error.conflict("no contract covers today", code: "no_contract")

  begin_day(state, customer, today, contract.terms)
}

data DayList is Json { days: List<DayView>, next: Text? }

// Lists the closed days, latest first.
fn list_days(caller: SignedIn<Text>, request: Request, customer: Str, paging: Paging) -> DayList {
  database.read(request, state => {
    viewer = access.viewer(state, caller, customer, :usage)
    rows = state.days.all().under(viewer.customer).reversed()
    page = rows.page(paging.cursor, paging.limit, ((_, day), record) => {
      if state.is_closed(viewer.customer, day) { day_view(day, record) } else { none }
    })

    DayList { days: page.items, next: page.next }
  })
}

data EntryView is Json { email: Text, class: Class, is_extra: Bool, evidence: List<Activity> }
data Roll is Json { totals: DayView, policy: Policy, people: List<EntryView>, next: Text? }

fn show_day(
  caller: SignedIn<Text>,
  request: Request,
  customer: Str,
  day: time.Date,
  paging: Paging,
) -> Roll {
  database.read(request, state => {
    viewer = access.viewer(state, caller, customer, :usage)
    if not state.is_closed(viewer.customer, day) { fail error.not_found("that isn't a closed day") }
    record = state.days.get((viewer.customer, day)) else panic("a closed day has a record")
    rows = state.entries.all().under((viewer.customer, day))
    page = rows.page(paging.cursor, paging.limit, ((_, _, email), entry) => {
      Standing { class, evidence } = entry.standing
      EntryView { email, class, is_extra: entry.is_extra, evidence }
    })

    Roll {
      totals: day_view(day, record),
      policy: record.policy,
      people: page.items,
      next: page.next,
    }
  })
}

data WarningView is Json {
  day: time.Date,
  level: Level,
  seats: Int,
  full_members: Int,
  issued_at: Moment,
}

data WarningList is Json { warnings: List<WarningView>, next: Text? }

// Lists the warnings, latest first.
fn list_warnings(
  caller: SignedIn<Text>,
  request: Request,
  customer: Str,
  paging: Paging,
) -> WarningList {
  database.read(request, state => {
    viewer = access.viewer(state, caller, customer, :usage)
    rows = state.warnings.all().under(viewer.customer).reversed()
    page = rows.page(paging.cursor, paging.limit, ((_, day), warning) => {
      Warning { level, seats, full_members, issued_at } = warning
      WarningView { day, level, seats, full_members, issued_at }
    })

    WarningList { warnings: page.items, next: page.next }
  })
}
