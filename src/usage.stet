// The routes that show a customer's administrators who is billable.
import error
import json { Json }
import time
import server/http { Request, SignedIn }
import server/verbs { Verbs }
import ./access
import ./headcount { Headcount }
import ./history { standing_of }
import ./paging { Paging }
import ./standing { Activity, Class, Policy, Standing }
import ./state { State, database }
import ./terms { Terms }

pub fn add_routes(edit router: http.Router<Text>) {
  router.read("GET /customers/:customer/today", show_today)
  router.read("GET /customers/:customer/people", list_people)
  router.read("GET /customers/:customer/days", list_days)
  router.read("GET /customers/:customer/days/:day", show_day)
}

data DayView is Json {
  day: time.Date,
  seats: Int,
  full_members: Int,
  free_guests: Int,
  dormant: Int,
  extra_seats: Int,
}

fn day_view(day: time.Date, count: Headcount) -> DayView {
  DayView {
    day,
    seats: count.seats,
    full_members: count.full_members,
    free_guests: count.free_guests,
    dormant: count.dormant,
    extra_seats: count.extra_seats(),
  }
}

// Today's numbers are from the activity so far.
fn show_today(caller: SignedIn<Text>, request: Request, customer: Str) -> DayView {
  today = time.date(Clock.now())
  database.read(request, state => {
    viewer = access.viewer(state, caller, customer, :usage)
    terms = terms_on(state, viewer.customer, today)
    var count = Headcount(terms.seats)
    for row in state.people.all().under(viewer.customer) {
      found = standing_of(state, row.key(), row.value(), terms.policy(), today) else continue
      _ = count.add(found.class)
    }

    day_view(today, count)
  })
}

data PersonView is Json { email: Text, class: Class, evidence: List<Activity> }
data PeopleList is Json { day: time.Date, people: List<PersonView>, next: Text? }

fn list_people(
  caller: SignedIn<Text>,
  request: Request,
  customer: Str,
  paging: Paging,
) -> PeopleList {
  today = time.date(Clock.now())
  database.read(request, state => {
    viewer = access.viewer(state, caller, customer, :usage)
    policy = terms_on(state, viewer.customer, today).policy()
    rows = state.people.all().under(viewer.customer)
    page = rows.page(paging.cursor, paging.limit, (key, person) => {
      found = try standing_of(state, key, person, policy, today)
      PersonView { email: key.1, class: found.class, evidence: found.evidence }
    })

    PeopleList { day: today, people: page.items, next: page.next }
  })
}

fn terms_on(state: State, customer: Str, day: time.Date) -> Terms {
  (_, contract) = state.contract_on(customer, day)
    else fail error.conflict("no contract covers today", code: "no_contract")

  contract.terms
}

data DayList is Json { days: List<DayView>, next: Text? }

// Lists the closed days, latest first.
fn list_days(caller: SignedIn<Text>, request: Request, customer: Str, paging: Paging) -> DayList {
  database.read(request, state => {
    viewer = access.viewer(state, caller, customer, :usage)
    rows = state.days.all().under(viewer.customer).reversed()
    page = rows.page(paging.cursor, paging.limit, ((_, day), record) => {
      if state.is_closed(viewer.customer, day) { day_view(day, record.count) } else { none }
    })

    DayList { days: page.items, next: page.next }
  })
}

data EntryView is Json { email: Text, class: Class, is_extra: Bool, evidence: List<Activity> }
data Roll is Json { totals: DayView, policy: Policy, people: List<EntryView>, next: Text? }

fn show_day(
  caller: SignedIn<Text>,
  request: Request,
  customer: Str,
  day: time.Date,
  paging: Paging,
) -> Roll {
  database.read(request, state => {
    viewer = access.viewer(state, caller, customer, :usage)
    if not state.is_closed(viewer.customer, day) { fail error.not_found("that isn't a closed day") }
    record = state.days.get((viewer.customer, day)) else panic("a closed day has a record")
    rows = state.entries.all().under((viewer.customer, day))
    page = rows.page(paging.cursor, paging.limit, ((_, _, email), entry) => {
      Standing { class, evidence } = entry.standing
      EntryView { email, class, is_extra: entry.is_extra, evidence }
    })

    Roll {
      totals: day_view(day, record.count),
      policy: record.policy,
      people: page.items,
      next: page.next,
    }
  })
}
