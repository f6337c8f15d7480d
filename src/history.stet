// What the product has reported about each person.
import time
import ./email
import ./standing { Activity, Policy, Standing, classify }
import ./state { ActivityKind, Person, State, activity_key }

// Returns false if the person is already known to have done this in that project on that day. So a
// report can be repeated, or overlap another, without changing anything.
pub fn record(
  edit state: State,
  customer: Str,
  address: email.Address,
  activity: Activity,
) -> Bool {
  person = email.normalize(address)
  key = activity_key(customer, person, activity)
  if state.activity.has(key) { return false }
  state.activity.insert(key, activity)

  day = time.date(activity.at)
  if state.people.get((customer, person)) is some(known) {
    if day < known.first_day {
      state.people.put((customer, person), Person { ..known, first_day: day })
    }
  } else {
    number = state.people.count_under(customer)
    state.people.insert((customer, person), Person { number, first_day: day })
  }

  true
}

// Returns none for a day before the person's first activity. `key` is their key in `people`.
pub fn standing_of(
  state: State,
  key: (Text, Text),
  person: Person,
  policy: Policy,
  day: time.Date,
) -> Standing? {
  if day < person.first_day { return none }
  classify(policy, day, relevant_activity(state, key.0, key.1, policy, day))
}

// The most rows that are read to class one person. A project has at most one row a day, so this
// many edits have to include a project too many.
pub fn enough_edits(policy: Policy) -> Int {
  policy.dormant_after_days * policy.free_guest_projects + 1
}

// Returns as much of a person's activity as `classify` needs to class them on `day`. How much that
// is depends on the policy, and not on how busy they were.
fn relevant_activity(
  state: State,
  customer: Str,
  person: Str,
  policy: Policy,
  day: time.Date,
) -> List<Activity> {
  since = time.date(policy.window(day).from)

  // Any activity of an earlier kind here makes the later kinds irrelevant.
  for (kind, enough) in [
    (ActivityKind.as_member, 1),
    (ActivityKind.guest_edit, enough_edits(policy)),
    (:guest_view, 1),
  ] {
    found = state.activity.all()
      .from((customer, person, kind.name, since))
      .through((customer, person, kind.name, day))
      .reversed()
      .limit(enough)
      .values()

    if not found.is_empty() { return found }
  }

  []
}
