// What the product has reported about each person.
part history_proofs

import time
import server/store
import ./email
import ./standing {
  Activity, Policy, Removal, Standing, classify, counts, has_edit_of, is_since, projects_edited,
}
import ./state { ActivityKey, ActivityKind, Person, State, activity_key, kind_of, removal_key }

// Returns false if the person is already known to have done this in that project on that day. So a
// report can be repeated, or overlap another, without changing anything.
pub fn record(
  edit state: State,
  customer: Str,
  address: email.Address,
  activity: Activity,
) -> Bool {
  // It joins the history of this address at this customer, whatever its workspace, and no other.
  claim every whose: (Text, Text) {
    every everything: List<Activity> {
      if is_stored(old state, whose.0, whose.1, everything) {
        is_theirs = whose.0 == customer and whose.1 == email.normalize(address)
        is_stored(
          state,
          whose.0,
          whose.1,
          if is_theirs { everything + [activity] } else { everything },
        )
      }
    }
  }

  // A repeat changes nothing.
  claim result
    == ((old state).activity.row(activity_key(customer, email.normalize(address), activity))
      is none)
  claim result or identical(state, old state)

  person = email.normalize(address)
  key = activity_key(customer, person, activity)
  if state.activity.has(key) { return false }
  state.activity.insert(key, activity)

  day = time.date(activity.at)
  if state.people.get((customer, person)) is some(known) {
    if day < known.first_day {
      state.people.put((customer, person), Person { ..known, first_day: day })
    }
  } else {
    number = state.people.count_under(customer)
    state.people.insert((customer, person), Person { number, first_day: day })
  }

  true
}

// Returns false if the same change is already known for that person, day and workspace.
pub fn record_removal(
  edit state: State,
  customer: Str,
  address: email.Address,
  removal: Removal,
) -> Bool {
  // It lists nobody, gives nobody a place in line, and changes no day.
  claim identical(state, State { ..old state, removals: state.removals })

  // A repeat changes nothing.
  claim result
    == ((old state).removals.row(removal_key(customer, email.normalize(address), removal)) is none)
  claim result or identical(state, old state)

  key = removal_key(customer, email.normalize(address), removal)
  if state.removals.has(key) { return false }
  state.removals.insert(key, removal)
  true
}

// Returns none for a day before the person's first activity. `key` is their key in `people`.
pub fn standing_of(
  state: State,
  key: (Text, Text),
  person: Person,
  policy: Policy,
  day: time.Date,
) -> Standing? {
  claim (result is none) == (day < person.first_day)

  if day < person.first_day { return none }
  (customer, address) = key

  // Nearly everyone is either dormant anyway, or wasn't on any day in the window.
  usual = standing_since(state, customer, address, policy, day, none)
  if usual.class is :dormant { return usual }
  dormant_on = last_dormant_day(state, customer, address, policy, day) else return usual
  standing_since(state, customer, address, policy, day, dormant_on)
}

// Returns the latest earlier day in the window to list the person as dormant, under any contract.
// That day may still be closing, but its entries are already final.
fn last_dormant_day(
  state: State,
  customer: Str,
  person: Str,
  policy: Policy,
  day: time.Date,
) -> time.Date? {
  since = time.date(policy.window(day).from)
  listed = state.entries.all_with_key(it => it.dormant, person).from((customer, since))
  (_, was, _) = try listed.before((customer, day)).reversed().limit(1).keys().first()
  was
}

fn standing_since(
  state: State,
  customer: Str,
  person: Str,
  policy: Policy,
  day: time.Date,
  dormant_on: time.Date?,
) -> Standing {
  // Only a few rows are read, but all that was ever reported would give the same class.
  claim every everything: List<Activity> {
    if policy.after_dormancy(dormant_on, day) returns own {
      if is_readable(state, customer, person, own, day, everything) {
        result.class == classify(own, day, everything, []).class
      }
    }
  }

  // Whatever has been reported, nobody is billed on what they did before they were dormant.
  claim every shown in result.evidence { is_since(dormant_on, shown) }

  own = policy.after_dormancy(dormant_on, day)
  classify(own, day, relevant_activity(state, customer, person, own, day), [])
}

// The most rows that are read to class one person. A project has at most one row a day, so this
// many edits have to include a project too many.
pub fn enough_edits(policy: Policy) -> Int {
  policy.dormant_after_days * policy.free_guest_projects + 1
}

// Returns as much of a person's activity as `classify` needs to class them on `day`. How much that
// is depends on the policy, and not on how busy they were.
fn relevant_activity(
  state: State,
  customer: Str,
  person: Str,
  policy: Policy,
  day: time.Date,
) -> List<Activity> {
  claim every everything: List<Activity> {
    if is_readable(state, customer, person, policy, day, everything) {
      classify(policy, day, result, []).class == classify(policy, day, everything, []).class
    }
  }

  // Any activity of an earlier kind here makes the later kinds irrelevant.
  as_member = latest_of_kind(state, customer, person, policy, day, :as_member, limit: 1)
  if not as_member.is_empty() { return as_member }

  edits = latest_of_kind(state, customer, person, policy, day, :guest_edit, enough_edits(policy))
  if not edits.is_empty() {
    prove every everything: List<Activity> {
      if is_readable(state, customer, person, policy, day, everything) {
        (projects_edited(edits.filter(it => counts(policy, day, it))) > policy.free_guest_projects)
          == (projects_edited(everything.filter(it => counts(policy, day, it)))
            > policy.free_guest_projects)
      }
    } by {
      sample_has_enough_projects(edits, everything, policy, day)
    }

    return edits
  }

  views = latest_of_kind(state, customer, person, policy, day, :guest_view, limit: 1)
  prove every everything: List<Activity> {
    if is_readable(state, customer, person, policy, day, everything) {
      projects_edited(everything.filter(it => counts(policy, day, it))) == 0
        and projects_edited(views.filter(it => counts(policy, day, it))) == 0
    }
  } by {
    no_more_projects(everything.filter(it => counts(policy, day, it)), [])
    no_more_projects(views.filter(it => counts(policy, day, it)), [])
  }

  views
}

fn latest_of_kind(
  state: State,
  customer: Str,
  person: Str,
  policy: Policy,
  day: time.Date,
  kind: ActivityKind,
  limit: Int,
) -> List<Activity> {
  require 1 <= limit <= 100_000
  claim every everything: List<Activity> {
    if is_readable(state, customer, person, policy, day, everything) {
      is_sample(result, everything, policy, day, kind, limit)
    }
  }

  since = time.date(policy.window(day).from)
  rows = state.activity.all()
    .from((customer, person, kind.name, since))
    .through((customer, person, kind.name, day))
    .reversed()
    .limit(limit)
    .to_list()

  prove every (key, it) in rows {
    state.activity.row(key) == some(it)
      and is_between((customer, person, kind.name, since), (customer, person, kind.name, day), key)
  }

  prove rows.all_distinct(it => it.0)
  prove if rows.size < limit {
    every key: ActivityKey {
      if state.activity.row(key) is some(it)
          and is_between(
            (customer, person, kind.name, since),
            (customer, person, kind.name, day),
            key,
          ) {
        rows.has((key, it))
      }
    }
  }

  found = rows.map(row => row.1)
  prove every everything: List<Activity> {
    if is_readable(state, customer, person, policy, day, everything) {
      is_sample(found, everything, policy, day, kind, limit)
    }
  } by {
    rows_are_a_sample(state, customer, person, policy, day, kind, limit, rows, everything)
  }

  found
}
