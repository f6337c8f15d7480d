// Saves what the product reports about a person.
import time
import ./email
import ./identity { person_for }
import ./standing { Activity, Removal }
import ./state { ActivityKey, Person, RemovalKey, State, activity_key, removal_key }

// Returns false if the person is already known to have done this in that project on that day. So a
// report can be repeated, or overlap another, without changing anything.
pub fn record(
  edit state: State,
  customer: Str,
  address: email.Address,
  activity: Activity,
) -> Bool {
  spec whom = person_for(old state, customer, address)

  // It joins the history of this person at this customer, whatever its workspace, and no other.
  claim every whose: (Text, Text) {
    every everything: List<Activity> {
      if is_stored(old state, whose.0, whose.1, everything) {
        is_theirs = whose.0 == customer and whose.1 == whom
        is_stored(
          state,
          whose.0,
          whose.1,
          if is_theirs { everything + [activity] } else { everything },
        )
      }
    }
  }

  // A repeat changes nothing.
  claim result == ((old state).activity.row(activity_key(customer, whom, activity)) is none)
  claim result or identical(state, old state)

  person = person_for(state, customer, address)
  key = activity_key(customer, person, activity)
  if state.activity.has(key) { return false }
  state.activity.insert(key, activity)

  day = time.date(activity.at)
  if state.people.get((customer, person)) is some(known) {
    if day < known.first_day {
      state.people.put((customer, person), Person { ..known, first_day: day })
    }
  } else {
    number = state.people.count_under(customer)
    state.people.insert((customer, person), Person { number, first_day: day })
  }

  true
}

// Returns false if the same change is already known for that person, day and workspace.
pub fn record_removal(
  edit state: State,
  customer: Str,
  address: email.Address,
  removal: Removal,
) -> Bool {
  spec whom = person_for(old state, customer, address)

  // It joins the removals of this person at this customer, and no other.
  claim every whose: (Text, Text) {
    every reported: List<Removal> {
      if has_removals(old state, whose.0, whose.1, reported) {
        is_theirs = whose.0 == customer and whose.1 == whom
        has_removals(
          state,
          whose.0,
          whose.1,
          if is_theirs { reported + [removal] } else { reported },
        )
      }
    }
  }

  // It lists nobody, gives nobody a place in line, and changes no day.
  claim identical(state, State {
    ..old state,
    removals: state.removals,
    last_removed: state.last_removed,
  })

  // A repeat changes nothing.
  claim result == ((old state).removals.row(removal_key(customer, whom, removal)) is none)
  claim result or identical(state, old state)

  person = person_for(state, customer, address)
  key = removal_key(customer, person, removal)
  if state.removals.has(key) { return false }
  state.removals.insert(key, removal)

  day = time.date(removal.at)
  state.last_removed.put(
    (customer, person),
    max(day, state.last_removed.get((customer, person)) else day),
  )
  true
}

// Whether `everything` is all that's been reported of the person, in any order and with any
// repeats. Each report has a row, and each row is a report that's under its own key.
pub spec fn is_stored(state: State, customer: Str, person: Str, everything: [Activity]) -> Bool {
  (every it in everything {
    state.activity.row(activity_key(customer, person, it)) is not none
  })
    and every key: ActivityKey {
      if key.0 == customer and key.1 == person and state.activity.row(key) is some(it) {
        everything.has(it) and key == activity_key(customer, person, it)
      }
    }
}

// The same of the removals that have been reported, none of which is after `last_removed`.
pub spec fn has_removals(state: State, customer: Str, person: Str, reported: [Removal]) -> Bool {
  (every it in reported {
    state.removals.row(removal_key(customer, person, it)) is not none
      and state.last_removed.row((customer, person)) is some(last)
      and time.date(it.at) <= last
  })
    and every key: RemovalKey {
      if key.0 == customer and key.1 == person and state.removals.row(key) is some(it) {
        reported.has(it) and key == removal_key(customer, person, it)
      }
    }
}

// So they're true of a new store, and `record` and `record_removal` keep them true.
pub proof fn nothing_is_stored_at_first(customer: Str, person: Str) {
  claim is_stored(State {}, customer, person, []) and has_removals(State {}, customer, person, [])
}
