// Saves what the product reports about a person.
import time
import ./email
import ./identity { key_for }
import ./standing { Activity, Removal }
import ./state { ActivityKey, Person, PersonKey, RemovalKey, State, activity_key, removal_key }

// Returns false if the person is already known to have done this in that project on that day. So a
// report can be repeated, or overlap another, without changing anything.
pub fn record(
  edit state: State,
  customer: Str,
  address: email.Address,
  activity: Activity,
) -> Bool {
  spec theirs = key_for(old state, customer, address)

  // It joins the history of this person at this customer, whatever its workspace, and no other.
  claim every anyone: PersonKey {
    every everything: List<Activity> {
      if is_stored(old state, anyone, everything) {
        is_stored(
          state,
          anyone,
          if anyone == theirs { everything + [activity] } else { everything },
        )
      }
    }
  }

  // A repeat changes nothing.
  claim result == ((old state).activity.row(activity_key(theirs, activity)) is none)
  claim result or identical(state, old state)

  whose = key_for(state, customer, address)
  key = activity_key(whose, activity)
  if state.activity.has(key) { return false }
  state.activity.insert(key, activity)

  day = time.date(activity.at)
  if state.people.get(whose) is some(known) {
    if day < known.first_day { state.people.put(whose, Person { ..known, first_day: day }) }
  } else {
    number = state.people.count_under(customer)
    state.people.insert(whose, Person { number, first_day: day })
  }

  true
}

// Returns false if the same change is already known for that person, day and workspace.
pub fn record_removal(
  edit state: State,
  customer: Str,
  address: email.Address,
  removal: Removal,
) -> Bool {
  spec theirs = key_for(old state, customer, address)

  // It joins the removals of this person at this customer, and no other.
  claim every anyone: PersonKey {
    every reported: List<Removal> {
      if has_removals(old state, anyone, reported) {
        has_removals(state, anyone, if anyone == theirs { reported + [removal] } else { reported })
      }
    }
  }

  // It lists nobody, gives nobody a place in line, and changes no day.
  claim identical(state, State {
    ..old state,
    removals: state.removals,
    last_removed: state.last_removed,
  })

  // A repeat changes nothing.
  claim result == ((old state).removals.row(removal_key(theirs, removal)) is none)
  claim result or identical(state, old state)

  whose = key_for(state, customer, address)
  key = removal_key(whose, removal)
  if state.removals.has(key) { return false }
  state.removals.insert(key, removal)

  day = time.date(removal.at)
  state.last_removed.put(whose, max(day, state.last_removed.get(whose) else day))
  true
}

// Whether `everything` is all that's been reported of the person, in any order and with any
// repeats. Each report has a row, and each row is a report that's under its own key.
pub spec fn is_stored(state: State, whose: PersonKey, everything: [Activity]) -> Bool {
  (every it in everything { state.activity.row(activity_key(whose, it)) is not none })
    and every key: ActivityKey {
      if (key.0, key.1) == whose and state.activity.row(key) is some(it) {
        everything.has(it) and key == activity_key(whose, it)
      }
    }
}

// The same of the removals that have been reported, none of which is after `last_removed`.
pub spec fn has_removals(state: State, whose: PersonKey, reported: [Removal]) -> Bool {
  (every it in reported {
    state.removals.row(removal_key(whose, it)) is not none
      and state.last_removed.row(whose) is some(last)
      and time.date(it.at) <= last
  })
    and every key: RemovalKey {
      if (key.0, key.1) == whose and state.removals.row(key) is some(it) {
        reported.has(it) and key == removal_key(whose, it)
      }
    }
}

// So they're true of a new store, and `record` and `record_removal` keep them true.
pub proof fn nothing_is_stored_at_first(whose: PersonKey) {
  claim is_stored(State {}, whose, []) and has_removals(State {}, whose, [])
}
