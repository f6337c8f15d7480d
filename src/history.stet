// What the product has reported about each person.
import time
import ./email
import ./standing { Activity }
import ./state { Person, State, activity_key }

// Returns false if the person is already known to have done this in that project on that day. So a
// report can be repeated, or overlap another, without changing anything.
pub fn record(
  edit state: State,
  customer: Str,
  address: email.Address,
  activity: Activity,
) -> Bool {
  person = email.normalize(address)
  key = activity_key(customer, person, activity)
  if state.activity.has(key) { return false }
  state.activity.insert(key, activity)

  day = time.date(activity.at)
  if state.people.get((customer, person)) is some(known) {
    if day < known.first_day {
      state.people.put((customer, person), Person { ..known, first_day: day })
    }
  } else {
    number = state.people.count_under(customer)
    state.people.insert((customer, person), Person { number, first_day: day })
  }

  true
}
