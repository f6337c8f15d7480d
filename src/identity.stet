// Whose an address is, which depends on what's stored for the customer.
import ./email
import ./state { State }

// Returns the address under which the customer's person is stored and shown. Invisible characters
// are no part of it, unless an earlier release stored that very spelling, which stays its own
// person.
pub fn person_for(state: State, customer: Str, address: Str) -> Text {
  // Someone who's listed is never merged with anyone else, or left with no way to reach them.
  claim if state.people.row((customer, email.normalize(address))) is not none {
    result == email.normalize(address)
  }

  (as_spelled, visible) = (email.normalize(address), email.visible(address))
  if visible == address or is_known(state, customer, as_spelled) { return as_spelled }
  email.normalize(visible)
}

// Returns false if there's nothing visible on one side of the @, and nobody has that spelling.
pub fn is_reportable(state: State, customer: Str, address: email.Address) -> Bool {
  email.is_address(email.visible(address)) or is_known(state, customer, email.normalize(address))
}

// Returns whether the person has any activity or any removal.
fn is_known(state: State, customer: Str, person: Str) -> Bool {
  state.people.has((customer, person)) or state.last_removed.has((customer, person))
}
