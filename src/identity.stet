// Whose an address is, which depends on what's stored for the customer.
import ./email
import ./state { PersonKey, State }

// Returns the key of the customer's person who has an address that was sent. Invisible characters
// are no part of it, unless an earlier release stored that very spelling, which stays its own
// person.
pub fn key_for(state: State, customer: Str, address: Str) -> PersonKey {
  claim result.0 == customer

  // Someone who's listed is never merged with anyone else, or left with no way to reach them.
  claim if state.people.row((customer, email.normalize(address))) is not none {
    result.1 == email.normalize(address)
  }

  as_spelled: PersonKey = (customer, email.normalize(address))
  visible = email.visible(address)
  if visible == address or is_known(state, as_spelled) { return as_spelled }
  (customer, email.normalize(visible))
}

// Returns false if there's nothing visible on one side of the @, and nobody has that spelling.
pub fn is_reportable(state: State, customer: Str, address: email.Address) -> Bool {
  email.is_address(email.visible(address)) or is_known(state, (customer, email.normalize(address)))
}

// Returns whether the person has any activity or any removal.
fn is_known(state: State, whose: PersonKey) -> Bool {
  state.people.has(whose) or state.last_removed.has(whose)
}
