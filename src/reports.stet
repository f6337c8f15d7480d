// How a report from the product is taken in, whether it's of activity or of removals.
import error
import json { Json }
import server/http { Request, Response, SignedIn }
import ./access
import ./email
import ./identity
import ./state { State, database }

// For a route that takes a report.
pub const options = http.Options { max_body: 2_000_000, cpu: 1s }

// One of the things that a report lists.
pub trait Item {
  address(self) -> read email.Address
  happened_at(self) -> Moment

  // Returns false if it was already known.
  record(self, edit state: State, customer: Str, now: Moment) -> Bool
}

data Receipt is Json { recorded: Int, already_known: Int }

// How far the product's clock may be ahead of this machine's.
const max_clock_skew = 5m

// Records all of the items, or none. `list` is their field in the body, for a refusal to name.
pub fn receive<T: Item>(
  caller: SignedIn<Text>,
  request: Request,
  customer: Str,
  list: Str,
  items: [T],
) -> Response {
  access.require_product(caller)
  database.write(request, caller, (state, tx) => {
    // The order of these checks decides the reply. A malformed address gets 400 before this runs,
    // whether or not the customer exists. One with nothing visible can only be found here, since
    // that depends on who's stored, and it's checked first so that it gets the same.
    if items.find_where(it => not identity.is_reportable(state, customer, it.address()))
        is some(index) {
      fail error.with_field(error.bad_request("must be an email address"), "{list}[{index}].email")
    }

    if not state.customers.has(customer) { fail error.not_found() }

    var recorded = 0
    for index, item in items {
      if item.happened_at() > tx.now + max_clock_skew { fail in_the_future("{list}[{index}].at") }
      if item.record(edit state, customer, tx.now) { recorded += 1 }
    }

    http.json_of(200, Receipt { recorded, already_known: items.size - recorded })
  })
}

fn in_the_future(field: Str) -> error.Error {
  error.with_field(error.bad_request("that time hasn't come yet", code: "in_the_future"), field)
}
