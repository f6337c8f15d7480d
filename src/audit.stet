// The checks that `State.rules` makes on days and bills, each of which says whether a change from
// `before` to `after` is allowed. They work out their own answers, and don't share closing.stet's
// or settlement.stet's code, so that one slip can't change both.
import time
import ./standing { Policy }
import ./state { State }
import ./terms { contract_year }

// Activity that has stopped counting never counts again. Days aren't always saved in order, so a
// day is compared with the nearest on either side.
pub fn windows_move_forward(before: State, after: State) -> Bool {
  after.days.all_changes(before.days, ((customer, day), _, now) => {
    record = now else return true
    earlier = after.days.all().under(customer).before((customer, day)).reversed().limit(1).to_list()
    earlier.all((((_, was), it)) => it.policy.window(was).from <= record.policy.window(day).from)
      and suits_next_day(after, customer, day, record.policy)
  })
}

// Terms that would go on to break that rule are refused, since the days after them are final.
pub fn terms_suit_later_days(before: State, after: State) -> Bool {
  after.contracts.all_changes(before.contracts, ((customer, starts), was, now) => {
    contract = now else return true
    ends = contract_year(starts).last_day
    was?.terms == some(contract.terms)
      or after.days.has((customer, ends))
      or suits_next_day(after, customer, ends, contract.terms.policy())
  })
}

fn suits_next_day(state: State, customer: Str, day: time.Date, policy: Policy) -> Bool {
  later = state.days.all().under(customer).after((customer, day)).limit(1).to_list()
  later.all((((_, next), it)) => policy.window(day).from <= it.policy.window(next).from)
}
