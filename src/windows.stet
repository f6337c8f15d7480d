// How far back each of a customer's days looks, given the days and contracts that come before it.
import time
import ./headcount { Headcount }
import ./state { DayRecord, State }
import ./terms { Terms, contract_year }

// Returns a record for `day` with nobody counted yet. Its window starts no sooner than any earlier
// day's, which is what keeps a dormant person dormant.
pub fn begin_day(state: State, customer: Str, day: time.Date, terms: Terms) -> DayRecord {
  claim result.count == Headcount(terms.seats) and result.warn_at_percent == terms.warn_at_percent
  claim result.policy.free_guest_projects == terms.free_guest_projects
  claim result.policy.dormant_after_days <= terms.dormant_after_days

  // It reaches no further back than an earlier contract will on its last day.
  claim every starts: time.Date {
    if contract_year(starts) returns year {
      ends = year.last_day
      if state.contracts.row((customer, starts)) is some(earlier)
          and ends < day
          and state.days.row((customer, ends)) is none {
        day.day_number() - result.policy.dormant_after_days
          >= ends.day_number() - earlier.terms.dormant_after_days
      }
    }
  }

  latest = state.days.all().under(customer).before((customer, day)).reversed().limit(1).to_list()
  var policy = terms.policy()
  if latest.first() is some(((_, was), earlier)) {
    policy = policy.following(earlier.policy, time.days_between(was, day))
  }

  // Backdated contracts close side by side, so some earlier days may not have been saved yet.
  contracts = state.contracts.all().under(customer).to_list()
  for done, ((_, starts), contract) in contracts {
    invariant every (key, earlier) in contracts[..done] {
      if contract_year(key.1) returns year {
        if year.last_day < day and state.days.row((customer, year.last_day)) is none {
          day.day_number() - policy.dormant_after_days
            >= year.last_day.day_number() - earlier.terms.dormant_after_days
        }
      }
    }

    ends = contract_year(starts).last_day
    if ends < day and not state.days.has((customer, ends)) {
      policy = policy.following(contract.terms.policy(), time.days_between(ends, day))
    }
  }

  prove every starts: time.Date {
    if state.contracts.row((customer, starts)) is some(earlier) {
      contracts.has(((customer, starts), earlier))
    }
  }

  DayRecord { policy, warn_at_percent: terms.warn_at_percent, count: Headcount(terms.seats) }
}
