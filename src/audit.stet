// The checks that `State.rules` makes on days and bills, each of which says whether a change from
// `before` to `after` is allowed. They work out their own answers, and don't share closing.stet's
// or settlement.stet's code, so that one slip can't change both.
import time
import ./standing { Activity, Policy }
import ./state { Contract, State }
import ./terms { contract_year }

// Activity that has stopped counting never counts again. Days aren't always saved in order, so a
// day is compared with the nearest on either side.
pub fn windows_move_forward(before: State, after: State) -> Bool {
  after.days.all_changes(before.days, ((customer, day), _, now) => {
    record = now else return true
    earlier = after.days.all().under(customer).before((customer, day)).reversed().limit(1).to_list()
    earlier.all((((_, was), it)) => it.policy.window(was).from <= record.policy.window(day).from)
      and suits_next_day(after, customer, day, record.policy)
  })
}

// Terms that would go on to break that rule are refused, since the days after them are final.
pub fn terms_suit_later_days(before: State, after: State) -> Bool {
  after.contracts.all_changes(before.contracts, ((customer, starts), was, now) => {
    contract = now else return true
    ends = contract_year(starts).last_day
    was?.terms == some(contract.terms)
      or after.days.has((customer, ends))
      or suits_next_day(after, customer, ends, contract.terms.policy())
  })
}

fn suits_next_day(state: State, customer: Str, day: time.Date, policy: Policy) -> Bool {
  later = state.days.all().under(customer).after((customer, day)).limit(1).to_list()
  later.all((((_, next), it)) => policy.window(day).from <= it.policy.window(next).from)
}

// A day begins with its contract's terms, and keeps them even if the contract is then amended.
pub fn days_follow_terms(before: State, after: State) -> Bool {
  after.days.all_changes(before.days, ((customer, day), was, now) => {
    record = now else return false
    if was is some(begun) {
      return record.policy == begun.policy
        and record.warn_at_percent == begun.warn_at_percent
        and record.count.seats == begun.count.seats
    }

    (_, Contract { terms, .. }) = before.contract_on(customer, day) else return false
    record.count.seats == terms.seats
      and record.warn_at_percent == terms.warn_at_percent
      and record.policy.free_guest_projects == terms.free_guest_projects
      and record.policy.dormant_after_days <= terms.dormant_after_days
  })
}

// Someone who saw only a full member's evidence, and the day's terms, would bill them too.
pub fn evidence_is_enough(before: State, after: State) -> Bool {
  after.entries.all_changes(before.entries, ((customer, day, _), _, now) => {
    entry = now else return true
    if entry.standing.class is not :full_member { return not entry.is_extra }
    record = after.days.get((customer, day)) else return false
    is_enough(entry.standing.evidence, record.policy, day)
  })
}

fn is_enough(evidence: [Activity], policy: Policy, day: time.Date) -> Bool {
  is_recent =
    evidence.all(it => 0 <= time.days_between(time.date(it.at), day) < policy.dormant_after_days)
  if not is_recent { return false }
  if evidence.any(it => it.role is :member) { return true }

  edited = Set.of(evidence.filter(it => it.action is :edit).map(it => (it.workspace, it.project)))
  edited.size > policy.free_guest_projects
}
