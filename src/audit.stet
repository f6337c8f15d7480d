// The checks that `State.rules` makes, in the same groups as in state_rules.stet. Each says whether
// a change from `before` to `after` is allowed. They work out their own answers, and don't share
// the code of closing.stet, windows.stet or settlement.stet, so that one slip can't change both.
import time
import unicode
import ./email
import ./headcount { Level }
import ./standing { Activity, Policy }
import ./state {
  Contract, DayRecord, Entry, Line, PersonKey, State, Statement, activity_key, operator_role,
  product_role, removal_key,
}
import ./terms { contract_year, quarter_of }

// ---- Customers and keys ----

pub fn set_up_by_operator(before: State, after: State, role: Int) -> Bool {
  after.customers.all_changes(before.customers, (_, _, _) => role == operator_role)
    and after.keys.all_changes(before.keys, (_, _, _) => role == operator_role)
}

// ---- People ----

// A day is closed by walking the people in order of their numbers, over several changes.
pub fn numbers_are_kept(before: State, after: State) -> Bool {
  after.people.all_changes(before.people, (_, was, now) => {
    was is none or was?.number == now?.number
  })
}

// Two rows for one address would be counted twice, and a gap in the numbers would stall a day.
pub fn people_are_listed_once(before: State, after: State) -> Bool {
  after.people.all_changes(before.people, ((customer, address), was, now) => {
    person = now else return true
    if was is some(known) { return person.first_day <= known.first_day }
    address == email.normalize(address) and 0 <= person.number < after.people.count_under(customer)
  })
}

// An address that's new to a customer has nothing in it that can't be seen. Any activity needs a
// row in `people`.
pub fn new_people_are_visible(before: State, after: State) -> Bool {
  after.people.all_changes(before.people, (key, _, _) => is_known_or_visible(before, key))
}

fn is_known_or_visible(state: State, key: PersonKey) -> Bool {
  not key.1.char_list().any(unicode.is_default_ignorable)
    or state.people.has(key)
    or state.last_removed.has(key)
}

// ---- Activity ----

pub fn activity_is_added_by_product(before: State, after: State, role: Int) -> Bool {
  after.activity.all_changes(before.activity, (_, was, _) => was is none and role == product_role)
}

// A person is classed by the activity under certain keys, and only from their first day on.
pub fn activity_can_be_found(before: State, after: State) -> Bool {
  after.activity.all_changes(before.activity, (key, _, now) => {
    activity = now else return true
    (customer, address, _, day, _, _) = key
    key == activity_key((customer, address), activity)
      and after.people.get((customer, address)) is some(person)
      and person.first_day <= day
  })
}

// ---- Removals ----

pub fn removals_are_added_by_product(before: State, after: State, role: Int) -> Bool {
  after.removals.all_changes(before.removals, (_, was, _) => was is none and role == product_role)
}

// Removals are looked for under certain keys, and only up to the day in `last_removed`.
pub fn removals_can_be_found(before: State, after: State) -> Bool {
  none_is_hidden = after.last_removed.all_changes(before.last_removed, (_, was, now) => {
    earlier = was else return true
    now is some(later) and earlier <= later
  })

  none_is_hidden and after.removals.all_changes(before.removals, (key, _, now) => {
    removal = now else return true
    (customer, address, day, _, _) = key
    key == removal_key((customer, email.normalize(address)), removal)
      and after.last_removed.get((customer, address)) is some(last)
      and day <= last
  })
}

// Any removal needs a row in `last_removed`, even if its address isn't in `people`.
pub fn newly_removed_are_visible(before: State, after: State) -> Bool {
  after.last_removed.all_changes(before.last_removed, (key, _, _) => {
    is_known_or_visible(before, key)
  })
}

// ---- Days ----

pub fn only_open_days_change(before: State, after: State) -> Bool {
  after.days.all_changes(before.days, ((customer, day), _, _) => is_open_day(before, customer, day))
}

fn is_open_day(state: State, customer: Str, day: time.Date) -> Bool {
  state.contract_on(customer, day) is some((_, contract)) and day == contract.open_day
}

// Activity that has stopped counting never counts again. Days aren't always saved in order, so a
// new day allows for the earlier ones that are still to come, as well as those that are saved.
pub fn windows_move_forward(before: State, after: State) -> Bool {
  all_new_days(before, after, (customer, day, record) => {
    earlier_window_starts(after, customer, day).all(it => it <= record.policy.window(day).from)
  })
}

// A day begins with its contract's terms, and keeps them even if the contract is then amended.
pub fn days_follow_terms(before: State, after: State) -> Bool {
  after.days.all_changes(before.days, ((customer, day), was, now) => {
    record = now else return false
    if was is some(begun) {
      return record.policy == begun.policy
        and record.warn_at_percent == begun.warn_at_percent
        and record.count.seats == begun.count.seats
    }

    (_, Contract { terms, .. }) = before.contract_on(customer, day) else return false
    record.count.seats == terms.seats
      and record.warn_at_percent == terms.warn_at_percent
      and record.policy.free_guest_projects == terms.free_guest_projects
      and record.policy.dormant_after_days <= terms.dormant_after_days
  })
}

// A shorter window would leave people unbilled, and could start after a later day's.
pub fn windows_are_cut_only_as_needed(before: State, after: State) -> Bool {
  all_new_days(before, after, (customer, day, record) => {
    (_, contract) = before.contract_on(customer, day) else return false
    record.policy.dormant_after_days == contract.terms.dormant_after_days
      or earlier_window_starts(after, customer, day).has(record.policy.window(day).from)
  })
}

// A day's window is only checked as it begins, since it can't be changed after that.
fn all_new_days(before: State, after: State, rule: fn(Str, time.Date, DayRecord) -> Bool) -> Bool {
  after.days.all_changes(before.days, ((customer, day), was, now) => {
    record = now else return true
    was is not none or rule(customer, day, record)
  })
}

// Returns where the window starts for the latest day that's saved before `day`, and for the last
// day of each earlier contract that's still closing.
fn earlier_window_starts(state: State, customer: Str, day: time.Date) -> List<Moment> {
  saved = state.days.all().under(customer).before((customer, day)).reversed().limit(1).to_list()
  var found = saved.map((((_, was), it)) => it.policy.window(was).from)
  for ((_, starts), contract) in state.contracts.all().under(customer).to_list() {
    ends = contract_year(starts).last_day
    if ends < day and not state.days.has((customer, ends)) {
      found.push(contract.terms.policy().window(ends).from)
    }
  }

  found
}

// ---- Entries ----

pub fn entries_are_added_to_open_days(before: State, after: State) -> Bool {
  after.entries.all_changes(before.entries, ((customer, day, _), was, _) => {
    was is none and is_open_day(before, customer, day)
  })
}

pub fn evidence_was_reported(before: State, after: State) -> Bool {
  after.entries.all_changes(before.entries, ((customer, _, address), _, now) => {
    entry = now else return true
    entry.standing.evidence.all(it => {
      after.activity.get(activity_key((customer, address), it)) == some(it)
    })
  })
}

// Someone who saw only a full member's evidence, and the day's terms, would bill them too.
pub fn evidence_is_enough(before: State, after: State) -> Bool {
  after.entries.all_changes(before.entries, ((customer, day, _), _, now) => {
    entry = now else return true
    if entry.standing.class is not :full_member { return not entry.is_extra }
    record = after.days.get((customer, day)) else return false
    is_enough(entry.standing.evidence, record.policy, day)
  })
}

fn is_enough(evidence: [Activity], policy: Policy, day: time.Date) -> Bool {
  is_recent =
    evidence.all(it => 0 <= time.days_between(time.date(it.at), day) < policy.dormant_after_days)
  if not is_recent { return false }
  if evidence.any(it => it.role is :member) { return true }

  edited = Set.of(evidence.filter(it => it.action is :edit).map(it => (it.workspace, it.project)))
  edited.size > policy.free_guest_projects
}

// No day lists a full member as dormant between any of their evidence and the day that it bills.
pub fn evidence_follows_dormancy(before: State, after: State) -> Bool {
  after.entries.all_changes(before.entries, ((customer, day, address), _, now) => {
    entry = now else return true
    oldest = entry.standing.evidence.map(it => time.date(it.at)).min() else return true
    dormant = after.entries.all_with_key(it => it.dormant, address)
    dormant.from((customer, oldest)).before((customer, day)).limit(1).keys().is_empty()
  })
}

// No removal that's been reported cancels a full member's evidence, or reduces it to a view.
pub fn evidence_outlasts_removals(before: State, after: State) -> Bool {
  after.entries.all_changes(before.entries, ((customer, day, address), _, now) => {
    entry = now else return true
    if not after.last_removed.has((customer, address)) { return true }
    earlier = entry.standing.evidence.filter(it => time.date(it.at) < day)
    oldest = earlier.map(it => time.date(it.at)).min() else return true
    since = after.removals.all().from((customer, address, oldest)).through((customer, address, day))
    not since.values().any(removal => earlier.any(it => {
      time.date(it.at) <= time.date(removal.at)
        and (removal.workspace else it.workspace) == it.workspace
        and (removal.change is :removed or it.role is :member)
    }))
  })
}

// The days that a change adds for named people, over all customers. Two rules need them.
pub data AddedDays { billable: i128, extra: i128 }

// This and `counts_add_up` are inline because the daily job's proof isn't found otherwise.
pub inline fn added_days(before: State, after: State) -> AddedDays {
  AddedDays {
    billable: after.entries.total_change(
      before.entries,
      it => Int(it.standing.class is :full_member),
    ),
    extra: after.entries.total_change(before.entries, it => Int(it.is_extra)),
  }
}

pub inline fn counts_add_up(before: State, after: State, added: AddedDays) -> Bool {
  after.days.total_change(before.days, it => it.count.full_members) == added.billable
    and after.days.total_change(before.days, it => it.count.extra_seats()) == added.extra
}

// Each day's count moves by just that day's entries, at that customer.
pub fn counts_match_entries(before: State, after: State) -> Bool {
  var unmatched = Map<(Text, time.Date), Line>()
  _ = after.entries.all_changes(before.entries, ((customer, day, _), was, now) => {
    add_change(edit unmatched, (customer, day), was.map(days_of_entry), now.map(days_of_entry))
  })

  _ = after.days.all_changes(before.days, (key, was, now) => {
    add_change(edit unmatched, key, now.map(days_of_record), was.map(days_of_record))
  })

  unmatched.all((_, days) => days == Line {})
}

fn days_of_entry(entry: Entry) -> Line {
  class = entry.standing.class
  Line {
    billable_days: Int(class is :full_member),
    extra_days: Int(entry.is_extra),
    free_guest_days: Int(class is :free_guest),
    dormant_days: Int(class is :dormant),
  }
}

fn days_of_record(record: DayRecord) -> Line {
  Line {
    billable_days: record.count.full_members,
    extra_days: max(record.count.full_members - record.count.seats, 0),
    free_guest_days: record.count.free_guests,
    dormant_days: record.count.dormant,
  }
}

// Adds `to` less `from` to the total under `key`. It returns true, so that `all_changes` goes on.
fn add_change<K: Key + Copy + Owned>(
  edit totals: Map<K, Line>,
  key: K,
  from: Line?,
  to: Line?,
) -> Bool {
  (less, more) = (from else Line {}, to else Line {})
  edit total = totals.get_or_insert(key, Line {})
  total.billable_days += more.billable_days - less.billable_days
  total.extra_days += more.extra_days - less.extra_days
  total.free_guest_days += more.free_guest_days - less.free_guest_days
  total.dormant_days += more.dormant_days - less.dormant_days
  true
}

// ---- Lines ----

pub fn issued_lines_are_final(before: State, after: State) -> Bool {
  after.lines.all_changes(before.lines, ((customer, quarter, _), _, _) => {
    not before.statements.has((customer, quarter))
  })
}

pub fn lines_add_up(before: State, after: State, added: AddedDays) -> Bool {
  after.lines.total_change(before.lines, it => it.billable_days) == added.billable
    and after.lines.total_change(before.lines, it => it.extra_days) == added.extra
}

// Each line moves by just that person's entries, in that quarter and at that customer.
pub fn lines_match_entries(before: State, after: State) -> Bool {
  var unmatched = Map<(Text, time.Date, Text), Line>()
  all_under_contract = after.entries.all_changes(
    before.entries,
    ((customer, day, address), was, now) => {
      (starts, _) = after.contract_on(customer, day) else return false
      key = (customer, quarter_of(starts, day).first_day, address)
      add_change(edit unmatched, key, was.map(days_of_entry), now.map(days_of_entry))
    },
  )

  _ = after.lines.all_changes(
    before.lines,
    (key, was, now) => add_change(edit unmatched, key, now, was),
  )
  all_under_contract and unmatched.all((_, days) => days == Line {})
}

// ---- Statements ----

pub fn statements_are_final(before: State, after: State) -> Bool {
  after.statements.all_old_rows(before.statements, _ => false)
}

// Each quarter gets one statement, as its last day closes.
pub fn statements_are_timely(before: State, after: State) -> Bool {
  none_is_early = after.statements.all_changes(
    before.statements,
    ((customer, first_day), _, now) => {
      quarter = now?.quarter else return true
      (starts, _) = after.contract_on(customer, first_day) else return false
      quarter == quarter_of(starts, first_day)
        and quarter.first_day == first_day
        and closes(before, after, customer, quarter.last_day)
    },
  )

  none_is_early and all_closed_days(before, after, (customer, starts, day) => {
    quarter = quarter_of(starts, day)
    day < quarter.last_day or after.statements.has((customer, quarter.first_day))
  })
}

// Returns whether `rule` is true of each day that the change closed, given its customer and the
// first day of its contract.
fn all_closed_days(
  before: State,
  after: State,
  rule: fn(Str, time.Date, time.Date) -> Bool,
) -> Bool {
  after.contracts.all_changes(before.contracts, ((customer, starts), was, now) => {
    earlier = was else return true
    now?.open_day == some(earlier.open_day)
      or now is none
      or rule(customer, starts, earlier.open_day)
  })
}

fn closes(before: State, after: State, customer: Str, day: time.Date) -> Bool {
  not before.is_closed(customer, day) and after.is_closed(customer, day)
}

pub fn statements_follow_from_days(before: State, after: State) -> Bool {
  after.statements.all_changes(before.statements, ((customer, first_day), _, now) => {
    Statement { quarter, currency, seat_price_cents, days_in_year, totals, .. } =
      now else return true
    (starts, Contract { terms, .. }) = before.contract_on(customer, first_day) else return false
    records =
      after.days.all().from((customer, first_day)).through((customer, quarter.last_day)).values()
    counts = records.map(it => it.count)
    credit = credit_before(after, customer, starts, first_day)
    owed = totals.billable_days - totals.prepaid_days - credit

    counts.size == quarter.days()
      and totals.prepaid_days == counts.sum(it => it.seats)
      and totals.billable_days == counts.sum(it => it.full_members)
      and totals.extra_days == counts.sum(it => max(it.full_members - it.seats, 0))
      and totals.unused_days == counts.sum(it => max(it.seats - it.full_members, 0))
      and totals.credit_days_before == credit
      and totals.credit_days_after == max(-owed, 0)
      and totals.charged_days == max(owed, 0)
      and currency == terms.currency
      and seat_price_cents == terms.seat_price_cents
      and days_in_year == contract_year(starts).days()
      and totals.amount_due_cents == totals.charged_days * seat_price_cents / days_in_year
  })
}

// Returns what was left over by the contract's last statement to begin before `day`.
fn credit_before(state: State, customer: Str, starts: time.Date, day: time.Date) -> Int {
  issued = state.statements.all().from((customer, starts)).before((customer, day)).values()
  issued.last()?.totals.credit_days_after else 0
}

// ---- Contracts ----

pub fn terms_are_set_by_operator(before: State, after: State, role: Int) -> Bool {
  after.contracts.all_changes(before.contracts, (_, was, now) => {
    role == operator_role or was?.terms == now?.terms
  })
}

pub fn contracts_are_apart(before: State, after: State) -> Bool {
  after.contracts.all_changes(before.contracts, ((customer, starts), was, _) => {
    was is not none or after.contracts.all().under(customer).keys().all(((_, other)) => {
      other == starts or not contract_year(other).overlaps(contract_year(starts))
    })
  })
}

// Terms are refused if their last day's window would start after that of a later day that's saved,
// since that day is final.
pub fn terms_suit_later_days(before: State, after: State) -> Bool {
  after.contracts.all_changes(before.contracts, ((customer, starts), was, now) => {
    contract = now else return true
    ends = contract_year(starts).last_day
    if was?.terms == some(contract.terms) or after.days.has((customer, ends)) { return true }

    from = contract.terms.policy().window(ends).from
    later = after.days.all().under(customer).after((customer, ends)).limit(1).to_list()
    later.all((((_, next), it)) => from <= it.policy.window(next).from)
  })
}

// The seats that a day was counted with have been paid for, to the end of the contract's year.
pub fn counted_seats_are_kept(before: State, after: State) -> Bool {
  after.contracts.all_changes(before.contracts, ((customer, starts), was, now) => {
    contract = now else return true
    if was?.terms == some(contract.terms) { return true }

    // The latest day to be counted is the open one, if that has begun, or else the one before.
    day_before = contract.open_day.plus_days(-1) else return false
    counted = [day_before, contract.open_day]
      .filter(day => contract_year(starts).has(day))
      .filter_map(day => after.days.get((customer, day)))

    latest = counted.last() else return true
    latest.count.seats <= contract.terms.seats
  })
}

// A contract never goes back a day, and isn't added or removed once its first day has begun.
pub fn no_day_reopens(before: State, after: State) -> Bool {
  after.contracts.all_changes(before.contracts, (key, was, now) => match (was, now) {
    (some(earlier), some(later)) => earlier.open_day <= later.open_day
    else => not after.days.has(key)
  })
}

// A contract begins at its first day, and moves past a day only when everyone has been counted.
pub fn days_close_in_turn(before: State, after: State) -> Bool {
  after.contracts.all_changes(before.contracts, ((customer, starts), was, now) => {
    later = now else return true
    earlier = was else return later.open_day == starts and later.next_person == 0
    day = earlier.open_day
    people =
      after.people.all_by(it => it.number).under(customer).from((customer, earlier.next_person))
    passed = match time.days_between(day, later.open_day) {
      0 => people.before((customer, later.next_person)).to_list()
      1 if later.next_person == 0 and after.days.has((customer, day)) => people.to_list()
      else => return false
    }

    passed.all(((key, it)) => day < it.first_day or after.entries.has((customer, day, key.1)))
  })
}

// Otherwise a wrong credit would go unnoticed until it held up the next statement.
pub fn credit_is_carried(before: State, after: State) -> Bool {
  after.contracts.all_changes(before.contracts, ((customer, starts), _, now) => {
    contract = now else return true
    contract.credit_days == credit_before(after, customer, starts, contract.open_day)
  })
}

// ---- Warnings ----

// A warning is issued as its day closes, if and only if it's due, and never changes.
pub fn warnings_match_days(before: State, after: State) -> Bool {
  are_timely = after.warnings.all_changes(before.warnings, ((customer, day), was, _) => {
    was is none and closes(before, after, customer, day)
  })

  are_timely and all_closed_days(before, after, (customer, starts, day) => {
    record = after.days.get((customer, day)) else return false
    day_before = after.days.get((customer, day.plus_days(-1) else return false))
    level_before = if day == starts { Level.below } else { day_before?.level() else return false }
    is_due = Int(record.level()) > Int(level_before)
    warning = after.warnings.get((customer, day)) else return not is_due
    is_due
      and warning.level == record.level()
      and warning.seats == record.count.seats
      and warning.full_members == record.count.full_members
  })
}
