// The rules that every change to the data has to pass, by the table that they guard. audit.stet
// works each one out, and state.tests breaks each. A `keeps_rule` is also proved of every route and
// job.
part of state

pub State is saved_state.Stored {
  keeps_jobs = true

  fn check_caller(self, user: saved_state.AppUser, _now: Moment) {
    hash = user.key_hash else return
    if @keys.find(it => it.hash, hash) is none { fail error.new(401, code: "key_revoked") }
  }

  // This runs after every change, whichever route or job made it. If a rule is broken, nothing is
  // saved, and the first that's broken is the one that's reported. That order decides a request's
  // reply only in `guard_contracts`. Elsewhere it decides which name is logged.
  fn rules(before: State, after: State, edit tx: Tx) {
    // A new table won't compile until it's listed here. Give it a guard below.
    State {
      customers: _,
      keys: _,
      people: _,
      activity: _,
      removals: _,
      last_removed: _,
      days: _,
      entries: _,
      lines: _,
      statements: _,
      contracts: _,
      warnings: _,
      held_warnings: _,  // These need no guard, since they're only mail that's yet to be queued.
    } = after

    added = audit.added_days(before, after)
    guard_customers_and_keys(before, after, edit tx)
    guard_people(before, after, edit tx)
    guard_activity(before, after, edit tx)
    guard_removals(before, after, edit tx)
    guard_days(before, after, edit tx)
    guard_entries(before, after, added, edit tx)
    guard_lines(before, after, added, edit tx)
    guard_statements(before, after, edit tx)
    guard_contracts(before, after, edit tx)
    guard_warnings(before, after, edit tx)

    // Only a function with such a line passes on its guards' `proved require`s, for each route and
    // job to prove.
    proved require true
  }
}

// One rule each, though several tables have a part in them.
const no_invisible_person: Literal = "no invisible character makes a new person"
const closed_days_are_final: Literal = "a closed day never changes"

fn guard_customers_and_keys(before: State, after: State, edit tx: Tx) {
  tx.guard_rule(
    "only an operator sets up customers and keys",
    audit.set_up_by_operator(before, after, tx.role),
  )
}

fn guard_people(before: State, after: State, edit tx: Tx) {
  kept_numbers = tx.keeps_rule("a person keeps their number", audit.numbers_are_kept(before, after))
  proved require kept_numbers

  tx.guard_rule("a person is listed once", audit.people_are_listed_once(before, after))
  tx.guard_rule(no_invisible_person, audit.new_people_are_visible(before, after))
}

fn guard_activity(before: State, after: State, edit tx: Tx) {
  tx.guard_rule(
    "only the product adds activity, and nobody alters it",
    audit.activity_is_added_by_product(before, after, tx.role),
  )

  can_be_found = audit.activity_can_be_found(before, after)
  kept_can_be_found = tx.keeps_rule("activity is kept where it's looked for", can_be_found)
  proved require kept_can_be_found
}

// This guards `last_removed` too.
fn guard_removals(before: State, after: State, edit tx: Tx) {
  tx.guard_rule(
    "only the product adds a removal, and nobody alters it",
    audit.removals_are_added_by_product(before, after, tx.role),
  )

  tx.guard_rule(
    "a removal is kept where it's looked for",
    audit.removals_can_be_found(before, after),
  )

  tx.guard_rule(no_invisible_person, audit.newly_removed_are_visible(before, after))
}

// `guard_entries` has the rules that tie a day's count to its people.
fn guard_days(before: State, after: State, edit tx: Tx) {
  tx.guard_rule(closed_days_are_final, audit.only_open_days_change(before, after))
  tx.guard_rule(
    "a day's window never starts before an earlier day's",
    audit.windows_move_forward(before, after),
  )

  tx.guard_rule(
    "a day is counted under its contract's terms",
    audit.days_follow_terms(before, after),
  )

  tx.guard_rule(
    "a day's window is cut short only as far as an earlier day's requires",
    audit.windows_are_cut_only_as_needed(before, after),
  )
}

fn guard_entries(before: State, after: State, added: audit.AddedDays, edit tx: Tx) {
  tx.guard_rule(closed_days_are_final, audit.entries_are_added_to_open_days(before, after))
  tx.guard_rule(
    "a person is billed only on their own reported activity",
    audit.evidence_was_reported(before, after),
  )

  tx.guard_rule(
    "a person is billed only on activity that's recent and enough",
    audit.evidence_is_enough(before, after),
  )

  tx.guard_rule(
    "someone who was dormant is billed only on what they did afterward",
    audit.evidence_follows_dormancy(before, after),
  )

  tx.guard_rule(
    "nobody is billed on activity that a removal cancelled or reduced",
    audit.evidence_outlasts_removals(before, after),
  )

  counts_add_up = audit.counts_add_up(before, after, added)
  kept_counts_add_up = tx.keeps_rule("a day's count is of named people", counts_add_up)
  proved require kept_counts_add_up

  tx.guard_rule("a person is counted on their own day", audit.counts_match_entries(before, after))
}

fn guard_lines(before: State, after: State, added: audit.AddedDays, edit tx: Tx) {
  tx.guard_rule(
    "an issued statement's lines never change",
    audit.issued_lines_are_final(before, after),
  )

  lines_add_up = audit.lines_add_up(before, after, added)
  kept_lines_add_up = tx.keeps_rule("a statement's lines add up to its days", lines_add_up)
  proved require kept_lines_add_up

  tx.guard_rule("a day goes on its own person's line", audit.lines_match_entries(before, after))
}

fn guard_statements(before: State, after: State, edit tx: Tx) {
  are_final = audit.statements_are_final(before, after)
  kept_are_final = tx.keeps_rule("a statement never changes", are_final)
  proved require kept_are_final

  tx.guard_rule(
    "a statement is issued as its quarter closes",
    audit.statements_are_timely(before, after),
  )

  tx.guard_rule(
    "a statement follows from its days and the one before",
    audit.statements_follow_from_days(before, after),
  )
}

fn guard_contracts(before: State, after: State, edit tx: Tx) {
  tx.guard_rule(
    "only an operator sets a contract's terms",
    audit.terms_are_set_by_operator(before, after, tx.role),
  )

  // A request may break the next two, and gets 409 with the message. Their order matters, since a
  // contract that overlaps another can also break the second, or a later rule, which gives 500.
  tx.guard_rule(
    "no day is under two contracts",
    audit.contracts_are_apart(before, after),
    message: "That overlaps another contract.",
  )

  tx.guard_rule(
    "a contract's terms suit the days that were billed after it",
    audit.terms_suit_later_days(before, after),
    message: "A later contract has been billed with a longer dormant_after_days, so these terms could charge for someone who was dormant.",
  )

  tx.guard_rule(
    "no amendment takes away a seat that a day was counted with",
    audit.counted_seats_are_kept(before, after),
  )

  tx.guard_rule(closed_days_are_final, audit.no_day_reopens(before, after))
  tx.guard_rule(
    "days close in turn, with everyone counted",
    audit.days_close_in_turn(before, after),
  )

  tx.guard_rule(
    "a contract's credit is what its last statement left",
    audit.credit_is_carried(before, after),
  )
}

fn guard_warnings(before: State, after: State, edit tx: Tx) {
  tx.guard_rule(
    "a day has a warning just if its level rose",
    audit.warnings_match_days(before, after),
  )
}
