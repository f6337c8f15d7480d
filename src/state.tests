// These tests break each rule in `State.rules` on purpose. The routes never do, so nothing else
// would notice if a rule were weakened or removed.

import ./closing
import ./recording
import ./standing { Class }

// Returns the first rule that a caller with this role would break by the edit.
fn broken_rule(before: State, role: Int, make_edit: fn(edit State)) -> Text? {
  var after = copy before, tx = saved_state.fake_tx("someone", Moment.epoch(), role: role)
  make_edit(edit after)
  saved_state.run_rules(before, after, edit tx)
  tx.broken_rule.map(rule => "{rule.text()}")
}

fn is_allowed(before: State, role: Int, make_edit: fn(edit State)) -> Bool {
  broken_rule(before, role, make_edit) is none
}

test "only an operator sets up customers and keys" {
  role = each(0..=operator_role)
  is_added = is_allowed(State {}, role, state => state.customers.put("a", Customer { name: "A" }))
  expect is_added == (role == operator_role)

  key = Key { email: "ann@a.example", role: :admin, hash: "00" }
  is_issued = is_allowed(State {}, role, state => state.keys.put(("a", "1"), key))
  expect is_issued == (role == operator_role)
}

const march_1 = time.Date { year: 2027, month: 3, day: 1 }

fn an_edit() -> Activity {
  Activity {
    at: march_1.start_of_day(),
    workspace: "w",
    project: "p",
    role: :member,
    action: :edit,
  }
}

fn with_ann() -> State {
  var state = State {}
  state.people.insert(("a", "ann"), Person { number: 0, first_day: march_1 })
  state.activity.insert(activity_key(("a", "ann"), an_edit()), an_edit())
  state
}

test "only the product adds activity, and nobody alters it" {
  (role, key) = (each(0..=operator_role), activity_key(("a", "ann"), an_edit()))
  is_added = is_allowed(State {}, role, state => {
    state.people.put(("a", "ann"), Person { number: 0, first_day: march_1 })
    state.activity.put(key, an_edit())
  })

  expect is_added == (role == product_role)
  expect not is_allowed(with_ann(), role, state => state.activity.remove(key))
}

fn a_removal() -> Removal {
  Removal { workspace: "w", change: :removed, at: an_edit().at, reported_at: an_edit().at }
}

test "only the product adds a removal, and nobody alters it" {
  (role, key) = (each(0..=operator_role), removal_key(("a", "ann"), a_removal()))
  is_added = is_allowed(State {}, role, state => {
    _ = recording.record_removal(edit state, "a", "ann@a.example", a_removal())
  })

  expect is_added == (role == product_role)

  var before = State {}
  before.removals.insert(key, a_removal())
  later = Removal { ..a_removal(), at: a_removal().at + 1h }
  expect not is_allowed(before, role, state => state.removals.put(key, later))
  expect not is_allowed(before, role, state => state.removals.remove(key))
}

test "a removal is kept where it's looked for" {
  rule = "a removal is kept where it's looked for"
  var before = State {}
  for address in ["ann", "Ann"] { before.last_removed.insert(("a", address), march_1) }
  for key in [
    removal_key(("a", "Ann"), a_removal()),
    removal_key(("a", "ann"), Removal { ..a_removal(), workspace: none }),
    removal_key(("a", "ann"), Removal { ..a_removal(), change: :made_guest }),
    removal_key(("a", "ann"), Removal { ..a_removal(), at: a_removal().at - 1ms }),
  ] {
    expect broken_rule(before, product_role, state => state.removals.put(key, a_removal())) == rule
  }

  later = Removal { ..a_removal(), at: march_2.start_of_day() }
  for (address, removal) in [("bo", a_removal()), ("ann", later)] {
    key = removal_key(("a", address), removal)
    expect broken_rule(before, product_role, state => state.removals.put(key, removal)) == rule
  }

  sooner = time.Date { ..march_1, month: 2 }
  expect broken_by_job(before, state => state.last_removed.put(("a", "ann"), sooner)) == rule
  expect broken_by_job(before, state => state.last_removed.remove(("a", "ann"))) == rule
}

test "a person keeps their number" {
  renumbered = Person { number: 1, first_day: march_1 }
  expect not is_allowed(
    with_ann(),
    product_role,
    state => state.people.put(("a", "ann"), renumbered),
  )
  expect not is_allowed(with_ann(), product_role, state => state.people.remove(("a", "ann")))
}

test "a person is listed once" {
  (address, number, first_day) = each(
    ("Ann", 1, march_1),
    ("ann ", 1, march_1),
    ("bo", 2, march_1),
    ("bo", -1, march_1),
    ("ann", 0, march_2),
  )

  expect broken_rule(with_ann(), product_role, state => {
    state.people.put(("a", address), Person { number, first_day })
  }) == "a person is listed once"
}

test "no invisible character makes a new person" {
  key: (Text, Text) = ("a", "an\u{ad}n")
  person = Person { number: 0, first_day: march_1 }
  rule = "no invisible character makes a new person"

  // That another customer has the spelling makes no difference.
  var before = State {}
  before.people.insert(("b", key.1), person)
  expect broken_rule(before, product_role, state => state.people.put(key, person)) == rule
  expect broken_rule(before, product_role, state => state.last_removed.put(key, march_1)) == rule

  var with_activity = State {}, with_removal = State {}
  with_activity.people.insert(key, person)
  with_removal.last_removed.insert(key, march_1)
  expect is_allowed(with_activity, product_role, state => state.last_removed.put(key, march_1))
  expect is_allowed(with_removal, product_role, state => state.people.put(key, person))
}

test "activity is kept where it's looked for" {
  guests = Activity { ..an_edit(), role: :guest }
  too_soon = Activity { ..an_edit(), at: an_edit().at - 1ms }
  for (key, activity) in [
    (activity_key(("a", "ann"), guests), an_edit()),
    (activity_key(("a", "bo"), guests), guests),
    (activity_key(("b", "ann"), guests), guests),
    (activity_key(("a", "ann"), too_soon), too_soon),
  ] {
    expect broken_rule(with_ann(), product_role, state => state.activity.put(key, activity))
      == "activity is kept where it's looked for"
  }
}

fn a_contract() -> Contract {
  Contract { terms: Terms { seats: 1, seat_price_cents: 100, currency: "USD" }, open_day: march_1 }
}

test "only an operator sets a contract's terms" {
  role = each(0..=operator_role)
  is_added = is_allowed(State {}, role, state => state.contracts.put(("a", march_1), a_contract()))
  expect is_added == (role == operator_role)
}

// Ann has one edit, and no day of the contract is closed.
fn with_contract() -> State {
  var state = with_ann()
  state.contracts.insert(("a", march_1), a_contract())
  state
}

fn close_a_day(edit state: State) {
  _ = closing.step(edit state, "a", march_1, Moment.epoch(), batch: 10)
}

fn with_closed_day() -> State {
  var state = with_contract()
  close_a_day(edit state)
  state
}

// Returns the rule that the daily job would break by this edit.
fn broken_by_job(before: State, make_edit: fn(edit State)) -> Text? {
  broken_rule(before, 0, make_edit)
}

test "closing a day breaks no rule" {
  expect broken_by_job(with_contract(), close_a_day) is none
  expect broken_by_job(with_closed_day(), close_a_day) is none
}

test "a closed day never changes" {
  dormant = Entry { standing: Standing { class: :dormant }, is_extra: false }
  change = each(0..4)
  broken = broken_by_job(with_closed_day(), state => match change {
    0 => state.entries.put(("a", march_1, "ann"), dormant)
    1 => state.entries.put(("a", march_1, "bo"), dormant)
    2 => state.days.remove(("a", march_1))
    else => state.contracts.put(("a", march_1), a_contract())
  })

  expect broken == "a closed day never changes"
  expect not is_allowed(
    with_closed_day(),
    operator_role,
    state => state.contracts.remove(("a", march_1)),
  )
}

const march_2 = time.Date { ..march_1, day: 2 }
const june_1 = time.Date { ..march_1, month: 6 }

fn a_day(dormant_after_days: Int) -> DayRecord {
  policy = Policy { dormant_after_days, free_guest_projects: 2 }
  DayRecord { policy, warn_at_percent: 90, count: Headcount(1) }
}

test "a day's window never starts before an earlier day's" {
  rule = "a day's window never starts before an earlier day's"
  expect broken_by_job(with_closed_day(), state => state.days.put(("a", march_2), a_day(32)))
    == rule

  expect beginning_renewal_with(32) == rule
}

test "a day's window is cut short only as far as an earlier day's requires" {
  rule = "a day's window is cut short only as far as an earlier day's requires"
  for (before, day) in [(with_contract(), march_1), (with_closed_day(), march_2)] {
    expect broken_by_job(before, state => state.days.put(("a", day), a_day(29))) == rule
  }

  expect beginning_renewal_with(30) == rule
  expect beginning_renewal_with(31) is none
}

// Returns the rule that's broken if a renewal with 90 days begins with this window, while the year
// before, which has 30, is still to be closed.
fn beginning_renewal_with(dormant_after_days: Int) -> Text? {
  var before = with_contract()
  starts = time.Date { ..march_1, year: 2028 }
  terms = Terms { ..a_contract().terms, dormant_after_days: 90 }
  before.contracts.insert(("a", starts), Contract { terms, open_day: starts })
  broken_by_job(before, state => state.days.put(("a", starts), a_day(dormant_after_days)))
}

test "a contract's terms suit the days that were billed after it" {
  var before = with_contract()
  before.days.insert(("a", time.Date { ..march_1, year: 2028 }), a_day(31))

  window = each(29, 30, 31)
  is_amended = is_allowed(before, operator_role, state => {
    _ = state.contracts.update(("a", march_1), it => { it.terms.dormant_after_days = window })
  })

  expect is_amended == (window >= 30)
}

test "no amendment takes away a seat that a day was counted with" {
  // The first day is closed, or has only begun to close.
  var before = with_contract()
  if each(false, true) { close_a_day(edit before) } else { count_ann(edit before) }

  seats = each(0, 1, 2)
  broken = broken_rule(before, operator_role, state => {
    _ = state.contracts.update(("a", march_1), it => { it.terms.seats = seats })
  })

  rule = "no amendment takes away a seat that a day was counted with"
  expect if seats == 0 { broken == rule } else { broken is none }
}

test "seats that an earlier release let be lowered don't hold up the job" {
  var before = with_closed_day()
  _ = before.contracts.update(("a", march_1), it => { it.terms.seats = 0 })
  expect broken_by_job(before, close_a_day) is none
}

test "a person is billed only on their own reported activity" {
  billed = Entry {
    standing: Standing { class: :full_member, evidence: [an_edit()] },
    is_extra: false,
  }

  expect broken_by_job(with_contract(), state => state.entries.put(("a", march_1, "bo"), billed))
    == "a person is billed only on their own reported activity"
}

test "a person is billed only on activity that's recent and enough" {
  rule = "a person is billed only on activity that's recent and enough"
  oldest = Activity { ..an_edit(), at: an_edit().at - 24h * 29 }
  latest = Activity { ..an_edit(), at: an_edit().at + 24h - 1ms }
  edits = ["p", "q", "r"].map(project => Activity { ..an_edit(), role: :guest, project })
  with_third = edits[..2] + [Activity { ..edits[0], workspace: "other" }]
  for enough in [[oldest], [latest], copy edits, with_third] { expect billing_on(enough) is none }

  expect billing_on([Activity { ..oldest, at: oldest.at - 1ms }]) == rule
  expect billing_on([Activity { ..latest, at: latest.at + 1ms }]) == rule
  expect billing_on(edits[..2]) == rule
  for third in [
    Activity { ..edits[0], at: oldest.at },
    Activity { ..edits[2], action: :view },
    Activity { ..edits[2], at: oldest.at - 1ms },
  ] {
    expect billing_on(edits[..2] + [third]) == rule
  }

  free = Entry { standing: Standing { class: each(Class.dormant, :free_guest) }, is_extra: true }
  expect broken_by_job(with_contract(), state => state.entries.put(("a", march_1, "bo"), free))
    == rule
}

// Returns the rule that's broken if Ann's day is closed on this activity, which really is hers.
// `dormant` is the key of an entry that already lists someone as that.
fn billing_on(
  evidence: [Activity],
  dormant: (Text, time.Date, Text)? = none,
  removed: (Text, Text, Removal)? = none,
) -> Text? {
  var before = with_contract()
  if removed is some((customer, person, removal)) {
    before.removals.put(removal_key((customer, person), removal), removal)
    before.last_removed.put((customer, person), time.date(removal.at))
  }

  if dormant is some(key) {
    before.entries.put(key, Entry { standing: Standing { class: :dormant }, is_extra: false })
  }

  for it in evidence { before.activity.put(activity_key(("a", "ann"), it), it) }
  broken_by_job(before, state => {
    close_a_day(edit state)
    _ = state.entries.update(("a", march_1, "ann"), it => { it.standing.evidence = evidence })
  })
}

test "someone who was dormant is billed only on what they did afterward" {
  rule = "someone who was dormant is billed only on what they did afterward"
  dormant_on = time.Date { ..march_1, month: 2, day: 20 }
  too_soon = Activity { ..an_edit(), at: dormant_on.start_of_day() + 24h - 1ms }
  afterward = Activity { ..an_edit(), at: dormant_on.start_of_day() + 24h }
  edits = ["p", "q"].map(project => Activity { ..an_edit(), role: :guest, project })
  with_third = edits + [Activity { ..too_soon, role: :guest, project: "r" }]

  anns = ("a", dormant_on, "ann")
  expect billing_on([afterward], dormant: anns) is none
  expect billing_on([too_soon], dormant: anns) == rule
  expect billing_on(with_third, dormant: anns) == rule
  for other in [("a", dormant_on, "anna"), ("b", dormant_on, "ann"), ("a", march_2, "ann")] {
    expect billing_on([too_soon], dormant: other) is none
  }
}

test "nobody is billed on activity that a removal cancelled or reduced" {
  rule = "nobody is billed on activity that a removal cancelled or reduced"
  earlier = Activity { ..an_edit(), at: an_edit().at - 36h }
  edits = ["p", "q"].map(project => Activity { ..an_edit(), role: :guest, project })
  with_third = edits + [Activity { ..earlier, role: :guest, project: "r" }]

  // The first and last moments of the days from the activity's to the one that's billed.
  (first, last) = (earlier.at - 12h, an_edit().at + 24h - 1ms)
  (workspace, change): (standing.Label?, standing.Change) =
    (each(some("w"), none), each(standing.Change.all))
  removal = Removal { ..a_removal(), workspace, change, at: each(first, last) }
  anns: (Text, Text, Removal) = ("a", "ann", removal)
  expect billing_on([earlier], removed: anns) == rule
  expect billing_on([an_edit()], removed: anns) is none

  broken = billing_on(with_third, removed: anns)
  expect if change is :removed { broken == rule } else { broken is none }

  others: List<(Text, Text, Removal)> = [
    ("a", "anna", removal),
    ("b", "ann", removal),
    ("a", "ann", Removal { ..removal, workspace: "other" }),
    ("a", "ann", Removal { ..removal, at: first - 1ms }),
    ("a", "ann", Removal { ..removal, at: last + 1ms }),
  ]

  for other in others { expect billing_on([earlier], removed: other) is none }
}

test "a day is counted under its contract's terms" {
  agreed = a_day(30)
  other = each(
    DayRecord { ..agreed, count: Headcount(0) },
    DayRecord { ..agreed, warn_at_percent: 100 },
    DayRecord { ..agreed, policy: Policy { ..agreed.policy, free_guest_projects: 1 } },
    a_day(31),
  )

  var before = with_contract()
  expect broken_by_job(before, state => state.days.put(("a", march_1), agreed)) is none
  if each(false, true) { before.days.put(("a", march_1), agreed) }
  expect broken_by_job(before, state => state.days.put(("a", march_1), other))
    == "a day is counted under its contract's terms"
}

test "a day's count is of named people" {
  expect broken_by_job(with_contract(), state => {
    close_a_day(edit state)
    _ = state.days.update(("a", march_1), record => { _ = record.count.add(:full_member) })
  }) == "a day's count is of named people"

  expect broken_by_job(with_contract(), state => {
    close_a_day(edit state)
    _ = state.entries.update(("a", march_1, "ann"), entry => { entry.is_extra = true })
  }) == "a day's count is of named people"
}

test "a person is counted on their own day" {
  var before = with_contract()
  before.contracts.insert(("b", march_1), a_contract())

  // Ann is counted at the other customer.
  expect broken_by_job(before, state => {
    count_ann(edit state)
    state.days.put(("b", march_1), state.days.get(("a", march_1)) else panic("it's begun"))
    state.days.put(("a", march_1), a_day(30))
  }) == "a person is counted on their own day"

  expect broken_by_job(before, state => {
    count_ann(edit state)
    _ = state.days.update(("a", march_1), it => { _ = it.count.add(each(:dormant, :free_guest)) })
  }) == "a person is counted on their own day"
}

// Closes the first day, but puts the contract back as if more people were still to be counted.
fn count_ann(edit state: State) {
  close_a_day(edit state)
  state.contracts.put(("a", march_1), a_contract())
  state.warnings.remove(("a", march_1))
}

test "a day goes on its own person's line" {
  anns = ("a", march_1, "ann")
  wrong = each(("a", march_1, "bo"), ("b", march_1, "ann"), ("a", june_1, "ann"))
  expect broken_by_job(with_contract(), state => {
    close_a_day(edit state)
    state.lines.put(wrong, state.lines.get(anns) else panic("she was counted"))
    state.lines.remove(anns)
  }) == "a day goes on its own person's line"
}

test "nor can a day be moved to another line later, or a free day be made up" {
  expect broken_by_job(with_closed_day(), state => {
    state.lines.put(("a", march_1, "ann"), Line {})
    state.lines.put(("a", march_1, "bo"), Line { billable_days: 1 })
  }) == "a day goes on its own person's line"

  free = each(Line { free_guest_days: 1 }, Line { dormant_days: 1 })
  expect broken_by_job(with_closed_day(), state => state.lines.put(("a", march_1, "bo"), free))
    == "a day goes on its own person's line"
}

fn with_statement() -> State {
  var state = with_contract()
  while state.statements.size() == 0 { close_a_day(edit state) }
  state
}

test "a statement never changes" {
  change = each(0..3)
  broken = broken_by_job(with_statement(), state => match change {
    0 => state.statements.remove(("a", march_1))
    1 => _ = state.statements.update(("a", march_1), it => { it.totals.amount_due_cents += 1 })
    else => state.lines.put(("a", march_1, "bo"), Line { dormant_days: 1 })
  })

  expect broken
    == if change < 2 {
      "a statement never changes"
    } else {
      "an issued statement's lines never change"
    }
}

test "a statement's lines add up to its days" {
  line = each(Line { billable_days: 1 }, Line { extra_days: 1 })
  expect broken_by_job(with_contract(), state => state.lines.put(("a", march_1, "bo"), line))
    == "a statement's lines add up to its days"
}

test "days close in turn, with everyone counted" {
  rule = "days close in turn, with everyone counted"
  begun_late = each(
    Contract { ..a_contract(), open_day: march_2 },
    Contract { ..a_contract(), next_person: 1 },
  )
  expect broken_rule(
    with_ann(),
    operator_role,
    state => state.contracts.put(("a", march_1), begun_late),
  ) == rule

  // Either way, Ann is passed over.
  expect broken_by_job(with_contract(), state => {
    state.days.put(("a", march_1), a_day(30))
    state.contracts.put(("a", march_1), begun_late)
  }) == rule

  change = each(0..3)
  expect broken_by_job(with_contract(), state => {
    close_a_day(edit state)
    _ = state.contracts.update(("a", march_1), it => match change {
      0 => it.open_day = time.Date { ..march_1, day: 3 }
      1 => it.next_person = 1
      else => it.open_day = time.Date { ..march_1, year: 2028 }
    })
  }) == rule
}

test "a day has a warning just if its level rose" {
  rule = "a day has a warning just if its level rose"
  near = Warning { level: :near, seats: 1, full_members: 1, issued_at: Moment.epoch() }
  expect with_closed_day().warnings.get(("a", march_1)) == some(near)

  wrong: Warning? = each(
    none,
    some(Warning { ..near, level: :over }),
    some(Warning { ..near, seats: 2 }),
    some(Warning { ..near, full_members: 2 }),
  )

  // That's refused whether it's done as the day closes, or afterward.
  is_afterward = each(false, true)
  expect broken_by_job(if is_afterward { with_closed_day() } else { with_contract() }, state => {
    if not is_afterward { close_a_day(edit state) }
    state.warnings.remove(("a", march_1))
    if wrong is some(warning) { state.warnings.put(("a", march_1), warning) }
  }) == rule

  expect broken_by_job(with_contract(), state => state.warnings.put(("a", march_1), near)) == rule
  expect broken_by_job(with_closed_day(), state => {
    close_a_day(edit state)
    state.warnings.put(("a", march_2), near)
  }) == rule
}

// The first quarter left 62 days of credit. Three people are then billable for 30 days, and the
// second quarter's last day is the next to close.
fn before_second_statement() -> State {
  var state = with_statement()
  for name in ["bo", "cy", "di"] {
    _ = recording.record(edit state, "a", "{name}@a.example", Activity {
      ..an_edit(),
      at: june_1.start_of_day(),
    })
  }

  for _ in 0..91 { close_a_day(edit state) }
  state
}

test "a statement is issued as its quarter closes" {
  (rule, before) = ("a statement is issued as its quarter closes", before_second_statement())
  var after = copy before
  close_a_day(edit after)
  issued = after.statements.get(("a", june_1)) else panic("that closed the quarter")

  expect broken_by_job(before, close_a_day) is none
  expect broken_by_job(before, state => state.statements.put(("a", june_1), issued)) == rule
  expect broken_by_job(before, state => {
    close_a_day(edit state)
    state.statements.remove(("a", june_1))
  }) == rule

  // A second statement for the same days would charge them twice.
  june_2 = time.Date { ..june_1, day: 2 }
  for first_day in [june_1, june_2] {
    again = Statement { ..issued, quarter: Period { ..issued.quarter, first_day } }
    expect broken_by_job(before, state => {
      close_a_day(edit state)
      state.statements.put(("a", june_2), again)
    }) == rule
  }
}

test "a statement follows from its days and the one before" {
  before = before_second_statement()
  for change in 0..12 {
    expect broken_by_job(before, state => {
      close_a_day(edit state)
      _ = state.statements.update(("a", june_1), it => match change {
        0 => {
          it.totals.prepaid_days += 1
          it.totals.credit_days_after += 1
        }
        1 => {
          it.totals.billable_days += 1
          it.totals.credit_days_after -= 1
        }
        2 => it.totals.extra_days += 1
        3 => it.totals.unused_days += 1
        4 => it.totals.credit_days_before += 1
        5 => it.totals.credit_days_after += 1
        6 => it.totals.charged_days += 1
        7 => it.totals.amount_due_cents += 1
        8 => it.currency = "EUR"
        9 => it.seat_price_cents += 1
        10 => it.days_in_year = 365
        else => {
          // This adds up, but loses the first quarter's credit.
          it.totals.credit_days_after -= it.totals.credit_days_before
          it.totals.credit_days_before = 0
        }
      })
    }) == "a statement follows from its days and the one before"
  }
}

test "a contract's credit is what its last statement left" {
  expect broken_by_job(with_statement(), state => {
    _ = state.contracts.update(("a", march_1), it => { it.credit_days = each(0, 61, 63) })
  }) == "a contract's credit is what its last statement left"
}
