// The daily job, which makes each person's class for a day final, and issues a statement after a
// quarter's last day.
import time
import server/http
import server/jobs
import server/saved_state { Tx }
import ./history { standing_of }
import ./notices { Notice }
import ./settlement { settle }
import ./standing { Policy }
import ./state {
  Contract, DayRecord, Entry, Line, Person, PersonKey, State, Statement, Warning, database,
}
import ./terms { Period, Terms, contract_year, quarter_of }
import ./windows { begin_day }

pub fn add_job(edit router: http.Router<Text>) {
  router.background(
    () => jobs.when_due(database, state => state.contracts.times(it => it.next_step), run_step)
  )
}

fn run_step(edit state: State, edit tx: Tx, key: (Text, time.Date)) {
  (customer, starts) = key
  issued = step(edit state, customer, starts, tx.now, people_per_step)
  for notice in issued {
    match notice {
      :warning(day) => notices.hold_warning(edit state, customer, starts, day)
      :statement(quarter) => notices.queue_statement(state, edit tx, customer, quarter)
    }
  }

  // Of the days that are due at once, as after backdating, only the latest warning is mailed.
  contract = state.contracts.get(key) else panic("a step keeps its contract")
  is_behind = contract.closes_at(starts) is some(due) and due <= tx.now
  if not is_behind {
    notices.queue_held_warning(edit state, edit tx, customer, starts)
  }
}

// Other writers wait for a step, so a large customer's day takes several.
const people_per_step = 250
const activity_rows_per_step = 50_000

// Classes up to `batch` more people on the contract's open day, and closes the day after the last.
// Returns the warning and the statement that this issued, if any.
pub fn step(
  edit state: State,
  customer: Str,
  starts: time.Date,
  now: Moment,
  batch: Int,
) -> List<Notice> {
  var contract = state.contracts.get((customer, starts)) else panic("a contract that's due exists")
  day = contract.open_day
  quarter = quarter_of(starts, day)

  // The whole day is counted under the terms that it was begun with.
  var record = state.days.get((customer, day)) else begin_day(state, customer, day, contract.terms)

  people = next_people(state, customer, contract, record.policy, batch)
  for (whose, person) in people {
    standing = standing_of(state, whose, person, record.policy, day) else continue
    is_extra = record.count.add(standing.class)
    entry = Entry { standing, is_extra }
    state.entries.insert((customer, day, whose.1), entry)

    line_key = (customer, quarter.first_day, whose.1)
    state.lines.put(line_key, with_day(state.lines.get(line_key) else Line {}, entry))
  }

  state.days.put((customer, day), record)
  contract.next_person += people.size
  state.contracts.put((customer, starts), contract)
  if contract.next_person < state.people.count_under(customer) { return [] }
  close_day(edit state, customer, starts, contract, record, now)
}

// Returns up to `batch` of the people who have yet to be classed, but fewer if they could take
// long.
fn next_people(
  state: State,
  customer: Str,
  contract: Contract,
  policy: Policy,
  batch: Int,
) -> List<(PersonKey, Person)> {
  waiting =
    state.people.all_by(it => it.number).under(customer).from((customer, contract.next_person))

  var people = List<(PersonKey, Person)>(), rows = 0
  for row in waiting.limit(batch) {
    people.push((row.key(), row.value()))
    rows += history.rows_to_class(state, row.key(), policy, contract.open_day)
    if rows >= activity_rows_per_step { break }
  }

  people
}

fn close_day(
  edit state: State,
  customer: Str,
  starts: time.Date,
  take contract: Contract,
  record: DayRecord,
  now: Moment,
) -> List<Notice> {
  day = contract.open_day
  var issued = List<Notice>()
  if is_worse_than_day_before(state, customer, starts, day, record) {
    (seats, full_members) = (record.count.seats, record.count.full_members)
    warning = Warning { level: record.level(), seats, full_members, issued_at: now }
    state.warnings.insert((customer, day), warning)
    issued.push(:warning(day))
  }

  quarter = quarter_of(starts, day)
  if day == quarter.last_day {
    statement = statement_for(state, customer, starts, contract, quarter, now)
    contract.credit_days = statement.totals.credit_days_after
    state.statements.insert((customer, quarter.first_day), statement)
    issued.push(:statement(quarter.first_day))
  }

  contract.open_day = day.plus_days(1) else panic("a contract ends before 9999")
  contract.next_person = 0
  state.contracts.put((customer, starts), contract)
  issued
}

fn with_day(take line: Line, entry: Entry) -> Line {
  if entry.is_extra { line.extra_days += 1 }
  match entry.standing.class {
    :full_member => line.billable_days += 1
    :free_guest => line.free_guest_days += 1
    :dormant => line.dormant_days += 1
  }

  line
}

// A count that stays high gets one warning, and not one a day. A new contract starts afresh.
fn is_worse_than_day_before(
  state: State,
  customer: Str,
  starts: time.Date,
  day: time.Date,
  record: DayRecord,
) -> Bool {
  if day == starts { return record.level() is not :below }
  earlier = day.plus_days(-1) else panic("a contract starts after the year 0")
  before = state.days.get((customer, earlier)) else panic("a contract's days are closed in order")
  Int(record.level()) > Int(before.level())
}

fn statement_for(
  state: State,
  customer: Str,
  starts: time.Date,
  contract: Contract,
  quarter: Period,
  now: Moment,
) -> Statement {
  counts = quarter.first_day.through(quarter.last_day).map(day => {
    state.days.get((customer, day))?.count else panic("a quarter's days are closed in order")
  })

  Terms { seat_price_cents, currency, .. } = contract.terms
  days_in_year = contract_year(starts).days()
  totals = settle(counts, contract.credit_days, seat_price_cents, days_in_year)
  Statement { quarter, issued_at: now, currency, seat_price_cents, days_in_year, totals }
}
