// The stored data. state_rules.stet has the rules that every change to it has to pass.
part state_rules

import error
import time
import server/saved_state { Tx }
import server/store
import ./audit
import ./headcount { Headcount, Level }
import ./settlement { Settlement }
import ./standing { Activity, Policy, Removal, Standing }
import ./terms { Percent, Period, Terms, contract_year }

// The operator chooses a customer's id, so that the product can use the one it already has.
pub type CustomerId = Text where is_customer_id(it), "must be 1 to 64 letters, digits, - or _"

fn is_customer_id(id: Str) -> Bool {
  1 <= id.size <= 64 and id.bytes.all(b => b.is_letter() or b.is_digit() or b is '-' | '_')
}

pub type CustomerName = Text where 1 <= it.size <= 200
pub data Customer { name: CustomerName }

pub type KeyRole = admin | finance

// A credential for someone at a customer. `hash` is its token's, since the token isn't stored.
pub data Key { email: Text, role: KeyRole, hash: Text }
pub data KeyIndexes { hash: store.Index<Text> }

pub KeyIndexes is store.Indexes<(Text, Text), Key> {
  fn add_keys(edit self, _id: (Text, Text), key: Key) { @hash.add_unique(key.hash) }
}

// `open_day` is the first day that isn't closed, and the people numbered below `next_person` have
// been classed for it. `credit_days` is what the last statement left over.
pub data Contract { terms: Terms, open_day: time.Date, next_person: Int = 0, credit_days: Size = 0 }
pub data ContractIndexes { next_step: store.Due }

// How long after midnight the product has to finish reporting a day.
const reporting_grace = 6h

// Returns when the open day is due to close, or none once the year that `starts` has all closed.
pub fn Contract.closes_at(self, starts: time.Date) -> Moment? {
  if not contract_year(starts).has(@open_day) { return none }
  @open_day.start_of_day() + 24h + reporting_grace
}

pub ContractIndexes is store.Indexes<(Text, time.Date), Contract> {
  fn add_keys(edit self, key: (Text, time.Date), contract: Contract) {
    closes_at = contract.closes_at(key.1) else return

    // A step has to move its time on, which also lets other customers' steps go between.
    @next_step.add(closes_at + 1ms * contract.next_person)
  }
}

// A customer's day, with the terms that it was counted under.
pub data DayRecord { policy: Policy, warn_at_percent: Percent, count: Headcount }

pub fn DayRecord.level(self) -> Level { @count.level(@warn_at_percent) }

pub data Warning { level: Level, seats: Int, full_members: Int, issued_at: Moment }

// A warning whose mail waits for its contract to catch up. `readers` are the administrators'
// addresses as it was issued.
pub data HeldWarning { day: time.Date, readers: List<Text> }

// One person's part in a day.
pub data Entry { standing: Standing, is_extra: Bool }

// `dormant` finds the days on which an address was listed as dormant, by customer and then by date.
pub data EntryIndexes { dormant: store.Index<Text> }

pub EntryIndexes is store.Indexes<(Text, time.Date, Text), Entry> {
  fn add_keys(edit self, key: (Text, time.Date, Text), entry: Entry) {
    if entry.standing.class is :dormant { @dormant.add(key.2) }
  }
}

pub data Statement {
  quarter: Period,
  issued_at: Moment,
  currency: Text,
  seat_price_cents: Int,
  days_in_year: Int,
  totals: Settlement,
}

// One person's part in a quarter. It grows as the days close, so issuing a statement is a small
// change however many people there are. `extra_days` are some of the `billable_days`.
pub data Line {
  billable_days: Int = 0,
  extra_days: Int = 0,
  free_guest_days: Int = 0,
  dormant_days: Int = 0,
}

// A customer, and the address under which one of its people is stored.
pub type PersonKey = (Text, Text)

// `number` counts a customer's people from 0, in the order that they were first reported.
// `first_day` is the date of their earliest activity.
pub data Person { number: Int, first_day: time.Date }
pub data PersonIndexes { number: store.Index<(Text, Int)> }

pub PersonIndexes is store.Indexes<(Text, Text), Person> {
  fn add_keys(edit self, key: (Text, Text), person: Person) {
    @number.add_unique((key.0, person.number))
  }
}

// A person's activity is grouped by what it can make them, so that classing them never has to read
// through views that make no difference.
pub type ActivityKind = as_member | guest_edit | guest_view

pub table kind_of(role: standing.Role, action: standing.Action) -> ActivityKind {
  :member | _     => :as_member
  :guest  | :edit => :guest_edit
  :guest  | :view => :guest_view
}

// A customer, an address, the name of an ActivityKind, a date, a workspace and a project.
pub type ActivityKey = (Text, Text, Text, time.Date, Text, Text)

pub fn activity_key(whose: PersonKey, activity: Activity) -> ActivityKey {
  kind = kind_of(activity.role, activity.action)
  (whose.0, whose.1, kind.name, time.date(activity.at), activity.workspace, activity.project)
}

// A customer, an address, a date, a workspace and the name of a Change. No workspace has an empty
// name, so that stands for all of them.
pub type RemovalKey = (Text, Text, time.Date, Text, Text)

pub fn removal_key(whose: PersonKey, removal: Removal) -> RemovalKey {
  (whose.0, whose.1, time.date(removal.at), removal.workspace else "", removal.change.name)
}

// The roles that sign-in gives to callers.
pub const customer_role = 1
pub const product_role = 2
pub const operator_role = 3

pub type State {
  pub customers: store.Table<Text, Customer> = store.Table(),

  // By customer and the key's id.
  pub keys: store.Table<(Text, Text), Key, store.InMemory, KeyIndexes> = store.Table(),

  // By customer and the contract's first day.
  pub contracts: store.Table<(Text, time.Date), Contract, store.InMemory, ContractIndexes> =
    store.Table(),

  // By customer and normalized email address. No workspace is in the key, so a person has one row.
  pub people: store.Table<(Text, Text), Person, store.InMemory, PersonIndexes> = store.Table(),
  pub activity: store.Table<ActivityKey, Activity, store.OnDisk> = store.Table(),

  // An address may have removals without being in `people`.
  pub removals: store.Table<RemovalKey, Removal, store.OnDisk> = store.Table(),

  // The latest day of each address's removals. Most have none in a window, and this saves looking
  // for them on the disk.
  pub last_removed: store.Table<(Text, Text), time.Date> = store.Table(),

  // By customer and day, and then by person, so nobody can be in a day twice.
  pub days: store.Table<(Text, time.Date), DayRecord> = store.Table(),
  pub entries: store.Table<(Text, time.Date, Text), Entry, store.OnDisk, EntryIndexes> =
    store.Table(),
  pub warnings: store.Table<(Text, time.Date), Warning> = store.Table(),

  // By customer and the contract's first day, so a later warning takes an earlier one's place.
  pub held_warnings: store.Table<(Text, time.Date), HeldWarning> = store.Table(),

  // By customer and the quarter's first day, and then by person.
  pub statements: store.Table<(Text, time.Date), Statement> = store.Table(),
  pub lines: store.Table<(Text, time.Date, Text), Line, store.OnDisk> = store.Table(),
}

pub State is store.Tables

// Returns the contract whose year has that day, along with its first day.
pub fn State.contract_on(self, customer: Str, day: time.Date) -> (time.Date, Contract)? {
  latest = @contracts.all().under(customer).through((customer, day)).reversed().limit(1).to_list()
  ((_, starts), contract) = try latest.first()
  if contract_year(starts).has(day) { (starts, contract) } else { none }
}

pub fn State.is_closed(self, customer: Str, day: time.Date) -> Bool {
  @contract_on(customer, day) is some((_, contract)) and day < contract.open_day
}

pub const database = saved_state.Database<State>.new()
