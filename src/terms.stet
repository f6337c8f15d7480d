// What an annual contract says, and how its year divides into quarters.
import json { Json }
import time
import ./standing { DormantAfterDays, FreeGuestProjects, Policy }

pub type Seats = Int where 0 <= it <= 10_000_000
pub type Price = Int where 0 <= it <= 10_000_000_000
pub type Percent = Int where 1 <= it <= 100

pub type Currency = Text
  where it.size == 3 and it.bytes.all(b => b is 'A'..='Z'),
    "must be three capital letters, such as USD"

// `seat_price_cents` is the price of one seat for the whole year, in hundredths of the currency.
pub data Terms {
  seats: Seats,
  seat_price_cents: Price,
  currency: Currency,
  dormant_after_days: DormantAfterDays = 30,
  free_guest_projects: FreeGuestProjects = 2,
  warn_at_percent: Percent = 90,
}

pub Terms is Json

pub fn Terms.policy(self) -> Policy {
  Policy { dormant_after_days: @dormant_after_days, free_guest_projects: @free_guest_projects }
}

// What an operator sends, to add a contract or to amend it.
pub data GivenTerms {
  seats: Seats,
  seat_price_cents: Price,
  currency: Currency,
  dormant_after_days: DormantAfterDays?,
  free_guest_projects: FreeGuestProjects?,
  warn_at_percent: Percent?,
}

pub GivenTerms is Json { null_is_none = false }

// `agreed` is the contract's terms so far. A new contract has none, and gets the defaults.
pub fn GivenTerms.applied_to(self, agreed: Terms?) -> Terms {
  // An amendment changes only the terms that it gives.
  claim if agreed is some(was) {
    (@dormant_after_days is not none or result.dormant_after_days == was.dormant_after_days)
      and (@free_guest_projects is not none
        or result.free_guest_projects == was.free_guest_projects)
      and (@warn_at_percent is not none or result.warn_at_percent == was.warn_at_percent)
  }

  // Each term that's given is taken.
  claim result.seats == @seats and result.seat_price_cents == @seat_price_cents
  claim result.currency == @currency
  claim if @dormant_after_days is some(days) { result.dormant_after_days == days }
  claim if @free_guest_projects is some(projects) { result.free_guest_projects == projects }
  claim if @warn_at_percent is some(percent) { result.warn_at_percent == percent }

  GivenTerms { seats, seat_price_cents, currency, .. } = self
  kept = agreed else Terms { seats, seat_price_cents, currency }
  Terms {
    seats,
    seat_price_cents,
    currency,
    dormant_after_days: @dormant_after_days else kept.dormant_after_days,
    free_guest_projects: @free_guest_projects else kept.free_guest_projects,
    warn_at_percent: @warn_at_percent else kept.warn_at_percent,
  }
}

pub type StartDate = time.Date where 2000 <= it.year <= 2999

// A run of days, including both ends.
pub data Period { first_day: time.Date, last_day: time.Date }

pub fn Period.has(self, day: time.Date) -> Bool { @first_day <= day <= @last_day }
pub fn Period.days(self) -> Int { time.days_between(@first_day, @last_day) + 1 }

pub fn Period.overlaps(self, other: Period) -> Bool {
  @first_day <= other.last_day and other.first_day <= @last_day
}

pub fn contract_year(starts: time.Date) -> Period { months_of(starts, 0, 12) }

// Returns the quarter that has `day`, which has to be in the contract's year.
pub fn quarter_of(starts: time.Date, day: time.Date) -> Period {
  claim result.has(day)
  claim result == months_of(starts, 0, 3)
    or result == months_of(starts, 3, 6)
    or result == months_of(starts, 6, 9)
    or result == months_of(starts, 9, 12)
  claim starts <= result.first_day and result.last_day <= contract_year(starts).last_day

  quarters = [0, 3, 6, 9].map(month => months_of(starts, month, month + 3))
  quarters.first_where(it => it.has(day)) else panic("the day is in the contract's year")
}

// No day is in two of a contract's quarters, so it can't be on two statements.
pub proof fn quarters_never_overlap(starts: StartDate, day: time.Date, other: time.Date) {
  claim if quarter_of(starts, day) returns one {
    if quarter_of(starts, other) returns another { one == another or not one.overlaps(another) }
  }

  prove months_of(starts, 0, 3).last_day < months_of(starts, 3, 6).first_day
  prove months_of(starts, 3, 6).last_day < months_of(starts, 6, 9).first_day
  prove months_of(starts, 6, 9).last_day < months_of(starts, 9, 12).first_day
  prove months_of(starts, 3, 6).first_day < months_of(starts, 6, 9).first_day
  prove months_of(starts, 6, 9).first_day < months_of(starts, 9, 12).first_day
}

// Both ends are counted from the start, so a short month doesn't move the quarters after it.
fn months_of(starts: time.Date, from: Int, until: Int) -> Period {
  first_day = starts.plus_months(from) else panic("a contract starts before the year 3000")
  last_day =
    starts.plus_months(until)?.plus_days(-1) else panic("a contract starts before the year 3000")
  Period { first_day, last_day }
}
