// How a quarter is settled against the contract. Everything is counted in seat-days, and only the
// last step turns them into money.
import json { Json }
import ./headcount { Headcount }
import ./terms { Price }

// `extra_days` were used above the contracted number, and `unused_days` were prepaid and not used.
// The unused ones, with any credit from the year's earlier quarters, cancel extra ones. What
// remains of the extra days is charged, and what remains of the credit goes on to the next quarter.
pub data Settlement {
  prepaid_days: Size,
  billable_days: Size,
  extra_days: Size,
  unused_days: Size,
  credit_days_before: Size,
  credit_days_after: Size,
  charged_days: Size,
  amount_due_cents: Int,
}

pub Settlement is Json

pub type DaysInYear = Int where 365 <= it <= 366

pub fn settle(
  days: [Headcount],
  credit: Size,
  seat_price: Price,
  days_in_year: DaysInYear,
) -> Settlement {
  claim result.prepaid_days == days.sum(day => day.seats)
  claim result.billable_days == days.sum(day => day.full_members)
  claim result.extra_days == days.sum(day => max(day.full_members - day.seats, 0))
  claim result.unused_days == days.sum(day => max(day.seats - day.full_members, 0))
  claim result.credit_days_before == credit

  // Someone who has only the statement finds that its numbers balance.
  claim result.billable_days - result.extra_days == result.prepaid_days - result.unused_days
  claim result.extra_days - result.charged_days
    == result.credit_days_before + result.unused_days - result.credit_days_after

  // A seat-day that was prepaid is never charged, and every other one is.
  claim result.charged_days == max(result.billable_days - result.prepaid_days - credit, 0)

  // No credit is lost or made up.
  claim result.credit_days_after == max(credit + result.prepaid_days - result.billable_days, 0)

  // There's an extra day, and so a named person, behind each day that's charged.
  claim result.charged_days <= result.extra_days

  // The amount is rounded in the customer's favor, by less than a cent.
  claim 0
    <= result.charged_days * seat_price - result.amount_due_cents * days_in_year
    < days_in_year

  var prepaid_days = 0, billable_days = 0, extra_days = 0, unused_days = 0
  for day in days {
    prepaid_days += day.seats
    billable_days += day.full_members
    extra_days += day.extra_seats()
    unused_days += day.unused_seats()
  }

  credit_used = min(extra_days, credit + unused_days)
  charged_days = extra_days - credit_used
  Settlement {
    prepaid_days,
    billable_days,
    extra_days,
    unused_days,
    credit_days_before: credit,
    credit_days_after: credit + unused_days - credit_used,
    charged_days,
    amount_due_cents: charged_days * seat_price / days_in_year,
  }
}
