// Days with two seats, and these numbers of full members.
fn days_with(members: [Int]) -> List<Headcount> {
  members.map(full_members => {
    var count = Headcount(2)
    for _ in 0..full_members { _ = count.add(:full_member) }
    count
  })
}

test "unused days and earlier credit cancel extra days" {
  expect settle(days_with([5, 1, 2, 4]), 2, 12_000, 365) == Settlement {
    prepaid_days: 8,
    billable_days: 12,
    extra_days: 5,
    unused_days: 1,
    credit_days_before: 2,
    credit_days_after: 0,
    charged_days: 2,
    amount_due_cents: 65,
  }
}

test "a quiet quarter costs nothing, and leaves credit" {
  quiet = settle(days_with([0, 3, 1]), 4, 12_000, 365)
  expect quiet.amount_due_cents == 0 and quiet.credit_days_after == 6
}

test "an extra seat for every day of a year costs the year's price" {
  days_in_year = each(365, 366)
  days = days_with(List.filled(days_in_year, 3))
  expect settle(days, 0, 9_999, days_in_year).amount_due_cents == 9_999
}
