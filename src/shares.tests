type QuarterDays = Int where 0 <= it <= 92
type Cents = Int where 0 <= it <= 1_000_000_000_000_000

// The shares of people who are listed in this order, with these extra days.
fn shares_of(days: [Int], amount_due_cents: Int) -> List<Int> {
  people = List.filled_by(days.size, i => Sharer { email: i.zero_pad(6), extra_days: days[i] })
  totals = Settlement {
    prepaid_days: 0,
    billable_days: days.sum(),
    extra_days: days.sum(),
    unused_days: 0,
    credit_days_before: 0,
    credit_days_after: 0,
    charged_days: days.sum(),
    amount_due_cents,
  }

  split = split_among(people, totals)
  people.map(it => split.share(it))
}

test "shares are in proportion to extra days" { expect shares_of([30, 10], 4000) == [3000, 1000] }

test "the cents left over go to the first people, and not to the largest remainders" {
  expect shares_of([30, 30, 30], 2465) == [822, 822, 821]
  expect shares_of([1, 2, 4], 191) == [28, 54, 109]
  expect shares_of([2, 1, 1], 2) == [2, 0, 0]
}

test "someone with no extra days is passed over" {
  expect shares_of([0, 30, 0, 30, 30, 0], 2465) == [0, 822, 0, 822, 821, 0]
}

test "if nothing is due, every share is 0" {
  expect shares_of([0, 30], 0) == [0, 0]
  expect shares_of([0, 0], 0) == [0, 0]
  expect shares_of([], 0).is_empty()
}

test "shares agree with handing the cents out one by one" (drawn: List<QuarterDays>, due: Cents) {
  days = drawn.map(it => Int(it)) + [1]
  var expected = days.map(it => due * it / days.sum())
  for i, own in days {
    if own > 0 and expected.sum() < due { expected[i] += 1 }
  }

  expect expected.sum() == due
  expect shares_of(days, due) == expected
}
