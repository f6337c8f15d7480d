// How a statement's amount due is shared among its people, in proportion to their extra days.
import ./settlement { Settlement }

// Someone on a statement.
pub data Sharer { email: Text, extra_days: Size }

// All that it takes to work out one person's share without reading the others. The cents that
// rounding left over reach as far as the address `last_with_cent`, which is none if there were
// none.
pub data Split { amount_due_cents: Int, extra_days: Size, last_with_cent: Text? = none }

pub fn Split.share(self, person: Sharer) -> Int {
  // A statement also lists people who added nothing to the bill, and they never get a cent.
  has_cent = person.extra_days > 0 and @last_with_cent is some(last) and person.email <= last
  @rounded_down(person.extra_days) + Int(has_cent)
}

fn Split.rounded_down(self, days: Size) -> Int {
  if @extra_days == 0 { 0 } else { @amount_due_cents * days / @extra_days }
}

// `people` is everyone on the statement, in the order that it lists them.
pub fn split_among(people: [Sharer], totals: Settlement) -> Split {
  var split = Split { amount_due_cents: totals.amount_due_cents, extra_days: totals.extra_days }
  var left_over = totals.amount_due_cents - people.sum(it => split.rounded_down(it.extra_days))
  for person in people {
    if left_over > 0 and person.extra_days > 0 {
      split.last_with_cent = person.email
      left_over -= 1
    }
  }

  split
}
