// How a statement's amount due is shared among its people, in proportion to their extra days.
import ./settlement { Settlement }

// Someone on a statement.
pub data Sharer { email: Text, extra_days: Size }

// All that it takes to work out one person's share without reading the others. The cents that
// rounding left over reach as far as the address `last_with_cent`, which is none if there were
// none.
pub data Split { amount_due_cents: Int, extra_days: Size, last_with_cent: Text? = none }

pub fn Split.share(self, person: Sharer) -> Int {
  claim result == share_under(self, person)

  // Someone who was dormant, a free guest or in a prepaid seat all quarter pays nothing.
  claim if person.extra_days == 0 { result == 0 }

  has_cent = person.extra_days > 0 and @last_with_cent is some(last) and person.email <= last
  @rounded_down(person.extra_days) + Int(has_cent)
}

fn Split.rounded_down(self, days: Size) -> Int {
  claim result == portion(@amount_due_cents, days, @extra_days)

  if @extra_days == 0 { 0 } else { @amount_due_cents * days / @extra_days }
}

// `people` is everyone on the statement, in the order that it lists them.
pub fn split_among(people: [Sharer], totals: Settlement) -> Split {
  require every i in 1..people.size { people[i - 1].email < people[i].email }
  require people.sum(it => it.extra_days) == totals.extra_days
  require totals.amount_due_cents >= 0
  require totals.extra_days > 0 or totals.amount_due_cents == 0

  spec due = totals.amount_due_cents
  spec all_days = totals.extra_days
  spec spare = due - people.sum(it => portion(due, it.extra_days, all_days))

  claim people.sum(it => share_under(result, it)) == due

  // The spare cents go one each to the first people who have an extra day.
  claim every i, person in people {
    share_under(result, person)
      == portion(due, person.extra_days, all_days)
        + Int(person.extra_days > 0 and people[..i].count(it => it.extra_days > 0) < spare)
  }

  // Nobody is more than a cent from their exact part, and nobody pays if nothing is due.
  claim every person in people {
    -all_days <= share_under(result, person) * all_days - due * person.extra_days <= all_days
  }

  claim every person in people { 0 <= share_under(result, person) <= due }

  var split = Split { amount_due_cents: totals.amount_due_cents, extra_days: totals.extra_days }
  var left_over = totals.amount_due_cents - people.sum(it => split.rounded_down(it.extra_days))
  proof rounding_loses_little(people, due, all_days)
  proof all_in_order(people)
  prove left_over == spare
  prove 0 <= spare <= people.count(it => it.extra_days > 0)
  for at, person in people {
    invariant split.amount_due_cents == due and split.extra_days == all_days
    invariant left_over == max(spare - people[..at].count(it => it.extra_days > 0), 0)
    invariant every i in at..people.size { not reaches(split.last_with_cent, people[i]) }
    invariant every i in 0..at {
      if people[i].extra_days > 0 {
        reaches(split.last_with_cent, people[i])
          == (people[..i].count(it => it.extra_days > 0) < spare)
      }
    }

    if left_over > 0 and person.extra_days > 0 {
      split.last_with_cent = person.email
      left_over -= 1
    }
  }

  proof cents_add_up(people, split, spare)
  split
}

spec fn portion(due: Int, days: Int, all_days: Int) -> Int {
  if all_days == 0 { 0 } else { due * days / all_days }
}

spec fn reaches(last_with_cent: Text?, person: Sharer) -> Bool {
  last_with_cent is some(last) and person.email <= last
}

spec fn share_under(split: Split, person: Sharer) -> Int {
  portion(split.amount_due_cents, person.extra_days, split.extra_days)
    + Int(person.extra_days > 0 and reaches(split.last_with_cent, person))
}

// Rounding takes at most a cent from each person who has an extra day, and nothing from the others.
// So there are always enough of the first to take the spare cents.
proof fn rounding_loses_little(people: [Sharer], due: Int, all_days: Int) {
  require due >= 0
  claim if all_days > 0 {
    0
      <= due * people.sum(it => it.extra_days)
        - all_days * people.sum(it => portion(due, it.extra_days, all_days))
      <= all_days * people.count(it => it.extra_days > 0)
  }

  if people.size > 0 {
    rounding_loses_little(people[..people.size - 1], due, all_days)
  }
}

proof fn all_in_order(people: [Sharer]) {
  require every i in 1..people.size { people[i - 1].email < people[i].email }
  claim every j in 0..people.size {
    every i in 0..j { people[i].email < people[j].email }
  }

  if people.size > 0 { all_in_order(people[..people.size - 1]) }
}

proof fn cents_add_up(people: [Sharer], split: Split, spare: Int) {
  require spare >= 0
  require every i, person in people {
    if person.extra_days > 0 {
      reaches(split.last_with_cent, person) == (people[..i].count(it => it.extra_days > 0) < spare)
    }
  }

  claim people.sum(it => share_under(split, it))
    == people.sum(it => portion(split.amount_due_cents, it.extra_days, split.extra_days))
      + min(spare, people.count(it => it.extra_days > 0))

  if people.size > 0 { cents_add_up(people[..people.size - 1], split, spare) }
}
