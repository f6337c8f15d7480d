fn date(text: Str) -> time.Date { time.Date.parse(text) else panic("that's a date") }

fn quarters(starts: time.Date) -> List<Period> {
  days = starts.through(contract_year(starts).last_day)
  var found = days.map(day => quarter_of(starts, day))
  found.dedup()
  found
}

test "quarters keep the contract's day of the month where they can" {
  expect quarters(date("2027-11-30")).map(it => "{it.first_day} {it.last_day}") == [
    "2027-11-30 2028-02-28",
    "2028-02-29 2028-05-29",
    "2028-05-30 2028-08-29",
    "2028-08-30 2028-11-29",
  ]
}

test "whenever a contract starts, four quarters fill its year" {
  for starts in date("2027-01-01").through(date("2028-12-31")) {
    (year, found) = (contract_year(starts), quarters(starts))
    expect found.size == 4 and found[0].first_day == starts and found[3].last_day == year.last_day
    expect found.sum(it => it.days()) == year.days() and 365 <= year.days() <= 366
  }
}
