// The daily job, which makes each person's class for a day final.
import time
import server/http
import server/jobs
import ./headcount { Headcount }
import ./history { standing_of }
import ./state { Contract, DayRecord, Entry, State, database }

pub fn add_job(edit router: http.Router<Text>) {
  router.background(() => {
    jobs.when_due(
      database,
      state => state.contracts.times(it => it.next_step),
      (state, _, key) => { step(edit state, key.0, key.1, people_per_step) },
    )
  })
}

// Other writers wait for a step, so a large customer's day takes several.
const people_per_step = 250

// Classes the next `batch` people on the contract's open day, and closes the day after the last.
pub fn step(edit state: State, customer: Str, starts: time.Date, batch: Int) {
  var contract = state.contracts.get((customer, starts)) else panic("a contract that's due exists")
  day = contract.open_day

  // The whole day is counted under the terms that it was begun with.
  var record = state.days.get((customer, day))
    else DayRecord { policy: contract.terms.policy(), count: Headcount(contract.terms.seats) }

  people = state.people
    .all_by(it => it.number)
    .under(customer)
    .from((customer, contract.next_person))
    .limit(batch)
    .to_list()

  for (key, person) in people {
    standing = standing_of(state, key, person, record.policy, day) else continue
    is_extra = record.count.add(standing.class)
    state.entries.insert((customer, day, key.1), Entry { standing, is_extra })
  }

  state.days.put((customer, day), record)
  contract.next_person += people.size
  if contract.next_person == state.people.count_under(customer) { close_day(edit contract) }
  state.contracts.put((customer, starts), contract)
}

fn close_day(edit contract: Contract) {
  contract.open_day = contract.open_day.plus_days(1) else panic("a contract ends before 9999")
  contract.next_person = 0
}
