// The routes for a customer's annual contracts. A contract is known by the day that it starts.
import error
import json { Json }
import time
import server/http { Request, Response, SignedIn, Staff }
import server/verbs { Verbs }
import ./access
import ./state { Contract, State, database }
import ./terms { GivenTerms, StartDate, Terms, contract_year }

pub fn add_routes(edit router: http.Router<Text>) {
  router.write("PUT /customers/:customer/contracts/:starts", put)
  router.read("GET /customers/:customer/contracts", list)
  router.write("DELETE /customers/:customer/contracts/:starts", withdraw)
}

data ContractView is Json { first_day: time.Date, last_day: time.Date, terms: Terms }

fn view(starts: time.Date, contract: Contract) -> ContractView {
  ContractView {
    first_day: starts,
    last_day: contract_year(starts).last_day,
    terms: contract.terms,
  }
}

// This isn't a Bool, since a query may spell one of those in other ways too.
type Backdate = Text where it == "true" or it == "false", "must be true or false"
data PutOptions is http.Query { backdate: Backdate = "false" }

// Adds a contract, or changes the given terms for what isn't final yet. `State.rules` refuses one
// that overlaps another.
fn put(
  caller: Staff<Text>,
  request: Request,
  customer: Str,
  starts: StartDate,
  options: PutOptions,
  given: GivenTerms,
) -> Response {
  database.write(request, caller, (state, tx) => {
    if not state.customers.has(customer) { fail error.not_found() }
    known = state.contracts.get((customer, starts))
    terms = given.applied_to(known?.terms)
    contract = match known {
      some(amended) => {
        check_seats(state, customer, starts, terms.seats)
        Contract { ..amended, terms }
      }
      none => {
        if options.backdate != "true" { check_not_past(starts, time.date(tx.now)) }
        Contract { terms, open_day: starts }
      }
    }

    state.contracts.put((customer, starts), contract)
    http.json_of(if known is none { 201 } else { 200 }, view(starts, contract))
  })
}

// The seats of the contract's latest day to have begun closing are paid for, and so have to stay.
fn check_seats(state: State, customer: Str, starts: time.Date, seats: Int) {
  ends = contract_year(starts).last_day
  begun = state.days.all().from((customer, starts)).through((customer, ends))
  prepaid = begun.reversed().limit(1).values().first()?.count.seats else return
  if seats < prepaid {
    fail error.conflict(
      "seats must be at least {prepaid}, since a day has been counted with that many",
      code: "seats_prepaid",
    )
  }
}

// Days that have passed close at once, and nothing can undo that.
fn check_not_past(starts: time.Date, today: time.Date) {
  claim fails == (starts < today)

  if starts >= today { return }
  past = min(time.days_between(starts, today), contract_year(starts).days())
  fail error.conflict(
    "this contract has {past} of its days before today, and they'll be billed for good; to go ahead, send it again with ?backdate=true",
    code: "would_backdate",
  )
}

data ContractList is Json { contracts: List<ContractView> }

fn list(caller: SignedIn<Text>, request: Request, customer: Str) -> ContractList {
  database.read(request, state => {
    viewer = access.viewer(state, caller, customer, :billing)
    rows = state.contracts.all().under(viewer.customer)
    ContractList { contracts: rows.map(row => view(row.key().1, row.value())) }
  })
}

fn withdraw(caller: Staff<Text>, request: Request, customer: Str, starts: StartDate) -> Response {
  database.write(request, caller, (state, _) => {
    if not state.contracts.has((customer, starts)) { fail error.not_found() }
    if state.days.has((customer, starts)) {
      fail error.conflict("its days are already being billed", code: "already_billed")
    }

    state.contracts.remove((customer, starts))
    http.empty(204)
  })
}
