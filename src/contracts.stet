// The routes for a customer's annual contracts. A contract is known by the day that it starts.
import error
import json { Json }
import time
import server/http { Request, Response, SignedIn, Staff }
import server/verbs { Verbs }
import ./access
import ./state { Contract, database }
import ./terms { StartDate, Terms, contract_year }

pub fn add_routes(edit router: http.Router<Text>) {
  router.write("PUT /customers/:customer/contracts/:starts", put)
  router.read("GET /customers/:customer/contracts", list)
  router.write("DELETE /customers/:customer/contracts/:starts", withdraw)
}

data ContractView is Json { first_day: time.Date, last_day: time.Date, terms: Terms }

fn view(starts: time.Date, contract: Contract) -> ContractView {
  ContractView {
    first_day: starts,
    last_day: contract_year(starts).last_day,
    terms: contract.terms,
  }
}

// Adds a contract, or replaces its terms. `State.rules` refuses one that overlaps another.
fn put(
  caller: Staff<Text>,
  request: Request,
  customer: Str,
  starts: StartDate,
  terms: Terms,
) -> Response {
  database.write(request, caller, (state, _) => {
    if not state.customers.has(customer) { fail error.not_found() }
    known = state.contracts.get((customer, starts))
    contract = Contract { terms }
    state.contracts.put((customer, starts), contract)
    http.json_of(if known is none { 201 } else { 200 }, view(starts, contract))
  })
}

data ContractList is Json { contracts: List<ContractView> }

fn list(caller: SignedIn<Text>, request: Request, customer: Str) -> ContractList {
  database.read(request, state => {
    viewer = access.viewer(state, caller, customer, :billing)
    rows = state.contracts.all().under(viewer.customer)
    ContractList { contracts: rows.map(row => view(row.key().1, row.value())) }
  })
}

fn withdraw(caller: Staff<Text>, request: Request, customer: Str, starts: StartDate) -> Response {
  database.write(request, caller, (state, _) => {
    _ = error.found(state.contracts.get((customer, starts)))
    state.contracts.remove((customer, starts))
    http.empty(204)
  })
}
