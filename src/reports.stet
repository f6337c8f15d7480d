// The routes by which the product reports who viewed or edited which projects, and who was removed.
import error
import json { Json }
import server/http { Request, Response, SignedIn }
import server/verbs { Verbs }
import ./access
import ./email
import ./identity
import ./recording
import ./standing { Action, Activity, Change, Label, Removal, Role }
import ./state { State, database }

pub fn add_routes(edit router: http.Router<Text>) {
  router.with(http.Options { max_body: 2_000_000, cpu: 1s }, group => {
    group.write("POST /customers/:customer/activity", report)
    group.write("POST /customers/:customer/removals", report_removals)
  })
}

data Event {
  email: email.Address,
  workspace: Label,
  project: Label,
  role: Role,
  action: Action,
  at: Moment,
}

type Events = List<Event> where it.size <= 1000, "must have at most 1,000 events"
data Report is Json { events: Events }
data Receipt is Json { recorded: Int, already_known: Int }

// How far the product's clock may be ahead of this machine's.
const max_clock_skew = 5m

fn is_in_the_future(at: Moment, now: Moment) -> Bool { at > now + max_clock_skew }

fn in_the_future(field: Str) -> error.Error {
  error.with_field(error.bad_request("that time hasn't come yet", code: "in_the_future"), field)
}

// This can't be part of `email.Address`, since it depends on who's stored. The refusal is the same.
fn check_addresses(state: State, customer: Str, list: Str, addresses: [email.Address]) {
  index = addresses.find_where(it => not identity.is_reportable(state, customer, it)) else return
  fail error.with_field(error.bad_request("must be an email address"), "{list}[{index}].email")
}

fn report(caller: SignedIn<Text>, request: Request, customer: Str, sent: Report) -> Response {
  access.require_product(caller)
  database.write(request, caller, (state, tx) => {
    check_addresses(state, customer, "events", sent.events.map(it => it.email))
    if not state.customers.has(customer) { fail error.not_found() }

    var recorded = 0
    for index, event in sent.events {
      Event { email: address, workspace, project, role, action, at } = event
      if is_in_the_future(at, tx.now) { fail in_the_future("events[{index}].at") }

      activity = Activity { at, workspace, project, role, action }
      if recording.record(edit state, customer, address, activity) { recorded += 1 }
    }

    http.json_of(200, Receipt { recorded, already_known: sent.events.size - recorded })
  })
}

data SentRemoval { email: email.Address, workspace: Label?, change: Change, at: Moment }

type SentRemovals = List<SentRemoval> where it.size <= 1000, "must have at most 1,000 removals"
data RemovalReport is Json { removals: SentRemovals }

fn report_removals(
  caller: SignedIn<Text>,
  request: Request,
  customer: Str,
  sent: RemovalReport,
) -> Response {
  access.require_product(caller)
  database.write(request, caller, (state, tx) => {
    check_addresses(state, customer, "removals", sent.removals.map(it => it.email))
    if not state.customers.has(customer) { fail error.not_found() }

    var recorded = 0
    for index, item in sent.removals {
      SentRemoval { email: address, workspace, change, at } = item
      if is_in_the_future(at, tx.now) { fail in_the_future("removals[{index}].at") }

      removal = Removal { workspace, change, at, reported_at: tx.now }
      if recording.record_removal(edit state, customer, address, removal) { recorded += 1 }
    }

    http.json_of(200, Receipt { recorded, already_known: sent.removals.size - recorded })
  })
}
