// The route by which the product reports who viewed or edited which projects.
import error
import json { Json }
import server/http { Request, Response, SignedIn }
import server/verbs { Verbs }
import ./access
import ./email
import ./history
import ./standing { Action, Activity, Label, Role }
import ./state { database }

pub fn add_routes(edit router: http.Router<Text>) {
  router.with(http.Options { max_body: 2_000_000, cpu: 1s }, group => {
    group.write("POST /customers/:customer/activity", report)
  })
}

data Event {
  email: email.Address,
  workspace: Label,
  project: Label,
  role: Role,
  action: Action,
  at: Moment,
}

type Events = List<Event> where it.size <= 1000, "must have at most 1,000 events"
data Report is Json { events: Events }
data Receipt is Json { recorded: Int, already_known: Int }

// How far the product's clock may be ahead of this machine's.
const max_clock_skew = 5m

fn report(caller: SignedIn<Text>, request: Request, customer: Str, sent: Report) -> Response {
  access.require_product(caller)
  database.write(request, caller, (state, tx) => {
    if not state.customers.has(customer) { fail error.not_found() }

    var recorded = 0
    for index, event in sent.events {
      Event { email: address, workspace, project, role, action, at } = event
      if at > tx.now + max_clock_skew {
        too_early = error.bad_request("that time hasn't come yet", code: "in_the_future")
        fail error.with_field(too_early, "events[{index}].at")
      }

      activity = Activity { at, workspace, project, role, action }
      if history.record(edit state, customer, address, activity) { recorded += 1 }
    }

    http.json_of(200, Receipt { recorded, already_known: sent.events.size - recorded })
  })
}
