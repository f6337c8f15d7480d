// The route by which the product reports who viewed or edited which projects.
import json { Json }
import server/http { Request, Response, SignedIn }
import server/verbs { Verbs }
import ./email
import ./recording
import ./reports
import ./standing { Action, Activity, Label, Role }
import ./state { State }

pub fn add_routes(edit router: http.Router<Text>) {
  router.with(reports.options, group => {
    group.write("POST /customers/:customer/activity", receive)
  })
}

data SentEvent {
  email: email.Address,
  workspace: Label,
  project: Label,
  role: Role,
  action: Action,
  at: Moment,
}

type SentEvents = List<SentEvent> where it.size <= 1000, "must have at most 1,000 events"
data EventReport is Json { events: SentEvents }

pub SentEvent is reports.Item {
  fn address(self) -> read email.Address { @email }
  fn happened_at(self) -> Moment { @at }

  fn record(self, edit state: State, customer: Str, _now: Moment) -> Bool {
    SentEvent { workspace, project, role, action, at, .. } = self
    recording.record(edit state, customer, @email, Activity {
      at,
      workspace,
      project,
      role,
      action,
    })
  }
}

fn receive(caller: SignedIn<Text>, request: Request, customer: Str, sent: EventReport) -> Response {
  reports.receive(caller, request, customer, "events", sent.events)
}
