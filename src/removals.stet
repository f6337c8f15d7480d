// The routes for removals. The product reports them, and a customer reads them to see why someone's
// charge stopped when it did.
import json { Json }
import server/http { Request, Response, SignedIn }
import server/verbs { Verbs }
import ./access
import ./email
import ./identity
import ./paging { Paging }
import ./recording
import ./reports
import ./standing { Change, Label, Removal }
import ./state { State, database }

pub fn add_routes(edit router: http.Router<Text>) {
  router.with(reports.options, group => {
    group.write("POST /customers/:customer/removals", receive)
  })

  router.read("GET /customers/:customer/removals", list)
}

data SentRemoval { email: email.Address, workspace: Label?, change: Change, at: Moment }

type SentRemovals = List<SentRemoval> where it.size <= 1000, "must have at most 1,000 removals"
data RemovalReport is Json { removals: SentRemovals }

pub SentRemoval is reports.Item {
  fn address(self) -> read email.Address { @email }
  fn happened_at(self) -> Moment { @at }

  fn record(self, edit state: State, customer: Str, now: Moment) -> Bool {
    removal = Removal { workspace: @workspace, change: @change, at: @at, reported_at: now }
    recording.record_removal(edit state, customer, @email, removal)
  }
}

fn receive(
  caller: SignedIn<Text>,
  request: Request,
  customer: Str,
  sent: RemovalReport,
) -> Response {
  reports.receive(caller, request, customer, "removals", sent.removals)
}

// This isn't an `email.Address`, because normalizing one can make it longer than that allows. An
// unknown address gets an empty list, so a blank one is refused, and isn't taken to have none.
type VisibleText = Text where not email.visible(it).is_empty(), "can't be empty"
data RemovalsQuery is http.Query { email: VisibleText }
data RemovalList is Json { removals: List<Removal>, next: Text? }

// Lists one person's removals, latest day first.
fn list(
  caller: SignedIn<Text>,
  request: Request,
  customer: Str,
  query: RemovalsQuery,
  paging: Paging,
) -> RemovalList {
  database.read(request, state => {
    viewer = access.viewer(state, caller, customer, :billing)
    (_, address) = identity.key_for(state, viewer.customer, query.email)
    rows = state.removals.all().under((viewer.customer, address)).reversed()
    page = rows.page<Removal>(paging.cursor, paging.limit, (_, removal) => removal)
    RemovalList { removals: page.items, next: page.next }
  })
}
