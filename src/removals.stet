// The route that shows why someone's charge stopped when it did.
import json { Json }
import server/http { Request, SignedIn }
import server/verbs { Verbs }
import ./access
import ./email
import ./identity
import ./paging { Paging }
import ./standing { Removal }
import ./state { database }

pub fn add_routes(edit router: http.Router<Text>) {
  router.read("GET /customers/:customer/removals", list)
}

// This isn't an `email.Address`, because normalizing one can make it longer than that allows.
type Asked = Text where not email.visible(it).is_empty(), "can't be empty"
data Whose is http.Query { email: Asked }
data RemovalList is Json { removals: List<Removal>, next: Text? }

// Lists one person's removals, latest day first.
fn list(
  caller: SignedIn<Text>,
  request: Request,
  customer: Str,
  whose: Whose,
  paging: Paging,
) -> RemovalList {
  database.read(request, state => {
    viewer = access.viewer(state, caller, customer, :billing)
    (_, address) = identity.key_for(state, viewer.customer, whose.email)
    rows = state.removals.all().under((viewer.customer, address)).reversed()
    page = rows.page<Removal>(paging.cursor, paging.limit, (_, removal) => removal)
    RemovalList { removals: page.items, next: page.next }
  })
}
