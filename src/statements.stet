// The routes that show finance staff the quarterly statements. A statement is known by its
// quarter's first day.
import error
import json { Json }
import time
import server/http { Request, SignedIn }
import server/verbs { Verbs }
import ./access { Viewer }
import ./paging { Paging }
import ./settlement { Settlement }
import ./state { Line, State, Statement, database }
import ./terms { Period }

pub fn add_routes(edit router: http.Router<Text>) {
  router.read("GET /customers/:customer/statements", list)
  router.read("GET /customers/:customer/statements/:quarter", show)
}

data StatementView is Json {
  first_day: time.Date,
  last_day: time.Date,
  issued_at: Moment,
  currency: Text,
  seat_price_cents: Int,
  days_in_year: Int,
  totals: Settlement,
}

fn view(statement: Statement) -> StatementView {
  Statement { quarter, issued_at, currency, seat_price_cents, days_in_year, totals } = statement
  Period { first_day, last_day } = quarter
  StatementView { first_day, last_day, issued_at, currency, seat_price_cents, days_in_year, totals }
}

data StatementList is Json { statements: List<StatementView> }

fn list(caller: SignedIn<Text>, request: Request, customer: Str) -> StatementList {
  database.read(request, state => {
    viewer = access.viewer(state, caller, customer, :billing)
    StatementList { statements: state.statements.all().under(viewer.customer).values().map(view) }
  })
}

data LineView is Json {
  email: Text,
  billable_days: Int,
  extra_days: Int,
  free_guest_days: Int,
  dormant_days: Int,
}

fn line_view(person: Str, line: Line) -> LineView {
  Line { billable_days, extra_days, free_guest_days, dormant_days } = line
  LineView { email: person, billable_days, extra_days, free_guest_days, dormant_days }
}

data StatementPage is Json { statement: StatementView, people: List<LineView>, next: Text? }

fn show(
  caller: SignedIn<Text>,
  request: Request,
  customer: Str,
  quarter: time.Date,
  paging: Paging,
) -> StatementPage {
  database.read(request, state => {
    viewer = access.viewer(state, caller, customer, :billing)
    statement = issued(state, viewer, quarter)
    rows = state.lines.all().under((viewer.customer, quarter))
    page = rows.page(paging.cursor, paging.limit, (key, line) => line_view(key.2, line))
    StatementPage { statement: view(statement), people: page.items, next: page.next }
  })
}

// A quarter that's still running has lines but no statement, and gets 404.
fn issued(state: State, viewer: Viewer, quarter: time.Date) -> Statement {
  error.found(state.statements.get((viewer.customer, quarter)))
}
