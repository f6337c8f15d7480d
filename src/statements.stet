// The routes that show finance staff the quarterly statements. A statement is known by its
// quarter's first day.
import csv
import error
import json { Json }
import time
import server/http { Request, Response, SignedIn }
import server/sheets
import server/verbs { Verbs }
import ./access
import ./identity
import ./issued { Issued, read_issued }
import ./paging { Paging }
import ./settlement { Settlement }
import ./shares { Sharer, Split }
import ./standing { Activity }
import ./state { Entry, Line, Statement, database }
import ./terms { Period }

pub fn add_routes(edit router: http.Router<Text>) {
  router.read("GET /customers/:customer/statements", list)
  router.read("GET /customers/:customer/statements/:quarter", show)
  router.read("GET /customers/:customer/statements/:quarter/trace", trace_by_query)
  router.read("GET /customers/:customer/statements/:quarter/people/:person*", trace_by_path)
  router.with(http.Options { slow: :cut }, group => {
    group.read("GET /customers/:customer/statements/:quarter/people.csv", download)
  })
}

data StatementView is Json {
  first_day: time.Date,
  last_day: time.Date,
  issued_at: Moment,
  currency: Text,
  seat_price_cents: Int,
  days_in_year: Int,
  totals: Settlement,
}

fn view(statement: Statement) -> StatementView {
  Statement { quarter, issued_at, currency, seat_price_cents, days_in_year, totals } = statement
  Period { first_day, last_day } = quarter
  StatementView { first_day, last_day, issued_at, currency, seat_price_cents, days_in_year, totals }
}

data StatementList is Json { statements: List<StatementView> }

fn list(caller: SignedIn<Text>, request: Request, customer: Str) -> StatementList {
  database.read(request, state => {
    viewer = access.viewer(state, caller, customer, :billing)
    StatementList { statements: state.statements.all().under(viewer.customer).values().map(view) }
  })
}

data LineView is Json, csv.Csv {
  email: Text,
  billable_days: Int,
  extra_days: Int,
  free_guest_days: Int,
  dormant_days: Int,
  share_cents: Int,
}

fn line_view(address: Str, line: Line, split: Split) -> LineView {
  Line { billable_days, extra_days, free_guest_days, dormant_days } = line
  share_cents = split.share(Sharer { email: address, extra_days })
  LineView { email: address, billable_days, extra_days, free_guest_days, dormant_days, share_cents }
}

data StatementPage is Json { statement: StatementView, people: List<LineView>, next: Text? }

fn show(
  caller: SignedIn<Text>,
  request: Request,
  customer: Str,
  quarter: time.Date,
  paging: Paging,
) -> StatementPage {
  read_issued(caller, request, customer, quarter, (state, found) => {
    Issued { viewer, statement, split } = found
    rows = state.lines.all().under((viewer.customer, quarter))
    page = rows.page(paging.cursor, paging.limit, (key, line) => line_view(key.2, line, split))
    StatementPage { statement: view(statement), people: page.items, next: page.next }
  })
}

fn download(
  caller: SignedIn<Text>,
  request: Request,
  customer: Str,
  quarter: time.Date,
) -> Response {
  read_issued(caller, request, customer, quarter, (state, found) => {
    Issued { viewer, split, .. } = found
    var sheet = csv.Writer.for_people(',', [:words])
    sheet.write_header<LineView>()
    for row in state.lines.all().under((viewer.customer, quarter)) {
      sheet.write_record(line_view(row.key().2, row.value(), split)) catch _ {
        panic("a line has only text and numbers")
      }
    }

    sheets.download("{viewer.customer}-{quarter}.csv", sheet)
  })
}

data BillableDay is Json { day: time.Date, is_extra: Bool, evidence: List<Activity> }
data Trace is Json { person: LineView, days: List<BillableDay> }

// Any text may be asked for. If it's nobody's on the statement, even a blank one, that's a 404.
data TraceQuery is http.Query { email: Text }

// A query can carry any address. A path can't have a control character or a part such as `/../`.
fn trace_by_query(
  caller: SignedIn<Text>,
  request: Request,
  customer: Str,
  quarter: time.Date,
  query: TraceQuery,
) -> Trace {
  trace_person(caller, request, customer, quarter, query.email)
}

fn trace_by_path(
  caller: SignedIn<Text>,
  request: Request,
  customer: Str,
  quarter: time.Date,
  person: http.WithSlashes,
) -> Trace {
  trace_person(caller, request, customer, quarter, person.text)
}

// Lists each of a person's billable days in the quarter, with the activity that made it so.
fn trace_person(
  caller: SignedIn<Text>,
  request: Request,
  customer: Str,
  quarter: time.Date,
  asked: Str,
) -> Trace {
  read_issued(caller, request, customer, quarter, (state, found) => {
    Issued { viewer, statement, split } = found
    (_, address) = identity.key_for(state, viewer.customer, asked)
    line = error.found(state.lines.get((viewer.customer, quarter, address)))
    days = quarter.through(statement.quarter.last_day).filter_map(day => {
      Entry { standing, is_extra } = try state.entries.get((viewer.customer, day, address))
      if standing.class is not :full_member { return none }
      BillableDay { day, is_extra, evidence: standing.evidence }
    })

    Trace { person: line_view(address, line, split), days }
  })
}
