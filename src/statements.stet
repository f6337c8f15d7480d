// The routes that show finance staff the quarterly statements. A statement is known by its
// quarter's first day.
import csv
import error
import json { Json }
import time
import server/http { Request, Response, SignedIn }
import server/sheets
import server/verbs { Verbs }
import ./access { Viewer }
import ./identity
import ./paging { Paging }
import ./settlement { Settlement }
import ./shares { Sharer, Split }
import ./standing { Activity }
import ./state { Entry, Line, State, Statement, database }
import ./terms { Period }

pub fn add_routes(edit router: http.Router<Text>) {
  router.read("GET /customers/:customer/statements", list)
  router.read("GET /customers/:customer/statements/:quarter", show)
  router.read("GET /customers/:customer/statements/:quarter/trace", trace_by_query)
  router.read("GET /customers/:customer/statements/:quarter/people/:person*", trace_by_path)
  router.with(http.Options { slow: :cut }, group => {
    group.read("GET /customers/:customer/statements/:quarter/people.csv", download)
  })
}

data StatementView is Json {
  first_day: time.Date,
  last_day: time.Date,
  issued_at: Moment,
  currency: Text,
  seat_price_cents: Int,
  days_in_year: Int,
  totals: Settlement,
}

fn view(statement: Statement) -> StatementView {
  Statement { quarter, issued_at, currency, seat_price_cents, days_in_year, totals } = statement
  Period { first_day, last_day } = quarter
  StatementView { first_day, last_day, issued_at, currency, seat_price_cents, days_in_year, totals }
}

data StatementList is Json { statements: List<StatementView> }

fn list(caller: SignedIn<Text>, request: Request, customer: Str) -> StatementList {
  database.read(request, state => {
    viewer = access.viewer(state, caller, customer, :billing)
    StatementList { statements: state.statements.all().under(viewer.customer).values().map(view) }
  })
}

data LineView is Json, csv.Csv {
  email: Text,
  billable_days: Int,
  extra_days: Int,
  free_guest_days: Int,
  dormant_days: Int,
  share_cents: Int,
}

fn line_view(person: Str, line: Line, split: Split) -> LineView {
  Line { billable_days, extra_days, free_guest_days, dormant_days } = line
  share_cents = split.share(Sharer { email: person, extra_days })
  LineView { email: person, billable_days, extra_days, free_guest_days, dormant_days, share_cents }
}

data StatementPage is Json { statement: StatementView, people: List<LineView>, next: Text? }

fn show(
  caller: SignedIn<Text>,
  request: Request,
  customer: Str,
  quarter: time.Date,
  paging: Paging,
) -> StatementPage {
  split = split_of(caller, request, customer, quarter)
  database.read(request, state => {
    viewer = access.viewer(state, caller, customer, :billing)
    statement = issued(state, viewer, quarter)
    rows = state.lines.all().under((viewer.customer, quarter))
    page = rows.page(paging.cursor, paging.limit, (key, line) => line_view(key.2, line, split))
    StatementPage { statement: view(statement), people: page.items, next: page.next }
  })
}

fn download(
  caller: SignedIn<Text>,
  request: Request,
  customer: Str,
  quarter: time.Date,
) -> Response {
  split = split_of(caller, request, customer, quarter)
  database.read(request, state => {
    viewer = access.viewer(state, caller, customer, :billing)
    _ = issued(state, viewer, quarter)

    var sheet = csv.Writer.for_people(',', [:words])
    sheet.write_header<LineView>()
    for row in state.lines.all().under((viewer.customer, quarter)) {
      sheet.write_record(line_view(row.key().2, row.value(), split)) catch _ {
        panic("a line has only text and numbers")
      }
    }

    sheets.download("{viewer.customer}-{quarter}.csv", sheet)
  })
}

data BillableDay is Json { day: time.Date, is_extra: Bool, evidence: List<Activity> }
data Trace is Json { person: LineView, days: List<BillableDay> }

// Any text may be asked for. If it's nobody's on the statement, even a blank one, that's a 404.
data TraceQuery is http.Query { email: Text }

// A query can carry any address. A path can't have a control character or a part such as `/../`.
fn trace_by_query(
  caller: SignedIn<Text>,
  request: Request,
  customer: Str,
  quarter: time.Date,
  query: TraceQuery,
) -> Trace {
  trace_person(caller, request, customer, quarter, query.email)
}

fn trace_by_path(
  caller: SignedIn<Text>,
  request: Request,
  customer: Str,
  quarter: time.Date,
  person: http.WithSlashes,
) -> Trace {
  trace_person(caller, request, customer, quarter, person.text)
}

// Lists each of a person's billable days in the quarter, with the activity that made it so.
fn trace_person(
  caller: SignedIn<Text>,
  request: Request,
  customer: Str,
  quarter: time.Date,
  person: Str,
) -> Trace {
  split = split_of(caller, request, customer, quarter)
  database.read(request, state => {
    viewer = access.viewer(state, caller, customer, :billing)
    period = issued(state, viewer, quarter).quarter
    (_, address) = identity.key_for(state, viewer.customer, person)
    line = error.found(state.lines.get((viewer.customer, quarter, address)))
    days = period.first_day.through(period.last_day).filter_map(day => {
      Entry { standing, is_extra } = try state.entries.get((viewer.customer, day, address))
      if standing.class is not :full_member { return none }
      BillableDay { day, is_extra, evidence: standing.evidence }
    })

    Trace { person: line_view(address, line, split), days }
  })
}

// The splits of the statements that have been read since the server started, by customer and
// quarter. An issued statement and its lines never change, so none of these goes out of date.
type KnownSplits { splits: Map<(Text, time.Date), Split> = Map() }

fn KnownSplits.get(self, customer: Str, quarter: time.Date) -> Split? {
  @splits.get((customer, quarter))
}

fn KnownSplits.put(edit self, customer: Str, quarter: time.Date, split: Split) {
  @splits.put((customer, quarter), split)
}

locked port Splits = KnownSplits { get, put }
default Splits = KnownSplits {}

// Two requests may both work a split out, and then they get the same answer.
fn split_of(caller: SignedIn<Text>, request: Request, customer: Str, quarter: time.Date) -> Split {
  known = Splits.get(customer, quarter)
  split = database.read(request, state => {
    viewer = access.viewer(state, caller, customer, :billing)
    known else read_split(state, viewer, quarter)
  })

  if known is none { Splits.put(customer, quarter, split) }
  split
}

// Reads all of the statement's lines, since who gets a leftover cent depends on everyone.
fn read_split(state: State, viewer: Viewer, quarter: time.Date) -> Split {
  totals = issued(state, viewer, quarter).totals
  rows = state.lines.all().under((viewer.customer, quarter))
  people = rows.map(row => Sharer { email: row.key().2, extra_days: row.value().extra_days })
  shares.split_among(people, totals)
}

// A quarter that's still running has lines but no statement, and gets 404.
fn issued(state: State, viewer: Viewer, quarter: time.Date) -> Statement {
  error.found(state.statements.get((viewer.customer, quarter)))
}
