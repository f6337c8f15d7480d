// A check of the built server, for what a simulation can't show: real sockets and files, the
// largest reports, and customers with thousands of people.
//
// This runs in an empty folder, with the program's path in PROGRAM, a free port in PORT, and its
// address in URL. SHARERS is the size of the statement that's paged, which slow/shares.sh raises.
import exec
import json { Json }
import settings
import tasks
import time
import web

data Customer is Json { id: Text, name: Text }

data Event is Json {
  email: Text,
  workspace: Text,
  project: Text,
  role: Text,
  action: Text,
  at: Moment,
}

data Report is Json { events: List<Event> }
data Removal is Json { email: Text, workspace: Text, change: Text, at: Moment }
data RemovalReport is Json { removals: List<Removal> }
data Receipt is Json { recorded: Int }
data Line is Json { share_cents: Int }
data Page is Json { people: List<Line>, next: Text? }

const people = 2000
const leavers = 1000
const events_per_report = 1000

const operator_token: Literal = "operator-token-for-the-script"
const product_token: Literal = "product-token-for-the-script"

// Starts the server, and waits until it says that it's ready.
fn start() -> exec.Child {
  program = settings.program("PROGRAM") else panic("PROGRAM isn't set")
  options = exec.Start {
    output: :pipe,
    error: :inherit,
    settings: [
      exec.EnvVar { name: "OPERATOR_TOKENS", value: "olga:{operator_token}" },
      exec.EnvVar { name: "PRODUCT_TOKENS", value: "app:{product_token}" },
    ],
    overrides: exec.any_environment(),
  }

  :started(server) = exec.start(program, options) else panic("the server didn't start")
  if Exec.stream(server, :output)?.next() is none { panic("the server didn't start") }
  server
}

fn address_of(person: Int) -> Text { "{person}@example.com".pad_start(320, 'x') }

// Everyone views a project on one day, and every text is as long as it may be.
fn report_everyone(product: web.Client, customer: Str, count: Int, at: Moment) {
  for first in 0..count by events_per_report {
    events = List.filled_by(events_per_report, i => Event {
      email: address_of(first + i),
      workspace: "w".repeat(200),
      project: "p".repeat(200),
      role: "member",
      action: "view",
      at,
    })

    receipt =
      product.post_json<Receipt>("/customers/{customer}/activity", json.encode(Report { events }))
    if receipt.recorded != events_per_report { panic("some activity wasn't recorded") }
  }
}

fn report_leavers(product: web.Client, at: Moment) {
  removals = List.filled_by(leavers, person => Removal {
    email: address_of(person),
    workspace: "w".repeat(200),
    change: "removed",
    at,
  })

  report = json.encode(RemovalReport { removals })
  receipt = product.post_json<Receipt>("/customers/acme/removals", report)
  if receipt.recorded != leavers { panic("some removals weren't recorded") }
}

fn put_contract(operator: web.Client, customer: Str, starts: time.Date) {
  terms = `{"seats":0,"seat_price_cents":10000000000,"currency":"USD"}`
  _ = operator.request("/customers/{customer}/contracts/{starts}?backdate=true", web.Request {
    method: "PUT",
    body: :json(terms),
  })
}

fn wait_for_statement(operator: web.Client, customer: Str) -> json.Doc {
  for _ in 0..600 {
    listed = json.parse(operator.get("/customers/{customer}/statements").body)
    if listed.at("statements").items().count() > 0 { return listed }
    _ = tasks.sleep(500ms)
  }

  panic("no statement was issued")
}

// Everyone has one extra day, so their shares differ only by the leftover cents.
fn check_shares(operator: web.Client, product: web.Client, starts: time.Date) {
  sharers = (Env.get("SHARERS") else "3000").to_int() else panic("SHARERS is a number")
  _ = operator.post_json<Customer>("/customers", json.encode(Customer { id: "bolt", name: "Bolt" }))
  last_day = starts.plus_months(3)?.plus_days(-1) else panic("that's near today")
  report_everyone(product, "bolt", sharers, last_day.start_of_day())
  put_contract(operator, "bolt", starts)
  listed = wait_for_statement(operator, "bolt")
  due = listed.at("statements").item(0).at("totals").at("amount_due_cents").int()

  began = Clock.monotonic()
  var shares = List<Int>(), cursor = ""
  loop {
    reply = operator.get("/customers/bolt/statements/{starts}?limit=1000&cursor={cursor}")
    page = json.decode<Page>(reply.body)
    shares += page.people.map(it => it.share_cents)
    cursor = page.next else break
  }

  if Clock.monotonic() - began > 5s { panic("reading every page took too long") }
  if shares != List.filled_by(sharers, i => due / sharers + Int(i < due % sharers)) {
    panic("the shares are wrong")
  }
}

fn main() {
  url = settings.url("URL") else panic("URL isn't set")
  operator = web.Client {
    site: web.site(url),
    auth: web.bearer_from_secret(copy operator_token, url),
  }

  product = web.Client {
    site: web.site(url),
    auth: web.bearer_from_secret(copy product_token, url),
  }

  var server = start()
  _ = operator.post_json<Customer>("/customers", json.encode(Customer { id: "acme", name: "Acme" }))

  // The contract's first quarter has ended, so its days are closed at once.
  began = Clock.now() - 24h * 94
  starts = time.date(began)
  report_everyone(product, "acme", people, began)
  report_leavers(product, began + 24h * 10)
  put_contract(operator, "acme", starts)

  // The job is killed partway, and goes on from what's on the disk.
  _ = tasks.sleep(500ms)
  _ = exec.stop(server, :kill, 0s)
  server = start()

  totals = wait_for_statement(operator, "acme")
  charged_days = totals.at("statements").item(0).at("totals").at("charged_days").int()
  if charged_days != (people - leavers) * 30 + leavers * 10 { panic("the statement is wrong") }

  sheet = operator.get("/customers/acme/statements/{starts}/people.csv").body
  if sheet.count(byte => byte == '\n') != people + 1 { panic("the sheet doesn't list everyone") }

  check_shares(operator, product, starts)
  if exec.stop(server, :term, 10s) is not :exited(0) { panic("the server didn't stop cleanly") }
}
