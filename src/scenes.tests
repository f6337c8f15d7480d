// Helpers for the tests that run the real server on a simulated network, disk and clock. A scene
// begins on 2027-03-01, just after 09:00 UTC.
import json
import time
import server/scenarios {
  Reply, TestClient, as_user, checkpoint, mail_relay_address, move_clock, wait,
}
import ./main

const operator_token = "operator-token-for-the-tests"
const product_token = "product-token-for-the-tests"

pub fn with_server(scene: fn()) { with_settings([], scene) }

pub fn with_settings(more: List<Text>, scene: fn()) {
  scenarios.run(main.main, settings: token_settings() + more, scene)
}

// The relay is the peer named "smtp".
pub fn with_mail(scene: fn()) {
  with_settings(["SMTP={mail_relay_address("smtp")}", "MAIL_FROM=billing@vendor.example"], scene)
}

pub fn token_settings() -> List<Text> {
  ["OPERATOR_TOKENS=olga:{operator_token}", "PRODUCT_TOKENS=app:{product_token}"]
}

pub fn operator() -> TestClient {
  as_user("operator").with_header("authorization", "Bearer {operator_token}")
}

pub fn product() -> TestClient {
  as_user("product").with_header("authorization", "Bearer {product_token}")
}

pub fn add_customer(id: Str) {
  body = json.object().put("id", id).put("name", "{id} Ltd").finish()
  expect operator().post("/customers", body).status() == 201
}

pub data Holder { client: TestClient, key_path: Text }

// Issues a key to someone at the customer, whose address is NAME@CUSTOMER.example.
pub fn issue_key(customer: Str, name: Str, role: Str) -> Holder {
  body = json.object().put("email", "{name}@{customer}.example").put("role", role).finish()
  issued = operator().post("/customers/{customer}/keys", body)
  Holder {
    client: as_user("{customer}-{name}").with_login(issued),
    key_path: "/customers/{customer}/keys/{issued.text_at("id")}",
  }
}

// `who` is a whole address if it has an @, and otherwise stands for WHO@example.com.
fn address_of(who: Str) -> Text {
  if who.has('@') { who } else { "{who}@example.com" }
}

// What someone did on that day, as JSON. `project` is written workspace/name, and `at` is in UTC.
pub fn event(
  who: Str,
  day: Str,
  role: Str = "member",
  action: Str = "edit",
  project: Str = "design/logo",
  at: Str = "08:00:00",
) -> Text {
  (workspace, project_name) = project.cut('/')
  json.object()
    .put("email", address_of(who))
    .put("workspace", workspace)
    .put("project", project_name else panic("a project is written workspace/name"))
    .put("role", role)
    .put("action", action)
    .put("at", "{day}T{at}Z")
    .finish()
}

pub fn send_events(customer: Str, events: [Text]) -> Reply {
  product().post("/customers/{customer}/activity", "\{\"events\":[{events.join(",")}]}")
}

// Someone's removal on that day, as JSON. With no `workspace`, it's for all.
pub fn removal(
  who: Str,
  day: Str,
  workspace: Str? = none,
  change: Str = "removed",
  at: Str = "12:00:00",
) -> Text {
  sent = json.object().put("email", address_of(who)).put("change", change).put("at", "{day}T{at}Z")

  if workspace is some(named) { sent.put("workspace", named).finish() } else { sent.finish() }
}

pub fn send_removals(customer: Str, removals: [Text], by: TestClient = product()) -> Reply {
  by.post("/customers/{customer}/removals", "\{\"removals\":[{removals.join(",")}]}")
}

// Sends the events and then the removals, and expects both reports to be accepted.
pub fn report(events: [Text], removals: [Text] = [], customer: Str = "acme") {
  expect send_events(customer, events).status() == 200
  expect send_removals(customer, removals).status() == 200
}

// A seat costs $365 a year, which is $1 a day unless the year has a leap day. Most scenes bill days
// that have passed, so this asks for that unless it's given another `query`. An optional term is
// sent only if it's given.
pub fn put_contract(
  customer: Str,
  starts: Str,
  seats: Int,
  price: Int = 36_500,
  currency: Str = "USD",
  dormant_after_days: Int? = none,
  free_guest_projects: Int? = none,
  warn_at_percent: Int? = none,
  query: Str = "?backdate=true",
) -> Reply {
  var terms =
    json.object().put("seats", seats).put("seat_price_cents", price).put("currency", currency)
  if dormant_after_days is some(days) { terms = terms.put("dormant_after_days", days) }
  if free_guest_projects is some(projects) { terms = terms.put("free_guest_projects", projects) }
  if warn_at_percent is some(percent) { terms = terms.put("warn_at_percent", percent) }
  operator().put("/customers/{customer}/contracts/{starts}{query}", terms.finish())
}

// Adds a contract that has already started. Its past days close in a few seconds.
pub fn backdate(
  starts: Str,
  seats: Int = 0,
  price: Int = 36_500,
  dormant_after_days: Int? = none,
  customer: Str = "acme",
  then_wait: Duration = 10s,
) {
  added = put_contract(customer, starts, seats, price, dormant_after_days: dormant_after_days)
  expect added.status() == 201
  wait(then_wait)
}

// What the operator sees at a path under Acme's.
pub fn read(path: Str) -> Reply { operator().get("/customers/acme/{path}") }

// One field of each item in a reply's list.
pub fn column(reply: Reply, list: Str, field: Str) -> List<Text> {
  List.filled_by(reply.int_at("{list}.size"), i => reply.text_at("{list}.{i}.{field}"))
}

// `path` is a closed day's, or "people" for today. People are listed in alphabetical order.
pub fn classes(path: Str) -> List<Text> { column(read(path), "people", "class") }

// The billable days and the cents that are due on one of Acme's statements.
pub fn days_and_cents(quarter: Str) -> (Int, Int) {
  shown = read("statements/{quarter}")
  (
    shown.int_at("statement.totals.billable_days"),
    shown.int_at("statement.totals.amount_due_cents"),
  )
}

// It's noon on that day, and Acme is a new customer.
pub fn begin_on(day: Str) {
  skip_to("{day}T12:00:00Z")
  add_customer("acme")
}

// Moves the clock to an RFC 3339 time, and lets the daily job catch up.
pub fn skip_to(moment: Str) {
  target = time.parse(moment) else panic("that's a time")
  move_clock(target - Moment.from_ms(checkpoint().at))
  wait(10s)
}
