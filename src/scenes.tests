// Helpers for the tests that run the real server on a simulated network, disk and clock. A scene
// begins on 2027-03-01, just after 09:00 UTC.
import json
import time
import server/scenarios {
  Reply, TestClient, as_user, checkpoint, mail_relay_address, move_clock, wait,
}
import ./main

const operator_token = "operator-token-for-the-tests"
const product_token = "product-token-for-the-tests"

pub fn with_server(scene: fn()) { with_settings([], scene) }

pub fn with_settings(more: List<Text>, scene: fn()) {
  scenarios.run(main.main, settings: token_settings() + more, scene)
}

// The relay is the peer named "smtp".
pub fn with_mail(scene: fn()) {
  with_settings(["SMTP={mail_relay_address("smtp")}", "MAIL_FROM=billing@vendor.example"], scene)
}

pub fn token_settings() -> List<Text> {
  ["OPERATOR_TOKENS=olga:{operator_token}", "PRODUCT_TOKENS=app:{product_token}"]
}

pub fn operator() -> TestClient {
  as_user("operator").with_header("authorization", "Bearer {operator_token}")
}

pub fn product() -> TestClient {
  as_user("product").with_header("authorization", "Bearer {product_token}")
}

pub fn add_customer(id: Str) {
  body = json.object().put("id", id).put("name", "{id} Ltd").finish()
  expect operator().post("/customers", body).status() == 201
}

pub data Holder { client: TestClient, key_path: Text }

// Issues a key to someone at the customer, whose address is NAME@CUSTOMER.example.
pub fn issue_key(customer: Str, name: Str, role: Str) -> Holder {
  body = json.object().put("email", "{name}@{customer}.example").put("role", role).finish()
  issued = operator().post("/customers/{customer}/keys", body)
  Holder {
    client: as_user("{customer}-{name}").with_login(issued),
    key_path: "/customers/{customer}/keys/{issued.text_at("id")}",
  }
}

// NAME@example.com on that day, as JSON. `project` is written workspace/name, and `at` is in UTC.
pub fn event(
  name: Str,
  day: Str,
  role: Str = "member",
  action: Str = "edit",
  project: Str = "design/logo",
  at: Str = "08:00:00",
) -> Text {
  (workspace, project_name) = project.cut('/')
  json.object()
    .put("email", "{name}@example.com")
    .put("workspace", workspace)
    .put("project", project_name else panic("a project is written workspace/name"))
    .put("role", role)
    .put("action", action)
    .put("at", "{day}T{at}Z")
    .finish()
}

pub fn send_events(customer: Str, events: [Text]) -> Reply {
  product().post("/customers/{customer}/activity", "\{\"events\":[{events.join(",")}]}")
}

// A removal of NAME@example.com on that day, as JSON. With no `workspace`, it's for all.
pub fn removal(
  name: Str,
  day: Str,
  workspace: Str? = none,
  change: Str = "removed",
  at: Str = "12:00:00",
) -> Text {
  sent =
    json.object().put("email", "{name}@example.com").put("change", change).put("at", "{day}T{at}Z")

  if workspace is some(named) { sent.put("workspace", named).finish() } else { sent.finish() }
}

pub fn send_removals(customer: Str, removals: [Text], by: TestClient = product()) -> Reply {
  by.post("/customers/{customer}/removals", "\{\"removals\":[{removals.join(",")}]}")
}

// A seat costs $365 a year, which is $1 a day unless the year has a leap day. Most scenes bill days
// that have passed, so this asks for that unless it's given another `query`.
pub fn put_contract(
  customer: Str,
  starts: Str,
  seats: Int,
  price: Int = 36_500,
  query: Str = "?backdate=true",
) -> Reply {
  terms = json.object().put("seats", seats).put("seat_price_cents", price).put("currency", "USD")
  operator().put("/customers/{customer}/contracts/{starts}{query}", terms.finish())
}

// Moves the clock to an RFC 3339 time, and lets the daily job catch up.
pub fn skip_to(moment: Str) {
  target = time.parse(moment) else panic("that's a time")
  move_clock(target - Moment.from_ms(checkpoint().at))
  wait(10s)
}
