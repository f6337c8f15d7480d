// Once a day has listed someone as dormant, what they did until then counts on no later day.
import server/scenarios { kill, start }
import ./scenes { add_customer, event, operator, put_contract, send_events, skip_to, with_server }

const noon = "12:00:00"

const early_january: List<Text> = [
  "days/2027-01-01", "days/2027-01-02", "days/2027-01-03", "days/2027-01-04", "days/2027-01-05",
]

fn read(path: Str) -> scenarios.Reply { operator().get("/customers/acme/{path}") }

// `path` is a closed day's, or "people" for today. People are listed in alphabetical order.
fn classes(path: Str) -> List<Text> {
  listed = read(path)
  List.filled_by(listed.int_at("people.size"), i => listed.text_at("people.{i}.class"))
}

// It's noon on 6 January, and these events have been reported.
fn begin_with(events: [Text]) {
  skip_to("2027-01-06T12:00:00Z")
  add_customer("acme")
  expect send_events("acme", events).status() == 200
}

fn backdate(starts: Str) {
  expect put_contract("acme", starts, seats: 0).status() == 201
  scenarios.wait(1m)
}

fn last_quarter() -> (Int, Int) {
  shown = read("statements/2026-10-01")
  (
    shown.int_at("statement.totals.billable_days"),
    shown.int_at("statement.totals.amount_due_cents"),
  )
}

test "a late report doesn't bill someone who's dormant, but coming back does" with scenarios {
  with_server(() => {
    begin_with([event("zoe", "2026-10-01", at: noon)])
    backdate("2026-01-01")
    expect classes("days/2026-12-31") == ["dormant"]
    if each(false, true) {
      kill()
      start([])
    }

    late = ["zoe", "yan"].map(name => event(name, "2026-12-20", at: noon))
    expect send_events("acme", late).int_at("recorded") == 2
    backdate("2027-01-01")
    for path in early_january + ["people"] { expect classes(path) == ["full_member", "dormant"] }
    expect read("today").int_at("full_members") == 1 and read("today").int_at("dormant") == 1

    _ = send_events("acme", [event("zoe", "2027-01-06", action: "view", at: "09:00:00")])
    today = read("people")
    expect today.text_at("people.1.class") == "full_member"
    expect today.int_at("people.1.evidence.size") == 1
    expect today.text_at("people.1.evidence.0.action") == "view"
    expect today.text_at("people.1.evidence.0.at").starts_with("2027-01-06T09:00:00")
    expect last_quarter() == (30, 3000)
  })
}

fn guest_edit(name: Str, project: Str, day: Str, at: Str = noon) -> Text {
  event(name, day, role: "guest", project: "design/{project}", at: at)
}

test "nor does it add to the projects of a guest who was dormant" with scenarios {
  with_server(() => {
    begin_with([guest_edit("gus", "A", "2026-10-01"), guest_edit("gil", "A", "2026-12-15")])
    backdate("2026-01-01")
    expect classes("days/2026-12-31") == ["free_guest", "dormant"]

    _ = send_events("acme", [
      guest_edit("gus", "A", "2026-12-20"),
      guest_edit("gus", "B", "2026-12-31", at: "23:59:59"),
      guest_edit("gus", "C", "2027-01-01", at: "00:00:00"),
      guest_edit("gil", "B", "2026-12-20"),
      guest_edit("gil", "C", "2026-12-20"),
    ])

    backdate("2027-01-01")
    for path in early_january { expect classes(path) == ["full_member", "free_guest"] }
  })
}

test "it still counts on earlier days that weren't closed" with scenarios {
  with_server(() => {
    begin_with([event("zoe", "2026-10-01", at: noon)])
    backdate("2027-01-01")
    for path in early_january { expect classes(path) == ["dormant"] }

    _ = send_events("acme", [event("zoe", "2026-12-20", at: noon)])
    expect classes("people") == ["dormant"]

    backdate("2026-01-01")
    for day in ["10-31", "12-19"] { expect classes("days/2026-{day}") == ["dormant"] }
    for day in ["12-20", "12-31"] { expect classes("days/2026-{day}") == ["full_member"] }
    expect last_quarter() == (42, 4200)
    expect classes("people") == ["dormant"]
  })
}
