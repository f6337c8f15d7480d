import time
import server/scenarios { kill, start }
import ./scenes {
  add_customer, backdate, begin_on, classes, column, days_and_cents, event, issue_key, operator,
  product, put_contract, read, removal, report, send_removals, skip_to, with_server,
}

test "only the product's good report is recorded, and it lists nobody" with scenarios {
  with_server(() => {
    begin_on("2027-01-06")
    expect put_contract("acme", "2027-01-06", seats: 0, query: "").status() == 201
    good = removal("ann", "2027-01-06", "u")

    unknown = send_removals("acme", [good, removal("bob", "2027-01-06", "u", change: "fired")])
    expect unknown.status() == 400 and unknown.text_at("field") == "removals[1].change"
    early = send_removals("acme", [good, removal("bob", "2027-01-07", "u")])
    expect early.status() == 400 and early.text_at("error") == "in_the_future"
    expect read("removals?email=ann@example.com").body == `{"removals":[]}`

    for client in [operator(), issue_key("acme", "al", "admin").client] {
      expect send_removals("acme", [good], by: client).status() == 403
    }

    expect send_removals("acme", [good], by: product()).status() == 200
    expect read("people").int_at("people.size") == 0
    expect read("today").int_at("dormant") == 0
  })
}

test "a person's removals are listed in pages, latest day first" with scenarios {
  with_server(() => {
    begin_on("2027-01-06")
    _ = send_removals("acme", [
      removal("ann", "2026-12-31", "a"),
      removal("ann", "2027-01-02", "b"),
      removal("ann", "2026-02-01", "c"),
      removal("anna", "2027-01-01", "d"),
    ])

    first = read("removals?email=ANN@example.com&limit=2")
    expect column(first, "removals", "workspace") == ["b", "a"]
    second = read("removals?email=ann@example.com&limit=2&cursor={first.text_at("next")}")
    expect column(second, "removals", "workspace") == ["c"] and not second.contains(`"next"`)

    for nobody in ["ann@example.co", "a".repeat(20_000)] {
      expect read("removals?email={nobody}").body == `{"removals":[]}`
    }

    for path in ["removals", "removals?email="] { expect read(path).status() == 400 }
  })
}

// An edit at noon, as a member unless it says otherwise.
fn did(name: Str, day: Str, project: Str = "u/A", role: Str = "member") -> Text {
  event(name, day, role: role, project: project, at: "12:00:00")
}

// Each day of 2026's first quarter on which the person's entry changes, and what it becomes.
fn changes_of(name: Str) -> List<Text> {
  var changes = List<Text>(), was = ""
  new_year = time.Date { year: 2026, month: 1, day: 1 }
  for day in new_year.through(time.Date { ..new_year, month: 3, day: 31 }) {
    roll = read("days/{day}")
    at = column(roll, "people", "email").find("{name}@example.com") else continue
    class = roll.text_at("people.{at}.class")
    if class != was { changes.push("{day.month}/{day.day} {class}") }
    was = class
  }

  changes
}

test "a removal stops the charge that day, unless they worked on it" with scenarios {
  with_server(() => {
    begin_on("2027-01-06")
    report(
      [
        did("ann", "2026-01-10"),
        did("bea", "2026-01-10"),
        event("bea", "2026-01-15", project: "u/A", at: "15:00:00"),
      ],
      ["ann", "bea"].map(name => removal(name, "2026-01-15", "u")),
    )

    backdate("2026-01-01")
    expect changes_of("ann") == ["1/10 full_member", "1/15 dormant"]
    expect changes_of("bea") == ["1/10 full_member", "1/16 dormant"]
    expect days_and_cents("2026-01-01") == (11, 1100)
  })
}

test "a removal is for one workspace, or for all" with scenarios {
  with_server(() => {
    begin_on("2027-01-06")
    report(
      ["cy", "di"].flat_map(name => [did(name, "2026-01-05"), did(name, "2026-01-10", "v/A")]),
      [removal("cy", "2026-01-12", "v"), removal("di", "2026-01-12")],
    )

    backdate("2026-01-01")
    expect changes_of("cy") == ["1/5 full_member", "2/4 dormant"]
    expect changes_of("di") == ["1/5 full_member", "1/12 dormant"]
    for (day, workspace) in [("01-11", "v"), ("01-12", "u"), ("02-03", "u")] {
      expect column(read("days/2026-{day}"), "people.0.evidence", "workspace") == [workspace]
    }

    expect days_and_cents("2026-01-01") == (37, 3700)
  })
}

test "a member who's made a guest is free, but a guest's projects still count" with scenarios {
  with_server(() => {
    begin_on("2027-01-06")
    in_u = ["u/A", "u/B", "u/C"]
    report(
      in_u.map(it => did("eve", "2026-01-10", it))
        + in_u.map(it => did("gus", "2026-01-10", it, "guest"))
        + ["u/A", "u/B", "v/C"].map(it => did("hal", "2026-01-10", it, "guest")),
      [
        removal("eve", "2026-01-15", "u", change: "made_guest"),
        removal("gus", "2026-01-15", "u", change: "made_guest"),
        removal("hal", "2026-01-15", "v"),
      ],
    )

    backdate("2026-01-01")
    for name in ["eve", "hal"] {
      expect changes_of(name) == ["1/10 full_member", "1/15 free_guest", "2/9 dormant"]
    }

    expect changes_of("gus") == ["1/10 full_member", "2/9 dormant"]
    expect days_and_cents("2026-01-01") == (40, 4000)
  })
}

test "a removal gives no place in line, and someone who comes back keeps theirs" with scenarios {
  with_server(() => {
    begin_on("2027-01-06")
    report([], [removal("bob", "2026-01-01", "u")])
    report(
      [did("ann", "2026-01-10"), did("bob", "2026-01-12")],
      [removal("ann", "2026-01-12", "u")],
    )
    report([did("ann", "2026-01-20")])

    backdate("2026-01-01", seats: 1)
    expect changes_of("bob") == ["1/12 full_member", "2/11 dormant"]
    expect changes_of("ann")
      == ["1/10 full_member", "1/12 dormant", "1/20 full_member", "2/19 dormant"]

    expect column(read("statements/2026-01-01"), "people", "extra_days") == ["0", "22"]
    bobs = read("statements/2026-01-01/trace?email=bob@example.com")
    expect column(bobs, "days", "is_extra")
      == List<Text>.filled(8, "false") + List<Text>.filled(22, "true")

    expect column(read("warnings"), "warnings", "day") == ["2026-01-20", "2026-01-10"]
    expect column(read("warnings"), "warnings", "level") == ["over", "near"]
    expect days_and_cents("2026-01-01") == (62, 0)
  })
}

fn counted_today() -> List<Int> {
  today = read("today")
  ["full_members", "dormant", "extra_seats"].map(field => today.int_at(field))
}

// Each person's `member_of`, as JSON.
fn workspaces_today() -> List<Text> {
  listed = read("people")
  List.filled_by(listed.int_at("people.size"), i => listed.json_at("people.{i}.member_of"))
}

test "a late removal lowers today's count, and leaves the closed days" with scenarios {
  with_server(() => {
    begin_on("2027-01-06")
    report(["ann", "bob", "cy"].map(it => did(it, "2027-01-01")) + [did("cy", "2027-01-01", "v/A")])
    backdate("2027-01-01", seats: 2)
    expect counted_today() == [3, 0, 1]
    expect workspaces_today() == [`["u"]`, `["u"]`, `["u","v"]`]

    report([], ["bob", "cy"].map(name => removal(name, "2027-01-03", "u")))
    kill()
    start([])
    expect counted_today() == [2, 1, 0]
    expect workspaces_today() == [`["u"]`, "[]", `["v"]`]
    expect column(read("days"), "days", "full_members") == List<Text>.filled(5, "3")

    report([event("bob", "2027-01-06", action: "view", project: "u/A", at: "09:00:00")])
    expect read("people").text_at("people.1.class") == "full_member"
    expect column(read("people"), "people.1.evidence", "action") == ["view"]

    again = send_removals("acme", [
      removal("BOB", "2027-01-03", "u", at: "18:00:00"),
      removal("bob", "2027-01-04", change: "made_guest"),
    ])

    expect again.body == `{"recorded":1,"already_known":1}`
    expect read("people").text_at("people.1.class") == "full_member"

    path = "/customers/acme/removals?email=bob@example.com"
    listed = issue_key("acme", "fay", "finance").client.get(path)
    expect column(listed, "removals", "change") == ["made_guest", "removed"]
    expect column(listed, "removals", "at").map(it => it.first_bytes(16))
      == ["2027-01-04T12:00", "2027-01-03T12:00"]
    expect column(listed, "removals", "reported_at").all(it => it.starts_with("2027-01-06"))
    expect not listed.json_at("removals.0").contains("workspace")
    expect listed.text_at("removals.1.workspace") == "u"

    add_customer("bolt")
    expect issue_key("bolt", "al", "admin").client.get(path).status() == 404
    expect product().get(path).status() == 403
  })
}

test "a removal holds across contracts, and so does the dormancy that it brings" with scenarios {
  with_server(() => {
    begin_on("2027-01-06")
    report(
      [did("zoe", "2026-12-20"), did("yan", "2026-12-31")],
      [removal("zoe", "2026-12-28", "u"), removal("yan", "2026-12-31", "u")],
    )

    backdate("2026-01-01")
    expect days_and_cents("2026-10-01") == (9, 900)

    report([did("zoe", "2026-12-27", "v/A")])
    backdate("2027-01-01")
    for path in [1, 2, 3, 4, 5].map(day => "days/2027-01-0{day}") + ["people"] {
      expect classes(path) == ["dormant", "dormant"]
    }
  })
}

test "member_of has just the workspaces that count as a member's today" with scenarios {
  with_server(() => {
    begin_on("2027-01-06")
    report([did("ann", "2026-10-01"), did("bo", "2027-01-06", "u/A", "guest")])
    backdate("2026-01-01")
    backdate("2027-01-01")

    // The closed days list Ann as dormant, and have never listed Cy.
    report([did("ann", "2027-01-05", "late/A"), did("ann", "2027-01-06", "back/A")])
    busy = List.filled_by(100, i => did("cy", "2027-01-04", "b/{i}"))
    others = ["é", "a", "Z", "b", "gone", "demoted"].map(it => did("cy", "2027-01-04", "{it}/A"))
    report(
      busy + others + [
        did("cy", "2026-12-07", "stale/A"),
        did("cy", "2026-12-08", "oldest/A"),
        did("cy", "2027-01-05", "visited/A", "guest"),
        did("cy", "2027-01-06", "today/A"),
      ],
      [
        removal("cy", "2027-01-04", "gone"),
        removal("cy", "2027-01-06", "demoted", change: "made_guest"),
        removal("cy", "2027-01-06", "today"),
      ],
    )

    expect workspaces_today() == [`["back"]`, "[]", `["Z","a","b","oldest","today","é"]`]
  })
}

test "a late removal frees the days of an earlier year, and refunds no later ones" with scenarios {
  with_server(() => {
    begin_on("2027-01-06")
    report([did("zoe", "2026-12-20")])
    backdate("2027-01-01")
    report([], [removal("zoe", "2026-12-28", "u")])
    backdate("2026-01-01")

    expect days_and_cents("2026-10-01") == (8, 800)
    expect classes("days/2026-12-31") == ["dormant"]
    expect classes("days/2027-01-05") == ["full_member"]
    expect classes("people") == ["dormant"]
  })
}

test "a removal from long ago, or from just after midnight tonight, changes nothing"
    with scenarios {
  with_server(() => {
    begin_on("2027-01-06")
    report([did("ann", "2027-01-01")])
    backdate("2027-01-01")
    skip_to("2027-01-06T23:57:00Z")
    ancient = `{"email":"ann@example.com","change":"removed","at":"0000-01-01T00:00:00Z"}`
    report([], [ancient, removal("ann", "2027-01-07", at: "00:01:00")])
    expect workspaces_today() == [`["u"]`]

    skip_to("2027-01-07T06:00:00Z")
    expect read("days/2027-01-06").int_at("totals.full_members") == 1
    expect counted_today() == [0, 1, 0]
  })
}
