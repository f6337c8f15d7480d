import server/scenarios { day, move_clock }
import ./scenes {
  add_customer, backdate, begin_on, column, event, issue_key, put_contract, read, report,
  send_events, with_server,
}

test "today's count has each person once, whatever their workspaces and roles" with scenarios {
  with_server(() => {
    add_customer("acme")
    admin = issue_key("acme", "al", "admin").client
    expect admin.get("/customers/acme/today").text_at("error") == "no_contract"

    _ = put_contract("acme", "2027-03-01", seats: 1)
    _ = send_events("acme", [
      event("ann", "2027-03-01", project: "design/logo"),
      event("Ann", "2027-03-01", project: "sales/deck"),
      event("ANN", "2027-03-01", role: "guest", project: "legal/terms"),
      event("bo", "2027-01-30"),
      event("cy", "2027-03-01", role: "guest"),
    ])

    _ = send_events(
      "acme",
      ["a/1", "a/2", "b/1"].map(it => event("di", "2027-02-28", role: "guest", project: it)),
    )
    expect admin.get("/customers/acme/today").body
      == `{"day":"2027-03-01","seats":1,"full_members":2,"free_guests":1,"dormant":1,"extra_seats":1,"level":"over"}`

    listed = admin.get("/customers/acme/people")
    expect [0, 1, 2, 3].map(i => listed.text_at("people.{i}.class"))
      == ["full_member", "dormant", "free_guest", "full_member"]
    expect listed.text_at("people.3.email") == "di@example.com"
    expect listed.int_at("people.3.evidence.size") == 3

    move_clock(day * 30)
    expect admin.get("/customers/acme/today").int_at("dormant") == 4
  })
}

test "administrators are warned once each time the count gets near the seats, or over them"
    with scenarios {
  with_server(() => {
    add_customer("acme")
    admin = issue_key("acme", "al", "admin").client
    _ = send_events("acme", [
      event("ann", "2027-01-01"),
      event("bo", "2027-01-05"),
      event("cy", "2027-01-10"),
      event("ann", "2027-02-20"),
      event("bo", "2027-02-20"),
    ])

    _ = put_contract("acme", "2027-01-01", seats: 2)
    scenarios.wait(10s)
    listed = admin.get("/customers/acme/warnings")
    shown = List.filled_by(listed.int_at("warnings.size"), i => {
      ["day", "level", "full_members"]
        .map(field => listed.text_at("warnings.{i}.{field}"))
        .join(" ")
    })

    expect shown == ["2027-02-20 near 2", "2027-01-10 over 3", "2027-01-05 near 2"]
  })
}

test "a renewal that's still over gets a warning of its own" with scenarios {
  with_server(() => {
    add_customer("acme")
    _ = send_events("acme", [event("ann", "2027-02-20")])
    for starts in ["2026-02-25", "2027-02-25"] { _ = put_contract("acme", starts, seats: 0) }
    scenarios.wait(1m)

    listed = read("warnings")
    expect listed.int_at("warnings.size") == 2
    expect [0, 1].map(i => listed.text_at("warnings.{i}.day")) == ["2027-02-25", "2027-02-20"]
  })
}

test "days and warnings are listed in pages, latest first" with scenarios {
  with_server(() => {
    begin_on("2027-01-07")
    report([1, 3, 5].map(it => event("ann", "2027-01-0{it}", at: "12:00:00")))
    backdate("2027-01-01", dormant_after_days: 1)
    pages: List<(Str, List<Int>, List<Int>)> = [
      ("days", [6, 5, 4, 3], [2, 1]),
      ("warnings", [5, 3], [1]),
    ]
    for (list, on_first, on_second) in pages {
      path = "{list}?limit={on_first.size}"
      first = read(path)
      second = read("{path}&cursor={first.text_at("next").percent_encode()}")
      expect column(first, list, "day") == on_first.map(it => "2027-01-0{it}")
      expect column(second, list, "day") == on_second.map(it => "2027-01-0{it}")
      expect not second.contains(`"next"`)
      expect [1000, 0, 1001].map(it => read("{list}?limit={it}").status()) == [200, 400, 400]
    }
  })
}
