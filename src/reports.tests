import tasks
import server/scenarios { Reply, kill, start }
import ./scenes {
  add_customer, begin_on, event, issue_key, operator, product, removal, send_events, send_removals,
  with_server,
}

test "activity is recorded once, however it's spelled or repeated, even across a crash"
    with scenarios {
  with_server(() => {
    add_customer("acme")
    first = send_events("acme", [event("ann", "2027-02-27"), event("ANN", "2027-02-27")])
    expect first.body == `{"recorded":1,"already_known":1}`

    kill()
    start([])
    second = send_events("acme", [event("Ann", "2027-02-27"), event("ann", "2027-02-26")])
    expect second.body == `{"recorded":1,"already_known":1}`
  })
}

test "when two reports of the same activity come at once, one records it" with scenarios {
  with_server(() => {
    add_customer("acme")
    replies = simulate(only: [], () => {
      tasks.map_index(2, _ => send_events("acme", [event("ann", "2027-02-27")]))
    })

    expect replies.sum(reply => reply.int_at("recorded")) == 1
  })
}

test "a report with a time in the future is refused whole" with scenarios {
  with_server(() => {
    add_customer("acme")
    refused = send_events("acme", [event("ann", "2027-02-27"), event("bo", "2027-03-02")])
    expect refused.status() == 400 and refused.text_at("field") == "events[1].at"
    expect send_events("acme", [event("ann", "2027-02-27")]).int_at("recorded") == 1
  })
}

test "only the product reports, for a customer that exists, and it can't read" with scenarios {
  with_server(() => {
    add_customer("acme")
    for client in [operator(), issue_key("acme", "ann", "admin").client] {
      expect client.post("/customers/acme/activity", `{"events":[]}`).status() == 403
    }

    expect send_events("bolt", []).status() == 404
    expect product().get("/customers/acme").status() == 403
    expect product().get("/customers").status() == 403
  })
}

test "a removal is recorded once for each person, day, workspace and change" with scenarios {
  with_server(() => {
    add_customer("acme")
    different = [
      removal("ann", "2027-02-27", "u"),
      removal("ann", "2027-02-27", "v"),
      removal("ann", "2027-02-27"),
      removal("ann", "2027-02-27", "u", change: "made_guest"),
      removal("ann", "2027-02-26", "u"),
      removal("bo", "2027-02-27", "u"),
    ]

    repeat = removal("ANN", "2027-02-27", "u", at: "23:59:59")
    expect send_removals("acme", different + [repeat]).body == `{"recorded":6,"already_known":1}`

    kill()
    start([])
    expect send_removals("acme", different).body == `{"recorded":0,"already_known":6}`
  })
}

test "when two reports of the same removal come at once, one records it" with scenarios {
  with_server(() => {
    add_customer("acme")
    replies = simulate(only: [], () => {
      tasks.map_index(2, _ => send_removals("acme", [removal("ann", "2027-02-27")]))
    })

    expect replies.sum(reply => reply.int_at("recorded")) == 1
  })
}

test "a bad removal refuses the whole report, and is named" with scenarios {
  with_server(() => {
    add_customer("acme")
    good = removal("ann", "2027-03-01", at: "09:04:00")
    for (bad, field) in [
      (removal("bo", "2027-02-27", change: "fired"), "change"),
      (removal("bo", "2027-02-27", ""), "workspace"),
      (removal("bo", "2027-02-27", "w".repeat(201)), "workspace"),
      (removal("b".repeat(320), "2027-02-27"), "email"),
      (removal("bo", "2027-03-01", at: "09:06:00"), "at"),
    ] {
      refused = send_removals("acme", [good, bad])
      expect refused.status() == 400 and refused.text_at("field") == "removals[1].{field}"
    }

    expect send_removals("acme", List.filled(1001, good)).status() == 400
    expect send_removals("bolt", [good]).status() == 404
    expect send_removals("acme", List.filled(1000, good)).int_at("recorded") == 1
  })
}

fn refusal(reply: Reply) -> Text { "{reply.status()} {reply.text_at("field")}" }

test "so does a bad event, or one too many" with scenarios {
  with_server(() => {
    begin_on("2027-01-07")
    good = event("ann", "2026-01-10", at: "12:00:00")
    for (bad, field) in [
      (event("ann", "2026-01-10", project: "design/{"p".repeat(201)}"), "project"),
      (event("ann", "2026-01-10", project: "/logo"), "workspace"),
      (event("ann", "2026-01-10", role: "owner"), "role"),
    ] {
      expect refusal(send_events("acme", [good, bad])) == "400 events[1].{field}"
    }

    expect refusal(send_events("acme", List.filled(1001, good))) == "400 events"

    longest = event("ann", "2026-01-10", project: "design/{"p".repeat(200)}", at: "12:00:00")
    expect send_events("acme", List.filled(999, good) + [longest]).body
      == `{"recorded":2,"already_known":998}`
  })
}

// Reports an edit or a removal for each person and day, as `list` says.
fn send_list(customer: Str, list: Str, items: [(Str, Str)]) -> Reply {
  if list == "events" {
    send_events(customer, items.map(((who, day)) => event(who, day, at: "12:00:00")))
  } else {
    send_removals(customer, items.map(((who, day)) => removal(who, day)))
  }
}

test "a report is refused for an address first, then for its customer, and then for a time"
    with scenarios {
  with_server(() => {
    begin_on("2027-01-07")
    for list in ["events", "removals"] {
      for customer in ["acme", "nobody"] {
        both = send_list(customer, list, [("ann", "2027-01-09"), ("\u{200b}", "2026-01-10")])
        expect refusal(both) == "400 {list}[1].email"
      }

      early = send_list("acme", list, [("ann", "2027-01-09")])
      expect refusal(early) == "400 {list}[0].at" and early.text_at("error") == "in_the_future"
      expect send_list("nobody", list, [("ann", "2027-01-09")]).status() == 404
    }
  })
}
