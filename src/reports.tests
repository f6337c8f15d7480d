import tasks
import server/scenarios { kill, start }
import ./scenes {
  add_customer, event, issue_key, operator, product, removal, send_events, send_removals,
  with_server,
}

test "activity is recorded once, however it's spelled or repeated, even across a crash"
    with scenarios {
  with_server(() => {
    add_customer("acme")
    first = send_events("acme", [event("ann", "2027-02-27"), event("ANN", "2027-02-27")])
    expect first.body == `{"recorded":1,"already_known":1}`

    kill()
    start([])
    second = send_events("acme", [event("Ann", "2027-02-27"), event("ann", "2027-02-26")])
    expect second.body == `{"recorded":1,"already_known":1}`
  })
}

test "when two reports of the same activity come at once, one records it" with scenarios {
  with_server(() => {
    add_customer("acme")
    replies = simulate(only: [], () => {
      tasks.map_index(2, _ => send_events("acme", [event("ann", "2027-02-27")]))
    })

    expect replies.sum(reply => reply.int_at("recorded")) == 1
  })
}

test "a report with a time in the future is refused whole" with scenarios {
  with_server(() => {
    add_customer("acme")
    refused = send_events("acme", [event("ann", "2027-02-27"), event("bo", "2027-03-02")])
    expect refused.status() == 400 and refused.text_at("field") == "events[1].at"
    expect send_events("acme", [event("ann", "2027-02-27")]).int_at("recorded") == 1
  })
}

test "only the product reports, for a customer that exists, and it can't read" with scenarios {
  with_server(() => {
    add_customer("acme")
    for client in [operator(), issue_key("acme", "ann", "admin").client] {
      expect client.post("/customers/acme/activity", `{"events":[]}`).status() == 403
    }

    expect send_events("bolt", []).status() == 404
    expect product().get("/customers/acme").status() == 403
    expect product().get("/customers").status() == 403
  })
}

test "a removal is recorded once for each person, day, workspace and change" with scenarios {
  with_server(() => {
    add_customer("acme")
    different = [
      removal("ann", "2027-02-27", "u"),
      removal("ann", "2027-02-27", "v"),
      removal("ann", "2027-02-27"),
      removal("ann", "2027-02-27", "u", change: "made_guest"),
      removal("ann", "2027-02-26", "u"),
      removal("bo", "2027-02-27", "u"),
    ]

    repeat = removal("ANN", "2027-02-27", "u", at: "23:59:59")
    expect send_removals("acme", different + [repeat]).body == `{"recorded":6,"already_known":1}`

    kill()
    start([])
    expect send_removals("acme", different).body == `{"recorded":0,"already_known":6}`
  })
}

test "when two reports of the same removal come at once, one records it" with scenarios {
  with_server(() => {
    add_customer("acme")
    replies = simulate(only: [], () => {
      tasks.map_index(2, _ => send_removals("acme", [removal("ann", "2027-02-27")]))
    })

    expect replies.sum(reply => reply.int_at("recorded")) == 1
  })
}

test "a bad removal refuses the whole report, and is named" with scenarios {
  with_server(() => {
    add_customer("acme")
    good = removal("ann", "2027-03-01", at: "09:04:00")
    for (bad, field) in [
      (removal("bo", "2027-02-27", change: "fired"), "change"),
      (removal("bo", "2027-02-27", ""), "workspace"),
      (removal("bo", "2027-02-27", "w".repeat(201)), "workspace"),
      (removal("b".repeat(320), "2027-02-27"), "email"),
      (removal("bo", "2027-03-01", at: "09:06:00"), "at"),
    ] {
      refused = send_removals("acme", [good, bad])
      expect refused.status() == 400 and refused.text_at("field") == "removals[1].{field}"
    }

    expect send_removals("acme", List.filled(1001, good)).status() == 400
    expect send_removals("bolt", [good]).status() == 404
    expect send_removals("acme", List.filled(1000, good)).int_at("recorded") == 1
  })
}
