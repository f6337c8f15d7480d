import tasks
import server/scenarios { kill, start }
import ./scenes { add_customer, event, issue_key, operator, product, send_events, with_server }

test "activity is recorded once, however it's spelled or repeated, even across a crash"
    with scenarios {
  with_server(() => {
    add_customer("acme")
    first = send_events("acme", [event("ann", "2027-02-27"), event("ANN", "2027-02-27")])
    expect first.body == `{"recorded":1,"already_known":1}`

    kill()
    start([])
    second = send_events("acme", [event("Ann", "2027-02-27"), event("ann", "2027-02-26")])
    expect second.body == `{"recorded":1,"already_known":1}`
  })
}

test "when two reports of the same activity come at once, one records it" with scenarios {
  with_server(() => {
    add_customer("acme")
    replies = simulate(only: [], () => {
      tasks.map_index(2, _ => send_events("acme", [event("ann", "2027-02-27")]))
    })

    expect replies.sum(reply => reply.int_at("recorded")) == 1
  })
}

test "a report with a time in the future is refused whole" with scenarios {
  with_server(() => {
    add_customer("acme")
    refused = send_events("acme", [event("ann", "2027-02-27"), event("bo", "2027-03-02")])
    expect refused.status() == 400 and refused.text_at("field") == "events[1].at"
    expect send_events("acme", [event("ann", "2027-02-27")]).int_at("recorded") == 1
  })
}

test "only the product reports, for a customer that exists, and it can't read" with scenarios {
  with_server(() => {
    add_customer("acme")
    for client in [operator(), issue_key("acme", "ann", "admin").client] {
      expect client.post("/customers/acme/activity", `{"events":[]}`).status() == 403
    }

    expect send_events("bolt", []).status() == 404
    expect product().get("/customers/acme").status() == 403
    expect product().get("/customers").status() == 403
  })
}
