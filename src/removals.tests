import server/scenarios { Reply }
import ./scenes {
  add_customer, issue_key, operator, product, put_contract, removal, send_removals, skip_to,
  with_server,
}

fn read(path: Str) -> Reply { operator().get("/customers/acme/{path}") }

// One field of each item in a reply's list.
fn column(reply: Reply, list: Str, field: Str) -> List<Text> {
  List.filled_by(reply.int_at("{list}.size"), i => reply.text_at("{list}.{i}.{field}"))
}

fn begin() {
  skip_to("2027-01-06T12:00:00Z")
  add_customer("acme")
}

test "only the product's good report is recorded, and it lists nobody" with scenarios {
  with_server(() => {
    begin()
    expect put_contract("acme", "2027-01-06", seats: 0, query: "").status() == 201
    good = removal("ann", "2027-01-06", "u")

    unknown = send_removals("acme", [good, removal("bob", "2027-01-06", "u", change: "fired")])
    expect unknown.status() == 400 and unknown.text_at("field") == "removals[1].change"
    early = send_removals("acme", [good, removal("bob", "2027-01-07", "u")])
    expect early.status() == 400 and early.text_at("error") == "in_the_future"
    expect read("removals?email=ann@example.com").body == `{"removals":[]}`

    for client in [operator(), issue_key("acme", "al", "admin").client] {
      expect send_removals("acme", [good], by: client).status() == 403
    }

    expect send_removals("acme", [good], by: product()).status() == 200
    expect read("people").int_at("people.size") == 0
    expect read("today").int_at("dormant") == 0
  })
}

test "a person's removals are listed in pages, latest day first" with scenarios {
  with_server(() => {
    begin()
    _ = send_removals("acme", [
      removal("ann", "2026-12-31", "a"),
      removal("ann", "2027-01-02", "b"),
      removal("ann", "2026-02-01", "c"),
      removal("anna", "2027-01-01", "d"),
    ])

    first = read("removals?email=ANN@example.com&limit=2")
    expect column(first, "removals", "workspace") == ["b", "a"]
    second = read("removals?email=ann@example.com&limit=2&cursor={first.text_at("next")}")
    expect column(second, "removals", "workspace") == ["c"] and not second.contains(`"next"`)

    for nobody in ["ann@example.co", "a".repeat(20_000)] {
      expect read("removals?email={nobody}").body == `{"removals":[]}`
    }

    for path in ["removals", "removals?email="] { expect read(path).status() == 400 }
  })
}
