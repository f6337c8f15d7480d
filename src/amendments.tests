// An amendment changes only the terms that it gives, and takes away no seat that was prepaid.
import tasks
import server/scenarios { Reply, move_clock, wait }
import ./scenes {
  add_customer, backdate, begin_on, classes, days_and_cents, event, operator, put_contract, read,
  send_events, skip_to, with_server,
}

const optional_terms: List<Text> = ["dormant_after_days", "free_guest_projects", "warn_at_percent"]

fn optional_terms_in(reply: Reply, at: Str = "terms") -> List<Int> {
  optional_terms.map(name => reply.int_at("{at}.{name}"))
}

fn listed_terms() -> List<Int> { optional_terms_in(read("contracts"), "contracts.0.terms") }

test "adding a seat doesn't take away a guest's free projects" with scenarios {
  with_server(() => {
    begin_on("2027-01-07")
    _ = send_events("acme", List.filled_by(4, i => {
      event("gus", "2027-01-04", role: "guest", project: "design/{i}", at: "12:00:00")
    }))

    agreed = put_contract(
      "acme",
      "2027-01-01",
      seats: 0,
      dormant_after_days: 60,
      free_guest_projects: 5,
      warn_at_percent: 50,
    )
    expect agreed.status() == 201
    wait(10s)

    amended = put_contract("acme", "2027-01-01", seats: 1)
    expect amended.status() == 200 and optional_terms_in(amended) == [60, 5, 50]
    expect listed_terms() == [60, 5, 50] and classes("people") == ["free_guest"]

    stricter = put_contract("acme", "2027-01-01", seats: 1, free_guest_projects: 2)
    expect optional_terms_in(stricter) == [60, 2, 50] and classes("people") == ["full_member"]

    for name in optional_terms {
      with_null = `{"seats":1,"seat_price_cents":36500,"currency":"USD",` + "\"{name}\":null}"
      expect operator().put("/customers/acme/contracts/2027-01-01", with_null).status() == 400
    }

    expect listed_terms() == [60, 2, 50]
    expect optional_terms_in(put_contract("acme", "2028-01-01", seats: 0)) == [30, 2, 90]
  })
}

test "a new price doesn't shorten the window" with scenarios {
  with_server(() => {
    begin_on("2027-01-07")
    _ = send_events("acme", [event("ann", "2026-12-01", at: "12:00:00")])
    backdate("2026-12-01", dormant_after_days: 60)

    expect put_contract("acme", "2026-12-01", seats: 0, price: 73_000).status() == 200
    expect classes("people") == ["full_member"]

    skip_to("2027-03-01T06:00:00Z")
    expect days_and_cents("2026-12-01") == (60, 12_000)
  })
}

test "an amendment still needs its seats, price and currency" with scenarios {
  with_server(() => {
    add_customer("acme")
    expect put_contract("acme", "2027-04-01", seats: 1).status() == 201
    for (body, field) in [
      (`{"seat_price_cents":1,"currency":"USD"}`, "seats"),
      (`{"seats":1,"currency":"USD"}`, "seat_price_cents"),
      (`{"seats":1,"seat_price_cents":1}`, "currency"),
      (`{"seats":null,"seat_price_cents":1,"currency":"USD"}`, "seats"),
    ] {
      refused = operator().put("/customers/acme/contracts/2027-04-01", body)
      expect refused.status() == 400 and refused.text_at("field") == field
    }
  })
}

// Each of the optional terms may have any of these values.
type Value = Int where 1 <= it <= 100

// What an operator sends for one of two years, neither of which has begun.
data Sent { is_renewal: Bool, seats: Value, optional: [Value?; 3] }

test "each term is the last that was given for that contract, or else its default" (
  requests: List<Sent>,
) with scenarios {
  with_server(() => {
    add_customer("acme")
    var agreed = Map<Text, List<Int>>()
    for sent in requests {
      starts = if sent.is_renewal { "2028-04-01" } else { "2027-04-01" }
      edit expected = agreed.get_or_insert(starts, [30, 2, 90])
      for i, value in sent.optional { expected[i] = value else continue }

      reply = put_contract(
        "acme",
        starts,
        sent.seats,
        dormant_after_days: sent.optional[0],
        free_guest_projects: sent.optional[1],
        warn_at_percent: sent.optional[2],
      )
      expect reply.int_at("terms.seats") == sent.seats and optional_terms_in(reply) == expected
    }

    listed = read("contracts")
    for i, starts in agreed.keys().sorted() {
      expect optional_terms_in(listed, "contracts.{i}.terms") == agreed.get(starts)
    }
  })
}

test "two amendments that come at once both keep what the other gave" with scenarios {
  with_server(() => {
    add_customer("acme")
    expect put_contract("acme", "2027-04-01", seats: 1).status() == 201
    _ = simulate(only: [], () => {
      tasks.all(
        () => put_contract("acme", "2027-04-01", seats: 1, dormant_after_days: 7),
        () => put_contract("acme", "2027-04-01", seats: 1, free_guest_projects: 7),
      )
    })

    expect listed_terms() == [7, 7, 90]
  })
}

// It's noon on 6 January. Acme has 10 seats, 8 full members and five closed days.
fn close_five_days() {
  begin_on("2027-01-06")
  _ = send_events("acme", List.filled_by(8, i => event("person{i}", "2027-01-01", at: "12:00:00")))
  backdate("2027-01-01", seats: 10)
  expect read("days").int_at("days.size") == 5
}

test "seats that were prepaid can't be taken away" with scenarios {
  with_server(() => {
    close_five_days()
    refused = put_contract("acme", "2027-01-01", seats: 5, price: 40_000)
    expect refused.status() == 409 and refused.text_at("error") == "seats_prepaid"
    expect refused.text_at("message").contains("10")

    listed = read("contracts")
    expect listed.int_at("contracts.0.terms.seats") == 10
    expect listed.int_at("contracts.0.terms.seat_price_cents") == 36_500

    today = read("today")
    expect today.int_at("seats") == 10 and today.int_at("extra_seats") == 0
  })
}

test "a raise can be taken back until a day has used it" with scenarios {
  with_server(() => {
    close_five_days()
    statuses =
      [100, 10, 9, 12].map(seats => put_contract("acme", "2027-01-01", seats, query: "").status())
    expect statuses == [200, 200, 409, 200]

    skip_to("2027-01-07T06:00:00Z")
    expect put_contract("acme", "2027-01-01", seats: 11, query: "").status() == 409
    expect put_contract("acme", "2027-01-01", seats: 12, price: 40_000, query: "").status() == 200
  })
}

test "seats can be lowered until the first day begins to close" with scenarios {
  with_server(() => {
    begin_on("2027-01-06")
    expect put_contract("acme", "2027-01-06", seats: 10, query: "").status() == 201
    expect put_contract("acme", "2027-01-06", seats: 5, query: "").status() == 200

    skip_to("2027-01-07T05:59:00Z")
    expect put_contract("acme", "2027-01-06", seats: 4, query: "").status() == 200
  })
}

type Few = Int where 0 <= it <= 3

// An operator sends these seats for one of two years, and then some days pass.
data Amendment { is_renewal: Bool, seats: Few, days: Few }
type Amendments = List<Amendment> where it.size <= 8

test "an amendment is refused just if one of its contract's days had more seats" (
  amendments: Amendments,
) with scenarios {
  set_time_limit(120s)
  with_server(() => {
    add_customer("acme")

    // The first year ends on 2 March, so days that close soon belong to one or the other.
    years = ["2026-03-03", "2027-03-03"]
    for starts in years {
      expect put_contract("acme", starts, seats: 1).status() == 201
    }

    wait(10s)

    var agreed = [1, 1], counted = [1, 0], today = 1
    for it in amendments {
      year = Int(it.is_renewal)
      reply = put_contract("acme", years[year], it.seats)
      if it.seats < counted[year] {
        expect reply.status() == 409 and reply.text_at("error") == "seats_prepaid"
        expect reply.text_at("message").contains("at least {counted[year]}")
      } else {
        expect reply.status() == 200
        agreed[year] = it.seats
      }

      for day in today..today + it.days { counted[Int(day >= 3)] = agreed[Int(day >= 3)] }
      today += it.days
      move_clock(24h * it.days)
      wait(10s)
    }
  })
}

test "when a raise is taken back as a day closes, the day and the contract agree" with scenarios {
  with_server(() => {
    close_five_days()
    expect put_contract("acme", "2027-01-01", seats: 100).status() == 200
    skip_to("2027-01-07T05:59:45Z")

    delay = each(4s, 5s, 8s)
    reply = simulate(only: [], () => {
      wait(delay)
      put_contract("acme", "2027-01-01", seats: 10)
    })

    wait(10s)
    counted = read("days/2027-01-06").int_at("totals.seats")
    agreed = read("contracts").int_at("contracts.0.terms.seats")
    expect (reply.status(), counted, agreed) is (200, 10, 10) | (409, 100, 100)
  })
}
