// Characters that can't be seen are no part of a person's address.
import server/scenarios { Reply }
import ./earlier { with_earlier_data }
import ./scenes {
  add_customer, backdate, begin_on, classes, column, event, read, removal, send_events,
  send_removals, skip_to, with_server,
}

const statement = "statements/2026-01-01"
const active_on = "2026-01-10"

// Returns each address on the first statement, with its billable days and its share.
fn billed() -> List<(Text, Int, Int)> {
  shown = read(statement)
  List.filled_by(shown.int_at("people.size"), i => {
    line = "people.{i}"
    (
      shown.text_at("{line}.email"),
      shown.int_at("{line}.billable_days"),
      shown.int_at("{line}.share_cents"),
    )
  })
}

fn expect_trace(asked: Str, person: Str, days: Int) {
  for form in ["trace?email=", "people/"] {
    traced = read("{statement}/{form}{asked.percent_encode()}")
    expect traced.text_at("person.email") == person and traced.int_at("days.size") == days
  }
}

fn removals_of(address: Str) -> Reply { read("removals?email={address.percent_encode()}") }

test "Ann is billed once, and traced, under five spellings that look the same" with scenarios {
  with_server(() => {
    begin_on("2027-01-07")
    spellings: List<Text> = [
      "ann\u{200b}@example.com",
      "ann@example.com",
      "\u{feff} Ann@example.com",
      "an\u{ad}n@example.com",
      "ann@example.com\u{200e}",
    ]

    receipt = send_events("acme", spellings.map(it => event(it, active_on)))
    expect receipt.body == `{"recorded":1,"already_known":4}`

    backdate("2026-01-01")
    expect billed() == [("ann@example.com", 30, 3000)]
    for spelling in spellings { expect_trace(spelling, "ann@example.com", days: 30) }
  })
}

test "a removal reaches someone whose activity has an invisible character" with scenarios {
  with_server(() => {
    begin_on("2027-01-07")
    _ = send_events("acme", [
      event("bob\u{200b}@example.com", active_on),
      event("e\u{200b}\u{301}va@example.com", active_on),
    ])

    _ = send_removals("acme", [
      removal("bob@example.com", "2026-01-20"),
      removal("éva\u{2060}@example.com", "2026-01-15"),
    ])

    backdate("2026-01-01")
    expect billed() == [("bob@example.com", 10, 1000), ("éva@example.com", 5, 500)]
    expect read(statement).int_at("statement.totals.amount_due_cents") == 1500

    bobs = removals_of("bob\u{200b}@example.com")
    expect bobs.int_at("removals.size") == 1
    expect bobs.text_at("removals.0.at").starts_with("2026-01-20")
    expect removals_of("\u{200b}").status() == 400
  })
}

test "an address with nothing visible on one side is refused like any bad one" with scenarios {
  with_server(() => {
    add_customer("acme")
    (edited, removed) =
      (event("ann@example.com", active_on), removal("ann@example.com", "2026-01-20"))
    for customer in ["acme", "nobody"] {
      usual_event = send_events(customer, [edited, event("@example.com", active_on)])
      usual_removal = send_removals(customer, [removed, removal("@example.com", "2026-01-20")])
      for bad in ["\u{200b}@example.com", "\u{feff} \u{ad}@example.com", "bo@ \u{200b}"] {
        by_event = send_events(customer, [edited, event(bad, active_on)])
        expect by_event.status() == 400 and by_event.body == usual_event.body

        by_removal = send_removals(customer, [removed, removal(bad, "2026-01-20")])
        expect by_removal.status() == 400 and by_removal.body == usual_removal.body
      }
    }

    expect send_events("acme", [edited]).int_at("recorded") == 1
    expect send_removals("acme", [removed]).int_at("recorded") == 1
  })
}

// Default_Ignorable_Code_Point, as Unicode's DerivedCoreProperties.txt has it.
const invisible_ranges: List<(Int, Int)> = [
  (0xad, 0xad),
  (0x34f, 0x34f),
  (0x61c, 0x61c),
  (0x115f, 0x1160),
  (0x17b4, 0x17b5),
  (0x180b, 0x180f),
  (0x200b, 0x200f),
  (0x202a, 0x202e),
  (0x2060, 0x206f),
  (0x3164, 0x3164),
  (0xfe00, 0xfe0f),
  (0xfeff, 0xfeff),
  (0xffa0, 0xffa0),
  (0xfff0, 0xfff8),
  (0x1bca0, 0x1bca3),
  (0x1d173, 0x1d17a),
  (0xe0000, 0xe0fff),
]

// It has spaces to trim, a capital, and accents that have to be put in order and joined.
const typed = " E\u{301}\u{3b1}\u{345}\u{301}@x.org "

// One of those characters, and which of `typed`'s it goes before.
type Range = Int where 0 <= it < 17
type Place = Int where 0 <= it <= 13
data Hidden { range: Range, offset: Size, before: Place }

// Many more would take an address past its 320 bytes.
type Several = List<Hidden> where it.size <= 70

fn typed_with(hidden: [Hidden]) -> Text {
  var parts = typed.char_list().map(it => "{it}") + [""]
  for it in hidden {
    (first, last) = invisible_ranges[it.range]
    char = Char.of(u32(first + it.offset % (last - first + 1))) else panic("that's a character")
    parts[it.before].insert(0, "{char}")
  }

  parts.join("")
}

test "whichever are put in an address, and wherever, every route takes it as without them" (
  in_activity: Several,
  in_removal: Several,
  in_lookup: Several,
) with scenarios {
  set_time_limit(120s)
  (active, removed, asked) =
    (typed_with(in_activity), typed_with(in_removal), typed_with(in_lookup))
  with_server(() => {
    begin_on("2026-04-02")
    expect send_events("acme", [event(active, active_on), event(typed, active_on)])
        .int_at("recorded")
      == 1
    expect send_removals("acme", [removal(removed, "2026-01-20")]).int_at("recorded") == 1
    backdate("2026-01-01")

    shown = "é\u{3ac}\u{3b9}@x.org"
    expect billed() == [(shown, 10, 1000)]
    expect_trace(asked, shown, days: 10)
    expect removals_of(asked).int_at("removals.size") == 1
  })
}

const ann_hidden = "ann\u{200b}@example.com"
const cy_hidden = "cy\u{200b}@example.com"

test "a spelling that an earlier release stored stays its own person" with scenarios {
  stored: List<Text> = ["ann@example.com", ann_hidden, cy_hidden]
  with_earlier_data(active: stored, removed: [], () => {
    skip_to("2027-01-07T12:00:00Z")
    backdate("2026-01-01")
    expect billed() == stored.map(it => (it, 30, 3000))
    for person in stored { expect_trace(person, person, days: 30) }
    expect_trace("CY\u{200b}@example.com", cy_hidden, days: 30)
    expect_trace("ann\u{ad}@example.com", "ann@example.com", days: 30)

    backdate("2027-01-01")
    todays = [cy_hidden, "ann\u{ad}@example.com"].map(it => event(it, "2027-01-07", at: "09:00:00"))
    expect send_events("acme", todays).int_at("recorded") == 2

    expect column(read("people"), "people", "email") == stored
    expect classes("people") == ["full_member", "dormant", "full_member"]
  })
}

test "so does one with only a removal, or with nothing visible before its @" with scenarios {
  (bob, nameless) = ("bob\u{200b}@example.com", "\u{200b}@example.com")
  with_earlier_data(active: [nameless], removed: [bob], () => {
    expect removals_of(bob).int_at("removals.size") == 1
    expect removals_of("bob@example.com").int_at("removals.size") == 0

    receipt =
      send_events("acme", [bob, "bob@example.com", nameless].map(it => event(it, active_on)))
    expect receipt.body == `{"recorded":2,"already_known":1}`
    expect send_removals("acme", [removal(nameless, "2026-01-15")]).int_at("recorded") == 1
    expect removals_of(nameless).int_at("removals.size") == 1

    backdate("2026-01-01")
    expect billed() == [("bob@example.com", 30, 3000), (bob, 10, 1000), (nameless, 5, 500)]
    expect_trace(nameless, nameless, days: 5)
  })
}

test "such a spelling is no exception at another customer" with scenarios {
  nameless = "\u{200b}@example.com"
  with_earlier_data(active: [cy_hidden, nameless], removed: [], () => {
    add_customer("bolt")
    receipt = send_events("bolt", [event(cy_hidden, active_on), event("cy@example.com", active_on)])
    expect receipt.body == `{"recorded":1,"already_known":1}`
    expect send_events("bolt", [event(nameless, active_on)]).status() == 400
  })
}
