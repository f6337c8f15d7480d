import json
import unicode
import server/scenarios {
  Behavior, PeerResponse, set_peer_behavior, checkpoint, day, kill, last_as_reply, power_loss,
  set_peer, start, wait,
}
import ./scenes {
  add_customer, backdate, begin_on, event, issue_key, operator, put_contract, read, report,
  send_events, with_mail,
}

// This brings one warning and one statement.
fn go_over_last_quarter() {
  _ = send_events("acme", [event("ann", "2027-01-01")])
  _ = put_contract("acme", "2026-11-28", seats: 0)
}

test "administrators are mailed a warning and finance staff a statement, once each" with scenarios {
  with_mail(() => {
    for id in ["acme", "bolt"] { add_customer(id) }
    for (name, role) in [("al", "admin"), ("al", "admin"), ("fay", "finance")] {
      _ = issue_key("acme", name, role)
      _ = issue_key("bolt", name, role)
    }

    since = checkpoint()
    go_over_last_quarter()
    wait(1m)
    expect since.outgoing_calls("MAIL").size == 2

    warning = last_as_reply(since.outgoing_calls("MAIL al@acme.example"))
    expect warning.header("subject") == "acme is over its contracted number of users"
    expect warning.contains("On 2027-01-01, acme had 1 full member, and its contract is for 0.")

    statement = last_as_reply(since.outgoing_calls("MAIL fay@acme.example"))
    expect statement.contains("Amount due: 30.00 USD")
  })
}

test "mail outlasts an outage and a power failure, but not its reader's key" with scenarios {
  with_mail(() => {
    add_customer("acme")
    _ = issue_key("acme", "al", "admin")
    leaver = issue_key("acme", "fay", "finance")
    set_peer("smtp", :down)
    go_over_last_quarter()
    wait(20s)

    expect operator().delete(leaver.key_path).status() == 204
    power_loss()
    since = checkpoint()
    set_peer("smtp", :ok)
    start([])
    wait(3m)
    expect since.outgoing_calls("MAIL al@acme.example").size == 1
    expect since.outgoing_calls("MAIL").size == 1
  })
}

test "a statement's mail outlasts 40 days without a relay, but not a refusal for good"
    with scenarios {
  set_time_limit(120s)
  with_mail(() => {
    begin_on("2027-01-07")
    holders = ["fay", "flo", "gil"].map(name => issue_key("acme", name, "finance"))
    set_peer("smtp", :down)
    backdate("2026-10-01")
    wait(day * 4, jumps: 20)

    kill()
    start([])
    expect operator().delete(holders[1].key_path).status() == 204
    wait(day * 36, jumps: 20)

    since = checkpoint()
    set_peer("smtp", :ok)
    set_peer_behavior("smtp", Behavior { response: :status(550), path: "gil@acme.example" })
    wait(1h, jumps: 20)
    mailed = last_as_reply(since.outgoing_calls("MAIL fay@acme.example"))
    expect mailed.header("subject") == "Statement for acme, 2026-10-01 to 2026-12-31"
    expect since.was_logged("the mail was refused")

    wait(day, jumps: 20)
    expect since.outgoing_calls("MAIL").size == 1
    expect since.outgoing_calls("RCPT gil@acme.example").size == 1
  })
}

test "someone with two keys still gets their mail if one is revoked" with scenarios {
  with_mail(() => {
    begin_on("2027-01-07")
    keys = [0, 1].map(_ => issue_key("acme", "al", "admin"))
    set_peer("smtp", :down)
    report([event("ann", "2027-01-06", at: "12:00:00")])
    backdate("2027-01-06", seats: 1)
    expect read("days/2027-01-06").status() == 200
    expect [0, 1].map(_ => operator().delete(keys[0].key_path).status()) == [204, 404]

    since = checkpoint()
    set_peer("smtp", :ok)
    wait(1h, jumps: 20)
    mails = since.outgoing_calls("MAIL al@acme.example")
    expect mails.size == 1
    expect last_as_reply(mails).header("subject") == "acme is near its contracted number of users"
  })
}

test "an address that's refused with 554 is tried again, but not one that's refused with 553"
    with scenarios {
  (code, is_for_good) = each((554, false), (553, true))
  with_mail(() => {
    begin_on("2027-01-07")
    _ = issue_key("acme", "fay", "finance")
    set_peer_behavior("smtp", Behavior { response: :status(code), path: "fay@acme.example" })
    since = checkpoint()
    backdate("2026-10-01", then_wait: 0s)
    for _ in 0..300 {
      if since.outgoing_calls("RCPT fay@acme.example").is_empty() { wait(10ms) }
    }

    expect since.outgoing_calls("RCPT fay@acme.example").size == 1
    refused = checkpoint()
    set_peer_behavior("smtp", Behavior { path: "fay@acme.example" }, optional: is_for_good)
    for time in [1h, day] {
      wait(time, jumps: 20)
      expect since.outgoing_calls("MAIL fay@acme.example").size == Int(not is_for_good)
    }

    if is_for_good { expect refused.outgoing_calls("").is_empty() }
  })
}

// The ways for a relay to take no mail without refusing it for good.
table Trouble | response: PeerResponse {
  down        | :down
  closing     | :status(421)
  deferring   | :status(451)
}

type OutageDays = Int where 0 <= it <= 400
data Outage { trouble: Trouble, days: OutageDays, ends_in_restart: Bool }
type Outages = List<Outage> where 1 <= it.size <= 3

test "however the relay fails, and for however long, each mail goes within an hour of its return" (
  outages: Outages,
) with scenarios {
  set_time_limit(120s)
  with_mail(() => {
    add_customer("acme")
    for (name, role) in [("al", "admin"), ("fay", "finance")] { _ = issue_key("acme", name, role) }

    // The contract has ended, so it issues nothing more during the outages.
    set_peer("smtp", :down)
    _ = send_events("acme", [event("ann", "2026-01-10")])
    _ = put_contract("acme", "2026-01-01", seats: 0)
    wait(20s)

    for outage in outages {
      set_peer("smtp", outage.trouble.response, optional: true)
      wait(day * outage.days + 1h, jumps: 10)
      if outage.ends_in_restart {
        power_loss()
        start([])
      }
    }

    since = checkpoint()
    set_peer("smtp", :ok)
    wait(1h, jumps: 20)
    expect since.outgoing_calls("MAIL al@acme.example").size == 1
    expect since.outgoing_calls("MAIL fay@acme.example").size == 4
  })
}

// Asks for an administrator's key for each address, and then brings a warning. Returns the
// addresses that got a key, and those that got the mail.
fn keyed_and_mailed(addresses: [Text]) -> (Set<Text>, Set<Text>) {
  add_customer("acme")
  var keyed = Set<Text>()
  for address in addresses {
    body = json.object().put("email", address).put("role", "admin").finish()
    status = operator().post("/customers/acme/keys", body).status()
    expect status is 201 | 400
    if status == 201 { keyed.add(address) }
  }

  since = checkpoint()
  _ = send_events("acme", [event("ann", "2027-02-28")])
  _ = put_contract("acme", "2027-02-28", seats: 0)
  wait(1m)
  (keyed, Set.of(since.outgoing_calls("MAIL").map(recipient_of)))
}

// SMTP puts quotes around a name such as .al, and they aren't part of the address.
fn recipient_of(mail: scenarios.OutgoingCall) -> Text {
  mail.text.trim_prefix("MAIL ").cut(' ').0.replace("\"", "")
}

test "Strauß's mail doesn't go to Strauss" with scenarios {
  with_mail(() => {
    (_, mailed) = keyed_and_mailed(["strauß@acme.example"])
    expect mailed.keys() == ["strauß@acme.example"]
  })
}

// The Latin, Greek and Cyrillic letters, with their accents.
type NameCode = Int where 0xc0 <= it < 0x500
type Name = List<NameCode> where 1 <= it.size <= 8

test "whatever its letters, mail goes to a key's own address" (names: List<Name>) with scenarios {
  addresses = names.map(name => {
    letters = name.filter_map(code => Char.of(u32(code))).filter(unicode.is_letter)
    "x{letters.map(it => "{it}").join("")}@acme.example"
  })

  with_mail(() => {
    (keyed, mailed) = keyed_and_mailed(addresses)
    expect keyed == Set.of(addresses) and mailed == keyed
  })
}

test "a key isn't issued to an address that its mail can't be sent to" with scenarios {
  with_mail(() => {
    (keyed, mailed) = keyed_and_mailed([
      "Al <al@acme.example>",
      "al@acme.example, bo@acme.example",
      "cy@acme.example",
    ])

    expect keyed.keys() == ["cy@acme.example"] and mailed == keyed
  })
}

// A well-formed address, with a printable ASCII character other than a capital put in somewhere.
type SlipAt = Int where 0 <= it <= 15
type SlipByte = u8 where ' ' <= it <= '~' and it is not 'A'..='Z'
data Slip { at: SlipAt, byte: SlipByte }

test "whatever is typed, a key is refused or gets its mail" (slips: List<Slip>) with scenarios {
  addresses = slips.map(slip => {
    var address: Text = "al@acme.example"
    address.insert(slip.at, "{Char(slip.byte)}")
    address
  })

  with_mail(() => {
    (keyed, mailed) = keyed_and_mailed(addresses + ["bo@acme.example"])
    expect keyed.has("bo@acme.example")
    expect mailed == Set.of(keyed.map(it => "{it.trim()}"))
  })
}
