# Paying for Active Members

This is an HTTP service for a vendor whose business customers prepay for a number of users, and don't
want to pay for people who have gone quiet. The vendor's product reports who viewed or edited which
projects. The service works out who is billable each day, and settles the difference against an annual
contract every quarter. A customer's administrators are warned as they near their number, and its
finance staff get statements that trace each charge to a person and to what they did.

## A first statement
Run this in a shell from the project's top. It needs `stet`, curl 7.82 or later, and port 8080, and the
first build takes a few minutes. It starts a server on scratch data, adds a customer, and reports that
Ann made one edit on 30 March 2026. Then it adds a contract for 2026 with no prepaid seats, at $365 a
seat, reads the first quarter's statement, and stops the server.

    stet build
    export OPERATOR_TOKENS=olga:an-operator-secret PRODUCT_TOKENS=app:the-product-secret
    DATA=$(mktemp -d) tmp/main >tmp/example.log 2>&1 &
    server=$!
    sleep 2

    api() { token=$1 route=$2; shift 2; curl -s "127.0.0.1:8080$route" -H "Authorization: Bearer $token" "$@"; echo; }
    api an-operator-secret /customers --json '{"id":"acme","name":"Acme"}'
    api the-product-secret /customers/acme/activity --json '{"events":[{"email":"ann@acme.example",
      "workspace":"design","project":"logo","role":"member","action":"edit","at":"2026-03-30T09:30:00Z"}]}'
    api an-operator-secret '/customers/acme/contracts/2026-01-01?backdate=true' -X PUT \
      --json '{"seats":0,"seat_price_cents":36500,"currency":"USD"}'
    sleep 5
    api an-operator-secret /customers/acme/statements/2026-01-01/people.csv
    api an-operator-secret '/customers/acme/statements/2026-01-01/trace?email=ann@acme.example'
    kill $server

After the build's own messages, it prints the customer, a receipt, the contract, the statement as a
sheet, and the trace of Ann's charge, which is one line but is wrapped here:

    {"id":"acme","name":"Acme"}
    {"recorded":1,"already_known":0}
    {"first_day":"2026-01-01","last_day":"2026-12-31","terms":{"seats":0,"seat_price_cents":36500,"currency":"USD","dormant_after_days":30,"free_guest_projects":2,"warn_at_percent":90}}
    email,billable_days,extra_days,free_guest_days,dormant_days,share_cents
    "ann@acme.example","2","2","0","0","200"

    {"person":{"email":"ann@acme.example","billable_days":2,"extra_days":2,"free_guest_days":0,"dormant_days":0,"share_cents":200},"days":[
      {"day":"2026-03-30","is_extra":true,"evidence":[{"at":"2026-03-30T09:30:00.000Z","workspace":"design","project":"logo","role":"member","action":"edit"}]},
      {"day":"2026-03-31","is_extra":true,"evidence":[{"at":"2026-03-30T09:30:00.000Z","workspace":"design","project":"logo","role":"member","action":"edit"}]}]}

Ann's edit makes her billable for 30 days. Two of them are in this quarter, and each costs $1.

With real data, **report the history, removals included, before you add a contract that has already
started,** because its past days close at once, and for good. That's why it needs `?backdate=true`. Add
such contracts oldest first. To let someone at the customer read its data and get its mail, issue them a
key with `POST /customers/acme/keys` and a body such as `{"email":"fay@acme.example","role":"finance"}`.

## How it bills
A person is an email address, across all of a customer's workspaces. Each day (in UTC) they're classed
by their activity in the 30 days that end with it:

| Class | Who |
|-|-|
| `full_member`, billable | Viewed or edited anything as a member, or edited more than 2 projects as a guest |
| `free_guest` | Any other guest who was active |
| `dormant` | Did nothing |

A day closes at 06:00 UTC the next morning, and is then final. Its prepaid seats go to the full
members who were first reported earliest, and each of the others has an *extra day*. Administrators
are warned when a closed day gets `near` the contracted number (90%), and when it goes `over`.

A statement is issued when a quarter's last day closes. Prepaid days that weren't used, in that
quarter or an earlier one of the contract, cancel extra days. Each extra day that remains costs the
seat's annual price divided by the days in the contract's year, and the total is rounded down.

Each person on a statement has a `share_cents`. It's the amount due, times their extra days, divided by
the statement's extra days and rounded down, so credit is spread in proportion. The cents that are left
over go one each to the people who have an extra day, in the order that the statement lists them,
starting with the first. So the shares add up to the amount due, and someone with no extra days has a
share of 0. If nothing is due, so does everyone.

### Late reports and removals
Once a closed day has listed someone as dormant, their activity from that day or before counts on no
later day, under any contract. If it's reported late, it's still recorded, and counts on any earlier
days that aren't closed yet.

The product also reports when someone is `removed` or `made_guest`, in one workspace or in all. Only
the UTC day matters, and activity always counts on its own day. On any other day from the removal's
on, what they did there up to and including the removal's day doesn't count if they were `removed`.
If they were `made_guest`, what they did as a member counts only as a guest's view. Later activity
counts as usual, so someone who comes back needs no other report. A removal can't be undone. If it's
reported late, it changes only the days that haven't counted that person yet, and nothing is refunded.

### Mail
Warnings are mailed to administrators, and statements to finance staff. Mail that can't be sent is tried
again for as long as it takes, and goes within an hour of the relay's return if its reader still has a
key. If the relay refuses the address or the message, that's for good, and the mail is logged and dropped.

When several of a contract's days are due to close at once, as after backdating or an outage, only the
latest of their warnings is mailed, once they've all closed. Every warning is still listed, and every
statement is still mailed.

### Limits to know of
- Addresses are compared without case, as Unicode has it, so `strauß@` and `strauss@` are one person,
  who's listed as the second. Invisible characters (those that Unicode calls default-ignorable) are no
  part of an address, in activity, removals or a lookup. "Earlier releases" has the one exception.
- Days don't wait for the product after an outage, and close as soon as the server is back. So people
  who arrived or returned meanwhile are free for the days that close without their activity. If those
  days list them as dormant, that activity never counts. The vendor bears that loss.
- A customer who removes and restores people every day pays only for the days they work, and a removed
  guest's projects in that workspace start afresh. The vendor bears that too.

## Settings
`stet build` writes the server to `tmp/main`, which runs until it's stopped. It reads these from its
environment.

| Setting | |
|-|-|
| `OPERATOR_TOKENS`, `PRODUCT_TOKENS` | The vendor's staff, and the product. Each is `name:token` pairs with commas between. The server won't start if a name or a token is in both |
| `HOST`, `PORT`, `DATA` | 127.0.0.1, 8080 and the folder data/, by default |
| `SMTP`, `MAIL_FROM`, `SMTP_LOGIN` | A relay's `host:port` (or `log`), the sender, and `user:password@host` if it needs one. **The relay must offer TLS, or no mail goes:** from the start on port 465, and by STARTTLS on any other. Without `SMTP`, warnings and statements are only in the API |

## Routes
`C` is `/customers/:customer`. An operator may also read all that a customer may. A list with a `next`
goes on at `?cursor=NEXT`, and takes a `limit` of up to 1,000.

| Route | Who | |
|-|-|-|
| `POST /customers`, `GET /customers` | operator | `{id, name}` |
| `POST C/keys`, `GET C/keys`, `DELETE C/keys/:id` | operator | `{email, role}`, where the role is `admin` or `finance`. The token is shown once, and mail goes to that address, which gets 400 if it can't be mailed |
| `PUT C/contracts/:first_day` | operator | `{seats, seat_price_cents, currency}`, and optionally `dormant_after_days` (30), `free_guest_projects` (2) and `warn_at_percent` (90). A new one whose first day is before today (UTC) gets 409 `would_backdate` unless it has `?backdate=true`. Any value of that but `true` or `false` gets 400, on any contract or amendment. Sending it again amends it, and keeps any of the three optional terms that are left out, since the defaults are only for a new contract, including a renewal. `null` gets 400. An amendment gets 409 `seats_prepaid` if it has fewer seats than the contract's latest day to have begun closing. Any contract gets 409 if it overlaps another, or if a later contract was billed with a window that these terms are too short for |
| `DELETE C/contracts/:first_day` | operator | Only until its first day closes |
| `POST C/activity` | product | Up to 1,000 `events` in 2 MB. `role` is `member` or `guest`, and `action` is `view` or `edit`. `workspace` and `project` take up to 200 bytes. Send ids that don't change, since a renamed project counts as another. It's safe to repeat |
| `POST C/removals` | product | Up to 1,000 `removals` in 2 MB, each `{email, workspace, change, at}`. `change` is `removed` or `made_guest`. Without `workspace`, it's for all of the customer's. The refusals and the reply are as for activity, and it's safe to repeat |
| `GET C/removals?email=` | admin, finance | One person's removals, latest day first, each `{workspace, change, at, reported_at}`. `workspace` is left out where it was for all. Percent-encode the address |
| `GET C/today`, `GET C/people` | admin | Today's count and classes so far. A person's `member_of` has the workspaces where their activity counts as a member's today, which is where to remove them |
| `GET C/days`, `GET C/days/:day` | admin | The closed days, and who was counted on one |
| `GET C/warnings` | admin | Latest first |
| `GET C`, `GET C/contracts`, `GET C/statements` | admin, finance | |
| `GET C/statements/:first_day` | admin, finance | The totals, and each person's days and share. Add `/people.csv` for a sheet |
| `GET C/statements/:first_day/trace?email=` | admin, finance | A person's days and share, and each of their billable days with the activity behind it. Percent-encode the address |
| `GET C/statements/:first_day/people/:email` | admin, finance | The same, for an address that a path can carry: one with no control character, and no part such as `/../` |

## Speed
On four cores, the server took in 25,000 events a second. It closed a day of 50,000 people in about 5
seconds if the day was already past, as after backdating. One that began closing at 06:00 took 50 seconds,
until 06:00:50, since a day that's on time is paced at 1,000 people a second.

It served all 50 pages of their statement in 0.3 seconds. The first request for a statement after a start
reads all of its lines, to find who gets the leftover cents, which took 50 ms. slow/shares.sh tries that size.

## Earlier releases
These matter only for data that an earlier release wrote, or if you go back to one.
- A spelling with an invisible character stays its own person at a customer where an earlier release
  stored activity or a removal for it. Reports and lookups with that spelling still reach them, and
  nobody is merged. So someone who was stored under two spellings is billed twice while both are active.
- Earlier releases gave mail up after three days, and that mail isn't sent now.
- An earlier release let an amendment lower the seats. The fewest that one may have now are still those
  of the latest day to have begun closing, even if the days before it had more.
- The first start on data from a release that had no index of dormant days builds one, and requests wait
  for it. That took about 3 seconds for each million rows, where a row is one person's day.
- Once a removal has been reported, a release from before there were removals won't start on the data.
  Nor will one from before warnings were held back, while a contract that's catching up has one waiting.

## What's proved, and what isn't
The program is checked in three ways. A *proof* covers every input, a *check* runs on each change to the
data and refuses a bad one, and a *test* tries some cases.

- The calculations are proved. Given the right data, a person gets the right class, a quarter is charged
  only for the days that weren't prepaid, and its shares add up to the amount due. It's also proved that
  no route or job can change an issued statement's totals.
- What's saved is checked. A day can't be saved if it counts someone twice, or bills them without enough
  activity of their own, and nor can a statement that doesn't follow from its days.
- The rest is only tested. That includes that the daily job bills everyone it should, that each route
  shows only the caller's own customer, the calendar of quarters, the mail, and recovery from a crash.

`stet prove --thorough` runs the proofs, and `stet test --thorough --scripts` runs the tests.

The lists below say just what each covers. Their numbers are those of the rules in NOTES.md. A person's
*window* is the days whose activity counts on a given day, 30 by default. Their *evidence* is the activity
that's shown as making them billable.

**Proved of each calculation,** for whatever it's given. That the routes and the daily job give it the
right data, and save and show its answer, isn't part of these proofs: the later lists say what's checked
or tested of that. The proofs are about calls that return, and take the store's word for what its tables
do, including that it reads rows in order.
- (1) Recording an event adds it to that address's history at that customer, whatever its workspace,
  and to no other. A repeat changes nothing. Which spellings are the same address is only tested.
- (11) The same holds of recording a removal. It changes no person, place in line for seats, day or
  statement.
- (1, 4) Someone who's listed is found by their own spelling, even if it has an invisible character.
- (2, 3, 10) A person is classed as "How it bills" says. A full member's evidence is part of their
  activity, is in the window, would make them billable by itself, and isn't undone by a removal.
- (2, 3, 10) Only some of a person's stored activity and removals are read, but their class is the one
  that all of them would give, on any day in the years 2000 to 3000. Nothing counts that they did on or
  before the last day to list them as dormant. Finding that day is only tested.
- (2) Someone who was dormant is so on a later day too, unless they did something in between. This takes
  the same activity and removals for both days, and a later window that starts no sooner. Late reports
  are covered by the rule above, and windows by the checks below.
- (11) On any one day, more removals make nobody billable who wasn't, and nor does a shorter window.
  Someone who worked as a member that day is billable, whatever their removals. That removals add no
  billable or extra day over a whole year is only tested.
- (2, 5) A day begins with the seats and terms that it's given, and a window that's no longer than
  those allow. If an earlier contract is still closing, the window starts no sooner than that of the
  contract's last day will.
- (4) Counting a person adds an extra seat only if they're a full member and the seats are taken. A
  day is `over` exactly when it has an extra seat, and otherwise `near` exactly when it has a full
  member and has reached the percentage.
- (5) A quarter's prepaid, billable, extra and unused days are the sums of its daily counts. The days
  charged are the billable ones, less the prepaid ones and the credit that it began with. If that's below
  0, nothing is charged and the difference is the new credit. The amount is rounded in the customer's
  favor, by less than a cent. Carrying credit to the next quarter is checked, and not proved.
- (12) A statement's shares add up to exactly the amount due, and each is as "How it bills" says. None
  is negative, or more than a cent from that person's exact part. (2 to 5, 12) Someone with no extra
  days has a share of 0. This needs the people to be in order, and their extra days to add up to the
  statement's, which is checked before shares are worked out.
- (5) A contract's quarters don't overlap. That a day is in one of them is checked on every call, and
  that they fill the year is only tested.
- (7) Apart from operators, exactly the holders of a customer's keys pass the check for reading its
  data, and a finance key passes only for billing. The check tells nobody but an operator which customers
  exist, or anything of other people's keys. Which key a token belongs to is only tested. So is that each
  route makes the right check, and then reads only that customer's data.
- (9) The check on a new contract's first day refuses exactly the days before today. That the route
  makes it with today's date, unless it's asked to backdate, is only tested.
- (8) An amendment keeps each term that it leaves out, and takes each that it gives. That the route
  applies it to that contract's saved terms is only tested.

**Proved of every route and job,** and checked on every change too
- (6) A statement's dates, price and totals are never edited or removed. That its people's days never
  change is only checked.
- (1) A person keeps their place in line for seats. Each event is stored where classing looks for it,
  and its person is listed from that day or sooner.
- (4) Each billable or extra day that's added for a named person adds one to the daily counts, and one
  to the statements' lines. That's in total, over all customers. That it goes to the right customer, day
  and person is only checked.

**Checked on every change to the data,** which isn't saved if it breaks one of these. Rows that were
saved before a check was added aren't checked again.
- (1) An address has one row, and is in a day at most once. A day closes only when everyone has been
  counted, and a contract's days close in turn.
- (1) An address that's new to a customer has no invisible character.
- (2) A new day's window starts no sooner than the day before's, or than that of the last day of an
  earlier contract that's still closing. It's shorter than agreed only as far as that requires. An
  earlier contract can't be given a window that would start after a later day's.
- (2, 3, 4) A full member's evidence is their own reported activity, is in that day's window, and is
  enough to make them billable. Nobody else has an extra day.
- (2) No earlier day lists a full member as dormant on or after the date of any of their evidence.
  This finds those days by the same index as the job does.
- (10) No removal that's been reported cancels or reduces any of a full member's evidence, as their
  day is counted. Each removal is stored where it's looked for.
- (4) Each person's day is in that day's count, and on their own line for that quarter. Nothing else is.
- (5) No day is under two contracts, and a day keeps the terms that it began with.
- (5) Each quarter gets one statement, as its last day closes. Its totals are those of its saved days,
  its credit is what the contract's statement before left, and its amount follows from those and the
  contract's price.
- (6, 11) Closed days, an issued statement's lines, warnings, and reported activity and removals never
  change.
- (8) An amendment has at least the seats of its contract's latest day to have begun closing.
- A day has a warning exactly when its level rose, and the warning has that day's numbers.
- Only the product adds activity and removals, and only an operator sets up customers, keys and terms.

**Only tested**
- That the daily job passes the checks that aren't proved, with contracts added and amended in any
  order, and on days that an earlier release saved. If it didn't, that day would stay open. The log
  would name the rule, but `/healthz` would still say `ok`.
- That whole years of statements agree with a plain model, with removals and without, including who
  gets the prepaid seats and each person's share. The checks above wouldn't notice if the job saved a
  full member as free or dormant.
- (12) That every page, both forms of the trace and the sheet show those shares, before a restart
  and after. The server remembers how far each statement's leftover cents reach, and no proof covers
  that.
- Today's count and list of people, which aren't saved, so none of the checks above covers them. That
  includes `member_of`, which is compared with a plain model.
- (1, 4) That any address which is charged can be traced by `trace?email=`, and that every route takes
  an address as it would without its invisible characters. A stand-in writes the earlier release's data.
- (7) That no route shows another customer's data, or changes its reply because of that data.
- The dates of a contract's year and quarters, and so the number of days that a seat's price is divided
  by. The checks above use the same dates as the job does.
- The default terms, the replies and the mail, including that it goes to each key's own address.
- (13) That mail goes within an hour of the relay's return, after outages of up to 400 days, and which
  refusals are for good.
- That just the latest warning is mailed of the days that close together, even across a restart.
- That a crash, a power loss or a full disk while a day closes doesn't lose it or count it twice.
