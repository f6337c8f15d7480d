# Paying for Active Members

An HTTP service that works out which workspace members are billable each day, and settles the
difference against an annual contract every quarter.

## How it bills
A person is an email address, across all of a customer's workspaces. Each day (in UTC) they're
classed by their activity in the 30 days that end with it:

| Class | Who |
|-|-|
| `full_member`, billable | Viewed or edited anything as a member, or edited more than 2 projects as a guest |
| `free_guest` | Any other guest who was active |
| `dormant` | Did nothing |

A day closes at 06:00 UTC the next morning, and is then final. Its prepaid seats go to the full
members who were first reported earliest, and each of the others has an *extra day*. Administrators
are warned when a closed day gets `near` the contracted number (90%), and when it goes `over`.

A statement is issued when a quarter's last day closes. Prepaid days that weren't used, in that
quarter or an earlier one of the contract, cancel extra days. Each extra day that remains costs the
seat's annual price divided by the days in the contract's year, and the total is rounded down.

## Running it
    stet build
    export OPERATOR_TOKENS=olga:an-operator-secret PRODUCT_TOKENS=app:the-product-secret
    tmp/main

| Setting | |
|-|-|
| `OPERATOR_TOKENS`, `PRODUCT_TOKENS` | The vendor's staff, and the product. Each is `name:token` pairs with commas between. Don't put a name or a token in both |
| `HOST`, `PORT`, `DATA` | 127.0.0.1, 8080 and the folder data/, by default |
| `SMTP`, `MAIL_FROM`, `SMTP_LOGIN` | A relay's `host:port` (or `log`), the sender, and `user:password@host` if it needs one. Without `SMTP`, warnings and statements are only in the API |

This bills a year that has passed. **Report the history before you add a contract that has already
started,** because its past days close at once.

    api() { token=$1 path=$2; shift 2; curl -s "127.0.0.1:8080$path" -H "Authorization: Bearer $token" "$@"; echo; }
    api an-operator-secret /customers --json '{"id":"acme","name":"Acme"}'
    api the-product-secret /customers/acme/activity --json '{"events":[{"email":"ann@acme.example",
      "workspace":"design","project":"logo","role":"member","action":"edit","at":"2026-01-15T09:30:00Z"}]}'
    api an-operator-secret /customers/acme/contracts/2026-01-01 -X PUT \
      --json '{"seats":0,"seat_price_cents":36500,"currency":"USD"}'
    sleep 5
    api an-operator-secret /customers/acme/statements/2026-01-01    # 30 days, so 3000 cents
    api an-operator-secret '/customers/acme/statements/2026-01-01/trace?email=ann@acme.example'
    api an-operator-secret /customers/acme/keys --json '{"email":"fay@acme.example","role":"finance"}'

## Routes
`C` is `/customers/:customer`. An operator may also read all that a customer may. A list with a `next`
goes on at `?cursor=NEXT`, and takes a `limit` of up to 1,000.

| Route | Who | |
|-|-|-|
| `POST /customers`, `GET /customers` | operator | `{id, name}` |
| `POST C/keys`, `GET C/keys`, `DELETE C/keys/:id` | operator | `{email, role}`, where the role is `admin` or `finance`. The token is shown once, and mail goes to that address |
| `PUT C/contracts/:first_day` | operator | `{seats, seat_price_cents, currency}`, and optionally `dormant_after_days` (30), `free_guest_projects` (2) and `warn_at_percent` (90). Sending it again replaces all of the terms |
| `DELETE C/contracts/:first_day` | operator | Only until its first day closes |
| `POST C/activity` | product | Up to 1,000 `events` in 2 MB. `role` is `member` or `guest`, and `action` is `view` or `edit`. It's safe to repeat |
| `GET C/today`, `GET C/people` | admin | Today's count and classes so far |
| `GET C/days`, `GET C/days/:day` | admin | The closed days, and who was counted on one |
| `GET C/warnings` | admin | Latest first |
| `GET C`, `GET C/contracts`, `GET C/statements` | admin, finance | |
| `GET C/statements/:first_day` | admin, finance | The totals, and each person's days. Add `/people.csv` for a sheet |
| `GET C/statements/:first_day/trace?email=` | admin, finance | Each of a person's billable days, with the activity behind it. Percent-encode the address |
| `GET C/statements/:first_day/people/:email` | admin, finance | The same, for an address that a path can carry: one with no control character, and no part such as `/../` |

On four cores, it took in 25,000 events a second, and closed a day of 50,000 people in about 5 seconds.

## What's proved, and what isn't
**Proved**
- Given a person's activity, they're classed as the table above says. A full member's evidence is
  part of that activity, is recent enough, and would make them billable by itself. Finding their
  activity in the store is only tested.
- Someone who was dormant stays dormant until they do something, even if the terms change. That each
  day's terms are worked out from the day before's is only tested.
- Counting a person adds an extra seat only if they're a full member and the seats are taken, and a
  day is `over` exactly when it has an extra seat. Issuing the warning is only tested.
- Given a quarter's daily counts and its credit, exactly the days that weren't prepaid are charged, no
  credit is lost, and rounding favors the customer by less than a cent. Gathering those counts and
  carrying the credit to the next quarter are only tested.
- Apart from an operator, only someone with a key at a customer passes the check for reading its data,
  and a finance key passes only for billing. That each route makes the check is only tested.

**Checked on every change to the data,** which isn't saved if it breaks one of these
- Closed days, statements and reported activity never change, and no day is under two contracts.
- A person is in a day at most once, and their evidence is their own reported activity.
- The billable and extra days of named people grow by as much as the daily counts and the statements'
  lines do.
- Only the product adds activity, and only an operator sets up customers, keys and terms.

**Only tested**
- That one person's addresses and workspaces are merged, and that whole years of statements agree with
  a plain model.
- The dates of quarters, the replies, the mail, and that no route shows another customer's data.
- That a crash, a power loss or a full disk while a day closes doesn't lose it or count it twice.
