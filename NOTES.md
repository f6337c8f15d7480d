# Notes

## Rules that must always hold
1. A person is counted once a day, however many of our workspaces they're in, and however often
   their activity is reported. No invisible character makes a new person.
2. Someone who has gone dormant costs us nothing further until they return. After a closed day lists
   them as dormant, no later day bills them unless they did something after it.
3. A guest is free until they work in too many projects.
4. Every extra charge traces to named accounts, and to the activity that made them billable. Everyone
   on a statement can be traced, however old it is.
5. We're never charged for seat-days that we prepaid, and no day is charged twice.
6. A statement never changes once it's issued, and nor do the days behind it.
7. Nobody at another customer sees our people or our bills.
8. An amendment changes only the terms that it gives, and never takes away a seat that a day was
   counted with.
9. No contract is added with a first day in the past unless the operator asked for that.
10. Once a removal is reported, no day from its date on that has yet to count that person bills them
    for earlier days' activity which it cancelled.
11. A removal never raises a count, changes a closed day, or frees a day on which the person worked as
    a member.
12. A statement's shares add up to exactly its amount due, and no cent goes to someone with no extra
    days. A person's share is the same wherever it's shown, and however the list is paged.
13. Mail is never lost because the relay was down, however long that lasted. Only a refusal of the
    address or the message is for good, such as a plain `550`, `550 5.1.1` or `553`. After any other,
    such as `554` or `550 5.7.1`, it's tried every few minutes until it goes or its reader's key is revoked.

## Other rules
These are the ones that neither SPEC.md nor README.md gives.

**Addresses**
- Someone who changes address is two people until the old one goes dormant. `İPEK@` and `ipek@` are
  two, as are `ann@münchen.de` and `ann@xn--mnchen-3ya.de`.
- A reported address has at most 320 bytes as it's sent. One with nothing visible on one side of its @
  is a bad one, unless the customer already has that spelling.
- An old spelling with invisible characters is matched in any case, but only with just those characters.
  With others, or none, it's the address without them, which may be a new person.
- If `email` is empty or wholly invisible, a list of removals gets 400 and a trace gets 404. Both get 400
  if it's missing.

**Reports**
- One bad event or removal refuses the whole report with 400, and the reply names it. A malformed one is
  refused even if the customer doesn't exist. One that's more than five minutes in the future is refused
  only after that, so an unknown customer gets 404.
- The first report is the one that's kept, and shown. That's for each person, day, project and kind of
  activity (as a member, a guest's edit, a guest's view), and for each person, day, workspace (or all)
  and kind of removal.
- Activity that's reported after its day has closed counts only on days that are still open.
- Two workspaces' projects are different projects, even if they have the same name.
- Someone is first listed on the day of their earliest activity.

**Removals**
- A removal doesn't list a person or give them a place in line for seats, and someone who comes back
  keeps the place that they had. It applies to activity that's reported later.
- A removal whose `workspace` is `null` is for all workspaces. An empty one gets 400.
- A late removal may list someone as dormant before a closed day that bills them, as when an earlier
  year is backdated. Rule 2 is then about the days that count them from then on.

**Contracts and days**
- Quarters are three calendar months each, counted from the contract's first day.
- A contract isn't renewed by itself, and can't end early. Days under no contract aren't classed or
  billed, though activity is still recorded. Credit for unused seats is never paid out.
- Amended terms apply to the days that haven't begun to close. A new price or currency applies to the
  whole of each quarter whose statement hasn't been issued. Seats that are added count as prepaid, so
  invoicing them, like invoicing the prepayment, is up to the vendor.
- When `dormant_after_days` is raised, by an amendment or a later contract, the window grows by one day
  each day, so that nobody who was dormant becomes billable without returning.
- An earlier year's `dormant_after_days` is too short for a later year that's billed if someone could be
  dormant on its last day, and yet billed on a later day without returning. An amendment is refused for
  that only until the earlier year's last day has begun to close.
- A day that's still closing has listed someone as dormant as soon as it has counted them so.
- Nothing is ever deleted but keys and contracts that haven't been billed.

**Warnings and mail**
- A warning is issued when a day's level is higher than the day before's, or on a contract's first day
  if it's already near or over.
- A day that falls due while its contract is still catching up is one of the days that close together.
  Each contract has its own latest warning, so two backdated years can bring two mails.
- Mail goes to each address that had a key of that role when the warning or statement was issued, and
  still has when it's sent. A statement's mail has the totals, and no names.
- A key's address is kept as it was typed, but with A to Z in lower case. If the part before its @ isn't
  ASCII, its mail is dropped unless the relay offers SMTPUTF8.
