# Notes

## Open questions
- **Is every 5xx from the relay a refusal for good?** Here only one for a bad address or message is, such
  as a plain `550`, `550 5.1.1` or `553`, which are the ones that have always dropped mail at once. Others,
  such as `554` or `550 5.7.1`, may mean a wrong setting or a spent quota, and dropping mail for those
  would lose everyone's. So it's tried every few minutes, until it goes or its reader's key is revoked.

## Rules that must always hold
1. A person is counted once a day, however many of our workspaces they're in, and however often
   their activity is reported.
2. Someone who has gone dormant costs us nothing further until they return. After a closed day lists
   them as dormant, no later day bills them unless they did something after it.
3. A guest is free until they work in too many projects.
4. Every extra charge traces to named accounts, and to the activity that made them billable.
5. We're never charged for seat-days that we prepaid, and no day is charged twice.
6. A statement never changes once it's issued, and nor do the days behind it.
7. Nobody at another customer sees our people or our bills.
8. Once billing has begun, no amendment takes away a seat that a day was counted with.
9. No contract is added with a first day in the past unless the operator asked for that.
10. Once a removal is reported, no day from its date on that has yet to count that person bills them
    for earlier days' activity which it cancelled.
11. A removal never raises a count, changes a closed day, or frees a day on which the person worked as
    a member.
12. A statement's shares add up to exactly its amount due.
13. A person's share of a statement is the same wherever it's shown, and however the list is paged.
14. An amendment changes only the terms that it gives.
15. No invisible character makes a new person, and everyone on an old statement can still be traced.
16. Mail is never lost because the relay was down, however long that lasted.
17. A leftover cent never goes to someone with no extra days.

## Other rules
- Credit for unused seats is never paid out, and ends with the contract's year.
- A guest's work is editing. They may view any number of projects for free.
- A person is an address, with case as Unicode has it. Someone who changes address is two people until
  the old one goes dormant. `İPEK@` and `ipek@` are two, as are `ann@münchen.de` and
  `ann@xn--mnchen-3ya.de`.
- An address with nothing visible on one side of its @ is a bad one, unless the customer already has
  that spelling. Invisible characters count toward the 320 bytes that a reported address may have.
- An old spelling with invisible characters is matched in any case, but only with just those characters.
  With others, or none, it's the address without them, which may be a new person.
- Only a removal's UTC day matters, and activity always counts on its own day. On a later day, take
  the person's removals for its workspace or for all, dated from its day to that one, both included.
  If any is `removed`, it doesn't count. Otherwise, if any is `made_guest`, activity as a member counts
  only as a guest's view.
- A removal can't be undone. It doesn't list a person or give them a place in line for seats, and
  someone who comes back keeps the place that they had. It applies to activity that's reported later.
- A late removal may list someone as dormant before a closed day that bills them, as when an earlier
  year is backdated. Nothing is refunded, and rule 2 is about the days that count them from then on.
- A removal whose `workspace` is `null` is for all workspaces. An empty one gets 400.
- The first removal that's reported is kept for each person, UTC day, workspace (or all) and change.
- `member_of` has the workspaces where someone's activity counts as a member's today. So it leaves out
  what they did before they were last dormant, and has a workspace that they worked in today even if
  they've since been removed from it.
- A list of removals gets 400 if its `email` is missing, empty or wholly invisible.
- A value of `backdate` other than `true` or `false` gets 400 on any contract, even an amendment or one
  that starts today or later.
- An earlier year gets 409 if its `dormant_after_days` is too short for a later one that's billed,
  which is when someone could be dormant on its last day, and yet billed on a later day without
  returning. So does an amendment, until the earlier year's last day has begun to close.
- Days don't wait for the product after an outage. They close as soon as the server is back.
- Activity that's reported after its day has closed counts only on days that are still open.
- A day that's still closing has listed someone as dormant as soon as it has counted them so.
- One bad event refuses the whole report, and the reply names it. That's an event that's malformed,
  has a name that's too long, or is more than five minutes in the future. So does one bad removal.
- Activity is kept once for each person, day, project and kind (as a member, a guest's edit, a guest's
  view). The evidence shows the first such event that was reported.
- Two workspaces' projects are different projects, even if they have the same name.
- Someone is first listed on the day of their earliest activity.
- Quarters are three calendar months each, counted from the contract's first day.
- A contract isn't renewed by itself, and can't end early. Days under no contract aren't classed or
  billed, though activity is still recorded.
- Amended terms apply to the days that haven't begun to close. A new price or currency applies to the
  whole of each quarter whose statement hasn't been issued. Seats that are added count as prepaid, so
  invoicing them, like invoicing the prepayment, is up to the vendor.
- The fewest seats that an amendment may have are those of the contract's latest day to have begun
  closing, even if an earlier release let that day have fewer than the days before it.
- When `dormant_after_days` is raised, by an amendment or a later contract, the window grows by one day
  each day, so that nobody who was dormant becomes billable without returning.
- A warning is issued when a day's level is higher than the day before's, or on a contract's first day
  if it's already near or over.
- A day that falls due while its contract is still catching up is one of the days that close together.
  Each contract has its own latest warning, so two backdated years can bring two mails.
- Mail goes to each address that had a key of that role when the warning or statement was issued, and
  still has when it's sent. A statement's mail has the totals, and no names.
- A key's address is kept as it was typed, invisible characters included, but with A to Z in lower
  case. If the part before its @ isn't ASCII, its mail is dropped unless the relay offers SMTPUTF8.
- Nothing is ever deleted but keys and contracts that haven't been billed.
