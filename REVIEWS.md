# Reviews

## 2027-01-07, at 6387664
**No bug was found.** All of this was tried on the built server.

- 120 random customers with up to three contracts each, and late activity and removals between them,
  against a separate model written from README.md and NOTES.md. Amounts, days, shares, pages, traces,
  sheets, warnings and today's people all agreed.
- Addresses with NULs, formulas, slashes and letters that grow when normalized. Times from the year 0
  on, and either side of midnight. Unknown and repeated fields. Contracts from 29 February and a 31st.
- Each of a customer's reads with each kind of token, another customer's, and none. A revoked key.
  Eight copies of a report at once, and eight overlapping contracts.
- Contracts added and amended in any order while their days closed, with reports arriving, and then
  repeated kills. Every year was settled, and its lines and shares added up.
- A statement of 100,000 people, whose pages took 0.5 s in all, and could be read on a busy server.
  1,000 guests with 101 projects each. A large backdated year didn't hold up a small customer's.
- A relay that's down across a kill, or that refuses or defers some addresses. The others got each mail
  once, and deferred mail was tried again. A second server on the same data, and a journal or a table
  that's cut short, are refused.

Not tried: a day closing at 06:00 by the real clock, a full disk, and data from an earlier release.

### For the owner to decide
Each of these is as README.md or NOTES.md says, but could hurt someone.

1. **A new price reaches back over closed days.** 2,000 people were billable from 1 October at 36,500
   cents. After 15 November had closed, the price was doubled, and all 92 days were charged at the new
   one: 36,800,000 cents. That amendment also left out `dormant_after_days`, which went from 60 to 30.
2. **A mistyped number of seats stays for the year.** Once a day has been counted with 10,000, an
   amendment to 100 gets 409, and the contract can't be withdrawn.
3. **A year that's backdated before its history is reported is free for good.** Activity that came
   afterward was accepted, but its statement stayed at 0.
4. **A late removal refunds nothing.** Someone who was removed on 21 December, and reported on
   7 January, stays billed through 6 January. The customer pays for the product's delay.
5. **A late report can be lost to billing.** A dormant person's edit on 6 January, reported after that
   day closed, left them dormant. And someone who was removed after each of 12 weekly visits cost 12
   days, where they'd otherwise have cost 86. The vendor bears both.
6. **Shares depart from the ticket,** as the open question in NOTES.md says. Its example gives 0, 822,
   822 and 821, where the ticket's words give 1, 822, 821 and 821.
7. **One person can be billed as two, or two as one.** `İPEK@` and `ipek@` were two full members, and
   `strauß@` and `strauss@` were one.
8. **Mail can be dropped with only a line in the log.** That happened to an address that the relay
   refused, and to `é@` on a relay without SMTPUTF8. Nothing in the API shows it.
9. **An address with a `+` that isn't percent-encoded seems to have no removals.**
   `removals?email=a+b@x` gets 200 and an empty list, while `a%2Bb@x` gets the removal.
