# Reviews

## 2027-01-07, at 6387664
**No bug was found.** All of this was tried on the built server.

- 120 random customers with up to three contracts each, and late activity and removals between them,
  against a separate model written from README.md and NOTES.md. Amounts, days, shares, pages, traces,
  sheets, warnings and today's people all agreed.
- Addresses with NULs, formulas, slashes and letters that grow when normalized. Times from the year 0
  on, and either side of midnight. Unknown and repeated fields. Contracts from 29 February and a 31st.
- Each of a customer's reads with each kind of token, another customer's, and none. A revoked key.
  Eight copies of a report at once, and eight overlapping contracts.
- Contracts added and amended in any order while their days closed, with reports arriving, and then
  repeated kills. Every year was settled, and its lines and shares added up.
- A statement of 100,000 people, whose pages took 0.5 s in all, and could be read on a busy server.
  1,000 guests with 101 projects each. A large backdated year didn't hold up a small customer's.
- A relay that's down across a kill, or that refuses or defers some addresses. The others got each mail
  once, and deferred mail was tried again. A second server on the same data, and a journal or a table
  that's cut short, are refused.

Not tried: a day closing at 06:00 by the real clock, a full disk, and data from an earlier release.

### For the owner to decide
Each of these is as README.md or NOTES.md says, but could hurt someone.

1. **A new price reaches back over closed days.** 2,000 people were billable from 1 October at 36,500
   cents. After 15 November had closed, the price was doubled, and all 92 days were charged at the new
   one: 36,800,000 cents. That amendment also left out `dormant_after_days`, which went from 60 to 30.
2. **A mistyped number of seats stays for the year.** Once a day has been counted with 10,000, an
   amendment to 100 gets 409, and the contract can't be withdrawn.
3. **A year that's backdated before its history is reported is free for good.** Activity that came
   afterward was accepted, but its statement stayed at 0.
4. **A late removal refunds nothing.** Someone who was removed on 21 December, and reported on
   7 January, stays billed through 6 January. The customer pays for the product's delay.
5. **A late report can be lost to billing.** A dormant person's edit on 6 January, reported after that
   day closed, left them dormant. And someone who was removed after each of 12 weekly visits cost 12
   days, where they'd otherwise have cost 86. The vendor bears both.
6. **Shares depart from the ticket,** as the open question in NOTES.md says. Its example gives 0, 822,
   822 and 821, where the ticket's words give 1, 822, 821 and 821.
7. **One person can be billed as two, or two as one.** `İPEK@` and `ipek@` were two full members, and
   `strauß@` and `strauss@` were one.
8. **Mail can be dropped with only a line in the log.** That happened to an address that the relay
   refused, and to `é@` on a relay without SMTPUTF8. Nothing in the API shows it.
9. **An address with a `+` that isn't percent-encoded seems to have no removals.**
   `removals?email=a+b@x` gets 200 and an empty list, while `a%2Bb@x` gets the removal.

## 2027-01-07, at 089ccfd
**No bug was found.** This looked where the review above didn't. All of it was tried on the built
server, whose own clock was moved where a test needed that.

- The 06:00 close: a report half a second before it counted, and one just after didn't. 5,000 customers
  closed together in 8 s, with one warning mailed to each. A large backdated year didn't hold up
  other customers' days.
- 84 customers taken through 16 months a day at a time, with late activity and removals, amendments,
  renewals, kills and outages of up to 40 days. About 25,000 days, 7,000 lists of today's people and 372
  statements with their shares agreed with a separate model.
- Data from four earlier releases (84efeae, 2427d3b, 7d5983c and 726d164), in 60 of those customers.
  Also an upgrade in the middle of a year's closing, kills during the first start, mail that was waiting,
  and going back to an earlier release and then forward again.
- Writes that fail, by a limit on file size. Reports got 507, none that was accepted was lost, and
  closing went on afterward with the right totals. A data folder behind a link works, and one that's
  replaced while in use gets 503 and stops the server.
- Idempotency keys, each write with the wrong tokens, another customer's cursor, paging over the longest
  addresses, and 300 withdrawals that raced their contract's first close.
- 50,000 guests with 3 million events in 512 MB, whose `today` took 2 s. One account with a year in
  3,000 workspaces, and then removed from each. The longest window with the most free projects.

Not tried: a disk that's really full, a power loss, and restoring a backup.

**One figure in README.md misleads.** It says that a day of 50,000 people closes in about 5 seconds. A day
that was already past took 1.5 s, but one that began closing at 06:00 took until 06:00:50.

### For the owner to decide
These go on from the list above. None breaks a rule in README.md or NOTES.md, but each could hurt someone.

10. **Mail is given up after three days of a failing relay.** A statement's mail still went after two
    days. After four it was given up with a line in the log, and wasn't sent after a restart with working
    mail. No route sends it again. README.md and NOTES.md don't give this limit.
11. **`/healthz` says `ok` while writes are failing.** In the test above, 47 of 48 reports got 507.
    Since days don't wait for the product, what it can't report in time goes unbilled.
12. **A customer can pay extra in a year that they mostly didn't use.** With 10 seats at 36,500 cents, and
    20 people in the first quarter alone, 90,000 cents were due. They used 1,800 of 3,650 prepaid days.
    The same use in the last quarter would have cost nothing, since credit only goes forward.
13. **The order of reports decides whose department pays.** With 1 seat, Ann and Bob did exactly the same
    all quarter. Ann came first in the report, so her share was 0, and Bob's was all 9,000 cents.
14. **A removal for a misspelled workspace looks like any other.** One for `Design` got `recorded: 1`,
    and Ann, who worked in `design`, was billed for 30 days where the removal would have left 1.
15. **A backdated year mails all of its old warnings at once.** One administrator got 52, each with the
    subject "… is over its contracted number of users", though the contract had ended.
