# Notes

## Open questions
SPEC.md is a brief, so these were decided here. The owner should confirm them.

- **Does an unused prepaid seat earn anything back?** Here it earns a credit, in seat-days, against
  extra seats in the same quarter or a later one of the same contract year. It's never paid out, and
  it ends with the year.
- **What is "work", for a guest?** Editing. A guest may view any number of projects for free.
- **What makes two accounts one person?** The same email address, whatever its case. Someone who
  changes address is two people until the old one goes dormant.
- **Should someone who is removed, or made a guest, stop costing at once?** The product only reports
  views and edits, so here they're a member until their last activity as one is too old to count.

## Rules that must always hold
1. A person is counted once a day, however many of our workspaces they're in, and however often
   their activity is reported.
2. Someone who has gone dormant costs us nothing further until they return.
3. A guest is free until they work in too many projects.
4. Every extra charge traces to named accounts, and to the activity that made them billable.
5. We're never charged for seat-days that we prepaid, and no day is charged twice.
6. A statement never changes once it's issued, and nor do the days behind it.
7. Nobody at another customer sees our people or our bills.
