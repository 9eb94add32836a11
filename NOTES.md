# Notes

## What must always hold
1. A supplier or subcontractor, however far down the chain, is reviewed at least as often as the
   most critical service that relies on it requires.
2. A service counts once toward a firm's tier, however many paths lead from it to the firm.
3. Lowering a tier never erases or postpones a review that's already overdue, even one that comes to
   light only afterward, through a late entry or a withdrawal.
4. Every deadline comes with the real chain of dependence that set it.
5. A day is reported as a gap exactly when no audit report covers it.
6. Only procurement staff change who relies on whom, and only risk officers write the log.
7. Nothing that was logged is ever lost or rewritten.
8. A newly logged review never clears an incident that was logged after the review's date, unless it
   names that incident.
9. A firm that a service has ever relied on stays in the register, with the day that it was
   recorded.
10. Every firm that uses the firm of a major incident, by a chain of up to 20 firms, when it's
    logged or by the 30th day after, is exposed to it exactly once, by a chain that was real. No
    other firm is.
11. An exposure counts toward its firm's deadline until a risk officer closes it or withdraws the
    incident.
12. Data that an earlier release saved opens with every name and entry as it was, and every deadline
    too, except where rule 15 corrects it. None becomes later.
13. Changing a contract interval never erases or postpones a review that's already overdue, even one
    that comes to light only afterward.
14. A firm's contract interval changes no tier, count or exposure, and no other firm's deadline.
15. No firm's deadline is later than its tier requires, sharing included, whatever its contract
    says.

## Other rules
- Services of any criticality count toward the three that raise a firm's tier.
- An ordinary incident affects only the firm that it's logged against. A `severity` of null gets
  400.
- A major incident that's withdrawn and logged again is a new one. It exposes by that day's links,
  and nothing that closed the old exposures closes the new ones.
- A firm's day of exposure is never before the day of logging, even if the clock is set back.
- If several chains are equally short, an exposure may have any of them.
- The limit of 20,000 counts only new exposures. A write that's over it saves nothing, not even its
  link.
- An assessment of an unknown id gets `not_exposed`. If it's also dated after today, it gets
  `in_the_future`.
- A gap in audit coverage is only reported. It doesn't bring a review forward.
- A day ends at midnight UTC.
- A release's intervals apply to every deadline, so a longer one puts off overdue reviews too.
- A firm that no service relies on has no tier, and owes no review unless one was already overdue.
- A review is overdue from the day after it's due. Six months after 31 August is the end of
  February.
- A first review counts from the day that the firm was recorded, so relinking a firm can't restart
  its clock. Linking a firm, or raising its tier, can therefore make its review overdue at once.
- An overdue review is kept however the tier fell, even by undoing a link that was a mistake.
- It's cleared by a review that's recent enough for the lost tier, as of the day that it was lost,
  or by a risk officer withdrawing the entry that made it due, or closing the exposure that did.
  Nobody can just cancel it.
- Entries that are logged late or withdrawn are judged the same way. If they show that a review was
  overdue when a tier was lowered, or any interval was lengthened or cleared, it's overdue now.
- A lost tier is judged with the contract interval that the firm had then, and not with a later one.
- A periodic review that's overdue when its interval is lengthened is cleared by a review that's
  recent enough for the old interval, as of that day, or by withdrawing the review that it counts
  from, if there's no older one. It stays due even if the interval was a typing mistake. Of several
  such deadlines, the earliest is shown.
- An interval that an earlier release forgot stays forgotten. Only a tier that was lost under it
  still goes by it.
- A PATCH with a `name` of null gets 400, even if it has `contract_months`.
- A release with another policy on sharing applies it as it starts. A tier that falls then counts as
  lowered on that day.
- A review that was stored before `covers` existed covers every incident that was logged before it
  and isn't dated after it. If it's withdrawn and logged again, it's a new review.
- The limit of 200 is on `covers` as it's sent. The log shows each id once, even after that incident
  is withdrawn, and has no `covers` for a review that named nothing.
- An incident never postpones a review.
- A chain starts at the most critical service. In a tie that's the nearest, then the first by id.
- If today's tier and a lost one give the same deadline, today's explains it. Of two lost ones, the
  later does. Old intervals come last, and the latest of them first. An incident is the trigger only
  if it makes the deadline earlier.
- Firms may subcontract to each other in a loop, but not to themselves.
- A link that would make a chain of 21 firms is refused, so the firms beyond it get no deadline.
- Removing a link is refused if it would leave a firm whose shortest chain has over 20 firms.
- A firm with 10,000 entries, even withdrawn ones, can have no more logged, not even a review or an
  assessment. It can still be exposed.
- No review, incident, assessment or audit period may be dated after today.
- An audit report covers only its own firm, and not that firm's subcontractors.
- The 12 months that end on a month's last day are whole months. Those that end on 28 February in a
  leap year begin on 1 March.
- A firm or service whose stored name clashes with another's may be sent that exact name in a PATCH.
  Any other spelling of it gets `name_taken`. A stored name that looks blank gets 400 if it's sent.
- Control characters are U+0000 to U+001F and U+007F to U+009F, so a name can't have a tab.
- Removing a firm is refused with the first of these that applies: `linked`, `has_log`,
  `review_overdue`, `was_relied_on` and `was_exposed`. The last applies even if the incident was
  withdrawn. One that's removed and recorded again is a new firm.
- An empty `due_by`, `from`, `to`, `firm`, `incident` or `cursor` counts as left out. An empty
  `overdue`, `open` or `limit` gets 400.
- Each account has one role for good. To change a role or replace a forgotten password, disable the
  account and add another. The admin knows a first password until its owner changes it.
- An admin may add accounts of every role, and disable any account but their own.
