# Notes

## What must always hold
1. A supplier or subcontractor, however far down the chain, is reviewed at least as often as the
   most critical service that relies on it requires. Its deadline is never later than its tier
   requires, sharing included, whatever its contract says.
2. A service counts once toward a firm's tier, however many paths lead from it to the firm.
3. No change of tier or contract interval erases or postpones a review that's already overdue, even
   one that comes to light only afterward, through a late entry or a withdrawal.
4. A firm's contract interval changes no tier, count or exposure, and no other firm's deadline.
5. Every deadline comes with the real chain of dependence that set it.
6. A day is reported as a gap exactly when no audit report covers it.
7. Only procurement staff change who relies on whom, and only risk officers write the log.
8. Nothing that was logged is ever lost or rewritten.
9. A newly logged review never clears an incident that was logged after the review's date, unless it
   names that incident.
10. A firm that a service has ever relied on stays in the register, with the day that it was
    recorded.
11. Every firm that uses the firm of a major incident, by a chain of up to 20 firms, when it's
    logged or by the 30th day after, is exposed to it exactly once, by a chain that was real. No
    other firm is.
12. An exposure counts toward its firm's deadline until a risk officer closes it or withdraws the
    incident.
13. Data that an earlier release saved opens with every name and entry as it was, and every deadline
    too, except where rule 1 corrects it. None becomes later.

## Other rules

### Tiers and chains
- Services of any criticality count toward the three that raise a firm's tier.
- A firm that no service relies on owes no review, unless one was already overdue.
- Of several equally critical services, the nearest explains a tier, and then the first by id.
- Firms may subcontract to each other in a loop, but not to themselves.
- Removing a link is refused if it would leave a firm whose shortest chain has over 20 firms.
- A tier that falls because a new release has another policy on sharing counts as lowered on the day
  that the release starts.

### Deadlines
- A day ends at midnight UTC, and a review is overdue from the day after it's due. Six months after
  31 August is the end of February.
- A first review counts from the day that the firm was recorded, so relinking a firm can't restart
  its clock. Linking a firm, or raising its tier, can therefore make its review overdue at once.
- An incident never postpones a review, and is the trigger only if it makes the deadline earlier.
- Each lost tier and each old interval is judged by the log as it now stands, as of the day that it
  ended. A lost tier goes by the interval that the firm had then, and an old interval keeps only a
  periodic review. So a kept review is cleared only by a review that was recent enough on that day,
  by closing the exposure that made it due, or by withdrawing the entry that did, and only if the
  rest of the log leaves none overdue. Nobody can just cancel it, even if a link or an interval was
  a mistake.
- A firm's deadline is the earliest that it owes. In a tie, today's tier explains it, then the tier
  that was lost latest, and then the interval that was lengthened last.

### The log
- No review, incident, assessment or audit period may be dated after today. That gets
  `in_the_future`, even if the entry also names an unknown id.
- The limit of 10,000 entries counts withdrawn ones. A firm that has reached it can have no more
  logged, not even a review or an assessment, but it can still be exposed.
- The limit of 200 is on `covers` as it's sent. The log shows each id once, even after that incident
  is withdrawn, and has no `covers` for a review that named nothing.
- A review that was stored before `covers` existed covers every incident that was logged before it
  and isn't dated after it. If it's withdrawn and logged again, it's a new review.

### Exposures
- A major incident that's withdrawn and logged again is a new one. It exposes by that day's links,
  and nothing that closed the old exposures closes the new ones.
- A firm's day of exposure is never before the day of logging, even if the clock is set back.
- If several chains are equally short, an exposure may have any of them.

### Audit gaps
- A gap in audit coverage is only reported. It doesn't bring a review forward.
- An audit report covers only its own firm, and not that firm's subcontractors.
- The 12 months that end on a month's last day are whole months. Those that end on 28 February in a
  leap year begin on 1 March.

### Requests
- A firm or service whose stored name clashes with another's may be sent that exact name in a PATCH.
  Any other spelling of it gets `name_taken`. A stored name that looks blank gets 400 if it's sent.
- Control characters are U+0000 to U+001F and U+007F to U+009F, so a name can't have a tab.
- A `name`, `criticality` or `severity` of null gets 400.
- Removing a firm is refused with the first of these that applies: `linked`, `has_log`,
  `review_overdue`, `was_relied_on` and `was_exposed`. The last applies even if the incident was
  withdrawn. One that's removed and recorded again is a new firm.
- An empty `due_by`, `from`, `to`, `firm`, `incident` or `cursor` counts as left out. An empty
  `overdue`, `open` or `limit` gets 400.

### Accounts
- Each account has one role for good. To change a role or replace a forgotten password, disable the
  account and add another. The admin knows a first password until its owner changes it.
- An admin may add accounts of every role, and disable any account but their own.
