# Reviews

## 2027-01-08, of 3e56713
I ran the built server over HTTP, and moved its clock where a case needed days to pass.
- 40 random runs of 250 steps, with restarts, against a separately written model of tiers,
  intervals, deadlines, exposures, filters and pages. They agreed. The bug below was found by hand.
- Odd numbers, names, dates, ids and queries, strangers and wrong roles, a repeat across a restart,
  12 callers taking one name at once, a clock set back, and the three samples of old data.
- A nearly full register with 200,000 audit reports. No request that I timed took over 0.6 s, and 16
  readers and a writer at once were all answered.
- A second server on the same data is refused. So is a journal that's cut short after a clean stop.
  One that's cut short after a kill opens with what's left, and logs the torn line, which is the
  library's way of starting.

### Bug: lengthening an interval a second time lets too old a review clear an overdue one
The medium service `payroll` has the supplier `wages`, which has a review dated 2026-09-01.
1. On 2027-01-08, PATCH wages with `contract_months` 3, and then 6. It stays overdue from
   2026-12-01, as it should.
2. On 2027-06-01, PATCH it with `contract_months` null. It's still overdue from 2026-12-01.
3. On that day, log a review of wages dated 2026-11-01.

**The right answer** is overdue from 2027-05-01, with `contract_months` 6. The interval was 6 until
2027-06-01, and that review was seven months old by then. NOTES.md says that changing an interval
never erases an overdue review (rule 13), and that it takes "a review that's recent enough for the
old interval, as of that day" to clear one. It adds that the earlier of two deadlines is kept, but
not that the later one is forgiven.

**The program** gave `due_on` 2028-11-01 and `overdue` false, and wages left
`/deadlines?overdue=true`. It does give 2027-05-01 if step 1 sets only 6, or if steps 2 and 3 are
swapped. So once having had a stricter contract put the review off by 18 months.

### For the owner to decide
README.md or NOTES.md allows each of these. I saw them all, and each could hurt a user.
1. **A mistaken review lets a change of interval erase an overdue one.** A medium firm with an
   interval of 3, reviewed on 2026-06-01, is overdue from 2026-09-01. Log a review against it by
   mistake, clear the interval, and withdraw that review: it's due on 2028-06-01. After a lowered
   tier, the overdue review would come back. Should it here too?
2. **A mistyped interval can't be undone.** A critical firm reviewed on 2026-12-01, given 1 and at
   once 6, stays overdue from 2027-01-01 until it's reviewed again.
3. **Procurement can cancel the shorter interval that sharing gives.** A firm that three medium
   services share was due on 2027-01-08. Giving it 24 that day made it 2028-01-08. Lowering a
   service on the day that a review is due puts it off too: from 2027-06-01 to 2029-12-01.
4. **A refused link leaves real suppliers with no deadline.** If a supplier heads a chain of 21
   firms, linking a critical service to it gets 409, so even the supplier itself has no deadline.
   NOTES.md names only the firms beyond the limit. A link that would make 20,100 exposures also
   got 409, which left the firm with 100 major incidents without a deadline.
5. **Removing a link before a major incident is logged avoids the exposure,** even when the link was
   in place on the incident's date.
6. **A review dated today clears an incident that was logged earlier today,** without naming it,
   though the review may have been held first. The firm went from overdue to due in six months.
7. **A firm with 10,000 entries can never be reviewed again.** Its review got 409 even after a
   withdrawal, so it stayed overdue.
8. **An admin can act in both other roles,** by adding accounts and using their first passwords. One
   can be named `rita` with a Cyrillic i beside the real `rita`, so only their ids tell them apart.
9. **Remembered tiers can block a link.** After 10,000 firms with the longest chains and ids had
   each lost a tier 11 times, under ever longer intervals, linking a service to them got 413.
