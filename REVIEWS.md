# Reviews

## 2027-01-08, of 3e56713
I ran the built server over HTTP, and moved its clock where a case needed days to pass.
- 40 random runs of 250 steps, with restarts, against a separately written model of tiers,
  intervals, deadlines, exposures, filters and pages. They agreed. The bug below was found by hand.
- Odd numbers, names, dates, ids and queries, strangers and wrong roles, a repeat across a restart,
  12 callers taking one name at once, a clock set back, and the three samples of old data.
- A nearly full register with 200,000 audit reports. No request that I timed took over 0.6 s, and 16
  readers and a writer at once were all answered.
- A second server on the same data is refused. So is a journal that's cut short after a clean stop.
  One that's cut short after a kill opens with what's left, and logs the torn line, which is the
  library's way of starting.

### Bug: lengthening an interval a second time lets too old a review clear an overdue one
The medium service `payroll` has the supplier `wages`, which has a review dated 2026-09-01.
1. On 2027-01-08, PATCH wages with `contract_months` 3, and then 6. It stays overdue from
   2026-12-01, as it should.
2. On 2027-06-01, PATCH it with `contract_months` null. It's still overdue from 2026-12-01.
3. On that day, log a review of wages dated 2026-11-01.

**The right answer** is overdue from 2027-05-01, with `contract_months` 6. The interval was 6 until
2027-06-01, and that review was seven months old by then. NOTES.md says that changing an interval
never erases an overdue review (rule 13), and that it takes "a review that's recent enough for the
old interval, as of that day" to clear one. It adds that the earlier of two deadlines is kept, but
not that the later one is forgiven.

**The program** gave `due_on` 2028-11-01 and `overdue` false, and wages left
`/deadlines?overdue=true`. It does give 2027-05-01 if step 1 sets only 6, or if steps 2 and 3 are
swapped. So once having had a stricter contract put the review off by 18 months.

### For the owner to decide
README.md or NOTES.md allows each of these. I saw them all, and each could hurt a user.
1. **A mistaken review lets a change of interval erase an overdue one.** A medium firm with an
   interval of 3, reviewed on 2026-06-01, is overdue from 2026-09-01. Log a review against it by
   mistake, clear the interval, and withdraw that review: it's due on 2028-06-01. After a lowered
   tier, the overdue review would come back. Should it here too?
2. **A mistyped interval can't be undone.** A critical firm reviewed on 2026-12-01, given 1 and at
   once 6, stays overdue from 2027-01-01 until it's reviewed again.
3. **Procurement can cancel the shorter interval that sharing gives.** A firm that three medium
   services share was due on 2027-01-08. Giving it 24 that day made it 2028-01-08. Lowering a
   service on the day that a review is due puts it off too: from 2027-06-01 to 2029-12-01.
4. **A refused link leaves real suppliers with no deadline.** If a supplier heads a chain of 21
   firms, linking a critical service to it gets 409, so even the supplier itself has no deadline.
   NOTES.md names only the firms beyond the limit. A link that would make 20,100 exposures also
   got 409, which left the firm with 100 major incidents without a deadline.
5. **Removing a link before a major incident is logged avoids the exposure,** even when the link was
   in place on the incident's date.
6. **A review dated today clears an incident that was logged earlier today,** without naming it,
   though the review may have been held first. The firm went from overdue to due in six months.
7. **A firm with 10,000 entries can never be reviewed again.** Its review got 409 even after a
   withdrawal, so it stayed overdue.
8. **An admin can act in both other roles,** by adding accounts and using their first passwords. One
   can be named `rita` with a Cyrillic i beside the real `rita`, so only their ids tell them apart.
9. **Remembered tiers can block a link.** After 10,000 firms with the longest chains and ids had
   each lost a tier 11 times, under ever longer intervals, linking a service to them got 413.

## 2027-01-08, of 41b1a21
The code hasn't changed since the review above, so its bug is still open. I ran the built server
over HTTP, on the real clock, and looked where that review didn't. These went right:
- 40 random registers, each passed through up to four earlier builds (d328a5d, f8a5394, 6a52b44 and
  70395d8) to this one, with kills during the start. Every list came through as it was, and the
  audit gaps matched a count of the days. The earlier builds refuse today's data, and don't harm it.
- 8 callers who logged 2,500 major incidents and assessed each, retrying by `Idempotency-Key`
  through 30 kills and stops. No entry or exposure was lost or doubled.
- Odd staff names and passwords, a change of password, logging out, a disabled first admin across a
  restart, one key from two callers, odd summaries, and audit windows at the calendar's ends.
- Data that's reached through a link, and a journal that can't grow. Once the data is replaced or
  removed while in use, writes get 503, though one got 201 just after the whole folder was swapped.

### Bug: a name with a Turkish ı or İ can be recorded again in another case
1. Record the firm `yk` as "Yapı Kredi", and then `yk2` as "YAPI KREDI", which is that name in
   upper case by Unicode's default rules.
2. Make yk a supplier of two high services, and yk2 of a third. Log a review of each, dated
   2026-06-01.

**The right answer** is 409 `name_taken` for yk2, since README.md says that names are compared
without case. These are the same letters, and not look-alikes. As one firm that three services
share, it's `critical`, and overdue from 2026-12-01.

**The program** gave 201. Both firms were `high` and due on 2027-06-01, so neither was overdue. It
also took "YAPI KREDİ", "ipek" beside "İpek", and a PATCH that named one service "KART BASIM" beside
"Kart Basım".

### Lesser bug: on a full register, a small write sometimes gets 500 after several large ones
Record 1,000 low services, 10,000 firms and about 49,900 links, with ids of 40 characters. Every
service uses the first of a line of 19 firms, whose last uses all the others. Cut and mend the line,
and PATCH one service to `high`, `medium` and `low`, three times over. Then, for each of 1, 3, 6 and
12, have 8 callers PATCH every firm with that `contract_months`, and go twice more through those
three criticalities.

**The right answer** is 200 each time, since all of it is within README.md's limits.

**The program** gave 500 `unsure` ("this needs more CPU time than a request's limit of 250 ms") to a
few of the PATCHes that set 12, in 2 runs of 7. Nothing that was acknowledged was lost, and sending
them again worked. The PATCHes of the service took 0.4 to 1.1 s, where README.md gives about 0.3 s
for the slowest write.

### For the owner to decide
Nothing in README.md or NOTES.md rules these out. I saw them all, and each could hurt a user.
1. **Renaming lets procurement restart a firm's clock under the same name.** "Acme" was due today
   for an incident. I unlinked it, renamed it, and recorded and linked "Acme" under a new id. The
   old one then had no deadline, and the new one had 14 days and no incident. README.md warns only
   of another id *and* name. A reviewed firm that's renamed as another company keeps its reviews.
2. **Mending a typo in a major incident can erase an overdue review.** Two firms were exposed to one
   dated 2026-12-10. The first was overdue and had since lost its link, and the second had been
   assessed. After the incident was withdrawn and logged again, the first was due on 2027-06-01,
   though nobody had looked at it, and the second was overdue from 2026-12-24.
3. **Paging through `/deadlines` can miss the most urgent firm.** With three firms and `limit=2`, an
   incident logged between the pages made the third overdue, and it was on neither page.
4. **Audit gaps can drop out of sight.** Unlinking a firm takes it off `/audit-gaps`, even for days
   when it was relied on. So does a report whose `from` is mistyped as 0026-10-01.
5. **A kept deadline can name the wrong service.** Remove a critical service whose supplier is
   overdue, and record a low one under its id. The deadline's `because.service` now leads to that
   one, which never used the firm.
6. **`/healthz` stays at 200 while nothing can be saved,** as when every write gets 503 or 507.
