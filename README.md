# Supplier Review Triggers

An HTTP service that brings a bank's supplier reviews due, according to what depends on each
supplier. It follows each service through its suppliers to their subcontractors, and returns review
deadlines, the chain that explains each one, and gaps in audit coverage.

Procurement staff record the bank's *services*, the *firms* that supply them or subcontract for
those that do, and the *links* that say who uses whom. Together these are the *register*. A service
*relies on* a firm if a *chain* of links leads to it. Risk officers write each firm's *log* of
reviews, incidents and audit reports, and *withdraw* an entry that was a mistake.

A firm's *tier* sets how often it's reviewed. It takes the tier of the most critical service that
relies on it, and one tier higher if three or more services *share* it.

| Tier | Reviewed every | First review, or one after an incident, within |
|-|-|-|
| `critical` | 6 months | 14 days |
| `high` | 12 months | 30 days |
| `medium` | 24 months | 60 days |
| `low` | 36 months | 90 days |

Lowering a tier never erases a review that's already overdue. When a firm's tier falls, or no
service relies on it any more, it remembers the *lost tier*. A review that was overdue under that
tier is *kept*, which means that it stays due, with the date and the explanation that it had.
NOTES.md has the finer rules.

## Running it

    stet build
    ADMIN_NAME=ada ADMIN_PASSWORD='a long password' tmp/main

It listens on `HOST` and `PORT` (127.0.0.1:8080), answers to the names in `HOSTS`, and saves its
data in the folder `DATA` (data). In another shell, this adds two staff, records a critical service
whose supplier has a subcontractor, logs a review and an audit report, and asks what's due.

```sh
call() { curl -sS -X "$2" "127.0.0.1:8080$3" -H "Authorization: Bearer $1" ${4:+--json "$4"}; echo; }
log_in() {
  curl -sS 127.0.0.1:8080/login --json "{\"name\":\"$1\",\"password\":\"$2\"}" |
    sed 's/.*"token":"\([^"]*\)".*/\1/'
}

ada=$(log_in ada 'a long password')
call $ada POST /staff '{"name":"pat","password":"pat password","role":"procurement"}'
call $ada POST /staff '{"name":"rita","password":"rita password","role":"risk_officer"}'
pat=$(log_in pat 'pat password')
rita=$(log_in rita 'rita password')

call $pat POST /services '{"id":"payments","name":"Payments","criticality":"critical"}'
call $pat POST /firms '{"id":"acme","name":"Acme Cards"}'
call $pat POST /firms '{"id":"cloud","name":"Cloud Hosting"}'
call $pat PUT /services/payments/suppliers/acme
call $pat PUT /firms/acme/subcontractors/cloud
call $rita POST /firms/cloud/reviews '{"date":"2026-03-01","summary":"No findings"}'
call $rita POST /firms/cloud/audit-reports '{"from":"2025-10-01","to":"2026-09-30","summary":"SOC 2"}'

call $rita GET '/firms/cloud/audit-gaps?from=2026-01-01&to=2026-12-31'
call $rita GET '/deadlines?due_by=2026-12-31'
```

The last call lists this deadline. If Payments were now lowered, the deadline would stay, with the
same explanation, and `tier_lowered_on` would say when.

```json
{"firm":"cloud","due_on":"2026-09-01","overdue":true,"trigger":"periodic_review",
 "counted_from":"2026-03-01",
 "because":{"tier":"critical","review_every_months":6,"service":"payments","criticality":"critical",
            "chain":["acme","cloud"],"raised_by_sharing":false},
 "tier_lowered_on":null,"exposure":null,"contract_months":null}
```

### Upgrading
**Stop the server and back up its data folder before you upgrade.** A new build opens older data and
may upgrade it, and earlier builds refuse data that has been upgraded.

## Routes

| Who | Route | Body, or what it returns |
|-|-|-|
| Anyone | `POST /login` | `name`, `password`. Returns a bearer `token` |
| | `GET /healthz` | Whether the server is ready |
| All staff | `GET /deadlines` | Earliest first. Narrow it by `due_by=DATE`, and `overdue=true` or `false` |
| | `GET /exposures` | Narrow it by `firm`, `incident`, and `open=true` or `false` |
| | `GET /firms`, `/firms/:id` | With `service_count`, today's `reliance` and the `deadline` |
| | `GET /firms/:id/dependents` | Each service that relies on it, with a shortest chain |
| | `GET /firms/:id/log` | Newest first |
| | `GET /firms/:id/audit-gaps` | For `from=DATE` and `to=DATE`, or the last 12 months |
| | `GET /audit-gaps` | The same, for each firm that's relied on and has a gap |
| | `GET /services`, `/services/:id` | With their suppliers |
| | `POST /password` | `old_password`, `new_password`. Returns a new `token` |
| | `POST /logout` | |
| `procurement` | `POST /services` | `id`, `name`, `criticality` |
| | `PATCH`, `DELETE /services/:id` | `name`, `criticality` or both |
| | `POST /firms` | `id`, `name`, and optionally `contract_months` |
| | `PATCH`, `DELETE /firms/:id` | `name`, `contract_months` or both |
| | `PUT`, `DELETE /services/:id/suppliers/:firm` | |
| | `PUT`, `DELETE /firms/:id/subcontractors/:firm` | |
| `risk_officer` | `POST /firms/:id/reviews` | `date`, `summary`, and optionally `covers` |
| | `POST /firms/:id/incidents` | `date`, `summary`, and optionally `severity`: `ordinary` or `major` |
| | `POST /firms/:id/assessments` | `date`, `summary`, `incident` |
| | `POST /firms/:id/audit-reports` | `from`, `to`, `summary` |
| | `POST /firms/:id/log/:entry/withdrawal` | `reason`. The entry stays, but no longer counts |
| `admin` | `GET`, `POST /staff` | `name`, `password`, `role` |
| | `DELETE /staff/:id` | Disables the account |

Periods include both ends. Lists other than the staff's come in pages of `items`. A page has 50,
unless you pass a `limit` of 1 to 200. For the next page, pass this one's `next` as `cursor`.

A refusal has an `error` code and a `message`. A GET that needs sign-in answers 400 to a query
parameter that it doesn't take, and names it in `field`. To retry a write safely, send an
`Idempotency-Key`.

## Firms and names
A firm that any service has ever relied on, through any chain, can't be removed (409
`was_relied_on`). Recording it again under another id and name can't be detected.

A firm can't be given another firm's name, nor a service another service's (409 `name_taken`). Names
are shown as typed, but compared without case, U+00AD, U+200B to U+200D, U+2060 or U+FEFF, and with
each run of white space as one space, and none at either end. I, i, ı and İ are one letter. Other
look-alikes, such as a Cyrillic letter for a Latin one, aren't caught. A name with a control
character gets 400. So does a name, a summary or a withdrawal's reason that has only white space and
those ignored characters. What's already stored stays, even if it clashes or looks blank.

## Reviews and audit reports
A review covers an incident that was logged before it and isn't dated after it, if the incident was
logged on or before the review's date, or the review names it in `covers`. That's a list of up to
200 entry ids, and is how old records are loaded. Each must be an incident that the firm had or was
exposed to, neither withdrawn nor dated after the review, or the review gets 400 `cannot_cover`.
Within one day, only the order of logging decides: a review that's dated today covers an incident
that was logged earlier today.

A new audit report may cover up to 1,096 days. A longer one gets 400 `period_too_long`, unless it's
refused for another reason. Longer ones that are already stored count until they're withdrawn, so
look through old reports for mistyped years.

## Contract intervals
A firm's `contract_months` is a whole number from 1 to 36, or null for none. Its periodic review is
due that many months after its latest review, in place of its tier's months, so setting one can make
it overdue at once. A deadline's own `contract_months` is the interval if that set the date, and
otherwise null. `because` and `reliance` still describe the tier. An interval doesn't change the
days for a first review, an incident or an exposure, and gives no deadline to a firm that no service
relies on.

There are two things that an interval can't do.
- **Outrank the tier.** While it's longer than the months of the firm's tier, sharing included, it's
  saved and shown, but the tier's months apply. The same goes for a tier that the firm has lost.
- **Put off an overdue review.** A longer interval, or null, is saved, but a review that's already
  overdue stays due, even if that's only shown later, by a late entry or a withdrawal. Its deadline
  keeps the `contract_months` and `because` that it had then, with `tier_lowered_on` null.

## Major incidents
Logging a major incident exposes every other firm that uses its firm, by a chain of up to 20 firms,
counting both ends. No service need rely on them. A firm that gains such a chain by the 30th day
after the day of logging is exposed then. Links that were removed before the logging aren't known,
so they expose nobody, even if they were in place on the incident's date. An ordinary incident
affects only its own firm.

A firm is exposed once to each incident, and keeps that day and a chain that was shortest then.
Removing links never ends an exposure, and a firm that was ever exposed can't be removed (409
`was_exposed`). Exposures change no tier, count or audit gap.

An open exposure counts as an open incident of the exposed firm, by its own tier and from the
incident's date. The deadline's `trigger` is then `subcontractor_incident`, and its `exposure` has
the `incident` and the `chain` down to that firm. Within a tier, the other triggers win a tie, and
then the incident that was logged first.

Either of these in the exposed firm's own log closes an exposure, if it was logged after the
exposure began and isn't dated before the incident.
- A review that's dated on or after the day of exposure, or that names the incident in `covers`.
- An assessment of that incident, which records that the firm wasn't affected, and isn't a review.
  It gets 400 `not_exposed` unless the firm has been exposed to the incident, which is neither
  withdrawn nor dated after it.

Withdrawing that entry reopens the exposure, unless another closes it. Withdrawing the incident ends
all of its exposures.

`GET /exposures` lists those whose incidents aren't withdrawn, in the order that the incidents were
logged, and then by firm. Each has `firm`, `incident`, `incident_date`, `chain`, `exposed_on` and
`closed_by`, which is the first logged entry that closes it, or null. An unknown `firm`, or an
`incident` that was never a major one, gets 404.

## Limits

| What | At most | Past that |
|-|-|-|
| An id | 40 lower-case letters, digits and hyphens | 400 |
| A firm's or a service's name | 200 characters | 400 |
| A summary, or a withdrawal's reason | 2,000 characters | 400 |
| The register | 1,000 services, 10,000 firms and 50,000 links | 409 |
| One firm's log | 10,000 entries | 409 |
| The shortest chain from a service to a firm | 20 firms | 409 |
| New exposures in one write | 20,000 | 409 |
| The data that one write saves | 512 MiB | 413 |
| One write's processor time | 20 s | 422, or 500 if it may have been saved |

A 409 saves nothing, so a link that's refused for making too many exposures is on no chain. It
raises no tier or count, gives no deadline and exposes nobody. Staff have to track that dependence
by hand, and send the link again once enough of those incidents have been withdrawn, or were logged
over 30 days ago. It then exposes nobody to those, but only to the rest.

## Time and memory
All of the data is held in memory, and the logs and exposures have no limit in total.

| The data | Slowest write | Memory | Measured by |
|-|-|-|-|
| A full register, with every service relying on every firm | About 0.5 s | 220 MB | slow/largest.py |
| The same, with 15 chains stored for every firm | About 1.2 s | 950 MB | test/many_large_writes.py |
| The same, with 50 | About 6 to 9 s | 3.5 GB | slow/most_remembered.py |
| A million exposures | About 1.2 s | 600 MB | slow/most_exposed.py |

A link that made 19,960 exposures with the longest chains took about 1 s. 300,000 log entries of
2,000 letters each took about 750 MB, and one firm's full log of reviews that each name 200
incidents took about 330 MB (slow/most_named.py).

The costs grow with the firms' pasts. Besides today's chain, a firm stores up to one for each
interval that was lengthened, and one for each tier that it lost under each interval. One write has
room for 50 of the longest chains for each of 10,000 firms. With more, a write that changes all of
their tiers or deadlines may get 413.

Changes are saved in a journal on disk, which took up to 11 GB with 50 chains. Even a small write
can be as slow as the table says, if it's left to rewrite that journal, and other writers wait
meanwhile.

## What to watch for
- Only an overdue review is kept. Lowering a tier or lengthening an interval still puts a review off
  on the very day that it's due.
- Renaming a firm frees its name, so it can be recorded again with a new clock and an empty log. A
  firm that's renamed as another company keeps its reviews.
- Withdrawing a major incident and logging it again, even to mend a typo, can erase the overdue
  review of a firm that has since lost its link. Firms that were assessed are exposed again.
- A link that's refused for a chain of 21 firms gives no deadline to any of them, even the first.
- A firm that's no longer relied on leaves `/audit-gaps`, even for the days when it was. Its own
  `/firms/:id/audit-gaps` still has them.
- A mistyped year in a report still hides gaps, if the period is within 1,096 days.
- Paging through `/deadlines` misses a firm whose deadline moves ahead of the cursor meanwhile.
- A kept deadline names its service by id. If that service is removed and the id is used again,
  `because.service` leads to the new one.
- An admin can act in either other role by adding an account, and its name may look like a
  colleague's. Only `staff_id` tells their entries apart.
- `/healthz` stays at 200 while nothing can be saved, so watch for writes that get 503 or 507.

## What's proved
These are proved of the stored data, for every route. A new server starts out with them, and no
change that's saved can break them (src/consistency.stet, src/fallout.stet, and `State.rules` in
src/state.stet).
- A firm has the tier of the most critical service that relies on it, by any chain of stored links,
  and one tier higher if three or more services do. Each service counts once. The chain that
  explains the tier is real, and starts at a most critical service. A firm that no service relies on
  has no tier.
- A firm's deadline is no later than any service that relies on it requires, nor than the next tier
  up does if three or more share it, whatever its contract says. If it's relied on and has been
  reviewed, it's no later than its contract says either.
- Changing a firm's interval changes no tier, count or exposure, and no other firm's deadline.
- Deadlines count from the day that the firm was recorded, its latest review, its earliest open
  incident and its earliest open exposure. Withdrawn entries are left out.
- A newly logged review never clears an incident that was logged after the review's date, unless it
  names that incident.
- A major incident exposes exactly the other firms that use its firm, by a chain of up to 20 firms,
  when it's logged or by the 30th day after that. Each is exposed once, by a chain that was real
  then, and keeps that day and chain.
- An exposure is open exactly while its incident isn't withdrawn and no entry in its firm's log
  closes it. Its `closed_by` is the first entry that does.
- A deadline's date is exactly what the tier or interval that it names allows. That tier, its chain
  and the interval are the firm's now, or were really its own until some day after the deadline.
- An overdue deadline is never erased or put off, except by a change to that firm's log, or by
  withdrawing the subcontractor's incident that set it.
- No change of tier or interval erases or puts off an overdue review, even one that only comes to
  light afterward, through a late entry or a withdrawal.
- A firm that a service has ever relied on stays in the register, with the day that it was recorded.

These are proved of the functions that work out an answer from the stored rows.
- A firm's dependents are exactly the services that rely on it, each with a shortest chain
  (src/network.stet).
- The gaps are exactly the days in the window that none of the firm's audit reports covers, leaving
  out withdrawn ones. The 12 months that end on a day are the days that aren't a year old by then
  (src/audit_gaps.stet).

The proofs stop at these points.
- They assume that the store's tables work as documented.
- They say that a saved change is right, and not that a fair request is accepted. Nor do they rule
  out a panic, which fails its request and saves nothing.
- They hold for data that was right before the change. A new release may have another policy on
  sharing, so each start checks the stored tiers and counts, and repairs them before it serves. A
  repair is proved to leave them right. That a start notices when one is needed is only tested.
  Nothing checks the stored days of each firm's latest review and open incident against its log, nor
  which exposures are stored as open.
- They go by ids to tell which entries were logged after an exposure began. That later entries get
  later ids is only tested.
- They use this release's intervals. One that lengthens them puts off overdue reviews too.
- They know nothing of a firm that an earlier release removed, or an interval that it forgot.

## What's checked on every write
A change is refused unless it follows src/rules.stet. Only procurement changes the register, and
only risk officers write the log. An entry can be withdrawn once, but never rewritten or removed. No
link has a missing end. No firm or service is given a name that another has. An exposure and its
firm are never removed.

An overdue deadline is only put off by a new review, by an assessment of the exposure that set it,
or by withdrawing the entry that set it. The review must be dated after the last one, or no earlier
than the incident, whichever the deadline counts from. This check doesn't ask whether it's recent
enough for an old interval, or how far the deadline moves.

The proofs rely on three checks that run in each change: that no link has a missing end, that the
list of changed rows is complete (`changed_keys`), and that no entry's id is later than a new
exposure's.

## What's only tested
These are tested against a plain model (src/model.tests), over HTTP, and by examples.
- Fair requests are accepted, and save what was asked for.
- A review's `covers` and an assessment may name just the incidents described above.
- Replies match the stored rows, in the right order, pages and filters.
- The chain of an exposure or a tier is a shortest one.
- Ties between services, tiers, intervals, triggers and exposures are broken by the stated rules.
- A deadline shows an interval that's the same as the tier's months, and not one that's longer.

These are tested by examples, by generated inputs or by simulation.
- Each tier has the months and days in the table above, and the server knows which day it is.
- An audit window is read correctly from a query.
- The ids of log entries keep their order when the clock is set back.
- Only a chain of over 20 firms is refused as too long.
- The limits on ids, names, summaries, new exposures and a report's days are as given.
- An entry with several faults gets the right refusal, also when its log is full.
- A full register takes every write.
- Names that read the same are treated as the same, and texts that look blank are refused.
- Each GET that needs sign-in takes just its own query parameters.
- Staff can sign in and out, and strangers are refused.
- Staff who act at once don't undo each other's work.
- An acknowledged write survives a crash or a disk fault.

Upgrades are tested on the data of four earlier releases (test/upgrade.py). It opens with every
name, entry and deadline as it was, except for a deadline whose contract undid the raise for
sharing. Its reviews go on covering the incidents that they did.

To run the proofs and the tests, use `stet prove --thorough` and `stet test --thorough --scripts`.
The scripts in slow/ are run by hand, and each says how.
