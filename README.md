# Supplier Review Triggers

An HTTP service that brings a bank's supplier reviews due, according to what depends on each
supplier. It follows each service through its suppliers to their subcontractors, and returns review
deadlines, the chain that explains each one, and gaps in audit coverage.

A firm takes the tier of the most critical service that relies on it, and one tier higher if three
or more services do. NOTES.md has the finer rules, and the decisions that the bank should confirm.

| Tier | Reviewed every | First review, or one after an incident, within |
|-|-|-|
| `critical` | 6 months | 14 days |
| `high` | 12 months | 30 days |
| `medium` | 24 months | 60 days |
| `low` | 36 months | 90 days |

## Running it

    stet build
    ADMIN_NAME=ada ADMIN_PASSWORD='a long password' tmp/main

It listens on `HOST` and `PORT` (127.0.0.1:8080), answers to the names in `HOSTS`, and saves its data
in the folder `DATA` (data). In another shell:

```sh
call() { curl -sS -X "$2" "127.0.0.1:8080$3" -H "Authorization: Bearer $1" ${4:+--json "$4"}; echo; }
log_in() {
  curl -sS 127.0.0.1:8080/login --json "{\"name\":\"$1\",\"password\":\"$2\"}" |
    sed 's/.*"token":"\([^"]*\)".*/\1/'
}

ada=$(log_in ada 'a long password')
call $ada POST /staff '{"name":"pat","password":"pat password","role":"procurement"}'
call $ada POST /staff '{"name":"rita","password":"rita password","role":"risk_officer"}'
pat=$(log_in pat 'pat password')
rita=$(log_in rita 'rita password')

call $pat POST /services '{"id":"payments","name":"Payments","criticality":"critical"}'
call $pat POST /firms '{"id":"acme","name":"Acme Cards"}'
call $pat POST /firms '{"id":"cloud","name":"Cloud Hosting"}'
call $pat PUT /services/payments/suppliers/acme
call $pat PUT /firms/acme/subcontractors/cloud
call $rita POST /firms/cloud/reviews '{"date":"2026-03-01","summary":"No findings"}'
call $rita POST /firms/cloud/audit-reports '{"from":"2025-10-01","to":"2026-09-30","summary":"SOC 2"}'

call $rita GET '/firms/cloud/audit-gaps?from=2026-01-01&to=2026-12-31'
call $rita GET '/deadlines?due_by=2026-12-31'
```

The last call lists this deadline. If Payments were now lowered, the deadline would stay, with the
same explanation, and `tier_lowered_on` would say when.

```json
{"firm":"cloud","due_on":"2026-09-01","overdue":true,"trigger":"periodic_review",
 "counted_from":"2026-03-01",
 "because":{"tier":"critical","review_every_months":6,"service":"payments","criticality":"critical",
            "chain":["acme","cloud"],"raised_by_sharing":false},
 "tier_lowered_on":null}
```

## Routes

| Who | Route | Body, or what it returns |
|-|-|-|
| Anyone | `POST /login` | `name`, `password`. Returns a bearer `token` |
| | `GET /healthz` | Whether the server is ready |
| All staff | `GET /deadlines` | Earliest first. Narrow it by `due_by=DATE` or `overdue=true` |
| | `GET /firms`, `/firms/:id` | With `service_count`, today's `reliance` and the `deadline` |
| | `GET /firms/:id/dependents` | Each service that relies on it, with a shortest chain |
| | `GET /firms/:id/log` | Newest first |
| | `GET /firms/:id/audit-gaps` | For `from=DATE` and `to=DATE`, or the last 12 months |
| | `GET /audit-gaps` | The same, for each firm that's relied on and has a gap |
| | `GET /services`, `/services/:id` | With their suppliers |
| | `POST /password` | `old_password`, `new_password`. Returns a new `token` |
| | `POST /logout` | |
| `procurement` | `POST /services` | `id`, `name`, `criticality` |
| | `PATCH`, `DELETE /services/:id` | `name`, `criticality` or both |
| | `POST /firms` | `id`, `name` |
| | `PATCH`, `DELETE /firms/:id` | `name` |
| | `PUT`, `DELETE /services/:id/suppliers/:firm` | |
| | `PUT`, `DELETE /firms/:id/subcontractors/:firm` | |
| `risk_officer` | `POST /firms/:id/reviews`, `/firms/:id/incidents` | `date`, `summary` |
| | `POST /firms/:id/audit-reports` | `from`, `to`, `summary` |
| | `POST /firms/:id/log/:entry/withdrawal` | `reason`. The entry stays, but no longer counts |
| `admin` | `GET`, `POST /staff` | `name`, `password`, `role` |
| | `DELETE /staff/:id` | Disables the account |

An id is up to 40 lower-case letters, digits and hyphens. Periods include both ends. Lists other
than the staff's come in pages of `items`: pass `limit` (up to 200), and a page's `next` as `cursor`.
A refusal has an `error` code and a `message`. To retry a write safely, send an `Idempotency-Key`.

It holds up to 1,000 services, 10,000 firms, 50,000 links and 10,000 log entries for each firm. The
shortest chain from a service to a firm may have 20 firms. Past those, a write gets 409. With the
register full and every service relying on every firm, the slowest write took about 0.3 s, and the
server used about 210 MB (slow/largest.py).

## What's proved
These are proved of the functions that work out the answers, for every input.
- A firm's tier is at least that of each service that has any chain to it, and a firm that has no
  such chain has no tier. The count is that of those services, each once. The chain that's given is
  real, and starts at a most critical one (src/chains.stet, src/tiers.stet, src/policy.stet).
- A firm's deadline is no later than its tier allows after its last review or its earliest open
  incident, and a higher tier is never due later. It names a tier that the firm has, or one that it
  lost when the review was already overdue (src/standing.stet).
- No change in what relies on a firm erases or postpones an overdue review (src/standing.stet).
- The last review and the earliest open incident are picked correctly from a log (src/entries.stet).
- The gaps are exactly the days in the window that no given period covers (src/coverage.stet).

## What's checked on every write
A change is refused unless it follows src/rules.stet. Only procurement changes the register, and only
risk officers write the log. An entry can be withdrawn once, but never rewritten or removed. An
overdue review stays due unless that firm's log changes. No link has a missing end.

## What's only tested
Feeding the proved functions from the stored rows, running them again after each change, and sending
their answers are only tested, by examples and, for tiers and deadlines, against a plain model. So
are leaving out withdrawn entries, that a chain is the shortest, that only a chain of over 20 firms
is refused as too long, sign-in, staff who act at once, and that an acknowledged write survives a
crash or a disk fault.
