// The routes for each firm's log.
import error
import json { Json }
import server/http { Created, Reply, Request, Response, SignedIn }
import server/saved_state { Tx }
import server/verbs { Verbs }
import ./access { RiskOfficer }
import ./entries { Assessment, Entry, Incident, Fact, Report, Review, Severity, Stamp, Withdrawal }
import ./paging { Page, PageQuery }
import ./queries
import ./standing { Day }
import ./state { database, State }
import ./texts { TypedSummary }

pub fn add_routes(edit router: http.Router<Text>) {
  router.read("GET /firms/:id/log", list)
  router.write("POST /firms/:id/reviews", add_review)
  router.write("POST /firms/:id/incidents", add_incident)
  router.write("POST /firms/:id/audit-reports", add_report)
  router.write("POST /firms/:id/assessments", add_assessment)
  router.write("POST /firms/:id/log/:entry/withdrawal", withdraw)
}

data EntryView { id: Text, fact: Fact, logged: Stamp, withdrawn: Withdrawal? }
EntryView is Json { writes_null = true }

fn view(id: Str, entry: Entry) -> EntryView {
  EntryView { id, fact: entry.fact, logged: entry.logged, withdrawn: entry.withdrawn }
}

// The newest come first.
fn list(_: SignedIn<Text>, request: Request, id: Str, page: PageQuery) -> Page<EntryView> {
  queries.allow_only(request, queries.names_in<PageQuery>)
  database.read(request, state => {
    if not state.firms.has(id) { fail error.not_found() }
    rows = state.log.all().under(id).reversed()
    paging.of(rows.page(page.cursor, page.limit, ((_, entry_id), entry) => view(entry_id, entry)))
  })
}

type EntryIds = List<Text> where it.size <= 200

data NewReview is Json { date: Day, summary: TypedSummary, covers: EntryIds = [] }

fn add_review(by: RiskOfficer, request: Request, id: Str, new: NewReview) -> Response {
  ids = Set.of(new.covers).keys()
  covers = if ids.is_empty() { none } else { some(Frozen.of(ids)) }
  review = Review { date: new.date, summary: new.summary, covers, is_legacy: false }
  add(by, request, id, :review(review))
}

data NewIncident is Json { date: Day, summary: TypedSummary, severity: Severity = :ordinary }

fn add_incident(by: RiskOfficer, request: Request, id: Str, new: NewIncident) -> Response {
  NewIncident { date, summary, severity } = new
  add(by, request, id, :incident(Incident { date, summary, severity }))
}

data NewReport is Json { from: Day, to: Day, summary: TypedSummary }
  where from <= to, "`from` can't be after `to`"

fn add_report(by: RiskOfficer, request: Request, id: Str, new: NewReport) -> Response {
  NewReport { from, to, summary } = new
  add(by, request, id, :audit_report(Report { from, to, summary }))
}

data NewAssessment is Json { date: Day, summary: TypedSummary, incident: Text }

fn add_assessment(by: RiskOfficer, request: Request, id: Str, new: NewAssessment) -> Response {
  NewAssessment { date, summary, incident } = new
  add(by, request, id, :assessment(Assessment { date, summary, incident }))
}

fn add(by: RiskOfficer, request: Request, firm: Str, fact: Fact) -> Response {
  proved require if fact is :review(review) { not review.is_legacy }

  database.write(request, by.caller, (state, tx) => {
    check_entry(state, firm, fact, standing.day_of(tx.now))
    (id, entry) = (tx.new_id(), Entry { fact, logged: stamp(tx) })
    state.log.insert((firm, id), entry)
    Created(view(id, entry)).respond()
  })
}

const max_entries = 10_000

// That's three years, with a leap day. A longer report may have a mistyped year, and hide gaps.
const max_report_days = 1_096

// Fails with the first of these refusals that applies.
fn check_entry(state: State, firm: Str, fact: Fact, today: Day) {
  if not state.firms.has(firm) { fail error.not_found() }
  if fact.last_day() > today {
    fail error.bad_request("only what has already happened can be logged", code: "in_the_future")
  }

  if fact is :review(review) and not can_cover_all(state, firm, review) {
    fail error.bad_request(
      "a review names only its firm's incidents or exposures, not withdrawn or dated after it",
      code: "cannot_cover",
    )
  }

  if fact is :assessment(found) and not is_exposed(state, firm, found.incident, found.date) {
    fail error.bad_request(
      "the firm must have been exposed to the incident, which can't be withdrawn or dated later",
      code: "not_exposed",
    )
  }

  if state.log.count_under(firm) >= max_entries {
    fail error.conflict("The limit is 10,000 entries for a firm.", code: "conflict")
  }

  if fact is :audit_report(report) and report.days() > max_report_days {
    fail error.bad_request("a report can cover at most 1,096 days", code: "period_too_long")
  }
}

fn can_cover_all(state: State, firm: Str, review: Review) -> Bool {
  ids = review.covers else return true
  ids.all(id => can_cover(state, firm, id, review.date))
}

fn can_cover(state: State, firm: Str, id: Str, date: Day) -> Bool {
  entry = state.log.get((firm, id)) else return is_exposed(state, firm, id, date)
  entry.withdrawn is none and entry.fact is :incident(incident) and incident.date <= date
}

// Whether the firm has been exposed to this incident, which isn't withdrawn or after the date.
fn is_exposed(state: State, firm: Str, incident: Str, date: Day) -> Bool {
  state.follow_ups.get((incident, firm)) is some(follow_up) and follow_up.incident_date <= date
}

data Mistake is Json { reason: TypedSummary }

fn withdraw(by: RiskOfficer, request: Request, id: Str, entry: Str, mistake: Mistake) -> Response {
  database.write(request, by.caller, (state, tx) => {
    var found = error.found(state.log.get((id, entry)))
    if found.withdrawn is not none {
      fail error.conflict("the entry has already been withdrawn", code: "already_withdrawn")
    }

    found.withdrawn = Withdrawal { reason: mistake.reason, logged: stamp(tx) }
    state.log.put((id, entry), found)
    http.json_of(200, view(entry, found))
  })
}

fn stamp(tx: Tx) -> Stamp {
  member = tx.members.get(tx.user_id) else panic("an account is never removed")
  Stamp { staff_id: member.id, name: member.name, at: tx.now }
}
