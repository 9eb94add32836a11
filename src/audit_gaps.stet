// The routes that report gaps in audit coverage.
import error
import json { Json }
import time { Date }
import server/http { Request, SignedIn }
import server/verbs { Verbs }
import ./coverage { Days }
import ./paging { Page, Wanted }
import ./policy { Tier }
import ./standing
import ./state { database, State }

pub fn add_routes(edit router: http.Router<Text>) {
  router.read("GET /firms/:id/audit-gaps", show)
  router.read("GET /audit-gaps", list)
}

// Both ends are included. It's the 12 months that end today, unless the caller says otherwise.
data Window is http.Query { from: Date?, to: Date? }

fn Window.days(self, today: Date) -> Days {
  to = @to else today
  from = @from
    else to.plus_days(1)?.plus_months(-12)
    else fail error.bad_request("the 12 months that end on `to` are outside the calendar")
  error.check(from <= to, "`from` can't be after `to`", code: "backwards")
  Days { first: from.day_number(), last: to.day_number() }
}

data Period is Json { from: Date, to: Date, days: Int }

fn period(days: Days) -> Period {
  (from, to) = (Date.from_day_number(days.first), Date.from_day_number(days.last))
  Period { from, to, days: days.last - days.first + 1 }
}

data Gaps { firm: Text, tier: Tier?, window: Period, gaps: List<Period> }
Gaps is Json { writes_null = true }

fn gaps_of(state: State, firm: Str, window: Days) -> Gaps {
  covered = state.facts_about(firm).filter_map(fact => {
    :audit_report(report) = fact else return none
    Days { first: report.from.day_number(), last: report.to.day_number() }
  })

  gaps = coverage.gaps(covered, window).map(period)
  Gaps { firm, tier: state.standing_of(firm).reliance?.tier, window: period(window), gaps }
}

fn show(_: SignedIn<Text>, request: Request, id: Str, window: Window) -> Gaps {
  days = window.days(standing.day_of(Clock.now()))
  database.read(request, state => {
    if not state.firms.has(id) { fail error.not_found() }
    gaps_of(state, id, days)
  })
}

// Lists the firms that have a gap, of those that a service relies on.
fn list(_: SignedIn<Text>, request: Request, window: Window, wanted: Wanted) -> Page<Gaps> {
  days = window.days(standing.day_of(Clock.now()))
  database.read(request, state => {
    paging.of(state.standings.all().page(wanted.cursor, wanted.limit, (id, firm) => {
      if firm.reliance is none { return none }
      found = gaps_of(state, id, days)
      if found.gaps.is_empty() { none } else { found }
    }))
  })
}
