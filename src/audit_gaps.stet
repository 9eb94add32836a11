// The routes that report gaps in audit coverage.
import error
import json { Json }
import time { Date }
import server/http { Request, SignedIn }
import server/verbs { Verbs }
import ./coverage { Days }
import ./logbook
import ./paging { Page, PageQuery }
import ./policy { Tier }
import ./queries
import ./standing
import ./state { database, State }

pub fn add_routes(edit router: http.Router<Text>) {
  router.read("GET /firms/:id/audit-gaps", show)
  router.read("GET /audit-gaps", list)
}

// Both ends are included. It's the 12 months that end today, unless the caller says otherwise.
data Window is http.Query { from: Date?, to: Date? }

fn Window.days(self, today: Date) -> Days {
  to = @to else today
  from = @from
    else start_of_year_ending(to)
    else fail error.bad_request("the 12 months that end on `to` are outside the calendar")
  error.check(from <= to, "`from` can't be after `to`", code: "backwards")
  Days { first: from.day_number(), last: to.day_number() }
}

// Returns the first day of the 12 months that end on `to`, or none if that's before the calendar's.
fn start_of_year_ending(to: Date) -> Date? {
  claim never panics
  claim (result is none) == (to.year == 0 and (to.month, to.day) != (12, 31))

  // They leave out just the days that are a year old by `to`.
  claim every day: Date {
    if result is some(from) and day.plus_months(12) is some(anniversary) {
      (day < from) == (anniversary <= to)
    }
  }

  // At the end of a month, count whole months, since February's last day differs from year to year.
  if to == to.with_day(31) { return to.with_day(1).plus_months(-11) }
  to.plus_months(-12)?.plus_days(1)
}

data Period is Json { from: Date, to: Date, days: Int }

fn period(days: Days) -> Period {
  claim result.from.day_number() == days.first and result.to.day_number() == days.last

  (from, to) = (Date.from_day_number(days.first), Date.from_day_number(days.last))
  Period { from, to, days: days.last - days.first + 1 }
}

data Gaps { firm: Text, tier: Tier?, window: Period, gaps: List<Period> }
Gaps is Json { writes_null = true }

fn gaps_of(state: State, firm: Str, window: Days) -> Gaps {
  claim every day: Int {
    is_gap = any gap in result.gaps { gap.from.day_number() <= day <= gap.to.day_number() }
    is_gap == (window.first <= day <= window.last and not logbook.covers(state.log, firm, day))
  }

  entries = state.entries_about(firm)
  covered = entries.filter_map(((_, entry)) => {
    :audit_report(report) = entry.fact else return none
    Days { first: report.from.day_number(), last: report.to.day_number() }
  })

  // These periods have just the days that the stored reports cover.
  prove every day: Int {
    coverage.includes(covered, day) == logbook.covers(state.log, firm, day)
  }

  gaps = coverage.gaps(covered, window).map(period)
  Gaps { firm, tier: state.standing_of(firm).reliance?.tier, window: period(window), gaps }
}

fn show(_: SignedIn<Text>, request: Request, id: Str, window: Window) -> Gaps {
  queries.allow_only(request, queries.names_in<Window>)
  days = window.days(standing.day_of(Clock.now()))
  database.read(request, state => {
    if not state.firms.has(id) { fail error.not_found() }
    gaps_of(state, id, days)
  })
}

// Lists the firms that have a gap, of those that a service relies on.
fn list(_: SignedIn<Text>, request: Request, window: Window, page: PageQuery) -> Page<Gaps> {
  queries.allow_only(request, queries.names_in<Window> + queries.names_in<PageQuery>)
  days = window.days(standing.day_of(Clock.now()))
  database.read(request, state => {
    paging.of(state.standings.all().page(page.cursor, page.limit, (id, firm) => {
      if firm.reliance is none { return none }
      found = gaps_of(state, id, days)
      if found.gaps.is_empty() { none } else { found }
    }))
  })
}
