// The list of exposures, for staff to follow up.
import error
import format
import json { Json }
import time { Date }
import server/http { Request, SignedIn }
import server/verbs { Verbs }
import ./exposure { Exposure, FollowUp }
import ./paging { Page, PageQuery }
import ./queries
import ./state { database, State }

pub fn add_routes(edit router: http.Router<Text>) { router.read("GET /exposures", list) }

data ExposureView {
  firm: Text,
  incident: Text,
  incident_date: Date,
  chain: List<Text>,
  exposed_on: Date,
  closed_by: Text?,
}

ExposureView is Json { writes_null = true }

fn view(firm: Str, incident: Str, exposure: Exposure, follow_up: FollowUp) -> ExposureView {
  Exposure { incident_date, chain, exposed_on, .. } = exposure
  ExposureView { firm, incident, incident_date, chain, exposed_on, closed_by: follow_up.closed_by }
}

data ExposureQuery is http.Query {
  firm: Text?,
  incident: Text?,
  open: queries.Flag,
  page: format.Flat<PageQuery>,
}

// They come in the order that the incidents were logged, and then by firm.
fn list(_: SignedIn<Text>, request: Request, query: ExposureQuery) -> Page<ExposureView> {
  queries.allow_only(request, queries.names_in<ExposureQuery>)
  open = queries.read_flag("open", query.open)
  page = query.page.value
  database.read(request, state => {
    if query.incident is some(id) and state.log.count_by(it => it.major, id) == 0 {
      fail error.not_found()
    }

    if query.firm is some(firm) {
      of_firm(state, firm, query.incident, open, page)
    } else {
      of_all(state, query.incident, open, page)
    }
  })
}

fn of_all(state: State, only_incident: Text?, open: Bool?, page: PageQuery) -> Page<ExposureView> {
  var rows = state.follow_ups.all()
  if only_incident is some(id) { rows = rows.under(id) }
  paging.of(rows.page(page.cursor, page.limit, ((incident, firm), follow_up) => {
    if not is_listed(follow_up, open) { return none }
    view(firm, incident, state.exposure_of(firm, incident), follow_up)
  }))
}

fn of_firm(
  state: State,
  firm: Str,
  only_incident: Text?,
  open: Bool?,
  page: PageQuery,
) -> Page<ExposureView> {
  if not state.firms.has(firm) { fail error.not_found() }
  var rows = state.exposures.all().under(firm)
  if only_incident is some(id) { rows = rows.from((firm, id)).through((firm, id)) }
  paging.of(rows.page(page.cursor, page.limit, ((_, incident), exposure) => {
    follow_up = try state.follow_ups.get((incident, firm))
    if not is_listed(follow_up, open) { return none }
    view(firm, incident, exposure, follow_up)
  }))
}

fn is_listed(follow_up: FollowUp, open: Bool?) -> Bool {
  open is none or open == (follow_up.closed_by is none)
}
