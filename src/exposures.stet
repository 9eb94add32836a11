// The list of exposures, for staff to follow up.
import error
import json { Json }
import time { Date }
import server/http { Request, SignedIn }
import server/verbs { Verbs }
import ./exposure { Exposure, FollowUp }
import ./paging { Page, PageSize }
import ./queries
import ./state { database, State }

pub fn add_routes(edit router: http.Router<Text>) { router.read("GET /exposures", list) }

data ExposureView {
  firm: Text,
  incident: Text,
  incident_date: Date,
  chain: List<Text>,
  exposed_on: Date,
  closed_by: Text?,
}

ExposureView is Json { writes_null = true }

fn view(firm: Str, incident: Str, exposure: Exposure, follow_up: FollowUp) -> ExposureView {
  Exposure { incident_date, chain, exposed_on, .. } = exposure
  ExposureView { firm, incident, incident_date, chain, exposed_on, closed_by: follow_up.closed_by }
}

data Wanted is http.Query {
  firm: Text?,
  incident: Text?,
  open: Bool??,  // A plain optional would let `open=` list everything.
  cursor: Text = "",
  limit: PageSize = 50,
}

fn Wanted.includes(self, follow_up: FollowUp) -> Bool {
  @open is none or @open == some(some(follow_up.closed_by is none))
}

// They come in the order that the incidents were logged, and then by firm.
fn list(_: SignedIn<Text>, request: Request, wanted: Wanted) -> Page<ExposureView> {
  queries.allow_only(request, queries.names_in<Wanted>)
  if wanted.open is some(sent) {
    _ = error.check_field("open", sent, "it has to be true or false")
  }

  database.read(request, state => {
    if wanted.incident is some(id) and state.log.count_by(it => it.major, id) == 0 {
      fail error.not_found()
    }

    if wanted.firm is some(firm) { of_firm(state, firm, wanted) } else { of_all(state, wanted) }
  })
}

fn of_all(state: State, wanted: Wanted) -> Page<ExposureView> {
  var rows = state.follow_ups.all()
  if wanted.incident is some(id) { rows = rows.under(id) }
  paging.of(rows.page(wanted.cursor, wanted.limit, ((incident, firm), follow_up) => {
    if not wanted.includes(follow_up) { return none }
    view(firm, incident, state.exposure_of(firm, incident), follow_up)
  }))
}

fn of_firm(state: State, firm: Str, wanted: Wanted) -> Page<ExposureView> {
  if not state.firms.has(firm) { fail error.not_found() }
  var rows = state.exposures.all().under(firm)
  if wanted.incident is some(id) { rows = rows.from((firm, id)).through((firm, id)) }
  paging.of(rows.page(wanted.cursor, wanted.limit, ((_, incident), exposure) => {
    follow_up = try state.follow_ups.get((incident, firm))
    if not wanted.includes(follow_up) { return none }
    view(firm, incident, exposure, follow_up)
  }))
}
