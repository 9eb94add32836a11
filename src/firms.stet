// The routes for firms, which are the bank's suppliers and their subcontractors.
import error
import json { Json }
import time { Date }
import server/http { Created, Reply, Request, Response, SignedIn }
import server/verbs { Verbs }
import ./access { Procurement }
import ./deadlines { DeadlineView, RelianceView }
import ./network { Network }
import ./paging { Page, PageQuery }
import ./policy { ContractMonths, Tier }
import ./queries
import ./standing
import ./state { database, Firm, State }
import ./texts { Id, TypedName }

pub fn add_routes(edit router: http.Router<Text>) {
  router.read("GET /firms", list)
  router.read("GET /firms/:id", show)
  router.read("GET /firms/:id/dependents", list_dependents)
  router.write("POST /firms", create)
  router.write("PATCH /firms/:id", change)
  router.write("DELETE /firms/:id", remove)
}

// `reliance` is what relies on the firm today, which may be less than when its review fell due.
data FirmView {
  id: Text,
  name: Text,
  contract_months: ContractMonths?,
  subcontractors: List<Text>,
  last_review: Date?,
  service_count: Int,
  reliance: RelianceView?,
  deadline: DeadlineView?,
}

FirmView is Json { writes_null = true }

fn view(state: State, id: Str, today: Date) -> FirmView {
  Firm { name, contract_months } = error.found(state.firms.get(id))
  firm = state.standing_of(id)
  FirmView {
    id,
    name,
    contract_months,
    subcontractors: state.subcontractors_of(id),
    last_review: firm.history.last_review,
    service_count: state.service_count(id),
    reliance: firm.reliance.map(reliance => deadlines.reliance_view(reliance)),
    deadline: firm.deadline().map(deadline => deadlines.view(state, id, deadline, today)),
  }
}

fn list(_: SignedIn<Text>, request: Request, page: PageQuery) -> Page<FirmView> {
  queries.allow_only(request, queries.names_in<PageQuery>)
  today = standing.day_of(Clock.now())
  database.read(request, state => {
    rows = state.firms.all()
    paging.of(rows.page(page.cursor, page.limit, (id, _) => view(state, id, today)))
  })
}

fn show(_: SignedIn<Text>, request: Request, id: Str) -> FirmView {
  queries.allow_only(request, [])
  today = standing.day_of(Clock.now())
  database.read(request, state => view(state, id, today))
}

data Dependent is Json { service: Text, criticality: Tier, chain: List<Text> }

// Lists each service that relies on the firm, once.
fn list_dependents(
  _: SignedIn<Text>,
  request: Request,
  id: Str,
  page: PageQuery,
) -> Page<Dependent> {
  queries.allow_only(request, queries.names_in<PageQuery>)
  database.read(request, state => {
    if not state.firms.has(id) { fail error.not_found() }
    network = Network(state)
    paging.of(state.services.all().page(page.cursor, page.limit, (service_id, service) => {
      chain = try network.chain(service_id, id)
      Dependent { service: service_id, criticality: service.criticality, chain }
    }))
  })
}

fn save(edit state: State, id: Str, take firm: Firm) {
  is_taken = texts.is_name_taken(firm.name, id, state.firms.get(id)?.name, key => {
    state.firms.all_with_key(it => it.name, key).keys()
  })

  if is_taken {
    fail error.conflict("a firm has that name", code: "name_taken")
  }

  state.firms.put(id, firm)
}

data NewFirm is Json { id: Id, name: TypedName, contract_months: ContractMonths? }

data SavedFirm { id: Text, name: Text, contract_months: ContractMonths? }
SavedFirm is Json { writes_null = true }

fn create(by: Procurement, request: Request, new: NewFirm) -> Response {
  database.write(request, by.caller, (state, _) => {
    if state.firms.has(new.id) { fail error.conflict("a firm has that id", code: "id_taken") }
    NewFirm { id, name, contract_months } = new
    save(edit state, id, Firm { name, contract_months })
    Created(SavedFirm { id, name, contract_months }).respond()
  })
}

data FirmChange { name: TypedName?, contract_months: ContractMonths?? }
FirmChange is Json { null_is_none = false }

fn change(by: Procurement, request: Request, id: Str, wanted: FirmChange) -> Response {
  if wanted.contract_months is none {
    _ = error.check_field("name", wanted.name, "is needed, unless contract_months is sent")
  }

  database.write(request, by.caller, (state, _) => {
    var firm = error.found(state.firms.get(id))
    if wanted.name is some(name) { firm.name = name }
    if wanted.contract_months is some(months) { firm.contract_months = months }
    save(edit state, id, firm)
    http.json_of(200, SavedFirm { id, name: firm.name, contract_months: firm.contract_months })
  })
}

// This is for a firm that was recorded by mistake. One that's no longer used just loses its links.
fn remove(by: Procurement, request: Request, id: Str) -> Response {
  database.write(request, by.caller, (state, _) => {
    if not state.firms.has(id) { fail error.not_found() }
    if state.is_linked(id) {
      fail error.conflict("the firm still has links", code: "linked")
    }

    if state.log.count_under(id) > 0 { fail error.conflict("the firm has a log", code: "has_log") }
    firm = state.standing_of(id)
    if firm.deadline() is not none {
      fail error.conflict("the firm's review is overdue", code: "review_overdue")
    }

    if firm.was_ever_relied_on() {
      fail error.conflict("a service has relied on the firm", code: "was_relied_on")
    }

    if state.exposures.count_under(id) > 0 {
      fail error.conflict("the firm has been exposed to a major incident", code: "was_exposed")
    }

    state.firms.remove(id)
    http.empty(204)
  })
}
