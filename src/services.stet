// The routes for the bank's own services.
import error
import json { Json }
import server/http { Created, Reply, Request, Response, SignedIn }
import server/verbs { Verbs }
import ./access { Procurement }
import ./paging { Page, PageQuery }
import ./policy { Tier }
import ./queries
import ./state { database, Service, State }
import ./texts { Id, TypedName }

pub fn add_routes(edit router: http.Router<Text>) {
  router.read("GET /services", list)
  router.read("GET /services/:id", show)
  router.write("POST /services", create)
  router.write("PATCH /services/:id", change)
  router.write("DELETE /services/:id", remove)
}

data ServiceView is Json { id: Text, name: Text, criticality: Tier, suppliers: List<Text> }

fn view(state: State, id: Str) -> ServiceView {
  service = error.found(state.services.get(id))
  suppliers = state.suppliers_of(id)
  ServiceView { id, name: service.name, criticality: service.criticality, suppliers }
}

fn list(_: SignedIn<Text>, request: Request, page: PageQuery) -> Page<ServiceView> {
  queries.allow_only(request, queries.names_in<PageQuery>)
  database.read(request, state => {
    paging.of(state.services.all().page(page.cursor, page.limit, (id, _) => view(state, id)))
  })
}

fn show(_: SignedIn<Text>, request: Request, id: Str) -> ServiceView {
  queries.allow_only(request, [])
  database.read(request, state => view(state, id))
}

fn save(edit state: State, id: Str, take service: Service) {
  is_taken = texts.is_name_taken(service.name, id, state.services.get(id)?.name, key => {
    state.services.all_with_key(it => it.name, key).keys()
  })

  if is_taken {
    fail error.conflict("a service has that name", code: "name_taken")
  }

  state.services.put(id, service)
}

data NewService is Json { id: Id, name: TypedName, criticality: Tier }

fn create(by: Procurement, request: Request, new: NewService) -> Response {
  database.write(request, by.caller, (state, _) => {
    if state.services.has(new.id) {
      fail error.conflict("a service has that id", code: "id_taken")
    }

    save(edit state, new.id, Service { name: new.name, criticality: new.criticality })
    Created(view(state, new.id)).respond()
  })
}

data ServiceChange { name: TypedName?, criticality: Tier? }
ServiceChange is Json { null_is_none = false }

fn change(by: Procurement, request: Request, id: Str, wanted: ServiceChange) -> Response {
  database.write(request, by.caller, (state, _) => {
    var service = error.found(state.services.get(id))
    if wanted.name is some(name) { service.name = name }
    if wanted.criticality is some(criticality) { service.criticality = criticality }
    save(edit state, id, service)
    http.json_of(200, view(state, id))
  })
}

fn remove(by: Procurement, request: Request, id: Str) -> Response {
  database.write(request, by.caller, (state, _) => {
    if not state.services.has(id) { fail error.not_found() }
    state.services.remove(id)
    for firm in state.suppliers_of(id) { state.suppliers.remove((id, firm)) }
    http.empty(204)
  })
}
