// The routes for firms, which are the bank's suppliers and their subcontractors.
import error
import json { Json }
import server/http { Created, Reply, Request, Response, SignedIn }
import server/verbs { Verbs }
import ./access { Procurement }
import ./paging { Page, Wanted }
import ./state { database, Firm, Id, Name, State }

pub fn add_routes(edit router: http.Router<Text>) {
  router.read("GET /firms", list)
  router.read("GET /firms/:id", show)
  router.write("POST /firms", create)
  router.write("PATCH /firms/:id", rename)
  router.write("DELETE /firms/:id", remove)
}

data FirmView is Json { id: Text, name: Text, subcontractors: List<Text> }

fn view(state: State, id: Str) -> FirmView {
  firm = error.found(state.firms.get(id))
  FirmView { id, name: firm.name, subcontractors: state.subcontractors_of(id) }
}

fn list(_: SignedIn<Text>, request: Request, wanted: Wanted) -> Page<FirmView> {
  database.read(request, state => {
    paging.of(state.firms.all().page(wanted.cursor, wanted.limit, (id, _) => view(state, id)))
  })
}

fn show(_: SignedIn<Text>, request: Request, id: Str) -> FirmView {
  database.read(request, state => view(state, id))
}

fn save(edit state: State, id: Str, take firm: Firm) {
  if state.firms.has_conflict(id, firm) {
    fail error.conflict("a firm has that name", code: "name_taken")
  }

  state.firms.put(id, firm)
}

data NewFirm is Json { id: Id, name: Name }

fn create(by: Procurement, request: Request, new: NewFirm) -> Response {
  database.write(request, by.caller, (state, _) => {
    if state.firms.has(new.id) { fail error.conflict("a firm has that id", code: "id_taken") }
    save(edit state, new.id, Firm { name: new.name })
    Created(view(state, new.id)).respond()
  })
}

data NewName is Json { name: Name }

fn rename(by: Procurement, request: Request, id: Str, new: NewName) -> Response {
  database.write(request, by.caller, (state, _) => {
    firm = error.found(state.firms.get(id))
    save(edit state, id, Firm { ..firm, name: new.name })
    http.json_of(200, view(state, id))
  })
}

// This is for a firm that was recorded by mistake. One that's no longer used just loses its links.
fn remove(by: Procurement, request: Request, id: Str) -> Response {
  database.write(request, by.caller, (state, _) => {
    if not state.firms.has(id) { fail error.not_found() }
    if state.is_linked(id) {
      fail error.conflict("the firm still has links", code: "linked")
    }

    state.firms.remove(id)
    http.empty(204)
  })
}
