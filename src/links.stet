// The routes that say who uses whom. Each changes one link, so two people can edit the same service
// or firm at once without undoing each other's work.
import error
import server/http { Request, Response }
import server/verbs { Verbs }
import ./access { Procurement }
import ./state { database, Link }

pub fn add_routes(edit router: http.Router<Text>) {
  router.write("PUT /services/:id/suppliers/:firm", add_supplier)
  router.write("DELETE /services/:id/suppliers/:firm", remove_supplier)
  router.write("PUT /firms/:id/subcontractors/:firm", add_subcontractor)
  router.write("DELETE /firms/:id/subcontractors/:firm", remove_subcontractor)
}

fn add_supplier(by: Procurement, request: Request, id: Str, firm: Str) -> Response {
  database.write(request, by.caller, (state, _) => {
    if not (state.services.has(id) and state.firms.has(firm)) { fail error.not_found() }
    state.suppliers.put((id, firm), Link {})
    http.empty(204)
  })
}

fn remove_supplier(by: Procurement, request: Request, id: Str, firm: Str) -> Response {
  database.write(request, by.caller, (state, _) => {
    if not state.suppliers.has((id, firm)) { fail error.not_found() }
    state.suppliers.remove((id, firm))
    http.empty(204)
  })
}

// A loop of firms is allowed, since two firms may really use each other.
fn add_subcontractor(by: Procurement, request: Request, id: Str, firm: Str) -> Response {
  database.write(request, by.caller, (state, _) => {
    if not (state.firms.has(id) and state.firms.has(firm)) { fail error.not_found() }
    if id == firm {
      fail error.bad_request("a firm can't subcontract to itself", code: "same_firm")
    }

    state.subcontractors.put((id, firm), Link {})
    http.empty(204)
  })
}

fn remove_subcontractor(by: Procurement, request: Request, id: Str, firm: Str) -> Response {
  database.write(request, by.caller, (state, _) => {
    if not state.subcontractors.has((id, firm)) { fail error.not_found() }
    state.subcontractors.remove((id, firm))
    http.empty(204)
  })
}
