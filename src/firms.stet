// The routes for firms, which are the bank's suppliers and their subcontractors.
import error
import json { Json }
import server/http { Created, Reply, Request, Response }
import server/verbs { Verbs }
import ./access { Procurement }
import ./state { database, Firm, Id, Name }

pub fn add_routes(edit router: http.Router<Text>) { router.write("POST /firms", create) }

data NamedFirm is Json { id: Id, name: Name }

fn create(by: Procurement, request: Request, new: NamedFirm) -> Response {
  database.write(request, by.caller, (state, _) => {
    firm = Firm { name: new.name }
    if state.firms.has(new.id) { fail error.conflict("a firm has that id", code: "id_taken") }
    if state.firms.has_conflict(new.id, firm) {
      fail error.conflict("a firm has that name", code: "name_taken")
    }

    state.firms.insert(new.id, firm)
    Created(new).respond()
  })
}
