// The library skips a query parameter that it doesn't know, so a misspelt filter would list
// everything. Each GET that needs sign-in therefore starts by calling `allow_only`.
import error
import format
import url
import server/http { Request }

// The parameters that this record is read from.
pub const names_in<Wanted: http.Query>: List<Str> = format.names_of<Wanted, http.InQuery>()

// Fails with a 400 that names the request's first parameter that isn't one of these.
pub fn allow_only(request: Request, allowed: [Str]) {
  query = request.target().cut('?').1 else return
  for parameter in url.parse_query(query) {
    if not allowed.has(parameter.name) {
      fail error.with_field(error.bad_request("this route has no such parameter"), parameter.name)
    }
  }
}
