// The library skips a query parameter that it doesn't know, so a misspelt filter would list
// everything. Each GET that needs sign-in therefore starts by calling `allow_only`.
import error
import format
import url
import server/http { Request }

// The parameters that this record is read from.
pub const names_in<Query: http.Query>: List<Str> = format.names_of<Query, http.InQuery>()

// Fails with a 400 that names the request's first parameter that isn't one of these.
pub fn allow_only(request: Request, allowed: [Str]) {
  query = request.target().cut('?').1 else return
  for parameter in url.parse_query(query) {
    if not allowed.has(parameter.name) {
      fail error.with_field(error.bad_request("this route has no such parameter"), parameter.name)
    }
  }
}

// A filter that's true, false or left out. A plain optional would take an empty value as left out,
// and so list everything.
pub type Flag = Bool??

// Returns none if the flag was left out, and fails with a 400 if it's empty.
pub fn read_flag(name: Str, flag: Flag) -> Bool? {
  error.check_field(name, try flag, "it has to be true or false")
}
