// The query strings of the lists whose rows each belong to a volunteer.
import error
import format
import url
import server/http
import server/owned

const names_with<Filter: http.Query>: List<Str> =
  format.names_of<Filter, http.InQuery>() + format.names_of<owned.Wanted<100>, http.InQuery>()

// Refuses a parameter that's neither one of the list's filters nor for paging. The library would
// ignore it, and the list would then have rows that its caller believes are left out.
pub fn check_parameters<Filter: http.Query>(request: http.Request) {
  for param in url.parse_query(request.target().cut('?').1 else "") {
    if not names_with<Filter>.has(param.name) {
      fail error.with_field(error.bad_request("isn't a parameter of this list"), param.name)
    }
  }
}
