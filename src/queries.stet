// The library ignores a query's unknown names, so a caller could take a report or a list to be
// filtered when it isn't. Each of those refuses them by this.
import format
import url
import server/http
import ./fields { bad_field }

// The names that the record Q reads from a query.
pub const names<Q: http.Query>: List<Str> = format.names_of<Q, http.InQuery>()

// Fails as the library does for a body's unknown name.
pub fn take_only(request: http.Request, taken: [Str]) {
  (_, query) = request.target().cut('?')
  for param in url.parse_query(query else "") {
    if not taken.has(param.name) {
      fail bad_field(param.name, "isn't a known field", code: "unknown_name")
    }
  }
}
