// The library ignores whatever a handler doesn't read, and the caller then takes it to have been
// obeyed. These refuse it instead.
import error
import format
import url
import server/db
import server/http { Input }
import server/owned

// For a write that takes nothing but its path.
pub type NoBody {}

pub NoBody is Input {
  source = :body
  fn read(call: http.Request, _name: Str) -> NoBody {
    body = call.any_sent().body()
    error.check(body.is_empty() or is_empty_object(body), "That takes no body, or just \{}.")
    NoBody {}
  }
}

fn is_empty_object(body: [u8]) -> Bool {
  body.trim().strip_prefix("\{") is some(rest) and rest.trim() == "}".bytes
}

// Reads a list's `after` and `limit` from the query string.
pub type Paging = owned.Wanted<200>

pub data NoFilter is http.Query {}

const names_of<T: http.Query>: List<Str> = format.names_of<T, http.InQuery>()

// Returns the page that's wanted, of a list whose filters are the fields of F. It fails with 400 if
// the query has any other name.
pub fn page<F: http.Query>(call: http.Request, paging: Paging) -> db.PageRequest {
  for param in url.parse_query(call.target().cut('?').1 else "") {
    if not names_of<F>.has(param.name) and not names_of<Paging>.has(param.name) {
      unknown = error.bad_request("isn't a known name for this list", code: "unknown_name")
      fail error.with_field(unknown, param.name)
    }
  }

  paging.page()
}
