// The library ignores whatever a handler doesn't read, and the caller then takes it to have been
// obeyed. These inputs refuse it instead.
import error
import server/http { Input }

// For a write that takes nothing but its path.
pub type NoBody {}

pub NoBody is Input {
  source = :body
  fn read(request: http.Request, _name: Str) -> NoBody {
    body = request.any_sent().body()
    error.check(body.is_empty() or is_empty_object(body), "That takes no body, or just \{}.")
    NoBody {}
  }
}

fn is_empty_object(body: [u8]) -> Bool {
  body.trim().strip_prefix("\{") is some(rest) and rest.trim() == "}".bytes
}
