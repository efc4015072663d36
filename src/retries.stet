// The library forgets an idempotency key after a day, and a place can be cut off for longer. So
// each need and each shipment keeps its own.
import error
import sql
import server/http

pub data Key is http.Header { idempotency_key: Text? = none }

// A key can be too long for an index. This is null if there's none.
pub fn Key.hash(self) -> sql.Fragment<Key> { "sha256(convert_to({@idempotency_key}, 'UTF8'))" }

// For a call whose repeat can't be told from a new one in any other way.
pub fn Key.check_is_sent(self) {
  if @idempotency_key is none {
    fail error.bad_request("That needs an Idempotency-Key header.", code: "key_required")
  }
}
