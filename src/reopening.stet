// An office undoes a close, so that the order which its supplier knows takes goods again.
import error
import sql { Row }
import server/db { Tx }
import server/http
import server/row
import server/verbs { Verbs }
import ./access { Office }
import ./inputs { NoBody }
import ./needs { Need }
import ./requests { Report, Request }
import ./units { Total }

pub fn add_routes(edit router: http.Router<Text>) {
  router.change("POST /requests/:id/reopen", reopen)
}

data Line is Row { need_id: Int?, part_id: Int? }

// Nothing holds a closed request, so there's no total above it to raise.
fn reopen(office: Office, edit tx: Tx, id: Int, _body: NoBody) -> Report {
  turn = office.turn_for_request(edit tx, id)
  if row.required(tx.find<Request>(turn.own_requests(), id)).status != :closed {
    fail error.conflict("That request isn't closed.", code: "not_closed")
  }

  lines = tx.all<Line>("select need_id, part_id from {turn.lines()} where request_id = {id}")
  need_ids = lines.filter_map(line => line.need_id)
  part_ids = lines.filter_map(line => line.part_id)
  own_needs = tx.all<Need>("select * from {turn.needs_under()} where id = any({need_ids})")
  parts = tx.all<Request>("select * from {turn.requests_under()} where id = any({part_ids})")
  check_can_hold(own_needs, parts)

  unmet: Total = own_needs.sum(need => Int(need.unmet)) + parts.sum(part => Int(part.unmet))
  requests.hold(edit tx, turn, id, need_ids, part_ids)
  tx.must_change(
    "update {turn.own_requests()} set is_closed = false, unmet = {unmet} where id = {id}"
  )
  requests.report(edit tx, turn, id)
}

// Fails with 409 if holding these again could put a need on order twice. That goes for one that
// lacks nothing too, since a receipt can make it short again.
fn check_can_hold(own_needs: [Need], parts: [Request]) {
  // Nothing is taken from another request, and no closed one is put back on order.
  claim every need in own_needs { fails or need.request_id is none }
  claim every part in parts { fails or (part.parent_id is none and part.status != :closed) }

  // Nothing else stops it, such as a need that's met or withdrawn.
  claim succeeds
    or (any need in own_needs { need.request_id is not none })
    or (any part in parts { part.parent_id is not none or part.status == :closed })

  is_held = own_needs.any(need => need.request_id is not none)
    or parts.any(part => part.parent_id is not none)
  if is_held {
    fail error.conflict(
      "Another request now holds some of its lines, and has to be closed first.",
      code: "already_combined",
    )
  }

  // A closed request has let go of its needs, and only its own office may take them back.
  if parts.any(part => part.status == :closed) {
    fail error.conflict(
      "A lower request on its lines is closed, and has to be reopened first.",
      code: "lower_request_closed",
    )
  }
}
