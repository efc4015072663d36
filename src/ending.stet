// The ways that a shortfall ends without being filled.
import error
import server/db { Tx }
import server/http
import server/row
import server/verbs { Verbs }
import ./access { Office, Site }
import ./inputs { NoBody }
import ./needs { Need }
import ./requests { Report }

pub fn add_routes(edit router: http.Router<Text>) {
  router.change("POST /requests/:id/close", close)
  router.change("POST /needs/:id/withdraw", withdraw)
}

// The office expects no more deliveries, so what the request held may be combined again.
fn close(office: Office, edit tx: Tx, id: Int, _body: NoBody) -> Report {
  turn = office.turn_for_request(edit tx, id)
  request = requests.find_unclosed(edit tx, turn, id)

  // Its needs would still be on order above, and could then be requested a second time.
  if request.parent_id is not none {
    fail error.conflict(
      "The office above has to close its request first.",
      code: "already_combined",
    )
  }

  tx.execute("update {turn.needs_under()} set request_id = null where request_id = {id}")
  tx.execute("update {turn.requests_under()} set parent_id = null where parent_id = {id}")
  tx.must_change("update {turn.own_requests()} set is_closed = true where id = {id}")
  requests.report(edit tx, turn, id)
}

// The site needs no more of it, and keeps what it has received.
fn withdraw(site: Site, edit tx: Tx, id: Int, _body: NoBody) -> Need {
  turn = site.turn_for_need(edit tx, id)
  need = row.required(tx.find<Need>(turn.needs(), id))
  requests.reduce_unmet(edit tx, turn.requests_over(), need.request_id, need.unmet)
  row.required(
    tx.execute_one<Need>(
      "update {turn.needs()} set is_withdrawn = true where id = {id} returning *"
    )
  )
}
