// A site changes a need where it stands, so that nothing has to be asked for or ordered again.
import error
import json { Json }
import server/db { Tx }
import server/http
import server/row
import server/verbs { Verbs }
import ./access { Site }
import ./needs { Need }
import ./requests
import ./units { Quantity, Units, Urgency }

pub fn add_routes(edit router: http.Router<Text>) {
  router.change("POST /needs/:id/change", change_need)
}

// `quantity` is the new total, counting what was received.
data Change is Json { urgency: Urgency? = none, quantity: Quantity? = none }

fn change_need(site: Site, edit tx: Tx, id: Int, change: Change) -> Need {
  turn = site.turn_for_need(edit tx, id)
  error.check(change != Change {}, "Give an urgency, a quantity or both.")
  need = row.required(tx.find<Need>(turn.needs(), id))
  urgency = change.urgency else need.urgency
  quantity = change.quantity else need.quantity
  given_up = units_given_up(need, quantity)
  requests.reduce_unmet(edit tx, turn.requests_over(), need.request_id, given_up)
  row.required(tx.execute_one<Need>("""
    update {turn.needs()} set urgency = {urgency}, quantity = {quantity} where id = {id} returning *
    """))
}

// Fails with 409 unless the need may be changed to `quantity`.
fn units_given_up(need: Need, quantity: Quantity) -> Units {
  claim succeeds == (not need.is_withdrawn and need.received <= quantity <= need.quantity)
  claim if succeeds { quantity + result == need.quantity }

  if need.is_withdrawn {
    fail error.conflict("That need is withdrawn.", code: "withdrawn")
  }

  if quantity < need.received {
    fail error.conflict("The site has received more than that.", code: "already_received")
  }

  if quantity > need.quantity {
    fail error.conflict("Ask for more in an additional need.", code: "more_than_asked")
  }

  need.quantity - quantity
}
