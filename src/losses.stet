// Works out what's taken back when less of a shipment has arrived than was listed.
//
// The rule is that each unit in turn comes off the least urgent need, then the one with the
// smallest unmet fraction once it has lost that unit, and then the newest. That's the order of
// sharing, backward. So we suppose that every need hands its units in, and share out what arrived.

import error
import ./sharing
import ./units { Quantity, Total, Units, Urgency }

// A need as it now stands, and how much of what it has received is `held` from this shipment. It's
// confirmed if it's at or under a lower place that has sent a receipt.
pub data Holding {
  urgency: Urgency,
  quantity: Quantity,
  received: Units,
  held: Units,
  is_confirmed: Bool = false,
} where held <= received <= quantity

// `from_needs` has an amount for each holding, in the same order.
pub data Loss { from_left_over: Total, from_needs: List<Units> }

// `holdings` are those at or under the place, oldest first, and `left_over` is what it kept itself.
pub fn take_back(arrived: Total, left_over: Total, holdings: [Holding]) -> Loss {
  confirmed = holdings.sum(one => if one.is_confirmed { one.held } else { 0 })
  if confirmed > arrived {
    fail error.conflict("Lower places have confirmed more than that.", code: "already_confirmed")
  }

  needs = holdings.map(one => handed_in(one))
  kept = sharing.divide(arrived - confirmed, needs)
  Loss {
    from_left_over: left_over - min(left_over, kept.left_over),
    from_needs: List.filled_by(needs.size, at => needs[at].most - kept.shares[at]),
  }
}

fn handed_in(holding: Holding) -> sharing.Need {
  Holding { urgency, quantity, received, held, is_confirmed } = holding
  most = if is_confirmed { 0 } else { held }
  sharing.Need { urgency, quantity, unmet: quantity - received + most, most }
}
