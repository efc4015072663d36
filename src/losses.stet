// Works out what's taken back when less of a shipment has arrived than was listed.
//
// The rule is that each unit in turn comes off the least urgent need, then the one with the
// smallest unmet fraction once it has lost that unit, and then the newest. That's the order of
// sharing, backward. So we suppose that every need hands its units in, and share out what arrived.

import error
import ./sharing
import ./units { Quantity, Total, Units, Urgency }

// A need as it now stands, and how much of what it has received is `held` from this shipment. It's
// confirmed if it's at or under a lower place that has sent a receipt.
pub data Holding {
  urgency: Urgency,
  quantity: Quantity,
  received: Units,
  held: Units,
  is_confirmed: Bool = false,
} where held <= received <= quantity

// `from_needs` has an amount for each holding, in the same order.
pub data Loss { from_left_over: Total, from_needs: List<Units> }

// `holdings` are those at or under the place, oldest first, and `left_over` is what it kept itself.
pub fn take_back(arrived: Total, left_over: Total, holdings: [Holding]) -> Loss {
  claim fails == (holdings.sum(one => if one.is_confirmed { one.held } else { 0 }) > arrived)
  claim if succeeds { result.from_needs.size == holdings.size }

  // Just enough is taken that no more is held than arrived.
  claim if succeeds {
    result.from_left_over + result.from_needs.sum()
      == max(left_over + holdings.sum(one => one.held) - arrived, 0)
  }

  // Nobody loses more than they hold, or anything that's confirmed.
  claim if succeeds {
    every at, one in holdings {
      result.from_needs[at] <= one.held and (result.from_needs[at] == 0 or not one.is_confirmed)
    }
  }

  // No site loses a unit while any is left over.
  claim if succeeds { result.from_left_over <= left_over }
  claim if succeeds {
    result.from_left_over == left_over or result.from_needs.sum() == 0
  }

  // No unit comes off one need while another should lose one first.
  claim if succeeds {
    every loser, a in holdings {
      every keeper, b in holdings {
        if result.from_needs[loser] > 0
            and result.from_needs[keeper] < b.held
            and not b.is_confirmed {
          loses_first(
            a,
            result.from_needs[loser],
            b,
            result.from_needs[keeper] + 1,
            loser >= keeper,
          )
        }
      }
    }
  }

  confirmed = holdings.sum(one => if one.is_confirmed { one.held } else { 0 })
  if confirmed > arrived {
    fail error.conflict("Lower places have confirmed more than that.", code: "already_confirmed")
  }

  needs = all_handed_in(holdings)
  kept = sharing.divide(arrived - confirmed, needs)
  Loss {
    from_left_over: left_over - min(left_over, kept.left_over),
    from_needs: List.filled_by(needs.size, at => needs[at].most - kept.shares[at]),
  }
}

fn all_handed_in(holdings: [Holding]) -> List<sharing.Need> { holdings.map(one => handed_in(one)) }

fn handed_in(holding: Holding) -> sharing.Need {
  Holding { urgency, quantity, received, held, is_confirmed } = holding
  most = if is_confirmed { 0 } else { held }
  sharing.Need { urgency, quantity, unmet: quantity - received + most, most }
}

// Whether `a` loses its unit number `a_lost` before `b` loses its unit number `b_lost`.
spec fn loses_first(a: Holding, a_lost: Int, b: Holding, b_lost: Int, is_a_newer: Bool) -> Bool {
  if a.urgency != b.urgency { return a.urgency.rank < b.urgency.rank }
  (a_unmet, b_unmet) = (a.quantity - a.received + a_lost, b.quantity - b.received + b_lost)
  if a_unmet * b.quantity == b_unmet * a.quantity { return is_a_newer }
  a_unmet * b.quantity < b_unmet * a.quantity
}

// ## A correction leaves what the true shipment would have

// Whether `holding` is `need` just after it was given `share`.
spec fn is_after(holding: Holding, need: sharing.Need, share: Int) -> Bool {
  holding.urgency == need.urgency
    and holding.quantity == need.quantity
    and holding.received == need.quantity - need.unmet + share
    and holding.held == share
    and not holding.is_confirmed
}

pub proof fn correcting_equals_shipping_less(
  recorded: Total,
  arrived: Total,
  needs: [sharing.Need],
  holdings: [Holding],
) {
  spec first = sharing.divide(recorded, needs)
  spec true_one = sharing.divide(arrived, needs)

  require arrived <= recorded, holdings.size == needs.size
  require every at, need in needs { is_after(holdings[at], need, first.shares[at]) }

  claim take_back(arrived, first.left_over, holdings) returns loss
    and first.left_over - loss.from_left_over == true_one.left_over
    and every at, share in first.shares { share - loss.from_needs[at] == true_one.shares[at] }

  // The true shares are within the recorded ones, so it makes no difference to be limited to those.
  limited = all_handed_in(holdings)
  kept = sharing.divide(arrived, limited)
  sharing.more_gives_no_less(arrived, needs, true_one, recorded, needs, first)
  sharing.more_gives_no_less(arrived, needs, true_one, arrived, limited, kept)
  sharing.more_gives_no_less(arrived, limited, kept, arrived, needs, true_one)
  prove kept.shares == true_one.shares
}

// ## Lowering a need never lets it keep more

pub proof fn lowering_keeps_no_more(
  arrived: Total,
  left_over: Total,
  own: Int,
  holdings: [Holding],
  changed: [Holding],
) {
  require changed.size == holdings.size, 0 <= own < holdings.size
  require changed[own].quantity <= holdings[own].quantity
  require holdings[own] == Holding { ..changed[own], quantity: holdings[own].quantity }
  require every at, one in holdings { at == own or changed[at] == one }
  claim if take_back(arrived, left_over, holdings) returns before {
    if take_back(arrived, left_over, changed) returns after {
      after.from_needs[own] >= before.from_needs[own]
    }
  }

  confirmed = holdings.sum(one => if one.is_confirmed { one.held } else { 0 })
  prove confirmed == changed.sum(one => if one.is_confirmed { one.held } else { 0 })
  if confirmed <= arrived {
    sharing.lowering_earns_no_more(
      arrived - confirmed,
      all_handed_in(holdings),
      all_handed_in(changed),
      own,
    )
  }
}
