// Turns the sites' shares into what each office has to pass to each place that asked it.
import sql { Row }
import ./units { Quantity, Total, Units }

// One of the requests that a shipment goes through.
pub data Holder { id: Int, office_id: Int, parent_id: Int?, unmet: Total }

// A need's part of a shipment, and what it lacked before that.
pub data Share { need_id: Int, site_id: Int, holder_id: Int, units: Units, unmet: Quantity }

// It's either to a site for a need, or to a lower office for its request. `holder_id` is the
// request that holds that need or part.
pub data Handover {
  office_id: Int,
  holder_id: Int = 0,
  to_id: Int,
  need_id: Int? = none,
  part_id: Int? = none,
  units: Total,
  still_unmet: Total,
}

pub Handover is Row { skip holder_id }

// The units that have to go through a request's office, as far as they've been added up.
data Passing { office_id: Int, units: Total }

// There's a handover for each share, in the same order, and then one for each part that was short.
// Those are made even for nothing, so that whoever was short knows not to expect anything.
//
// `parts` are the requests under `top`, oldest first. It panics if they don't lead up to `top`.
pub fn plan(top: Holder, parts: [Holder], shares: [Share]) -> List<Handover> {
  claim are_for_shares(result, shares)
  claim are_for_parts(result, shares.size, parts)
  claim every handover in result {
    is_from(handover, top) or any part in parts { is_from(handover, part) }
  }

  // What's handed over for a request is what its office passes on for it.
  claim every handover in result {
    if handover.part_id is some(id) { handover.units == passed_on_for(result, id) }
  }

  // No office keeps a unit or has to find one. The top one starts with all of the shares.
  claim every office_id: Int {
    given_by(result, office_id)
      == handed_to(result, office_id)
        + if office_id == top.office_id { shares.sum(share => share.units) } else { 0 }
  }

  var passing = nothing_passing(top, parts), handovers = List<Handover>()
  spec at_first = passing
  for at, share in shares {
    invariant handovers.size == at and every i in 0..at { is_for_share(handovers[i], shares[i]) }
    invariant every id: Int { passing.has(id) == at_first.has(id) }
    invariant books_balance(handovers, passing, at_first, shares[..at].sum(done => done.units))

    passing[share.holder_id].units += share.units
    handovers.push(Handover {
      office_id: passing[share.holder_id].office_id,
      holder_id: share.holder_id,
      to_id: share.site_id,
      need_id: share.need_id,
      units: share.units,
      still_unmet: share.unmet - share.units,
    })
  }

  // A request is older than the one that holds it, so its total is complete when its turn comes.
  for at, part in parts {
    invariant are_for_shares(handovers, shares)
    invariant are_for_parts(handovers, shares.size, parts[..at])
    invariant passing.has(top.id) and every i in 0..at { not passing.has(parts[i].id) }
    invariant books_balance(handovers, passing, at_first, shares.sum(done => done.units))

    passed = (passing.swap_remove(part.id) else panic("each request is listed once")).units
    if part.unmet == 0 and passed == 0 { continue }
    holder_id = part.parent_id else panic("it was found by its parent")
    passing[holder_id].units += passed
    handovers.push(Handover {
      office_id: passing[holder_id].office_id,
      holder_id,
      to_id: part.office_id,
      part_id: part.id,
      units: passed,
      still_unmet: part.unmet - passed,
    })
  }

  proof only_one_is_left(passing, top.id)
  handovers
}

fn nothing_passing(top: Holder, parts: [Holder]) -> Map<Int, Passing> {
  claim has_just(result, top, parts)

  var passing = Map.of_pairs([(top.id, Passing { office_id: top.office_id, units: 0 })])
  for at, part in parts {
    invariant has_just(passing, top, parts[..at])

    if passing.has(part.id) { panic("each request is listed once") }
    passing[part.id] = Passing { office_id: part.office_id, units: 0 }
  }

  passing
}

// ## The terms of the claims

// The first handovers are for the shares, in the same order.
spec fn are_for_shares(handovers: [Handover], shares: [Share]) -> Bool {
  handovers.size >= shares.size and every at, share in shares { is_for_share(handovers[at], share) }
}

// Those from `first` on are for the parts that were short, and none of those is left out.
spec fn are_for_parts(handovers: [Handover], first: Size, parts: [Holder]) -> Bool {
  every at in first..handovers.size {
    any part in parts { is_for_part(handovers[at], part) }
  }
    and every part in parts {
      part.unmet == 0 or any one in handovers { is_for_part(one, part) }
    }
}

spec fn is_for_share(handover: Handover, share: Share) -> Bool {
  handover.need_id == share.need_id
    and handover.part_id is none
    and handover.holder_id == share.holder_id
    and handover.to_id == share.site_id
    and handover.units == share.units
    and handover.still_unmet == share.unmet - share.units
}

spec fn is_for_part(handover: Handover, part: Holder) -> Bool {
  handover.part_id == part.id
    and handover.need_id is none
    and part.unmet > 0
    and part.parent_id == handover.holder_id
    and handover.to_id == part.office_id
    and handover.still_unmet == part.unmet - handover.units
}

spec fn is_from(handover: Handover, holder: Holder) -> Bool {
  handover.holder_id == holder.id and handover.office_id == holder.office_id
}

pub spec fn passed_on_for(handovers: [Handover], request_id: Int) -> Int {
  handovers.sum(one => if one.holder_id == request_id { one.units } else { 0 })
}

pub spec fn given_by(handovers: [Handover], office_id: Int) -> Int {
  handovers.sum(one => if one.office_id == office_id { one.units } else { 0 })
}

pub spec fn handed_to(handovers: [Handover], office_id: Int) -> Int {
  handovers.sum(one => {
    if one.part_id is not none and one.to_id == office_id { one.units } else { 0 }
  })
}

// ## Why they hold

// There's an empty total for each of these requests, and for no other.
spec fn has_just(passing: Map<Int, Passing>, top: Holder, parts: [Holder]) -> Bool {
  passing.get(top.id) is some(first)
    and first.office_id == top.office_id
    and every part in parts {
      part.id != top.id and passing.get(part.id) is some(one) and one.office_id == part.office_id
    }
    and every id, one in passing {
      one.units == 0 and (id == top.id or any part in parts { part.id == id })
    }
}

// A request is in `passing` until it has its own handover. Either way, its total is what its office
// has handed over for it, and the totals that are still there add up to `in_all`.
spec fn books_balance(
  handovers: [Handover],
  passing: Map<Int, Passing>,
  at_first: Map<Int, Passing>,
  in_all: Int,
) -> Bool {
  passing.values().sum(one => one.units) == in_all
    and every id, one in passing {
      at_first.has(id)
        and one.office_id == at_first[id].office_id
        and one.units == passed_on_for(handovers, id)
    }
    and every handover in handovers {
      at_first.get(handover.holder_id) is some(one) and one.office_id == handover.office_id
    }
    and every handover in handovers {
      if handover.part_id is some(id) {
        not passing.has(id) and handover.units == passed_on_for(handovers, id)
      }
    }
    and every office_id: Int {
      given_by(handovers, office_id)
        == handed_to(handovers, office_id) + owed_by(passing, office_id)
    }
}

spec fn owed_by(passing: Map<Int, Passing>, office_id: Int) -> Int {
  passing.values().sum(one => if one.office_id == office_id { one.units } else { 0 })
}

proof fn only_one_is_left(passing: Map<Int, Passing>, last_id: Int) {
  require passing.has(last_id), every id, _ in passing { id == last_id }
  claim passing.size == 1
}
