// Works out all that a shipment saves, from the rows as they're stored. Those say what each office
// asked for, so this is where rounding could get into a share, and it's proved not to.
import ./handovers { Handover, Holder, Share, given_by, handed_to, passed_on_for }
import ./needs { Need }
import ./requests { Request }
import ./sharing
import ./units { Total, Units }

// Only `allot` can make one, so whatever saves an Allotment saves what's proved here.
pub type Allotment {
  pub readonly distributed: Total,
  pub readonly left_over: Total,

  // There's one for each need, in the same order, and then those for the lower requests.
  pub readonly handovers: List<Handover>,

  // The total on each office's distribution list, by the office's id.
  pub readonly lists: Map<Int, Int>,
}

// `parts` are the requests under `top`, and `short` are the needs in any of them that lack
// something. Both are oldest first.
pub fn allot(quantity: Total, top: Request, parts: [Request], short: [Need]) -> Allotment {
  claim result.handovers.size >= short.size
  claim every at, need in short { is_for_need(result.handovers[at], need) }
  claim every one in result.handovers[short.size..] {
    one.need_id is none and any part in parts { part.unmet > 0 and is_for_part(one, part) }
  }

  // What the sites are handed and what's left over add up to the shipment.
  claim result.handovers[..short.size].sum(one => one.units) == result.distributed
  claim result.distributed + result.left_over == quantity

  // Nobody gets too much, and nothing is held back while someone is short.
  claim every at, need in short { result.handovers[at].units <= need.unmet }
  claim every at, need in short {
    result.left_over == 0 or result.handovers[at].units == need.unmet
  }

  // Nobody is passed over for a need that's less urgent, or just as urgent and better supplied.
  claim every served, a in short {
    every waiting, b in short {
      if result.handovers[served].units > 0 and result.handovers[waiting].still_unmet > 0 {
        sharing.comes_first(
          as_shared(a),
          result.handovers[served].still_unmet + 1,
          as_shared(b),
          result.handovers[waiting].still_unmet,
          served <= waiting,
        )
      }
    }
  }

  // Each handover is made by the office whose request holds that need or part.
  claim every one in result.handovers {
    is_from(one, top) or any part in parts { is_from(one, part) }
  }

  // Each lower request that was short is handed what its office passes on for it.
  claim every part in parts {
    part.unmet == 0 or any one in result.handovers {
      is_for_part(one, part) and one.units == passed_on_for(result.handovers, part.id)
    }
  }

  // An office's list has just what it's handed, or at the top, what's distributed.
  claim result.lists.has(top.office_id)
  claim every one in result.handovers { result.lists.has(one.office_id) }
  claim every office_id: Int {
    (result.lists.get(office_id) else 0) == given_by(result.handovers, office_id)
  }

  claim every office_id: Int {
    given_by(result.handovers, office_id)
      == handed_to(result.handovers, office_id)
        + if office_id == top.office_id { result.distributed } else { 0 }
  }

  division = sharing.divide(quantity, all_as_shared(short))
  shares = List.filled_by(short.size, at => as_share(short[at], division.shares[at]))
  planned = handovers.plan(as_holder(top), parts.map(part => as_holder(part)), shares)
  Allotment {
    distributed: division.shares.sum(),
    left_over: division.left_over,
    lists: list_totals(top.office_id, planned),
    handovers: planned,
  }
}

fn all_as_shared(short: [Need]) -> List<sharing.Need> { short.map(need => as_shared(need)) }

fn as_shared(need: Need) -> sharing.Need {
  claim result.urgency == need.urgency
  claim result.quantity == need.quantity and result.unmet == need.unmet == result.most

  Need { urgency, quantity, unmet, .. } = need
  sharing.Need { urgency, quantity, unmet, most: unmet }
}

fn as_holder(request: Request) -> Holder {
  Request { id, office_id, parent_id, unmet, .. } = request
  Holder { id, office_id, parent_id, unmet }
}

fn as_share(need: Need, share: Units) -> Share {
  holder_id = need.request_id else panic("it was found by its request")
  Share { need_id: need.id, site_id: need.site_id, holder_id, units: share, unmet: need.unmet }
}

// The office that records a shipment has a list even if it has nothing to hand over.
fn list_totals(top_office_id: Int, planned: [Handover]) -> Map<Int, Int> {
  claim result.has(top_office_id) and every one in planned { result.has(one.office_id) }
  claim every office_id: Int {
    (result.get(office_id) else 0) == given_by(planned, office_id)
  }

  var totals = Map.of_pairs([(top_office_id, 0)])
  for at, handover in planned {
    invariant totals.has(top_office_id) and every i in 0..at { totals.has(planned[i].office_id) }
    invariant every office_id: Int {
      (totals.get(office_id) else 0) == given_by(planned[..at], office_id)
    }

    totals.get_or_insert(handover.office_id, 0) += handover.units
  }

  totals
}

// ## The terms of the claims

spec fn is_from(handover: Handover, request: Request) -> Bool {
  handover.holder_id == request.id and handover.office_id == request.office_id
}

spec fn is_for_part(handover: Handover, part: Request) -> Bool {
  handover.part_id == part.id
    and handover.to_id == part.office_id
    and part.parent_id == handover.holder_id
    and handover.still_unmet == part.unmet - handover.units
}

spec fn is_for_need(handover: Handover, need: Need) -> Bool {
  handover.need_id == need.id
    and handover.part_id is none
    and handover.to_id == need.site_id
    and need.request_id == handover.holder_id
    and handover.still_unmet == need.unmet - handover.units
}

// ## Rounding never earns a larger share

// Whether the two differ only in what comes of rounding up to cartons, there or further down.
spec fn differ_in_rounding(a: Request, b: Request) -> Bool {
  b == Request {
    ..a,
    combined: b.combined,
    carton_size: b.carton_size,
    asked: b.asked,
    rounding: b.rounding,
  }
}

// However each office rounded, every handover and every list is the same.
pub proof fn rounding_changes_no_share(
  quantity: Total,
  short: [Need],
  top: Request,
  parts: [Request],
  other_top: Request,
  other_parts: [Request],
) {
  require differ_in_rounding(top, other_top), parts.size == other_parts.size
  require every at, part in parts { differ_in_rounding(part, other_parts[at]) }
  claim if allot(quantity, top, parts, short) returns first {
    if allot(quantity, other_top, other_parts, short) returns second { identical(first, second) }
  }

  prove parts.map(part => as_holder(part)) == other_parts.map(part => as_holder(part))
}

// ## Lowering a need never earns it more

// The requests may differ too, since what's given up comes off them.
pub proof fn lowering_earns_no_more(
  quantity: Total,
  own: Int,
  top: Request,
  parts: [Request],
  short: [Need],
  other_top: Request,
  other_parts: [Request],
  changed: [Need],
) {
  require changed.size == short.size, 0 <= own < short.size
  require sharing.is_lowered(as_shared(short[own]), as_shared(changed[own]))
  require every at, need in short { at == own or changed[at] == need }
  claim if allot(quantity, top, parts, short) returns before {
    if allot(quantity, other_top, other_parts, changed) returns after {
      after.handovers[own].units <= before.handovers[own].units
    }
  }

  sharing.lowering_earns_no_more(quantity, all_as_shared(short), all_as_shared(changed), own)
}
