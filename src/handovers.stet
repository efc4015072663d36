// Turns the sites' shares into what each office has to pass to each place that asked it.
import sql { Row }
import ./units { Total, Units }

// One of the requests that a shipment goes through. Only the top one has no parent.
pub data Holder { id: Int, office_id: Int, parent_id: Int?, unmet: Total }

// A need's part of a shipment, and what it lacked before that.
pub data Share { need_id: Int, site_id: Int, holder_id: Int, units: Units, unmet: Units }

// It's either to a site for a need, or to a lower office for its request.
pub data Handover is Row {
  office_id: Int,
  to_id: Int,
  need_id: Int? = none,
  part_id: Int? = none,
  units: Total,
  still_unmet: Total,
}

// Whoever was short gets a handover, even of nothing, so that they know not to expect anything.
pub fn plan(holders: [Holder], shares: [Share]) -> List<Handover> {
  offices = Map.of(holders, holder => (holder.id, holder.office_id))
  var passing = Map.of(holders, holder => (holder.id, 0)), handovers = List<Handover>()
  for share in shares {
    if share.unmet == 0 { continue }
    passing[share.holder_id] += share.units
    handovers.push(Handover {
      office_id: offices[share.holder_id],
      to_id: share.site_id,
      need_id: share.need_id,
      units: share.units,
      still_unmet: share.unmet - share.units,
    })
  }

  // A request is older than the one that holds it, so its total is complete when its turn comes.
  for part in holders.sorted_by(holder => holder.id) {
    parent_id = part.parent_id else continue
    if part.unmet == 0 { continue }
    passed = passing[part.id]
    passing[parent_id] += passed
    handovers.push(Handover {
      office_id: offices[parent_id],
      to_id: part.office_id,
      part_id: part.id,
      units: passed,
      still_unmet: part.unmet - passed,
    })
  }

  handovers
}
