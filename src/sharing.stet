// Divides a shipment among the needs that it reaches.
//
// The rule is that each unit in turn goes to the most urgent need that's still short, then to the
// one with the largest unmet fraction, and then to the earliest. The offices and their cartons
// aren't an input, so rounding can't affect a share.
//
// Handing out units one by one would be slow. So each need is pictured as a column whose height is
// its urgency plus its unmet fraction, and we search for the level that the shipment can cut all
// the columns down to.

import ./units { Quantity, Total, Units, Urgency }

// `most` is the largest share that it may have. Of a new shipment, that's all that it lacks.
pub data Need { urgency: Urgency, quantity: Quantity, unmet: Units, most: Units }
  where most <= unmet <= quantity

// There's a share for each need, in the same order.
pub data Division { shares: List<Units>, left_over: Total }

// The levels in one step of urgency. It's more than any two quantities multiplied, so that
// different fractions never fall between the same two levels.
const levels_per_urgency = 1 << 60
const top_level = 3 * levels_per_urgency

type Level = Int where 0 <= it <= top_level

pub fn divide(quantity: Total, needs: [Need]) -> Division {
  claim result.shares.size == needs.size
  claim result.shares.sum() + result.left_over == quantity
  claim every at, need in needs { result.shares[at] <= need.most }

  // Nothing is held back while someone may have more.
  claim every at, need in needs { result.left_over == 0 or result.shares[at] == need.most }

  // No unit goes to one need while another has a better right to it.
  claim every served, a in needs {
    every waiting, b in needs {
      if result.shares[served] > 0 and result.shares[waiting] < b.most {
        comes_first(
          a,
          a.unmet - result.shares[served] + 1,
          b,
          b.unmet - result.shares[waiting],
          served <= waiting,
        )
      }
    }
  }

  wanted = units_above(needs, 0)
  if wanted <= quantity {
    return Division { shares: needs.map(need => need.most), left_over: quantity - wanted }
  }

  level = lowest_level(quantity, needs)

  // What remains is too little to reach the next level down, so it goes to the earliest of the
  // needs that are tied there.
  var shares = List<Units>(), spare = quantity - units_above(needs, level)
  for at, need in needs {
    invariant shares.size == at and spare >= 0
    invariant shares.sum() + spare + needs[at..].sum(rest => rest.units_above(level)) == quantity
    invariant spare == 0
      or shares.sum() + needs[at..].sum(rest => rest.units_above(level - 1)) > quantity
    invariant every i in 0..at {
      needs[i].units_above(level) <= shares[i] <= needs[i].units_above(level - 1)
        and (spare == 0 or shares[i] == needs[i].units_above(level - 1))
    }

    invariant every i in 0..at {
      every j in i + 1..at {
        shares[i] == needs[i].units_above(level - 1) or shares[j] == needs[j].units_above(level)
      }
    }

    sure = need.units_above(level)
    extra = min(spare, need.units_above(level - 1) - sure)
    shares.push(sure + extra)
    spare -= extra
  }

  prove every served, a in needs {
    every waiting, b in needs {
      if shares[served] > 0 and shares[waiting] < b.most {
        comes_first(
          a,
          a.unmet - shares[served] + 1,
          b,
          b.unmet - shares[waiting],
          served <= waiting,
        )
      }
    }
  } by {
    cutting_is_fair(a, shares[served], b, shares[waiting], level, served <= waiting)
  }

  Division { shares, left_over: 0 }
}

// Whether `a`, when it lacks `a_unmet` units, gets a unit before `b` does when it lacks `b_unmet`.
pub spec fn comes_first(a: Need, a_unmet: Int, b: Need, b_unmet: Int, is_a_earlier: Bool) -> Bool {
  if a.urgency != b.urgency { return a.urgency.rank > b.urgency.rank }
  if a_unmet * b.quantity == b_unmet * a.quantity { return is_a_earlier }
  a_unmet * b.quantity > b_unmet * a.quantity
}

// The lowest level that `quantity` units can cut every need down to.
fn lowest_level(quantity: Total, needs: [Need]) -> Level {
  proved require units_above(needs, 0) > quantity
  claim result > 0 and units_above(needs, result) <= quantity < units_above(needs, result - 1)

  var too_low: Level = 0, reached: Level = top_level
  while reached - too_low > 1 {
    middle = too_low + (reached - too_low) / 2
    if units_above(needs, middle) <= quantity { reached = middle } else { too_low = middle }
  }

  reached
}

fn units_above(needs: [Need], level: Level) -> Int { needs.sum(need => need.units_above(level)) }

// How many units it takes to cut this need down to `level`, or as near as it may go.
fn Need.units_above(self, level: Level) -> Units {
  height = level - @urgency.rank * levels_per_urgency
  if height <= 0 { return @most }
  below = i128(height) * @quantity / levels_per_urgency
  if below >= @unmet { 0 } else { min(@unmet - Int(below), @most) }
}

// ## Why cutting at a level follows the rule

// Whether the need's column stands above `level` when it lacks `unmet` units.
spec fn is_above(need: Need, unmet: Int, level: Int) -> Bool {
  unmet * levels_per_urgency > (level - need.urgency.rank * levels_per_urgency) * need.quantity
}

// A column that's above one level is no lower than a column that isn't above the next.
proof fn levels_keep_order(a: Need, a_unmet: Int, b: Need, b_unmet: Int, level: Int) {
  require 1 <= a_unmet <= a.quantity, 1 <= b_unmet <= b.quantity
  require is_above(a, a_unmet, level - 1), not is_above(b, b_unmet, level)
  claim comes_first(a, a_unmet, b, b_unmet, true)

  if a.urgency == b.urgency {
    height = level - a.urgency.rank * levels_per_urgency

    // Over a common denominator, b leads a by less than one, so it doesn't lead at all.
    prove a_unmet * levels_per_urgency * b.quantity > (height - 1) * a.quantity * b.quantity
    prove b_unmet * levels_per_urgency * a.quantity <= height * a.quantity * b.quantity
    prove a.quantity * b.quantity < levels_per_urgency  // This is why the levels are so fine.
  }
}

proof fn ties_stand_level(a: Need, a_unmet: Int, b: Need, b_unmet: Int, level: Int) {
  require a.urgency == b.urgency, a_unmet * b.quantity == b_unmet * a.quantity
  claim is_above(a, a_unmet, level) == is_above(b, b_unmet, level)

  height = level - a.urgency.rank * levels_per_urgency
  prove is_above(a, a_unmet, level)
    == (a_unmet * levels_per_urgency * b.quantity > height * a.quantity * b.quantity)
}

proof fn cutting_is_fair(
  a: Need,
  a_share: Int,
  b: Need,
  b_share: Int,
  level: Level,
  is_a_earlier: Bool,
) {
  require level > 0,
    0 < a_share <= a.units_above(level - 1),
    b.units_above(level) <= b_share < b.most
  require is_a_earlier or b_share == b.units_above(level - 1) or a_share == a.units_above(level)
  claim comes_first(a, a.unmet - a_share + 1, b, b.unmet - b_share, is_a_earlier)

  (a_unmet, b_unmet) = (a.unmet - a_share + 1, b.unmet - b_share)
  levels_keep_order(a, a_unmet, b, b_unmet, level)
  if a.urgency == b.urgency and a_unmet * b.quantity == b_unmet * a.quantity {
    ties_stand_level(a, a_unmet, b, b_unmet, level)
    ties_stand_level(a, a_unmet, b, b_unmet, level - 1)
  }
}

// ## Asking for less never earns more

// Whether `after` is `before` with the same or a lower quantity, and as many units received.
pub spec fn is_lowered(before: Need, after: Need) -> Bool {
  after.urgency == before.urgency
    and after.quantity <= before.quantity
    and after.most <= before.most
    and after.quantity - after.unmet == before.quantity - before.unmet
}

pub proof fn lowering_earns_no_more(quantity: Total, needs: [Need], changed: [Need], own: Int) {
  require changed.size == needs.size, 0 <= own < needs.size, is_lowered(needs[own], changed[own])
  require every at, need in needs { at == own or changed[at] == need }
  claim divide(quantity, changed).shares[own] <= divide(quantity, needs).shares[own]

  (before, after) = (divide(quantity, needs).shares, divide(quantity, changed).shares)

  // If it gained a unit, nobody else could have lost one, and so there'd be too many.
  if after[own] > before[own] {
    prove every at, other in needs { at == own or after[at] >= before[at] } by {
      if at != own and after[at] < before[at] {
        stays_behind(
          needs[own],
          before[own],
          changed[own],
          after[own],
          other,
          before[at],
          after[at],
          at < own,
        )
      }
    }

    prove after.sum() > before.sum()
  }
}

// A need that waited for another's unit still waits for it once it's lowered.
proof fn stays_behind(
  need: Need,
  share: Int,
  lowered: Need,
  larger_share: Int,
  other: Need,
  others_share: Int,
  smaller_share: Int,
  is_other_earlier: Bool,
) {
  require is_lowered(need, lowered), 0 <= share < larger_share <= lowered.unmet
  require 0 <= smaller_share < others_share <= other.unmet
  require comes_first(
    other,
    other.unmet - others_share + 1,
    need,
    need.unmet - share,
    is_other_earlier,
  )
  claim not comes_first(
    lowered,
    lowered.unmet - larger_share + 1,
    other,
    other.unmet - smaller_share,
    not is_other_earlier,
  )
}

// ## A larger shipment gives nobody less

// All that `divide` claims.
pub spec fn follows_the_rule(quantity: Total, needs: [Need], division: Division) -> Bool {
  shares = division.shares
  shares.size == needs.size
    and shares.sum() + division.left_over == quantity
    and every at, need in needs {
      shares[at] <= need.most and (division.left_over == 0 or shares[at] == need.most)
    }
    and every served, a in needs {
      every waiting, b in needs {
        if shares[served] > 0 and shares[waiting] < b.most {
          comes_first(
            a,
            a.unmet - shares[served] + 1,
            b,
            b.unmet - shares[waiting],
            served <= waiting,
          )
        }
      }
    }
}

// The needs may have other limits the second time, so long as both sets of shares are within both.
pub proof fn more_gives_no_less(
  less: Total,
  needs: [Need],
  few: Division,
  more: Total,
  same: [Need],
  many: Division,
) {
  require less <= more, same.size == needs.size
  require follows_the_rule(less, needs, few), follows_the_rule(more, same, many)
  require every at, need in needs {
    same[at].urgency == need.urgency
      and same[at].quantity == need.quantity
      and same[at].unmet == need.unmet
  }

  require every at, need in needs {
    few.shares[at] <= same[at].most and many.shares[at] <= need.most
  }

  claim every own in 0..needs.size { few.shares[own] <= many.shares[own] }

  // If one need lost a unit, nobody else could have gained one, and so there'd be too few.
  (before, after) = (few.shares, many.shares)
  prove every own, need in needs { before[own] <= after[own] } by {
    if before[own] > after[own] {
      prove every at, other in needs { after[at] <= before[at] } by {
        if after[at] > before[at] {
          stays_behind(need, after[own], need, before[own], other, after[at], before[at], at < own)
        }
      }

      prove after.sum() < before.sum()
    }
  }
}
