// How much an office asks for when it combines requests.
import ./units { CartonSize, Total }

// `rounding` is the part of `asked` that no site needs, whichever office added it.
pub data Order { asked: Total, rounding: Total }

// `combined` is what the office was asked for, and `unmet` is the part of it that the sites need.
pub fn order(combined: Total, unmet: Total, from_stock: Total, carton_size: CartonSize) -> Order {
  require from_stock <= unmet <= combined

  // It's the fewest full cartons that cover the rest, and none if only rounding is left.
  claim result.asked % carton_size == 0
  claim if from_stock == unmet {
    result.asked == 0
  } else {
    0 <= result.asked - (combined - from_stock) < carton_size
  }

  // No site is left out of the order.
  claim result.asked >= unmet - from_stock
  claim result.asked - result.rounding == unmet - from_stock

  asked = if from_stock == unmet { 0 } else { (combined - from_stock).round_up(carton_size) }
  Order { asked, rounding: asked - (unmet - from_stock) }
}
