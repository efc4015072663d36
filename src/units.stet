// The sizes of things. Every total that these allow is under 10^15, which JSON readers keep exact.

import json { Json }
import sql { Row }

pub const max_quantity = 1_000_000_000

// What one site asks for, and a part of that.
pub type Quantity = Int where 1 <= it <= max_quantity
pub type Units = Int where 0 <= it <= max_quantity

// An amount for many sites together.
pub type Total = Int where 0 <= it <= 100_000_000_000_000

pub type CartonSize = Int where 1 <= it <= 1_000_000

pub type Name = Text
  where not it.is_blank() and it.char_count() <= 100, "must be 1 to 100 characters"

pub table Urgency | rank: Int {
  routine         | 0
  urgent          | 1
  critical        | 2
}

// The claims about shares go by the ranks, so they'd still hold if those were in the wrong order.
claim Urgency.routine.rank < Urgency.urgent.rank < Urgency.critical.rank

pub Urgency is Json
pub Urgency is Row
