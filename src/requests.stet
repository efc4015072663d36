// A combined request is what an office asks for, on behalf of the places that asked it.
import json { Json }
import sql { Row }
import ./units { CartonSize, Total }

// A filled request has met all of its needs. A closed one has let go of them.
pub type Status = open | filled | closed
pub Status is Json
pub Status is Row

pub data Request is Row {
  id: Int,
  office_id: Int,
  item_id: Int,
  status: Status,
  parent_id: Int?,  // the request that holds it now
  combined: Total,
  from_stock: Total,
  carton_size: CartonSize,
  asked: Total,
  rounding: Total,
  unmet: Total,       // what its sites still need, or did when it was closed
  lines_in_all: Int,  // its own lines, and those of every request under it
}

pub Request is Json { writes_null = true }
