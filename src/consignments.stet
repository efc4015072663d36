// A consignment is what one place should get of a shipment. The database adds them with it.
import json { Json }
import sql { Row }
import server/db { Page, Tx }
import server/http
import server/verbs { Verbs }
import ./access { Viewer }
import ./inputs { Paging }
import ./units { Total }

pub fn add_routes(edit router: http.Router<Text>) {
  router.query("GET /consignments", list_consignments)
}

pub data Consignment is Json, Row {
  id: Int,
  shipment_id: Int,
  place_id: Int,
  item_id: Int,
  units: Total,  // all that was first listed for the place, or that it recorded
  due: Total,    // that, less what offices above have taken back, or else what it has confirmed
  is_confirmed: Bool,
}

data Filter is http.Query {
  shipment_id: Int? = none,
  place_id: Int? = none,
  is_confirmed: Bool? = none,
}

fn list_consignments(
  viewer: Viewer,
  edit tx: Tx,
  filter: Filter,
  paging: Paging,
  call: http.Request,
) -> Page<Consignment> {
  var rows = viewer.consignments()
  if filter.shipment_id is some(shipment_id) { rows = rows.where("shipment_id = {shipment_id}") }
  if filter.place_id is some(place_id) { rows = rows.where("place_id = {place_id}") }
  if filter.is_confirmed is some(is_confirmed) {
    rows = rows.where("is_confirmed = {is_confirmed}")
  }

  tx.page<Consignment>(rows, "id", inputs.page<Filter>(call, paging))
}
