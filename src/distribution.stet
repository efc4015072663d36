// Each office's list of whom to hand a shipment to.
import error
import format
import json { Json }
import sql { Row }
import server/db { Page, Tx }
import server/http
import server/verbs { Verbs }
import ./access { Viewer }
import ./inputs { Paging }
import ./units { Total }

pub fn add_routes(edit router: http.Router<Text>) {
  router.query("GET /distribution-lists", list_lists)
  router.query("GET /distribution-lists/:id", show_list)
}

// The office has to pass on `units` less `missing`.
data Heading is Json, Row {
  id: Int,
  shipment_id: Int,
  office_id: Int,
  item_id: Int,
  units: Total,
  missing: Total,
}

data Filter is http.Query { shipment_id: Int? = none, office_id: Int? = none }

fn list_lists(
  viewer: Viewer,
  edit tx: Tx,
  filter: Filter,
  paging: Paging,
  call: http.Request,
) -> Page<Heading> {
  var rows = viewer.lists()
  if filter.shipment_id is some(shipment_id) { rows = rows.where("shipment_id = {shipment_id}") }
  if filter.office_id is some(office_id) { rows = rows.where("office_id = {office_id}") }
  tx.page<Heading>(rows, "id", inputs.page<Filter>(call, paging))
}

data Entry is Json, Row {
  to_id: Int,
  to_name: Text,
  need_id: Int?,
  request_id: Int?,
  units: Total,
  still_unmet: Total,
  missing: Total,
}

data WithEntries is Json { heading: format.Flat<Heading>, entries: List<Entry> }

fn show_list(viewer: Viewer, edit tx: Tx, id: Int) -> WithEntries {
  heading = error.found(tx.find<Heading>(viewer.lists(), id))
  entries = tx.all<Entry>("""
    select to_id, place.name as to_name, need_id, part_id as request_id, units, still_unmet, missing
    from {viewer.handovers()} join {viewer.places()} on place.id = handover.to_id
    where shipment_id = {heading.shipment_id} and handover.office_id = {heading.office_id}
    order by to_id, handover.id
    """)
  WithEntries { heading: format.Flat(heading), entries }
}
