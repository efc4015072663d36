// Records goods that have arrived or come from an office's own stock, and shares them down to the
// sites.
import error
import json { Json }
import sql { Row }
import server/db { Page, Tx }
import server/http { Created }
import server/verbs { Verbs }
import ./access { Office, OfficeTurn, Viewer }
import ./allotment { Allotment }
import ./handovers { Handover }
import ./inputs { Paging }
import ./needs { Need }
import ./requests { Request }
import ./retries { Key }
import ./units { Total }

pub fn add_routes(edit router: http.Router<Text>) {
  router.query("GET /shipments", list_shipments)

  // Two trucks can bring the same amount, so only a key tells a retry from a second delivery.
  router.change("POST /requests/:id/deliveries", deliver, key: :required)
  router.change("POST /requests/:id/stock-fills", fill_from_stock, key: :required)
}

pub type Source = delivery | stock
pub Source is Json
pub Source is Row

pub data Shipment is Json, Row {
  id: Int,
  request_id: Int,
  office_id: Int,
  item_id: Int,
  source: Source,
  quantity: Total,
  distributed: Total,
  left_over: Total,
  missing: Total,
  recorded_at: Moment,
}

data Filter is http.Query { request_id: Int? = none }

fn list_shipments(
  viewer: Viewer,
  edit tx: Tx,
  filter: Filter,
  paging: Paging,
  call: http.Request,
) -> Page<Shipment> {
  var rows = viewer.shipments()
  if filter.request_id is some(request_id) { rows = rows.where("request_id = {request_id}") }
  tx.page<Shipment>(rows, "id", inputs.page<Filter>(call, paging))
}

pub type Amount = Total where it > 0
data Goods is Json { quantity: Amount }

fn deliver(office: Office, edit tx: Tx, id: Int, key: Key, goods: Goods) -> Created<Shipment> {
  Created(record(edit tx, office, id, key, :delivery, goods.quantity))
}

fn fill_from_stock(
  office: Office,
  edit tx: Tx,
  id: Int,
  key: Key,
  goods: Goods,
) -> Created<Shipment> {
  Created(record(edit tx, office, id, key, :stock, goods.quantity))
}

fn record(
  edit tx: Tx,
  office: Office,
  request_id: Int,
  key: Key,
  source: Source,
  quantity: Amount,
) -> Shipment {
  turn = office.turn_for_request(edit tx, request_id)
  earlier = tx.one<Shipment>("""
    select * from {turn.shipments()}
    where key_hash = {key.hash()} and request_id = {request_id} and source = {source}
      and quantity = {quantity}
    """)
  if earlier is some(same) { return same }

  request = requests.find_unclosed(edit tx, turn, request_id)
  match source {
    :delivery => check_is_top(request)
    :stock => check_stock_is_needed(quantity, request.unmet)
  }

  share_down(edit tx, turn, request, key, source, quantity)
}

// What comes down from the office above was counted when it arrived there.
fn check_is_top(request: Request) {
  if request.parent_id is not none {
    fail error.conflict(
      "That request's deliveries are recorded by the office above.",
      code: "already_combined",
    )
  }
}

// An office chooses how much of its stock to use, so unlike a delivery, none is left over.
pub fn check_stock_is_needed(quantity: Total, unmet: Total) {
  claim fails == (quantity > unmet)

  if quantity > unmet {
    fail error.conflict("That's more than the sites still need.", code: "more_than_needed")
  }
}

pub fn share_down(
  edit tx: Tx,
  turn: OfficeTurn,
  top: Request,
  key: Key,
  source: Source,
  quantity: Amount,
) -> Shipment {
  holder_ids = requests.ids_from(edit tx, turn.requests_under().read_only(), top.id)
  parts = tx.all<Request>(
    "select * from {turn.requests_under()} where parent_id = any({holder_ids}) order by id"
  )
  short = tx.all<Need>("""
    select * from {turn.needs_under()} where request_id = any({holder_ids}) and unmet > 0
    order by id
    """)

  allotted = allotment.allot(quantity, top, parts, short)
  added = tx.execute_one<Shipment>("""
    insert into {turn.shipments()}
      (request_id, office_id, item_id, source, quantity, distributed, left_over, key_hash)
    values ({top.id}, {turn.office_id}, {top.item_id}, {source}, {quantity}, {allotted.distributed},
      {allotted.left_over}, {key.hash()})
    on conflict (office_id, key_hash) do nothing returning *
    """)
  shipment =
    added else fail error.conflict("A shipment was recorded under that key.", code: "key_reused")

  save_lists(edit tx, turn, shipment, allotted)
  count_as_received(edit tx, turn, shipment, allotted)
  requests.reduce_unmet(edit tx, turn.requests_over(), top.parent_id, shipment.distributed)
  shipment
}

data NewList is Row { shipment_id: Int, office_id: Int, item_id: Int, units: Int }
data NewHandover is Row { shipment_id: Int, handover: Handover }

fn save_lists(edit tx: Tx, turn: OfficeTurn, shipment: Shipment, allotted: Allotment) {
  lists = allotted.lists.map((office_id, total) => NewList {
    shipment_id: shipment.id,
    office_id,
    item_id: shipment.item_id,
    units: total,
  })

  _ = tx.insert_all(turn.lists_under(), lists)
  _ = tx.insert_all(
    turn.handovers_under(),
    allotted.handovers.map(handover => NewHandover { shipment_id: shipment.id, handover }),
  )
}

// The amounts are sent in an array, where `width_bucket` finds each row's by a binary search of the
// ids. Reading them back from the handovers can take minutes, if Postgres takes that table for
// small.
fn count_as_received(edit tx: Tx, turn: OfficeTurn, shipment: Shipment, allotted: Allotment) {
  given = allotted.handovers.filter(one => one.units > 0)
  to_sites = given.filter_map(one => (try one.need_id, one.units)).sorted()
  (need_ids, received) = (to_sites.map(pair => pair.0), to_sites.map(pair => pair.1))
  tx.execute("""
    update {turn.needs_under()}
    set received = received + ({received}::bigint[])[width_bucket(id, {need_ids}::bigint[])]
    where id = any({need_ids})
    """)

  to_offices = given.filter_map(one => (try one.part_id, one.still_unmet)).sorted()
  (part_ids, unmet) = (to_offices.map(pair => pair.0), to_offices.map(pair => pair.1))
  tx.execute("""
    update {turn.requests_under()}
    set unmet = ({unmet}::bigint[])[width_bucket(id, {part_ids}::bigint[])]
    where id = any({part_ids})
    """)
  tx.must_change("""
    update {turn.own_requests()} set unmet = unmet - {shipment.distributed}
    where id = {shipment.request_id}
    """)
}
