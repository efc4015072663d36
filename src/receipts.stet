// A place says how much of its consignment really came. The rest is taken back from the needs at or
// under it, which are then short of it again.
import error
import json { Json }
import sql { Row }
import server/db { Tx }
import server/http
import server/row
import server/verbs { Verbs }
import ./access { Place, ReceiptTurn }
import ./consignments { Consignment }
import ./losses { Holding }
import ./needs { Need }
import ./requests
import ./shipments { Shipment }
import ./tally { Tally }
import ./units { Total }

pub fn add_routes(edit router: http.Router<Text>) {
  router.change("POST /consignments/:id/receipt", confirm)
}

type Count = Int where it >= 0
data Receipt is Json { arrived: Count }

fn confirm(place: Place, edit tx: Tx, id: Int, receipt: Receipt) -> Consignment {
  turn = place.turn_for_consignment(edit tx, id)
  consignment = row.required(tx.find<Consignment>(turn.consignments_under(), id))
  if receipt.arrived > consignment.due {
    fail error.conflict("That's more than is due.", code: "more_than_due")
  }

  shipment = row.required(tx.find_for_update<Shipment>(turn.shipments(), consignment.shipment_id))
  take_back(edit tx, turn, shipment, receipt.arrived)
  row.required(tx.execute_one<Consignment>("""
    update {turn.consignments_under()} set due = {receipt.arrived}, is_confirmed = true
    where id = {id} returning *
    """))
}

// A handover to the place, or to one under it or over it. `held` is what isn't missing from it.
data Entry is Row { id: Int, office_id: Int, to_id: Int, need_id: Int?, part_id: Int?, held: Total }

fn take_back(edit tx: Tx, turn: ReceiptTurn, shipment: Shipment, arrived: Total) {
  // `units > 0` lets it use the index `handover_by_shipment`.
  entries = tx.all<Entry>("""
    select id, office_id, to_id, need_id, part_id, units - missing as held from {turn.handovers()}
    where shipment_id = {shipment.id} and units > 0 and units > missing order by to_id
    """)
  held = Map.of_pairs(entries.filter_map(entry => (try entry.need_id, entry.held)))
  served =
    tx.all<Need>("select * from {turn.needs_under()} where id = any({held.keys()}) order by id")
  confirmed = confirmed_places(edit tx, turn, shipment.id, entries)
  holdings = served.map(need => Holding {
    urgency: need.urgency,
    quantity: need.quantity,
    received: need.received,
    held: held[need.id],
    is_confirmed: confirmed.has(need.site_id),
  })

  left_over = if shipment.office_id == turn.place_id { shipment.left_over } else { 0 }
  loss = losses.take_back(arrived, left_over, holdings)
  from_sites = loss.from_needs.sum()
  tx.must_change("""
    update {turn.shipments()}
    set distributed = distributed - {from_sites}, left_over = left_over - {loss.from_left_over},
      missing = missing + {from_sites + loss.from_left_over}
    where id = {shipment.id}
    """)
  if from_sites == 0 { return }

  var by_need = Tally(), by_holder = Tally()
  for at, need in served {
    by_need.add(need.id, loss.from_needs[at])
    if not need.is_withdrawn {
      by_holder.add(need.request_id else continue, loss.from_needs[at])
    }
  }

  by_part = losses_by_part(edit tx, turn, entries, by_need)
  count_as_missing(edit tx, turn, shipment.id, entries, by_need, by_part)
  (need_ids, lost) = by_need.columns()
  tx.execute("""
    update {turn.needs_under()}
    set received = received - ({lost}::bigint[])[width_bucket(id, {need_ids}::bigint[])]
    where id = any({need_ids})
    """)
  requests.raise_unmet(edit tx, turn.requests(), by_holder)
}

// The lower places that have sent a receipt, and all under those. An office is older than the
// places that ask it, so its entries come before theirs.
fn confirmed_places(
  edit tx: Tx,
  turn: ReceiptTurn,
  shipment_id: Int,
  entries: [Entry],
) -> Set<Int> {
  var confirmed = Set.of(tx.all<Int>("""
    select place_id from {turn.consignments_under()}
    where shipment_id = {shipment_id} and is_confirmed and place_id <> {turn.place_id}
    """))
  for entry in entries {
    if confirmed.has(entry.office_id) { confirmed.add(entry.to_id) }
  }

  confirmed
}

data Line is Row { request_id: Int, need_id: Int?, part_id: Int? }

// What's lost under each request that the shipment went through. Those may have been closed since,
// so this goes by their lines, and not by what they hold now.
fn losses_by_part(edit tx: Tx, turn: ReceiptTurn, entries: [Entry], by_need: Tally) -> Tally {
  part_ids = entries.filter_map(entry => entry.part_id)
  lines = tx.all<Line>(
    "select request_id, need_id, part_id from {turn.lines()} where request_id = any({part_ids})"
  )
  var direct = Tally()
  for line in lines {
    direct.add(line.request_id, by_need.of(line.need_id else continue))
  }

  direct.with_holders(Map.of_pairs(lines.filter_map(line => (try line.part_id, line.request_id))))
}

fn count_as_missing(
  edit tx: Tx,
  turn: ReceiptTurn,
  shipment_id: Int,
  entries: [Entry],
  by_need: Tally,
  by_part: Tally,
) {
  var by_entry = Tally(), by_office = Tally(), by_place = Tally()
  for entry in entries {
    lost = match (entry.need_id, entry.part_id) {
      (some(need_id), _) => by_need.of(need_id)
      (_, some(part_id)) => by_part.of(part_id)
      else => panic("an entry is for a need or a part")
    }

    by_entry.add(entry.id, lost)
    by_office.add(entry.office_id, lost)
    by_place.add(entry.to_id, lost)
  }

  (entry_ids, from_entries) = by_entry.columns()
  tx.execute("""
    update {turn.handovers()}
    set missing = missing + ({from_entries}::bigint[])[width_bucket(id, {entry_ids}::bigint[])]
    where id = any({entry_ids})
    """)

  (office_ids, from_lists) = by_office.columns()
  tx.execute("""
    update {turn.lists()}
    set missing = missing + ({from_lists}::bigint[])[width_bucket(office_id, {office_ids}::bigint[])]
    where shipment_id = {shipment_id} and office_id = any({office_ids})
    """)

  // What's due to the offices above stays as it is.
  (place_ids, from_places) = by_place.columns()
  tx.execute("""
    update {turn.consignments_under()}
    set due = due - ({from_places}::bigint[])[width_bucket(place_id, {place_ids}::bigint[])]
    where shipment_id = {shipment_id} and place_id = any({place_ids})
    """)
}
