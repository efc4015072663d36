// An office rolls its sites' needs and its lower offices' requests into one request.
import error
import json { Json }
import sql { Row }
import server/db { Tx }
import server/http { Created }
import server/row
import server/verbs { Verbs }
import ./access { Office, OfficeTurn }
import ./cartons
import ./items
import ./needs { Need }
import ./requests { Report, Request }
import ./retries { Key }
import ./shipments
import ./units { CartonSize, Total }

pub fn add_routes(edit router: http.Router<Text>) { router.change("POST /requests", combine) }

// A shipment is divided in one transaction, so these bound how long that takes.
const max_lines = 2_000
const max_lines_in_all = 20_000

data NewRequest is Json {
  item_id: Int,
  need_ids: List<Int> = [],
  request_ids: List<Int> = [],
  from_stock: Total = 0,
  carton_size: CartonSize? = none,  // the item's, if it's left out
}

// A need or a lower request that's about to be combined.
data Member {
  place_id: Int,
  need_id: Int? = none,
  part_id: Int? = none,
  item_id: Int,
  is_free: Bool,
  unmet: Total,
  rounding: Total = 0,
  lines_under: Int = 0,
}

fn Member.of_need(need: Need) -> Member {
  Member {
    place_id: need.site_id,
    need_id: need.id,
    item_id: need.item_id,
    is_free: need.request_id is none,
    unmet: need.unmet,
  }
}

fn Member.of_part(part: Request) -> Member {
  Member {
    place_id: part.office_id,
    part_id: part.id,
    item_id: part.item_id,
    is_free: part.parent_id is none,
    unmet: if part.status == :closed { 0 } else { part.unmet },
    rounding: part.rounding,
    lines_under: part.lines_in_all,
  }
}

// After a loss, this can be more than it asked for.
fn Member.outstanding(self) -> Int { @unmet + @rounding }

data NewLine is Row { request_id: Int, place_id: Int, need_id: Int?, part_id: Int?, quantity: Int }

fn combine(office: Office, edit tx: Tx, key: Key, new: NewRequest) -> Created<Report> {
  if new.from_stock > 0 { key.check_is_sent() }
  item = items.named(edit tx, new.item_id)
  turn = office.turn_for_item(edit tx, new.item_id)
  members = find_members(edit tx, turn, new)
  for member in members { check_member(member, new.item_id) }
  lines_in_all = members.sum(member => 1 + member.lines_under)
  if lines_in_all > max_lines_in_all {
    fail error.conflict("That would be over 20,000 lines in all.", code: "too_many_lines")
  }

  combined = members.sum(member => member.outstanding())
  unmet = members.sum(member => member.unmet)
  shipments.check_stock_is_needed(new.from_stock, unmet)
  carton_size = new.carton_size else item.carton_size
  order = cartons.order(combined, unmet, new.from_stock, carton_size)
  request = row.required(tx.execute_one<Request>("""
    insert into {turn.own_requests()}
      (office_id, item_id, combined, from_stock, carton_size, asked, rounding, unmet, lines_in_all)
    values ({turn.office_id}, {new.item_id}, {combined}, {new.from_stock}, {carton_size},
      {order.asked}, {order.rounding}, {unmet}, {lines_in_all})
    returning *
    """))

  hold(edit tx, turn, request.id, members)
  if new.from_stock > 0 {
    _ = shipments.share_down(edit tx, turn, request, key, :stock, new.from_stock)
  }

  Created(requests.report(edit tx, turn, request.id))
}

fn find_members(edit tx: Tx, turn: OfficeTurn, new: NewRequest) -> List<Member> {
  named = new.need_ids.size + new.request_ids.size
  error.check(1 <= named <= max_lines, "Name 1 to 2,000 needs and requests.")
  askers = access.askers_of(turn.office_id)
  found_needs = tx.all<Need>("""
    select * from {turn.needs_under()}
    where id = any({new.need_ids}) and site_id in (select place.id from {askers}) order by id
    """)
  found_parts = tx.all<Request>("""
    select * from {turn.requests_under()}
    where id = any({new.request_ids}) and office_id in (select place.id from {askers}) order by id
    """)
  error.check(
    found_needs.size + found_parts.size == named,
    "Each id has to be named once, and be from a place that asks this office.",
  )

  found_needs.map(need => Member.of_need(need)) + found_parts.map(part => Member.of_part(part))
}

fn check_member(member: Member, item_id: Int) {
  error.check(member.item_id == item_id, "One of those is for another item.")
  if member.unmet == 0 {
    fail error.conflict("One of those asks for nothing more.", code: "nothing_unmet")
  }

  if not member.is_free {
    fail error.conflict("One of those is in an open request already.", code: "already_combined")
  }
}

fn hold(edit tx: Tx, turn: OfficeTurn, request_id: Int, members: [Member]) {
  need_ids = members.filter_map(member => member.need_id)
  part_ids = members.filter_map(member => member.part_id)
  requests.hold(edit tx, turn, request_id, need_ids, part_ids)
  lines = members.map(member => NewLine {
    request_id,
    place_id: member.place_id,
    need_id: member.need_id,
    part_id: member.part_id,
    quantity: member.outstanding(),
  })

  _ = tx.insert_all(turn.lines(), lines)
}
