// A need is a site's original request for one item.
import error
import json { Json }
import sql { Row }
import server/db { Page, Tx }
import server/http { Created }
import server/row
import server/verbs { Verbs }
import ./access { Site, SiteTurn, Viewer }
import ./inputs { Paging }
import ./items
import ./retries { Key }
import ./units { Quantity, Units, Urgency }

pub fn add_routes(edit router: http.Router<Text>) {
  router.change("POST /needs", add_need)
  router.query("GET /needs", list_needs)
  router.query("GET /needs/:id", show_need)
}

pub data Need is Row {
  id: Int,
  site_id: Int,
  item_id: Int,
  urgency: Urgency,
  quantity: Quantity,
  first_urgency: Urgency,
  first_quantity: Quantity,
  received: Units,
  unmet: Units,
  is_withdrawn: Bool,
  request_id: Int?,  // the combined request that holds it now
}

pub Need is Json { writes_null = true }

data NewNeed is Json {
  item_id: Int,
  quantity: Quantity,
  urgency: Urgency,
  is_additional: Bool = false,
}

// A site that was sent too little is tempted to ask again, so it has to say that it means more.
fn add_need(site: Site, edit tx: Tx, key: Key, new: NewNeed) -> Created<Need> {
  if new.is_additional { key.check_is_sent() }
  _ = items.named(edit tx, new.item_id)
  turn = site.turn_for_item(edit tx, new.item_id)
  if find_repeated(edit tx, turn, key, new) is some(same) { return Created(same) }
  if not new.is_additional and is_waiting_for(edit tx, turn, new.item_id) {
    fail error.conflict(
      "An earlier need for that item is still open. Set is_additional if this is on top of it.",
      code: "already_asked",
    )
  }

  Created(row.required(tx.execute_one<Need>("""
    insert into {turn.needs()} (site_id, item_id, urgency, quantity, is_additional, key_hash)
    values ({turn.site_id}, {new.item_id}, {new.urgency}, {new.quantity}, {new.is_additional},
      {key.hash()})
    returning *
    """)))
}

data Stored is Row { need: Need, is_additional: Bool? }

// The need that the site has already sent under this key. It fails with 409 unless that was first
// asked just as `new` is.
fn find_repeated(edit tx: Tx, turn: SiteTurn, key: Key, new: NewNeed) -> Need? {
  Stored { need, is_additional } =
    try tx.one<Stored>("select * from {turn.needs()} where key_hash = {key.hash()}")
  is_same = need.item_id == new.item_id
    and need.first_quantity == new.quantity
    and need.first_urgency == new.urgency
    and is_additional == new.is_additional
  if not is_same {
    fail error.conflict("Another need was sent with that key.", code: "key_reused")
  }

  need
}

fn is_waiting_for(edit tx: Tx, turn: SiteTurn, item_id: Int) -> Bool {
  tx.one<Int>("select id from {turn.needs()} where item_id = {item_id} and unmet > 0 limit 1")
    is not none
}

// `waiting_at` picks those that an office could combine now.
data Filter is http.Query { item_id: Int? = none, site_id: Int? = none, waiting_at: Int? = none }

fn list_needs(
  viewer: Viewer,
  edit tx: Tx,
  filter: Filter,
  paging: Paging,
  call: http.Request,
) -> Page<Need> {
  var rows = viewer.needs()
  if filter.item_id is some(item_id) { rows = rows.where("item_id = {item_id}") }
  if filter.site_id is some(site_id) { rows = rows.where("site_id = {site_id}") }
  if filter.waiting_at is some(office_id) {
    askers = access.askers_of(office_id)
    rows =
      rows.where("unmet > 0 and request_id is null and site_id in (select place.id from {askers})")
  }

  tx.page<Need>(rows, "id", inputs.page<Filter>(call, paging))
}

fn show_need(viewer: Viewer, edit tx: Tx, id: Int) -> Need {
  error.found(tx.find<Need>(viewer.needs(), id))
}
