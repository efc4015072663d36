// Who is calling, and which rows they may reach. A statement takes each table from one of these
// functions, so a handler can't forget the rule.

import error
import keys
import sql { Row }
import server/auth
import server/db { Tx }
import server/http { SignedIn, Staff }
import server/row_ids
import server/tables
import server/verbs
import ./requests { Request }

// ## Callers

// In order of rank, since the library knows a role by its number.
pub type Role = site | office | admin
pub Role is Row

const admin_id: Str = "admin"

data TokenOwner is Row { id: Int, kind: Role }

// The admin's token is a setting. A place's is stored, as its hash.
pub fn sign_in(request: http.SignInRequest, admin_token: keys.Key) -> auth.SignIn<Text> {
  proof = auth.verify_key("ADMIN_TOKEN", request.bearer(), admin_token) catch e {
    return auth.key_unavailable(e)
  }

  if proof is not none {
    return auth.by_proof_lookup(proof, _ => :found(copy admin_id, Int(Role.admin)))
  }

  auth.by_hash(request.bearer(), hash => {
    owner = Places.whole().find_by_token<TokenOwner>("token_hash", hash) else return :unknown
    :found("{owner.id}", Int(owner.kind))
  })
}

fn place_id(caller: SignedIn<Text>) -> Int {
  caller.id.to_int() else panic("only the admin's id isn't a number")
}

// Anyone who's signed in. A place sees itself and all that's under it. The admin is no place, and
// sees everything.
pub check Viewer { place_id: Int? }

pub Viewer is verbs.Caller<Text> {
  checks = []
  fn admit(take by: SignedIn<Text>, _given: (), edit _tx: verbs.NoDatabase) -> Viewer {
    Viewer { place_id: if by.role == Int(Role.admin) { none } else { place_id(by) } }
  }
}

pub check Site { pub readonly id: Int }

pub Site is verbs.Caller<Text> {
  checks = ["site"]
  fn admit(take by: SignedIn<Text>, _given: (), edit _tx: verbs.NoDatabase) -> Site {
    if by.role != Int(Role.site) { fail error.forbidden("Only a site may do that.") }
    Site { id: place_id(by) }
  }
}

pub check Office { pub readonly id: Int }

pub Office is verbs.Caller<Text> {
  checks = ["office"]
  fn admit(take by: SignedIn<Text>, _given: (), edit _tx: verbs.NoDatabase) -> Office {
    if by.role != Int(Role.office) { fail error.forbidden("Only an office may do that.") }
    Office { id: place_id(by) }
  }
}

// A site or an office.
pub check Place { id: Int }

pub Place is verbs.Caller<Text> {
  checks = ["place"]
  fn admit(take by: SignedIn<Text>, _given: (), edit _tx: verbs.NoDatabase) -> Place {
    if by.role == Int(Role.admin) {
      fail error.forbidden("Only a site or an office may do that.")
    }

    Place { id: place_id(by) }
  }
}

// ## Turns

// A place changes one item's records in its turn, which lasts until the commit. No place over it or
// under it has a turn for that item meanwhile, so what a handler has checked stays true. Places
// beside it may, but all that they share is totals in the rows above, which they only add to or
// subtract from. So that they can't deadlock, they lock a shipment before its lists, and then
// requests from the oldest to the newest.
//
// Only a turn gives the rows that a site or an office writes. Take one in each transaction, and use
// it for that item alone.
pub check SiteTurn { pub readonly site_id: Int }
pub check OfficeTurn { pub readonly office_id: Int }
pub check ReceiptTurn { pub readonly place_id: Int }

pub fn Site.turn_for_item(self, edit tx: Tx, item_id: Int) -> SiteTurn {
  wait_for_turn(edit tx, @id, item_id)
  SiteTurn { site_id: @id }
}

// It fails with 404 unless the need is the site's own.
pub fn Site.turn_for_need(self, edit tx: Tx, id: Int) -> SiteTurn {
  item_id = tx.one<Int>("select item_id from {Needs.rows()} where id = {id} and site_id = {@id}")
  @turn_for_item(edit tx, error.found(item_id))
}

pub fn Office.turn_for_item(self, edit tx: Tx, item_id: Int) -> OfficeTurn {
  wait_for_turn(edit tx, @id, item_id)
  OfficeTurn { office_id: @id }
}

// It fails with 404 unless the request is the office's own.
pub fn Office.turn_for_request(self, edit tx: Tx, id: Int) -> OfficeTurn {
  item_id =
    tx.one<Int>("select item_id from {Requests.rows()} where id = {id} and office_id = {@id}")
  @turn_for_item(edit tx, error.found(item_id))
}

// It fails with 404 unless the consignment is the place's own.
pub fn Place.turn_for_consignment(self, edit tx: Tx, id: Int) -> ReceiptTurn {
  item_id =
    tx.one<Int>("select item_id from {Consignments.rows()} where id = {id} and place_id = {@id}")
  wait_for_turn(edit tx, @id, error.found(item_id))
  ReceiptTurn { place_id: @id }
}

// Takes a shared lock for each office over the place, and then the place's own outright. Going from
// the top down rules out a deadlock, and Postgres grants each lock in the order it was asked for.
fn wait_for_turn(edit tx: Tx, place: Int, item_id: Int) {
  tx.execute("""
    select case when step.id = place.id
      then pg_advisory_xact_lock(turn.key) else pg_advisory_xact_lock_shared(turn.key) end
    from {Places.rows()},
      unnest(place.above || place.id) with ordinality step (id, depth),
      lateral (select hashtextextended(current_schema() || ' ' || step.id, {item_id}) as key) turn
    where place.id = {place} order by step.depth
    """)
}

// ## Places

pub type Places {}

Places is tables.Shared {
  name = "place"
  fixed = ["kind", "office_id", "above"]
}

pub Places is row_ids.Table {
  Key = Int
  fn column() -> row_ids.Column { Places.whole().ids_in("id") }
}

pub fn places_for_admin(_: Staff<Text>) -> sql.Writable<Places, sql.Everyone> { Places.rows() }

fn places_from(top: Int) -> sql.Rows<Places> {
  Places.rows().where("id = {top} or above @> array[{top}::bigint]").read_only()
}

// The same places, in words that no index fits, so that Postgres finds a write's rows first and
// then checks their places. It may otherwise expect one place where there are thousands, and look
// for a request's lines again at each.
fn OfficeTurn.places_under(self) -> sql.Rows<Places> {
  Places.rows().where("array_position(above || id, {@office_id}) is not null").read_only()
}

// The place, those under it and those over it. What it loses is missing from all of their records.
fn ReceiptTurn.places_in_line(self) -> sql.Rows<Places> {
  Places.rows()
    .where("""
      id = {@place_id} or above @> array[{@place_id}::bigint]
        or id = any(array(select unnest(place.above) from {Places.rows()} where place.id = {@place_id}))
      """)
    .read_only()
}

pub fn Viewer.places(self) -> sql.Rows<Places> {
  places_from(@place_id else return Places.rows().read_only())
}

// The places that ask this office directly.
pub fn askers_of(office_id: Int) -> sql.Rows<Places> {
  Places.rows().where("office_id = {office_id}").read_only()
}

// ## Items

pub type Items {}
Items is tables.Shared { name = "item" }

pub Items is row_ids.Table {
  Key = Int
  fn column() -> row_ids.Column { Items.whole().ids_in("id") }
}

pub fn items_for_admin(_: Staff<Text>) -> sql.Writable<Items, sql.Everyone> { Items.rows() }

pub fn items() -> sql.Rows<Items> { Items.rows().read_only() }

// ## Needs

pub type Needs {}

Needs is tables.Shared {
  name = "need"
  fixed = ["site_id", "item_id", "first_urgency", "first_quantity", "is_additional", "key_hash"]
}

pub fn SiteTurn.needs(self) -> sql.Writable<Needs, sql.Everyone> {
  Needs.rows().where("site_id = {@site_id}")
}

pub fn Viewer.needs(self) -> sql.Rows<Needs> {
  Needs.rows().where("site_id in (select place.id from {@places()})").read_only()
}

pub fn OfficeTurn.needs_under(self) -> sql.Writable<Needs, sql.Everyone> {
  Needs.rows().where("site_id in (select place.id from {@places_under()})")
}

pub fn ReceiptTurn.needs_under(self) -> sql.Writable<Needs, sql.Everyone> {
  Needs.rows().where("site_id in (select place.id from {places_from(@place_id)})")
}

// ## Combined requests

pub type Requests {}

Requests is tables.Shared {
  name = "request"
  fixed = ["office_id", "item_id", "combined", "from_stock", "carton_size", "asked", "rounding"]
}

pub fn OfficeTurn.own_requests(self) -> sql.Writable<Requests, sql.Everyone> {
  Requests.rows().where("office_id = {@office_id}")
}

// Its own, and those of the offices under it.
pub fn OfficeTurn.requests_under(self) -> sql.Writable<Requests, sql.Everyone> {
  Requests.rows().where("office_id in (select place.id from {@places_under()})")
}

// The requests that may hold one of a place's. It can't see them, but when it needs less, so do
// they.
fn requests_over(place: Int) -> sql.Writable<Requests, sql.Everyone> {
  Requests.rows().where(
    "office_id in (select unnest(place.above) from {Places.rows()} where place.id = {place})"
  )
}

pub fn SiteTurn.requests_over(self) -> sql.Writable<Requests, sql.Everyone> {
  requests_over(@site_id)
}

pub fn OfficeTurn.requests_over(self) -> sql.Writable<Requests, sql.Everyone> {
  requests_over(@office_id)
}

pub fn ReceiptTurn.requests(self) -> sql.Writable<Requests, sql.Everyone> {
  Requests.rows().where("office_id in (select place.id from {@places_in_line()})")
}

pub fn Viewer.requests(self) -> sql.Rows<Requests> {
  Requests.rows().where("office_id in (select place.id from {@places()})").read_only()
}

pub type Lines {}
Lines is tables.Shared { name = "line" }

pub fn OfficeTurn.lines(self) -> sql.Writable<Lines, sql.Everyone> {
  Lines.rows().where("request_id in (select request.id from {@own_requests()})")
}

pub fn ReceiptTurn.lines(self) -> sql.Rows<Lines> {
  Lines.rows().where("place_id in (select place.id from {@places_in_line()})").read_only()
}

pub fn Viewer.lines(self) -> sql.Rows<Lines> {
  Lines.rows().where("request_id in (select request.id from {@requests()})").read_only()
}

// ## Shipments

pub type Shipments {}
Shipments is tables.Shared { name = "shipment" }

pub fn OfficeTurn.shipments(self) -> sql.Writable<Shipments, sql.Everyone> {
  Shipments.rows().where("office_id = {@office_id}")
}

pub fn ReceiptTurn.shipments(self) -> sql.Writable<Shipments, sql.Everyone> {
  Shipments.rows().where("office_id in (select place.id from {@places_in_line()})")
}

pub fn Viewer.shipments(self) -> sql.Rows<Shipments> {
  Shipments.rows().where("office_id in (select place.id from {@places()})").read_only()
}

pub data WithArrived is Row { request: Request, arrived: i128 }

// Beside each request is how much has arrived of its own deliveries, which whoever has it may see.
// An office's receipt only has to be read if some of the delivery is missing. With `=` in place of
// `between`, Postgres may look for each one among all of that office's consignments.
pub fn with_arrived(requests: sql.Rows<Requests>) -> sql.Rows<WithArrived> {
  """
    select request.*, (
      select coalesce(sum(case when shipment.missing = 0 then shipment.quantity else (
        select consignment.due from {Consignments.rows()}
        where consignment.shipment_id = shipment.id
          and consignment.place_id between shipment.office_id and shipment.office_id
      ) end), 0)
      from {Shipments.rows()} where shipment.request_id = request.id and shipment.source = 'delivery'
    ) as arrived
    from {requests}
    """
}

pub type Lists {}
Lists is tables.Shared { name = "distribution_list" }

pub fn OfficeTurn.lists_under(self) -> sql.Writable<Lists, sql.Everyone> {
  Lists.rows().where("office_id in (select place.id from {@places_under()})")
}

pub fn ReceiptTurn.lists(self) -> sql.Writable<Lists, sql.Everyone> {
  Lists.rows().where("office_id in (select place.id from {@places_in_line()})")
}

pub fn Viewer.lists(self) -> sql.Rows<Lists> {
  Lists.rows().where("office_id in (select place.id from {@places()})").read_only()
}

pub type Handovers {}
Handovers is tables.Shared { name = "handover" }

pub fn OfficeTurn.handovers_under(self) -> sql.Writable<Handovers, sql.Everyone> {
  Handovers.rows().where("office_id in (select place.id from {@places_under()})")
}

pub fn ReceiptTurn.handovers(self) -> sql.Writable<Handovers, sql.Everyone> {
  Handovers.rows().where("to_id in (select place.id from {@places_in_line()})")
}

pub fn Viewer.handovers(self) -> sql.Rows<Handovers> {
  Handovers.rows().where("office_id in (select place.id from {@places()})").read_only()
}

// ## Consignments

pub type Consignments {}

Consignments is tables.Shared {
  name = "consignment"
  fixed = ["shipment_id", "place_id", "item_id", "units"]
}

pub fn ReceiptTurn.consignments_under(self) -> sql.Writable<Consignments, sql.Everyone> {
  Consignments.rows().where("place_id in (select place.id from {places_from(@place_id)})")
}

pub fn Viewer.consignments(self) -> sql.Rows<Consignments> {
  Consignments.rows().where("place_id in (select place.id from {@places()})").read_only()
}
