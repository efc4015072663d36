// A combined request is what an office asks for, on behalf of the places that asked it.
import error
import format
import json { Json }
import sql { Row }
import server/db { Page, Tx }
import server/http
import server/row
import server/verbs { Verbs }
import ./access { OfficeTurn, Requests, Viewer }
import ./inputs { NoFilter, Paging }
import ./needs { Need }
import ./tally { Tally }
import ./units { CartonSize, Total }

pub fn add_routes(edit router: http.Router<Text>) {
  router.query("GET /requests", list_requests)
  router.query("GET /requests/:id", show_request)
  router.query("GET /requests/:id/needs", trace_needs)
}

// A filled request has met all of its needs. A closed one has let go of them.
pub type Status = open | filled | closed
pub Status is Json
pub Status is Row

pub data Request is Row {
  id: Int,
  office_id: Int,
  item_id: Int,
  status: Status,
  parent_id: Int?,  // the request that holds it now
  combined: Total,
  from_stock: Total,
  carton_size: CartonSize,
  asked: Total,
  rounding: Total,
  unmet: Total,       // what its sites still need, or did when it was closed
  lines_in_all: Int,  // its own lines, and those of every request under it
}

Request is Json { writes_null = true }

// A request as every route shows it.
pub data Report is Json, Row { request: format.Flat<Request>, under_ordered: Total }

// What's under-ordered is what the sites need beyond what's still to come. It shows on the request
// at the top, since that's the one which takes deliveries.
fn reports(rows: sql.Rows<Requests>) -> sql.Rows<Report> {
  """
    select *, case when status = 'open' and parent_id is null
      then greatest(unmet - greatest(asked - arrived, 0), 0) else 0 end::bigint as under_ordered
    from {access.with_arrived(rows)}
    """
}

// One of the office's own requests, as it now stands.
pub fn report(edit tx: Tx, turn: OfficeTurn, id: Int) -> Report {
  row.required(tx.find<Report>(reports(turn.own_requests().read_only()), id))
}

// One of the office's own requests that it hasn't closed.
pub fn find_unclosed(edit tx: Tx, turn: OfficeTurn, id: Int) -> Request {
  request = error.found(tx.find<Request>(turn.own_requests(), id))
  if request.status == :closed {
    fail error.conflict("That request is closed.", code: "closed")
  }

  request
}

// Has the request `id` hold these needs and lower requests, so that they're no longer waiting.
pub fn hold(edit tx: Tx, turn: OfficeTurn, id: Int, need_ids: [Int], part_ids: [Int]) {
  tx.execute("update {turn.needs_under()} set request_id = {id} where id = any({need_ids})")
  tx.execute("update {turn.requests_under()} set parent_id = {id} where id = any({part_ids})")
}

// Returns the ids of `top_id` and of every request that it holds, however far down.
pub fn ids_from(edit tx: Tx, rows: sql.Rows<Requests>, top_id: Int) -> List<Int> {
  var found = List<Int>(), level: List<Int> = [top_id]
  while not level.is_empty() {
    found.extend(level)
    level = tx.all<Int>("select id from {rows} where parent_id = any({level})")
  }

  found
}

// Takes `amount` off what's unmet in `holder_id`, and in every request above that holds it.
pub fn reduce_unmet(
  edit tx: Tx,
  rows: sql.Writable<Requests, sql.Everyone>,
  holder_id: Int?,
  amount: Total,
) {
  var next = holder_id
  while next is some(id) {
    reduced = tx.execute_one<Request>(
      "update {rows} set unmet = unmet - {amount} where id = {id} returning *"
    )
    next = row.required(reduced).parent_id
  }
}

data Link is Row { id: Int, parent_id: Int? }

// Adds each amount to what's unmet in its request, and in every request above that holds that one.
pub fn raise_unmet(edit tx: Tx, rows: sql.Writable<Requests, sql.Everyone>, amounts: Tally) {
  var parents = Map<Int, Int>(), level = amounts.columns().0
  while not level.is_empty() {
    links = tx.all<Link>("select id, parent_id from {rows} where id = any({level})")
    for link in links { parents[link.id] = link.parent_id else continue }
    level = links.filter_map(link => link.parent_id).filter(id => not parents.has(id))
  }

  (ids, raised) = amounts.with_holders(parents).columns()

  // An update takes its rows in no fixed order, and the place beside this one may want them too.
  _ = tx.all<Int>("select id from {rows} where id = any({ids}) order by id for no key update")
  tx.execute("""
    update {rows} set unmet = unmet + ({raised}::bigint[])[width_bucket(id, {ids}::bigint[])]
    where id = any({ids})
    """)
}

// `waiting_at` picks those that an office could combine now.
data Filter is http.Query {
  item_id: Int? = none,
  office_id: Int? = none,
  status: Status? = none,
  waiting_at: Int? = none,
  is_under_ordered: Bool? = none,
}

fn list_requests(
  viewer: Viewer,
  edit tx: Tx,
  filter: Filter,
  paging: Paging,
  call: http.Request,
) -> Page<Report> {
  var rows = viewer.requests()
  if filter.item_id is some(item_id) { rows = rows.where("item_id = {item_id}") }
  if filter.office_id is some(office_id) { rows = rows.where("office_id = {office_id}") }
  if filter.status is some(status) { rows = rows.where("status = {status}") }
  if filter.waiting_at is some(office_id) {
    askers = access.askers_of(office_id)
    rows = rows.where(
      "status = 'open' and parent_id is null and office_id in (select place.id from {askers})"
    )
  }

  var shown = reports(rows)
  if filter.is_under_ordered is some(wanted) {
    shown = shown.where("(under_ordered > 0) = {wanted}")
  }

  tx.page<Report>(shown, "id", inputs.page<Filter>(call, paging))
}

data Line is Json, Row { place_id: Int, need_id: Int?, request_id: Int?, quantity: Total }
data WithLines is Json { report: format.Flat<Report>, lines: List<Line> }

fn show_request(viewer: Viewer, edit tx: Tx, id: Int) -> WithLines {
  found = error.found(tx.find<Report>(reports(viewer.requests()), id))
  lines = tx.all<Line>("""
    select place_id, need_id, part_id as request_id, quantity from {viewer.lines()}
    where line.request_id = {id} order by line.id
    """)
  WithLines { report: format.Flat(found), lines }
}

// The original needs that a request holds, through every office in between.
fn trace_needs(
  viewer: Viewer,
  edit tx: Tx,
  id: Int,
  paging: Paging,
  call: http.Request,
) -> Page<Need> {
  page = inputs.page<NoFilter>(call, paging)
  _ = error.found(tx.find<Request>(viewer.requests(), id))
  holders = ids_from(edit tx, viewer.requests(), id)
  tx.page<Need>(viewer.needs().where("request_id = any({holders})"), "id", page)
}
