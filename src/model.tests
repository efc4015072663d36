// Runs generated steps on both the server and a plain model, which calls none of the server's code.
import json { Json }
import keys
import server/scenarios { Reply, kill, move_clock, start }
import ./scene {
  Combining, Party, column, create_item, create_office, create_site, why, with_server,
}

with scenarios
with Keys, keys.KeyChecks = scene.test_keys()

// A nation is over a region, which is over two districts. Every office has a site of its own.
table Desk | over: Desk? {
  nation   | none
  region   | :nation
  north    | :region
  south    | :region
}

table Shelter | desk: Desk {
  school      | :north
  gym         | :north
  hall        | :south
  clinic      | :region
  camp        | :nation
}

table Good | carton_size: Int {
  blanket  | 12
  tent     | 5
}

type Hurry = routine | urgent | critical
type Count = Int where 1 <= it <= 30
type Load = Int where 1 <= it <= 120

// There are few keys, so that they're often used again.
type Tag = red | green | blue

data Asking {
  shelter: Shelter,
  good: Good,
  quantity: Count,
  hurry: Hurry,
  is_additional: Bool,
  key: Tag? = none,
}

// The office combines all of one good that's waiting for it.
data Rolling { desk: Desk, good: Good, carton_size: Count? = none, from_stock: Count? = none }

data Changing { quantity: Count? = none, hurry: Hurry? = none }

// How many fewer arrive than are due.
type Shortage = Int where -1 <= it <= 20

// A Count that picks a need, a request or a consignment goes round those that there are.
type Step =
  | ask(Asking)
  | ask_again(Count)
  | combine(Rolling)
  | deliver(Count, Load)
  | fill(Count, Count)
  | close(Count)
  | reopen(Count)
  | withdraw(Count)
  | change(Count, Changing)
  | confirm(Count, Shortage)
  | crash
  | days_pass

type Steps = List<Step> where it.size <= 16

// An id is a position plus one.
data Want {
  asking: Asking,
  quantity: Int,
  hurry: Hurry,
  received: Int = 0,
  lacks: Int,
  is_withdrawn: Bool = false,
  holder: Int? = none,
}

data Bundle {
  desk: Desk,
  good: Good,
  need_ids: List<Int>,
  request_ids: List<Int>,
  asked: Int = 0,
  lacked_at_first: Int = 0,
  parent: Int? = none,
  lacked_when_closed: Int? = none,
}

// An entry as it was listed, and the wants that it served.
data Listed { desk: Desk, entry: Entry, want_ids: List<Int> }

// A shipment. `got` and `lost` have an amount for each want that there was at the time.
data Parcel {
  bundle_id: Int,
  is_stock: Bool,
  desk: Desk,
  quantity: Int,
  left_over: Int,
  got: List<Int>,
  lost: List<Int>,
  listed: List<Listed>,
}

data Consignment is Json {
  shipment_id: Int,
  place_id: Int,
  item_id: Int,
  units: Int,
  due: Int,
  is_confirmed: Bool,
}

data Model {
  offices: List<Party> = [],
  sites: List<Party> = [],
  wants: List<Want> = [],
  bundles: List<Bundle> = [],
  parcels: List<Parcel> = [],
  consignments: List<Consignment> = [],
}

fn Good.id(self) -> Int { Int(self) + 1 }

fn Model.new() -> Model {
  var model = Model {}
  for good in Good.all { _ = create_item(good.name, good.carton_size) }
  for desk in Desk.all {
    model.offices.push(create_office(desk.name, desk.over.map(over => model.office(over))))
  }

  for shelter in Shelter.all {
    model.sites.push(create_site(shelter.name, model.office(shelter.desk)))
  }

  model
}

fn Model.office(self, desk: Desk) -> Party { @offices[Int(desk)] }

fn Model.site(self, shelter: Shelter) -> Party { @sites[Int(shelter)] }

// ## The rules

fn ids_where<T>(records: [T], test: fn(Int) -> Bool) -> List<Int> {
  List.filled_by(records.size, at => at + 1).filter(id => test(id))
}

// Whether `holder` is the request `id`, or is somewhere under it.
fn Model.leads_to(self, holder: Int?, id: Int) -> Bool {
  first = holder else return false
  first == id or @leads_to(@bundles[first - 1].parent, id)
}

fn Model.wants_in(self, id: Int) -> List<Int> {
  ids_where(@wants, want_id => @leads_to(@wants[want_id - 1].holder, id))
}

fn Model.lacks(self, id: Int) -> Int { @wants_in(id).sum(want_id => @wants[want_id - 1].lacks) }

fn Model.waiting_wants(self, desk: Desk, good: Good) -> List<Int> {
  ids_where(@wants, id => {
    Want { asking, holder, lacks, .. } = @wants[id - 1]
    asking.shelter.desk == desk and asking.good == good and holder is none and lacks > 0
  })
}

fn Model.waiting_bundles(self, desk: Desk, good: Good) -> List<Int> {
  ids_where(@bundles, id => {
    part = @bundles[id - 1]
    part.desk.over == desk and part.good == good and part.parent is none and @lacks(id) > 0
  })
}

// Hands out one unit at a time, and returns how many are left.
fn Model.hand_out(edit self, id: Int, quantity: Int) -> Int {
  for given in 0..quantity {
    waiting = @wants_in(id).map(want_id => want_id - 1).filter(at => @wants[at].lacks > 0)
    next = waiting.min_by(at => {
      want = @wants[at]
      (-Int(want.hurry), F64(want.received) / F64(want.quantity), at)
    }) else return quantity - given

    @wants[next].received += 1
    @wants[next].lacks -= 1
  }

  0
}

data Entry is Json {
  to_id: Int,
  need_id: Int?,
  request_id: Int?,
  units: Int,
  still_unmet: Int,
  missing: Int = 0,
}

// An office's list for a shipment to the request `id`, going by what changed since `before`.
fn Model.entries(self, before: Model, id: Int, desk: Desk) -> List<Entry> {
  var entries = List<Entry>()
  for need_id in @wants_in(id) {
    (want, lacked) = (@wants[need_id - 1], before.wants[need_id - 1].lacks)
    if want.asking.shelter.desk != desk or lacked == 0 { continue }
    (to_id, units) = (@site(want.asking.shelter).id, lacked - want.lacks)
    entries.push(Entry { to_id, need_id, request_id: none, units, still_unmet: want.lacks })
  }

  for at, part in @bundles {
    (lacks, lacked) = (@lacks(at + 1), before.lacks(at + 1))
    if part.desk.over != desk or not @leads_to(part.parent, id) or lacked == 0 { continue }
    (to_id, units) = (@office(part.desk).id, lacked - lacks)
    entries.push(Entry { to_id, need_id: none, request_id: at + 1, units, still_unmet: lacks })
  }

  entries.sorted_by(entry => entry.to_id)
}

// The ids of the want's site, and of every office over that.
fn Model.places_of(self, want_at: Int) -> List<Int> {
  shelter = @wants[want_at].asking.shelter
  [@site(shelter).id] + @offices_from(shelter.desk)
}

fn Model.offices_from(self, desk: Desk?) -> List<Int> {
  first = desk else return []
  [@office(first).id] + @offices_from(first.over)
}

// Takes back one unit at a time, and returns false if there's none left to take.
fn Model.take_back(edit self, own: Consignment, arrived: Int) -> Bool {
  parcel_at = own.shipment_id - 1
  is_recorder = @office(@parcels[parcel_at].desk).id == own.place_id
  under = List
    .filled_by(@parcels[parcel_at].got.size, at => at)
    .filter(at => @places_of(at).has(own.place_id))
  loop {
    Parcel { got, lost, left_over, .. } = copy @parcels[parcel_at]
    kept = if is_recorder { left_over } else { 0 }
    if kept + under.sum(at => got[at] - lost[at]) <= arrived { return true }
    if kept > 0 {
      @parcels[parcel_at].left_over -= 1
      continue
    }

    exposed = under.filter(at => {
      lost[at] < got[at] and @between(own, at).all(id => not @consignments[id - 1].is_confirmed)
    })

    next = exposed.min_by(at => {
      want = @wants[at]
      (Int(want.hurry), F64(want.quantity - want.received + 1) / F64(want.quantity), -at)
    }) else return false

    @parcels[parcel_at].lost[next] += 1
    @wants[next].received -= 1
    if not @wants[next].is_withdrawn { @wants[next].lacks += 1 }
    for id in @between(own, next) { @consignments[id - 1].due -= 1 }
  }
}

// The consignments that a want's units go through after `upper`.
fn Model.between(self, upper: Consignment, want_at: Int) -> List<Int> {
  places = @places_of(want_at)
  lower = places[..places.find(upper.place_id) else panic("the want is at or under it")]
  ids_where(@consignments, id => {
    one = @consignments[id - 1]
    one.shipment_id == upper.shipment_id and lower.has(one.place_id)
  })
}

// What the supplier still owes on a request.
fn Model.still_to_come(self, id: Int) -> Int {
  var owed = @bundles[id - 1].asked
  for at, parcel in @parcels {
    if parcel.bundle_id != id or parcel.is_stock { continue }
    receipt = @consignments.first_where(one => {
      one.shipment_id == at + 1 and one.place_id == @office(parcel.desk).id and one.is_confirmed
    })

    owed -= receipt?.due else parcel.quantity
  }

  max(owed, 0)
}

// ## The steps

fn Model.ask(edit self, asking: Asking) {
  body = json.object()
    .put("item_id", asking.good.id())
    .put("quantity", asking.quantity)
    .put("urgency", asking.hurry.name)
    .put("is_additional", asking.is_additional)
  reply = @site(asking.shelter).post("/needs", body.finish(), asking.key.map(tag => tag.name))
  if asking.is_additional and asking.key is none {
    expect why(reply) == (400, "key_required")
    return
  }

  earlier = @wants.find_where(want => {
    want.asking.shelter == asking.shelter and want.asking.key == asking.key
  })

  if asking.key is not none and earlier is some(at) {
    if @wants[at].asking == asking {
      expect reply.status() == 201 and reply.int_at("id") == at + 1
    } else {
      expect why(reply) == (409, "key_reused")
    }

    return
  }

  is_short = @wants.any(want => {
    want.asking.shelter == asking.shelter and want.asking.good == asking.good and want.lacks > 0
  })

  if is_short and not asking.is_additional {
    expect reply.contains("already_asked")
    return
  }

  @wants.push(Want {
    asking,
    quantity: asking.quantity,
    hurry: asking.hurry,
    lacks: asking.quantity,
  })

  expect reply.int_at("id") == @wants.size
}

// It touches no bundle, so whatever was ordered or waiting has to stay as it was.
fn Model.change(edit self, id: Int, changing: Changing) {
  reply = @site(@wants[id - 1].asking.shelter).change(
    id,
    changing.quantity.map(quantity => Int(quantity)),
    changing.hurry.map(hurry => hurry.name),
  )

  edit want = @wants[id - 1]
  quantity = changing.quantity else want.quantity
  if changing == Changing {} {
    expect reply.status() == 400
  } else if want.is_withdrawn {
    expect why(reply) == (409, "withdrawn")
  } else if quantity < want.received {
    expect why(reply) == (409, "already_received")
  } else if quantity > want.quantity {
    expect why(reply) == (409, "more_than_asked")
  } else {
    want.quantity = quantity
    want.lacks = quantity - want.received
    want.hurry = changing.hurry else want.hurry
    expect reply.status() == 200 and json.decode<NeedView>(reply.body) == want.view()
  }
}

fn Model.combine(edit self, rolling: Rolling) {
  Rolling { desk, good, .. } = rolling
  (need_ids, request_ids) = (@waiting_wants(desk, good), @waiting_bundles(desk, good))
  waiting = "waiting_at={@office(desk).id}&item_id={good.id()}"
  expect column(@office(desk).get("/needs?{waiting}"), "id") == need_ids
  expect column(@office(desk).get("/requests?{waiting}"), "id") == request_ids

  from_stock = rolling.from_stock else 0
  reply = @office(desk).combine(Combining {
    item_id: good.id(),
    need_ids,
    request_ids,
    from_stock,
    carton_size: rolling.carton_size.map(size => Int(size)),
  })

  sites_lack = need_ids.sum(id => @wants[id - 1].lacks)
  lacked = sites_lack + request_ids.sum(id => @lacks(id))
  if lacked == 0 or from_stock > lacked {
    expect reply.status() == if lacked == 0 { 400 } else { 409 }
    return
  }

  combined = sites_lack
    + request_ids.sum(id => @bundles[id - 1].asked - @bundles[id - 1].lacked_at_first + @lacks(id))
  var asked = if from_stock == lacked { 0 } else { combined - from_stock }
  while asked % (rolling.carton_size else good.carton_size) != 0 { asked += 1 }
  @bundles.push(Bundle {
    desk,
    good,
    need_ids,
    request_ids,
    asked,
    lacked_at_first: lacked - from_stock,
  })

  for id in need_ids { @wants[id - 1].holder = @bundles.size }
  for id in request_ids { @bundles[id - 1].parent = @bundles.size }
  expect reply.int_at("id") == @bundles.size and reply.int_at("combined") == combined
  if from_stock > 0 { _ = @share(@bundles.size, from_stock, is_stock: true) }
}

// Hands out the newest shipment, compares every office's list, and returns what's left over.
fn Model.share(edit self, id: Int, quantity: Int, is_stock: Bool) -> Int {
  before = copy self
  left = @hand_out(id, quantity)
  got = List.filled_by(@wants.size, at => @wants[at].received - before.wants[at].received)
  var listed = List<Listed>()
  for desk in Desk.all {
    for entry in @entries(before, id, desk) {
      want_ids: List<Int> = match entry.need_id {
        some(need_id) => [need_id]
        none => @wants_in(entry.request_id else panic("it's for a need or a request"))
      }

      listed.push(Listed { desk, entry, want_ids })
    }
  }

  Bundle { desk, good, .. } = @bundles[id - 1]
  @parcels.push(Parcel {
    bundle_id: id,
    is_stock,
    desk,
    quantity,
    left_over: left,
    lost: got.map(_ => 0),
    got,
    listed,
  })

  for place in @offices + @sites {
    units = if place.id == @office(desk).id {
      quantity
    } else {
      listed.sum(one => if one.entry.to_id == place.id { one.entry.units } else { 0 })
    }

    if units == 0 { continue }
    @consignments.push(Consignment {
      shipment_id: @parcels.size,
      place_id: place.id,
      item_id: good.id(),
      units,
      due: units,
      is_confirmed: false,
    })
  }

  @compare_lists(@parcels.size, good.id())
  left
}

fn Model.compare_lists(self, shipment_id: Int, item_id: Int) {
  parcel = @parcels[shipment_id - 1]
  headings = @office(:nation).get("/distribution-lists?shipment_id={shipment_id}")
  for desk in Desk.all {
    entries = parcel.listed
      .filter(one => one.desk == desk)
      .map(one => Entry { ..one.entry, missing: one.want_ids.sum(id => parcel.lost[id - 1]) })

    at = column(headings, "office_id").find(@office(desk).id)
    expect (at is none) == (entries.is_empty() and desk != parcel.desk)
    list = @office(desk).get("/distribution-lists/{column(headings, "id")[at else continue]}")
    expect json.decode<List<Entry>>(list.json_at("entries")) == entries
    expect list.int_at("units") == entries.sum(entry => entry.units)
    expect list.int_at("missing") == entries.sum(entry => entry.missing)
    expect list.int_at("item_id") == item_id
  }
}

fn Model.confirm(edit self, id: Int, shortage: Shortage) {
  own = @consignments[id - 1]
  arrived = max(own.due - shortage, 0)
  reply = (@offices + @sites)[own.place_id - 1].send_receipt(id, arrived)
  var after = copy self
  if arrived > own.due {
    expect why(reply) == (409, "more_than_due")
  } else if not after.take_back(own, arrived) {
    expect why(reply) == (409, "already_confirmed")
  } else {
    after.consignments[id - 1] = Consignment { ..own, due: arrived, is_confirmed: true }
    expect json.decode<Consignment>(reply.body) == after.consignments[id - 1]
    self = after
  }

  @compare_lists(own.shipment_id, own.item_id)
}

fn Model.send(self, id: Int, quantity: Int, is_stock: Bool, key: Str) -> Reply {
  office = @office(@bundles[id - 1].desk)
  if is_stock { office.fill(id, quantity, key) } else { office.deliver(id, quantity, key) }
}

// Every shipment that's accepted is sent twice.
fn Model.ship(edit self, id: Int, quantity: Int, is_stock: Bool) {
  key = "shipment {@parcels.size + 1}"
  reply = @send(id, quantity, is_stock, key)
  is_refused = if is_stock { quantity > @lacks(id) } else { @bundles[id - 1].parent is not none }
  if is_refused or @bundles[id - 1].lacked_when_closed is not none {
    expect reply.status() == 409
    return
  }

  expect @send(id, quantity, is_stock, key).body == reply.body
  left = @share(id, quantity, is_stock)
  expect reply.int_at("left_over") == left and reply.int_at("distributed") == quantity - left
  expect reply.text_at("source") == if is_stock { "stock" } else { "delivery" }
}

fn Model.close(edit self, id: Int) {
  may_close = @bundles[id - 1].lacked_when_closed is none and @bundles[id - 1].parent is none
  expect @office(@bundles[id - 1].desk).close(id).status() == if may_close { 200 } else { 409 }
  if not may_close { return }
  @bundles[id - 1].lacked_when_closed = @lacks(id)
  for edit want in @wants {
    if want.holder == id { want.holder = none }
  }

  for edit part in @bundles {
    if part.parent == id { part.parent = none }
  }
}

// It touches nothing that a want has received, or any parcel or consignment.
fn Model.reopen(edit self, id: Int) {
  Bundle { desk, need_ids, request_ids, lacked_when_closed, .. } = copy @bundles[id - 1]
  reply = @office(desk).reopen(id)
  if lacked_when_closed is none {
    expect why(reply) == (409, "not_closed")
  } else if need_ids.any(need_id => @wants[need_id - 1].holder is not none)
      or request_ids.any(part_id => @bundles[part_id - 1].parent is not none) {
    expect why(reply) == (409, "already_combined")
  } else if request_ids.any(part_id => @bundles[part_id - 1].lacked_when_closed is not none) {
    expect why(reply) == (409, "lower_request_closed")
  } else {
    @bundles[id - 1].lacked_when_closed = none
    for need_id in need_ids { @wants[need_id - 1].holder = id }
    for part_id in request_ids { @bundles[part_id - 1].parent = id }
    expect reply.status() == 200 and json.decode<RequestView>(reply.body) == @request_view(id)
  }
}

fn Model.run(edit self, step: Step) {
  match step {
    :ask(asking) => @ask(asking)
    :ask_again(pick) => @ask(@wants[pick % @wants.size].asking)
    :combine(rolling) => @combine(rolling)
    :deliver(pick, quantity) => @ship(@bundles.size - (pick - 1) % @bundles.size, quantity, false)
    :fill(pick, quantity) => @ship(@bundles.size - (pick - 1) % @bundles.size, quantity, true)
    :close(pick) => @close(@bundles.size - (pick - 1) % @bundles.size)
    :reopen(pick) => @reopen(@bundles.size - (pick - 1) % @bundles.size)
    :withdraw(pick) => {
      at = pick % @wants.size
      expect @site(@wants[at].asking.shelter).withdraw(at + 1).status() == 200
      @wants[at].lacks = 0
      @wants[at].is_withdrawn = true
    }
    :change(pick, changing) => @change(pick % @wants.size + 1, changing)
    :confirm(pick, shortage) => {
      @confirm(@consignments.size - (pick - 1) % @consignments.size, shortage)
    }
    :crash => {
      kill()
      start([])
    }
    :days_pass => move_clock(72h)
  }

  @compare_records()
}

data NeedView is Json {
  quantity: Int,
  urgency: Hurry,
  first_quantity: Int,
  first_urgency: Hurry,
  received: Int,
  unmet: Int,
  request_id: Int?,
}

fn Want.view(self) -> NeedView {
  NeedView {
    quantity: @quantity,
    urgency: @hurry,
    first_quantity: @asking.quantity,
    first_urgency: @asking.hurry,
    received: @received,
    unmet: @lacks,
    request_id: @holder,
  }
}

data RequestView is Json {
  status: Text,
  parent_id: Int?,
  asked: Int,
  rounding: Int,
  unmet: Int,
  under_ordered: Int,
}

fn Model.request_view(self, id: Int) -> RequestView {
  Bundle { asked, parent, lacked_at_first, lacked_when_closed, .. } = @bundles[id - 1]
  unmet = lacked_when_closed else @lacks(id)
  status = if lacked_when_closed is not none {
    "closed"
  } else if unmet == 0 {
    "filled"
  } else {
    "open"
  }

  is_top = lacked_when_closed is none and parent is none
  under_ordered = if is_top { max(unmet - @still_to_come(id), 0) } else { 0 }
  RequestView {
    status,
    parent_id: parent,
    asked,
    rounding: asked - lacked_at_first,
    unmet,
    under_ordered,
  }
}

// Whatever a site lacks is waiting, still to come or shown, and nothing is shown without a loss.
fn Model.check_nothing_is_forgotten(self, shown: [RequestView]) {
  for at, want in @wants {
    if want.lacks == 0 or @waiting_wants(want.asking.shelter.desk, want.asking.good).has(at + 1) {
      continue
    }

    holders = ids_where(@bundles, id => @leads_to(want.holder, id))
    top = holders.last() else panic("a want that isn't waiting is held")
    expect @lacks(top) <= @still_to_come(top) + shown[top - 1].under_ordered
  }

  if @parcels.all(parcel => parcel.lost.sum() == 0) {
    expect shown.all(request => request.under_ordered == 0)
  }
}

data ShipmentView is Json { quantity: Int, distributed: Int, left_over: Int, missing: Int }

fn Parcel.view(self) -> ShipmentView {
  distributed = @got.sum() - @lost.sum()
  missing = @quantity - distributed - @left_over
  ShipmentView { quantity: @quantity, distributed, left_over: @left_over, missing }
}

fn Model.compare_records(self) {
  nation = @office(:nation)
  expect json.decode<List<NeedView>>(nation.get("/needs").json_at("items"))
    == @wants.map(want => want.view())

  shown = json.decode<List<RequestView>>(nation.get("/requests").json_at("items"))
  @check_nothing_is_forgotten(shown)
  expect shown == List.filled_by(@bundles.size, at => @request_view(at + 1))

  expect json.decode<List<ShipmentView>>(nation.get("/shipments").json_at("items"))
    == @parcels.map(parcel => parcel.view())

  expect json.decode<List<Consignment>>(nation.get("/consignments?limit=200").json_at("items"))
    == @consignments
}

fn first_need(
  shelter: Shelter,
  good: Good,
  quantity: Count,
  hurry: Hurry,
  key: Tag? = none,
) -> Step {
  :ask(Asking { shelter, good, quantity, hurry, is_additional: false, key })
}

// Every run begins with tents that are still waiting, and requests for blankets at all three
// levels.
const opening: List<Step> = [
  first_need(:school, :blanket, 23, :urgent, :red),
  first_need(:gym, :blanket, 7, :routine),
  first_need(:hall, :blanket, 17, :urgent, :red),
  first_need(:clinic, :blanket, 11, :urgent),
  first_need(:camp, :blanket, 9, :routine),
  first_need(:gym, :tent, 8, :critical),
  first_need(:hall, :tent, 13, :routine),
  first_need(:clinic, :tent, 6, :routine),
  :combine(Rolling { desk: :south, good: :tent }),
  :combine(Rolling { desk: :north, good: :blanket }),
  :combine(Rolling { desk: :south, good: :blanket, carton_size: 5 }),
  :combine(Rolling { desk: :region, good: :blanket, carton_size: 20, from_stock: 3 }),
  :combine(Rolling { desk: :nation, good: :blanket }),
]

// Every run ends with the hall asking for less and the camp in more of a hurry, and then a
// delivery. Days later, the hall sends its first call again, and two places send short receipts.
// Then comes most of an order, and some of that is lost.
const ending: List<Step> = [
  :change(2, Changing { quantity: 10 }),
  :change(4, Changing { hurry: :urgent }),
  :deliver(1, 9),
  :days_pass,
  :ask_again(2),
  :confirm(1, 1),
  :confirm(6, 4),
  :deliver(1, 90),
  :confirm(1, 5),
]

fn Model.compare_holdings(self) {
  for id in 1..=@bundles.size {
    expect column(@office(:nation).get("/requests/{id}/needs"), "id") == @wants_in(id)
  }
}

fn Model.compare_under_ordered(self) {
  for wanted in [true, false] {
    expect column(@office(:nation).get("/requests?is_under_ordered={wanted}"), "id")
      == ids_where(@bundles, id => (@request_view(id).under_ordered > 0) == wanted)
  }
}

test "the server agrees with a plain model" (steps: Steps) {
  set_time_limit(10m)
  with_server(() => {
    var model = Model.new()
    for step in opening + steps + ending { model.run(step) }
    model.compare_holdings()
    model.compare_under_ordered()
  })
}

// How many of the opening's requests are closed, from the nation's down.
type Depth = Int where 1 <= it <= 4

// Few runs of the test above close a request, change what it held and then reopen it.
test "the server agrees with the model whatever happens between closing and reopening" (
  depth: Depth,
  steps: Steps,
) {
  set_time_limit(10m)
  with_server(() => {
    var model = Model.new()
    for step in opening + [Step.deliver(1, 20)] { model.run(step) }
    for pick in 1..=depth { model.run(:close(pick)) }
    for step in steps { model.run(step) }

    // The nation tries before those under it have reopened theirs, and again afterward.
    for id in [5, 2, 3, 4, 5] {
      model.reopen(id)
      model.compare_records()
    }

    for step in ending { model.run(step) }
    model.compare_holdings()
    model.compare_under_ordered()
  })
}
