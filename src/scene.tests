// Helpers for tests that run the real server beside an empty database, on a simulated network.
import json
import keys { FakeKeys }
import sql
import uuid
import server/db { Schema }
import server/scenarios { Reply, TestClient, as_user }
import server/test_db
import ./database
import ./main

const admin_token: Str = "the admin's token for tests"

// The test database accepts any client, so its password is empty.
pub fn test_keys() -> FakeKeys {
  FakeKeys.with_keys([("DATABASE_URL", "".bytes), ("ADMIN_TOKEN", admin_token.bytes)])
}

pub fn with_server(scene: fn()) { test_db.run(main.main, database.Migrations.steps, scene) }

pub fn with_token(name: Str, token: Str) -> TestClient {
  as_user(name).with_header("authorization", "Bearer {token}")
}

pub fn admin() -> TestClient { with_token("admin", admin_token) }

pub fn create_item(name: Str, carton_size: Int) -> Reply {
  admin().post("/items", json.object().put("name", name).put("carton_size", carton_size).finish())
}

// A site or an office, and a client that's signed in as it.
pub data Party { id: Int, client: TestClient }

fn create_party(name: Str, kind: Str, office: Party?) -> Party {
  var body = json.object().put("name", name).put("kind", kind)
  if office is some(over) { body = body.put("office_id", over.id) }
  sign_in_as(name, admin().post("/places", body.finish()).int_at("id"))
}

pub fn sign_in_as(name: Str, id: Int) -> Party {
  Party { id, client: with_token(name, admin().post("/places/{id}/token", "").text_at("token")) }
}

pub fn create_office(name: Str, under: Party? = none) -> Party {
  create_party(name, "office", under)
}

pub fn create_site(name: Str, under: Party) -> Party { create_party(name, "site", under) }

pub fn Party.get(self, path: Str) -> Reply { @client.get(path) }

pub fn Party.post(self, path: Str, body: Str, key: Str? = none) -> Reply {
  client = if key is some(text) { @client.with_header("idempotency-key", text) } else { @client }
  client.post(path, body)
}

fn new_key() -> Text { uuid.v4(Random.bytes(16)).text() }

// A region with two districts. Shelters "school" and "gym" ask the north, and "hall" the south.
// Blankets come in cartons of 12.
pub data World {
  blankets: Int,
  region: Party,
  north: Party,
  south: Party,
  school: Party,
  gym: Party,
  hall: Party,
}

pub fn create_world(under: Party? = none) -> World {
  region = create_office("region", under)
  (north, south) = (create_office("north", region), create_office("south", region))
  (school, gym) = (create_site("school", north), create_site("gym", north))
  hall = create_site("hall", south)
  World {
    blankets: create_item("blanket", 12).int_at("id"),
    region,
    north,
    south,
    school,
    gym,
    hall,
  }
}

// One field of each record in a list.
pub fn column(reply: Reply, field: Str, list: Str = "items") -> List<Int> {
  List.filled_by(reply.int_at("{list}.size"), at => reply.int_at("{list}.{at}.{field}"))
}

// Every record that a call could change, as it's listed.
pub fn all_records() -> List<Text> {
  lists = [
    "/items", "/places", "/needs", "/requests", "/shipments", "/distribution-lists",
    "/consignments",
  ]
  lists.map(path => copy admin().get(path).body)
}

// The status and the code of a refusal.
pub fn why(reply: Reply) -> (Int, Text) { (reply.status(), reply.text_at("code")) }

// Returns the id of a new need.
pub fn Party.ask(self, item_id: Int, quantity: Int, urgency: Str = "routine") -> Int {
  body = json.object().put("item_id", item_id).put("quantity", quantity).put("urgency", urgency)
  @post("/needs", body.put("is_additional", true).finish(), new_key()).int_at("id")
}

pub data Combining {
  item_id: Int = 1,  // a World's blankets
  need_ids: List<Int> = [],
  request_ids: List<Int> = [],
  from_stock: Int = 0,
  carton_size: Int? = none,
}

Combining is json.Json

// Stock is sent with a new key, unless one is given.
pub fn Party.combine(self, combining: Combining, key: Str? = none) -> Reply {
  body = json.encode(combining)
  if combining.from_stock == 0 { return @post("/requests", body, key) }
  @post("/requests", body, key else new_key())
}

// Sends the database a statement that doesn't come through a route, and returns why it's refused.
pub fn refusal(statement: Sql) -> Text {
  with db.Pool = db.new_pool(), db.Db = test_db.of_scene() {
    _ = db.execute(db.unchecked(statement)) catch e { return e.operator_message() }
    "it was accepted"
  }
}

// The ids of three needs, and of the requests that they were combined into.
pub data Chain { school: Int, gym: Int, hall: Int, north: Int, south: Int, region: Int }

// The school needs 40 blankets, the gym 10 and the hall 50. Both districts ask for 60, and the
// region for 120, unless `carton_size` is another than the item's.
pub fn World.request_blankets(self, carton_size: Int? = none) -> Chain {
  (school, gym) = (@school.ask(@blankets, 40), @gym.ask(@blankets, 10))
  hall = @hall.ask(@blankets, 50)
  north = @north.combine(Combining { need_ids: [school, gym], carton_size }).int_at("id")
  south = @south.combine(Combining { need_ids: [hall] }).int_at("id")
  region = @region.combine(Combining { request_ids: [north, south] }).int_at("id")
  Chain { school, gym, hall, north, south, region }
}

fn Party.send_goods(self, path: Str, quantity: Int, key: Str?) -> Reply {
  @post(path, json.object().put("quantity", quantity).finish(), key else new_key())
}

pub fn Party.deliver(self, request_id: Int, quantity: Int, key: Str? = none) -> Reply {
  @send_goods("/requests/{request_id}/deliveries", quantity, key)
}

pub fn Party.fill(self, request_id: Int, quantity: Int, key: Str? = none) -> Reply {
  @send_goods("/requests/{request_id}/stock-fills", quantity, key)
}

// What each need has received, from the oldest to the newest.
pub fn World.received(self) -> List<Int> { column(@region.get("/needs"), "received") }

// This office's own list for a shipment, as (name, units) for each entry.
pub fn Party.handovers(self, shipment_id: Int) -> List<(Text, Int)> {
  found = @get("/distribution-lists?shipment_id={shipment_id}&office_id={@id}")
  expect found.int_at("items.size") == 1
  list = @get("/distribution-lists/{found.int_at("items.0.id")}")
  entries = column(list, "units", "entries")
  expect entries.sum() == list.int_at("units")
  List.filled_by(entries.size, at => (list.text_at("entries.{at}.to_name"), entries[at]))
}

pub fn Party.close(self, request_id: Int) -> Reply {
  @client.post("/requests/{request_id}/close", "")
}

pub fn Party.reopen(self, request_id: Int) -> Reply {
  @client.post("/requests/{request_id}/reopen", "")
}

pub fn Party.withdraw(self, need_id: Int) -> Reply { @client.post("/needs/{need_id}/withdraw", "") }

pub fn Party.change(self, need_id: Int, quantity: Int? = none, urgency: Str? = none) -> Reply {
  var body = json.object()
  if quantity is some(total) { body = body.put("quantity", total) }
  if urgency is some(name) { body = body.put("urgency", name) }
  @client.post("/needs/{need_id}/change", body.finish())
}

// This place's own consignment of a shipment, as it's listed.
pub fn Party.consignment(self, shipment_id: Int) -> Reply {
  @get("/consignments?shipment_id={shipment_id}&place_id={@id}")
}

pub fn Party.send_receipt(self, consignment_id: Int, arrived: Int) -> Reply {
  @post("/consignments/{consignment_id}/receipt", json.object().put("arrived", arrived).finish())
}

pub fn Party.confirm(self, shipment_id: Int, arrived: Int) -> Reply {
  @send_receipt(@consignment(shipment_id).int_at("items.0.id"), arrived)
}

// An office, its one site, that site's need and the office's request.
pub data Rung { office: Party, site: Party, need_id: Int, request_id: Int }

// Five offices, each over the one before. The site of office n needs 10 * n blankets, and each
// office combines that need with the request from below.
pub fn create_ladder() -> List<Rung> {
  blankets = create_item("blanket", 12).int_at("id")
  var offices = List<Party>(), rungs = List<Rung>()
  for n in reverse 1..=5 { offices.push(create_office("office {n}", offices.last())) }
  for at, office in offices.reversed() {
    site = create_site("site {at + 1}", office)
    need_id = site.ask(blankets, 10 * (at + 1))
    request_ids = rungs.last_items(1).map(below => below.request_id)
    request_id = office.combine(Combining { need_ids: [need_id], request_ids }).int_at("id")
    rungs.push(Rung { office, site, need_id, request_id })
  }

  rungs
}

// The rows of a build that had no consignments. Region 1 is over district 2, whose sites 3, 4 and 5
// need 40, 20 and 5, the last as routine. Each need is in a request of its own, and the region's
// request 4 holds all three. It has had a delivery of 30.
const old_delivery: Sql = """
  do $$ begin
    insert into item (name, carton_size) values ('blanket', 1);
    insert into place (name, kind, office_id, above) values
      ('region', 'office', null, array[]::bigint[]), ('north', 'office', 1, array[1]),
      ('school', 'site', 2, array[1, 2]), ('gym', 'site', 2, array[1, 2]),
      ('hall', 'site', 2, array[1, 2]);
    insert into request (office_id, item_id, parent_id, combined, from_stock, carton_size, asked,
      rounding, unmet, lines_in_all) values
      (2, 1, 4, 40, 0, 1, 40, 0, 20, 1), (2, 1, 4, 20, 0, 1, 20, 0, 10, 1),
      (2, 1, 4, 5, 0, 1, 5, 0, 5, 1), (1, 1, null, 65, 0, 1, 65, 0, 35, 6);
    insert into need (site_id, item_id, urgency, quantity, received, request_id) values
      (3, 1, 'urgent', 40, 20, 1), (4, 1, 'urgent', 20, 10, 2), (5, 1, 'routine', 5, 0, 3);
    insert into line (request_id, place_id, need_id, part_id, quantity) values
      (1, 3, 1, null, 40), (2, 4, 2, null, 20), (3, 5, 3, null, 5),
      (4, 2, null, 1, 40), (4, 2, null, 2, 20), (4, 2, null, 3, 5);
    insert into shipment (request_id, office_id, item_id, source, quantity, distributed, left_over,
      key_hash) values (4, 1, 1, 'delivery', 30, 30, 0, 'key');
    insert into distribution_list (shipment_id, office_id, item_id, units) values
      (1, 1, 1, 30), (1, 2, 1, 30);
    insert into handover (shipment_id, office_id, to_id, need_id, part_id, units, still_unmet) values
      (1, 2, 3, 1, null, 20, 20), (1, 2, 4, 2, null, 10, 10), (1, 2, 5, 3, null, 0, 5),
      (1, 1, 2, null, 1, 20, 20), (1, 1, 2, null, 2, 10, 10), (1, 1, 2, null, 3, 0, 5);
  end $$
  """

pub fn with_old_delivery(scene: fn()) {
  test_db.run(main.main, database.Migrations.steps[..22], inserts: [old_delivery], scene)
}

// That build has also closed the region's request.
pub fn with_old_close(scene: fn()) {
  closing: Sql = "update request set parent_id = null, is_closed = (id = 4)"
  test_db.run(main.main, database.Migrations.steps[..22], inserts: [old_delivery, closing], scene)
}

// The rows of a build that had no `under_ordered`. District 1 asked for 48, for site 2's need of
// 40, and has had a delivery of 24. The site's receipt says that 10 came.
pub fn with_old_receipt(scene: fn()) {
  delivering: Sql = """
    do $$ begin
      insert into item (name, carton_size) values ('blanket', 12);
      insert into place (name, kind, office_id, above) values
        ('north', 'office', null, array[]::bigint[]), ('school', 'site', 1, array[1]);
      insert into request (office_id, item_id, combined, from_stock, carton_size, asked, rounding,
        unmet, lines_in_all) values (1, 1, 40, 0, 12, 48, 8, 16, 1);
      insert into need (site_id, item_id, urgency, quantity, received, request_id)
        values (2, 1, 'urgent', 40, 24, 1);
      insert into line (request_id, place_id, need_id, quantity) values (1, 2, 1, 40);
      insert into shipment (request_id, office_id, item_id, source, quantity, distributed,
        left_over, key_hash) values (1, 1, 1, 'delivery', 24, 24, 0, 'key');
      insert into distribution_list (shipment_id, office_id, item_id, units) values (1, 1, 1, 24);
      insert into handover (shipment_id, office_id, to_id, need_id, units, still_unmet)
        values (1, 1, 2, 1, 24, 16);
    end $$
    """
  confirming: Sql = """
    do $$ begin
      update shipment set distributed = 10, missing = 14;
      update distribution_list set missing = 14;
      update handover set missing = 14;
      update need set received = 10;
      update request set unmet = 30;
      update consignment set due = 10, is_confirmed = true where place_id = 2;
    end $$
    """
  test_db.run(main.main, database.Migrations.steps[..41], inserts: [delivering, confirming], scene)
}
