// Writes shipments straight to the database, as a faulty route might. All of their totals add up.
import keys
import server/scenarios
import ./scene { Combining, World, column, create_item, create_world, refusal, with_server }

with scenarios
with Keys, keys.KeyChecks = scene.test_keys()

// An office hands `units` to a site. As it stands, it's a true delivery after `set_up`.
data Forgery {
  request_id: Int = 1,
  office_id: Int = 2,
  item_id: Int = 1,
  source: Text = "delivery",
  to_id: Int = 5,
  need_id: Int = 1,
  units: Int = 2,
  still_unmet: Int = 8,
  left_over: Int = 0,
  has_key: Bool = true,
}

// The gym has two needs for 10, which are in the north's requests 1 and 2. The hall's need for 10
// is in the south's request 3.
fn set_up() -> World {
  world = create_world()
  expect world.north.id == 2 and world.gym.id == 5
  for (site, office) in [
    (world.gym, world.north),
    (world.gym, world.north),
    (world.hall, world.south),
  ] {
    _ = office.combine(Combining { need_ids: [site.ask(world.blankets, 10)] })
  }

  world
}

fn Forgery.refusal(self) -> Text {
  refusal("""
    with shipped as (
      insert into shipment
        (request_id, office_id, item_id, source, quantity, distributed, left_over, key_hash)
      values ({@request_id}, {@office_id}, {@item_id}, {@source}, {@units + @left_over}, {@units},
        {@left_over}, case when {@has_key} then {Random.bytes(16)}::bytea end)
      returning id),
    listed as (
      insert into distribution_list (shipment_id, office_id, item_id, units)
      select id, {@office_id}, {@item_id}, {@units} from shipped),
    handed as (
      insert into handover (shipment_id, office_id, to_id, need_id, units, still_unmet)
      select id, {@office_id}, {@to_id}, {@need_id}, {@units}, {@still_unmet} from shipped),
    counted as (
      update need set received = received + {@units} where id = {@need_id}
      returning request_id, is_withdrawn)
    update request set unmet = unmet - {@units}
    where id = (select request_id from counted where not is_withdrawn)
    """)
}

test "the database accepts a true shipment, whoever writes it" {
  with_server(() => {
    world = set_up()
    expect Forgery {}.refusal() == "it was accepted"
    expect Forgery { units: 8, still_unmet: 0, left_over: 3 }.refusal() == "it was accepted"
    expect world.received() == [10, 0, 0]
    expect column(world.north.get("/consignments"), "units") == [2, 2, 11, 8]
  })
}

test "the database refuses a shipment that has no key" {
  with_server(() => {
    _ = set_up()
    forgery = Forgery { source: each("delivery", "stock"), has_key: false }
    expect forgery.refusal().contains("shipment_has_a_key")
  })
}

test "the database gives nothing to a need that's withdrawn" {
  with_server(() => {
    world = set_up()
    _ = world.gym.withdraw(1)
    expect Forgery { still_unmet: 0 }.refusal().contains("need_gets_no_more_than_it_lacks")
    in_name_only = Forgery { units: 0, still_unmet: 0, left_over: 1 }
    expect in_name_only.refusal().contains("handover_follows_the_links")
    expect world.received() == [0, 0, 0]
  })
}

test "the database doesn't let a need grow, or come back once it's withdrawn" {
  with_server(() => {
    world = create_world()
    _ = world.gym.ask(world.blankets, 10)
    expect refusal("update need set quantity = 11").contains("need_gets_no_more_than_it_lacks")
    _ = world.gym.withdraw(1)
    expect refusal("update need set is_withdrawn = false")
      .contains("need_gets_no_more_than_it_lacks")
  })
}

test "the database gives goods only to a need in the shipment's request, and at its own site" {
  with_server(() => {
    world = set_up()
    for forgery in [
      Forgery { need_id: 2 },
      Forgery { need_id: 3, to_id: world.hall.id },
      Forgery { need_id: world.gym.ask(world.blankets, 10) },
      Forgery { to_id: world.school.id },
      Forgery { still_unmet: 7 },
    ] {
      expect forgery.refusal().contains("handover_follows_the_links")
    }

    expect Forgery {}.refusal() == "it was accepted"
    expect refusal("update handover set to_id = {world.school.id}").contains("handover_only_loses")
  })
}

test "the database has goods go through each office that holds the need" {
  with_server(() => {
    world = set_up()
    region = world.region.combine(Combining { request_ids: [1] }).int_at("id")
    _ = world.region.deliver(region, 1)

    // Neither the north's other request nor its need is in that delivery.
    strays: List<(Int, Int, Int?, Int?)> = [
      (world.region.id, world.north.id, none, 2),
      (world.north.id, world.gym.id, 2, none),
    ]
    for (office_id, to_id, need_id, part_id) in strays {
      expect refusal("""
        insert into handover (shipment_id, office_id, to_id, need_id, part_id, units, still_unmet)
        values (1, {office_id}, {to_id}, {need_id}, {part_id}, 0, 10)
        """)
        .contains("handover_follows_the_links")
    }
  })
}

test "the database refuses a shipment that holds goods back, or doesn't fit its request" {
  with_server(() => {
    world = set_up()
    for forgery in [
      Forgery { left_over: 1 },
      Forgery { source: "stock", units: 10, still_unmet: 0, left_over: 1 },
      Forgery { item_id: create_item("tent", 1).int_at("id") },
    ] {
      expect forgery.refusal().contains("shipment_fits_its_request")
    }

    _ = world.region.combine(Combining { request_ids: [1] })
    _ = world.north.fill(1, 10)
    counted_above = Forgery { units: 0, still_unmet: 0, left_over: 1 }
    expect counted_above.refusal().contains("shipment_fits_its_request")
  })
}

// Records a delivery to request 1 that's all left over, and returns why it's refused.
fn surplus_at(office_id: Int) -> Text {
  refusal("""
    insert into shipment
      (request_id, office_id, item_id, source, quantity, distributed, left_over, key_hash)
    values (1, {office_id}, 1, 'delivery', 5, 0, 5, {Random.bytes(16)})
    """)
}

test "the database takes a shipment only from its request's office, and until that's closed" {
  with_server(() => {
    world = set_up()
    _ = world.north.fill(1, 10)
    expect surplus_at(world.south.id).contains("shipment_fits_its_request")
    expect surplus_at(world.north.id) == "it was accepted"
    _ = world.north.close(1)
    expect surplus_at(world.north.id).contains("shipment_fits_its_request")
  })
}

// How many units of the gym's each table counts as lost.
data Correction {
  shipment: Int = 1,
  list: Int = 1,
  entry: Int = 1,
  need: Int = 1,
  request: Int = 1,
}

fn Correction.of(lost: Int) -> Correction {
  Correction { shipment: lost, list: lost, entry: lost, need: lost, request: lost }
}

fn Correction.refusal(self) -> Text {
  refusal("""
    with shipped as (
      update shipment set distributed = distributed - {@shipment}, missing = missing + {@shipment}),
    listed as (update distribution_list set missing = missing + {@list}),
    handed as (update handover set missing = missing + {@entry} where {@entry} <> 0),
    counted as (update need set received = received - {@need} where id = 1)
    update request set unmet = unmet + {@request} where id = 1
    """)
}

test "the database has a loss counted everywhere, and never undone" {
  with_server(() => {
    world = set_up()
    _ = world.north.deliver(1, 4)
    expect Correction { shipment: 0 }.refusal().contains("sites_hold_what_is_distributed")
    expect Correction { list: 0 }.refusal().contains("office_passes_on_what_it_has")
    expect Correction { need: 0, request: 0 }.refusal().contains("received_adds_up")
    expect Correction { request: 0 }.refusal().contains("unmet_adds_up")
    expect Correction { entry: 5 }.refusal().contains("loses_only_what_it_got")

    expect Correction.of(3).refusal() == "it was accepted"
    expect Correction.of(-1).refusal().contains("only_loses")
    expect world.received() == [1, 0, 0]
    expect column(world.north.get("/shipments"), "missing") == [3]
    list = world.north.get("/distribution-lists/1")
    expect list.int_at("missing") == 3 and column(list, "missing", "entries") == [3]
  })
}

test "the database has nothing missing from a new shipment, and keeps its quantity" {
  with_server(() => {
    world = set_up()
    expect refusal("""
      insert into shipment
        (request_id, office_id, item_id, source, quantity, distributed, left_over, missing, key_hash)
      values (1, 2, 1, 'delivery', 5, 0, 0, 5, 'key')
      """)
      .contains("shipment_starts_whole")

    _ = world.north.deliver(1, 12)
    expect refusal("update shipment set quantity = 10, left_over = 0")
      .contains("shipment_only_loses")
  })
}

test "the database lets no place hold more than arrived, and no receipt be raised or undone" {
  with_server(() => {
    world = set_up()
    _ = world.north.deliver(1, 12)
    for place in [world.north, world.gym] {
      expect refusal(
        "update consignment set due = due - 1, is_confirmed = true where place_id = {place.id}"
      ).contains("nobody_holds_more_than_arrived")
    }

    _ = world.gym.confirm(1, 5)
    expect refusal("update consignment set due = units").contains("receipt_is_never_raised")
    expect refusal("update consignment set is_confirmed = false")
      .contains("receipt_is_never_raised")
  })
}

// Reopens request 1, and has it hold the need with this id. Returns why that's refused.
fn reopening(need_id: Int?, unmet: Int) -> Text {
  refusal("""
    with held as (update need set request_id = 1 where id = {need_id})
    update request set is_closed = false, unmet = {unmet} where id = 1
    """)
}

test "the database reopens a request only with its lines, and takes none from another" {
  with_server(() => {
    world = set_up()
    _ = world.north.close(1)
    expect reopening(none, 0).contains("held_until_closed")

    again = world.north.combine(Combining { need_ids: [1], from_stock: 10 }).int_at("id")
    expect reopening(1, 0).contains("held_until_closed")
    _ = world.north.close(again)
    expect reopening(1, 10).contains("unmet_adds_up")
    expect reopening(1, 0) == "it was accepted"
  })
}

test "the database lets no request hold a closed one" {
  with_server(() => {
    world = set_up()
    region = world.region.combine(Combining { request_ids: [1] }).int_at("id")
    _ = [world.region.close(region), world.north.close(1)]
    expect refusal("""
      with held as (update request set parent_id = {region} where id = 1)
      update request set is_closed = false where id = {region}
      """)
      .contains("closed_is_loose")
  })
}

test "a shipment has one entry at most for each need and request, and places don't share a token" {
  with_server(() => {
    world = create_world()
    _ = world.region.deliver(world.request_blankets().region, 30)
    expect refusal("""
      insert into handover (shipment_id, office_id, to_id, need_id, units, still_unmet)
      select shipment_id, office_id, to_id, need_id, 0, still_unmet from handover where need_id = 1
      """)
      .contains("handover_for_need")
    expect refusal("""
      insert into handover (shipment_id, office_id, to_id, part_id, units, still_unmet)
      select shipment_id, office_id, to_id, part_id, 0, still_unmet from handover where part_id = 1
      """)
      .contains("handover_for_part")
    expect refusal("update place set token_hash = 'same'").contains("place_token_hash_key")
  })
}
