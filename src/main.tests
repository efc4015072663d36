// Tests of all the routes together.
import json
import keys
import sql
import server/access_test { Customer }
import server/db { Schema }
import server/request_search
import server/scenarios
import server/test_db
import ./scene { Combining, admin, create_item, create_office, create_site, with_server }

with scenarios
with Keys, keys.KeyChecks = scene.test_keys()

// A region, a district and a site, which have been through everything once.
fn set_up_region(name: Str) -> Customer {
  item_id = create_item("item {admin().get("/items").int_at("items.size")}", 2).int_at("id")
  region = create_office("{name} region")
  district = create_office("{name} district", region)
  site = create_site("{name} site", district)

  body = json.object().put("item_id", item_id).put("quantity", 9).put("urgency", "urgent")
  first = site.client.post("/needs", body.put("is_additional", false).finish()).int_at("id")
  need_ids: List<Int> = [first, site.ask(item_id, 4)]
  part = district.combine(Combining { item_id, need_ids, from_stock: 1 }).int_at("id")
  other = district.combine(Combining { item_id, need_ids: [site.ask(item_id, 3)] }).int_at("id")
  whole =
    region.combine(Combining { item_id, request_ids: [part, other], carton_size: 5 }).int_at("id")
  delivery = region.deliver(whole, 4).int_at("id")
  _ = district.confirm(delivery, 1)  // The access test tries 1, and a receipt can't be raised.
  _ = district.fill(part, 1)
  _ = site.change(first, 8, "critical")
  _ = site.withdraw(site.ask(item_id, 2))
  ended = district.combine(Combining { item_id, need_ids: [site.ask(item_id, 3)] }).int_at("id")
  _ = [district.close(ended), district.reopen(ended), district.close(ended)]
  Customer { people: [region.client, district.client, site.client] }
}

// The access test knows a record by its number. If ids began at 1, it would take one region's
// quantity of 9 for the other's need 9.
fn with_large_ids(steps: fn()) {
  inserts: List<Sql> = [
    "select setval('need_id_seq', 1000), setval('request_id_seq', 2000)",
    "select setval('shipment_id_seq', 3000), setval('consignment_id_seq', 4000)",
  ]
  test_db.run(main, database.Migrations.steps, inserts: inserts, steps)
}

// This finds each route by itself, and fails if one region can see or change another's records.
test "each route keeps regions apart" {
  set_time_limit(10m)
  access_test.run(with_large_ids, set_up_region, [
    :shared("/items"),
    :shared_input("POST /needs", "item_id"),
    :untested("POST /places"),  // Only the admin can call these, as places.tests checks.
    :untested("POST /places/:id/token"),
  ])
}

test "no sequence of requests breaks a rule of the database" (seed: request_search.Seed) {
  set_time_limit(10m)
  request_search.run(with_server, seed, set_up_region)
}
