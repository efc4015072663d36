import keys
import server/scenarios
import ./scene { Combining, Party, admin, column, create_world, with_old_delivery, with_server }

with scenarios
with Keys, keys.KeyChecks = scene.test_keys()

// The place and the units of each consignment that this party finds.
fn Party.consigned(self, query: Str = "") -> List<(Int, Int)> {
  found = @get("/consignments?{query}")
  (place_ids, listed) = (column(found, "place_id"), column(found, "units"))
  expect column(found, "due") == listed
  List.filled_by(listed.size, at => (place_ids[at], listed[at]))
}

test "a shipment has a consignment for its office, and for each place that gets any units" {
  with_server(() => {
    world = create_world()
    chain = world.request_blankets()
    (region, north, south) = (world.region.id, world.north.id, world.south.id)
    (school, gym, hall) = (world.school.id, world.gym.id, world.hall.id)
    _ = world.north.fill(chain.north, 1)
    expect world.region.consigned() == [(north, 1), (school, 1)]

    _ = world.region.deliver(chain.region, 120)
    expect world.region.consigned("shipment_id=2")
      == [(region, 120), (north, 49), (south, 50), (school, 39), (gym, 10), (hall, 50)]

    _ = world.region.deliver(chain.region, 12)
    expect world.region.consigned("shipment_id=3") == [(region, 12)]
  })
}

test "a place has one consignment, however many entries it has" {
  with_server(() => {
    world = create_world()
    request_ids = [10, 20].map(quantity => {
      world.north.combine(Combining { need_ids: [world.gym.ask(1, quantity)] }).int_at("id")
    })

    _ = world.region.combine(Combining { request_ids, from_stock: 9 })
    expect world.north.consigned() == [(world.north.id, 9), (world.gym.id, 9)]
  })
}

test "consignments are seen by their place and those over it, filtered and paged" {
  with_server(() => {
    world = create_world()
    _ = world.region.deliver(world.request_blankets().region, 60)
    expect world.gym.consigned() == [(world.gym.id, 6)]
    expect world.south.consigned() == [(world.south.id, 30), (world.hall.id, 30)]
    expect world.south.consigned("place_id={world.gym.id}") == []
    expect world.region.consigned("place_id={world.gym.id}") == [(world.gym.id, 6)]
    expect world.region.consigned("is_confirmed=true") == []
    expect world.region.consigned("is_confirmed=false").size == 6

    first = admin().get("/consignments?limit=4")
    expect column(first, "id") == [1, 2, 3, 4]
    expect column(admin().get("/consignments?after={first.text_at("next")}"), "id") == [5, 6]
  })
}

test "a delivery that an older build recorded has its consignments" {
  with_old_delivery(() => {
    found = admin().get("/consignments?is_confirmed=false&shipment_id=1")
    expect column(found, "place_id") == [1, 2, 3, 4]
    expect column(found, "units") == [30, 30, 20, 10] and column(found, "due") == [30, 30, 20, 10]
    expect column(found, "item_id") == [1, 1, 1, 1]
    expect column(admin().get("/shipments"), "missing") == [0]
  })
}
