import keys
import server/scenarios
import ./scene { Combining, column, create_ladder, create_world, with_server }

with scenarios
with Keys, keys.KeyChecks = scene.test_keys()

test "every office gets a list of what to pass on, and to whom" {
  with_server(() => {
    world = create_world()
    chain = world.request_blankets()
    shipment = world.region.deliver(chain.region, 110).int_at("id")
    expect world.region.handovers(shipment) == [("north", 50), ("south", 50)]
    expect world.north.handovers(shipment) == [("school", 40), ("gym", 10)]
    expect world.south.handovers(shipment) == [("hall", 50)]
    expect column(world.region.get("/shipments?request_id={chain.region}"), "left_over") == [10]
  })
}

test "an office that gets nothing still has a list" {
  with_server(() => {
    world = create_world()
    shipment = world.region.deliver(world.request_blankets().region, 1).int_at("id")
    expect world.north.handovers(shipment) == [("school", 1), ("gym", 0)]
    expect world.south.handovers(shipment) == [("hall", 0)]
  })
}

test "an office with two requests in a shipment has one list" {
  with_server(() => {
    world = create_world()
    request_ids = [world.school, world.gym].map(site => {
      world.north.combine(Combining { need_ids: [site.ask(world.blankets, 10)] }).int_at("id")
    })

    region = world.region.combine(Combining { request_ids }).int_at("id")
    shipment = world.region.deliver(region, 8).int_at("id")
    expect world.region.handovers(shipment) == [("north", 4), ("north", 4)]
    expect world.north.handovers(shipment) == [("school", 4), ("gym", 4)]
  })
}

test "a list is seen by its office and those over it" {
  with_server(() => {
    world = create_world()
    _ = world.region.deliver(world.request_blankets().region, 60)
    [north] = column(world.north.get("/distribution-lists"), "id") else panic("one list")
    expect column(world.region.get("/distribution-lists/{north}"), "still_unmet", "entries")
      == [16, 4]
    expect world.south.get("/distribution-lists/{north}").status() == 404
    expect world.gym.get("/distribution-lists/{north}").status() == 404
    expect column(world.north.get("/shipments"), "id") == []
  })
}

test "a delivery goes down five offices, each with its own site and a lower office" {
  with_server(() => {
    rungs = create_ladder()
    top = rungs[4].office
    shipment = top.deliver(rungs[4].request_id, 75).int_at("id")
    expect rungs.map(rung => rung.office.handovers(shipment)) == [
      [("site 1", 5)],
      [("office 1", 5), ("site 2", 10)],
      [("office 2", 15), ("site 3", 15)],
      [("office 3", 30), ("site 4", 20)],
      [("office 4", 50), ("site 5", 25)],
    ]
    expect column(top.get("/needs"), "received") == [5, 10, 15, 20, 25]
    expect column(top.get("/requests"), "unmet") == [5, 15, 30, 50, 75]
  })
}
