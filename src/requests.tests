import keys
import server/scenarios
import ./scene { Combining, column, create_ladder, create_world, with_server }

with scenarios
with Keys, keys.KeyChecks = scene.test_keys()

test "a request shows what it rolled together, and leads back to the sites" {
  with_server(() => {
    world = create_world()
    chain = world.request_blankets()
    region = world.region.get("/requests/{chain.region}")
    expect region.int_at("asked") == 120 and region.text_at("status") == "open"
    expect column(region, "request_id", "lines") == [chain.north, chain.south]
    expect column(region, "quantity", "lines") == [60, 60]

    north = world.region.get("/requests/{chain.north}")
    expect column(north, "need_id", "lines") == [chain.school, chain.gym]

    traced = world.region.get("/requests/{chain.region}/needs")
    expect column(traced, "id") == [chain.school, chain.gym, chain.hall]
    expect column(world.region.get("/requests/{chain.south}/needs"), "id") == [chain.hall]
  })
}

test "an office can list what's waiting for it" {
  with_server(() => {
    world = create_world()
    _ = world.request_blankets()
    (gym, hall) = (world.gym.ask(world.blankets, 1), world.hall.ask(world.blankets, 1))
    expect column(world.region.get("/needs?waiting_at={world.north.id}"), "id") == [gym]
    expect column(world.north.get("/needs?waiting_at={world.south.id}"), "id") == []

    south = world.south.combine(Combining { need_ids: [hall] }).int_at("id")
    expect column(world.region.get("/requests?waiting_at={world.region.id}"), "id") == [south]
  })
}

test "a need that's met or withdrawn isn't waiting, but a closed request's shortfall is" {
  with_server(() => {
    world = create_world()
    (met, short) = (world.school.ask(world.blankets, 5, "urgent"), world.gym.ask(world.blankets, 5))
    _ = world.gym.withdraw(world.gym.ask(world.blankets, 5))
    north = world.north.combine(Combining { need_ids: [met, short] }).int_at("id")
    _ = world.north.deliver(north, 7)
    path = "/needs?waiting_at={world.north.id}"
    expect column(world.north.get(path), "id") == []

    _ = world.north.close(north)
    expect column(world.north.get(path), "id") == [short]
  })
}

test "a request that's filled or closed isn't waiting, but one that's let go is" {
  with_server(() => {
    world = create_world()
    [filled, closed, short] = List.filled_by(3, _ => {
      world.north.combine(Combining { need_ids: [world.gym.ask(world.blankets, 5)] }).int_at("id")
    }) else panic("there are three")

    _ = world.north.deliver(filled, 5)
    _ = world.north.close(closed)
    _ = world.north.deliver(short, 4)
    path = "/requests?waiting_at={world.region.id}"
    expect column(world.region.get(path), "id") == [short]

    region = world.region.combine(Combining { request_ids: [short] }).int_at("id")
    expect column(world.region.get(path), "id") == []
    _ = world.region.close(region)
    expect column(world.region.get(path), "id") == [short]
  })
}

test "a request is seen by its office and those over it" {
  with_server(() => {
    world = create_world()
    chain = world.request_blankets()
    expect column(world.north.get("/requests"), "id") == [chain.north]
    expect column(world.region.get("/requests?status=open&item_id=1"), "id").size == 3
    expect column(world.region.get("/requests?office_id={world.south.id}"), "id") == [chain.south]
    expect column(world.region.get("/requests?status=filled"), "id") == []
    for outsider in [world.south, world.gym] {
      expect outsider.get("/requests/{chain.north}").status() == 404
      expect outsider.get("/requests/{chain.north}/needs").status() == 404
    }
  })
}

test "a request leads back to the sites at every level under it" {
  with_server(() => {
    rungs = create_ladder()
    for at, rung in rungs {
      traced = rung.office.get("/requests/{rung.request_id}/needs")
      expect column(traced, "id") == rungs[..at + 1].map(below => below.need_id)
    }

    all = rungs[4].office.get("/requests")
    expect column(all, "asked") == [12, 36, 72, 120, 180]
    expect column(all, "unmet") == [10, 30, 60, 100, 150]
    expect column(all, "lines_in_all") == [1, 3, 5, 7, 9]
  })
}
