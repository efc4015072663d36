import keys
import tasks
import server/scenarios
import ./scene { Combining, column, create_ladder, create_world, with_server }

with scenarios
with Keys, keys.KeyChecks = scene.test_keys()

test "once a request is closed, its shortfall may be requested again, and nothing more" {
  with_server(() => {
    world = create_world()
    chain = world.request_blankets()
    _ = world.region.deliver(chain.region, 60)
    expect world.north.close(chain.north).contains("already_combined")
    expect world.north.close(chain.region).status() == 404
    expect world.region.close(chain.region).text_at("status") == "closed"
    expect world.north.combine(Combining { need_ids: [chain.gym] }).contains("already_combined")

    expect world.north.close(chain.north).int_at("unmet") == 20
    again = world.north.combine(Combining { need_ids: [chain.school, chain.gym] })
    expect again.int_at("combined") == 20 and again.int_at("asked") == 24
    expect column(world.north.get("/requests/{chain.north}"), "quantity", "lines") == [40, 10]

    region = world.region.combine(Combining { request_ids: [again.int_at("id"), chain.south] })
    expect world.region.deliver(region.int_at("id"), 48).int_at("left_over") == 8
    expect world.received() == [40, 10, 50]
  })
}

test "a closed request takes no goods, and can't be passed up" {
  with_server(() => {
    world = create_world()
    north =
      world.north.combine(Combining { need_ids: [world.gym.ask(world.blankets, 5)] }).int_at("id")
    _ = world.north.close(north)
    for reply in [
      world.north.deliver(north, 1),
      world.north.fill(north, 1),
      world.north.close(north),
    ] {
      expect reply.status() == 409
    }

    expect world.region.combine(Combining { request_ids: [north] }).contains("nothing_unmet")
  })
}

test "a request isn't both closed and passed up" {
  with_server(() => {
    world = create_world()
    north =
      world.north.combine(Combining { need_ids: [world.gym.ask(world.blankets, 5)] }).int_at("id")
    statuses = tasks.map_index(2, turn => {
      if turn == 0 { return world.north.close(north).status() }
      world.region.combine(Combining { request_ids: [north] }).status()
    })

    expect statuses == [200, 409] or statuses == [409, 201]
  })
}

test "a need that's withdrawn gets no more" {
  with_server(() => {
    world = create_world()
    chain = world.request_blankets()
    _ = world.region.deliver(chain.region, 50)
    expect world.gym.withdraw(chain.school).status() == 404
    for _ in 0..2 {
      expect world.school.withdraw(chain.school).int_at("unmet") == 0
    }

    expect column(world.region.get("/requests"), "unmet") == [5, 25, 30]

    expect world.region.deliver(chain.region, 50).int_at("left_over") == 20
    expect world.received() == [20, 10, 50]

    mistake = world.gym.ask(world.blankets, 5000)
    _ = world.gym.withdraw(mistake)
    expect world.north.combine(Combining { need_ids: [mistake] }).contains("nothing_unmet")
  })
}

test "what's withdrawn or filled lower down comes off every request above" {
  with_server(() => {
    rungs = create_ladder()
    top = rungs[4].office
    _ = rungs[0].site.withdraw(rungs[0].need_id)
    expect column(top.get("/requests"), "unmet") == [0, 20, 50, 90, 140]
    _ = rungs[2].office.fill(rungs[2].request_id, 25)
    expect column(top.get("/requests"), "unmet") == [0, 10, 25, 65, 115]

    shipment = top.deliver(rungs[4].request_id, 180)
    expect shipment.int_at("left_over") == 65
    expect column(top.get("/needs"), "received") == [0, 20, 30, 40, 50]
    expect rungs[1].office.handovers(shipment.int_at("id")) == [("site 2", 10)]
    expect column(rungs[0].office.get("/distribution-lists"), "id") == []
  })
}

test "a need that's withdrawn as a delivery arrives gets its whole share or none" {
  set_time_limit(5m)
  with_server(() => {
    world = create_world()
    chain = world.request_blankets()
    replies = simulate(only: [], () => tasks.map_index(2, turn => {
      if turn == 0 {
        world.school.withdraw(chain.school)
      } else {
        world.region.deliver(chain.region, 30)
      }
    }))

    is_withdrawn_first = replies[0].int_at("received") == 0
    expect replies[1].int_at("distributed") == 30
    expect world.received() == if is_withdrawn_first { [0, 5, 25] } else { [12, 3, 15] }
    expect world.region.get("/requests/{chain.region}").int_at("unmet")
      == if is_withdrawn_first { 30 } else { 42 }
  })
}
