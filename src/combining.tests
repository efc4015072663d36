import keys
import tasks
import server/scenarios
import ./scene { Combining, create_item, create_world, refusal, with_server }

with scenarios
with Keys, keys.KeyChecks = scene.test_keys()

test "each office rounds up what it was asked for, and the real need is kept" {
  with_server(() => {
    world = create_world()
    need_ids: List<Int> = [world.school.ask(world.blankets, 20), world.gym.ask(world.blankets, 5)]
    north = world.north.combine(Combining { need_ids })
    expect north.int_at("combined") == 25 and north.int_at("asked") == 36

    hall = world.hall.ask(world.blankets, 7)
    south = world.south.combine(Combining { need_ids: [hall], carton_size: 1 })
    expect south.int_at("asked") == 7

    request_ids: List<Int> = [north.int_at("id"), south.int_at("id")]
    region = world.region.combine(Combining { request_ids, carton_size: 50 })
    expect region.int_at("combined") == 43 and region.int_at("asked") == 50
    expect region.int_at("unmet") == 32 and region.int_at("rounding") == 18
    expect world.hall.get("/needs/{hall}").int_at("request_id") == south.int_at("id")
  })
}

test "an office combines only what it was asked for, of one item" {
  with_server(() => {
    world = create_world()
    tents = create_item("tent", 1).int_at("id")
    (gym, hall) = (world.gym.ask(world.blankets, 5), world.hall.ask(world.blankets, 5))
    refused: List<List<Int>> = [
      [],
      [gym, gym],
      [gym, hall],
      [gym, 99],
      [gym, world.gym.ask(tents, 1)],
    ]
    for need_ids in refused {
      expect world.north.combine(Combining { need_ids }).status() == 400
    }

    expect world.region.combine(Combining { need_ids: [gym] }).status() == 400
    expect world.gym.combine(Combining { need_ids: [gym] }).status() == 403

    north = world.north.combine(Combining { need_ids: [gym] }).int_at("id")
    expect world.north.combine(Combining { request_ids: [north] }).status() == 400
    expect world.south.combine(Combining { request_ids: [north] }).status() == 400
  })
}

test "when clerks combine the same thing at once, only one of them does" {
  with_server(() => {
    world = create_world()
    gym = world.gym.ask(world.blankets, 5)
    districts = tasks.map_index(3, _ => world.north.combine(Combining { need_ids: [gym] }))
    expect districts.map(reply => reply.status()).sorted() == [201, 409, 409]

    north = world.gym.get("/needs/{gym}").int_at("request_id")
    regions = tasks.map_index(3, _ => world.region.combine(Combining { request_ids: [north] }))
    expect regions.count(reply => reply.status() == 201) == 1
    expect regions.count(reply => reply.contains("already_combined")) == 2
  })
}

test "the database keeps a need in its open request" {
  with_server(() => {
    world = create_world()
    for site in [world.school, world.gym] {
      _ = world.north.combine(Combining { need_ids: [site.ask(world.blankets, 5)] })
    }

    second_line: Sql =
      "insert into line (request_id, place_id, need_id, quantity) values (2, 4, 1, 5)"
    expect refusal(second_line).contains("held_until_closed")
    expect refusal("update need set request_id = 3 - id").contains("held_until_closed")
    expect refusal("update request set is_closed = true").contains("held_until_closed")
    expect refusal("update request set unmet = 4").contains("unmet_adds_up")
  })
}
