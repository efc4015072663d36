import keys
import tasks
import server/scenarios
import ./scene { Combining, column, create_ladder, create_world, why, with_server }

with scenarios
with Keys, keys.KeyChecks = scene.test_keys()

test "a need that becomes critical is met from the order that it's already in" {
  with_server(() => {
    world = create_world()
    school = world.school.ask(world.blankets, 60, "routine")
    gym = world.gym.ask(world.blankets, 60, "urgent")
    north = world.north.combine(Combining { need_ids: [school, gym] })
    expect north.int_at("asked") == 120

    changed = world.school.change(school, urgency: "critical")
    expect changed.status() == 200 and changed.int_at("id") == school
    expect changed.int_at("request_id") == north.int_at("id")
    expect changed.text_at("urgency") == "critical"
      and changed.text_at("first_urgency") == "routine"
    expect column(world.north.get("/needs?waiting_at={world.north.id}"), "id") == []

    _ = world.north.deliver(north.int_at("id"), 72)
    expect world.received() == [60, 12]
  })
}

test "a need may be lowered as far as what it has received, and later shipments go by that" {
  with_server(() => {
    world = create_world()
    need_ids = [world.school, world.gym].map(site => site.ask(world.blankets, 100, "urgent"))
    school = need_ids[0]
    north = world.north.combine(Combining { need_ids }).int_at("id")
    region = world.region.combine(Combining { request_ids: [north] }).int_at("id")
    _ = world.region.deliver(region, 80)
    expect world.received() == [40, 40]
    first_lists = [1, 2].map(id => world.region.get("/distribution-lists/{id}").json_at("entries"))

    lowered = world.school.change(school, 50)
    expect lowered.status() == 200 and lowered.int_at("first_quantity") == 100
    expect lowered.int_at("received") == 40 and lowered.int_at("unmet") == 10
    expect column(world.region.get("/requests"), "unmet") == [70, 70]
    expect column(world.region.get("/requests"), "asked") == [204, 204]
    expect [1, 2].map(id => world.region.get("/distribution-lists/{id}").json_at("entries"))
      == first_lists
    second = world.region.deliver(region, 45)
    expect world.north.handovers(second.int_at("id")) == [("school", 2), ("gym", 43)]

    before = ["/needs", "/requests"].map(path => world.region.get(path).body)
    expect why(world.school.change(school, 41)) == (409, "already_received")
    expect why(world.school.change(school, 51, "critical")) == (409, "more_than_asked")
    expect world.school.change(school, 0).status() == 400
    expect world.school.change(school).status() == 400
    expect world.school.change(school, urgency: "soon").status() == 400
    expect ["/needs", "/requests"].map(path => world.region.get(path).body) == before

    expect world.school.change(school, 42).int_at("unmet") == 0
    expect column(world.region.get("/requests"), "unmet") == [17, 17]
    last = world.region.deliver(region, 24)
    expect world.north.handovers(last.int_at("id")) == [("gym", 17)]
    expect last.int_at("left_over") == 7
  })
}

test "what's given up isn't passed up, and a need that's withdrawn can't be changed" {
  with_server(() => {
    world = create_world()
    school = world.school.ask(world.blankets, 50, "urgent")
    north = world.north.combine(Combining { need_ids: [school] })
    expect north.int_at("asked") == 60
    expect world.school.change(school, 30).status() == 200
    region = world.region.combine(Combining { request_ids: [north.int_at("id")] })
    expect region.int_at("combined") == 40 and region.int_at("asked") == 48

    expect world.gym.change(school, 20).status() == 404
    expect world.north.change(school, 20).status() == 403
    _ = world.school.withdraw(school)
    expect why(world.school.change(school, 20)) == (409, "withdrawn")
    expect why(world.school.change(school, urgency: "critical")) == (409, "withdrawn")
  })
}

test "what's given up comes off every request above once, but not off one that's closed" {
  with_server(() => {
    rungs = create_ladder()
    top = rungs[4].office
    _ = top.close(rungs[4].request_id)
    for _ in 0..2 {
      expect rungs[0].site.change(rungs[0].need_id, 3).status() == 200
      expect column(top.get("/requests"), "unmet") == [3, 23, 53, 93, 150]
    }
  })
}

test "a need keeps its age when its urgency goes up or down" {
  with_server(() => {
    world = create_world()
    school = world.school.ask(world.blankets, 5, each("routine", "critical"))
    need_ids: List<Int> = [school, world.gym.ask(world.blankets, 5, "urgent")]
    north = world.north.combine(Combining { need_ids }).int_at("id")
    _ = world.school.change(school, urgency: "urgent")
    _ = world.north.deliver(north, 3)
    expect world.received() == [2, 1]
  })
}

test "a need that's lowered as a delivery arrives never has more than it now asks for" {
  set_time_limit(5m)
  with_server(() => {
    world = create_world()
    chain = world.request_blankets()
    replies = simulate(only: [], () => tasks.map_index(2, turn => {
      if turn == 0 {
        world.school.change(chain.school, 10)
      } else {
        world.region.deliver(chain.region, 70)
      }
    }))

    is_lowered_first = replies[0].status() == 200
    expect is_lowered_first or why(replies[0]) == (409, "already_received")
    expect world.received() == if is_lowered_first { [10, 10, 50] } else { [28, 7, 35] }
    expect world.region.get("/requests/{chain.region}").int_at("unmet")
      == if is_lowered_first { 0 } else { 30 }
  })
}
