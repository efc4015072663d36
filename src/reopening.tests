// The school, the gym and the hall are the ticket's A, B and C, and the north and the south are its
// D and E.
import keys
import tasks
import server/scenarios { Reply }
import ./scene {
  Combining, Party, World, admin, all_records, column, create_ladder, create_world, sign_in_as, why,
  with_old_close, with_server,
}

with scenarios
with Keys, keys.KeyChecks = scene.test_keys()

// The ids of the needs and of the requests that the office could combine now.
fn Party.waiting(self) -> (List<Int>, List<Int>) {
  (column(@get("/needs?waiting_at={@id}"), "id"), column(@get("/requests?waiting_at={@id}"), "id"))
}

// Tries to reopen the request, and checks that nothing changed.
fn Party.refused_reopening(self, request_id: Int) -> Reply {
  before = all_records()
  reply = @reopen(request_id)
  expect all_records() == before
  reply
}

// The north's request 1 holds the school's need 1 and the gym's need 2.
fn World.combine_north(self, school: Int, gym: Int, from_stock: Int = 0) {
  need_ids: List<Int> = [@school.ask(1, school, "urgent"), @gym.ask(1, gym, "urgent")]
  expect @north.combine(Combining { need_ids, from_stock }).int_at("id") == 1
}

// The north's request is 1, the south's 2 and the region's 3.
fn World.combine_all(self) {
  @combine_north(60, 40)
  _ = @south.combine(Combining { need_ids: [@hall.ask(1, 50, "urgent")] })
  expect @region.combine(Combining { request_ids: [1, 2] }).int_at("id") == 3
}

test "a reopened request takes the truck that it had refused, and uses no stock again" {
  with_server(() => {
    world = create_world()
    world.combine_north(40, 20, from_stock: 6)
    _ = world.north.deliver(1, 24)
    _ = world.north.close(1)
    expect world.received() == [20, 10]
    expect why(world.north.deliver(1, 12, key: "truck")) == (409, "closed")

    request = world.north.reopen(1)
    expect request.status() == 200 and request.text_at("status") == "open"
    expect ["id", "unmet", "from_stock", "asked", "rounding"].map(field => request.int_at(field))
      == [1, 30, 6, 60, 6]
    expect column(world.north.get("/shipments?request_id=1"), "quantity") == [6, 24]
    expect world.north.waiting() == ([], []) and world.received() == [20, 10]

    expect world.north.deliver(1, 12, key: "truck").status() == 201
    expect world.received() == [20 + 8, 10 + 4]
  })
}

test "a region holds its districts' requests again, less what they've had since" {
  with_server(() => {
    world = create_world()
    world.combine_all()
    _ = world.region.close(3)
    _ = world.north.deliver(1, 30)
    expect world.received() == [18, 12, 0]

    request = world.region.reopen(3)
    expect request.int_at("unmet") == 120 and request.int_at("asked") == 168
    expect [1, 2].map(id => world.region.get("/requests/{id}").int_at("parent_id")) == [3, 3]
    expect world.region.waiting() == ([], [])
    expect why(world.north.deliver(1, 30)) == (409, "already_combined")
    _ = world.region.deliver(3, 60)
    expect world.received() == [18 + 18, 12 + 12, 30]
  })
}

test "what's unmet follows the receipts, changes and withdrawals since the close" {
  with_server(() => {
    world = create_world()
    world.combine_north(40, 20)
    _ = world.north.deliver(1, 30)
    expect world.north.close(1).int_at("unmet") == 30
    _ = [world.school.confirm(1, 5), world.school.change(1, 30), world.gym.withdraw(2)]

    expect world.north.reopen(1).int_at("unmet") == 25
    held = world.north.get("/requests/1/needs")
    expect column(held, "id") == [1, 2] and column(held, "received") == [5, 10]
    expect held.json_at("items.1.is_withdrawn") == "true"
  })
}

test "a request whose needs are met reopens as filled, and a loss opens it" {
  with_server(() => {
    world = create_world()
    need_ids: List<Int> = [world.school.ask(1, 10, "urgent")]
    _ = world.north.combine(Combining { need_ids, from_stock: 10 })
    _ = world.north.close(1)
    filled = world.north.reopen(1)
    expect filled.text_at("status") == "filled" and filled.int_at("unmet") == 0
    expect world.received() == [10]

    _ = world.school.confirm(1, 4)
    short = world.north.get("/requests/1")
    expect short.text_at("status") == "open" and short.int_at("unmet") == 6
    expect world.north.waiting() == ([], [])
  })
}

test "a reopened request takes in no newer need, and can be passed up" {
  with_server(() => {
    world = create_world()
    _ = world.north.combine(Combining { need_ids: [world.school.ask(1, 40, "urgent")] })
    _ = world.north.close(1)
    newer = world.gym.ask(1, 10, "urgent")

    expect world.north.reopen(1).int_at("unmet") == 40
    expect world.north.waiting() == ([newer], []) and world.region.waiting() == ([], [1])
    expect world.region.combine(Combining { request_ids: [1] }).int_at("combined") == 48
  })
}

test "only its own office reopens a request, and only when it's closed" {
  with_server(() => {
    world = create_world()
    _ = world.north.combine(Combining { need_ids: [world.school.ask(1, 40, "urgent")] })
    _ = world.north.close(1)
    others = [world.region, world.south, world.school, Party { id: 0, client: admin() }]
    expect others.map(other => other.refused_reopening(1).status()) == [404, 404, 403, 403]
    expect world.north.refused_reopening(2).status() == 404
    expect world.north.get("/requests/1").text_at("status") == "closed"

    expect world.north.reopen(1).status() == 200
    expect why(world.north.refused_reopening(1)) == (409, "not_closed")
    expect world.north.close(1).status() == 200 and world.north.reopen(1).status() == 200
    expect world.north.fill(1, 40).status() == 201
    expect why(world.north.refused_reopening(1)) == (409, "not_closed")
  })
}

test "a need that was combined again stays in one request, even if it lacks nothing" {
  with_server(() => {
    world = create_world()
    world.combine_north(40, 20)
    _ = world.north.close(1)
    from_stock = each(0, 20)
    _ = world.north.combine(Combining { need_ids: [2], from_stock })
    expect why(world.north.refused_reopening(1)) == (409, "already_combined")

    _ = world.north.close(2)
    expect world.north.reopen(1).int_at("unmet") == 60 - from_stock
    expect why(world.north.refused_reopening(2)) == (409, "already_combined")
  })
}

test "a lower request that was combined again stays in one request, even if it's filled" {
  with_server(() => {
    world = create_world()
    world.combine_all()
    _ = world.region.close(3)
    from_stock = each(0, 50)
    _ = world.region.combine(Combining { request_ids: [2], from_stock })
    expect why(world.region.refused_reopening(3)) == (409, "already_combined")

    _ = world.region.close(4)
    expect world.region.reopen(3).int_at("unmet") == 150 - from_stock
  })
}

test "a lower request that was closed has to be reopened first, by its own office" {
  with_server(() => {
    world = create_world()
    world.combine_all()
    _ = world.region.close(3)
    delivered = each(20, 50)
    _ = [world.south.deliver(2, delivered), world.south.close(2)]
    expect why(world.region.refused_reopening(3)) == (409, "lower_request_closed")

    _ = world.hall.confirm(1, delivered - 5)
    _ = world.south.combine(Combining { need_ids: [3] })
    expect why(world.region.refused_reopening(3)) == (409, "lower_request_closed")

    expect world.south.close(4).status() == 200 and world.south.reopen(2).status() == 200
    expect world.region.reopen(3).int_at("unmet") == 150 - delivered + 5
  })
}

test "closing requests and reopening them straight away leaves everything as it was" {
  with_server(() => {
    rungs = create_ladder()
    top = rungs[4]
    _ = top.office.deliver(top.request_id, each(75, 200))
    _ = [
      rungs[0].site.withdraw(1),
      rungs[1].site.confirm(1, 3),
      rungs[2].site.change(3, urgency: "urgent"),
    ]
    before = all_records()
    for depth in 1..=5 {
      upper = rungs.last_items(depth)
      for rung in reverse upper { expect rung.office.close(rung.request_id).status() == 200 }
      for rung in upper { expect rung.office.reopen(rung.request_id).status() == 200 }
      expect all_records() == before
    }
  })
}

test "a request that an older build closed reopens like any other" {
  with_old_close(() => {
    region = sign_in_as("region", 1)
    expect region.get("/requests/4").text_at("status") == "closed"
    expect region.reopen(4).int_at("unmet") == 35
    expect region.deliver(4, 36).int_at("left_over") == 1
    expect column(region.get("/needs"), "received") == [40, 20, 5]
  })
}

test "what's lost, withdrawn or filled as a request reopens is counted in it once" {
  set_time_limit(5m)
  with_server(() => {
    world = create_world()
    world.combine_all()
    _ = [world.region.deliver(3, 75), world.region.close(3)]
    id = world.school.consignment(1).int_at("items.0.id")
    statuses = simulate(only: [], () => tasks.map_index(4, turn => match turn {
      0 => world.school.send_receipt(id, 10).status()
      1 => world.region.reopen(3).status()
      2 => world.gym.withdraw(2).status()
      else => world.south.fill(2, 5).status()
    }))

    expect statuses == [200, 200, 200, 201] and world.received() == [10, 20, 30]
    expect column(world.region.get("/requests"), "unmet") == [50, 20, 70]
  })
}

test "whatever fails, a request is reopened whole or not at all" {
  set_time_limit(5m)
  with_server(() => {
    world = create_world()
    world.combine_all()
    unclosed = all_records()
    _ = world.region.close(3)
    closed = all_records()
    _ = simulate(() => world.region.reopen(3))
    expect [closed, unclosed].has(all_records())
    _ = world.region.reopen(3)
    expect all_records() == unclosed
  })
}
