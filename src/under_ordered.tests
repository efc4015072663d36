// The school and the gym are the ticket's A and B, the north is its D and the region its R.
import keys
import server/scenarios
import ./scene {
  Combining, Party, admin, column, create_world, sign_in_as, with_old_receipt, with_server,
}

with scenarios
with Keys, keys.KeyChecks = scene.test_keys()

// The request's `unmet` and its `under_ordered`.
fn Party.shortfall(self, request_id: Int) -> (Int, Int) {
  request = @get("/requests/{request_id}")
  (request.int_at("unmet"), request.int_at("under_ordered"))
}

fn Party.under_ordered_ids(self, is_under_ordered: Bool) -> List<Int> {
  column(@get("/requests?is_under_ordered={is_under_ordered}"), "id")
}

test "stock that's lost shows on the top request, until it's ordered" {
  with_server(() => {
    world = create_world()
    need_ids: List<Int> = [world.school.ask(1, 40, "urgent")]
    for made in [
      world.north.combine(Combining { need_ids, from_stock: 28 }),
      world.region.combine(Combining { request_ids: [1] }),
    ] {
      expect made.int_at("asked") == 12 and made.int_at("under_ordered") == 0
    }

    _ = world.school.confirm(1, 0)
    expect world.north.shortfall(1) == (40, 0) and world.region.shortfall(2) == (40, 28)
    expect world.region.under_ordered_ids(true) == [2] and world.north.under_ordered_ids(true) == []
    expect world.region.under_ordered_ids(false) == [1]

    expect world.region.close(2).int_at("under_ordered") == 0
    expect world.north.shortfall(1) == (40, 28)
    expect world.region.combine(Combining { request_ids: [1] }).int_at("asked") == 48
    expect column(world.region.get("/requests"), "under_ordered") == [0, 0, 0]
  })
}

test "what didn't reach the office is still to come, but what's lost under it isn't" {
  with_server(() => {
    world = create_world()
    north = world.north
    need_ids: List<Int> = [world.school.ask(1, 40, "urgent"), world.gym.ask(1, 20, "urgent")]
    expect north.combine(Combining { need_ids }).int_at("asked") == 60
    _ = north.deliver(1, 48)
    _ = north.confirm(1, 36)
    expect north.shortfall(1) == (24, 0)
    _ = world.school.confirm(1, 14)
    expect north.shortfall(1) == (34, 10)
    _ = north.deliver(1, 24)
    expect north.shortfall(1) == (10, 10)
    _ = north.fill(1, 4)
    expect north.shortfall(1) == (6, 6)
    expect north.close(1).int_at("under_ordered") == 0
    expect north.reopen(1).int_at("under_ordered") == 6
  })
}

test "rounding covers a small loss" {
  with_server(() => {
    world = create_world()
    need_ids: List<Int> = [world.school.ask(1, 40, "urgent")]
    expect world.north.combine(Combining { need_ids }).int_at("asked") == 48
    _ = world.north.deliver(1, 24)
    _ = world.school.confirm(1, 18)
    expect world.north.shortfall(1) == (22, 0)
    _ = world.school.confirm(1, 10)
    expect world.north.shortfall(1) == (30, 6)
    _ = world.school.change(1, 36)
    expect world.north.shortfall(1) == (26, 2)
  })
}

test "a loss that an older build recorded shows too" {
  with_old_receipt(() => {
    north = sign_in_as("north", 1)
    expect north.shortfall(1) == (30, 6) and north.under_ordered_ids(true) == [1]
  })
}

test "a delivery of more than was asked leaves nothing to come, and its excess covers no loss" {
  with_server(() => {
    world = create_world()
    _ = world.north.combine(Combining { need_ids: [world.school.ask(1, 40)] })
    for _ in 0..2 { _ = world.north.deliver(1, 100_000_000_000_000) }
    expect world.north.shortfall(1) == (0, 0)
    _ = world.school.confirm(1, 35)
    expect world.north.shortfall(1) == (5, 5)
  })
}

test "the requests that are under-ordered can be read a page at a time" {
  with_server(() => {
    world = create_world()
    for arrived in [0, 5, 1] {
      _ = world.north.combine(Combining { need_ids: [world.school.ask(1, 5)], from_stock: 5 })
      _ = world.school.confirm(admin().get("/shipments").int_at("items.size"), arrived)
    }

    path = "/requests?is_under_ordered=true&limit=1"
    first = world.region.get(path)
    second = world.region.get("{path}&after={first.text_at("next")}")
    expect column(first, "under_ordered") + column(second, "under_ordered") == [5, 4]
    expect world.region.get("/requests?is_under_ordered=maybe").status() == 400
  })
}
