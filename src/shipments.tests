import keys
import tasks
import server/scenarios { Reply, move_clock, wait }
import ./scene { Combining, Party, column, create_world, refusal, why, with_server }

with scenarios
with Keys, keys.KeyChecks = scene.test_keys()

test "a short delivery reaches the sites, and the shortfall stays open until the next" {
  with_server(() => {
    world = create_world()
    chain = world.request_blankets()
    first = world.region.deliver(chain.region, 60)
    expect first.int_at("distributed") == 60 and first.int_at("left_over") == 0
    expect world.received() == [24, 6, 30]
    expect column(world.region.get("/requests?status=open"), "unmet") == [20, 20, 40]
    expect world.north.combine(Combining { need_ids: [chain.gym] }).contains("already_combined")

    second = world.region.deliver(chain.region, 60)
    expect second.int_at("distributed") == 40 and second.int_at("left_over") == 20
    expect world.received() == [40, 10, 50]
    expect column(world.region.get("/requests?status=filled"), "unmet") == [0, 0, 0]
    expect world.region.deliver(chain.region, 12).int_at("left_over") == 12
  })
}

test "a district that rounds up further gets no more" {
  with_server(() => {
    world = create_world()
    chain = world.request_blankets(carton_size: each(1, 1000))
    _ = world.region.deliver(chain.region, 60)
    expect world.received() == [24, 6, 30]
  })
}

test "urgency counts across districts" {
  with_server(() => {
    world = create_world()
    (gym, hall) =
      (world.gym.ask(world.blankets, 30), world.hall.ask(world.blankets, 30, "critical"))
    north = world.north.combine(Combining { need_ids: [gym] }).int_at("id")
    south = world.south.combine(Combining { need_ids: [hall] }).int_at("id")
    _ = world.region.deliver(
      world.region.combine(Combining { request_ids: [north, south] }).int_at("id"),
      36,
    )
    expect world.received() == [6, 30]
  })
}

test "a tie goes to the oldest need, whichever site, district or request it's in" {
  with_server(() => {
    world = create_world()
    need_ids = [world.gym, world.hall, world.school].map(site => site.ask(world.blankets, 5))
    north = world.north.combine(Combining { need_ids: [need_ids[2], need_ids[0]] }).int_at("id")
    south = world.south.combine(Combining { need_ids: [need_ids[1]] }).int_at("id")
    region = world.region.combine(Combining { request_ids: [south, north] }).int_at("id")
    for expected in [[1, 0, 0], [1, 1, 0], [1, 1, 1], [2, 1, 1]] {
      _ = world.region.deliver(region, 1)
      expect world.received() == expected[..]
    }
  })
}

test "only the office at the top records a delivery, of a real amount and with a key" {
  with_server(() => {
    world = create_world()
    chain = world.request_blankets()
    expect world.north.deliver(chain.north, 5).contains("already_combined")
    expect world.north.deliver(chain.region, 5).status() == 404
    expect world.region.deliver(chain.north, 5).status() == 404
    expect world.gym.deliver(chain.region, 5).status() == 403
    expect world.region.deliver(chain.region, 0).status() == 400
    expect world.region.client.post("/requests/{chain.region}/deliveries", `{"quantity":5}`)
        .status()
      == 400
    expect world.received() == [0, 0, 0]
  })
}

test "deliveries that are recorded at once never give a site too much" {
  with_server(() => {
    world = create_world()
    chain = world.request_blankets()
    replies = tasks.map_index(3, _ => world.region.deliver(chain.region, 45))
    expect replies.map(reply => reply.int_at("left_over")).sorted() == [0, 0, 35]
    expect world.received() == [40, 10, 50]
  })
}

test "whatever fails, a delivery that's sent again counts once" {
  set_time_limit(5m)
  with_server(() => {
    world = create_world()
    chain = world.request_blankets()
    _ = simulate(() => world.region.deliver(chain.region, 30, key: "truck 1"))
    expect world.region.deliver(chain.region, 30, key: "truck 1").int_at("distributed") == 30
    expect world.received() == [12, 3, 15]
  })
}

test "whatever fails, a stock fill that's sent again counts once" {
  set_time_limit(5m)
  with_server(() => {
    world = create_world()
    chain = world.request_blankets()
    _ = simulate(() => world.north.fill(chain.north, 10, key: "shelf 1"))
    expect world.north.fill(chain.north, 10, key: "shelf 1").int_at("distributed") == 10
    expect world.received() == [8, 2, 0]
    expect column(world.region.get("/requests"), "unmet") == [40, 50, 90]
  })
}

test "whatever fails, combining with stock that's sent again counts once" {
  set_time_limit(5m)
  with_server(() => {
    world = create_world()
    combining = Combining { need_ids: [world.gym.ask(world.blankets, 10)], from_stock: 3 }
    _ = simulate(() => world.north.combine(combining, key: "shelf 1"))
    _ = world.north.close(world.north.combine(combining, key: "shelf 1").int_at("id"))
    move_clock(72h)
    expect why(world.north.combine(combining, key: "shelf 1")) == (409, "key_reused")
    expect world.received() == [3]
  })
}

test "a shipment and its repeats count once, even when they arrive together" {
  is_stock = each(false, true)
  with_server(() => {
    world = create_world()
    chain = world.request_blankets()
    replies = tasks.map_index(3, _ => {
      if is_stock { return world.region.fill(chain.region, 30, key: "one") }
      world.region.deliver(chain.region, 30, key: "one")
    })

    expect replies.map(reply => reply.int_at("id")) == [1, 1, 1]
    expect world.received() == [12, 3, 15]
  })
}

test "a stock fill needs a key, which stands for one shipment of one office" {
  with_server(() => {
    world = create_world()
    chain = world.request_blankets()
    keyless = world.north.client.post("/requests/{chain.north}/stock-fills", `{"quantity":5}`)
    expect why(keyless) == (400, "key_required")

    first = world.north.fill(chain.north, 10, key: "monday")
    expect world.north.fill(chain.north, 15, key: "monday").contains("key_reused")
    expect world.south.fill(chain.south, 10, key: "monday").status() == 201
    wait(23h)
    expect world.north.fill(chain.north, 10, key: "monday").body == first.body
    expect world.received() == [8, 2, 10]
  })
}

test "an old key is refused for another amount, request or source, but another office may use it" {
  with_server(() => {
    world = create_world()
    [first, second, south] = [
      (world.north, world.gym),
      (world.north, world.school),
      (world.south, world.hall),
    ].map(((office, site)) => {
      office.combine(Combining { need_ids: [site.ask(world.blankets, 10)] }).int_at("id")
    }) else panic("there are three")

    _ = world.north.fill(first, 3, key: "monday")
    move_clock(7 * 24h)
    expect world.north.fill(first, 4, key: "monday").contains("key_reused")
    expect world.north.fill(second, 3, key: "monday").contains("key_reused")
    expect world.north.deliver(first, 3, key: "monday").contains("key_reused")
    expect world.south.fill(south, 3, key: "monday").status() == 201
    expect world.received() == [3, 0, 3]
  })
}

test "a delivery that's sent again after a weekend without a connection counts once" {
  with_server(() => {
    world = create_world()
    chain = world.request_blankets()
    first = world.region.deliver(chain.region, 50, key: "truck 1")
    move_clock(60h)
    again = world.region.deliver(chain.region, 50, key: "truck 1")
    expect world.received() == [20, 5, 25]
    expect again.body == first.body
  })
}

type Way = delivery | stock_fill | while_combining
type Since = nothing | filled | passed_up | closed

test "however it's recorded, and whatever has happened since, a shipment counts once for good" {
  (way, since, delay) = (each(Way.all), each(Since.all), each(25h, 1000 * 24h))
  with_server(() => {
    world = create_world()
    need_ids: List<Int> = [world.gym.ask(world.blankets, 10)]
    if way != :while_combining { _ = world.north.combine(Combining { need_ids }) }
    first = world.north.record(way, need_ids)
    meanwhile = match since {
      :nothing => first
      :filled => world.north.deliver(1, 7)
      :passed_up => world.region.combine(Combining { request_ids: [1] })
      :closed => world.north.close(1)
    }

    expect first.status() == 201 and meanwhile.status() < 300
    records = ["/needs", "/requests", "/shipments"]
    before = records.map(path => world.region.get(path).body)
    move_clock(delay)
    again = world.north.record(way, need_ids)
    expect records.map(path => world.region.get(path).body) == before
    expect if way == :while_combining { again.status() == 409 } else { again.body == first.body }
  })
}

// Records three blankets for request 1, always under the same key.
fn Party.record(self, way: Way, need_ids: List<Int>) -> Reply {
  match way {
    :delivery => @deliver(1, 3, key: "one")
    :stock_fill => @fill(1, 3, key: "one")
    :while_combining => @combine(Combining { need_ids, from_stock: 3 }, key: "one")
  }
}

test "stock that's used while combining counts once if that's sent again under a new key" {
  with_server(() => {
    world = create_world()
    combining = Combining { need_ids: [world.gym.ask(world.blankets, 10)], from_stock: 3 }
    expect world.north.combine(combining).status() == 201
    expect world.north.combine(combining).contains("already_combined")
    expect world.received() == [3]
  })
}

test "combining with stock has to have a key, so a repeat after closing doesn't use it again" {
  with_server(() => {
    world = create_world()
    need_ids: List<Int> = [world.school.ask(world.blankets, 40, "urgent")]
    with_stock = `{"item_id":1,"need_ids":[1],"from_stock":10}`
    keyless = world.north.post("/requests", with_stock)
    expect keyless.status() == 400 and keyless.text_at("code") == "key_required"
    expect column(world.north.get("/needs?waiting_at={world.north.id}"), "received") == [0]

    first = world.north.post("/requests", with_stock, key: "shelf 1")
    expect first.status() == 201 and first.int_at("asked") == 36
    _ = world.north.close(first.int_at("id"))
    expect world.north.post("/requests", with_stock, key: "shelf 1").body == first.body
    expect world.received() == [10]

    rest = world.north.combine(Combining { need_ids, from_stock: 0 })
    expect rest.status() == 201 and rest.int_at("combined") == 30 and rest.int_at("asked") == 36
  })
}

test "the database refuses goods that appear or vanish" {
  with_server(() => {
    world = create_world()
    _ = world.region.deliver(world.request_blankets().region, 60)
    expect refusal("update shipment set left_over = 1").contains("nothing_is_lost")
    expect refusal("update shipment set quantity = 61, distributed = 61")
      .contains("shipment_only_loses")
    expect refusal("update shipment set distributed = 59, missing = 1")
      .contains("sites_hold_what_is_distributed")
    expect refusal("update handover set units = 29 where part_id = 1")
      .contains("office_passes_on_what_it_has")
    moved: Sql = "update need set received = case id when 1 then 23 else 7 end where id < 3"
    expect refusal(moved).contains("received_adds_up")
    expect refusal("update need set received = quantity + 1").contains("never_too_much")
  })
}

test "stock that's used while combining is shared out, and isn't asked for" {
  with_server(() => {
    world = create_world()
    need_ids: List<Int> = [world.school.ask(world.blankets, 40), world.gym.ask(world.blankets, 10)]
    expect world.north.combine(Combining { need_ids, from_stock: 51 }).contains("more_than_needed")

    north = world.north.combine(Combining { need_ids, from_stock: 15 })
    expect north.int_at("asked") == 36 and north.int_at("unmet") == 35
    expect world.north.get("/shipments").text_at("items.0.source") == "stock"
    expect world.north.handovers(1) == [("school", 12), ("gym", 3)]

    // The sites need only 35 of the 36, so the region has nothing to order.
    region = world.region.combine(Combining { request_ids: [north.int_at("id")], from_stock: 35 })
    expect region.int_at("asked") == 0 and region.text_at("status") == "filled"
    expect world.received() == [40, 10]
  })
}

test "stock that a district gives later leaves more of the delivery for the others" {
  with_server(() => {
    world = create_world()
    chain = world.request_blankets()
    expect world.north.fill(chain.north, 51).contains("more_than_needed")
    expect world.south.fill(chain.north, 1).status() == 404
    expect world.north.fill(chain.north, 25).status() == 201
    expect world.region.get("/requests/{chain.region}").int_at("unmet") == 75

    _ = world.region.deliver(chain.region, 35)
    expect world.received() == [24, 6, 30]
  })
}

test "a district's stock and the region's delivery don't both meet the same need" {
  with_server(() => {
    world = create_world()
    chain = world.request_blankets()
    replies = tasks.map_index(2, turn => {
      if turn == 0 {
        world.north.fill(chain.north, 50)
      } else {
        world.region.deliver(chain.region, 100)
      }
    })

    expect (replies[0].status(), replies[1].int_at("left_over")) is (201, 50) | (409, 0)
    expect world.received() == [40, 10, 50]
  })
}

test "a request that's partly met is passed up for only the rest" {
  with_server(() => {
    world = create_world()
    north =
      world.north.combine(Combining { need_ids: [world.gym.ask(world.blankets, 30)] }).int_at("id")
    _ = world.north.deliver(north, 24)
    region = world.region.combine(Combining { request_ids: [north] })
    expect region.int_at("combined") == 12 and region.int_at("unmet") == 6
  })
}
