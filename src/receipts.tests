// The school, the gym and the hall are the ticket's A, B and C, and the north and the south are its
// D and E.
import keys
import tasks
import server/scenarios { move_clock }
import ./scene {
  Combining, Party, World, admin, column, create_ladder, create_world, sign_in_as, why,
  with_old_delivery, with_server,
}

with scenarios
with Keys, keys.KeyChecks = scene.test_keys()

// The quantity of the first shipment, and how much is distributed, left over and missing.
fn World.shipment(self) -> (Int, Int, Int, Int) {
  found = @region.get("/shipments")
  (
    found.int_at("items.0.quantity"),
    found.int_at("items.0.distributed"),
    found.int_at("items.0.left_over"),
    found.int_at("items.0.missing"),
  )
}

fn Party.due(self) -> Int { @consignment(1).int_at("items.0.due") }

fn Party.is_confirmed(self) -> Bool { @consignment(1).json_at("items.0.is_confirmed") == "true" }

// One field of each entry of the office's list for the first shipment.
fn Party.entries(self, field: Str) -> List<Int> {
  id = @get("/distribution-lists?shipment_id=1&office_id={@id}").int_at("items.0.id")
  column(@get("/distribution-lists/{id}"), field, "entries")
}

fn Party.waiting_needs(self) -> List<Int> { column(@get("/needs?waiting_at={@id}"), "unmet") }

test "a delivery of 60 that was typed as 600 is corrected" {
  with_server(() => {
    world = create_world()
    _ = world.north.combine(Combining { need_ids: [world.school.ask(1, 500, "urgent")] })
    _ = world.north.deliver(1, 600, key: "truck")
    _ = world.north.confirm(1, 550)
    expect world.shipment() == (600, 500, 50, 50) and world.received() == [500]

    receipt = world.north.confirm(1, 60)
    expect receipt.status() == 200 and receipt.body == world.north.consignment(1).json_at("items.0")
    expect receipt.int_at("units") == 600 and receipt.int_at("due") == 60
    expect world.shipment() == (600, 60, 0, 540)
    expect world.received() == [60] and world.school.get("/needs/1").int_at("unmet") == 440
    request = world.north.get("/requests/1")
    expect request.text_at("status") == "open"
    expect request.int_at("unmet") == 440 and request.int_at("asked") == 504
    expect world.north.waiting_needs() == []
    expect world.north.entries("units") == [500] and world.north.entries("still_unmet") == [0]
    expect world.north.entries("missing") == [440]
    expect world.school.consignment(1).int_at("items.0.units") == 500 and world.school.due() == 60
    expect world.north.is_confirmed() and not world.school.is_confirmed()

    expect world.north.confirm(1, 60).body == receipt.body
    expect why(world.north.confirm(1, each(61, Int.max_value()))) == (409, "more_than_due")
    move_clock(72h)
    again = world.north.deliver(1, 600, key: "truck")
    expect again.status() == 201 and again.int_at("id") == 1 and world.received() == [60]
  })
}

// The north's request is 1, the south's 2 and the region's 3.
fn World.combine_all(self, school: Int, gym: Int, hall: Int, schools_urgency: Str = "urgent") {
  need_ids: List<Int> = [@school.ask(1, school, schools_urgency), @gym.ask(1, gym, "urgent")]
  _ = @north.combine(Combining { need_ids })
  _ = @south.combine(Combining { need_ids: [@hall.ask(1, hall, "urgent")] })
  expect @region.combine(Combining { request_ids: [1, 2] }).int_at("id") == 3
}

fn World.unmet_in_requests(self) -> List<Int> { column(@region.get("/requests"), "unmet") }

test "a district's loss comes off its least urgent need, and the next delivery makes it good" {
  with_server(() => {
    world = create_world()
    world.combine_all(60, 40, 40, "critical")
    _ = world.region.deliver(3, 120)
    expect world.received() == [60, 30, 30]
    expect column(world.region.get("/consignments"), "units") == [120, 90, 30, 60, 30, 30]

    _ = world.north.confirm(1, 54)
    expect world.received() == [54, 0, 30]
    lists = world.north.get("/distribution-lists")
    expect column(lists, "units") == [90] and column(lists, "missing") == [36]
    expect world.region.entries("units") == [90, 30] and world.region.entries("missing") == [36, 0]
    expect world.shipment() == (120, 84, 0, 36) and world.region.due() == 120
    expect world.unmet_in_requests() == [46, 10, 56]

    _ = world.region.deliver(3, 36)
    expect world.received() == [54 + 6, 0 + 30, 30 + 0]
  })
}

test "needs are judged as they now stand, and a withdrawn one as if it weren't" {
  with_server(() => {
    world = create_world()
    world.combine_all(100, 50, 50)
    _ = world.region.deliver(3, 100)
    expect world.received() == [50, 25, 25]
    _ = world.region.confirm(1, 41)
    expect world.received() == [21, 10, 10] and world.north.due() == 31 and world.south.due() == 10

    _ = world.hall.change(3, urgency: "critical")
    _ = world.school.withdraw(1)
    _ = world.region.confirm(1, 30)
    expect world.received() == [13, 7, 10]
    withdrawn = world.school.get("/needs/1")
    expect withdrawn.json_at("is_withdrawn") == "true" and withdrawn.int_at("unmet") == 0
    expect world.unmet_in_requests() == [43, 40, 83]
  })
}

test "a loss counts once, and what a lower place has confirmed stays" {
  with_server(() => {
    world = create_world()
    world.combine_all(20, 30, 50)
    _ = world.region.deliver(3, 108)
    _ = world.school.confirm(1, 15)
    expect world.shipment() == (108, 95, 8, 5) and world.north.due() == 50
    expect world.north.confirm(1, 45).status() == 200 and world.received() == [15, 30, 50]

    expect why(world.region.confirm(1, 44)) == (409, "already_confirmed")
    expect not world.region.is_confirmed() and world.shipment() == (108, 95, 8, 5)
    _ = world.region.confirm(1, 60)
    expect world.received() == [15, 30, 15] and world.shipment() == (108, 60, 0, 48)
    expect world.south.due() == 15 and why(world.south.confirm(1, 50)) == (409, "more_than_due")
  })
}

test "a loss is unmet in the request that holds the need now, and is passed up from there" {
  with_server(() => {
    world = create_world()
    need_ids: List<Int> = [world.school.ask(1, 40, "urgent")]
    _ = world.north.combine(Combining { need_ids })
    _ = world.north.deliver(1, 24)
    _ = world.north.close(1)
    again = world.north.combine(Combining { need_ids })
    expect again.int_at("asked") == 24 and again.int_at("rounding") == 8

    _ = world.school.confirm(1, 4)
    expect world.school.get("/needs/1").int_at("unmet") == 36
    expect world.unmet_in_requests() == [16, 36]
    expect world.north.get("/requests/2").int_at("asked") == 24
      and world.north.waiting_needs() == []
    region = world.region.combine(Combining { request_ids: [2] })
    expect region.int_at("combined") == 44 and region.int_at("asked") == 48
  })
}

test "a need that no request holds is waiting again after a loss" {
  with_server(() => {
    world = create_world()
    combining = Combining { need_ids: [world.school.ask(1, 10, "urgent")], from_stock: 10 }
    _ = world.north.combine(combining, key: "shelf")
    _ = world.north.close(1)
    expect world.school.confirm(1, 0).status() == 200 and world.north.waiting_needs() == [10]
    closed = world.north.get("/requests/1")
    expect closed.int_at("from_stock") == 10 and closed.int_at("unmet") == 0
    expect why(world.school.post("/needs", `{"item_id":1,"quantity":10,"urgency":"urgent"}`))
      == (409, "already_asked")

    move_clock(72h)
    expect why(world.north.combine(combining, key: "shelf")) == (409, "key_reused")
    expect world.north.waiting_needs() == [10]
  })
}

test "a site has one consignment for all of its needs, and only it can send the receipt" {
  with_server(() => {
    world = create_world()
    need_ids: List<Int> = [
      world.school.ask(1, 10, "critical"),
      world.school.ask(1, 10, "urgent"),
      world.gym.ask(1, 10),
    ]
    _ = world.north.combine(Combining { need_ids })
    _ = world.north.deliver(1, 16)
    everyone = [world.school, world.north, world.region, world.gym, world.south]
    expect everyone.map(party => column(party.get("/consignments?shipment_id=1"), "units"))
      == [[16], [16, 16], [16, 16], [], []]

    id = world.school.consignment(1).int_at("items.0.id")
    path = "/consignments/{id}/receipt"
    for other in everyone[1..] { expect other.send_receipt(id, 8).status() == 404 }
    expect admin().post(path, `{"arrived":8}`).status() == 403
    expect world.school.post(path, `{}`).status() == 400
    expect world.school.send_receipt(id, -1).status() == 400
    expect world.received() == [10, 6, 0]

    expect world.school.send_receipt(id, 8).status() == 200 and world.received() == [8, 0, 0]
    expect column(world.north.get("/consignments?is_confirmed=false"), "place_id")
      == [world.north.id]
  })
}

test "a delivery that an older build recorded takes receipts" {
  with_old_delivery(() => {
    (region, gym) = (sign_in_as("region", 1), sign_in_as("gym", 4))
    expect region.confirm(1, 15).status() == 200 and gym.confirm(1, 4).status() == 200
    expect column(region.get("/needs"), "received") == [10, 4, 0]
    expect column(region.get("/requests"), "unmet") == [30, 16, 5, 51]
    expect region.entries("missing") == [10, 6, 0]
  })
}

test "an entry's loss goes by the needs that it served, though they've been regrouped since" {
  with_server(() => {
    world = create_world()
    need_ids: List<Int> = [world.school.ask(1, 10), world.gym.ask(1, 30)]
    for need_id in need_ids { _ = world.north.combine(Combining { need_ids: [need_id] }) }
    _ = world.region.combine(Combining { request_ids: [1, 2] })
    _ = world.region.deliver(3, 20)
    _ = [world.region.close(3), world.north.close(1), world.north.close(2)]
    _ = world.north.combine(Combining { need_ids })
    _ = world.north.deliver(4, 20)

    _ = world.north.confirm(1, 8)
    expect world.received() == [7, 21] and world.region.entries("missing") == [3, 9]
    expect world.unmet_in_requests() == [5, 15, 20, 12]
    expect column(world.region.get("/shipments"), "missing") == [12, 0]
    expect column(world.region.get("/requests?waiting_at={world.region.id}"), "id") == [4]
  })
}

test "a loss in the middle of five offices is counted above it, and is no longer due below it" {
  with_server(() => {
    rungs = create_ladder()
    top = rungs[4].office
    _ = top.deliver(rungs[4].request_id, 75)
    _ = rungs[0].office.confirm(1, 5)
    _ = rungs[2].office.confirm(1, 15)
    expect column(top.get("/needs"), "received") == [5, 4, 6, 20, 25]
    expect column(top.get("/requests"), "unmet") == [5, 21, 45, 65, 90]
    expect rungs.map(rung => rung.office.entries("missing"))
      == [[0], [0, 6], [6, 9], [15, 0], [15, 0]]
    expect rungs.map(rung => rung.office.due()) == [5, 9, 15, 50, 75]
    expect rungs.map(rung => rung.site.due()) == [5, 4, 6, 20, 25]
  })
}

test "receipts that come at once, some of them twice, count each unit once" {
  with_server(() => {
    world = create_world()
    world.combine_all(20, 30, 50)
    _ = world.region.deliver(3, 108)
    receipts = [(world.school, 15), (world.gym, 20), (world.hall, 40), (world.region, 103)]
    replies = tasks.map_index(8, at => receipts[at % 4].0.confirm(1, receipts[at % 4].1))
    expect replies.all(reply => reply.status() == 200)
    expect world.received() == [15, 20, 40] and world.unmet_in_requests() == [15, 10, 25]

    // The region's takes nothing if the sites have already reported that much.
    expect world.shipment() is (108, 75, 3, 30) | (108, 75, 8, 25)
  })
}

test "whatever fails, a receipt that's sent again takes its units back once" {
  set_time_limit(5m)
  with_server(() => {
    world = create_world()
    world.combine_all(20, 30, 50)
    _ = world.region.deliver(3, 108)
    id = world.north.consignment(1).int_at("items.0.id")
    _ = simulate(() => world.north.send_receipt(id, 25))
    expect world.north.send_receipt(id, 25).status() == 200
    expect world.received() == [10, 15, 50] and world.shipment() == (108, 75, 8, 25)
    expect world.unmet_in_requests() == [25, 0, 25]
  })
}

type Few = Int where 1 <= it <= 99

test "correcting a shipment leaves every site with what the true one would have given it" (
  quantities: [Few; 3],
  is_critical: [Bool; 3],
  earlier: Few,
  arrived: Few,
  extra: u8,
) {
  set_time_limit(5m)
  with_server(() => {
    world = create_world()
    tents = scene.create_item("tent", 5).int_at("id")
    outcomes = [(world.blankets, arrived), (tents, arrived + extra)].map(((item_id, recorded)) => {
      sites = [world.school, world.gym, world.hall]
      need_ids = List.filled_by(3, at => {
        sites[at].ask(item_id, quantities[at], if is_critical[at] { "critical" } else { "urgent" })
      })

      north = world.north.combine(Combining { item_id, need_ids: need_ids[..2] }).int_at("id")
      south = world.south.combine(Combining { item_id, need_ids: need_ids[2..] }).int_at("id")
      region = world.region.combine(Combining { item_id, request_ids: [north, south] }).int_at("id")
      _ = world.north.fill(north, min(earlier, quantities[0]))
      shipment = world.region.deliver(region, recorded).int_at("id")
      if recorded > arrived {
        expect world.region.confirm(shipment, arrived).status() == 200
      }

      (
        column(world.region.get("/needs?item_id={item_id}"), "received"),
        column(world.region.get("/requests?item_id={item_id}"), "unmet"),
        column(world.region.get("/shipments?request_id={region}"), "left_over"),
      )
    })

    expect outcomes[0] == outcomes[1]
  })
}
