// The school, the gym and the hall are the ticket's A, B and C, and the north and the south are its
// D and E.
import keys
import server/scenarios { move_clock }
import ./scene { Combining, Party, World, column, create_world, why, with_server }

with scenarios
with Keys, keys.KeyChecks = scene.test_keys()

// The quantity of the first shipment, and how much is distributed, left over and missing.
fn World.shipment(self) -> (Int, Int, Int, Int) {
  found = @region.get("/shipments")
  (
    found.int_at("items.0.quantity"),
    found.int_at("items.0.distributed"),
    found.int_at("items.0.left_over"),
    found.int_at("items.0.missing"),
  )
}

fn Party.due(self) -> Int { @consignment(1).int_at("items.0.due") }

fn Party.is_confirmed(self) -> Bool { @consignment(1).json_at("items.0.is_confirmed") == "true" }

// One field of each entry of the office's list for the first shipment.
fn Party.entries(self, field: Str) -> List<Int> {
  id = @get("/distribution-lists?shipment_id=1&office_id={@id}").int_at("items.0.id")
  column(@get("/distribution-lists/{id}"), field, "entries")
}

fn Party.waiting_needs(self) -> List<Int> { column(@get("/needs?waiting_at={@id}"), "unmet") }

test "a delivery of 60 that was typed as 600 is corrected" {
  with_server(() => {
    world = create_world()
    _ = world.north.combine(Combining { need_ids: [world.school.ask(1, 500, "urgent")] })
    _ = world.north.deliver(1, 600, key: "truck")
    _ = world.north.confirm(1, 550)
    expect world.shipment() == (600, 500, 50, 50) and world.received() == [500]

    receipt = world.north.confirm(1, 60)
    expect receipt.status() == 200 and receipt.body == world.north.consignment(1).json_at("items.0")
    expect receipt.int_at("units") == 600 and receipt.int_at("due") == 60
    expect world.shipment() == (600, 60, 0, 540)
    expect world.received() == [60] and world.school.get("/needs/1").int_at("unmet") == 440
    request = world.north.get("/requests/1")
    expect request.text_at("status") == "open"
    expect request.int_at("unmet") == 440 and request.int_at("asked") == 504
    expect world.north.waiting_needs() == []
    expect world.north.entries("units") == [500] and world.north.entries("still_unmet") == [0]
    expect world.north.entries("missing") == [440]
    expect world.school.consignment(1).int_at("items.0.units") == 500 and world.school.due() == 60
    expect world.north.is_confirmed() and not world.school.is_confirmed()

    expect world.north.confirm(1, 60).body == receipt.body
    expect why(world.north.confirm(1, each(61, Int.max_value()))) == (409, "more_than_due")
    move_clock(72h)
    again = world.north.deliver(1, 600, key: "truck")
    expect again.status() == 201 and again.int_at("id") == 1 and world.received() == [60]
  })
}
