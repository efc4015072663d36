// The proofs stop at the rows. This runs the whole server, which also has to find and save them.
import keys
import server/scenarios
import ./scene { Combining, column, create_item, create_world, with_server }
import ./units { CartonSize }

with scenarios
with Keys, keys.KeyChecks = scene.test_keys()

type Few = Int where 1 <= it <= 99
type Loads = List<Few> where it.size <= 3

test "however the offices round, each site gets what it would with no rounding" (
  quantities: [Few; 3],
  cartons: [CartonSize; 3],
  first_load: Few,
  later_loads: Loads,
) {
  set_time_limit(5m)
  with_server(() => {
    world = create_world()
    tents = create_item("tent", 1).int_at("id")
    singles: [CartonSize; 3] = [1, 1, 1]
    outcomes = [(world.blankets, cartons), (tents, singles)].map(((item_id, sizes)) => {
      school = world.school.ask(item_id, quantities[0])
      gym = world.gym.ask(item_id, quantities[1])
      hall = world.hall.ask(item_id, quantities[2])
      north =
        world.north.combine(Combining { item_id, need_ids: [school, gym], carton_size: sizes[0] })
      south = world.south.combine(Combining { item_id, need_ids: [hall], carton_size: sizes[1] })
      request_ids: List<Int> = [north.int_at("id"), south.int_at("id")]
      region = world.region.combine(Combining { item_id, request_ids, carton_size: sizes[2] })
      ([first_load] + later_loads).map(load => {
        shipment = world.region.deliver(region.int_at("id"), load)
        received = column(world.region.get("/needs?item_id={item_id}"), "received")
        (received, world.region.handovers(shipment.int_at("id")), shipment.int_at("left_over"))
      })
    })

    expect outcomes[0] == outcomes[1]
  })
}
