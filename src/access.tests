// The access test in main.tests keeps regions apart. These are about the places in one region.
import keys
import server/scenarios { Reply }
import server/two_worlds
import ./scene { Combining, Party, World, admin, column, create_world, with_server }

with scenarios
with Keys, keys.KeyChecks = scene.test_keys()

fn World.all_but(self, allowed: Party) -> List<Party> {
  everyone = [@region, @north, @south, @school, @gym, @hall, Party { id: 0, client: admin() }]
  everyone.filter(party => party.id != allowed.id)
}

test "nobody acts for another place, whether it's over it, under it or beside it" {
  with_server(() => {
    world = create_world()
    held = world.gym.ask(world.blankets, 10)
    north = world.north.combine(Combining { need_ids: [held] }).int_at("id")
    waiting = world.gym.ask(world.blankets, 10)
    for other in world.all_but(world.north) {
      is_office = other.id == world.region.id or other.id == world.south.id
      for reply in [other.deliver(north, 1), other.fill(north, 1), other.close(north)] {
        expect reply.status() == if is_office { 404 } else { 403 }
      }

      expect other.combine(Combining { need_ids: [waiting] }).status()
        == if is_office { 400 } else { 403 }
    }

    for other in world.all_but(world.gym) {
      is_site = other.id == world.school.id or other.id == world.hall.id
      for reply in [other.withdraw(held), other.change(held, 5)] {
        expect reply.status() == if is_site { 404 } else { 403 }
      }
    }

    expect column(world.north.get("/needs"), "unmet") == [10, 10]
    expect column(world.north.get("/requests?status=open"), "id") == [north]
  })
}

test "an office doesn't combine a request that skips the office in between" {
  with_server(() => {
    nation = scene.create_office("nation")
    world = create_world(nation)
    north =
      world.north.combine(Combining { need_ids: [world.gym.ask(world.blankets, 5)] }).int_at("id")
    expect nation.combine(Combining { request_ids: [north] }).status() == 400
    expect world.region.combine(Combining { request_ids: [north] }).status() == 201
  })
}

// The hall asks, the south combines that, and part of it is delivered, of which some is lost.
// Returns the shipment.
fn World.supply_the_hall(self, quantity: Int, urgency: Str) -> Reply {
  need_id = @hall.ask(@blankets, quantity, urgency)
  south = @south.combine(Combining { need_ids: [need_id], from_stock: 1 }).int_at("id")
  shipment = @south.deliver(south, quantity / 2)
  _ = @hall.confirm(shipment.int_at("id"), quantity / 3)
  shipment
}

fn World.supply_the_gym(self) {
  need_id = @gym.ask(@blankets, 10)
  _ = @north.deliver(@north.combine(Combining { need_ids: [need_id] }).int_at("id"), 4)
  _ = @gym.confirm(1, 3)
  _ = @gym.ask(@blankets, 3)
}

const filtered: List<Text> = [
  "/needs?waiting_at=3",
  "/needs?site_id=6",
  "/requests?waiting_at=1",
  "/requests?office_id=3",
  "/requests?status=open",
  "/distribution-lists?office_id=3",
  "/consignments?place_id=6",
  "/consignments?is_confirmed=false",
  "/needs?limit=1",
  "/requests?limit=1",
  "/shipments?limit=1",
  "/distribution-lists?limit=1",
  "/consignments?limit=1",
]

test "no reply tells one district what another asked for or was sent" {
  set_time_limit(10m)
  two_worlds.run(with_server, worlds => {
    world = create_world()
    world.supply_the_gym()
    _ = worlds.secretly_either(
      owner: world.south.client,
      outsiders: [world.north.client, world.gym.client],
      () => world.supply_the_hall(50, "critical"),
      () => world.supply_the_hall(7, "routine"),
    )
    worlds.also_get(filtered)
  })
}

// Ids are counted for all places together, so a new record's id tells how many came before it.
const routes_that_give_ids: List<Str> = [
  "POST /needs",
  "POST /requests",
  "POST /requests/:id/deliveries",
  "POST /requests/:id/stock-fills",
]

test "apart from new ids, no reply tells one district whether another has asked at all" {
  set_time_limit(10m)
  two_worlds.run(with_server, worlds => {
    world = create_world()
    world.supply_the_gym()
    _ = worlds.secretly(
      owner: world.south.client,
      outsiders: [world.north.client, world.gym.client],
      () => world.supply_the_hall(50, "critical"),
    )
    worlds.also_get(filtered)
  }, except: routes_that_give_ids)
}
