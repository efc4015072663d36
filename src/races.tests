// Sends every pair of writes at once. Neither may cost the other its work, since one that takes
// seconds would then never finish on a busy server. Nor may any of them hold up a new token.
import json { Json }
import keys
import tasks
import server/db
import server/scenarios { Reply }
import server/test_db
import ./scene {
  Combining, Party, World, admin, column, create_item, create_site, create_world, with_server,
}

with scenarios
with Keys, keys.KeyChecks = scene.test_keys()

type Write =
  | ask
  | combine_need
  | combine_request
  | deliver_to_region
  | deliver_to_south
  | fill_region
  | fill_north
  | fill_south
  | withdraw_held
  | withdraw_waiting
  | change_held
  | change_waiting
  | close_region
  | close_north
  | close_south
  | reopen_region
  | reopen_north
  | confirm_region
  | confirm_north
  | confirm_school
  | confirm_hall

// The records of an item of its own. The region's request holds one from each district, and has had
// a delivery of 15. The south has another that isn't passed up, the gym has a need that isn't
// combined, and the clinic has none. The two that are waiting were in requests that are now closed.
data Stage {
  world: World,
  clinic: Party,
  item_id: Int,
  held_need: Int,
  waiting_need: Int,
  north: Int,
  south: Int,
  waiting_request: Int,
  region: Int,
  closed_north: Int,
  closed_region: Int,
  delivery: Int,
  consignments: List<Int>,  // the region's, the north's, the south's, the school's and the hall's
}

fn Stage.new(world: World, clinic: Party, name: Str) -> Stage {
  item_id = create_item(name, 12).int_at("id")
  (held_need, waiting_need) = (world.school.ask(item_id, 40), world.gym.ask(item_id, 7))
  north = world.north.combine(Combining { item_id, need_ids: [held_need] }).int_at("id")
  [south, waiting_request] = [35, 50].map(quantity => {
    need_ids: List<Int> = [world.hall.ask(item_id, quantity)]
    world.south.combine(Combining { item_id, need_ids }).int_at("id")
  }) else panic("there are two")

  closed_north = world.north.combine(Combining { item_id, need_ids: [waiting_need] }).int_at("id")
  closed_region =
    world.region.combine(Combining { item_id, request_ids: [waiting_request] }).int_at("id")
  _ = [world.north.close(closed_north), world.region.close(closed_region)]

  region = world.region.combine(Combining { item_id, request_ids: [north, south] }).int_at("id")
  delivery = world.region.deliver(region, 15).int_at("id")
  consignments = column(world.region.get("/consignments?shipment_id={delivery}"), "id")
  Stage {
    world,
    clinic,
    item_id,
    held_need,
    waiting_need,
    north,
    south,
    waiting_request,
    region,
    closed_north,
    closed_region,
    delivery,
    consignments,
  }
}

fn Stage.send(self, write: Write) -> Reply {
  Stage { world, item_id, .. } = self
  match write {
    :ask => {
      need = json.object().put("item_id", item_id).put("quantity", 5).put("urgency", "urgent")
      @clinic.client.post("/needs", need.finish())
    }
    :combine_need => world.north.combine(Combining { item_id, need_ids: [@waiting_need] })
    :combine_request => {
      world.region.combine(Combining { item_id, request_ids: [@waiting_request], from_stock: 25 })
    }
    :deliver_to_region => world.region.deliver(@region, 50)
    :deliver_to_south => world.south.deliver(@waiting_request, 30)
    :fill_region => world.region.fill(@region, 40)
    :fill_north => world.north.fill(@north, 30)
    :fill_south => world.south.fill(@south, 10)
    :withdraw_held => world.school.withdraw(@held_need)
    :withdraw_waiting => world.gym.withdraw(@waiting_need)
    :change_held => world.school.change(@held_need, 25, "critical")
    :change_waiting => world.gym.change(@waiting_need, 3)
    :close_region => world.region.close(@region)
    :close_north => world.north.close(@north)
    :close_south => world.south.close(@waiting_request)
    :reopen_region => world.region.reopen(@closed_region)
    :reopen_north => world.north.reopen(@closed_north)
    :confirm_region => world.region.send_receipt(@consignments[0], 5)
    :confirm_north => world.north.send_receipt(@consignments[1], 6)
    :confirm_school => world.school.send_receipt(@consignments[3], 2)
    :confirm_hall => world.hall.send_receipt(@consignments[4], 1)
  }
}

data NeedView is Json { quantity: Int, received: Int, unmet: Int }
data RequestView is Json { office_id: Int, combined: Int, status: Text, unmet: Int }

// What came of two writes, apart from the ids of new records.
data Outcome {
  statuses: List<Int>,
  needs: List<NeedView>,
  requests: List<RequestView>,
  due: List<Int>,
  missing: List<Int>,
}

fn Stage.outcome(self, replies: [Reply]) -> Outcome {
  needs = @world.region.get("/needs?item_id={@item_id}").json_at("items")
  requests = @world.region.get("/requests?item_id={@item_id}").json_at("items")
  Outcome {
    statuses: replies.map(reply => reply.status()),
    needs: json.decode<List<NeedView>>(needs),
    requests: json.decode<List<RequestView>>(requests).sorted_by(request => request.office_id),
    due: column(@world.region.get("/consignments?shipment_id={@delivery}"), "due"),
    missing: column(@world.region.get("/distribution-lists?shipment_id={@delivery}"), "missing"),
  }
}

// A write that's rolled back and run again leaves a gap in the ids of what it adds.
fn has_lost_work() -> Bool {
  gaps = test_db.rows("""
    select 1 from need having max(id) <> count(*)
    union select 1 from request having max(id) <> count(*)
    union select 1 from shipment having max(id) <> count(*)
    """)
  not gaps.is_empty()
}

test "two writes at once end as they would one after the other, and neither is run again" {
  set_time_limit(5m)
  first = each(Write.all)
  with_server(() => {
    world = create_world()
    clinic = create_site("clinic", world.north)
    for second in Write.all[Int(first)..] {
      [at_once, forward, backward] =
        List.filled_by(3, n => Stage(world, clinic, "{second} {n}")) else panic("there are three")

      raced = at_once.outcome(tasks.map([first, second], write => at_once.send(write)))
      expect not has_lost_work()
      expect raced == forward.outcome([forward.send(first), forward.send(second)])
        or raced == backward.outcome([backward.send(second), backward.send(first)].reversed())
    }
  })
}

// Keeps every write of a site or an office from committing for a while, with all of its locks held.
// Each has a rule of the database to check, and takes that rule's turn in this table.
fn stall_commits(time: Duration) {
  var database = test_db.of_scene()
  database.idle_transaction_timeout = none
  with db.Pool = db.new_pool(), db.Db = database {
    db.transaction_no_retry(tx => {
      tx.execute(db.unchecked("lock table st_rule_turns"))
      _ = tasks.sleep(time)
    })
  }
}

fn replace_every_token(stage: Stage) {
  World { region, north, south, school, gym, hall, .. } = stage.world
  for place in [region, north, south, school, gym, hall, stage.clinic] {
    expect admin().post("/places/{place.id}/token", "").status() == 201
    expect place.get("/items").status() == 401
  }
}

// It's either refused, or saved once the stall has ended.
fn Stage.send_stalled(self, write: Write, stall_end: Moment) {
  status = @send(write).status()
  expect status == 409 or (status < 300 and Clock.now() >= stall_end)
}

// The larger crowd is more than the server has connections to the database.
test "no write keeps the admin from ending a token, even if a crowd is waiting behind it" {
  set_time_limit(5m)
  (write, crowd) = (each(Write.all), each(1, 20))
  with_server(() => {
    world = create_world()
    stage = Stage(world, create_site("clinic", world.north), "tent")
    began = Clock.now()
    tasks.each_index(crowd + 2, turn => match turn {
      0 => stall_commits(20s)
      1 => {
        _ = tasks.sleep(2s)
        replace_every_token(stage)
        expect Clock.now() - began < 5s
      }
      else => {
        _ = tasks.sleep(1s)
        stage.send_stalled(write, began + 20s)
      }
    })
  })
}
