// Runs generated steps on both the server and a plain model, which calls none of the server's code.
import keys
import server/scenarios { kill, start }
import ./scene { Combining, Party, World, column, create_world, with_server }

with scenarios
with Keys, keys.KeyChecks = scene.test_keys()

type Shelter = school | gym | hall
type Desk = north | south | region
type Hurry = routine | urgent | critical
type Count = Int where 1 <= it <= 30

// A Count that picks a need or a request goes round those that there are.
type Step =
  | ask(Shelter, Count, Hurry)
  | combine(Desk, Count)
  | deliver(Count, Count)
  | fill(Count, Count)
  | close(Count)
  | withdraw(Count)
  | crash

type Steps = List<Step> where it.size <= 16

// An id is a position plus one.
data Want {
  shelter: Shelter,
  quantity: Int,
  hurry: Hurry,
  received: Int = 0,
  lacks: Int,
  holder: Int? = none,
}

data Bundle {
  desk: Desk,
  asked: Int,
  lacked_at_first: Int,
  parent: Int? = none,
  is_closed: Bool = false,
}

data Model { wants: List<Want> = [], bundles: List<Bundle> = [] }

fn desk_of(shelter: Shelter) -> Desk {
  if shelter == :hall { :south } else { :north }
}

fn World.at(self, shelter: Shelter) -> Party { [@school, @gym, @hall][Int(shelter)] }

fn World.office(self, desk: Desk) -> Party { [@north, @south, @region][Int(desk)] }

fn Model.is_in(self, want: Want, id: Int) -> Bool {
  holder = want.holder else return false
  holder == id or @bundles[holder - 1].parent == id
}

fn Model.lacks(self, id: Int) -> Int {
  @wants.filter(want => @is_in(want, id)).sum(want => want.lacks)
}

// Hands out one unit at a time, and returns how many are left.
fn Model.hand_out(edit self, id: Int, quantity: Int) -> Int {
  for given in 0..quantity {
    waiting = List
      .filled_by(@wants.size, at => at)
      .filter(at => @is_in(@wants[at], id) and @wants[at].lacks > 0)
    next = waiting.min_by(at => {
      want = @wants[at]
      (-Int(want.hurry), F64(want.received) / F64(want.quantity), at)
    }) else return quantity - given

    @wants[next].received += 1
    @wants[next].lacks -= 1
  }

  0
}

// The office combines all that's waiting for it.
fn Model.combine(edit self, world: World, desk: Desk, carton_size: Int) {
  id = @bundles.size + 1
  var need_ids = List<Int>(), request_ids = List<Int>(), total = 0
  for at in 0..@wants.size {
    want = @wants[at]
    if desk_of(want.shelter) != desk or want.holder is not none or want.lacks == 0 { continue }
    need_ids.push(at + 1)
    total += want.lacks
    @wants[at].holder = id
  }

  for at in 0..@bundles.size {
    part = @bundles[at]
    if desk != :region or part.desk == :region or part.parent is not none or @lacks(at + 1) == 0 {
      continue
    }

    request_ids.push(at + 1)
    total += part.asked - (part.lacked_at_first - @lacks(at + 1))
    @bundles[at].parent = id
  }

  reply = world.office(desk).combine(Combining { need_ids, request_ids, carton_size })
  if total == 0 {
    expect reply.status() == 400
    return
  }

  while total % carton_size != 0 { total += 1 }
  @bundles.push(Bundle { desk, asked: total, lacked_at_first: 0 })
  @bundles[id - 1].lacked_at_first = @lacks(id)
  expect reply.int_at("id") == id and reply.int_at("asked") == total
}

fn Model.ship(edit self, world: World, id: Int, quantity: Int, is_stock: Bool) {
  bundle = @bundles[id - 1]
  office = world.office(bundle.desk)
  reply = if is_stock { office.fill(id, quantity) } else { office.deliver(id, quantity) }
  is_refused = if is_stock { quantity > @lacks(id) } else { bundle.parent is not none }
  if is_refused or bundle.is_closed {
    expect reply.status() == 409
    return
  }

  left = @hand_out(id, quantity)
  expect reply.int_at("left_over") == left
  expect office.handovers(reply.int_at("id")).sum(entry => entry.1) == quantity - left
}

fn Model.close(edit self, world: World, id: Int) {
  may_close = not @bundles[id - 1].is_closed and @bundles[id - 1].parent is none
  expect world.office(@bundles[id - 1].desk).close(id).status() == if may_close { 200 } else { 409 }
  if not may_close { return }
  @bundles[id - 1].is_closed = true
  for edit want in @wants {
    if want.holder == id { want.holder = none }
  }

  for edit part in @bundles {
    if part.parent == id { part.parent = none }
  }
}

fn Model.run(edit self, world: World, step: Step) {
  match step {
    :ask(shelter, quantity, hurry) => {
      _ = world.at(shelter).ask(world.blankets, quantity, hurry.name)
      @wants.push(Want { shelter, quantity, hurry, lacks: quantity })
    }
    :combine(desk, carton_size) => @combine(world, desk, carton_size)
    :deliver(pick, quantity) =>
      @ship(world, @bundles.size - (pick - 1) % @bundles.size, quantity, false)
    :fill(pick, quantity) =>
      @ship(world, @bundles.size - (pick - 1) % @bundles.size, quantity, true)
    :close(pick) => @close(world, @bundles.size - (pick - 1) % @bundles.size)
    :withdraw(pick) => {
      at = pick % @wants.size
      expect world.at(@wants[at].shelter).withdraw(at + 1).status() == 200
      @wants[at].lacks = 0
    }
    :crash => {
      kill()
      start([])
    }
  }

  expect world.received() == @wants.map(want => want.received)
  for at, unmet in column(world.region.get("/requests"), "unmet") {
    expect @bundles[at].is_closed or unmet == @lacks(at + 1)
  }
}

// Every run begins with requests at both levels, and ends with a delivery to the newest.
const opening: List<Step> = [
  :ask(:school, 23, :urgent),
  :ask(:gym, 7, :routine),
  :ask(:hall, 17, :urgent),
  :combine(:north, 12),
  :combine(:south, 5),
  :combine(:region, 20),
]

test "the server agrees with a plain model" (steps: Steps) {
  set_time_limit(5m)
  with_server(() => {
    world = create_world()
    var model = Model {}
    for step in opening + steps + [:deliver(1, 9)] { model.run(world, step) }
  })
}
