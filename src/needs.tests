import keys
import sql
import tasks
import server/db { Schema }
import server/scenarios { move_clock }
import server/test_db
import ./database
import ./main
import ./scene { Combining, column, create_item, create_world, refusal, why, with_server }

with scenarios
with Keys, keys.KeyChecks = scene.test_keys()

const twenty_blankets: Str = `{"item_id":1,"quantity":20,"urgency":"urgent"}`
const twenty_more: Str = `{"item_id":1,"quantity":20,"urgency":"urgent","is_additional":true}`

test "only a site asks, for a real amount of a real item" {
  with_server(() => {
    world = create_world()
    expect world.north.client.post("/needs", twenty_blankets).status() == 403
    expect scene.admin().post("/needs", twenty_blankets).status() == 403
    for (good, bad) in [(":1,", ":9,"), ("20", "0"), ("20", "1000000001"), ("urgent", "soon")] {
      expect world.gym.client.post("/needs", twenty_blankets.replace(good, bad)).status() == 400
    }

    expect world.gym.client.post("/needs", twenty_blankets).int_at("unmet") == 20
  })
}

test "a site can't ask again by mistake, even twice at once" {
  with_server(() => {
    world = create_world()
    replies = tasks.map_index(2, _ => world.gym.client.post("/needs", twenty_blankets))
    expect replies.map(reply => reply.status()).sorted() == [201, 409]
    expect replies.any(reply => reply.contains("already_asked"))
    _ = world.gym.ask(world.blankets, 5)
    expect column(world.gym.get("/needs"), "quantity") == [20, 5]
  })
}

test "a need is seen by its site and the offices over it" {
  with_server(() => {
    world = create_world()
    tents = create_item("tent", 1).int_at("id")
    (gym, hall) = (world.gym.ask(world.blankets, 20), world.hall.ask(tents, 3))
    expect column(world.north.get("/needs"), "id") == [gym]
    expect column(world.region.get("/needs"), "id") == [gym, hall]
    expect column(world.region.get("/needs?item_id={tents}"), "id") == [hall]
    expect column(world.region.get("/needs?site_id={world.gym.id}"), "id") == [gym]
    expect world.gym.get("/needs/{gym}").status() == 200
    expect world.school.get("/needs/{gym}").status() == 404
    expect world.south.get("/needs/{gym}").status() == 404
  })
}

test "a site may ask again once its need is met or withdrawn, and not before" {
  with_server(() => {
    world = create_world()
    first = world.gym.client.post("/needs", twenty_blankets).int_at("id")
    north = world.north.combine(Combining { need_ids: [first] }).int_at("id")
    _ = world.north.deliver(north, 19)
    expect world.gym.client.post("/needs", twenty_blankets).contains("already_asked")

    _ = world.north.deliver(north, 1)
    second = world.gym.client.post("/needs", twenty_blankets)
    expect second.status() == 201
    expect world.gym.client.post("/needs", twenty_blankets).contains("already_asked")

    _ = world.gym.withdraw(second.int_at("id"))
    expect world.gym.client.post("/needs", twenty_blankets).status() == 201
  })
}

test "another item's need, or another site's, doesn't stop a site from asking" {
  with_server(() => {
    world = create_world()
    _ = world.gym.ask(create_item("tent", 1).int_at("id"), 1)
    _ = world.school.ask(world.blankets, 1)
    expect world.gym.client.post("/needs", twenty_blankets).status() == 201
  })
}

test "every need shows what it first asked for, even one that an older build stored" {
  older = database.Migrations.steps[..17]
  inserts: List<Sql> = [
    "insert into item (name, carton_size) values ('tent', 1)",
    "insert into place (name, kind, above) values ('depot', 'office', array[]::bigint[])",
    "insert into place (name, kind, office_id, above) values ('camp', 'site', 1, array[1])",
    """
      insert into need (site_id, item_id, urgency, quantity, is_withdrawn)
      values (2, 1, 'critical', 7, false), (2, 1, 'routine', 9, true)
      """,
  ]
  test_db.run(main.main, older, inserts: inserts, () => {
    world = create_world()
    _ = world.gym.ask(world.blankets, 20, "urgent")
    all = scene.admin().get("/needs")
    expect column(all, "first_quantity") == [7, 9, 20]
    for at, urgency in ["critical", "routine", "urgent"] {
      expect all.text_at("items.{at}.first_urgency") == urgency
    }
  })
}

test "an additional need has to have a key, and counts once when it's sent again" {
  with_server(() => {
    world = create_world()
    expect world.school.post("/needs", twenty_blankets.replace("20", "40")).status() == 201
    keyless = world.school.post("/needs", twenty_more)
    expect keyless.status() == 400 and keyless.text_at("code") == "key_required"
    expect column(world.school.get("/needs"), "quantity") == [40]

    first = world.school.post("/needs", twenty_more, key: "monday")
    expect first.status() == 201
    for delay in [1h, 72h] {
      move_clock(delay)
      again = world.school.post("/needs", twenty_more, key: "monday")
      expect again.status() == 201 and again.int_at("id") == first.int_at("id")
      expect why(world.school.post("/needs", twenty_more.replace("20", "25"), key: "monday"))
        == (409, "key_reused")
      expect column(world.school.get("/needs"), "quantity") == [40, 20]
    }

    expect world.gym.post("/needs", twenty_more, key: "monday").int_at("site_id") == world.gym.id
  })
}

type Since = nothing | combined | changed | met | withdrawn

test "whatever has happened to a need since, sending it again changes nothing" {
  // A need that isn't additional and has no key can't be told from a new one.
  (body, has_key) = each((twenty_more, false), (twenty_more, true), (twenty_blankets, true))
  since = each(Since.all)
  with_server(() => {
    world = create_world()
    key: Str? = if has_key { "one" } else { none }
    first = world.gym.post("/needs", body, key)
    expect first.status() == if has_key { 201 } else { 400 }
    if since != :nothing { _ = world.north.combine(Combining { need_ids: [1] }) }
    meanwhile = match since {
      :nothing | :combined => first
      :changed => world.gym.change(1, 15, "critical")
      :met => world.north.deliver(1, 24)
      :withdrawn => world.gym.withdraw(1)
    }

    expect meanwhile.status() < 300 or not has_key
    before = ["/needs", "/requests"].map(path => world.region.get(path).body)
    for delay in [0s, 25h, 1000 * 24h] {
      move_clock(delay)
      again = world.gym.post("/needs", body, key)
      expect ["/needs", "/requests"].map(path => world.region.get(path).body) == before
      expect again.status() == first.status()
      expect not has_key or again.int_at("id") == 1
    }
  })
}

test "a late repeat doesn't undo a change, or ask again for a need that's met" {
  with_server(() => {
    world = create_world()
    hundred = twenty_blankets.replace("20", "100")
    school = world.school.post("/needs", hundred, key: "monday").int_at("id")
    _ = world.school.change(school, 80, "critical")
    _ = world.north.deliver(world.north.combine(Combining { need_ids: [school] }).int_at("id"), 84)
    move_clock(72h)
    again = world.school.post("/needs", hundred, key: "monday")
    expect again.status() == 201 and again.int_at("id") == school

    all = world.school.get("/needs")
    expect column(all, "quantity") == [80] and column(all, "unmet") == [0]
    expect all.text_at("items.0.urgency") == "critical"
  })
}

test "a need's key is refused for any other need, even for what that one was changed to" {
  with_server(() => {
    world = create_world()
    _ = create_item("tent", 1)
    _ = world.gym.change(
      world.gym.post("/needs", twenty_more, key: "one").int_at("id"),
      15,
      "critical",
    )
    for delay in [0s, 72h] {
      move_clock(delay)
      for other in [
        twenty_more.replace(":1,", ":2,"),
        twenty_more.replace("20", "15"),
        twenty_more.replace("urgent", "critical"),
        twenty_more.replace("20", "15").replace("urgent", "critical"),
        twenty_blankets,
      ] {
        expect why(world.gym.post("/needs", other, key: "one")) == (409, "key_reused")
      }
    }

    expect column(world.gym.get("/needs"), "id") == [1]
  })
}

test "a key makes one need, even if it's sent for several items at once" {
  with_server(() => {
    world = create_world()
    _ = create_item("tent", 1)
    bodies = [":1,", ":2,", ":1,", ":2,"].map(item => twenty_more.replace(":1,", item))
    replies = tasks.map(bodies, body => world.gym.post("/needs", body, key: "one"))
    expect replies.map(reply => reply.status()).sorted() == [201, 201, 409, 409]
    expect column(world.gym.get("/needs"), "id") == [1]
  })
}

test "whatever fails, an additional need that's sent again counts once" {
  set_time_limit(5m)
  with_server(() => {
    world = create_world()
    _ = simulate(() => world.gym.post("/needs", twenty_more, key: "one"))
    move_clock(72h)
    expect world.gym.post("/needs", twenty_more, key: "one").status() == 201
    expect column(world.gym.get("/needs"), "quantity") == [20]
  })
}

test "the database refuses an additional need with no key, and two needs with one" {
  with_server(() => {
    world = create_world()
    for _ in 0..2 { _ = world.gym.ask(world.blankets, 5) }
    expect refusal("update need set key_hash = null").contains("additional_need_has_a_key")
    expect refusal("update need set key_hash = 'one'").contains("need_counts_once")
  })
}
