import keys
import tasks
import server/scenarios { anonymous }
import ./scene { admin, column, create_office, create_world, with_server }

with scenarios
with Keys, keys.KeyChecks = scene.test_keys()

test "only the admin hands out tokens, and a new token ends the last one" {
  with_server(() => {
    region = create_office("region")
    expect region.get("/items").status() == 200 and anonymous().get("/items").status() == 401
    expect region.client.post("/places/{region.id}/token", "").status() == 403
    expect region.client.post("/places", `{"name":"mine","kind":"office"}`).status() == 403
    expect admin().post("/places/99/token", "").status() == 404
    expect admin().post("/places/{region.id}/token", "").status() == 201
    expect region.get("/items").status() == 401
  })
}

test "a call can't outlast its token by holding back its body" {
  with_server(() => {
    world = create_world()
    slow = world.school.client.with_slow_body(40s)
    (reply, _) = tasks.all(
      () => slow.post("/needs", `{"item_id":1,"quantity":5,"urgency":"urgent"}`),
      () => {
        _ = tasks.sleep(1s)
        expect admin().post("/places/{world.school.id}/token", "").status() == 201
      },
    )
    expect reply.status() == 503 and column(admin().get("/needs"), "id") == []
  })
}

test "a site asks an office, and nobody asks a site" {
  with_server(() => {
    school = create_world().school.id
    expect admin().post("/places", `{"name":"tent","kind":"site"}`).status() == 400
    for office_id in [school, 99] {
      body = "\{\"name\":\"tent\",\"kind\":\"site\",\"office_id\":{office_id}}"
      expect admin().post("/places", body).status() == 400
    }
  })
}

test "a place sees itself and those under it" {
  with_server(() => {
    world = create_world()
    expect column(world.gym.get("/places"), "id") == [world.gym.id]
    expect column(world.south.get("/places"), "id") == [world.south.id, world.hall.id]
    expect world.region.get("/places").int_at("items.size") == 6
    expect admin().get("/places").int_at("items.size") == 6
  })
}
