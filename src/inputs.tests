// What a caller sends is either used or refused.
import keys
import server/scenarios
import ./scene { Combining, admin, create_world, with_server }

with scenarios
with Keys, keys.KeyChecks = scene.test_keys()

test "a call that takes no body is refused if it has one" {
  with_server(() => {
    world = create_world()
    (school, north) = (world.school, world.north)
    _ = north.combine(Combining { need_ids: [school.ask(1, 40, "urgent")] })
    expect school.post("/needs/1/withdraw", `{"quantity": 5}`).status() == 400
    expect school.get("/needs/1").int_at("unmet") == 40

    expect north.post("/requests/1/close", `{"need_ids": [1]}`).status() == 400
    expect north.get("/requests/1").text_at("status") == "open"
    expect north.post("/requests/1/close", `{}`).status() == 200
    expect north.post("/requests/1/reopen", "junk").status() == 400
    expect north.reopen(1).status() == 200

    expect admin().post("/places/{school.id}/token", `{"keep_old": true}`).status() == 400
    expect school.get("/items").status() == 200
  })
}
