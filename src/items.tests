import keys
import server/scenarios { anonymous }
import ./scene { create_item, with_server }

with scenarios
with Keys, keys.KeyChecks = scene.test_keys()

test "the admin adds each item once, with a name and a carton size" {
  with_server(() => {
    expect create_item("blanket", 12).int_at("carton_size") == 12
    expect create_item("blanket", 6).status() == 409
    expect create_item("tent", 0).status() == 400
    expect create_item(" ", 1).status() == 400
    expect anonymous().post("/items", `{"name":"tent","carton_size":1}`).status() == 401
  })
}
