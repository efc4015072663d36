// What a caller sends is either used or refused.
import json
import keys
import server/scenarios { TestClient }
import ./scene { Combining, World, admin, all_records, column, create_world, why, with_server }

with scenarios
with Keys, keys.KeyChecks = scene.test_keys()

test "a call that takes no body is refused if it has one" {
  with_server(() => {
    world = create_world()
    (school, north) = (world.school, world.north)
    _ = north.combine(Combining { need_ids: [school.ask(1, 40, "urgent")] })
    expect school.post("/needs/1/withdraw", `{"quantity": 5}`).status() == 400
    expect school.get("/needs/1").int_at("unmet") == 40

    expect north.post("/requests/1/close", `{"need_ids": [1]}`).status() == 400
    expect north.get("/requests/1").text_at("status") == "open"
    expect north.post("/requests/1/close", `{}`).status() == 200
    expect north.post("/requests/1/reopen", "junk").status() == 400
    expect north.reopen(1).status() == 200

    expect admin().post("/places/{school.id}/token", `{"keep_old": true}`).status() == 400
    expect school.get("/items").status() == 200
  })
}

// A write that would succeed. `fields` are what's between the braces of its body.
data Call { client: TestClient, path: Text, fields: Text = "" }

// One for each route that writes. They can be sent in this order.
fn World.every_write(self) -> List<Call> {
  _ = @north.combine(Combining { need_ids: [@school.ask(1, 40)] })
  (site, office) = (@school.client, @north.client)
  calls: List<Call> = [
    Call { client: admin(), path: "/items", fields: `"name":"tent","carton_size":1` },
    Call { client: admin(), path: "/places", fields: `"name":"east","kind":"office"` },
    Call { client: site, path: "/needs", fields: `"item_id":2,"quantity":9,"urgency":"urgent"` },
    Call { client: site, path: "/needs/2/change", fields: `"quantity":8` },
    Call { client: office, path: "/requests", fields: `"item_id":2,"need_ids":[2]` },
    Call { client: office, path: "/requests/1/deliveries", fields: `"quantity":5` },
    Call { client: office, path: "/requests/1/stock-fills", fields: `"quantity":5` },
    Call { client: office, path: "/consignments/1/receipt", fields: `"arrived":4` },
    Call { client: office, path: "/requests/1/close" },
    Call { client: office, path: "/requests/1/reopen" },
    Call { client: site, path: "/needs/1/withdraw" },
    Call { client: admin(), path: "/places/{@school.id}/token" },
  ]
  calls
}

// Bodies that say more than the call's own, or something else.
fn Call.wrong_bodies(self, name: Str) -> List<Text> {
  stray = "{json.quote("x{name}")}:null"
  own = "\{{@fields}}"
  more = if @fields.is_empty() { "\{{stray}}" } else { "\{{@fields},{stray}}" }
  [more, "{own}\{{stray}}", "[{own}]", "x{name}", json.quote(name), "null", "[]", "5", "\{", " "]
}

test "no write ignores any of its body, and one that's refused changes nothing" (name: Text) {
  set_time_limit(5m)
  with_server(() => {
    world = create_world()
    for call in world.every_write() {
      client = call.client.with_header("idempotency-key", call.path)
      before = all_records()
      for body in call.wrong_bodies(name) {
        expect (call.path, client.post(call.path, body).status()) == (call.path, 400)
      }

      expect all_records() == before and world.school.get("/items").status() == 200
      expect client.post(call.path, "\{ {call.fields} }\n").status() is 200 | 201
    }
  })
}

test "a list refuses a filter that it doesn't have, and says which" {
  with_server(() => {
    world = create_world()
    _ = world.request_blankets()
    for (path, name) in [
      ("/shipments", "item_id"),
      ("/needs", "item"),
      ("/needs", "request_id"),
      ("/consignments", "item_id"),
      ("/places", "office_id"),
      ("/requests/1/needs", "site_id"),
    ] {
      reply = world.region.get("{path}?{name}=1")
      expect reply.status() == 400 and reply.text_at("field") == name
      expect reply.text_at("error").contains(name)
    }

    first = world.region.get("/needs?item_id=1&limit=1")
    second = world.region.get("/needs?item_id=1&limit=1&after={first.text_at("next")}")
    expect column(first, "id") + column(second, "id") == [1, 2]
  })
}

// Every list and its filters, as README.md has them.
const lists: List<(Str, List<Str>)> = [
  ("/items", []),
  ("/places", []),
  ("/needs", ["item_id", "site_id", "waiting_at"]),
  ("/requests", ["item_id", "office_id", "status", "waiting_at", "is_under_ordered"]),
  ("/requests/1/needs", []),
  ("/shipments", ["request_id"]),
  ("/distribution-lists", ["shipment_id", "office_id"]),
  ("/consignments", ["shipment_id", "place_id", "is_confirmed"]),
]

test "each list takes its own names, however they're encoded, and no others" (stray: Text) {
  set_time_limit(5m)
  with_server(() => {
    world = create_world()
    _ = world.request_blankets()
    names = Set.of(lists.flat_map(((_, filters)) => filters) + ["after", stray, "LIMIT", "limit[]"])
    for (path, filters) in lists {
      for name in names {
        // An empty value filters nothing, so it suits each name.
        reply = world.region.get("{path}?%6cimit=5&&{name.percent_encode()}=")
        if filters.has(name) or name == "after" {
          expect reply.status() == 200
        } else {
          expect (path, name, reply.status()) == (path, name, 400)
        }
      }

      for query in ["flag", "=1", "%zz=1", "%ff=1", "x=1;limit=1", "?limit=1", "limit%3D1"] {
        expect why(world.region.get("{path}?{query}")) == (400, "unknown_name")
      }
    }
  })
}
