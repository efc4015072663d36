// The catalog of goods, which the admin keeps.
import error
import json { Json }
import sql { Row }
import server/db { Page, Tx }
import server/http { Created, Staff }
import server/row_ids { Id }
import server/verbs { Verbs }
import ./access { Items, Viewer }
import ./inputs { NoFilter, Paging }
import ./units { CartonSize, Name }

pub fn add_routes(edit router: http.Router<Text>) {
  router.change("POST /items", add_item)
  router.query("GET /items", list_items)
}

pub data Item is Json, Row { id: Id<Items>, name: Text, carton_size: CartonSize }
data NewItem is Json { name: Name, carton_size: CartonSize }

fn add_item(admin: Staff<Text>, edit tx: Tx, new: NewItem) -> Created<Item> {
  added = tx.execute_one<Item>("""
    insert into {access.items_for_admin(admin)} (name, carton_size)
    values ({new.name}, {new.carton_size})
    on conflict (name) do nothing returning *
    """)
  Created(added else fail error.conflict("There's an item of that name.", code: "name_taken"))
}

fn list_items(_: Viewer, edit tx: Tx, paging: Paging, call: http.Request) -> Page<Item> {
  tx.page<Item>(access.items(), "id", inputs.page<NoFilter>(call, paging))
}

// The item that a body's `item_id` names.
pub fn named(edit tx: Tx, item_id: Int) -> Item {
  error.check_field("item_id", tx.find<Item>(access.items(), item_id), "isn't an item")
}
