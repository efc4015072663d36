// Sites and offices. Each asks one office, so they form trees. The admin adds them, and hands out
// their tokens.
import error
import json { Json }
import sql { Row }
import server/auth
import server/db { Page, Tx }
import server/http { Created, Staff }
import server/row
import server/row_ids { Id }
import server/verbs { Verbs }
import ./access { Places, Viewer }
import ./inputs { NoBody, NoFilter, Paging }
import ./units { Name }

pub fn add_routes(edit router: http.Router<Text>) {
  router.change("POST /places", add_place)
  router.query("GET /places", list_places)

  // A token is never stored, so a retry can't be sent the same one. It gets a new one.
  router.write("POST /places/:id/token", replace_token)
}

type Kind = site | office
Kind is Json
Kind is Row

data Place is Row { id: Id<Places>, name: Text, kind: Kind, office_id: Int? }
Place is Json { writes_null = true }

data NewPlace is Json { name: Name, kind: Kind, office_id: Int? = none }
data Ancestry is Row { id: Int, above: List<Int> }

fn add_place(admin: Staff<Text>, edit tx: Tx, new: NewPlace) -> Created<Place> {
  places = access.places_for_admin(admin)
  var above = List<Int>()
  if new.office_id is some(office_id) {
    office = tx.find<Ancestry>(places.where("kind = 'office'"), office_id)
    above = error.check_field("office_id", office, "isn't an office").above + [office_id]
  } else if new.kind == :site {
    fail error.bad_request("A site needs an office_id.")
  }

  Created(row.required(tx.execute_one<Place>("""
    insert into {places} (name, kind, office_id, above)
    values ({new.name}, {new.kind}, {new.office_id}, {above}::bigint[])
    returning id, name, kind, office_id
    """)))
}

fn list_places(viewer: Viewer, edit tx: Tx, paging: Paging, call: http.Request) -> Page<Place> {
  tx.page<Place>(viewer.places(), "id", inputs.page<NoFilter>(call, paging))
}

// The place's last token stops working. Whoever has it can keep every transaction's connection
// busy, so this is a lone statement, which the pool keeps others for.
fn replace_token(admin: Staff<Text>, id: Int, _body: NoBody) -> http.Response {
  token = auth.new_token()
  _ = db.must_change(
    "update {access.places_for_admin(admin)} set token_hash = {token.hash} where id = {id}"
  )
  http.json_with_token(201, "token", token)
}
