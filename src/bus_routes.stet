// The minibus routes, each with the stops that it's expected to make. A route never changes, since
// riders' reports refer to its legs by number.
import error
import json { Json }
import sql { Row }
import server/db { Page, Tx }
import server/http { Created, SignedIn }
import server/owned
import server/row
import server/row_ids { Id }
import server/verbs { Verbs }
import ./access { Coordinator, Routes }
import ./names { Name, Stops }

pub fn add_routes(edit router: http.Router<Text>) {
  router.read("GET /routes", list_routes)
  router.query("GET /routes/:id", show_route)
  router.change("POST /routes", add_route)
}

data Route is Json, Row { id: Id<Routes>, name: Text, outbound: List<Text>, inbound: List<Text> }

fn list_routes(_: SignedIn<Text>, paging: owned.Wanted<100>) -> Page<Route> {
  db.page<Route>(access.routes(), "id", paging.page())
}

fn show_route(_: SignedIn<Text>, edit tx: Tx, id: Int) -> Route {
  error.found(tx.find<Route>(access.routes(), id))
}

data NewRoute is Json { name: Name, outbound: Stops, inbound: Stops? = none }

fn add_route(coordinator: Coordinator, edit tx: Tx, new: NewRoute) -> Created<Route> {
  outbound: List<Text> = new.outbound
  inbound: List<Text> = new.inbound else outbound.reversed()
  Created(row.required(tx.execute_one<Route>("""
    insert into {access.editable_routes(coordinator)} (name, outbound, inbound)
    values ({new.name}, {outbound}::text[], {inbound}::text[]) returning *
    """)))
}
