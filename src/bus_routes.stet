// The minibus routes, each with the stops that it's expected to make. Every version of a route
// is kept, since trips and assignments refer to its legs by number.
import error
import json { Json }
import sql { Row }
import server/db { Page, Tx }
import server/http { Created, SignedIn }
import server/owned
import server/row
import server/row_ids { Id }
import server/verbs { Verbs }
import ./access { Coordinator, Routes }
import ./itinerary { Spelling }
import ./names { Name, Stops }

pub fn add_routes(edit router: http.Router<Text>) {
  router.read("GET /routes", list_routes)
  router.query("GET /routes/:id", show_route)
  router.with(http.Options { max_body }, group => group.change("POST /routes", add_route))
}

// The longest route and its spellings fit, even if each character of their names is escaped.
pub const max_body = 1536 << 10

pub data Route {
  id: Id<Routes>,
  version: Int,
  name: Text,
  outbound: List<Text>,
  inbound: List<Text>,
  spellings: json.AsText<List<Spelling>>,
}

pub Route is Json
pub Route is Row
pub Route is row_ids.Searchable { skip spellings }  // They're part of the route's row.

fn list_routes(_: SignedIn<Text>, paging: owned.Wanted<100>) -> Page<Route> {
  db.page<Route>(access.routes(), "id", paging.page())
}

pub fn find_version(edit tx: Tx, id: Int, version: Int) -> Route? {
  tx.one<Route>("""
    select id, version, name, outbound, inbound, spellings from {access.routes()}
    where id = {id} and version = {version}
    union all
    select id, version, name, outbound, inbound, spellings from {access.past_routes()}
    where id = {id} and version = {version}
    """)
}

data Wanted is http.Query { version: Int? = none }

fn show_route(_: SignedIn<Text>, edit tx: Tx, id: Int, wanted: Wanted) -> Route {
  if wanted.version is some(version) { return error.found(find_version(edit tx, id, version)) }
  error.found(tx.find<Route>(access.routes(), id))
}

pub type Spellings = List<Spelling> where it.size <= 400, "must be at most 400 spellings"

pub data NewRoute {
  name: Name,
  outbound: Stops,
  inbound: Stops? = none,
  spellings: Spellings? = none,
}

pub NewRoute is Json

// Returns the inbound stops, unless they're just the outbound ones in reverse.
fn Route.own_inbound(self) -> List<Text>? {
  if names.stop_keys(@inbound) == names.stop_keys(@outbound).reversed() { none } else { @inbound }
}

// Returns the stops of both directions, and the spellings. What a correction leaves out is kept
// from the version `before` it.
fn NewRoute.checked(
  self,
  before: Route? = none,
) -> (List<Text>, List<Text>, json.AsText<List<Spelling>>) {
  outbound: List<Text> = @outbound
  inbound: List<Text> = @inbound else before?.own_inbound() else outbound.reversed()
  spellings: List<Spelling> = @spellings else before?.spellings.value else []
  if not itinerary.are_spellings_of(spellings, outbound + inbound) {
    fail error.new(422, "Each spelling has to be a new name for a stop.", code: "bad_spelling")
  }

  (outbound, inbound, json.AsText(spellings))
}

fn add_route(coordinator: Coordinator, edit tx: Tx, new: NewRoute) -> Created<Route> {
  (outbound, inbound, spellings) = new.checked()
  Created(row.required(tx.execute_one<Route>("""
    insert into {access.editable_routes(coordinator)} (name, outbound, inbound, spellings)
    values ({new.name}, {outbound}::text[], {inbound}::text[], {spellings}) returning *
    """)))
}

// Makes the route's next version. The caller has to give its surveys their witnesses and hops.
pub fn replace(coordinator: Coordinator, edit tx: Tx, before: Route, new: NewRoute) -> Route {
  (outbound, inbound, spellings) = new.checked(before)
  tx.execute("""
    insert into {access.editable_past_routes(coordinator)}
      (id, version, name, outbound, inbound, spellings)
    select route.id, route.version, route.name, route.outbound, route.inbound, route.spellings
    from {access.routes()} where route.id = {before.id}
    """)

  row.required(tx.execute_one<Route>("""
    update {access.editable_routes(coordinator)} set version = version + 1, name = {new.name},
      outbound = {outbound}::text[], inbound = {inbound}::text[], spellings = {spellings}
    where id = {before.id} returning *
    """))
}
