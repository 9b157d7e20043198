// Coordinators issue survey orders, and close them.
import error
import format
import json { Json }
import sql { Row }
import server/db { Page, Tx }
import server/http { Created, SignedIn }
import server/owned
import server/row
import server/row_ids { Id }
import server/verbs { Verbs }
import ./access { Coordinator, Orders }
import ./bands { Band }
import ./coverage { Coverage }
import ./names { Name }
import ./reports { OrderProgress }
import ./surveys { Direction, Survey }

pub fn add_routes(edit router: http.Router<Text>) {
  router.read("GET /orders", list_orders)
  router.query("GET /orders/:id", show_order)
  router.change("POST /orders", issue_order)
  router.change("POST /orders/:id/close", close_order)
}

data Order is Json, Row { id: Id<Orders>, title: Text, issued_at: Moment, closed_at: Moment? }

fn list_orders(_: SignedIn<Text>, paging: owned.Wanted<100>) -> Page<Order> {
  db.page<Order>(access.orders(), "id", paging.page())
}

data OrderView is Json { order: format.Flat<Order>, progress: format.Flat<OrderProgress> }

fn show_order(_: SignedIn<Text>, edit tx: Tx, id: Int) -> OrderView {
  view(edit tx, error.found(tx.find<Order>(access.orders(), id)))
}

fn view(edit tx: Tx, take order: Order) -> OrderView {
  var named = List<(Survey, Coverage)>()
  for survey in take surveys.of_order(edit tx, order.id.value) {
    found = survey.coverage(edit tx)
    named.push((survey, found))
  }

  OrderView { order: format.Flat(order), progress: format.Flat(reports.order_progress(named)) }
}

data Target { route_id: Int, direction: Direction, band: Band }
type Targets = List<Target> where 1 <= it.size <= 200, "must name 1 to 200 surveys"
data NewOrder is Json { title: Name, surveys: Targets }

fn issue_order(coordinator: Coordinator, edit tx: Tx, new: NewOrder) -> Created<OrderView> {
  order = row.required(tx.execute_one<Order>("""
    insert into {access.editable_orders(coordinator)} (title) values ({new.title}) returning *
    """))

  for target in new.surveys {
    survey_id = survey_for(coordinator, edit tx, target)
    tx.execute("""
      insert into {access.editable_order_surveys(coordinator)} (order_id, survey_id)
      values ({order.id}, {survey_id}) on conflict (order_id, survey_id) do nothing
      """)
  }

  Created(view(edit tx, order))
}

// Returns the id of the target's survey, which is added if no order has named it before.
fn survey_for(coordinator: Coordinator, edit tx: Tx, target: Target) -> Int {
  Target { route_id, direction, band } = target
  existing = tx.one<Int>("""
    select id from {access.surveys()}
    where route_id = {route_id} and direction = {direction} and band = {band}
    """)

  if existing is some(id) { return id }
  tx.execute_one<Int>("""
    insert into {access.editable_surveys(coordinator)} (route_id, direction, band)
    select route.id, {direction}, {band} from {access.routes()} where route.id = {route_id}
    returning id
    """)
    else fail error.new(422, "There's no route {route_id}.", code: "unknown_route")
}

// Closing an order again changes nothing.
fn close_order(coordinator: Coordinator, edit tx: Tx, id: Int) -> Order {
  error.found(tx.execute_one<Order>("""
    update {access.editable_orders(coordinator)} set closed_at = coalesce(closed_at, now())
    where id = {id} returning *
    """))
}
