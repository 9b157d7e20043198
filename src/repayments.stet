// The fares that are owed to volunteers. A repayment goes by its trip's id, so a trip can't have
// two.
import json { Json }
import sql { Row }
import server/db { Page, Tx }
import server/http { MaybeStaff }
import server/owned
import server/verbs { Verbs }
import ./access { Volunteer }
import ./fares { Fare }

pub fn add_routes(edit router: http.Router<Text>) {
  router.read("GET /repayments", list_repayments)
}

pub fn prepare(rider: Volunteer, edit tx: Tx, trip_id: Int, fare: Fare) {
  tx.execute(
    "insert into {access.own_repayments(rider)} (trip_id, amount) values ({trip_id}, {fare})"
  )
}

data Repayment is Json, Row { trip_id: Int, volunteer_id: Int, amount: Fare }
data Filter is http.Query { volunteer_id: Int? = none }

fn list_repayments(
  user: MaybeStaff<Text>,
  filter: Filter,
  paging: owned.Wanted<100>,
) -> Page<Repayment> {
  var rows = access.visible_repayments(user)
  if filter.volunteer_id is some(id) { rows = rows.where("volunteer_id = {id}") }
  db.page<Repayment>(rows, "trip_id", paging.page())
}
