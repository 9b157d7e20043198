// The fares that are owed to volunteers. A repayment goes by its trip's id, so a trip can't have
// two.
import error
import json { Json }
import sql { Row }
import server/db { Page, Tx }
import server/http { MaybeStaff }
import server/owned
import server/verbs { Verbs }
import ./access { Coordinator, Volunteer }
import ./fares { Fare }
import ./lists

pub fn add_routes(edit router: http.Router<Text>) {
  router.read("GET /repayments", list_repayments)
}

pub fn prepare(rider: Volunteer, edit tx: Tx, trip_id: Int, fare: Fare) {
  tx.execute(
    "insert into {access.own_repayments(rider)} (trip_id, amount) values ({trip_id}, {fare})"
  )
}

data Owed is Row { trip_id: Int, volunteer_id: Int, amount: Fare }

// Takes the trips that a correction has made witnesses' first reports. Those that weren't needed
// when they were sent are repaid after all, and the rest keep their verdicts.
pub fn prepare_needed_later(coordinator: Coordinator, edit tx: Tx, trip_ids: [Int]) {
  owed = tx.execute_all<Owed>("""
    update {access.all_trips(coordinator)} set verdict = 'needed_later'
    where id = any({trip_ids}) and verdict = 'not_needed'
    returning id as trip_id, volunteer_id, fare as amount
    """)

  _ = tx.insert_all(access.all_repayments(coordinator), owed)
}

pub fn correct(rider: Volunteer, edit tx: Tx, trip_id: Int, fare: Fare) {
  changed = tx.execute_and_count("""
    update {access.own_repayments(rider)} set amount = {fare}
    where trip_id = {trip_id} and payout_id is null
    """)

  if changed == 0 {
    fail error.conflict("That fare is already in a payout.", code: "in_payout")
  }
}

// A repayment is due until it's gathered into a payout.
data Repayment is Json, Row { trip_id: Int, volunteer_id: Int, amount: Fare, payout_id: Int? }

data Filter is http.Query {
  volunteer_id: Int? = none,
  payout_id: Int? = none,
  is_due: Bool? = none,
}

fn list_repayments(
  user: MaybeStaff<Text>,
  request: http.Request,
  filter: Filter,
  paging: owned.Wanted<100>,
) -> Page<Repayment> {
  lists.check_parameters<Filter>(request)
  var rows = access.visible_repayments(user)
  if filter.volunteer_id is some(id) { rows = rows.where("volunteer_id = {id}") }
  if filter.payout_id is some(id) { rows = rows.where("payout_id = {id}") }
  if filter.is_due is some(is_due) { rows = rows.where("(payout_id is null) = {is_due}") }
  db.page<Repayment>(rows, "trip_id", paging.page())
}
