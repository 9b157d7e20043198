// A trip as it's sent and as it's stored, and the routes that show one or correct its fare.
// submitting.stet adds trips, and taking_back.stet removes them.
import error
import json { Json }
import sql { Row }
import server/db { Page, Tx }
import server/http { MaybeStaff }
import server/owned
import server/row_ids { Id }
import server/verbs { Verbs }
import ./access { Trips, Volunteer }
import ./fares { Fare, Verdict }
import ./lists
import ./names { Stops }
import ./repayments
import ./surveys { Direction }

pub fn add_routes(edit router: http.Router<Text>) {
  router.read("GET /trips", list_trips)
  router.query("GET /trips/:id", show_trip)
  router.change("PUT /trips/:id/fare", correct_fare)
}

pub data NewTrip {
  route_id: Int,
  direction: Direction,
  boarded_at: Moment,
  alighted_at: Moment,
  fare: Fare,
  stops: Stops,
}

pub NewTrip is Json

pub data Trip {
  id: Id<Trips>,
  volunteer_id: Int,
  survey_id: Int,
  boarded_at: Moment,
  alighted_at: Moment,
  is_late: Bool,
  fare: Fare,
  stops: List<Text>,
  route_version: Int,
  reported_legs: List<Int>,
  credited_legs: List<Int>,
  verdict: Verdict,
}

pub Trip is Json
pub Trip is Row

data Filter is http.Query { volunteer_id: Int? = none, survey_id: Int? = none }

fn list_trips(
  user: MaybeStaff<Text>,
  request: http.Request,
  filter: Filter,
  paging: owned.Wanted<100>,
) -> Page<Trip> {
  lists.check_parameters<Filter>(request)
  var rows = access.visible_trips(user)
  if filter.volunteer_id is some(id) { rows = rows.where("volunteer_id = {id}") }
  if filter.survey_id is some(survey_id) { rows = rows.where("survey_id = {survey_id}") }
  db.page<Trip>(rows, "id", paging.page())
}

fn show_trip(user: MaybeStaff<Text>, edit tx: Tx, id: Int) -> Trip {
  error.found(tx.find<Trip>(access.visible_trips(user), id))
}

data NewFare is Json { fare: Fare }

// A repaid ride can't be sent again, so a mistyped fare would otherwise be owed for good.
fn correct_fare(rider: Volunteer, edit tx: Tx, id: Int, new: NewFare) -> Trip {
  trip = error.found(
    tx.execute_one<Trip>(
      "update {access.own_trips(rider)} set fare = {new.fare} where id = {id} returning *"
    )
  )

  if trip.verdict.is_repaid { repayments.correct(rider, edit tx, id, new.fare) }
  trip
}
