// A rider takes back a trip that nothing counts, as when it was sent under the wrong route.
import error
import format
import json { Json }
import server/db { Tx }
import server/http
import server/row
import server/row_ids
import server/verbs { Verbs }
import ./access { Volunteer }
import ./hops
import ./surveys
import ./trips { Trip }

pub fn add_routes(edit router: http.Router<Text>) {
  // This may read all of its rider's trips in a survey, so it has a correction's limits.
  router.with(http.Options { time_limit: 2m, cpu: 2s }, group => {
    group.change("POST /trips/:id/withdraw", take_back)
  })
}

// The trip as it was. A retry is sent this too, though the trip's row has gone.
data TakenBack is Json { trip: format.Flat<Trip> }
TakenBack is row_ids.Searchable { skip trip }

fn take_back(rider: Volunteer, edit tx: Tx, id: Int) -> TakenBack {
  rows = access.own_trips(rider)
  trip = error.found(tx.find<Trip>(rows, id))
  if trip.verdict.is_repaid or has_been_witness(rider, edit tx, id) {
    fail error.conflict("That trip is repaid, or has been a witness.", code: "trip_counted")
  }

  submitted_at = row.required(
    tx.execute_one<Moment>("delete from {rows} where id = {id} returning submitted_at")
  )
  tx.execute(
    "insert into {access.own_taken_back_trips(rider)} (id, submitted_at) values ({id}, {submitted_at})"
  )

  survey = row.required(surveys.find(edit tx, trip.survey_id))
  route = survey.itinerary(edit tx, survey.route_version)
  hops.remove(rider, edit tx, survey.id, route, trip.stops)
  TakenBack { trip: format.Flat(trip) }
}

// In any version of its route.
fn has_been_witness(rider: Volunteer, edit tx: Tx, trip_id: Int) -> Bool {
  witnesses = access.own_witnesses(rider)
  row.required(tx.one<Bool>("select exists (select 1 from {witnesses} where trip_id = {trip_id})"))
}
