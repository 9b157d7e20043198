// A coordinator corrects a route, and its surveys are worked out again from their stored trips.
// That's one transaction, so a new trip is judged wholly before it or wholly after.
import error
import format
import json { Json }
import sql { Row }
import server/db { Tx }
import server/http
import server/verbs { Verbs }
import ./access { Coordinator }
import ./alignment
import ./assignments
import ./bus_routes { NewRoute, Route }
import ./hops
import ./itinerary
import ./repayments
import ./replay { Sent }
import ./surveys { Survey }

pub fn add_routes(edit router: http.Router<Text>) {
  // With a time limit of its own, a request is only limited in the CPU time between its waits.
  options = http.Options { max_body: bus_routes.max_body, time_limit: 2m, cpu: 2s }
  router.with(options, group => group.change("PUT /routes/:id", correct_route))
}

// `version` is the one that's being corrected.
data Correction is Json { version: Int, route: format.Flat<NewRoute>, drops_stops: Bool = false }

fn correct_route(coordinator: Coordinator, edit tx: Tx, id: Int, correction: Correction) -> Route {
  before = error.found(tx.find<Route>(access.routes(), id))
  if correction.version != before.version {
    fail error.conflict("That isn't the route's latest version.", code: "stale_version")
  }

  after = bus_routes.replace(coordinator, edit tx, before, correction.route.value)
  affected = surveys.of_route(edit tx, id)
  if not correction.drops_stops {
    for survey in affected {
      check_assigned_stops(coordinator, edit tx, survey, before, after)
    }
  }

  for survey in affected { rework(coordinator, edit tx, survey, before, after) }
  after
}

// Nothing can tell a renamed stop from a dropped one. If it was renamed, a rider who's assigned it
// will use the new name, and wouldn't be repaid.
fn check_assigned_stops(
  coordinator: Coordinator,
  edit tx: Tx,
  survey: Survey,
  before: Route,
  after: Route,
) {
  (was, now) = (survey.itinerary_in(before), survey.itinerary_in(after))
  for left in assignments.legs_left_in(coordinator, edit tx, survey.id) {
    assigned = survey.stops_at(edit tx, left.route_version)
    stop = itinerary.lost_stop(assigned, left.legs, was, now) else continue
    fail error.with_sentence(
      error.conflict(code: "stop_assigned"),
      `"{stop}" is on a pending assignment. Keep it, give it as a spelling, or send drops_stops.`,
      [("stop", stop)],
    )
  }
}

data StoredTrip is Row { id: Int, volunteer_id: Int, is_late: Bool, stops: List<Text> }

fn rework(coordinator: Coordinator, edit tx: Tx, survey: Survey, before: Route, after: Route) {
  route = survey.itinerary_in(after)
  changed = survey.itinerary_in(before).stops_changed_in(route)
  hops.remove_at(coordinator, edit tx, survey.id, changed)

  // A volunteer's trips are read together, since they repeat most of each other's hops.
  trips = access.all_trips(coordinator)
  ids = tx.all<Int>(
    "select id from {trips} where survey_id = {survey.id} order by volunteer_id, id"
  )
  var sent = List<Sent>()
  for batch in ids.chunks(hops.batch_size) {
    var ridden = List<hops.Ridden>()
    for trip in take tx.all<StoredTrip>(
      "select * from {trips} where id = any({batch}) order by volunteer_id, id"
    ) {
      keys = route.keys_of(trip.stops)

      // A late trip began in another band, so it's no witness in this one.
      if not trip.is_late {
        sent.push(Sent {
          trip_id: trip.id,
          volunteer_id: trip.volunteer_id,
          legs: alignment.reported_legs(route.keys, keys),
        })
      }

      ridden.push(hops.Ridden { volunteer_id: trip.volunteer_id, stops: take trip.stops, keys })
    }

    hops.add_at(coordinator, edit tx, survey.id, route, changed, ridden)
  }

  sent.sort_by(trip => trip.trip_id)
  var reports = List<replay.FirstReport>()
  for leg in 0..route.keys.size - 1 { reports.append(replay.first_reports(sent, leg)) }
  survey.add_witnesses(coordinator, edit tx, reports)
  repayments.prepare_late(coordinator, edit tx, reports.map(report => report.trip_id))
}
