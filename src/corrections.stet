// A coordinator corrects a route, and its surveys are worked out again from their stored trips.
// That's one transaction, so a new trip is judged wholly before it or wholly after.
import error
import format
import json { Json }
import server/db { Tx }
import server/http
import server/verbs { Verbs }
import ./access { Coordinator }
import ./alignment
import ./assignments
import ./bus_routes { NewRoute, Route }
import ./hops
import ./itinerary { Itinerary }
import ./repayments
import ./replay { TripLegs }
import ./surveys { Survey }
import ./trip_stops { Batches, TripStops }

pub fn add_routes(edit router: http.Router<Text>) {
  // With a time limit of its own, a request is only limited in the CPU time between its waits.
  options = http.Options { max_body: bus_routes.max_body, time_limit: 2m, cpu: 2s }
  router.with(options, group => group.change("PUT /routes/:id", correct_route))
}

// `version` is the one that's being corrected.
data Correction is Json { version: Int, route: format.Flat<NewRoute>, drops_stops: Bool = false }

fn correct_route(coordinator: Coordinator, edit tx: Tx, id: Int, correction: Correction) -> Route {
  before = error.found(tx.find<Route>(access.routes(), id))
  if correction.version != before.version {
    fail error.conflict("That isn't the route's latest version.", code: "stale_version")
  }

  after = bus_routes.replace(coordinator, edit tx, before, correction.route.value)
  affected = surveys.of_route(edit tx, id)
  if not correction.drops_stops {
    for survey in affected {
      check_assigned_stops(coordinator, edit tx, survey, before, after)
    }
  }

  for survey in affected { rework(coordinator, edit tx, survey, before, after) }
  after
}

// Nothing can tell a renamed stop from a dropped one. If it was renamed, a rider who's assigned it
// will use the new name, and wouldn't be repaid.
fn check_assigned_stops(
  coordinator: Coordinator,
  edit tx: Tx,
  survey: Survey,
  before: Route,
  after: Route,
) {
  (was, now) = (survey.itinerary_in(before), survey.itinerary_in(after))
  for left in assignments.legs_left_in(coordinator, edit tx, survey.id) {
    assigned = survey.stops_at(edit tx, left.route_version)
    stop = itinerary.lost_stop(assigned, left.legs, was, now) else continue
    fail error.with_sentence(
      error.conflict(code: "stop_assigned"),
      `"{stop}" is on a pending assignment. Keep it, give it as a spelling, or send drops_stops.`,
      [("stop", stop)],
    )
  }
}

// Works the survey's hops and witnesses out again. Reading the trips takes most of the time, so
// that's done once for both.
fn rework(coordinator: Coordinator, edit tx: Tx, survey: Survey, before: Route, after: Route) {
  route = survey.itinerary_in(after)
  changed = survey.itinerary_in(before).stops_changed_in(route)
  hops.remove_at(coordinator, edit tx, survey.id, changed)

  var candidates = List<TripLegs>()
  var trips = Batches(edit tx, access.all_trips(coordinator).read_only(), survey.id)
  while trips.read_next(edit tx, route) is some(batch) {
    hops.add_at(coordinator, edit tx, survey.id, route, changed, batch)
    candidates.append(batch.filter_map(trip => as_candidate(trip, route)))
  }

  choose_witnesses(coordinator, edit tx, survey, candidates)
}

// A late trip began in another band, so it can't be a witness in this one.
fn as_candidate(trip: TripStops, route: Itinerary) -> TripLegs? {
  if trip.is_late { return none }
  legs = alignment.reported_legs(route.keys, trip.keys)
  TripLegs { trip_id: trip.trip_id, volunteer_id: trip.volunteer_id, legs }
}

// Saves each leg's witnesses, and repays those whose trips weren't needed until now.
fn choose_witnesses(
  coordinator: Coordinator,
  edit tx: Tx,
  survey: Survey,
  take candidates: List<TripLegs>,
) {
  candidates.sort_by(trip => trip.trip_id)
  var reports = List<replay.FirstReport>()
  for leg in 0..survey.stops.size - 1 { reports.append(replay.first_reports(candidates, leg)) }
  survey.add_witnesses(coordinator, edit tx, reports)
  repayments.prepare_needed_later(coordinator, edit tx, reports.map(report => report.trip_id))
}
