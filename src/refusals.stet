// What a rider is told when their trip isn't taken. It isn't saved, so they can put it right and
// send it again.
import error
import sql { Row }
import server/db { Tx }
import ./access { Volunteer }
import ./alignment { Misfit }
import ./bands
import ./names
import ./trips { NewTrip }

// In the order that they're looked for. An `overlap` is with any other trip of its rider's.
pub type Refusal = not_ordered | repeated_stop | misfit(Misfit) | overlap

pub fn explain(rider: Volunteer, edit tx: Tx, new: NewTrip, refusal: Refusal) -> error.Error {
  reason(if is_same_ride(rider, edit tx, new, refusal) { :overlap } else { refusal })
}

fn reason(refusal: Refusal) -> error.Error {
  match refusal {
    :not_ordered => error.new(
      422,
      "No order had asked for this route, direction and time band.",
      code: "not_ordered",
    )
    :repeated_stop => names.not_stops("stops")
    :misfit(:off_route) =>
      error.new(422, "Those stops cover no leg of the route.", code: "off_route")
    :misfit(:wrong_direction) =>
      error.new(422, "Those stops run the other way.", code: "wrong_direction")
    :overlap => error.conflict("You've already submitted a ride at that time.", code: "same_ride")
  }
}

// ## The same ride

// This alone decides when a trip is `same_ride`. A stored trip that's sent again can be refused
// before its overlap is found, and its rider mustn't be led to think that it was never taken.
fn is_same_ride(rider: Volunteer, edit tx: Tx, new: NewTrip, refusal: Refusal) -> Bool {
  match refusal {
    :overlap => true

    // A late trip may have used up what made it late, so that it would now go in the next band.
    :not_ordered => not late_trips_during(rider, edit tx, new).is_empty()

    // The route may have been corrected. The very same times show that it's the same ride, so case
    // and spaces don't matter. An overlap shows less, so there the stops have to be an exact copy.
    :repeated_stop | :misfit(_) => {
      trips_at_same_times(rider, edit tx, new)
          .any(stored => names.stop_keys(stored.stops) == names.stop_keys(new.stops))
        or late_trips_during(rider, edit tx, new).any(late => late.stops == new.stops)
    }
  }
}

data StoredTrip is Row { stops: List<Text> }

fn trips_at_same_times(rider: Volunteer, edit tx: Tx, new: NewTrip) -> List<StoredTrip> {
  trips_on_route(
    rider,
    edit tx,
    new,
    "trip.boarded_at = {new.boarded_at} and trip.alighted_at = {new.alighted_at}",
  )
}

// Returns the late trips that overlap the new one, if that began in the same band's grace.
fn late_trips_during(rider: Volunteer, edit tx: Tx, new: NewTrip) -> List<StoredTrip> {
  band = bands.just_ended(new.boarded_at) else return []
  trips_on_route(rider, edit tx, new, """
    trip.is_late and survey.band = {band}
      and trip.boarded_at < {new.alighted_at} and {new.boarded_at} < trip.alighted_at
    """)
}

// Returns the rider's trips on the new one's route, and in its direction, that meet the condition.
fn trips_on_route(
  rider: Volunteer,
  edit tx: Tx,
  new: NewTrip,
  condition: sql.Fragment<StoredTrip>,
) -> List<StoredTrip> {
  tx.all<StoredTrip>("""
    select trip.stops from {access.own_trips(rider)} join {access.surveys()} on survey.id = trip.survey_id
    where survey.route_id = {new.route_id} and survey.direction = {new.direction} and ({condition})
    """)
}
