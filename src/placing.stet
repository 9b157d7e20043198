// Finds the survey that a new trip belongs to, and loads what judging.stet needs to know about it.
import server/db { Tx }
import ./access { Volunteer }
import ./assignments
import ./bands { Band }
import ./fares { Promise }
import ./itinerary { Itinerary }
import ./judging { Assigned, Submission, Standing }
import ./surveys { Survey }
import ./trips { NewTrip }

// A trip in one survey, with all that judging it there needs.
pub data Placed { survey: Survey, route: Itinerary, submission: Submission, standing: Standing }

// A trip goes in the band in which its rider boarded, unless it's late.
pub fn place(rider: Volunteer, edit tx: Tx, new: NewTrip, now: Moment) -> Placed? {
  boarded = survey_in(edit tx, new, bands.band_at(new.boarded_at)).map(survey => {
    place_in(rider, edit tx, survey, assignments.promise_to(rider, edit tx, survey.id), new, now)
  })

  band = bands.just_ended(new.boarded_at) else return boarded
  survey = survey_in(edit tx, new, band) else return boarded
  promise = assignments.promise_to(rider, edit tx, survey.id) else return boarded
  ended = place_in(rider, edit tx, survey, promise, new, now)
  if judging.is_late(ended.submission, ended.standing, boarded?.standing) { ended } else { boarded }
}

fn survey_in(edit tx: Tx, new: NewTrip, band: Band) -> Survey? {
  surveys.ordered_before(edit tx, new.route_id, new.direction, band, new.alighted_at)
}

fn place_in(
  rider: Volunteer,
  edit tx: Tx,
  survey: Survey,
  pending: Promise?,
  new: NewTrip,
  now: Moment,
) -> Placed {
  route = survey.itinerary(edit tx, survey.route_version)
  submission = Submission {
    rider_id: rider.id,
    band: bands.band_at(new.boarded_at),
    listed: route.keys_of(new.stops),
    ended_at: new.alighted_at,
  }

  assigned = pending.map(promise => {
    made_with = survey.itinerary(edit tx, promise.route_version)
    Assigned { promise, expected: made_with.keys, listed: made_with.matched_keys(route, new.stops) }
  })

  standing = Standing {
    band: survey.band,
    expected: route.keys,
    coverage: survey.coverage(edit tx),
    assigned,
    is_order_open: survey.has_order_for_trip(edit tx, new.boarded_at, new.alighted_at, now),
  }

  Placed { survey, route, submission, standing }
}
