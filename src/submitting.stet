// A volunteer submits a trip. It's placed in a survey, judged there, and then saved or refused.
import error
import server/db { Tx }
import server/http { Created }
import server/row
import server/verbs { Verbs }
import ./access { Volunteer }
import ./assignments
import ./hops
import ./judging { Judgment }
import ./names
import ./placing { Placed }
import ./refusals { Refusal }
import ./repayments
import ./trip_stops { TripStops }
import ./trips { NewTrip, Trip }

pub fn add_routes(edit router: http.Router<Text>) { router.change("POST /trips", submit_trip) }

fn submit_trip(rider: Volunteer, edit tx: Tx, new: NewTrip) -> Created<Trip> {
  now = Clock.now()
  check_times(new.boarded_at, new.alighted_at, now)
  check_quota(rider, edit tx)
  Created(accept(rider, edit tx, new, now)) catch Refusal(refusal) {
    fail refusals.explain(rider, edit tx, new, refusal)
  }
}

fn accept(rider: Volunteer, edit tx: Tx, new: NewTrip, now: Moment) -> Trip {
  placed = placing.place(rider, edit tx, new, now) else fail Refusal.not_ordered
  save(rider, edit tx, new, placed, judge(placed))
}

// A mistyped date would otherwise make a ride so long that it overlapped the rider's next ones.
const longest_ride = 12h

// A phone's clock may be this far ahead of the server's.
const clock_slack = 5m

fn check_times(boarded_at: Moment, alighted_at: Moment, now: Moment) {
  error.check(boarded_at < alighted_at, "A ride has to end after it begins.")
  error.check(alighted_at - boarded_at <= longest_ride, "A ride can't last over 12 hours.")
  error.check(alighted_at <= now + clock_slack, "A ride can't end in the future.")
}

const trips_per_day = 100

fn check_quota(rider: Volunteer, edit tx: Tx) {
  submitted = row.required(tx.one<Int>("""
    select count(*) from (
      select submitted_at from {access.own_trips(rider)}
      union all select submitted_at from {access.own_taken_back_trips(rider)}) sent
    where submitted_at > now() - {24h}
    """))

  if submitted >= trips_per_day {
    fail error.new(429, "That's too many trips for one day.", code: "over_quota")
  }
}

fn judge(placed: Placed) -> Judgment {
  Placed { submission, standing, .. } = placed
  if names.has_repeats(submission.listed) and not judging.is_assigned(submission, standing) {
    fail Refusal.repeated_stop
  }

  judging.judge(submission, standing) catch misfit { fail Refusal.misfit(misfit) }
}

// Saves the trip, and what it adds to its survey, its assignment and its rider's repayments.
fn save(rider: Volunteer, edit tx: Tx, new: NewTrip, placed: Placed, judged: Judgment) -> Trip {
  Placed { survey, route, submission, standing } = placed
  trip = insert(rider, edit tx, new, placed, judged)
  survey.credit(rider, edit tx, trip.id.value, judged.credited_legs)
  hops.add(rider, edit tx, survey.id, route, TripStops {
    trip_id: trip.id.value,
    volunteer_id: rider.id,
    is_late: trip.is_late,
    typed: trip.stops,
    keys: submission.listed,
  })

  if trip.verdict == :assigned {
    assigned = standing.assigned else panic("an assigned trip met a promise")
    assignments.record_ride(rider, edit tx, assigned.promise, trip.id.value, judged.struck_legs)
  }

  if trip.verdict.is_repaid { repayments.prepare(rider, edit tx, trip.id.value, trip.fare) }
  trip
}

fn insert(rider: Volunteer, edit tx: Tx, new: NewTrip, placed: Placed, judged: Judgment) -> Trip {
  Placed { survey, submission, standing, .. } = placed
  stretch_version = standing.assigned?.promise.route_version else survey.route_version
  stops: List<Text> = new.stops
  inserted = tx.execute_one<Trip>("""
    insert into {access.own_trips(rider)}
      (survey_id, boarded_at, alighted_at, fare, stops, stretch_version, covered_start, covered_end,
        ridden_start, ridden_end, route_version, reported_legs, credited_legs, verdict, is_late)
    values ({survey.id}, {new.boarded_at}, {new.alighted_at}, {new.fare}, {stops}::text[],
      {stretch_version}, {judged.covered?.start}, {judged.covered?.end}, {judged.ridden?.start},
      {judged.ridden?.end}, {survey.route_version}, {judged.reported_legs}::bigint[],
      {judged.credited_legs}::bigint[], {judged.verdict}, {submission.band != survey.band})
    returning *
    """) catch e {
    if e.cause == :duplicate("one_ride_at_a_time") { fail Refusal.overlap }
    fail e
  }

  row.required(inserted)
}
