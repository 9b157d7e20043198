// A volunteer submits a trip. It's placed in a survey, judged there, and then saved or refused.
import error
import server/db { Tx }
import server/http { Created }
import server/row
import server/verbs { Verbs }
import ./access { Volunteer }
import ./alignment { Misfit }
import ./assignments
import ./bands
import ./hops
import ./judging { Judgment, Report, Standing }
import ./names
import ./placing { Placed }
import ./repayments
import ./surveys { NewWitness }
import ./trips { NewTrip, Trip }

pub fn add_routes(edit router: http.Router<Text>) { router.change("POST /trips", submit_trip) }

fn submit_trip(rider: Volunteer, edit tx: Tx, new: NewTrip) -> Created<Trip> {
  now = Clock.now()
  check_times(new.boarded_at, new.alighted_at, now)
  check_quota(rider, edit tx)

  // A late trip has used up what made it late, so it may be refused here if it's sent again.
  Placed { survey, route, report, standing } = placing.place(rider, edit tx, new, now) else {
    fail if late_trips_during(rider, edit tx, new).is_empty() { not_ordered() } else { same_ride() }
  }

  // A stored trip may no longer fit its route. If it does, the database refuses it below.
  judged = judge_or_refuse(report, standing) catch e {
    is_again = is_stored(rider, edit tx, new)
      or late_trips_during(rider, edit tx, new).any(late => late.stops == new.stops)
    fail if is_again { same_ride() } else { e }
  }

  stretch_version = standing.assigned?.promise.route_version else survey.route_version

  stops: List<Text> = new.stops
  inserted = tx.execute_one<Trip>("""
    insert into {access.own_trips(rider)}
      (survey_id, boarded_at, alighted_at, fare, stops, stretch_version, covered_start, covered_end,
        ridden_start, ridden_end, route_version, reported_legs, credited_legs, verdict, is_late)
    values ({survey.id}, {new.boarded_at}, {new.alighted_at}, {new.fare}, {stops}::text[],
      {stretch_version}, {judged.covered?.start}, {judged.covered?.end}, {judged.ridden?.start},
      {judged.ridden?.end}, {survey.route_version}, {judged.reported_legs}::bigint[],
      {judged.credited_legs}::bigint[], {judged.verdict}, {report.band != survey.band})
    returning *
    """) catch e {
    fail explain_overlap(e)
  }

  trip = row.required(inserted)
  add_witnesses(rider, edit tx, trip)
  ridden = hops.Ridden { volunteer_id: rider.id, stops, keys: report.listed }
  hops.add(rider, edit tx, survey.id, route, ridden)
  if trip.verdict == :assigned {
    sent = standing.assigned else panic("an assigned trip met a promise")
    assignments.record_ride(rider, edit tx, sent.promise, trip.id.value, judged.struck_legs)
  }

  if trip.verdict.is_repaid { repayments.prepare(rider, edit tx, trip.id.value, trip.fare) }
  Created(trip)
}

// A mistyped date would otherwise make a ride so long that it overlapped the rider's next ones.
const longest_ride = 12h

// A phone's clock may be this far ahead of the server's.
const clock_slack = 5m

fn check_times(boarded_at: Moment, alighted_at: Moment, now: Moment) {
  error.check(boarded_at < alighted_at, "A ride has to end after it begins.")
  error.check(alighted_at - boarded_at <= longest_ride, "A ride can't last over 12 hours.")
  error.check(alighted_at <= now + clock_slack, "A ride can't end in the future.")
}

const trips_per_day = 100

fn check_quota(rider: Volunteer, edit tx: Tx) {
  submitted = row.required(tx.one<Int>("""
    select count(*) from (
      select submitted_at from {access.own_trips(rider)}
      union all select submitted_at from {access.own_withdrawn_trips(rider)}) sent
    where submitted_at > now() - {24h}
    """))

  if submitted >= trips_per_day {
    fail error.new(429, "That's too many trips for one day.", code: "over_quota")
  }
}

fn judge_or_refuse(report: Report, standing: Standing) -> Judgment {
  if names.has_repeats(report.listed) and not judging.is_assigned(report, standing) {
    fail repeated_stop()
  }

  judging.judge(report, standing) catch misfit { fail explain_misfit(misfit) }
}

// Two names can be spellings of one stop. That's refused just as the same name twice is.
fn repeated_stop() -> error.Error {
  reason =
    error.bad_request("must be 2 to 200 different stops, each with a name of 1 to 100 characters")
  error.with_field(reason, "stops")
}

// Whether the rider has a trip with the same route, direction, times and stops.
fn is_stored(rider: Volunteer, edit tx: Tx, new: NewTrip) -> Bool {
  stops = tx.one<List<Text>>("""
    select trip.stops from {access.own_trips(rider)} join {access.surveys()} on survey.id = trip.survey_id
    where trip.boarded_at = {new.boarded_at} and trip.alighted_at = {new.alighted_at}
      and survey.route_id = {new.route_id} and survey.direction = {new.direction}
    """)
    else return false

  names.stop_keys(stops) == names.stop_keys(new.stops)
}

// Returns the rider's late trips that overlap this one, on its route and in the same grace.
fn late_trips_during(rider: Volunteer, edit tx: Tx, new: NewTrip) -> List<Trip> {
  band = bands.just_ended(new.boarded_at) else return []
  tx.all<Trip>("""
    select trip.* from {access.own_trips(rider)} join {access.surveys()} on survey.id = trip.survey_id
    where trip.is_late and trip.boarded_at < {new.alighted_at} and {new.boarded_at} < trip.alighted_at
      and survey.route_id = {new.route_id} and survey.direction = {new.direction}
      and survey.band = {band}
    """)
}

fn not_ordered() -> error.Error {
  error.new(422, "No order had asked for this route, direction and time band.", code: "not_ordered")
}

// A trip that doesn't fit isn't saved, so its rider can put it right and send it again.
fn explain_misfit(misfit: Misfit) -> error.Error {
  match misfit {
    :off_route => error.new(422, "Those stops cover no leg of the route.", code: "off_route")
    :wrong_direction => error.new(422, "Those stops run the other way.", code: "wrong_direction")
  }
}

fn explain_overlap(take e: error.Error) -> error.Error {
  if e.cause == :duplicate("one_ride_at_a_time") { same_ride() } else { e }
}

fn same_ride() -> error.Error {
  error.conflict("You've already submitted a ride at that time.", code: "same_ride")
}

fn add_witnesses(rider: Volunteer, edit tx: Tx, trip: Trip) {
  _ = tx.insert_all(
    access.own_witnesses(rider),
    trip.credited_legs.map(leg => NewWitness {
      survey_id: trip.survey_id,
      route_version: trip.route_version,
      leg,
      volunteer_id: rider.id,
      trip_id: trip.id.value,
    }),
  )
}
