// An assigned rider may board up to 30 minutes after their band has ended.
import keys
import tasks
import time
import server/scenarios { Reply, checkpoint, move_clock }
import ./scene {
  OrderedSurvey, Person, Ride, admin, draft, morning_survey, new_payout, new_person, order_survey,
  progress, repayment_count, status_and_code, take_ride, with_server, witnesses,
}

with scenarios
with Keys, KeyChecks = scene.fake_keys()

// Moves the clock on to the next time that it's this time of day.
fn wait_until(clock: Str) -> Moment {
  now = Moment.from_ms(checkpoint().at)
  today = time.date(now).at(time.TimeOfDay.parse(clock) else panic("that's a time"))
  then = if today < now - 1m { today + 24h } else { today }
  move_clock(max(then - now, 0s))
  then
}

// A ride of ten minutes. This moves the clock to its end.
fn ride_at(clock: Str, survey: OrderedSurvey, letters: Str) -> Ride {
  boarded_at = wait_until(clock)
  Ride { ..take_ride(survey, letters, 10m), boarded_at, alighted_at: boarded_at + 10m, fare: 6 }
}

fn others_finish(clock: Str, survey: OrderedSurvey) {
  ride = ride_at(clock, survey, "ABCDE")
  for name in ["Kofi", "Esi"] {
    expect placement(new_person(name).submits(ride)) == "needed in 1"
  }
}

// Ama is assigned all of survey 1, which is the morning's.
fn assign_ama() -> (Person, OrderedSurvey) {
  (ama, survey) = (new_person("Ama"), morning_survey("ABCDE"))
  _ = wait_until("08:00:00")
  expect ama.gets_assigned(survey, "A", "E").status() == 201
  (ama, survey)
}

fn start() -> (Person, OrderedSurvey) {
  (ama, survey) = assign_ama()
  others_finish("08:30:00", survey)
  (ama, survey)
}

// A trip's verdict and survey, or why it was refused.
fn placement(trip: Reply) -> Text {
  if trip.status() >= 400 { return status_and_code(trip) }
  lateness = if trip.json_at("is_late") == "true" { ", late" } else { "" }
  "{trip.text_at("verdict")} in {trip.int_at("survey_id")}{lateness}"
}

test "a late trip is its assignment's ride, and is repaid" {
  with_server(() => {
    (ama, survey) = start()
    ride = ride_at("10:10:00", survey, "ABCDE")
    trip = ama.submits(ride)
    expect placement(trip) == "assigned in 1, late"
    expect trip.text_at("boarded_at") == "2027-03-02T10:10:00.000Z"
    expect ama.client.get("/trips/{trip.int_at("id")}").body == trip.body
    expect progress(ama.client) == ["ridden [] v1 by 3"]
    expect ama.client.get("/assignments").int_at("items.0.trip_id") == trip.int_at("id")
    expect placement(ama.submits(ride)) == "409 same_ride"
    expect new_payout(ama).json_at("total") == "6.00"
    expect admin().get("/trips").json_at("items.0.is_late") == "false"
  })
}

test "the grace runs from the band's end up to half past" {
  (clock, outcome, left) = each(
    ("09:59:59", "assigned in 1", "ridden [] v1 by 3"),
    ("10:00:00", "assigned in 1, late", "ridden [] v1 by 3"),
    ("10:29:59", "assigned in 1, late", "ridden [] v1 by 3"),
    ("10:30:00", "422 not_ordered", "pending [0,1,2,3] v1"),
  )

  with_server(() => {
    (ama, survey) = start()
    expect placement(ama.submits(ride_at(clock, survey, "ABCDE"))) == outcome
    expect progress(ama.client) == [left]
  })
}

test "there's only grace for a leg that's left" {
  with_server(() => {
    (ama, survey) = start()
    expect placement(ama.submits(ride_at("09:45:00", survey, "ABC"))) == "assigned in 1"
    expect progress(ama.client) == ["pending [2,3] v1"]
    expect placement(ama.submits(ride_at("10:00:00", survey, "AB"))) == "422 not_ordered"
    expect placement(ama.submits(ride_at("10:15:00", survey, "CDE"))) == "assigned in 1, late"
    expect progress(ama.client) == ["ridden [] v1 by 4"] and repayment_count(ama.client) == 2
  })
}

test "a late trip can be the spare ride, once" {
  with_server(() => {
    (ama, survey) = start()
    expect placement(ama.submits(ride_at("10:00:00", survey, "AX"))) == "assigned in 1, late"
    expect progress(ama.client) == ["pending [0,1,2,3] v1"]
    expect placement(ama.submits(ride_at("10:15:00", survey, "AX"))) == "422 not_ordered"
  })
}

test "there's no grace without a pending assignment in that direction" {
  with_server(() => {
    (ama, survey) = start()
    ride = ride_at("10:05:00", survey, "ABC")
    expect placement(new_person("Yaw").submits(ride)) == "422 not_ordered"
    inbound = Ride { ..ride, direction: "inbound", stops: scene.stops("EDC") }
    expect placement(ama.submits(inbound)) == "422 not_ordered"

    _ = wait_until("10:16:00")
    expect ama.withdraws(1).status() == 200
    expect placement(ama.submits(ride_at("10:20:00", survey, "ABC"))) == "422 not_ordered"
  })
}

test "an assignment in the band of boarding comes first" {
  with_server(() => {
    (ama, survey) = start()
    _ = wait_until("09:00:00")
    _ = ama.gets_assigned(order_survey(survey.route_id, "midday"), "A", "C")
    expect placement(ama.submits(ride_at("10:00:00", survey, "ABC"))) == "assigned in 2"
    expect progress(ama.client) == ["pending [0,1,2,3] v1", "ridden [] v1 by 3"]
    expect placement(ama.submits(ride_at("10:15:00", survey, "CDE"))) == "assigned in 1, late"
    expect progress(ama.client) == ["pending [0,1] v1", "ridden [] v1 by 3"]
  })
}

test "the night has grace after it, and none before" {
  with_server(() => {
    (ama, night) = (new_person("Ama"), order_survey(scene.new_route("ABCDE"), "night"))
    _ = wait_until("19:00:00")
    _ = ama.gets_assigned(night, "A", "E")
    expect placement(ama.submits(ride_at("19:45:00", night, "ABC"))) == "422 not_ordered"
    others_finish("21:00:00", night)
    expect placement(ama.submits(ride_at("05:20:00", night, "ABC"))) == "assigned in 1, late"
    expect progress(ama.client) == ["pending [2,3] v1"]
  })
}

test "a late trip goes by the stops that were assigned" {
  with_server(() => {
    (ama, survey) = start()
    _ = wait_until("09:00:00")
    draft("ZABC").dropping_stops().corrects(survey)
    trip = ama.submits(ride_at("10:10:00", survey, "CDE"))
    expect placement(trip) == "assigned in 1, late" and trip.int_at("route_version") == 2
    expect progress(ama.client) == ["pending [0,1] v1"]
  })
}

test "a late trip confirms no leg of a band that its rider didn't board in" {
  with_server(() => {
    (ama, survey) = assign_ama()
    midday = order_survey(survey.route_id, "midday")
    _ = new_person("Kofi").submits(ride_at("08:30:00", survey, "ABC"))
    trip = ama.submits(ride_at("10:10:00", survey, "ABCDX"))
    expect placement(trip) == "assigned in 1, late"
    expect trip.json_at("reported_legs") == "[0,1,2]" and trip.json_at("credited_legs") == "[]"

    // Nor does it once a correction has worked the witnesses out again.
    for is_corrected in [false, true] {
      if is_corrected { draft("ABCDY").dropping_stops().corrects(survey) }
      for (id, expected) in [(survey.id, "[3] [3] [] []"), (midday.id, "[] [] [] []")] {
        expect witnesses(id) == expected
      }

      expect admin().get("/surveys/{survey.id}/detours").json_at("items")
        == `[{"from":"D","to":"X","volunteers":1}]`
    }
  })
}

test "a late trip that's sent again is the same ride, whatever has changed since" {
  (letters, is_midday_ordered) = (each("ABCDE", "CDE", "CX"), each(false, true))
  with_server(() => {
    (ama, survey) = start()
    if is_midday_ordered { _ = order_survey(survey.route_id, "midday") }
    ride = ride_at("10:10:00", survey, letters)
    expect placement(ama.submits(ride)) == "assigned in 1, late"
    expect placement(ama.submits(ride)) == "409 same_ride"

    _ = ama.withdraws(1)
    expect placement(ama.submits(Ride { ..ride, boarded_at: ride.boarded_at + 1m }))
      == "409 same_ride"
    draft("PQ").corrects(survey)
    expect placement(ama.submits(Ride { ..ride, fare: 7 })) == "409 same_ride"
    expect repayment_count(ama.client) == 1
  })
}

test "other trips at the time of a late one are refused as they always were" {
  with_server(() => {
    (ama, survey) = start()
    ride = ride_at("10:10:00", survey, "ABCDE")
    expect placement(ama.submits(ride)) == "assigned in 1, late"
    _ = wait_until("11:00:00")
    for other in [
      Ride { ..ride, direction: "inbound" },
      Ride { ..ride, route_id: scene.new_route("ABCDE") },
      Ride { ..ride, boarded_at: ride.alighted_at, alighted_at: ride.alighted_at + 1m },
      Ride { ..ride, boarded_at: ride.boarded_at - 1m, alighted_at: ride.boarded_at },
    ] {
      expect placement(ama.submits(other)) == "422 not_ordered"
    }

    expect placement(new_person("Yaw").submits(ride)) == "422 not_ordered"
    _ = order_survey(survey.route_id, "midday")
    backward = Ride { ..ride, alighted_at: ride.alighted_at + 41m, stops: ["B", "A"] }
    expect placement(ama.submits(backward)) == "422 wrong_direction"
  })
}

test "a trip that no longer fits is the same ride at its own times, or if it copies a late one" {
  with_server(() => {
    (ama, survey) = assign_ama()
    (kofi, _) = (new_person("Kofi"), order_survey(survey.route_id, "midday"))
    ride = ride_at("10:10:00", survey, "ABCDE")
    expect placement(ama.submits(ride)) == "assigned in 1, late"
    expect placement(kofi.submits(ride)) == "needed in 2"
    draft("PQ").corrects(survey)

    expect placement(ama.submits(Ride { ..ride, stops: scene.stops("abcde") })) == "409 same_ride"
    shifted = Ride { ..ride, boarded_at: ride.boarded_at + 1m }
    expect placement(ama.submits(shifted)) == "409 same_ride"
    for letters in ["abcde", "AB"] {
      expect placement(ama.submits(Ride { ..shifted, stops: scene.stops(letters) }))
        == "422 off_route"
    }

    expect placement(kofi.submits(ride)) == "409 same_ride"
    expect placement(kofi.submits(shifted)) == "422 off_route"
  })
}

// ## Races

test "when a late trip is sent twice at once, it's taken once" {
  with_server(() => {
    (ama, survey) = start()
    ride = ride_at("10:10:00", survey, "ABCDE")
    replies = simulate(only: [], () => tasks.map_index(2, _ => ama.submits(ride)))
    expect replies.map(reply => placement(reply)).sorted()
      == ["409 same_ride", "assigned in 1, late"]
    expect repayment_count(ama.client) == 1
  })
}

test "when two rides that meet both bands' assignments are sent at once, each counts toward one" {
  with_server(() => {
    (ama, survey) = start()
    _ = ama.gets_assigned(order_survey(survey.route_id, "midday"), "A", "C")
    rides = [ride_at("10:00:00", survey, "ABC"), ride_at("10:15:00", survey, "ABC")]
    replies = simulate(only: [], () => tasks.map_index(2, i => ama.submits(rides[i])))
    expect replies.map(reply => placement(reply)).sorted()
      == ["assigned in 1, late", "assigned in 2"]
    midday_trip = ama.client.get("/trips?survey_id=2").int_at("items.0.id")
    expect progress(ama.client) == ["pending [2,3] v1", "ridden [] v1 by {midday_trip}"]
    expect repayment_count(ama.client) == 2
  })
}

test "a ride that's sent as its rider withdraws is late only if it strikes its legs off" {
  with_server(() => {
    (ama, survey) = start()
    ride = ride_at("10:10:00", survey, "ABC")
    (trip, _) =
      simulate(only: [], () => { tasks.all(() => ama.submits(ride), () => ama.withdraws(1)) })

    expect (placement(trip), progress(ama.client)[0], repayment_count(ama.client)) is (
      "assigned in 1, late",
      "withdrawn [2,3] v1",
      1,
    ) | ("422 not_ordered", "withdrawn [0,1,2,3] v1", 0)
  })
}
