// A rider may take back a trip that has no repayment and has never been a witness.
import keys
import tasks
import server/scenarios { Reply, move_clock }
import ./scene {
  Ride, admin, detours, draft, morning_survey, new_payout, new_person, repayment_count,
  status_and_code, take_ride, with_server, witnesses,
}

with scenarios
with Keys, KeyChecks = scene.fake_keys()

fn is_counted(reply: Reply) -> Bool { status_and_code(reply) == "409 trip_counted" }

test "a ride that was sent under the wrong route can be taken back, and repaid under the right one" {
  with_server(() => {
    (ama, kofi) = (new_person("Ama"), new_person("Kofi"))
    right = morning_survey("Circle,Kaneshie,Odorkor,Mallam")
    wrong = morning_survey("Circle,Achimota,Dome")
    _ = ama.gets_assigned(right, "Circle", "Mallam")
    ride = Ride { ..take_ride(wrong, "Circle,Kaneshie,Odorkor,Mallam"), fare: 6 }
    slip = ama.submits(ride)
    expect slip.text_at("verdict") == "not_needed" and detours(wrong).size == 3

    id = slip.int_at("id")
    taken_back = ama.takes_back(id)
    expect taken_back.status() == 200 and taken_back.body == slip.body
    expect ama.takes_back(id).status() == 404 and admin().get("/trips/{id}").status() == 404
    expect ama.corrects_fare(id, 5).status() == 404
    expect detours(wrong) == [] and ama.client.get("/trips").json_at("items") == "[]"

    trip = ama.submits(Ride { ..ride, route_id: right.route_id })
    expect trip.text_at("verdict") == "assigned" and trip.json_at("credited_legs") == "[0,1,2]"
    expect ama.client.get("/assignments").text_at("items.0.status") == "ridden"
    expect new_payout(ama).json_at("total") == "6.00"
    expect is_counted(ama.takes_back(trip.int_at("id")))
    expect kofi.takes_back(trip.int_at("id")).status() == 404
  })
}

test "a trip is taken back with its latest fare, and is a new trip if it's sent again" {
  with_server(() => {
    (ama, ride) = (new_person("Ama"), take_ride(morning_survey("ABCDE"), "AX"))
    id = ama.submits(ride).int_at("id")
    expect ama.corrects_fare(id, 7.00).status() == 200
    expect ama.takes_back(id).json_at("fare") == "7.00"

    again = ama.submits(ride)
    expect again.status() == 201 and again.int_at("id") != id and again.json_at("fare") == "4.50"
    expect ama.client.get("/trips/{id}").status() == 404
  })
}

test "only its rider takes a trip back" {
  with_server(() => {
    (ama, kofi) = (new_person("Ama"), new_person("Kofi"))
    id = ama.rides(morning_survey("ABC"), "AX").int_at("id")
    expect kofi.takes_back(id).status() == 404
    expect admin().post("/trips/{id}/withdraw", "").status() == 403
    expect ama.takes_back(id).status() == 200
  })
}

test "a volunteer counts for a detour until their last trip over it is taken back" {
  with_server(() => {
    (ama, kofi, survey) = (new_person("Ama"), new_person("Kofi"), morning_survey("ABCDE"))
    for rider in [ama, ama, kofi] {
      expect rider.rides(survey, "AXC").text_at("verdict") == "not_needed"
    }

    expect detours(survey) == ["A X 2", "X C 2"]
    expect ama.takes_back(1).status() == 200 and detours(survey) == ["A X 2", "X C 2"]
    expect ama.takes_back(2).status() == 200 and detours(survey) == ["A X 1", "X C 1"]

    draft("AXCDE").corrects(survey)
    expect witnesses(survey.id) == "[3] [3] [] []"
    expect kofi.client.get("/trips/3").text_at("verdict") == "needed_later"
    expect is_counted(kofi.takes_back(3))
    expect ama.client.get("/repayments").json_at("items") == "[]"
  })
}

test "a stop that's off the route is shown as it was typed in the trips that are left" {
  with_server(() => {
    (ama, survey) = (new_person("Ama"), morning_survey("ABC"))
    for letters in ["A,LAPAZ,C", "A,lapaz,C", "A,Lapaz,C"] { _ = ama.rides(survey, letters) }
    expect ama.takes_back(1).status() == 200
    expect detours(survey) == ["A lapaz 1", "lapaz C 1"]
  })
}

test "an unpaid trip that has been a witness in any version can't be taken back" {
  with_server(() => {
    (ama, survey) = (new_person("Ama"), morning_survey("ABCDE"))
    _ = survey.close_order()
    move_clock(1m)
    for letters in ["AB", "AX", "AY"] {
      expect ama.rides(survey, letters).text_at("verdict") == "order_closed"
    }

    expect is_counted(ama.takes_back(1))
    draft("AYBCDE").corrects(survey)
    expect is_counted(ama.takes_back(1)) and ama.takes_back(2).status() == 200

    // The third was only a witness in the second version.
    draft("ABCDE").corrects(survey)
    expect is_counted(ama.takes_back(3))
  })
}

test "a trip that's taken back still counts toward the day's hundred" {
  with_server(() => {
    (ama, survey) = (new_person("Ama"), morning_survey("AB"))
    for n in 0..100 {
      id = ama.submits(take_ride(survey, "AX", 1s)).int_at("id")
      if n % 10 == 0 { expect ama.takes_back(id).status() == 200 }
    }

    ride = take_ride(survey, "AX")
    expect ama.submits(ride).text_at("code") == "over_quota"

    // The day runs from when a trip was sent, and not from when it was taken back.
    move_clock(23h)
    for id in 2..=10 { expect ama.takes_back(id).status() == 200 }
    expect ama.submits(ride).text_at("code") == "over_quota"
    move_clock(1h)
    for n in 0..100 {
      boarded_at = ride.boarded_at + 1s * n
      expect ama.submits(Ride { ..ride, boarded_at, alighted_at: boarded_at + 1s }).status() == 201
    }
  })
}

// ## Races and retries

test "a trip that's taken back during a correction is either a witness for good, or never one" {
  is_closed = each(false, true)
  with_server(() => {
    (ama, kofi, survey) = (new_person("Ama"), new_person("Kofi"), morning_survey("ABC"))
    if is_closed { _ = survey.close_order() }
    move_clock(1m)
    _ = (ama.rides(survey, "A,Bee,X"), kofi.rides(survey, "A,Bee"))
    (taken_back, corrected) = simulate(
      only: [],
      () => tasks.all(
        () => ama.takes_back(1),
        () => draft("ABC").spelled([("Bee", "B")]).replaces(survey.route_id, 1),
      ),
    )

    expect corrected.status() == 200
    repaid = repayment_count(ama.client)
    if taken_back.status() == 200 {
      expect witnesses(survey.id) == "[3] []" and detours(survey) == [] and repaid == 0
    } else {
      expect is_counted(taken_back) and repaid == if is_closed { 0 } else { 1 }
      expect witnesses(survey.id) == "[2,3] []" and detours(survey) == ["B X 1"]
    }
  })
}

test "a rider's detours are those of the trips that are left, however their calls overlap" {
  with_server(() => {
    (ama, survey) = (new_person("Ama"), morning_survey("ABC"))
    _ = (ama.rides(survey, "AXC"), ama.rides(survey, "AXC"))
    ride = take_ride(survey, "AX")
    statuses = simulate(only: [], () => tasks.map_index(4, at => {
      (if at == 3 { ama.submits(ride) } else { ama.takes_back(at % 2 + 1) }).status()
    }))

    expect statuses.sorted() == [200, 200, 201, 404] and detours(survey) == ["A X 1"]
  })
}

test "whatever fails, a take-back that's sent again under its key gets the trip" {
  with_server(() => {
    (ama, survey) = (new_person("Ama"), morning_survey("ABC"))
    trip = ama.rides(survey, "AX")
    with_key = ama.with_key("k")
    _ = simulate(() => with_key.takes_back(1))
    expect with_key.takes_back(1).body == trip.body and detours(survey) == []
  })
}

test "a delayed retry of a trip that has been taken back doesn't store it again" {
  with_server(() => {
    (ama, ride) = (new_person("Ama"), take_ride(morning_survey("ABC"), "AX"))
    with_key = ama.with_key("k")
    expect ama.takes_back(with_key.submits(ride).int_at("id")).status() == 200
    expect with_key.submits(ride).text_at("code") == "already_done"
    expect ama.client.get("/trips").json_at("items") == "[]"
  })
}
