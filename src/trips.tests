import keys
import tasks
import server/scenarios { move_clock }
import ./scene {
  Ride, admin, draft, morning_survey, new_person, order_survey, repayment_count, status_and_code,
  take_ride, with_server,
}

with scenarios
with Keys, KeyChecks = scene.fake_keys()

test "partial rides are credited until each leg has two volunteers" {
  with_server(() => {
    (ama, kofi, yaw) = (new_person("Ama"), new_person("Kofi"), new_person("Yaw"))
    survey = morning_survey("ABCDE")
    expect ama.rides(survey, "ABC").json_at("credited_legs") == "[0,1]"
    expect ama.rides(survey, "ABCD").json_at("credited_legs") == "[2]"
    expect kofi.rides(survey, "bcxe").json_at("credited_legs") == "[1]"

    last = yaw.rides(survey, "ABCDE")
    expect last.json_at("reported_legs") == "[0,1,2,3]"
    expect last.json_at("credited_legs") == "[0,2,3]"
  })
}

test "a volunteer sees only their own trips, and a coordinator sees all but submits none" {
  with_server(() => {
    (ama, kofi, survey) = (new_person("Ama"), new_person("Kofi"), morning_survey("ABC"))
    id = ama.rides(survey, "AB").int_at("id")
    expect ama.client.get("/trips/{id}").json_at("fare") == "4.50"
    expect kofi.client.get("/trips/{id}").status() == 404
    expect kofi.client.get("/trips").int_at("items.size") == 0
    expect admin().get("/trips?survey_id={survey.id}").int_at("items.size") == 1
    expect admin().get("/trips?survey_id=99").int_at("items.size") == 0
    expect new_person("Efua", "coordinator").rides(survey, "AB").status() == 403
  })
}

test "a trip that doesn't fit is refused, and can be sent again once it's put right" {
  with_server(() => {
    (ama, survey) = (new_person("Ama"), morning_survey("ABC"))
    ride = take_ride(survey, "AB")
    expect ama.submits(Ride { ..ride, stops: ["B", "A"] }).text_at("code") == "wrong_direction"
    expect ama.submits(Ride { ..ride, stops: ["X", "Y"] }).text_at("code") == "off_route"
    expect ama.submits(Ride { ..ride, direction: "inbound" }).text_at("code") == "not_ordered"
    expect ama.submits(Ride { ..ride, fare: -0.01 }).status() == 400
    expect ama.submits(Ride { ..ride, alighted_at: ride.boarded_at }).status() == 400
    expect ama.submits(Ride { ..ride, alighted_at: ride.alighted_at + 6m }).status() == 400
    expect ama.submits(Ride { ..ride, boarded_at: ride.boarded_at - 24h }).status() == 400
    expect ama.submits(ride).status() == 201
  })
}

test "a ride that was over before the order, or began in another band, wasn't ordered" {
  with_server(() => {
    (ama, survey) = (new_person("Ama"), morning_survey("ABC"))
    ride = take_ride(survey, "AB")
    earlier = Ride { ..ride, boarded_at: ride.boarded_at - 1h, alighted_at: ride.alighted_at - 1h }
    expect ama.submits(earlier).text_at("code") == "not_ordered"

    move_clock(1h)
    expect ama.rides(survey, "AB").text_at("code") == "not_ordered"
    expect ama.submits(Ride { ..ride, alighted_at: ride.alighted_at + 1h }).status() == 201
  })
}

test "a ride is taken once, even with other stops, other times or another route" {
  with_server(() => {
    (ama, survey, other) = (new_person("Ama"), morning_survey("ABC"), morning_survey("ABD"))
    ride = take_ride(survey, "AB")
    expect ama.submits(ride).status() == 201
    for again in [
      ride,
      Ride { ..ride, stops: ["B", "C"] },
      Ride { ..ride, boarded_at: ride.alighted_at - 1ms, alighted_at: ride.alighted_at + 1m },
      Ride { ..ride, route_id: other.route_id },
    ] {
      expect ama.submits(again).text_at("code") == "same_ride"
    }

    next = Ride { ..ride, boarded_at: ride.alighted_at, alighted_at: ride.alighted_at + 1m }
    expect ama.submits(next).status() == 201
    expect new_person("Kofi").submits(ride).status() == 201
  })
}

test "a stored trip that's sent again is the same ride, whatever its route has become" {
  with_server(() => {
    (ama, survey) = (new_person("Ama"), morning_survey("ABCDE"))
    ride = take_ride(survey, "ABC")
    expect ama.submits(ride).text_at("verdict") == "needed"
    for route in [draft("PQ"), draft("CBA"), draft("ACDE").spelled([("B", "A")])] {
      route.corrects(survey)
      for again in [ride, Ride { ..ride, fare: 7 }, Ride { ..ride, stops: ["a", " B", "c"] }] {
        reply = ama.submits(again)
        expect status_and_code(reply) == "409 same_ride"
      }

      expect repayment_count(ama.client) == 1
    }
  })
}

test "a trip that differs from the stored one gets its own refusal" {
  with_server(() => {
    (ama, survey, other) = (new_person("Ama"), morning_survey("ABCDE"), morning_survey("PQ"))
    _ = order_survey(survey.route_id, direction: "inbound")
    ride = take_ride(survey, "ABC")
    expect ama.submits(ride).status() == 201
    draft("PQ").corrects(survey)
    expect new_person("Kofi").submits(ride).text_at("code") == "off_route"
    for differing in [
      take_ride(survey, "ABC"),
      Ride { ..ride, boarded_at: ride.boarded_at + 1us },
      Ride { ..ride, alighted_at: ride.alighted_at + 1us },
      Ride { ..ride, stops: ["A", "B"] },
      Ride { ..ride, direction: "inbound" },
      Ride { ..ride, route_id: other.route_id },
    ] {
      reply = ama.submits(differing)
      expect status_and_code(reply) == "422 off_route"
    }
  })
}

test "a trip's other refusals come before its overlap with a stored one" {
  with_server(() => {
    ama = new_person("Ama")
    survey = order_survey(draft("ABCDE").spelled([("Bee", "B")]).add().int_at("id"))
    ride = take_ride(survey, "AB")
    expect ama.submits(ride).status() == 201

    repeat = ama.submits(Ride { ..ride, stops: ["A", "B", "Bee"] })
    expect repeat.status() == 400
    expect repeat.body == ama.submits(Ride { ..ride, stops: ["A", "B", "b"] }).body
    expect ama.submits(Ride { ..ride, direction: "inbound", stops: ["b", "B", "A"] }).status()
      == 400
    for (direction, letters, refusal) in [
      ("inbound", "Bee,B,A", "422 not_ordered"),
      ("outbound", "CB", "422 wrong_direction"),
      ("outbound", "CD", "409 same_ride"),
    ] {
      reply = ama.submits(Ride { ..ride, direction, stops: scene.stops(letters) })
      expect status_and_code(reply) == refusal
    }
  })
}

test "when a ride is sent twice at once, it's taken once" {
  with_server(() => {
    (ama, ride) = (new_person("Ama"), take_ride(morning_survey("AB"), "AB"))
    replies = simulate(only: [], () => tasks.map_index(2, _ => ama.submits(ride)))
    expect replies.map(reply => reply.status()).sorted() == [201, 409]
    expect replies.any(reply => reply.contains("same_ride"))
  })
}

test "when three volunteers report a leg at once, two are credited" {
  with_server(() => {
    riders = ["Ama", "Kofi", "Yaw"].map(name => new_person(name))
    ride = take_ride(morning_survey("AB"), "AB")
    replies = simulate(only: [], () => tasks.map_index(3, i => riders[i].submits(ride)))
    expect replies.sum(reply => reply.int_at("credited_legs.size")) == 2
  })
}

test "a volunteer may submit a hundred trips in a day" {
  with_server(() => {
    (ama, survey) = (new_person("Ama"), morning_survey("AB"))
    rides = List.filled_by(100, _ => take_ride(survey, "AB", 1s))
    for taken in rides { expect ama.submits(taken).status() == 201 }
    expect ama.submits(rides[0]).status() == 429

    ride = take_ride(survey, "AB")
    expect ama.submits(ride).status() == 429
    move_clock(24h)
    expect ama.submits(ride).status() == 201
  })
}

test "a whole day's trips can be sent, retried and corrected in one sitting" {
  with_server(() => {
    (ama, survey) = (new_person("Ama"), morning_survey("AB"))
    for n in 0..100 {
      ride = take_ride(survey, "AB", 1ms)
      expect ama.submits(Ride { ..ride, stops: ["B", "A"] }).text_at("code") == "wrong_direction"
      with_key = ama.with_key("{n}")
      id = with_key.submits(ride).int_at("id")
      expect with_key.submits(ride).int_at("id") == id
      for _ in 0..2 { expect ama.corrects_fare(id, 5).status() == 200 }
    }
  })
}
