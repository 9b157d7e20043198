// Tests of the whole server, which cover routes that are added later too.
import json
import keys
import server/access_test { Customer }
import server/request_search
import server/scenarios
import ./scene {
  Ride, admin, morning_survey, new_order, new_payout, new_person, take_ride, with_server,
}

with scenarios
with Keys, KeyChecks = scene.fake_keys()

// Leaves the volunteer with a payout, a fare that's due, a pending assignment and a detour.
fn set_up_volunteer(name: Str) -> Customer {
  (rider, survey) = (new_person(name), morning_survey("ABCD"))
  _ = rider.is_sent(survey, "A", "B")
  _ = rider.rides(survey, "AB")
  _ = admin().post(
    "/payouts/{new_payout(rider).int_at("id")}/paid",
    json.object().put("reference", name).finish(),
  )
  trip_id = rider.rides(survey, "BCXD").int_at("id")
  _ = rider.client.put("/trips/{trip_id}/fare", `{"fare":5}`)
  _ = new_person("Second witness").rides(survey, "BYD")
  _ = rider.is_sent(survey, "C", "D")

  _ = admin().post("/routes", `{"name":"One way","outbound":["A","B"],"inbound":["B","X","A"]}`)
  _ = new_order(survey.route_id, [("inbound", "morning")])
  _ = rider.submits(Ride { ..take_ride(survey, "DC"), direction: "inbound" })
  Customer {
    people: [rider.client],
    staff: [admin()],
    staff_only: [
      "/accounts/*", "POST /routes", "POST /orders/*", "POST /assignments", "POST /payouts/*",
    ],
  }
}

// This finds each route by itself, and fails if one volunteer can see or change another's data.
test "each route keeps volunteers apart" {
  set_time_limit(5m)
  access_test.run(with_server, set_up_volunteer, [
    :shared("/routes/*"),
    :shared("/orders/*"),
    :shared("/surveys/*"),
    :shared_input("POST /trips", "route_id"),
  ])
}

test "no generated request breaks a rule of the database, or gets a 500" (
  seed: request_search.Seed,
) {
  set_time_limit(5m)
  request_search.run(with_server, seed, set_up_volunteer, requests: 300)
}
