import keys
import server/scenarios
import ./scene { Ride, admin, morning_survey, new_order, new_person, take_ride, with_server }

with scenarios
with Keys, KeyChecks = scene.fake_keys()

test "a ride is repaid if it gives an open leg a new witness" {
  with_server(() => {
    (ama, kofi, yaw) = (new_person("Ama"), new_person("Kofi"), new_person("Yaw"))
    survey = morning_survey("ABC")
    expect ama.rides(survey, "AB").text_at("verdict") == "needed"
    expect ama.rides(survey, "AB").text_at("verdict") == "not_needed"
    expect kofi.submits(Ride { ..take_ride(survey, "ABC"), fare: 7.25 }).text_at("verdict")
      == "needed"
    expect yaw.rides(survey, "AB").text_at("verdict") == "not_needed"

    expect admin().get("/repayments").int_at("items.size") == 2
    expect admin().get("/repayments?volunteer_id={kofi.id}").json_at("items")
      == `[{"trip_id":3,"volunteer_id":3,"amount":7.25}]`
    expect ama.client.get("/repayments").int_at("items.size") == 1
    expect ama.client.get("/repayments?volunteer_id={kofi.id}").int_at("items.size") == 0
  })
}

test "a ride that fills two orders is repaid once" {
  with_server(() => {
    (ama, survey) = (new_person("Ama"), morning_survey("ABC"))
    _ = new_order(survey.route_id, [("outbound", "morning")])
    _ = ama.rides(survey, "ABC")
    expect admin().get("/repayments").int_at("items.size") == 1
  })
}

test "once every order for it has closed, a ride is credited but not repaid" {
  with_server(() => {
    (ama, survey) = (new_person("Ama"), morning_survey("ABC"))
    second = new_order(survey.route_id, [("outbound", "morning")]).int_at("id")
    _ = admin().post("/orders/{survey.order_id}/close", "")
    expect ama.rides(survey, "AB").text_at("verdict") == "needed"

    _ = admin().post("/orders/{second}/close", "")
    late = ama.rides(survey, "BC")
    expect late.text_at("verdict") == "order_closed" and late.json_at("credited_legs") == "[1]"
    expect admin().get("/repayments").int_at("items.size") == 1
  })
}

// This runs many times, with a different crash or lost message inside `simulate` each time.
test "whatever fails, a ride that's sent again is repaid exactly once" {
  with_server(() => {
    (ama, ride) = (new_person("Ama"), take_ride(morning_survey("AB"), "AB"))
    ama_with_key = scene.Person { ..ama, client: ama.client.with_header("idempotency-key", "k") }
    _ = simulate(() => ama_with_key.submits(ride))
    expect ama_with_key.submits(ride).json_at("credited_legs") == "[0]"
    expect ama.submits(ride).text_at("code") == "same_ride"
    expect admin().get("/repayments").int_at("items.size") == 1
  })
}
