import keys
import server/scenarios { move_clock }
import ./scene { Ride, admin, morning_survey, new_order, new_person, take_ride, with_server }

with scenarios
with Keys, KeyChecks = scene.fake_keys()

test "an order is filled from partial rides" {
  with_server(() => {
    (ama, kofi, yaw) = (new_person("Ama"), new_person("Kofi"), new_person("Yaw"))
    survey = morning_survey("ABCDE")
    _ = (ama.rides(survey, "ABCDE"), kofi.rides(survey, "CD"))
    order = yaw.client.get("/orders/{survey.order_id}")
    expect order.json_at("is_filled") == "false"
    expect order.json_at("surveys.0.unconfirmed")
      == `[{"from":"A","to":"C","legs":2},{"from":"D","to":"E","legs":1}]`

    _ = (yaw.rides(survey, "ABC"), kofi.rides(survey, "DE"))
    expect yaw.client.get("/orders/{survey.order_id}").json_at("is_filled") == "true"
  })
}

test "a survey shows which legs need an independent witness" {
  with_server(() => {
    (ama, kofi, survey) = (new_person("Ama"), new_person("Kofi"), morning_survey("ABCD"))
    _ = (ama.rides(survey, "ABC"), ama.rides(survey, "ABC"), kofi.rides(survey, "AB"))
    path = "/surveys/{survey.id}"
    expect admin().get(path).json_at("legs")
      == "["
        + `{"leg":0,"from":"A","to":"B","status":"confirmed","witnesses":[2,3]},`
        + `{"leg":1,"from":"B","to":"C","status":"needs_second_witness","witnesses":[2]},`
        + `{"leg":2,"from":"C","to":"D","status":"unreported","witnesses":[]}]`

    expect ama.client.get(path).json_at("legs.1.needs_you") == "false"
    expect kofi.client.get(path).json_at("legs.1")
      == `{"leg":1,"from":"B","to":"C","status":"needs_second_witness","needs_you":true}`
    expect admin().get("/surveys/99").status() == 404
  })
}

test "reports in different directions or bands don't confirm each other" {
  with_server(() => {
    (ama, kofi, survey) = (new_person("Ama"), new_person("Kofi"), morning_survey("AB"))
    order = new_order(survey.route_id, [
      ("outbound", "morning"),
      ("inbound", "morning"),
      ("outbound", "midday"),
    ])

    expect ama.rides(survey, "AB").status() == 201
    expect kofi.submits(Ride { ..take_ride(survey, "BA"), direction: "inbound" }).status() == 201
    move_clock(1h)
    expect kofi.rides(survey, "AB").status() == 201
    for i in 0..3 {
      shown = admin().get("/surveys/{order.int_at("surveys.{i}.id")}")
      expect shown.text_at("legs.0.status") == "needs_second_witness"
    }
  })
}

test "an order isn't filled until its last survey is" {
  with_server(() => {
    (ama, kofi, survey) = (new_person("Ama"), new_person("Kofi"), morning_survey("AB"))
    order = new_order(survey.route_id, [("outbound", "morning"), ("inbound", "morning")])
    path = "/orders/{order.int_at("id")}"
    _ = (ama.rides(survey, "AB"), kofi.rides(survey, "AB"))
    for rider in [ama, kofi] {
      expect admin().get(path).json_at("is_filled") == "false"
      _ = rider.submits(Ride { ..take_ride(survey, "BA"), direction: "inbound" })
    }

    expect admin().get(path).json_at("is_filled") == "true"
  })
}
