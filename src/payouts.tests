import json
import keys
import tasks
import server/scenarios { Reply }
import ./scene {
  Ride, admin, morning_survey, new_payout, new_person, record_transfer, status_and_code, take_ride,
  with_server,
}

with scenarios
with Keys, KeyChecks = scene.fake_keys()

test "a payout gathers what's due to one volunteer, and no fare is gathered again" {
  with_server(() => {
    (ama, kofi, survey) = (new_person("Ama"), new_person("Kofi"), morning_survey("ABCD"))
    _ = (ama.rides(survey, "AB"), kofi.rides(survey, "AB"))
    _ = ama.submits(Ride { ..take_ride(survey, "BC"), fare: 0.75 })

    first = new_payout(ama)
    expect first.json_at("total") == "5.25"
    expect admin().get("/repayments?payout_id={first.int_at("id")}").int_at("items.size") == 2
    expect admin().get("/repayments?is_due=true").int_at("items.0.volunteer_id") == kofi.id
    expect new_payout(ama).text_at("code") == "nothing_due"

    _ = ama.rides(survey, "CD")
    expect new_payout(ama).json_at("total") == "4.50"
    expect ama.client.get("/payouts").int_at("items.size") == 2
    expect kofi.client.get("/payouts").int_at("items.size") == 0
  })
}

test "a payout is paid once" {
  with_server(() => {
    ama = new_person("Ama")
    _ = ama.rides(morning_survey("AB"), "AB")
    id = new_payout(ama).int_at("id")
    expect admin().get("/payouts?is_paid=false").int_at("items.size") == 1
    expect ama.client.post("/payouts/1/paid", `{"reference":"mine"}`).status() == 403

    paid = record_transfer(id, "MOMO-1")
    expect record_transfer(id, "MOMO-1").body == paid.body
    expect record_transfer(id, "MOMO-2").text_at("code") == "already_paid"
    expect admin().get("/payouts?is_paid=false").int_at("items.size") == 0
    expect ama.client.get("/payouts?is_paid=true").text_at("items.0.reference") == "MOMO-1"
  })
}

test "when two coordinators gather a volunteer's fares at once, one gets them" {
  with_server(() => {
    (ama, coordinators) = (new_person("Ama"), [admin(), new_person("Efua", "coordinator").client])
    _ = ama.rides(morning_survey("AB"), "AB")
    body = json.object().put("volunteer_id", ama.id).finish()
    statuses = simulate(only: [], () => {
      tasks.map_index(2, i => coordinators[i].post("/payouts", body).status())
    })

    expect statuses.sorted() == [201, 409]
    expect admin().get("/payouts").int_at("items.size") == 1
  })
}

test "a rider can correct a fare until it's in a payout" {
  with_server(() => {
    (ama, kofi, survey) = (new_person("Ama"), new_person("Kofi"), morning_survey("AB"))
    _ = (ama.submits(Ride { ..take_ride(survey, "AB"), fare: 450 }), ama.rides(survey, "AB"))
    expect kofi.corrects_fare(1, 1).status() == 404
    expect ama.corrects_fare(1, 4.50).json_at("fare") == "4.50"

    // The second ride wasn't needed, and a new fare doesn't change that. It needs no decimal point.
    expect ama.client.put("/trips/2/fare", `{"fare":9}`).status() == 200
    expect new_payout(ama).json_at("total") == "4.50"

    expect ama.corrects_fare(1, 9).text_at("code") == "in_payout"
    expect ama.client.get("/trips/1").json_at("fare") == "4.50"
  })
}

test "a fare that's corrected as it's gathered is the one that's paid, or is refused" {
  with_server(() => {
    ama = new_person("Ama")
    _ = ama.rides(morning_survey("AB"), "AB")
    (corrected, payout) = simulate(only: [], () => {
      tasks.all(() => ama.corrects_fare(1, 6), () => new_payout(ama))
    })

    outcome = (corrected.status(), payout.json_at("total"))
    expect outcome is (200, "6.00") | (409, "4.50")
  })
}

test "a fare above max_fare is left out, and can be corrected and gathered later" {
  with_server(() => {
    (ama, survey) = (new_person("Ama"), morning_survey("ABCD"))
    _ = ama.rides(survey, "AB")
    _ = ama.submits(Ride { ..take_ride(survey, "BC"), fare: 20 })
    _ = ama.submits(Ride { ..take_ride(survey, "CD"), fare: 450 })

    expect new_payout(ama, max_fare: 20).json_at("total") == "24.50"
    again = new_payout(ama, max_fare: 20)
    expect status_and_code(again) == "409 nothing_due"
    for unfit in ["-1", "1000.01", "450.001"] {
      body = "\{\"volunteer_id\":{ama.id},\"max_fare\":{unfit}}"
      expect admin().post("/payouts", body).status() == 400
    }

    expect ama.client.get("/repayments?is_due=true").json_at("items")
      == `[{"trip_id":3,"volunteer_id":2,"amount":450.00}]`
    expect ama.corrects_fare(3, 4.50).status() == 200
    expect new_payout(ama).json_at("total") == "4.50"
  })
}

test "a fare that's raised past max_fare as it's gathered stays due, or isn't raised" {
  with_server(() => {
    ama = new_person("Ama")
    _ = ama.rides(morning_survey("AB"), "AB")
    (raised, payout) = simulate(only: [], () => {
      tasks.all(() => ama.corrects_fare(1, 450), () => new_payout(ama, max_fare: 20))
    })

    if raised.status() == 200 {
      expect payout.text_at("code") == "nothing_due"
      expect admin().get("/repayments?is_due=true").json_at("items.0.amount") == "450.00"
    } else {
      expect raised.text_at("code") == "in_payout" and payout.json_at("total") == "4.50"
    }
  })
}

test "a rider can't fill the database by correcting a fare over and over" {
  with_server(() => {
    ama = new_person("Ama")
    _ = ama.rides(morning_survey("AB"), "AB")
    statuses = List.filled_by(600, n => { ama.with_key("{n}").corrects_fare(1, 5).status() })

    expect statuses[0] == 200 and statuses[599] == 429
  })
}
