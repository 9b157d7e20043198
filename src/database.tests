// The database keeps these rules itself, so the writes here go around the routes.
import keys
import sql
import server/db { Db }
import server/scenarios { move_clock }
import server/test_db
import ./scene {
  Ride, take_ride, admin, morning_survey, new_order, new_payout, new_person, with_server,
}

with scenarios
with Keys, KeyChecks = scene.fake_keys()

// Returns the database's reason for refusing the statement.
fn refusal(statement: sql.Statement) -> Text {
  with db.Pool = db.new_pool(), Db = test_db.of_scene() {
    db.transaction(tx => tx.execute(statement)) catch e { return "{e.detail()}" }
  }

  "it was accepted"
}

test "the database refuses a write that would break a rule" {
  with_server(() => {
    // Ama's trip 1 was assigned and has been paid. Her trip 2 wasn't needed.
    (ama, kofi, survey) = (new_person("Ama"), new_person("Kofi"), morning_survey("ABC"))
    _ = new_order(survey.route_id, [("inbound", "morning")])
    _ = (ama.is_sent(survey, "A", "B"), ama.rides(survey, "AB"), ama.rides(survey, "AB"))
    _ = (new_payout(ama), admin().post("/payouts/1/paid", `{"reference":"MOMO-1"}`))
    _ = ama.is_sent(survey, "B", "C")

    expect refusal("insert into witness values (1, 0, {ama.id}, 2)").contains("witness_pkey")
    expect refusal("insert into witness values (1, 0, {kofi.id}, 1)").contains("_fkey")
    expect refusal("insert into witness values (2, 0, {ama.id}, 1)").contains("_fkey")
    expect refusal("insert into repayment values (1, {ama.id}, 4.50)").contains("repayment_pkey")
    expect refusal("insert into repayment values (2, {ama.id}, 4.50)").contains("repaid_as_judged")
    expect refusal("update trip set fare = 9 where id = 1").contains("repaid_as_judged")
    expect refusal("update assignment set status = 'ridden', trip_id = 2 where id = 2")
      .contains("assigned_ride_is_repaid")
    expect refusal("update assignment set status = 'withdrawn', trip_id = null where id = 1")
      .contains("assignment_is_used_once")
    expect refusal("update repayment set payout_id = payout_id").contains("fare_is_gathered_once")
    expect refusal(
      "insert into payout (volunteer_id, total, gathered_by) values ({ama.id}, 4.50, 1)"
    ).contains("payout_adds_up")
    expect refusal("update payout set reference = 'MOMO-2'").contains("payout_is_paid_once")
  })
}

test "an accepted trip, its repayment, its survey and its route stay as they are" {
  with_server(() => {
    // Ama's trip 1 has a repayment, and her trip 2 wasn't needed.
    (ama, survey) = (new_person("Ama"), morning_survey("ABC"))
    _ = new_order(survey.route_id, [("inbound", "morning")])
    _ = (ama.rides(survey, "AB"), ama.rides(survey, "AB"))

    changes: List<sql.Statement> = [
      "update trip set id = 3 where id = 2",
      "update trip set volunteer_id = 1 where id = 2",
      "update trip set survey_id = 2 where id = 2",
      "update trip set boarded_at = boarded_at + interval '1 second' where id = 2",
      "update trip set alighted_at = alighted_at - interval '1 second' where id = 2",
      "update trip set stops = array['B', 'C'] where id = 2",
      "update trip set reported_legs = array[0, 1] where id = 2",
      "update trip set credited_legs = array[0] where id = 2",
      "update trip set verdict = 'order_closed' where id = 2",
      "update trip set submitted_at = boarded_at where id = 2",
    ]

    for change in changes { expect refusal(change).contains("only_a_fare_is_corrected") }

    expect refusal("update trip set fare = 9 where id = 2") == "it was accepted"
    expect refusal("delete from trip where id = 2").contains("trip_is_kept")
    expect refusal("""
      with removed as (delete from repayment returning trip_id, volunteer_id, amount)
      insert into repayment select * from removed
      """)
      .contains("repayment_is_kept")
    expect refusal("update survey set band = 'night' where id = 2").contains("survey_is_final")
    expect refusal("update route set outbound = inbound").contains("route_is_final")
  })
}

test "a trip's witnesses are exactly the legs that it was credited with" {
  with_server(() => {
    // Both of Ama's trips report leg 1, and only the first is credited with it.
    (ama, survey) = (new_person("Ama"), morning_survey("ABCD"))
    _ = (ama.rides(survey, "BC"), ama.rides(survey, "BC"))

    changes: List<sql.Statement> = [
      "insert into witness values (1, 2, {ama.id}, 1)",
      "update witness set leg = 0",
      "update witness set trip_id = 2",
      "delete from witness",
    ]

    for change in changes { expect refusal(change).contains("witnessed_as_credited") }
    expect refusal("update trip set credited_legs = array[1, 2]").contains("trip_check")
  })
}

// Saves a trip that isn't repaid, with nothing beside it.
fn unpaid_trip(rider_id: Int, survey_id: Int, boarded_at: Moment) -> sql.Statement {
  """
    insert into trip (volunteer_id, survey_id, boarded_at, alighted_at, fare, stops, reported_legs,
      credited_legs, verdict)
    values ({rider_id}, {survey_id}, {boarded_at}, {boarded_at + 1s}, 1, array['A', 'B'], array[0],
      array[]::bigint[], 'not_needed')
    """
}

test "the server and the database put a trip in the same band, at both ends of every hour" {
  with_server(() => {
    (ama, kofi, survey) = (new_person("Ama"), new_person("Kofi"), morning_survey("AB"))
    bands = ["morning", "midday", "evening", "night"]
    _ = new_order(survey.route_id, bands.map(band => ("outbound", band)))
    ride = take_ride(survey, "AB")
    move_clock(26h)
    for hour in 1..=24 {
      start = ride.boarded_at.round_down(1h) + 1h * hour
      for boarded_at in [start, start + 1h - 1us] {
        trip = ama.submits(Ride { ..ride, boarded_at, alighted_at: boarded_at + 1us })
        next_band = trip.int_at("survey_id") % 4 + 1
        expect refusal(unpaid_trip(kofi.id, next_band, boarded_at)).contains("trip_is_in_its_band")
      }
    }
  })
}
