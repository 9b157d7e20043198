// The database keeps these rules itself, so the writes here go around the routes.
import keys
import sql
import server/db { Db }
import server/scenarios
import server/test_db
import ./scene { admin, morning_survey, new_order, new_payout, new_person, with_server }

with scenarios
with Keys, KeyChecks = scene.fake_keys()

// Returns the database's reason for refusing the statement.
fn refusal(statement: sql.Statement) -> Text {
  with db.Pool = db.new_pool(), Db = test_db.of_scene() {
    db.transaction(tx => tx.execute(statement)) catch e { return "{e.detail()}" }
  }

  "it was accepted"
}

test "the database refuses a write that would break a rule" {
  with_server(() => {
    // Ama's trip 1 was assigned and has been paid. Her trip 2 wasn't needed.
    (ama, kofi, survey) = (new_person("Ama"), new_person("Kofi"), morning_survey("ABC"))
    _ = new_order(survey.route_id, [("inbound", "morning")])
    _ = (ama.is_sent(survey, "A", "B"), ama.rides(survey, "AB"), ama.rides(survey, "AB"))
    _ = (new_payout(ama), admin().post("/payouts/1/paid", `{"reference":"MOMO-1"}`))
    _ = ama.is_sent(survey, "B", "C")

    expect refusal("insert into witness values (1, 0, {ama.id}, 2)").contains("witness_pkey")
    expect refusal("insert into witness values (1, 0, {kofi.id}, 1)").contains("_fkey")
    expect refusal("insert into witness values (2, 0, {ama.id}, 1)").contains("_fkey")
    expect refusal("insert into repayment values (1, {ama.id}, 4.50)").contains("repayment_pkey")
    expect refusal("insert into repayment values (2, {ama.id}, 4.50)").contains("repaid_as_judged")
    expect refusal("update trip set fare = 9 where id = 1").contains("repaid_as_judged")
    expect refusal("update assignment set status = 'ridden', trip_id = 2 where id = 2")
      .contains("assigned_ride_is_repaid")
    expect refusal("update assignment set status = 'withdrawn', trip_id = null where id = 1")
      .contains("assignment_is_used_once")
    expect refusal("update repayment set payout_id = payout_id").contains("fare_is_gathered_once")
    expect refusal(
      "insert into payout (volunteer_id, total, gathered_by) values ({ama.id}, 4.50, 1)"
    ).contains("payout_adds_up")
    expect refusal("update payout set reference = 'MOMO-2'").contains("payout_is_paid_once")
  })
}
