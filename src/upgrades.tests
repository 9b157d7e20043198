// The server starts on a database that an earlier release wrote.
import keys
import sql
import server/db { Schema }
import server/scenarios
import server/test_db
import ./database { Migrations }
import ./direct_sql { broken_rule }
import ./main
import ./scene { admin, new_payout, order_survey, progress, sign_in }

with scenarios
with Keys, KeyChecks = scene.fake_keys()

// These are the rows that the first release saved, before the rules about trips were added.
const first_release_rows: Sql = """
  with ama as (insert into account (name, role) values ('Ama', 'volunteer')),
  route as (insert into route values (default, 'ABC', array['A', 'B', 'C'], array['C', 'B', 'A'])),
  survey as (insert into survey values (default, 1, 'outbound', 'morning')),
  trip as (
    insert into trip (volunteer_id, survey_id, boarded_at, alighted_at, fare, stops, reported_legs,
      credited_legs, verdict)
    values (2, 1, now(), now() + interval '1 minute', 4, array['A', 'B', 'C'], array[0, 1],
      array[0, 1], 'assigned')),
  witness as (insert into witness values (1, 1, 2, 1), (1, 0, 2, 1)),
  repayment as (insert into repayment values (1, 2, 4))
  insert into assignment values (default, 2, 1, 0, 1, 'A', 'B', now(), 'ridden', 1)
  """

// Starts the server on the first release's tables, which hold these rows. On the simulated network
// the later migrations take over the 10 s that `autostart` would wait.
fn with_upgrade(inserts: [Sql], scene: fn()) {
  test_db.run(main.main, Migrations.steps[..17], autostart: false, inserts: inserts, () => {
    scenarios.start([])
    expect scenarios.becomes_true(30s, () => admin().get("/healthz").end is :status(200))
    scene()
  })
}

test "the first release's trips keep the later rules, and their fares can still be corrected" {
  with_upgrade([first_release_rows], () => {
    ama = sign_in("Ama", 2)
    expect ama.client.get("/trips/1").json_at("is_late") == "false"
    expect ama.corrects_fare(1, 5).status() == 200
    expect new_payout(ama).json_at("total") == "5.00"
    expect broken_rule("update trip set covered_start = 0") == :covered_stretch_is_final
  })
}

test "stored assignments keep their status, and only ridden ones have no legs left" {
  others: Sql = """
    insert into assignment values (default, 2, 1, 1, 2, 'B', 'C', now(), 'withdrawn', null),
      (default, 2, 1, 0, 2, 'A', 'C', now(), 'pending', null)
    """

  with_upgrade([first_release_rows, others], () => {
    expect progress(admin()) == ["ridden [] v1 by 1", "withdrawn [1] v1", "pending [0,1] v1"]

    expect sign_in("Ama", 2).rides(order_survey(1), "BC").text_at("verdict") == "assigned"
    expect progress(admin()) == ["ridden [] v1 by 1", "withdrawn [1] v1", "pending [0] v1"]
  })
}

test "what an earlier release stored belongs to version 1, and follows a correction" {
  // It saved a hop under the route's names for its stops.
  others: Sql = """
    with hop as (
      insert into hop values (1, 2, 'a', 'b', 'A', 'B', true), (1, 2, 'b', 'c', 'B', 'C', true),
        (1, 2, 'c', 'x', 'C', 'X', false))
    insert into trip (volunteer_id, survey_id, boarded_at, alighted_at, fare, stops, reported_legs,
      credited_legs, verdict)
    values (2, 1, now() + interval '2 minutes', now() + interval '3 minutes', 5, array['c', 'X'],
      array[]::bigint[], array[]::bigint[], 'not_needed')
    """

  with_upgrade([first_release_rows, others], () => {
    expect admin().get("/routes/1?version=1").json_at("spellings") == "[]"
    expect admin().get("/surveys/1").json_at("legs.1.witnesses") == "[2]"

    expect scene.draft("ACX").replaces(1, 1).status() == 200
    expect admin().get("/surveys/1/detours").json_at("items")
      == `[{"from":"A","to":"B","volunteers":1},{"from":"B","to":"C","volunteers":1}]`
    expect admin().get("/assignments").int_at("items.0.route_version") == 1
    trip = admin().get("/trips/2")
    expect trip.int_at("route_version") == 1 and trip.text_at("verdict") == "needed_later"
    expect admin().post("/payouts", `{"volunteer_id":2}`).json_at("total") == "9.00"
  })
}

test "a token that an earlier release stored for the admin is ended, and no other is" {
  tokens: Sql = """
    with admin as (update account set token_hash = 'first' where id = 1)
    insert into account (name, role, token_hash) values ('Ama', 'volunteer', 'second')
    """

  with_upgrade([tokens], () => {
    expect test_db.rows("select name from account where token_hash is not null") == [[some("Ama")]]
    expect broken_rule("update account set token_hash = 'third' where id = 1")
      == :admin_has_no_stored_token
  })
}
