// The database keeps these rules itself, so the writes here go around the routes.
import keys
import sql
import time
import server/scenarios { Reply, move_clock }
import server/test_db
import ./direct_sql { broken_rule, refusal }
import ./scene {
  Ride, morning_survey, new_order, new_payout, new_person, order_survey, record_transfer, take_ride,
  with_server,
}

with scenarios
with Keys, KeyChecks = scene.fake_keys()

// A step from db_rules makes numbered triggers. Postgres names the constraints that a step doesn't.
const named_rules: Sql = """
  select regexp_replace(tgname, '^st_rule_(.*)_[0-9]+$', '\\1') from pg_trigger where not tgisinternal
  union select conname from pg_constraint
    where connamespace = 'public'::regnamespace and contype in ('c', 'x', 'u', 'f')
      and conname !~ '_(check|key|fkey)[0-9]*$'
  union select indexrelid::regclass::text from pg_index join pg_class on pg_class.oid = indrelid
    where relnamespace = 'public'::regnamespace and indisunique
      and not exists (select 1 from pg_constraint where conindid = indexrelid)
  """

test "Rule lists exactly the named rules that are in force" {
  with_server(() => {
    in_force = test_db.rows(named_rules).map(row => row[0] else panic("a rule has a name"))
    expect in_force.sorted() == Rule.all.map(rule => "{rule.name}").sorted()
  })
}

test "the database refuses a write that would break a rule" {
  with_server(() => {
    // Ama's trip 1 was assigned and has been paid. Her trip 2 wasn't needed.
    (ama, kofi, survey) = (new_person("Ama"), new_person("Kofi"), morning_survey("ABC"))
    _ = order_survey(survey.route_id, direction: "inbound")
    _ = (ama.gets_assigned(survey, "A", "B"), ama.rides(survey, "AB"), ama.rides(survey, "AB"))
    _ = (new_payout(ama), record_transfer(1, "MOMO-1"))
    _ = ama.gets_assigned(survey, "B", "C")

    expect refusal("insert into witness values (1, 0, {ama.id}, 2)").contains("witness_pkey")
    expect refusal("insert into witness values (1, 0, {kofi.id}, 1)").contains("_fkey")
    expect refusal("insert into witness values (2, 0, {ama.id}, 1)").contains("_fkey")
    expect refusal("insert into repayment values (1, {ama.id}, 4.50)").contains("repayment_pkey")
    expect broken_rule("insert into repayment values (2, {ama.id}, 4.50)") == :repaid_as_judged
    expect broken_rule("update trip set fare = 9 where id = 1") == :repaid_as_judged
    expect broken_rule("update assignment set status = 'ridden', trip_id = 2 where id = 2")
      == :assigned_ride_is_repaid
    expect broken_rule("update assignment set status = 'withdrawn', trip_id = null where id = 1")
      == :assignment_is_used_once
    expect broken_rule("update repayment set payout_id = payout_id") == :fare_is_gathered_once
    expect broken_rule(
      "insert into payout (volunteer_id, total, gathered_by) values ({ama.id}, 4.50, 1)"
    ) == :payout_adds_up
    expect broken_rule("update payout set reference = 'MOMO-2'") == :payout_is_paid_once
  })
}

test "a payout can't hold a fare above its max_fare" {
  with_server(() => {
    (ama, survey) = (new_person("Ama"), morning_survey("ABC"))
    _ = (ama.rides(survey, "AB"), ama.submits(Ride { ..take_ride(survey, "BC"), fare: 4.51 }))
    _ = new_payout(ama, max_fare: 4.50)
    expect broken_rule("""
      with gathered as (update repayment set payout_id = 1 where trip_id = 2)
      update payout set total = 9.01
      """)
      == :no_fare_above_max
  })
}

test "an accepted trip, its repayment, its survey and its route stay as they are" {
  with_server(() => {
    // Ama's trip 1 has a repayment, and her trip 2 wasn't needed.
    (ama, survey) = (new_person("Ama"), morning_survey("ABC"))
    _ = order_survey(survey.route_id, direction: "inbound")
    _ = (ama.rides(survey, "AB"), ama.rides(survey, "AB"))

    changes: List<sql.Statement> = [
      "update trip set id = 3 where id = 2",
      "update trip set volunteer_id = 1 where id = 2",
      "update trip set survey_id = 2 where id = 2",
      "update trip set boarded_at = boarded_at + interval '1 second' where id = 2",
      "update trip set alighted_at = alighted_at - interval '1 second' where id = 2",
      "update trip set stops = array['B', 'C'] where id = 2",
      "update trip set reported_legs = array[]::bigint[] where id = 2",
      """
        with moved as (update witness set trip_id = 2)
        update trip set credited_legs = case when id = 2 then array[0] else array[]::int[] end
        """,
      "update trip set verdict = 'order_closed' where id = 2",
      "update trip set submitted_at = boarded_at where id = 2",
    ]

    for change in changes {
      expect broken_rule(change) == :only_a_fare_is_corrected_or_made_due
    }

    expect refusal("update trip set fare = 9 where id = 2") == "it was accepted"
    expect broken_rule("delete from trip where id = 2") == :trip_is_kept_unless_withdrawn
    expect broken_rule("""
      with removed as (delete from repayment returning trip_id, volunteer_id, amount)
      insert into repayment select * from removed
      """)
      == :repayment_is_kept
    expect broken_rule("update survey set band = 'night' where id = 2") == :survey_is_final
    expect broken_rule("update route set outbound = inbound") == :route_is_final_in_each_version
  })
}

// Removes the trip as taking it back does, but with or without its witnesses.
fn removal(trip_id: Int, removes_witnesses: Bool = false) -> sql.Statement {
  """
    with removed as (delete from trip where id = {trip_id} returning *),
    unwitnessed as (delete from witness where trip_id = {trip_id} and {removes_witnesses})
    insert into withdrawn_trip select id, volunteer_id, submitted_at from removed
    """
}

test "a trip is only removed if it has no repayment and has never been a witness" {
  with_server(() => {
    // Ama's trip 1 is repaid and is no witness. Her others are unpaid, and 2 and 3 were witnesses.
    (ama, survey) = (new_person("Ama"), morning_survey("ABC"))
    _ = (ama.gets_assigned(survey, "A", "C"), ama.rides(survey, "AC"))
    _ = survey.close_order()
    move_clock(1m)
    for letters in ["AB", "AX", "AY"] { _ = ama.rides(survey, letters) }
    for letters in ["AXC", "AZC"] { scene.draft(letters).corrects(survey) }

    for trip_id in 1..=3 { expect refusal(removal(trip_id)).contains("_fkey") }
    for trip_id in 2..=3 {
      expect broken_rule(removal(trip_id, removes_witnesses: true)) == :witness_is_kept
    }

    expect broken_rule("""
      with removed as (delete from trip where id = 4 returning *)
      insert into withdrawn_trip select id, volunteer_id, submitted_at - interval '1 day' from removed
      """)
      == :trip_is_kept_unless_withdrawn
    expect refusal(removal(4)) == "it was accepted"
  })
}

test "a trip's witnesses are exactly the legs that it was credited with" {
  with_server(() => {
    // Both of Ama's trips report leg 1, and only the first is credited with it.
    (ama, survey) = (new_person("Ama"), morning_survey("ABCD"))
    _ = (ama.rides(survey, "BC"), ama.rides(survey, "BC"))

    changes: List<sql.Statement> = [
      "insert into witness values (1, 2, {ama.id}, 1)",
      "update witness set leg = 0",
      "update witness set trip_id = 2",
      "delete from witness",
    ]

    for change in changes {
      expect broken_rule(change) == :witnessed_as_credited_in_its_version
    }

    expect refusal("update trip set credited_legs = array[1, 2]").contains("trip_check")
  })
}

// Makes the next version of each route, with these stops, and keeps the last one with these.
fn new_version(outbound: Str, kept: Str) -> sql.Statement {
  """
    with kept as (
      insert into past_route
      select id, name, {scene.stops(kept)}::text[], inbound, spellings, version from route)
    update route set version = version + 1, outbound = {scene.stops(outbound)}::text[]
    """
}

test "a version of a route is kept as it was, and so is each reference to it" {
  with_server(() => {
    (ama, survey) = (new_person("Ama"), morning_survey("ABC"))
    _ = (ama.rides(survey, "AB"), ama.gets_assigned(survey, "B", "C"))

    expect broken_rule("update route set version = 2") == :route_is_final_in_each_version
    expect broken_rule(new_version("AXC", kept: "AXC")) == :route_is_final_in_each_version
    expect refusal(new_version("AXC", kept: "ABC")) == "it was accepted"
    expect broken_rule("update past_route set outbound = inbound") == :past_route_is_final
    expect broken_rule("delete from past_route") == :past_route_is_kept
    expect broken_rule("update trip set route_version = 2") == :trip_version_is_final
    expect broken_rule("update assignment set route_version = 2") == :assignment_version_is_final
    expect broken_rule("update witness set route_version = 2")
      == :witnessed_as_credited_in_its_version

    // These leave the version out, as an older build would.
    expect broken_rule(unpaid_trip(ama.id, 1, take_ride(survey, "").boarded_at))
      == :is_of_latest_version
    expect broken_rule("insert into assignment values (default, 1, 1, 0, 1, 'A', 'B')")
      == :is_of_latest_version
  })
}

test "a trip's stretches go by the version of its rider's pending assignment" {
  with_server(() => {
    (ama, survey) = (new_person("Ama"), morning_survey("ABC"))
    _ = (ama.gets_assigned(survey, "A", "B"), refusal(new_version("BCD", kept: "ABC")))
    ride = take_ride(survey, "BCD")
    expect broken_rule("""
      insert into trip (volunteer_id, survey_id, boarded_at, alighted_at, fare, stops,
        route_version, stretch_version, reported_legs, credited_legs, verdict)
      values ({ama.id}, 1, {ride.boarded_at}, {ride.alighted_at}, 1, array['A', 'B'], 2, 2,
        array[]::bigint[], array[]::bigint[], 'not_needed')
      """)
      == :stretches_are_as_assigned

    // It reports leg 0 of the new version, which isn't the leg 0 that she was assigned.
    expect ama.submits(ride).text_at("verdict") == "needed"
    expect test_db.rows("select stretch_version, ridden_start, ridden_end from trip")
      == [[some("1"), some("1"), some("2")]]
    expect broken_rule("update trip set stretch_version = 3") == :stretch_version_is_final
  })
}

test "a trip is needed later exactly if it wasn't needed, and a later version makes it a witness" {
  with_server(() => {
    // Ama's trip 1 becomes a witness's first report, and her trip 2 doesn't.
    (ama, survey) = (new_person("Ama"), morning_survey("ABC"))
    _ = (ama.rides(survey, "AX"), ama.rides(survey, "AX"))
    scene.draft("AXC").corrects(survey)

    expect broken_rule("update trip set verdict = 'needed' where id = 1")
      == :only_a_fare_is_corrected_or_made_due
    changes: List<sql.Statement> = [
      "insert into witness values (1, 1, {ama.id}, 2, 2)",
      "delete from witness",
      """
        with repaid as (insert into repayment values (2, {ama.id}, 4.50))
        update trip set verdict = 'needed_later' where id = 2
        """,
    ]

    for change in changes { expect broken_rule(change) == :needed_later_as_witnessed }
  })
}

// Saves a trip that isn't repaid, with nothing beside it.
fn unpaid_trip(rider_id: Int, survey_id: Int, boarded_at: Moment) -> sql.Statement {
  """
    insert into trip (volunteer_id, survey_id, boarded_at, alighted_at, fare, stops, reported_legs,
      credited_legs, verdict)
    values ({rider_id}, {survey_id}, {boarded_at}, {boarded_at + 1s}, 1, array['A', 'B'], array[0],
      array[]::bigint[], 'not_needed')
    """
}

test "the server and the database put a trip in the same band, at both ends of every hour" {
  with_server(() => {
    (ama, kofi, survey) = (new_person("Ama"), new_person("Kofi"), morning_survey("AB"))
    bands = ["morning", "midday", "evening", "night"]
    _ = new_order(survey.route_id, bands.map(band => ("outbound", band)))
    ride = take_ride(survey, "AB")
    move_clock(26h)
    for hour in 1..=24 {
      start = ride.boarded_at.round_down(1h) + 1h * hour
      for boarded_at in [start, start + 1h - 1us] {
        trip = ama.submits(Ride { ..ride, boarded_at, alighted_at: boarded_at + 1us })
        next_band = trip.int_at("survey_id") % 4 + 1
        expect broken_rule(unpaid_trip(kofi.id, next_band, boarded_at)) == :trip_is_in_its_band
      }
    }
  })
}

fn assigned_at(assignment: Reply) -> Moment {
  time.parse(assignment.text_at("assigned_at")) else panic("that's a time")
}

// Saves a trip in survey 1 that ends at this time, with nothing beside it.
fn bare_trip(
  rider_id: Int,
  ended_at: Moment,
  covered: (Int, Int)?,
  reported: [Int],
  ridden: (Int, Int)? = none,
) -> sql.Statement {
  """
    insert into trip (volunteer_id, survey_id, boarded_at, alighted_at, fare, stops, covered_start,
      covered_end, ridden_start, ridden_end, reported_legs, credited_legs, verdict)
    values ({rider_id}, 1, {ended_at - 1us}, {ended_at}, 1, array['A', 'B'],
      {covered.map(ends => ends.0)}, {covered.map(ends => ends.1)},
      {ridden.map(ends => ends.0)}, {ridden.map(ends => ends.1)}, {reported}::bigint[],
      array[]::bigint[], 'not_needed')
    """
}

test "a trip that meets a pending assignment can't be saved as if it hadn't" {
  with_server(() => {
    (ama, kofi, survey) = (new_person("Ama"), new_person("Kofi"), morning_survey("ABCDE"))
    made_at = assigned_at(ama.gets_assigned(survey, "B", "D"))

    // It goes around a leg, or it lists one and comes from a build that doesn't save what's
    // covered.
    for (covered, reported) in [(some((0, 2)), [0]), (some((2, 4)), [3]), (none, [2])] {
      expect broken_rule(bare_trip(ama.id, made_at, covered, reported))
        == :met_assignment_is_used_in_its_version
    }

    expect broken_rule(bare_trip(ama.id, made_at, (0, 1), [1])) == :covers_what_it_reports
    for unmet in [
      bare_trip(ama.id, made_at - 1us, (1, 3), [1, 2]),
      bare_trip(ama.id, made_at + 1s, (0, 1), [0]),
      bare_trip(ama.id, made_at + 2s, (3, 4), [3]),
      bare_trip(kofi.id, made_at, (1, 3), [1, 2]),
    ] {
      expect refusal(unmet) == "it was accepted"
    }
  })
}

test "once the spare ride is used, a trip still has to strike off each leg that it rode" {
  with_server(() => {
    (ama, survey) = (new_person("Ama"), morning_survey("ABCDE"))
    made_at = assigned_at(ama.gets_assigned(survey, "B", "D"))
    move_clock(1m)
    _ = (ama.rides(survey, "BC"), ama.rides(survey, "CX"))

    for met in [
      bare_trip(ama.id, made_at, (2, 3), [], ridden: (2, 3)),
      bare_trip(ama.id, made_at, none, [2]),
    ] {
      expect broken_rule(met) == :met_assignment_is_used_in_its_version
    }

    for unmet in [
      bare_trip(ama.id, made_at + 1s, (1, 3), [1], ridden: (1, 2)),
      bare_trip(ama.id, made_at + 2s, (2, 4), [3], ridden: (3, 4)),
    ] {
      expect refusal(unmet) == "it was accepted"
    }
  })
}

// What a trip does to the one assignment.
data Effect { strikes: List<Int> = [], is_spare: Bool = false, finishes: Bool = false }

// Saves a trip that rode and covered this stretch, with its repayment and that effect.
fn repaid_trip(
  ended_at: Moment,
  ridden: (Int, Int),
  effect: Effect,
  verdict: Str = "assigned",
  is_late: Bool = false,
) -> sql.Statement {
  """
    with ride as (
      insert into trip (volunteer_id, survey_id, boarded_at, alighted_at, fare, stops, covered_start,
        covered_end, ridden_start, ridden_end, reported_legs, credited_legs, verdict, is_late)
      select volunteer_id, survey_id, {ended_at - 1us}, {ended_at}, 1, array['A', 'X'], {ridden.0},
        {ridden.1}, {ridden.0}, {ridden.1}, array[]::bigint[], array[]::bigint[], {verdict},
        {is_late}
      from assignment returning *),
    repaid as (insert into repayment select id, volunteer_id, fare from ride),
    struck as (
      insert into struck_leg
      select 1, leg, volunteer_id, id from ride, unnest({effect.strikes}::bigint[]) leg)
    update assignment set
      spare_trip_id = case when {effect.is_spare} then ride.id else spare_trip_id end,
      status = case when {effect.finishes} then 'ridden' else status end,
      trip_id = case when {effect.finishes} then ride.id end
    from ride where {effect.is_spare or effect.finishes}
    """
}

test "a promise isn't changed, taken back, or used up by a ride that didn't meet it" {
  with_server(() => {
    (ama, survey) = (new_person("Ama"), morning_survey("ABCDE"))
    _ = order_survey(survey.route_id, direction: "inbound")
    made_at = assigned_at(ama.gets_assigned(survey, "B", "D"))

    changes: List<sql.Statement> = [
      "update assignment set volunteer_id = 1",
      "update assignment set survey_id = 2",
      "update assignment set start_position = 2",
      "update assignment set end_position = 2",
      "update assignment set assigned_at = assigned_at + interval '1 hour'",
    ]

    for change in changes { expect broken_rule(change) == :promise_is_final }
    expect broken_rule("delete from assignment") == :assignment_is_kept
    for (ended_at, ridden) in [(made_at - 1us, (1, 3)), (made_at, (0, 1)), (made_at, (3, 4))] {
      for (effect, rule) in [
        (Effect { finishes: true }, Rule.ridden_assignment_was_met),
        (Effect { strikes: [1] }, Rule.struck_leg_was_ridden),
        (Effect { strikes: [ridden.0] }, Rule.struck_leg_was_ridden),
        (Effect { is_spare: true }, Rule.spare_ride_was_met),
      ] {
        expect broken_rule(repaid_trip(ended_at, ridden, effect)) == rule
      }
    }

    whole = Effect { strikes: [1, 2], finishes: true }
    expect broken_rule(repaid_trip(made_at, (1, 4), whole, "needed")) == :assigned_as_judged
    expect refusal(repaid_trip(made_at, (1, 4), whole)) == "it was accepted"
  })
}

test "an assignment lasts while a leg is left, and repays one ride for each, and one more" {
  with_server(() => {
    (ama, survey) = (new_person("Ama"), morning_survey("ABCDE"))
    made_at = assigned_at(ama.gets_assigned(survey, "B", "E"))
    move_clock(1m)
    _ = (ama.rides(survey, "BC"), ama.rides(survey, "CX"))

    for (ridden, effect, rule) in [
      ((2, 3), Effect { strikes: [2], finishes: true }, Rule.ridden_when_no_leg_is_left),
      ((1, 2), Effect { is_spare: true }, Rule.assigned_as_judged),
      ((1, 2), Effect {}, Rule.assigned_as_judged),
    ] {
      expect broken_rule(repaid_trip(made_at, ridden, effect)) == rule
    }

    again = repaid_trip(made_at, (1, 2), Effect { strikes: [1] })
    expect refusal(again).contains("struck_leg_pkey")
    expect broken_rule("update struck_leg set leg = 2") == :struck_leg_is_final
    expect broken_rule("""
      with removed as (delete from struck_leg returning *)
      insert into struck_leg select * from removed
      """)
      == :struck_leg_is_kept

    _ = ama.withdraws(1)
    expect broken_rule(repaid_trip(made_at, (2, 3), Effect { strikes: [2] }))
      == :struck_leg_was_ridden
  })
}

test "a late trip is an assigned ride from the 30 minutes after its band, and is no witness" {
  with_server(() => {
    (ama, survey) = (new_person("Ama"), morning_survey("ABC"))
    ten = assigned_at(ama.gets_assigned(survey, "A", "C")).round_down(1h) + 1h
    first = Effect { strikes: [0] }

    // These trips end a microsecond after they begin.
    for boarded_at in [ten - 1us, ten + 30m, ten + 5h, ten + 19h] {
      expect broken_rule(repaid_trip(boarded_at + 1us, (0, 1), first, is_late: true))
        == :trip_is_in_its_band
    }

    expect broken_rule(repaid_trip(ten + 1us, (0, 1), first)) == :trip_is_in_its_band
    expect broken_rule(repaid_trip(ten + 1us, (0, 1), Effect {}, "needed", is_late: true))
      == :late_trip_is_assigned
    expect refusal(repaid_trip(ten + 1us, (0, 1), first, is_late: true)) == "it was accepted"
    expect refusal(repaid_trip(ten + 30m, (1, 2), Effect { strikes: [1] }, is_late: true))
      == "it was accepted"

    expect broken_rule("update trip set is_late = false") == :lateness_is_final
    expect broken_rule("insert into witness select 1, 0, volunteer_id, id, 2 from trip limit 1")
      == :late_trip_is_no_witness
  })
}

test "the server saves the stretch that a trip covered, and that doesn't change" {
  with_server(() => {
    _ = new_person("Ama").rides(morning_survey("ABCDE"), "XCD")
    expect test_db.rows("select covered_start, covered_end from trip") == [[some("1"), some("3")]]
    expect broken_rule("update trip set covered_start = 0") == :covered_stretch_is_final
    expect broken_rule("update trip set covered_end = null") == :covered_stretch_is_final
  })
}

test "the server saves the stretch that a trip rode, and that doesn't change" {
  with_server(() => {
    (ama, survey) = (new_person("Ama"), morning_survey("ABCDE"))
    _ = (ama.rides(survey, "XCD"), ama.rides(survey, "XCY"))
    expect test_db.rows("select ridden_start, ridden_end from trip order by id")
      == [[some("2"), some("3")], [none, none]]
    expect broken_rule("update trip set ridden_start = 1") == :ridden_stretch_is_final
    expect broken_rule("update trip set ridden_end = null") == :ridden_stretch_is_final
    expect broken_rule("update trip set ridden_start = 0") == :covers_what_it_rides
  })
}
