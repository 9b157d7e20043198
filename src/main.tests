// Tests of the whole server, which cover routes that are added later too.
import keys
import sql
import server/access_test { Customer }
import server/request_search
import server/scenarios { wait }
import server/test_db
import ./scene {
  Draft, Ride, admin, draft, record_transfer, morning_survey, new_payout, new_person, order_survey,
  take_ride, with_server,
}

with scenarios
with Keys, KeyChecks = scene.fake_keys()

// What only a coordinator may write, and what's another rider's. It's one query, to save time.
fn out_of_reach(rider_id: Int) -> Sql {
  """
    select account::text from account
    union all select route::text from route
    union all select past_route::text from past_route
    union all select survey_order::text from survey_order
    union all select order_survey::text from order_survey
    union all select payout::text from payout
    union all select (id, volunteer_id, start_position, end_position)::text from assignment
    union all select assignment::text from assignment where volunteer_id <> {rider_id}
    union all select struck_leg::text from struck_leg where volunteer_id <> {rider_id}
    union all select trip::text from trip where volunteer_id <> {rider_id}
    union all select withdrawn_trip::text from withdrawn_trip where volunteer_id <> {rider_id}
    union all select witness::text from witness where volunteer_id <> {rider_id}
    union all select hop::text from hop where volunteer_id <> {rider_id}
    union all select repayment::text from repayment where volunteer_id <> {rider_id}
    order by 1
    """
}

// Leaves the volunteer with two payouts, a fare that's due, a pending assignment, a detour, a trip
// that they took back and one that they could.
fn set_up_volunteer(name: Str) -> Customer {
  (rider, survey) = (new_person(name), morning_survey("ABCD"))
  _ = rider.gets_assigned(survey, "A", "B")
  _ = rider.rides(survey, "AB")
  _ = record_transfer(new_payout(rider).int_at("id"), name)
  trip_id = rider.rides(survey, "BCXD").int_at("id")
  _ = rider.corrects_fare(trip_id, 5)
  _ = new_payout(rider, max_fare: 5)
  _ = new_person("Second witness").rides(survey, "BYD")
  _ = (rider.takes_back(rider.rides(survey, "AZ").int_at("id")), rider.rides(survey, "AZ"))
  _ = rider.gets_assigned(survey, "C", "D")

  _ = Draft { ..draft("AB"), name: "One way", inbound: scene.stops("BXA") }.spelled([("Bee", "B")])
    .add()
  _ = order_survey(survey.route_id, direction: "inbound")
  _ = rider.submits(Ride { ..take_ride(survey, "DC"), direction: "inbound" })

  Draft { ..draft("ABCD"), inbound: scene.stops("DCBA") }.spelled([("Bee", "B")])
    .dropping_stops()
    .corrects(survey)

  Draft { ..draft("ABCD"), drops_stops: false }.corrects(survey)

  // The access test only tries `after` on a list once it has seen that work.
  lists: List<Text> = [
    "routes",
    "orders",
    "trips",
    "assignments",
    "repayments",
    "payouts",
    "surveys/{survey.id}/detours",
    "surveys/{survey.id}/disagreements",
  ]

  for list in lists {
    _ = rider.client.get("/{list}?after={rider.client.get("/{list}?limit=1").text_at("next")}")
  }

  Customer {
    people: [rider.client],
    staff: [admin()],
    staff_only: [
      "/accounts/*", "POST /routes", "PUT /routes/:id", "POST /orders/*", "POST /assignments",
      "POST /payouts/*",
    ],
    never_sees: [([rider.client], "select name from account where id <> {rider.id}")],
    never_changes: [([rider.client], out_of_reach(rider.id))],
  }
}

// This finds each route by itself, and fails if one volunteer can see or change another's data.
// Anyone may ask about any route, order or survey, and privacy.tests looks at what that tells them.
test "each route keeps volunteers apart" {
  set_time_limit(5m)
  access_test.run(
    with_server,
    set_up_volunteer,
    [
      :shared_reply("GET /routes"),
      :shared_reply("GET /orders"),
      :shared_input("GET /routes/:id", "id"),
      :shared_input("GET /orders/:id", "id"),
      :shared_input("GET /surveys/*", "id"),
      // A page's `next` only names stops, which both volunteers' routes have.
      :shared_input("GET /surveys/:id/*", "limit"),
      :shared_input("POST /trips", "route_id"),
    ],
    read_rows: test_db.rows,
  )
}

test "no generated request breaks a rule of the database, or gets a 500" (
  seed: request_search.Seed,
) {
  set_time_limit(5m)
  request_search.run(with_server, seed, set_up_volunteer, requests: 300)
}

// Counts the rows of every table, including the library's.
fn stored_rows() -> Int {
  counted = test_db.rows("""
    select sum((xpath('//n/text()',
      query_to_xml(format('select count(*) as n from %I', tablename), false, false, '')))[1]::text::int)
    from pg_tables where schemaname = 'public'
    """)

  counted[0][0]?.to_int() else panic("that's a count")
}

// By the claim in add_routes, these are all of the writes that a volunteer may make.
type Write = submit | correct_fare | take_back | withdraw

test "a volunteer who keeps on writing stops adding rows, and holds nobody else up" {
  set_time_limit(5m)
  write = each(Write.all)
  with_server(() => {
    (ama, kofi, survey) = (new_person("Ama"), new_person("Kofi"), morning_survey("AB"))
    _ = (ama.rides(survey, "AB"), kofi.gets_assigned(survey, "A", "B"))
    other = morning_survey("AB")
    assignment_id = ama.gets_assigned(other, "A", "B").int_at("id")

    var enough = 0
    for n in 0..600 {
      if n == 550 { enough = stored_rows() }
      keyed = ama.with_key("{n}")
      reply = match write {
        :submit => keyed.submits(take_ride(survey, "AB", 1ms))
        :correct_fare => keyed.corrects_fare(1, 5)
        :take_back => {
          trip = ama.submits(take_ride(survey, "AB", 1ms))
          if trip.status() == 201 { keyed.takes_back(trip.int_at("id")) } else { trip }
        }
        :withdraw => keyed.withdraws(assignment_id)
      }

      expect reply.status() is 200 | 201 | 429
    }

    expect stored_rows() == enough
    expect ama.client.get("/trips").status() == 200
    expect kofi.rides(survey, "AB").text_at("verdict") == "assigned"

    wait(24h)
    expect ama.rides(survey, "AB").status() == 201
  })
}
