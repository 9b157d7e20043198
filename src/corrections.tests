import json
import keys
import tasks
import server/scenarios { Reply, move_clock }
import ./scene {
  Draft, OrderedSurvey, Person, Ride, admin, detours, draft, morning_survey, new_order, new_payout,
  new_person, order_survey, progress, repayment_count, status_and_code, take_ride, with_server,
  witnesses,
}

with scenarios
with Keys, KeyChecks = scene.fake_keys()

// Ama's account is 2, Kofi's is 3 and Esi's is 4.
fn start() -> (Person, Person, Person, OrderedSurvey) {
  (new_person("Ama"), new_person("Kofi"), new_person("Esi"), morning_survey("ABCDE"))
}

fn with_bee() -> Draft { draft("ABCDE").spelled([("bee", "B")]) }

fn is_filled(survey: OrderedSurvey) -> Bool {
  admin().get("/orders/{survey.order_id}").json_at("is_filled") == "true"
}

// A trip's verdict, its credited legs and the version that they refer to.
fn credit(trip: Reply) -> Text {
  "{trip.text_at("verdict")} {trip.json_at("credited_legs")} v{trip.int_at("route_version")}"
}

fn stored(trip_id: Int) -> Text { credit(admin().get("/trips/{trip_id}")) }

test "adding the stop that riders agree on fills the order" {
  with_server(() => {
    (ama, kofi, esi, survey) = start()
    for rider in [ama, kofi] {
      expect rider.rides(survey, "ABXCDE").text_at("verdict") == "needed"
    }

    expect esi.rides(survey, "BXC").text_at("verdict") == "not_needed"

    expect draft("ABXCDE").replaces(survey.route_id, 1).int_at("version") == 2
    expect is_filled(survey) and detours(survey) == []
    expect witnesses(survey.id) == "[2,3] [2,3] [2,3] [2,3] [2,3]"
    expect stored(3) == "not_needed [] v1" and stored(1) == "needed [0,2,3] v1"

    path = "/routes/{survey.route_id}"
    first = ama.client.get("{path}?version=1")
    expect first.json_at("outbound") == `["A","B","C","D","E"]`
      and first.json_at("spellings") == "[]"
    expect ama.client.get("{path}?version=2").body == ama.client.get(path).body
    expect ama.client.get("{path}?version=3").status() == 404
    expect ama.client.get("/routes").int_at("items.size") == 1
  })
}

test "a correction can open a filled order again, and undoing it takes no fare back" {
  with_server(() => {
    (ama, kofi, _, survey) = start()
    _ = (ama.rides(survey, "ABCDE"), kofi.rides(survey, "ABCDE"))
    expect is_filled(survey)

    draft("ABXCDE").corrects(survey)
    shown = admin().get("/surveys/{survey.id}")
    expect shown.json_at("unconfirmed") == `[{"from":"B","to":"C","legs":2}]`
    for leg in [1, 2] { expect shown.text_at("legs.{leg}.status") == "unreported" }
    expect detours(survey) == ["B C 2"]
    expect credit(ama.rides(survey, "BXC")) == "needed [1,2] v2"

    expect draft("ABCDE").replaces(survey.route_id, 2).int_at("version") == 3
    expect is_filled(survey) and detours(survey) == ["B X 1", "X C 1"]
    expect repayment_count(admin()) == 3
  })
}

test "a trip that a spelling makes a witness is repaid once, even if the correction is undone" {
  with_server(() => {
    (ama, kofi, esi, survey) = start()
    _ = ama.rides(survey, "ABC")
    for rider in [kofi, esi] {
      trip = rider.submits(Ride { ..take_ride(survey, "A,Bee,C"), fare: 6 })
      expect trip.text_at("verdict") == "not_needed"
    }

    with_bee().corrects(survey)
    expect witnesses(survey.id) == "[2,3] [2,3] [] []" and detours(survey) == []
    expect admin().get("/surveys/{survey.id}/disagreements").json_at("items") == "[]"
    expect stored(2) == "needed_later [] v1" and stored(3) == "not_needed [] v1"
    expect kofi.client.get("/trips/2").json_at("stops") == `["A","Bee","C"]`
    expect new_payout(kofi).json_at("total") == "6.00"

    draft("ABCDE").spelled([]).corrects(survey)
    shown = admin().get("/surveys/{survey.id}")
    for leg in [0, 1] {
      expect shown.text_at("legs.{leg}.status") == "needs_second_witness"
    }

    expect stored(2) == "needed_later [] v1"

    with_bee().corrects(survey)
    expect repayment_count(kofi.client) == 1
    expect new_payout(kofi).text_at("code") == "nothing_due"
  })
}

test "a curly apostrophe makes another stop, until it's given as a spelling" {
  with_server(() => {
    (ama, survey) = (new_person("Ama"), morning_survey("A,St. John's,C"))
    expect ama.rides(survey, "A,St. John’s,C").text_at("verdict") == "not_needed"
    expect detours(survey).size == 2

    draft("A,St. John's,C").spelled([("St. John’s", "St. John's")]).corrects(survey)
    expect stored(1) == "needed_later [] v1"
    expect witnesses(survey.id) == "[2] [2]" and detours(survey) == []
  })
}

test "a fare that's needed later is due like any other, even once its order has closed" {
  with_server(() => {
    (ama, _, _, survey) = start()
    _ = (ama.rides(survey, "A,Bee"), ama.corrects_fare(1, 5))
    _ = survey.close_order()
    with_bee().corrects(survey)
    expect ama.client.get("/repayments?is_due=true").json_at("items.0.amount") == "5.00"
    expect ama.corrects_fare(1, 7).text_at("verdict") == "needed_later"
    expect new_payout(ama).json_at("total") == "7.00"
    expect ama.corrects_fare(1, 8).text_at("code") == "in_payout"
  })
}

test "a stored trip that names a stop by two spellings counts, and so does one with no order" {
  with_server(() => {
    (ama, kofi, _, survey) = start()
    expect credit(kofi.rides(survey, "A,Bee,B,C")) == "needed [1] v1"
    _ = survey.close_order()
    expect ama.rides(survey, "A,Bee").text_at("verdict") == "order_closed"

    with_bee().corrects(survey)
    expect witnesses(survey.id) == "[3,2] [3] [] []" and detours(survey) == []
    expect stored(2) == "order_closed [] v1" and repayment_count(admin()) == 1
    expect ama.rides(survey, "A,Bee,B").status() == 400
  })
}

test "one correction changes both directions" {
  with_server(() => {
    (ama, kofi, _, survey) = start()
    inbound = order_survey(survey.route_id, direction: "inbound").id
    for rider in [ama, kofi] {
      _ = rider.submits(Ride { ..take_ride(survey, "E,D,C,X,Bee,A"), direction: "inbound" })
    }

    draft("ABXCDE").spelled([("Bee", "B")]).corrects(survey)
    expect witnesses(inbound) == "[2,3] [2,3] [2,3] [2,3] [2,3]"
    expect witnesses(survey.id) == "[] [] [] [] []"
  })
}

test "only a coordinator corrects a route, at its latest version and with good spellings" {
  with_server(() => {
    (ama, _, _, survey) = start()
    path = "/routes/{survey.route_id}"
    expect ama.client.put(path, json.encode(Draft { ..with_bee(), version: 1 })).status() == 403
    expect with_bee().replaces(99, 1).status() == 404
    expect admin().put(path, json.encode(with_bee())).status() == 400
    expect admin().put(path, `{"version":1,"name":"R","outbound":["A","B"],"other":1}`).status()
      == 400
    expect draft("ABA").replaces(survey.route_id, 1).status() == 400
    expect with_bee().replaces(survey.route_id, 1).status() == 200
    for version in [1, 3] {
      stale = with_bee().replaces(survey.route_id, version)
      expect status_and_code(stale) == "409 stale_version"
    }

    bad: List<List<(Str, Str)>> = [[("X", "Y")], [("C", "B")], [("Bee", "B"), ("BEE", "C")]]
    for pairs in bad {
      reply = draft("ABCDE").spelled(pairs).replaces(survey.route_id, 2)
      expect status_and_code(reply) == "422 bad_spelling"
    }

    expect admin().get(path).int_at("version") == 2
  })
}

test "a stop goes by the latest version's name, or as it was typed once that drops it" {
  with_server(() => {
    (ama, _, _, survey) = start()
    _ = (ama.rides(survey, "AbxD"), ama.rides(survey, "ABXD"))
    expect detours(survey) == ["B x 1", "x D 1"]
    draft("aXd").corrects(survey)
    expect detours(survey) == ["a b 1", "b X 1"]
    draft("ABCDE").corrects(survey)
    expect detours(survey) == ["B x 1", "x D 1"]
  })
}

// ## What a correction leaves out

test "a correction that only renames a route keeps its inbound and spellings, and its order filled" {
  with_server(() => {
    route_id = Draft { ..with_bee(), inbound: scene.stops("EXA") }.add().int_at("id")
    order = new_order(route_id, [("outbound", "morning"), ("inbound", "morning")])
    survey = OrderedSurvey { id: 1, route_id, order_id: order.int_at("id") }
    for rider in [new_person("Ama"), new_person("Kofi")] {
      _ = rider.rides(survey, "A,Bee,C,D,E")
      _ = rider.submits(Ride { ..take_ride(survey, "EXA"), direction: "inbound" })
    }

    expect is_filled(survey)
    renamed = Draft { ..draft("ABCDE"), name: "New name" }.replaces(route_id, 1)
    expect renamed.json_at("inbound") == `["E","X","A"]`
    expect renamed.json_at("spellings") == `[{"name":"bee","stop":"B"}]`
    expect renamed.text_at("name") == "New name" and is_filled(survey)

    // The spelling that's kept would be of a stop that has gone.
    refused = draft("ACDE").replaces(route_id, 2)
    expect status_and_code(refused) == "422 bad_spelling"
    cleared = draft("ACDE").spelled([]).replaces(route_id, 2)
    expect cleared.json_at("spellings") == "[]" and cleared.json_at("inbound") == `["E","X","A"]`

    plain = scene.new_route("ABC")
    expect draft("ABCD").replaces(plain, 1).json_at("inbound") == `["D","C","B","A"]`
  })
}

test "leaving a field out of a correction is the same as sending what it keeps" {
  outbound = each("ABC", "ABCD", "AC", "A,B,Bee")
  reverse = scene.stops(outbound).reversed()

  // The inbound that the route is added with, and what that becomes if it's left out.
  (inbound, kept) = each<(List<Text>?, List<Text>)>(
    (none, reverse),
    (scene.stops("CBA"), reverse),
    (scene.stops("c, B,a"), reverse),
    (scene.stops("CA"), scene.stops("CA")),
    (scene.stops("ABC"), scene.stops("ABC")),
    (scene.stops("CBAX"), scene.stops("CBAX")),
  )

  with_server(() => {
    added = Draft { ..draft("ABC"), inbound }.spelled([("Bee", "B")])
    whole = Draft { ..added, outbound: scene.stops(outbound), inbound: kept }
    expected = corrected(added, whole)
    for partial in [
      Draft { ..whole, inbound: none },
      Draft { ..whole, spellings: none },
      Draft { ..whole, inbound: none, spellings: none },
    ] {
      expect corrected(added, partial) == expected
    }
  })
}

test "a field of a correction that's null counts as left out" {
  with_server(() => {
    added = Draft { ..with_bee(), inbound: scene.stops("EXA") }.add()
    body = `{"version":1,"name":"R","outbound":["A","B"],"inbound":null,"spellings":null}`
    reply = admin().put("/routes/1", body)
    for field in ["inbound", "spellings"] { expect reply.json_at(field) == added.json_at(field) }
  })
}

// Returns the route as the correction leaves it, without its id, or else the refusal.
fn corrected(added: Draft, correction: Draft) -> Text {
  reply = correction.replaces(added.add().int_at("id"), 1)
  if reply.status() != 200 { return reply.body }
  ["name", "outbound", "inbound", "spellings"].map(field => reply.json_at(field)).join(" ")
}

// ## Assignments

test "an assigned rider is repaid for legs that the route no longer has" {
  with_server(() => {
    (ama, kofi, _, survey) = start()
    _ = ama.gets_assigned(survey, "C", "E")
    draft("ZABC").dropping_stops().corrects(survey)
    expect progress(ama.client) == ["pending [2,3] v1"]

    refused = kofi.rides(survey, "CD")
    expect status_and_code(refused) == "422 off_route"
    expect credit(ama.rides(survey, "CD")) == "assigned [] v2"
    expect progress(ama.client) == ["pending [3] v1"]
    expect credit(ama.rides(survey, "DE")) == "assigned [] v2"
    expect progress(ama.client) == ["ridden [] v1 by 2"]
    expect ama.rides(survey, "DE").text_at("code") == "off_route"
  })
}

test "assignments of two versions each keep their own legs" {
  with_server(() => {
    (ama, kofi, _, survey) = start()
    _ = ama.gets_assigned(survey, "B", "C")
    draft("A,Bee,X,C,D,E").spelled([("B", "Bee")]).corrects(survey)
    expect kofi.gets_assigned(survey, "B", "C").text_at("from") == "Bee"
    expect progress(kofi.client) == ["pending [1,2] v2"]
      and progress(ama.client) == ["pending [1] v1"]

    expect credit(ama.rides(survey, "Bee,X,C")) == "assigned [1,2] v2"
    expect progress(ama.client) == ["ridden [] v1 by 1"]
    expect credit(kofi.rides(survey, "BX")) == "assigned [1] v2"
    expect progress(kofi.client) == ["pending [2] v2"]
  })
}

test "a trip that fits either version counts toward an assignment, whichever way it runs" {
  with_server(() => {
    (ama, _, _, survey) = start()
    _ = ama.gets_assigned(survey, "A", "E")
    draft("EDCBA").corrects(survey)
    expect credit(ama.rides(survey, "CB")) == "assigned [2] v2"
    expect progress(ama.client) == ["pending [0,2,3] v1"]

    // This runs against the latest version, though it lists a leg of it.
    expect credit(ama.rides(survey, "CED")) == "assigned [0] v2"
    expect progress(ama.client) == ["pending [0] v1"]
    expect credit(ama.rides(survey, "CBX")) == "assigned [] v2"
    expect credit(ama.rides(survey, "XBC")) == "not_needed [] v2"
    expect progress(ama.client) == ["pending [0] v1"]
  })
}

test "a trip that fits neither version gets the latest's refusal" {
  with_server(() => {
    (ama, _, _, survey) = start()
    _ = ama.gets_assigned(survey, "A", "E")
    draft("XYZ").dropping_stops().corrects(survey)
    expect ama.rides(survey, "CB").text_at("code") == "off_route"
    expect ama.rides(survey, "ZY").text_at("code") == "wrong_direction"
  })
}

test "a ride from before an assignment may fit its stops, and doesn't count toward it" {
  with_server(() => {
    (ama, _, _, survey) = start()
    earlier = take_ride(survey, "CD")
    move_clock(1m)
    _ = ama.gets_assigned(survey, "C", "E")
    draft("ZABC").dropping_stops().corrects(survey)
    expect credit(ama.submits(earlier)) == "not_needed [] v2"
    expect progress(ama.client) == ["pending [2,3] v1"]
  })
}

test "making two assigned stops into one doesn't cost the ride between them" {
  with_server(() => {
    (ama, kofi, _, survey) = start()
    _ = ama.gets_assigned(survey, "B", "C")
    draft("AMDE").spelled([("B", "M"), ("C", "M")]).corrects(survey)
    expect kofi.rides(survey, "BC").status() == 400
    expect ama.rides(survey, "BMC").status() == 400
    expect ama.rides(survey, "CDM").status() == 400
    expect credit(ama.rides(survey, "BC")) == "assigned [] v2"
    expect progress(ama.client) == ["ridden [] v1 by 1"] and detours(survey) == []
  })
}

test "two assigned stops that have become one are a repeat in a ride that isn't promised" {
  with_server(() => {
    (ama, _, _, survey) = start()
    _ = ama.gets_assigned(survey, "D", "E")
    draft("AMDE").spelled([("B", "M"), ("C", "M")]).corrects(survey)
    expect ama.rides(survey, "ABC").status() == 400
  })
}

// ## Assigned stops

fn would_lose_stop(reply: Reply, stop: Str) -> Bool {
  status_and_code(reply) == "409 stop_assigned" and reply.text_at("error").contains("\"{stop}\"")
}

test "renaming assigned stops takes spellings, until the assignment has been ridden" {
  with_server(() => {
    (ama, survey) = (new_person("Ama"), morning_survey("Circle,Kaneshi,Odorkr,Mallam"))
    _ = ama.gets_assigned(survey, "Kaneshi", "Odorkr")
    renamed = draft("Circle,Kaneshie,Odorkor,Mallam")
    expect would_lose_stop(renamed.replaces(survey.route_id, 1), "Kaneshi")
    expect admin().get("/routes/{survey.route_id}").int_at("version") == 1

    renamed.spelled([("Kaneshi", "Kaneshie"), ("Odorkr", "Odorkor")]).corrects(survey)
    for name in ["Kofi", "Esi"] {
      _ = new_person(name).rides(survey, "Circle,Kaneshie,Odorkor,Mallam")
    }

    expect would_lose_stop(renamed.spelled([]).replaces(survey.route_id, 2), "Kaneshi")
    expect ama.rides(survey, "Kaneshie,Odorkor").text_at("verdict") == "assigned"
    expect progress(ama.client) == ["ridden [] v1 by 3"]
    renamed.spelled([]).corrects(survey)
  })
}

// What a correction does with a stop. One that's `respelled` has its old name as a spelling.
type Fate = kept | respelled | renamed | dropped

test "if a correction goes through unwarned, an assigned rider is repaid under the route's names" {
  fates = [(Fate.kept, "A"), (each(Fate.all), "B"), (each(Fate.all), "C"), (each(Fate.all), "D")]
  with_server(() => {
    (ama, survey) = (new_person("Ama"), morning_survey("ABCD"))
    _ = ama.gets_assigned(survey, "B", "C")
    _ = survey.close_order()

    shown = fates.map(((fate, stop)) => if fate == :kept { "{stop}" } else { "New {stop}" })
    var outbound = List<Text>(), spellings = List<scene.Spelling>()
    for at, (fate, stop) in fates {
      if fate != :dropped { outbound.push(shown[at]) }
      if fate == :respelled {
        spellings.push(scene.Spelling { name: stop, stop: shown[at] })
      }
    }

    reply = Draft { outbound: outbound + ["Z"], spellings }.replaces(survey.route_id, 1)
    if reply.status() == 200 {
      ride = Ride { ..take_ride(survey, ""), stops: [shown[1], shown[2]] }
      expect ama.submits(ride).text_at("verdict") == "assigned"
      expect progress(ama.client) == ["ridden [] v1 by 1"]
    }

    expect (reply.status() == 200) == fates[1..3].all(((fate, _)) => fate is :kept | :respelled)
  })
}

test "only the stops of legs that are left hold a correction up, until it says that it drops them" {
  with_server(() => {
    (ama, _, _, survey) = start()
    _ = (ama.gets_assigned(survey, "A", "E"), ama.rides(survey, "ABC"))
    expect progress(ama.client) == ["pending [2,3] v1"]
    draft("BCDE").corrects(survey)
    expect would_lose_stop(draft("BCD").replaces(survey.route_id, 2), "E")
    draft("BCD").dropping_stops().corrects(survey)
    draft("ZBCD").corrects(survey)
    expect ama.rides(survey, "CDE").text_at("verdict") == "assigned"
    expect progress(ama.client) == ["ridden [] v1 by 2"]
  })
}

test "an assigned stop has to stay in its own direction, until its rider withdraws" {
  with_server(() => {
    (ama, _, _, survey) = start()
    _ = ama.gets_assigned(order_survey(survey.route_id, direction: "inbound"), "D", "C")
    one_way = Draft { ..draft("ABCDE"), inbound: scene.stops("EDBA") }
    expect would_lose_stop(one_way.replaces(survey.route_id, 1), "C")

    // Nor does it help to spell a stop that only the other direction has.
    spelled = Draft { ..one_way, outbound: scene.stops("ABXDE") }.spelled([("C", "X")])
    expect would_lose_stop(spelled.replaces(survey.route_id, 1), "C")
    Draft { ..draft("AB"), inbound: scene.stops("c,  d ") }.corrects(survey)

    _ = ama.withdraws(1)
    one_way.corrects(survey)
  })
}

test "a correction's other refusals come before an assigned stop's, which names it as it is" {
  with_server(() => {
    odd = `St. "John's" {stop} 100%`
    (ama, survey) = (new_person("Ama"), morning_survey("A,B,{odd}"))
    _ = ama.gets_assigned(survey, "A", odd)
    expect draft("AB").replaces(survey.route_id, 2).text_at("code") == "stale_version"
    expect draft("AB").spelled([("X", "Y")]).replaces(survey.route_id, 1).text_at("code")
      == "bad_spelling"
    for unsaid in [draft("AB"), Draft { ..draft("AB"), drops_stops: false }] {
      expect would_lose_stop(unsaid.replaces(survey.route_id, 1), odd)
    }

    expect draft("AB").dropping_stops().add().status() == 400
  })
}

// ## Races

test "a trip that's sent during a correction is judged wholly before it or wholly after" {
  with_server(() => {
    (ama, _, _, survey) = start()
    ride = take_ride(survey, "A,Bee,X")
    (trip, corrected) = simulate(only: [], () => {
      tasks.all(() => ama.submits(ride), () => with_bee().replaces(survey.route_id, 1))
    })

    expect corrected.status() == 200
    expect (credit(trip), stored(trip.int_at("id"))) is ("not_needed [] v1", "needed_later [] v1")
      | ("needed [0] v2", "needed [0] v2")
    expect witnesses(survey.id) == "[2] [] [] []" and detours(survey) == ["B X 1"]
    expect repayment_count(admin()) == 1
  })
}

test "a stop that's assigned as a correction drops it holds that up, or is no longer there" {
  with_server(() => {
    (ama, _, _, survey) = start()
    (assigned, corrected) = simulate(only: [], () => {
      tasks.all(
        () => ama.gets_assigned(survey, "D", "E"),
        () => draft("ABCD").replaces(survey.route_id, 1),
      )
    })

    if corrected.status() == 200 {
      expect assigned.text_at("code") == "unknown_stop"
    } else {
      expect assigned.status() == 201 and would_lose_stop(corrected, "E")
    }
  })
}

test "of two corrections at once, one is stale" {
  with_server(() => {
    (ama, _, _, survey) = start()
    _ = ama.rides(survey, "A,Bee")
    replies =
      simulate(only: [], () => tasks.map_index(2, _ => with_bee().replaces(survey.route_id, 1)))
    expect replies.map(reply => reply.status()).sorted() == [200, 409]
    expect replies.any(reply => reply.contains("stale_version")) and repayment_count(admin()) == 1
  })
}

test "a fare that's corrected as it becomes due is owed as corrected" {
  with_server(() => {
    (ama, _, _, survey) = start()
    _ = ama.rides(survey, "A,Bee")
    _ = simulate(
      only: [],
      () => tasks.all(() => ama.corrects_fare(1, 7), () => with_bee().replaces(survey.route_id, 1)),
    )

    expect new_payout(ama).json_at("total") == "7.00"
  })
}

test "whatever fails, a correction that's sent again is made once" {
  with_server(() => {
    (ama, _, _, survey) = start()
    _ = ama.rides(survey, "A,Bee")
    client = admin().with_header("idempotency-key", "k")
    body = json.encode(Draft { ..with_bee(), version: 1 })
    _ = simulate(() => client.put("/routes/{survey.route_id}", body))
    expect client.put("/routes/{survey.route_id}", body).int_at("version") == 2
    expect witnesses(survey.id) == "[2] [] [] []" and repayment_count(admin()) == 1
  })
}
