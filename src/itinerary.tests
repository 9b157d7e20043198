import keys
import server/scenarios
import ./scene {
  Draft, Ride, admin, draft, new_person, order_survey, status_and_code, take_ride, with_server,
}

with scenarios
with Keys, KeyChecks = scene.fake_keys()

fn one_way(letters: Str, pairs: [(Str, Str)] = []) -> Itinerary {
  Itinerary(scene.stops(letters), [], pairs.map(((name, stop)) => Spelling {
    name: "{name}",
    stop: "{stop}",
  }))
}

test "a stop is matched by its version's spellings, and then by the latest's, to the earliest" {
  assigned = one_way("ABCD", [("Dee", "D")])
  latest = one_way("A,M,Dee,X", [("B", "M"), ("C", "M"), ("Ay", "A"), ("Ex", "X")])
  expect assigned.matched_keys(latest, scene.stops("Ay,M,B,C,Dee,Ex,Y")) == scene.stops("abbcdxy")
}

test "a route shows its spellings as they were sent" {
  with_server(() => {
    expect draft("ABC").add().json_at("spellings") == "[]"
    id = draft("ABC").spelled([("Bee", "b"), ("Be", "B")]).add().int_at("id")
    expect new_person("Ama").client.get("/routes/{id}").json_at("spellings")
      == `[{"name":"Bee","stop":"b"},{"name":"Be","stop":"B"}]`
  })
}

test "a spelling is a new name for a stop on either list" {
  with_server(() => {
    route = Draft { ..draft("ABC"), inbound: scene.stops("CXA") }
    bad: List<List<(Str, Str)>> = [
      [("Why", "Y")],
      [("c", "B")],
      [(" x", "B")],
      [("B", "B")],
      [("Bee", "B"), ("BEE", "C")],
      [("Bee", "B"), ("Bee", "B")],
      [("Bee", "B"), ("Be", "Bee")],
    ]

    for pairs in bad {
      reply = route.spelled(pairs).add()
      expect status_and_code(reply) == "422 bad_spelling"
    }

    expect route.spelled([(" ", "B")]).add().status() == 400
    expect route.spelled([("Bee", " b"), ("Ex", "X")]).add().status() == 201
  })
}

test "a route has up to 400 spellings" {
  with_server(() => {
    for (count, status) in [(400, 201), (401, 400)] {
      spellings = List.filled_by(count, n => scene.Spelling { name: "{n}", stop: "A" })
      expect Draft { ..draft("AB"), spellings }.add().status() == status
    }
  })
}

test "a spelling is read as its stop, in a trip and in an assignment" {
  with_server(() => {
    (ama, kofi) = (new_person("Ama"), new_person("Kofi"))
    route = draft("A,La Paz,C").spelled([("Lapaz  Stop", "la paz")]).add()
    survey = order_survey(route.int_at("id"))
    expect kofi.gets_assigned(survey, "lapaz stop", "C").text_at("from") == "La Paz"

    trip = ama.rides(survey, "A, LAPAZ stop,C")
    expect trip.json_at("credited_legs") == "[0,1]" and trip.text_at("stops.1") == " LAPAZ stop"
    expect kofi.rides(survey, "X,Lapaz Stop,C").text_at("verdict") == "assigned"
    expect admin().get("/surveys/{survey.id}/detours").json_at("items")
      == `[{"from":"X","to":"La Paz","volunteers":1}]`
  })
}

test "a spelling holds in a direction that doesn't list its stop" {
  with_server(() => {
    route = Draft { ..draft("ABC"), inbound: scene.stops("CA") }.spelled([("Bee", "b")]).add()
    survey = order_survey(route.int_at("id"))
    inbound = order_survey(survey.route_id, direction: "inbound").id
    for letters in ["C,Bee", "C,b"] {
      _ = new_person("Rider").submits(Ride { ..take_ride(survey, letters), direction: "inbound" })
    }

    expect admin().get("/surveys/{inbound}/detours").json_at("items")
      == `[{"from":"C","to":"B","volunteers":2}]`
  })
}

test "a trip that names a stop by two spellings is refused like any repeat" {
  with_server(() => {
    ama = new_person("Ama")
    survey = order_survey(draft("ABC").spelled([("Bee", "B")]).add().int_at("id"))
    for letters in ["A,Bee,B", "Bee,B", "B,C,Bee"] {
      reply = ama.rides(survey, letters)
      expect reply.status() == 400 and reply.body == ama.rides(survey, "ABb").body
    }
  })
}
