import keys
import server/scenarios { Reply, move_clock }
import ./scene {
  OrderedSurvey, admin, morning_survey, new_person, order_survey, take_ride, with_server,
}

with scenarios
with Keys, KeyChecks = scene.fake_keys()

fn disagreements(survey: OrderedSurvey, query: Str = "") -> Reply {
  admin().get("/surveys/{survey.id}/disagreements{query}")
}

fn places(page: Reply) -> List<Text> {
  List.filled_by(page.int_at("items.size"), i => {
    "{page.text_at("items.{i}.side")} {page.text_at("items.{i}.stop")}"
  })
}

test "riders disagree where their ways part, and where they meet again" {
  with_server(() => {
    (ama, kofi, yaw) = (new_person("Ama"), new_person("Kofi"), new_person("Yaw"))
    survey = morning_survey("DCBA")
    _ = (ama.rides(survey, "DCBA"), ama.rides(survey, "DCB"), kofi.rides(survey, "dXba"))
    _ = yaw.rides(survey, "Dx")

    page = disagreements(survey)
    expect places(page) == ["after D", "before B"]
    expect page.json_at("items.0.ways")
      == "["
        + `{"stop":"X","is_expected":false,"volunteers":2},`
        + `{"stop":"C","is_expected":true,"volunteers":1}]`

    first = disagreements(survey, "?limit=1")
    expect places(first) == ["after D"]
    expect places(disagreements(survey, "?after={first.text_at("next")}")) == ["before B"]
  })
}

test "riders can disagree about a skipped stop, or away from the route" {
  with_server(() => {
    (ama, kofi, survey) = (new_person("Ama"), new_person("Kofi"), morning_survey("ABCD"))
    _ = (ama.rides(survey, "ABCXY"), kofi.rides(survey, "ACXZ"))
    expect places(disagreements(survey)) == ["after A", "before C", "after X"]
  })
}

test "it takes two riders in one band to disagree, and getting off early isn't disagreeing" {
  with_server(() => {
    (ama, kofi, survey) = (new_person("Ama"), new_person("Kofi"), morning_survey("ABCD"))
    _ = order_survey(survey.route_id, "midday")
    _ = (ama.rides(survey, "ABCD"), ama.rides(survey, "BXD"), kofi.rides(survey, "AB"))
    move_clock(1h)
    expect kofi.rides(survey, "AYD").status() == 201
    expect places(disagreements(survey)) == []
  })
}

test "a detour that every rider takes is listed, though nobody disagrees" {
  with_server(() => {
    (ama, kofi, survey) = (new_person("Ama"), new_person("Kofi"), morning_survey("ABCD"))
    _ = (ama.rides(survey, "AXCD"), kofi.rides(survey, "AXCD"))
    expect places(disagreements(survey)) == []
    expect ama.client.get("/surveys/{survey.id}/detours").json_at("items")
      == `[{"from":"A","to":"X","volunteers":2},{"from":"X","to":"C","volunteers":2}]`
  })
}

test "detours and disagreements follow a correction, and then each trip that's taken back" {
  with_server(() => {
    (ama, survey) = (new_person("Ama"), morning_survey("ABCDE"))
    for name in ["Kofi", "Esi"] { _ = new_person(name).rides(survey, "ABCDE") }
    (first, second) = (ama.rides(survey, "ACE"), ama.rides(survey, "A,Cee"))
    scene.draft("ABCDE").spelled([("Cee", "C")]).corrects(survey)
    expect scene.detours(survey) == ["A C 1", "C E 1"]
    expect places(disagreements(survey)) == ["after A", "after C", "before C", "before E"]

    expect ama.takes_back(first.int_at("id")).status() == 200
    expect scene.detours(survey) == ["A C 1"]
    expect places(disagreements(survey)) == ["after A", "before C"]

    expect ama.takes_back(second.int_at("id")).status() == 200
    expect scene.detours(survey) == [] and places(disagreements(survey)) == []
  })
}

test "one rider's made-up stops don't swell a page of disagreements" {
  with_server(() => {
    (ama, kofi, survey) = (new_person("Ama"), new_person("Kofi"), morning_survey("AB"))
    _ = kofi.rides(survey, "AB")
    for n in 0..100 {
      expect ama.submits(scene.Ride { ..take_ride(survey, "", 1s), stops: ["A", "{n}"] }).status()
        == 201
    }

    page = disagreements(survey)
    expect page.int_at("items.0.ways.size") == 20 and page.int_at("items.0.more_ways") == 81
    expect page.json_at("items.0.ways.19") == `{"stop":"B","is_expected":true,"volunteers":1}`
  })
}

// Riders go from A to B by way of a stop with a number for its name, or straight if it's none.
type Via = Int where 0 <= it <= 30
type Rider = ama | kofi | yaw
type Rides = List<(Rider, Via?)> where it.size <= 12

fn listed_stops(page: Reply, path: Str, field: Str) -> List<Text> {
  List.filled_by(page.int_at("{path}.size"), i => page.text_at("{path}.{i}.{field}"))
}

test "however many ways there are, a place shows the main ones, and the rest are detours" (
  strays: Via,
  drawn: Rides,
) {
  set_time_limit(5m)
  var rides: List<(Rider, Via?)> = [(:ama, some(0)), (:kofi, some(1))]
  for via in 0..strays { rides.push((:ama, some(via))) }
  rides.extend(drawn)

  with_server(() => {
    (people, survey) = (Rider.all.map(rider => new_person(rider.name)), morning_survey("AB"))
    var riders_of = Map<Text, Set<Rider>>()
    for (rider, via) in rides {
      way: Text = via.map(number => "{number}") else "straight"
      stops: List<Text> = if via is none { ["A", "B"] } else { ["A", copy way, "B"] }
      ride = scene.Ride { ..take_ride(survey, "", 1s), stops }
      expect people[Int(rider)].submits(ride).status() == 201
      riders_of.get_or_insert(way, Set()).add(rider)
    }

    page = disagreements(survey)
    detours = admin().get("/surveys/{survey.id}/detours")
    expect places(page) == ["after A", "before B"]
    for at, field in ["to", "from"] {
      shown = listed_stops(page, "items.{at}.ways", "stop")
        .map(stop => if stop is "A" | "B" { "straight" } else { copy stop })
      expect shown.size == min(riders_of.size, 20) and Set.of(shown).size == shown.size
      for i, way in shown {
        expect page.int_at("items.{at}.ways.{i}.volunteers") == riders_of[way].size
      }

      left_out = riders_of.keys().filter(way => not shown.has(way))
      expect page.int_at("items.{at}.more_ways") == left_out.size
      for way in left_out {
        expect listed_stops(detours, "items", field).has(way)
        expect shown.all(kept => kept == "straight" or riders_of[kept].size >= riders_of[way].size)
      }
    }
  })
}
