import keys
import server/scenarios
import ./scene { morning_survey, new_person, new_route, admin, with_server }

with scenarios
with Keys, KeyChecks = scene.fake_keys()

test "a route comes back the way it went, unless it has inbound stops of its own" {
  with_server(() => {
    ama = new_person("Ama").client
    expect ama.get("/routes/{new_route("ABC")}").json_at("inbound") == `["C","B","A"]`

    one_way = `{"name":"One way","outbound":["A","B","C"],"inbound":["C","X","A"]}`
    expect admin().post("/routes", one_way).status() == 201
    expect ama.get("/routes").json_at("items.1.inbound") == `["C","X","A"]`
    expect ama.post("/routes", one_way).status() == 403
    expect ama.get("/routes/99").status() == 404
  })
}

test "a route needs two or more different stops" {
  with_server(() => {
    for body in [
      `{"name":"Short","outbound":["A"]}`,
      `{"name":"Twice","outbound":["A","B"," a"]}`,
      `{"name":"Blank","outbound":["A","B"],"inbound":["B",""]}`,
    ] {
      expect admin().post("/routes", body).status() == 400
    }
  })
}

test "a route begins at version 1, and its trips and assignments refer to that" {
  with_server(() => {
    (ama, survey) = (new_person("Ama"), morning_survey("ABC"))
    path = "/routes/{survey.route_id}"
    expect ama.client.get(path).int_at("version") == 1
    expect ama.client.get("{path}?version=1").body == ama.client.get(path).body
    for version in [0, 2] {
      expect ama.client.get("{path}?version={version}").status() == 404
    }

    expect ama.gets_assigned(survey, "A", "B").int_at("route_version") == 1
    expect ama.rides(survey, "AB").int_at("route_version") == 1
  })
}
