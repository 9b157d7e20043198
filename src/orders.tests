import keys
import server/scenarios { wait }
import ./scene { admin, new_order, new_person, new_route, with_server }

with scenarios
with Keys, KeyChecks = scene.fake_keys()

test "an order names routes, directions and bands, and volunteers can read it" {
  with_server(() => {
    ama = new_person("Ama").client
    order = new_order(new_route("ABC"), [("outbound", "morning"), ("inbound", "night")])
    shown = ama.get("/orders/{order.int_at("id")}")
    expect shown.int_at("surveys.size") == 2
    expect shown.text_at("surveys.1.direction") == "inbound"
    expect shown.text_at("surveys.1.band") == "night"
    expect ama.get("/orders").int_at("items.size") == 1
  })
}

test "a survey that's named twice is one survey" {
  with_server(() => {
    route_id = new_route("ABC")
    first = new_order(route_id, [("outbound", "morning"), ("outbound", "morning")])
    second = new_order(route_id, [("outbound", "morning")])
    expect first.int_at("surveys.size") == 1
    expect second.int_at("surveys.0.id") == first.int_at("surveys.0.id")
  })
}

test "an order that names nothing, or an unknown route, isn't saved" {
  with_server(() => {
    expect new_order(new_route("ABC"), []).status() == 400
    expect new_order(99, [("outbound", "morning")]).text_at("code") == "unknown_route"
    expect admin().get("/orders").int_at("items.size") == 0
  })
}

test "only a coordinator closes an order, and it keeps its first closing time" {
  with_server(() => {
    path = "/orders/{new_order(new_route("ABC"), [("outbound", "morning")]).int_at("id")}/close"
    expect new_person("Ama").client.post(path, "").status() == 403
    closed_at = admin().post(path, "").text_at("closed_at")
    wait(5s)
    expect admin().post(path, "").text_at("closed_at") == closed_at
  })
}
