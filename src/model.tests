// Compares the server with a plain model, which is written from SPEC.md and NOTES.md, and calls
// none of the server's code.
import json
import keys
import server/scenarios
import ./scene {
  MorningSurvey, Person, Ride, admin, new_order, new_payout, new_person, take_ride, with_server,
}

with Keys, KeyChecks = scene.fake_keys()

type Rider = ama | kofi | yaw

// The admin's account is the first.
fn Rider.id(self) -> Int { Int(self) + 2 }

// The route lists ABCD in both directions, so that a report that leaks between them shows.
type Direction = outbound | inbound
const legs: List<Text> = ["AB", "BC", "CD"]

// `covers` has the first stop of each leg that the trip covers.
table Path | stops: Str | covers: Str {
  whole    | "ABCD"     | "ABC"
  first    | "AB"       | "A"
  middle   | "BC"       | "B"
  rest     | "BCD"      | "BC"
  skipping | "ACD"      | "ABC"
  around   | "AXC"      | "AB"
  joining  | "XCD"      | "BC"
  leaving  | "ABX"      | "AB"
}

table Part | start: Str | end: Str | covers: Str {
  all      | "A"        | "D"      | "ABC"
  front    | "A"        | "B"      | "A"
  back     | "B"        | "D"      | "BC"
}

data Trip { rider: Rider, direction: Direction, path: Path }
data Assignment { rider: Rider, direction: Direction, part: Part }

// Two volunteers' rides make a step too, so that legs are often confirmed.
type Step =
  | ride(Trip)
  | ride_together(Trip, Rider)
  | assign(Assignment)
  | pay(Rider)
  | close_or_reopen

type Steps = List<Step> where it.size <= 20

data Model {
  trips: List<Trip> = [],
  pending: List<Assignment> = [],
  due: List<Rider> = [],
  is_open: Bool = true,
}

// Returns those who listed these two stops with none between, in the order that they first did.
fn Model.witnesses(self, direction: Direction, hop: Str) -> List<Rider> {
  trips = @trips.filter(trip => trip.direction == direction and trip.path.stops.contains(hop))
  Set.of(trips.map(trip => trip.rider)).keys()
}

fn Model.needs(self, rider: Rider, direction: Direction, leg: Str) -> Bool {
  witnesses = @witnesses(direction, leg)
  witnesses.size < 2 and not witnesses.has(rider)
}

// Returns whether the assignment is made.
fn Model.assign(edit self, new: Assignment) -> Bool {
  is_needed =
    legs.any(leg => new.part.covers.contains(leg[..1]) and @needs(new.rider, new.direction, leg))
  is_busy = @pending.any(other => other.rider == new.rider and other.direction == new.direction)
  if not @is_open or not is_needed or is_busy { return false }
  @pending.push(new)
  true
}

fn Model.ride(edit self, trip: Trip) {
  is_needed =
    legs.any(leg => trip.path.stops.contains(leg) and @needs(trip.rider, trip.direction, leg))
  assigned = @pending.find_where(made => {
    made.rider == trip.rider
      and made.direction == trip.direction
      and made.part.covers.bytes.any(leg => trip.path.covers.bytes.has(leg))
  })

  if assigned is some(at) { _ = @pending.remove(at) }
  if assigned is not none or (@is_open and is_needed) { @due.push(trip.rider) }
  @trips.push(trip)
}

// ## Reports
// Each of these returns the JSON that the server should send.

fn array(items: [Text]) -> Text { "[{items.join(",")}]" }

// The stops that the report has, in its order: the route's, and then the others.
const all_stops: Str = "ABCDX"

fn Model.unconfirmed(self, direction: Direction) -> Text {
  // The route is cut at each confirmed leg, and a piece that's only one stop has no legs left.
  var route: Text = "ABCD"
  for leg in legs {
    if @witnesses(direction, leg).size >= 2 { route = route.replace(leg, "{leg[..1]} {leg[1..]}") }
  }

  array(route.words().filter(piece => piece.size > 1).map(piece => {
    json.object()
      .put("from", piece[..1])
      .put("to", piece[piece.size - 1..])
      .put("legs", piece.size - 1)
      .finish()
  }))
}

// `viewer` is none for a coordinator.
fn Model.leg_report(self, direction: Direction, viewer: Rider?) -> Text {
  array(List.filled_by(legs.size, at => {
    (leg, witnesses) = (legs[at], @witnesses(direction, legs[at]))
    shown = json.object()
      .put("leg", at)
      .put("from", leg[..1])
      .put("to", leg[1..])
      .put("status", ["unreported", "needs_second_witness", "confirmed"][min(witnesses.size, 2)])

    if viewer is some(rider) {
      shown.put("needs_you", @needs(rider, direction, leg)).finish()
    } else {
      shown.put("witnesses", witnesses.first_items(2).map(rider => rider.id())).finish()
    }
  }))
}

fn Model.detours(self, direction: Direction) -> Text {
  var items = List<Text>()
  for origin in scene.stops(all_stops) {
    for next in scene.stops(all_stops) {
      volunteers = @witnesses(direction, origin + next).size
      if volunteers == 0 or legs.has(origin + next) { continue }
      items.push(
        json.object().put("from", origin).put("to", next).put("volunteers", volunteers).finish()
      )
    }
  }

  array(items)
}

data Way { stop: Text, is_expected: Bool, riders: List<Rider> }

// The most reported comes first.
fn Model.ways(self, direction: Direction, stop: Str, side: Str) -> List<Way> {
  ways = scene.stops(all_stops).map(other => {
    hop = if side == "after" { "{stop}{other}" } else { "{other}{stop}" }
    Way { stop: other, is_expected: legs.has(hop), riders: @witnesses(direction, hop) }
  })

  ways.filter(way => not way.riders.is_empty()).sorted_by(way => -way.riders.size)
}

fn is_disputed(ways: [Way]) -> Bool {
  ways.any(one => ways.any(other => {
    one.stop != other.stop and one.riders.any(rider => other.riders.any(second => second != rider))
  }))
}

fn Model.disagreements(self, direction: Direction) -> Text {
  var items = List<Text>()
  for stop in scene.stops(all_stops) {
    for side in ["after", "before"] {
      ways = @ways(direction, stop, side)
      if not is_disputed(ways) { continue }
      shown = array(ways.map(way => {
        json.object()
          .put("stop", way.stop)
          .put("is_expected", way.is_expected)
          .put("volunteers", way.riders.size)
          .finish()
      }))

      items.push("\{\"stop\":\"{stop}\",\"side\":\"{side}\",\"ways\":{shown}}")
    }
  }

  array(items)
}

fn expect_same_reports(model: Model, people: [Person], direction: Direction, survey_id: Int) {
  path = "/surveys/{survey_id}"
  shown = admin().get(path)
  expect shown.json_at("unconfirmed") == model.unconfirmed(direction)
  expect shown.json_at("legs") == model.leg_report(direction, none)
  for rider in Rider.all {
    expect people[Int(rider)].client.get(path).json_at("legs") == model.leg_report(direction, rider)
  }

  expect admin().get("{path}/detours").json_at("items") == model.detours(direction)
  expect admin().get("{path}/disagreements").json_at("items") == model.disagreements(direction)
}

fn ride_in_both(edit model: Model, people: [Person], survey: MorningSurvey, trip: Trip) {
  ride = Ride { ..take_ride(survey, trip.path.stops), direction: "{trip.direction.name}", fare: 1 }
  expect people[Int(trip.rider)].submits(ride).status() == 201
  model.ride(trip)
}

test "the server agrees with a plain model" (steps: Steps) with scenarios {
  set_time_limit(5m)
  with_server(() => {
    people = Rider.all.map(rider => new_person(rider.name))
    route = json.object()
      .put("name", "ABCD")
      .put("outbound", scene.stops("ABCD"))
      .put("inbound", scene.stops("ABCD"))
    route_id = admin().post("/routes", route.finish()).int_at("id")
    targets = [("outbound", "morning"), ("inbound", "morning")]
    var order = new_order(route_id, targets), model = Model {}
    surveys = [0, 1].map(i => MorningSurvey {
      id: order.int_at("surveys.{i}.id"),
      route_id,
      order_id: order.int_at("id"),
    })

    for step in steps {
      match step {
        :ride(trip) => ride_in_both(edit model, people, surveys[0], trip)
        :ride_together(trip, other) => for rider in [trip.rider, other] {
          ride_in_both(edit model, people, surveys[0], Trip { ..trip, rider })
        }
        :assign(new) => {
          reply = people[Int(new.rider)].is_sent(
            surveys[Int(new.direction)],
            new.part.start,
            new.part.end,
          )
          is_made = model.assign(new)
          expect reply.status() == if is_made { 201 } else { 409 }
        }
        :pay(rider) => {
          (payout, rides) = (new_payout(people[Int(rider)]), model.due.count(owed => owed == rider))
          expect if rides == 0 {
            payout.status() == 409
          } else {
            payout.json_at("total") == "{rides}.00"
          }

          model.due.retain(owed => owed != rider)
        }
        :close_or_reopen => {
          if model.is_open {
            expect admin().post("/orders/{order.int_at("id")}/close", "").status() == 200
          } else {
            order = new_order(route_id, targets)
          }

          model.is_open = not model.is_open
        }
      }

      expect admin().get("/repayments?is_due=true").int_at("items.size") == model.due.size
    }

    for direction in Direction.all {
      expect_same_reports(model, people, direction, surveys[Int(direction)].id)
    }
  })
}
