// Compares the server with a plain model, which is written from SPEC.md and NOTES.md, and calls
// none of the server's code.
import json
import keys
import server/scenarios
import ./scene {
  MorningSurvey, Person, Ride, admin, new_order, new_payout, new_person, take_ride, with_server,
}

with Keys, KeyChecks = scene.fake_keys()

type Rider = ama | kofi | yaw

// The route lists ABCD in both directions, so that a report that leaks between them shows.
type Direction = outbound | inbound
const legs: List<Text> = ["AB", "BC", "CD"]

// `covers` has the first stop of each leg that the trip covers.
table Path | stops: Str | covers: Str {
  whole    | "ABCD"     | "ABC"
  first    | "AB"       | "A"
  middle   | "BC"       | "B"
  rest     | "BCD"      | "BC"
  skipping | "ACD"      | "ABC"
  around   | "AXC"      | "AB"
  joining  | "XCD"      | "BC"
  leaving  | "ABX"      | "AB"
}

table Part | start: Str | end: Str | covers: Str {
  all      | "A"        | "D"      | "ABC"
  front    | "A"        | "B"      | "A"
  back     | "B"        | "D"      | "BC"
}

data Trip { rider: Rider, direction: Direction, path: Path }
data Assignment { rider: Rider, direction: Direction, part: Part }

// Two volunteers' rides make a step too, so that legs are often confirmed.
type Step =
  | ride(Trip)
  | ride_together(Trip, Rider)
  | assign(Assignment)
  | pay(Rider)
  | close_or_reopen

type Steps = List<Step> where it.size <= 20

data Model {
  trips: List<Trip> = [],
  pending: List<Assignment> = [],
  due: List<Rider> = [],
  is_open: Bool = true,
}

fn Model.witnesses(self, direction: Direction, leg: Str) -> List<Rider> {
  Rider.all.filter(rider => @trips.any(trip => {
    trip.rider == rider and trip.direction == direction and trip.path.stops.contains(leg)
  }))
}

fn Model.needs(self, rider: Rider, direction: Direction, leg: Str) -> Bool {
  witnesses = @witnesses(direction, leg)
  witnesses.size < 2 and not witnesses.has(rider)
}

// Returns whether the assignment is made.
fn Model.assign(edit self, new: Assignment) -> Bool {
  is_needed =
    legs.any(leg => new.part.covers.contains(leg[..1]) and @needs(new.rider, new.direction, leg))
  is_busy = @pending.any(other => other.rider == new.rider and other.direction == new.direction)
  if not @is_open or not is_needed or is_busy { return false }
  @pending.push(new)
  true
}

fn Model.ride(edit self, trip: Trip) {
  is_needed =
    legs.any(leg => trip.path.stops.contains(leg) and @needs(trip.rider, trip.direction, leg))
  assigned = @pending.find_where(made => {
    made.rider == trip.rider
      and made.direction == trip.direction
      and made.part.covers.bytes.any(leg => trip.path.covers.bytes.has(leg))
  })

  if assigned is some(at) { _ = @pending.remove(at) }
  if assigned is not none or (@is_open and is_needed) { @due.push(trip.rider) }
  @trips.push(trip)
}

fn beside(trip: Trip, stop: u8, offset: Int) -> u8? {
  trip.path.stops.get((try trip.path.stops.find(stop)) + offset)
}

fn Model.disagreements(self, direction: Direction) -> List<Text> {
  trips = @trips.filter(trip => trip.direction == direction)
  var places = List<Text>()
  for stop in "ABCDX".bytes {
    for (side, offset) in [("after", 1), ("before", -1)] {
      is_disputed = trips.any(one => trips.any(other => {
        one.rider != other.rider
          and beside(one, stop, offset) is some(mine)
          and beside(other, stop, offset) is some(theirs)
          and mine != theirs
      }))

      if is_disputed { places.push("{side} {Char(stop)}") }
    }
  }

  places
}

fn expect_same_reports(model: Model, direction: Direction, survey_id: Int) {
  shown = admin().get("/surveys/{survey_id}")
  for at, leg in legs {
    status = ["unreported", "needs_second_witness", "confirmed", "confirmed"][model.witnesses(
      direction, leg,
    ).size]
    expect shown.text_at("legs.{at}.status") == status
  }

  page = admin().get("/surveys/{survey_id}/disagreements")
  expect model.disagreements(direction) == List.filled_by(page.int_at("items.size"), i => {
    "{page.text_at("items.{i}.side")} {page.text_at("items.{i}.stop")}"
  })
}

fn ride_in_both(edit model: Model, people: [Person], survey: MorningSurvey, trip: Trip) {
  ride = Ride { ..take_ride(survey, trip.path.stops), direction: "{trip.direction.name}", fare: 1 }
  expect people[Int(trip.rider)].submits(ride).status() == 201
  model.ride(trip)
}

test "the server agrees with a plain model" (steps: Steps) with scenarios {
  set_time_limit(5m)
  with_server(() => {
    people = Rider.all.map(rider => new_person(rider.name))
    route = json.object()
      .put("name", "ABCD")
      .put("outbound", scene.stops("ABCD"))
      .put("inbound", scene.stops("ABCD"))
    route_id = admin().post("/routes", route.finish()).int_at("id")
    targets = [("outbound", "morning"), ("inbound", "morning")]
    var order = new_order(route_id, targets), model = Model {}
    surveys = [0, 1].map(i => MorningSurvey {
      id: order.int_at("surveys.{i}.id"),
      route_id,
      order_id: order.int_at("id"),
    })

    for step in steps {
      match step {
        :ride(trip) => ride_in_both(edit model, people, surveys[0], trip)
        :ride_together(trip, other) => for rider in [trip.rider, other] {
          ride_in_both(edit model, people, surveys[0], Trip { ..trip, rider })
        }
        :assign(new) => {
          reply = people[Int(new.rider)].is_sent(
            surveys[Int(new.direction)],
            new.part.start,
            new.part.end,
          )
          is_made = model.assign(new)
          expect reply.status() == if is_made { 201 } else { 409 }
        }
        :pay(rider) => {
          (payout, rides) = (new_payout(people[Int(rider)]), model.due.count(owed => owed == rider))
          expect if rides == 0 {
            payout.status() == 409
          } else {
            payout.json_at("total") == "{rides}.00"
          }

          model.due.retain(owed => owed != rider)
        }
        :close_or_reopen => {
          if model.is_open {
            expect admin().post("/orders/{order.int_at("id")}/close", "").status() == 200
          } else {
            order = new_order(route_id, targets)
          }

          model.is_open = not model.is_open
        }
      }

      expect admin().get("/repayments?is_due=true").int_at("items.size") == model.due.size
    }

    for direction in Direction.all {
      expect_same_reports(model, direction, surveys[Int(direction)].id)
    }
  })
}
