import keys
import time
import server/db { Db }
import server/scenarios { Reply, checkpoint, move_clock }
import server/test_db
import ./surveys
import ./scene {
  Ride, admin, morning_survey, new_order, new_person, new_route, order_survey, repayment_count,
  take_ride, with_server,
}

with scenarios
with Keys, KeyChecks = scene.fake_keys()

test "a ride is repaid if it gives an open leg a new witness" {
  with_server(() => {
    (ama, kofi, yaw) = (new_person("Ama"), new_person("Kofi"), new_person("Yaw"))
    survey = morning_survey("ABC")
    expect ama.rides(survey, "AB").text_at("verdict") == "needed"
    expect ama.rides(survey, "AB").text_at("verdict") == "not_needed"
    expect kofi.submits(Ride { ..take_ride(survey, "ABC"), fare: 7.25 }).text_at("verdict")
      == "needed"
    expect yaw.rides(survey, "AB").text_at("verdict") == "not_needed"

    expect repayment_count(admin()) == 2
    expect admin().get("/repayments?volunteer_id={kofi.id}").json_at("items")
      == `[{"trip_id":3,"volunteer_id":3,"amount":7.25}]`
    expect repayment_count(ama.client) == 1
    expect ama.client.get("/repayments?volunteer_id={kofi.id}").int_at("items.size") == 0
  })
}

test "a ride that fills two orders is repaid once" {
  with_server(() => {
    (ama, survey) = (new_person("Ama"), morning_survey("ABC"))
    _ = order_survey(survey.route_id)
    _ = ama.rides(survey, "ABC")
    expect repayment_count(admin()) == 1
  })
}

test "once every order for it has closed, a ride is credited but not repaid" {
  with_server(() => {
    (ama, survey) = (new_person("Ama"), morning_survey("ABC"))
    second = order_survey(survey.route_id)
    _ = survey.close_order()
    expect ama.rides(survey, "AB").text_at("verdict") == "needed"

    _ = second.close_order()
    unpaid = ama.rides(survey, "BC")
    expect unpaid.text_at("verdict") == "order_closed" and unpaid.json_at("credited_legs") == "[1]"
    expect repayment_count(admin()) == 1
  })
}

fn at(hour: Int, minute: Int, days_later: Int = 0) -> Moment {
  midnight = time.parse("2027-03-02T00:00:00Z") else panic("that's a time")
  midnight + 24h * days_later + 1h * hour + 1m * minute
}

fn move_clock_to(moment: Moment) { move_clock(moment - Moment.from_ms(checkpoint().at)) }

// Returns the route's id, and the time when its order closed, which is a moment before eight.
fn ordered_from_six_to_eight() -> (Int, Moment) {
  move_clock_to(at(6, 0))
  survey = morning_survey("ABCDE")
  move_clock_to(at(8, 0) - 1s)
  closed = survey.close_order().text_at("closed_at")
  (survey.route_id, time.parse(closed) else panic("that's a time"))
}

// A new volunteer sends this ride.
fn send(route_id: Int, letters: Str, boarded_at: Moment, alighted_at: Moment) -> Reply {
  ride = Ride { route_id, boarded_at, alighted_at, stops: scene.stops(letters) }
  new_person("Rider").submits(ride)
}

test "a ride that began while the order was open is repaid, though it's sent after that closed" {
  with_server(() => {
    (route_id, closed_at) = ordered_from_six_to_eight()
    move_clock_to(at(9, 0))
    expect send(route_id, "ABC", at(7, 0), at(7, 30)).text_at("verdict") == "needed"
    expect send(route_id, "ABC", at(7, 59), at(8, 30)).text_at("verdict") == "needed"
    expect send(route_id, "ABC", at(7, 10), at(7, 40)).text_at("verdict") == "not_needed"

    unpaid = send(route_id, "CDE", closed_at, at(8, 30))
    expect unpaid.text_at("verdict") == "order_closed"
      and unpaid.json_at("credited_legs") == "[2,3]"
    expect send(route_id, "CDE", closed_at - 1us, at(8, 30)).text_at("verdict") == "needed"
  })
}

test "once its order has closed, a ride has to be sent within 48 hours" {
  with_server(() => {
    (route_id, _) = ordered_from_six_to_eight()
    move_clock_to(at(7, 29, days_later: 2))
    expect send(route_id, "AB", at(7, 0), at(7, 30)).text_at("verdict") == "needed"

    move_clock(2m)
    unpaid = send(route_id, "AB", at(7, 0), at(7, 30))
    expect unpaid.text_at("verdict") == "order_closed" and unpaid.json_at("credited_legs") == "[0]"
  })
}

test "a trip that's sent exactly 48 hours after the ride is in time" {
  with_server(() => {
    _ = ordered_from_six_to_eight()
    with db.Pool = db.new_pool(), Db = test_db.of_scene() {
      counts = db.transaction(tx => {
        survey = surveys.find(edit tx, 1) else panic("it was ordered")
        sent_at = at(7, 30, days_later: 2)
        (
          survey.has_order_for_trip(edit tx, at(7, 0), at(7, 30), sent_at),
          survey.has_order_for_trip(edit tx, at(7, 0), at(7, 30), sent_at + 1us),
        )
      })

      expect counts == (true, false)
    }
  })
}

// Times are in slots of six hours, so that they often tie. Trips are sent just before slot 12.
const slot = 6h
type Slot = Int where 0 <= it <= 10
data Term { issued: Slot, last_open: Slot? }
data Outing { boarded: Slot, is_long: Bool }

fn Term.closed(self) -> Int? { @last_open.map(last => max(@issued, last) + 1) }
fn Term.is_open_at(self, time: Int) -> Bool { @issued <= time and time < (@closed() else 99) }

// Orders the route at every time of day.
fn backdate_order(route_id: Int, issued_at: Moment, closed_at: Moment?) {
  bands = ["morning", "midday", "evening", "night"]
  id = new_order(route_id, bands.map(band => ("outbound", band))).int_at("id")
  with db.Pool = db.new_pool(), Db = test_db.of_scene() {
    db.transaction(
      tx => tx.execute(
        "update survey_order set issued_at = {issued_at}, closed_at = {closed_at} where id = {id}"
      )
    )
  }
}

// Each ride is the first over its leg, so only the orders decide whether it's repaid.
test "a useful ride is repaid if an order is open, or was during the ride and it's sent in time" (
  terms: [Term; 2],
  outings: [Outing; 10],
) {
  set_time_limit(5m)
  with_server(() => {
    letters = "ABCDEFGHIJK"
    route_id = new_route(letters)
    start = Moment.from_ms(checkpoint().at) + 1m - slot * 12
    backdate_order(route_id, start - slot * 2, start - slot)
    for term in terms {
      backdate_order(route_id, start + slot * term.issued, term.closed().map(n => start + slot * n))
    }

    for leg, outing in outings {
      ended = outing.boarded + if outing.is_long { 2 } else { 1 }
      was_open = terms.any(
        term => List
          .filled_by(ended - outing.boarded + 1, n => outing.boarded + n)
          .any(time => term.is_open_at(time))
      )
      is_owed = terms.any(term => term.is_open_at(12)) or (was_open and slot * (12 - ended) <= 48h)
      trip =
        send(route_id, letters[leg..leg + 2], start + slot * outing.boarded, start + slot * ended)
      expect trip.text_at("verdict") == if is_owed { "needed" } else { "order_closed" }
    }
  })
}

// This runs many times, with a different crash or lost message inside `simulate` each time.
test "whatever fails, a ride that's sent again is repaid exactly once" {
  with_server(() => {
    (ama, ride) = (new_person("Ama"), take_ride(morning_survey("AB"), "AB"))
    ama_with_key = ama.with_key("k")
    _ = simulate(() => ama_with_key.submits(ride))
    expect ama_with_key.submits(ride).json_at("credited_legs") == "[0]"
    expect ama.submits(ride).text_at("code") == "same_ride"
    expect repayment_count(admin()) == 1
  })
}
