// Compares the server with a plain model, which is written from SPEC.md and NOTES.md, and calls
// none of the server's code.
import json
import keys
import server/scenarios { Reply, checkpoint, move_clock }
import ./scene {
  OrderedSurvey, Person, Ride, admin, new_payout, new_person, order_survey, status_and_code,
  take_ride, with_server, witnesses,
}

with Keys, KeyChecks = scene.fake_keys()

type Rider = ama | kofi | yaw

// The admin's account is the first.
fn Rider.id(self) -> Int { Int(self) + 2 }

// The route lists ABCD in both directions, so that a report that leaks between them shows. A
// morning ride boards just before ten, and ends in the next band. A midday one boards within the
// morning's grace.
table Survey | direction: Str | band: Str | boards_at: Duration {
  morning    | "outbound"     | "morning" | 10h - 1s
  inbound    | "inbound"      | "morning" | 10h - 1s
  midday     | "outbound"     | "midday"  | 10h
}

// What the route may be corrected to. Each spelling is a name and then its stop.
table Version | stops: Str | spellings: Str {
  original    | "ABCD"     | ""
  longer      | "ABXCD"    | ""
  spelled     | "ABCD"     | "XB"
  renamed     | "AXCD"     | "BX"
  merged      | "AXD"      | "BX CX"
  turned      | "DCBA"     | ""
  shifted     | "YAB"      | "XY"
}

fn Version.legs(self) -> List<Text> {
  List.filled_by(@stops.size - 1, at => "{@stops[at..at + 2]}")
}

fn Version.read(self, typed: Str) -> Text {
  scene.stops(typed)
    .map(name => {
      spelling =
        @spellings.words().first_where(pair => pair.starts_with(name)) else return copy name
      "{spelling[1..]}"
    })
    .join("")
}

fn Version.has_stop(self, name: Str) -> Bool { @stops.contains(@read(name)) }

// Returns the trip's stops as those of an assignment that was made in this version.
fn Version.matched(self, latest: Version, typed: Str) -> Text {
  scene.stops(typed)
    .map(name => {
      if @stops.contains(@read(name)) { return @read(name) }
      same = scene.stops(@stops).filter(stop => latest.read(stop) == latest.read(name))
      same.first() else latest.read(name)
    })
    .join("")
}

fn Version.positions(self, stops: Str) -> List<Int> {
  stops.bytes.filter_map(stop => @stops.bytes.find(stop))
}

fn Version.is_against(self, stops: Str) -> Bool {
  positions = @positions(stops)
  not positions.is_empty() and positions[positions.size - 1] < positions[0]
}

// This and `covers` return the first stop of each leg.
fn Version.rides(self, stops: Str) -> Text {
  positions = @positions(stops)
  if positions.is_empty() { return "" }
  sorted = positions.sorted()
  @stops[sorted[0]..sorted[sorted.size - 1]]
}

fn Version.covers(self, stops: Str) -> Text {
  forward = if @is_against(stops) { scene.stops(stops).reversed().join("") } else { "{stops}" }
  sorted = @positions(forward).sorted()
  if sorted.is_empty() { return "" }
  start = sorted[0] - if @stops.contains(forward[..1]) { 0 } else { 1 }
  end = sorted[sorted.size - 1] + if @stops.contains(forward[forward.size - 1..]) { 0 } else { 1 }
  @stops[max(start, 0)..min(end, @stops.size - 1)]
}

fn Version.refusal(self, stops: Str) -> Text? {
  if @is_against(stops) { return "422 wrong_direction" }
  if @covers(stops).is_empty() { "422 off_route" } else { none }
}

fn names_a_stop_twice(stops: Str) -> Bool { Set.of(stops.bytes).size < stops.size }

// On the original route, `rides` has the first stop of each leg that the trip rides, and `covers`
// of each that it covers.
table Path | stops: Str | rides: Str | covers: Str {
  whole    | "ABCD"     | "ABC"      | "ABC"
  first    | "AB"       | "A"        | "A"
  middle   | "BC"       | "B"        | "B"
  rest     | "BCD"      | "BC"       | "BC"
  skipping | "ACD"      | "ABC"      | "ABC"
  around   | "AXC"      | "AB"       | "AB"
  zigzag   | "BAC"      | "AB"       | "AB"
  joining  | "XCD"      | "C"        | "BC"
  leaving  | "ABX"      | "A"        | "AB"
  touching | "BX"       | ""         | "B"
  longer   | "ABXC"     | "AB"       | "AB"
  back     | "CBX"      | "B"        | "AB"
}

test "the model agrees with the legs that were worked out by hand" {
  path = each(Path.all)
  expect Version.original.rides(path.stops) == path.rides
  expect Version.original.covers(path.stops) == path.covers
}

table Part | start: Str | end: Str {
  all      | "A"        | "D"
  front    | "A"        | "B"
  middle   | "B"        | "C"
  back     | "B"        | "D"
}

// ## The model
// It tells the time by counting what has happened. Each ride is on the next day, and no order is
// issued or closed during one.

data Trip {
  rider: Rider,
  survey: Survey,
  path: Path,
  ended: Int,
  day: Int,
  had_order: Bool,
  is_late: Bool = false,
}

data Accepted { trip: Trip, fare: Int, verdict: Text, was_witness: Bool, is_gathered: Bool = false }

type Status = pending | ridden | withdrawn

// `left` has the first stop of each leg that's still to ride.
data Assignment {
  rider: Rider,
  survey: Survey,
  version: Version,
  made: Int,
  left: List<u8>,
  has_repaid_covering: Bool = false,
  status: Status = :pending,
}

data Model {
  now: Int = 0,
  day: Int = 0,
  version: Version = :original,
  trips: List<Accepted> = [],
  assignments: List<Assignment> = [],
  closed: List<Survey> = [],
}

// Returns those who listed these two stops with none between, in the order that they first did.
fn Model.riders(self, survey: Survey, hop: Str) -> List<Rider> {
  listing = @trips.filter(each => @lists(each.trip, survey, hop))
  Set.of(listing.map(each => each.trip.rider)).keys()
}

// Likewise, of the trips that began in the survey's band.
fn Model.witnesses(self, survey: Survey, leg: Str) -> List<Rider> {
  listing = @trips.filter(each => @attests(each.trip, survey, leg))
  Set.of(listing.map(each => each.trip.rider)).keys()
}

fn Model.attests(self, trip: Trip, survey: Survey, leg: Str) -> Bool {
  not trip.is_late and @lists(trip, survey, leg)
}

fn Model.lists(self, trip: Trip, survey: Survey, hop: Str) -> Bool {
  trip.survey == survey and hop[0] != hop[1] and @version.read(trip.path.stops).contains(hop)
}

// Returns the stops that riders still have to ride, and that this correction would lose.
fn Model.lost_stops(self, version: Version) -> List<Text> {
  var stops = List<Text>()
  for made in @assignments.filter(made => made.status == :pending) {
    for leg in made.version.legs() {
      if made.left.has(leg[0]) { stops.extend(scene.stops(leg)) }
    }
  }

  stops.filter(stop => @version.has_stop(stop) and not version.has_stop(stop))
}

fn Model.correct(edit self, version: Version) {
  @version = version
  for survey in Survey.all {
    for leg in version.legs() {
      for rider in @witnesses(survey, leg).first_items(2) {
        at = @trips.find_where(
          each => each.trip.rider == rider and @attests(each.trip, survey, leg)
        ) else panic("a witness listed the leg")
        @trips[at].was_witness = true
        if @trips[at].verdict == "not_needed" { @trips[at].verdict = "needed_later" }
      }
    }
  }
}

fn Model.needs(self, rider: Rider, survey: Survey, leg: Str) -> Bool {
  witnesses = @witnesses(survey, leg)
  witnesses.size < 2 and not witnesses.has(rider)
}

fn Model.find_pending(self, rider: Rider, survey: Survey) -> Size? {
  @assignments.find_where(made => {
    made.rider == rider and made.survey == survey and made.status == :pending
  })
}

// Each change returns its outcome, or the status and the code that it's refused with.
fn Model.assign(edit self, rider: Rider, survey: Survey, part: Part) -> Text {
  ends = @version.read(part.start + part.end)
  [start, end] = @version.positions(ends) else return "422 unknown_stop"
  if start >= end { return "422 wrong_direction" }
  stretch = @version.stops[start..end]
  if @closed.has(survey) { return "409 order_closed" }
  if not @version.legs().any(leg => stretch.contains(leg[..1]) and @needs(rider, survey, leg)) {
    return "409 not_needed"
  }

  if @find_pending(rider, survey) is not none { return "409 already_assigned" }
  @assignments.push(Assignment {
    rider,
    survey,
    version: @version,
    made: @now,
    left: copy stretch.bytes,
  })

  "pending"
}

fn Model.withdraw(edit self, at: Size) -> Text {
  if @assignments[at].status == :ridden { return "409 ridden" }
  @assignments[at].status = :withdrawn
  "withdrawn"
}

fn Assignment.is_met_by(self, trip: Trip, stops: Str) -> Bool {
  met = if @has_repaid_covering { @version.rides(stops) } else { @version.covers(stops) }
  @made < trip.ended and @left.any(leg => met.bytes.has(leg))
}

fn Model.refusal(self, trip: Trip) -> Text? {
  stops = @version.read(trip.path.stops)
  if @find_pending(trip.rider, trip.survey) is some(at) {
    pending = @assignments[at]
    matched = pending.version.matched(@version, trip.path.stops)
    is_promised = pending.is_met_by(trip, matched) and not names_a_stop_twice(matched)
    if pending.version.refusal(matched) is none and (is_promised or not names_a_stop_twice(stops)) {
      return none
    }
  }

  if names_a_stop_twice(stops) { "400" } else { @version.refusal(stops) }
}

fn Model.submit(edit self, trip: Trip) -> Text {
  late = Trip { ..trip, survey: :morning, is_late: true }
  if @trips.any(other => other.trip == trip or other.trip == late) { return "409 same_ride" }
  is_late = trip.survey == :midday and @would_assign(late) and not @would_assign(trip)
  @judge(if is_late { late } else { trip })
}

// Leaves aside whether the ride has been sent before.
fn Model.would_assign(self, trip: Trip) -> Bool {
  var tried = Model { ..self, trips: [] }
  tried.judge(trip) == "assigned"
}

fn Model.judge(edit self, trip: Trip) -> Text {
  if @refusal(trip) is some(refusal) { return refusal }
  if @trips.any(other => other.trip.rider == trip.rider and other.trip.ended == trip.ended) {
    return "409 same_ride"
  }

  is_needed = @version.legs()
    .any(leg => @lists(trip, trip.survey, leg) and @needs(trip.rider, trip.survey, leg))
  is_in_time = trip.had_order and @day - trip.day < 2
  var verdict: Text = if @closed.has(trip.survey) and not is_in_time {
    "order_closed"
  } else if is_needed {
    "needed"
  } else {
    "not_needed"
  }

  if @find_pending(trip.rider, trip.survey) is some(at) and @assignments[at].made < trip.ended {
    matched = @assignments[at].version.matched(@version, trip.path.stops)
    edit pending = @assignments[at]
    (rides, covers) = (pending.version.rides(matched), pending.version.covers(matched))
    if pending.left.any(leg => rides.bytes.has(leg)) {
      pending.left.retain(leg => not rides.bytes.has(leg))
      if pending.left.is_empty() { pending.status = :ridden }
      verdict = "assigned"
    } else if pending.left.any(leg => covers.bytes.has(leg)) and not pending.has_repaid_covering {
      pending.has_repaid_covering = true
      verdict = "assigned"
    }
  }

  @trips.push(Accepted { trip, fare: 1, verdict, was_witness: is_needed and not trip.is_late })
  verdict
}

// The model keeps nothing of the trip, so all that follows is as if it had never been sent.
fn Model.take_back(edit self, at: Size) -> Text {
  stored = @trips[at]
  if stored.was_witness or stored.is_due() or stored.is_gathered { return "409 trip_counted" }
  @trips.remove(at).verdict
}

fn Model.correct_fare(edit self, at: Size, fare: Int) -> Text {
  if @trips[at].is_gathered { return "409 in_payout" }
  @trips[at].fare = fare
  "{fare}.00"
}

fn Accepted.is_due(self) -> Bool {
  @verdict is "assigned" | "needed" | "needed_later" and not @is_gathered
}

fn Model.pay(edit self, rider: Rider, max_fare: Fare?) -> Text {
  var fares = List<Int>()
  for edit each in @trips {
    if each.trip.rider != rider or not each.is_due() { continue }
    if max_fare is some(most) and each.fare > most { continue }
    each.is_gathered = true
    fares.push(each.fare)
  }

  if fares.is_empty() { "409 nothing_due" } else { "{fares.sum()}.00" }
}

// ## Reports
// Each of these returns the JSON that the server should send.

fn array(items: [Text]) -> Text { "[{items.join(",")}]" }

const all_stops: Str = "ABCDXY"

fn Model.unconfirmed(self, survey: Survey) -> Text {
  // The route is cut at each confirmed leg, and a piece that's only one stop has no legs left.
  var route: Text = @version.stops
  for leg in @version.legs() {
    if @witnesses(survey, leg).size >= 2 { route = route.replace(leg, "{leg[..1]} {leg[1..]}") }
  }

  array(route.words().filter(piece => piece.size > 1).map(piece => {
    json.object()
      .put("from", piece[..1])
      .put("to", piece[piece.size - 1..])
      .put("legs", piece.size - 1)
      .finish()
  }))
}

// `viewer` is none for a coordinator.
fn Model.leg_report(self, survey: Survey, viewer: Rider?) -> Text {
  legs = @version.legs()
  array(List.filled_by(legs.size, at => {
    (leg, witnesses) = (legs[at], @witnesses(survey, legs[at]))
    shown = json.object()
      .put("leg", at)
      .put("from", leg[..1])
      .put("to", leg[1..])
      .put("status", ["unreported", "needs_second_witness", "confirmed"][min(witnesses.size, 2)])

    if viewer is some(rider) {
      shown.put("needs_you", @needs(rider, survey, leg)).finish()
    } else {
      shown.put("witnesses", witnesses.first_items(2).map(rider => rider.id())).finish()
    }
  }))
}

fn Model.detours(self, survey: Survey) -> Text {
  var items = List<Text>()
  for origin in scene.stops(all_stops) {
    for next in scene.stops(all_stops) {
      volunteers = @riders(survey, origin + next).size
      if volunteers == 0 or @version.legs().has(origin + next) { continue }
      items.push(
        json.object().put("from", origin).put("to", next).put("volunteers", volunteers).finish()
      )
    }
  }

  array(items)
}

data Way { stop: Text, is_expected: Bool, riders: List<Rider> }

// The most reported comes first.
fn Model.ways(self, survey: Survey, stop: Str, side: Str) -> List<Way> {
  ways = scene.stops(all_stops).map(other => {
    hop = if side == "after" { "{stop}{other}" } else { "{other}{stop}" }
    Way { stop: other, is_expected: @version.legs().has(hop), riders: @riders(survey, hop) }
  })

  ways.filter(way => not way.riders.is_empty()).sorted_by(way => -way.riders.size)
}

fn is_disputed(ways: [Way]) -> Bool {
  ways.any(one => ways.any(other => {
    one.stop != other.stop and one.riders.any(rider => other.riders.any(second => second != rider))
  }))
}

fn Model.disagreements(self, survey: Survey) -> Text {
  var items = List<Text>()

  // The route's stops come first, in its order.
  for stop in Set.of(scene.stops(@version.stops + all_stops)) {
    for side in ["after", "before"] {
      ways = @ways(survey, stop, side)
      if not is_disputed(ways) { continue }
      shown = array(ways.map(way => {
        json.object()
          .put("stop", way.stop)
          .put("is_expected", way.is_expected)
          .put("volunteers", way.riders.size)
          .finish()
      }))

      items.push("\{\"stop\":\"{stop}\",\"side\":\"{side}\",\"ways\":{shown},\"more_ways\":0}")
    }
  }

  array(items)
}

// ## The server beside the model

// How far back to look for an earlier ride, trip or assignment.
type Back = Int where 0 <= it <= 3
type Fare = Int where 0 <= it <= 3

// Steps are in one survey until `move_to`, and two volunteers' rides make a step too, so that legs
// are often confirmed. `submit` sends an earlier ride, which may have been sent already, and lists
// it with these stops, in the current survey if that's in the same band.
type Step =
  | ride(Rider, Path)
  | ride_together(Rider, Rider, Path)
  | ride_and_wait(Rider)
  | submit(Back, Path)
  | assign(Rider, Part)
  | withdraw(Back)
  | take_back(Back)
  | correct_fare(Back, Fare)
  | pay(Rider, Fare?)
  | close_or_reopen
  | move_to(Survey)
  | correct(Version)
  | rename

data Taken { rider: Rider, survey: Survey, ended: Int, day: Int, closed: List<Survey>, ride: Ride }

// The lists of ids are in the order of the model's rows. Each survey has an order of its own.
data World {
  people: List<Person>,
  surveys: List<OrderedSurvey>,
  current: Survey = :morning,
  model: Model = Model {},
  taken: List<Taken> = [],
  trip_ids: List<Int> = [],
  assignment_ids: List<Int> = [],
}

fn new_world() -> World {
  stops = scene.stops("ABCD")
  route = json.object().put("name", "ABCD").put("outbound", stops).put("inbound", stops)
  route_id = admin().post("/routes", route.finish()).int_at("id")
  World {
    people: Rider.all.map(rider => new_person(rider.name)),
    surveys: Survey.all.map(survey => order_survey(route_id, survey.band, survey.direction)),
  }
}

fn outcome(reply: Reply, field: Str) -> Text {
  if reply.status() < 300 {
    reply.text_at(field)
  } else if reply.status() == 400 and reply.contains("different stops") {
    "400"
  } else {
    status_and_code(reply)
  }
}

fn World.take_ride(edit self, rider: Rider) -> Taken {
  now = Moment.from_ms(checkpoint().at)
  move_clock((now - @current.boards_at).round_down(24h) + 24h + @current.boards_at - now)
  ride = take_ride(@surveys[Int(@current)], "")
  move_clock(2s)  // It's now over 48 hours since the ride of two days ago ended, in either band.
  @model.now += 1
  @model.day += 1
  @taken.push(Taken {
    rider,
    survey: @current,
    ended: @model.now,
    day: @model.day,
    closed: @model.closed,
    ride,
  })

  @taken[@taken.size - 1]
}

fn World.submit(edit self, taken: Taken, path: Path) {
  survey = if taken.survey.band == @current.band { @current } else { taken.survey }
  ride = Ride { ..taken.ride, direction: survey.direction, stops: scene.stops(path.stops), fare: 1 }
  reply = @people[Int(taken.rider)].submits(ride)
  trip = Trip {
    rider: taken.rider,
    survey,
    path,
    ended: taken.ended,
    day: taken.day,
    had_order: not taken.closed.has(survey),
  }

  expect outcome(reply, "verdict") == @model.submit(trip)
  if reply.status() == 201 { @trip_ids.push(reply.int_at("id")) }
}

fn World.ride(edit self, rider: Rider, path: Path) {
  taken = @take_ride(rider)
  @submit(taken, path)
}

// The coordinator only says that a correction drops stops once it has been refused.
fn World.correct(edit self, version: Version) {
  survey = @surveys[Int(@current)]
  route = scene.Draft { ..scene.draft(version.stops), inbound: scene.stops(version.stops) }.spelled(
    version.spellings.words().map(pair => (pair[..1], pair[1..]))
  )
  lost = @model.lost_stops(version)
  if lost.is_empty() {
    route.corrects(survey)
  } else {
    path = "/routes/{survey.route_id}"
    before = admin().get(path)
    refused = route.replaces(survey.route_id, before.int_at("version"))
    expect outcome(refused, "name") == "409 stop_assigned"
    expect lost.any(stop => refused.text_at("error").contains("\"{stop}\""))
    expect admin().get(path).body == before.body
    route.dropping_stops().corrects(survey)
  }

  @model.correct(version)
  @expect_same_reports(@current)
  @send_each_trip_again()
}

// A rider is never told that a trip which is stored doesn't fit.
fn World.send_each_trip_again(self) {
  for stored in @model.trips {
    trip = stored.trip
    taken = @taken.first_where(each => each.ended == trip.ended) else panic("it was ridden")
    ride = Ride {
      ..taken.ride,
      direction: trip.survey.direction,
      stops: scene.stops(trip.path.stops),
    }

    expect outcome(@people[Int(trip.rider)].submits(ride), "verdict") == "409 same_ride"
  }
}

fn World.take_back(edit self, at: Size) {
  (trip, before) = (@model.trips[at].trip, @what_counts())
  reply = @people[Int(trip.rider)].takes_back(@trip_ids[at])
  expect outcome(reply, "verdict") == @model.take_back(at)
  if reply.status() == 200 { _ = @trip_ids.remove(at) }
  expect @what_counts() == before
  @expect_same_reports(trip.survey)
}

// Every leg's witnesses, every assignment and everyone's money, as the server shows them.
fn World.what_counts(self) -> List<Text> {
  @surveys.map(survey => scene.witnesses(survey.id))
    + ["assignments", "repayments", "payouts"].map(list => admin().get("/{list}").json_at("items"))
}

// Returns the position of one of the last few items, if there are any.
fn pick(back: Back, count: Size) -> Size? {
  if count == 0 { none } else { max(count - 1 - back, 0) }
}

fn World.step(edit self, step: Step) {
  @model.now += 1
  survey = @surveys[Int(@current)]
  match step {
    :ride(rider, path) => @ride(rider, path)
    :ride_together(one, other, path) => for rider in [one, other] { @ride(rider, path) }
    :ride_and_wait(rider) => _ = @take_ride(rider)
    :submit(back, path) => if pick(back, @taken.size) is some(at) { @submit(@taken[at], path) }
    :assign(rider, part) => {
      reply = @people[Int(rider)].gets_assigned(survey, part.start, part.end)
      expect outcome(reply, "status") == @model.assign(rider, @current, part)
      if reply.status() == 201 { @assignment_ids.push(reply.int_at("id")) }
    }
    :withdraw(back) => if pick(back, @assignment_ids.size) is some(at) {
      rider = @people[Int(@model.assignments[at].rider)]
      reply = rider.withdraws(@assignment_ids[at])
      expect outcome(reply, "status") == @model.withdraw(at)
    }
    :take_back(back) => if pick(back, @trip_ids.size) is some(at) { @take_back(at) }
    :correct_fare(back, fare) => if pick(back, @trip_ids.size) is some(at) {
      rider = @people[Int(@model.trips[at].trip.rider)]
      reply = rider.corrects_fare(@trip_ids[at], scene.Amount(fare))
      expect outcome(reply, "fare") == @model.correct_fare(at, fare)
    }
    :pay(rider, max_fare) => {
      reply = new_payout(@people[Int(rider)], max_fare.map(most => scene.Amount(most)))
      expect outcome(reply, "total") == @model.pay(rider, max_fare)
    }
    :close_or_reopen => if @model.closed.find(@current) is some(at) {
      @surveys[Int(@current)] = order_survey(survey.route_id, @current.band, @current.direction)
      _ = @model.closed.remove(at)
    } else {
      _ = survey.close_order()
      @model.closed.push(@current)
    }
    :move_to(next) => @current = next
    :correct(version) => @correct(version)
    // This only sends what a correction has to. The model has no name to change.
    :rename => scene.draft(@model.version.stops).corrects(survey)
  }
}

fn World.expect_same_debts(self) {
  var due = List<Text>()
  for at, each in @model.trips {
    if not each.is_due() { continue }
    owed = json.object().put("trip_id", @trip_ids[at]).put("volunteer_id", each.trip.rider.id())
    due.push(owed.put("amount", scene.Amount(each.fare)).finish())
  }

  expect admin().get("/repayments?is_due=true").json_at("items") == array(due)
  page = admin().get("/assignments")
  expect List.filled_by(page.int_at("items.size"), at => page.text_at("items.{at}.status"))
    == @model.assignments.map(made => "{made.status.name}")
  for at, made in @model.assignments {
    expect page.json_at("items.{at}.legs_left")
      == json.encode(made.version.positions(made.left.utf8_lossy()))
  }
}

fn World.expect_same_verdicts(self) {
  page = admin().get("/trips")
  expect List.filled_by(page.int_at("items.size"), at => page.text_at("items.{at}.verdict"))
    == @model.trips.map(each => copy each.verdict)
  for at, each in @model.trips {
    expect page.json_at("items.{at}.is_late") == "{each.trip.is_late}"
    expect page.int_at("items.{at}.survey_id") == @surveys[Int(each.trip.survey)].id
  }
}

fn World.expect_same_reports(self, survey: Survey) {
  order = admin().get("/orders/{@surveys[Int(survey)].order_id}")
  expect order.json_at("surveys.0.unconfirmed") == @model.unconfirmed(survey)
  expect order.json_at("is_filled")
    == "{@model.version.legs().all(leg => @model.witnesses(survey, leg).size >= 2)}"

  path = "/surveys/{@surveys[Int(survey)].id}"
  shown = admin().get(path)
  expect shown.json_at("unconfirmed") == @model.unconfirmed(survey)
  expect shown.json_at("legs") == @model.leg_report(survey, none)
  for rider in Rider.all {
    expect @people[Int(rider)].client.get(path).json_at("legs") == @model.leg_report(survey, rider)
  }

  expect admin().get("{path}/detours").json_at("items") == @model.detours(survey)
  expect admin().get("{path}/disagreements").json_at("items") == @model.disagreements(survey)
}

fn compare(steps: [Step]) {
  with_server(() => {
    var world = new_world()
    for step in steps {
      world.step(step)
      world.expect_same_debts()
    }

    world.send_each_trip_again()
    world.expect_same_verdicts()
    for survey in Survey.all { world.expect_same_reports(survey) }
  })
}

type Steps = List<Step> where it.size <= 40

test "the server agrees with a plain model" (steps: Steps) with scenarios {
  set_time_limit(5m)
  compare(steps)
}

// Generated steps seldom line up like these.
test "the server agrees with the model about rides that are held back, or sent again"
    with scenarios {
  compare([
    // A ride from before an assignment doesn't use it, and one from after it outlasts the order.
    :ride_and_wait(:ama),
    :assign(:ama, :back),
    :ride_and_wait(:ama),
    :ride_together(:kofi, :yaw, :whole),
    :close_or_reopen,
    :submit(3, :rest),
    :submit(2, :around),
    // It isn't repaid again in the other direction, or once it's been paid.
    :correct_fare(0, 3),
    :move_to(:inbound),
    :submit(2, :first),
    :pay(:ama, 2),
    :pay(:ama, none),
    :correct_fare(0, 2),
    :submit(2, :whole),
    :pay(:ama, none),
    // A promise is for one band, and is lost if it's withdrawn before the ride is sent.
    :move_to(:morning),
    :close_or_reopen,
    :move_to(:midday),
    :assign(:kofi, :front),
    :move_to(:morning),
    :ride(:kofi, :first),
    :move_to(:midday),
    :ride_and_wait(:kofi),
    :ride_together(:ama, :yaw, :leaving),
    :withdraw(0),
    :submit(2, :first),
    :withdraw(1),
  ])
}

test "the server agrees with the model about an assignment that takes several rides"
    with scenarios {
  compare([
    :assign(:ama, :all),
    :assign(:kofi, :back),
    :ride_together(:kofi, :yaw, :first),
    // Riding one leg while covering another doesn't count as the ride that only covers one.
    :ride(:ama, :leaving),
    :ride(:ama, :joining),
    :ride(:ama, :touching),
    :ride(:ama, :leaving),
    :ride(:ama, :zigzag),
    :ride(:ama, :whole),
    // Kofi's is untouched by those, and he gives it up part way.
    :ride(:kofi, :middle),
    :ride(:kofi, :touching),
    :withdraw(0),
    :ride(:kofi, :rest),
  ])
}

test "the server agrees with the model about rides that are sent after the order closes"
    with scenarios {
  compare([
    :ride_and_wait(:ama),
    :ride_and_wait(:kofi),
    :close_or_reopen,
    :ride_and_wait(:yaw),
    // Only Kofi's was both ridden under the order and sent in time.
    :submit(2, :first),
    :submit(1, :middle),
    :submit(0, :rest),
  ])
}

test "the server agrees with the model about each path, across each correction and back"
    with scenarios {
  set_time_limit(5m)
  version = each(Version.all)
  var steps: List<Step> = [:assign(:ama, :all), :assign(:kofi, :middle)]
  for path in Path.all { steps.push(:ride(:yaw, path)) }
  steps.extend([:correct(version), :assign(:yaw, :back)])
  for path in Path.all.reversed() { steps.push(:ride_together(:ama, :kofi, path)) }
  steps.push(:correct(:original))
  for path in Path.all { steps.push(:ride(:yaw, path)) }
  compare(steps)
}

test "the server agrees with the model about each path in the grace, across each correction"
    with scenarios {
  set_time_limit(5m)
  version = each(Version.all)
  var steps: List<Step> = [:assign(:ama, :all), :assign(:kofi, :middle), :ride(:yaw, :whole)]

  // Only Kofi is assigned in both bands, and the morning's order closes.
  steps.extend([:close_or_reopen, :move_to(:midday), :assign(:kofi, :back), :correct(version)])
  for path in Path.all.reversed() {
    steps.extend([:ride_together(:kofi, :ama, path), :submit(0, path), :submit(1, :first)])
  }

  steps.push(:correct(:original))
  compare(steps)
}

test "the server agrees with the model about taking each path back, across each correction"
    with scenarios {
  set_time_limit(5m)
  (version, is_closed) = (each(Version.all), each(false, true))
  var steps: List<Step> = [:assign(:kofi, :middle)]
  if is_closed { steps.push(:close_or_reopen) }

  // Ama rides each path twice, and a trip that she takes back may share hops with any before it.
  for at, path in Path.all {
    if at == Path.all.size / 2 {
      steps.extend([:correct(version), :take_back(3), :take_back(2)])
    }

    steps.extend([:ride(:kofi, path), :ride_together(:ama, :ama, path), :take_back(at % 3)])
  }

  steps.extend([:take_back(0), :submit(0, :first), :correct(:longer), :take_back(1)])
  compare(steps)
}

test "the server agrees with the model about which corrections lose an assigned stop"
    with scenarios {
  set_time_limit(5m)
  (first, second) = (each(Version.all), each(Version.all))
  compare([
    :assign(:ama, :all),
    :ride(:ama, :first),
    :correct(first),
    :move_to(:inbound),
    :assign(:kofi, :front),
    :correct(second),
    :withdraw(1),
    :correct(first),
  ])
}

test "the server agrees with the model that renaming a route changes nothing" with scenarios {
  set_time_limit(5m)
  var steps: List<Step> = [:correct(each(Version.all))]
  for survey in Survey.all {
    steps.extend([:move_to(survey), :ride_together(:ama, :kofi, :around), :ride(:ama, :whole)])
  }

  compare(steps + [:rename, :move_to(:inbound), :ride(:yaw, :around)])
}
