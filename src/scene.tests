// What the scenes share. A scene runs the real server beside an empty database, on a simulated
// network and clock, which starts on 2027-03-01 at 09:00.
import json { Json }
import keys { FakeKeys }
import server/db { Schema }
import server/scenarios { Reply, TestClient, as_user, checkpoint, move_clock }
import server/test_db
import ./database
import ./main

const admin_token: Str = "the admin's token for tests"

// The test database accepts any client, so its password is empty.
pub fn fake_keys() -> FakeKeys {
  FakeKeys.with_keys([("DATABASE_URL", "".bytes), ("ADMIN_TOKEN", admin_token.bytes)])
}

pub fn with_server(scene: fn()) { test_db.run(main.main, database.Migrations.steps, scene) }

pub fn with_token(name: Str, token: Str) -> TestClient {
  as_user(name).with_header("authorization", "Bearer {token}")
}

pub fn admin() -> TestClient { with_token("admin", admin_token) }

pub data Person { id: Int, client: TestClient }

pub fn new_person(name: Str, role: Str = "volunteer") -> Person {
  body = json.object().put("name", name).put("role", role).finish()
  sign_in(name, admin().post("/accounts", body).int_at("id"))
}

// The admin gives the account a new token.
pub fn sign_in(name: Str, id: Int) -> Person {
  Person { id, client: with_token(name, admin().post("/accounts/{id}/token", "").text_at("token")) }
}

pub fn Person.with_key(self, key: Str) -> Person {
  Person { ..self, client: @client.with_header("idempotency-key", key) }
}

// In these tests, each letter is the name of a stop. Longer names have commas between them.
pub fn stops(letters: Str) -> List<Text> {
  if letters.has(',') { return letters.split(',').map(name => "{name}") }
  letters.char_list().map(letter => "{letter}")
}

pub fn new_route(letters: Str) -> Int {
  body = json.object().put("name", letters).put("outbound", stops(letters)).finish()
  admin().post("/routes", body).int_at("id")
}

pub data Spelling is Json { name: Text, stop: Text }

// A route to add, or with a `version`, a correction.
pub data Draft is Json {
  version: Int? = none,
  name: Text = "Route",
  outbound: List<Text>,
  inbound: List<Text>? = none,
  spellings: List<Spelling>? = none,
  drops_stops: Bool? = none,
}

// Takes a name and its stop for each spelling.
pub fn Draft.spelled(self, pairs: [(Str, Str)]) -> Draft {
  Draft { ..self, spellings: pairs.map(((name, stop)) => Spelling { name, stop }) }
}

pub fn Draft.dropping_stops(self) -> Draft { Draft { ..self, drops_stops: true } }

pub fn draft(letters: Str) -> Draft { Draft { outbound: stops(letters) } }

pub fn Draft.add(self) -> Reply { admin().post("/routes", json.encode(self)) }

pub fn Draft.replaces(self, route_id: Int, version: Int) -> Reply {
  admin().put("/routes/{route_id}", json.encode(Draft { ..self, version }))
}

// Corrects the latest version of the survey's route.
pub fn Draft.corrects(self, survey: OrderedSurvey) {
  version = admin().get("/routes/{survey.route_id}").int_at("version")
  expect @replaces(survey.route_id, version).int_at("version") == version + 1
}

data Target is Json { route_id: Int, direction: Text, band: Text }

// Takes a direction and a band for each survey.
pub fn new_order(route_id: Int, surveys: [(Str, Str)]) -> Reply {
  targets = surveys.map(((direction, band)) => Target { route_id, direction, band })
  admin().post("/orders", json.object().put("title", "March").put("surveys", targets).finish())
}

// A survey, and an order that names only it.
pub data OrderedSurvey { id: Int, route_id: Int, order_id: Int }

// The morning lasts for a scene's first hour.
pub fn order_survey(
  route_id: Int,
  band: Str = "morning",
  direction: Str = "outbound",
) -> OrderedSurvey {
  order = new_order(route_id, [(direction, band)])
  OrderedSurvey { id: order.int_at("surveys.0.id"), route_id, order_id: order.int_at("id") }
}

// Adds a route, and orders it outbound in the morning.
pub fn morning_survey(letters: Str) -> OrderedSurvey { order_survey(new_route(letters)) }

pub fn OrderedSurvey.close_order(self) -> Reply {
  closed = admin().post("/orders/{@order_id}/close", "")
  expect closed.status() == 200
  closed
}

pub type Amount = Decimal(2)

pub data Ride is Json {
  route_id: Int,
  direction: Text = "outbound",
  boarded_at: Moment,
  alighted_at: Moment,
  fare: Amount = 4.50,
  stops: List<Text>,
}

// Moves the clock to the end of the ride.
pub fn take_ride(survey: OrderedSurvey, letters: Str, length: Duration = 1m) -> Ride {
  boarded_at = Moment.from_ms(checkpoint().at)
  move_clock(length)
  Ride {
    route_id: survey.route_id,
    boarded_at,
    alighted_at: boarded_at + length,
    stops: stops(letters),
  }
}

pub fn Person.submits(self, ride: Ride) -> Reply { @client.post("/trips", json.encode(ride)) }

pub fn Person.rides(self, survey: OrderedSurvey, letters: Str) -> Reply {
  @submits(take_ride(survey, letters))
}

pub fn Person.corrects_fare(self, trip_id: Int, fare: Amount) -> Reply {
  @client.put("/trips/{trip_id}/fare", json.object().put("fare", fare).finish())
}

pub fn Person.takes_back(self, trip_id: Int) -> Reply {
  @client.post("/trips/{trip_id}/withdraw", "")
}

// The admin assigns them the stretch.
pub fn Person.gets_assigned(self, survey: OrderedSurvey, start: Str, end: Str) -> Reply {
  who = json.object().put("volunteer_id", @id).put("survey_id", survey.id)
  admin().post("/assignments", who.put("from", start).put("to", end).finish())
}

pub fn Person.withdraws(self, assignment_id: Int) -> Reply {
  @client.post("/assignments/{assignment_id}/withdraw", "")
}

data Gathering is Json { volunteer_id: Int, max_fare: Amount? }

pub fn new_payout(rider: Person, max_fare: Amount? = none) -> Reply {
  admin().post("/payouts", json.encode(Gathering { volunteer_id: rider.id, max_fare }))
}

pub fn record_transfer(payout_id: Int, reference: Str) -> Reply {
  admin().post("/payouts/{payout_id}/paid", json.object().put("reference", reference).finish())
}

// A refusal, as in "409 same_ride".
pub fn status_and_code(reply: Reply) -> Text { "{reply.status()} {reply.text_at("code")}" }

// Each assignment that the viewer sees, with its status, its legs that are left, the version that
// it was made in and any trip that finished it, as in "pending [2,3] v1" or "ridden [] v1 by 7".
pub fn progress(viewer: TestClient) -> List<Text> {
  page = viewer.get("/assignments")
  List.filled_by(page.int_at("items.size"), at => {
    item = "items.{at}"
    (status, left) = (page.text_at("{item}.status"), page.json_at("{item}.legs_left"))
    shown = "{status} {left} v{page.int_at("{item}.route_version")}"
    if not page.json_at(item).contains("trip_id") { return shown }
    "{shown} by {page.int_at("{item}.trip_id")}"
  })
}

pub fn repayment_count(viewer: TestClient) -> Int { viewer.get("/repayments").int_at("items.size") }

pub fn witnesses(survey_id: Int) -> Text {
  shown = admin().get("/surveys/{survey_id}")
  List.filled_by(shown.int_at("legs.size"), at => shown.json_at("legs.{at}.witnesses")).join(" ")
}

pub fn detours(survey: OrderedSurvey) -> List<Text> {
  page = admin().get("/surveys/{survey.id}/detours")
  List.filled_by(page.int_at("items.size"), at => {
    ["from", "to", "volunteers"].map(field => page.text_at("items.{at}.{field}")).join(" ")
  })
}
