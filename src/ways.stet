// The ways that riders say the bus goes. Each trip is kept as its hops from one stop to the next,
// whether or not the route expects them.
import error
import json { Json }
import sql { Row }
import server/db { Page, Tx }
import server/http { SignedIn }
import server/owned
import server/verbs { Verbs }
import ./access { Volunteer }
import ./names
import ./surveys { Survey }

pub fn add_routes(edit router: http.Router<Text>) {
  router.query("GET /surveys/:id/disagreements", list_disagreements)
  router.query("GET /surveys/:id/detours", list_detours)
}

data Hop is Row {
  survey_id: Int,
  volunteer_id: Int,
  from_key: Text,
  to_key: Text,
  from_name: Text,
  to_name: Text,
  is_expected: Bool,
}

// A volunteer counts once for a hop, however often they ride it.
pub fn add_hops(rider: Volunteer, edit tx: Tx, survey: Survey, stops: [Text]) {
  require not stops.is_empty()

  (expected, keys) = (names.stop_keys(survey.stops), names.stop_keys(stops))
  positions = keys.map(key => expected.find(key))

  // A stop that's on the route is spelled as the route spells it.
  spelled = List.filled_by(stops.size, at => {
    if positions[at] is some(position) { copy survey.stops[position] } else { copy stops[at] }
  })

  hops = List.filled_by(stops.size - 1, at => Hop {
    survey_id: survey.id,
    volunteer_id: rider.id,
    from_key: keys[at],
    to_key: keys[at + 1],
    from_name: spelled[at],
    to_name: spelled[at + 1],
    is_expected: positions[at] is some(start)
      and positions[at + 1] is some(end)
      and end == start + 1,
  })

  _ = tx.insert_all_new_and_count(
    access.own_hops(rider),
    "survey_id, from_key, to_key, volunteer_id",
    hops,
  )
}

// ## Disagreements

// Whether it's about the stop that comes before a place, or the one that comes after.
type Side = before | after
Side is Json
Side is Row

// What one volunteer says is beside a stop. Each hop says that of both of its stops.
data Neighbor is Row {
  key: Text,
  stop: Text,
  side: Side,
  other_key: Text,
  other: Text,
  is_expected: Bool,
  volunteer_id: Int,
}

fn neighbors(survey_id: Int) -> sql.Rows<Neighbor> {
  """
    select from_key as key, from_name as stop, 'after' as side, to_key as other_key,
      to_name as other, is_expected, volunteer_id
    from {access.hops()} where survey_id = {survey_id}
    union all
    select to_key, to_name, 'before', from_key, from_name, is_expected, volunteer_id
    from {access.hops()} where survey_id = {survey_id}
    """
}

data Place is Row { position: Int, key: Text, side: Side, stop: Text }

// With two neighbors and two volunteers in a group, some two volunteers name different neighbors.
// Places are in the order of the route, and those that aren't on it come last.
fn disputed_places(survey: Survey) -> sql.Rows<Place> {
  expected = names.stop_keys(survey.stops)
  """
    select coalesce(array_position({expected}::text[], key), {expected.size + 1}) as position,
      key, side, min(stop) as stop
    from {neighbors(survey.id)} neighbor group by key, side
    having count(distinct other_key) > 1 and count(distinct volunteer_id) > 1
    """
}

data Way is Json, Row { stop: Text, is_expected: Bool, volunteers: Int }
data WayAt is Row { key: Text, side: Side, way: Way }
data Disagreement is Json { stop: Text, side: Side, ways: List<Way> }

fn list_disagreements(
  _: SignedIn<Text>,
  edit tx: Tx,
  id: Int,
  paging: owned.Wanted<100>,
) -> Page<Disagreement> {
  survey = error.found(surveys.find(edit tx, id))
  places = tx.page<Place>(disputed_places(survey), "position, key, side", paging.page())
  keys = places.items.map(place => copy place.key)
  ways = tx.all<WayAt>("""
    select key, side, min(other) as stop, bool_or(is_expected) as is_expected, count(*) as volunteers
    from {neighbors(survey.id)} neighbor where key = any({keys})
    group by key, side, other_key order by volunteers desc, other_key
    """)

  items = places.items.map(place => Disagreement {
    stop: place.stop,
    side: place.side,
    ways: ways.filter(at => at.key == place.key and at.side == place.side).map(at => copy at.way),
  })

  Page { items, next: places.next }
}

// ## Detours
// If every rider goes around a leg, they don't disagree, and yet it's never confirmed. This says
// why.

data Detour is Json, Row { from: Text, to: Text, volunteers: Int }
data KeyedDetour is Row { from_key: Text, to_key: Text, detour: Detour }

fn list_detours(
  _: SignedIn<Text>,
  edit tx: Tx,
  id: Int,
  paging: owned.Wanted<100>,
) -> Page<Detour> {
  survey = error.found(surveys.find(edit tx, id))
  detours: sql.Rows<KeyedDetour> = """
    select from_key, to_key, min(from_name) as "from", min(to_name) as "to", count(*) as volunteers
    from {access.hops()} where survey_id = {survey.id} and not is_expected
    group by from_key, to_key
    """

  page = tx.page<KeyedDetour>(detours, "from_key, to_key", paging.page())
  Page { items: page.items.map(keyed => copy keyed.detour), next: page.next }
}
