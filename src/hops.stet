// Each trip is kept as its hops from one stop to the next, whether or not the route expects them.
// A hop says who rode it. So no other module may read them, and this one only gives out counts.
import json { Json }
import sql { Row }
import server/db { Tx }
import ./access { Coordinator, Hops, Volunteer }
import ./itinerary { Itinerary }
import ./names
import ./surveys { Survey }
import ./trip_stops { Batches, TripStops }

data Hop is Row {
  survey_id: Int,
  volunteer_id: Int,
  from_key: Text,
  to_key: Text,
  from_name: Text,
  to_name: Text,
  is_expected: Bool,
}

// Returns those of the trip's hops that are wanted, going by the keys of their two stops. Going
// from a stop to a second spelling of it isn't a hop. A stop has the route's name for it, if there
// is one.
fn hops_of(
  trip: TripStops,
  survey_id: Int,
  route: Itinerary,
  is_wanted: fn(Text, Text) -> Bool,
) -> List<Hop> {
  var hops = List<Hop>()
  for at in 1..trip.keys.size {
    (from_key, to_key) = (trip.keys[at - 1], trip.keys[at])
    if not is_wanted(from_key, to_key) or from_key == to_key { continue }
    hops.push(Hop {
      survey_id,
      volunteer_id: trip.volunteer_id,
      from_key,
      to_key,
      from_name: route.own_name(from_key) else trip.typed[at - 1],
      to_name: route.own_name(to_key) else trip.typed[at],
      is_expected: route.next_after(from_key) == to_key,
    })
  }

  hops
}

// A volunteer counts once for a hop, however often they ride it.
fn save(edit tx: Tx, rows: sql.Writable<Hops, sql.Everyone>, hops: [Hop]) {
  _ = tx.insert_all_new_and_count(rows, "survey_id, from_key, to_key, volunteer_id", hops)
}

pub fn add(rider: Volunteer, edit tx: Tx, survey_id: Int, route: Itinerary, trip: TripStops) {
  save(edit tx, access.own_hops(rider), hops_of(trip, survey_id, route, (_, _) => true))
}

// Takes the stops of a trip that has just been removed. Any of its hops that its rider's other
// trips have is made again, from the first of those, since a hop keeps the names that were typed
// for it.
pub fn remove(rider: Volunteer, edit tx: Tx, survey_id: Int, route: Itinerary, stops: [Text]) {
  keys = route.keys_of(stops)
  (from_keys, to_keys) = (keys[..keys.size - 1], keys[1..])
  tx.execute("""
    delete from {access.own_hops(rider)} where survey_id = {survey_id}
      and (from_key, to_key) in (select * from unnest({from_keys}::text[], {to_keys}::text[]))
    """)

  var removed = Set.of(List.filled_by(from_keys.size, at => (copy from_keys[at], copy to_keys[at])))
  var hops = List<Hop>()
  var others = Batches(edit tx, access.own_trips(rider).read_only(), survey_id)
  while not removed.is_empty() and others.read_next(edit tx, route) is some(batch) {
    for trip in batch {
      hops.append(hops_of(trip, survey_id, route, (from, to) => removed.swap_remove((from, to))))
    }
  }

  save(edit tx, access.own_hops(rider), hops)
}

// ## Corrections
// A survey can have a million hops, so only those to or from the stops that changed are made again.

pub fn remove_at(coordinator: Coordinator, edit tx: Tx, survey_id: Int, changed: Set<Text>) {
  keys = changed.keys()
  tx.execute("""
    delete from {access.editable_hops(coordinator)} where survey_id = {survey_id}
      and (from_key in (select unnest({keys}::text[])) or to_key in (select unnest({keys}::text[])))
    """)
}

// Each volunteer's trips have to come in the order that they were sent, since a hop keeps the names
// that they first typed for it.
pub fn add_at(
  coordinator: Coordinator,
  edit tx: Tx,
  survey_id: Int,
  route: Itinerary,
  changed: Set<Text>,
  trips: [TripStops],
) {
  var hops = List<Hop>(), seen = Set<(Int, Text, Text)>()
  for trip in trips {
    hops.append(hops_of(trip, survey_id, route, (from, to) => {
      (changed.has(from) or changed.has(to)) and seen.add((trip.volunteer_id, from, to))
    }))
  }

  save(edit tx, access.editable_hops(coordinator), hops)
}

// ## Disagreements

// Whether it's about the stop that comes before a place, or the one that comes after.
pub type Side = before | after
pub Side is Json
pub Side is Row

// What one volunteer says is beside a stop. Each hop says that of both of its stops.
data Neighbor is Row {
  key: Text,
  stop: Text,
  side: Side,
  other_key: Text,
  other: Text,
  is_expected: Bool,
  volunteer_id: Int,
}

fn neighbors(survey_id: Int) -> sql.Rows<Neighbor> {
  """
    select from_key as key, from_name as stop, 'after' as side, to_key as other_key,
      to_name as other, is_expected, volunteer_id
    from {access.hops()} where survey_id = {survey_id}
    union all
    select to_key, to_name, 'before', from_key, from_name, is_expected, volunteer_id
    from {access.hops()} where survey_id = {survey_id}
    """
}

pub data Place { position: Int, key: Text, side: Side, stop: Text }
pub Place is Row

// With two neighbors and two volunteers in a group, some two volunteers name different neighbors.
// Places are in the order of the route, and those that aren't on it come last.
pub fn disputed_places(survey: Survey) -> sql.Rows<Place> {
  expected = names.stop_keys(survey.stops)
  """
    select coalesce(array_position({expected}::text[], key), {expected.size + 1}) as position,
      key, side, min(stop) as stop
    from {neighbors(survey.id)} neighbor group by key, side
    having count(distinct other_key) > 1 and count(distinct volunteer_id) > 1
    """
}

pub data Way { stop: Text, is_expected: Bool, volunteers: Int }
pub Way is Json
pub Way is Row

// `way_count` is how many ways there are on that side of the stop.
pub data WayAt { key: Text, side: Side, way: Way, way_count: Int }
pub WayAt is Row

// A rider can name a new way on every trip, so a place can't show them all.
const ways_shown = 20

// Returns the main ways to and from each of these stops, with the most reported first. The expected
// way is always kept, so those that are left out are all detours.
pub fn main_ways_at(edit tx: Tx, survey: Survey, keys: [Text]) -> List<WayAt> {
  tx.all<WayAt>("""
    select key, side, stop, is_expected, volunteers, way_count from (
      select key, side, other_key, min(other) as stop, bool_or(is_expected) as is_expected,
        count(*) as volunteers, count(*) over (partition by key, side) as way_count,
        row_number() over (
          partition by key, side order by bool_or(is_expected) desc, count(*) desc, other_key) as rank
      from {neighbors(survey.id)} neighbor where key = any({keys})
      group by key, side, other_key) way
    where rank <= {ways_shown} order by volunteers desc, other_key
    """)
}

// ## Detours

pub data Detour { from: Text, to: Text, volunteers: Int }
pub Detour is Json
pub Detour is Row

pub data KeyedDetour { from_key: Text, to_key: Text, detour: Detour }
pub KeyedDetour is Row

pub fn detours(survey: Survey) -> sql.Rows<KeyedDetour> {
  """
    select from_key, to_key, min(from_name) as "from", min(to_name) as "to", count(*) as volunteers
    from {access.hops()} where survey_id = {survey.id} and not is_expected
    group by from_key, to_key
    """
}
