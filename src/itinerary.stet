// A route in one direction, and which of its stops a typed name stands for.
import json { Json }
import ./names { Name }

// `name` is read as `stop`, in both of a route's directions.
pub data Spelling { name: Name, stop: Name }
pub Spelling is Json { is_saved = true }

// Each spelling is a new name for one of the stops, so no name can stand for two.
pub fn are_spellings_of(spellings: [Spelling], stops: [Text]) -> Bool {
  known = Set.of(names.stop_keys(stops))
  given = spellings.map(spelling => names.stop_key(spelling.name))
  spellings.all(spelling => known.has(names.stop_key(spelling.stop)))
    and not given.any(key => known.has(key))
    and not names.has_repeats(given)
}

// `keys` are those of the stops, in order. The maps go by key too.
pub type Itinerary {
  pub readonly keys: List<Text>,
  positions: Map<Text, Int>,
  meanings: Map<Text, Text>,
  own_names: Map<Text, Text>,
}

// A spelling may be of a stop that's only among those of the other direction.
pub fn Itinerary.new(stops: [Text], other_way: [Text], spellings: [Spelling]) -> Itinerary {
  keys = names.stop_keys(stops)
  var positions = Map<Text, Int>(), own_names = Map<Text, Text>()
  for at, key in keys {
    positions[key] = at
    own_names[key] = stops[at]
  }

  meanings = Map.of(spellings, each => (names.stop_key(each.name), names.stop_key(each.stop)))
  if not spellings.is_empty() {
    spelled = Set.of(meanings.values())
    for name in other_way {
      key = names.stop_key(name)
      if spelled.has(key) and not own_names.has(key) { own_names[key] = name }
    }
  }

  Itinerary { keys, positions, meanings, own_names }
}

// Takes the key of a name as it was typed, and returns that of the stop that it stands for.
fn Itinerary.meaning(self, key: Str) -> Text { @meanings.get(key) else key }

pub fn Itinerary.key_of(self, name: Str) -> Text { @meaning(names.stop_key(name)) }

pub fn Itinerary.keys_of(self, stops: [Text]) -> List<Text> { stops.map(name => @key_of(name)) }

// Whether the name is read as a stop in this direction, directly or by a spelling.
fn Itinerary.has_stop(self, name: Str) -> Bool { @keys.has(@key_of(name)) }

// Takes the stops that an assignment was made with, and its legs that are left. Returns a stop at
// an end of one of those that a correction would lose.
pub fn lost_stop(assigned: [Text], legs_left: [Int], before: Itinerary, after: Itinerary) -> Text? {
  require legs_left.all(leg => 0 <= leg < assigned.size - 1)
  claim if result is some(stop) {
    before.has_stop(stop)
      and not after.has_stop(stop)
      and any leg in legs_left { stop == assigned[leg] or stop == assigned[leg + 1] }
  }

  claim if result is none {
    every leg in legs_left {
      every at in leg..=leg + 1 {
        if before.has_stop(assigned[at]) { after.has_stop(assigned[at]) }
      }
    }
  }

  for leg in legs_left {
    for stop in assigned[leg..leg + 2] {
      if before.has_stop(stop) and not after.has_stop(stop) { return copy stop }
    }
  }

  none
}

// Matches a trip's stops to this version's, by its own spellings or failing that by the latest's.
// Those may make one stop out of several of this version's, and then the earliest is taken.
pub fn Itinerary.matched_keys(self, latest: Itinerary, stops: [Text]) -> List<Text> {
  in_latest = @keys.map(key => latest.meaning(key))
  stops.map(name => {
    own = @key_of(name)
    if @positions.has(own) { return own }
    key = latest.key_of(name)
    if in_latest.find(key) is some(at) { copy @keys[at] } else { key }
  })
}

// Returns the route's name for the stop, if it has one.
pub fn Itinerary.own_name(self, key: Str) -> Text? { @own_names.get(key) }

// Returns the key of the stop that's expected after this one.
pub fn Itinerary.next_after(self, key: Str) -> Text? { @keys.get((try @positions.get(key)) + 1) }

// Returns the keys of the stops whose hops may differ between the two versions: those that gain or
// lose a spelling, are named differently, or are followed by another stop.
pub fn Itinerary.stops_changed_in(self, other: Itinerary) -> Set<Text> {
  var changed = Set<Text>()
  for key in @own_names.keys() + @meanings.keys() + other.own_names.keys() + other.meanings.keys() {
    if @meaning(key) != other.meaning(key)
        or @own_name(key) != other.own_name(key)
        or @next_after(key) != other.next_after(key) {
      changed.extend([@meaning(key), other.meaning(key)])
    }
  }

  changed
}
