// The names that people type, and when two of them mean the same stop.
import error
import unicode

pub type Name = Text where is_name(it), "must be 1 to 100 characters, and not blank"

fn is_name(text: Str) -> Bool {
  text.char_count() <= 100 and not unicode.trim(text).is_empty()
}

expect is_name("Kaneshie") and is_name("ɛ".repeat(100))
expect not is_name("") and not is_name(" \t") and not is_name("a".repeat(101))

// Case and extra spaces don't matter, but spelling does. A guess at a near match could make someone
// a witness to a leg that they never rode.
pub fn stop_key(name: Str) -> Text { unicode.name_key(unicode.words(name).join(" ")) }

pub fn stop_keys(stops: [Text]) -> List<Text> { stops.map(name => stop_key(name)) }

pub fn has_repeats(keys: [Text]) -> Bool { Set.of(keys).size < keys.size }

expect stop_key("  First   LIGHT ") == stop_key("First Light")
expect stop_key("Ɔdɔkɔ") == stop_key("ɔdɔkɔ") and stop_key("Kaneshi") != stop_key("Kaneshie")
expect stop_key("Lapaz") != stop_key("La Paz")

// Stops in the order that the bus reaches them. A name stands for one place, so none comes twice.
pub type Stops = List<Text>
  where is_stop_list(it),
    "must be 2 to 200 different stops, each with a name of 1 to 100 characters"

// The refusal that a field of that type gets, for a repeat that only shows once spellings are read.
// A `where` can't take its message from a constant, so itinerary.tests checks that the two agree.
pub fn not_stops(field: Str) -> error.Error {
  reason =
    error.bad_request("must be 2 to 200 different stops, each with a name of 1 to 100 characters")
  error.with_field(reason, field)
}

fn is_stop_list(stops: [Text]) -> Bool {
  2 <= stops.size <= 200 and stops.all(name => is_name(name)) and not has_repeats(stop_keys(stops))
}

expect is_stop_list(["Circle", "Kaneshie"])
expect not is_stop_list(["Circle"]) and not is_stop_list(["Circle", " "])
expect not is_stop_list(["Circle", "Kaneshie", "circle"])
