// Lines a trip up with the stops that a route is expected to make in one direction. Stops are given
// by their keys. Leg n of a route runs from its stop n to its stop n + 1.

// The part of a route between two of its stops, which are given by their positions.
pub data Stretch { start: Size, end: Size } where start < end

pub fn Stretch.has_leg(self, leg: Int) -> Bool { @start <= leg < @end }

pub fn Stretch.overlaps(self, other: Stretch) -> Bool { @start < other.end and other.start < @end }

// Returns the legs that the rider is a witness to. A leg that was skipped or gone around isn't one,
// since the rider's word is then that the bus didn't go that way.
pub fn reported_legs(expected: [Text], listed: [Text]) -> List<Int> {
  claim every leg in result { 0 <= leg < expected.size - 1 }

  // A leg is reported exactly when the rider listed its two stops in order, with none between.
  claim every leg in 0..expected.size - 1 {
    result.has(leg) == any at in 1..listed.size {
      listed[at - 1] == expected[leg] and listed[at] == expected[leg + 1]
    }
  }

  var legs = List<Int>()
  for leg in 0..expected.size - 1 {
    invariant every done in legs { 0 <= done < leg }

    if has_hop(listed, expected[leg], expected[leg + 1]) { legs.push(leg) }
  }

  legs
}

fn has_hop(listed: [Text], origin: Str, next: Str) -> Bool {
  claim result == any at in 1..listed.size { listed[at - 1] == origin and listed[at] == next }

  for at in 1..listed.size {
    if listed[at - 1] == origin and listed[at] == next { return true }
  }

  false
}

pub type Misfit = off_route | wrong_direction

// Returns the part of the route that the trip covered, by whatever way the bus went. A trip that
// begins or ends away from the route also covers the leg that it took the place of.
pub fn covered_stretch(expected: [Text], listed: [Text]) -> Stretch {
  positions = listed.filter_map(stop => expected.find(stop))
  if positions.is_empty() { fail Misfit.off_route }
  if positions[0] > positions[positions.size - 1] { fail Misfit.wrong_direction }

  var start: Int = positions.min() else panic("there's a position")
  var end: Int = positions.max() else panic("there's a position")
  if start > 0 and not expected.has(listed[0]) { start -= 1 }
  if end < expected.size - 1 and not expected.has(listed[listed.size - 1]) { end += 1 }
  if start == end { fail Misfit.off_route }
  Stretch { start, end }
}
