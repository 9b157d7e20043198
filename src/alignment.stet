// Lines a trip up with the stops that a route is expected to make in one direction. Stops are given
// by their keys. Leg n of a route runs from its stop n to its stop n + 1.

// The part of a route between two of its stops, which are given by their positions.
pub data Stretch { start: Size, end: Size } where start < end

pub fn Stretch.has_leg(self, leg: Int) -> Bool { @start <= leg < @end }

// The rider listed the leg's two stops in order, with none between.
pub spec fn lists_leg(expected: [Text], listed: [Text], leg: Int) -> Bool {
  0 <= leg < expected.size - 1 and any at in 1..listed.size {
    listed[at - 1] == expected[leg] and listed[at] == expected[leg + 1]
  }
}

// Returns the legs that the rider is a witness to. A leg that was skipped or gone around isn't one,
// since the rider's word is then that the bus didn't go that way.
pub fn reported_legs(expected: [Text], listed: [Text]) -> List<Int> {
  claim every leg in result { 0 <= leg < expected.size - 1 }
  claim every leg in 0..expected.size - 1 { result.has(leg) == lists_leg(expected, listed, leg) }

  var legs = List<Int>()
  for leg in 0..expected.size - 1 {
    invariant every done in legs { 0 <= done < leg }

    if has_hop(listed, expected[leg], expected[leg + 1]) { legs.push(leg) }
  }

  legs
}

fn has_hop(listed: [Text], origin: Str, next: Str) -> Bool {
  claim result == any at in 1..listed.size { listed[at - 1] == origin and listed[at] == next }

  for at in 1..listed.size {
    if listed[at - 1] == origin and listed[at] == next { return true }
  }

  false
}

pub type Misfit = off_route | wrong_direction

// Of the trip's stops that are on the route, the first comes later there than the last.
pub spec fn ends_before_it_begins(expected: [Text], listed: [Text]) -> Bool {
  positions = listed.filter_map(stop => expected.find(stop))
  positions.first() is some(first) and positions.last() is some(last) and last < first
}

// The rider passed a stop at or before the leg's start, and one at or after its end. If they
// boarded away from the route, they came to it along the leg before their earliest stop, and
// likewise if they alighted away from it. A trip that runs the other way has those ends swapped.
pub spec fn covers_leg(expected: [Text], listed: [Text], leg: Int) -> Bool {
  if listed.is_empty() or not (0 <= leg < expected.size - 1) { return false }
  (boards_on, alights_on) = (expected.has(listed[0]), expected.has(listed[listed.size - 1]))
  is_backward = ends_before_it_begins(expected, listed)
  latest_start = if (if is_backward { alights_on } else { boards_on }) { leg } else { leg + 1 }
  earliest_end = if (if is_backward { boards_on } else { alights_on }) { leg + 1 } else { leg }
  listed.any(stop => expected.find(stop) is some(at) and at <= latest_start)
    and listed.any(stop => expected.find(stop) is some(at) and at >= earliest_end)
}

// Returns the part of the route that the trip covered, by whatever way the bus went. A trip that
// begins or ends away from the route also covers the leg that it took the place of.
pub fn covered_stretch(expected: [Text], listed: [Text]) -> Stretch? {
  claim if result is some(covered) { covered.end < expected.size }
  claim every leg: Int {
    (result is some(covered) and covered.has_leg(leg)) == covers_leg(expected, listed, leg)
  }

  positions = listed.filter_map(stop => expected.find(stop))
  var start: Int = try positions.min()
  var end: Int = try positions.max()
  var starts_on = expected.has(listed[0]), ends_on = expected.has(listed[listed.size - 1])
  if positions[0] > positions[positions.size - 1] { swap(edit starts_on, edit ends_on) }
  if start > 0 and not starts_on { start -= 1 }
  if end < expected.size - 1 and not ends_on { end += 1 }
  if start < end { Stretch { start, end } } else { none }
}

pub spec fn fits(expected: [Text], listed: [Text]) -> Bool {
  not ends_before_it_begins(expected, listed)
    and any leg in 0..expected.size - 1 { covers_leg(expected, listed, leg) }
}

// A trip doesn't fit if it runs the other way, or covers no leg.
pub fn misfit(expected: [Text], listed: [Text]) -> Misfit? {
  claim (result is none) == fits(expected, listed)
  claim (result == Misfit.wrong_direction) == ends_before_it_begins(expected, listed)

  positions = listed.filter_map(stop => expected.find(stop))
  if positions.first() is some(first) and positions.last() is some(last) and last < first {
    return :wrong_direction
  }

  covered = covered_stretch(expected, listed) else return :off_route
  prove covered.has_leg(covered.start) and covers_leg(expected, listed, covered.start)
  none
}

// The rider passed a stop at or before the leg's start, and one at or after its end.
pub spec fn rides_leg(expected: [Text], listed: [Text], leg: Int) -> Bool {
  listed.any(stop => expected.find(stop) is some(at) and at <= leg)
    and listed.any(stop => expected.find(stop) is some(at) and at > leg)
}

// Returns the part of the route between the trip's earliest and latest stops on it, whichever way
// the bus went between them. A trip that only touched the route at one stop has none.
pub fn ridden_stretch(expected: [Text], listed: [Text]) -> Stretch? {
  claim every leg: Int {
    (result is some(ridden) and ridden.has_leg(leg)) == rides_leg(expected, listed, leg)
  }

  positions = listed.filter_map(stop => expected.find(stop))
  (start, end) = (try positions.min(), try positions.max())
  if start < end { Stretch { start, end } } else { none }
}

pub spec fn has_no_repeats(stops: [Text]) -> Bool {
  every at in 0..stops.size { stops.find(stops[at]) == at }
}

// A rider who lists a leg has ridden and covered it, whatever else they list.
pub proof fn listed_leg_is_covered(expected: [Text], listed: [Text], leg: Int) {
  require has_no_repeats(expected), lists_leg(expected, listed, leg)
  claim rides_leg(expected, listed, leg) and covers_leg(expected, listed, leg)
}
