// Each letter is a stop. The route is ABCDE, and X and Y aren't on it.
fn stops(letters: Str) -> List<Text> { letters.char_list().map(letter => "{letter}") }

fn legs(trip: Str) -> List<Int> { reported_legs(stops("ABCDE"), stops(trip)) }

fn covered(trip: Str) -> (Int, Int) {
  if misfit(stops("ABCDE"), stops(trip)) is some(reason) { fail reason }
  covered_either_way(trip) else panic("a trip that fits covers a leg")
}

fn covered_either_way(trip: Str) -> (Int, Int)? {
  covered_stretch(stops("ABCDE"), stops(trip)).map(stretch => (stretch.start, stretch.end))
}

fn ridden(trip: Str) -> (Int, Int)? {
  ridden_stretch(stops("ABCDE"), stops(trip)).map(stretch => (stretch.start, stretch.end))
}

test "a whole or a partial ride reports the legs that it listed" {
  expect legs("ABCDE") == [0, 1, 2, 3] and covered("ABCDE") == (0, 4)
  expect legs("BCD") == [1, 2] and covered("BCD") == (1, 3)
}

test "a leg that was skipped or gone around is covered, but not reported" {
  expect legs("ACD") == [2] and covered("ACD") == (0, 3)
  expect legs("ABXCD") == [0, 2] and covered("ABXCD") == (0, 3)
  expect legs("ACBD") == [] and covered("ACBD") == (0, 3)
}

test "a trip may begin or end away from the route" {
  expect covered("XCD") == (1, 3) and covered("BXY") == (1, 2) and covered("XCY") == (1, 3)
  expect covered("XABCDEY") == (0, 4)
}

test "a trip rides only the legs between its earliest and latest stops on the route" {
  expect ridden(each("BCD", "BXD", "XBCDY", "CBD", "BDC")) == some((1, 3))
  expect ridden(each("BX", "XCY", "XY", "")) is none
}

test "a trip that covers no leg doesn't fit" {
  expect covered(each("XY", "XA", "EX", "")) fails :off_route
}

test "a trip the other way doesn't fit, even with a pair of stops in the expected order" {
  expect covered(each("EDCBA", "CXB", "ECDBA")) fails :wrong_direction
}

test "a trip the other way covers the next leg at the end where it's away from the route" {
  expect covered_either_way(each("CBX", "XBC")) == some((0, 2))
  expect covered_either_way(each("XCB", "BCX")) == some((1, 3))
}

type Stop = a | b | c | d | x | y

test "a trip covers every leg that it reports" (trip: List<Stop>) {
  expected = stops("abcd")
  listed = Set.of(trip.map(stop => "{stop.name}")).keys()
  stretch = covered_stretch(expected, listed) else return
  expect stretch.end < expected.size
  expect reported_legs(expected, listed).all(leg => stretch.has_leg(leg))
}
