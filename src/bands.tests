fn at(clock: Str) -> Moment { time.parse("2027-03-01T{clock}") else panic("that's a time") }
fn band(clock: Str) -> Band { band_at(at(clock)) }

test "a band runs from its first instant up to the next band's" {
  expect band(each("05:00:00Z", "09:59:59.999Z")) == :morning
  expect band(each("10:00:00Z", "14:59:59.999Z")) == :midday
  expect band(each("15:00:00Z", "19:59:59.999Z")) == :evening
  expect band(each("20:00:00Z", "00:00:00Z", "04:59:59.999Z")) == :night
}

expect band("10:30:00+01:00") == :morning

test "a band's grace runs from its end up to half past" {
  (hour, ended) =
    each(("10", Band.morning), ("15", Band.midday), ("20", Band.evening), ("05", Band.night))
  end = at("{hour}:00:00Z")
  expect just_ended(end + each(0s, 30m - 1us)) == ended
  expect just_ended(end + each(-1us, 30m)) is none
}

expect just_ended(at("00:10:00Z")) is none
