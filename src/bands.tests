fn band(clock: Str) -> Band {
  band_at(time.parse("2027-03-01T{clock}") else panic("that's a time"))
}

test "a band runs from its first instant up to the next band's" {
  expect band(each("05:00:00Z", "09:59:59.999Z")) == :morning
  expect band(each("10:00:00Z", "14:59:59.999Z")) == :midday
  expect band(each("15:00:00Z", "19:59:59.999Z")) == :evening
  expect band(each("20:00:00Z", "00:00:00Z", "04:59:59.999Z")) == :night
}

expect band("10:30:00+01:00") == :morning
