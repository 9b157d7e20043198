// The times of day that an order can name.
import json { Json }
import sql { Row }
import time

pub type Band = morning | midday | evening | night
pub Band is Json
pub Band is Row

// Accra keeps UTC all year.
pub fn band_at(moment: Moment) -> Band { band_of_hour(time.time_of_day(moment).hour) }

// A minibus leaves when it's full, so an assigned rider may board this long after their band.
const grace = 30m

// Returns the band whose grace this moment is in, if any.
pub fn just_ended(moment: Moment) -> Band? {
  claim if 0 <= moment.ms() <= time.max_millis { result == band_ended_at(time.time_of_day(moment)) }

  earlier = band_at(moment - grace)
  if earlier == band_at(moment) { none } else { earlier }
}

spec fn band_ended_at(clock: time.TimeOfDay) -> Band? {
  if clock.minute >= 30 { return none }
  match clock.hour {
    10 => Band.morning
    15 => Band.midday
    20 => Band.evening
    5 => Band.night
    else => none
  }
}

table band_of_hour(hour: time.Hour) -> Band {
  5..=9   => :morning
  10..=14 => :midday
  15..=19 => :evening
  else    => :night
}
