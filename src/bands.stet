// The times of day that an order can name.
import json { Json }
import sql { Row }
import time

pub type Band = morning | midday | evening | night
pub Band is Json
pub Band is Row

// Accra keeps UTC all year.
pub fn band_at(moment: Moment) -> Band { band_of_hour(time.time_of_day(moment).hour) }

// A minibus leaves when it's full, so an assigned rider may board this long after their band.
const grace = 30m

// Returns the band whose grace this moment is in, if any.
pub fn just_ended(moment: Moment) -> Band? {
  earlier = band_at(moment - grace)
  if earlier == band_at(moment) { none } else { earlier }
}

table band_of_hour(hour: time.Hour) -> Band {
  5..=9   => :morning
  10..=14 => :midday
  15..=19 => :evening
  else    => :night
}
