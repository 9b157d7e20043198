// The times of day that an order can name.
import json { Json }
import sql { Row }
import time

pub type Band = morning | midday | evening | night
pub Band is Json
pub Band is Row

// Accra keeps UTC all year.
pub fn band_at(moment: Moment) -> Band { band_of_hour(time.time_of_day(moment).hour) }

table band_of_hour(hour: time.Hour) -> Band {
  5..=9   => :morning
  10..=14 => :midday
  15..=19 => :evening
  else    => :night
}
