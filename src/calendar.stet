// Minutes, times of day, and the names of weekdays and months. All is in UTC.

import time { Date }

pub const minutes_per_day = 1440

// Minutes since the start of 1970. A notice's two-digit years run from 2000 to 2099.
pub type Minute = Int where 15_778_080 <= it < 68_374_080

pub type MinuteOfDay = Int where 0 <= it < minutes_per_day

// Monday is 0.
pub type Weekday = Int where 0 <= it <= 6
pub const weekday_names: [Str; 7] = ["MON", "TUE", "WED", "THU", "FRI", "SAT", "SUN"]

pub type Month = Int where 1 <= it <= 12

pub const month_names: [Str; 12] = [
  "JAN", "FEB", "MAR", "APR", "MAY", "JUN", "JUL", "AUG", "SEP", "OCT", "NOV", "DEC",
]

pub fn date_of(minute: Minute) -> Date { Date.from_day_number(minute / minutes_per_day) }

// Notices write the end of a day as 2359, so an end at that time includes the day's last minute.
pub fn through_midnight(end: Int) -> Int {
  if end % minutes_per_day == minutes_per_day - 1 { end + 1 } else { end }
}

// Reads HHMM as minutes since midnight, up to 2400.
pub fn read_clock(text: Str) -> Int? {
  claim if result is some(minute) {
    0 <= minute <= 1440 and minute / 60 * 100 + minute % 60 == value_of_digits(text, 10)
  }

  if text.size != 4 { return none }
  digits = Int(try u16.of(try text.parse_digits(10)))
  if digits <= 2400 and digits % 100 < 60 { digits / 100 * 60 + digits % 100 } else { none }
}

pub fn clock_text(minute: Int) -> Text {
  (minute / 60 % 24).zero_pad(2) + (minute % 60).zero_pad(2)
}

// Returns a minute since the start of 1970 in a form such as "2027-08-13 0538".
pub fn moment_text(minute: Int) -> Text {
  "{Date.from_day_number(minute / minutes_per_day)} {clock_text(minute)}"
}
