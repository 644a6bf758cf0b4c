// The start in B) and the end in C).

import time { Date, DayNumber }
import ./calendar { Minute, clock_text, date_of, minutes_per_day, read_clock }

// B) and C), as they're written. An estimated end is marked EST.
pub data Validity { start: Minute, end: Minute, is_estimated: Bool = false }

// Valid hours begin on these days or between them. The night before B) may still be running.
pub fn Validity.first_day(self) -> DayNumber { @start / minutes_per_day - 1 }
pub fn Validity.last_day(self) -> DayNumber { @end / minutes_per_day }

// Returns the first and the last date with a valid minute. An end at midnight adds no date.
pub fn Validity.dates(self) -> (Date, Date) { (date_of(@start), date_of(max(@start, @end - 1))) }

// Reads a date and a time together, as YYMMDDHHMM.
pub fn read_stamp(text: Str) -> Minute? {
  if text.size != 10 { return none }
  digits = Int(try u32.of(try text.first_bytes(6).parse_digits(10)))
  date = try Date.of(2000 + digits / 10_000, digits / 100 % 100, digits % 100)
  Minute.of(date.day_number() * minutes_per_day + try read_clock(text.last_bytes(4)))
}

pub fn stamp_text(minute: Minute) -> Text {
  date = date_of(minute)
  [date.year % 100, date.month, date.day].map(part => part.zero_pad(2)).join("")
    + clock_text(minute)
}
