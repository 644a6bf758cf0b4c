// What D) says, once it has been read: slots of hours on some days, and the days to leave out.

import time { Date, DayNumber }
import ./calendar { MinuteOfDay, Weekday, clock_text, through_midnight, weekday_names }
import ./sun { Almanac, Event }
import ./timing

// A range includes both ends, and one of weekdays may run through Sunday. Dates are days since
// 1970.
pub type Days =
  | daily
  | weekdays(first: Weekday, last: Weekday)
  | dates(first: DayNumber, last: DayNumber)

// Minutes after a sunrise or a sunset.
pub type Shift = Int where -99 <= it <= 99

pub type Time = clock(MinuteOfDay) | solar(event: Event, shift: Shift)

// Hours that begin on each of some days. An end that isn't after its start is the next day's.
pub data Slot { days: Days, start: Time, end: Time } where not days.run_backward()

// All that D) says. No slot begins on a day that's left out, though one may run on into it.
pub data Timetable { slots: List<Slot>, left_out: List<Days> = [] }

pub fn Days.run_backward(self) -> Bool { self is :dates(first, last) and last < first }

pub fn Days.includes(self, day: Int) -> Bool {
  weekday = (day + 3).floor_mod(7)
  match self {
    :daily => true
    :weekdays(first, last) if first <= last => first <= weekday <= last
    :weekdays(first, last) => weekday >= first or weekday <= last
    :dates(first, last) => first <= day <= last
  }
}

pub fn Timetable.leaves_out(self, day: DayNumber) -> Bool {
  claim result == timing.names(@left_out, day)

  @left_out.any(days => days.includes(day))
}

pub fn Time.earliest(self, day: DayNumber, almanac: Almanac) -> MinuteOfDay {
  claim result == timing.earliest_at(self, almanac, day)

  match self {
    :clock(minute) => minute
    :solar(event, shift) => almanac.on(day).of(event).earliest + shift
  }
}

pub fn Time.latest(self, day: DayNumber, almanac: Almanac) -> MinuteOfDay {
  claim result == timing.latest_at(self, almanac, day)

  match self {
    :clock(minute) => minute
    :solar(event, shift) => almanac.on(day).of(event).latest + shift
  }
}

pub fn Slot.follows_sun(self) -> Bool { @start is :solar(_, _) or @end is :solar(_, _) }

pub Slot is Shown {
  fn text(self) -> Text {
    days = match @days {
      :daily => "DAILY"
      :weekdays(first, last) => range_text(weekday_names[first], weekday_names[last])
      :dates(first, last) =>
        range_text("{Date.from_day_number(first)}", "{Date.from_day_number(last)}")
    }

    end = if @end is :clock(minute) { clock_text(through_midnight(minute)) } else { "{@end}" }
    "{days} {@start}-{end}"
  }
}

pub Time is Shown {
  fn text(self) -> Text {
    match self {
      :clock(minute) => clock_text(minute)
      :solar(event, shift) if shift < 0 => "{event.word} MINUS{-shift}"
      :solar(event, shift) if shift > 0 => "{event.word} PLUS{shift}"
      :solar(event, _) => event.word
    }
  }
}

fn range_text(first: Str, last: Str) -> Text {
  if first == last { first } else { "{first} to {last}" }
}
