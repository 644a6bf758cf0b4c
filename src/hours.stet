// Puts the slots of a timetable on the calendar. activity.stet and coverage.stet both work from
// this.

import time { DayNumber }
import ./calendar { minutes_per_day, through_midnight }
import ./sun { Almanac }
import ./timetable { Slot, Timetable }
import ./timing { earliest_at, end_at }
import ./validity { Validity }

// In minutes since the start of 1970. It includes its start, and not its end.
pub data Period { start: Int, end: Int }

// A timetable, with all that's needed to put it on the calendar.
pub data Hours { timetable: Timetable, validity: Validity, almanac: Almanac }

// Returns the hours that would begin on a day, be they valid or not.
pub fn Hours.period_on(self, slot: Slot, day: DayNumber) -> Period {
  claim result.start == day * 1440 + earliest_at(slot.start, @almanac, day)
  claim result.end == day * 1440 + end_at(slot.start, slot.end, @almanac, day)

  start = slot.start.earliest(day, @almanac)
  var end: Int = slot.end.latest(day, @almanac)
  if end <= start { end = minutes_per_day + slot.end.latest(day + 1, @almanac) }

  midnight = day * minutes_per_day
  Period { start: midnight + start, end: midnight + through_midnight(end) }
}

pub fn Hours.valid_part(self, period: Period) -> Period? {
  start = max(period.start, @validity.start)
  end = min(period.end, through_midnight(@validity.end))
  if start < end { Period { start, end } } else { none }
}

// Returns the first and the last day that an almanac needs. A date may be outside the validity.
pub fn days_needed(slots: [Slot], validity: Validity) -> (DayNumber, DayNumber) {
  claim result.0 <= validity.start / 1440 - 1 and validity.end / 1440 < result.1

  var from = validity.first_day(), to = max(from, validity.last_day())
  for slot in slots {
    if slot.days is :dates(first, last) {
      from = min(from, first)
      to = max(to, last)
    }
  }

  (from, to + 1)
}
