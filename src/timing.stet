// What a timetable means minute by minute, for the claims. It has arithmetic of its own, so that a
// slip in the code isn't repeated here. meaning.stet does the same for the words of D).

import time { DayNumber }
import ./hours { Hours, Period }
import ./sun { Almanac }
import ./timetable { Days, Slot, Time }
import ./validity { Validity }

pub spec fn is_valid_at(validity: Validity, minute: Int) -> Bool {
  validity.start <= minute
    and (minute < validity.end or (minute == validity.end and minute % 1440 == 1439))
}

// 1 January 1970 was a Thursday.
pub spec fn is_named(days: Days, day: Int) -> Bool {
  weekday = (day + 3).floor_mod(7)
  match days {
    :daily => true
    :weekdays(first, last) => (weekday - first).floor_mod(7) <= (last - first).floor_mod(7)
    :dates(first, last) => first <= day <= last
  }
}

pub spec fn names(all_days: [Days], day: Int) -> Bool {
  any days in all_days { is_named(days, day) }
}

// These count minutes from the day's midnight. The 0 is never used, since the code panics if it
// needs a day that the almanac lacks.
pub spec fn earliest_at(time: Time, almanac: Almanac, day: Int) -> Int {
  claim 0 <= result < 1440

  match time {
    :clock(minute) => minute
    :solar(event, shift) => {
      times = sun.entry(almanac, day) else return 0
      times.of(event).earliest + shift
    }
  }
}

pub spec fn latest_at(time: Time, almanac: Almanac, day: Int) -> Int {
  claim 0 <= result < 1440

  match time {
    :clock(minute) => minute
    :solar(event, shift) => {
      times = sun.entry(almanac, day) else return 0
      times.of(event).latest + shift
    }
  }
}

// When the hours that begin on a day end. Past 1440, that's on the next day.
pub spec fn end_at(start: Time, end: Time, almanac: Almanac, day: Int) -> Int {
  claim earliest_at(start, almanac, day) < result <= 2880

  today = latest_at(end, almanac, day)
  is_today = today > earliest_at(start, almanac, day)
  written = if is_today { today } else { 1440 + latest_at(end, almanac, day + 1) }
  if end == :clock(1439) { written + 1 } else { written }
}

// Whether hours would hold a minute, if they began on this day.
pub spec fn spans(start: Time, end: Time, almanac: Almanac, day: Int, minute: Int) -> Bool {
  earliest_at(start, almanac, day) <= minute - day * 1440 < end_at(start, end, almanac, day)
}

// A place loses no minute of its own hours, if its times are within the area's. That leaves out a
// place whose hours run overnight when the area's don't, as "1900-SS" may in the east.
pub proof fn covers_each_place(
  slot: Slot,
  almanac: Almanac,
  day: DayNumber,
  start: Int,
  end: Int,
  next_end: Int,
) {
  require earliest_at(slot.start, almanac, day) <= start
  require end <= latest_at(slot.end, almanac, day)
  require next_end <= latest_at(slot.end, almanac, day + 1)
  require start < end or latest_at(slot.end, almanac, day) <= earliest_at(slot.start, almanac, day)

  claim every minute in start..if start < end { end } else { 1440 + next_end } {
    spans(slot.start, slot.end, almanac, day, day * 1440 + minute)
  }
}

pub spec fn runs_from(slot: Slot, almanac: Almanac, day: Int, minute: Int) -> Bool {
  is_named(slot.days, day) and spans(slot.start, slot.end, almanac, day, minute)
}

pub spec fn any_runs_from(slots: [Slot], almanac: Almanac, day: Int, minute: Int) -> Bool {
  any slot in slots { runs_from(slot, almanac, day, minute) }
}

spec fn is_kept(hours: Hours, slot: Slot, day: Int, minute: Int) -> Bool {
  runs_from(slot, hours.almanac, day, minute) and not names(hours.timetable.left_out, day)
}

// A minute is in a slot that began on its own day, or on the day before.
pub spec fn is_scheduled(hours: Hours, slot: Slot, minute: Int) -> Bool {
  is_kept(hours, slot, minute / 1440, minute) or is_kept(hours, slot, minute / 1440 - 1, minute)
}

pub spec fn is_in(hours: Hours, minute: Int) -> Bool {
  any slot in hours.timetable.slots { is_scheduled(hours, slot, minute) }
}

pub spec fn need_the_sun(slots: [Slot]) -> Bool {
  any slot in slots { slot.follows_sun() }
}

pub spec fn began_before(hours: Hours, slot: Slot, day: Int, minute: Int) -> Bool {
  (minute / 1440 < day and is_kept(hours, slot, minute / 1440, minute))
    or (minute / 1440 <= day and is_kept(hours, slot, minute / 1440 - 1, minute))
}

pub spec fn holds(periods: [Period], minute: Int) -> Bool {
  any period in periods { period.start <= minute < period.end }
}

pub spec fn are_apart(periods: [Period]) -> Bool {
  (every period in periods { period.start < period.end })
    and every i in 1..periods.size { periods[i - 1].end < periods[i].start }
}

// Hours that follow the sun, run past midnight, last over 20 hours and reach into the validity.
pub spec fn is_slip(hours: Hours, slot: Slot) -> Bool {
  slot.follows_sun() and any day: DayNumber { is_too_long(hours, slot, day) }
}

spec fn is_too_long(hours: Hours, slot: Slot, day: Int) -> Bool {
  start = earliest_at(slot.start, hours.almanac, day)
  end = end_at(slot.start, slot.end, hours.almanac, day)
  first_valid = max(day * 1440 + start, hours.validity.start)
  end > 1440
    and end - start > 1200
    and is_kept(hours, slot, day, first_valid)
    and is_valid_at(hours.validity, first_valid)
}

// The validity isn't empty, each slot happens, all that's kept of named dates is valid, and no
// hours are a slip.
pub spec fn have_no_fault(hours: Hours) -> Bool {
  is_valid_at(hours.validity, hours.validity.start)
    and every slot in hours.timetable.slots { fits(hours, slot) and not is_slip(hours, slot) }
}

pub spec fn fits(hours: Hours, slot: Slot) -> Bool {
  is_ever_active(hours, slot)
    and (slot.days is not :dates(_, _) or every minute: Int {
      if is_scheduled(hours, slot, minute) { is_valid_at(hours.validity, minute) }
    })
}

pub spec fn is_ever_active(hours: Hours, slot: Slot) -> Bool {
  any minute: Int {
    is_scheduled(hours, slot, minute) and is_valid_at(hours.validity, minute)
  }
}
