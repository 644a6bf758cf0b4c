// When a notice is active: the hours of its schedule that fall within its validity. All is in UTC.

import time { Date, DayNumber }
import ./problem { Problem }

pub const minutes_per_day = 1440

// Minutes since the start of 1970. A notice's two-digit years run from 2000 to 2099.
pub type Minute = Int where 15_778_080 <= it < 68_374_080

// B) and C), as they're written. An estimated end is marked EST.
pub data Validity { start: Minute, end: Minute, is_estimated: Bool = false }

// In minutes since the start of 1970. It includes its start, and not its end.
pub data Period { start: Int, end: Int }

// Monday is 0.
pub type Weekday = Int where 0 <= it <= 6
pub const weekday_names: [Str; 7] = ["MON", "TUE", "WED", "THU", "FRI", "SAT", "SUN"]

// A range includes both ends, and one of weekdays may run through Sunday. Dates are days since
// 1970.
pub type Days =
  | daily
  | weekdays(first: Weekday, last: Weekday)
  | dates(first: DayNumber, last: DayNumber)

pub type MinuteOfDay = Int where 0 <= it < minutes_per_day

// Hours that begin on each of some days. They count minutes from that day's midnight, so an end
// past 1440 is on the next day.
pub data Slot { days: Days, start: MinuteOfDay, end: Int }
  where start < end <= 2 * minutes_per_day and not days.run_backward()

pub fn Days.run_backward(self) -> Bool { self is :dates(first, last) and last < first }

pub Slot is Shown {
  fn text(self) -> Text {
    days = match @days {
      :daily => "DAILY"
      :weekdays(first, last) => range_text(weekday_names[first], weekday_names[last])
      :dates(first, last) =>
        range_text("{Date.from_day_number(first)}", "{Date.from_day_number(last)}")
    }

    "{days} {clock_text(@start)}-{clock_text(@end)}"
  }
}

fn range_text(first: Str, last: Str) -> Text {
  if first == last { first } else { "{first} to {last}" }
}

pub fn clock_text(minute: Int) -> Text {
  (minute / 60 % 24).zero_pad(2) + (minute % 60).zero_pad(2)
}

// Notices write the end of a day as 2359, so an end at that time includes the day's last minute.
pub fn through_midnight(end: Int) -> Int {
  if end % minutes_per_day == minutes_per_day - 1 { end + 1 } else { end }
}

pub spec fn is_valid_at(validity: Validity, minute: Int) -> Bool {
  validity.start <= minute
    and (minute < validity.end or (minute == validity.end and minute % 1440 == 1439))
}

// 1 January 1970 was a Thursday.
pub spec fn is_named(days: Days, day: Int) -> Bool {
  weekday = (day + 3).floor_mod(7)
  match days {
    :daily => true
    :weekdays(first, last) => (weekday - first).floor_mod(7) <= (last - first).floor_mod(7)
    :dates(first, last) => first <= day <= last
  }
}

spec fn runs_from(slot: Slot, day: Int, minute: Int) -> Bool {
  is_named(slot.days, day) and slot.start <= minute - day * 1440 < slot.end
}

// A minute is in a slot that began on its own day, or on the day before.
pub spec fn is_scheduled(slot: Slot, minute: Int) -> Bool {
  runs_from(slot, minute / 1440, minute) or runs_from(slot, minute / 1440 - 1, minute)
}

pub spec fn is_in(slots: [Slot], minute: Int) -> Bool {
  any slot in slots { is_scheduled(slot, minute) }
}

spec fn began_before(slot: Slot, day: Int, minute: Int) -> Bool {
  (minute / 1440 < day and runs_from(slot, minute / 1440, minute))
    or (minute / 1440 <= day and runs_from(slot, minute / 1440 - 1, minute))
}

pub spec fn holds(periods: [Period], minute: Int) -> Bool {
  any period in periods { period.start <= minute < period.end }
}

pub spec fn are_apart(periods: [Period]) -> Bool {
  (every period in periods { period.start < period.end })
    and every i in 1..periods.size { periods[i - 1].end < periods[i].start }
}

fn Days.includes(self, day: Int) -> Bool {
  weekday = (day + 3).floor_mod(7)
  match self {
    :daily => true
    :weekdays(first, last) if first <= last => first <= weekday <= last
    :weekdays(first, last) => weekday >= first or weekday <= last
    :dates(first, last) => first <= day <= last
  }
}

// Returns the active periods in order, joined wherever they touch or overlap.
pub fn active_periods(slots: [Slot], validity: Validity) -> List<Period> {
  claim every minute: Int {
    holds(result, minute) == (is_valid_at(validity, minute) and is_in(slots, minute))
  }

  claim are_apart(result)

  in_order = slots.sorted_by(slot => slot.start)
  var periods = List<Period>()

  // The night before the validity begins may still be running.
  for day in validity.start / minutes_per_day - 1..validity.end / minutes_per_day + 1 {
    invariant every minute: Int {
      holds(periods, minute)
        == (is_valid_at(validity, minute)
          and any slot in in_order { began_before(slot, day, minute) })
    }

    add_day(edit periods, in_order, day, validity)
  }

  periods
}

// Adds what's valid of the slots that begin on one day.
fn add_day(edit periods: List<Period>, slots: [Slot], day: DayNumber, validity: Validity) {
  proved require every i in 1..slots.size { slots[i - 1].start <= slots[i].start }
  proved require are_apart(periods)
  proved require if periods.last() is some(last) { last.start <= max(day * 1440, validity.start) }

  claim are_apart(periods)
  claim if periods.last() is some(last) { last.start <= max((day + 1) * 1440, validity.start) }
  claim every minute: Int {
    holds(periods, minute)
      == (holds(old periods, minute)
        or (is_valid_at(validity, minute) and any slot in slots { runs_from(slot, day, minute) }))
  }

  midnight = day * minutes_per_day
  for at, slot in slots {
    // The periods have gained just the valid minutes of the slots so far.
    invariant every minute: Int {
      holds(periods, minute)
        == (holds(old periods, minute)
          or (is_valid_at(validity, minute)
            and any i in 0..at { runs_from(slots[i], day, minute) }))
    }

    start = max(midnight + slot.start, validity.start)
    end = min(midnight + slot.end, through_midnight(validity.end))
    if slot.days.includes(day) and start < end { join(edit periods, Period { start, end }) }
  }
}

fn join(edit periods: List<Period>, next: Period) {
  proved require are_apart(periods) and next.start < next.end
  proved require if periods.last() is some(last) { last.start <= next.start }

  claim are_apart(periods)
  claim periods.last() is some(last) and last.start <= next.start
  claim every minute: Int {
    holds(periods, minute) == (holds(old periods, minute) or next.start <= minute < next.end)
  }

  if edit periods.last() is some(last) and next.start <= last.end {
    last.end = max(last.end, next.end)
  } else {
    periods.push(next)
  }
}

// The validity isn't empty, all hours on named dates are valid, and hours that recur do happen.
pub spec fn are_covered(slots: [Slot], validity: Validity) -> Bool {
  is_valid_at(validity, validity.start) and every slot in slots { fits(slot, validity) }
}

spec fn fits(slot: Slot, validity: Validity) -> Bool {
  if slot.days is :dates(_, _) {
    every minute: Int {
      if is_scheduled(slot, minute) { is_valid_at(validity, minute) }
    }
  } else {
    any minute: Int { is_scheduled(slot, minute) and is_valid_at(validity, minute) }
  }
}

pub fn check(slots: [Slot], validity: Validity) -> List<Problem> {
  claim result.is_empty() == are_covered(slots, validity)

  // A notice that passes is active at some time.
  claim if result.is_empty() and not slots.is_empty() {
    any minute: Int {
      is_scheduled(slots[0], minute) and is_valid_at(validity, minute)
    }
  }

  if through_midnight(validity.end) <= validity.start { return [:empty_validity] }
  slots.filter(slot => not is_covered(slot, validity)).map(slot => Problem.hours_not_covered(slot))
}

// Hours on a named date have to be valid in full. Hours that recur are meant to be cut off by the
// validity, and only have to happen at some time.
fn is_covered(slot: Slot, validity: Validity) -> Bool {
  claim result == fits(slot, validity)
  claim if result {
    any minute: Int { is_scheduled(slot, minute) and is_valid_at(validity, minute) }
  }

  prove if slot.days is :dates(first, last) {
    is_scheduled(slot, first * 1440 + slot.start)
      and (last < 0 or is_scheduled(slot, last * 1440 + slot.end - 1))
  }

  match slot.days {
    :dates(first, last) => validity.start <= first * minutes_per_day + slot.start
      and last * minutes_per_day + slot.end <= through_midnight(validity.end)
    :daily | :weekdays(_, _) => {
      periods = active_periods([slot], validity)
      prove if periods.first() is some(first) { holds(periods, first.start) }
      not periods.is_empty()
    }
  }
}

// Reads YYMMDDHHMM.
pub fn read_time(text: Str) -> Minute? {
  if text.size != 10 { return none }
  digits = Int(try u32.of(try text.first_bytes(6).parse_digits(10)))
  date = try Date.of(2000 + digits / 10_000, digits / 100 % 100, digits % 100)
  Minute.of(date.day_number() * minutes_per_day + try read_clock(text.last_bytes(4)))
}

// Reads HHMM as minutes since midnight, up to 2400.
pub fn read_clock(text: Str) -> Int? {
  claim if result is some(minute) {
    0 <= minute <= 1440 and minute / 60 * 100 + minute % 60 == value_of_digits(text, 10)
  }

  if text.size != 4 { return none }
  digits = Int(try u16.of(try text.parse_digits(10)))
  if digits <= 2400 and digits % 100 < 60 { digits / 100 * 60 + digits % 100 } else { none }
}

pub fn date_of(minute: Minute) -> Date { Date.from_day_number(minute / minutes_per_day) }

pub fn time_text(minute: Minute) -> Text {
  date = date_of(minute)
  [date.year % 100, date.month, date.day].map(part => part.zero_pad(2)).join("")
    + clock_text(minute)
}
