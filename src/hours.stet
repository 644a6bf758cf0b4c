// When a notice is active: the hours of its schedule that fall within its validity. All is in UTC.

import time { Date, DayNumber }
import ./calendar {
  Minute, MinuteOfDay, Weekday, clock_text, minutes_per_day, through_midnight, weekday_names,
}
import ./problem { Problem }
import ./sun { Almanac, Event }
import ./validity { Validity }

// Hours that follow the sun and run past midnight are a slip if they last longer.
pub const max_sun_hours = 20

// In minutes since the start of 1970. It includes its start, and not its end.
pub data Period { start: Int, end: Int }

// A range includes both ends, and one of weekdays may run through Sunday. Dates are days since
// 1970.
pub type Days =
  | daily
  | weekdays(first: Weekday, last: Weekday)
  | dates(first: DayNumber, last: DayNumber)

// Minutes after a sunrise or a sunset.
pub type Shift = Int where -99 <= it <= 99

pub type Time = clock(MinuteOfDay) | solar(event: Event, shift: Shift)

// Hours that begin on each of some days. An end that isn't after its start is the next day's.
pub data Slot { days: Days, start: Time, end: Time } where not days.run_backward()

// All that D) says. No slot begins on a day that's left out, though one may run on into it.
pub data Timetable { slots: List<Slot>, left_out: List<Days> = [] }

pub fn Days.run_backward(self) -> Bool { self is :dates(first, last) and last < first }

pub fn Slot.follows_sun(self) -> Bool { @start is :solar(_, _) or @end is :solar(_, _) }

pub Slot is Shown {
  fn text(self) -> Text {
    days = match @days {
      :daily => "DAILY"
      :weekdays(first, last) => range_text(weekday_names[first], weekday_names[last])
      :dates(first, last) =>
        range_text("{Date.from_day_number(first)}", "{Date.from_day_number(last)}")
    }

    end = if @end is :clock(minute) { clock_text(through_midnight(minute)) } else { "{@end}" }
    "{days} {@start}-{end}"
  }
}

pub Time is Shown {
  fn text(self) -> Text {
    match self {
      :clock(minute) => clock_text(minute)
      :solar(event, shift) if shift < 0 => "{event.word} MINUS{-shift}"
      :solar(event, shift) if shift > 0 => "{event.word} PLUS{shift}"
      :solar(event, _) => event.word
    }
  }
}

fn range_text(first: Str, last: Str) -> Text {
  if first == last { first } else { "{first} to {last}" }
}

pub spec fn is_valid_at(validity: Validity, minute: Int) -> Bool {
  validity.start <= minute
    and (minute < validity.end or (minute == validity.end and minute % 1440 == 1439))
}

// 1 January 1970 was a Thursday.
pub spec fn is_named(days: Days, day: Int) -> Bool {
  weekday = (day + 3).floor_mod(7)
  match days {
    :daily => true
    :weekdays(first, last) => (weekday - first).floor_mod(7) <= (last - first).floor_mod(7)
    :dates(first, last) => first <= day <= last
  }
}

pub spec fn names(all_days: [Days], day: Int) -> Bool {
  any days in all_days { is_named(days, day) }
}

// These count minutes from the day's midnight. The 0 is never used, since the code panics if it
// needs a day that the almanac lacks.
pub spec fn earliest_at(time: Time, almanac: Almanac, day: Int) -> Int {
  claim 0 <= result < 1440

  match time {
    :clock(minute) => minute
    :solar(event, shift) => {
      times = sun.entry(almanac, day) else return 0
      times.of(event).earliest + shift
    }
  }
}

pub spec fn latest_at(time: Time, almanac: Almanac, day: Int) -> Int {
  claim 0 <= result < 1440

  match time {
    :clock(minute) => minute
    :solar(event, shift) => {
      times = sun.entry(almanac, day) else return 0
      times.of(event).latest + shift
    }
  }
}

// When the hours that begin on a day end. Past 1440, that's on the next day.
pub spec fn end_at(start: Time, end: Time, almanac: Almanac, day: Int) -> Int {
  claim earliest_at(start, almanac, day) < result <= 2880

  today = latest_at(end, almanac, day)
  is_today = today > earliest_at(start, almanac, day)
  written = if is_today { today } else { 1440 + latest_at(end, almanac, day + 1) }
  if end == :clock(1439) { written + 1 } else { written }
}

// Whether hours would hold a minute, if they began on this day.
pub spec fn spans(start: Time, end: Time, almanac: Almanac, day: Int, minute: Int) -> Bool {
  earliest_at(start, almanac, day) <= minute - day * 1440 < end_at(start, end, almanac, day)
}

// A place loses no minute of its own hours, if its times are within the area's. That leaves out a
// place whose hours run overnight when the area's don't, as "1900-SS" may in the east.
pub proof fn covers_each_place(
  slot: Slot,
  almanac: Almanac,
  day: DayNumber,
  start: Int,
  end: Int,
  next_end: Int,
) {
  require earliest_at(slot.start, almanac, day) <= start
  require end <= latest_at(slot.end, almanac, day)
  require next_end <= latest_at(slot.end, almanac, day + 1)
  require start < end or latest_at(slot.end, almanac, day) <= earliest_at(slot.start, almanac, day)

  claim every minute in start..if start < end { end } else { 1440 + next_end } {
    spans(slot.start, slot.end, almanac, day, day * 1440 + minute)
  }
}

spec fn runs_from(slot: Slot, almanac: Almanac, day: Int, minute: Int) -> Bool {
  is_named(slot.days, day) and spans(slot.start, slot.end, almanac, day, minute)
}

pub spec fn any_runs_from(slots: [Slot], almanac: Almanac, day: Int, minute: Int) -> Bool {
  any slot in slots { runs_from(slot, almanac, day, minute) }
}

spec fn is_kept(slot: Slot, left_out: [Days], almanac: Almanac, day: Int, minute: Int) -> Bool {
  runs_from(slot, almanac, day, minute) and not names(left_out, day)
}

// A minute is in a slot that began on its own day, or on the day before.
pub spec fn is_scheduled(slot: Slot, left_out: [Days], almanac: Almanac, minute: Int) -> Bool {
  is_kept(slot, left_out, almanac, minute / 1440, minute)
    or is_kept(slot, left_out, almanac, minute / 1440 - 1, minute)
}

pub spec fn is_in(timetable: Timetable, almanac: Almanac, minute: Int) -> Bool {
  any slot in timetable.slots { is_scheduled(slot, timetable.left_out, almanac, minute) }
}

pub spec fn need_the_sun(slots: [Slot]) -> Bool {
  any slot in slots { slot.follows_sun() }
}

spec fn began_before(
  slot: Slot,
  left_out: [Days],
  almanac: Almanac,
  day: Int,
  minute: Int,
) -> Bool {
  (minute / 1440 < day and is_kept(slot, left_out, almanac, minute / 1440, minute))
    or (minute / 1440 <= day and is_kept(slot, left_out, almanac, minute / 1440 - 1, minute))
}

pub spec fn holds(periods: [Period], minute: Int) -> Bool {
  any period in periods { period.start <= minute < period.end }
}

pub spec fn are_apart(periods: [Period]) -> Bool {
  (every period in periods { period.start < period.end })
    and every i in 1..periods.size { periods[i - 1].end < periods[i].start }
}

fn Days.includes(self, day: Int) -> Bool {
  weekday = (day + 3).floor_mod(7)
  match self {
    :daily => true
    :weekdays(first, last) if first <= last => first <= weekday <= last
    :weekdays(first, last) => weekday >= first or weekday <= last
    :dates(first, last) => first <= day <= last
  }
}

fn is_among(all_days: [Days], day: DayNumber) -> Bool {
  claim result == names(all_days, day)

  all_days.any(days => days.includes(day))
}

fn Time.earliest(self, day: DayNumber, almanac: Almanac) -> MinuteOfDay {
  claim result == earliest_at(self, almanac, day)

  match self {
    :clock(minute) => minute
    :solar(event, shift) => almanac.on(day).of(event).earliest + shift
  }
}

fn Time.latest(self, day: DayNumber, almanac: Almanac) -> MinuteOfDay {
  claim result == latest_at(self, almanac, day)

  match self {
    :clock(minute) => minute
    :solar(event, shift) => almanac.on(day).of(event).latest + shift
  }
}

// Returns the hours that would begin on a day, be they valid or not.
fn Slot.period_on(self, day: DayNumber, almanac: Almanac) -> Period {
  claim result.start == day * 1440 + earliest_at(@start, almanac, day)
  claim result.end == day * 1440 + end_at(@start, @end, almanac, day)

  start = @start.earliest(day, almanac)
  var end: Int = @end.latest(day, almanac)
  if end <= start { end = minutes_per_day + @end.latest(day + 1, almanac) }

  midnight = day * minutes_per_day
  Period { start: midnight + start, end: midnight + through_midnight(end) }
}

fn Period.valid_part(self, validity: Validity) -> Period? {
  (start, end) = (max(@start, validity.start), min(@end, through_midnight(validity.end)))
  if start < end { Period { start, end } } else { none }
}

// Returns the first and the last day that an almanac needs. A date may be outside the validity.
pub fn days_needed(slots: [Slot], validity: Validity) -> (DayNumber, DayNumber) {
  claim result.0 <= validity.start / 1440 - 1 and validity.end / 1440 < result.1

  var from = validity.first_day(), to = max(from, validity.last_day())
  for slot in slots {
    if slot.days is :dates(first, last) {
      from = min(from, first)
      to = max(to, last)
    }
  }

  (from, to + 1)
}

// Returns the active periods in order, joined wherever they touch or overlap.
pub fn active_periods(timetable: Timetable, validity: Validity, almanac: Almanac) -> List<Period> {
  claim every minute: Int {
    holds(result, minute) == (is_valid_at(validity, minute) and is_in(timetable, almanac, minute))
  }

  claim are_apart(result)

  // A day that's kept loses no valid minute of its hours, even if the next day is left out.
  claim every day: DayNumber, minute: Minute {
    if any_runs_from(timetable.slots, almanac, day, minute) and not names(timetable.left_out, day) {
      holds(result, minute) == is_valid_at(validity, minute)
    }
  }

  // Other traffic is only kept out of a day that's left out by the night before.
  claim every minute: Minute {
    if holds(result, minute) and names(timetable.left_out, minute / 1440) {
      any_runs_from(timetable.slots, almanac, minute / 1440 - 1, minute)
    }
  }

  (slots, left_out) = (timetable.slots, timetable.left_out)
  has_moving_start = slots.any(slot => slot.start is :solar(_, _))
  var in_order = slots.sorted_by(slot => slot.start.earliest(validity.first_day(), almanac))
  var periods = List<Period>()
  for day in validity.first_day()..validity.last_day() + 1 {
    invariant every minute: Int {
      holds(periods, minute)
        == (is_valid_at(validity, minute)
          and any slot in slots { began_before(slot, left_out, almanac, day, minute) })
    }

    invariant is_permutation(in_order, slots)

    if is_among(left_out, day) { continue }
    if has_moving_start {
      in_order = slots.sorted_by(slot => slot.start.earliest(day, almanac))
    }

    add_day(edit periods, in_order, day, validity, almanac)
  }

  periods
}

// Adds what's valid of the slots that begin on one day.
fn add_day(
  edit periods: List<Period>,
  slots: [Slot],
  day: DayNumber,
  validity: Validity,
  almanac: Almanac,
) {
  proved require every i in 1..slots.size {
    earliest_at(slots[i - 1].start, almanac, day) <= earliest_at(slots[i].start, almanac, day)
  }

  proved require are_apart(periods)
  proved require if periods.last() is some(last) { last.start <= max(day * 1440, validity.start) }

  claim are_apart(periods)
  claim if periods.last() is some(last) { last.start <= max((day + 1) * 1440, validity.start) }
  claim every minute: Int {
    holds(periods, minute)
      == (holds(old periods, minute)
        or (is_valid_at(validity, minute)
          and any slot in slots { runs_from(slot, almanac, day, minute) }))
  }

  for at, slot in slots {
    invariant if periods.last() is some(last) {
      last.start <= max((day + 1) * 1440, validity.start)
        and (at == slots.size
          or last.start
            <= max(day * 1440 + earliest_at(slots[at].start, almanac, day), validity.start))
    }

    // The periods have gained just the valid minutes of the slots so far.
    invariant every minute: Int {
      holds(periods, minute)
        == (holds(old periods, minute)
          or (is_valid_at(validity, minute)
            and any i in 0..at { runs_from(slots[i], almanac, day, minute) }))
    }

    if not slot.days.includes(day) { continue }
    if slot.period_on(day, almanac).valid_part(validity) is some(next) { join(edit periods, next) }
  }
}

fn join(edit periods: List<Period>, next: Period) {
  proved require are_apart(periods) and next.start < next.end
  proved require if periods.last() is some(last) { last.start <= next.start }

  claim are_apart(periods)
  claim periods.last() is some(last) and last.start <= next.start
  claim every minute: Int {
    holds(periods, minute) == (holds(old periods, minute) or next.start <= minute < next.end)
  }

  if edit periods.last() is some(last) and next.start <= last.end {
    last.end = max(last.end, next.end)
  } else {
    periods.push(next)
  }
}

// Hours that follow the sun, run past midnight, last over 20 hours and reach into the validity.
pub spec fn is_slip(slot: Slot, left_out: [Days], validity: Validity, almanac: Almanac) -> Bool {
  slot.follows_sun() and any day: DayNumber { is_too_long(slot, left_out, validity, almanac, day) }
}

spec fn is_too_long(
  slot: Slot,
  left_out: [Days],
  validity: Validity,
  almanac: Almanac,
  day: Int,
) -> Bool {
  (start, end) = (earliest_at(slot.start, almanac, day), end_at(slot.start, slot.end, almanac, day))
  first_valid = max(day * 1440 + start, validity.start)
  end > 1440
    and end - start > 1200
    and is_kept(slot, left_out, almanac, day, first_valid)
    and is_valid_at(validity, first_valid)
}

// Once the sun sets before 1900, "1900-SS" would run until the next day's sunset.
pub fn find_slip(slot: Slot, left_out: [Days], validity: Validity, almanac: Almanac) -> Problem? {
  claim (result is not none) == is_slip(slot, left_out, validity, almanac)

  if not slot.follows_sun() { return none }
  for day in validity.first_day()..validity.last_day() + 1 {
    if not slot.days.includes(day) { continue }
    period = slot.period_on(day, almanac)
    if period.end - period.start > max_sun_hours * 60
        and period.end > (day + 1) * minutes_per_day
        and period.valid_part(validity) is not none
        and not is_among(left_out, day) {
      return :hours_too_long(slot, day)
    }
  }

  none
}

// The validity isn't empty, each slot happens, all that's kept of named dates is valid, and no
// hours are a slip.
pub spec fn are_covered(timetable: Timetable, validity: Validity, almanac: Almanac) -> Bool {
  is_valid_at(validity, validity.start) and every slot in timetable.slots {
    fits(slot, timetable.left_out, validity, almanac)
      and not is_slip(slot, timetable.left_out, validity, almanac)
  }
}

spec fn fits(slot: Slot, left_out: [Days], validity: Validity, almanac: Almanac) -> Bool {
  is_ever_active(slot, left_out, validity, almanac)
    and (slot.days is not :dates(_, _) or every minute: Int {
      if is_scheduled(slot, left_out, almanac, minute) { is_valid_at(validity, minute) }
    })
}

spec fn is_ever_active(slot: Slot, left_out: [Days], validity: Validity, almanac: Almanac) -> Bool {
  any minute: Int {
    is_scheduled(slot, left_out, almanac, minute) and is_valid_at(validity, minute)
  }
}

pub fn check(timetable: Timetable, validity: Validity, almanac: Almanac) -> List<Problem> {
  claim result.is_empty() == are_covered(timetable, validity, almanac)

  // A notice that passes is active at some time.
  claim if result.is_empty() and not timetable.slots.is_empty() {
    is_ever_active(timetable.slots[0], timetable.left_out, validity, almanac)
  }

  if through_midnight(validity.end) <= validity.start { return [:empty_validity] }
  timetable.slots.filter_map(slot => check_slot(slot, timetable.left_out, validity, almanac))
}

fn check_slot(slot: Slot, left_out: [Days], validity: Validity, almanac: Almanac) -> Problem? {
  if find_slip(slot, left_out, validity, almanac) is some(problem) { return problem }
  if is_covered(slot, left_out, validity, almanac) { return none }

  // D) doesn't show the times that B) or C) would have to be moved to.
  if slot.follows_sun() and kept_dates(slot.days, left_out) is some((first, last)) {
    (start, end) = (slot.period_on(first, almanac).start, slot.period_on(last, almanac).end)
    early_start: Int? = if start < validity.start { start } else { none }
    late_end: Int? = if end > through_midnight(validity.end) { end } else { none }
    return :sun_hours_outside(slot, early_start, late_end)
  }

  :hours_not_covered(slot)
}

// Hours on a named date have to be valid in full, unless it's left out. Hours that recur are meant
// to be cut off by the validity. Both have to happen at some time.
fn is_covered(slot: Slot, left_out: [Days], validity: Validity, almanac: Almanac) -> Bool {
  claim result == fits(slot, left_out, validity, almanac)
  claim if result { is_ever_active(slot, left_out, validity, almanac) }

  if slot.days is not :dates(_, _) { return happens(slot, left_out, validity, almanac) }
  (first, last) = kept_dates(slot.days, left_out) else return false

  prove is_scheduled(
    slot,
    left_out,
    almanac,
    first * 1440 + earliest_at(slot.start, almanac, first),
  )
    and (last < 0
      or is_scheduled(
        slot,
        left_out,
        almanac,
        last * 1440 + end_at(slot.start, slot.end, almanac, last) - 1,
      ))

  validity.start <= slot.period_on(first, almanac).start
    and slot.period_on(last, almanac).end <= through_midnight(validity.end)
}

// Returns the first and the last date of a range that aren't left out. Days that recur have none.
fn kept_dates(days: Days, left_out: [Days]) -> (DayNumber, DayNumber)? {
  claim if result is some((first, last)) {
    days is :dates(from, to)
      and from <= first <= last <= to
      and not names(left_out, first)
      and not names(left_out, last)
  }

  claim if days is :dates(from, to) {
    every day in from..to + 1 {
      names(left_out, day) or (result is some((first, last)) and first <= day <= last)
    }
  }

  :dates(from, to) = days else return none
  var first = from, last = to
  while first <= last and is_among(left_out, first) { first += 1 }
  while first < last and is_among(left_out, last) { last -= 1 }
  if first <= last { (first, last) } else { none }
}

fn happens(slot: Slot, left_out: [Days], validity: Validity, almanac: Almanac) -> Bool {
  claim result == is_ever_active(slot, left_out, validity, almanac)

  for day in validity.first_day()..validity.last_day() + 1 {
    invariant every minute: Int {
      not (is_valid_at(validity, minute) and began_before(slot, left_out, almanac, day, minute))
    }

    if not slot.days.includes(day) or is_among(left_out, day) { continue }
    if slot.period_on(day, almanac).valid_part(validity) is some(part) {
      prove is_scheduled(slot, left_out, almanac, part.start) and is_valid_at(validity, part.start)
      return true
    }
  }

  false
}
