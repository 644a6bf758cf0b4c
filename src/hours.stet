// When a notice is active: the hours of its schedule that fall within its validity. All is in UTC.

import time { DayNumber }
import ./calendar { Minute, minutes_per_day, through_midnight }
import ./problem { Problem }
import ./sun { Almanac }
import ./timetable { Days, Slot, Timetable }
import ./timing {
  any_runs_from, are_apart, began_before, earliest_at, end_at, fits, have_no_fault, holds,
  is_ever_active, is_in, is_scheduled, is_slip, is_valid_at, names, runs_from,
}
import ./validity { Validity }

// Hours that follow the sun and run past midnight are a slip if they last longer.
pub const max_sun_hours = 20

// In minutes since the start of 1970. It includes its start, and not its end.
pub data Period { start: Int, end: Int }

// A timetable, with all that's needed to put it on the calendar.
pub data Hours { timetable: Timetable, validity: Validity, almanac: Almanac }

// Returns the hours that would begin on a day, be they valid or not.
fn Hours.period_on(self, slot: Slot, day: DayNumber) -> Period {
  claim result.start == day * 1440 + earliest_at(slot.start, @almanac, day)
  claim result.end == day * 1440 + end_at(slot.start, slot.end, @almanac, day)

  start = slot.start.earliest(day, @almanac)
  var end: Int = slot.end.latest(day, @almanac)
  if end <= start { end = minutes_per_day + slot.end.latest(day + 1, @almanac) }

  midnight = day * minutes_per_day
  Period { start: midnight + start, end: midnight + through_midnight(end) }
}

fn Hours.valid_part(self, period: Period) -> Period? {
  start = max(period.start, @validity.start)
  end = min(period.end, through_midnight(@validity.end))
  if start < end { Period { start, end } } else { none }
}

// Returns the first and the last day that an almanac needs. A date may be outside the validity.
pub fn days_needed(slots: [Slot], validity: Validity) -> (DayNumber, DayNumber) {
  claim result.0 <= validity.start / 1440 - 1 and validity.end / 1440 < result.1

  var from = validity.first_day(), to = max(from, validity.last_day())
  for slot in slots {
    if slot.days is :dates(first, last) {
      from = min(from, first)
      to = max(to, last)
    }
  }

  (from, to + 1)
}

// Returns the active periods in order, joined wherever they touch or overlap.
pub fn active_periods(hours: Hours) -> List<Period> {
  claim every minute: Int {
    holds(result, minute) == (is_valid_at(hours.validity, minute) and is_in(hours, minute))
  }

  claim are_apart(result)

  // A day that's kept loses no valid minute of its hours, even if the next day is left out.
  claim every day: DayNumber, minute: Minute {
    if any_runs_from(hours.timetable.slots, hours.almanac, day, minute)
        and not names(hours.timetable.left_out, day) {
      holds(result, minute) == is_valid_at(hours.validity, minute)
    }
  }

  // Other traffic is only kept out of a day that's left out by the night before.
  claim every minute: Minute {
    if holds(result, minute) and names(hours.timetable.left_out, minute / 1440) {
      any_runs_from(hours.timetable.slots, hours.almanac, minute / 1440 - 1, minute)
    }
  }

  slots = hours.timetable.slots
  has_moving_start = slots.any(slot => slot.start is :solar(_, _))
  first_day = hours.validity.first_day()
  var in_order = slots.sorted_by(slot => slot.start.earliest(first_day, hours.almanac))
  var periods = List<Period>()
  for day in first_day..hours.validity.last_day() + 1 {
    invariant every minute: Int {
      holds(periods, minute)
        == (is_valid_at(hours.validity, minute)
          and any slot in slots { began_before(hours, slot, day, minute) })
    }

    invariant is_permutation(in_order, slots)

    if hours.timetable.leaves_out(day) { continue }
    if has_moving_start {
      in_order = slots.sorted_by(slot => slot.start.earliest(day, hours.almanac))
    }

    add_day(edit periods, hours, in_order, day)
  }

  periods
}

// Adds what's valid of the slots that begin on one day.
fn add_day(edit periods: List<Period>, hours: Hours, slots: [Slot], day: DayNumber) {
  spec validity = hours.validity
  spec almanac = hours.almanac

  proved require every i in 1..slots.size {
    earliest_at(slots[i - 1].start, almanac, day) <= earliest_at(slots[i].start, almanac, day)
  }

  proved require are_apart(periods)
  proved require if periods.last() is some(last) { last.start <= max(day * 1440, validity.start) }

  claim are_apart(periods)
  claim if periods.last() is some(last) { last.start <= max((day + 1) * 1440, validity.start) }
  claim every minute: Int {
    holds(periods, minute)
      == (holds(old periods, minute)
        or (is_valid_at(validity, minute)
          and any slot in slots { runs_from(slot, almanac, day, minute) }))
  }

  for at, slot in slots {
    invariant if periods.last() is some(last) {
      last.start <= max((day + 1) * 1440, validity.start)
        and (at == slots.size
          or last.start
            <= max(day * 1440 + earliest_at(slots[at].start, almanac, day), validity.start))
    }

    // The periods have gained just the valid minutes of the slots so far.
    invariant every minute: Int {
      holds(periods, minute)
        == (holds(old periods, minute)
          or (is_valid_at(validity, minute)
            and any i in 0..at { runs_from(slots[i], almanac, day, minute) }))
    }

    if not slot.days.includes(day) { continue }
    if hours.valid_part(hours.period_on(slot, day)) is some(next) { join(edit periods, next) }
  }
}

fn join(edit periods: List<Period>, next: Period) {
  proved require are_apart(periods) and next.start < next.end
  proved require if periods.last() is some(last) { last.start <= next.start }

  claim are_apart(periods)
  claim periods.last() is some(last) and last.start <= next.start
  claim every minute: Int {
    holds(periods, minute) == (holds(old periods, minute) or next.start <= minute < next.end)
  }

  if edit periods.last() is some(last) and next.start <= last.end {
    last.end = max(last.end, next.end)
  } else {
    periods.push(next)
  }
}

// Once the sun sets before 1900, "1900-SS" would run until the next day's sunset.
pub fn find_slip(hours: Hours, slot: Slot) -> Problem? {
  claim (result is not none) == is_slip(hours, slot)

  if not slot.follows_sun() { return none }
  for day in hours.validity.first_day()..hours.validity.last_day() + 1 {
    if not slot.days.includes(day) { continue }
    period = hours.period_on(slot, day)
    if period.end - period.start > max_sun_hours * 60
        and period.end > (day + 1) * minutes_per_day
        and hours.valid_part(period) is not none
        and not hours.timetable.leaves_out(day) {
      return :hours_too_long(slot, day)
    }
  }

  none
}

pub fn check(hours: Hours) -> List<Problem> {
  claim result.is_empty() == have_no_fault(hours)

  // A notice that passes is active at some time.
  claim if result.is_empty() and not hours.timetable.slots.is_empty() {
    is_ever_active(hours, hours.timetable.slots[0])
  }

  if through_midnight(hours.validity.end) <= hours.validity.start { return [:empty_validity] }
  hours.timetable.slots.filter_map(slot => check_slot(hours, slot))
}

fn check_slot(hours: Hours, slot: Slot) -> Problem? {
  if find_slip(hours, slot) is some(problem) { return problem }
  if suits_validity(hours, slot) { return none }

  // D) doesn't show the times that B) or C) would have to be moved to.
  if slot.follows_sun() and kept_dates(hours.timetable, slot.days) is some((first, last)) {
    (start, end) = (hours.period_on(slot, first).start, hours.period_on(slot, last).end)
    early_start: Int? = if start < hours.validity.start { start } else { none }
    late_end: Int? = if end > through_midnight(hours.validity.end) { end } else { none }
    return :sun_hours_outside(slot, early_start, late_end)
  }

  :hours_not_covered(slot)
}

// Hours on a named date have to be valid in full, unless it's left out. Hours that recur are meant
// to be cut off by the validity. Both have to happen at some time.
fn suits_validity(hours: Hours, slot: Slot) -> Bool {
  claim result == fits(hours, slot)
  claim if result { is_ever_active(hours, slot) }

  if slot.days is not :dates(_, _) { return happens(hours, slot) }
  (first, last) = kept_dates(hours.timetable, slot.days) else return false
  (start, end) = (hours.period_on(slot, first).start, hours.period_on(slot, last).end)

  // If either end is outside the validity, its own minute shows that the slot doesn't fit.
  // `is_scheduled` may misplace a last minute before 1970, since / rounds toward 0. But then the
  // first minute is before B), which is enough.
  prove is_scheduled(hours, slot, start) and (last < 0 or is_scheduled(hours, slot, end - 1))

  hours.validity.start <= start and end <= through_midnight(hours.validity.end)
}

// Returns the first and the last date of a range that aren't left out. Days that recur have none.
fn kept_dates(timetable: Timetable, days: Days) -> (DayNumber, DayNumber)? {
  claim if result is some((first, last)) {
    days is :dates(from, to)
      and from <= first <= last <= to
      and not names(timetable.left_out, first)
      and not names(timetable.left_out, last)
  }

  claim if days is :dates(from, to) {
    every day in from..to + 1 {
      names(timetable.left_out, day) or (result is some((first, last)) and first <= day <= last)
    }
  }

  :dates(from, to) = days else return none
  var first = from, last = to
  while first <= last and timetable.leaves_out(first) { first += 1 }
  while first < last and timetable.leaves_out(last) { last -= 1 }
  if first <= last { (first, last) } else { none }
}

fn happens(hours: Hours, slot: Slot) -> Bool {
  claim result == is_ever_active(hours, slot)

  for day in hours.validity.first_day()..hours.validity.last_day() + 1 {
    invariant every minute: Int {
      not (is_valid_at(hours.validity, minute) and began_before(hours, slot, day, minute))
    }

    if not slot.days.includes(day) or hours.timetable.leaves_out(day) { continue }
    if hours.valid_part(hours.period_on(slot, day)) is some(part) {
      prove is_scheduled(hours, slot, part.start) and is_valid_at(hours.validity, part.start)
      return true
    }
  }

  false
}
