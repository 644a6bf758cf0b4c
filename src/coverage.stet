// The findings about hours: those that B) and C) don't cover, and those that are a slip.

import time { DayNumber }
import ./calendar { minutes_per_day, through_midnight }
import ./hours { Hours }
import ./problem { Problem }
import ./timetable { Days, Slot, Timetable }
import ./timing {
  began_before, fits, have_no_fault, is_ever_active, is_scheduled, is_slip, is_valid_at, names,
}

// Hours that follow the sun and run past midnight are a slip if they last longer.
pub const max_sun_hours = 20

pub fn check(hours: Hours) -> List<Problem> {
  claim result.is_empty() == have_no_fault(hours)

  // A notice that passes is active at some time.
  claim if result.is_empty() and not hours.timetable.slots.is_empty() {
    is_ever_active(hours, hours.timetable.slots[0])
  }

  if through_midnight(hours.validity.end) <= hours.validity.start { return [:empty_validity] }
  hours.timetable.slots.filter_map(slot => check_slot(hours, slot))
}

fn check_slot(hours: Hours, slot: Slot) -> Problem? {
  if find_slip(hours, slot) is some(problem) { return problem }
  if suits_validity(hours, slot) { return none }

  // D) doesn't show the times that B) or C) would have to be moved to.
  if slot.follows_sun() and kept_dates(hours.timetable, slot.days) is some((first, last)) {
    (start, end) = (hours.period_on(slot, first).start, hours.period_on(slot, last).end)
    early_start: Int? = if start < hours.validity.start { start } else { none }
    late_end: Int? = if end > through_midnight(hours.validity.end) { end } else { none }
    return :sun_hours_outside(slot, early_start, late_end)
  }

  :hours_not_covered(slot)
}

// Hours on a named date have to be valid in full, unless it's left out. Hours that recur are meant
// to be cut off by the validity. Both have to happen at some time.
fn suits_validity(hours: Hours, slot: Slot) -> Bool {
  claim result == fits(hours, slot)
  claim if result { is_ever_active(hours, slot) }

  if slot.days is not :dates(_, _) { return happens(hours, slot) }
  (first, last) = kept_dates(hours.timetable, slot.days) else return false
  (start, end) = (hours.period_on(slot, first).start, hours.period_on(slot, last).end)

  // If either end is outside the validity, its own minute shows that the slot doesn't fit.
  // `is_scheduled` may misplace a last minute before 1970, since / rounds toward 0. But then the
  // first minute is before B), which is enough.
  prove is_scheduled(hours, slot, start) and (last < 0 or is_scheduled(hours, slot, end - 1))

  hours.validity.start <= start and end <= through_midnight(hours.validity.end)
}

// Returns the first and the last date of a range that aren't left out. Days that recur have none.
fn kept_dates(timetable: Timetable, days: Days) -> (DayNumber, DayNumber)? {
  claim if result is some((first, last)) {
    days is :dates(from, to)
      and from <= first <= last <= to
      and not names(timetable.left_out, first)
      and not names(timetable.left_out, last)
  }

  claim if days is :dates(from, to) {
    every day in from..to + 1 {
      names(timetable.left_out, day) or (result is some((first, last)) and first <= day <= last)
    }
  }

  :dates(from, to) = days else return none
  var first = from, last = to
  while first <= last and timetable.leaves_out(first) { first += 1 }
  while first < last and timetable.leaves_out(last) { last -= 1 }
  if first <= last { (first, last) } else { none }
}

fn happens(hours: Hours, slot: Slot) -> Bool {
  claim result == is_ever_active(hours, slot)

  for day in hours.validity.first_day()..hours.validity.last_day() + 1 {
    invariant every minute: Int {
      not (is_valid_at(hours.validity, minute) and began_before(hours, slot, day, minute))
    }

    if not slot.days.includes(day) or hours.timetable.leaves_out(day) { continue }
    if hours.valid_part(hours.period_on(slot, day)) is some(part) {
      prove is_scheduled(hours, slot, part.start) and is_valid_at(hours.validity, part.start)
      return true
    }
  }

  false
}

pub fn first_slip(hours: Hours) -> Problem? {
  claim (result is none) == every slot in hours.timetable.slots { not is_slip(hours, slot) }

  for slot in hours.timetable.slots {
    if find_slip(hours, slot) is some(problem) { return problem }
  }

  none
}

// Once the sun sets before 1900, "1900-SS" would run until the next day's sunset.
fn find_slip(hours: Hours, slot: Slot) -> Problem? {
  claim (result is not none) == is_slip(hours, slot)

  if not slot.follows_sun() { return none }
  for day in hours.validity.first_day()..hours.validity.last_day() + 1 {
    if not slot.days.includes(day) { continue }
    period = hours.period_on(slot, day)
    if period.end - period.start > max_sun_hours * 60
        and period.end > (day + 1) * minutes_per_day
        and hours.valid_part(period) is not none
        and not hours.timetable.leaves_out(day) {
      return :hours_too_long(slot, day)
    }
  }

  none
}
