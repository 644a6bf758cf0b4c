// When a notice is active: the hours of its schedule that fall within its validity.

import time { DayNumber }
import ./calendar { Minute }
import ./hours { Hours, Period }
import ./timetable { Slot }
import ./timing {
  any_runs_from, are_apart, began_before, earliest_at, holds, is_in, is_valid_at, names, runs_from,
}

// Returns the active periods in order, joined wherever they touch or overlap.
pub fn periods_in(hours: Hours) -> List<Period> {
  claim every minute: Int {
    holds(result, minute) == (is_valid_at(hours.validity, minute) and is_in(hours, minute))
  }

  claim are_apart(result)

  // A day that's kept loses no valid minute of its hours, even if the next day is left out.
  claim every day: DayNumber, minute: Minute {
    if any_runs_from(hours.timetable.slots, hours.almanac, day, minute)
        and not names(hours.timetable.left_out, day) {
      holds(result, minute) == is_valid_at(hours.validity, minute)
    }
  }

  // Other traffic is only kept out of a day that's left out by the night before.
  claim every minute: Minute {
    if holds(result, minute) and names(hours.timetable.left_out, minute / 1440) {
      any_runs_from(hours.timetable.slots, hours.almanac, minute / 1440 - 1, minute)
    }
  }

  slots = hours.timetable.slots
  has_moving_start = slots.any(slot => slot.start is :solar(_, _))
  first_day = hours.validity.first_day()
  var in_order = slots.sorted_by(slot => slot.start.earliest(first_day, hours.almanac))
  var periods = List<Period>()
  for day in first_day..hours.validity.last_day() + 1 {
    invariant every minute: Int {
      holds(periods, minute)
        == (is_valid_at(hours.validity, minute)
          and any slot in slots { began_before(hours, slot, day, minute) })
    }

    invariant is_permutation(in_order, slots)

    if hours.timetable.leaves_out(day) { continue }
    if has_moving_start {
      in_order = slots.sorted_by(slot => slot.start.earliest(day, hours.almanac))
    }

    add_day(edit periods, hours, in_order, day)
  }

  periods
}

// Adds what's valid of the slots that begin on one day.
fn add_day(edit periods: List<Period>, hours: Hours, slots: [Slot], day: DayNumber) {
  spec validity = hours.validity
  spec almanac = hours.almanac

  proved require every i in 1..slots.size {
    earliest_at(slots[i - 1].start, almanac, day) <= earliest_at(slots[i].start, almanac, day)
  }

  proved require are_apart(periods)
  proved require if periods.last() is some(last) { last.start <= max(day * 1440, validity.start) }

  claim are_apart(periods)
  claim if periods.last() is some(last) { last.start <= max((day + 1) * 1440, validity.start) }
  claim every minute: Int {
    holds(periods, minute)
      == (holds(old periods, minute)
        or (is_valid_at(validity, minute)
          and any slot in slots { runs_from(slot, almanac, day, minute) }))
  }

  for at, slot in slots {
    invariant if periods.last() is some(last) {
      last.start <= max((day + 1) * 1440, validity.start)
        and (at == slots.size
          or last.start
            <= max(day * 1440 + earliest_at(slots[at].start, almanac, day), validity.start))
    }

    // The periods have gained just the valid minutes of the slots so far.
    invariant every minute: Int {
      holds(periods, minute)
        == (holds(old periods, minute)
          or (is_valid_at(validity, minute)
            and any i in 0..at { runs_from(slots[i], almanac, day, minute) }))
    }

    if not slot.days.includes(day) { continue }
    if hours.valid_part(hours.period_on(slot, day)) is some(next) { join(edit periods, next) }
  }
}

fn join(edit periods: List<Period>, next: Period) {
  proved require are_apart(periods) and next.start < next.end
  proved require if periods.last() is some(last) { last.start <= next.start }

  claim are_apart(periods)
  claim periods.last() is some(last) and last.start <= next.start
  claim every minute: Int {
    holds(periods, minute) == (holds(old periods, minute) or next.start <= minute < next.end)
  }

  if edit periods.last() is some(last) and next.start <= last.end {
    last.end = max(last.end, next.end)
  } else {
    periods.push(next)
  }
}
