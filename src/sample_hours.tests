// The validities and the helpers that the tests of D) share.

import ./hours { Validity }
import ./outline { Outline }
import ./samples { in_degrees, valid }
import ./schedule
import ./sun { Almanac }

pub const august = valid("2708100000", "2709010000")
pub const new_year = valid("2712200000", "2801100000")

pub fn shown(text: Str, validity: Validity = august) -> List<Text> {
  schedule.read(text, validity).slots.map(slot => "{slot}")
}

const coimbra = in_degrees(40, -8)

pub fn periods_of(text: Str, validity: Validity = august) -> List<hours.Period> {
  timetable = schedule.read(text, validity)
  (first, last) = hours.days_needed(timetable.slots, validity)
  almanac = Almanac.of(Outline { east: [coimbra], west: [coimbra] }, first, last)
  hours.active_periods(timetable, validity, almanac)
}

pub type DayOfAugust = Int where 1 <= it <= 31
