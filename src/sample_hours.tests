// The validities, the hours and the helpers that the tests of D) share.

import ./activity
import ./answers { Span }
import ./calendar { Weekday }
import ./coverage
import ./hours { Hours, Period }
import ./outline { Outline }
import ./samples { in_degrees, minute_of, valid }
import ./schedule
import ./sun { Almanac }
import ./timetable { Days, Slot, Time, Timetable }
import ./validity { Validity }

pub const august = valid("2708100000", "2709010000")
pub const new_year = valid("2712200000", "2801100000")

pub fn shown(text: Str, validity: Validity = august) -> List<Text> {
  schedule.read(text, validity).slots.map(slot => "{slot}")
}

const coimbra = in_degrees(40, -8)

pub fn periods_of(text: Str, validity: Validity = august) -> List<Period> {
  timetable = schedule.read(text, validity)
  (first, last) = hours.days_needed(timetable.slots, validity)
  almanac = Almanac.of(Outline { east: [coimbra], west: [coimbra] }, first, last)
  activity.periods_in(Hours { timetable, validity, almanac })
}

// 13 August 2027 is a Friday.
pub const friday = 21_043

pub fn period(start: Str, end: Str) -> Period {
  Period { start: minute_of(start), end: minute_of(end) }
}

pub fn night(days: Days) -> Slot { Slot { days, start: :clock(22 * 60), end: :clock(2 * 60) } }

pub fn daily(start: Time, end: Time) -> Slot { Slot { days: :daily, start, end } }

pub const no_sun = Almanac {}

pub fn hours_with(slots: [Slot], validity: Validity, almanac: Almanac = no_sun) -> Hours {
  Hours { timetable: Timetable { slots }, validity, almanac }
}

pub const sunrise = Time.solar(:sunrise, 0)
pub const sunset = Time.solar(:sunset, 0)

// On Friday the sun rises from 0600 to 0602, and sets from 1900 to 1902. Each day it rises ten
// minutes later, and sets ten minutes earlier.
pub const autumn = Almanac {
  first_day: friday - 5,
  days: List.filled_by(14, i => sun.Times {
    sunrise: sun.Spread { earliest: 310 + 10 * i, latest: 312 + 10 * i },
    sunset: sun.Spread { earliest: 1190 - 10 * i, latest: 1192 - 10 * i },
  }),
}

// The two weeks of `autumn` repeat, so that there are times for any validity.
pub fn autumn_findings(slot: Slot, start: Str, end: Str, left_out: [Days] = []) -> List<Text> {
  validity = valid(start, end)
  (first_day, last_day) = hours.days_needed([slot], validity)
  days = List.filled_by(last_day - first_day + 1, i => {
    autumn.days[(first_day + i - autumn.first_day).floor_mod(14)]
  })

  timetable = Timetable { slots: [slot], left_out }
  coverage.check(Hours { timetable, validity, almanac: Almanac { first_day, days } })
    .map(problem => "{problem}")
}

// The periods of SR-SS in the default sample.
pub const three_days: List<Span> = [
  ("08131400", "08131930:54"),
  ("08140539:57", "08141929:34"),
  ("08150540:55", "08151928:12"),
]

// The periods of 0600-2100 in the default sample.
pub const fixed_days: List<Span> = [
  ("08131400", "08132100"),
  ("08140600", "08142100"),
  ("08150600", "08152100"),
]

// A slow model of the days and the half hours of a schedule in August 2027.
pub type Half = Int where 0 <= it < 48
pub type DayOfAugust = Int where 1 <= it <= 31
pub type Range = every_day | weekdays(Weekday, Weekday) | dates(DayOfAugust, DayOfAugust)

pub fn range_text(range: Range) -> Text {
  names = ["Mon", "Tue", "Wed", "Thu", "Fri", "Sat", "Sun"]
  match range {
    :every_day => "DAILY"
    :weekdays(first, last) => "{names[first]}-{names[last]}"
    :dates(one, other) => "AUG {min(one, other).zero_pad(2)}-{max(one, other)}"
  }
}

pub fn group_text(range: Range, from: Half, to: Half) -> Text {
  clocks = [from, to].map(half => (half / 2 * 100 + half % 2 * 30).zero_pad(4)).join("-")
  "{range_text(range)} {clocks}"
}

// Day 0 is Saturday 31 July.
pub fn has_day(range: Range, day: Int) -> Bool {
  weekday = (day + 5) % 7
  match range {
    :every_day => true
    :weekdays(first, last) if first <= last => first <= weekday <= last
    :weekdays(first, last) => not (last < weekday < first)
    :dates(one, other) => min(one, other) <= day <= max(one, other)
  }
}
