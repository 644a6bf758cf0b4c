// Which year a date in D) is in, since none is written. Each date takes the year that puts it in
// the validity, or else nearest to it. It's refused if that's in doubt:
// - It comes more than once in the validity.
// - It's a FEB 29 outside the validity, and a February without one is as near.
// - It's one end of a range, which would then run backward or last over a year.

import time { Date, DayNumber }
import ./calendar { Month, month_names }
import ./problem { Problem }
import ./timetable { Days }
import ./validity { Validity }

// The most days from a range's first date to its last, as from JAN 01 to DEC 31 in a leap year.
const longest_range = 365

pub fn nearest_date(month: Month, day: Int, validity: Validity) -> DayNumber fails Problem {
  claim if succeeds {
    Date.from_day_number(result).month == month and Date.from_day_number(result).day == day
  }

  // A date that's in the validity is never put in another year.
  claim if succeeds {
    every date: Date {
      if date.month == month
          and date.day == day
          and validity.start / 1440 <= date.day_number() <= (validity.end - 1) / 1440 {
        result == date.day_number()
      }
    }
  }

  (first, last) = validity.dates()
  var dates = List<Date>()
  for year in first.year - 1..max(first.year, last.year) + 2 {
    invariant every date: Date {
      dates.has(date)
        == (date.month == month and date.day == day and first.year - 1 <= date.year < year)
    }

    if Date.of(year, month, day) is some(date) { dates.push(date) }
  }

  if dates.count(date => first <= date <= last) > 1 {
    fail :unreadable_schedule("{name_of(month, day)} comes more than once in the validity")
  }

  nearest = dates.min_by(date => max(time.days_between(date, first), time.days_between(last, date)))
  if nearest is some(date) and not is_stray_leap_day(date, first, last) { return date.day_number() }
  fail :unreadable_schedule("there's no {name_of(month, day)}")
}

fn name_of(month: Month, day: Int) -> Text { "{month_names[month - 1]} {day}" }

// Whether a FEB 29 was more likely meant for a February that's as near, though that one is too
// short.
fn is_stray_leap_day(date: Date, first: Date, last: Date) -> Bool {
  if date.month != 2 or date.day != 29 or first <= date <= last { return false }
  gap = days_to_february(date.year, first, last)
  [date.year - 1, date.year + 1].any(year => days_to_february(year, first, last) <= gap)
}

// Returns 0 if that year's February has any of the dates from `first` to `last`.
fn days_to_february(year: Int, first: Date, last: Date) -> Int {
  start = Date.of(year, 2, 1) else panic("it's within a few years of the validity")
  end = start.year_month().last_day()
  max(0, max(time.days_between(end, first), time.days_between(last, start)))
}

// Each end has taken its own year. Half a year from February, those of "FEB 27-29" may differ.
pub fn range(first: DayNumber, last: DayNumber) -> Days fails Problem {
  if last < first { fail :unreadable_schedule("a range of dates runs backward") }
  if last - first > longest_range {
    fail :unreadable_schedule("a range of dates would last over a year")
  }

  :dates(first, last)
}
