import time { Date, DayNumber }
import ../airspace
import ./answers { daytime, expect_passes, no_schedule, reason, refusal }
import ./calendar { month_names }
import ./sample_hours { new_year, periods_of, shown }
import ./samples { Sample, minute_of, valid }
import ./schedule
import ./validity { Validity }

// The year of one date

test "a date outside the validity takes the nearest year" {
  expect shown("DEC 01 FEB 29 0800-1200", new_year)
    == ["2027-12-01 0800-1200", "2028-02-29 0800-1200"]
}

test "a date that comes twice in the validity is refused" {
  expect schedule.read(
    "AUG 12 0800-1200",
    valid("2708100000", "2808200000"),
  ) fails :unreadable_schedule(_)
}

fn all_of_2027(schedule: Str) -> Sample {
  Sample { start: "2701010000", end: "2712312359", schedule }
}

test "a date that no year has is refused" {
  expect reason(all_of_2027("0600-2100 EXC APR 31")) == "{no_schedule} there's no APR 31"
}

test "a validity that ends at midnight doesn't hold the day that then begins" {
  expect shown("JAN 01-DEC 31 0800-1200", valid("2701010000", "2801010000"))
    == ["2027-01-01 to 2027-12-31 0800-1200"]
}

type FirstDay = Int where 11_000 <= it <= 47_000
type DayCount = Int where 1 <= it <= 365

// The claims would let any date be refused.
test "each day of a validity of up to a year is read as itself" (first: FirstDay, days: DayCount) {
  count = each(days, 365)
  validity = Validity { start: first * 1440, end: (first + count) * 1440 - each(0, 1) }
  day = first + each(0, count / 2, count - 1)
  date = Date.from_day_number(day)
  expect nearest_date(date.month, date.day, validity) == day
}

// FEB 29

fn around_march(year: Int, schedule: Str) -> Sample {
  Sample { start: "{year}02250000", end: "{year}03102359", schedule }
}

test "a FEB 29 that doesn't exist is unreadable, and doesn't take out March" {
  schedule = each("0600-2100 EXC FEB 27-29", "0600-2100 EXC FEB 29", "FEB 25-29 0600-2100")
  expect refusal(around_march(each(26, 27), schedule)) is :unreadable_schedule(_)
  expect refusal(around_march(29, "0600-2100 EXC FEB 29-MAR 02")) is :unreadable_schedule(_)
}

test "the end of February may be left out, if it has those days" {
  dates = "0225 0226 0301 0302 0303 0304 0305 0306 0307 0308 0309 0310"
  expect_passes(around_march(27, "0600-2100 EXC FEB 27-28"), daytime(dates))
  expect_passes(around_march(28, "0600-2100 EXC FEB 27-29"), daytime(dates))

  december = Sample { start: "2712300000", end: "2712312359", schedule: "0600-2100 EXC FEB 29" }
  expect_passes(december, daytime("1230 1231"))
}

test "FEB 29 is read exactly when it's valid, or the nearest February has one" {
  days = each(1, 2, 14, 340, 366)
  for start in 20_819..20_819 + 3 * 365 {
    end = start + days - 1

    // The years of the days in February that are found first, going outward from the validity.
    var years = List.filled_by(days, i => start + i).filter_map(february_year), reach = 0
    while years.is_empty() {
      reach += 1
      years = [start - reach, end + reach].filter_map(february_year)
    }

    is_valid = start <= 21_184 + 59 <= end
    found = nearest_date(2, 29, Validity { start: start * 1440, end: (end + 1) * 1440 }) catch _ {
      none
    }

    expect found
      == if is_valid or years.all(year => year == 2028) { some(21_184 + 59) } else { none }
  }
}

fn february_year(day: Int) -> Int? {
  date = Date.from_day_number(day)
  if date.month == 2 { date.year } else { none }
}

// The years of a range

test "a range can't run through New Year in a notice for all of one year, but two may" {
  expect reason(all_of_2027("0600-2100 EXC DEC 24-JAN 02"))
    == "{no_schedule} a range of dates runs backward"

  in_two = all_of_2027("0600-2100 EXC DEC 24-31 JAN 01-02")
  expect_passes(in_two)
  periods = airspace.active_periods(in_two.request())
  expect periods.size == 355
  expect (periods[0].start, periods[354].end) == (minute_of("2701030600"), minute_of("2712232100"))
}

test "the ends of a range aren't put in different Februaries" {
  sample = Sample { start: "2708200000", end: "2708212359", schedule: "0600-2100 EXC FEB 27-29" }
  expect refusal(sample) is :unreadable_schedule(_)
  expect_passes(Sample { ..sample, schedule: "0600-2100 EXC FEB 29" }, daytime("0820 0821"))
}

fn month_and_day(day: DayNumber) -> (Int, Int) {
  date = Date.from_day_number(day)
  (date.month, date.day)
}

type LeapDay = Int where 0 <= it < 366

// 1 January 2028 is day 21,184.
fn leap_name(day: LeapDay) -> (Int, Int) { month_and_day(21_184 + day) }

fn date_text(name: (Int, Int)) -> Text { "{month_names[name.0 - 1]} {name.1}" }

// It knows nothing of years. A range is the days that come between its ends on a wall calendar.
fn expect_only_named(first: (Int, Int), last: (Int, Int), start: DayNumber, days: Int) {
  validity = Validity { start: start * 1440, end: (start + days) * 1440 }
  range = "{date_text(first)}-{date_text(last)}"
  (left_out, active) = (
    periods_of("H24 EXC {range}", validity),
    periods_of("{range} H24", validity),
  ) catch :unreadable_schedule(_) {
    return
  }

  for day in start..start + days {
    name = month_and_day(day)
    is_named = if first <= last { first <= name <= last } else { not (last < name < first) }
    if not is_named {
      expect left_out.any(period => period.start <= day * 1440 < period.end)
      expect not active.any(period => period.start <= day * 1440 < period.end)
    }
  }
}

// The longest of these validities still ends by 2099.
type LongStart = Int where 11_000 <= it <= 46_700
type LongCount = Int where 1 <= it <= 730

test "a range of dates never takes in a day that it doesn't name" (
  ends: (LeapDay, LeapDay),
  start: LongStart,
  days: LongCount,
) {
  expect_only_named(leap_name(ends.0), leap_name(ends.1), start, each(days, 1 + days % 30))
}

// Day 20,819 is 1 January 2027.
test "a range that ends or begins on FEB 29 takes in no other day, at any time in three years" {
  (first, last) = each(((2, 27), (2, 29)), ((1, 10), (2, 29)), ((2, 29), (3, 2)))
  days = each(3, 14, 200, 340, 365)
  for start in 20_819..20_819 + 3 * 365 by 3 { expect_only_named(first, last, start, days) }
}
