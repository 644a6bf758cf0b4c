// The days that EXC leaves out. months.tests and years.tests have the rules for its dates.

import time { DayNumber }
import ./activity
import ./answers { expect_passes, expect_periods, reason, refusal }
import ./calendar { Weekday }
import ./coverage
import ./hours { Hours }
import ./problem { Problem }
import ./sample_hours {
  DayOfAugust, Half, Range, august, autumn_findings, daily, fixed_days, friday, group_text, has_day,
  new_year, night, no_sun, period, periods_of, range_text, sunrise, sunset, three_days,
}
import ./samples { Sample, valid }
import ./schedule
import ./timetable { Days, Slot, Timetable }
import ./validity { Validity }

// How they're written

test "EXC leaves out a weekday or a date, and a draft keeps its words" {
  sample = Sample {
    schedule: each("0600-2100 EXC SAT", "DAILY 0600-2100, EXC AUG 14", "0600-2100 EXC 14"),
  }

  expect_passes(sample, [("08131400", "08132100"), ("08150600", "08152100")])
}

test "EXC takes lists and ranges, and days that have no hours" {
  days = each("SAT SUN", "SAT-MON", "AUG 14-15 20")
  expect_passes(Sample { schedule: "0600-2100 EXC {days}" }, [("08131400", "08132100")])
  expect_passes(Sample { schedule: "0600-2100 EXC TUE" }, fixed_days)
}

test "the days after EXC are written as elsewhere" {
  expect schedule.read(each("H24 EXC MON, FRI-SUN", "H24; exc Mon Fri – Sun UTC."), august).left_out
    == [Days.weekdays(0, 0), Days.weekdays(4, 6)]

  dates = each("DEC 30-JAN 02 05", "DEC 01 FEB 29")
  expect schedule.read("H24 EXC {dates}", new_year).left_out
    == schedule.read("{dates} H24", new_year).slots.map(slot => slot.days)
}

test "a shift's minutes aren't mixed up with a date that's left out" {
  expect periods_of("AUG 14-15 SR-SS PLUS 14 EXC 15") == periods_of("AUG 14 SR-SS PLUS 14")
}

test "an EXC that's read only in part is refused" {
  text = each(
    "H24 MON EXC SUN",
    "H24 EXC EXC SUN",
    "H24 EXC SAT DAILY",
    "H24 EXC DAILY SAT",
    "H24 EXC SAT-",
    "H24 EXC SAT-15",
    "H24 EXC 14 SUN",
    "H24 EXC SAT...MON",
    "H24 EXC SAT AND SUN",
    "H24 EXC SAT, SUN 0800-1200",
    "H24 EXC AUG",
    "H24 EXC AUG 32",
    "H24 EXC AUG 16-14",
    "H24 EXC 14 AUG",
    "H24 EXC 14 AUG 27",
    "H24 EXC AUG 14 2027",
    "13-15 H24 EXC AUG 14",
    "SR-SS PLUS EXC 14",
    "H24 EXCEPT SUN",
  )
  expect schedule.read(text, august) fails :unreadable_schedule(_)
}

test "any other use of EXC is unreadable" {
  schedule = each(
    "EXC SUN",
    "0600-2100 EXC",
    "0600-2100 EXC HOL",
    "0600-2100 EXC DAILY",
    "0600-2100 EXC 1200-1300",
    "0600-2100 EXC SAT 1200-1300",
    "0600-2100 EXC SAT AUG 15",
    "0600-2100 EXC SAT EXC SUN",
    "DAILY EXC SAT 0600-2100",
  )
  expect refusal(Sample { schedule }) is :unreadable_schedule(_)
}

// The periods that are left

test "EXC applies to every group, and to the sun's times" {
  expect_passes(Sample { schedule: "FRI-SAT 1500-1800, SAT-SUN 0800-1200 EXC AUG 14" }, [
    ("08131500", "08131800"),
    ("08150800", "08151200"),
  ])
  expect_passes(Sample { schedule: "SR-SS EXC SUN" }, three_days[..2])
}

test "a night is left out with the day on which it begins" {
  expect_passes(Sample { schedule: "2200-0200 EXC SAT" }, [("08132200", "08140200")])
  expect_passes(Sample { schedule: "H24 EXC SAT" }, [
    ("08131400", "08140000"),
    ("08150000", "08152100"),
  ])

  early = Sample { start: "2708130100", schedule: "HN EXC {each("THU SAT", "12 14")}" }
  expect_passes(early, [("08131930:20", "08140540:31"), ("08151927:39", "08152100")])
}

fn on(day: DayNumber) -> Days { :dates(day, day) }

test "a day that's left out loses its own night, and the night before stays whole" {
  nights = Timetable {
    slots: [night(:daily)],
    left_out: [each(on(friday + 1), Days.weekdays(5, 5))],
  }

  weekend = Hours {
    timetable: nights,
    validity: valid("2708131200", "2708161200"),
    almanac: no_sun,
  }

  expect activity.periods_in(weekend)
    == [period("2708132200", "2708140200"), period("2708152200", "2708160200")]
  expect activity.periods_in(Hours { ..weekend, validity: valid("2708150100", "2708152300") })
    == [period("2708152200", "2708152300")]
}

// Whether B) and C) cover what's left

test "dates that are left out needn't be valid, and the others must" {
  expect_passes(Sample { schedule: "AUG 13-16 0600-2100 EXC AUG 13 16" }, fixed_days[1..])
  expect_passes(Sample { schedule: "AUG 13-15 SR-SS EXC FRI" }, three_days[1..])

  sample = Sample { schedule: "AUG 13-16 0600-2100 EXC AUG 13" }
  expect reason(sample) == "B) and C) don't cover 2027-08-13 to 2027-08-16 0600-2100 in D)"
  expect_periods(sample, fixed_days[1..])
}

test "only the dates that are kept have to be valid" {
  nights = Slot { days: :dates(friday - 2, friday + 3), start: sunset, end: sunrise }
  lead = "B) and C) don't cover 2027-08-11 to 2027-08-16 SS-SR in D), which"
  ends = [Days.weekdays(6, 0), Days.weekdays(2, 3)]
  expect autumn_findings(nights, "2708131900", "2708150622", ends) == []
  expect autumn_findings(nights, "2708131901", "2708150621", ends)
    == ["{lead} starts at 2027-08-13 1900 and ends at 2027-08-15 0622"]
}

test "hours with nothing left have one finding, no draft and no periods" {
  (schedule, days) = each(
    ("0600-2100 EXC FRI-SUN", "DAILY"),
    ("SUN 0600-2100 EXC SUN", "SUN"),
    ("AUG 14 0600-2100 EXC SAT", "2027-08-14"),
  )
  expect reason(Sample { schedule }) == "B) and C) don't cover {days} 0600-2100 in D)"
  expect_periods(Sample { schedule }, [])
}

test "each day in a list has to have something left" {
  sample = Sample { schedule: "AUG 14 15 0600-2100 EXC 14" }
  expect reason(sample) == "B) and C) don't cover 2027-08-14 0600-2100 in D)"
  expect_periods(sample, fixed_days[2..])
}

test "hours that have nothing left are reported as never happening" {
  days = each(Days.daily, Days.weekdays(4, 6), Days.dates(friday, friday + 1))
  slot = each(night(days), Slot { days, start: sunrise, end: sunset })
  expect autumn_findings(slot, "2708130300", "2708152359", [:weekdays(4, 6)])
    == ["B) and C) don't cover {slot} in D)"]
}

test "a day that's left out is no slip" {
  evening = daily(:clock(18 * 60 + 52), sunset)
  expect autumn_findings(evening, "2708130000", "2708152359", [:weekdays(5, 6)]) == []
  expect autumn_findings(evening, "2708130000", "2708152359", [on(friday + 1)])
    == ["DAILY 1852-SS in D) is a slip: on 2027-08-15 it would last over 20 hours"]
}

test "any EXC gives the periods and the findings of a calendar" (
  groups: [(Range, Half, Half); 3],
  weekdays: [(Weekday, Weekday); 2],
  dates: [(DayOfAugust, DayOfAugust); 2],
  ends: [(DayOfAugust, Half); 2],
) {
  ranges = each(
    weekdays.map(pair => Range.weekdays(pair.0, pair.1)),
    dates.map(pair => Range.dates(pair.0, pair.1)),
  )
  left_out = ranges[..each(1, 2)]
  text = groups.map(((range, from, to)) => group_text(range, from, to)).join(", ")
    + " EXC {left_out.map(range_text).join(" ")}"

  // All of these count half hours from Saturday 31 July.
  halves = ends.map(((day, half)) => day * 48 + half).sorted()
  (opening, closing) = (halves[0], halves[1] + 1)
  var is_on = List.filled(34 * 48, false), is_faulty = List<Bool>()
  for (range, from, to) in groups {
    var inside = 0, outside = 0
    for day in 0..=31 {
      if not has_day(range, day) or left_out.any(days => has_day(days, day)) { continue }
      for half in day * 48 + from..day * 48 + if to > from { to } else { to + 48 } {
        is_on[half] = opening <= half < closing
        if is_on[half] { inside += 1 } else { outside += 1 }
      }
    }

    is_faulty.push(inside == 0 or (range is :dates(_, _) and outside > 0))
  }

  base = august.start - 10 * 1440
  validity = Validity { start: base + opening * 30, end: base + closing * 30 }
  periods = periods_of(text, validity)
  for half, is_active in is_on {
    expect periods.any(period => period.start <= base + half * 30 < period.end) == is_active
  }

  timetable = schedule.read(text, validity)
  var expected = List<Problem>()
  for at, slot in timetable.slots {
    if is_faulty[at] { expected.push(:hours_not_covered(slot)) }
  }

  expect coverage.check(Hours { timetable, validity, almanac: no_sun }) == expected
}
