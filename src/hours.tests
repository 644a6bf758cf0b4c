import ./samples { minute_of, valid }

fn period(start: Str, end: Str) -> Period {
  Period { start: minute_of(start), end: minute_of(end) }
}

fn night(days: Days) -> Slot { Slot { days, start: :clock(22 * 60), end: :clock(2 * 60) } }

fn timetable(slots: [Slot]) -> Timetable { Timetable { slots } }

const no_sun = Almanac {}

// 13 August 2027 is a Friday.
const friday = 21_043

test "times are read strictly" {
  expect read_time("2708130630") == friday * 1440 + 390
  expect read_time("2712312400") == read_time("2801010000")
  expect read_time(each("2702290000", "2713010000", "2708132401", "2708131260", "270813063"))
    is none
  expect read_time(each("9912312400", "+708130630", "27081300630", "27081306é")) is none
}

test "a time reads back as it was written" (minute: Minute) {
  expect read_time(time_text(minute)) == minute
}

test "a night that began before the validity keeps its valid part" {
  expect active_periods(timetable([night(:daily)]), valid("2708130100", "2708142300"), no_sun) == [
    period("2708130100", "2708130200"),
    period("2708132200", "2708140200"),
    period("2708142200", "2708142300"),
  ]
}

test "a night belongs to the day on which it begins" {
  expect active_periods(
    timetable([night(:weekdays(4, 4))]),
    valid("2708130000", "2708160000"),
    no_sun,
  ) == [period("2708132200", "2708140200")]
  expect active_periods(
    timetable([night(:weekdays(4, 4))]),
    valid("2712310000", "2801020000"),
    no_sun,
  ) == [period("2712312200", "2801010200")]
}

test "a validity that ends at 2359 includes that minute" {
  expect active_periods(timetable([night(:daily)]), valid("2708131200", "2708132359"), no_sun)
    == [period("2708132200", "2708140000")]
}

test "slots in any order are joined where they touch" {
  slots = [
    night(:daily),
    Slot { days: :daily, start: :clock(120), end: :clock(180) },
    night(:dates(friday, friday)),
  ]
  expect active_periods(timetable(slots), valid("2708131200", "2708141200"), no_sun)
    == [period("2708132200", "2708140300")]
}

test "the longest validity has every one of its nights" {
  expect active_periods(timetable([night(:daily)]), valid("0001010000", "9912312359"), no_sun).size
    == 36_526
}

test "hours outside the validity are reported" {
  dated = night(:dates(friday, friday + 1))
  expect check(timetable([dated]), valid("2708132200", "2708150200"), no_sun) == []
  expect check(timetable([dated]), valid("2708132201", "2708150200"), no_sun)
    == [:hours_not_covered(dated)]
  expect check(timetable([dated]), valid("2708132200", "2708142359"), no_sun)
    == [:hours_not_covered(dated)]
  expect "{dated}" == "2027-08-13 to 2027-08-14 2200-0200"

  monday = night(:weekdays(0, 0))
  expect check(timetable([night(:daily), monday]), valid("2708132300", "2708150000"), no_sun)
    == [:hours_not_covered(monday)]
  expect check(timetable([dated]), valid("2708132200", each("2708132200", "2708122200")), no_sun)
    == [:empty_validity]
}

type Length = Int where 1 <= it <= 1440
type Offset = Int where 0 <= it <= 14_400

test "periods match a walk through the calendar, a minute at a time" (
  rules: [(Weekday, Weekday, MinuteOfDay, Length); 3],
  from: Offset,
  to: Offset,
) {
  base = (friday - 4) * 1440
  slots = rules.map(((first, last, start, length)) => {
    Slot {
      days: :weekdays(first, last),
      start: :clock(start),
      end: :clock((start + length) % 1440),
    }
  })

  // The calendar runs from the Monday of the week before.
  var is_on = List.filled(28 * 1440, false)
  for (first, last, start, length) in rules {
    end = if clock_text(start + length) == "2359" { start + length + 1 } else { start + length }
    for week in 0..3 {
      for day in first..=if last < first { last + 7 } else { last } {
        for minute in start..end { is_on[(week * 7 + day % 7) * 1440 + minute] = true }
      }
    }
  }

  periods =
    active_periods(timetable(slots), Validity { start: base + from, end: base + to }, no_sun)
  for minute in -1440..16_000 {
    is_valid =
      from <= minute and (minute < to or (minute == to and clock_text(base + to) == "2359"))
    expect periods.any(each => each.start <= base + minute < each.end)
      == (is_valid and is_on[7 * 1440 + minute])
  }
}

const sunrise = Time.solar(:sunrise, 0)
const sunset = Time.solar(:sunset, 0)

// On Friday the sun rises from 0600 to 0602, and sets from 1900 to 1902. Each day it rises ten
// minutes later, and sets ten minutes earlier.
const autumn = Almanac {
  first_day: friday - 5,
  days: List.filled_by(14, i => sun.Times {
    sunrise: sun.Spread { earliest: 310 + 10 * i, latest: 312 + 10 * i },
    sunset: sun.Spread { earliest: 1190 - 10 * i, latest: 1192 - 10 * i },
  }),
}

fn daily(start: Time, end: Time) -> Slot { Slot { days: :daily, start, end } }

test "a night runs from the earliest sunset to the next day's latest sunrise" {
  expect active_periods(
    timetable([daily(sunset, sunrise)]),
    valid("2708130100", "2708142300"),
    autumn,
  )
    == [
      period("2708130100", "2708130602"),
      period("2708131900", "2708140612"),
      period("2708141850", "2708142300"),
    ]
}

test "hours are joined on a day when the sun has changed their order" {
  slots = [daily(sunrise, :clock(720)), daily(:clock(365), :clock(375))]
  expect active_periods(timetable(slots), valid("2708130000", "2708152359"), autumn) == [
    period("2708130600", "2708131200"),
    period("2708140605", "2708141200"),
    period("2708150605", "2708150615"),
    period("2708150620", "2708151200"),
  ]
}

// The two weeks of `autumn` repeat, so that there are times for any validity.
fn findings(slot: Slot, start: Str, end: Str, left_out: [Days] = []) -> List<Text> {
  validity = valid(start, end)
  (first_day, last_day) = days_needed([slot], validity)
  days = List.filled_by(last_day - first_day + 1, i => {
    autumn.days[(first_day + i - autumn.first_day).floor_mod(14)]
  })

  check(Timetable { slots: [slot], left_out }, validity, Almanac { first_day, days })
    .map(problem => "{problem}")
}

test "dated hours that follow the sun give each time that falls outside" {
  nights = Slot { days: :dates(friday, friday + 1), start: :solar(:sunset, -30), end: sunrise }
  lead = "B) and C) don't cover 2027-08-13 to 2027-08-14 SS MINUS30-SR in D), which"
  expect findings(nights, "2708131830", "2708150622") == []
  expect findings(nights, "2708131831", "2708150622") == ["{lead} starts at 2027-08-13 1830"]
  expect findings(nights, "2708131830", "2708150621") == ["{lead} ends at 2027-08-15 0622"]
  expect findings(nights, "2708131831", "2708150621")
    == ["{lead} starts at 2027-08-13 1830 and ends at 2027-08-15 0622"]
}

test "weekly hours that follow the sun have to happen" {
  saturday = Slot { days: :weekdays(5, 5), start: sunrise, end: :solar(:sunset, 5) }
  expect findings(saturday, "2708130000", "2708140611") == []
  expect findings(saturday, "2708130000", "2708140610")
    == ["B) and C) don't cover SAT SR-SS PLUS5 in D)"]
}

test "a slip only counts if it reaches into the validity" {
  evening = daily(:clock(18 * 60 + 52), sunset)
  slip = "DAILY 1852-SS in D) is a slip: on 2027-08-14 it would last over 20 hours"
  expect findings(evening, "2708130000", "2708141852") == []
  expect findings(evening, "2708130000", each("2708141853", "2708170000")) == [slip]
  expect findings(evening, "2708151841", "2708151850") == [slip]
  expect findings(evening, "2708151842", "2708151850") == ["B) and C) don't cover {evening} in D)"]
  expect findings(Slot { ..evening, days: :weekdays(4, 4) }, "2708130000", "2708170000") == []
}

test "hours that follow the sun may last 20 hours, and clock times longer" {
  (days, week) = (Days.dates(friday, friday), valid("2708100000", "2708170000"))
  (start, end, earlier) = each((612, sunrise, 611), (1431, Time.solar(:sunset, 59), 1430))
  expect check(timetable([Slot { days, start: :clock(start), end }]), week, autumn) == []

  longer = Slot { days, start: :clock(earlier), end }
  expect check(timetable([longer]), week, autumn) == [:hours_too_long(longer, friday)]
  expect check(timetable([daily(:clock(600), :clock(600))]), week, autumn) == []
}

test "hours that end by midnight are never a slip" {
  (days, week) = (Days.dates(friday - 5, friday - 5), valid("2708010000", "2708170000"))
  early = Time.solar(:sunrise, -99)
  (start, end) =
    each((Time.clock(0), Time.solar(:sunset, 59)), (early, Time.clock(each(1438, 1439, 0))))
  expect check(timetable([Slot { days, start, end }]), week, autumn) == []

  longer = Slot { days, start: early, end: :clock(1) }
  expect check(timetable([longer]), week, autumn) == [:hours_too_long(longer, friday - 5)]
}

fn on(day: DayNumber) -> Days { :dates(day, day) }

test "a day that's left out loses its own night, and the night before stays whole" {
  nights = Timetable {
    slots: [night(:daily)],
    left_out: [each(on(friday + 1), Days.weekdays(5, 5))],
  }

  expect active_periods(nights, valid("2708131200", "2708161200"), no_sun)
    == [period("2708132200", "2708140200"), period("2708152200", "2708160200")]
  expect active_periods(nights, valid("2708150100", "2708152300"), no_sun)
    == [period("2708152200", "2708152300")]
}

test "only the dates that are kept have to be valid" {
  nights = Slot { days: :dates(friday - 2, friday + 3), start: sunset, end: sunrise }
  lead = "B) and C) don't cover 2027-08-11 to 2027-08-16 SS-SR in D), which"
  ends = [Days.weekdays(6, 0), Days.weekdays(2, 3)]
  expect findings(nights, "2708131900", "2708150622", ends) == []
  expect findings(nights, "2708131901", "2708150621", ends)
    == ["{lead} starts at 2027-08-13 1900 and ends at 2027-08-15 0622"]
}

test "hours that have nothing left are reported as never happening" {
  days = each(Days.daily, Days.weekdays(4, 6), Days.dates(friday, friday + 1))
  slot = each(night(days), Slot { days, start: sunrise, end: sunset })
  expect findings(slot, "2708130300", "2708152359", [:weekdays(4, 6)])
    == ["B) and C) don't cover {slot} in D)"]
}

test "a day that's left out is no slip" {
  evening = daily(:clock(18 * 60 + 52), sunset)
  expect findings(evening, "2708130000", "2708152359", [:weekdays(5, 6)]) == []
  expect findings(evening, "2708130000", "2708152359", [on(friday + 1)])
    == ["DAILY 1852-SS in D) is a slip: on 2027-08-15 it would last over 20 hours"]
}
