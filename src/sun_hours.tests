// Hours that are set by sunrise and sunset. sun.tests has the times themselves.

import ../airspace
import ./activity
import ./answers { expect_passes, expect_periods, findings, reason, redraft, refusal }
import ./coverage
import ./earth { Position }
import ./notice { Request }
import ./sample_hours {
  august, autumn, autumn_findings, daily, fixed_days, friday, hours_with, period, shown, sunrise,
  sunset, three_days,
}
import ./samples { Sample, full, minute_of, valid }
import ./schedule
import ./sky
import ./timetable { Days, Shift, Slot, Time }
import ./validity { Validity }

// How they're written

test "sunrise and sunset may be at either end, with any days" {
  expect shown(each("SR-SS", "daily sr – ss UTC.", "HJ")) == ["DAILY SR-SS"]
  expect shown("SAT 0700-SS HN, MON-FRI SS-0200")
    == ["SAT 0700-SS", "SAT SS-SR", "MON to FRI SS-0200"]
  expect shown("AUG 14 SR-1200 1400-SS") == ["2027-08-14 SR-1200", "2027-08-14 1400-SS"]
}

test "no other form of sunrise or sunset is read" {
  text = each(
    "SR",
    "SR-",
    "SR SS",
    "SR/SS",
    "SS-SS",
    "HJ-1200",
    "1200-HN",
    "H J",
    "2400-SR",
    "SUN-SS",
    "SR-SS-SR",
  )
  expect schedule.read(text, august) fails :unreadable_schedule(_)
}

test "other forms of sunrise and sunset are unreadable" {
  sample = Sample {
    schedule: each(
      "SR",
      "SR-SR",
      "SR-SS PLUS100",
      "SR MINUS0-SS",
      "SR-SS+30",
      "SR MINUS-SS",
      "0600 PLUS30-SS",
      "SR-SS EXC SR",
    ),
  }

  expect refusal(sample) is :unreadable_schedule(_)
}

test "any shift from 1 to 99 minutes is read, at either end" {
  (minutes, space) = (each(1..=99), each("", " "))
  digits = minutes.zero_pad(each(1, 2))
  expect schedule.read("SS PLUS{space}{digits}-SR MINUS{space}{digits}", august).slots
    == [Slot { days: :daily, start: :solar(:sunset, minutes), end: :solar(:sunrise, -minutes) }]
}

test "a shift's minutes aren't mixed up with the next date" {
  expect shown("AUG 13 SR-SS PLUS 14{each(" ", ",", ", ")}15 HJ")
    == ["2027-08-13 SR-SS PLUS14", "2027-08-15 SR-SS"]
}

test "a shift that may mean something else is refused" {
  text = each(
    "SR-SS UTC PLUS 1",
    "AUG 13 SR-SS, PLUS 14 SR-SS",
    "SR-SS PLUS, 14 HJ",
    "SR-SS PLUS 0030",
    "SR-SS PLUS1.5",
    "SR-SS PLUS 1 H",
    "SR-SS PLUS5 PLUS5",
    "SR MINUS PLUS5-SS",
    "SRMINUS5-SS",
    "SR MINUS30-SR PLUS30",
    "HJ PLUS30",
  )
  expect schedule.read(text, august) fails :unreadable_schedule(_)
}

// Their periods

test "each day has its own daylight, and a draft keeps its words" {
  sample = Sample {
    schedule: each("SR-SS", "DAILY SR-SS", "HJ", "AUG 13 1400-SS, AUG 14-15 SR-SS"),
  }

  expect_passes(sample, three_days)
}

test "hours from sunrise may end after midnight" {
  expect_periods(Sample { schedule: "SAT SR-0100" }, [("08140539:57", "08150100")])
  expect_periods(Sample { schedule: "SAT SR-{each("2359", "2400", "0000")}" }, [
    ("08140539:57", "08150000"),
  ])
}

test "the night before B) runs until sunrise" {
  sample = Sample { start: "2708130100", schedule: each("SS-SR", "HN") }
  expect findings(sample) == []
  expect_periods(sample, [
    ("08130100", "08130539:33"),
    ("08131930:20", "08140540:31"),
    ("08141929:00", "08150541:28"),
    ("08151927:39", "08152100"),
  ])
}

test "days and nights leave no gap" {
  sample = Sample { start: "2708130100", schedule: "SR-SS SS-SR" }
  expect_periods(sample, [("08130100", "08152100")])
}

test "a sunrise or a sunset may be moved by some minutes" {
  sample = Sample { schedule: "SAT SR MINUS30-SS PLUS 30, SUN 0700-SS MINUS5" }
  expect_passes(sample, [("08140509:57", "08141959:34"), ("08150700", "08151923:12")])
}

test "a night runs from the earliest sunset to the next day's latest sunrise" {
  expect activity.periods_in(
    hours_with([daily(sunset, sunrise)], valid("2708130100", "2708142300"), autumn)
  )
    == [
      period("2708130100", "2708130602"),
      period("2708131900", "2708140612"),
      period("2708141850", "2708142300"),
    ]
}

test "hours are joined on a day when the sun has changed their order" {
  slots = [daily(sunrise, :clock(720)), daily(:clock(365), :clock(375))]
  expect activity.periods_in(hours_with(slots, valid("2708130000", "2708152359"), autumn)) == [
    period("2708130600", "2708131200"),
    period("2708140605", "2708141200"),
    period("2708150605", "2708150615"),
    period("2708150620", "2708151200"),
  ]
}

// Their area

const mainland = "415000N 0064500W - 415000N 0085000W - 370000N 0090000W"

test "the sun's times are for all of the area in E), and not for Q)" {
  (description, start, end) = each(
    ("60NM RADIUS CENTRED ON 401500N 0073500W", "08140534:39", "08141934:51"),
    ("3NM RADIUS CENTRED ON 392700N 0311200W", "08140715:59", "08142102:28"),
    (mainland, "08140533:50", "08141937:18"),
  )

  expect_periods(Sample { schedule: "SAT SR-SS", area: description }, [(start, end)])
}

test "in winter another corner sees the sun first" {
  sample = Sample { start: "2712210000", end: "2712212359", schedule: "SR-SS", area: mainland }
  expect_periods(sample, [("12210745:20", "12211722:36")])
}

const no_sun_times = "the hours in D) can't be worked out from the sun, since"

test "only the sun's times need an area that can be read" {
  sample = Sample {
    schedule: each("SR-SS", "HN", "0600-1200, MON 1400-SS"),
    area: "FIRE NEAR GUARDA",
  }

  no_area = "the boundary in E) can't be read: it has no coordinates"
  expect findings(sample) == [no_area, "{no_sun_times} {no_area}"]
  expect redraft(sample) fails :unreadable_boundary(_)
  expect airspace.active_periods(sample.request()) fails :no_sun_times(_)
  expect_periods(Sample { schedule: "0600-2100", area: "FIRE NEAR GUARDA" }, fixed_days)
}

test "only the sun's times need an area in the region" {
  sample = Sample {
    circle: "6000N00735W005",
    schedule: "SR-SS",
    area: "3NM RADIUS CENTRED ON 600000N 0073500W",
  }

  expect reason(sample)
    == "{no_sun_times} the area in E) reaches outside 25°N to 45°N or 35°W to 0°"
  expect airspace.active_periods(sample.request()) fails :no_sun_times(_)

  fixed = Sample { ..sample, schedule: "0600-2100" }
  expect findings(fixed) == []
  expect_periods(fixed, fixed_days)
}

type North = Int where 25 * earth.degree <= it <= 45 * earth.degree
type West = Int where 0 <= it <= 35 * earth.degree
type Start = Int where 15_778_080 <= it < 68_000_000

fn shifted(event: Str, shift: Int) -> Text {
  if shift == 0 {
    event
  } else {
    "{event} {if shift < 0 { "MINUS" } else { "PLUS" }}{shift.abs()}"
  }
}

fn expect_no_loss(corners: [Position], start: Start, rise_shift: Shift, set_shift: Shift) {
  (rise, set, is_night) = (shifted("SR", rise_shift), shifted("SS", set_shift), each(false, true))
  end = start + 3 * 1440
  request = Request {
    ..full.request(),
    validity: Validity { start, end },
    schedule: if is_night { "{set}-{rise}" } else { "{rise}-{set}" },
    description: airspace.describe_area(:polygon(corners)),
  }

  // Each corner's hours, and the longest that a day's hours last across the area, in seconds.
  var local = List<(Int, Int)>(), longest = 0
  for day in start / 1440 - 1..=end / 1440 {
    morning = if is_night { day + 1 } else { day }
    var first = Int.max_value(), last = 0
    for corner in corners {
      risen = morning * 86_400 + sky.rise_and_set(corner, morning).0 + rise_shift * 60
      sunk = day * 86_400 + sky.rise_and_set(corner, day).1 + set_shift * 60
      (from, to) = if is_night { (sunk, risen) } else { (risen, sunk) }
      local.push((max(from, start * 60), min(to, end * 60)))
      first = min(first, from)
      last = max(last, to)
    }

    longest = max(longest, last - first)
  }

  periods = airspace.active_periods(request) catch :hours_too_long(_, _) {
    expect is_night and longest > 20 * 3600 - 2 * 180
    return
  }

  for (from, to) in local {
    expect to <= from or periods.any(period => period.start * 60 <= from and to <= period.end * 60)
  }
}

test "no corner loses a valid second of its own days or nights" (
  picks: [(North, West); 3],
  start: Start,
  rise_shift: Shift,
  set_shift: Shift,
) {
  corners = picks.map(((latitude, west)) => Position { latitude, longitude: -west })
  if Set.of(corners).size == 3 { expect_no_loss(corners, start, rise_shift, set_shift) }
}

test "the whole region loses no second at a solstice, with the largest shifts" {
  :polygon(corners) = airspace.read_area("2500N03500W - 4500N03500W - 4500N00000W - 2500N00000W")
    else panic("it has corners")
  start = minute_of(each("2706240000", "2712210000"))
  expect_no_loss(corners, start, each(-99, 99), each(-99, 99))
}

// Whether B) and C) cover them

test "a dated sunrise before B) is reported with its time" {
  sample = Sample { schedule: "AUG 13-15 SR-SS" }
  expect reason(sample)
    == "B) and C) don't cover 2027-08-13 to 2027-08-15 SR-SS in D), which starts at 2027-08-13 0538"

  expect findings(Sample { ..sample, start: each("2708130530", "2708130538") }) == []
}

test "a dated sunrise after C) is reported with its time" {
  expect reason(Sample { schedule: "AUG 15 SS-SR" })
    == "B) and C) don't cover 2027-08-15 SS-SR in D), which ends at 2027-08-16 0543"
}

test "dated hours that follow the sun give each time that falls outside" {
  nights = Slot { days: :dates(friday, friday + 1), start: :solar(:sunset, -30), end: sunrise }
  lead = "B) and C) don't cover 2027-08-13 to 2027-08-14 SS MINUS30-SR in D), which"
  expect autumn_findings(nights, "2708131830", "2708150622") == []
  expect autumn_findings(nights, "2708131831", "2708150622") == ["{lead} starts at 2027-08-13 1830"]
  expect autumn_findings(nights, "2708131830", "2708150621") == ["{lead} ends at 2027-08-15 0622"]
  expect autumn_findings(nights, "2708131831", "2708150621")
    == ["{lead} starts at 2027-08-13 1830 and ends at 2027-08-15 0622"]
}

test "weekly hours that follow the sun have to happen" {
  saturday = Slot { days: :weekdays(5, 5), start: sunrise, end: :solar(:sunset, 5) }
  expect autumn_findings(saturday, "2708130000", "2708140611") == []
  expect autumn_findings(saturday, "2708130000", "2708140610")
    == ["B) and C) don't cover SAT SR-SS PLUS5 in D)"]
}

test "the sun is worked out for dates far outside the validity, and outside the century" {
  (start, end) =
    each(("2708131400", "2708152100"), ("0001010000", "0001020000"), ("9912300000", "9912312359"))
  sample = Sample { start, end, schedule: "DEC 21 JAN 10 HN" }
  expect airspace.check(sample.parsed(), none)
    is [:sun_hours_outside(_, _, _), :sun_hours_outside(_, _, _)]
}

test "an empty validity has no daylight" {
  sample = Sample { end: each("2708131400", "2601010000"), schedule: "SR-SS 2000-SS" }
  expect reason(sample) == "C) isn't after B)"
  expect_periods(sample, [])
}

// Slips

test "hours until sunset are sound while the sun sets after their start" {
  expect findings(Sample { schedule: "1900-SS" }) == []
  expect_periods(Sample { schedule: "1900-SS" }, [
    ("08131900", "08131930:54"),
    ("08141900", "08141929:34"),
    ("08151900", "08151928:12"),
  ])
}

test "a slip has no draft and no periods" {
  (schedule, end, date) =
    each(("1900-SS", "2709302100", "09-04"), ("2000-SS", "2708152100", "08-12"))
  sample = Sample { end, schedule }
  expect reason(sample)
    == "DAILY {schedule} in D) is a slip: on 2027-{date} it would last over 20 hours"
  expect airspace.active_periods(sample.request()) fails :hours_too_long(_, _)
}

fn in_june(schedule: Str) -> Sample { Sample { start: "2706131400", end: "2706142100", schedule } }

test "a long day is no slip, unless it runs past midnight" {
  (until_sunset, until_midnight) =
    (in_june("JUN 13 1400-2359, JUN 14 0000-SS"), in_june("SR MINUS99-2359"))
  expect_passes(each(until_sunset, until_midnight))
  expect_periods(until_sunset, [("06131400", "06142001:33")])
  expect_periods(until_midnight, [("06131400", "06140000"), ("06140320:48", "06142100")])
  expect reason(in_june("2100-SS"))
    == "DAILY 2100-SS in D) is a slip: on 2027-06-12 it would last over 20 hours"
}

test "a slip only counts if it reaches into the validity" {
  evening = daily(:clock(18 * 60 + 52), sunset)
  slip = "DAILY 1852-SS in D) is a slip: on 2027-08-14 it would last over 20 hours"
  expect autumn_findings(evening, "2708130000", "2708141852") == []
  expect autumn_findings(evening, "2708130000", each("2708141853", "2708170000")) == [slip]
  expect autumn_findings(evening, "2708151841", "2708151850") == [slip]
  expect autumn_findings(evening, "2708151842", "2708151850")
    == ["B) and C) don't cover {evening} in D)"]
  expect autumn_findings(Slot { ..evening, days: :weekdays(4, 4) }, "2708130000", "2708170000")
    == []
}

test "hours that follow the sun may last 20 hours, and clock times longer" {
  (days, week) = (Days.dates(friday, friday), valid("2708100000", "2708170000"))
  (start, end, earlier) = each((612, sunrise, 611), (1431, Time.solar(:sunset, 59), 1430))
  expect coverage.check(hours_with([Slot { days, start: :clock(start), end }], week, autumn)) == []

  longer = Slot { days, start: :clock(earlier), end }
  expect coverage.check(hours_with([longer], week, autumn)) == [:hours_too_long(longer, friday)]
  expect coverage.check(hours_with([daily(:clock(600), :clock(600))], week, autumn)) == []
}

test "hours that end by midnight are never a slip" {
  (days, week) = (Days.dates(friday - 5, friday - 5), valid("2708010000", "2708170000"))
  early = Time.solar(:sunrise, -99)
  (start, end) =
    each((Time.clock(0), Time.solar(:sunset, 59)), (early, Time.clock(each(1438, 1439, 0))))
  expect coverage.check(hours_with([Slot { days, start, end }], week, autumn)) == []

  longer = Slot { days, start: early, end: :clock(1) }
  expect coverage.check(hours_with([longer], week, autumn)) == [:hours_too_long(longer, friday - 5)]
}
