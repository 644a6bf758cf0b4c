import ./src/answers {
  Span, daytime, expect_passes, expect_periods, findings, reason, redraft, refusal,
}
import ./src/earth { Position }
import ./src/heights { Height, Measure }
import ./src/hours { Validity }
import ./src/samples { Sample, full, in_the_serra, minute_of, mountain }
import ./src/sky

test "a parsed notice gives its area and its periods" {
  request = full.request()
  expect describe_area(read_area(request.description))
    == "AREA BOUNDED BY 401500N 0073500W - 402000N 0072500W - 401000N 0072000W - 401500N 0073500W"
  expect active_periods(request).map(period => period.end - period.start)
    == [60, 900, 240, 900, 240, 900, 60]
}

test "a sound notice has no findings" {
  expect findings(full) == []
  expect findings(full, mountain) == []
}

test "a dated night has to end within the validity" {
  expect findings(Sample { ..full, schedule: "AUG 14 15 2200-0200" })
    == ["B) and C) don't cover 2027-08-15 2200-0200 in D)"]
}

fn with_second_corner(corner: Str) -> Sample {
  area = in_the_serra("401500N 0073500W - {corner} - 401000N 0072000W - 401500N 0073500W")
  Sample { ..full, area }
}

test "an unreadable field is reported, and the others are still checked" {
  sample = Sample {
    ..with_second_corner("40200N 0072500W"),
    band: "000/090",
    schedule: "DAILY DAWN-DUSK 2200-0200",
  }

  expect findings(sample) == [
    "the boundary in E) can't be read: 40200N isn't in a valid position",
    "the upper limit in Q) is below the one in G)",
    "the schedule in D) can't be read: expected hours such as 0800-1800, and found DAWN",
  ]
}

test "a draft replaces the summary, and keeps the rest" {
  (band, circle) = each(("020/030", "3900N00900W001"), ("000/999", "4014N00727W999"))
  expect redraft(Sample { ..full, band, circle }) == full.text()
}

test "what a summary can't mend isn't drafted" {
  expect redraft(Sample { ..full, lower: "FL100" }) fails :limits_cross
  expect redraft(Sample { ..full, end: "2708122300 EST" }) fails :empty_validity

  late = Sample { ..full, schedule: "AUG 20 0600-2100 2200-0200" }
  vague = Sample { ..full, schedule: "WEEKENDS 0600-2100 2200-0200" }
  expect redraft(late) fails :hours_not_covered(_)
  expect redraft(vague) fails :unreadable_schedule(_)

  expect redraft(with_second_corner("402000 0072500W")) fails :unreadable_boundary(_)
  expect redraft(with_second_corner("402000S 0072500W")) fails :area_too_large
}

test "text can't pass for another field" {
  request = full.request()
  description = "{request.description}\nF) SFC G) 100FT AMSL"
  expect draft(Request { ..request, description }, none) fails :misleading_text
  expect draft(Request { ..request, locations: "LPPC B) 2701010000" }, none) fails :misleading_text
  expect draft(Request { ..request, locations: " " }, none) fails :missing_field(:locations)

  coding = notice.Coding { ..request.coding, scope: "W/000/010" }
  expect draft(Request { ..request, coding }, none) fails :bad_field(:summary)
}

test "a draft tidies the spacing of its request" {
  request = full.request()
  description = " {request.description.replace("\n", "\r\n")}\n"
  expect draft(Request { ..request, description }, none) == full.text()
}

type Nudge = Int where 0 <= it <= 3_600_000

test "any fire on the mainland can be drafted" (
  north: Nudge,
  nudges: [(Nudge, Nudge); 4],
  top: Nudge,
) {
  corners = List.filled_by(4, i => Position {
    latitude: 133_200_000 + north * 4 + nudges[i].0 / 4 * 4 + i,
    longitude: -30_600_000 + nudges[i].1,
  })

  upper = Height.above_ground(Measure { amount: 1 + top / 1000, unit: :metres })
  request = Request { ..full.request(), description: describe_area(:polygon(corners)), upper }

  drafted = parse(draft(request, mountain))
  expect drafted.request == request
  expect F64(drafted.band.upper) * 30.48 >= F64(1993 + 1 + top / 1000) - 1e-9
  expect corners.all(corner => {
    earth.distance(drafted.circle.center, corner) <= drafted.circle.radius_miles * 1852
  })
}

test "text that would read back as something else isn't drafted" {
  request = full.request()
  coding = notice.Coding { ..request.coding, region: "LPPC " }
  expect draft(Request { ..request, coding }, none) fails :misleading_text
}

type Serial = Int where 0 <= it <= 9999
type Start = Int where 15_778_080 <= it < 68_000_000
type Length = Int where 8 * 1440 <= it <= 200_000
type Choice = Int where 0 <= it <= 3

const schedules: [Str] = ["", "H24", "MON-FRI 0800-1200\nSAT 2200-0200", "daily 0600 – 2100 UTC."]
const remarks: [Str] = ["", " (SERTÃ)", ". (SECTOR F) AND (G)", ".\nA) CREWS C) DRONES (SEE MAP"]

// The proof that a sound request is drafted stops at its text, which has to read back.
test "the sample of a sound request always reads back" (
  serials: (Serial?, Serial?),
  start: Start,
  length: Length,
  is_estimated: Bool,
  choices: (Choice, Choice),
  center: Position,
  lower: Height,
  upper: Height,
) {
  number = if serials.0 is some(serial) { "D{serial.zero_pad(4)}/27" } else { "" }
  replaces = if serials.1 is some(serial) { "A{serial.zero_pad(4)}/26" } else { "" }
  request = Request {
    ..full.request(),
    heading: notice.Heading { number, replaces },
    locations: if is_estimated { "LPPC" } else { "LPPC LPPO" },
    validity: Validity { start, end: start + length, is_estimated },
    schedule: schedules[choices.0],
    description: describe_area(:disc(area.Disc { center, radius_metres: 1 + length }))
      + remarks[choices.1],
  }

  // Each height is tried against a limit that it can't cross.
  floor = if lower is :unlimited { Height.surface } else { lower }
  ground = Ground { lowest: -2, highest: -1, unit: :feet }
  ceiling = if upper is :surface | :above_ground(Measure { amount: 0, .. }) {
    Height.unlimited
  } else {
    upper
  }

  for (bottom, top) in [(floor, Height.unlimited), (Height.surface, ceiling)] {
    sound = Request { ..request, lower: bottom, upper: top }
    expect parse(draft(sound, ground)).request == sound
  }
}

const three_days: List<Span> = [
  ("08131400", "08131930:54"),
  ("08140539:57", "08141929:34"),
  ("08150540:55", "08151928:12"),
]

test "each day has its own daylight, and a draft keeps its words" {
  sample = Sample {
    schedule: each("SR-SS", "DAILY SR-SS", "HJ", "AUG 13 1400-SS, AUG 14-15 SR-SS"),
  }

  expect_passes(sample, three_days)
}

test "hours from sunrise may end after midnight" {
  expect_periods(Sample { schedule: "SAT SR-0100" }, [("08140539:57", "08150100")])
  expect_periods(Sample { schedule: "SAT SR-{each("2359", "2400", "0000")}" }, [
    ("08140539:57", "08150000"),
  ])
}

test "the night before B) runs until sunrise" {
  sample = Sample { start: "2708130100", schedule: each("SS-SR", "HN") }
  expect findings(sample) == []
  expect_periods(sample, [
    ("08130100", "08130539:33"),
    ("08131930:20", "08140540:31"),
    ("08141929:00", "08150541:28"),
    ("08151927:39", "08152100"),
  ])
}

test "days and nights leave no gap" {
  sample = Sample { start: "2708130100", schedule: "SR-SS SS-SR" }
  expect_periods(sample, [("08130100", "08152100")])
}

test "a dated sunrise before B) is reported with its time" {
  sample = Sample { schedule: "AUG 13-15 SR-SS" }
  expect reason(sample)
    == "B) and C) don't cover 2027-08-13 to 2027-08-15 SR-SS in D), which starts at 2027-08-13 0538"

  expect findings(Sample { ..sample, start: each("2708130530", "2708130538") }) == []
}

test "a dated sunrise after C) is reported with its time" {
  expect reason(Sample { schedule: "AUG 15 SS-SR" })
    == "B) and C) don't cover 2027-08-15 SS-SR in D), which ends at 2027-08-16 0543"
}

test "the sun is worked out for dates far outside the validity, and outside the century" {
  (start, end) =
    each(("2708131400", "2708152100"), ("0001010000", "0001020000"), ("9912300000", "9912312359"))
  sample = Sample { start, end, schedule: "DEC 21 JAN 10 HN" }
  expect check(sample.parsed(), none) is [:sun_hours_outside(_, _, _), :sun_hours_outside(_, _, _)]
}

test "an empty validity has no daylight" {
  sample = Sample { end: each("2708131400", "2601010000"), schedule: "SR-SS 2000-SS" }
  expect reason(sample) == "C) isn't after B)"
  expect_periods(sample, [])
}

test "hours until sunset are sound while the sun sets after their start" {
  expect findings(Sample { schedule: "1900-SS" }) == []
  expect_periods(Sample { schedule: "1900-SS" }, [
    ("08131900", "08131930:54"),
    ("08141900", "08141929:34"),
    ("08151900", "08151928:12"),
  ])
}

test "a slip has no draft and no periods" {
  (schedule, end, date) =
    each(("1900-SS", "2709302100", "09-04"), ("2000-SS", "2708152100", "08-12"))
  sample = Sample { end, schedule }
  expect reason(sample)
    == "DAILY {schedule} in D) is a slip: on 2027-{date} it would last over 20 hours"
  expect active_periods(sample.request()) fails :hours_too_long(_, _)
}

fn in_june(schedule: Str) -> Sample { Sample { start: "2706131400", end: "2706142100", schedule } }

test "a long day is no slip, unless it runs past midnight" {
  (until_sunset, until_midnight) =
    (in_june("JUN 13 1400-2359, JUN 14 0000-SS"), in_june("SR MINUS99-2359"))
  expect_passes(each(until_sunset, until_midnight))
  expect_periods(until_sunset, [("06131400", "06142001:33")])
  expect_periods(until_midnight, [("06131400", "06140000"), ("06140320:48", "06142100")])
  expect reason(in_june("2100-SS"))
    == "DAILY 2100-SS in D) is a slip: on 2027-06-12 it would last over 20 hours"
}

const mainland = "415000N 0064500W - 415000N 0085000W - 370000N 0090000W"

test "the sun's times are for all of the area in E), and not for Q)" {
  (description, start, end) = each(
    ("60NM RADIUS CENTRED ON 401500N 0073500W", "08140534:39", "08141934:51"),
    ("3NM RADIUS CENTRED ON 392700N 0311200W", "08140715:59", "08142102:28"),
    (mainland, "08140533:50", "08141937:18"),
  )

  expect_periods(Sample { schedule: "SAT SR-SS", area: description }, [(start, end)])
}

test "in winter another corner sees the sun first" {
  sample = Sample { start: "2712210000", end: "2712212359", schedule: "SR-SS", area: mainland }
  expect_periods(sample, [("12210745:20", "12211722:36")])
}

const no_sun = "the hours in D) can't be worked out from the sun, since"

const fixed_days: List<Span> = [
  ("08131400", "08132100"),
  ("08140600", "08142100"),
  ("08150600", "08152100"),
]

test "only the sun's times need an area that can be read" {
  sample = Sample {
    schedule: each("SR-SS", "HN", "0600-1200, MON 1400-SS"),
    area: "FIRE NEAR GUARDA",
  }

  no_area = "the boundary in E) can't be read: it has no coordinates"
  expect findings(sample) == [no_area, "{no_sun} {no_area}"]
  expect redraft(sample) fails :unreadable_boundary(_)
  expect active_periods(sample.request()) fails :no_sun_times(_)
  expect_periods(Sample { schedule: "0600-2100", area: "FIRE NEAR GUARDA" }, fixed_days)
}

test "only the sun's times need an area in the region" {
  sample = Sample {
    circle: "6000N00735W005",
    schedule: "SR-SS",
    area: "3NM RADIUS CENTRED ON 600000N 0073500W",
  }

  expect reason(sample) == "{no_sun} the area in E) reaches outside 25°N to 45°N or 35°W to 0°"
  expect active_periods(sample.request()) fails :no_sun_times(_)

  fixed = Sample { ..sample, schedule: "0600-2100" }
  expect findings(fixed) == []
  expect_periods(fixed, fixed_days)
}

test "a sunrise or a sunset may be moved by some minutes" {
  sample = Sample { schedule: "SAT SR MINUS30-SS PLUS 30, SUN 0700-SS MINUS5" }
  expect_passes(sample, [("08140509:57", "08141959:34"), ("08150700", "08151923:12")])
}

test "other forms of sunrise and sunset are unreadable" {
  sample = Sample {
    schedule: each(
      "SR",
      "SR-SR",
      "SR-SS PLUS100",
      "SR MINUS0-SS",
      "SR-SS+30",
      "SR MINUS-SS",
      "0600 PLUS30-SS",
      "SR-SS EXC SR",
    ),
  }

  expect refusal(sample) is :unreadable_schedule(_)
}

type North = Int where 25 * earth.degree <= it <= 45 * earth.degree
type West = Int where 0 <= it <= 35 * earth.degree

fn shifted(event: Str, shift: Int) -> Text {
  if shift == 0 {
    event
  } else {
    "{event} {if shift < 0 { "MINUS" } else { "PLUS" }}{shift.abs()}"
  }
}

fn expect_no_loss(
  corners: [Position],
  start: Start,
  rise_shift: hours.Shift,
  set_shift: hours.Shift,
) {
  (rise, set, is_night) = (shifted("SR", rise_shift), shifted("SS", set_shift), each(false, true))
  end = start + 3 * 1440
  request = Request {
    ..full.request(),
    validity: Validity { start, end },
    schedule: if is_night { "{set}-{rise}" } else { "{rise}-{set}" },
    description: describe_area(:polygon(corners)),
  }

  // Each corner's hours, and the longest that a day's hours last across the area, in seconds.
  var local = List<(Int, Int)>(), longest = 0
  for day in start / 1440 - 1..=end / 1440 {
    morning = if is_night { day + 1 } else { day }
    var first = Int.max_value(), last = 0
    for corner in corners {
      risen = morning * 86_400 + sky.rise_and_set(corner, morning).0 + rise_shift * 60
      sunk = day * 86_400 + sky.rise_and_set(corner, day).1 + set_shift * 60
      (from, to) = if is_night { (sunk, risen) } else { (risen, sunk) }
      local.push((max(from, start * 60), min(to, end * 60)))
      first = min(first, from)
      last = max(last, to)
    }

    longest = max(longest, last - first)
  }

  periods = active_periods(request) catch :hours_too_long(_, _) {
    expect is_night and longest > 20 * 3600 - 2 * 180
    return
  }

  for (from, to) in local {
    expect to <= from or periods.any(period => period.start * 60 <= from and to <= period.end * 60)
  }
}

test "no corner loses a valid second of its own days or nights" (
  picks: [(North, West); 3],
  start: Start,
  rise_shift: hours.Shift,
  set_shift: hours.Shift,
) {
  corners = picks.map(((latitude, west)) => Position { latitude, longitude: -west })
  if Set.of(corners).size == 3 { expect_no_loss(corners, start, rise_shift, set_shift) }
}

test "the whole region loses no second at a solstice, with the largest shifts" {
  :polygon(corners) =
    read_area("2500N03500W - 4500N03500W - 4500N00000W - 2500N00000W") else panic("it has corners")
  start = minute_of(each("2706240000", "2712210000"))
  expect_no_loss(corners, start, each(-99, 99), each(-99, 99))
}

test "EXC leaves out a weekday or a date, and a draft keeps its words" {
  sample = Sample {
    schedule: each("0600-2100 EXC SAT", "DAILY 0600-2100, EXC AUG 14", "0600-2100 EXC 14"),
  }

  expect_passes(sample, [("08131400", "08132100"), ("08150600", "08152100")])
}

test "EXC takes lists and ranges, and days that have no hours" {
  days = each("SAT SUN", "SAT-MON", "AUG 14-15 20")
  expect_passes(Sample { schedule: "0600-2100 EXC {days}" }, [("08131400", "08132100")])
  expect_passes(Sample { schedule: "0600-2100 EXC TUE" }, fixed_days)
}

test "EXC applies to every group, and to the sun's times" {
  expect_passes(Sample { schedule: "FRI-SAT 1500-1800, SAT-SUN 0800-1200 EXC AUG 14" }, [
    ("08131500", "08131800"),
    ("08150800", "08151200"),
  ])
  expect_passes(Sample { schedule: "SR-SS EXC SUN" }, three_days[..2])
}

test "dates that are left out needn't be valid, and the others must" {
  expect_passes(Sample { schedule: "AUG 13-16 0600-2100 EXC AUG 13 16" }, fixed_days[1..])
  expect_passes(Sample { schedule: "AUG 13-15 SR-SS EXC FRI" }, three_days[1..])

  sample = Sample { schedule: "AUG 13-16 0600-2100 EXC AUG 13" }
  expect reason(sample) == "B) and C) don't cover 2027-08-13 to 2027-08-16 0600-2100 in D)"
  expect_periods(sample, fixed_days[1..])
}

test "hours with nothing left have one finding, no draft and no periods" {
  (schedule, days) = each(
    ("0600-2100 EXC FRI-SUN", "DAILY"),
    ("SUN 0600-2100 EXC SUN", "SUN"),
    ("AUG 14 0600-2100 EXC SAT", "2027-08-14"),
  )
  expect reason(Sample { schedule }) == "B) and C) don't cover {days} 0600-2100 in D)"
  expect_periods(Sample { schedule }, [])
}

test "each day in a list has to have something left" {
  sample = Sample { schedule: "AUG 14 15 0600-2100 EXC 14" }
  expect reason(sample) == "B) and C) don't cover 2027-08-14 0600-2100 in D)"
  expect_periods(sample, fixed_days[2..])
}

test "any other use of EXC is unreadable" {
  schedule = each(
    "EXC SUN",
    "0600-2100 EXC",
    "0600-2100 EXC HOL",
    "0600-2100 EXC DAILY",
    "0600-2100 EXC 1200-1300",
    "0600-2100 EXC SAT 1200-1300",
    "0600-2100 EXC SAT AUG 15",
    "0600-2100 EXC SAT EXC SUN",
    "DAILY EXC SAT 0600-2100",
  )
  expect refusal(Sample { schedule }) is :unreadable_schedule(_)
}

test "a night is left out with the day on which it begins" {
  expect_passes(Sample { schedule: "2200-0200 EXC SAT" }, [("08132200", "08140200")])
  expect_passes(Sample { schedule: "H24 EXC SAT" }, [
    ("08131400", "08140000"),
    ("08150000", "08152100"),
  ])

  early = Sample { start: "2708130100", schedule: "HN EXC {each("THU SAT", "12 14")}" }
  expect_passes(early, [("08131930:20", "08140540:31"), ("08151927:39", "08152100")])
}
