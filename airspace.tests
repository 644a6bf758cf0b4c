import ./src/answers {
  Span, daytime, expect_passes, expect_periods, findings, reason, redraft, refusal,
}
import ./src/earth { Position }
import ./src/heights { Height, Measure }
import ./src/hours { Validity }
import ./src/sample_hours { fixed_days, three_days }
import ./src/samples { Sample, full, in_the_serra, minute_of, mountain }
import ./src/sky

test "a parsed notice gives its area and its periods" {
  request = full.request()
  expect describe_area(read_area(request.description))
    == "AREA BOUNDED BY 401500N 0073500W - 402000N 0072500W - 401000N 0072000W - 401500N 0073500W"
  expect active_periods(request).map(period => period.end - period.start)
    == [60, 900, 240, 900, 240, 900, 60]
}

test "a sound notice has no findings" {
  expect findings(full) == []
  expect findings(full, mountain) == []
}

test "a dated night has to end within the validity" {
  expect findings(Sample { ..full, schedule: "AUG 14 15 2200-0200" })
    == ["B) and C) don't cover 2027-08-15 2200-0200 in D)"]
}

fn with_second_corner(corner: Str) -> Sample {
  area = in_the_serra("401500N 0073500W - {corner} - 401000N 0072000W - 401500N 0073500W")
  Sample { ..full, area }
}

test "an unreadable field is reported, and the others are still checked" {
  sample = Sample {
    ..with_second_corner("40200N 0072500W"),
    band: "000/090",
    schedule: "DAILY DAWN-DUSK 2200-0200",
  }

  expect findings(sample) == [
    "the boundary in E) can't be read: 40200N isn't in a valid position",
    "the upper limit in Q) is below the one in G)",
    "the schedule in D) can't be read: expected hours such as 0800-1800, and found DAWN",
  ]
}

test "a draft replaces the summary, and keeps the rest" {
  (band, circle) = each(("020/030", "3900N00900W001"), ("000/999", "4014N00727W999"))
  expect redraft(Sample { ..full, band, circle }) == full.text()
}

test "what a summary can't mend isn't drafted" {
  expect redraft(Sample { ..full, lower: "FL100" }) fails :limits_cross
  expect redraft(Sample { ..full, end: "2708122300 EST" }) fails :empty_validity

  late = Sample { ..full, schedule: "AUG 20 0600-2100 2200-0200" }
  vague = Sample { ..full, schedule: "WEEKENDS 0600-2100 2200-0200" }
  expect redraft(late) fails :hours_not_covered(_)
  expect redraft(vague) fails :unreadable_schedule(_)

  expect redraft(with_second_corner("402000 0072500W")) fails :unreadable_boundary(_)
  expect redraft(with_second_corner("402000S 0072500W")) fails :area_too_large
}

test "text can't pass for another field" {
  request = full.request()
  description = "{request.description}\nF) SFC G) 100FT AMSL"
  expect draft(Request { ..request, description }, none) fails :misleading_text
  expect draft(Request { ..request, locations: "LPPC B) 2701010000" }, none) fails :misleading_text
  expect draft(Request { ..request, locations: " " }, none) fails :missing_field(:locations)

  coding = notice.Coding { ..request.coding, scope: "W/000/010" }
  expect draft(Request { ..request, coding }, none) fails :bad_field(:summary)
}

test "a draft tidies the spacing of its request" {
  request = full.request()
  description = " {request.description.replace("\n", "\r\n")}\n"
  expect draft(Request { ..request, description }, none) == full.text()
}

type Nudge = Int where 0 <= it <= 3_600_000

test "any fire on the mainland can be drafted" (
  north: Nudge,
  nudges: [(Nudge, Nudge); 4],
  top: Nudge,
) {
  corners = List.filled_by(4, i => Position {
    latitude: 133_200_000 + north * 4 + nudges[i].0 / 4 * 4 + i,
    longitude: -30_600_000 + nudges[i].1,
  })

  upper = Height.above_ground(Measure { amount: 1 + top / 1000, unit: :metres })
  request = Request { ..full.request(), description: describe_area(:polygon(corners)), upper }

  drafted = parse(draft(request, mountain))
  expect drafted.request == request
  expect F64(drafted.band.upper) * 30.48 >= F64(1993 + 1 + top / 1000) - 1e-9
  expect corners.all(corner => {
    earth.distance(drafted.circle.center, corner) <= drafted.circle.radius_miles * 1852
  })
}

test "text that would read back as something else isn't drafted" {
  request = full.request()
  coding = notice.Coding { ..request.coding, region: "LPPC " }
  expect draft(Request { ..request, coding }, none) fails :misleading_text
}

type Serial = Int where 0 <= it <= 9999
type Start = Int where 15_778_080 <= it < 68_000_000
type Length = Int where 8 * 1440 <= it <= 200_000
type Choice = Int where 0 <= it <= 3

const schedules: [Str] = ["", "H24", "MON-FRI 0800-1200\nSAT 2200-0200", "daily 0600 – 2100 UTC."]
const remarks: [Str] = ["", " (SERTÃ)", ". (SECTOR F) AND (G)", ".\nA) CREWS C) DRONES (SEE MAP"]

// The proof that a sound request is drafted stops at its text, which has to read back.
test "the sample of a sound request always reads back" (
  serials: (Serial?, Serial?),
  start: Start,
  length: Length,
  is_estimated: Bool,
  choices: (Choice, Choice),
  center: Position,
  lower: Height,
  upper: Height,
) {
  number = if serials.0 is some(serial) { "D{serial.zero_pad(4)}/27" } else { "" }
  replaces = if serials.1 is some(serial) { "A{serial.zero_pad(4)}/26" } else { "" }
  request = Request {
    ..full.request(),
    heading: notice.Heading { number, replaces },
    locations: if is_estimated { "LPPC" } else { "LPPC LPPO" },
    validity: Validity { start, end: start + length, is_estimated },
    schedule: schedules[choices.0],
    description: describe_area(:disc(area.Disc { center, radius_metres: 1 + length }))
      + remarks[choices.1],
  }

  // Each height is tried against a limit that it can't cross.
  floor = if lower is :unlimited { Height.surface } else { lower }
  ground = Ground { lowest: -2, highest: -1, unit: :feet }
  ceiling = if upper is :surface | :above_ground(Measure { amount: 0, .. }) {
    Height.unlimited
  } else {
    upper
  }

  for (bottom, top) in [(floor, Height.unlimited), (Height.surface, ceiling)] {
    sound = Request { ..request, lower: bottom, upper: top }
    expect parse(draft(sound, ground)).request == sound
  }
}

test "EXC leaves out a weekday or a date, and a draft keeps its words" {
  sample = Sample {
    schedule: each("0600-2100 EXC SAT", "DAILY 0600-2100, EXC AUG 14", "0600-2100 EXC 14"),
  }

  expect_passes(sample, [("08131400", "08132100"), ("08150600", "08152100")])
}

test "EXC takes lists and ranges, and days that have no hours" {
  days = each("SAT SUN", "SAT-MON", "AUG 14-15 20")
  expect_passes(Sample { schedule: "0600-2100 EXC {days}" }, [("08131400", "08132100")])
  expect_passes(Sample { schedule: "0600-2100 EXC TUE" }, fixed_days)
}

test "EXC applies to every group, and to the sun's times" {
  expect_passes(Sample { schedule: "FRI-SAT 1500-1800, SAT-SUN 0800-1200 EXC AUG 14" }, [
    ("08131500", "08131800"),
    ("08150800", "08151200"),
  ])
  expect_passes(Sample { schedule: "SR-SS EXC SUN" }, three_days[..2])
}

test "dates that are left out needn't be valid, and the others must" {
  expect_passes(Sample { schedule: "AUG 13-16 0600-2100 EXC AUG 13 16" }, fixed_days[1..])
  expect_passes(Sample { schedule: "AUG 13-15 SR-SS EXC FRI" }, three_days[1..])

  sample = Sample { schedule: "AUG 13-16 0600-2100 EXC AUG 13" }
  expect reason(sample) == "B) and C) don't cover 2027-08-13 to 2027-08-16 0600-2100 in D)"
  expect_periods(sample, fixed_days[1..])
}

test "hours with nothing left have one finding, no draft and no periods" {
  (schedule, days) = each(
    ("0600-2100 EXC FRI-SUN", "DAILY"),
    ("SUN 0600-2100 EXC SUN", "SUN"),
    ("AUG 14 0600-2100 EXC SAT", "2027-08-14"),
  )
  expect reason(Sample { schedule }) == "B) and C) don't cover {days} 0600-2100 in D)"
  expect_periods(Sample { schedule }, [])
}

test "each day in a list has to have something left" {
  sample = Sample { schedule: "AUG 14 15 0600-2100 EXC 14" }
  expect reason(sample) == "B) and C) don't cover 2027-08-14 0600-2100 in D)"
  expect_periods(sample, fixed_days[2..])
}

test "any other use of EXC is unreadable" {
  schedule = each(
    "EXC SUN",
    "0600-2100 EXC",
    "0600-2100 EXC HOL",
    "0600-2100 EXC DAILY",
    "0600-2100 EXC 1200-1300",
    "0600-2100 EXC SAT 1200-1300",
    "0600-2100 EXC SAT AUG 15",
    "0600-2100 EXC SAT EXC SUN",
    "DAILY EXC SAT 0600-2100",
  )
  expect refusal(Sample { schedule }) is :unreadable_schedule(_)
}

test "a night is left out with the day on which it begins" {
  expect_passes(Sample { schedule: "2200-0200 EXC SAT" }, [("08132200", "08140200")])
  expect_passes(Sample { schedule: "H24 EXC SAT" }, [
    ("08131400", "08140000"),
    ("08150000", "08152100"),
  ])

  early = Sample { start: "2708130100", schedule: "HN EXC {each("THU SAT", "12 14")}" }
  expect_passes(early, [("08131930:20", "08140540:31"), ("08151927:39", "08152100")])
}
