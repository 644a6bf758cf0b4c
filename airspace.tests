// A check and a draft as a whole. The tests of each rule are in src/, by subject.

import ./src/answers { findings, redraft }
import ./src/earth { Position }
import ./src/heights { Height, Measure }
import ./src/samples { Sample, full, in_the_serra, mountain }
import ./src/validity { Validity }

test "a parsed notice gives its area and its periods" {
  request = full.request()
  expect describe_area(read_area(request.description))
    == "AREA BOUNDED BY 401500N 0073500W - 402000N 0072500W - 401000N 0072000W - 401500N 0073500W"
  expect active_periods(request).map(period => period.end - period.start)
    == [60, 900, 240, 900, 240, 900, 60]
}

// Checking

test "a sound notice has no findings" {
  expect findings(full) == []
  expect findings(full, mountain) == []
}

fn with_second_corner(corner: Str) -> Sample {
  area = in_the_serra("401500N 0073500W - {corner} - 401000N 0072000W - 401500N 0073500W")
  Sample { ..full, area }
}

test "an unreadable field is reported, and the others are still checked" {
  sample = Sample {
    ..with_second_corner("40200N 0072500W"),
    band: "000/090",
    schedule: "DAILY DAWN-DUSK 2200-0200",
  }

  expect findings(sample) == [
    "the boundary in E) can't be read: 40200N isn't in a valid position",
    "the upper limit in Q) is below the one in G)",
    "the schedule in D) can't be read: expected hours such as 0800-1800, and found DAWN",
  ]
}

test "findings come in order, and a draft gives the first that a new summary can't mend" {
  sample = Sample {
    schedule: "AUG 20 0600-2100",
    area: "6NM RADIUS CENTRED ON 401500N 0073500W. UP TO FL200",
    upper: "FL100",
  }

  expect findings(sample) == [
    "the area in E) reaches 1852 m outside the circle in Q)",
    "the upper limit in Q) is below the one in G)",
    "the ceiling in E) is above G)",
    "B) and C) don't cover 2027-08-20 0600-2100 in D)",
  ]

  expect redraft(sample) fails :stated_ceiling_too_high
  expect active_periods(sample.request()) == []
}

// Drafting

test "a draft replaces the summary, and keeps the rest" {
  (band, circle) = each(("020/030", "3900N00900W001"), ("000/999", "4014N00727W999"))
  expect redraft(Sample { ..full, band, circle }) == full.text()
}

test "a draft tidies the spacing of its request" {
  request = full.request()
  description = " {request.description.replace("\n", "\r\n")}\n"
  expect draft(Request { ..request, description }, none) == full.text()
}

test "what a summary can't mend isn't drafted" {
  expect redraft(Sample { ..full, lower: "FL100" }) fails :limits_cross
  expect redraft(Sample { ..full, end: "2708122300 EST" }) fails :empty_validity

  late = Sample { ..full, schedule: "AUG 20 0600-2100 2200-0200" }
  vague = Sample { ..full, schedule: "WEEKENDS 0600-2100 2200-0200" }
  expect redraft(late) fails :hours_not_covered(_)
  expect redraft(vague) fails :unreadable_schedule(_)

  expect redraft(with_second_corner("402000 0072500W")) fails :unreadable_boundary(_)
  expect redraft(with_second_corner("402000S 0072500W")) fails :area_too_large
}

type Nudge = Int where 0 <= it <= 3_600_000

test "any fire on the mainland can be drafted" (
  north: Nudge,
  nudges: [(Nudge, Nudge); 4],
  top: Nudge,
) {
  corners = List.filled_by(4, i => Position {
    latitude: 133_200_000 + north * 4 + nudges[i].0 / 4 * 4 + i,
    longitude: -30_600_000 + nudges[i].1,
  })

  upper = Height.above_ground(Measure { amount: 1 + top / 1000, unit: :metres })
  request = Request { ..full.request(), description: describe_area(:polygon(corners)), upper }

  drafted = parse(draft(request, mountain))
  expect drafted.request == request
  expect F64(drafted.band.upper) * 30.48 >= F64(1993 + 1 + top / 1000) - 1e-9
  expect corners.all(corner => {
    earth.distance(drafted.circle.center, corner) <= drafted.circle.radius_miles * 1852
  })
}

// A draft's text has to read back

test "text can't pass for another field" {
  request = full.request()
  description = "{request.description}\nF) SFC G) 100FT AMSL"
  expect draft(Request { ..request, description }, none) fails :misleading_text
  expect draft(Request { ..request, locations: "LPPC B) 2701010000" }, none) fails :misleading_text
  expect draft(Request { ..request, locations: " " }, none) fails :missing_field(:locations)

  coding = notice.Coding { ..request.coding, scope: "W/000/010" }
  expect draft(Request { ..request, coding }, none) fails :bad_field(:summary)
}

test "text that would read back as something else isn't drafted" {
  request = full.request()
  coding = notice.Coding { ..request.coding, region: "LPPC " }
  expect draft(Request { ..request, coding }, none) fails :misleading_text
}

type Serial = Int where 0 <= it <= 9999
type Start = Int where 15_778_080 <= it < 68_000_000
type Length = Int where 8 * 1440 <= it <= 200_000
type Choice = Int where 0 <= it <= 3

const schedules: [Str] = ["", "H24", "MON-FRI 0800-1200\nSAT 2200-0200", "daily 0600 – 2100 UTC."]
const remarks: [Str] = ["", " (SERTÃ)", ". (SECTOR F) AND (G)", ".\nA) CREWS C) DRONES (SEE MAP"]

// The proof that a sound request is drafted stops at its text, which has to read back.
test "the text of a sound request always reads back" (
  serials: (Serial?, Serial?),
  start: Start,
  length: Length,
  is_estimated: Bool,
  choices: (Choice, Choice),
  center: Position,
  lower: Height,
  upper: Height,
) {
  number = if serials.0 is some(serial) { "D{serial.zero_pad(4)}/27" } else { "" }
  replaces = if serials.1 is some(serial) { "A{serial.zero_pad(4)}/26" } else { "" }
  request = Request {
    ..full.request(),
    heading: notice.Heading { number, replaces },
    locations: if is_estimated { "LPPC" } else { "LPPC LPPO" },
    validity: Validity { start, end: start + length, is_estimated },
    schedule: schedules[choices.0],
    description: describe_area(:disc(area.Disc { center, radius_metres: 1 + length }))
      + remarks[choices.1],
  }

  // Each height is tried against a limit that it can't cross.
  floor = if lower is :unlimited { Height.surface } else { lower }
  ground = Ground { lowest: -2, highest: -1, unit: :feet }
  ceiling = if upper is :surface | :above_ground(Measure { amount: 0, .. }) {
    Height.unlimited
  } else {
    upper
  }

  for (bottom, top) in [(floor, Height.unlimited), (Height.surface, ceiling)] {
    sound = Request { ..request, lower: bottom, upper: top }
    expect parse(draft(sound, ground)).request == sound
  }
}
