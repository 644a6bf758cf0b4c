import ../airspace
import ./answers { expect_passes, findings, reason }
import ./heights { Measure, Unit }
import ./samples { Sample }

// Finding a statement

fn found(text: Str) -> List<Text> { limits(text).map(limit => "{limit.side.name} {limit.words}") }

test "a statement is found among any prose" (floor: Height, ceiling: Height) {
  before = each("", "FIRE ", "401500N 0073500W\n", "(", "AUG 13, ", "0600-2100 ", "UP TO 4 ACFT ")
  after = each("", ".", ")", ", 2 ACFT", "\n0600-2100", " TO PROTECT CREWS")
  joiner = each(" TO ", " to\n", "-", " - ", "–", " — ", "−", "‑", "--", "/", " / ")
  expect found("{before}{floor}{joiner}{ceiling}{after}") == ["floor {floor}", "ceiling {ceiling}"]
  expect found("{before}UP TO {ceiling}{after}") == ["ceiling {ceiling}"]
}

test "a height is found in every spelling that F) and G) allow" (amount: heights.Level) {
  (gap, other_gap) = (each("", " "), each("", " \n"))
  written = each(
    each("SFC", "gnd", "UNL"),
    "fl{gap}{amount}",
    "{amount}{gap}{each("FT", "m")}{other_gap}{each("AGL", "asfc", "AMSL", "MSL")}",
  )

  height = read_height(written) else panic("not a height: {written}")
  expect limits("up to {written}. {written}/{written}").map(limit => read_height(limit.words))
    == List.filled(3, some(height))
}

test "every statement is found, even where two share a height" {
  expect found("UP TO FL040. SFC/FL050/FL200, AND UP TO UNL") == [
    "ceiling FL040", "floor SFC", "ceiling FL050", "floor FL050", "ceiling FL200", "ceiling UNL",
  ]
}

test "a unit may be spelled out" {
  expect found("900 METRES AGL TO 9000 FEET AMSL") == ["floor 900M AGL", "ceiling 9000FT AMSL"]
}

test "a height that F) would refuse isn't passed over" {
  bad = each(
    "9000FT",
    "9000 FEET",
    "FL1000",
    "100000FT AMSL",
    "9,000FT AMSL",
    "10 000FT AMSL",
    "10'000 FT AGL",
  )

  text = each("UP TO {bad}", "SFC-{bad}", "{bad} TO FL050", "{bad}/{bad}")
  expect limits(text).any(limit => read_height(limit.words) is none)
}

test "other heights are prose" {
  text = each(
    "DROPS AT 300M AGL OR 900FT",
    "BETWEEN FL100 AND FL200",
    "FL100 FL200",
    "UP TO 4 ACFT, UP TO 2100 UTC, UP TO",
    "BACKUP TO GND",
    "GND/AIR 123.45",
    "CLIMB TO FL100 - CALL LISBOA",
    "1000-9000FT AMSL",
  )

  expect found(text) == []
}

test "feet in a stated limit need AGL or AMSL" {
  expect reason(Sample { more: ". UP TO 9000FT" })
    == "a height in E) can't be read: 9000FT should be like 3000FT AGL, 1500M AMSL or FL050"
}

test "bare metres in a stated limit don't pass" {
  sample = Sample { more: each(". UP TO 3000M", ". SFC-3000 METRES") }
  expect airspace.check(sample.parsed(), none) is [:unreadable_boundary(_)]
}

// Comparing it with F) and G)

const too_high = "the ceiling in E) is above G)"
const too_low = "the floor in E) is below F)"
const no_elevation = "heights above ground and sea level can't be compared without an elevation"

const hills = Ground { lowest: 600, highest: 1200, unit: :metres }

test "a ceiling in E) can't be above G)" {
  expect reason(Sample { more: each(" UP TO FL200", ". SFC-5100FT AMSL", ". GND/UNL") }) == too_high
}

test "limits that agree, and other heights in E), change nothing" {
  more = each(
    "FROM SFC TO 5000FT AMSL",
    "UP TO FL050",
    "DROPS AT 300M AGL",
    "OVERFLIGHT ABOVE FL100",
    "UP TO 4 ACFT",
  )

  expect_passes(Sample { more: ". {more}" })
}

test "METROS and UNL are compared with G), and SURFACE and UNLIMITED aren't" {
  expect_passes(Sample {
    more: each(". UP TO 1524 METROS AMSL", ". SURFACE TO FL200", ". SFC TO UNLIMITED"),
  })

  expect reason(Sample { more: each(". UP TO 1525 METROS AMSL", ". SFC TO UNL") }) == too_high
}

test "a ceiling above ground in E) is judged on the highest ground" {
  (low, high) = (Sample { more: ". UP TO 1000FT AGL" }, Sample { more: ". UP TO 1100FT AGL" })
  expect_passes(low, ground: hills)
  expect reason(high, hills) == too_high
  expect reason(each(low, high)) == no_elevation
}

const raised = Sample { band: "020/050", lower: "2000FT AMSL" }

test "a floor in E) can't be below F)" {
  expect_passes(Sample { ..raised, more: ". FL020/FL050" })
  expect reason(Sample { ..raised, more: ". 1900FT AMSL TO 4000FT AMSL" }) == too_low
}

test "a limit on the wrong side of the other field doesn't pass" {
  expect reason(Sample { more: each(". FL200-FL030", ". FL100-FL200") }) == too_high
  expect reason(Sample { ..raised, more: ". UP TO 1000FT AMSL" }) == too_low
}

test "SFC, UNL and heights of one kind need no ground" {
  expect_passes(Sample { more: ". 500FT AGL TO 4000FT AMSL" })

  more = ". UP TO {each("UNL", "FL999", "900M AGL")}"
  expect_passes(Sample { ..raised, band: "020/999", more, upper: "UNL" })

  above_ground = Sample { band: "000/999", lower: "500FT AGL", upper: "3000FT AGL" }
  expect findings(Sample { ..above_ground, more: ". 153M AGL/914M AGL" }) == []
  expect findings(Sample { ..above_ground, more: each(". 152M AGL/915M AGL", ". SFC-UNL") })
    == [too_low, too_high]

  expect reason(Sample { ..raised, more: ". SFC-FL050" }) == no_elevation
}

test "every statement counts, and each kind of finding is given once" {
  sample = Sample { more: ". UP TO FL040. 1FT-2FT. UP TO FL060. UP TO 1FT AGL. UP TO FL070" }
  expect airspace.check(sample.parsed(), none)
    == [:unreadable_height("1FT"), :stated_ceiling_too_high, :needs_ground]
  expect reason(Sample { more: ". UP TO FL040", upper: "3000FT AGL" }) == no_elevation
}

type Step = Int where 0 <= it <= 12
type Kind = Int where 0 <= it <= 3
type HeightPick = (Kind, Step, Unit)

// These are few enough that two of them are often close, or equal.
fn height_of(pick: HeightPick) -> Height {
  (kind, step, unit) = pick
  measure = Measure { amount: step * if unit is :feet { 500 } else { 127 }, unit }
  match kind {
    0 => if step < 9 { :surface } else { :unlimited }
    1 => :above_ground(measure)
    2 => :above_sea(measure)
    else => :flight_level(step * 5)
  }
}

// In tenths of a millimetre above sea level.
fn altitude(height: Height, terrain_metres: Int) -> Int {
  size = match height {
    :above_ground(measure) | :above_sea(measure) => measure.amount
      * if measure.unit is :feet { 3048 } else { 10_000 }
    :flight_level(level) => level * 304_800
    :surface => 0
    :unlimited => Int.max_value()
  }

  if height is :surface | :above_ground(_) { size + terrain_metres * 10_000 } else { size }
}

test "a limit in E) passes exactly when it's from F) to G) over all of the ground" (
  picks: (HeightPick, HeightPick),
  elevations: (Step, Step),
) {
  (floor, ceiling) = (height_of(picks.0), height_of(picks.1))
  (statement, stated) = each(
    ("UP TO {ceiling}", List.filled(1, ceiling)),
    ("{floor}{each(" TO ", "-", "/")}{ceiling}", List.filled(1, floor) + [ceiling]),
  )

  (lower, upper) =
    each(("SFC", "5000FT AMSL"), ("SFC", "3000FT AGL"), ("500FT AGL", "FL055"), ("FL020", "UNL"))

  sample = Sample { band: "000/999", more: ". {statement}", lower, upper }
  request = sample.request()
  lowest = elevations.0 * 20
  ground = Ground { lowest, highest: lowest + elevations.1 * 40, unit: :metres }
  is_inside = [ground.lowest, ground.highest].all(terrain => stated.all(height => {
    at = altitude(height, terrain)
    (request.lower is :surface or altitude(request.lower, terrain) <= at)
      and at <= altitude(request.upper, terrain)
  }))

  expect findings(sample, ground).is_empty() == is_inside
  expect (airspace.draft(request, ground) catch _ { "" }).is_empty() == not is_inside

  // What's a contradiction with no ground is one on any ground.
  for finding in findings(sample) {
    expect finding == no_elevation or findings(sample, ground).has(finding)
  }
}
