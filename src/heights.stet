// The limits in F) and G), and the band of flight levels that covers them in the summary.

import ./problem { Problem }

// Heights are compared in tenths of a millimetre, in which feet and metres are both exact.
pub table Unit | tenths_of_mm: Int | symbol: Str {
  feet         | 3048              | "FT"
  metres       | 10_000            | "M"
}

const one_level = 100 * Unit.feet.tenths_of_mm

// Stands for an unlimited height. It's above all that can be written.
const space = 1_000_000_000_000

pub type Amount = Int where 0 <= it <= 99_999
pub data Measure { amount: Amount, unit: Unit }

// Hundreds of feet.
pub type Level = Int where 0 <= it <= 999

pub type Height =
  | surface
  | above_ground(Measure)
  | above_sea(Measure)
  | flight_level(Level)
  | unlimited

// A lower limit of 000 reaches the ground, and an upper limit of 999 has no top.
pub data Band { lower: Level, upper: Level }

pub type Elevation = Int where -99_999 <= it <= 99_999

// The lowest and the highest ground under the area, above sea level.
pub data Ground { lowest: Elevation, highest: Elevation, unit: Unit } where lowest <= highest

// The claims' own account of heights, which shares no arithmetic with the code.
spec fn exact(amount: Int, unit: Unit) -> Int {
  if unit is :feet { amount * 3048 } else { amount * 10_000 }
}

spec fn true_height(height: Height, terrain: Int) -> Int {
  match height {
    :surface => terrain
    :above_ground(measure) => terrain + exact(measure.amount, measure.unit)
    :above_sea(measure) => exact(measure.amount, measure.unit)
    :flight_level(level) => exact(level * 100, :feet)
    :unlimited => max(terrain + 1, space)
  }
}

// With no ground supplied, the terrain could be at any elevation at all.
pub spec fn is_possible(terrain: Int, ground: Ground?) -> Bool {
  known = ground else return true
  exact(known.lowest, known.unit) <= terrain <= exact(known.highest, known.unit)
}

pub spec fn covers(band: Band, lower: Height, upper: Height, terrain: Int) -> Bool {
  (band.lower == 0 or exact(band.lower * 100, :feet) <= true_height(lower, terrain))
    and (band.upper == 999 or true_height(upper, terrain) <= exact(band.upper * 100, :feet))
}

pub spec fn covers_everywhere(band: Band, lower: Height, upper: Height, ground: Ground?) -> Bool {
  every terrain: Int {
    if is_possible(terrain, ground) { covers(band, lower, upper, terrain) }
  }
}

// No band that covers the limits is narrower at either end, except that the surface is always 000.
pub spec fn is_tightest(band: Band, lower: Height, upper: Height, ground: Ground?) -> Bool {
  every other: Band {
    if covers_everywhere(other, lower, upper, ground) {
      band.upper <= other.upper
        and if lower is :surface { band.lower == 0 } else { other.lower <= band.lower }
    }
  }
}

// F) is below G) wherever the ground may be. Only a floor at the surface is let off, under a
// ceiling above sea level, when the ground is unknown.
pub spec fn are_in_order(lower: Height, upper: Height, ground: Ground?) -> Bool {
  if lower is :unlimited { return false }
  if upper is :unlimited { return true }
  if ground is none and lower is :surface and upper is :above_sea(_) | :flight_level(_) {
    return true
  }

  every terrain: Int {
    if is_possible(terrain, ground) { true_height(lower, terrain) < true_height(upper, terrain) }
  }
}

spec fn exceeds(height: Height, other: Height, terrain: Int) -> Bool {
  other is not :unlimited
    and (height is :unlimited or true_height(height, terrain) > true_height(other, terrain))
}

pub spec fn never_exceeds(height: Height, other: Height, ground: Ground?) -> Bool {
  every terrain: Int {
    if is_possible(terrain, ground) { not exceeds(height, other, terrain) }
  }
}

// It's higher on some of the given ground, or with none given, wherever the ground may be.
pub spec fn surely_exceeds(height: Height, other: Height, ground: Ground?) -> Bool {
  if ground is not none { return not never_exceeds(height, other, ground) }
  every terrain: Int { exceeds(height, other, terrain) }
}

pub spec fn needs_ground(lower: Height, upper: Height) -> Bool {
  lower is :above_ground(_) or upper is :surface | :above_ground(_)
}

// Returns the tightest band that covers the limits, or none if that depends on unknown ground.
pub fn band_for(lower: Height, upper: Height, ground: Ground?) -> Band? {
  claim (result is none) == (ground is none and needs_ground(lower, upper))
  claim if result is some(band) { covers_everywhere(band, lower, upper, ground) }
  claim if result is some(band) { is_tightest(band, lower, upper, ground) }

  proof tried_terrains(lower, upper, ground)

  floor = if lower is :surface { 0 } else { (try extent(lower, ground)).least.floor_div(one_level) }
  ceiling = (try extent(upper, ground)).most.ceil_div(one_level)

  // The band's end values stand for everything beyond them.
  Band { lower: floor.clamp(0, 999), upper: ceiling.clamp(0, 999) }
}

pub fn check(band: Band, lower: Height, upper: Height, ground: Ground?) -> List<Problem> {
  claim result.is_empty()
    == (covers_everywhere(band, lower, upper, ground) and are_in_order(lower, upper, ground))

  // Without the ground, it only reports what's wrong wherever the ground may be.
  claim if ground is none and (result.has(:floor_not_covered) or result.has(:ceiling_not_covered)) {
    every terrain: Int { not covers(band, lower, upper, terrain) }
  }

  claim if ground is none and result.has(:limits_cross) and lower is not :unlimited {
    every terrain: Int { true_height(lower, terrain) >= true_height(upper, terrain) }
  }

  proof tried_terrains(lower, upper, ground)
  var problems = List<Problem>()
  if order_problem(lower, upper, ground) is some(problem) { problems.push(problem) }
  if floor_problem(band.lower, lower, ground) is some(problem) { problems.push_unique(problem) }
  if ceiling_problem(band.upper, upper, ground) is some(problem) { problems.push_unique(problem) }
  problems
}

// If the limits fail anywhere, they fail on the lowest or the highest ground.
proof fn tried_terrains(lower: Height, upper: Height, ground: Ground?) {
  claim is_possible(lowest(ground), ground) and is_possible(highest(ground), ground)
  claim every band: Band {
    if covers_everywhere(band, lower, upper, ground) {
      covers(band, lower, upper, lowest(ground)) and covers(band, lower, upper, highest(ground))
    }
  }
}

spec fn lowest(ground: Ground?) -> Int {
  if ground is some(known) { exact(known.lowest, known.unit) } else { -2 * space }
}

spec fn highest(ground: Ground?) -> Int {
  if ground is some(known) { exact(known.highest, known.unit) } else { 2 * space }
}

fn floor_problem(level: Level, lower: Height, ground: Ground?) -> Problem? {
  if level == 0 { return none }
  floor = extent(lower, ground) else return :needs_ground
  if level * one_level > floor.least { :floor_not_covered } else { none }
}

fn ceiling_problem(level: Level, upper: Height, ground: Ground?) -> Problem? {
  if level == 999 { return none }
  ceiling = extent(upper, ground) else return :needs_ground
  if level * one_level < ceiling.most { :ceiling_not_covered } else { none }
}

fn order_problem(lower: Height, upper: Height, ground: Ground?) -> Problem? {
  if lower is :unlimited { return :limits_cross }
  if upper is :unlimited { return none }
  if lower.follows_ground() == upper.follows_ground() {
    return if lower.offset() < upper.offset() { none } else { :limits_cross }
  }

  (some(floor), some(ceiling)) = (extent(lower, ground), extent(upper, ground)) else {
    // "From the surface up to 5000 ft" is the usual notice, and states no height above ground.
    return if lower is :surface { none } else { :needs_ground }
  }

  if floor.most < ceiling.least { none } else { :limits_cross }
}

// Whether a height is above another on any of the ground. It's none if that needs unknown ground.
pub fn is_above(height: Height, other: Height, ground: Ground?) -> Bool? {
  claim (result is some(false)) == never_exceeds(height, other, ground)
  claim (result is some(true)) == surely_exceeds(height, other, ground)

  proof tried_extremes(height, other, ground)

  if other is :unlimited { return false }
  if height is :unlimited { return true }
  if height.follows_ground() == other.follows_ground() { return height.offset() > other.offset() }
  (try extent(height, ground)).most > (try extent(other, ground)).least
}

// If one height is ever above another, or ever not, it shows on the lowest or the highest ground.
proof fn tried_extremes(height: Height, other: Height, ground: Ground?) {
  claim is_possible(lowest(ground), ground) and is_possible(highest(ground), ground)
  claim never_exceeds(height, other, ground)
    == (not exceeds(height, other, lowest(ground)) and not exceeds(height, other, highest(ground)))
  claim if ground is none and surely_exceeds(height, other, ground) {
    exceeds(height, other, lowest(ground)) and exceeds(height, other, highest(ground))
  }
}

// How far above sea level a height is, at the least and at the most.
data Extent { least: Int, most: Int }

// This is the only way from above the ground to above the sea, and it needs the ground.
fn extent(height: Height, ground: Ground?) -> Extent? {
  offset = height.offset()
  if not height.follows_ground() { return Extent { least: offset, most: offset } }
  known = try ground
  Extent {
    least: known.lowest * known.unit.tenths_of_mm + offset,
    most: known.highest * known.unit.tenths_of_mm + offset,
  }
}

fn Height.follows_ground(self) -> Bool { self is :surface | :above_ground(_) }

// Returns how far the height is above its own reference.
fn Height.offset(self) -> Int {
  match self {
    :surface => 0
    :above_ground(measure) | :above_sea(measure) => measure.amount * measure.unit.tenths_of_mm
    :flight_level(level) => level * one_level
    :unlimited => space
  }
}

pub Height is Shown {
  fn text(self) -> Text {
    match self {
      :surface => "SFC"
      :above_ground(measure) => "{measure.amount}{measure.unit.symbol} AGL"
      :above_sea(measure) => "{measure.amount}{measure.unit.symbol} AMSL"
      :flight_level(level) => "FL{level.zero_pad(3)}"
      :unlimited => "UNL"
    }
  }
}
