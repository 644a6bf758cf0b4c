// The areas that the tests of E) share.

import ./area { Area, Disc }
import ./earth { Metres, Position }

pub const a = "401500N 0073500W"
pub const b = "402000N 0072500W"
pub const c = "401000N 0072000W"

// The positions of a, b and c.
pub const triangle: List<Position> = [
  Position { latitude: 144_900_000, longitude: -27_300_000 },
  Position { latitude: 145_200_000, longitude: -26_700_000 },
  Position { latitude: 144_600_000, longitude: -26_400_000 },
]

pub fn disc_at_a(radius_metres: Metres) -> Area {
  :disc(Disc { center: triangle[0], radius_metres })
}

pub const closed = "AREA {a} - {b} - {c} - {a}"
pub const circle = "5NM RADIUS CENTRED ON {a}"

// These are inside the default sample's circle.
pub const near_corners: [Str] = [a, "401600N 0073400W", "401400N 0073300W"]

// A radius may follow this.
pub const fire = "FIRE AT {a},"

pub type Letter = Int where 'A' <= it <= 'Z'

pub fn word_of(letters: [Letter]) -> Text { letters.map(letter => "{Char(u8(letter))}").join("") }

// Ways to name a center, for which a # stands.
pub const namings: [Str] = [
  "CENTRED ON #",
  "CENTERED AT #",
  "AROUND #",
  "FROM #",
  "OF #",
  "MEASURED FROM #",
  "AROUND THE CENTRE OF #",
  "FROM THE POSITION OF #",
  "WITH ITS CENTRE AT #",
  "CENTRE: #",
  "WHOSE CENTER IS #",
  "WITH # AS ITS CENTRE",
]
