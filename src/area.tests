import ./answers { findings, redraft }
import ./earth { arc_second }
import ./samples { Sample, full, in_the_serra }

test "each corner outside the circle is named" {
  expect findings(Sample { ..full, circle: "4014N00727W006" }) == [
    "the corner 401500N 0073500W is 384 m outside the circle in Q)",
    "the corner 402000N 0072500W is 349 m outside the circle in Q)",
    "the corner 401000N 0072000W is 1277 m outside the circle in Q)",
  ]
}

test "a circular area has to fit with its whole radius" {
  expect findings(Sample { ..full, area: in_the_serra("7NM RADIUS OF 401400N 0072700W") }) == []
  expect findings(Sample { ..full, area: in_the_serra("13KM RADIUS OF 401400N 0072700W") })
    == ["the area in E) reaches 36 m outside the circle in Q)"]
}

test "a corner that's typed with E for W is drafted, with a very large circle" {
  sample = Sample { area: "401500N 0073500W - 401600N 0073400W - 401400N 0073300E" }
  expect redraft(sample) == Sample { ..sample, circle: "4029N00001W348" }.text()
}

// A place this many arc seconds from 40N 008W.
fn near_coimbra(north: Int, east: Int) -> Position {
  Position {
    latitude: 40 * degree + north * arc_second,
    longitude: -8 * degree + east * arc_second,
  }
}

fn radius_for(center: Position, radius_metres: Metres) -> Int? {
  enclosing_circle(:disc(Disc { center, radius_metres }))?.radius_miles
}

test "a radius is rounded outward, and an exact one is kept" {
  expect radius_for(near_coimbra(0, 0), 5 * 1852) == 5
  expect radius_for(near_coimbra(0, 0), 5 * 1852 + 1) == 6
  expect radius_for(near_coimbra(0, 0), 1) == 1
}

test "the radius makes up for the rounding of the center" {
  expect enclosing_circle(:disc(Disc { center: near_coimbra(20, 50), radius_metres: 5 * 1852 }))
    == Circle { center: near_coimbra(0, 60), radius_miles: 6 }
}

test "a radius over 999 miles can't be written" {
  expect radius_for(near_coimbra(0, 0), 999 * 1852) == 999
  expect radius_for(near_coimbra(0, 0), 999 * 1852 + 1) is none
}

test "many corners on one side don't pull the center over" {
  corners = List.filled_by(50, i => near_coimbra(i, -600)) + [near_coimbra(0, 600)]
  expect enclosing_circle(:polygon(corners))
    == Circle { center: near_coimbra(0, 0), radius_miles: 8 }
}

test "an area across the date line or around a pole gets a small circle" {
  (west, east) = (179 * degree + 57 * arc_minute, -179 * degree - 57 * arc_minute)
  across = [west, east].map(longitude => Position { latitude: 0, longitude })
  expect enclosing_circle(:polygon(across))?.radius_miles == 4

  latitude = 90 * degree - 3 * arc_minute
  around = [-120, 0, 120].map(angle => Position { latitude, longitude: angle * degree })
  expect enclosing_circle(:polygon(around))?.radius_miles == 4
}

type Offset = Int where -1200 <= it <= 1200

test "a fire's circle holds every corner, and is within a mile of the best" (
  offsets: [(Offset, Offset); 5],
) {
  corners = offsets.map(((north, east)) => near_coimbra(north, east))
  circle = enclosing_circle(:polygon(corners)) else panic("it's a small area")
  expect corners.all(corner => distance(circle.center, corner) <= circle.radius_miles * 1852)

  for north in -20..=20 {
    for east in -20..=20 {
      other = near_coimbra(north * 60, east * 60)
      expect corners.any(corner => distance(other, corner) > (circle.radius_miles - 2) * 1852)
    }
  }
}

test "any area on earth gets a circle that holds it, or none" (corners: [Position]) {
  circle = enclosing_circle(:polygon(corners)) else return
  expect corners.all(corner => distance(circle.center, corner) <= circle.radius_miles * 1852)
}
