// The area that a notice describes, and the circle that its summary draws around it.

import ./earth { Metres, Position, arc_minute, degree, distance, metres_per_mile }
import ./problem { Problem }

pub data Disc { center: Position, radius_metres: Metres }
pub type Area = polygon(List<Position>) | disc(Disc)

pub type Miles = Int where 0 <= it <= 999

// A summary only has room for whole minutes of arc and whole nautical miles.
pub data Circle { center: Position, radius_miles: Miles }
  where center.latitude % arc_minute == 0 and center.longitude % arc_minute == 0

pub spec fn is_within(area: Area, center: Position, miles: Int) -> Bool {
  match area {
    :polygon(corners) => every corner in corners { distance(center, corner) <= miles * 1852 }
    :disc(disc) => distance(center, disc.center) + disc.radius_metres <= miles * 1852
  }
}

pub spec fn is_tightest(area: Area, circle: Circle) -> Bool {
  circle.radius_miles == 0 or not is_within(area, circle.center, circle.radius_miles - 1)
}

pub spec fn fits_a_summary(area: Area) -> Bool { is_within(area, best_written_center(area), 999) }

// Reports each part of the area that's outside the circle.
pub fn check(area: Area, circle: Circle) -> List<Problem> {
  claim result.is_empty() == is_within(area, circle.center, circle.radius_miles)

  radius = circle.radius_miles * metres_per_mile
  match area {
    :polygon(corners) => corners.filter_map(corner => {
      excess = distance(circle.center, corner) - radius
      if excess > 0 { Problem.corner_outside(corner, excess) } else { none }
    })
    :disc(_) => {
      excess = reach(area, circle.center) - radius
      if excess > 0 { [:disc_outside(excess)] } else { [] }
    }
  }
}

// Returns the smallest whole radius, in nautical miles, that holds the area around this center.
fn miles_to_enclose(area: Area, center: Position) -> Int {
  claim result >= 0 and is_within(area, center, result)
  claim result == 0 or not is_within(area, center, result - 1)

  reach(area, center).ceil_div(metres_per_mile)
}

// Returns the distance in metres to the farthest part of the area.
fn reach(area: Area, from: Position) -> Int {
  match area {
    :polygon(corners) => corners.map(corner => distance(from, corner)).max() else 0
    :disc(disc) => distance(from, disc.center) + disc.radius_metres
  }
}

// Returns none if the radius wouldn't fit in a summary.
pub fn enclosing_circle(area: Area) -> Circle? {
  claim if result is some(circle) {
    is_within(area, circle.center, circle.radius_miles) and is_tightest(area, circle)
  }

  claim (result is not none) == fits_a_summary(area)

  // The center is rounded first, since rounding can move it by most of a mile.
  center = best_written_center(area)
  Circle { center, radius_miles: try Miles.of(miles_to_enclose(area, center)) }
}

// Tries the whole minutes near the area's middle. A poor choice would only make the circle larger.
fn best_written_center(area: Area) -> Position {
  (north, east) = match area {
    :polygon(corners) => middle_in_minutes(corners)
    :disc(disc) => middle_in_minutes([disc.center])
  }

  var candidates = List<Position>()
  for row in north - 2..=north + 2 {
    if row.abs() > 90 * 60 { continue }
    for column in east - 2..=east + 2 {
      longitude = (column * arc_minute + 180 * degree).floor_mod(360 * degree) - 180 * degree
      candidates.push(Position { latitude: row * arc_minute, longitude })
    }
  }

  candidates.min_by(center => reach(area, center)) else panic("the middle's own row is on earth")
}

// A point in space, where the earth is a ball of radius 1. It has no seam at the date line.
data Vector { x: F64, y: F64, z: F64 }

fn Vector.of(place: Position) -> Vector {
  (north, east) = (earth.radians(place.latitude), earth.radians(place.longitude))
  Vector { x: north.cos() * east.cos(), y: north.cos() * east.sin(), z: north.sin() }
}

fn Vector.gap_squared(self, other: Vector) -> F64 {
  (@x - other.x).powi(2) + (@y - other.y).powi(2) + (@z - other.z).powi(2)
}

fn Vector.toward(self, other: Vector, share: F64) -> Vector {
  Vector {
    x: @x + (other.x - @x) * share,
    y: @y + (other.y - @y) * share,
    z: @z + (other.z - @z) * share,
  }
}

// Estimates the center of the smallest enclosing circle, by ever shorter steps toward the farthest
// corner (Badoiu and Clarkson). Returns its latitude and longitude in whole minutes.
fn middle_in_minutes(corners: [Position]) -> (Int, Int) {
  points = corners.map(Vector.of)
  var middle = Vector { x: 0.0, y: 0.0, z: 0.0 }
  for step in 1..=1000 {
    farthest = points.max_by(point => point.gap_squared(middle)) else break
    middle = middle.toward(farthest, 1.0 / F64(step))
  }

  (whole_minutes(middle.z.atan2(middle.x.hypot(middle.y))), whole_minutes(middle.y.atan2(middle.x)))
}

fn whole_minutes(radians: F64) -> Int {
  (radians.to_degrees() * 60.0).round().to_int(-10_800, 10_800) else panic("atan2 gives an angle")
}
