// Reduces an area to the few places where the sun can rise or set on it first or last.

import ./area { Area, Disc }
import ./earth { Longitude, Metres, Position, arc_minute, degree, distance }

// Along a parallel, the sun always reaches the east first. Each place stands for all that's within
// the radius of it.
pub data Outline { east: List<Position>, west: List<Position>, radius_metres: Metres = 0 }

// The region of Portugal and its islands.
const south_limit = 25 * degree
const north_limit = 45 * degree
const west_limit = -35 * degree
const east_limit = 0

// Along a meridian in the region, this moves a sunrise or a sunset by 8 seconds at most.
const row_height = 2 * arc_minute

// Returns none if the area reaches outside the region.
pub fn of(area: Area) -> Outline? {
  match area {
    :disc(disc) => {
      if not is_in_region(disc.center) or crosses_a_limit(disc) { return none }
      Outline { east: [disc.center], west: [disc.center], radius_metres: disc.radius_metres }
    }
    :polygon(corners) => {
      if not corners.all(is_in_region) { return none }
      from_west = corners.sorted_by(corner => corner.longitude)
      Outline { east: first_in_each_row(from_west.reversed()), west: first_in_each_row(from_west) }
    }
  }
}

fn is_in_region(place: Position) -> Bool {
  south_limit <= place.latitude <= north_limit and west_limit <= place.longitude <= east_limit
}

fn crosses_a_limit(disc: Disc) -> Bool {
  nearest = [
    Position { ..disc.center, latitude: south_limit },
    Position { ..disc.center, latitude: north_limit },
    nearest_on_meridian(disc.center, west_limit),
    nearest_on_meridian(disc.center, east_limit),
  ]

  // A distance is rounded up, so one that equals the radius is really shorter.
  nearest.any(place => distance(disc.center, place) <= disc.radius_metres)
}

// Meridians converge, so the nearest point is closer to the pole than the place is.
fn nearest_on_meridian(place: Position, longitude: Longitude) -> Position {
  gap = earth.radians(longitude - place.longitude)
  north = (earth.radians(place.latitude).tan() / gap.cos()).atan().to_degrees() * F64(degree)
  Position { latitude: north.to_int() else panic("atan gives an angle"), longitude }
}

// A map may trace a fire with thousands of corners, which are too many to try on every day.
fn first_in_each_row(corners: [Position]) -> List<Position> {
  var by_row = corners.sorted_by(corner => corner.latitude / row_height)
  by_row.dedup_by(corner => corner.latitude / row_height)
  by_row
}
