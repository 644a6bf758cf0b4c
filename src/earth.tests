import ./samples { in_degrees }

test "published distances are rounded up to the metre" {
  expect distance(in_degrees(0, 0), in_degrees(0, 1)) == 111_320        // 111,319.491
  expect distance(in_degrees(0, 0), in_degrees(1, 0)) == 110_575        // 110,574.389
  expect distance(in_degrees(0, 0), in_degrees(90, 0)) == 10_001_966    // 10,001,965.729
  expect distance(in_degrees(-90, 0), in_degrees(90, 0)) == 20_003_932  // 20,003,931.459

  flinders_peak = Position { latitude: -136_623_720, longitude: 519_929_524 }
  buninyong = Position { latitude: -135_550_156, longitude: 518_135_384 }
  expect distance(flinders_peak, buninyong) == 54_973  // 54,972.271
}

test "the date line, the poles and opposite places" {
  expect distance(in_degrees(0, 180), in_degrees(0, -179)) == 111_320
  expect distance(in_degrees(40, -8), in_degrees(40, -8)) == 0
  expect distance(in_degrees(90, 0), in_degrees(90, 77)) == 1
  expect distance(in_degrees(0, 0), in_degrees(0, 180)) == pole_to_pole
  expect distance(in_degrees(40, -8), in_degrees(-40, 172)) == pole_to_pole
}

// A plain model that shares nothing with Vincenty's formula: the straight line through the earth.
fn chord(from: Position, to: Position) -> F64 {
  (a, b) = (in_space(from), in_space(to))
  (a.0 - b.0).hypot(a.1 - b.1).hypot(a.2 - b.2)
}

fn in_space(place: Position) -> (F64, F64, F64) {
  north = (F64(place.latitude) / 3_600_000.0).to_radians()
  east = (F64(place.longitude) / 3_600_000.0).to_radians()
  eccentricity2 = 0.00669437999014
  normal = 6_378_137.0 / (1.0 - eccentricity2 * north.sin().powi(2)).sqrt()
  across = normal * north.cos()
  (across * east.cos(), across * east.sin(), normal * (1.0 - eccentricity2) * north.sin())
}

test "no distance is shorter than the straight line" (from: Position, to: Position) {
  expect F64(distance(from, to)) >= chord(from, to)
}

test "across Portugal, a distance is the arc over its chord" {
  from = in_degrees(each(33, 37, 39, 42), each(-28, -17, -8))
  to = Position {
    latitude: from.latitude + each(-6..=6) * 577_777,
    longitude: from.longitude + each(-6..=6) * 611_111,
  }

  arc = 2.0 * 6_371_000.0 * (chord(from, to) / 2.0 / 6_371_000.0).asin()
  expect arc - 0.05 <= F64(distance(from, to)) <= arc + 1.05
}
