// A slow model of the sun, which shares nothing with sun.stet. It follows chapters 12, 13 and 25 of
// Meeus's Astronomical Algorithms, and finds a time by searching for it.

import ./earth { Position }

fn sine(degrees: F64) -> F64 { degrees.to_radians().sin() }
fn cosine(degrees: F64) -> F64 { degrees.to_radians().cos() }

// The second counts from the start of 1970.
pub fn is_sun_up(place: Position, second: Int) -> Bool {
  days = F64(second - 946_728_000) / 86_400.0
  centuries = (days + 70.0 / 86_400.0) / 36_525.0
  anomaly = 357.52911 + 35_999.05029 * centuries
  node = 125.04 - 1934.136 * centuries
  nutation = -0.00478 * sine(node)
  center = (1.914602 - 0.004817 * centuries) * sine(anomaly)
    + 0.019993 * sine(2.0 * anomaly)
    + 0.000289 * sine(3.0 * anomaly)
  longitude = 280.46646 + 36_000.76983 * centuries + center - 0.00569 + nutation
  tilt = 23.439291 - 0.0130042 * centuries + 0.00256 * cosine(node)

  // This is the cosine of the angle between the sun and the zenith.
  north = F64(place.latitude) / 3_600_000.0
  sidereal = 280.46061837
    + 360.98564736629 * days
    + nutation * cosine(tilt)
    + F64(place.longitude) / 3_600_000.0
  height = cosine(north) * cosine(sidereal) * cosine(longitude)
    + (cosine(north) * sine(sidereal) * cosine(tilt) + sine(north) * sine(tilt)) * sine(longitude)
  height > sine(-50.0 / 60.0)
}

// Returns a day's sunrise and sunset in seconds since midnight. The sun is up at 1300 all over the
// region.
pub fn rise_and_set(place: Position, day: Int) -> (Int, Int) {
  (search(place, day, 0, 46_800), search(place, day, 86_400, 46_800))
}

fn search(place: Position, day: Int, take dark: Int, take light: Int) -> Int {
  while (dark - light).abs() > 1 {
    middle = (dark + light) / 2
    if is_sun_up(place, day * 86_400 + middle) { light = middle } else { dark = middle }
  }

  light
}
