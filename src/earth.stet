// Positions on the WGS 84 ellipsoid, and the distances between them.

// Angles are whole thousandths of an arc second, so a written coordinate is kept exactly.
pub const arc_second = 1000
pub const arc_minute = 60 * arc_second
pub const degree = 60 * arc_minute

pub const metres_per_mile = 1852

pub type Latitude = Int where -90 * degree <= it <= 90 * degree
pub type Longitude = Int where -180 * degree <= it <= 180 * degree

// A place, in thousandths of an arc second. North and east are positive.
pub data Position { latitude: Latitude, longitude: Longitude }

// No two places are farther apart than the poles.
pub const pole_to_pole = 20_003_932
pub type Metres = Int where 0 <= it <= pole_to_pole

const equator_radius = 6_378_137.0
const flattening = 1.0 / 298.257223563
const polar_radius = equator_radius * (1.0 - flattening)

pub fn radians(angle: Int) -> F64 { (F64(angle) / F64(degree)).to_radians() }

// Returns the distance along the ground, rounded up so that it's never too short. A sphere would be
// out by up to 0.5%, which is enough to leave a corner outside its circle.
pub fn distance(from: Position, to: Position) -> Metres {
  if from == to { return 0 }
  metres = geodesic(from, to) else return pole_to_pole

  // The extra millimetre is more than the formula's error.
  (metres + 0.001).ceil().to_int(0, pole_to_pole) else panic("a geodesic is within half a meridian")
}

// Vincenty's inverse formula, in metres. Returns none if it doesn't converge, which only happens
// for places on nearly opposite sides of the earth.
fn geodesic(from: Position, to: Position) -> F64? {
  (sin1, cos1) = reduced_latitude(from.latitude)
  (sin2, cos2) = reduced_latitude(to.latitude)
  longitude_gap = radians(to.longitude - from.longitude)

  var lambda = longitude_gap
  for _ in 0..200 {
    sin_arc = (cos2 * lambda.sin()).hypot(cos1 * sin2 - sin1 * cos2 * lambda.cos())
    cos_arc = sin1 * sin2 + cos1 * cos2 * lambda.cos()
    if sin_arc == 0.0 {
      return if cos_arc > 0.0 { 0.0 } else { none }
    }

    arc = sin_arc.atan2(cos_arc)
    sin_azimuth = cos1 * cos2 * lambda.sin() / sin_arc
    cos2_azimuth = 1.0 - sin_azimuth * sin_azimuth
    cos_middle = if cos2_azimuth <= 0.0 { 0.0 } else { cos_arc - 2.0 * sin1 * sin2 / cos2_azimuth }

    c = flattening / 16.0 * cos2_azimuth * (4.0 + flattening * (4.0 - 3.0 * cos2_azimuth))
    series = arc + c * sin_arc * (cos_middle + c * cos_arc * (2.0 * cos_middle.powi(2) - 1.0))
    next = longitude_gap + (1.0 - c) * flattening * sin_azimuth * series
    if (next - lambda).abs() < 1e-13 { return arc_length(arc, cos_middle, cos2_azimuth) }
    lambda = next
  }

  none
}

// Returns the sine and the cosine of a latitude on the auxiliary sphere.
fn reduced_latitude(latitude: Latitude) -> (F64, F64) {
  angle = ((1.0 - flattening) * radians(latitude).sin()).atan2(radians(latitude).cos())
  (angle.sin(), angle.cos())
}

// Turns an arc on the auxiliary sphere into metres on the ellipsoid.
fn arc_length(arc: F64, cos_middle: F64, cos2_azimuth: F64) -> F64 {
  u2 = cos2_azimuth * ((equator_radius / polar_radius).powi(2) - 1.0)
  a = 1.0 + u2 / 16384.0 * (4096.0 + u2 * (-768.0 + u2 * (320.0 - 175.0 * u2)))
  b = u2 / 1024.0 * (256.0 + u2 * (-128.0 + u2 * (74.0 - 47.0 * u2)))
  second = arc.cos() * (2.0 * cos_middle.powi(2) - 1.0)
  third = b / 6.0 * cos_middle * (4.0 * arc.sin().powi(2) - 3.0) * (4.0 * cos_middle.powi(2) - 3.0)
  polar_radius * a * (arc - b * arc.sin() * (cos_middle + b / 4.0 * (second - third)))
}
