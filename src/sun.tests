import ./area { Area, Disc }
import ./earth { Position, arc_minute, degree }
import ./sky

// In minutes of arc.
type North = Int where 25 * 60 <= it <= 45 * 60
type West = Int where 0 <= it <= 35 * 60

// A date in D) may lie in the year before 2000, or after 2099.
type Day = Int where 10_592 <= it <= 47_847

// Takes minutes of arc.
fn north_west(north: Int, west: Int) -> Position {
  Position { latitude: north * arc_minute, longitude: -west * arc_minute }
}

fn seconds(clock: Int) -> Int { clock / 10_000 * 3600 + clock / 100 % 100 * 60 + clock % 100 }

test "the slow model agrees with the owner's times" {
  (northeast, northwest, southwest) =
    (north_west(2510, 405), north_west(2510, 530), north_west(2220, 540))
  (august_14, december_21) = (21_044, 21_173)
  (found, clock) = each(
    (sky.rise_and_set(northeast, august_14).0, 53_350),
    (sky.rise_and_set(northwest, august_14).1, 193_718),
    (sky.rise_and_set(southwest, december_21).0, 74_520),
    (sky.rise_and_set(southwest, december_21).1, 172_236),
  )

  expect (found - seconds(clock)).abs() <= 5
}

// The model may be out by five seconds, so each time has to be that far within what's allowed.
fn expect_just_outside(area: Area, places: [Position], day: Day) {
  times = times_on(day, outline.of(area) else panic("it's in the region"))
  exact = places.map(place => sky.rise_and_set(place, day))
  (rises, sets) = (exact.map(pair => pair.0).sorted(), exact.map(pair => pair.1).sorted())
  for (spread, in_order) in [(times.sunrise, rises), (times.sunset, sets)] {
    expect 5 <= in_order[0] - spread.earliest * 60 <= 175
    expect 5 <= spread.latest * 60 - in_order[in_order.size - 1] <= 175
  }
}

test "the region's own corners have the right times on every day of a year" {
  place = north_west(each(25, 45) * 60, each(0, 35) * 60)
  first = each(10_592, 21_000, 47_482)
  for day in first..=first + 365 { expect_just_outside(:polygon([place]), [place], day) }
}

fn from_radians(north: F64, east: F64) -> Position {
  Position {
    latitude: (north.to_degrees() * F64(degree)).to_int() else panic("it's an angle"),
    longitude: (east.to_degrees() * F64(degree)).to_int() else panic("it's an angle"),
  }
}

// Returns the place that's under a weighted mean of some corners.
fn blend(corners: [Position], weights: [Int]) -> Position {
  var x = 0.0, y = 0.0, z = 0.0
  for i, corner in corners {
    (north, east) = (earth.radians(corner.latitude), earth.radians(corner.longitude))
    x += F64(weights[i]) * north.cos() * east.cos()
    y += F64(weights[i]) * north.cos() * east.sin()
    z += F64(weights[i]) * north.sin()
  }

  from_radians(z.atan2(x.hypot(y)), y.atan2(x))
}

fn all_over(triangle: [Position]) -> List<Position> {
  var places = List<Position>()
  for a in 0..=10 {
    for b in 0..=10 - a { places.push(blend(triangle, [a, b, 10 - a - b])) }
  }

  places
}

test "a triangle's times hold along its sides and inside it" (picks: [(North, West); 3], day: Day) {
  corners = picks.map(((north, west)) => north_west(north, west))
  expect_just_outside(:polygon(corners), all_over(corners), day)
}

// On some days the sun rises last, or sets first, in the middle of such a side.
test "the times hold along the longest sides that can lie on the edge of the night" {
  lean = each(-8, 0, 8) * 60
  corners: List<Position> = [
    north_west(1500, 1000 + lean),
    north_west(2700, 1000 - lean),
    north_west(2700, 1001 - lean),
  ]
  for day in 21_000..21_365 by 3 {
    expect_just_outside(:polygon(corners), all_over(corners), day)
  }
}

type Nudge = Int where 0 <= it <= 6 * arc_minute

test "the times hold at corners that the outline leaves out" (
  nudges: [(Nudge, Nudge); 12],
  day: Day,
) {
  squeeze = each(1, 1000)
  corners = nudges.map(((south, west)) => {
    Position { latitude: 45 * degree - south, longitude: -west / squeeze }
  })

  expect_just_outside(:polygon(corners), corners, day)
}

// Walks out from the center in 120 directions, until the distance on the ellipsoid is the radius.
fn rim_of(disc: Disc) -> List<Position> {
  (north, east) = (earth.radians(disc.center.latitude), earth.radians(disc.center.longitude))
  List.filled_by(120, i => {
    bearing = F64(3 * i).to_radians()
    var reach = F64(disc.radius_metres) / 6e6, place = disc.center
    for _ in 0..4 {
      place = from_radians(north + reach * bearing.cos(), east + reach * bearing.sin())
      reach *= F64(disc.radius_metres) / F64(earth.distance(disc.center, place))
    }

    place
  })
}

type Radius = Int where 1 <= it <= 1_100_000

test "a circle's times hold all around its rim" (
  north: North,
  west: West,
  radius: Radius,
  day: Day,
) {
  var disc = Disc { center: north_west(north, west), radius_metres: radius }
  while outline.of(:disc(disc)) is none {
    disc.radius_metres = disc.radius_metres * 9 / 10
    if disc.radius_metres == 0 { return }
  }

  expect_just_outside(:disc(disc), rim_of(disc), day)
}

test "the largest circle has the right times all year" {
  disc = Disc { center: north_west(35 * 60, 17 * 60), radius_metres: 1_108_000 }
  for day in 21_000..21_365 by 10 { expect_just_outside(:disc(disc), rim_of(disc), day) }
}
