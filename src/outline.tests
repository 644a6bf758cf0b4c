import ./samples { in_degrees }

fn has_outline(center: Position, radius_metres: Metres) -> Bool {
  of(:disc(Disc { center, radius_metres })) is not none
}

test "corners may be on the region's limits, and not past them" {
  corners: List<Position> = [
    in_degrees(25, -35),
    in_degrees(45, -35),
    in_degrees(45, 0),
    in_degrees(25, 0),
  ]
  expect of(:polygon(corners)) is not none

  outside = each(
    Position { ..in_degrees(25, -8), latitude: 25 * degree - 1 },
    Position { ..in_degrees(45, -8), latitude: 45 * degree + 1 },
    Position { ..in_degrees(40, -35), longitude: -35 * degree - 1 },
    Position { ..in_degrees(40, 0), longitude: 1 },
  )

  expect of(:polygon(corners + [outside])) is none
}

test "a circle outside the region has no outline" {
  expect not has_outline(
    each(
      in_degrees(60, -8),
      in_degrees(-40, -8),
      in_degrees(40, 8),
      in_degrees(40, 172),
      in_degrees(90, -8),
    ),
    5556,
  )
}

test "a circle may grow until its rim reaches a limit" {
  center = in_degrees(each(26, 35, 44), each(-34, -27, -17, -8, -1))

  // This walks all around the region, a minute of arc at a time.
  var room: Int = earth.pole_to_pole
  for step in 0..=35 * 60 {
    (latitude, longitude) = (25 * degree + min(step, 20 * 60) * arc_minute, -step * arc_minute)
    for limit in [in_degrees(25, -35), in_degrees(45, 0)] {
      room = min(room, distance(center, Position { ..limit, latitude }))
      room = min(room, distance(center, Position { ..limit, longitude }))
    }
  }

  expect has_outline(center, room - 10)
  expect not has_outline(center, room)
}

test "of corners at much the same latitude, only the outermost are kept" {
  corners =
    List.filled_by(1000, i => Position { latitude: 40 * degree + i, longitude: -(i * 7 % 1000) })
  expect of(:polygon(corners + [in_degrees(41, -1)]))
    == Outline { east: [corners[0], in_degrees(41, -1)], west: [corners[857], in_degrees(41, -1)] }
}
