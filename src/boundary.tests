import ./answers { expect_passes, no_boundary, reason }
import ./sample_areas { a, b, c, closed, disc_at_a, near_corners, triangle }
import ./samples { Sample }

// Lists of corners

test "a list of corners, closed or not" {
  text = each(
    "FIRE FIGHTING WI: {a} - {b} - {c}.",
    "AREA {a}-{b}-\n{c}-{a} (SERRA DA ESTRELA, NEAR THE BORDER)",
    "{a} {b} {c}",
    "FROM {a} TO {b} TO {c} TO POINT OF ORIGIN",
    "FIRE 5NM NE OF SERTÃ: {a}, {b}, {c}. DROPS AT 300M AGL. FREQ 123.45, SEE D1234/27",
  )

  expect read(text) == :polygon(triangle)
}

test "corners may be joined by semicolons, and not by slashes" {
  expect_passes(Sample { area: near_corners.join("; ") }, circle: "4015N00734W002")
  expect reason(Sample { area: near_corners.join(" / ") })
    == "{no_boundary} its positions aren't one unbroken list of corners"
}

test "too few corners are refused" {
  expect reason(Sample { area: near_corners[..2].join(" - ") })
    == "{no_boundary} it has fewer than three corners"
  expect read(
    each("", "NEAR GUARDA", a, "{a} - {b}", "{a} - {b} - {a} - {b}")
  ) fails :unreadable_boundary(_)
}

test "a corner that's given twice in a row is no second list" {
  expect read("{a} - {b} - {b} - {c}") == :polygon([triangle[0], triangle[1]] + triangle[1..])
}

test "an area that reaches past its corners is refused" {
  text = each(
    "{a} - {b} THEN ALONG THE BORDER TO {c} - {a}",
    "{a} - {b} - {c} AND BACK ALONG THE BORDER",
    "{a} - {b} - {c} - {a} WITH A BUFFER OF 2NM",
    "500M EITHER SIDE OF {a} - {b} - {c}",
    "{a} - {b} - {c} - {a} AND 3NM RADIUS OF GUARDA",
    "{a} - {b} - {c} - {a}. SCOOPING AT 394000N 0081000W",
  )

  expect read(text) fails :unreadable_boundary(_)
}

test "two lists of corners aren't read as one area" {
  second = "394000N 0081000W - 394500N 0081000W - 394500N 0081500W - 394000N 0081000W"
  expect read("{closed}, {second}") fails :unreadable_boundary(_)
}

type Sides = Int where 3 <= it <= 6

test "a closed list is never joined to another list" (sides: (Sides, Sides), start: Position) {
  corners = List.filled_by(sides.0 + sides.1, i => {
    coordinates.full_text(Position { ..start, latitude: start.latitude / 2 + i })
  })

  (is_first_closed, is_second_closed) = each((true, true), (true, false), (false, true))
  lists = [(corners[..sides.0], is_first_closed), (corners[sides.0..], is_second_closed)].map(
    ((list, is_closed)) => list.join(" - ") + if is_closed { " - {list[0]}" } else { "" }
  )
  expect read(lists.join(each(", ", "; ", " - ", "\n"))) fails :unreadable_boundary(_)
}

// Circles

test "a center and a radius, in either order" {
  text = each(
    "RADIUS 5NM CENTERED ON {a} (GUARDA)",
    "WI 5 NM OF PSN {a}",
    "CIRCLE CENTRED AT {a} WITH A RADIUS OF 5NM, 12KM SOUTH OF GUARDA",
    "{a}, 9260M RADIUS",
  )

  expect read(text) == disc_at_a(9260)
}

test "a circle whose center or radius is in doubt is refused" {
  radius = each("1 500M", "1.500M", "1/2NM", ".5NM", "0NM", "5", "99999999999999999NM")
  expect read("{radius} RADIUS OF {a}") fails :unreadable_boundary(_)

  text = each("5NM N OF {a} RADIUS 2NM", "DIAMETER 5NM CENTRED ON {a}", "RADIUS 2NM OR 4NM OF {a}")
  expect read(text) fails :unreadable_boundary(_)
}

test "no unknown word may come between a radius and its center" {
  expect read("RADIUS 5NM BEYOND {a}") fails :unreadable_boundary(_)
}

test "a height isn't taken for the radius" {
  expect read("FIRE FIGHTING AROUND {a} AT 900M ALTITUDE") fails :unreadable_boundary(_)
}

// Only RADIUS, "WI 5NM" or "5NM AROUND" says that a distance is the radius.
test "a distance is the radius exactly when the words call it that" {
  before = each("", "FIRE", "AROUND", "FIRE AROUND", "WI", "WITHIN", "RADIUS")
  between = each("", ",", "AT", "OF", "FROM", "AROUND", "RADIUS", "RADIUS OF")
  is_named = between.starts_with("RADIUS")
  (text, is_radius) = each(
    ("{before} {a} {between} 900M", is_named),
    (
      "{before} 900M {between} {a}",
      is_named or before is "WI" | "WITHIN" | "RADIUS" or between == "AROUND",
    ),
  )

  if is_radius {
    expect read(text) == disc_at_a(900)
  } else {
    expect read(text) fails :unreadable_boundary(_)
  }
}

// Writing an area

test "corners read back as they were written" (more: List<Position>) {
  area = Area.polygon(more + triangle)
  expect read(write(area)) == area
}

test "a disc reads back as it was written" (disc: Disc) {
  if disc.radius_metres > 0 { expect read(write(:disc(disc))) == :disc(disc) }
}
