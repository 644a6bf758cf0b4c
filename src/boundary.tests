const a = "401500N 0073500W"
const b = "402000N 0072500W"
const c = "401000N 0072000W"

const triangle: List<Position> = [
  Position { latitude: 144_900_000, longitude: -27_300_000 },
  Position { latitude: 145_200_000, longitude: -26_700_000 },
  Position { latitude: 144_600_000, longitude: -26_400_000 },
]

fn disc_at_a(radius_metres: Metres) -> Area { :disc(Disc { center: triangle[0], radius_metres }) }

test "a list of corners, closed or not" {
  text = each(
    "FIRE FIGHTING WI: {a} - {b} - {c}.",
    "AREA {a}-{b}-\n{c}-{a} (SERRA DA ESTRELA, NEAR THE BORDER)",
    "{a} {b} {c}",
    "FROM {a} TO {b} TO {c} TO POINT OF ORIGIN",
    "FIRE 5NM NE OF SERTÃ: {a}, {b}, {c}. DROPS AT 300M AGL. FREQ 123.45, SEE D1234/27",
  )

  expect read(text) == :polygon(triangle)
}

test "a center and a radius, in either order" {
  text = each(
    "RADIUS 5NM CENTERED ON {a} (GUARDA)",
    "WI 5 NM OF PSN {a}",
    "CIRCLE CENTRED AT {a} WITH A RADIUS OF 5NM, 12KM SOUTH OF GUARDA",
    "{a}, 9260M RADIUS",
  )

  expect read(text) == disc_at_a(9260)
}

test "a radius is rounded up to the metre" {
  expect read("0,3NM RADIUS OF {a}") == disc_at_a(556)
  expect read("2.5KM RADIUS OF {a}") == disc_at_a(2500)
}

test "a corner that can't be read is never skipped" {
  corner = each("40300N 0074000W", "4030O0N 0074000W", "403000 0074000", "40.5, -7.6", "GUARDA")
  text =
    each("{corner} - {a} - {b} - {c}", "{a} - {corner} - {b} - {c}", "{a} - {b} - {c} - {corner}")
  expect read(text) fails :unreadable_boundary(_)
}

test "an area that reaches past its corners is refused" {
  text = each(
    "{a} - {b} THEN ALONG THE BORDER TO {c} - {a}",
    "{a} - {b} - {c} AND BACK ALONG THE BORDER",
    "{a} - {b} - {c} - {a} WITH A BUFFER OF 2NM",
    "500M EITHER SIDE OF {a} - {b} - {c}",
    "{a} - {b} - {c} - {a} AND 3NM RADIUS OF GUARDA",
    "{a} - {b} - {c} - {a}. SCOOPING AT 394000N 0081000W",
  )

  expect read(text) fails :unreadable_boundary(_)
}

test "a circle whose center or radius is in doubt is refused" {
  radius = each("1 500M", "1.500M", "1/2NM", ".5NM", "0NM", "5", "99999999999999999NM")
  expect read("{radius} RADIUS OF {a}") fails :unreadable_boundary(_)

  text = each("5NM N OF {a} RADIUS 2NM", "DIAMETER 5NM CENTRED ON {a}", "RADIUS 2NM OR 4NM OF {a}")
  expect read(text) fails :unreadable_boundary(_)
}

test "a center that's offset from its position is refused" {
  expect read("5NM N OF THE FIRE AT {a} RADIUS 2NM") fails :unreadable_boundary(_)
}

test "too few corners are refused" {
  expect read(
    each("", "NEAR GUARDA", a, "{a} - {b}", "{a} - {b} - {a} - {b}")
  ) fails :unreadable_boundary(_)
}

test "corners read back as they were written" (more: List<Position>) {
  area = Area.polygon(more + triangle)
  expect read(write(area)) == area
}

test "a disc reads back as it was written" (disc: Disc) {
  if disc.radius_metres > 0 { expect read(write(:disc(disc))) == :disc(disc) }
}
