import ../airspace
import ./answers { expect_passes, reason }
import ./area { Area, Disc }
import ./boundary { read, write }
import ./sample_areas { a, b, c, circle, closed, disc_at_a }
import ./samples { Sample }

// Positions

test "a corner that can't be read is never skipped" {
  corner = each("40300N 0074000W", "4030O0N 0074000W", "403000 0074000", "40.5, -7.6", "GUARDA")
  text =
    each("{corner} - {a} - {b} - {c}", "{a} - {corner} - {b} - {c}", "{a} - {b} - {c} - {corner}")
  expect read(text) fails :unreadable_boundary(_)
}

test "a second place isn't passed over for being in another notation" {
  place = each("39 40 00 N 008 10 00 W", "394000 0081000", "39.66, -8.16")
  expect read("{each(closed, circle)}. SCOOPING AT {place}") fails :unreadable_boundary(_)
}

test "a second place isn't passed over for being spelled out" {
  place = each("394000 NORTH 0081000 WEST", "39 DEG 40 MIN N 8 DEG 10 MIN W", "LAT 39.66 LON -8.16")
  expect read("{circle}. SCOOPING AT {place}") fails :unreadable_boundary(_)
}

test "a space in a center's latitude doesn't move the circle" {
  expect read("40 1500N 0073500W RADIUS 5NM") fails :unreadable_boundary(_)
}

test "a stray space never moves a center" (place: Position) {
  center = Position { ..place, latitude: place.latitude / 1000 * 1000 }
  written = coordinates.full_text(center)
  for at in 0..written.size {
    found = read("{written[..at]} {written[at..]} RADIUS 5NM") catch _ { continue }
    expect found == :disc(Disc { center, radius_metres: 9260 })
  }
}

test "a position may follow a number, or have seconds in just one angle" {
  expect read("{each("SECTOR 12 {a}", "SECTOR 12 4015N00735W", "4015N 0073500W")} RADIUS 5NM")
    == disc_at_a(9260)
}

// Noticing a distance

test "a distance is noticed in any unit, and in words" {
  expect read("{closed} PLUS A BUFFER OF 2 MILES") fails :unreadable_boundary(_)

  distance = each(
    "2 MILES",
    "2MI",
    "2 SM",
    "2KMS",
    "1 KILOMETRE",
    "500 METROS",
    "2 quilómetros",
    "2 MN",
    "2 N.M.",
    "500 YDS",
    "TWO NM",
    "HALF A MILE",
    "2-NM",
    "2 (TWO) KM",
    "2½NM",
    "3000FT",
  )

  wording = each("PLUS {distance}", "AND {distance} AROUND", "AND UP TO {distance} EAST OF IT")
  expect read("{each(closed, circle)} {wording}") fails :unreadable_boundary(_)
}

test "a distance with no unit is noticed" {
  wording = each("WITH A BUFFER OF 2", "WITH A 2 LEAGUE MARGIN", "EXTENDING 10 NE OF THE CENTRE")
  expect read("{each(closed, circle)} {wording}") fails :unreadable_boundary(_)
}

test "heights, other numbers and a landmark in any unit leave the area as it is" {
  prose = each(
    "ACFT OPERATING UP TO 3000FT",
    "DROPS AT 500 FT AGL AROUND THE FIRE, OR 200 METRES AMSL",
    "2 HELICOPTERS, TEL +351 214165100",
    "ROAD N339 EAST OF THE FIRE IS CLOSED",
    "N339 EAST OF THE FIRE IS CLOSED",
    "FIRE 5 NE OF GUARDA",
    "FIRE 5 MILES NE OF GUARDA",
    "FIRE 5 NAUTICAL MILES NE OF GUARDA",
  )

  given = each(closed, circle)
  expect read(each("{prose}. {given}", "{given}. {prose}")) == read(given)
}

// A distance's number

test "a radius is rounded up to the metre" {
  expect read("0,3NM RADIUS OF {a}") == disc_at_a(556)
  expect read("2.5KM RADIUS OF {a}") == disc_at_a(2500)
}

test "the end of a broken number isn't taken for the radius" {
  radius = each("1'500M", "1, 500M", "10-5NM", "2·5NM", "1\u{200b}5NM", "2.5001NM")
  expect read("{radius} RADIUS OF {a}") fails :unreadable_boundary(_)
}

test "the start of a number isn't taken for the radius" {
  expect read("{a} RADIUS {each("2KM500", "2NM 1/2")}") fails :unreadable_boundary(_)
}

test "digits that run on from a unit are never dropped" (digits: u16) {
  unit = each("M", "KM", "NM", " KM")
  expect read("{a} RADIUS 2{unit}{digits}") fails :unreadable_boundary(_)
}

test "a radius may follow a comma" {
  expect read("{each("FIRE", "SECTOR 2")}, 50 METRES RADIUS OF {a}") == disc_at_a(50)
  expect read("FIRE, 500M RADIUS OF {a}") == disc_at_a(500)
}

// A distance's unit

test "a radius is only read in a unit that has one meaning" {
  expect read("5 NAUTICAL MILES RADIUS OF {a}") == disc_at_a(9260)
  expect read(
    "{each("5 MILES", "5MN", "5M.N.", "3000FT")} RADIUS OF {a}"
  ) fails :unreadable_boundary(_)
}

test "a bare M is only read as metres from 100 up, and below that NM is suggested" {
  number = each(1..=120)
  (gap, zeros) = (each("", " "), each("", "0"))
  wording = each("# RADIUS CENTRED ON {a}", "WI # OF {a}", "{a} RADIUS #", "{a} RDO # NORTH SECTOR")
  bare = wording.replace("#", "{zeros}{number}{gap}{each("M", "m")}")
  if number < 100 {
    expect read(bare) fails :unreadable_boundary(_)
    expect suggests_miles(bare) and suggests_miles(wording.replace("#", "{number}.5{gap}M"))
  } else {
    expect read(bare) == disc_at_a(number)
  }

  expect read(wording.replace("#", "{number}{gap}METRES")) == disc_at_a(number)
  expect read(write(disc_at_a(number))) == disc_at_a(number)
  expect read("FIRE {number}{gap}M NE OF GUARDA. {circle}") == disc_at_a(9260)
}

fn suggests_miles(text: Str) -> Bool {
  _ = read(text) catch problem { return "{problem}".contains("write NM") }
  false
}

test "a radius of 5M isn't read as five metres" {
  expect reason(Sample { area: "{each("5M", "5 M", "99M")} RADIUS CENTRED ON {a}" })
    == "the boundary in E) can't be read: a radius under 100M may be a slip, so write NM or METRES"
}

test "a small radius is read if its unit is clear" {
  sample = Sample { area: "{each("100M", "50 METRES", "0.05KM")} RADIUS CENTRED ON {a}" }
  expect_passes(sample, circle: "4015N00735W001")

  small = Area.disc(Disc { center: sample.parsed().circle.center, radius_metres: 50 })
  expect airspace.read_area(airspace.describe_area(small)) == small
}
