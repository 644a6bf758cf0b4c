import ./heights { Height }

const a = "401500N 0073500W"
const b = "402000N 0072500W"
const c = "401000N 0072000W"

const triangle: List<Position> = [
  Position { latitude: 144_900_000, longitude: -27_300_000 },
  Position { latitude: 145_200_000, longitude: -26_700_000 },
  Position { latitude: 144_600_000, longitude: -26_400_000 },
]

fn disc_at_a(radius_metres: Metres) -> Area { :disc(Disc { center: triangle[0], radius_metres }) }

test "a list of corners, closed or not" {
  text = each(
    "FIRE FIGHTING WI: {a} - {b} - {c}.",
    "AREA {a}-{b}-\n{c}-{a} (SERRA DA ESTRELA, NEAR THE BORDER)",
    "{a} {b} {c}",
    "FROM {a} TO {b} TO {c} TO POINT OF ORIGIN",
    "FIRE 5NM NE OF SERTÃ: {a}, {b}, {c}. DROPS AT 300M AGL. FREQ 123.45, SEE D1234/27",
  )

  expect read(text) == :polygon(triangle)
}

test "a center and a radius, in either order" {
  text = each(
    "RADIUS 5NM CENTERED ON {a} (GUARDA)",
    "WI 5 NM OF PSN {a}",
    "CIRCLE CENTRED AT {a} WITH A RADIUS OF 5NM, 12KM SOUTH OF GUARDA",
    "{a}, 9260M RADIUS",
  )

  expect read(text) == disc_at_a(9260)
}

test "a radius is rounded up to the metre" {
  expect read("0,3NM RADIUS OF {a}") == disc_at_a(556)
  expect read("2.5KM RADIUS OF {a}") == disc_at_a(2500)
}

test "a corner that can't be read is never skipped" {
  corner = each("40300N 0074000W", "4030O0N 0074000W", "403000 0074000", "40.5, -7.6", "GUARDA")
  text =
    each("{corner} - {a} - {b} - {c}", "{a} - {corner} - {b} - {c}", "{a} - {b} - {c} - {corner}")
  expect read(text) fails :unreadable_boundary(_)
}

test "an area that reaches past its corners is refused" {
  text = each(
    "{a} - {b} THEN ALONG THE BORDER TO {c} - {a}",
    "{a} - {b} - {c} AND BACK ALONG THE BORDER",
    "{a} - {b} - {c} - {a} WITH A BUFFER OF 2NM",
    "500M EITHER SIDE OF {a} - {b} - {c}",
    "{a} - {b} - {c} - {a} AND 3NM RADIUS OF GUARDA",
    "{a} - {b} - {c} - {a}. SCOOPING AT 394000N 0081000W",
  )

  expect read(text) fails :unreadable_boundary(_)
}

test "a circle whose center or radius is in doubt is refused" {
  radius = each("1 500M", "1.500M", "1/2NM", ".5NM", "0NM", "5", "99999999999999999NM")
  expect read("{radius} RADIUS OF {a}") fails :unreadable_boundary(_)

  text = each("5NM N OF {a} RADIUS 2NM", "DIAMETER 5NM CENTRED ON {a}", "RADIUS 2NM OR 4NM OF {a}")
  expect read(text) fails :unreadable_boundary(_)
}

test "a center that's offset from its position is refused" {
  expect read("5NM N OF THE FIRE AT {a} RADIUS 2NM") fails :unreadable_boundary(_)
}

const closed = "AREA {a} - {b} - {c} - {a}"
const circle = "5NM RADIUS CENTRED ON {a}"

test "a distance from the area itself isn't from a landmark" {
  expect read("{circle} EXTENDING 10NM NE OF THE CENTRE") fails :unreadable_boundary(_)
  expect read("{closed} AND UP TO 5NM EAST OF IT") fails :unreadable_boundary(_)

  own = each(
    "IT",
    "THE CENTRE",
    "THE FLAMES",
    "THIS LINE",
    "EASTERN EDGE",
    "AREA",
    "(IT)",
    "A RIDGE",
    "2",
    "",
  )

  given = each(closed, circle)
  expect read(
    each("{given}, 5NM EAST OF {own}", "5NM EAST OF {own}: {given}")
  ) fails :unreadable_boundary(_)
}

test "an area that reaches toward a landmark is refused" {
  given = each(closed, circle)
  text = each(
    "{given} EXTENDING 10NM NE OF GUARDA",
    "{given} SPANNING ABOUT 10NM NE OF GUARDA",
    "{given} AND UP TO 5NM EAST OF GUARDA",
    "{given} AND THE FIRE 5NM EAST OF GUARDA",
    "{given}. EXTENSION: 10NM NE OF GUARDA",
    "{given}. 10NM NE OF GUARDA IS ALSO CLOSED",
    "{given}. 10NM NE OF GUARDA INCLUDED",
    "{given} EXTENDED BY 3000FT",
    "{given}. SCOOPING AT 10NM NE OF GUARDA",
    "UP TO APRX 10NM NE OF GUARDA, {given}",
    "AIRSPACE REACHING 10NM NE OF GUARDA, {given}",
    "5NM N OF GUARDA KM 2 AT {a} RADIUS 2NM",
  )

  expect read(text) fails :unreadable_boundary(_)
}

test "a distance with a direction is never the radius" {
  expect read("FIRE AT {a}, WITHIN 5NM EAST OF {each("IT", "GUARDA")}") fails :unreadable_boundary(
    _
  )
}

test "a landmark may come before or after the area" {
  given = each(closed, circle)
  text = each(
    "5NM NE OF GUARDA: {given}",
    "DUE TO A FIRE NEAR MANTEIGAS 12KM SW OF GUARDA, {given}",
    "FIRE 5NM NE OF ÉVORA, 3KM SOUTH OF THE TOWN OF AZARUJA. ALL TFC INCLUDING DRONES AVOID {given}",
    "ALL TFC INCLUDING DRONES AVOID {given} (SERRA DA ESTRELA, APRX 5NM NE OF GUARDA)",
    "{given} 5NM NORTH EAST OF CASTELO BRANCO. MAY BE EXTENDED",
    "{given}. FIRE LOCATED 5NM NE OF GUARDA",
  )

  expect read(text) == read(given)
}

test "a distance is noticed in any unit, and in words" {
  expect read("{closed} PLUS A BUFFER OF 2 MILES") fails :unreadable_boundary(_)

  distance = each(
    "2 MILES",
    "2MI",
    "2 SM",
    "2KMS",
    "1 KILOMETRE",
    "500 METROS",
    "2 quilómetros",
    "2 MN",
    "2 N.M.",
    "500 YDS",
    "TWO NM",
    "HALF A MILE",
    "2-NM",
    "2 (TWO) KM",
    "2½NM",
    "3000FT",
  )

  wording = each("PLUS {distance}", "AND {distance} AROUND", "AND UP TO {distance} EAST OF IT")
  expect read("{each(closed, circle)} {wording}") fails :unreadable_boundary(_)
}

test "so is one with no unit" {
  wording = each("WITH A BUFFER OF 2", "WITH A 2 LEAGUE MARGIN", "EXTENDING 10 NE OF THE CENTRE")
  expect read("{each(closed, circle)} {wording}") fails :unreadable_boundary(_)
}

test "a radius is only read in a unit that has one meaning" {
  expect read("5 NAUTICAL MILES RADIUS OF {a}") == disc_at_a(9260)
  expect read(
    "{each("5 MILES", "5MN", "5M.N.", "3000FT")} RADIUS OF {a}"
  ) fails :unreadable_boundary(_)
}

test "the end of a broken number isn't taken for the radius" {
  radius = each("1'500M", "1, 500M", "10-5NM", "2·5NM", "1\u{200b}5NM", "2.5001NM")
  expect read("{radius} RADIUS OF {a}") fails :unreadable_boundary(_)
}

test "heights, other numbers and a landmark in any unit leave the area as it is" {
  prose = each(
    "ACFT OPERATING UP TO 3000FT",
    "DROPS AT 500 FT AGL AROUND THE FIRE, OR 200 METRES AMSL",
    "2 HELICOPTERS, TEL +351 214165100",
    "ROAD N339 EAST OF THE FIRE IS CLOSED",
    "N339 EAST OF THE FIRE IS CLOSED",
    "FIRE 5 NE OF GUARDA",
    "FIRE 5 MILES NE OF GUARDA",
    "FIRE 5 NAUTICAL MILES NE OF GUARDA",
  )

  given = each(closed, circle)
  expect read(each("{prose}. {given}", "{given}. {prose}")) == read(given)
}

test "a second place isn't passed over for being in another notation" {
  place = each("39 40 00 N 008 10 00 W", "394000 0081000", "39.66, -8.16")
  expect read("{each(closed, circle)}. SCOOPING AT {place}") fails :unreadable_boundary(_)
}

test "a radius may follow a comma" {
  expect read("{each("FIRE", "SECTOR 2")}, 50 METRES RADIUS OF {a}") == disc_at_a(50)
  expect read("FIRE, 500M RADIUS OF {a}") == disc_at_a(500)
}

test "no unknown word may come between a radius and its center" {
  expect read("RADIUS 5NM BEYOND {a}") fails :unreadable_boundary(_)
}

test "a list that isn't closed can't have a loose end" {
  text = each("403000 {a} {b} {c}", "{a} {b} {c} 403000", "{a} - {b} - {c} -")
  expect read(text) fails :unreadable_boundary(_)
}

test "too few corners are refused" {
  expect read(
    each("", "NEAR GUARDA", a, "{a} - {b}", "{a} - {b} - {a} - {b}")
  ) fails :unreadable_boundary(_)
}

test "corners read back as they were written" (more: List<Position>) {
  area = Area.polygon(more + triangle)
  expect read(write(area)) == area
}

test "a disc reads back as it was written" (disc: Disc) {
  if disc.radius_metres > 0 { expect read(write(:disc(disc))) == :disc(disc) }
}

test "a boundary that goes on to a named place isn't cut short" {
  expect read("{a} - {b} - {c} TO GUARDA") fails :unreadable_boundary(_)
  expect read("CORRIDOR WI 2NM FROM {a} TO GUARDA") fails :unreadable_boundary(_)
  expect read("{closed} EXTENDED BY 2 LEAGUES") fails :unreadable_boundary(_)
  expect read("{circle} (SECTOR F) AND (G)") fails :unreadable_boundary(_)
}

type Letter = Int where 'A' <= it <= 'Z'

fn word_of(letters: [Letter]) -> Text { letters.map(letter => "{Char(u8(letter))}").join("") }

// Any word at all could be a corner's name, or say how the last side runs.
test "a list that isn't closed is only read if its sentence ends there" (letters: [Letter; 5]) {
  word = word_of(letters)
  list = [a, b, c].join(each(" ", " - ", ", ", " TO ")) + each("", " (SEIA)")
  expect read("{list}{each(" ", " - ", ", ", "; ", "... ")}{word}") fails :unreadable_boundary(_)
  expect read("FROM {word} {each("TO", "AND", "VIA")} {list}") fails :unreadable_boundary(_)
  expect read("{list}{each("", ".", ". FIRE FIGHTING")}") == :polygon(triangle)
}

const areas: [Str] = [
  closed,
  circle,
  "{a} RADIUS 5NM",
  "{a}, 5NM RADIUS",
  "{a} TO {b} TO {c} TO POINT OF ORIGIN",
]

test "no kind of area is read without the words that add to it" {
  link = each("AND", "OR", "&", "TO", "VIA", "THEN", "ALONG", "FOLLOWING", "PLUS", "EXTENDING TO")
  more = "{link} {each("GUARDA", "THE RIVER", "2 LEAGUES", "3000FT TO THE NORTH")}"
  rest = each(" {more}", ", {more}", " - {more}", " ({more})", " (SEIA) {more}")
  expect read("{each(areas)}{rest}") fails :unreadable_boundary(_)
}

test "heights and remarks may follow any kind of area" {
  given = each(areas)
  rest = each(
    " AND UP TO 3000FT AGL",
    " EXTENDING FROM THE SURFACE TO FL050",
    " (SEIA) IS CLOSED TO ALL TFC INCLUDING DRONES",
    ", DUE TO FIRE AND SMOKE",
    ". TO ENTER, CALL LISBOA",
  )

  expect read("{given}{rest}") == read(given)
}

test "a height isn't taken for the radius" {
  expect read("FIRE FIGHTING AROUND {a} AT 900M ALTITUDE") fails :unreadable_boundary(_)
}

test "a radius around another place isn't put around the position" {
  expect read("FIRE AT {a}, 5NM RADIUS CENTRED ON GUARDA") fails :unreadable_boundary(_)
}

test "the start of a number isn't taken for the radius" {
  expect read("{a} RADIUS {each("2KM500", "2NM 1/2")}") fails :unreadable_boundary(_)
}

// Only RADIUS, "WI 5NM" or "5NM AROUND" says that a distance is the radius.
test "a distance is the radius exactly when the words call it that" {
  before = each("", "FIRE", "AROUND", "FIRE AROUND", "WI", "WITHIN", "RADIUS")
  between = each("", ",", "AT", "OF", "FROM", "AROUND", "RADIUS", "RADIUS OF")
  is_named = between.starts_with("RADIUS")
  (text, is_radius) = each(
    ("{before} {a} {between} 900M", is_named),
    (
      "{before} 900M {between} {a}",
      is_named or before is "WI" | "WITHIN" | "RADIUS" or between == "AROUND",
    ),
  )

  if is_radius {
    expect read(text) == disc_at_a(900)
  } else {
    expect read(text) fails :unreadable_boundary(_)
  }
}

test "a radius that follows its position is measured from that position" (letters: [Letter; 9]) {
  given = "{a}{each(" RADIUS 5NM", ", 5NM RADIUS")}"
  from = each("OF", "FROM", "AROUND", "CENTRED ON", "CENTERED AT")
  expect read("{given} {from} {each("", "THE ")}{word_of(letters)}") fails :unreadable_boundary(_)
  expect read("{given} {from} {each("IT", "THIS POINT", "THE FIRE")}") == disc_at_a(9260)
  expect read("{given} FROM SFC TO FL050") == disc_at_a(9260)
}

test "digits that run on from a unit are never dropped" (digits: u16) {
  unit = each("M", "KM", "NM", " KM")
  expect read("{a} RADIUS 2{unit}{digits}") fails :unreadable_boundary(_)
}

test "two lists of corners aren't read as one area" {
  second = "394000N 0081000W - 394500N 0081000W - 394500N 0081500W - 394000N 0081000W"
  expect read("{closed}, {second}") fails :unreadable_boundary(_)
}

type Sides = Int where 3 <= it <= 6

test "a closed list is never joined to another list" (sides: (Sides, Sides), start: Position) {
  corners = List.filled_by(sides.0 + sides.1, i => {
    coordinates.full_text(Position { ..start, latitude: start.latitude / 2 + i })
  })

  (is_first_closed, is_second_closed) = each((true, true), (true, false), (false, true))
  lists = [(corners[..sides.0], is_first_closed), (corners[sides.0..], is_second_closed)].map(
    ((list, is_closed)) => list.join(" - ") + if is_closed { " - {list[0]}" } else { "" }
  )
  expect read(lists.join(each(", ", "; ", " - ", "\n"))) fails :unreadable_boundary(_)
}

test "a corner that's given twice in a row is no second list" {
  expect read("{a} - {b} - {b} - {c}") == :polygon([triangle[0], triangle[1]] + triangle[1..])
}

test "a second place isn't passed over for being spelled out" {
  place = each("394000 NORTH 0081000 WEST", "39 DEG 40 MIN N 8 DEG 10 MIN W", "LAT 39.66 LON -8.16")
  expect read("{circle}. SCOOPING AT {place}") fails :unreadable_boundary(_)
}

test "a space in a center's latitude doesn't move the circle" {
  expect read("40 1500N 0073500W RADIUS 5NM") fails :unreadable_boundary(_)
}

test "a stray space never moves a center" (place: Position) {
  center = Position { ..place, latitude: place.latitude / 1000 * 1000 }
  written = coordinates.full_text(center)
  for at in 0..written.size {
    found = read("{written[..at]} {written[at..]} RADIUS 5NM") catch _ { continue }
    expect found == :disc(Disc { center, radius_metres: 9260 })
  }
}

test "a position may follow a number, or have seconds in just one angle" {
  expect read("{each("SECTOR 12 {a}", "SECTOR 12 4015N00735W", "4015N 0073500W")} RADIUS 5NM")
    == disc_at_a(9260)
}

test "a bare M is only read as metres from 100 up, and below that NM is suggested" {
  number = each(1..=120)
  (gap, zeros) = (each("", " "), each("", "0"))
  wording = each("# RADIUS CENTRED ON {a}", "WI # OF {a}", "{a} RADIUS #", "{a} RDO # NORTH SECTOR")
  bare = wording.replace("#", "{zeros}{number}{gap}{each("M", "m")}")
  if number < 100 {
    expect read(bare) fails :unreadable_boundary(_)
    expect suggests_miles(bare) and suggests_miles(wording.replace("#", "{number}.5{gap}M"))
  } else {
    expect read(bare) == disc_at_a(number)
  }

  expect read(wording.replace("#", "{number}{gap}METRES")) == disc_at_a(number)
  expect read(write(disc_at_a(number))) == disc_at_a(number)
  expect read("FIRE {number}{gap}M NE OF GUARDA. {circle}") == disc_at_a(9260)
}

fn suggests_miles(text: Str) -> Bool {
  _ = read(text) catch problem { return "{problem}".contains("write NM") }
  false
}

type Filler = Int where 0 <= it < 10

// None of these ends a sentence, or says where the center is.
const fillers: [Str] = [
  "", ",", ";", " -", " CIRCLE", " (SEIA)", " (S. ROMAO)", " UP TO FL050", " SFC-3000FT AGL,",
  ", DUE TO FIRE,",
]

// A # stands for the center.
const namings: [Str] = [
  "CENTRED ON #",
  "CENTERED AT #",
  "AROUND #",
  "FROM #",
  "OF #",
  "MEASURED FROM #",
  "AROUND THE CENTRE OF #",
  "FROM THE POSITION OF #",
  "WITH ITS CENTRE AT #",
  "CENTRE: #",
  "WHOSE CENTER IS #",
  "WITH # AS ITS CENTRE",
]

const leading_centers: [Str] = ["{a} RADIUS 5NM", "{a}, 5NM RADIUS"]

test "the rest of a radius's sentence can name its own position, and no other center" (
  picks: [Filler; 2],
  letters: [Letter; 12],
) {
  given = each(leading_centers) + picks.map(pick => fillers[pick]).join("")
  naming = each(" @", ", @", " (@)", " [@]").replace("@", each(namings))
  for other in [word_of(letters), "THE {word_of(letters)}"] {
    expect read(given + naming.replace("#", other)) fails :unreadable_boundary(_)
    expect read("{given}.{naming.replace("#", other)}") == disc_at_a(9260)
  }

  for own in ["IT", "THE FIRE", "THIS POINT"] {
    expect read(given + naming.replace("#", own)) == disc_at_a(9260)
  }
}

test "a center that's named after the fire, or by a grid reference, is another one" {
  rest = each(
    " AROUND THE FIRE, CENTRED ON GUARDA",
    " AROUND THE FIRE AT GUARDA",
    " AROUND THE CENTRE (OF GUARDA)",
    " AROUND THE CENTRE IN GUARDA",
    " IS CLOSED AROUND GUARDA",
    "... CENTRED ON GUARDA",
    ", CENTRED ON (GUARDA)",
    ", CENTRED ABOVE GUARDA",
    ", CENTRED AROUND GUARDA",
    ", CENTRED ON 29TNE7100090000",
  )
  expect read("{each(leading_centers)}{rest}") fails :unreadable_boundary(_)
}

test "a time, a height, a landmark or an office after a radius is no center" {
  rest = each(
    ", FROM 0600 TO 2100",
    " UP TO FL050 FROM SUNRISE TO SUNSET",
    " (FROM AUG 13)",
    ", FROM GROUND LEVEL TO UNL",
    " AROUND THE FIRE AT 3000FT AGL",
    " AROUND THE FIRE AT ALL TIMES",
    " AROUND THE FIRE AT OR BELOW FL050",
    " CENTRED AROUND THE FIRE",
    ", CENTRED OVER THE FIRE",
    " AROUND THE FIRE IN SERRA DA ESTRELA IS CLOSED",
    " AROUND THE CENTRE OF THE FIRE",
    ", CENTRED ON THE ABOVE POSITION",
    ", 12KM SOUTH OF GUARDA",
    " (MUNICIPALITY OF MANTEIGAS)",
    ", NEAR THE CENTRE OF MANTEIGAS",
    ", INFO FROM LISBOA CONTROL CENTRE ON 123.45",
  )
  expect read("{each(leading_centers)}{rest}") == disc_at_a(9260)
}

type Form = Int where 0 <= it < 8
type Detail = center(Form) | limits(Form, Height, Height)

fn detail_text(detail: Detail) -> Text {
  match detail {
    :center(form) => namings[form].replace("#", ["THE FIRE", "THIS POINT", "IT"][form % 3])
    :limits(form, floor, ceiling) => [
      "UP TO {ceiling}",
      "AND UP TO FL050",
      "EXTENDING FROM THE SURFACE TO {ceiling}",
      "FROM GND UP TO {ceiling}".replace("FT", " FEET").replace("M A", " METRES A"),
      "{floor} TO {ceiling}",
      "{floor}-{ceiling}".replace("M A", "MA"),
      "{floor} − {ceiling}",
      "{floor}/{ceiling}",
    ][form]
  }
}

type Gap = Int where 0 <= it < 5

const gaps: [Str] = [" @", ", @", " - @", " (@)", " (SEIA) @"]

const sequels: [Str] = [
  "AND ALONG THE RIVER TO GUARDA",
  "EXTENDING TO GUARDA",
  "TO GUARDA",
  "OR THE VALLEY",
  "AND 3000FT TO THE NORTH",
  "PLUS 2 LEAGUES",
  "DUE TO FIRE AND SMOKE",
  "IS CLOSED TO ALL TFC",
  "AND UP TO FL100",
  ". TO ENTER, CALL LISBOA",
]

fn area_in(text: Str) -> Area? {
  read(text) catch _ { none }
}

test "its center and its heights don't change what may follow an area" (
  details: [(Gap, Detail); 3],
  gap: Gap,
) {
  (given, sequel) = (each(areas), gaps[gap].replace("@", each(sequels)))
  expected = area_in(given + sequel)

  var text = copy given
  for (before, detail) in details {
    text += gaps[before].replace("@", detail_text(detail))
    expect area_in(text) == read(given)
    expect area_in(text + sequel) == expected
  }
}

test "the rest of a height in another form doesn't add to an area" {
  height = each(
    "FL050 AND BELOW",
    "BETWEEN SFC AND 5000FT",
    "SFC TO UNLIMITED",
    "SFC TO 9000 AMSL",
    "FL100 TO 200",
    "FROM SFC UP TO AND INCLUDING FL050",
  )
  given = each(closed, circle)
  expect read("{given} {height}") == read(given)
}

test "words that add to an area are noticed after other heights, and inside brackets" {
  rest = each(
    "BELOW FL050 AND THE VALLEY",
    "AT FL050 AND ALONG THE RIVER",
    "UP TO 10 000FT AMSL AND THE VALLEY",
    "(UP TO FL050 AND THE VALLEY)",
    "(AROUND THE FIRE NEAR SEIA) UP TO FL050 AND THE VALLEY",
    "CIRCLE CENTRED ON THE FIRE AND THE VALLEY",
    "WITH ITS CENTRE AT THIS POINT AND THE VALLEY",
  )
  expect read("{each(areas)} {rest}") fails :unreadable_boundary(_)
}
