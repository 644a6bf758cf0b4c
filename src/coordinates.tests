fn position(text: Str) -> Position? { (try position_at(tokens.split(text), 0)).0 }

fn seems_like_one(text: Str) -> Bool {
  all = tokens.split(text)
  List.filled_by(all.size, at => is_position_like(all, at)).has(true)
}

test "positions are read in minutes, seconds or fractions of a second" {
  expect position(each("4015N00735W", "401500N 0073500W", "401500 N, 0073500 W", "4015n/00735w"))
    == Position { latitude: 144_900_000, longitude: -27_300_000 }
  expect position(each("401530.25S 0073500.5E", "401530,25S 0073500,500E"))
    == Position { latitude: -144_930_250, longitude: 27_300_500 }
}

test "a mistyped position isn't read, but is noticed" {
  text = each("40150N 0073500W", "406000N 0073500W", "401560N 0073500W", "910000N 0073500W")
  other = each("401500N 073500W", "401500N 1803500W", "401500N 0073500O", "401500 N 0073500")
  expect position(text) is none and seems_like_one(text)
  expect position(other) is none and seems_like_one(other)
}

test "a position in another notation isn't read, but is noticed" {
  text = each("40.25N 7.5W", "4015.5N 00735.5W", "N401500 W0073500", "40º15' 7º35'", "40 15 00N")
  expect position(text) is none and seems_like_one(text)
}

test "a position with spaces around its letters, or with no letters, is noticed" {
  text = each(
    "40 15 00 N 007 35 00 W",
    "40:15 N, 7:35 W",
    "40 15' N 7 35' O",
    "N 40 15 W 007 35",
    "40.25 N 7.5 W",
    "401500 0073500",
    "4015/00735",
    "40.25, -7.58",
    "40.25 -7.58",
  )

  expect position(text) is none and seems_like_one(text)
}

test "half of a position is noticed, and so is one with a digit too few or too many" {
  text = each("W00735", "4015 N", "0073500 W", "415N00735W", "4015N000735W")
  expect position(text) is none and seems_like_one(text)
}

test "roads, distances and phone numbers aren't positions" {
  expect not seems_like_one("5NM N OF N339, FREQ 123.45, TEL 214165100 E 112, SEE E1234/27")
  expect not seems_like_one("N339 E N232, FREQ 123.45, 121.5, DAILY 0800-1800, TEL 214 165 100")
  expect not seems_like_one("FROM 08.00-18.00 ON 12.08 - 13.08")
}

test "a position reads back as it was written" (place: Position) {
  expect position(full_text(place)) == place

  center = Position {
    latitude: place.latitude / arc_minute * arc_minute,
    longitude: place.longitude / arc_minute * arc_minute,
  }

  expect position(short_text(center)) == center
}

type Degrees = Int where 0 <= it < 90
type Minutes = Int where 0 <= it < 60

test "a position is noticed however its parts are spelled" (
  degrees: (Degrees, Degrees),
  minutes: Minutes,
) {
  rest = each(
    "{minutes.zero_pad(2)}00",
    ".{minutes}",
    " {minutes}'",
    " DEG {minutes} MIN",
    " DEGREES {minutes} MINUTES 30 SECONDS",
    " graus {minutes} minutos",
  )

  (north, east) = ("{degrees.0}{rest}", "{degrees.1}{rest}")
  (up, side) = each(("N", "W"), ("NORTH", "WEST"), ("South", "East"), ("NORTE", "OESTE"))
  expect seems_like_one(
    each(
      "{north} {up}, {east} {side}",
      "{up} {north} {side} {east}",
      "LAT {north} LON -{east}",
      "LATITUDE: {north}, LONGITUDE: {east}",
    )
  )
}

test "directions and labels aren't positions" {
  expect not seems_like_one("2 ACFT NORTH, 3 ACFT WEST. 5NM NORTH EAST, 3KM WEST. WIND 20 DEG")
  expect not seems_like_one("CENTRE (LAT/LONG) IS ON THE MAP")
}
