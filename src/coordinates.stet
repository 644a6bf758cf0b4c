// Positions as notices write them: 4015N00735W, 401530N 0073500W or 401530.25N 0073500.5W.

import ./earth { Latitude, Longitude, Position, arc_minute, arc_second, degree }
import ./tokens { Token, is_number_at, text_at }

// These spell out a position in a notation that isn't read, in English or Portuguese.
const latitude_words: [Str] = ["N", "S", "NORTH", "SOUTH", "NORTE", "SUL"]
const longitude_words: [Str] = ["E", "W", "O", "EAST", "WEST", "ESTE", "LESTE", "OESTE"]

const angle_units: [Str] = [
  "DEG", "DEGREES", "GRAUS", "MIN", "MINUTES", "MINUTOS", "SEC", "SECONDS", "SEG", "SEGUNDOS",
]

// Reads the position that begins at a token. Also returns where the next token is.
pub fn position_at(tokens: [Token], at: Size) -> (Position, Size)? {
  north = try read_angle(text_at(tokens, at), 2)
  latitude = try Latitude.of(north * try sign(text_at(tokens, at + 1), "N", "S"))
  second = if text_at(tokens, at + 2) is "/" | "," { at + 3 } else { at + 2 }
  east = try read_angle(text_at(tokens, second), 3)
  longitude = try Longitude.of(east * try sign(text_at(tokens, second + 1), "E", "W"))

  // In "40 1500N 0073500W", what's left of the latitude would pass for 15 degrees.
  is_shorter = text_at(tokens, at).size == 4 and text_at(tokens, second).size > 5
  if is_shorter and is_number_at(tokens, at - 1) { return none }
  (Position { latitude, longitude }, second + 2)
}

fn sign(letter: Str, positive: Str, negative: Str) -> Int? {
  if letter == positive { 1 } else if letter == negative { -1 } else { none }
}

// Reads degrees and minutes, and then any seconds. Only seconds may have a fraction.
fn read_angle(number: Str, degree_digits: Int) -> Int? {
  has_seconds = number.cut('.').0.size == degree_digits + 4
  if not has_seconds and (number.size != degree_digits + 2 or number.has('.')) { return none }
  digits = (try thousandths(number)) * if has_seconds { 1 } else { 100 }
  (degrees, minutes, seconds) = (digits / 10_000_000, digits / 100_000 % 100, digits % 100_000)
  if minutes >= 60 or seconds >= 60 * arc_second { return none }
  degrees * degree + minutes * arc_minute + seconds
}

// Reads a number with up to three decimal places, as a count of thousandths.
pub fn thousandths(number: Str) -> Int? {
  (whole, fraction) = number.cut('.')
  places = fraction else ""
  if places.size > 3 { return none }
  Int.of(try "{whole}{places.pad_end(3, '0')}".parse_digits(10))
}

// Whether a token seems to be part of a position, even a mistyped one or one in another notation.
pub fn is_position_like(tokens: [Token], at: Size) -> Bool {
  token = tokens[at]
  if token.text is "°" | "º" { return true }
  if is_spaced_pair(tokens, at) or is_bare_pair(tokens, at) or is_labelled(tokens, at) {
    return true
  }

  next = tokens.get(at + 1) else return false

  // Fewer digits after a letter are a road, such as N339, or another notice's number.
  if is_hemisphere(token.text) {
    return is_number_at(tokens, at + 1) and next.is_attached and next.text.size >= 5
  }

  token.kind == :number
    and is_hemisphere(next.text)
    and (next.is_attached or 4 <= token.text.cut('.').0.size <= 7)
}

// Whether this is the N of "40 15 N 007 35 W", of "N 40:15 W 7:35" or of "40 DEG NORTH 7 DEG WEST".
fn is_spaced_pair(tokens: [Token], at: Size) -> Bool {
  if not latitude_words.has(tokens[at].text) { return false }
  gap = tokens[at + 1..].find_where(token => token.kind == :word and not is_angle_unit(token))
    else return false
  east = at + 1 + gap
  has_angle = tokens[at + 1..east].any(token => token.kind == :number)

  // An angle comes before the first letter or after the second, and may end with its unit.
  has_other_angle = is_number_at(tokens, at - 1)
    or (is_number_at(tokens, at - 2) and is_angle_unit(tokens[at - 1]))
    or is_number_at(tokens, east + 1)
  has_angle and has_other_angle and longitude_words.has(tokens[east].text)
}

fn is_angle_unit(token: Token) -> Bool {
  (token.kind == :mark and token.is_attached) or angle_units.has(token.text)
}

// Whether this is the LAT of "LAT 40.25 LON -7.58".
fn is_labelled(tokens: [Token], at: Size) -> Bool {
  if tokens[at].text is not "LAT" | "LATITUDE" { return false }
  gap = tokens[at + 1..].find_where(token => token.kind != :mark) else return false
  is_number_at(tokens, at + 1 + gap) and position_at(tokens, at + 1 + gap) is none
}

// Whether two numbers with no letters begin here, as in "401500 0073500" or "40.25, -7.58".
fn is_bare_pair(tokens: [Token], at: Size) -> Bool {
  var second = at + 1
  if text_at(tokens, second) is "," | "/" | ";" { second += 1 }
  if text_at(tokens, second) is "-" | "−" { second += 1 }
  if not is_number_at(tokens, at) or not is_number_at(tokens, second) { return false }

  (north, north_fraction) = tokens[at].text.cut('.')
  (east, east_fraction) = tokens[second].text.cut('.')
  is_decimal = north_fraction is not none and east_fraction is not none and north.size <= 2

  // In "08.00-18.00" or "12.08 - 13.08", the dash is a range's and not a minus sign.
  is_range =
    text_at(tokens, at + 1) == "-" and tokens[at + 1].is_attached == tokens[second].is_attached
  (is_decimal and not is_range) or (north.size, east.size) is (4, 5) | (6, 7)
}

// O is for oeste, which is west.
fn is_hemisphere(text: Str) -> Bool { text is "N" | "S" | "E" | "W" | "O" }

// Writes a position in full, so that nothing is rounded.
pub fn full_text(place: Position) -> Text {
  north = minutes_text(place.latitude, 2) + seconds_text(place.latitude)
  east = minutes_text(place.longitude, 3) + seconds_text(place.longitude)
  "{north}{north_or_south(place)} {east}{east_or_west(place)}"
}

// Writes a summary's center.
pub fn short_text(place: Position) -> Text {
  require place.latitude % arc_minute == 0 and place.longitude % arc_minute == 0

  north = minutes_text(place.latitude, 2)
  east = minutes_text(place.longitude, 3)
  "{north}{north_or_south(place)}{east}{east_or_west(place)}"
}

fn north_or_south(place: Position) -> Str {
  if place.latitude < 0 { "S" } else { "N" }
}

fn east_or_west(place: Position) -> Str {
  if place.longitude < 0 { "W" } else { "E" }
}

fn minutes_text(angle: Longitude, degree_digits: Size) -> Text {
  (angle.abs() / degree).zero_pad(degree_digits) + (angle.abs() / arc_minute % 60).zero_pad(2)
}

fn seconds_text(angle: Longitude) -> Text {
  whole = (angle.abs() / arc_second % 60).zero_pad(2)
  fraction = angle.abs() % arc_second
  if fraction == 0 { whole } else { "{whole}.{fraction.zero_pad(3)}" }
}
