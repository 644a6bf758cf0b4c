// Picks the positions and the distances out of the words of E).

import ./coordinates
import ./earth { Metres, Position, metres_per_mile }
import ./height_words { unit_named, unit_with_reference }
import ./problem { Problem }
import ./prose { Length, Piece, compass_words, widening_words }
import ./tokens { Token, is_number_at, text_at }

// A smaller number with a bare M is more likely to be nautical miles than metres.
pub const least_bare_metres = 100

// These are known to be units of distance, but aren't read, so they can't give a radius.
const other_units: [Str] = [
  "KILOMETER", "KILOMETRE", "KMS", "METER", "METRE", "METRO", "METROS", "MI", "MILE", "MILES",
  "MILHA", "MILHAS", "MN", "MTR", "MTRS", "MTS", "NMI", "NMS", "QUILOMETRO", "QUILOMETROS",
  "QUILÓMETRO", "QUILÓMETROS", "QUILóMETRO", "QUILóMETROS", "SM", "YARD", "YARDS", "YD", "YDS",
]

// After a number of feet, these show that it isn't a height.
const sideways_words: [Str] = [
  "AROUND", "BEYOND", "EACH", "EITHER", "FROM", "HORIZONTALLY", "LATERALLY", "OF", "OUTSIDE",
  "RADIUS", "WIDE",
]

pub spec fn is_written(all: [Token], place: Position) -> Bool {
  any at in 0..all.size { begins_at(all, at, place) }
}

spec fn begins_at(all: [Token], at: Size, place: Position) -> Bool {
  coordinates.position_at(all, at) is some((found, _)) and found == place
}

spec fn is_usual_unit(token: Token) -> Bool {
  token.kind == :word and token.text is "NM" | "KM" | "MILES"
}

pub fn split(all: [Token]) -> List<Piece> fails Problem {
  claim if succeeds {
    every place: Position { result.has(:place(place)) == is_written(all, place) }
  }

  // No distance in the usual units is taken for prose.
  claim if succeeds {
    result.count(piece => piece is :length(_)) >= all.count(is_usual_unit)
  }

  var pieces = List<Piece>(), at = 0
  while at < all.size {
    invariant pieces.count(piece => piece is :length(_)) >= all[..at].count(is_usual_unit)
    invariant every place: Position {
      pieces.has(:place(place)) == any i in 0..at { begins_at(all, i, place) }
    }

    if coordinates.position_at(all, at) is some((place, next)) {
      pieces.push(:place(place))
      at = next
    } else if coordinates.is_position_like(all, at) {
      fail :unreadable_boundary("{all[at].text}{text_at(all, at + 1)} isn't in a valid position")
    } else if is_number_at(all, at) and length_at(all, at) is some((length, next)) {
      pieces.push(:length(length))
      at = next
    } else if implies_length(all, at) {
      fail :unreadable_boundary("{all[at].text} isn't part of a clear distance")
    } else {
      pieces.push(if is_number_at(all, at) { :number } else { :word(all[at].text) })
      at += 1
    }
  }

  pieces
}

// Reads the distance that begins with this number, if any. Also returns where the next token is.
fn length_at(all: [Token], at: Size) -> (Length, Size)? fails Problem {
  unit = text_at(all, at + 1)
  if unit_with_reference(all, at + 1) is not none or is_dotted_unit(all, at + 1) { return none }
  if metres_in(unit) is some(metres) {
    may_be_miles =
      unit == "M" and all[at].text.to_float() is some(number) and number < F64(least_bare_metres)
    hint = if may_be_miles { ". For nautical miles, write NM" } else { "" }
    length = read_length(all, at, metres)
      else fail :unreadable_boundary("{all[at].text}{unit} isn't a clear distance{hint}")

    if may_be_miles { return (:maybe_miles, at + 2) }
    has_miles = unit == "NAUTICAL" and text_at(all, at + 2) is "MILE" | "MILES"
    return (:metres(length), at + if has_miles { 3 } else { 2 })
  }

  if other_units.has(unit) or (unit_named(unit) is some(:feet) and is_sideways(all, at)) {
    return (:other_unit, at + 2)
  }

  // "10 NE OF IT" has lost its unit, while "N339 NE OF GUARDA" is a road.
  is_road = all[at].is_attached and all.get(at - 1) is some(before) and before.kind == :word
  if not is_road and compass_words.has(unit) and text_at(all, at + 2) == "OF" {
    return (:other_unit, at + 1)
  }

  none
}

fn metres_in(unit: Str) -> Int? {
  match unit {
    "NM" | "NAUTICAL" => metres_per_mile
    "KM" | "KILOMETRES" | "KILOMETERS" => 1000
    "M" | "METRES" | "METERS" => 1
    else => none
  }
}

// Nautical miles may be written as N.M., or in Portuguese as M.N.
fn is_dotted_unit(all: [Token], at: Int) -> Bool {
  text_at(all, at + 1) == "."
    and (text_at(all, at), text_at(all, at + 2)) is ("N", "M") | ("M", "N")
}

// Feet are nearly always a height, so they're only a distance where the words around them say so.
fn is_sideways(all: [Token], number: Size) -> Bool {
  lead = if text_at(all, number - 1) is "BY" | "OF" { number - 2 } else { number - 1 }
  after = text_at(all, number + 2)
  widening_words.has(text_at(all, lead)) or compass_words.has(after) or sideways_words.has(after)
}

// Whether a word shows that there's a distance, though none was read, as in "TWO NM" or "2-NM". A
// buffer is one whatever its unit. An M by itself may be any letter.
fn implies_length(all: [Token], at: Size) -> Bool {
  word = all[at].text
  is_unit = (metres_in(word) is not none and word != "M") or other_units.has(word)
  word is "BUFFER" | "MARGIN"
    or is_dotted_unit(all, at)
    or (is_unit and unit_with_reference(all, at) is none)
}

// Rounds up to the metre. Refuses what would be misread, such as "1 500M", "1.500M" or "1/2NM".
fn read_length(all: [Token], at: Size, unit: Int) -> Metres? {
  number = all[at]
  if unit == 1 and number.text.has('.') { return none }
  if is_number_at(all, at - 1) and number.text.size == 3 { return none }
  if number.is_attached and text_at(all, at - 1) is "." | "/" { return none }

  // One mark between two numbers may be a part of this one.
  is_after_mark = all.get(at - 1) is some(before) and before.kind == :mark and before.is_attached
  if is_after_mark and is_number_at(all, at - 2) {
    if number.is_attached or (number.text.size == 3 and unit == 1) { return none }
  }

  // A number may also go on after its unit, as in "2KM500" or "2NM 1/2".
  if all.get(at + 2) is some(after) and after.kind == :number {
    if after.is_attached or (after.text.size == 1 and text_at(all, at + 3) == "/") { return none }
  }

  Metres.of((try (try coordinates.thousandths(number.text)).checked_mul(unit)).ceil_div(1000))
}
