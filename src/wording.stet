// Picks the positions and the distances out of the words of E).

import ./coordinates
import ./earth { Metres, Position, metres_per_mile }
import ./problem { Problem }
import ./tokens { Token, is_number_at, text_at }

pub type Piece = place(Position) | length(Metres) | number | word(Text)

pub const radius_words: [Str] = ["RADIUS", "RDO", "WI", "WITHIN", "AROUND"]

pub fn split(all: [Token]) -> List<Piece> fails Problem {
  var pieces = List<Piece>(), at = 0
  while at < all.size {
    if coordinates.position_at(all, at) is some((place, next)) {
      pieces.push(:place(place))
      at = next
    } else if coordinates.is_position_like(all, at) {
      fail :unreadable_boundary("{all[at].text}{text_at(all, at + 1)} isn't in a valid position")
    } else if is_number_at(all, at) and metres_in_unit(all, at + 1) is some(unit) {
      length = read_length(all, at, unit)
        else fail :unreadable_boundary("{all[at].text}{all[at + 1].text} isn't a clear distance")

      pieces.push(:length(length))
      at += 2
    } else {
      pieces.push(if is_number_at(all, at) { :number } else { :word(all[at].text) })
      at += 1
    }
  }

  pieces
}

// Returns none unless there's a unit of distance at this token. "300M AGL" is a height.
fn metres_in_unit(all: [Token], at: Int) -> Int? {
  match text_at(all, at) {
    "NM" | "NAUTICAL" => metres_per_mile
    "KM" | "KILOMETRES" | "KILOMETERS" => 1000
    "M" | "METRES" | "METERS" if text_at(all, at + 1) is not "AGL" | "ASFC" | "AMSL" | "MSL" => 1
    else => none
  }
}

// Rounds up to the metre. Refuses "1 500M", "1.500M" and "1/2NM", which would be misread.
fn read_length(all: [Token], at: Size, unit: Int) -> Metres? {
  number = all[at]
  if unit == 1 and number.text.has('.') { return none }
  if is_number_at(all, at - 1) and number.text.size == 3 { return none }
  if number.is_attached and text_at(all, at - 1) is "." | "/" { return none }
  Metres.of((try (try coordinates.thousandths(number.text)).checked_mul(unit)).ceil_div(1000))
}

pub fn word_at(pieces: [Piece], at: Int) -> Str {
  if pieces.get(at) is some(:word(word)) { word } else { "" }
}

pub fn skip_words(pieces: [Piece], from: Int, words: [Str], step: Int = 1) -> Int {
  var at = from
  while words.has(word_at(pieces, at)) { at += step }
  at
}
