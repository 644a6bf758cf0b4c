// The text of E) as a list of pieces, and the words that several of its rules look for.

import ./earth { Metres, Position }

pub type Piece = place(Position) | length(Length) | number | word(Text)

// A length has no size if its unit is in doubt, as miles are, or if it's like 5M, a slip for 5NM.
pub type Length = metres(Metres) | other_unit | maybe_miles

pub const radius_words: [Str] = ["RADIUS", "RDO", "WI", "WITHIN", "AROUND"]

pub const compass_words: [Str] = [
  "N", "NNE", "NE", "ENE", "E", "ESE", "SE", "SSE", "S", "SSW", "SW", "WSW", "W", "WNW", "NW",
  "NNW", "NORTH", "NORTHEAST", "EAST", "SOUTHEAST", "SOUTH", "SOUTHWEST", "WEST", "NORTHWEST",
]

// These make an area larger.
pub const widening_words: [Str] = [
  "+", "ADDED", "ADDITION", "ADDITIONAL", "ALSO", "BEYOND", "BUFFER", "COVERING", "COVERS",
  "ENLARGED", "EXPANDED", "EXPANDING", "EXTEND", "EXTENDED", "EXTENDING", "EXTENDS", "EXTENSION",
  "FURTHER", "INCL", "INCLUDED", "INCLUDES", "INCLUDING", "MARGIN", "PLUS", "REACHES", "REACHING",
  "STRETCHES", "STRETCHING", "WIDENED",
]

// Returns "" for a piece that isn't a word or a mark, and past either end.
pub fn word_at(pieces: [Piece], at: Int) -> Str {
  if pieces.get(at) is some(:word(word)) { word } else { "" }
}

pub fn has_any(pieces: [Piece], words: [Str]) -> Bool {
  pieces.any(piece => piece is :word(word) and words.has(word))
}

// Returns where a run of these words ends. With a step of -1, it goes backward.
pub fn skip_words(pieces: [Piece], from: Int, words: [Str], step: Int = 1) -> Int {
  var at = from
  while words.has(word_at(pieces, at)) { at += step }
  at
}

// Skips some words in brackets, if they begin here.
pub fn past_aside(pieces: [Piece], at: Int) -> Int {
  if word_at(pieces, at) != "(" { return at }
  close = pieces[at..].find(:word(")")) else return pieces.size
  at + close + 1
}
