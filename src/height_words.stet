// What a height looks like, in F), in G) and in the prose of E). Each spelling is listed once, at
// the top. Below that are three uses of them, each looser than the last.

import ./heights { Amount, Height, Level, Measure, Unit }
import ./prose { Piece, has_any, skip_words, word_at }
import ./tokens { Token, is_number_at, text_at }

// Spellings

const level_word = "FL"

table height_named(word: Str) -> Height? {
  "SFC" or "GND" => :surface
  "UNL"          => :unlimited
  else           => none
}

// These are noticed in E), but never read. So "SURFACE TO FL200" isn't compared with G).
table height_spelled_out(word: Str) -> Height? {
  "SURFACE"   => :surface
  "UNLIMITED" => :unlimited
  else        => none
}

// E) may have any of these. F) and G) only have a unit's symbol.
pub table unit_named(word: Str) -> Unit? {
  "FT" or "FEET"                          => :feet
  "M" or "METRES" or "METERS" or "METROS" => :metres
  else                                    => none
}

// What a measure is counted from. AMSL comes before MSL, since it ends with it.
table Reference | word: Str | is_ground: Bool {
  agl           | "AGL"     | true
  asfc          | "ASFC"    | true
  amsl          | "AMSL"    | false
  msl           | "MSL"     | false
}

fn is_reference(word: Str) -> Bool { Reference.all.any(reference => word == reference.word) }

fn reference_ending(text: Str) -> Reference? {
  Reference.all.first_where(reference => text.ends_with(reference.word))
}

// These join a floor to a ceiling. The tokens already have a plain dash for the usual longer ones.
pub const range_joiners: [Str] = ["TO", "/", "-", "‐", "‑", "‒", "―", "−"]

fn is_thousands_mark(word: Str) -> Bool { word is "'" | "’" }

// These may come before a height, as in "FROM THE SURFACE".
const lead_words: [Str] = ["BELOW", "FROM", "THE", "TO", "UP"]

// These may be among heights too, but needn't lead to one.
const stray_words: [Str] = ["ABOVE", "ALT", "ALTITUDE", "AT", "BETWEEN", "GROUND", "LEVEL"]

// Reading a height

// Reads F), G) or what `height_at` found. A bare "5000FT" is refused, since it could be above the
// ground or the sea.
pub fn read_height(field: Str) -> Height? {
  text = field.upper_ascii().words().list().join(" ")
  if height_named(text) is some(height) { return height }
  if text.strip_prefix(level_word) is some(level) {
    return :flight_level(try Level.of(try level.trim().parse_digits(10)))
  }

  reference = try reference_ending(text)
  measure = try read_measure(text.trim_suffix(reference.word).trim())
  if reference.is_ground { :above_ground(measure) } else { :above_sea(measure) }
}

fn read_measure(text: Str) -> Measure? {
  unit = try Unit.all.first_where(unit => text.ends_with(unit.symbol))
  Measure { amount: try Amount.of(try text.trim_suffix(unit.symbol).trim().parse_digits(10)), unit }
}

// Finding one in E). This takes in a height that `read_height` will refuse, so that it's reported.

// Returns the words of a height that begins here, and where the next token is.
pub fn height_at(all: [Token], at: Int) -> (Text, Int)? {
  first = text_at(all, at)
  if height_named(first) is not none { return (first, at + 1) }
  if first == level_word and is_number_at(all, at + 1) {
    return ("{level_word}{text_at(all, at + 1)}", at + 2)
  }

  (number, end) = try number_at(all, at)
  if unit_with_reference(all, end) is some(unit) {
    return ("{number}{unit.symbol} {text_at(all, end + 1)}", end + 2)
  }

  // Bare metres are left to the boundary, which takes them for a distance.
  word = text_at(all, end)
  if unit_named(word) is some(:feet) or runs_into_reference(word) {
    ("{number}{word}", end + 1)
  } else {
    none
  }
}

// Returns the unit that's here if a reference follows it, which makes "300M AGL" a height.
pub fn unit_with_reference(all: [Token], at: Int) -> Unit? {
  unit = try unit_named(text_at(all, at))
  if is_reference(text_at(all, at + 1)) { unit } else { none }
}

// Only a unit's symbol may, as in 900MAMSL.
fn runs_into_reference(word: Str) -> Bool {
  Unit.all.any(unit => word.strip_prefix(unit.symbol) is some(rest) and is_reference(rest))
}

// Keeps a broken number such as "10 000" whole, so that it's refused and not passed over.
fn number_at(all: [Token], at: Int) -> (Text, Int)? {
  if not is_number_at(all, at) { return none }
  first = text_at(all, at)
  rest = if is_thousands_mark(text_at(all, at + 1)) { at + 2 } else { at + 1 }
  is_broken = first.size <= 2 and is_number_at(all, rest) and text_at(all, rest).size == 3
  if is_broken { ("{first} {text_at(all, rest)}", rest + 1) } else { (first, at + 1) }
}

// Telling heights from the words about an area. Nothing is read here, so other forms count too.

// Whether words such as "FROM THE SURFACE" or "UP TO 3000FT AGL" begin here. That lets the word
// before them pass, so it takes less than `ends_height` does. It leaves out UNL, feet with no
// reference, and a unit that runs into its reference.
pub fn begins_height(pieces: [Piece], from: Int) -> Bool {
  at = skip_words(pieces, from, lead_words)
  word = word_at(pieces, at)
  height_meant(word) is some(:surface)
    or word == level_word
    or (pieces.get(at) is some(:number) and is_reference(word_at(pieces, at + 2)))
}

// Whether this is the last piece of a height, as in "UNL", "FL050", "3000FT" or "900MAMSL".
pub fn ends_height(pieces: [Piece], at: Int) -> Bool {
  word = word_at(pieces, at)
  height_meant(word) is not none
    or unit_named(word) is some(:feet)
    or reference_ending(word) is not none
    or (pieces.get(at) is some(:number) and word_at(pieces, at - 1) == level_word)
}

fn height_meant(word: Str) -> Height? { height_named(word) else height_spelled_out(word) }

// Skips words such as "UP TO 3000FT AGL" or "SFC-FL050", if they begin here.
pub fn past_heights(pieces: [Piece], from: Int) -> Int? {
  var at = from, end: Int? = none
  loop {
    if ends_height(pieces, at) {
      end = at + 1
    } else if not may_be_among_heights(pieces, at) {
      return end
    }

    at += 1
  }
}

fn may_be_among_heights(pieces: [Piece], at: Int) -> Bool {
  word = word_at(pieces, at)
  pieces.get(at) is some(:number)
    or word == level_word
    or range_joiners.has(word)
    or lead_words.has(word)
    or stray_words.has(word)
    or unit_named(word) is not none
    or is_thousands_mark(word)
}

// Whether some heights have a top. One by itself may still go on, as in "FL050 AND BELOW".
pub fn has_ceiling(phrase: [Piece]) -> Bool {
  has_any(phrase, range_joiners) or has_any(phrase, ["BELOW"])
}
