// The limits that E) states in its prose, as in "UP TO FL200" or "SFC-5000FT AMSL".

import ./heights { read_height }
import ./tokens { Token, is_number_at, text_at }
import ./wording

pub type Side = floor | ceiling

// Its words are meant as a height, but may not be a valid one.
pub data Limit { side: Side, words: Text }

// The tokens already have a plain dash in place of the usual longer ones.
const joiners: [Str] = ["TO", "/", "-", "‐", "‑", "‒", "―", "−"]

// Returns the ceiling of each "UP TO", and the floor and ceiling of each two joined heights.
pub fn limits(description: Str) -> List<Limit> {
  all = tokens.split(description)
  var found = List<Limit>()
  for at, token in all {
    if token.text == "UP" and text_at(all, at + 1) == "TO" {
      (ceiling, _) = height_at(all, at + 2) else continue
      found.push(Limit { side: :ceiling, words: ceiling })
    } else if height_at(all, at) is some((floor, end)) {
      var next = end
      while joiners.has(text_at(all, next)) { next += 1 }
      if next == end { continue }
      (ceiling, _) = height_at(all, next) else continue
      found.push(Limit { side: :floor, words: floor })
      found.push(Limit { side: :ceiling, words: ceiling })
    }
  }

  found
}

// Returns the words of a height that begins here, for `read_height`, and where the next token is.
fn height_at(all: [Token], at: Int) -> (Text, Int)? {
  first = text_at(all, at)
  if first is "SFC" | "GND" | "UNL" { return (first, at + 1) }
  if first == "FL" and is_number_at(all, at + 1) { return ("FL{text_at(all, at + 1)}", at + 2) }

  (number, end) = try number_at(all, at)
  unit = text_at(all, end)
  is_feet = unit is "FT" | "FEET"
  if wording.is_height_unit(all, end) {
    return ("{number}{if is_feet { "FT" } else { "M" }} {text_at(all, end + 1)}", end + 2)
  }

  // The unit may run into its reference, as in 900MAMSL. Bare metres are left to the boundary,
  // which takes them for a distance.
  if is_feet or read_height("1{unit}") is not none { ("{number}{unit}", end + 1) } else { none }
}

// Keeps a broken number such as "10 000" whole, so that it's refused and not passed over.
fn number_at(all: [Token], at: Int) -> (Text, Int)? {
  if not is_number_at(all, at) { return none }
  first = text_at(all, at)
  rest = if text_at(all, at + 1) is "'" | "’" { at + 2 } else { at + 1 }
  is_broken = first.size <= 2 and is_number_at(all, rest) and text_at(all, rest).size == 3
  if is_broken { ("{first} {text_at(all, rest)}", rest + 1) } else { (first, at + 1) }
}
