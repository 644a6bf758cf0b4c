// Notices where the words around an area say that there's more of it, such as a border to follow or
// a corner that's given as a name. What was read runs from the piece `first` to the piece `last`.

import ./wording { Piece, begins_height, has_any, skip_words, widening_words, word_at }

pub const joiners: [Str] = ["-", ",", ";", "TO"]

const pauses: [Str] = ["-", ",", ";", ":", ")"]
const links: [Str] = ["&", "AND", "OR", "TO", "VIA"]
const path_words: [Str] = ["ALONG", "ARC", "BORDER", "CLOCKWISE", "COASTLINE", "THEN", "THENCE"]

// Whether the next words add to an area, as "AND THE VALLEY" or "(SEIA) EXTENDING TO GUARDA" do.
pub fn adds_more(pieces: [Piece], last: Size) -> Bool {
  next = skip_words(pieces, past_origin(pieces, last + 1), pauses)
  (word_at(pieces, next) == "(" and is_addition(pieces, next + 1))
    or is_addition(pieces, skip_words(pieces, past_aside(pieces, next), pauses))
}

// Whether a list that isn't closed may have more to it. Any word could be a corner's name, so its
// sentence has to end there, unless it's closed in words.
pub fn has_loose_end(pieces: [Piece], first: Size, last: Size) -> Bool {
  is_closed_in_words = past_origin(pieces, last + 1) > last + 1
  after = skip_words(pieces, past_aside(pieces, last + 1), [")"])
  has_full_stop = word_at(pieces, after) == "." and word_at(pieces, after + 1) != "."
  is_ended = is_closed_in_words or after == pieces.size or has_full_stop

  is_led_in = links.has(word_at(pieces, first - 1))
    or (first > 0 and pieces[first..last].has(pieces[first - 1]))
    or pieces.get(skip_words(pieces, first - 1, joiners, step: -1)) is some(:number)

  is_led_in or not is_ended or has_any(pieces, path_words)
}

fn is_addition(pieces: [Piece], at: Int) -> Bool {
  word = word_at(pieces, at)
  is_link =
    links.has(word) or path_words.has(word) or widening_words.has(word) or word == "FOLLOWING"
  is_link and not begins_height(pieces, at + 1)
}

// Skips "TO POINT OF ORIGIN", if it begins here.
fn past_origin(pieces: [Piece], at: Int) -> Int {
  point = skip_words(pieces, skip_words(pieces, at, joiners), ["THE"])
  is_origin = [0, 1, 2].map(i => word_at(pieces, point + i)) == ["POINT", "OF", "ORIGIN"]
  if is_origin { point + 3 } else { at }
}

// Skips some words in brackets, if they begin here.
fn past_aside(pieces: [Piece], at: Int) -> Int {
  if word_at(pieces, at) != "(" { return at }
  close = pieces[at..].find(:word(")")) else return pieces.size
  at + close + 1
}
