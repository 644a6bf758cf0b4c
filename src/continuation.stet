// Notices where the words around an area say that there's more of it, such as a border to follow or
// a corner that's given as a name. What was read runs from the piece `first` to the piece `last`.

import ./centering
import ./height_words
import ./prose { Piece, has_any, past_aside, skip_words, widening_words, word_at }
import ./sentence

// All that may come between two corners. Unlike two heights, they can't be joined by a slash.
pub const corner_joiners: [Str] = ["-", ",", ";", "TO"]

const pauses: [Str] = ["-", ",", ";", ":", ")"]
const links: [Str] = ["&", "AND", "OR", "TO", "VIA"]
const path_words: [Str] = ["ALONG", "ARC", "BORDER", "CLOCKWISE", "COASTLINE", "THEN", "THENCE"]

// Whether the next words add to an area, as "AND THE VALLEY" or "(SEIA) EXTENDING TO GUARDA" do.
// Its center and its heights may come first, as in "AROUND THE FIRE UP TO FL050 AND THE VALLEY".
pub fn adds_more(pieces: [Piece], last: Size) -> Bool {
  var ends: List<Int> = [last + 1], seen = Set<Int>()
  while ends.pop() is some(end) {
    for at in next_phrases(pieces, end) {
      if is_addition(pieces, at) { return true }
      start = skip_words(pieces, at, ["("])
      next = centering.past_own(pieces, start) else past_limits(pieces, start) else continue
      if seen.add(next) { ends.push(next) }
    }
  }

  false
}

// Returns where the next phrase begins. If it's in brackets, the one after them counts too.
fn next_phrases(pieces: [Piece], from: Int) -> List<Int> {
  next = skip_words(pieces, past_origin(pieces, from), pauses)
  if word_at(pieces, next) != "(" { return [next] }
  [next + 1, skip_words(pieces, past_aside(pieces, next), pauses)]
}

// Whether a list that isn't closed may have more to it. Any word could be a corner's name, so its
// sentence has to end there, unless it's closed in words.
pub fn has_loose_end(pieces: [Piece], first: Size, last: Size) -> Bool {
  is_closed_in_words = past_origin(pieces, last + 1) > last + 1
  is_ended = is_closed_in_words or sentence.ends_at(pieces, last + 1)

  is_led_in = links.has(word_at(pieces, first - 1))
    or (first > 0 and pieces[first..last].has(pieces[first - 1]))
    or pieces.get(skip_words(pieces, first - 1, corner_joiners, step: -1)) is some(:number)

  is_led_in or not is_ended or has_any(pieces, path_words)
}

fn is_addition(pieces: [Piece], at: Int) -> Bool {
  is_link(word_at(pieces, at)) and not height_words.begins_height(pieces, at + 1)
}

fn is_link(word: Str) -> Bool {
  links.has(word) or path_words.has(word) or widening_words.has(word) or word == "FOLLOWING"
}

// Skips the area's heights, and a word that links them to it, as in "AND UP TO 3000FT AGL".
fn past_limits(pieces: [Piece], from: Int) -> Int? {
  start = if is_link(word_at(pieces, from)) { from + 1 } else { from }
  end = try height_words.past_heights(pieces, start)

  // The link in "FL050 AND BELOW" or "SFC TO 9000" is a part of the heights.
  if height_words.has_ceiling(pieces[from..end]) { end } else { skip_words(pieces, end, links) }
}

// Skips "TO POINT OF ORIGIN", if it begins here.
fn past_origin(pieces: [Piece], at: Int) -> Int {
  point = skip_words(pieces, skip_words(pieces, at, corner_joiners), ["THE"])
  is_origin = [0, 1, 2].map(i => word_at(pieces, point + i)) == ["POINT", "OF", "ORIGIN"]
  if is_origin { point + 3 } else { at }
}
