// Where a sentence of E) ends. Three rules ask, and each function here says how its answer differs.
// None has a list of abbreviations, so the dot in "APRX." is like any other.

import ./prose { Piece, past_aside, skip_words, word_at }

// A run of dots isn't one, since it may stand for more.
fn is_full_stop(pieces: [Piece], at: Int) -> Bool {
  word_at(pieces, at) == "." and word_at(pieces, at - 1) != "." and word_at(pieces, at + 1) != "."
}

// Whether the sentence ends here, as it has to after a list of corners that isn't closed. Only one
// remark in round brackets, and closing brackets, may come before its full stop.
pub fn ends_at(pieces: [Piece], at: Int) -> Bool {
  next = skip_words(pieces, past_aside(pieces, at), [")"])
  next == pieces.size or is_full_stop(pieces, next)
}

// Whether something is found in the rest of the sentence, as after a radius. That runs to the first
// full stop outside any brackets, be they round or square, so "(S. ROMAO)" doesn't end it.
pub fn rest_has(pieces: [Piece], from: Int, is_found: fn(Int) -> Bool) -> Bool {
  var open_brackets = 0
  for at in from..pieces.size {
    if open_brackets == 0 and is_full_stop(pieces, at) { break }
    if word_at(pieces, at) is "(" | "[" { open_brackets += 1 }
    if word_at(pieces, at) is ")" | "]" and open_brackets > 0 { open_brackets -= 1 }
    if is_found(at) { return true }
  }

  false
}

// Returns the start and the end of the words that belong to a landmark's distance. This is the
// shortest of the three. Any dot ends it, even in brackets or in a run, and so does a position or
// another distance.
pub fn clause_around(pieces: [Piece], at: Size) -> (Size, Size) {
  start = if pieces[..at].find_last_where(ends_clause) is some(before) { before + 1 } else { 0 }
  end = if pieces[at + 1..].find_where(ends_clause) is some(gap) {
    at + 1 + gap
  } else {
    pieces.size
  }

  (start, end)
}

fn ends_clause(piece: Piece) -> Bool { piece is :place(_) | :length(_) | :word(".") }
