// Tells "5NM NE OF GUARDA", which says where a fire is, from "UP TO 5NM NE OF IT", which makes its
// area larger. There's no list of places to go by, so a phrase that's in doubt isn't a landmark.

import unicode
import ./prose { Piece, compass_words, has_any, radius_words, skip_words, widening_words, word_at }
import ./sentence

// These make a distance a limit of the area, or another part of it.
const limit_words: [Str] = ["AND", "AS", "BY", "FROM", "OR", "TO", "UNTIL", "WI", "WITHIN", "&"]

const rough_words: [Str] = ["ABOUT", "APPROX", "APPROXIMATELY", "APRX", "SOME"]

// All that may come just before a landmark's distance, once the area has been given.
const locating_words: [Str] = ["(", ",", ".", ":", ";", "-", "FIRE", "LOCATED", "SITUATED"]

// These point at the area or at a part of it, and so don't name a place. They're refused here,
// so the list is wider than the words that centering.stet accepts for a center, and has ZONE.
const area_words: [Str] = [
  "ABOVE", "AIRSPACE", "ALL", "ANY", "BOUNDARY", "CENTER", "CENTERED", "CENTRE", "CENTRED",
  "CIRCLE", "COORD", "CORNER", "CORNERS", "EACH", "EDGE", "EVERY", "FIRE", "FLW", "FOLLOWING",
  "HERE", "IT", "ITS", "LIMIT", "LIMITS", "LINE", "PERIMETER", "POINT", "POINTS", "POLYGON",
  "POSITION", "PSN", "RESTRICTED", "SAID", "SAME", "SECTOR", "SIDE", "THAT", "THE", "THEIR", "THEM",
  "THERE", "THESE", "THIS", "THOSE", "TRA", "WHICH", "ZONE",
]

// Whether a distance goes on as "NE OF" does. Such a distance is never a radius.
pub fn has_direction(pieces: [Piece], length: Size) -> Bool {
  of = skip_words(pieces, length + 1, compass_words)
  of > length + 1 and word_at(pieces, of) == "OF"
}

// Whether a distance with a direction leaves the area as it is.
pub fn only_locates(pieces: [Piece], length: Size, is_after_area: Bool) -> Bool {
  (start, end) = sentence.clause_around(pieces, length)
  name = skip_words(pieces, length + 1, compass_words) + 1
  lead = word_at(pieces, skip_words(pieces, length - 1, rough_words, step: -1))

  // Prose after the area is more likely to add to it, so less is allowed there.
  is_well_led = if is_after_area {
    (lead.is_empty() or locating_words.has(lead))
      and not has_any(pieces[start..length], limit_words)
  } else {
    not limit_words.has(lead)
  }

  is_well_led and not has_any(pieces[start..end], widening_words) and is_name(pieces, name)
}

fn is_name(pieces: [Piece], at: Int) -> Bool {
  (first, second) = (word_at(pieces, at), word_at(pieces, at + 1))
  is_town = first == "THE" and second is "CITY" | "TOWN" | "VILLAGE"
  is_word = first.char_list().first() is some(char) and unicode.is_letter(char)
  if not is_word or first is "A" | "AN" or ends_phrase(pieces[at]) { return false }
  if not is_town and (area_words.has(first) or area_words.has(second)) { return false }

  // A phrase that runs on into a position, as in "5NM NE OF GUARDA AT", may move the area.
  pieces[at..].first_where(ends_phrase) is not some(:place(_))
}

fn ends_phrase(piece: Piece) -> Bool {
  match piece {
    :place(_) | :length(_) => true
    :word(word) => word is "." | "," | ":" | "AREA" or radius_words.has(word)
    :number => false
  }
}
