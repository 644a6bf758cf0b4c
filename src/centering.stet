// Notices where the words after a radius give it a center. That may be the position before it, as
// in "AROUND THE FIRE", or another place, as in "CENTRED ON GUARDA".

import ./height_words { begins_height, ends_height }
import ./hours { weekday_names }
import ./prose { Piece, skip_words, word_at }
import ./schedule { month_names }
import ./sentence

const naming_words: [Str] = ["AROUND", "CENTER", "CENTERED", "CENTRE", "CENTRED", "FROM", "OF"]
const center_links: [Str] = ["AROUND", "AT", "CENTERED", "CENTRED", "FROM", "OF", "ON", "THE"]

// After those, these stand for the position that was just given.
const same_center_words: [Str] = [
  "CENTER", "CENTRE", "FIRE", "IT", "POINT", "POSITION", "PSN", "THAT", "THIS",
]

// These may stand for it too, but aren't trusted straight after the radius.
const vague_center_words: [Str] = [
  "AREA", "CIRCLE", "COORD", "COORDINATES", "HERE", "LOCATION", "ORIGIN", "THERE", "THESE",
]

const marks: [Str] = ["-", ",", ";", ":", "(", ")", "[", "]"]
const determiners: [Str] = ["A", "ABOVE", "GIVEN", "ITS", "SAID", "SAME", "THE", "WHOSE"]

// After these, a phrase is about the circle.
const circle_leads: [Str] = ["AND", "CIRCLE", "MEASURED", "RADIUS", "RDO", "WITH"]

// These begin a time or a height, as in "FROM SUNRISE" or "AT ALL LEVELS".
const placeless_words: [Str] = [
  "ALL", "AND", "ANY", "DAWN", "DUSK", "GROUND", "NIGHT", "NOW", "OR", "SR", "SS", "SUNRISE",
  "SUNSET",
]

// Whether the rest of a radius's sentence names a center other than the position before it.
pub fn names_another(pieces: [Piece], length: Size) -> Bool {
  runs_into_a_name(pieces, length) or sentence.rest_has(pieces, length + 1, at => {
    (begins_naming(pieces, at) and leads_elsewhere(pieces, at)) or follows_a_name(pieces, at)
  })
}

// Skips words that name the area's own position as its center, if they begin here. Their AROUND may
// already have been taken as part of the radius.
pub fn past_own(pieces: [Piece], from: Int) -> Int? {
  lead = if word_at(pieces, from - 1) == "AROUND" {
    from - 1
  } else {
    skip_words(pieces, skip_words(pieces, from, circle_leads), determiners)
  }

  if not naming_words.has(word_at(pieces, lead)) { return none }
  name = name_after(pieces, lead)
  end = past_own_words(pieces, name)
  if end > name { end } else { none }
}

// Straight after the radius, as in "5NM RADIUS OF GUARDA", anything in doubt is taken for a name.
fn runs_into_a_name(pieces: [Piece], length: Size) -> Bool {
  next = skip_words(pieces, length + 1, ["RADIUS", "RDO"])
  name = skip_words(pieces, next, center_links)
  word_at(pieces, next) is "OF" | "FROM" | "AROUND" | "CENTRED" | "CENTERED"
    and name < pieces.size
    and word_at(pieces, name) != "."
    and not same_center_words.has(word_at(pieces, name))
    and not begins_height(pieces, next)
}

// Some words only name a center where they begin a phrase, and not in "INFO FROM LISBOA CENTRE".
fn begins_naming(pieces: [Piece], at: Int) -> Bool {
  word = word_at(pieces, at)
  if word is "AROUND" | "CENTERED" | "CENTRED" { return true }
  if not naming_words.has(word) { return false }
  before = skip_words(pieces, at - 1, determiners, step: -1)
  pieces.get(before) is some(:length(_))
    or marks.has(word_at(pieces, before))
    or circle_leads.has(word_at(pieces, before))
    or ends_height(pieces, before)
}

// Whether the naming that begins here is of another place, even in "THE CENTRE OF GUARDA".
fn leads_elsewhere(pieces: [Piece], lead: Int) -> Bool {
  name = name_after(pieces, lead)
  end = past_own_words(pieces, name)
  other = if end == name { name } else { past_of(pieces, end) else return false }

  // A number may begin a grid reference, but after FROM or AROUND it's more likely a time.
  is_place = match pieces.get(other) {
    none => false
    some(:number) => word_at(pieces, lead) is not "AROUND" | "FROM" | "OF"
    some(:word(word)) => word != "."
      and not (placeless_words.has(word) or weekday_names.has(word) or month_names.has(word))
    else => true
  }

  is_place and not begins_height(pieces, other)
}

// Whether this CENTRE ends a phrase such as "WITH GUARDA AS ITS CENTRE".
fn follows_a_name(pieces: [Piece], at: Int) -> Bool {
  if word_at(pieces, at) is not "CENTER" | "CENTRE" { return false }
  link = skip_words(pieces, at - 1, determiners, step: -1)
  word_at(pieces, link) is "AS" | "BEING" | "IS" and not is_own_word(word_at(pieces, link - 1))
}

fn name_after(pieces: [Piece], lead: Int) -> Int {
  var at = if center_links.has(word_at(pieces, lead + 1)) { lead + 2 } else { lead + 1 }
  while is_filler(word_at(pieces, at)) { at += 1 }
  at
}

fn is_filler(word: Str) -> Bool {
  word is "AT" | "IN" | "IS" | "ON" | "OVER" | "UPON" or determiners.has(word) or marks.has(word)
}

// Skips words that stand for the position, such as "THIS POINT" or "CENTRE OF THE FIRE".
fn past_own_words(pieces: [Piece], from: Int) -> Int {
  var end = from, at = from
  while is_own_word(word_at(pieces, at)) {
    end = at + 1
    at = past_of(pieces, end) else end
  }

  end
}

// Skips a word that says which one is meant. "THE FIRE IN SEIA" is taken for the same fire.
fn past_of(pieces: [Piece], at: Int) -> Int? {
  is_of = word_at(pieces, at) is "AT" | "OF"
    or (word_at(pieces, at) == "IN" and word_at(pieces, at - 1) is "CENTER" | "CENTRE")
  if is_of { skip_words(pieces, at + 1, determiners) } else { none }
}

fn is_own_word(word: Str) -> Bool { same_center_words.has(word) or vague_center_words.has(word) }
