// Notices where the words after a radius give it a center. That may be the position before it, as
// in "AROUND THE FIRE", or another place, as in "CENTRED ON GUARDA".
//
// Such a naming is a lead (CENTRED), any small words (ON THE), and then a name (FIRE).

import ./calendar { month_names, weekday_names }
import ./height_words { begins_height, ends_height }
import ./prose { Piece, skip_words, word_at }
import ./sentence

// A noun or a preposition only leads where it begins a phrase, so "INFO FROM LISBOA CENTRE" names
// no center.
type Lead = always | noun | preposition

table lead_of(word: Str) -> Lead? {
  "AROUND" or "CENTERED" or "CENTRED" => :always
  "CENTER" or "CENTRE"                => :noun
  "FROM" or "OF"                      => :preposition
  else                                => none
}

// What the first word of a name stands for. `no_place` begins a time or a height, as in "FROM
// SUNRISE" or "AT ALL LEVELS".
type Referent = the_position | likely_the_position | no_place | another_place

fn referent_of(word: Str) -> Referent {
  match word {
    "CENTER" | "CENTRE" | "FIRE" | "IT" | "POINT" | "POSITION" | "PSN" => :the_position
    "THAT" | "THIS" => :the_position
    "AREA" | "CIRCLE" | "COORD" | "COORDINATES" | "LOCATION" | "ORIGIN" => :likely_the_position
    "HERE" | "THERE" | "THESE" => :likely_the_position
    "DAWN" | "DUSK" | "NIGHT" | "NOW" | "SR" | "SS" | "SUNRISE" | "SUNSET" => :no_place
    "ALL" | "AND" | "ANY" | "GROUND" | "OR" | "." => :no_place
    else => if weekday_names.has(word) or month_names.has(word) {
      :no_place
    } else {
      :another_place
    }
  }
}

fn stands_for_position(word: Str) -> Bool {
  referent_of(word) is :the_position | :likely_the_position
}

const determiners: [Str] = ["A", "ABOVE", "GIVEN", "ITS", "SAID", "SAME", "THE", "WHOSE"]

// After these, a phrase is about the circle.
const circle_openers: [Str] = ["AND", "CIRCLE", "MEASURED", "RADIUS", "RDO", "WITH"]

fn is_punctuation(word: Str) -> Bool { word is "-" | "," | ";" | ":" | "(" | ")" | "[" | "]" }

// Whether the rest of a radius's sentence names a center other than the position before it.
pub fn names_another(pieces: [Piece], length: Size) -> Bool {
  first = skip_words(pieces, length + 1, ["RADIUS", "RDO"])
  sentence.rest_has(pieces, first, at => {
    lead = lead_of(word_at(pieces, at)) else return false
    if lead is :noun and follows_a_name(pieces, at) { return true }
    if at == first and lead is not :noun and is_in_doubt(pieces, at) { return true }
    (lead is :always or begins_phrase(pieces, at)) and leads_elsewhere(pieces, at)
  })
}

// Skips words that name the area's own position as its center, if they begin here. Their AROUND may
// already have been taken as part of the radius.
pub fn past_own(pieces: [Piece], from: Int) -> Int? {
  lead = if word_at(pieces, from - 1) == "AROUND" {
    from - 1
  } else {
    skip_words(pieces, skip_words(pieces, from, circle_openers), determiners)
  }

  if lead_of(word_at(pieces, lead)) is none { return none }
  name = name_after(pieces, lead)
  end = past_position_words(pieces, name)
  if end > name { end } else { none }
}

fn begins_phrase(pieces: [Piece], at: Int) -> Bool {
  before = skip_words(pieces, at - 1, determiners, step: -1)
  pieces.get(before) is some(:length(_))
    or is_punctuation(word_at(pieces, before))
    or circle_openers.has(word_at(pieces, before))
    or ends_height(pieces, before)
}

// Whether the naming that begins here is of another place, even in "THE CENTRE OF GUARDA".
fn leads_elsewhere(pieces: [Piece], lead: Int) -> Bool {
  name = name_after(pieces, lead)
  end = past_position_words(pieces, name)
  other = if end == name { name } else { past_of(pieces, end) else return false }

  // A number may begin a grid reference, but after FROM or AROUND it's more likely a time.
  is_place = match pieces.get(other) {
    none => false
    some(:number) => word_at(pieces, lead) is not "AROUND" | "FROM" | "OF"
    some(:word(word)) => referent_of(word) is not :no_place
    else => true
  }

  is_place and not begins_height(pieces, other)
}

// Straight after the radius, as in "5NM RADIUS OF GUARDA", a naming has to pass this too. Unlike
// `leads_elsewhere`, it only skips links, and only lets off a height or a sure word for the
// position. So "AROUND THE AREA" and "FROM SUNRISE" need a comma before them.
fn is_in_doubt(pieces: [Piece], lead: Int) -> Bool {
  var name = lead
  while is_link(word_at(pieces, name)) { name += 1 }
  name < pieces.size
    and word_at(pieces, name) != "."
    and referent_of(word_at(pieces, name)) is not :the_position
    and not begins_height(pieces, lead)
}

// Whether this CENTRE ends a phrase such as "WITH GUARDA AS ITS CENTRE".
fn follows_a_name(pieces: [Piece], at: Int) -> Bool {
  verb = skip_words(pieces, at - 1, determiners, step: -1)
  word_at(pieces, verb) is "AS" | "BEING" | "IS"
    and not stands_for_position(word_at(pieces, verb - 1))
}

// Skips a lead, one link and any fillers.
fn name_after(pieces: [Piece], lead: Int) -> Int {
  var at = if is_link(word_at(pieces, lead + 1)) { lead + 2 } else { lead + 1 }
  while is_filler(word_at(pieces, at)) { at += 1 }
  at
}

// One lead may link another to its name, as in "CENTRED AROUND".
fn is_link(word: Str) -> Bool {
  word is "AT" | "ON" | "THE" or lead_of(word) is some(:always | :preposition)
}

fn is_filler(word: Str) -> Bool {
  word is "AT" | "IN" | "IS" | "ON" | "OVER" | "UPON"
    or determiners.has(word)
    or is_punctuation(word)
}

// Skips words that stand for the position, such as "THIS POINT" or "CENTRE OF THE FIRE".
fn past_position_words(pieces: [Piece], from: Int) -> Int {
  var end = from, at = from
  while stands_for_position(word_at(pieces, at)) {
    end = at + 1
    at = past_of(pieces, end) else end
  }

  end
}

// Skips a word that says which one is meant. "THE FIRE IN SEIA" is taken for the same fire.
fn past_of(pieces: [Piece], at: Int) -> Int? {
  is_of = word_at(pieces, at) is "AT" | "OF"
    or (word_at(pieces, at) == "IN" and lead_of(word_at(pieces, at - 1)) is some(:noun))
  if is_of { skip_words(pieces, at + 1, determiners) } else { none }
}
