// Finds the area in the free text of E). It's a list of corners, or one center with a radius.
//
// The harm here is to read a smaller area than the writer meant. So every position and every
// distance in the text has to be accounted for, or else the text is refused.

import ./area { Area, Disc }
import ./coordinates
import ./earth { Metres, Position, metres_per_mile }
import ./problem { Problem }
import ./tokens { Token, is_number_at, text_at }

type Piece = place(Position) | length(Metres) | number | word(Text)

const joiners: [Str] = ["-", ",", ";", "TO"]
const path_words: [Str] = ["ALONG", "ARC", "BORDER", "CLOCKWISE", "COASTLINE", "THEN", "THENCE"]
const radius_words: [Str] = ["RADIUS", "RDO", "WI", "WITHIN", "AROUND"]

// The words that may come between a center and its radius.
const circle_words: [Str] = [
  "RADIUS", "RDO", "AROUND", "OF", "FROM", "ON", "AT", "IN", "WITH", "A", "THE", "CIRCLE", "CENTER",
  "CENTRE", "CENTERED", "CENTRED", "PSN", "POSITION", "POINT", "COORD", ":", ",", "-", "(", ")",
]

const compass_words: [Str] = [
  "N", "NNE", "NE", "ENE", "E", "ESE", "SE", "SSE", "S", "SSW", "SW", "WSW", "W", "WNW", "NW",
  "NNW", "NORTH", "NORTHEAST", "EAST", "SOUTHEAST", "SOUTH", "SOUTHWEST", "WEST", "NORTHWEST",
]

pub fn read(description: Str) -> Area fails Problem {
  pieces = split(tokens.split(description))
  var places = List<Size>(), lengths = List<Size>()
  for at, piece in pieces {
    if piece is :place(_) { places.push(at) }
    if piece is :length(_) and not is_from_landmark(pieces, at) { lengths.push(at) }
  }

  match (places.size, lengths.size) {
    (0, _) => fail :unreadable_boundary("it has no coordinates")
    (1, 1) => :disc(read_disc(pieces, places[0], lengths[0]))
    (1, _) => fail :unreadable_boundary("a center needs exactly one radius")
    (_, 0) => :polygon(read_corners(pieces, places[0], places[places.size - 1]))
    else => fail :unreadable_boundary("it has several positions and also a distance")
  }
}

fn split(all: [Token]) -> List<Piece> fails Problem {
  var pieces = List<Piece>(), at = 0
  while at < all.size {
    if coordinates.position_at(all, at) is some((place, next)) {
      pieces.push(:place(place))
      at = next
    } else if coordinates.is_position_like(all, at) {
      fail :unreadable_boundary("{all[at].text}{text_at(all, at + 1)} isn't in a valid position")
    } else if is_number_at(all, at) and metres_in_unit(all, at + 1) is some(unit) {
      length = read_length(all, at, unit)
        else fail :unreadable_boundary("{all[at].text}{all[at + 1].text} isn't a clear distance")

      pieces.push(:length(length))
      at += 2
    } else {
      pieces.push(if is_number_at(all, at) { :number } else { :word(all[at].text) })
      at += 1
    }
  }

  pieces
}

// Returns none unless there's a unit of distance at this token. "300M AGL" is a height.
fn metres_in_unit(all: [Token], at: Int) -> Int? {
  match text_at(all, at) {
    "NM" | "NAUTICAL" => metres_per_mile
    "KM" | "KILOMETRES" | "KILOMETERS" => 1000
    "M" | "METRES" | "METERS" if text_at(all, at + 1) is not "AGL" | "ASFC" | "AMSL" | "MSL" => 1
    else => none
  }
}

// Rounds up to the metre. Refuses "1 500M", "1.500M" and "1/2NM", which would be misread.
fn read_length(all: [Token], at: Size, unit: Int) -> Metres? {
  number = all[at]
  if unit == 1 and number.text.has('.') { return none }
  if is_number_at(all, at - 1) and number.text.size == 3 { return none }
  if number.is_attached and text_at(all, at - 1) is "." | "/" { return none }
  Metres.of((try (try coordinates.thousandths(number.text)).checked_mul(unit)).ceil_div(1000))
}

fn word_at(pieces: [Piece], at: Int) -> Str {
  if pieces.get(at) is some(:word(word)) { word } else { "" }
}

fn skip_words(pieces: [Piece], from: Int, words: [Str], step: Int = 1) -> Int {
  var at = from
  while words.has(word_at(pieces, at)) { at += step }
  at
}

// "5NM NE OF GUARDA" only says where the fire is. But if its phrase runs on into a position, as in
// "5NM NE OF THE FIRE AT", it may move the area.
fn is_from_landmark(pieces: [Piece], length: Size) -> Bool {
  of = skip_words(pieces, length + 1, compass_words)
  if of == length + 1 or word_at(pieces, of) != "OF" { return false }

  name = skip_words(pieces, of, circle_words)
  pieces[name..].first_where(ends_phrase) is not some(:place(_))
}

fn ends_phrase(piece: Piece) -> Bool {
  match piece {
    :place(_) | :length(_) => true
    :word(word) => word is "." | "," | ":" | "AREA" or radius_words.has(word)
    :number => false
  }
}

fn read_disc(pieces: [Piece], place: Size, length: Size) -> Disc fails Problem {
  (:place(center), :length(radius_metres)) = (pieces[place], pieces[length]) else {
    panic("the caller found these pieces")
  }

  (first, last) = (min(place, length), max(place, length))
  phrase = pieces[max(first - 3, 0)..min(last + 2, pieces.size)]
  is_radius = phrase.any(piece => piece is :word(word) and radius_words.has(word))
  if not is_radius or skip_words(pieces, first + 1, circle_words) != last {
    fail :unreadable_boundary("a circle is written as 5NM RADIUS CENTRED ON its position")
  }

  if radius_metres == 0 { fail :unreadable_boundary("its radius is zero") }
  Disc { center, radius_metres }
}

fn read_corners(pieces: [Piece], first: Size, last: Size) -> List<Position> fails Problem {
  var corners = List<Position>()
  for piece in pieces[first..last + 1] {
    match piece {
      :place(corner) => corners.push(corner)
      :word(word) if joiners.has(word) => {}
      else => fail :unreadable_boundary("its positions aren't one unbroken list of corners")
    }
  }

  if corners.first() == corners.last() {
    _ = corners.pop()
  } else if may_go_on(pieces, first, last) {
    fail :unreadable_boundary("it may go on past its corners, so end it with the first one")
  }

  if Set.of(corners).size < 3 { fail :unreadable_boundary("it has fewer than three corners") }
  corners
}

// Whether a list that isn't closed may have more to it, such as a border to follow, or a corner
// that's given as a name or as bare numbers.
fn may_go_on(pieces: [Piece], first: Size, last: Size) -> Bool {
  after = skip_words(pieces, last + 1, joiners)
  before = skip_words(pieces, first - 1, joiners, step: -1)
  is_closed_in_words = [0, 1, 2].map(i => word_at(pieces, after + i)) == ["POINT", "OF", "ORIGIN"]
  has_loose_joiner = (first > 0 and pieces[first..last].has(pieces[first - 1]))
    or (last + 1 < pieces.size
      and pieces[first..last].has(pieces[last + 1])
      and not is_closed_in_words)

  has_loose_joiner
    or pieces.get(before) is some(:number)
    or pieces.get(after) is some(:number)
    or pieces.any(piece => piece is :word(word) and path_words.has(word))
}

// Writes an area in words that `read` turns back into the same area.
pub fn write(area: Area) -> Text {
  match area {
    :polygon(corners) => {
      closed =
        corners.map(coordinates.full_text) + corners.first_items(1).map(coordinates.full_text)
      "AREA BOUNDED BY {closed.join(" - ")}"
    }
    :disc(disc) => "AREA OF {length_text(disc.radius_metres)} RADIUS CENTRED ON {coordinates.full_text(disc.center)}"
  }
}

fn length_text(metres: Metres) -> Text {
  if metres % metres_per_mile == 0 { "{metres / metres_per_mile}NM" } else { "{metres}M" }
}
