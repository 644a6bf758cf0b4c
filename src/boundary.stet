// Finds the area in the free text of E). It's a list of corners, or one center with a radius.
//
// The harm here is to read a smaller area than the writer meant. So every position and every
// distance in the text has to be accounted for, or else the text is refused.

import ./area { Area, Disc }
import ./centering
import ./continuation { corner_joiners }
import ./coordinates
import ./earth { Metres, Position, metres_per_mile }
import ./landmark
import ./problem { Problem }
import ./prose { Piece, has_any, radius_words, skip_words, word_at }
import ./tokens { Token }
import ./wording { least_bare_metres }

// The words that may come between a center and its radius.
const circle_words: [Str] = [
  "RADIUS", "RDO", "AROUND", "OF", "FROM", "ON", "AT", "IN", "WITH", "A", "THE", "CIRCLE", "CENTER",
  "CENTRE", "CENTERED", "CENTRED", "PSN", "POSITION", "POINT", "COORD", ":", ",", "-", "(", ")",
]

// Each position in the text is a corner of the area or its center, and the area has no others.
pub spec fn has_every_position(area: Area, all: [Token]) -> Bool {
  every place: Position { is_part(area, place) == wording.is_written(all, place) }
}

spec fn is_part(area: Area, place: Position) -> Bool {
  match area {
    :polygon(corners) => corners.has(place)
    :disc(disc) => disc.center == place
  }
}

// Each distance is the area's radius, or else it's from a landmark.
pub spec fn has_every_distance(area: Area, pieces: [Piece]) -> Bool {
  every at in 0..pieces.size { is_accounted_for(area, pieces, at) }
}

spec fn is_accounted_for(area: Area, pieces: [Piece], at: Size) -> Bool {
  :length(length) = pieces[at] else return true
  if not landmark.has_direction(pieces, at) {
    return area is :disc(disc) and length == :metres(disc.radius_metres)
  }

  landmark.only_locates(pieces, at, pieces[..at].any(piece => piece is :place(_)))
}

pub fn read(description: Str) -> Area fails Problem {
  claim if succeeds { has_every_position(result, tokens.split(description)) }
  claim if succeeds {
    has_every_distance(result, wording.split(tokens.split(description)))
  }

  read_pieces(wording.split(tokens.split(description)))
}

fn read_pieces(pieces: [Piece]) -> Area fails Problem {
  claim if succeeds {
    every place: Position { is_part(result, place) == pieces.has(:place(place)) }
  }

  claim if succeeds {
    every at in 0..pieces.size { is_accounted_for(result, pieces, at) }
  }

  var places = List<Size>(), lengths = List<Size>()
  for at, piece in pieces {
    invariant every i in 0..at {
      if pieces[i] is :place(_) {
        places.size > 0 and places[0] <= i <= places[places.size - 1]
      }
    }

    invariant places.is_empty() == not pieces[..at].any(each => each is :place(_))
    invariant every i in 0..at {
      if pieces[i] is :length(_) {
        if landmark.has_direction(pieces, i) {
          landmark.only_locates(pieces, i, pieces[..i].any(each => each is :place(_)))
        } else {
          lengths.has(i)
        }
      }
    }

    if piece is :place(_) { places.push(at) }
    if piece is not :length(_) { continue }
    if not landmark.has_direction(pieces, at) {
      lengths.push(at)
    } else if not landmark.only_locates(pieces, at, is_after_area: not places.is_empty()) {
      fail :unreadable_boundary("a distance may enlarge it, unless it's like (5NM NE OF GUARDA)")
    }
  }

  match (places.size, lengths.size) {
    (0, _) => fail :unreadable_boundary("it has no coordinates")
    (1, 1) => :disc(read_disc(pieces, places[0], lengths[0]))
    (1, _) => fail :unreadable_boundary("a center needs exactly one radius")
    (_, 0) => :polygon(read_corners(pieces, places[0], places[places.size - 1]))
    else => fail :unreadable_boundary("it has several positions and also a distance")
  }
}

fn read_disc(pieces: [Piece], place: Size, length: Size) -> Disc fails Problem {
  (:place(center), :length(radius)) = (pieces[place], pieces[length]) else {
    panic("the caller found these pieces")
  }

  (first, last) = (min(place, length), max(place, length))
  if not is_called_radius(pieces, place, length)
      or skip_words(pieces, first + 1, circle_words) != last
      or (place < length and centering.names_another(pieces, length)) {
    fail :unreadable_boundary("a circle is written as 5NM RADIUS CENTRED ON its position")
  }

  refuse_more(pieces, skip_words(pieces, last + 1, radius_words) - 1)
  match radius {
    :other_unit => fail :unreadable_boundary("its radius isn't in NM, KM or M")
    :maybe_miles => fail :unreadable_boundary(
      "a radius under {least_bare_metres}M may be a slip, so write NM or METRES"
    )
    :metres(0) => fail :unreadable_boundary("its radius is zero")
    :metres(radius_metres) => Disc { center, radius_metres }
  }
}

// WI only counts before the distance, and AROUND just after it. Elsewhere they may mean something
// else, as in "FIRE AROUND 2KM FROM 4015N00735W".
fn is_called_radius(pieces: [Piece], place: Size, length: Size) -> Bool {
  start = if place < length { place } else { max(length - 3, 0) }
  phrase = pieces[start..min(max(place, length) + 2, pieces.size)]
  has_any(phrase, ["RADIUS", "RDO"])
    or has_any(pieces[start..length], ["WI", "WITHIN"])
    or word_at(pieces, length + 1) == "AROUND"
}

fn read_corners(pieces: [Piece], first: Size, last: Size) -> List<Position> fails Problem {
  claim if succeeds {
    every place: Position {
      result.has(place) == any i in first..last + 1 { pieces[i] == :place(place) }
    }
  }

  var corners = List<Position>()
  for at in first..last + 1 {
    invariant every place: Position {
      corners.has(place) == any i in first..at { pieces[i] == :place(place) }
    }

    match pieces[at] {
      :place(corner) => corners.push(corner)
      :word(word) if corner_joiners.has(word) => {}
      else => fail :unreadable_boundary("its positions aren't one unbroken list of corners")
    }
  }

  if corners.first() == corners.last() {
    _ = corners.pop()
  } else if has_a_loop(corners) {
    fail :unreadable_boundary("it seems to have more than one list of corners")
  } else if continuation.has_loose_end(pieces, first, last) {
    fail :unreadable_boundary("it may go on past its corners, so end it with the first one")
  }

  refuse_more(pieces, last)
  if Set.of(corners).size < 3 { fail :unreadable_boundary("it has fewer than three corners") }
  corners
}

// Whether a list comes back to a corner that it had left.
fn has_a_loop(take corners: List<Position>) -> Bool {
  corners.dedup()
  Set.of(corners).size < corners.size
}

fn refuse_more(pieces: [Piece], last: Size) fails Problem {
  if continuation.adds_more(pieces, last) {
    fail :unreadable_boundary("the next words may add to it. If not, put a full stop before them")
  }
}

// Writes an area in words that `read` turns back into the same area.
pub fn write(area: Area) -> Text {
  match area {
    :polygon(corners) => {
      closed =
        corners.map(coordinates.full_text) + corners.first_items(1).map(coordinates.full_text)
      "AREA BOUNDED BY {closed.join(" - ")}"
    }
    :disc(disc) => "AREA OF {length_text(disc.radius_metres)} RADIUS CENTRED ON {coordinates.full_text(disc.center)}"
  }
}

fn length_text(metres: Metres) -> Text {
  if metres % metres_per_mile == 0 { return "{metres / metres_per_mile}NM" }
  if metres < least_bare_metres { "{metres} METRES" } else { "{metres}M" }
}
