import ./earth { Position }
import ./samples { circle_and, estrela, estrela_with }

test "every field is read" {
  notice = read(estrela)
  expect notice.band == Band { lower: 0, upper: 95 }
  expect notice.circle == Circle {
    center: Position { latitude: 144_840_000, longitude: -26_820_000 },
    radius_miles: 7,
  }

  request = notice.request
  expect request.heading == Heading { number: "D1234/27" }
  expect request.coding
    == Coding { region: "LPPC", code: "QRTCA", traffic: "IV", purpose: "BO", scope: "W" }
  expect request.locations == "LPPC"
  expect request.validity == Validity { start: 30_301_980, end: 30_306_180, is_estimated: true }
  expect request.schedule == "DAILY 0600-2100 2200-0200"
  expect request.description.starts_with("FIRE") and request.description.ends_with("0073500W.")
  expect (request.lower, "{request.upper}") == (:surface, "9500FT AMSL")
}

test "a notice is written as it was read" {
  text = each(
    estrela_with("NOTAMN", "NOTAMN"),
    estrela_with("NOTAMN", "NOTAMR D1200/27"),
    estrela_with("D1234/27 ", ""),
    estrela_with("D) DAILY 0600-2100 2200-0200\n", ""),
    estrela_with(" EST\n", "\n"),
  )

  expect write(read(text)) == text
}

test "spacing doesn't matter" {
  text = each(estrela_with("IV/BO/W/", "IV/BO /W /"), estrela_with(" EST\n", "EST "))
  expect read(text.replace("\n", "\r\n")) == read(estrela)
}

test "a bad field is named" {
  expect read(estrela_with("NOTAMN", each("NOTAMR", "NOTAMC D1200/27"))) fails :bad_field(:heading)
  expect read(estrela_with("D1234", each("D12X4", "11234"))) fails :bad_field(:heading)
  expect read(estrela_with("A) LPPC", "A) LISBOA")) fails :bad_field(:locations)
  expect read(estrela_with("2708130100", "2708320100")) fails :bad_field(:start)
  expect read(estrela_with("2708152300 EST", "PERM")) fails :bad_field(:end)
  expect read(estrela_with("SFC", "500FT")) fails :bad_field(:lower)
  expect read(estrela + estrela) fails :bad_field(:upper)
}

test "a bad summary is refused" {
  (before, after) = each(
    ("W007", "W"),
    ("W007", "W07"),
    ("W007", "W7.5"),
    ("4014N00727W", "401430N0072700W"),
    ("4014N00727W", "401430N00727W"),
    ("4014N00727W", "4060N00727W"),
    ("/095/", "/95/"),
    ("/IV/", "//"),
    ("QRTCA", "RTCA"),
  )

  expect read(estrela_with(before, after)) fails :bad_field(:summary)
}

type Scrap = Int where 0 <= it < 7

// A cut after some of these leaves what looks like the end of a notice.
const scraps: [Str] = [" (", ")", " (SECTOR F)", " (SECTOR G)", " F) SFC", " G) FL010)", " FL020)"]

test "no notice in brackets is read once its end is cut off" (picks: [Scrap; 4], upper: Height) {
  prose = each("", picks.map(pick => scraps[pick]).join(""))
  whole = each("", "\r\n ") + circle_and(prose).replace("5000FT AMSL", "{upper}{each("", "\n")}")
  _ = read(whole) catch _ {
    expect not prose.is_empty()
    return
  }

  for size in 0..whole.size { expect read(whole[..size]) fails _ }
}

test "a notice that has lost its bracket keeps any other reason for being refused" {
  expect read(estrela_with("AMSL)", "AMS")) fails :bad_field(:upper)
  expect read(estrela_with("AMSL)", "AMSL").replace("A) LPPC", "A) LP")) fails :bad_field(
    :locations
  )
  expect read(estrela_with(" G) 9500FT AMSL)", "")) fails :missing_field(:upper)
}
