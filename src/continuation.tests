import ./answers { expect_passes, no_boundary, reason, refusal }
import ./area { Area }
import ./boundary { read }
import ./heights { Height }
import ./sample_areas { Letter, a, b, c, circle, closed, fire, namings, triangle, word_of }
import ./samples { Sample }

// The ends of a list of corners

test "a list that isn't closed can't have a loose end" {
  text = each("403000 {a} {b} {c}", "{a} {b} {c} 403000", "{a} - {b} - {c} -")
  expect read(text) fails :unreadable_boundary(_)
}

// Any word at all could be a corner's name, or say how the last side runs.
test "a list that isn't closed is only read if its sentence ends there" (letters: [Letter; 5]) {
  word = word_of(letters)
  list = [a, b, c].join(each(" ", " - ", ", ", " TO ")) + each("", " (SEIA)")
  expect read("{list}{each(" ", " - ", ", ", "; ", "... ")}{word}") fails :unreadable_boundary(_)
  expect read("FROM {word} {each("TO", "AND", "VIA")} {list}") fails :unreadable_boundary(_)
  expect read("{list}{each("", ".", ". FIRE FIGHTING")}") == :polygon(triangle)
}

// The words after any area

test "a boundary that goes on to a named place isn't cut short" {
  expect read("{a} - {b} - {c} TO GUARDA") fails :unreadable_boundary(_)
  expect read("CORRIDOR WI 2NM FROM {a} TO GUARDA") fails :unreadable_boundary(_)
  expect read("{closed} EXTENDED BY 2 LEAGUES") fails :unreadable_boundary(_)
  expect read("{circle} (SECTOR F) AND (G)") fails :unreadable_boundary(_)
}

const areas: [Str] = [
  closed,
  circle,
  "{a} RADIUS 5NM",
  "{a}, 5NM RADIUS",
  "{a} TO {b} TO {c} TO POINT OF ORIGIN",
]

test "no kind of area is read without the words that add to it" {
  link = each("AND", "OR", "&", "TO", "VIA", "THEN", "ALONG", "FOLLOWING", "PLUS", "EXTENDING TO")
  more = "{link} {each("GUARDA", "THE RIVER", "2 LEAGUES", "3000FT TO THE NORTH")}"
  rest = each(" {more}", ", {more}", " - {more}", " ({more})", " (SEIA) {more}")
  expect read("{each(areas)}{rest}") fails :unreadable_boundary(_)
}

test "heights and remarks may follow any kind of area" {
  given = each(areas)
  rest = each(
    " AND UP TO 3000FT AGL",
    " EXTENDING FROM THE SURFACE TO FL050",
    " (SEIA) IS CLOSED TO ALL TFC INCLUDING DRONES",
    ", DUE TO FIRE AND SMOKE",
    ". TO ENTER, CALL LISBOA",
  )

  expect read("{given}{rest}") == read(given)
}

// The words after its center and its heights

type Form = Int where 0 <= it < 8
type Detail = center(Form) | limits(Form, Height, Height)

fn detail_text(detail: Detail) -> Text {
  match detail {
    :center(form) => namings[form].replace("#", ["THE FIRE", "THIS POINT", "IT"][form % 3])
    :limits(form, floor, ceiling) => [
      "UP TO {ceiling}",
      "AND UP TO FL050",
      "EXTENDING FROM THE SURFACE TO {ceiling}",
      "FROM GND UP TO {ceiling}".replace("FT", " FEET").replace("M A", " METRES A"),
      "{floor} TO {ceiling}",
      "{floor}-{ceiling}".replace("M A", "MA"),
      "{floor} − {ceiling}",
      "{floor}/{ceiling}",
    ][form]
  }
}

type Gap = Int where 0 <= it < 5

const gaps: [Str] = [" @", ", @", " - @", " (@)", " (SEIA) @"]

const sequels: [Str] = [
  "AND ALONG THE RIVER TO GUARDA",
  "EXTENDING TO GUARDA",
  "TO GUARDA",
  "OR THE VALLEY",
  "AND 3000FT TO THE NORTH",
  "PLUS 2 LEAGUES",
  "DUE TO FIRE AND SMOKE",
  "IS CLOSED TO ALL TFC",
  "AND UP TO FL100",
  ". TO ENTER, CALL LISBOA",
]

fn area_in(text: Str) -> Area? {
  read(text) catch _ { none }
}

test "its center and its heights don't change what may follow an area" (
  details: [(Gap, Detail); 3],
  gap: Gap,
) {
  (given, sequel) = (each(areas), gaps[gap].replace("@", each(sequels)))
  expected = area_in(given + sequel)

  var text = copy given
  for (before, detail) in details {
    text += gaps[before].replace("@", detail_text(detail))
    expect area_in(text) == read(given)
    expect area_in(text + sequel) == expected
  }
}

test "the rest of a height in another form doesn't add to an area" {
  height = each(
    "FL050 AND BELOW",
    "BETWEEN SFC AND 5000FT",
    "SFC TO UNLIMITED",
    "SFC TO 9000 AMSL",
    "FL100 TO 200",
    "FROM SFC UP TO AND INCLUDING FL050",
  )
  given = each(closed, circle)
  expect read("{given} {height}") == read(given)
}

test "words that add to an area are noticed after other heights, and inside brackets" {
  rest = each(
    "BELOW FL050 AND THE VALLEY",
    "AT FL050 AND ALONG THE RIVER",
    "UP TO 10 000FT AMSL AND THE VALLEY",
    "(UP TO FL050 AND THE VALLEY)",
    "(AROUND THE FIRE NEAR SEIA) UP TO FL050 AND THE VALLEY",
    "CIRCLE CENTRED ON THE FIRE AND THE VALLEY",
    "WITH ITS CENTRE AT THIS POINT AND THE VALLEY",
  )
  expect read("{each(areas)} {rest}") fails :unreadable_boundary(_)
}

test "words that add to a circle aren't hidden by its center or by a height" {
  after_center = each(
    "AROUND THE FIRE AND ALONG THE RIVER TO GUARDA",
    "FROM THIS POINT EXTENDING TO GUARDA",
    "AROUND THE FIRE UP TO FL050 AND ALONG THE RIVER TO GUARDA",
  )
  expect refusal(Sample { area: "{fire} RADIUS 3NM {after_center}" }) is :unreadable_boundary(_)

  after_height = each("UP TO FL050 AND ALONG THE RIVER TO GUARDA", "SFC-FL050, EXTENDING TO GUARDA")
  expect refusal(Sample { more: " {after_height}" }) is :unreadable_boundary(_)
}

test "a height and a remark may follow a circle" {
  expect_passes(Sample { area: "{fire} RADIUS 3NM AROUND THE FIRE AND UP TO FL050" })

  more = each(
    "FROM SFC TO FL050",
    "UP TO FL050 DUE TO FIRE FIGHTING",
    "SFC-FL050. PILOTS ARE REQ TO AVOID THE AREA AND TO CTC LISBOA ACC",
  )
  expect_passes(Sample { more: " {more}" })
}

const may_add = "{no_boundary} the next words may add to it. If not, put a full stop before them"

test "words that add to an area are noticed after a height that isn't read" {
  expect reason(Sample { more: " SFC TO UNLIMITED AND THE VALLEY" }) == may_add
}

test "AND UP TO UNL is refused after an area, though it's harmless" {
  topless = Sample { band: "000/999", more: " AND UP TO UNL", upper: "UNL" }
  expect reason(topless) == may_add
  expect_passes(Sample { ..topless, more: ". AND UP TO UNL" })
}
