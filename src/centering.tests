import ./answers { expect_passes, no_boundary, reason, refusal }
import ./boundary { read }
import ./sample_areas { Letter, a, disc_at_a, fire, namings, word_of }
import ./samples { Sample }

test "a radius around another place isn't put around the position" {
  expect read("FIRE AT {a}, 5NM RADIUS CENTRED ON GUARDA") fails :unreadable_boundary(_)
}

test "a radius that follows its position is measured from that position" (letters: [Letter; 9]) {
  given = "{a}{each(" RADIUS 5NM", ", 5NM RADIUS")}"
  from = each("OF", "FROM", "AROUND", "CENTRED ON", "CENTERED AT")
  expect read("{given} {from} {each("", "THE ")}{word_of(letters)}") fails :unreadable_boundary(_)
  expect read("{given} {from} {each("IT", "THIS POINT", "THE FIRE")}") == disc_at_a(9260)
  expect read("{given} FROM SFC TO FL050") == disc_at_a(9260)
}

type Filler = Int where 0 <= it < 10

// None of these ends a sentence, or says where the center is.
const fillers: [Str] = [
  "", ",", ";", " -", " CIRCLE", " (SEIA)", " (S. ROMAO)", " UP TO FL050", " SFC-3000FT AGL,",
  ", DUE TO FIRE,",
]

const leading_centers: [Str] = ["{a} RADIUS 5NM", "{a}, 5NM RADIUS"]

test "the rest of a radius's sentence can name its own position, and no other center" (
  picks: [Filler; 2],
  letters: [Letter; 12],
) {
  given = each(leading_centers) + picks.map(pick => fillers[pick]).join("")
  naming = each(" @", ", @", " (@)", " [@]").replace("@", each(namings))
  for other in [word_of(letters), "THE {word_of(letters)}"] {
    expect read(given + naming.replace("#", other)) fails :unreadable_boundary(_)
    expect read("{given}.{naming.replace("#", other)}") == disc_at_a(9260)
  }

  for own in ["IT", "THE FIRE", "THIS POINT"] {
    expect read(given + naming.replace("#", own)) == disc_at_a(9260)
  }
}

test "a center that's named after the fire, or by a grid reference, is another one" {
  rest = each(
    " AROUND THE FIRE, CENTRED ON GUARDA",
    " AROUND THE FIRE AT GUARDA",
    " AROUND THE CENTRE (OF GUARDA)",
    " AROUND THE CENTRE IN GUARDA",
    " IS CLOSED AROUND GUARDA",
    "... CENTRED ON GUARDA",
    ", CENTRED ON (GUARDA)",
    ", CENTRED ABOVE GUARDA",
    ", CENTRED AROUND GUARDA",
    ", CENTRED ON 29TNE7100090000",
  )
  expect read("{each(leading_centers)}{rest}") fails :unreadable_boundary(_)
}

test "a time, a height, a landmark or an office after a radius is no center" {
  rest = each(
    ", FROM 0600 TO 2100",
    " UP TO FL050 FROM SUNRISE TO SUNSET",
    " (FROM AUG 13)",
    ", FROM GROUND LEVEL TO UNL",
    " AROUND THE FIRE AT 3000FT AGL",
    " AROUND THE FIRE AT ALL TIMES",
    " AROUND THE FIRE AT OR BELOW FL050",
    " CENTRED AROUND THE FIRE",
    ", CENTRED OVER THE FIRE",
    " AROUND THE FIRE IN SERRA DA ESTRELA IS CLOSED",
    " AROUND THE CENTRE OF THE FIRE",
    ", CENTRED ON THE ABOVE POSITION",
    ", 12KM SOUTH OF GUARDA",
    " (MUNICIPALITY OF MANTEIGAS)",
    ", NEAR THE CENTRE OF MANTEIGAS",
    ", INFO FROM LISBOA CONTROL CENTRE ON 123.45",
  )
  expect read("{each(leading_centers)}{rest}") == disc_at_a(9260)
}

test "a circle around a named place isn't drafted around the fire" {
  radius = each(
    "RADIUS 3NM, CENTRED ON GUARDA",
    "RADIUS 3NM (CENTRED ON GUARDA)",
    "3NM RADIUS CIRCLE CENTRED ON GUARDA",
    "RADIUS 3NM AROUND THE CENTRE OF GUARDA",
  )
  expect refusal(Sample { area: "{fire} {radius}" }) is :unreadable_boundary(_)
}

test "a circle around the fire may say so" {
  more = each("", " (MANTEIGAS)", " AROUND THE FIRE", " FROM THIS POINT")
  expect_passes(Sample { area: "{fire} RADIUS 3NM{more}" })
}

test "a vague word or a time is only taken for a name straight after the radius" {
  area = "{fire} RADIUS 3NM"
  phrase = each("AROUND THE AREA", "FROM SUNRISE TO SUNSET")
  expect_passes(Sample { area, more: ", {phrase}" })
  expect reason(Sample { area, more: each(" {phrase}", ", AROUND THE ZONE") })
    == "{no_boundary} a circle is written as 5NM RADIUS CENTRED ON its position"
}
