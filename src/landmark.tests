import ./boundary { read }
import ./sample_areas { a, circle, closed }

test "a landmark may come before or after the area" {
  given = each(closed, circle)
  text = each(
    "5NM NE OF GUARDA: {given}",
    "DUE TO A FIRE NEAR MANTEIGAS 12KM SW OF GUARDA, {given}",
    "FIRE 5NM NE OF ÉVORA, 3KM SOUTH OF THE TOWN OF AZARUJA. ALL TFC INCLUDING DRONES AVOID {given}",
    "ALL TFC INCLUDING DRONES AVOID {given} (SERRA DA ESTRELA, APRX 5NM NE OF GUARDA)",
    "{given} 5NM NORTH EAST OF CASTELO BRANCO. MAY BE EXTENDED",
    "{given}. FIRE LOCATED 5NM NE OF GUARDA",
  )

  expect read(text) == read(given)
}

test "a distance from the area itself isn't from a landmark" {
  expect read("{circle} EXTENDING 10NM NE OF THE CENTRE") fails :unreadable_boundary(_)
  expect read("{closed} AND UP TO 5NM EAST OF IT") fails :unreadable_boundary(_)

  own = each(
    "IT",
    "THE CENTRE",
    "THE FLAMES",
    "THIS LINE",
    "EASTERN EDGE",
    "AREA",
    "(IT)",
    "A RIDGE",
    "2",
    "",
  )

  given = each(closed, circle)
  expect read(
    each("{given}, 5NM EAST OF {own}", "5NM EAST OF {own}: {given}")
  ) fails :unreadable_boundary(_)
}

test "an area that reaches toward a landmark is refused" {
  given = each(closed, circle)
  text = each(
    "{given} EXTENDING 10NM NE OF GUARDA",
    "{given} SPANNING ABOUT 10NM NE OF GUARDA",
    "{given} AND UP TO 5NM EAST OF GUARDA",
    "{given} AND THE FIRE 5NM EAST OF GUARDA",
    "{given}. EXTENSION: 10NM NE OF GUARDA",
    "{given}. 10NM NE OF GUARDA IS ALSO CLOSED",
    "{given}. 10NM NE OF GUARDA INCLUDED",
    "{given} EXTENDED BY 3000FT",
    "{given}. SCOOPING AT 10NM NE OF GUARDA",
    "UP TO APRX 10NM NE OF GUARDA, {given}",
    "AIRSPACE REACHING 10NM NE OF GUARDA, {given}",
    "5NM N OF GUARDA KM 2 AT {a} RADIUS 2NM",
  )

  expect read(text) fails :unreadable_boundary(_)
}

test "a distance with a direction is never the radius" {
  expect read("FIRE AT {a}, WITHIN 5NM EAST OF {each("IT", "GUARDA")}") fails :unreadable_boundary(
    _
  )
}

test "a center that's offset from its position is refused" {
  expect read("5NM N OF THE FIRE AT {a} RADIUS 2NM") fails :unreadable_boundary(_)
}
