import ./src/samples { estrela, estrela_with }

test "a parsed notice gives its area and its periods" {
  request = parse(estrela).request
  expect describe_area(read_area(request.description))
    == "AREA BOUNDED BY 401500N 0073500W - 402000N 0072500W - 401000N 0072000W - 401500N 0073500W"
  expect active_periods(request).map(period => period.end - period.start)
    == [60, 900, 240, 900, 240, 900, 60]
}

const mountain = Ground { lowest: 600, highest: 1993, unit: :metres }

fn findings(text: Str, ground: Ground? = none) -> List<Text> {
  check(parse(text), ground).map(explain)
}

test "a sound notice has no findings" {
  expect findings(estrela) == []
  expect findings(estrela, mountain) == []
}

test "each corner outside the circle is named" {
  expect findings(estrela_with("W007", "W006")) == [
    "the corner 401500N 0073500W is 384 m outside the circle in Q)",
    "the corner 402000N 0072500W is 349 m outside the circle in Q)",
    "the corner 401000N 0072000W is 1277 m outside the circle in Q)",
  ]
}

test "a circular area has to fit with its whole radius" {
  corners = "401500N 0073500W - 402000N 0072500W - 401000N 0072000W - 401500N 0073500W"
  expect findings(estrela_with(corners, "7NM RADIUS OF 401400N 0072700W")) == []
  expect findings(estrela_with(corners, "13KM RADIUS OF 401400N 0072700W"))
    == ["the area in E) reaches 36 m outside the circle in Q)"]
}

test "a height above ground is only judged with the ground" {
  text = estrela_with("9500FT AMSL", "3000FT AGL")
  expect check(parse(text), none) == [:needs_ground]
  expect check(parse(text), mountain) == [:ceiling_not_covered]
  expect check(parse(text), Ground { ..mountain, highest: 1981 }) == []
}

test "a dated night has to end within the validity" {
  expect findings(estrela_with("DAILY 0600-2100 2200-0200", "AUG 14 15 2200-0200"))
    == ["B) and C) don't cover 2027-08-15 2200-0200 in D)"]
}

test "an unreadable field is reported, and the others are still checked" {
  text = estrela_with("402000N", "40200N").replace("/095/", "/090/").replace("0600-2100", "SR-SS")
  expect findings(text) == [
    "the boundary in E) can't be read: 40200N isn't in a valid position",
    "the upper limit in Q) is below the one in G)",
    "the schedule in D) can't be read: expected hours such as 0800-1800, and found SR",
  ]
}
