import ./heights { Height }

fn found(text: Str) -> List<Text> { limits(text).map(limit => "{limit.side.name} {limit.words}") }

test "a statement is found among any prose" (floor: Height, ceiling: Height) {
  before = each("", "FIRE ", "401500N 0073500W\n", "(", "AUG 13, ", "0600-2100 ", "UP TO 4 ACFT ")
  after = each("", ".", ")", ", 2 ACFT", "\n0600-2100", " TO PROTECT CREWS")
  joiner = each(" TO ", " to\n", "-", " - ", "–", " — ", "−", "‑", "--", "/", " / ")
  expect found("{before}{floor}{joiner}{ceiling}{after}") == ["floor {floor}", "ceiling {ceiling}"]
  expect found("{before}UP TO {ceiling}{after}") == ["ceiling {ceiling}"]
}

test "a height is found in every spelling that F) and G) allow" (amount: heights.Level) {
  (gap, other_gap) = (each("", " "), each("", " \n"))
  written = each(
    each("SFC", "gnd", "UNL"),
    "fl{gap}{amount}",
    "{amount}{gap}{each("FT", "m")}{other_gap}{each("AGL", "asfc", "AMSL", "MSL")}",
  )

  height = read_height(written) else panic("not a height: {written}")
  expect limits("up to {written}. {written}/{written}").map(limit => read_height(limit.words))
    == List.filled(3, some(height))
}

test "every statement is found, even where two share a height" {
  expect found("UP TO FL040. SFC/FL050/FL200, AND UP TO UNL") == [
    "ceiling FL040", "floor SFC", "ceiling FL050", "floor FL050", "ceiling FL200", "ceiling UNL",
  ]
}

test "a unit may be spelled out" {
  expect found("900 METRES AGL TO 9000 FEET AMSL") == ["floor 900M AGL", "ceiling 9000FT AMSL"]
}

test "a height that F) would refuse isn't passed over" {
  bad = each(
    "9000FT",
    "9000 FEET",
    "FL1000",
    "100000FT AMSL",
    "9,000FT AMSL",
    "10 000FT AMSL",
    "10'000 FT AGL",
  )

  text = each("UP TO {bad}", "SFC-{bad}", "{bad} TO FL050", "{bad}/{bad}")
  expect limits(text).any(limit => read_height(limit.words) is none)
}

test "other heights are prose" {
  text = each(
    "DROPS AT 300M AGL OR 900FT",
    "BETWEEN FL100 AND FL200",
    "FL100 FL200",
    "UP TO 4 ACFT, UP TO 2100 UTC, UP TO",
    "BACKUP TO GND",
    "GND/AIR 123.45",
    "CLIMB TO FL100 - CALL LISBOA",
    "1000-9000FT AMSL",
  )

  expect found(text) == []
}
