test "heights are read in their usual spellings" {
  expect read_height(each("SFC", "GND", "gnd")) == :surface
  expect read_height(each("FL095", "FL 95")) == :flight_level(95)
  expect read_height(each("500FT AGL", "500 FT  ASFC"))
    == :above_ground(Measure { amount: 500, unit: :feet })
  expect read_height(each("900M AMSL", "900M MSL", "900MAMSL"))
    == :above_sea(Measure { amount: 900, unit: :metres })
}

test "a height with no reference or no unit is refused" {
  expect read_height(each("", "5000FT", "5000 AMSL", "FL1000", "-5FT AGL", "1 500FT AGL")) is none
}

test "a height reads back as it was written" (written: Height) {
  expect read_height("{written}") == written
}
