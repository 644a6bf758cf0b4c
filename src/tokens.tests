fn texts(text: Str) -> List<Text> { split(text).map(token => token.text) }

test "numbers, words and marks come apart" {
  expect texts("wi 2,5NM of 4015N00735W.")
    == ["WI", "2.5", "NM", "OF", "4015", "N", "00735", "W", "."]
  expect texts("1.2.3 4, 5") == ["1.2", ".", "3", "4", ",", "5"]
  expect texts("SERTÃ\u{a0}–\r\n40º") == ["SERTÃ", "-", "40", "º"]
  expect split("5NM N").map(token => token.is_attached) == [false, true, false]
}
