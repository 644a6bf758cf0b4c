import ./src/samples { estrela }

test "a parsed notice gives its area and its periods" {
  request = parse(estrela).request
  expect describe_area(read_area(request.description))
    == "AREA BOUNDED BY 401500N 0073500W - 402000N 0072500W - 401000N 0072000W - 401500N 0073500W"
  expect active_periods(request).map(period => period.end - period.start)
    == [60, 900, 240, 900, 240, 900, 60]
}
