import ./sample_hours { friday }

test "times are read strictly" {
  expect read_stamp("2708130630") == friday * 1440 + 390
  expect read_stamp("2712312400") == read_stamp("2801010000")
  expect read_stamp(each("2702290000", "2713010000", "2708132401", "2708131260", "270813063"))
    is none
  expect read_stamp(each("9912312400", "+708130630", "27081300630", "27081306é")) is none
}

test "a time reads back as it was written" (minute: Minute) {
  expect read_stamp(stamp_text(minute)) == minute
}
