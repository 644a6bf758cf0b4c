import ./answers { findings }
import ./sample_hours { friday, hours_with, night }
import ./samples { Sample, full, valid }

test "hours outside the validity are reported" {
  dated = night(:dates(friday, friday + 1))
  expect check(hours_with([dated], valid("2708132200", "2708150200"))) == []
  expect check(hours_with([dated], valid("2708132201", "2708150200")))
    == [:hours_not_covered(dated)]
  expect check(hours_with([dated], valid("2708132200", "2708142359")))
    == [:hours_not_covered(dated)]
  expect "{dated}" == "2027-08-13 to 2027-08-14 2200-0200"

  monday = night(:weekdays(0, 0))
  expect check(hours_with([night(:daily), monday], valid("2708132300", "2708150000")))
    == [:hours_not_covered(monday)]
  expect check(hours_with([dated], valid("2708132200", each("2708132200", "2708122200"))))
    == [:empty_validity]
}

test "a dated night has to end within the validity" {
  expect findings(Sample { ..full, schedule: "AUG 14 15 2200-0200" })
    == ["B) and C) don't cover 2027-08-15 2200-0200 in D)"]
}
