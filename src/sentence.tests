import ./answers { expect_passes, no_boundary, reason }
import ./sample_areas { fire, near_corners }
import ./samples { Sample }

test "a full stop in brackets doesn't matter to a list, and a run of dots doesn't end it" {
  area = near_corners.join(" - ")
  expect_passes(Sample { area, more: " (S. ROMAO)" }, circle: "4015N00734W002")
  expect reason(Sample { area, more: " ..." })
    == "{no_boundary} it may go on past its corners, so end it with the first one"
}

test "a full stop in brackets doesn't end a radius's sentence" {
  expect reason(Sample { area: "{fire} RADIUS 3NM (APRX.), CENTRED ON GUARDA" })
    == "{no_boundary} a circle is written as 5NM RADIUS CENTRED ON its position"
}

test "an abbreviation's full stop hides the words before it from a landmark" {
  expect_passes(Sample { more: " UP TO APRX. 10NM NE OF GUARDA" })
  expect reason(Sample { more: " UP TO APRX 10NM NE OF GUARDA" })
    == "{no_boundary} a distance may enlarge it, unless it's like (5NM NE OF GUARDA)"
}
