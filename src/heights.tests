import ../airspace
import ./answers { redraft }
import ./height_words { read_height }
import ./samples { Sample, full, mountain }

fn height(text: Str) -> Height { read_height(text) else panic("not a height: {text}") }

fn band(lower: Str, upper: Str, ground: Ground? = none) -> (Int, Int)? {
  found = try band_for(height(lower), height(upper), ground)
  (found.lower, found.upper)
}

fn problems(
  levels: (Level, Level),
  lower: Str,
  upper: Str,
  ground: Ground? = none,
) -> List<Problem> {
  check(Band { lower: levels.0, upper: levels.1 }, height(lower), height(upper), ground)
}

test "the band is rounded outward" {
  expect band("SFC", "5000FT AMSL") == (0, 50)
  expect band("1099FT AMSL", "5001FT AMSL") == (10, 51)
  expect band("762M AMSL", "1524M AMSL") == (25, 50)
  expect band("761M AMSL", "1525M AMSL") == (24, 51)
  expect band("FL065", "UNL") == (65, 999)
}

test "a floor stands on the lowest ground, and a ceiling on the highest" {
  expect band("500FT AGL", "3000FT AGL", mountain) == (24, 96)
  expect band("SFC", "3000FT AGL", mountain) == (0, 96)
  expect band("10FT AGL", "500FT AGL", Ground { lowest: -50, highest: 0, unit: :feet }) == (0, 5)
}

test "a band that's too narrow is reported" {
  expect problems((10, 50), "1000FT AMSL", "5000FT AMSL") == []
  expect problems((11, 49), "1000FT AMSL", "FL050") == [:floor_not_covered, :ceiling_not_covered]
  expect problems((0, 998), "SFC", "UNL") == [:ceiling_not_covered]
  expect problems((0, 30), "SFC", "3000FT AGL", mountain) == [:ceiling_not_covered]
  expect problems((20, 96), "SFC", "3000FT AGL", mountain) == [:floor_not_covered]
}

test "the ground is asked for, and never guessed" {
  expect band("SFC", "3000FT AGL") is none
  expect problems((0, each(1, 30, 998)), "SFC", "3000FT AGL") == [:needs_ground]
  expect problems((10, 50), "SFC", "FL050") == [:needs_ground]
  expect problems((0, 999), "9000FT AGL", "1000FT AMSL") == [:needs_ground]
  expect problems((0, 999), "SFC", "3000FT AGL") == []
  expect problems((0, 50), "SFC", "5000FT AMSL") == []
}

test "a height above ground is only judged with the ground" {
  sample = Sample { ..full, upper: "3000FT AGL" }
  expect airspace.check(sample.parsed(), none) == [:needs_ground]
  expect airspace.check(sample.parsed(), mountain) == [:ceiling_not_covered]
  expect airspace.check(sample.parsed(), Ground { ..mountain, highest: 1981 }) == []
}

test "a draft above ground needs the ground" {
  sample = Sample { ..full, upper: "3000FT AGL" }
  expect redraft(sample) fails :needs_ground
  expect redraft(sample, mountain) == Sample { ..sample, band: "000/096" }.text()
}

test "limits that meet or cross are reported" {
  expect problems((0, 999), "FL050", "5000FT AMSL") == [:limits_cross]
  expect problems((0, 999), "400M AGL", "1000FT AGL") == [:limits_cross]
  expect problems((0, 999), "UNL", "UNL") == [:limits_cross]
  expect problems((0, 50), "SFC", "5000FT AMSL", mountain) == [:limits_cross]
  expect problems((0, 999), "4000FT AMSL", "1000FT AGL", mountain) == [:limits_cross]
}

test "a calculated band passes the check, and a narrower one doesn't" (
  lower: Height,
  upper: Height,
  ground: Ground?,
) {
  found = band_for(lower, upper, ground) else return
  expect floor_problem(found.lower, lower, ground) is none
  expect ceiling_problem(found.upper, upper, ground) is none
  if found.upper > 0 {
    expect ceiling_problem(found.upper - 1, upper, ground) is not none
  }

  if found.lower < 999 and lower is not :surface {
    expect floor_problem(found.lower + 1, lower, ground) is not none
  }
}
