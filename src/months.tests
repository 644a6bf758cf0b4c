import ./answers { daytime, expect_passes, no_schedule, reason, refusal }
import ./sample_hours { DayOfAugust, august, new_year }
import ./samples { Sample, valid }
import ./schedule
import ./timetable { Days }
import ./validity { Validity }

fn late_august(schedule: Str) -> Sample {
  Sample { start: "2708130000", end: "2708312359", schedule }
}

fn around_august(schedule: Str) -> Sample {
  Sample { start: "2707280000", end: "2708032359", schedule }
}

test "a date may leave out a month that isn't in doubt" {
  but_14 = "0813 " + List.filled_by(17, i => "08{15 + i}").join(" ")
  expect_passes(late_august("AUG 13-31 0600-2100 EXC 14"), daytime(but_14))
  expect_passes(
    late_august("0600-2100 EXC AUG 14{each(" ", ", AUG ")}27"),
    daytime(but_14.replace("0827", "")),
  )
  expect_passes(late_august("AUG 13 0600-2100, 14 0800-1200"), [
    ("08130600", "08132100"),
    ("08140800", "08141200"),
  ])

  expect_passes(
    around_august("JUL 28-AUG 03 0600-2100 EXC JUL 30 31 AUG 02"),
    daytime("0728 0729 0801 0803"),
  )
  expect_passes(around_august("JUL 28 30 AUG 02 0600-2100"), daytime("0728 0730 0802"))
}

test "a date with no month is refused if the validity has two" {
  expect schedule.read("05 0800-1200", new_year) fails :unreadable_schedule(_)
}

test "a month carries on into the next group" {
  expect_passes(around_august("JUL 28 0600-2100, 30 0800-1200, AUG 02 0600-2100"), [
    ("07280600", "07282100"),
    ("07300800", "07301200"),
    ("08020600", "08022100"),
  ])
}

test "each way of lacking a month has its own reason" {
  expect reason(around_august("0600-2100 EXC 30"))
    == "{no_schedule} expected a month before the date, and found 30"
  expect reason(around_august("JUL 28-AUG 03 0600-2100 EXC 30"))
    == "{no_schedule} dates after EXC need a month, since the validity has more than one"
  expect reason(around_august("JUL 28-AUG 03 0600-2100 EXC 30 AUG 02"))
    == "{no_schedule} a list of dates that names a month has to begin with one"
}

test "a year isn't read as a date, even once a month has been named" {
  schedule = each(
    "AUG 13-31 0600-2100 EXC 14 AUG 27",
    "AUG 13-31 0600-2100 EXC 14AUG27",
    "AUG 13 0600-2100, 14 AUG 27 0600-2100",
  )
  expect refusal(late_august(schedule)) is :unreadable_schedule(_)
}

test "a month before EXC only applies after it if the validity has no other" {
  expect schedule.read("AUG 13-20 H24 EXC 14", august)
    == schedule.read("AUG 13-20 H24 EXC AUG 14", august)
  expect schedule.read("DEC 30-JAN 04 H24 EXC 02", new_year) fails :unreadable_schedule(_)
}

test "dates that are left out need their month if the validity has two" {
  sample = Sample {
    start: "2708300000",
    end: "2709022359",
    schedule: "0600-2100 EXC AUG 31-SEP 01",
  }

  expect_passes(sample, [("08300600", "08302100"), ("09020600", "09022100")])
  expect refusal(Sample { ..sample, schedule: "0600-2100 EXC 31" }) is :unreadable_schedule(_)
}

test "dates after EXC don't borrow a month if the validity has two" {
  expect refusal(around_august("JUL 28-AUG 03 0600-2100 EXC {each("30", "02")}"))
    is :unreadable_schedule(_)
}

type Lead = Int where 0 <= it < 6

const date_leads: [Str] = [" ", ", ", "-", " JUL ", " AUG ", "-AUG "]

fn left_out_by(text: Str, validity: Validity) -> List<Days>? {
  schedule.read(text, validity).left_out catch :unreadable_schedule(_) { none }
}

fn days_at_noon(text: Str, validity: Validity) -> List<Days>? {
  timetable = schedule.read("{text} 1200-1300", validity) catch :unreadable_schedule(_) {
    return none
  }

  timetable.slots.filter(slot => slot.start == :clock(720)).map(slot => slot.days)
}

test "dates mean what they would alone, unless they're bare days that carry on a month" (
  first: DayOfAugust,
  more: [(Lead, DayOfAugust); 2],
) {
  rest = more[..each(0..=2)].map(((lead, day)) => "{date_leads[lead]}{day}").join("")
  list = "{each("", "JUL ", "AUG ")}{first}{rest}"
  (validity, before) = each(
    (august, "AUG 13-31"),
    (valid("2707280000", "2708032359"), "JUL 28"),
    (valid("2707280000", "2708032359"), "JUL 28-AUG 03"),
  )

  expect left_out_by("{before} H24 EXC {list}", validity) == left_out_by("H24 EXC {list}", validity)

  has_month = list.contains("JUL") or list.contains("AUG")
  alone = if has_month { list } else { "{if before == "JUL 28" { "JUL" } else { "AUG" }} {list}" }
  expect days_at_noon("{before} H24, {list}", validity) == days_at_noon(alone, validity)
}
