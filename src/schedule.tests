import ./hours { MinuteOfDay }
import ./sample_hours { DayOfAugust, august, new_year, periods_of, shown }
import ./samples { valid }

test "daily hours" {
  expect shown(each("0600-2100", "DAILY 0600-2100", "daily 0600 – 2100 UTC."))
    == ["DAILY 0600-2100"]
  expect shown("0600-1200,1400-2000") == ["DAILY 0600-1200", "DAILY 1400-2000"]

  all_day = each("", "H24", "0000-2359", "0000-2400", "0000-0000")
  expect shown(all_day) == ["DAILY 0000-0000"]
  expect periods_of(all_day) == [hours.Period { start: august.start, end: august.end }]
}

test "hours that cross midnight end on the next day" {
  (text, start, end) =
    each(("2200-0200", 1320, 1560), ("0800-0800", 480, 1920), ("2359-2359", 1439, 2880))
  expect periods_of("AUG 10 {text}")
    == [hours.Period { start: august.start + start, end: august.start + end }]
}

test "a night that's split at 2359 loses no minute" {
  expect periods_of("2200-2359 0000-0200") == periods_of("2200-0200")
}

test "weekdays" {
  expect shown("MON WED 0800-1200, FRI-SUN 2200-0200; DAILY 1300-1400")
    == ["MON 0800-1200", "WED 0800-1200", "FRI to SUN 2200-0200", "DAILY 1300-1400"]
}

test "dates" {
  expect shown(each("AUG 10-12 15 0800-1200", "10-12,15 DAILY 0800-1200"))
    == ["2027-08-10 to 2027-08-12 0800-1200", "2027-08-15 0800-1200"]
  expect shown("DEC 30-JAN 02 2200-0200, 05 0800-1200", new_year)
    == ["2027-12-30 to 2028-01-02 2200-0200", "2028-01-05 0800-1200"]
}

test "a year or a time of day isn't taken for a date" {
  text =
    each("10 AUG 27 0800-1200", "AUG 0010-0012 0800-1200", "AUG 10-0012 0800-1200", "AUG X H24")
  expect read(text, august) fails :unreadable_schedule(_)
}

test "what isn't understood in full is refused" {
  text = each(
    "DAILY 0800-1200 EXC HOL",
    "0800-1200 LOCAL",
    "0800-1200 MON",
    "MON",
    ",",
    "MON AUG 16 0800-1200",
    "FRI 1800-MON 0600",
    "AUG 10 2200-11 0200",
    "AUG 12-10 0800-1200",
    "AUG 32 0800-1200",
    "AUG 0800-1200",
    "0800-1260",
    "0800-900",
    "2400-0200",
    "0800",
    "H12",
    "MON-12 H24",
  )

  expect read(text, august) fails :unreadable_schedule(_)
}

test "any hours are read as they were written" (start: MinuteOfDay, end: MinuteOfDay) {
  text = "DAILY {hours.clock_text(start)}-{hours.clock_text(end)}"
  expect shown(text) == [text.replace("-2359", "-0000")]
}

type Half = Int where 0 <= it < 48
type Range = every_day | weekdays(Weekday, Weekday) | dates(DayOfAugust, DayOfAugust)

fn range_text(range: Range) -> Text {
  names = ["Mon", "Tue", "Wed", "Thu", "Fri", "Sat", "Sun"]
  match range {
    :every_day => "DAILY"
    :weekdays(first, last) => "{names[first]}-{names[last]}"
    :dates(one, other) => "AUG {min(one, other).zero_pad(2)}-{max(one, other)}"
  }
}

fn group_text(range: Range, from: Half, to: Half) -> Text {
  clocks = [from, to].map(half => (half / 2 * 100 + half % 2 * 30).zero_pad(4)).join("-")
  "{range_text(range)} {clocks}"
}

// Day 0 is Saturday 31 July.
fn has_day(range: Range, day: Int) -> Bool {
  weekday = (day + 5) % 7
  match range {
    :every_day => true
    :weekdays(first, last) if first <= last => first <= weekday <= last
    :weekdays(first, last) => not (last < weekday < first)
    :dates(one, other) => min(one, other) <= day <= max(one, other)
  }
}

// The claims begin from the words, and only cover a schedule that's accepted.
test "any schedule in the usual form is accepted, and loses no half hour" (
  groups: [(Range, Half, Half); 3],
) {
  separator = each(" ", ",", "; ", ".\n")

  // A calendar in half hours, from Saturday 31 July.
  var is_on = List.filled(34 * 48, false), parts = List<Text>()
  for (range, from, to) in groups {
    parts.push(group_text(range, from, to))
    for day in 0..=31 {
      if not has_day(range, day) { continue }
      for half in from..if to > from { to } else { to + 48 } { is_on[day * 48 + half] = true }
    }
  }

  month = valid("2708010000", "2708312359")
  periods = periods_of(parts.join(separator), month)
  for half in 48..32 * 48 {
    minute = month.start + (half - 48) * 30
    expect periods.any(period => period.start <= minute and minute + 30 <= period.end)
      == is_on[half]
  }
}

test "a range that's written with dots isn't read as its two ends" {
  expect read(each("AUG 10..15 0800-1200", "MON...FRI H24"), august) fails :unreadable_schedule(_)
}

type Mark = Int where 0 <= it < 9

// The claims begin from `words_of`, so they can't see a mark that it drops.
test "only a list's punctuation leaves out the days between two others" (picks: [Mark; 3]) {
  marks = picks.map(pick => [" ", ",", ";", ".", "-", "…", "/", "~", ">"][pick]).join("")
  (first, last) = each(("MON", "FRI"), ("AUG 16", "20"))
  is_list = marks.count(".") <= 1 and marks.chars.all(char => char is ' ' | ',' | ';' | '.')
  timetable = read("{first}{marks}{last} H24", august) catch _ {
    expect not is_list
    return
  }

  expect timetable == read("{first}{if is_list { " " } else { "-" }}{last} H24", august)
}

test "the days after EXC are written as elsewhere" {
  expect read(each("H24 EXC MON, FRI-SUN", "H24; exc Mon Fri – Sun UTC."), august).left_out
    == [Days.weekdays(0, 0), Days.weekdays(4, 6)]

  dates = each("DEC 30-JAN 02 05", "DEC 01 FEB 29")
  expect read("H24 EXC {dates}", new_year).left_out
    == read("{dates} H24", new_year).slots.map(slot => slot.days)
}

test "a shift's minutes aren't mixed up with a date that's left out" {
  expect periods_of("AUG 14-15 SR-SS PLUS 14 EXC 15") == periods_of("AUG 14 SR-SS PLUS 14")
}

test "an EXC that's read only in part is refused" {
  text = each(
    "H24 MON EXC SUN",
    "H24 EXC EXC SUN",
    "H24 EXC SAT DAILY",
    "H24 EXC DAILY SAT",
    "H24 EXC SAT-",
    "H24 EXC SAT-15",
    "H24 EXC 14 SUN",
    "H24 EXC SAT...MON",
    "H24 EXC SAT AND SUN",
    "H24 EXC SAT, SUN 0800-1200",
    "H24 EXC AUG",
    "H24 EXC AUG 32",
    "H24 EXC AUG 16-14",
    "H24 EXC 14 AUG",
    "H24 EXC 14 AUG 27",
    "H24 EXC AUG 14 2027",
    "13-15 H24 EXC AUG 14",
    "SR-SS PLUS EXC 14",
    "H24 EXCEPT SUN",
  )
  expect read(text, august) fails :unreadable_schedule(_)
}

test "any EXC gives the periods and the findings of a calendar" (
  groups: [(Range, Half, Half); 3],
  weekdays: [(Weekday, Weekday); 2],
  dates: [(DayOfAugust, DayOfAugust); 2],
  ends: [(DayOfAugust, Half); 2],
) {
  ranges = each(
    weekdays.map(pair => Range.weekdays(pair.0, pair.1)),
    dates.map(pair => Range.dates(pair.0, pair.1)),
  )
  left_out = ranges[..each(1, 2)]
  text = groups.map(((range, from, to)) => group_text(range, from, to)).join(", ")
    + " EXC {left_out.map(range_text).join(" ")}"

  // All of these count half hours from Saturday 31 July.
  halves = ends.map(((day, half)) => day * 48 + half).sorted()
  (opening, closing) = (halves[0], halves[1] + 1)
  var is_on = List.filled(34 * 48, false), is_faulty = List<Bool>()
  for (range, from, to) in groups {
    var inside = 0, outside = 0
    for day in 0..=31 {
      if not has_day(range, day) or left_out.any(days => has_day(days, day)) { continue }
      for half in day * 48 + from..day * 48 + if to > from { to } else { to + 48 } {
        is_on[half] = opening <= half < closing
        if is_on[half] { inside += 1 } else { outside += 1 }
      }
    }

    is_faulty.push(inside == 0 or (range is :dates(_, _) and outside > 0))
  }

  base = august.start - 10 * 1440
  validity = Validity { start: base + opening * 30, end: base + closing * 30 }
  periods = periods_of(text, validity)
  for half, is_active in is_on {
    expect periods.any(period => period.start <= base + half * 30 < period.end) == is_active
  }

  timetable = read(text, validity)
  var expected = List<Problem>()
  for at, slot in timetable.slots {
    if is_faulty[at] { expected.push(:hours_not_covered(slot)) }
  }

  expect hours.check(timetable, validity, Almanac {}) == expected
}
