import ./calendar { MinuteOfDay }
import ./hours
import ./sample_hours { Half, Range, august, group_text, has_day, new_year, periods_of, shown }
import ./samples { valid }

test "daily hours are read with or without DAILY, and no hours mean all day" {
  expect shown(each("0600-2100", "DAILY 0600-2100", "daily 0600 – 2100 UTC."))
    == ["DAILY 0600-2100"]
  expect shown("0600-1200,1400-2000") == ["DAILY 0600-1200", "DAILY 1400-2000"]

  all_day = each("", "H24", "0000-2359", "0000-2400", "0000-0000")
  expect shown(all_day) == ["DAILY 0000-0000"]
  expect periods_of(all_day) == [hours.Period { start: august.start, end: august.end }]
}

test "hours that cross midnight end on the next day" {
  (text, start, end) =
    each(("2200-0200", 1320, 1560), ("0800-0800", 480, 1920), ("2359-2359", 1439, 2880))
  expect periods_of("AUG 10 {text}")
    == [hours.Period { start: august.start + start, end: august.start + end }]
}

test "a night that's split at 2359 loses no minute" {
  expect periods_of("2200-2359 0000-0200") == periods_of("2200-0200")
}

test "weekdays are read in lists and ranges" {
  expect shown("MON WED 0800-1200, FRI-SUN 2200-0200; DAILY 1300-1400")
    == ["MON 0800-1200", "WED 0800-1200", "FRI to SUN 2200-0200", "DAILY 1300-1400"]
}

test "dates are read in lists and ranges" {
  expect shown(each("AUG 10-12 15 0800-1200", "10-12,15 DAILY 0800-1200"))
    == ["2027-08-10 to 2027-08-12 0800-1200", "2027-08-15 0800-1200"]
  expect shown("DEC 30-JAN 02 2200-0200, 05 0800-1200", new_year)
    == ["2027-12-30 to 2028-01-02 2200-0200", "2028-01-05 0800-1200"]
}

test "a year or a time of day isn't taken for a date" {
  text =
    each("10 AUG 27 0800-1200", "AUG 0010-0012 0800-1200", "AUG 10-0012 0800-1200", "AUG X H24")
  expect read(text, august) fails :unreadable_schedule(_)
}

test "what isn't understood in full is refused" {
  text = each(
    "DAILY 0800-1200 EXC HOL",
    "0800-1200 LOCAL",
    "0800-1200 MON",
    "MON",
    ",",
    "MON AUG 16 0800-1200",
    "FRI 1800-MON 0600",
    "AUG 10 2200-11 0200",
    "AUG 12-10 0800-1200",
    "AUG 32 0800-1200",
    "AUG 0800-1200",
    "0800-1260",
    "0800-900",
    "2400-0200",
    "0800",
    "H12",
    "MON-12 H24",
  )

  expect read(text, august) fails :unreadable_schedule(_)
}

test "any hours are read as they were written" (start: MinuteOfDay, end: MinuteOfDay) {
  text = "DAILY {calendar.clock_text(start)}-{calendar.clock_text(end)}"
  expect shown(text) == [text.replace("-2359", "-0000")]
}

// The claims begin from the words, and only cover a schedule that's accepted.
test "any schedule in the usual form is accepted, and loses no half hour" (
  groups: [(Range, Half, Half); 3],
) {
  separator = each(" ", ",", "; ", ".\n")

  // A calendar in half hours, from Saturday 31 July.
  var is_on = List.filled(34 * 48, false), parts = List<Text>()
  for (range, from, to) in groups {
    parts.push(group_text(range, from, to))
    for day in 0..=31 {
      if not has_day(range, day) { continue }
      for half in from..if to > from { to } else { to + 48 } { is_on[day * 48 + half] = true }
    }
  }

  month = valid("2708010000", "2708312359")
  periods = periods_of(parts.join(separator), month)
  for half in 48..32 * 48 {
    minute = month.start + (half - 48) * 30
    expect periods.any(period => period.start <= minute and minute + 30 <= period.end)
      == is_on[half]
  }
}

test "a range that's written with dots isn't read as its two ends" {
  expect read(each("AUG 10..15 0800-1200", "MON...FRI H24"), august) fails :unreadable_schedule(_)
}

type Mark = Int where 0 <= it < 9

// The claims begin from `words_of`, so they can't see a mark that it drops.
test "only a list's punctuation leaves out the days between two others" (picks: [Mark; 3]) {
  marks = picks.map(pick => [" ", ",", ";", ".", "-", "…", "/", "~", ">"][pick]).join("")
  (first, last) = each(("MON", "FRI"), ("AUG 16", "20"))
  is_list = marks.count(".") <= 1 and marks.chars.all(char => char is ' ' | ',' | ';' | '.')
  timetable = read("{first}{marks}{last} H24", august) catch _ {
    expect not is_list
    return
  }

  expect timetable == read("{first}{if is_list { " " } else { "-" }}{last} H24", august)
}
