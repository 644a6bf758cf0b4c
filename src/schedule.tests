import ./hours { MinuteOfDay }
import ./outline { Outline }
import ./samples { in_degrees, valid }

const august = valid("2708100000", "2709010000")
const new_year = valid("2712200000", "2801100000")

fn shown(text: Str, validity: Validity = august) -> List<Text> {
  read(text, validity).slots.map(slot => "{slot}")
}

const coimbra = in_degrees(40, -8)

fn periods_of(text: Str, validity: Validity = august) -> List<hours.Period> {
  timetable = read(text, validity)
  (first, last) = hours.days_needed(timetable.slots, validity)
  almanac = Almanac.of(Outline { east: [coimbra], west: [coimbra] }, first, last)
  hours.active_periods(timetable, validity, almanac)
}

test "daily hours" {
  expect shown(each("0600-2100", "DAILY 0600-2100", "daily 0600 – 2100 UTC."))
    == ["DAILY 0600-2100"]
  expect shown("0600-1200,1400-2000") == ["DAILY 0600-1200", "DAILY 1400-2000"]

  all_day = each("", "H24", "0000-2359", "0000-2400", "0000-0000")
  expect shown(all_day) == ["DAILY 0000-0000"]
  expect periods_of(all_day) == [hours.Period { start: august.start, end: august.end }]
}

test "hours that cross midnight end on the next day" {
  (text, start, end) =
    each(("2200-0200", 1320, 1560), ("0800-0800", 480, 1920), ("2359-2359", 1439, 2880))
  expect periods_of("AUG 10 {text}")
    == [hours.Period { start: august.start + start, end: august.start + end }]
}

test "a night that's split at 2359 loses no minute" {
  expect periods_of("2200-2359 0000-0200") == periods_of("2200-0200")
}

test "weekdays" {
  expect shown("MON WED 0800-1200, FRI-SUN 2200-0200; DAILY 1300-1400")
    == ["MON 0800-1200", "WED 0800-1200", "FRI to SUN 2200-0200", "DAILY 1300-1400"]
}

test "dates" {
  expect shown(each("AUG 10-12 15 0800-1200", "10-12,15 DAILY 0800-1200"))
    == ["2027-08-10 to 2027-08-12 0800-1200", "2027-08-15 0800-1200"]
  expect shown("DEC 30-JAN 02 2200-0200, 05 0800-1200", new_year)
    == ["2027-12-30 to 2028-01-02 2200-0200", "2028-01-05 0800-1200"]
}

test "a date outside the validity takes the nearest year" {
  expect shown("DEC 01 FEB 29 0800-1200", new_year)
    == ["2027-12-01 0800-1200", "2028-02-29 0800-1200"]
}

test "a date that could be either of two is refused" {
  expect read("05 0800-1200", new_year) fails :unreadable_schedule(_)
  expect read("AUG 12 0800-1200", valid("2708100000", "2808200000")) fails :unreadable_schedule(_)
}

test "a year or a time of day isn't taken for a date" {
  text =
    each("10 AUG 27 0800-1200", "AUG 0010-0012 0800-1200", "AUG 10-0012 0800-1200", "AUG X H24")
  expect read(text, august) fails :unreadable_schedule(_)
}

test "what isn't understood in full is refused" {
  text = each(
    "DAILY 0800-1200 EXC HOL",
    "0800-1200 LOCAL",
    "0800-1200 MON",
    "MON",
    ",",
    "MON AUG 16 0800-1200",
    "FRI 1800-MON 0600",
    "AUG 10 2200-11 0200",
    "AUG 12-10 0800-1200",
    "AUG 32 0800-1200",
    "AUG 0800-1200",
    "0800-1260",
    "0800-900",
    "2400-0200",
    "0800",
    "H12",
    "MON-12 H24",
  )

  expect read(text, august) fails :unreadable_schedule(_)
}

test "any hours are read as they were written" (start: MinuteOfDay, end: MinuteOfDay) {
  text = "DAILY {hours.clock_text(start)}-{hours.clock_text(end)}"
  expect shown(text) == [text.replace("-2359", "-0000")]
}

type Half = Int where 0 <= it < 48
type DayOfAugust = Int where 1 <= it <= 31
type Range = every_day | weekdays(Weekday, Weekday) | dates(DayOfAugust, DayOfAugust)

fn range_text(range: Range) -> Text {
  names = ["Mon", "Tue", "Wed", "Thu", "Fri", "Sat", "Sun"]
  match range {
    :every_day => "DAILY"
    :weekdays(first, last) => "{names[first]}-{names[last]}"
    :dates(one, other) => "AUG {min(one, other).zero_pad(2)}-{max(one, other)}"
  }
}

fn group_text(range: Range, from: Half, to: Half) -> Text {
  clocks = [from, to].map(half => (half / 2 * 100 + half % 2 * 30).zero_pad(4)).join("-")
  "{range_text(range)} {clocks}"
}

// Day 0 is Saturday 31 July.
fn has_day(range: Range, day: Int) -> Bool {
  weekday = (day + 5) % 7
  match range {
    :every_day => true
    :weekdays(first, last) if first <= last => first <= weekday <= last
    :weekdays(first, last) => not (last < weekday < first)
    :dates(one, other) => min(one, other) <= day <= max(one, other)
  }
}

// The claims begin from the words, and only cover a schedule that's accepted.
test "any schedule in the usual form is accepted, and loses no half hour" (
  groups: [(Range, Half, Half); 3],
) {
  separator = each(" ", ",", "; ", ".\n")

  // A calendar in half hours, from Saturday 31 July.
  var is_on = List.filled(34 * 48, false), parts = List<Text>()
  for (range, from, to) in groups {
    parts.push(group_text(range, from, to))
    for day in 0..=31 {
      if not has_day(range, day) { continue }
      for half in from..if to > from { to } else { to + 48 } { is_on[day * 48 + half] = true }
    }
  }

  month = valid("2708010000", "2708312359")
  periods = periods_of(parts.join(separator), month)
  for half in 48..32 * 48 {
    minute = month.start + (half - 48) * 30
    expect periods.any(period => period.start <= minute and minute + 30 <= period.end)
      == is_on[half]
  }
}

test "a range that's written with dots isn't read as its two ends" {
  expect read(each("AUG 10..15 0800-1200", "MON...FRI H24"), august) fails :unreadable_schedule(_)
}

type Mark = Int where 0 <= it < 9

// The claims begin from `words_of`, so they can't see a mark that it drops.
test "only a list's punctuation leaves out the days between two others" (picks: [Mark; 3]) {
  marks = picks.map(pick => [" ", ",", ";", ".", "-", "…", "/", "~", ">"][pick]).join("")
  (first, last) = each(("MON", "FRI"), ("AUG 16", "20"))
  is_list = marks.count(".") <= 1 and marks.chars.all(char => char is ' ' | ',' | ';' | '.')
  timetable = read("{first}{marks}{last} H24", august) catch _ {
    expect not is_list
    return
  }

  expect timetable == read("{first}{if is_list { " " } else { "-" }}{last} H24", august)
}

test "a validity that ends at midnight doesn't hold the day that then begins" {
  expect shown("JAN 01-DEC 31 0800-1200", valid("2701010000", "2801010000"))
    == ["2027-01-01 to 2027-12-31 0800-1200"]
}

type FirstDay = Int where 11_000 <= it <= 47_000
type DayCount = Int where 1 <= it <= 365

// The claims would let any date be refused.
test "each day of a validity of up to a year is read as itself" (first: FirstDay, days: DayCount) {
  count = each(days, 365)
  validity = Validity { start: first * 1440, end: (first + count) * 1440 - each(0, 1) }
  day = first + each(0, count / 2, count - 1)
  date = Date.from_day_number(day)
  expect nearest_date(date.month, date.day, validity) == day
}

test "sunrise and sunset may be at either end, with any days" {
  expect shown(each("SR-SS", "daily sr – ss UTC.", "HJ")) == ["DAILY SR-SS"]
  expect shown("SAT 0700-SS HN, MON-FRI SS-0200")
    == ["SAT 0700-SS", "SAT SS-SR", "MON to FRI SS-0200"]
  expect shown("AUG 14 SR-1200 1400-SS") == ["2027-08-14 SR-1200", "2027-08-14 1400-SS"]
}

test "no other form of sunrise or sunset is read" {
  text = each(
    "SR",
    "SR-",
    "SR SS",
    "SR/SS",
    "SS-SS",
    "HJ-1200",
    "1200-HN",
    "H J",
    "2400-SR",
    "SUN-SS",
    "SR-SS-SR",
  )
  expect read(text, august) fails :unreadable_schedule(_)
}

test "any shift from 1 to 99 minutes is read, at either end" {
  (minutes, space) = (each(1..=99), each("", " "))
  digits = minutes.zero_pad(each(1, 2))
  expect read("SS PLUS{space}{digits}-SR MINUS{space}{digits}", august).slots
    == [Slot { days: :daily, start: :solar(:sunset, minutes), end: :solar(:sunrise, -minutes) }]
}

test "a shift's minutes aren't mixed up with the next date" {
  expect shown("AUG 13 SR-SS PLUS 14{each(" ", ",", ", ")}15 HJ")
    == ["2027-08-13 SR-SS PLUS14", "2027-08-15 SR-SS"]
}

test "a shift that may mean something else is refused" {
  text = each(
    "SR-SS UTC PLUS 1",
    "AUG 13 SR-SS, PLUS 14 SR-SS",
    "SR-SS PLUS, 14 HJ",
    "SR-SS PLUS 0030",
    "SR-SS PLUS1.5",
    "SR-SS PLUS 1 H",
    "SR-SS PLUS5 PLUS5",
    "SR MINUS PLUS5-SS",
    "SRMINUS5-SS",
    "SR MINUS30-SR PLUS30",
    "HJ PLUS30",
  )
  expect read(text, august) fails :unreadable_schedule(_)
}

test "the days after EXC are written as elsewhere" {
  expect read(each("H24 EXC MON, FRI-SUN", "H24; exc Mon Fri – Sun UTC."), august).left_out
    == [Days.weekdays(0, 0), Days.weekdays(4, 6)]

  dates = each("DEC 30-JAN 02 05", "DEC 01 FEB 29")
  expect read("H24 EXC {dates}", new_year).left_out
    == read("{dates} H24", new_year).slots.map(slot => slot.days)
}

test "a month before EXC only applies after it if the validity has no other" {
  expect read("AUG 13-20 H24 EXC 14", august) == read("AUG 13-20 H24 EXC AUG 14", august)
  expect read("DEC 30-JAN 04 H24 EXC 02", new_year) fails :unreadable_schedule(_)
}

test "a shift's minutes aren't mixed up with a date that's left out" {
  expect periods_of("AUG 14-15 SR-SS PLUS 14 EXC 15") == periods_of("AUG 14 SR-SS PLUS 14")
}

test "an EXC that's read only in part is refused" {
  text = each(
    "H24 MON EXC SUN",
    "H24 EXC EXC SUN",
    "H24 EXC SAT DAILY",
    "H24 EXC DAILY SAT",
    "H24 EXC SAT-",
    "H24 EXC SAT-15",
    "H24 EXC 14 SUN",
    "H24 EXC SAT...MON",
    "H24 EXC SAT AND SUN",
    "H24 EXC SAT, SUN 0800-1200",
    "H24 EXC AUG",
    "H24 EXC AUG 32",
    "H24 EXC AUG 16-14",
    "H24 EXC 14 AUG",
    "H24 EXC 14 AUG 27",
    "H24 EXC AUG 14 2027",
    "13-15 H24 EXC AUG 14",
    "SR-SS PLUS EXC 14",
    "H24 EXCEPT SUN",
  )
  expect read(text, august) fails :unreadable_schedule(_)
}

test "any EXC gives the periods and the findings of a calendar" (
  groups: [(Range, Half, Half); 3],
  weekdays: [(Weekday, Weekday); 2],
  dates: [(DayOfAugust, DayOfAugust); 2],
  ends: [(DayOfAugust, Half); 2],
) {
  ranges = each(
    weekdays.map(pair => Range.weekdays(pair.0, pair.1)),
    dates.map(pair => Range.dates(pair.0, pair.1)),
  )
  left_out = ranges[..each(1, 2)]
  text = groups.map(((range, from, to)) => group_text(range, from, to)).join(", ")
    + " EXC {left_out.map(range_text).join(" ")}"

  // All of these count half hours from Saturday 31 July.
  halves = ends.map(((day, half)) => day * 48 + half).sorted()
  (opening, closing) = (halves[0], halves[1] + 1)
  var is_on = List.filled(34 * 48, false), is_faulty = List<Bool>()
  for (range, from, to) in groups {
    var inside = 0, outside = 0
    for day in 0..=31 {
      if not has_day(range, day) or left_out.any(days => has_day(days, day)) { continue }
      for half in day * 48 + from..day * 48 + if to > from { to } else { to + 48 } {
        is_on[half] = opening <= half < closing
        if is_on[half] { inside += 1 } else { outside += 1 }
      }
    }

    is_faulty.push(inside == 0 or (range is :dates(_, _) and outside > 0))
  }

  base = august.start - 10 * 1440
  validity = Validity { start: base + opening * 30, end: base + closing * 30 }
  periods = periods_of(text, validity)
  for half, is_active in is_on {
    expect periods.any(period => period.start <= base + half * 30 < period.end) == is_active
  }

  timetable = read(text, validity)
  var expected = List<Problem>()
  for at, slot in timetable.slots {
    if is_faulty[at] { expected.push(:hours_not_covered(slot)) }
  }

  expect hours.check(timetable, validity, Almanac {}) == expected
}

// Returns its month and its day of the month.
fn name_of(day: DayNumber) -> (Int, Int) {
  date = Date.from_day_number(day)
  (date.month, date.day)
}

type LeapDay = Int where 0 <= it < 366

// 1 January 2028 is day 21,184.
fn leap_name(day: LeapDay) -> (Int, Int) { name_of(21_184 + day) }

fn date_text(name: (Int, Int)) -> Text { "{month_names[name.0 - 1]} {name.1}" }

// It knows nothing of years. A range is the days that come between its ends on a wall calendar.
fn expect_only_named(first: (Int, Int), last: (Int, Int), start: DayNumber, days: Int) {
  validity = Validity { start: start * 1440, end: (start + days) * 1440 }
  range = "{date_text(first)}-{date_text(last)}"
  (left_out, active) = (
    periods_of("H24 EXC {range}", validity),
    periods_of("{range} H24", validity),
  ) catch :unreadable_schedule(_) {
    return
  }

  for day in start..start + days {
    name = name_of(day)
    is_named = if first <= last { first <= name <= last } else { not (last < name < first) }
    if not is_named {
      expect left_out.any(period => period.start <= day * 1440 < period.end)
      expect not active.any(period => period.start <= day * 1440 < period.end)
    }
  }
}

// The longest of these validities still ends by 2099.
type LongStart = Int where 11_000 <= it <= 46_700
type LongCount = Int where 1 <= it <= 730

test "a range of dates never takes in a day that it doesn't name" (
  ends: (LeapDay, LeapDay),
  start: LongStart,
  days: LongCount,
) {
  expect_only_named(leap_name(ends.0), leap_name(ends.1), start, each(days, 1 + days % 30))
}

// Day 20,819 is 1 January 2027.
test "nor does one that ends or begins on FEB 29, at any time in three years" {
  (first, last) = each(((2, 27), (2, 29)), ((1, 10), (2, 29)), ((2, 29), (3, 2)))
  days = each(3, 14, 200, 340, 365)
  for start in 20_819..20_819 + 3 * 365 by 3 { expect_only_named(first, last, start, days) }
}

test "FEB 29 is read exactly when it's valid, or the nearest February has one" {
  days = each(1, 2, 14, 340, 366)
  for start in 20_819..20_819 + 3 * 365 {
    end = start + days - 1

    // The years of the days in February that are found first, going outward from the validity.
    var years = List.filled_by(days, i => start + i).filter_map(february_year), reach = 0
    while years.is_empty() {
      reach += 1
      years = [start - reach, end + reach].filter_map(february_year)
    }

    is_valid = start <= 21_184 + 59 <= end
    found = nearest_date(2, 29, Validity { start: start * 1440, end: (end + 1) * 1440 }) catch _ {
      none
    }

    expect found
      == if is_valid or years.all(year => year == 2028) { some(21_184 + 59) } else { none }
  }
}

fn february_year(day: Int) -> Int? {
  date = Date.from_day_number(day)
  if date.month == 2 { date.year } else { none }
}

type Lead = Int where 0 <= it < 6

const date_leads: [Str] = [" ", ", ", "-", " JUL ", " AUG ", "-AUG "]

fn left_out_by(text: Str, validity: Validity) -> List<Days>? {
  read(text, validity).left_out catch :unreadable_schedule(_) { none }
}

fn days_at_noon(text: Str, validity: Validity) -> List<Days>? {
  timetable = read("{text} 1200-1300", validity) catch :unreadable_schedule(_) { return none }
  timetable.slots.filter(slot => slot.start == :clock(720)).map(slot => slot.days)
}

test "dates mean what they would alone, unless they're bare days that carry on a month" (
  first: DayOfAugust,
  more: [(Lead, DayOfAugust); 2],
) {
  rest = more[..each(0..=2)].map(((lead, day)) => "{date_leads[lead]}{day}").join("")
  list = "{each("", "JUL ", "AUG ")}{first}{rest}"
  (validity, before) = each(
    (august, "AUG 13-31"),
    (valid("2707280000", "2708032359"), "JUL 28"),
    (valid("2707280000", "2708032359"), "JUL 28-AUG 03"),
  )

  expect left_out_by("{before} H24 EXC {list}", validity) == left_out_by("H24 EXC {list}", validity)

  has_month = list.contains("JUL") or list.contains("AUG")
  alone = if has_month { list } else { "{if before == "JUL 28" { "JUL" } else { "AUG" }} {list}" }
  expect days_at_noon("{before} H24, {list}", validity) == days_at_noon(alone, validity)
}
