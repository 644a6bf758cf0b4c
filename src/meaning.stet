// What the words of D) mean, for the claims. It goes by a wall clock and a calendar, and has its
// own names for weekdays and months, so that a slip in schedule.stet isn't repeated here.
//
// A schedule is a series of groups. Each has any number of days or ranges of days, and then its
// hours. EXC and more days may follow the last group. These functions only describe a schedule that
// was accepted.

import time { DayNumber }
import ./calendar { Minute }
import ./months
import ./schedule
import ./sun { Almanac }
import ./tokens { Token }
import ./validity { Validity }
import ./years

// Whether the text of D) includes a minute, be it valid or not.
pub spec fn includes(text: Str, validity: Validity, almanac: Almanac, minute: Minute) -> Bool {
  words = schedule.words_of(text)
  text.is_blank()
    or day_holds(words, validity, almanac, minute / 1440, minute)
    or day_holds(words, validity, almanac, minute / 1440 - 1, minute)
}

// Whether the hours that begin on a day hold a minute.
pub spec fn day_holds(
  words: [Token],
  validity: Validity,
  almanac: Almanac,
  day: Int,
  minute: Minute,
) -> Bool {
  groups_hold(words, 0, validity, almanac, day, minute) and not is_left_out(words, validity, day)
}

pub spec fn is_left_out(words: [Token], validity: Validity, day: Int) -> Bool {
  any at in 0..words.size {
    is_at(words, at, "EXC") and ranges_name(words, at + 1, validity, day)
  }
}

// It has no word that isn't explained, such as LOCAL, and any EXC is followed by days alone.
pub spec fn is_understood(text: Str) -> Bool {
  words = schedule.words_of(text)
  text.is_blank() or every at in 0..words.size {
    is_known(words, at) and (not is_at(words, at, "EXC") or ends_with_days(words, at + 1))
  }
}

// The rest is one or more weekdays, or else one or more dates.
pub spec fn ends_with_days(words: [Token], at: Int) -> Bool {
  begins_day(words, at)
    and ranges_end(words, at) == words.size
    and are_of_one_kind(words, at, words.size)
}

pub spec fn are_of_one_kind(words: [Token], from: Int, to: Int) -> Bool {
  every at in from..to {
    is_at(words, at, "-")
      or (begins_day(words, at)
        and (weekday_at(words, at) is none) == (weekday_at(words, from) is none))
  }
}

pub spec fn names_the_sun(text: Str) -> Bool {
  words = schedule.words_of(text)
  not text.is_blank() and has_sun_before(words, words.size)
}

pub spec fn groups_hold(
  words: [Token],
  at: Int,
  validity: Validity,
  almanac: Almanac,
  day: Int,
  minute: Minute,
) -> Bool {
  decreases words.size - at

  next = group_end(words, at)
  if not (at < words.size and at < next) { return false }
  group_holds(words, at, validity, almanac, day, minute)
    or (next < words.size and groups_hold(words, next, validity, almanac, day, minute))
}

pub spec fn groups_end(words: [Token], at: Int) -> Int {
  decreases words.size - at

  next = group_end(words, at)
  if not (at < words.size and at < next) { return at }
  if next < words.size { groups_end(words, next) } else { next }
}

pub proof fn ends_groups(words: [Token], at: Int, validity: Validity) {
  require at == words.size or is_at(words, at, "EXC")

  claim groups_end(words, at) == at
  claim every almanac: Almanac, day: DayNumber, minute: Minute {
    not groups_hold(words, at, validity, almanac, day, minute)
  }
}

pub spec fn group_end(words: [Token], at: Int) -> Int { hours_end(words, days_end(words, at)) }

pub spec fn group_holds(
  words: [Token],
  at: Int,
  validity: Validity,
  almanac: Almanac,
  day: Int,
  minute: Minute,
) -> Bool {
  days_name(words, at, validity, day)
    and hours_hold(words, days_end(words, at), almanac, day, minute)
}

// Hours

pub spec fn hours_end(words: [Token], at: Int) -> Int {
  decreases words.size - at
  claim result >= at

  if not begins_hours(words, at) { return at }
  next = span_end(words, at)
  if next < words.size { hours_end(words, next) } else { next }
}

pub spec fn hours_hold(
  words: [Token],
  at: Int,
  almanac: Almanac,
  day: Int,
  minute: Minute,
) -> Bool {
  decreases words.size - at

  if not begins_hours(words, at) { return false }
  next = span_end(words, at)
  span_holds(words, at, almanac, day, minute)
    or (next < words.size and hours_hold(words, next, almanac, day, minute))
}

pub spec fn begins_hours(words: [Token], at: Int) -> Bool {
  0 <= at < words.size
    and (words[at].text == "H"
      or is_sun_word(words, at)
      or (words[at].kind == :number and words[at].text.size == 4))
}

// A span is H24, HJ, HN, or two times with a dash between them.
pub spec fn span_end(words: [Token], at: Int) -> Int {
  if is_at(words, at, "H") { return at + 2 }
  time_end(words, last_time(words, at))
}

// Where a span's second time begins. HJ and HN each stand for both of theirs.
pub spec fn last_time(words: [Token], at: Int) -> Int {
  if is_at(words, at, "HJ") or is_at(words, at, "HN") { at } else { time_end(words, at) + 1 }
}

// SR or SS may go on with MINUS or PLUS, and a number of minutes.
pub spec fn is_shifted(words: [Token], at: Int) -> Bool {
  (is_at(words, at, "SR") or is_at(words, at, "SS"))
    and (is_at(words, at + 1, "MINUS") or is_at(words, at + 1, "PLUS"))
}

pub spec fn time_end(words: [Token], at: Int) -> Int {
  if is_shifted(words, at) { at + 3 } else { at + 1 }
}

pub spec fn shift_at(words: [Token], at: Int) -> Int {
  if not is_shifted(words, at) { return 0 }
  if is_at(words, at + 1, "PLUS") { number_at(words, at + 2) } else { -number_at(words, at + 2) }
}

// Whether a span would hold a minute, if it began on this day.
pub spec fn span_holds(
  words: [Token],
  at: Int,
  almanac: Almanac,
  day: Int,
  minute: Minute,
) -> Bool {
  (today, time) = (minute / 1440, minute % 1440)
  if is_at(words, at, "H") { return day == today }
  has_begun = time >= start_on(words, at, almanac, today)
  end = end_on(words, last_time(words, at), almanac, today)
  has_ended = time >= end and end != 23 * 60 + 59
  (day == today and has_begun and (not has_ended or runs_overnight(words, at, almanac, day)))
    or (day == today - 1 and runs_overnight(words, at, almanac, day) and not has_ended)
}

pub spec fn runs_overnight(words: [Token], at: Int, almanac: Almanac, day: Int) -> Bool {
  end_on(words, last_time(words, at), almanac, day) <= start_on(words, at, almanac, day)
}

// These are what a time means on one day, as a start and as an end, in minutes since midnight.
pub spec fn start_on(words: [Token], at: Int, almanac: Almanac, day: Int) -> Int {
  if not is_sun_word(words, at) { return clock_at(words, at) }
  times = sun.entry(almanac, day) else return 0
  is_sunrise = is_at(words, at, "HJ") or is_at(words, at, "SR")
  shift_at(words, at) + if is_sunrise { times.sunrise.earliest } else { times.sunset.earliest }
}

pub spec fn end_on(words: [Token], at: Int, almanac: Almanac, day: Int) -> Int {
  if not is_sun_word(words, at) { return clock_at(words, at) }
  times = sun.entry(almanac, day) else return 0
  is_sunrise = is_at(words, at, "HN") or is_at(words, at, "SR")
  shift_at(words, at) + if is_sunrise { times.sunrise.latest } else { times.sunset.latest }
}

pub spec fn clock_at(words: [Token], at: Int) -> Int {
  number_at(words, at) / 100 * 60 + number_at(words, at) % 100
}

// Days

pub spec fn days_end(words: [Token], at: Int) -> Int {
  past_daily(words, ranges_end(words, past_daily(words, at)))
}

// A group with no days is for every day.
pub spec fn days_name(words: [Token], at: Int, validity: Validity, day: Int) -> Bool {
  first = past_daily(words, at)
  not begins_day(words, first) or ranges_name(words, first, validity, day)
}

pub spec fn past_daily(words: [Token], at: Int) -> Int {
  if is_at(words, at, "DAILY") { at + 1 } else { at }
}

pub spec fn ranges_end(words: [Token], at: Int) -> Int {
  decreases words.size - at
  claim result >= at

  if not begins_day(words, at) { return at }
  next = range_end(words, at)
  if next < words.size { ranges_end(words, next) } else { next }
}

pub spec fn ranges_name(words: [Token], at: Int, validity: Validity, day: Int) -> Bool {
  decreases words.size - at

  if not begins_day(words, at) { return false }
  next = range_end(words, at)
  range_names(words, at, validity, day)
    or (next < words.size and ranges_name(words, next, validity, day))
}

pub spec fn begins_day(words: [Token], at: Int) -> Bool {
  0 <= at < words.size
    and (weekday_at(words, at) is not none
      or month_at(words, at) is not none
      or (1 <= words[at].text.size <= 2 and words[at].text[0] is '0'..='9'))
}

pub proof fn ends_days(words: [Token], at: Int) {
  require begins_hours(words, past_daily(words, at))

  claim not begins_day(words, at)
}

pub spec fn day_end(words: [Token], at: Int) -> Int {
  if month_at(words, at) is none { at + 1 } else { at + 2 }
}

// Where a range's last day begins. A single day is its own last.
pub spec fn last_day(words: [Token], at: Int) -> Int {
  if is_at(words, day_end(words, at), "-") { day_end(words, at) + 1 } else { at }
}

pub spec fn range_end(words: [Token], at: Int) -> Int { day_end(words, last_day(words, at)) }

pub spec fn range_names(words: [Token], at: Int, validity: Validity, day: Int) -> Bool {
  if weekday_at(words, at) is some(first) {
    last = weekday_at(words, last_day(words, at)) else return false

    // 5 January 1970 was a Monday.
    return (day - 4 - first).floor_mod(7) <= (last - first).floor_mod(7)
  }

  first = date_at(words, at, validity) else return false
  last = date_at(words, last_day(words, at), validity) else return false
  first <= day <= last
}

// Its year comes from the reader's own function, which has claims of its own.
pub spec fn date_at(words: [Token], at: Int, validity: Validity) -> DayNumber? {
  number = day_end(words, at) - 1
  month = try month_before(words, number, validity)
  day = number_at(words, number)
  if not (1 <= day <= 31) { return none }
  years.nearest_date(month, day, validity) catch _ { none }
}

// The month that was last named, or else the validity's only one.
pub spec fn month_before(words: [Token], at: Int, validity: Validity) -> calendar.Month? {
  decreases at

  if at <= 0 { return months.implied(words, validity) }
  month_at(words, at - 1) else month_before(words, at - 1, validity)
}

// Words

pub spec fn is_known(words: [Token], at: Int) -> Bool {
  if not (0 <= at < words.size) { return false }
  if words[at].text == "EXC" { return 0 < at and at == groups_end(words, 0) }
  words[at].text is "DAILY" | "H" | "-" | "MINUS" | "PLUS"
    or is_sun_word(words, at)
    or weekday_at(words, at) is not none
    or month_at(words, at) is not none
    or every byte in words[at].text.bytes { byte is '0'..='9' }
}

pub spec fn is_sun_word(words: [Token], at: Int) -> Bool {
  0 <= at < words.size and words[at].text is "SR" | "SS" | "HJ" | "HN"
}

pub spec fn has_sun_before(words: [Token], end: Int) -> Bool {
  any at in 0..end { is_sun_word(words, at) }
}

pub spec fn is_at(words: [Token], at: Int, text: Str) -> Bool {
  0 <= at < words.size and words[at].text == text
}

pub spec fn number_at(words: [Token], at: Int) -> Int {
  if 0 <= at < words.size { value_of_digits(words[at].text, 10) } else { 0 }
}

pub spec fn weekday_at(words: [Token], at: Int) -> Int? {
  if not (0 <= at < words.size) { return none }
  match words[at].text {
    "MON" => 0
    "TUE" => 1
    "WED" => 2
    "THU" => 3
    "FRI" => 4
    "SAT" => 5
    "SUN" => 6
    else => none
  }
}

pub spec fn month_at(words: [Token], at: Int) -> calendar.Month? {
  if not (0 <= at < words.size) { return none }
  match words[at].text {
    "JAN" => 1
    "FEB" => 2
    "MAR" => 3
    "APR" => 4
    "MAY" => 5
    "JUN" => 6
    "JUL" => 7
    "AUG" => 8
    "SEP" => 9
    "OCT" => 10
    "NOV" => 11
    "DEC" => 12
    else => none
  }
}
