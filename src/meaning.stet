// What the words of D) mean, for the claims. It goes by a wall clock and a calendar, and has its
// own names for weekdays and months, so that a slip in schedule.stet isn't repeated here.
//
// A schedule is a series of groups. Each has any number of days or ranges of days, and then its
// hours. These functions only describe a schedule that was accepted.

import time { DayNumber }
import ./hours { Minute, Validity }
import ./schedule
import ./tokens { Token }

// Whether the text of D) includes a minute, be it valid or not.
pub spec fn includes(text: Str, validity: Validity, minute: Minute) -> Bool {
  text.is_blank() or groups_hold(schedule.words_of(text), 0, validity, minute)
}

// It has no word that the groups don't explain, such as EXC, SR or LOCAL.
pub spec fn is_understood(text: Str) -> Bool {
  words = schedule.words_of(text)
  text.is_blank() or every at in 0..words.size { is_known(words, at) }
}

pub spec fn groups_hold(words: [Token], at: Int, validity: Validity, minute: Minute) -> Bool {
  decreases words.size - at

  next = group_end(words, at)
  if not (at < words.size and at < next) { return false }
  group_holds(words, at, validity, minute)
    or (next < words.size and groups_hold(words, next, validity, minute))
}

pub spec fn group_end(words: [Token], at: Int) -> Int { hours_end(words, days_end(words, at)) }

pub spec fn group_holds(words: [Token], at: Int, validity: Validity, minute: Minute) -> Bool {
  is_today = days_name(words, at, validity, minute / 1440)
  was_yesterday = days_name(words, at, validity, minute / 1440 - 1)
  hours_hold(words, days_end(words, at), is_today, was_yesterday, minute % 1440)
}

// Hours

pub spec fn hours_end(words: [Token], at: Int) -> Int {
  decreases words.size - at
  claim result >= at

  if not begins_hours(words, at) { return at }
  next = span_end(words, at)
  if next < words.size { hours_end(words, next) } else { next }
}

pub spec fn hours_hold(
  words: [Token],
  at: Int,
  is_today: Bool,
  was_yesterday: Bool,
  time: Int,
) -> Bool {
  decreases words.size - at

  if not begins_hours(words, at) { return false }
  next = span_end(words, at)
  span_holds(words, at, is_today, was_yesterday, time)
    or (next < words.size and hours_hold(words, next, is_today, was_yesterday, time))
}

pub spec fn begins_hours(words: [Token], at: Int) -> Bool {
  0 <= at < words.size
    and (words[at].text == "H" or (words[at].kind == :number and words[at].text.size == 4))
}

// A span is H24, or two times of day with a dash between them.
pub spec fn span_end(words: [Token], at: Int) -> Int {
  if is_at(words, at, "H") { at + 2 } else { at + 3 }
}

// Whether a span holds a time of day, given whether its group names this day and the one before.
pub spec fn span_holds(
  words: [Token],
  at: Int,
  is_today: Bool,
  was_yesterday: Bool,
  time: Int,
) -> Bool {
  if is_at(words, at, "H") { return is_today }
  (from, to) = (number_at(words, at), number_at(words, at + 2))
  clock = time / 60 * 100 + time % 60
  (has_begun, has_ended) = (clock >= from, clock >= to and to != 2359)
  if from < to {
    is_today and has_begun and not has_ended
  } else {
    (is_today and has_begun) or (was_yesterday and not has_ended)
  }
}

// Days

pub spec fn days_end(words: [Token], at: Int) -> Int {
  past_daily(words, ranges_end(words, past_daily(words, at)))
}

// A group with no days is for every day.
pub spec fn days_name(words: [Token], at: Int, validity: Validity, day: Int) -> Bool {
  first = past_daily(words, at)
  not begins_day(words, first) or ranges_name(words, first, validity, day)
}

pub spec fn past_daily(words: [Token], at: Int) -> Int {
  if is_at(words, at, "DAILY") { at + 1 } else { at }
}

pub spec fn ranges_end(words: [Token], at: Int) -> Int {
  decreases words.size - at
  claim result >= at

  if not begins_day(words, at) { return at }
  next = range_end(words, at)
  if next < words.size { ranges_end(words, next) } else { next }
}

pub spec fn ranges_name(words: [Token], at: Int, validity: Validity, day: Int) -> Bool {
  decreases words.size - at

  if not begins_day(words, at) { return false }
  next = range_end(words, at)
  range_names(words, at, validity, day)
    or (next < words.size and ranges_name(words, next, validity, day))
}

pub spec fn begins_day(words: [Token], at: Int) -> Bool {
  0 <= at < words.size
    and (weekday_at(words, at) is not none
      or month_at(words, at) is not none
      or (1 <= words[at].text.size <= 2 and words[at].text[0] is '0'..='9'))
}

pub proof fn ends_days(words: [Token], at: Int) {
  require begins_hours(words, past_daily(words, at))

  claim not begins_day(words, at)
}

pub spec fn day_end(words: [Token], at: Int) -> Int {
  if month_at(words, at) is none { at + 1 } else { at + 2 }
}

// Where a range's last day begins. A single day is its own last.
pub spec fn last_day(words: [Token], at: Int) -> Int {
  if is_at(words, day_end(words, at), "-") { day_end(words, at) + 1 } else { at }
}

pub spec fn range_end(words: [Token], at: Int) -> Int { day_end(words, last_day(words, at)) }

pub spec fn range_names(words: [Token], at: Int, validity: Validity, day: Int) -> Bool {
  if weekday_at(words, at) is some(first) {
    last = weekday_at(words, last_day(words, at)) else return false

    // 5 January 1970 was a Monday.
    return (day - 4 - first).floor_mod(7) <= (last - first).floor_mod(7)
  }

  first = date_at(words, at, validity) else return false
  last = date_at(words, last_day(words, at), validity) else return false
  first <= day <= last
}

// Its year comes from the reader's own function, which has claims of its own.
pub spec fn date_at(words: [Token], at: Int, validity: Validity) -> DayNumber? {
  number = day_end(words, at) - 1
  month = try month_before(words, number, validity)
  day = number_at(words, number)
  if not (1 <= day <= 31) { return none }
  schedule.nearest_date(month, day, validity) catch _ { none }
}

// The month that was last named, or else the validity's only one.
pub spec fn month_before(words: [Token], at: Int, validity: Validity) -> schedule.Month? {
  decreases at

  if at <= 0 { return schedule.implied_month(words, validity) }
  month_at(words, at - 1) else month_before(words, at - 1, validity)
}

// Words

pub spec fn is_known(words: [Token], at: Int) -> Bool {
  if not (0 <= at < words.size) { return false }
  words[at].text is "DAILY" | "H" | "-"
    or weekday_at(words, at) is not none
    or month_at(words, at) is not none
    or every byte in words[at].text.bytes { byte is '0'..='9' }
}

pub spec fn is_at(words: [Token], at: Int, text: Str) -> Bool {
  0 <= at < words.size and words[at].text == text
}

pub spec fn number_at(words: [Token], at: Int) -> Int {
  if 0 <= at < words.size { value_of_digits(words[at].text, 10) } else { 0 }
}

pub spec fn weekday_at(words: [Token], at: Int) -> Int? {
  if not (0 <= at < words.size) { return none }
  match words[at].text {
    "MON" => 0
    "TUE" => 1
    "WED" => 2
    "THU" => 3
    "FRI" => 4
    "SAT" => 5
    "SUN" => 6
    else => none
  }
}

pub spec fn month_at(words: [Token], at: Int) -> schedule.Month? {
  if not (0 <= at < words.size) { return none }
  match words[at].text {
    "JAN" => 1
    "FEB" => 2
    "MAR" => 3
    "APR" => 4
    "MAY" => 5
    "JUN" => 6
    "JUL" => 7
    "AUG" => 8
    "SEP" => 9
    "OCT" => 10
    "NOV" => 11
    "DEC" => 12
    else => none
  }
}
