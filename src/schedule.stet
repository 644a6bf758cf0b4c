// Reads the schedule in D), such as "MON-FRI 0800-1200 1400-1800, AUG 14-20 SR MINUS30-SS EXC WED".

import time { DayNumber }
import ./calendar { Minute, Month, Weekday, minutes_per_day, month_names, weekday_names }
import ./hours { Hours }
import ./meaning
import ./months
import ./problem { Problem }
import ./sun { Almanac }
import ./timetable { Days, Shift, Slot, Time, Timetable }
import ./timing
import ./tokens { Token, is_number_at, text_at }
import ./validity { Validity }
import ./years

const midnight = Time.clock(0)

// The month is the one in force. months.stet says when a date may rely on it.
type Reader { tokens: List<Token>, validity: Validity, at: Size = 0, month: Month? }

// A schedule is a series of groups, each with some days and then some hours, and may end with EXC
// and the days to leave out. An empty one is active all the time.
pub fn read(text: Str, validity: Validity) -> Timetable fails Problem {
  claim if succeeds { not result.slots.is_empty() and meaning.is_understood(text) }
  claim if succeeds {
    timing.need_the_sun(result.slots) == meaning.names_the_sun(text)
  }

  claim if succeeds {
    every almanac: Almanac, minute: Minute {
      timing.is_in(Hours { timetable: result, validity, almanac }, minute)
        == meaning.includes(text, validity, almanac, minute)
    }
  }

  if text.is_blank() {
    return Timetable { slots: [Slot { days: :daily, start: midnight, end: midnight }] }
  }

  words = words_of(text)
  var reader = Reader { tokens: words, validity, month: months.implied(words, validity) }
  var slots = List<Slot>()
  loop {
    invariant timing.need_the_sun(slots) == reader.has_read_sun()
    invariant meaning.groups_end(reader.tokens, 0) == meaning.groups_end(reader.tokens, reader.at)
    invariant every almanac: Almanac, day: DayNumber, minute: Minute {
      meaning.groups_hold(reader.tokens, 0, validity, almanac, day, minute)
        == (timing.any_runs_from(slots, almanac, day, minute)
          or meaning.groups_hold(reader.tokens, reader.at, validity, almanac, day, minute))
    }

    slots.append(reader.read_group())
    if reader.at == reader.tokens.size or reader.next() == "EXC" { break }
  }

  proof meaning.ends_groups(reader.tokens, reader.at, validity)
  left_out = reader.read_left_out()
  if slots.any(slot => slot.follows_sun()) and has_a_loose_shift(tokens.split(text)) {
    fail :unreadable_schedule("MINUS or PLUS has to come straight between SR or SS and its minutes")
  }

  prove every almanac: Almanac, day: DayNumber, minute: Minute {
    meaning.day_holds(reader.tokens, validity, almanac, day, minute)
      == (timing.any_runs_from(slots, almanac, day, minute) and not timing.names(left_out, day))
  }

  Timetable { slots, left_out }
}

// `words_of` drops what shows that "SS UTC PLUS 1" is a time zone, or "SS, PLUS 14" another date.
fn has_a_loose_shift(all: [Token]) -> Bool {
  any at in 0..all.size {
    all[at].text is "MINUS" | "PLUS"
      and not (text_at(all, at - 1) is "SR" | "SS" and is_number_at(all, at + 1))
  }
}

// Punctuation between groups, dates and hours means nothing. But a run of dots may be a range, as
// in "MON...FRI", so it's left for the reader to refuse.
pub fn words_of(text: Str) -> List<Token> {
  all = tokens.split(text.replace(",", " ")).filter(token => token.text is not ";" | "UTC")
  var words = List<Token>()
  for at, token in all {
    if token.text != "." or text_at(all, at + 1) == "." { words.push(token) }
  }

  words
}

fn Reader.next(self) -> Str { text_at(@tokens, @at) }

fn Reader.accept(edit self, text: Str) -> Bool {
  if @next() != text { return false }
  @at += 1
  true
}

fn Reader.expected(self, what: Str) -> Problem {
  found = if @next().is_empty() { "the end" } else { @next() }
  :unreadable_schedule("expected {what}, and found {found}")
}

// Each word so far was understood, and the month is the one that they leave in force.
spec fn Reader.is_in_step(self) -> Bool {
  @at <= @tokens.size
    and @month == meaning.month_before(@tokens, @at, @validity)
    and every i in 0..@at { meaning.is_known(@tokens, i) }
}

spec fn Reader.has_read_sun(self) -> Bool { meaning.has_sun_before(@tokens, @at) }

fn Reader.read_group(edit self) -> List<Slot> fails Problem {
  proved require @is_in_step()
  claim if succeeds { @is_in_step() and not result.is_empty() }
  claim if succeeds { old @at < @at and @at == meaning.group_end(@tokens, old @at) }
  claim if succeeds {
    @has_read_sun() == ((old self).has_read_sun() or timing.need_the_sun(result))
  }

  claim if succeeds {
    every almanac: Almanac, day: DayNumber, minute: Minute {
      timing.any_runs_from(result, almanac, day, minute)
        == meaning.group_holds(@tokens, old @at, @validity, almanac, day, minute)
    }
  }

  all_days = @read_days()
  spec first = @at
  var slots = List<Slot>()
  while @is_at_hours() {
    invariant @has_read_sun() == ((old self).has_read_sun() or timing.need_the_sun(slots))
    invariant meaning.hours_end(@tokens, first) == meaning.hours_end(@tokens, @at)
    invariant every almanac: Almanac, day: DayNumber, minute: Minute {
      is_named = timing.names(all_days, day)
      (is_named and meaning.hours_hold(@tokens, first, almanac, day, minute))
        == (timing.any_runs_from(slots, almanac, day, minute)
          or (is_named and meaning.hours_hold(@tokens, @at, almanac, day, minute)))
    }

    (start, end) = @read_hours()
    slots.append(on_each(all_days, start, end))
  }

  slots
}

fn on_each(all_days: [Days], start: Time, end: Time) -> List<Slot> {
  claim result.size == all_days.size
  claim every slot in result { slot.start == start and slot.end == end }
  claim every almanac: Almanac, day: DayNumber, minute: Minute {
    timing.any_runs_from(result, almanac, day, minute)
      == (timing.names(all_days, day) and timing.spans(start, end, almanac, day, minute))
  }

  all_days.map(days => Slot { days, start, end })
}

fn Reader.read_days(edit self) -> List<Days> fails Problem {
  proved require @is_in_step()
  claim if succeeds { @is_in_step() and @is_at_hours() and not result.is_empty() }
  claim if succeeds { old @at <= @at and @at == meaning.days_end(@tokens, old @at) }
  claim if succeeds { @has_read_sun() == (old self).has_read_sun() }
  claim if succeeds {
    every day: DayNumber {
      timing.names(result, day) == meaning.days_name(@tokens, old @at, @validity, day)
    }
  }

  _ = @accept("DAILY")
  spec first = @at
  days = @read_ranges()
  spec last = @at
  _ = @accept("DAILY")
  if not @is_at_hours() { fail @expected("hours such as 0800-1800") }
  prove first == meaning.past_daily(@tokens, old @at) and @at == meaning.past_daily(@tokens, last)
  proof meaning.ends_days(@tokens, last)
  if days.is_empty() { [:daily] } else { days }
}

// Reads any EXC, and all that follows it.
fn Reader.read_left_out(edit self) -> List<Days> fails Problem {
  proved require @is_in_step() and 0 < @at and @at == meaning.groups_end(@tokens, 0)
  proved require @at == @tokens.size or meaning.is_at(@tokens, @at, "EXC")
  claim if succeeds { @is_in_step() and @at == @tokens.size }
  claim if succeeds { @has_read_sun() == (old self).has_read_sun() }
  claim if succeeds and old @at < @tokens.size { meaning.ends_with_days(@tokens, old @at + 1) }
  claim if succeeds {
    every day: DayNumber {
      timing.names(result, day) == meaning.is_left_out(@tokens, @validity, day)
    }
  }

  if not @accept("EXC") { return [] }
  start = @at
  days = @read_ranges()
  if days.is_empty() { fail @expected("weekdays or dates after EXC") }
  if @at < @tokens.size { fail @expected("the end after the days that EXC leaves out") }
  months.check_left_out(@tokens[start..], @validity)
  days
}

// One list can't have both weekdays and dates, since "MON AUG 16" may mean one day or many.
fn Reader.read_ranges(edit self) -> List<Days> fails Problem {
  proved require @is_in_step()
  claim if succeeds {
    @is_in_step() and @has_read_sun() == (old self).has_read_sun()
  }

  claim if succeeds { @has_read_ranges(result, old @at) }

  (start, are_weekdays) = (@at, @is_at_weekday())
  var days = List<Days>()
  while if are_weekdays { @is_at_weekday() } else { @is_at_date() } {
    invariant @is_in_step() and @has_read_ranges(days, old @at)

    days.push(if are_weekdays { @read_weekdays() } else { @read_dates() })
  }

  months.check_list(@tokens[start..@at])
  days
}

spec fn Reader.has_read_ranges(self, days: [Days], from: Int) -> Bool {
  from <= @at
    and days.is_empty() == (@at == from)
    and meaning.are_of_one_kind(@tokens, from, @at)
    and meaning.ranges_end(@tokens, from) == meaning.ranges_end(@tokens, @at)
    and every day: DayNumber {
      meaning.ranges_name(@tokens, from, @validity, day)
        == (timing.names(days, day) or meaning.ranges_name(@tokens, @at, @validity, day))
    }
}

fn Reader.is_at_weekday(self) -> Bool { weekday_names.has(@next()) }

fn Reader.read_weekdays(edit self) -> Days fails Problem {
  proved require @is_in_step()
  claim if succeeds { @has_read(result, old @at) }

  first = @read_weekday()
  :weekdays(first, if @accept("-") { @read_weekday() } else { first })
}

fn Reader.read_dates(edit self) -> Days fails Problem {
  proved require @is_in_step()
  claim if succeeds { @has_read(result, old @at) }

  first = @read_date()
  years.range(first, if @accept("-") { @read_date() } else { first })
}

spec fn Reader.has_read(self, days: Days, from: Int) -> Bool {
  @is_in_step()
    and from < @at
    and @has_read_sun() == meaning.has_sun_before(@tokens, from)
    and meaning.begins_day(@tokens, from)
    and meaning.are_of_one_kind(@tokens, from, @at)
    and @at == meaning.range_end(@tokens, from)
    and every day: DayNumber {
      timing.is_named(days, day) == meaning.range_names(@tokens, from, @validity, day)
    }
}

fn Reader.read_weekday(edit self) -> Weekday fails Problem {
  proved require @is_in_step()
  claim if succeeds {
    @is_in_step() and @at == old @at + 1 and meaning.weekday_at(@tokens, old @at) == result
  }

  weekday = weekday_names.find(@next()) else fail @expected("a weekday")
  @at += 1
  weekday
}

fn Reader.is_at_date(self) -> Bool { @is_at_day() or @is_at_month() }

fn Reader.is_at_month(self) -> Bool { month_names.has(@next()) }

fn Reader.is_at_day(self) -> Bool { is_number_at(@tokens, @at) and @next().size <= 2 }

fn Reader.read_date(edit self) -> DayNumber fails Problem {
  proved require @is_in_step()
  claim if succeeds { @is_in_step() and @at == meaning.day_end(@tokens, old @at) }
  claim if succeeds { meaning.date_at(@tokens, old @at, @validity) == result }
  claim if succeeds {
    meaning.begins_day(@tokens, old @at) and meaning.weekday_at(@tokens, old @at) is none
  }

  month = months.of_date(@next(), @month)
  @month = month
  if @is_at_month() { @at += 1 }
  if not @is_at_day() { fail @expected("a day of the month") }
  day = @next().parse_digits(10) else fail @expected("a day of the month")
  @at += 1
  years.nearest_date(month, day, @validity)
}

fn Reader.is_at_hours(self) -> Bool {
  @next() is "H" | "HJ" | "HN" | "SR" | "SS" or (is_number_at(@tokens, @at) and @next().size == 4)
}

fn Reader.read_hours(edit self) -> (Time, Time) fails Problem {
  proved require @is_in_step()
  claim if succeeds { @is_in_step() and @at == meaning.span_end(@tokens, old @at) }
  claim if succeeds {
    @has_read_sun()
      == ((old self).has_read_sun() or result.0 is :solar(_, _) or result.1 is :solar(_, _))
  }

  // The hours hold each minute that a wall clock would put in them, on either side of midnight.
  claim if succeeds {
    every almanac: Almanac, day: DayNumber, minute: Minute {
      timing.spans(result.0, result.1, almanac, day, minute)
        == meaning.span_holds(@tokens, old @at, almanac, day, minute)
    }
  }

  if @accept("H") {
    if not @accept("24") { fail @expected("H24") }
    return (midnight, midnight)
  }

  if @accept("HJ") { return (:solar(:sunrise, 0), :solar(:sunset, 0)) }
  if @accept("HN") { return (:solar(:sunset, 0), :solar(:sunrise, 0)) }
  if calendar.read_clock(@next()) == minutes_per_day {
    fail :unreadable_schedule("hours can't begin at 2400")
  }

  start = @read_time()
  if not @accept("-") { fail @expected("a dash") }
  end = @read_time()
  if start is :solar(event, _) and end is :solar(other, _) and event == other {
    fail :unreadable_schedule("hours can't have {event.word} at both ends")
  }

  (start, end)
}

fn Reader.read_time(edit self) -> Time fails Problem {
  if @accept("SR") { return :solar(:sunrise, @read_shift()) }
  if @accept("SS") { return :solar(:sunset, @read_shift()) }
  minute = calendar.read_clock(@next()) else fail @expected("a time of day")
  @at += 1
  :clock(minute % minutes_per_day)  // An end of 2400 is the next day's 0000.
}

fn Reader.read_shift(edit self) -> Shift fails Problem {
  is_earlier = @accept("MINUS")
  if not is_earlier and not @accept("PLUS") { return 0 }
  minutes = @next().parse_digits(10) else fail @expected("1 to 99 minutes")
  if @next().size > 2 or minutes == 0 { fail @expected("1 to 99 minutes") }
  @at += 1
  if is_earlier { -Int(minutes) } else { Int(minutes) }
}
