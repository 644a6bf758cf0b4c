// Reads the schedule in D), such as "MON-FRI 0800-1200 1400-1800, AUG 14 15 2200-0200".

import time { Date, DayNumber }
import ./hours { Days, MinuteOfDay, Slot, Validity, Weekday, minutes_per_day, weekday_names }
import ./meaning
import ./problem { Problem }
import ./tokens { Token, is_number_at, text_at }

const month_names: [Str; 12] = [
  "JAN", "FEB", "MAR", "APR", "MAY", "JUN", "JUL", "AUG", "SEP", "OCT", "NOV", "DEC",
]

pub type Month = Int where 1 <= it <= 12

// A month applies to all the dates that follow it, until another is named.
type Reader { tokens: List<Token>, validity: Validity, at: Size = 0, month: Month? }

// A schedule is a series of groups, each with some days and then some hours. An empty one is active
// all the time.
pub fn read(text: Str, validity: Validity) -> List<Slot> fails Problem {
  if text.is_blank() {
    return [Slot { days: :daily, start: 0, end: minutes_per_day }]
  }

  // Punctuation between groups, dates and hours means nothing.
  words = tokens.split(text.replace(",", " ")).filter(token => token.text is not ";" | "." | "UTC")

  // "10 AUG 27" may be one date with its year, so if any date has a month, the first needs one.
  has_month = words.any(word => month_names.has(word.text))
  month = if has_month { none } else { only_month(validity) }
  var reader = Reader { tokens: words, validity, month }
  var slots = List<Slot>()
  loop {
    all_days = reader.read_days()
    if not reader.is_at_hours() { fail reader.expected("hours such as 0800-1800") }
    while reader.is_at_hours() {
      (start, end) = reader.read_hours()
      for days in all_days { slots.push(Slot { days, start, end }) }
    }

    if reader.at == reader.tokens.size { return slots }
  }
}

// Dates may leave out their month if the validity lies within one.
fn only_month(validity: Validity) -> Month? {
  claim if result is some(month) {
    every date: Date {
      if validity.start / 1440 <= date.day_number() <= (validity.end - 1) / 1440 {
        date.month == month
      }
    }
  }

  first = hours.date_of(validity.start)
  last = hours.date_of(max(validity.start, validity.end - 1))
  if first.year_month() == last.year_month() { first.month } else { none }
}

fn Reader.next(self) -> Str { text_at(@tokens, @at) }

fn Reader.accept(edit self, text: Str) -> Bool {
  if @next() != text { return false }
  @at += 1
  true
}

fn Reader.expected(self, what: Str) -> Problem {
  found = if @next().is_empty() { "the end" } else { @next() }
  :unreadable_schedule("expected {what}, and found {found}")
}

// One group can't have both weekdays and dates, since "MON AUG 16" may mean one day or many.
fn Reader.read_days(edit self) -> List<Days> fails Problem {
  var days = List<Days>()
  _ = @accept("DAILY")
  if weekday_names.has(@next()) {
    while weekday_names.has(@next()) {
      first = @read_weekday()
      days.push(:weekdays(first, if @accept("-") { @read_weekday() } else { first }))
    }
  } else {
    while month_names.has(@next()) or @is_at_day() {
      first = @read_date()
      last = if @accept("-") { @read_date() } else { first }
      if last < first { fail :unreadable_schedule("a range of dates runs backward") }
      days.push(:dates(first, last))
    }
  }

  _ = @accept("DAILY")
  if days.is_empty() { [:daily] } else { days }
}

fn Reader.read_weekday(edit self) -> Weekday fails Problem {
  weekday = weekday_names.find(@next()) else fail @expected("a weekday")
  @at += 1
  weekday
}

fn Reader.is_at_day(self) -> Bool { is_number_at(@tokens, @at) and @next().size <= 2 }

fn Reader.read_date(edit self) -> DayNumber fails Problem {
  if month_names.find(@next()) is some(index) {
    @month = index + 1
    @at += 1
  }

  month = @month else fail @expected("a month before the date")
  if not @is_at_day() { fail @expected("a day of the month") }
  day = @next().to_int() else fail @expected("a day of the month")
  @at += 1
  nearest_date(month, day, @validity)
}

// Dates have no year, so each takes the one that puts it in the validity, or else nearest to it.
fn nearest_date(month: Month, day: Int, validity: Validity) -> DayNumber fails Problem {
  claim if succeeds {
    Date.from_day_number(result).month == month and Date.from_day_number(result).day == day
  }

  // A date that's in the validity is never put in another year.
  claim if succeeds {
    every date: Date {
      if date.month == month
          and date.day == day
          and validity.start / 1440 <= date.day_number() <= validity.end / 1440 {
        result == date.day_number()
      }
    }
  }

  (first, last) = (hours.date_of(validity.start), hours.date_of(validity.end))
  var dates = List<Date>()
  for year in first.year - 1..max(first.year, last.year) + 2 {
    invariant every date: Date {
      dates.has(date)
        == (date.month == month and date.day == day and first.year - 1 <= date.year < year)
    }

    if Date.of(year, month, day) is some(date) { dates.push(date) }
  }

  name = "{month_names[month - 1]} {day}"
  if dates.count(date => first <= date <= last) > 1 {
    fail :unreadable_schedule("{name} comes more than once in the validity")
  }

  nearest = dates.min_by(date => max(time.days_between(date, first), time.days_between(last, date)))
  (nearest else fail :unreadable_schedule("there's no {name}")).day_number()
}

fn Reader.is_at_hours(self) -> Bool {
  @next() == "H" or (is_number_at(@tokens, @at) and @next().size == 4)
}

// An end that isn't after its start is on the next day.
fn Reader.read_hours(edit self) -> (MinuteOfDay, Int) fails Problem {
  claim if succeeds {
    @at == meaning.span_end(@tokens, old @at) and result.0 < result.1 <= 2880
  }

  // The hours hold each minute that a wall clock would put in them, on either side of midnight.
  claim if succeeds {
    every time: MinuteOfDay {
      (result.0 <= time < result.1) == meaning.span_holds(@tokens, old @at, true, false, time)
        and (time + 1440 < result.1) == meaning.span_holds(@tokens, old @at, false, true, time)
    }
  }

  if @accept("H") {
    if not @accept("24") { fail @expected("H24") }
    return (0, minutes_per_day)
  }

  start = MinuteOfDay.of(@read_clock()) else fail :unreadable_schedule("hours can't begin at 2400")
  if not @accept("-") { fail @expected("a dash") }
  end = @read_clock()
  (start, hours.through_midnight(if end > start { end } else { end + minutes_per_day }))
}

fn Reader.read_clock(edit self) -> Int fails Problem {
  minute = hours.read_clock(@next()) else fail @expected("a time of day")
  @at += 1
  minute
}
