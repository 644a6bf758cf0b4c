// When a date in D) may leave out its month. Such a bare day takes the month that was last named,
// or if D) names none at all, the validity's only month. It's refused in three cases, which have a
// function each below:
// - It has no month to take.
// - It begins a list that goes on to name a month.
// - It begins the list after EXC, and the validity has more than one month.

import time { Date }
import ./calendar { Month, month_names }
import ./problem { Problem }
import ./tokens { Token, is_number_at }
import ./validity { Validity }

// Returns the month that's in force until one is named. If any date has a month, the first needs
// one, since "10 AUG 27" may be one date with its year.
pub fn implied(words: [Token], validity: Validity) -> Month? {
  if names_a_month(words) { none } else { only_month(validity) }
}

// Returns the month of the date that begins with this word. That's then the one in force.
pub fn of_date(word: Str, in_force: Month?) -> Month fails Problem {
  if month_names.find(word) is some(index) { return index + 1 }
  in_force else fail :unreadable_schedule("expected a month before the date, and found {word}")
}

// "14 AUG 27" may be one date with its year, whatever month is in force.
pub fn check_list(list: [Token]) fails Problem {
  if is_number_at(list, 0) and names_a_month(list) {
    fail :unreadable_schedule("a list of dates that names a month has to begin with one")
  }
}

// In "JUL 28-AUG 03 H24 EXC 30", the month that was last named isn't the one that's meant.
pub fn check_left_out(list: [Token], validity: Validity) fails Problem {
  if is_number_at(list, 0) and only_month(validity) is none {
    fail :unreadable_schedule("dates after EXC need a month, since the validity has more than one")
  }
}

fn names_a_month(words: [Token]) -> Bool { words.any(word => month_names.has(word.text)) }

fn only_month(validity: Validity) -> Month? {
  claim if result is some(month) {
    every date: Date {
      if validity.start / 1440 <= date.day_number() <= (validity.end - 1) / 1440 {
        date.month == month
      }
    }
  }

  (first, last) = validity.dates()
  if first.year_month() == last.year_month() { first.month } else { none }
}
