// What the words of D) mean, for the claims. It goes by a wall clock, so that a slip in the
// arithmetic of schedule.stet isn't repeated here.

import ./tokens { Token }

// A span is H24, or two times of day with a dash between them.
pub spec fn span_end(words: [Token], at: Int) -> Int {
  if is_at(words, at, "H") { at + 2 } else { at + 3 }
}

// Whether a span holds a time of day, given whether its group names this day and the one before.
pub spec fn span_holds(
  words: [Token],
  at: Int,
  is_today: Bool,
  was_yesterday: Bool,
  time: Int,
) -> Bool {
  if is_at(words, at, "H") { return is_today }
  (from, to) = (number_at(words, at), number_at(words, at + 2))
  clock = time / 60 * 100 + time % 60
  (has_begun, has_ended) = (clock >= from, clock >= to and to != 2359)
  if from < to {
    is_today and has_begun and not has_ended
  } else {
    (is_today and has_begun) or (was_yesterday and not has_ended)
  }
}

pub spec fn is_at(words: [Token], at: Int, text: Str) -> Bool {
  0 <= at < words.size and words[at].text == text
}

pub spec fn number_at(words: [Token], at: Int) -> Int {
  if 0 <= at < words.size { value_of_digits(words[at].text, 10) } else { 0 }
}
