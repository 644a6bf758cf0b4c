// The limits that E) states in its prose, as in "UP TO FL200" or "SFC-5000FT AMSL".

import ./height_words { height_at, range_joiners, read_height }
import ./heights { Ground, Height, is_above, never_exceeds, surely_exceeds }
import ./problem { Problem }
import ./tokens { text_at }

pub type Side = floor | ceiling

// Its words are meant as a height, but may not be a valid one.
pub data Limit { side: Side, words: Text }

// Each stated limit can be read, and lies from F) to G).
pub spec fn are_inside(description: Str, lower: Height, upper: Height, ground: Ground?) -> Bool {
  every limit in limits(description) { is_inside(limit, lower, upper, ground) }
}

// Unknown ground counts against a ceiling that may be above G), or a floor that may be below F).
spec fn is_inside(limit: Limit, lower: Height, upper: Height, ground: Ground?) -> Bool {
  height = read_height(limit.words) else return false
  match limit.side {
    :ceiling => never_exceeds(height, upper, ground)
      and (lower is :surface or not surely_exceeds(lower, height, ground))
    :floor => (lower is :surface or never_exceeds(lower, height, ground))
      and not surely_exceeds(height, upper, ground)
  }
}

// Reports the first height that can't be read, and each other kind of problem once.
pub fn check(description: Str, lower: Height, upper: Height, ground: Ground?) -> List<Problem> {
  claim result.is_empty() == are_inside(description, lower, upper, ground)

  var problems = List<Problem>()
  for limit in limits(description) {
    problem = problem_with(limit, lower, upper, ground) else continue
    if problem is :unreadable_height(_) and problems.any(each => each is :unreadable_height(_)) {
      continue
    }

    problems.push_unique(problem)
  }

  problems
}

// Either side is compared with both fields, so "FL200-FL030" doesn't pass for being backward.
fn problem_with(limit: Limit, lower: Height, upper: Height, ground: Ground?) -> Problem? {
  claim (result is none) == is_inside(limit, lower, upper, ground)

  height = read_height(limit.words) else return :unreadable_height(limit.words)
  is_too_high = is_above(height, upper, ground)
  is_too_low = if lower is :surface { some(false) } else { is_above(lower, height, ground) }
  if is_too_high is some(true) { return :stated_ceiling_too_high }
  if is_too_low is some(true) { return :stated_floor_too_low }

  is_outside = if limit.side is :ceiling { is_too_high } else { is_too_low }
  if is_outside is none { :needs_ground } else { none }
}

// Returns the ceiling of each "UP TO", and the floor and ceiling of each two joined heights.
pub fn limits(description: Str) -> List<Limit> {
  all = tokens.split(description)
  var found = List<Limit>()
  for at, token in all {
    if token.text == "UP" and text_at(all, at + 1) == "TO" {
      (ceiling, _) = height_at(all, at + 2) else continue
      found.push(Limit { side: :ceiling, words: ceiling })
    } else if height_at(all, at) is some((floor, end)) {
      var next = end
      while range_joiners.has(text_at(all, next)) { next += 1 }
      if next == end { continue }
      (ceiling, _) = height_at(all, next) else continue
      found.push(Limit { side: :floor, words: floor })
      found.push(Limit { side: :ceiling, words: ceiling })
    }
  }

  found
}
