// Reads, checks and drafts the temporary airspace notices that keep traffic away from a fire.

import time { DayNumber }
import ./src/activity
import ./src/area { Area, Circle }
import ./src/boundary
import ./src/calendar { Minute }
import ./src/coverage
import ./src/earth { Position }
import ./src/fields
import ./src/height_words
import ./src/heights { Band, Ground }
import ./src/hours { Hours, Period, days_needed }
import ./src/meaning
import ./src/notice { Notice, Request }
import ./src/outline { Outline }
import ./src/problem { Problem }
import ./src/schedule
import ./src/stated
import ./src/sun { Almanac }
import ./src/timetable { Slot }
import ./src/timing
import ./src/tokens
import ./src/wording

// Reads one notice. It may still contradict itself, and its D) and E) are kept as they're written.
export fn parse(text: Str) -> Notice fails Problem { notice.read(text) }

// Returns each contradiction in a notice, and each part that couldn't be checked. The ground is
// only needed to compare a height above it with one above sea level.
export fn check(notice: Notice, ground: Ground?) -> List<Problem> {
  claim result.is_empty() == (is_covered(notice, ground) and is_consistent(notice.request, ground))

  // No position that E) gives is outside the circle, whatever area was made of them.
  claim if result.is_empty() { holds_positions(notice.circle, notice.request.description) }

  // No ceiling that E) states is above the summary's band, wherever the ground may be.
  claim if result.is_empty() { holds_ceilings(notice, ground) }

  // A notice that passes has a schedule that was understood, and is active at some time.
  claim if result.is_empty() {
    meaning.is_understood(notice.request.schedule)
      and any minute: Minute { is_active(notice.request, minute) }
  }

  claim if result.is_empty() { needs_no_guess(notice.request) }

  request = notice.request
  check_order(request.description)
    + check_area(request.description, notice.circle)
    + check_heights(request, notice.band, ground)
    + check_hours(request)
}

// Writes a notice with a freshly calculated summary. To mend a parsed notice, pass its request.
// Fails with the first problem that a new summary can't mend.
export fn draft(request: Request, ground: Ground?) -> Text fails Problem {
  claim if succeeds {
    is_covered(parse(result), ground) and check(parse(result), ground).is_empty()
  }

  claim if succeeds { parse(result).request == notice.tidy(request) }
  claim if succeeds {
    is_sound(parse(result).request, ground) and is_tight(parse(result), ground)
  }

  // A sound request can only be refused because its text wouldn't read back.
  claim if is_sound(notice.tidy(request), ground) and fails problem {
    notice.is_about_text(problem)
  }

  tidied = notice.tidy(request)

  // This comes first, since a D) out of order can make the area unreadable too.
  if check_order(tidied.description).first() is some(problem) { fail problem }

  drafted = summarize(tidied, ground)
  if check(drafted, ground).first() is some(problem) { fail problem }
  notice.write_exactly(drafted)
}

fn summarize(request: Request, ground: Ground?) -> Notice fails Problem {
  claim if succeeds {
    result.request == request and is_covered(result, ground) and is_tight(result, ground)
  }

  claim succeeds == has_summary(request, ground)

  circle = area.enclosing_circle(boundary.read(request.description)) else fail :area_too_large
  band = heights.band_for(request.lower, request.upper, ground) else fail :needs_ground
  Notice { request, band, circle }
}

// The summary holds all of the area, and all of the heights wherever the ground may be.
spec fn is_covered(notice: Notice, ground: Ground?) -> Bool {
  (request, circle) = (notice.request, notice.circle)
  described = boundary.read(request.description) catch _ { return false }
  area.is_within(described, circle.center, circle.radius_miles)
    and heights.covers_everywhere(notice.band, request.lower, request.upper, ground)
}

// A radius or a band that's one step smaller wouldn't do.
spec fn is_tight(notice: Notice, ground: Ground?) -> Bool {
  described = boundary.read(notice.request.description) catch _ { return false }
  area.is_tightest(described, notice.circle)
    and heights.is_tightest(notice.band, notice.request.lower, notice.request.upper, ground)
}

spec fn is_sound(request: Request, ground: Ground?) -> Bool {
  has_summary(request, ground) and is_consistent(request, ground)
}

// The area can be read and isn't too large, and the ground is given if a height stands on it.
spec fn has_summary(request: Request, ground: Ground?) -> Bool {
  described = boundary.read(request.description) catch _ { return false }
  area.fits_a_summary(described)
    and (ground is not none or not heights.needs_ground(request.lower, request.upper))
}

// F) is below G), they cover the limits in E), the validity covers the hours in D), and E) has no
// D) of its own. No summary can mend these.
spec fn is_consistent(request: Request, ground: Ground?) -> Bool {
  hours = hours_meant(request) else return false
  timing.have_no_fault(hours)
    and heights.are_in_order(request.lower, request.upper, ground)
    and stated.are_inside(request.description, request.lower, request.upper, ground)
    and not fields.has_late_schedule(request.description)
}

// The claims put these parts together for themselves, so that they'd show a slip in `hours_of`.
spec fn hours_meant(request: Request) -> Hours? {
  timetable = schedule.read(request.schedule, request.validity) catch _ { return none }
  almanac = almanac_for(timetable.slots, request) catch _ { return none }
  Hours { timetable, validity: request.validity, almanac }
}

spec fn is_active(request: Request, minute: Minute) -> Bool {
  hours = hours_meant(request) else return false
  timing.is_valid_at(request.validity, minute)
    and meaning.includes(request.schedule, request.validity, hours.almanac, minute)
}

// D) can be read, any sunrise or sunset in it can be worked out, and it has no slip.
spec fn has_periods(request: Request) -> Bool {
  hours = hours_meant(request) else return false
  every slot in hours.timetable.slots { not timing.is_slip(hours, slot) }
}

// A sunrise or a sunset in D) has an area to be worked out for.
spec fn needs_no_guess(request: Request) -> Bool {
  not meaning.names_the_sun(request.schedule) or outline_of(request.description) succeeds
}

spec fn holds_positions(circle: Circle, description: Str) -> Bool {
  every place: Position {
    if wording.is_written(tokens.split(description), place) {
      earth.distance(circle.center, place) <= circle.radius_miles * 1852
    }
  }
}

spec fn holds_ceilings(notice: Notice, ground: Ground?) -> Bool {
  every limit in stated.limits(notice.request.description) {
    if limit.side is :ceiling {
      height_words.read_height(limit.words) is some(ceiling)
        and heights.covers_everywhere(notice.band, notice.request.lower, ceiling, ground)
    }
  }
}

// A request that wasn't parsed from a notice may have a D) in its E).
fn check_order(description: Str) -> List<Problem> {
  if fields.has_late_schedule(description) { [:missing_field(:schedule)] } else { [] }
}

fn check_area(description: Str, circle: Circle) -> List<Problem> {
  described = boundary.read(description) catch problem { return [problem] }
  area.check(described, circle)
}

fn check_heights(request: Request, band: Band, ground: Ground?) -> List<Problem> {
  claim result.is_empty()
    == (heights.covers_everywhere(band, request.lower, request.upper, ground)
      and heights.are_in_order(request.lower, request.upper, ground)
      and stated.are_inside(request.description, request.lower, request.upper, ground))

  var problems = heights.check(band, request.lower, request.upper, ground)

  // Both may ask for the ground.
  for problem in stated.check(request.description, request.lower, request.upper, ground) {
    problems.push_unique(problem)
  }

  problems
}

fn check_hours(request: Request) -> List<Problem> {
  hours = hours_of(request) catch problem { return [problem] }
  coverage.check(hours)
}

fn hours_of(request: Request) -> Hours fails Problem {
  timetable = schedule.read(request.schedule, request.validity)
  almanac = almanac_for(timetable.slots, request)
  Hours { timetable, validity: request.validity, almanac }
}

fn almanac_for(slots: [Slot], request: Request) -> Almanac fails Problem {
  claim succeeds == (not timing.need_the_sun(slots) or outline_of(request.description) succeeds)

  // Each valid day has its own times for the area in E), and so do the days on either side.
  claim if succeeds and timing.need_the_sun(slots) {
    every day: DayNumber {
      if request.validity.start / 1440 - 1 <= day <= request.validity.end / 1440 + 1 {
        sun.entry(result, day) == sun.times_on(day, outline_of(request.description))
      }
    }
  }

  if not slots.any(slot => slot.follows_sun()) { return Almanac {} }
  (first, last) = days_needed(slots, request.validity)
  Almanac.of(outline_of(request.description), first, last)
}

fn outline_of(description: Str) -> Outline fails Problem {
  claim if succeeds { outline.of(boundary.read(description)) == result }

  // No position that E) gives is outside the region.
  claim if succeeds {
    every place: Position {
      if wording.is_written(tokens.split(description), place) {
        25 * earth.degree <= place.latitude <= 45 * earth.degree
          and -35 * earth.degree <= place.longitude <= 0
      }
    }
  }

  described = boundary.read(description) catch problem { fail :no_sun_times("{problem}") }
  outline.of(described)
    else fail :no_sun_times("the area in E) reaches outside 25°N to 45°N or 35°W to 0°")
}

// Returns the area that's described in the text of an E) field.
export fn read_area(description: Str) -> Area fails Problem {
  claim if succeeds {
    boundary.has_every_position(result, tokens.split(description))
  }

  claim if succeeds {
    boundary.has_every_distance(result, wording.split(tokens.split(description)))
  }

  boundary.read(description)
}

// Returns the words for an area, to put in a request's description.
export fn describe_area(area: Area) -> Text { boundary.write(area) }

// Returns the periods in which a request is active, in order.
export fn active_periods(request: Request) -> List<Period> fails Problem {
  claim succeeds == has_periods(request)
  claim if succeeds { needs_no_guess(request) }

  // Clock times need no area, and are never a slip.
  claim if not meaning.names_the_sun(request.schedule) {
    succeeds == (schedule.read(request.schedule, request.validity) succeeds)
  }

  claim if succeeds {
    meaning.is_understood(request.schedule) and timing.are_apart(result)
  }

  claim if succeeds {
    every minute: Int {
      timing.holds(result, minute)
        == (Minute.of(minute) is some(known) and is_active(request, known))
    }
  }

  hours = hours_of(request)
  if coverage.first_slip(hours) is some(problem) { fail problem }
  activity.periods_in(hours)
}

// Returns a problem in words.
export fn explain(problem: Problem) -> Text { "{problem}" }
