// Reads, checks and drafts the temporary airspace notices that keep traffic away from a fire.

import ./src/area { Area }
import ./src/boundary
import ./src/hours { Period }
import ./src/notice { Notice, Request }
import ./src/problem { Problem }
import ./src/schedule

// Reads one notice. It may still contradict itself, and its D) and E) are kept as they're written.
export fn parse(text: Str) -> Notice fails Problem { notice.read(text) }

// Returns the area that's described in the text of an E) field.
export fn read_area(description: Str) -> Area fails Problem { boundary.read(description) }

// Returns the words for an area, to put in a request's description.
export fn describe_area(area: Area) -> Text { boundary.write(area) }

// Returns the periods in which a request is active, in order.
export fn active_periods(request: Request) -> List<Period> fails Problem {
  hours.active_periods(schedule.read(request.schedule, request.validity), request.validity)
}

// Returns a problem in words.
export fn explain(problem: Problem) -> Text { "{problem}" }
