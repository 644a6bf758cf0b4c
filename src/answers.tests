// What tests expect of a whole notice, through the calls that a host makes.

import ../airspace
import ./heights { Ground }
import ./problem { Problem }
import ./samples { Sample, minute_of }

pub fn findings(sample: Sample, ground: Ground? = none) -> List<Text> {
  airspace.check(sample.parsed(), ground).map(airspace.explain)
}

pub fn redraft(sample: Sample, ground: Ground? = none) -> Text {
  airspace.draft(sample.request(), ground)
}

// It has no findings, its draft changes nothing but the circle, and it has any periods given.
pub fn expect_passes(
  sample: Sample,
  periods: [Span]? = none,
  ground: Ground? = none,
  circle: Str = "4015N00735W003",
) {
  expect findings(sample, ground) == []
  expect redraft(sample, ground) == Sample { ..sample, circle }.text()
  if periods is some(expected) { expect_periods(sample, expected) }
}

// Returns the only problem that it has. A draft has to be refused for the same reason, and so do
// the periods if it's an unreadable schedule.
pub fn refusal(sample: Sample, ground: Ground? = none) -> Problem {
  problems = airspace.check(sample.parsed(), ground)
  expect problems.size == 1

  only = problems[0]
  expect redraft(sample, ground) fails problem and problem == only
  if only is :unreadable_schedule(_) {
    expect airspace.active_periods(sample.request()) fails problem and problem == only
  }

  only
}

// The same, in words.
pub fn reason(sample: Sample, ground: Ground? = none) -> Text {
  airspace.explain(refusal(sample, ground))
}

// A period's start and end, as MMDDHHMM in the year of B). A time that goes on with seconds is the
// true one of a sunrise or a sunset, so the answer may be up to three minutes outside it.
pub type Span = (Text, Text)

pub fn expect_periods(sample: Sample, expected: [Span]) {
  periods = airspace.active_periods(sample.request())
  expect periods.size == expected.size

  year = sample.start[..2]
  for at, (start, end) in expected {
    expect_time(periods[at].start, "{year}{start}", outward: -1)
    expect_time(periods[at].end, "{year}{end}", outward: 1)
  }
}

fn expect_time(minute: Int, text: Str, outward: Int) {
  (whole, seconds) = text.cut(':')
  gap = minute - minute_of(whole)
  if seconds?.to_int() is some(more) {
    expect 0 <= (gap * 60 - more) * outward <= 180
  } else {
    expect gap == 0
  }
}

// The periods from 0600 to 2100 on some dates, as in "0225 0301".
pub fn daytime(dates: Str) -> List<Span> { dates.words().map(date => ("{date}0600", "{date}2100")) }

// A reason follows one of these.
pub const no_boundary = "the boundary in E) can't be read:"
pub const no_schedule = "the schedule in D) can't be read:"
