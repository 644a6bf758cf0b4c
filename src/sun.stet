// When the sun rises and sets on an area, day by day. All is in UTC.

import math { tau }
import time { DayNumber }
import ./earth
import ./outline { Outline }

pub table Event | word: Str {
  sunrise       | "SR"
  sunset        | "SS"
}

// Minutes since midnight. In the region they run from about 0410 to 2215, so a schedule can move
// one by 99 minutes and stay on the same day.
pub type SunTime = Int where 240 <= it < 1340

// An event comes no earlier and no later than this, anywhere in an area.
pub data Spread { earliest: SunTime, latest: SunTime }

pub data Times { sunrise: Spread, sunset: Spread }

pub fn Times.of(self, event: Event) -> Spread {
  if event is :sunrise { @sunrise } else { @sunset }
}

// An area's times on a run of days. Clock times need none, so theirs is empty.
pub data Almanac { first_day: DayNumber = 0, days: List<Times> = [] }

pub spec fn entry(almanac: Almanac, day: Int) -> Times? {
  at = day - almanac.first_day
  if 0 <= at < almanac.days.size { almanac.days[at] } else { none }
}

pub fn Almanac.of(outline: Outline, first: DayNumber, last: DayNumber) -> Almanac {
  require first <= last
  claim every day: DayNumber {
    if first <= day <= last { entry(result, day) == times_on(day, outline) }
  }

  days = List.filled_by(last - first + 1, at => times_on(first + at, outline))
  Almanac { first_day: first, days }
}

// Panics on a day that it lacks, so that no time is ever guessed.
pub fn Almanac.on(self, day: DayNumber) -> Times { @days[day - @first_day] }

// The sun's center is 50 minutes of arc below the horizon as it rises or sets.
const horizon = (-50.0 / 60.0).to_radians()

// The ground curves with this radius in the region, from east to west.
const earth_radius_metres = 6_383_000.0

// Half a minute is more than all that could put a time inside the true one: about 5 seconds from
// the formula, 8 from the corners that an outline leaves out, and 7 from the middle of a long side.
const margin_minutes = 0.5

type Extreme = earliest | latest

// Returns a day's times, rounded outward.
pub fn times_on(day: DayNumber, outline: Outline) -> Times {
  Times { sunrise: spread(:sunrise, day, outline), sunset: spread(:sunset, day, outline) }
}

fn spread(event: Event, day: DayNumber, outline: Outline) -> Spread {
  Spread {
    earliest: sun_time((time_of(:earliest, event, day, outline) - margin_minutes).floor()),
    latest: sun_time((time_of(:latest, event, day, outline) + margin_minutes).ceil()),
  }
}

fn sun_time(minutes: F64) -> SunTime {
  minutes.to_int() else panic("the sun rises and sets every day in the region")
}

// In minutes since midnight.
fn time_of(extreme: Extreme, event: Event, day: DayNumber, outline: Outline) -> F64 {
  places = if extreme is :earliest { outline.east } else { outline.west }

  // The sun is higher on the side of a circle that faces it, by the angle that the radius spans.
  rim = F64(outline.radius_metres) / earth_radius_metres
  faces_the_sun = (extreme, event) is (:earliest, :sunrise) | (:latest, :sunset)
  altitude = if faces_the_sun { horizon - rim } else { horizon + rim }

  // The sun moves along its yearly path as the day goes on, so the first answer is only a guess.
  var minutes = 720.0
  for _ in 0..2 {
    sun = Sun.at(F64(day) + minutes / 1440.0)
    times = places.map(place => sun.passes(altitude, event, place))
    minutes = (if extreme is :earliest { times.min() } else { times.max() })
      else panic("an area has a position")
  }

  minutes
}

// Its declination is in radians, and it's over Greenwich this many minutes after midnight.
data Sun { declination: F64, noon: F64 }

// The Astronomical Almanac's short formulas, which are good to about a hundredth of a degree.
fn Sun.at(days_since_1970: F64) -> Sun {
  days = days_since_1970 - 10_957.5  // They count from noon on 1 January 2000.
  mean_longitude = (280.460 + 0.985_647_4 * days).to_radians()
  anomaly = (357.528 + 0.985_600_3 * days).to_radians()
  longitude = mean_longitude + (1.915 * anomaly.sin() + 0.020 * (2.0 * anomaly).sin()).to_radians()
  tilt = (23.439 - 0.000_000_4 * days).to_radians()

  right_ascension = (tilt.cos() * longitude.sin()).atan2(longitude.cos())
  turns = (right_ascension - mean_longitude) / tau
  Sun {
    declination: (tilt.sin() * longitude.sin()).asin(),
    noon: 720.0 + 1440.0 * (turns - turns.round()),
  }
}

// Returns when it climbs or sinks past an altitude, in minutes since midnight.
fn Sun.passes(self, altitude: F64, event: Event, place: earth.Position) -> F64 {
  (north, east) = (earth.radians(place.latitude), earth.radians(place.longitude))
  from_noon = (
    (altitude.sin() - north.sin() * @declination.sin()) / (north.cos() * @declination.cos())
  ).acos()
  hour_angle = if event is :sunrise { -from_noon } else { from_noon }
  @noon + 1440.0 * (hour_angle - east) / tau
}
