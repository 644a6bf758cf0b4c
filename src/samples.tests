// The samples that tests share. A test builds a notice by naming the parts in which it differs, as
// in `Sample { schedule: "H24" }` or `Sample { ..full, upper: "FL150" }`.

import ./calendar { Minute }
import ./earth { Position, degree }
import ./heights { Ground }
import ./notice { Request }
import ./validity { Validity, read_stamp }

// A notice as it's written. By default it's a circle with no schedule and no contradiction, and
// is valid from Friday to Sunday.
pub data Sample {
  heading: Text = "D1234/27 NOTAMN",
  coding: Text = "LPPC/QRTCA/IV/BO/W",
  band: Text = "000/050",
  circle: Text = "4015N00735W005",
  locations: Text = "LPPC",
  start: Text = "2708131400",
  end: Text = "2708152100",
  schedule: Text = "",  // If it's empty, there's no D).
  area: Text = "3NM RADIUS CENTRED ON 401500N 0073500W",
  more: Text = "",  // E) goes on with this, straight after the area.
  lower: Text = "SFC",
  upper: Text = "5000FT AMSL",
}

// It's laid out as a draft is.
pub fn Sample.text(self) -> Text {
  schedule = if @schedule.is_empty() { "" } else { "D) {@schedule}\n" }
  """
    ({@heading}
    Q) {@coding}/{@band}/{@circle}
    A) {@locations} B) {@start} C) {@end}
    {schedule}E) {@area}{@more}
    F) {@lower} G) {@upper})

    """
}

pub fn Sample.parsed(self) -> notice.Notice { notice.read(@text()) }

pub fn Sample.request(self) -> Request { @parsed().request }

// A notice that has every field, a list of corners and no contradiction.
pub const full = Sample {
  band: "000/095",
  circle: "4014N00727W007",
  start: "2708130100",
  end: "2708152300 EST",
  schedule: "DAILY 0600-2100 2200-0200",
  area: in_the_serra("401500N 0073500W - 402000N 0072500W - 401000N 0072000W - 401500N 0073500W"),
  upper: "9500FT AMSL",
}

pub fn in_the_serra(boundary: Str) -> Text {
  "FIRE FIGHTING IN SERRA DA ESTRELA WI AREA\n{boundary}."
}

// The ground of the Serra da Estrela.
pub const mountain = Ground { lowest: 600, highest: 1993, unit: :metres }

pub fn in_degrees(north: Int, east: Int) -> Position {
  Position { latitude: north * degree, longitude: east * degree }
}

// Takes a time as B) and C) write it.
pub fn minute_of(text: Str) -> Minute { read_stamp(text) else panic("not a time: {text}") }

pub fn valid(start: Str, end: Str) -> Validity {
  Validity { start: minute_of(start), end: minute_of(end) }
}
