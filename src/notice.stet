// A whole notice, read from its text and written back.

import ./area { Circle, Miles }
import ./coordinates
import ./fields
import ./height_words { read_height }
import ./heights { Band, Height, Level }
import ./problem { Problem }
import ./tokens
import ./validity { Validity, read_stamp, stamp_text }

// Numbers such as D1234/27. A draft may have no number yet, and a new notice replaces none.
pub data Heading { number: Text = "", replaces: Text = "" }

// The parts of the summary that are chosen and not calculated, such as LPPC, QRTCA, IV, BO and W.
pub data Coding { region: Text, code: Text, traffic: Text, purpose: Text, scope: Text }

// All that a coordinator writes. The boundary and the hours are kept only as the text of E) and D),
// so what's checked is always what a pilot will read. An empty schedule means all the time.
pub data Request {
  heading: Heading,
  coding: Coding,
  locations: Text,
  validity: Validity,
  schedule: Text,
  description: Text,
  lower: Height,
  upper: Height,
}

// A request, with the band and the circle that its summary gives.
pub data Notice { request: Request, band: Band, circle: Circle }

pub fn read(text: Str) -> Notice fails Problem {
  found = fields.split(text)
  heading = read_heading(found.get(:heading)) else fail :bad_field(:heading)
  (coding, band, circle) = read_summary(found.get(:summary)) else fail :bad_field(:summary)

  locations = found.get(:locations)
  if not locations.words().all(is_location) { fail :bad_field(:locations) }

  end = found.get(:end)
  validity = Validity {
    start: read_stamp(found.get(:start)) else fail :bad_field(:start),
    end: read_stamp(end.trim_suffix("EST").trim()) else fail :bad_field(:end),
    is_estimated: end.ends_with("EST"),
  }

  request = Request {
    heading,
    coding,
    locations,
    validity,
    schedule: found.get(:schedule),
    description: found.get(:description),
    lower: read_height(found.get(:lower)) else fail :bad_field(:lower),
    upper: read_height(found.get(:upper)) else fail :bad_field(:upper),
  }

  // Only the bracket shows that "G) FL15" was FL150. It's last, since a faulty field says more.
  if found.is_unclosed { fail :missing_bracket }
  Notice { request, band, circle }
}

fn read_heading(text: Str) -> Heading? {
  words = text.words().list()
  has_number = words.first() is some(first) and is_number(first)
  number = if has_number { words[0] } else { "" }
  match words[if has_number { 1 } else { 0 }..] {
    [] | ["NOTAMN"] => Heading { number }
    ["NOTAMR", replaces] if is_number(replaces) => Heading { number, replaces }
    else => none
  }
}

// A series, a serial number and a year, as in D1234/27.
fn is_number(text: Str) -> Bool {
  [series, a, b, c, d, '/', y, z] = text.bytes else return false
  series is 'A'..='Z' and [a, b, c, d, y, z].all(byte => byte.is_digit())
}

fn is_location(text: Str) -> Bool { text.size == 4 and is_capitals(text) }

fn is_capitals(text: Str) -> Bool { text.bytes.all(byte => byte is 'A'..='Z') }

fn is_made_of(text: Str, letters: Str) -> Bool {
  not text.is_empty() and text.bytes.all(byte => letters.bytes.has(byte))
}

// Some offices pad the summary's parts with spaces.
fn read_summary(text: Str) -> (Coding, Band, Circle)? {
  parts = text.split('/').map(part => part.trim())
  [region, code, traffic, purpose, scope, lower, upper, circle] = parts else return none
  is_coded = is_location(region)
    and code.size == 5
    and code.starts_with("Q")
    and is_capitals(code)
    and is_made_of(traffic, "IV")
    and is_made_of(purpose, "NBOM")
    and is_made_of(scope, "AEW")
  if not is_coded { return none }

  band = Band {
    lower: try Level.of(try three_digits(lower)),
    upper: try Level.of(try three_digits(upper)),
  }

  (Coding { region, code, traffic, purpose, scope }, band, try read_circle(circle))
}

fn read_circle(text: Str) -> Circle? {
  parts = tokens.split(text)
  [north, _, east, _, radius] = parts else return none
  if north.text.size != 4 or east.text.size != 5 { return none }
  (center, _) = try coordinates.position_at(parts, 0)
  Circle { center, radius_miles: try Miles.of(try three_digits(radius.text)) }
}

fn three_digits(text: Str) -> Int? {
  if text.size == 3 { Int.of(try text.parse_digits(10)) } else { none }
}

// Removes the spacing that reading a notice would remove.
pub fn tidy(request: Request) -> Request {
  Request {
    ..request,
    locations: fields.tidy(request.locations),
    schedule: fields.tidy(request.schedule),
    description: fields.tidy(request.description),
  }
}

pub spec fn is_about_text(problem: Problem) -> Bool {
  problem is :misleading_text | :missing_field(_) | :bad_field(:heading | :summary | :locations)
}

// Returns the text of a notice, once it has been seen to read back the same. Free text could
// otherwise pass for a field, and give pilots other heights than those that were checked.
pub fn write_exactly(notice: Notice) -> Text fails Problem {
  claim if succeeds { read(result) == notice }
  claim if fails problem { is_about_text(problem) }

  text = write(notice)
  read_back = read(text) catch problem {
    // The times and the heights are always well written, so only other text can have upset them.
    fail match problem {
      :bad_field(:heading | :summary | :locations) | :missing_field(_) => problem
      else => Problem.misleading_text
    }
  }

  if read_back != notice { fail :misleading_text }
  text
}

fn write(notice: Notice) -> Text {
  request = notice.request
  validity = request.validity
  estimate = if validity.is_estimated { " EST" } else { "" }

  var text = "({heading_text(request.heading)}\nQ) {summary_text(notice)}\n"
  text.add("A) {request.locations} B) {stamp_text(validity.start)} ")
  text.add("C) {stamp_text(validity.end)}{estimate}\n")
  if not request.schedule.is_empty() { text.add("D) {request.schedule}\n") }
  text.add("E) {request.description}\nF) {request.lower} G) {request.upper})\n")
  text
}

fn heading_text(heading: Heading) -> Text {
  kind = if heading.replaces.is_empty() { "NOTAMN" } else { "NOTAMR {heading.replaces}" }
  if heading.number.is_empty() { kind } else { "{heading.number} {kind}" }
}

fn summary_text(notice: Notice) -> Text {
  (coding, band, circle) = (notice.request.coding, notice.band, notice.circle)
  "{coding.region}/{coding.code}/{coding.traffic}/{coding.purpose}/{coding.scope}"
    + "/{band.lower.zero_pad(3)}/{band.upper.zero_pad(3)}"
    + "/{coordinates.short_text(circle.center)}{circle.radius_miles.zero_pad(3)}"
}
