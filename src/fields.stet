// Cuts a notice into its heading and its lettered fields.

import unicode
import ./problem { Problem }

pub table Field | label: Str    | form: Str {
  heading       | "the heading" | "like D1234/27 NOTAMN, or D1235/27 NOTAMR D1234/27"
  summary       | "Q)"          | "like LPPC/QRTCA/IV/BO/W/000/050/4015N00735W005"
  locations     | "A)"          | "one or more locations such as LPPC"
  start         | "B)"          | "a time, as YYMMDDHHMM"
  end           | "C)"          | "a time, as YYMMDDHHMM, with EST if it's estimated"
  schedule      | "D)"          | "a schedule such as DAILY 0600-2100"
  description   | "E)"          | "a description of the area"
  lower         | "F)"          | "a height such as SFC, 500FT AGL, 900M AMSL or FL050"
  upper         | "G)"          | "a height such as 3000FT AGL, 1500M AMSL, FL050 or UNL"
}

// A notice is unclosed if it begins with a bracket, and doesn't end by closing it.
pub type Fields { texts: Map<Field, Text>, pub readonly is_unclosed: Bool }

// Returns "" for a heading or a schedule that was left out. No other field is empty.
pub fn Fields.get(self, field: Field) -> Str {
  if @texts.get(field) is some(text) { text } else { "" }
}

pub fn split(notice: Str) -> Fields fails Problem {
  (inside, is_unclosed) = inside_brackets(notice.trim())
  var rest = inside, current = Field.heading
  var texts = Map<Field, Text>()
  for field in Field.all[1..] {
    if field == :schedule and not has_schedule(rest) { continue }
    at = find_field(rest, field) else fail :missing_field(field)
    texts[current] = tidy(rest[..at])
    (rest, current) = (rest[at + field.label.size..], field)
  }

  texts[current] = tidy(rest)
  for field, text in texts {
    if text.is_empty() and field is not :heading | :schedule { fail :missing_field(field) }
  }

  found = Fields { texts, is_unclosed }
  if has_late_schedule(found.get(:description)) { fail :missing_field(:schedule) }
  found
}

// Whether a word in E) begins with a D) that closes no bracket. Its hours would be lost as prose.
pub fn has_late_schedule(description: Str) -> Bool {
  chars = description.char_list()
  var open_brackets = 0
  for at, char in chars {
    if char == '(' { open_brackets += 1 }
    if char != ')' { continue }
    if open_brackets > 0 {
      open_brackets -= 1
    } else if chars.get(at - 1) is some('D') {
      is_in_word =
        chars.get(at - 2) is some(before) and (unicode.is_letter(before) or before.is_digit())
      if not is_in_word { return true }
    }
  }

  false
}

// Trims a field, and ends each of its lines with a plain line feed. A teleprinter ends one with
// CR CR LF, and a CR by itself ends one too.
pub fn tidy(text: Str) -> Text {
  text.trim().split('\n').map(line => line.trim_chars("\r").replace("\r", "\n")).join("\n")
}

// A transmitted notice is in one pair of brackets. Returns what's inside them, and whether only the
// first is there.
fn inside_brackets(notice: Str) -> (Str, Bool) {
  rest = notice.strip_prefix("(") else return (notice, false)
  if rest.strip_suffix(")") is some(inside) { (inside, false) } else { (rest, true) }
}

// A D) after E) isn't the schedule, though it may close a bracket there.
fn has_schedule(rest: Str) -> Bool {
  at = find_label(rest, :schedule) else return false
  find_label(rest[..at], :description) is none
}

fn find_field(rest: Str, field: Field) -> Size? {
  if field != :lower { return find_label(rest, field) }

  // The free text before F) may have one of its own, as in "(SECTOR F)".
  var found = try find_label(rest, :lower)
  while has_open_bracket(rest[..found]) and find_label(rest[found + 2..], :lower) is some(next) {
    if has_upper_limit(rest[found..found + 2 + next]) { break }
    found += 2 + next
  }

  found
}

// An F) that goes on to a G) is a limit, even if a bracket before it was left open.
fn has_upper_limit(from_lower: Str) -> Bool {
  find_label(from_lower, :upper) is some(at) and not has_open_bracket(from_lower[..at])
}

fn has_open_bracket(before: Str) -> Bool {
  before.bytes.last_where(byte => byte is '(' | ')') is some('(')
}

// A label is at the start, or after a space.
fn find_label(text: Str, field: Field) -> Size? {
  for at in 0..text.size {
    is_word_start = at == 0 or text[at - 1].is_space()
    if is_word_start and text.bytes[at..].starts_with(field.label) { return at }
  }

  none
}
