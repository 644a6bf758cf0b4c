import ../airspace
import ./answers { expect_passes }
import ./heights { Height }
import ./notice { Notice, Request }
import ./samples { Sample, full }

fn texts(notice: Str) -> List<Text> {
  found = split(notice)
  Field.all.map(field => Text(found.get(field)))
}

fn prose(scraps: [Str], picks: [Int]) -> Text { picks.map(pick => scraps[pick]).join("") }

// Finding each field

test "fields may share a line, and the notice may be in brackets" {
  expect texts("(h\r\nQ) q\r\nA) a B)b C) c\r\nD) d\r\nE) e\r\r\n(e)\r\nF) f G) g)\r\n")
    == ["h", "q", "a", "b", "c", "d", "e\n(e)", "f", "g"]
}

test "the heading and the schedule may be left out" {
  expect texts("Q) q A) a B) b C) c E) e F) f G) g") == ["", "q", "a", "b", "c", "", "e", "f", "g"]
}

test "a missing field is named" {
  expect split("") fails :missing_field(:summary)
  expect split("Q) q A) a C) c B) b E) e F) f G) g") fails :missing_field(:end)
  expect split("Q) q A) a B) b C) c E) F) f G) g") fails :missing_field(:description)
  expect split("Q) q A) a B) b C) c E) e G) g") fails :missing_field(:lower)
  expect split("Q) q A) a B) b C) c E) e F) f") fails :missing_field(:upper)
}

test "the free text may have letters in brackets" {
  text = "(SECTOR G) (SECTOR F) (SECTOR D) A) ONE C) TWO (GOLF)"
  expect split("Q) q A) a B) b C) c E) {text} F) f G) g").get(:description) == text
}

// Limits inside E)

test "a second F) isn't hidden in the free text" {
  expect split("Q) q A) a B) b C) c E) e F) one F) two G) g").get(:lower) == "one F) two"
}

test "an open bracket in E) doesn't hide a pair of limits" {
  hidden = "(SEE MAP\nF) SFC G) FL200"
  expect Sample { ..full, more: "\n{hidden}" }.parsed() fails :bad_field(:upper)

  request = full.request()
  description = "{request.description} {hidden}"
  expect airspace.draft(Request { ..request, description }, none) fails :misleading_text
}

type LimitScrap = Int where 0 <= it < 9

const limit_scraps: [Str] = ["(", ")", " ", "\n", "SEE", " F)", " G)", " (SECTOR F)", " (SECTOR G)"]

test "no prose can hide a pair of limits in E)" (before: [LimitScrap], between: [LimitScrap]) {
  (start, middle) = (prose(limit_scraps, before), prose(limit_scraps, between))
  text = "Q) q A) a B) b C) c E) e{start} F) SFC G) FL200{middle} F) f G) g"
  found = split(text) catch _ { return }
  expect not found.get(:description).contains("FL200")
}

// A D) inside E)

test "a D) after E) is refused" {
  late = "{each("\n", " ")}D) 0600-2100"
  early = Sample { schedule: each("", "0600-1200") }
  expect Sample { ..early, more: late }.parsed() fails :missing_field(:schedule)
  expect airspace.explain(:missing_field(:schedule))
    == "D) is out of order, since it comes after E)"

  request = early.request()
  description = request.description + late
  expect airspace.draft(Request { ..request, description }, none) fails :missing_field(:schedule)
}

test "a D) that closes a bracket is prose" { expect_passes(Sample { more: ". (SECTOR D) CLOSED" }) }

type LabelScrap = Int where 0 <= it < 8

// Each leaves no bracket open.
const label_scraps: [Str] = [
  " SEE", " (SECTOR D)", " (B (OLD) AND\nD)", " (D)", " A) CREWS", " ROAD)", " 3D) SÃD)", " d)",
]

test "no prose lets a D) into E), unless it closes a bracket" (
  before: [LabelScrap],
  after: [LabelScrap],
) {
  (start, end) = (prose(label_scraps, before), prose(label_scraps, after))
  sample = Sample { more: ".{start}{end}" }
  expect_passes(sample)

  more = ".{start}{each(" ", "\n", "\r", "\t", "\u{a0}", ".", ",")}D){each("", " ")}0600-2100{end}"
  expect Sample { more }.parsed() fails :missing_field(:schedule)

  // A caller can also build a notice, and its area may only be unreadable because of the D).
  sound = sample.parsed()
  description = each(sound.request.description + more, "D) 0600-2100{end}")
  request = Request { ..sound.request, description, schedule: each("", "0600-1200") }
  expect airspace.draft(request, none) fails :missing_field(:schedule)
  expect airspace.check(Notice { ..sound, request }, none).has(:missing_field(:schedule))
}

// The brackets around a notice

test "a notice that's cut short in G) isn't given a lower ceiling" {
  sample = Sample { band: "000/150", upper: "FL150" }
  expect_passes(sample)

  text = sample.text()
  whole = text.trim()
  expect airspace.parse(each(whole, whole[1..whole.size - 1])) == sample.parsed()
  expect airspace.parse(whole[..whole.size - each(1..=3)]) fails :missing_bracket
  expect airspace.explain(:missing_bracket)
    == "the closing bracket is missing, so the notice may have been cut short"
}

type EndScrap = Int where 0 <= it < 7

// A cut after some of these leaves what looks like the end of a notice.
const end_scraps: [Str] = [
  " (", ")", " (SECTOR F)", " (SECTOR G)", " F) SFC", " G) FL010)", " FL020)",
]

test "no notice in brackets is read once its end is cut off" (picks: [EndScrap; 4], upper: Height) {
  more = each("", prose(end_scraps, picks))
  sample = Sample { more, upper: "{upper}{each("", "\n")}" }
  whole = "{each("", "\r\n ")}{sample.text().trim()}"
  _ = airspace.parse(whole) catch _ {
    expect not more.is_empty()
    return
  }

  for size in 0..whole.size { expect airspace.parse(whole[..size]) fails _ }
}

fn without_end(sample: Sample, end: Str) -> Text {
  sample.text().trim().strip_suffix(end) else panic("it doesn't end with {end}")
}

test "a notice that has lost its bracket keeps any other reason for being refused" {
  expect airspace.parse(without_end(full, "L)")) fails :bad_field(:upper)
  expect airspace.parse(without_end(Sample { ..full, locations: "LP" }, ")")) fails :bad_field(
    :locations
  )
  expect airspace.parse(without_end(full, " G) 9500FT AMSL)")) fails :missing_field(:upper)
}

// Tidying

test "a line that ends in a lone carriage return isn't joined to the next" {
  request = Request { ..full.request(), schedule: "AUG 14\r15 0800-1200" }
  expect airspace.parse(airspace.draft(request, none)).request.schedule == "AUG 14\n15 0800-1200"

  early = Sample { ..full, start: "2708010100", schedule: "AUG 1\r3 0600-2100 2200-0200" }
  expect early.request().schedule.starts_with("AUG 1\n3")
}

type Keystroke = Int where 0 <= it < 6

// A draft's claims compare it with the tidied request, so they'd allow any change that's made here.
test "tidying changes no word" (keys: [Keystroke]) {
  text = keys.map(key => ["1", "Ã", " ", "\t", "\r", "\n"][key]).join("")
  tidied = tidy(text)
  expect tidied.words().list() == text.words().list()
  expect not tidied.has('\r') and tidy(tidied) == tidied
}
