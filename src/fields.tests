fn texts(notice: Str) -> List<Text> {
  found = split(notice)
  Field.all.map(field => Text(found.get(field)))
}

test "fields may share a line, and the notice may be in brackets" {
  expect texts("(h\r\nQ) q\r\nA) a B)b C) c\r\nD) d\r\nE) e\r\r\n(e)\r\nF) f G) g)\r\n")
    == ["h", "q", "a", "b", "c", "d", "e\n(e)", "f", "g"]
}

test "the heading and the schedule may be left out" {
  expect texts("Q) q A) a B) b C) c E) e F) f G) g") == ["", "q", "a", "b", "c", "", "e", "f", "g"]
}

test "the free text may have letters in brackets" {
  text = "(SECTOR G) (SECTOR F) (SECTOR D) A) ONE C) TWO (GOLF)"
  expect split("Q) q A) a B) b C) c E) {text} F) f G) g").get(:description) == text
}

test "a second F) isn't hidden in the free text" {
  expect split("Q) q A) a B) b C) c E) e F) one F) two G) g").get(:lower) == "one F) two"
}

test "a missing field is named" {
  expect split("") fails :missing_field(:summary)
  expect split("Q) q A) a C) c B) b E) e F) f G) g") fails :missing_field(:end)
  expect split("Q) q A) a B) b C) c E) F) f G) g") fails :missing_field(:description)
  expect split("Q) q A) a B) b C) c E) e G) g") fails :missing_field(:lower)
  expect split("Q) q A) a B) b C) c E) e F) f") fails :missing_field(:upper)
}

type Scrap = Int where 0 <= it < 9

const scraps: [Str] = ["(", ")", " ", "\n", "SEE", " F)", " G)", " (SECTOR F)", " (SECTOR G)"]

fn prose(picks: [Scrap]) -> Text { picks.map(pick => scraps[pick]).join("") }

test "no prose can hide a pair of limits in E)" (before: [Scrap], between: [Scrap]) {
  text = "Q) q A) a B) b C) c E) e{prose(before)} F) SFC G) FL200{prose(between)} F) f G) g"
  found = split(text) catch _ { return }
  expect not found.get(:description).contains("FL200")
}

type Keystroke = Int where 0 <= it < 6

// A draft's claims compare it with the tidied request, so they'd allow any change that's made here.
test "tidying changes no word" (keys: [Keystroke]) {
  text = keys.map(key => ["1", "Ã", " ", "\t", "\r", "\n"][key]).join("")
  tidied = tidy(text)
  expect tidied.words().list() == text.words().list()
  expect not tidied.has('\r') and tidy(tidied) == tidied
}
