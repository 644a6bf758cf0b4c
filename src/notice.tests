import ./earth { Position }
import ./samples { Sample, full }

test "every field is read" {
  notice = read(full.text())
  expect notice.band == Band { lower: 0, upper: 95 }
  expect notice.circle == Circle {
    center: Position { latitude: 144_840_000, longitude: -26_820_000 },
    radius_miles: 7,
  }

  request = notice.request
  expect request.heading == Heading { number: "D1234/27" }
  expect request.coding
    == Coding { region: "LPPC", code: "QRTCA", traffic: "IV", purpose: "BO", scope: "W" }
  expect request.locations == "LPPC"
  expect request.validity == Validity { start: 30_301_980, end: 30_306_180, is_estimated: true }
  expect request.schedule == "DAILY 0600-2100 2200-0200"
  expect request.description.starts_with("FIRE") and request.description.ends_with("0073500W.")
  expect (request.lower, "{request.upper}") == (:surface, "9500FT AMSL")
}

test "a notice is written as it was read" {
  sample = each(
    full,
    Sample { ..full, heading: each("D1234/27 NOTAMR D1200/27", "NOTAMN") },
    Sample { ..full, schedule: "" },
    Sample { ..full, end: "2708152300" },
  )

  expect write(sample.parsed()) == sample.text()
}

test "spacing doesn't matter" {
  sample = each(
    Sample { ..full, coding: "LPPC/QRTCA/IV/BO /W " },
    Sample { ..full, end: "2708152300EST D) {full.schedule}", schedule: "" },
  )

  expect read(sample.text().replace("\n", "\r\n")) == full.parsed()
}

test "a bad field is named" {
  heading =
    each("D1234/27 NOTAMR", "D1234/27 NOTAMC D1200/27", "D12X4/27 NOTAMN", "11234/27 NOTAMN")
  expect Sample { ..full, heading }.parsed() fails :bad_field(:heading)
  expect Sample { ..full, locations: "LISBOA" }.parsed() fails :bad_field(:locations)
  expect Sample { ..full, start: "2708320100" }.parsed() fails :bad_field(:start)
  expect Sample { ..full, end: "PERM" }.parsed() fails :bad_field(:end)
  expect Sample { ..full, lower: "500FT" }.parsed() fails :bad_field(:lower)
  expect read(full.text() + full.text()) fails :bad_field(:upper)
}

test "a bad summary is refused" {
  radius = each("", "07", "7.5")
  center = each("401430N0072700W", "401430N00727W", "4060N00727W")
  sample = each(
    Sample { ..full, circle: each("4014N00727W{radius}", "{center}007") },
    Sample { ..full, band: "000/95" },
    Sample { ..full, coding: each("LPPC/QRTCA//BO/W", "LPPC/RTCA/IV/BO/W") },
  )

  expect sample.parsed() fails :bad_field(:summary)
}
