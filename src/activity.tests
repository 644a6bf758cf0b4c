import ./calendar { MinuteOfDay, Weekday, clock_text }
import ./sample_hours { friday, hours_with, night, period }
import ./samples { valid }
import ./validity { Validity }

test "a night that began before the validity keeps its valid part" {
  expect periods_in(hours_with([night(:daily)], valid("2708130100", "2708142300"))) == [
    period("2708130100", "2708130200"),
    period("2708132200", "2708140200"),
    period("2708142200", "2708142300"),
  ]
}

test "a night belongs to the day on which it begins" {
  expect periods_in(hours_with([night(:weekdays(4, 4))], valid("2708130000", "2708160000")))
    == [period("2708132200", "2708140200")]
  expect periods_in(hours_with([night(:weekdays(4, 4))], valid("2712310000", "2801020000")))
    == [period("2712312200", "2801010200")]
}

test "a validity that ends at 2359 includes that minute" {
  expect periods_in(hours_with([night(:daily)], valid("2708131200", "2708132359")))
    == [period("2708132200", "2708140000")]
}

test "slots in any order are joined where they touch" {
  slots = [
    night(:daily),
    Slot { days: :daily, start: :clock(120), end: :clock(180) },
    night(:dates(friday, friday)),
  ]
  expect periods_in(hours_with(slots, valid("2708131200", "2708141200")))
    == [period("2708132200", "2708140300")]
}

test "the longest validity has every one of its nights" {
  expect periods_in(hours_with([night(:daily)], valid("0001010000", "9912312359"))).size == 36_526
}

type Length = Int where 1 <= it <= 1440
type Offset = Int where 0 <= it <= 14_400

test "periods match a walk through the calendar, a minute at a time" (
  rules: [(Weekday, Weekday, MinuteOfDay, Length); 3],
  from: Offset,
  to: Offset,
) {
  base = (friday - 4) * 1440
  slots = rules.map(((first, last, start, length)) => {
    Slot {
      days: :weekdays(first, last),
      start: :clock(start),
      end: :clock((start + length) % 1440),
    }
  })

  // The calendar runs from the Monday of the week before.
  var is_on = List.filled(28 * 1440, false)
  for (first, last, start, length) in rules {
    end = if clock_text(start + length) == "2359" { start + length + 1 } else { start + length }
    for week in 0..3 {
      for day in first..=if last < first { last + 7 } else { last } {
        for minute in start..end { is_on[(week * 7 + day % 7) * 1440 + minute] = true }
      }
    }
  }

  periods = periods_in(hours_with(slots, Validity { start: base + from, end: base + to }))
  for minute in -1440..16_000 {
    is_valid =
      from <= minute and (minute < to or (minute == to and clock_text(base + to) == "2359"))
    expect periods.any(each => each.start <= base + minute < each.end)
      == (is_valid and is_on[7 * 1440 + minute])
  }
}
