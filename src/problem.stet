// Everything that can be wrong with a notice, in words for its coordinator.

import time { Date, DayNumber }
import ./calendar
import ./coordinates
import ./coverage
import ./earth { Position }
import ./fields { Field }
import ./timetable { Slot }

// A C++ caller gets each case's position in this list as its number, and may have stored it. So a
// new case goes at the end, whatever its subject. hosts/cpp/tests.cpp has the numbers.
pub type Problem =
  | missing_field(Field)
  | bad_field(Field)
  // The boundary in E) couldn't be read in full, for this reason.
  | unreadable_boundary(Text)
  // A corner is this many metres outside the summary's circle.
  | corner_outside(corner: Position, metres: Int)
  // A circular area reaches this many metres outside the summary's circle.
  | disc_outside(Int)
  // The summary's lower limit is above F).
  | floor_not_covered
  // The summary's upper limit is below G).
  | ceiling_not_covered
  // F) isn't below G), on at least part of the ground.
  | limits_cross
  // A height above ground would have to be compared with one above sea level.
  | needs_ground
  // C) isn't after B).
  | empty_validity
  // D) names hours that B) and C) leave out.
  | hours_not_covered(Slot)
  // D) couldn't be read in full, for this reason.
  | unreadable_schedule(Text)
  // No summary can hold the area.
  | area_too_large
  // The draft wouldn't read back as the request.
  | misleading_text
  // E) states a limit that's above G), on at least part of the ground.
  | stated_ceiling_too_high
  // E) states a limit that's below F), on at least part of the ground.
  | stated_floor_too_low
  // E) states a limit in these words, which aren't a valid height.
  | unreadable_height(Text)
  // Hours that follow the sun on named dates start before B), or end after C), at these minutes.
  | sun_hours_outside(slot: Slot, early_start: Int?, late_end: Int?)
  // Hours that follow the sun are a slip, first on this day.
  | hours_too_long(slot: Slot, day: DayNumber)
  // Sunrise and sunset couldn't be worked out, for this reason.
  | no_sun_times(Text)
  // The notice begins with a bracket, and doesn't end by closing it.
  | missing_bracket

pub Problem is Shown {
  fn text(self) -> Text {
    match self {
      // D) may be left out or empty.
      :missing_field(:schedule) => "D) is out of order, since it comes after E)"
      :missing_field(field) => "{field.label} is missing, empty or out of order"
      :bad_field(field) => "{field.label} should be {field.form}"
      :missing_bracket => "the closing bracket is missing, so the notice may have been cut short"
      :unreadable_boundary(reason) => "the boundary in E) can't be read: {reason}"
      :corner_outside(corner, metres) =>
        "the corner {coordinates.full_text(corner)} is {metres} m outside the circle in Q)"
      :disc_outside(metres) => "the area in E) reaches {metres} m outside the circle in Q)"
      :area_too_large => "the area needs a radius of more than 999 NM"
      :floor_not_covered => "the lower limit in Q) is above the one in F)"
      :ceiling_not_covered => "the upper limit in Q) is below the one in G)"
      :limits_cross => "F) isn't below G) over all of the ground"
      :stated_ceiling_too_high => "the ceiling in E) is above G)"
      :stated_floor_too_low => "the floor in E) is below F)"
      :unreadable_height(words) =>
        "a height in E) can't be read: {words} should be like 3000FT AGL, 1500M AMSL or FL050"
      :needs_ground => "heights above ground and sea level can't be compared without an elevation"
      :empty_validity => "C) isn't after B)"
      :hours_not_covered(slot) => "B) and C) don't cover {slot} in D)"
      :sun_hours_outside(slot, early_start, late_end) => {
        var parts = List<Text>()
        if early_start is some(start) { parts.push("starts at {calendar.moment_text(start)}") }
        if late_end is some(end) { parts.push("ends at {calendar.moment_text(end)}") }
        "B) and C) don't cover {slot} in D), which {parts.join(" and ")}"
      }
      :hours_too_long(slot, day) => "{slot} in D) is a slip: on {Date.from_day_number(day)} "
        + "it would last over {coverage.max_sun_hours} hours"
      :no_sun_times(reason) => "the hours in D) can't be worked out from the sun, since {reason}"
      :unreadable_schedule(reason) => "the schedule in D) can't be read: {reason}"
      :misleading_text => "some text would be misread, such as a field's label inside another field"
    }
  }
}
