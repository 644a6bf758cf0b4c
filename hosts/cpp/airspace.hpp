// The airspace library for C++20, with values that own their memory and errors as exceptions.
// Calls share no state, so any thread may make them. All text is UTF-8, and all times are UTC.
#pragma once

#include <chrono>
#include <cmath>
#include <optional>
#include <stdexcept>
#include <string>
#include <string_view>
#include <variant>
#include <vector>

// The C types are otherwise hidden, and GCC warns about every class that has one as a field.
#ifndef STET_HIDES_NOTHING
#define STET_HIDES_NOTHING
#endif
#include "airspace.h"

namespace airspace {

// These own no memory, so C's structs serve. airspace.h gives their fields and ranges.
using Band = airspace_Band;
using Circle = airspace_Circle;
using Disc = airspace_Disc;
using Height = airspace_Height;
using Position = airspace_Position;

using Polygon = std::vector<Position>;
using Area = std::variant<Polygon, Disc>;
using Time = std::chrono::sys_time<std::chrono::minutes>;

// It includes its start, and not its end.
struct Period {
  Time start, end;
  bool operator==(const Period &) const = default;
};

// All that a coordinator writes. The defaults are for a temporary restricted area in Lisbon's region.
struct Request {
  std::string number, replaces;
  std::string region = "LPPC", code = "QRTCA", traffic = "IV", purpose = "BO", scope = "W";
  std::string locations = "LPPC";
  Time start, end;
  bool is_end_estimated = false;
  std::string schedule, description;
  Height lower{}, upper{};
};

struct Notice {
  Request request;
  Band band;
  Circle circle;
};

struct Problem {
  int kind;  // One of the airspace_Problem_ constants.
  std::string message;
  std::optional<Position> corner;  // For a map to mark, if the kind is corner_outside.
};

// The notice or the request is at fault.
struct Refused : std::runtime_error {
  Problem problem;
  explicit Refused(const Problem &why) : std::runtime_error(why.message), problem(why) {}
};

// The call didn't finish: a number was out of range, a ground had no unit, text wasn't UTF-8, or
// memory ran out.
struct Stopped : std::runtime_error {
  using std::runtime_error::runtime_error;
};

// Stands in for an airspace_Unit, which would be feet if it were left out. This throws instead.
class NamedUnit {
 public:
  constexpr NamedUnit() = default;
  constexpr NamedUnit(airspace_Unit unit) : unit_(unit) {}

  constexpr operator airspace_Unit() const {
    if (!unit_) throw Stopped("the ground has no unit: name airspace_Unit_metres or airspace_Unit_feet");
    return *unit_;
  }

 private:
  std::optional<airspace_Unit> unit_;
};

// The lowest and the highest ground under the area, above sea level.
struct Ground {
  int64_t lowest, highest;
  NamedUnit unit;
};

inline Height surface() { return {.kind = airspace_Height_surface, .flight_level = 0}; }
inline Height unlimited() { return {.kind = airspace_Height_unlimited, .flight_level = 0}; }
inline Height flight_level(int64_t level) {
  return {.kind = airspace_Height_flight_level, .flight_level = level};
}
inline Height above_ground(int64_t amount, airspace_Unit unit) {
  return {.kind = airspace_Height_above_ground, .above_ground = {.amount = amount, .unit = unit}};
}
inline Height above_sea(int64_t amount, airspace_Unit unit) {
  return {.kind = airspace_Height_above_sea, .above_sea = {.amount = amount, .unit = unit}};
}

// Rounds a map's position to a thousandth of an arc second. North and east are positive.
inline Position from_degrees(double latitude, double longitude) {
  if (!(std::abs(latitude) <= 90 && std::abs(longitude) <= 180)) {
    throw Stopped("the position isn't on the earth");
  }
  return {.latitude = std::llround(latitude * 3.6e6), .longitude = std::llround(longitude * 3.6e6)};
}

namespace detail {

// These borrow their argument's memory, which a capacity of 0 tells the library.
inline airspace_Str str(std::string_view text) { return {text.data(), text.size()}; }
inline airspace_Text lend(const std::string &text) { return {text.data(), text.size(), 0}; }

inline airspace_Request lend(const Request &r) {
  return {
      .heading = {.number = lend(r.number), .replaces = lend(r.replaces)},
      .coding = {.region = lend(r.region), .code = lend(r.code), .traffic = lend(r.traffic),
                 .purpose = lend(r.purpose), .scope = lend(r.scope)},
      .locations = lend(r.locations),
      .validity = {.start = r.start.time_since_epoch().count(),
                   .end = r.end.time_since_epoch().count(),
                   .is_estimated = r.is_end_estimated},
      .schedule = lend(r.schedule),
      .description = lend(r.description),
      .lower = r.lower,
      .upper = r.upper,
  };
}

inline airspace_GroundOrNone lend(const std::optional<Ground> &ground) {
  if (!ground) return {};
  return {.is_some = true,
          .value = {.lowest = ground->lowest, .highest = ground->highest, .unit = ground->unit}};
}

inline std::string own(const airspace_Text &text) { return {text.data, text.data + text.size}; }
inline Time time_at(int64_t minute) { return Time(std::chrono::minutes(minute)); }

inline Request own(const airspace_Request &r) {
  return {
      .number = own(r.heading.number), .replaces = own(r.heading.replaces),
      .region = own(r.coding.region), .code = own(r.coding.code), .traffic = own(r.coding.traffic),
      .purpose = own(r.coding.purpose), .scope = own(r.coding.scope),
      .locations = own(r.locations),
      .start = time_at(r.validity.start), .end = time_at(r.validity.end),
      .is_end_estimated = r.validity.is_estimated,
      .schedule = own(r.schedule), .description = own(r.description),
      .lower = r.lower, .upper = r.upper,
  };
}

// Holds all that the library allocates for one of our functions, and frees it however that ends.
class Call {
 public:
  Call() = default;
  Call(const Call &) = delete;
  Call &operator=(const Call &) = delete;
  ~Call() { airspace_free_heap(&heap_); }

  template <class Result, class Function, class... Arguments>
  Result run(Function function, Arguments... arguments) {
    Result result;
    if (function(&heap_, arguments..., &result) != airspace_RETURNED) throw Stopped(airspace_stopped());
    return result;
  }

  Problem explain(const airspace_Problem &problem) {
    Problem owned{problem.kind, own(run<airspace_Text>(airspace_try_explain, &problem)), {}};
    if (problem.kind == airspace_Problem_corner_outside) owned.corner = problem.corner_outside.item0;
    return owned;
  }

 private:
  airspace_Heap heap_{};
};

}  // namespace detail

inline Notice parse(std::string_view text) {
  detail::Call call;
  auto result = call.run<airspace_NoticeOrProblem>(airspace_try_parse, detail::str(text));
  if (result.kind == airspace_NoticeOrProblem_failed) throw Refused(call.explain(result.failed));
  return {detail::own(result.ok.request), result.ok.band, result.ok.circle};
}

// Returns each contradiction, and each part that couldn't be checked.
[[nodiscard]] inline std::vector<Problem> check(const Notice &notice, std::optional<Ground> ground = {}) {
  detail::Call call;
  airspace_Notice lent{.request = detail::lend(notice.request), .band = notice.band, .circle = notice.circle};
  auto found = call.run<airspace_ProblemList>(airspace_try_check, &lent, detail::lend(ground));
  std::vector<Problem> problems;
  for (size_t i = 0; i < found.size; i++) problems.push_back(call.explain(found.data[i]));
  return problems;
}

// Writes a notice with a freshly calculated summary.
inline std::string draft(const Request &request, std::optional<Ground> ground = {}) {
  detail::Call call;
  airspace_Request lent = detail::lend(request);
  auto result = call.run<airspace_TextOrProblem>(airspace_try_draft, &lent, detail::lend(ground));
  if (result.kind == airspace_TextOrProblem_failed) throw Refused(call.explain(result.failed));
  return detail::own(result.ok);
}

inline Area read_area(std::string_view description) {
  detail::Call call;
  auto result = call.run<airspace_AreaOrProblem>(airspace_try_read_area, detail::str(description));
  if (result.kind == airspace_AreaOrProblem_failed) throw Refused(call.explain(result.failed));
  if (result.ok.kind == airspace_Area_disc) return result.ok.disc;
  return Polygon(result.ok.polygon.data, result.ok.polygon.data + result.ok.polygon.size);
}

// Returns the words for an area, to put in a request's description.
inline std::string describe_area(Area area) {
  detail::Call call;
  airspace_Area lent;
  if (auto *corners = std::get_if<Polygon>(&area)) {
    lent = {.kind = airspace_Area_polygon, .polygon = {corners->data(), corners->size(), 0}};
  } else {
    lent = {.kind = airspace_Area_disc, .disc = std::get<Disc>(area)};
  }
  return detail::own(call.run<airspace_Text>(airspace_try_describe_area, &lent));
}

inline std::vector<Period> active_periods(const Request &request) {
  detail::Call call;
  airspace_Request lent = detail::lend(request);
  auto result = call.run<airspace_PeriodListOrProblem>(airspace_try_active_periods, &lent);
  if (result.kind == airspace_PeriodListOrProblem_failed) throw Refused(call.explain(result.failed));
  std::vector<Period> periods;
  for (size_t i = 0; i < result.ok.size; i++) {
    periods.push_back({detail::time_at(result.ok.data[i].start), detail::time_at(result.ok.data[i].end)});
  }
  return periods;
}

}  // namespace airspace
