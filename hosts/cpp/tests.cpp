// Calls the built library as a planning program would.
#include <atomic>
#include <cstdlib>
#include <iostream>
#include <numbers>
#include <thread>

#include "airspace.hpp"

using namespace airspace;
using namespace std::chrono;

#define EXPECT(condition) \
  ((condition) ? void() : (std::cerr << "tests.cpp:" << __LINE__ << ": " #condition "\n", std::exit(1)))

template <class Error, class Action>
static std::optional<Error> thrown(Action action) {
  try {
    action();
  } catch (const Error &error) {
    return error;
  }
  return {};
}

// A caller may have stored these numbers, so each kind of problem keeps its own.
static_assert(airspace_Problem_missing_field == 0);
static_assert(airspace_Problem_bad_field == 1);
static_assert(airspace_Problem_unreadable_boundary == 2);
static_assert(airspace_Problem_corner_outside == 3);
static_assert(airspace_Problem_disc_outside == 4);
static_assert(airspace_Problem_floor_not_covered == 5);
static_assert(airspace_Problem_ceiling_not_covered == 6);
static_assert(airspace_Problem_limits_cross == 7);
static_assert(airspace_Problem_needs_ground == 8);
static_assert(airspace_Problem_empty_validity == 9);
static_assert(airspace_Problem_hours_not_covered == 10);
static_assert(airspace_Problem_unreadable_schedule == 11);
static_assert(airspace_Problem_area_too_large == 12);
static_assert(airspace_Problem_misleading_text == 13);
static_assert(airspace_Problem_stated_ceiling_too_high == 14);
static_assert(airspace_Problem_stated_floor_too_low == 15);
static_assert(airspace_Problem_unreadable_height == 16);
static_assert(airspace_Problem_sun_hours_outside == 17);
static_assert(airspace_Problem_hours_too_long == 18);
static_assert(airspace_Problem_no_sun_times == 19);
static_assert(airspace_Problem_missing_bracket == 20);

static const Time friday = sys_days(2027y / August / 13);
static const Ground mountain{.lowest = 600, .highest = 1993, .unit = airspace_Unit_metres};

static Request fire() {
  Request request;
  request.number = "D1235/27";
  request.replaces = "D1234/27";
  request.start = friday + 1h;
  request.end = friday + 23h;
  request.is_end_estimated = true;
  request.schedule = "DAILY 2200-0200";
  request.description = "SERTÃ " + describe_area(Disc{from_degrees(39.8, -8.1025), 5 * 1852});
  request.lower = above_ground(500, airspace_Unit_feet);
  request.upper = above_sea(3000, airspace_Unit_metres);
  return request;
}

static const std::string drafted =
    "(D1235/27 NOTAMR D1234/27\n"
    "Q) LPPC/QRTCA/IV/BO/W/024/099/3948N00806W006\n"
    "A) LPPC B) 2708130100 C) 2708132300 EST\n"
    "D) DAILY 2200-0200\n"
    "E) SERTÃ AREA OF 5NM RADIUS CENTRED ON 394800N 0080609W\n"
    "F) 500FT AGL G) 3000M AMSL)\n";

static void a_draft_reads_back() {
  EXPECT(draft(fire(), mountain) == drafted);
  Notice notice = parse(drafted);
  EXPECT(check(notice, mountain).empty());
  EXPECT(draft(notice.request, mountain) == drafted);
  EXPECT(std::get<Disc>(read_area(notice.request.description)).radius_metres == 9260);

  std::vector<Period> nights{{friday + 1h, friday + 2h}, {friday + 22h, friday + 23h}};
  EXPECT(active_periods(notice.request) == nights);
}

static void findings_say_what_and_where() {
  Notice notice = parse(drafted);
  Polygon corners{from_degrees(39.8, -8.1), from_degrees(39.81, -8.11), from_degrees(40, -8.1)};
  notice.request.description = describe_area(corners);
  notice.request.upper = unlimited();

  auto problems = check(notice);
  EXPECT(problems.size() == 3);
  EXPECT(problems[0].corner && problems[0].corner->latitude == corners[2].latitude);
  EXPECT(problems[1].kind == airspace_Problem_needs_ground && !problems[1].corner);
  EXPECT(problems[2].message == "the upper limit in Q) is below the one in G)");
}

static void refusals_are_exceptions() {
  EXPECT(thrown<Refused>([] { draft(fire()); }).value().problem.kind == airspace_Problem_needs_ground);
  EXPECT(thrown<Refused>([] { parse({}); }).value().problem.kind == airspace_Problem_missing_field);
  std::string cut = drafted.substr(0, drafted.rfind(')'));
  EXPECT(thrown<Refused>([&] { parse(cut); }).value().problem.kind == airspace_Problem_missing_bracket);
  EXPECT(thrown<Refused>([] { read_area(describe_area(Polygon{})); }));

  Request request = fire();
  request.schedule = "DAWN-DUSK";
  EXPECT(thrown<Refused>([&] { active_periods(request); }));
}

static void hours_may_follow_the_sun() {
  Request request = fire();
  request.schedule = "SR MINUS30-SS";
  request.description = "3NM RADIUS CENTRED ON 401500N 0073500W";
  EXPECT(parse(draft(request, mountain)).request.schedule == request.schedule);

  // The sun rises at 05:38:59, and sets at 19:30:54.
  std::vector<Period> day{{friday + 5h + 8min, friday + 19h + 32min}};
  EXPECT(active_periods(request) == day);

  auto refusal = [&] { return thrown<Refused>([&] { draft(request, mountain); }).value().problem; };
  request.schedule = "AUG 13 HN";
  EXPECT(refusal().kind == airspace_Problem_sun_hours_outside);
  EXPECT(refusal().message.ends_with("which ends at 2027-08-14 0541"));  // It rises at 05:40:31.

  request.schedule = "2000-SS";
  EXPECT(refusal().kind == airspace_Problem_hours_too_long);

  request.description = "3NM RADIUS CENTRED ON 600000N 0073500W";
  EXPECT(refusal().kind == airspace_Problem_no_sun_times);
}

static void days_may_be_left_out() {
  Request request = fire();
  request.schedule = "DAILY 2200-0200 EXC THU";
  EXPECT(parse(draft(request, mountain)).request.schedule == request.schedule);

  std::vector<Period> night{{friday + 22h, friday + 23h}};
  EXPECT(active_periods(request) == night);

  auto refusal = [&] { return thrown<Refused>([&] { draft(request, mountain); }).value().problem; };
  request.schedule = "DAILY 2200-0200 EXC AUG 12-13";
  EXPECT(refusal().kind == airspace_Problem_hours_not_covered && active_periods(request).empty());

  request.schedule = "DAILY 2200-0200 EXC HOL";
  EXPECT(refusal().kind == airspace_Problem_unreadable_schedule);
}

static void bad_arguments_leave_the_library_usable() {
  Request request = fire();
  request.upper = flight_level(1000);
  EXPECT(thrown<Stopped>([&] { draft(request, mountain); }));
  EXPECT(thrown<Stopped>([] { draft(Request{}); }));
  EXPECT(thrown<Stopped>([] { draft(fire(), Ground{9, 1, airspace_Unit_feet}); }));
  EXPECT(thrown<Stopped>([] { parse("\xff"); }));
  EXPECT(thrown<Stopped>([] { from_degrees(NAN, 0); }));
  EXPECT(draft(fire(), mountain) == drafted);
}

// This is examples/estrela.txt.
static Notice estrela() {
  return parse(
      "(D1234/27 NOTAMN\n"
      "Q) LPPC/QRTCA/IV/BO/W/000/030/4015N00727W007\n"
      "A) LPPC B) 2708130100 C) 2708142300\n"
      "D) DAILY 2200-0200\n"
      "E) FIRE FIGHTING IN SERRA DA ESTRELA WI AREA\n"
      "401500N 0073500W - 402000N 0072500W - 401000N 0072000W - 401500N 0073500W.\n"
      "F) SFC G) 3000FT AGL)\n");
}

static bool redrafts_with(const char *band, const Ground &ground) {
  return draft(estrela().request, ground).find(band) != std::string::npos;
}

// A caller may not have this warning on.
#pragma GCC diagnostic push
#pragma GCC diagnostic ignored "-Wmissing-field-initializers"

static void a_ground_in_metres_is_not_taken_for_feet() {
  EXPECT(redrafts_with("/000/096/", Ground{.lowest = 600, .highest = 1993, .unit = airspace_Unit_metres}));
  EXPECT(redrafts_with("/000/050/", Ground{600, 1993, airspace_Unit_feet}));
  EXPECT(thrown<Stopped>([] { draft(estrela().request, Ground{.lowest = 600, .highest = 1993}); }));
  EXPECT(thrown<Stopped>([] { draft(estrela().request, Ground{}); }));
}

static void no_call_takes_a_ground_until_its_unit_is_named() {
  Ground assigned;
  assigned.lowest = 600;
  assigned.highest = 1993;
  std::vector<Ground> grounds{
      assigned,    {.lowest = 600, .highest = 1993}, {.lowest = 600, .highest = 1993, .unit = {}},
      {600, 1993}, {600, 1993, {}},                  {.highest = 1993},
      {},          std::vector<Ground>(1)[0],
  };

  for (Ground ground : grounds) {
    for (Height upper : {above_ground(3000, airspace_Unit_feet), flight_level(100), unlimited()}) {
      Notice notice = estrela();
      notice.request.upper = upper;
      EXPECT(thrown<Stopped>([&] { draft(notice.request, ground); }));
      EXPECT(thrown<Stopped>([&] { return check(notice, ground); }));
    }

    ground.highest = 1993;
    for (airspace_Unit unit : {airspace_Unit_feet, airspace_Unit_metres}) {
      ground.unit = unit;
      EXPECT(ground.unit == unit && above_sea(1, ground.unit).above_sea.unit == unit);
      EXPECT(redrafts_with(unit == airspace_Unit_feet ? "/000/050/" : "/000/096/", ground));
    }
  }
}

#pragma GCC diagnostic pop

static void threads_do_not_disturb_each_other() {
  std::atomic<int> right = 0;
  std::vector<std::thread> threads;
  for (int t = 0; t < 4; t++) {
    threads.emplace_back([&] {
      for (int i = 0; i < 100; i++) {
        right += thrown<Stopped>([] { parse("\xff"); }) && draft(fire(), mountain) == drafted;
      }
    });
  }
  for (auto &thread : threads) thread.join();
  EXPECT(right == 400);
}

// A fire's perimeter as a map traces it, with every night of a century.
static void a_very_large_notice() {
  Polygon corners;
  for (int i = 0; i < 20'000; i++) {
    double angle = 2 * std::numbers::pi * i / 20'000;
    corners.push_back(from_degrees(40 + 0.175 * std::sin(angle), -8 + 0.1 * std::cos(angle)));
  }

  Request request = fire();
  request.description = describe_area(corners);
  request.start = sys_days(2000y / January / 1);
  request.end = sys_days(2099y / December / 31) + 23h + 59min;

  Notice notice = parse(draft(request, mountain));
  EXPECT(notice.circle.radius_miles == 11);  // 0.175 degrees of latitude is 10.5 NM.
  EXPECT(std::get<Polygon>(read_area(notice.request.description)).size() == corners.size());
  EXPECT(active_periods(notice.request).size() == 36'526);

  notice.circle.radius_miles = 1;
  EXPECT(check(notice, mountain).size() == corners.size());

  notice.request.schedule = "HN";
  EXPECT(check(notice, mountain).size() == corners.size());
  EXPECT(active_periods(notice.request).size() == 36'526);

  // The century has 5,218 Sundays.
  notice.request.schedule = "HN EXC";
  for (int i = 0; i < 2'000; i++) notice.request.schedule += " SUN";
  EXPECT(check(notice, mountain).size() == corners.size());
  EXPECT(active_periods(notice.request).size() == 36'526 - 5'218);
}

static void the_last_of_very_many_limits_counts() {
  Notice notice = parse(drafted);
  for (int i = 0; i < 20'000; i++) notice.request.description += ". UP TO FL090";
  EXPECT(check(notice, mountain).empty());

  notice.request.description += ". UP TO FL200";
  auto refusal = thrown<Refused>([&] { draft(notice.request, mountain); });
  EXPECT(refusal.value().problem.kind == airspace_Problem_stated_ceiling_too_high);
}

static void the_end_of_a_very_long_sentence_counts() {
  std::string circle = "FIRE AT 401500N 0073500W, RADIUS 3NM";
  for (int i = 0; i < 20'000; i++) circle += " AROUND THE FIRE (SFC-FL050)";
  EXPECT(std::get<Disc>(read_area(circle)).radius_metres == 5556);
  EXPECT(thrown<Refused>([&] { read_area(circle + ", CENTRED ON GUARDA"); }));
  EXPECT(thrown<Refused>([&] { read_area(circle + " AND ALONG THE RIVER"); }));
}

int main() {
  a_draft_reads_back();
  findings_say_what_and_where();
  refusals_are_exceptions();
  hours_may_follow_the_sun();
  days_may_be_left_out();
  bad_arguments_leave_the_library_usable();
  no_call_takes_a_ground_until_its_unit_is_named();
  a_ground_in_metres_is_not_taken_for_feet();
  threads_do_not_disturb_each_other();
  a_very_large_notice();
  the_last_of_very_many_limits_counts();
  the_end_of_a_very_long_sentence_counts();
}
