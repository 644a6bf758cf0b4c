// A small stand-in for the planning program. It exits with 0 if all is well, 1 if the notice has a
// problem, and 2 if it couldn't do the job.
#include <charconv>
#include <ctime>
#include <fstream>
#include <iomanip>
#include <iostream>
#include <iterator>

#include "airspace.hpp"

using namespace std::chrono;

static const char usage[] =
    "usage: planner new\n"
    "       planner hours FILE\n"
    "       planner check FILE [LOWEST HIGHEST]\n"
    "       planner redraft FILE [LOWEST HIGHEST]\n"
    "LOWEST and HIGHEST are the ground's elevations in whole metres.";

// Drafts a notice from corners such as a coordinator would pick on a map.
static std::string draft_from_map() {
  airspace::Polygon corners{airspace::from_degrees(37.35, -8.65), airspace::from_degrees(37.38, -8.50),
                            airspace::from_degrees(37.27, -8.55)};

  airspace::Request request;
  request.start = sys_days(2027y / August / 13) + 14h;
  request.end = sys_days(2027y / August / 15) + 21h;
  request.schedule = "DAILY 0600-2100";
  request.description = "FIRE FIGHTING AT MONCHIQUE IN " + airspace::describe_area(corners);
  request.lower = airspace::surface();
  request.upper = airspace::above_ground(3000, airspace_Unit_feet);

  return airspace::draft(request, airspace::Ground{.lowest = 120, .highest = 902, .unit = airspace_Unit_metres});
}

static std::string read_file(const std::string &path) {
  std::ifstream file(path, std::ios::binary);
  if (!file) throw std::runtime_error("can't open " + path);
  return {std::istreambuf_iterator<char>(file), {}};
}

static int64_t read_metres(const std::string &text) {
  int64_t metres = 0;
  auto [end, error] = std::from_chars(text.data(), text.data() + text.size(), metres);
  if (error != std::errc() || *end) throw std::runtime_error(text + " isn't a whole number of metres");
  return metres;
}

static void print_time(airspace::Time time, const char *after) {
  std::time_t since_1970 = system_clock::to_time_t(time);
  std::cout << std::put_time(std::gmtime(&since_1970), "%F %R") << after;
}

static int run(const std::vector<std::string> &args) {
  std::optional<airspace::Ground> ground;
  if (args.size() == 4) ground = {read_metres(args[2]), read_metres(args[3]), airspace_Unit_metres};
  bool has_file = args.size() == 2 || args.size() == 4;

  if (args.size() == 1 && args[0] == "new") {
    std::cout << draft_from_map();
  } else if (args.size() == 2 && args[0] == "hours") {
    for (auto period : airspace::active_periods(airspace::parse(read_file(args[1])).request)) {
      print_time(period.start, " to ");
      print_time(period.end, " UTC\n");
    }
  } else if (has_file && args[0] == "check") {
    auto problems = airspace::check(airspace::parse(read_file(args[1])), ground);
    for (const auto &problem : problems) std::cout << problem.message << '\n';
    if (!problems.empty()) return 1;
    std::cout << "no contradictions\n";
  } else if (has_file && args[0] == "redraft") {
    std::cout << airspace::draft(airspace::parse(read_file(args[1])).request, ground);
  } else {
    throw std::runtime_error(usage);
  }

  if (!std::cout.flush()) throw std::runtime_error("can't write the output");
  return 0;
}

int main(int count, char **args) {
  try {
    return run({args + 1, args + count});
  } catch (const airspace::Refused &refusal) {
    std::cerr << refusal.what() << '\n';
    return 1;
  } catch (const std::exception &error) {
    std::cerr << error.what() << '\n';
    return 2;
  }
}
