// What the C++ tests share. A planner doesn't need this file.
#pragma once

#include <cmath>
#include <cstdlib>
#include <ctime>
#include <iostream>

#include "cranes.hpp"

#define EXPECT(...) EXPECT_THAT((__VA_ARGS__), #__VA_ARGS__)

// Says in words what was expected, where the condition alone wouldn't tell which case failed.
#define EXPECT_THAT(holds, what) testing::expect(holds, what, __FILE__, __LINE__)

namespace testing {

using cranes::Borrow;
using Outline = std::vector<cranes_Point>;

inline void expect(bool holds, const std::string &what, const char *file, int line) {
  if (holds) return;
  std::cerr << file << ':' << line << ": expected " << what << '\n';
  std::exit(1);
}

// Prints and returns the seconds that the work takes. This counts the processor's time, which a
// busy machine hardly changes.
template <class Work> double timed(const std::string &what, Work work) {
  std::clock_t start = std::clock();
  work();
  double seconds = double(std::clock() - start) / CLOCKS_PER_SEC;
  std::cout << what << ": " << seconds << " s\n";
  return seconds;
}

// The angle is clockwise from north.
inline cranes_Point around(double radius, double radians, cranes_Point centre = {0, 0}) {
  return {centre.x + std::llround(radius * std::sin(radians)),
          centre.y + std::llround(radius * std::cos(radians))};
}

inline const std::vector<cranes_ReachRow> readme_reach{{20'000, 8000}, {40'000, 3000}};

inline cranes_Crane readme_crane(cranes_Point mast = {0, 0}, int64_t parking_bearing = 0) {
  return {.mast = mast, .height = 30'000, .jib = 40'000, .counter_jib = 10'000, .min_radius = 3000,
          .reach = Borrow(readme_reach), .hoist_speed = 1000, .trolley_speed = 1000,
          .slew_speed = 3000, .parking_bearing = parking_bearing};
}

// The lift in README.md, with no truck. It's lifted off after 198 s, and keeps its crane for 396 s.
inline constexpr cranes_Lift readme_lift{
    .crane = 0, .load = {2500, 1500, 3000}, .pickup = {{25'000, 0}, 1000},
    .landing = {{0, 15'000}, 12'000}, .rigging_seconds = 120, .unrigging_seconds = 90,
    .not_before = 0, .truck = {}, .follows = {}};

// A plan that owns its lists. It starts with just the crane in README.md.
struct Site {
  std::vector<cranes_Crane> cranes{readme_crane()};
  cranes_Clearance clearance{2000, 3000};
  std::vector<Outline> outlines;
  std::vector<cranes_Truck> trucks;
  std::vector<cranes_Lift> lifts;
  std::vector<cranes_Stoppage> weather;
  std::vector<cranes_Berth> berths;
  std::vector<cranes_Stoppage> gate_closures;

  // Puts the lift's load on a new truck.
  void deliver(cranes_Lift &lift, cranes_Truck truck) {
    lift.truck = {true, std::ssize(trucks)};
    trucks.push_back(truck);
  }

  cranes::Day day() const {
    std::vector<cranes_Area> areas;
    for (const Outline &outline : outlines) areas.push_back({.corners = Borrow(outline)});
    return cranes::Day({.cranes = Borrow(cranes), .clearance = clearance,
                        .forbidden_areas = Borrow(areas), .trucks = Borrow(trucks),
                        .lifts = Borrow(lifts), .weather = Borrow(weather),
                        .berths = Borrow(berths), .gate_closures = Borrow(gate_closures)});
  }

  cranes::Day rehearsed() const {
    cranes::Day rehearsal = day();
    rehearsal.finish();
    return rehearsal;
  }

  // Why the plan is rejected, or "" if it isn't.
  std::string complaint() const {
    try {
      day();
    } catch (const cranes::BadPlan &error) {
      return error.what();
    }
    return "";
  }
};

}  // namespace testing
