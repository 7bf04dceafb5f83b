// Rehearses a day that's far larger than a real one, and prints how long that takes.

#include <chrono>
#include <cmath>
#include <iostream>
#include <numbers>
#include <random>

#include "cranes.hpp"

int main() {
  using cranes::Borrow;
  std::mt19937 random(1);
  auto around = [](cranes_Point centre, double radius, double degrees) {
    double angle = degrees * std::numbers::pi / 180;
    return cranes_Point{centre.x + std::llround(radius * std::sin(angle)),
                        centre.y + std::llround(radius * std::cos(angle))};
  };

  // Each crane has two round forbidden areas to steer past, and each row of cranes has a road that
  // can't be crossed. A lift across a road is the slowest kind, since every detour is tried.
  const std::vector<cranes_ReachRow> reach{{30'000, 8000}, {60'000, 3000}};
  std::vector<cranes_Crane> fleet;
  std::vector<std::vector<cranes_Point>> outlines;
  for (int id = 0; id < 25; id++) {
    cranes_Point mast{id % 5 * 80'000, id / 5 * 80'000};
    fleet.push_back({.mast = mast, .height = 40'000 + id % 2 * 10'000, .jib = 60'000,
                     .counter_jib = 15'000, .min_radius = 3000, .reach = Borrow(reach),
                     .hoist_speed = 1500, .trolley_speed = 1000, .slew_speed = 4000,
                     .parking_bearing = 0});
    for (int degrees : {70, 290}) {
      auto &outline = outlines.emplace_back();
      for (int corner = 0; corner < 40; corner++) {
        outline.push_back(around(around(mast, 30'000, degrees), 7000, corner * 9));
      }
    }
    if (id % 5 == 0) {
      int64_t y = mast.y - 30'000;
      outlines.push_back({{-99'000, y}, {499'000, y}, {499'000, y - 3000}, {-99'000, y - 3000}});
    }
  }

  std::vector<cranes_Area> areas;
  for (const auto &outline : outlines) areas.push_back({.corners = Borrow(outline)});

  std::vector<cranes_Truck> trucks;
  std::vector<cranes_Lift> lifts;
  for (int id = 0; id < 2500; id++) {
    auto place = [&] {
      double radius = 5000 + random() % 55'000;
      return cranes_Place{around(fleet[id % 25].mast, radius, random() % 360), 0};
    };
    trucks.push_back({.arrives_at = id * 20, .berth = {}});
    lifts.push_back({.crane = id % 25, .load = {2000, 1500, 3000}, .pickup = place(),
                     .landing = place(), .rigging_seconds = 60, .unrigging_seconds = 60,
                     .not_before = 0, .truck = {true, id}, .follows = {}});
  }

  std::vector<cranes_Stoppage> weather;
  for (int hour = 0; hour < 24; hour++) weather.push_back({hour * 3600, hour * 3600 + 300});

  auto lap = [last = std::chrono::steady_clock::now()](const char *what) mutable {
    auto now = std::chrono::steady_clock::now();
    std::cout << what << ": " << std::chrono::duration<double>(now - last).count() << " s\n";
    last = now;
  };

  cranes::Day day({.cranes = Borrow(fleet), .clearance = {2000, 3000},
                   .forbidden_areas = Borrow(areas), .trucks = Borrow(trucks),
                   .lifts = Borrow(lifts), .weather = Borrow(weather), .berths = {},
                   .gate_closures = {}});
  lap("routing");

  for (int second = 0; second < 24 * 3600; second++) {
    day.advance_to(second);
    if (day.positions().size() != fleet.size()) return 1;
  }
  lap("positions for each second of 24 hours");

  day.finish();
  lap("finishing");

  size_t done = 0, refused = 0;
  for (const cranes_LiftReport &lift : day.lifts()) {
    done += lift.completed_at.is_some;
    refused += lift.refusal.is_some;
  }
  std::cout << done << " lifts done, " << refused << " refused\n";
  return done + refused == lifts.size() && done > refused ? 0 : 1;
}
