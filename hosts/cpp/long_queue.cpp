// Rehearses days on which 10,000 trucks all arrive at once, and prints how long that takes.
// With --all-delays it also lists every delay at one berth, which takes about 4 GB.

#include <chrono>
#include <iostream>

#include "cranes.hpp"

namespace {

using cranes::Borrow;

constexpr int64_t truck_count = 10'000;

// Each truck brings the lift in README.md, which keeps the crane busy for 396 s.
cranes::Day queue_for(int64_t berth_count, const std::vector<cranes_Stoppage> &closures = {}) {
  const std::vector<cranes_ReachRow> reach{{20'000, 8000}, {40'000, 3000}};
  const std::vector<cranes_Crane> fleet{{
      .mast = {0, 0}, .height = 30'000, .jib = 40'000, .counter_jib = 10'000, .min_radius = 3000,
      .reach = Borrow(reach), .hoist_speed = 1000, .trolley_speed = 1000, .slew_speed = 3000,
      .parking_bearing = 0}};
  const std::vector<cranes_Berth> berths(berth_count, {60, 40});

  std::vector<cranes_Truck> trucks;
  std::vector<cranes_Lift> lifts;
  for (int64_t id = 0; id < truck_count; id++) {
    trucks.push_back({.arrives_at = 0, .berth = {true, id % berth_count}});
    lifts.push_back({.crane = 0, .load = {2500, 1500, 3000}, .pickup = {{25'000, 0}, 1000},
                     .landing = {{0, 15'000}, 12'000}, .rigging_seconds = 120,
                     .unrigging_seconds = 90, .not_before = 0, .truck = {true, id}, .follows = {}});
  }

  return cranes::Day({.cranes = Borrow(fleet), .clearance = {2000, 3000}, .forbidden_areas = {},
                      .trucks = Borrow(trucks), .lifts = Borrow(lifts), .weather = {},
                      .berths = Borrow(berths), .gate_closures = Borrow(closures)});
}

// Whether the last truck leaves when it would if the crane were never kept waiting.
bool keeps_the_crane_busy(cranes::Day day) {
  day.finish();
  return day.trucks().back().waited == 60 + 396 * (truck_count - 1) + 198 + 40;
}

template <class Check> void timed(const char *what, Check is_right) {
  auto start = std::chrono::steady_clock::now();
  if (!is_right()) throw std::logic_error(std::string("wrong answer for ") + what);
  std::chrono::duration<double> taken = std::chrono::steady_clock::now() - start;
  std::cout << what << ": " << taken.count() << " s\n";
}

}  // namespace

int main(int argc, char **argv) {
  timed("one berth", [] { return keeps_the_crane_busy(queue_for(1)); });
  timed("a berth each", [] { return keeps_the_crane_busy(queue_for(truck_count)); });

  timed("a closure as each truck is emptied", [] {
    std::vector<cranes_Stoppage> closures;
    for (int64_t id = 0; id < truck_count - 1; id++) {
      closures.push_back({.from = 250 + 396 * id, .until = 300 + 396 * id});
    }
    return keeps_the_crane_busy(queue_for(1, closures));
  });

  timed("a second at a time", [] {
    cranes::Day day = queue_for(2);
    while (!day.is_finished()) day.advance_to(day.now() + 1);
    return keeps_the_crane_busy(std::move(day));
  });

  // Each truck that has had the berth has delayed all of those behind it.
  int64_t served = argc > 1 && std::string(argv[1]) == "--all-delays" ? truck_count : 100;
  timed("delays", [&] {
    cranes::Day day = queue_for(1);
    day.advance_to(60 + 396 * (served - 1));
    return std::ssize(day.bay().queue) == truck_count - served &&
           std::ssize(day.delays()) == served * truck_count - served * (served + 1) / 2;
  });
}
