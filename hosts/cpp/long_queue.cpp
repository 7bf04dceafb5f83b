// Rehearses days on which 10,000 trucks all arrive at once, and prints how long that takes.
// With --all-delays it also lists every delay at one berth, which takes about 4 GB.

#include "testing.hpp"

using namespace testing;

namespace {

constexpr int64_t truck_count = 10'000;

cranes::Day queue_for(int64_t berth_count, const std::vector<cranes_Stoppage> &closures = {}) {
  Site site;
  site.berths.assign(berth_count, {60, 40});
  site.gate_closures = closures;
  site.lifts.assign(truck_count, readme_lift);
  for (int64_t id = 0; id < truck_count; id++) {
    site.deliver(site.lifts[id], {.arrives_at = 0, .berth = {true, id % berth_count}});
  }
  return site.day();
}

// The last truck has to leave when it would if the crane were never kept waiting.
void expect_a_busy_crane(cranes::Day day) {
  day.finish();
  EXPECT(day.trucks().back().waited == 60 + 396 * (truck_count - 1) + 198 + 40);
}

}  // namespace

int main(int argc, char **argv) {
  timed("one berth", [] { expect_a_busy_crane(queue_for(1)); });
  timed("a berth each", [] { expect_a_busy_crane(queue_for(truck_count)); });

  timed("a closure as each truck is emptied", [] {
    std::vector<cranes_Stoppage> closures;
    for (int64_t id = 0; id < truck_count - 1; id++) {
      closures.push_back({.from = 250 + 396 * id, .until = 300 + 396 * id});
    }
    expect_a_busy_crane(queue_for(1, closures));
  });

  timed("a second at a time", [] {
    cranes::Day day = queue_for(2);
    while (!day.is_finished()) day.advance_to(day.now() + 1);
    expect_a_busy_crane(std::move(day));
  });

  // Each truck that has had the berth has delayed all of those behind it.
  int64_t served = argc > 1 && std::string(argv[1]) == "--all-delays" ? truck_count : 100;
  timed("delays", [&] {
    cranes::Day day = queue_for(1);
    day.advance_to(60 + 396 * (served - 1));
    EXPECT(std::ssize(day.bay().queue) == truck_count - served);
    EXPECT(std::ssize(day.delays()) == served * truck_count - served * (served + 1) / 2);
  });
}
