// Rehearses a day that's far larger than a real one, and prints how long that takes.

#include <numbers>
#include <random>

#include "testing.hpp"

using namespace testing;

namespace {

const std::vector<cranes_ReachRow> reach{{30'000, 8000}, {60'000, 3000}};

double radians(double degrees) { return degrees * std::numbers::pi / 180; }

// Each crane has two round forbidden areas to steer past, and each row of cranes has a road that
// can't be crossed. A lift across a road is the slowest kind, since every detour is tried.
Site large_site() {
  Site site;
  site.cranes.clear();
  for (int id = 0; id < 25; id++) {
    cranes_Point mast{id % 5 * 80'000, id / 5 * 80'000};
    site.cranes.push_back({.mast = mast, .height = 40'000 + id % 2 * 10'000, .jib = 60'000,
                           .counter_jib = 15'000, .min_radius = 3000, .reach = Borrow(reach),
                           .hoist_speed = 1500, .trolley_speed = 1000, .slew_speed = 4000,
                           .parking_bearing = 0});
    for (int degrees : {70, 290}) {
      cranes_Point centre = around(30'000, radians(degrees), mast);
      Outline &outline = site.outlines.emplace_back();
      for (int corner = 0; corner < 40; corner++) {
        outline.push_back(around(7000, radians(corner * 9), centre));
      }
    }
    if (id % 5 == 0) {
      int64_t y = mast.y - 30'000;
      site.outlines.push_back(
          {{-99'000, y}, {499'000, y}, {499'000, y - 3000}, {-99'000, y - 3000}});
    }
  }

  std::mt19937 random(1);
  for (int id = 0; id < 2500; id++) {
    auto place = [&] {
      double radius = 5000 + random() % 55'000;
      return cranes_Place{around(radius, radians(random() % 360), site.cranes[id % 25].mast), 0};
    };
    site.lifts.push_back({.crane = id % 25, .load = {2000, 1500, 3000}, .pickup = place(),
                          .landing = place(), .rigging_seconds = 60, .unrigging_seconds = 60,
                          .not_before = 0, .truck = {}, .follows = {}});
    site.deliver(site.lifts.back(), {.arrives_at = id * 20, .berth = {}});
  }

  for (int hour = 0; hour < 24; hour++) site.weather.push_back({hour * 3600, hour * 3600 + 300});
  return site;
}

}  // namespace

int main() {
  const Site site = large_site();
  std::optional<cranes::Day> day;
  timed("routing", [&] { day = site.day(); });

  timed("positions for each second of 24 hours", [&] {
    for (int second = 0; second < 24 * 3600; second++) {
      day->advance_to(second);
      EXPECT(day->positions().size() == site.cranes.size());
    }
  });

  timed("finishing", [&] { day->finish(); });

  size_t done = 0, refused = 0;
  for (const cranes_LiftReport &lift : day->lifts()) {
    done += lift.completed_at.is_some;
    refused += lift.refusal.is_some;
  }
  std::cout << done << " lifts done, " << refused << " refused\n";
  EXPECT(done + refused == site.lifts.size() && done > refused);
}
