// Checks that forbidden areas which a load can't reach don't slow its routing.

#include <cmath>
#include <cstdlib>
#include <ctime>
#include <iostream>

#include "cranes.hpp"

namespace {

using cranes::Borrow;
using Outline = std::vector<cranes_Point>;

// It's the one in README.md.
constexpr cranes_Lift example{
    .crane = 0, .load = {2500, 1500, 3000}, .pickup = {{25'000, 0}, 1000},
    .landing = {{0, 15'000}, 12'000}, .rigging_seconds = 120, .unrigging_seconds = 90,
    .not_before = 0, .truck = {}, .follows = {}};

// Crane 1's mast is in the way, so each lift tries many routes. This counts the processor's time,
// which a busy machine hardly changes.
double seconds_to_route(const std::vector<cranes_Lift> &lifts,
                        const std::vector<Outline> &outlines) {
  const std::vector<cranes_ReachRow> reach{{20'000, 8000}, {40'000, 3000}};
  std::vector<cranes_Crane> fleet{
      2,
      {.mast = {0, 0}, .height = 30'000, .jib = 40'000, .counter_jib = 10'000, .min_radius = 3000,
       .reach = Borrow(reach), .hoist_speed = 1000, .trolley_speed = 1000, .slew_speed = 3000,
       .parking_bearing = 0}};
  fleet[1].mast = {25'000, 25'000};
  fleet[1].height = 45'000;
  fleet[1].parking_bearing = 45'000;
  std::vector<cranes_Area> areas;
  for (const Outline &outline : outlines) areas.push_back({.corners = Borrow(outline)});

  std::clock_t start = std::clock();
  cranes::Day day({.cranes = Borrow(fleet), .clearance = {2000, 3000},
                   .forbidden_areas = Borrow(areas), .trucks = {}, .lifts = Borrow(lifts),
                   .weather = {}, .berths = {}, .gate_closures = {}});
  double seconds = double(std::clock() - start) / CLOCKS_PER_SEC;
  day.finish();
  if (day.lifts()[1].completed_at.value != 1005) throw std::logic_error("the route has changed");
  return seconds;
}

void expect_under(double limit, const std::string &what, double seconds) {
  std::cout << what << ": " << seconds << " s\n";
  if (seconds < limit) return;
  std::cerr << "far_areas.cpp: " << what << " should take under " << limit << " s\n";
  std::exit(1);
}

template <class Draw> std::vector<Outline> drawn(int count, Draw outline) {
  std::vector<Outline> outlines;
  for (int id = 0; id < count; id++) outlines.push_back(outline(id));
  return outlines;
}

Outline square(int id) {
  int64_t x = 250'000 + id / 100 * 10'000, y = id % 100 * 10'000;
  return {{x, y}, {x + 5000, y}, {x + 5000, y + 5000}, {x, y + 5000}};
}

cranes_Point around(double radius, double radians) {
  return {std::llround(radius * std::sin(radians)), std::llround(radius * std::cos(radians))};
}

// The load gets 41.5 m from the mast.
Outline post(int id) { return {around(41'510, id), around(42'000, id), around(42'000, id + 0.01)}; }

Outline road(int id) { return {around(200'000, id), around(200'000, id + 2), around(210'000, id)}; }

// It goes nearly all the way round the site, and has 40,000 corners.
Outline horseshoe(int) {
  Outline corners;
  for (int at = 0; at < 20'000; at++) corners.push_back(around(100'000, at * 0.0003));
  for (int at = 20'000; at > 0; at--) corners.push_back(around(110'000, at * 0.0003));
  return corners;
}

// Whatever their shape, far areas may add a little to a day's time, but may not multiply it.
void try_each_drawing(const std::string &day, const std::vector<cranes_Lift> &lifts) {
  double limit = 0.9 + 3 * seconds_to_route(lifts, {});
  expect_under(limit, day + ", squares", seconds_to_route(lifts, drawn(10'000, square)));
  expect_under(limit, day + ", posts", seconds_to_route(lifts, drawn(10'000, post)));
  expect_under(limit, day + ", roads", seconds_to_route(lifts, drawn(10'000, road)));
  expect_under(limit, day + ", a horseshoe", seconds_to_route(lifts, drawn(1, horseshoe)));
}

}  // namespace

int main() {
  std::vector lifts(100, example);
  expect_under(1, "10,000 far squares", seconds_to_route(lifts, drawn(10'000, square)));
  try_each_drawing("100 lifts", lifts);

  lifts.back().load.radius = 1'000'000;
  try_each_drawing("one load that covers the drawing", lifts);

  // Most of these need no detour, so even one look at each area for each lift would show.
  lifts.assign(10'000, example);
  for (size_t id = 2; id < lifts.size(); id++) {
    lifts[id].pickup.point.x = -25'000;
    lifts[id].load.radius = id % 1500;
  }
  try_each_drawing("10,000 loads of many widths", lifts);
}
