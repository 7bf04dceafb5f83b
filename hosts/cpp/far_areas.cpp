// Checks that forbidden areas which a load can't reach don't slow its routing.

#include "testing.hpp"

using namespace testing;

namespace {

// Crane 1's mast is in the way, so each lift tries many routes.
double seconds_to_route(const std::string &what, const std::vector<cranes_Lift> &lifts,
                        const std::vector<Outline> &outlines) {
  Site site;
  site.cranes.push_back(readme_crane({25'000, 25'000}, 45'000));
  site.cranes[1].height = 45'000;
  site.lifts = lifts;
  site.outlines = outlines;

  std::optional<cranes::Day> day;
  double seconds = timed(what, [&] { day = site.day(); });
  day->finish();
  EXPECT(day->lifts()[1].completed_at.value == 1005);
  return seconds;
}

void expect_routed_under(double limit, const std::string &what,
                         const std::vector<cranes_Lift> &lifts,
                         const std::vector<Outline> &outlines) {
  EXPECT_THAT(seconds_to_route(what, lifts, outlines) < limit,
              what + " to take under " + std::to_string(limit) + " s");
}

template <class Draw> std::vector<Outline> drawn(int count, Draw outline) {
  std::vector<Outline> outlines;
  for (int id = 0; id < count; id++) outlines.push_back(outline(id));
  return outlines;
}

Outline square(int id) {
  int64_t x = 250'000 + id / 100 * 10'000, y = id % 100 * 10'000;
  return {{x, y}, {x + 5000, y}, {x + 5000, y + 5000}, {x, y + 5000}};
}

// The load gets 41.5 m from the mast.
Outline post(int id) { return {around(41'510, id), around(42'000, id), around(42'000, id + 0.01)}; }

Outline road(int id) { return {around(200'000, id), around(200'000, id + 2), around(210'000, id)}; }

// It goes nearly all the way round the site, and has 40,000 corners.
Outline horseshoe(int) {
  Outline corners;
  for (int at = 0; at < 20'000; at++) corners.push_back(around(100'000, at * 0.0003));
  for (int at = 20'000; at > 0; at--) corners.push_back(around(110'000, at * 0.0003));
  return corners;
}

// Whatever their shape, far areas may add a little to a day's time, but may not multiply it.
void try_each_drawing(const std::string &day, const std::vector<cranes_Lift> &lifts) {
  double limit = 0.9 + 3 * seconds_to_route(day + ", no areas", lifts, {});
  expect_routed_under(limit, day + ", squares", lifts, drawn(10'000, square));
  expect_routed_under(limit, day + ", posts", lifts, drawn(10'000, post));
  expect_routed_under(limit, day + ", roads", lifts, drawn(10'000, road));
  expect_routed_under(limit, day + ", a horseshoe", lifts, drawn(1, horseshoe));
}

}  // namespace

int main() {
  std::vector lifts(100, readme_lift);
  expect_routed_under(1, "10,000 far squares", lifts, drawn(10'000, square));
  try_each_drawing("100 lifts", lifts);

  lifts.back().load.radius = 1'000'000;
  try_each_drawing("one load that covers the drawing", lifts);

  // Most of these need no detour, so even one look at each area for each lift would show.
  lifts.assign(10'000, readme_lift);
  for (size_t id = 2; id < lifts.size(); id++) {
    lifts[id].pickup.point.x = -25'000;
    lifts[id].load.radius = id % 1500;
  }
  try_each_drawing("10,000 loads of many widths", lifts);
}
