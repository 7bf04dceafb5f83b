// Tests the built library through cranes.hpp.

#include <utility>

#include "testing.hpp"

using namespace testing;

namespace {

bool is(cranes_IntOrNone time, int64_t expected) { return time.is_some && time.value == expected; }

// Three cranes round a bay at the origin, which move a metre or a degree in a second.
struct BaySite : Site {
  BaySite() {
    cranes = {readme_crane({-30'000, 0}, 270'000), readme_crane({30'000, 0}, 90'000),
              readme_crane({0, 40'000}, 0)};
    for (cranes_Crane &crane : cranes) crane.slew_speed = 1000;
  }

  void add_delivery(int64_t crane, int64_t arrives_at, int64_t weight = 1000) {
    const cranes_Point landings[] = {{-60'000, 0}, {60'000, 0}, {0, 80'000}};
    lifts.push_back({.crane = crane, .load = {.weight = weight, .radius = 0, .depth = 0},
                     .pickup = {{0, 0}, 0}, .landing = {landings[crane], 0}, .rigging_seconds = 60,
                     .unrigging_seconds = 40, .not_before = 0, .truck = {}, .follows = {}});
    deliver(lifts.back(), {.arrives_at = arrives_at, .berth = {}});
  }
};

void cranes_take_turns_and_pause_for_weather() {
  BaySite site;
  site.add_delivery(0, 0);
  site.add_delivery(1, 10);
  site.weather = {{.from = 700, .until = 800}};
  cranes::Day day = site.day();

  day.advance_to(240);
  auto positions = day.positions();
  EXPECT(positions[0].hook_x == 0 && positions[0].hook_y == 0 && positions[0].pose.height == 0);
  EXPECT(positions[0].work && positions[0].work->phase == cranes_Phase_rigging);
  EXPECT(positions[0].holds.size() == 2 && positions[0].inside.size() == 2);
  EXPECT(!positions[1].work && positions[1].holds.empty() && positions[1].hook_x == 33'000);

  day.advance_to(700);
  EXPECT(day.is_paused() && !day.is_finished());

  day.finish();
  EXPECT(is(day.lifts()[0].completed_at, 577) && is(day.lifts()[1].completed_at, 507 + 577 + 100));
  EXPECT(day.trucks()[0].waited == 297 && day.trucks()[1].waited == 497 + 297 + 100);
  auto waits = day.waits();
  EXPECT(waits.size() == 2 && waits[0].crane == 1 && waits[0].from == 10 && waits[0].until == 507);
  EXPECT(waits[0].cause.kind == cranes_Cause_held_by && waits[0].cause.held_by == 0);
  EXPECT(waits[1].cause.kind == cranes_Cause_weather);
}

void trucks_take_turns_at_a_berth() {
  BaySite site;
  site.berths = {{60, 40}, {100, 50}};
  for (int truck = 0; truck < 2; truck++) {
    site.add_delivery(0, 1000);
    site.trucks[truck].berth = {true, 0};
  }
  site.gate_closures = {{.from = 1300, .until = 1400}};
  cranes::Day day = site.day();

  day.advance_to(1030);
  cranes::BayReport bay = day.bay();
  EXPECT(bay.berths.size() == 2 && bay.berths[0] == 0 && !bay.berths[1]);
  EXPECT(bay.lane == 0 && bay.queue == std::vector<int64_t>{1});

  day.finish();
  EXPECT(!day.bay().berths[0] && !day.bay().lane && day.bay().queue.empty());
  cranes_TruckReport first = day.trucks()[0];
  EXPECT(is(first.drive_in_at, 1000) && is(first.berthed_at, 1060) && is(first.emptied_at, 1357));
  EXPECT(is(first.drive_out_at, 1400) && is(first.left_at, 1440) && first.waited == 440);

  auto delays = day.delays();
  EXPECT(delays.size() == 4 && delays[0].truck == 1);
  EXPECT(delays[0].from == 1000 && delays[0].until == 1300);
  EXPECT(delays[0].cause.kind == cranes_DelayCause_berth_held_by);
  EXPECT(delays[0].cause.berth_held_by == 0 && delays[1].cause.kind == cranes_DelayCause_gate_shut);
}

void refusals_say_why() {
  BaySite site;
  site.outlines = {{{55'000, -9000}, {65'000, -9000}, {60'000, 9000}}};
  site.add_delivery(0, 0, 3001);
  site.add_delivery(1, 0);
  site.add_delivery(2, 0);
  site.lifts[2].follows = {true, 1};
  auto lifts = site.day().lifts();
  EXPECT(lifts[0].refusal.is_some && lifts[0].refusal.value.kind == cranes_Refusal_too_heavy);
  EXPECT(lifts[0].refusal.value.too_heavy == 30'000);
  EXPECT(lifts[1].refusal.is_some && lifts[1].refusal.value.kind == cranes_Refusal_forbidden_area);
  EXPECT(lifts[2].refusal.is_some && lifts[2].refusal.value.kind == cranes_Refusal_follows_refused);
  EXPECT(lifts[2].refusal.value.follows_refused == 1);
}

void a_bad_plan_throws() {
  BaySite site;
  site.add_delivery(0, 0);
  site.lifts[0].crane = 3;
  EXPECT(site.complaint() == "lift 0 names a crane that isn't in the plan");

  site.lifts[0].crane = 0;
  site.cranes[1].slew_speed = 0;
  EXPECT(site.complaint() == "crane 1's slew_speed is 0, and has to be from 1 to 1000000");
}

template <class Mistake> std::string complaint_after(Mistake make_mistake) {
  Site site;
  site.lifts = {readme_lift};
  make_mistake(site);
  return site.complaint();
}

void each_mistake_has_its_own_message() {
  EXPECT(complaint_after([](Site &site) { site.cranes.push_back(readme_crane({0, 20'000})); }) ==
         "cranes 0 and 1 are too close when parked");
  EXPECT(complaint_after([](Site &site) { site.cranes[0].reach = {}; }) ==
         "crane 0's reach table has to rise, and end between min_radius and the jib's tip");
  EXPECT(complaint_after([](Site &site) { site.lifts[0].truck = {true, 0}; }) ==
         "lift 0 names a truck that isn't in the plan");
  EXPECT(complaint_after([](Site &site) { site.outlines.push_back({{0, 0}, {1000, 1000}}); }) ==
         "forbidden area 0 has fewer than three corners");
  EXPECT(complaint_after([](Site &site) { site.weather = {{.from = 5, .until = 4}}; }) ==
         "stoppage 0 ends before it begins");
}

void a_number_out_of_range_can_be_found() {
  BaySite site;
  site.cranes.resize(1);
  for (int lift = 0; lift < 3; lift++) site.add_delivery(0, 0);
  site.lifts[2].rigging_seconds = 0;
  EXPECT(site.complaint() == "lift 2's rigging_seconds is 0, and has to be from 1 to 10000000000");
  site.lifts[2].rigging_seconds = 1;
  EXPECT(site.complaint() == "");

  std::vector reach = readme_reach;
  site.cranes[0].reach = Borrow(reach);
  reach[1].capacity = -1;
  EXPECT(site.complaint() == "crane 0's reach row 1's capacity is -1, and has to be at least 0");
  reach[1].capacity = 0;

  site.lifts[0].crane = -1;
  EXPECT(site.complaint() == "lift 0's crane is -1, and has to be from 0 to 72057594037927936");
  site.lifts[0].crane = 1;
  EXPECT(site.complaint() == "lift 0 names a crane that isn't in the plan");
}

void a_bad_berth_or_closure_throws() {
  BaySite site;
  site.add_delivery(0, 1000);
  site.berths = {{60, 40}, {100, 50}};
  site.trucks[0].berth = {true, 2};
  EXPECT(site.complaint() == "truck 0 names a berth that isn't in the plan");
  site.trucks[0].berth = {true, 1};
  EXPECT(site.complaint() == "");

  site.gate_closures = {{.from = 5, .until = 4}};
  EXPECT(site.complaint() == "gate closure 0 ends before it begins");
  site.gate_closures = {};

  site.berths[1].drive_out_seconds = 0;
  EXPECT(site.complaint() ==
         "berth 1's drive_out_seconds is 0, and has to be from 1 to 10000000000");
}

void following_anything_but_an_earlier_lift_throws() {
  BaySite site;
  for (int lift = 0; lift < 3; lift++) site.add_delivery(0, 0);
  for (int64_t leader : {1, 2, 3}) {
    site.lifts[1].follows = {true, leader};
    EXPECT(site.complaint() == "lift 1 has to follow an earlier lift");
  }

  site.lifts[1].follows = {true, -2};
  EXPECT(site.complaint() ==
         "lift 1's follows.value is -2, and has to be from 0 to 72057594037927936");
}

void a_day_that_could_never_end_throws() {
  BaySite site;
  site.berths = {{60, 40}};
  site.add_delivery(0, 1000);
  site.add_delivery(1, 900);
  for (cranes_Truck &truck : site.trucks) truck.berth = {true, 0};
  site.lifts[1].follows = {true, 0};
  site.lifts.push_back(site.lifts[0]);
  site.lifts[2].follows = {true, 1};
  EXPECT(site.complaint() ==
         "lift 2 follows a lift that can't be done until lift 2's truck has left its berth");

  site.lifts.pop_back();
  cranes::Day day = site.day();
  day.finish();
  EXPECT(is(day.lifts()[0].completed_at, 1060 + 577) && is(day.lifts()[1].started_at, 1060 + 577));
}

void a_tangled_outline_throws() {
  BaySite site;
  Outline &corners = site.outlines.emplace_back();
  corners = {{-10'000, 13'000}, {10'000, 33'000}, {10'000, 13'000}, {-10'000, 33'000}};
  EXPECT(site.complaint() == "forbidden area 0 crosses or touches itself, at edges 0 and 2");

  std::swap(corners[1], corners[2]);
  EXPECT(site.complaint() == "");
}

void a_very_long_outline_is_checked_to_its_end() {
  BaySite site;
  Outline &corners = site.outlines.emplace_back();
  corners = {{199'999, -1}, {0, -1}};
  for (int x = 0; x < 200'000; x++) corners.push_back({x, x % 2});
  EXPECT(site.complaint() == "");

  corners[200'000] = corners[199'998];
  EXPECT(site.complaint().ends_with("at edges 199997 and 199999"));
}

void a_day_outlives_its_plan_and_a_bad_call() {
  auto site = std::make_unique<BaySite>();
  site->add_delivery(0, 0);
  cranes::Day first = site->day();
  site.reset();

  cranes::Day day = std::move(first);
  day.advance_to(10);
  try {
    day.advance_to(9);
    EXPECT(false);
  } catch (const std::invalid_argument &) {
  }

  day.finish();
  EXPECT(day.now() == 634);
}

template <class Call> bool says_it_was_moved(Call call) {
  try {
    call();
  } catch (const std::logic_error &error) {
    return std::string(error.what()) == "this day has been moved from";
  }
  return false;
}

void expect_every_call_to_throw(cranes::Day &day) {
  EXPECT(says_it_was_moved([&] { day.now(); }));
  EXPECT(says_it_was_moved([&] { day.is_finished(); }));
  EXPECT(says_it_was_moved([&] { day.is_paused(); }));
  EXPECT(says_it_was_moved([&] { day.positions(); }));
  EXPECT(says_it_was_moved([&] { day.lifts(); }));
  EXPECT(says_it_was_moved([&] { day.trucks(); }));
  EXPECT(says_it_was_moved([&] { day.waits(); }));
  EXPECT(says_it_was_moved([&] { day.bay(); }));
  EXPECT(says_it_was_moved([&] { day.delays(); }));
  EXPECT(says_it_was_moved([&] { day.advance_to(600); }));
  EXPECT(says_it_was_moved([&] { day.finish(); }));
}

static_assert(!std::is_copy_constructible_v<cranes::Day>);
static_assert(!std::is_copy_assignable_v<cranes::Day>);

void only_its_latest_owner_can_reach_a_day() {
  BaySite site;
  site.add_delivery(0, 0);
  site.add_delivery(1, 0);
  cranes::Day from = site.day();
  cranes::Day to = std::move(from);
  expect_every_call_to_throw(from);

  to.advance_to(10);
  cranes::Day replaced = site.day();
  replaced = std::move(to);
  expect_every_call_to_throw(to);

  std::swap(from, replaced);
  expect_every_call_to_throw(replaced);
  EXPECT(from.now() == 10);
  from.finish();
  EXPECT(from.now() == 507 + 634);
}

}  // namespace

int main() {
  cranes_take_turns_and_pause_for_weather();
  trucks_take_turns_at_a_berth();
  refusals_say_why();
  a_bad_plan_throws();
  each_mistake_has_its_own_message();
  a_number_out_of_range_can_be_found();
  a_bad_berth_or_closure_throws();
  following_anything_but_an_earlier_lift_throws();
  a_day_that_could_never_end_throws();
  a_tangled_outline_throws();
  a_very_long_outline_is_checked_to_its_end();
  a_day_outlives_its_plan_and_a_bad_call();
  only_its_latest_owner_can_reach_a_day();
}
