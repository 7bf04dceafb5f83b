// Rehearses days on which 100,000 lifts follow others, and prints how long that takes.

#include <chrono>
#include <iostream>

#include "cranes.hpp"

namespace {

using cranes::Borrow;

constexpr int64_t lift_count = 100'000;

// Each lift is the one in README.md, which keeps the crane busy for 396 s.
struct Site {
  std::vector<cranes_Truck> trucks;
  std::vector<cranes_Lift> lifts{
      lift_count,
      {.crane = 0, .load = {2500, 1500, 3000}, .pickup = {{25'000, 0}, 1000},
       .landing = {{0, 15'000}, 12'000}, .rigging_seconds = 120, .unrigging_seconds = 90,
       .not_before = 0, .truck = {}, .follows = {}}};

  void make_a_chain() {
    for (int64_t id = 1; id < lift_count; id++) lifts[id].follows = {true, id - 1};
  }

  void deliver_to_the_berth(cranes_Lift &lift) {
    lift.truck = {true, std::ssize(trucks)};
    trucks.push_back({.arrives_at = 0, .berth = {true, 0}});
  }

  cranes::Day rehearsed() const {
    const std::vector<cranes_ReachRow> reach{{20'000, 8000}, {40'000, 3000}};
    const std::vector<cranes_Crane> fleet{{
        .mast = {0, 0}, .height = 30'000, .jib = 40'000, .counter_jib = 10'000, .min_radius = 3000,
        .reach = Borrow(reach), .hoist_speed = 1000, .trolley_speed = 1000, .slew_speed = 3000,
        .parking_bearing = 0}};
    const std::vector<cranes_Berth> berths{{60, 40}};
    cranes::Day day({.cranes = Borrow(fleet), .clearance = {2000, 3000}, .forbidden_areas = {},
                     .trucks = Borrow(trucks), .lifts = Borrow(lifts), .weather = {},
                     .berths = Borrow(berths), .gate_closures = {}});
    day.finish();
    return day;
  }
};

template <class Check> void timed(const char *what, Check is_right) {
  auto start = std::chrono::steady_clock::now();
  if (!is_right(Site())) throw std::logic_error(std::string("wrong answer for ") + what);
  std::chrono::duration<double> taken = std::chrono::steady_clock::now() - start;
  std::cout << what << ": " << taken.count() << " s\n";
}

}  // namespace

int main() {
  timed("all following the first", [](Site site) {
    for (int64_t id = 1; id < lift_count; id++) site.lifts[id].follows = {true, 0};
    return site.rehearsed().now() == 396 * lift_count;
  });

  timed("a chain, with a truck each", [](Site site) {
    site.make_a_chain();
    for (cranes_Lift &lift : site.lifts) site.deliver_to_the_berth(lift);
    return site.rehearsed().now() == 60 + 396 * lift_count;
  });

  timed("a chain, with its trucks listed backwards", [](Site site) {
    site.make_a_chain();
    for (int64_t id = lift_count - 1; id >= 0; id--) site.deliver_to_the_berth(site.lifts[id]);
    return site.rehearsed().now() == 60 + 396 * lift_count;
  });

  timed("trucks that all need one, through a long chain", [](Site site) {
    site.make_a_chain();
    for (int64_t id = lift_count / 2; id < lift_count; id++) {
      site.lifts[id].follows = {true, lift_count / 2 - 1};
      site.deliver_to_the_berth(site.lifts[id]);
    }
    site.deliver_to_the_berth(site.lifts.front());
    return site.rehearsed().now() == 60 + 396 * lift_count;
  });

  timed("a chain of refusals", [](Site site) {
    site.make_a_chain();
    site.lifts[0].load.weight = 3001;
    auto refusal = site.rehearsed().lifts().back().refusal;
    return refusal.is_some && refusal.value.kind == cranes_Refusal_follows_refused &&
           refusal.value.follows_refused == lift_count - 2;
  });

  timed("a deadlock between the ends of a chain", [](Site site) {
    site.make_a_chain();
    for (cranes_Lift &lift : site.lifts) site.deliver_to_the_berth(lift);
    site.lifts.back().truck = site.lifts.front().truck;
    try {
      site.rehearsed();
    } catch (const cranes::BadPlan &error) {
      std::string last = "lift " + std::to_string(lift_count - 1);
      return std::string(error.what()).starts_with(last + " follows a lift that can't be done");
    }
    return false;
  });
}
