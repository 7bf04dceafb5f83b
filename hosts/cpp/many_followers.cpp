// Rehearses days on which 100,000 lifts follow others, and prints how long that takes.

#include "testing.hpp"

using namespace testing;

namespace {

constexpr int64_t lift_count = 100'000;
constexpr cranes_Truck for_the_berth{.arrives_at = 0, .berth = {true, 0}};

// Each lift follows the one before it.
Site chain() {
  Site site;
  site.berths = {{60, 40}};
  site.lifts.assign(lift_count, readme_lift);
  for (int64_t id = 1; id < lift_count; id++) site.lifts[id].follows = {true, id - 1};
  return site;
}

}  // namespace

int main() {
  timed("all following the first", [] {
    Site site = chain();
    for (int64_t id = 1; id < lift_count; id++) site.lifts[id].follows = {true, 0};
    EXPECT(site.rehearsed().now() == 396 * lift_count);
  });

  timed("a chain, with a truck each", [] {
    Site site = chain();
    for (cranes_Lift &lift : site.lifts) site.deliver(lift, for_the_berth);
    EXPECT(site.rehearsed().now() == 60 + 396 * lift_count);
  });

  timed("a chain, with its trucks listed backwards", [] {
    Site site = chain();
    for (int64_t id = lift_count - 1; id >= 0; id--) site.deliver(site.lifts[id], for_the_berth);
    EXPECT(site.rehearsed().now() == 60 + 396 * lift_count);
  });

  timed("trucks that all need one, through a long chain", [] {
    Site site = chain();
    for (int64_t id = lift_count / 2; id < lift_count; id++) {
      site.lifts[id].follows = {true, lift_count / 2 - 1};
      site.deliver(site.lifts[id], for_the_berth);
    }
    site.deliver(site.lifts.front(), for_the_berth);
    EXPECT(site.rehearsed().now() == 60 + 396 * lift_count);
  });

  timed("a chain of refusals", [] {
    Site site = chain();
    site.lifts[0].load.weight = 3001;
    auto refusal = site.rehearsed().lifts().back().refusal;
    EXPECT(refusal.is_some && refusal.value.kind == cranes_Refusal_follows_refused);
    EXPECT(refusal.value.follows_refused == lift_count - 2);
  });

  timed("a deadlock between the ends of a chain", [] {
    Site site = chain();
    for (cranes_Lift &lift : site.lifts) site.deliver(lift, for_the_berth);
    site.lifts.back().truck = site.lifts.front().truck;
    std::string last = "lift " + std::to_string(lift_count - 1);
    EXPECT(site.complaint().starts_with(last + " follows a lift that can't be done"));
  });
}
