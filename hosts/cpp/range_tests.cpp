// Tries every number in a plan at both ends of its range, and beyond them. A field's name is taken
// from the C++ that sets it, so a message has to spell it as the planner does.

#include "testing.hpp"

#define TRY_FIELD(item, field, range) try_number(name + "'s " #field, (item).field, range)

using namespace testing;

namespace {

using std::to_string;

struct Range {
  int64_t least, most;
};

constexpr Range coordinates{-10'000'000'000, 10'000'000'000}, lengths{0, 1'000'000},
    heights{-1'000'000, 1'000'000}, weights{0, INT64_MAX}, bearings{0, 359'999},
    speeds{1, 1'000'000}, durations{1, 10'000'000'000}, times{0, 10'000'000'000},
    positions{0, int64_t(1) << 56};

class RangeTest {
public:
  // Starts with a good plan, which has at least two of everything.
  RangeTest() {
    site_.cranes.push_back(readme_crane({100'000, 0}));
    site_.lifts.assign(2, readme_lift);
    site_.lifts[1].follows = {true, 0};
    for (int64_t id = 0; id < 2; id++) {
      site_.cranes[id].reach = Borrow(reaches_[id]);
      site_.deliver(site_.lifts[id], {.arrives_at = 100 * (id + 1), .berth = {true, id}});
    }
    site_.outlines = {{{50'000, 0}, {60'000, 0}, {60'000, 9000}},
                      {{0, 50'000}, {0, 60'000}, {9000, 60'000}}};
    site_.weather = {{300, 400}, {500, 600}};
    site_.berths = {{60, 40}, {100, 50}};
    site_.gate_closures = {{700, 800}, {900, 1000}};
  }

  void try_every_number() {
    for (size_t id = 0; id < 2; id++) {
      try_crane("crane " + to_string(id), site_.cranes[id], reaches_[id]);
      try_area("forbidden area " + to_string(id), site_.outlines[id]);
      try_truck("truck " + to_string(id), site_.trucks[id]);
      try_lift("lift " + to_string(id), site_.lifts[id]);
      try_stoppage("stoppage " + to_string(id), site_.weather[id]);
      try_berth("berth " + to_string(id), site_.berths[id]);
      try_stoppage("gate closure " + to_string(id), site_.gate_closures[id]);
    }
    try_follower("lift 1", site_.lifts[1]);
    try_clearance("the clearance");
  }

  void a_lift_with_no_truck_may_leave_anything_in_its_value() {
    site_.lifts[1].truck = {.is_some = false, .value = -1};
    expect_complaint("");
  }

  void a_truck_with_no_berth_may_leave_anything_in_its_value() {
    site_.trucks[1].berth = {.is_some = false, .value = -1};
    expect_complaint("");
  }

  void a_lift_that_follows_nothing_may_leave_anything_in_its_value() {
    site_.lifts[1].follows = {.is_some = false, .value = -1};
    expect_complaint("");
  }

private:
  void try_crane(std::string name, cranes_Crane &crane, std::vector<cranes_ReachRow> &reach) {
    TRY_FIELD(crane, mast.x, coordinates);
    TRY_FIELD(crane, mast.y, coordinates);
    TRY_FIELD(crane, height, heights);
    TRY_FIELD(crane, jib, lengths);
    TRY_FIELD(crane, counter_jib, lengths);
    TRY_FIELD(crane, min_radius, lengths);
    TRY_FIELD(crane, hoist_speed, speeds);
    TRY_FIELD(crane, trolley_speed, speeds);
    TRY_FIELD(crane, slew_speed, speeds);
    TRY_FIELD(crane, parking_bearing, bearings);
    for (int at = 0; auto &row : reach) try_row(name + "'s reach row " + to_string(at++), row);
  }

  void try_row(std::string name, cranes_ReachRow &row) {
    TRY_FIELD(row, radius, lengths);
    TRY_FIELD(row, capacity, weights);
  }

  void try_area(std::string area, std::vector<cranes_Point> &corners) {
    for (int at = 0; auto &corner : corners) {
      std::string name = area + "'s corner " + to_string(at++);
      TRY_FIELD(corner, x, coordinates);
      TRY_FIELD(corner, y, coordinates);
    }
  }

  void try_truck(std::string name, cranes_Truck &truck) {
    TRY_FIELD(truck, arrives_at, times);
    TRY_FIELD(truck, berth.value, positions);
  }

  void try_berth(std::string name, cranes_Berth &berth) {
    TRY_FIELD(berth, drive_in_seconds, durations);
    TRY_FIELD(berth, drive_out_seconds, durations);
  }

  void try_lift(std::string name, cranes_Lift &lift) {
    TRY_FIELD(lift, crane, positions);
    TRY_FIELD(lift, load.weight, weights);
    TRY_FIELD(lift, load.radius, lengths);
    TRY_FIELD(lift, load.depth, lengths);
    TRY_FIELD(lift, pickup.point.x, coordinates);
    TRY_FIELD(lift, pickup.point.y, coordinates);
    TRY_FIELD(lift, pickup.height, heights);
    TRY_FIELD(lift, landing.point.x, coordinates);
    TRY_FIELD(lift, landing.point.y, coordinates);
    TRY_FIELD(lift, landing.height, heights);
    TRY_FIELD(lift, rigging_seconds, durations);
    TRY_FIELD(lift, unrigging_seconds, durations);
    TRY_FIELD(lift, not_before, times);
    TRY_FIELD(lift, truck.value, positions);
  }

  void try_follower(std::string name, cranes_Lift &lift) {
    TRY_FIELD(lift, follows.value, positions);
  }

  void try_stoppage(std::string name, cranes_Stoppage &stoppage) {
    TRY_FIELD(stoppage, from, times);
    TRY_FIELD(stoppage, until, times);
  }

  void try_clearance(std::string name) {
    TRY_FIELD(site_.clearance, horizontal, lengths);
    TRY_FIELD(site_.clearance, vertical, lengths);
  }

  void try_number(std::string name, int64_t &number, Range range) {
    const int64_t original = number;
    std::string allowed = "at least " + to_string(range.least);
    std::vector<int64_t> values{INT64_MIN, range.least - 1, range.least, range.most};
    if (range.most < INT64_MAX) {
      allowed = "from " + to_string(range.least) + " to " + to_string(range.most);
      values.push_back(range.most + 1);
      values.push_back(INT64_MAX);
    }

    for (int64_t value : values) {
      number = value;
      std::string complaint = name + " is " + to_string(value) + ", and has to be " + allowed;
      expect_complaint(range.least <= value && value <= range.most ? "" : complaint);
    }
    number = original;
  }

  // With "", the plan may still be bad as a whole, as it is with a jib of no length.
  void expect_complaint(std::string expected) const {
    std::string said = site_.complaint();
    EXPECT_THAT(expected.empty() ? said.find(", and has to be ") == said.npos : said == expected,
                '"' + expected + "\", but was told \"" + said + '"');
  }

  std::vector<cranes_ReachRow> reaches_[2]{readme_reach,
                                           {{10'000, 9000}, {20'000, 8000}, {40'000, 3000}}};
  Site site_;
};

}  // namespace

int main() {
  RangeTest().try_every_number();
  RangeTest().a_lift_with_no_truck_may_leave_anything_in_its_value();
  RangeTest().a_truck_with_no_berth_may_leave_anything_in_its_value();
  RangeTest().a_lift_that_follows_nothing_may_leave_anything_in_its_value();
}
