// Rehearses a morning on a site where three cranes share one unloading bay, first with room for
// every truck, and then with one berth. One load is handed from crane to crane across the site.
// Lengths are in millimetres, and bearings in thousandths of a degree.

#include <iomanip>
#include <iostream>
#include <sstream>

#include "cranes.hpp"

namespace {

using cranes::Borrow;

constexpr int64_t at(int hour, int minute) { return hour * 3600 + minute * 60; }

const cranes_Place bay{.point = {0, 0}, .height = 1500};
const cranes_Place deck{.point = {0, -30'000}, .height = 6000};

struct Job {
  const char *name;
  std::optional<int64_t> truck;
  int64_t crane;
  cranes_Load load;
  cranes_Place landing, pickup = bay;
  int64_t not_before = 0;
  std::optional<int64_t> follows = {};
};

const char *const area_names[] = {"the site office", "the MRT viaduct"};
const int64_t arrivals[] = {at(8, 0), at(8, 2), at(8, 5), at(8, 30)};

const std::vector<Job> jobs{
    {"rebar", 0, 0, {2400, 3000, 3000}, {{-55'000, -5000}, 18'000}},
    {"formwork", 0, 0, {1200, 2000, 3000}, {{-47'000, -31'000}, 18'000}},
    {"wall panel", 1, 1, {4200, 2000, 5000}, {{52'000, -12'000}, 24'000}},
    {"bathroom pod", 2, 2, {3500, 1800, 4500}, {{-10'000, 62'000}, 30'000}},
    {"staircase", 3, 1, {4800, 2500, 4000}, {{65'000, -17'000}, 24'000}},
    {"scaffold", 3, 1, {900, 3000, 2000}, {{35'000, -45'000}, 0}},
    {"ducts", 3, 2, {600, 1500, 2500}, {{15'000, 58'000}, 30'000}},
    // No crane reaches both ends of this move, so TC1 leaves the load on the deck for TC2.
    {.name = "generator", .truck = {}, .crane = 0, .load = {2000, 1500, 2500}, .landing = deck,
     .pickup = {{-55'000, -25'000}, 0}, .not_before = at(9, 30)},
    {.name = "generator", .truck = {}, .crane = 1, .load = {2000, 1500, 2500},
     .landing = {{55'000, -25'000}, 0}, .pickup = deck, .follows = 7},
};

enum class Unloading { at_the_kerb, at_the_berth };

cranes::Day plan_the_day(Unloading unloading) {
  const std::vector<cranes_ReachRow> reach{{20'000, 8000}, {35'000, 5000}, {42'000, 3000}};
  auto crane = [&](cranes_Point mast, int64_t height, int64_t parking_bearing) -> cranes_Crane {
    return {.mast = mast, .height = height, .jib = 43'000, .counter_jib = 12'000,
            .min_radius = 3000, .reach = Borrow(reach), .hoist_speed = 700, .trolley_speed = 800,
            .slew_speed = 3000, .parking_bearing = parking_bearing};
  };
  const std::vector<cranes_Crane> fleet{crane({-29'000, -17'000}, 42'000, 270'000),
                                        crane({29'000, -17'000}, 50'000, 90'000),
                                        crane({0, 34'000}, 58'000, 0)};

  const std::vector<cranes_Point> office{
      {-33'000, 5000}, {-21'000, 5000}, {-21'000, 17'000}, {-33'000, 17'000}};
  const std::vector<cranes_Point> viaduct{
      {-90'000, -59'000}, {90'000, -59'000}, {90'000, -47'000}, {-90'000, -47'000}};
  const std::vector<cranes_Area> areas{{.corners = Borrow(office)}, {.corners = Borrow(viaduct)}};
  const std::vector<cranes_Stoppage> lightning{{.from = at(8, 40), .until = at(9, 10)}};
  const std::vector<cranes_Berth> berths{{.drive_in_seconds = 90, .drive_out_seconds = 60}};
  const std::vector<cranes_Stoppage> closures{{.from = at(8, 20), .until = at(8, 25)}};

  std::vector<cranes_Truck> trucks;
  for (int64_t arrival : arrivals) {
    trucks.push_back({.arrives_at = arrival,
                      .berth = {.is_some = unloading == Unloading::at_the_berth, .value = 0}});
  }

  std::vector<cranes_Lift> lifts;
  for (const Job &job : jobs) {
    lifts.push_back({.crane = job.crane, .load = job.load, .pickup = job.pickup,
                     .landing = job.landing, .rigging_seconds = 240, .unrigging_seconds = 300,
                     .not_before = job.not_before,
                     .truck = {job.truck.has_value(), job.truck.value_or(0)},
                     .follows = {job.follows.has_value(), job.follows.value_or(0)}});
  }

  return cranes::Day({.cranes = Borrow(fleet), .clearance = {.horizontal = 2000, .vertical = 3000},
                      .forbidden_areas = Borrow(areas), .trucks = Borrow(trucks),
                      .lifts = Borrow(lifts), .weather = Borrow(lightning),
                      .berths = Borrow(berths), .gate_closures = Borrow(closures)});
}

std::string clock_time(int64_t time) {
  std::ostringstream text;
  text << std::setfill('0') << std::setw(2) << time / 3600 << ':' << std::setw(2) << time / 60 % 60
       << ':' << std::setw(2) << time % 60;
  return text.str();
}

std::string crane_name(int64_t crane) { return "TC" + std::to_string(crane + 1); }

std::string truck_name(std::optional<int64_t> truck) {
  return truck ? "truck " + std::to_string(*truck) : "nobody";
}

std::string describe(const cranes_Refusal &refusal) {
  switch (refusal.kind) {
  case cranes_Refusal_out_of_reach: return "out of reach";
  case cranes_Refusal_too_high: return "too high";
  case cranes_Refusal_too_heavy: return "too heavy at " + std::to_string(refusal.too_heavy) + " mm";
  case cranes_Refusal_forbidden_area:
    return std::string("would pass over ") + area_names[refusal.forbidden_area];
  case cranes_Refusal_obstructed: return crane_name(refusal.obstructed) + " is in the way";
  case cranes_Refusal_follows_refused:
    return std::string("follows the ") + jobs[refusal.follows_refused].name;
  }
  throw std::logic_error("unknown refusal");
}

std::string describe(const cranes_Cause &cause) {
  switch (cause.kind) {
  case cranes_Cause_held_by: return "waited for " + crane_name(cause.held_by);
  case cranes_Cause_queued_behind: return "queued behind " + crane_name(cause.queued_behind);
  case cranes_Cause_weather: return "paused for weather";
  }
  throw std::logic_error("unknown cause");
}

std::string describe(const cranes_DelayCause &cause) {
  switch (cause.kind) {
  case cranes_DelayCause_gate_shut: return "the gate was shut";
  case cranes_DelayCause_berth_held_by: return truck_name(cause.berth_held_by) + " held its berth";
  case cranes_DelayCause_lane_held_by: return truck_name(cause.lane_held_by) + " had the lane";
  }
  throw std::logic_error("unknown cause");
}

void print_positions(const cranes::Day &day) {
  const char *const phases[] = {"fetching", "rigging", "carrying", "unrigging", "returning from"};
  std::cout << "At " << clock_time(day.now()) << '\n';
  for (int id = 0; const cranes::Position &crane : day.positions()) {
    std::cout << "  " << crane_name(id++) << " hook at (" << crane.hook_x / 1000.0 << ", "
              << crane.hook_y / 1000.0 << "), " << crane.pose.height / 1000.0 << " m up, ";
    if (crane.work) {
      std::cout << phases[crane.work->phase] << " the " << jobs[crane.work->lift].name
                << ", sectors held: " << crane.holds.size() << '\n';
    } else {
      std::cout << "parked\n";
    }
  }
}

void print_outcome(const cranes::Day &day) {
  std::cout << "Lifts\n";
  for (int id = 0; const cranes_LiftReport &lift : day.lifts()) {
    const Job &job = jobs[id++];
    std::cout << "  " << crane_name(job.crane) << ' ' << std::setw(14) << job.name
              << (lift.refusal.is_some ? "refused: " + describe(lift.refusal.value)
                                       : "done at " + clock_time(lift.completed_at.value))
              << '\n';
  }

  std::cout << "Waits\n";
  for (const cranes_Wait &wait : day.waits()) {
    std::cout << "  " << clock_time(wait.from) << " to " << clock_time(wait.until) << ' '
              << crane_name(wait.crane) << ' ' << describe(wait.cause) << '\n';
  }

  std::cout << "Trucks\n";
  for (int id = 0; const cranes_TruckReport &truck : day.trucks()) {
    std::cout << "  arrived " << clock_time(arrivals[id++]) << ", waited "
              << truck.waited / 60.0 << " min, loads refused: " << truck.refused_loads << '\n';
  }
}

void print_bay(const cranes::Day &day) {
  const cranes::BayReport report = day.bay();
  std::cout << "With one berth, at " << clock_time(day.now()) << '\n';
  std::cout << "  berth: " << truck_name(report.berths[0]) << '\n';
  std::cout << "  lane: " << truck_name(report.lane) << '\n';
  for (int64_t truck : report.queue) std::cout << "  queuing: " << truck_name(truck) << '\n';
}

// Each of these trucks has an accepted load, so once the day is finished it has all of its times.
void print_visits(const cranes::Day &day) {
  std::cout << "Visits\n";
  for (int id = 0; const cranes_TruckReport &truck : day.trucks()) {
    std::cout << "  " << truck_name(id++) << " berthed " << clock_time(truck.berthed_at.value)
              << ", emptied " << clock_time(truck.emptied_at.value) << ", left "
              << clock_time(truck.left_at.value) << ", waited " << truck.waited / 60.0 << " min\n";
  }

  std::cout << "Delays\n";
  for (const cranes_Delay &delay : day.delays()) {
    std::cout << "  " << clock_time(delay.from) << " to " << clock_time(delay.until) << ' '
              << truck_name(delay.truck) << ": " << describe(delay.cause) << '\n';
  }
}

}  // namespace

int main() {
  std::cout << std::fixed << std::setprecision(1) << std::left;
  cranes::Day day = plan_the_day(Unloading::at_the_kerb);
  day.advance_to(at(8, 12));
  print_positions(day);
  day.finish();
  print_outcome(day);

  day = plan_the_day(Unloading::at_the_berth);
  day.advance_to(at(8, 27));
  print_bay(day);
  day.finish();
  print_visits(day);
}
