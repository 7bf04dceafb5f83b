# cranes

A library for C++ that rehearses a day of lifts for tower cranes whose reach overlaps. You give it
the cranes, forbidden areas, trucks, lifts and weather. It routes or refuses each lift, grants shared
airspace in turn, and tells you where each crane is, when each lift is done, who waited for whom, and
how long each truck waited. It's a planning aid, and doesn't model sway, acceleration or buildings.

## Build it and run the demo

```sh
stet release --lib c cranes.stet -o dist/c
(cd dist/c && cc -O2 -c cranes_rt.c cranes_try.c)
c++ -std=c++20 -O2 -Idist/c -Ihosts/cpp hosts/cpp/demo.cpp \
  dist/c/cranes_rt.o dist/c/cranes_try.o dist/c/libcranes.a -pthread -o dist/demo
dist/demo
```

[The demo](hosts/cpp/demo.cpp) has three cranes at one unloading bay. This is part of
[what it prints](hosts/cpp/demo.expected):

```text
  TC3 bathroom pod  done at 08:31:34
  TC2 scaffold      refused: would pass over the MRT viaduct
  08:02:00 to 08:08:05 TC2 waited for TC1
  08:40:00 to 09:10:00 TC3 paused for weather
  arrived 08:30:00, waited 41.3 min, loads refused: 2
```

## Call it

Build this in place of demo.cpp:

```cpp
#include <iostream>
#include "cranes.hpp"

int main() {
  using cranes::Borrow;
  std::vector<cranes_ReachRow> reach{{20'000, 8000}, {40'000, 3000}};
  std::vector<cranes_Crane> fleet{{
      .mast = {0, 0}, .height = 30'000, .jib = 40'000, .counter_jib = 10'000, .min_radius = 3000,
      .reach = Borrow(reach), .hoist_speed = 1000, .trolley_speed = 1000, .slew_speed = 3000,
      .parking_bearing = 0}};
  std::vector<cranes_Truck> trucks{{.arrives_at = 8 * 3600}};
  std::vector<cranes_Lift> lifts{{
      .crane = 0, .load = {.weight = 2500, .radius = 1500, .depth = 3000},
      .pickup = {.point = {25'000, 0}, .height = 1000},
      .landing = {.point = {0, 15'000}, .height = 12'000},
      .rigging_seconds = 120, .unrigging_seconds = 90, .not_before = 0,
      .truck = {.is_some = true, .value = 0}}};

  cranes::Day day({.cranes = Borrow(fleet), .clearance = {.horizontal = 2000, .vertical = 3000},
                   .forbidden_areas = {}, .trucks = Borrow(trucks), .lifts = Borrow(lifts),
                   .weather = {}});
  day.finish();
  std::cout << "The truck waited " << day.trucks()[0].waited << " s\n";  // 198 s
}
```

Lengths are in millimetres, weights in kilograms, times in seconds, and bearings in thousandths of a
degree clockwise from north. x runs east and y north. Each crane, area, truck and lift is known by
its position in its list. The generated dist/c/cranes.h describes the structs and their ranges.

| `cranes::Day` | What it does |
|-|-|
| `Day(plan)` | Copies the plan and routes its lifts. It throws `cranes::BadPlan` if the plan makes no sense. |
| `advance_to(time)`, `finish()` | Run the day, in steps of any size. |
| `now()`, `is_paused()`, `is_finished()` | Say where the day has got to. |
| `positions()` | Gives each crane's bearing, hook, lift and sectors. |
| `lifts()` | Gives each lift's times, or why it was refused. |
| `trucks()` | Gives each truck's wait. |
| `waits()` | Gives who waited for whom, or for the weather. |

[NOTES.md](NOTES.md) has the rules for routes, sectors and turns.

## What's proved

These hold for every plan, in each call that returns:

- No two cranes hold the same sector, and a working crane holds every sector that was found on the
  rest of its route. Finding those sectors is only tested.
- A lift gets all of its sectors or none. It gets them exactly when they're free and no earlier
  request is waiting for one. That each crane asks as soon as it's ready is only tested.
- A crane that's reported with a load on its hook is within its reach table at that radius.
- Every loaded movement of an accepted lift has passed the check against every forbidden area. The
  geometry of that check is only tested.
- Advancing the clock within a weather stoppage moves no crane, and no sector changes hands.

## What's only tested

- Random days are watched each second, with separate geometry. No load is over a forbidden area, the
  cranes keep their clearance and speeds, and each load is picked up and landed in the right place.
- Start and completion times, waits and truck waits match a plain second-by-second model, in which
  every lift that isn't refused gets done.
- The choice of route, the reasons for refusals and the C++ wrapper are tested by examples.
- A site with 25 cranes, 2,500 lifts and 55 forbidden areas is routed in about 2 s. Reading its
  positions for every second of 24 hours takes under 1 s.

A plan's ranges and references are checked at run time, when the `Day` is made.
