# cranes

This library for C++ rehearses a day of lifts for tower cranes whose reach overlaps. You give it
a plan of the cranes, forbidden areas, trucks, berths, lifts and weather. It routes or refuses each
lift, and has the cranes take turns in each *sector*, which is the air that two of them share. It tells
you where each crane is, when each lift is done, who waited for whom, and how long each truck waited.

## Rehearse a day

Save this as day.cpp, in the project's folder. One crane unloads a truck that arrives at 08:00.

```cpp
#include <iostream>
#include "cranes.hpp"

int main() {
  using cranes::Borrow;
  std::vector<cranes_ReachRow> reach{{20'000, 8000}, {40'000, 3000}};
  std::vector<cranes_Crane> fleet{{
      .mast = {0, 0}, .height = 30'000, .jib = 40'000, .counter_jib = 10'000, .min_radius = 3000,
      .reach = Borrow(reach), .hoist_speed = 1000, .trolley_speed = 1000, .slew_speed = 3000,
      .parking_bearing = 0}};
  std::vector<cranes_Truck> trucks{{.arrives_at = 8 * 3600, .berth = {}}};
  std::vector<cranes_Lift> lifts{{
      .crane = 0, .load = {.weight = 2500, .radius = 1500, .depth = 3000},
      .pickup = {.point = {25'000, 0}, .height = 1000},
      .landing = {.point = {0, 15'000}, .height = 12'000},
      .rigging_seconds = 120, .unrigging_seconds = 90, .not_before = 0,
      .truck = {.is_some = true, .value = 0}, .follows = {}}};

  cranes::Day day({.cranes = Borrow(fleet), .clearance = {.horizontal = 2000, .vertical = 3000},
                   .forbidden_areas = {}, .trucks = Borrow(trucks), .lifts = Borrow(lifts),
                   .weather = {}, .berths = {}, .gate_closures = {}});
  day.finish();
  std::cout << "The truck waited " << day.trucks()[0].waited << " s\n";
}
```

Build the library and the program, and run it:

```sh
stet release --lib c cranes.stet -o dist/c
(cd dist/c && cc -O2 -c cranes_rt.c cranes_try.c)
c++ -std=c++20 -O2 -Idist/c -Ihosts/cpp day.cpp \
  dist/c/cranes_rt.o dist/c/cranes_try.o dist/c/libcranes.a -pthread -o dist/day
dist/day
```

```output
The truck waited 198 s
```

Lengths are in millimetres, weights in kilograms, times in seconds, and bearings in thousandths of a
degree clockwise from north. x runs east and y north. Everything in a plan is known by its position in
its list. The generated dist/c/cranes.h describes the structs and their ranges.

| `cranes::Day` | What it does |
|-|-|
| `Day(plan)` | Copies the plan and routes its lifts, or throws `cranes::BadPlan`. |
| `advance_to(time)`, `finish()` | Run the day, in steps of any size. |
| `now()`, `is_paused()`, `is_finished()` | Say where the day has got to. |
| `positions()` | Gives each crane's bearing, hook, lift and sectors. |
| `lifts()` | Gives each lift's times, or why it was refused. |
| `trucks()` | Gives each truck's wait, and the times of its visit. |
| `waits()` | Gives which crane waited for which, or for the weather. |
| `bay()` | Gives the truck that holds each berth and the lane, and the queue in order. |
| `delays()` | Gives what held each truck up: the gate, or another truck. |

[The demo](hosts/cpp/demo.cpp) is a fuller example, with three cranes, a berth, and a load that's
handed from one crane to another. Build it in place of day.cpp, or read
[what it prints](hosts/cpp/demo.expected).

## What else a plan can say

**A lift may follow an earlier one** in the plan's list, on any crane, as a beam follows its column.
Such a *follower* isn't ready until that lift is done. Several may follow the same one.

**A truck may name a berth,** which holds one truck at a time. Otherwise it's unloaded at the kerb,
where there's room for any number. All berths share one lane, behind a gate that the plan can shut.
A berth has no place on the drawing, so pickups stay as you gave them.

A truck for a berth joins the queue at the earliest *soonest time* of its accepted lifts. That's the
latest of the lift's `not_before`, its truck's arrival, and the soonest time of any lift that it
follows. But it joins at least a second after each truck that it *needs*. It needs another if both are
for the same berth, and one of its accepted lifts follows one of the other's, directly or through a
chain of followers. So a column's truck goes in before its beam's, whichever came first.

**A plan is rejected** if it has a number out of range, makes no sense as a whole, or describes a day
that could never end. The `BadPlan` tells of one mistake, even if there are several:

```text
lift 2's rigging_seconds is 0, and has to be from 1 to 10000000000
forbidden area 0 crosses or touches itself, at edges 0 and 2
lift 2 follows a lift that can't be done until lift 2's truck has left its berth
```

The last can mean that trucks need each other in a *ring*, as when one brings a column and a slab, and
another the beam between them. Send one to another berth or the kerb, or give the named lift its own
truck.

[NOTES.md](NOTES.md) has the finer rules.

## Limits

- This is a planning aid, and doesn't model sway, acceleration or buildings.
- A gap that's barely wider than its load may be refused, since radii are tried every 250 mm.
- A load is slewed only once. If it needs two slews, split the lift in two, and have the second half
  follow the first, with no truck.
- A forbidden area may be concave, but can't cross or touch itself. Separate areas may touch or
  overlap, so draw a figure of eight, or an area with a hole, as several.
- A truck can hold its berth while a follower waits, since a soonest time doesn't count how long
  anything takes. To keep the berth free, give the follower its own truck, and a `not_before` near
  when it can start.
- With several berths, two beams' trucks may each hold the berth that the other's column is bound for.
  Such a *jam* is rejected even if another order would have worked. Send the named lift's truck to the
  kerb or a spare berth, or give all of its lifts a later `not_before`, so that it queues behind the
  truck that it kept out.
- If `delays()` runs out of memory the day is lost, so read the other reports first. Each call works
  the list out afresh, and a truck can have a delay for every truck ahead of it.
- Refusals are slow beside a very detailed outline. But there's no need to trim away areas that are
  out of reach.
- Tens of thousands of stoppages are slow, so merge a wind log into whole stoppages first.

| Job | Rough time |
|-|-|
| Routing 2,500 lifts, with 25 cranes and 55 areas | 2 s |
| Reading that site's positions for each second of 24 hours | under 1 s |
| Routing 100 lifts, with 10,000 areas out of reach | 0.03 s |
| Refusing 100 lifts beside an outline of 10,000 corners | 3 to 30 s, by its shape |
| Checking that an outline of 100,000 corners doesn't cross itself | 0.1 s if round, 15 s if a star |
| Rehearsing 100,000 followers | 3 s |
| Rehearsing 10,000 trucks that queue for one berth | under 1 s |
| Listing those trucks' 50 million delays | 5 s, and 4 GB |
| Finishing a day with 1,000 stoppages, or with 40,000 | 0.01 s, or 8 s |

## What's proved

These rules hold for every plan, in each call that returns. A "check" is the library's own geometry.
The next section says where the proofs stop.

- **Sectors.** No two cranes hold the same sector, and a working crane holds every one that was found
  on the rest of its route. A lift that asks gets all of its sectors if they're free and no earlier
  request is waiting for one, and otherwise gets none.
- **Routes.** A lift's movements join up from the parking place and back, keep within the crane's
  travel and speeds, and carry the load from its pickup to its landing. A crane's reported bearing,
  radius and height lie within its present movement, or are its parking place.
- **Weight.** The reach table allows a load at every radius that it passes through.
- **Forbidden areas.** Every loaded movement passes the check against every forbidden area.
- **Collisions.** Every movement passes the check against each other crane's mast and parked jib, and
  each pair of parked cranes passes one too. Of any two working cranes, one passes the check that it's
  outside a circle round the other's jibs, load and clearance.
- **Refusals.** A lift that follows a refused lift is refused. Any other gets the quickest of the
  routes tried that pass the checks, and is refused only if none does. A route is tried for each
  radius that NOTES.md lists, either way round.
- **Weather.** However the clock is stepped, a working crane does a second of its lift for each second
  outside a stoppage. Within one, no crane moves, no lift starts and no sector changes hands.
- **Times.** No lift starts before its `not_before`, before its truck is at the kerb or berthed, or
  before the lift that it follows is done. Its ready time is as NOTES.md says, and it's reported as
  hooked, lifted off, done and parked in the very second that each happens.
- **Trucks.** A truck uses a berth just when it names one and has an accepted load. Its wait then runs
  from its arrival until it has driven out. Any other waits until its last accepted load is lifted off.
  A wait that isn't over is counted up to now.
- **Berths.** By the times in `trucks()`, no berth, nor the lane, ever holds two trucks. No drive starts
  while the gate is shut, and each takes its berth's time. No truck drives out with an accepted load
  aboard, and any `emptied_at` is when the last was lifted off.
- **The queue.** No truck drives in before its time for joining the queue, given above, or before each
  truck that it needs, and all others ahead of it for that berth, have left. The lane goes to the first
  truck that's known to be ready, in the order in NOTES.md.
- **Bad plans.** A plan is rejected for a number out of range exactly when it has one. An outline
  that crosses or touches itself is never accepted, unless it's all on one line. No other is rejected
  for that, and the first such area and edges are the ones found. A plan with no other mistake is
  rejected exactly when it has a ring of trucks, or a jam of lifts that wait for each other. With one
  berth, that's exactly when no order puts each truck after those that it needs.
- **The plan.** A `Day` has just the numbers that the planner gave, and never changes them.
- **No lost lifts.** When `finish()` returns, every lift is done or refused, and every truck has left.
  Each call checks that the day is over, and would throw if it got stuck.

## What's only tested

- **The floating-point geometry** makes those checks, and measures each place's distance and bearing.
  It's compared with separate geometry on thousands of random movements. That geometry also watches
  random days for collisions, forbidden areas, speeds and misplaced hooks.
- **The shape of the routes tried, and the reason given for a refusal,** are compared with a plain
  search. So are the sectors that each movement needs.
- **That things happen as soon as they can** is compared with a second-by-second model of random days.
  That covers when a crane asks for sectors and frees them, the order in which it takes its lifts, and
  when a truck counts as emptied and drives. It also covers `waits()`, `delays()` and `bay()`.
- **That a ring or a jam is just what keeps a day from ending** is tested against that model, as are
  which lift is named and that `finish()` never gets stuck. With one berth, rejections are also
  compared with a search of every order of the trucks.
- **The messages and the C++ wrapper** are tested by examples. Every field is tried at both ends of its
  range and beyond them, and the messages about outlines are compared with a plain model.
