# cranes

A library for C++ that rehearses a day of lifts for tower cranes whose reach overlaps. You give it
the cranes, forbidden areas, berths, trucks, lifts and weather. It routes or refuses each lift, grants
shared airspace and berths in turn, and tells you where each crane is, when each lift is done, who
waited for whom, and how long each truck waited. It's a planning aid, and doesn't model sway,
acceleration or buildings.

## Build it and run the demo

```sh
stet release --lib c cranes.stet -o dist/c
(cd dist/c && cc -O2 -c cranes_rt.c cranes_try.c)
c++ -std=c++20 -O2 -Idist/c -Ihosts/cpp hosts/cpp/demo.cpp \
  dist/c/cranes_rt.o dist/c/cranes_try.o dist/c/libcranes.a -pthread -o dist/demo
dist/demo
```

[The demo](hosts/cpp/demo.cpp) has three cranes at one unloading bay, first with room for every truck
and then with one berth. TC1 also hands a generator over to TC2. This is part of
[what it prints](hosts/cpp/demo.expected):

```text
  TC3 bathroom pod  done at 08:31:34
  TC2 scaffold      refused: would pass over the MRT viaduct
  TC1 generator     done at 09:43:12
  TC2 generator     done at 09:59:57
  08:02:00 to 08:08:05 TC2 waited for TC1
  08:40:00 to 09:10:00 TC3 paused for weather
  09:43:12 to 09:45:28 TC2 waited for TC1
  arrived 08:30:00, waited 41.3 min, loads refused: 2
  truck 3 berthed 09:15:56, emptied 09:29:39, left 09:30:39, waited 60.6 min
  08:22:52 to 08:25:00 truck 0: the gate was shut
  08:35:02 to 09:14:26 truck 3: truck 2 held its berth
```

## Call it

Build this in place of demo.cpp:

```cpp
#include <iostream>
#include "cranes.hpp"

int main() {
  using cranes::Borrow;
  std::vector<cranes_ReachRow> reach{{20'000, 8000}, {40'000, 3000}};
  std::vector<cranes_Crane> fleet{{
      .mast = {0, 0}, .height = 30'000, .jib = 40'000, .counter_jib = 10'000, .min_radius = 3000,
      .reach = Borrow(reach), .hoist_speed = 1000, .trolley_speed = 1000, .slew_speed = 3000,
      .parking_bearing = 0}};
  std::vector<cranes_Truck> trucks{{.arrives_at = 8 * 3600, .berth = {}}};
  std::vector<cranes_Lift> lifts{{
      .crane = 0, .load = {.weight = 2500, .radius = 1500, .depth = 3000},
      .pickup = {.point = {25'000, 0}, .height = 1000},
      .landing = {.point = {0, 15'000}, .height = 12'000},
      .rigging_seconds = 120, .unrigging_seconds = 90, .not_before = 0,
      .truck = {.is_some = true, .value = 0}, .follows = {}}};

  cranes::Day day({.cranes = Borrow(fleet), .clearance = {.horizontal = 2000, .vertical = 3000},
                   .forbidden_areas = {}, .trucks = Borrow(trucks), .lifts = Borrow(lifts),
                   .weather = {}, .berths = {}, .gate_closures = {}});
  day.finish();
  std::cout << "The truck waited " << day.trucks()[0].waited << " s\n";  // 198 s
}
```

Lengths are in millimetres, weights in kilograms, times in seconds, and bearings in thousandths of a
degree clockwise from north. x runs east and y north. Everything in a plan is known by
its position in its list. The generated dist/c/cranes.h describes the structs and their ranges.

| `cranes::Day` | What it does |
|-|-|
| `Day(plan)` | Copies the plan and routes its lifts. It throws `cranes::BadPlan` if the plan makes no sense, or its day could never end. |
| `advance_to(time)`, `finish()` | Run the day, in steps of any size. |
| `now()`, `is_paused()`, `is_finished()` | Say where the day has got to. |
| `positions()` | Gives each crane's bearing, hook, lift and sectors. |
| `lifts()` | Gives each lift's times, or why it was refused. |
| `trucks()` | Gives each truck's wait, and the times of its visit. |
| `waits()` | Gives which crane waited for which, or for the weather. |
| `bay()` | Gives the truck that holds each berth and the lane, and the queue to go in, in order. |
| `delays()` | Gives what held each truck up: the gate, or the truck that held its berth or the lane. |

Merge a second-by-second wind log into whole stoppages first. Tens of thousands of stoppages are
slow: `finish()` takes about 0.01 s with 1,000 of them, and 8 s with 40,000.

There's no need to trim the drawing. Forbidden areas that a load can't reach are set aside before it's
routed, so 100 lifts with 10,000 such areas take about 0.03 s.

[NOTES.md](NOTES.md) has the rules for routes, sectors, berths and turns.

## Berths and the gate

A truck that names no berth is unloaded at the kerb, where there's room for any number. To send the
example's truck to a berth, add this before the `Day` is made, and pass `.berths = Borrow(berths)`
and `.gate_closures = Borrow(closures)`:

```cpp
  std::vector<cranes_Berth> berths{{.drive_in_seconds = 60, .drive_out_seconds = 40}};
  std::vector<cranes_Stoppage> closures{{.from = 0, .until = 8 * 3600 + 600}};
  trucks[0].berth = {.is_some = true, .value = 0};
```

It now waits 898 s: 600 for the gate, 60 to drive in, 198 to be emptied and 40 to drive out. A berth
has no place on the drawing, so its lifts' pickups stay as you gave them.

A truck joins the queue at the earliest *soonest time* of its accepted lifts. A lift's soonest time is
the latest of its `not_before`, its truck's arrival, and the soonest time of any lift that it follows.
Until then the truck has no delay listed, though its wait counts from its arrival.

All berths share one lane, which trucks going out get first. A lift isn't ready until its truck is
berthed, so its crane does other lifts meanwhile.

Ten thousand trucks that all queue at once for one berth are rehearsed in under 1 s. But each of them
has a delay for every truck ahead of it, so `delays()` then lists 50 million, which takes about 5 s
and 4 GB. That list is worked out afresh by each call, and costs nothing until you ask for it.

## Lifts that follow others

A lift may follow one that's earlier in the plan's list, on any crane, as a beam follows its column.
Several may follow the same one. To hand the example's load over to a second crane, add this before
the `Day` is made:

```cpp
  cranes_Crane second = fleet[0];
  second.mast = {0, -50'000};
  second.height = 45'000;
  second.parking_bearing = 180'000;
  fleet.push_back(second);

  lifts[0].landing.point = {0, -15'000};
  lifts.push_back({.crane = 1, .load = lifts[0].load, .pickup = lifts[0].landing,
                   .landing = {.point = {15'000, -50'000}, .height = 12'000},
                   .rigging_seconds = 120, .unrigging_seconds = 90, .not_before = 0, .truck = {},
                   .follows = {.is_some = true, .value = 0}});
```

Lift 1 is ready in the second that lift 0 has been landed and unrigged. It starts 87 s later, once
crane 0 has left their shared sector. Until a follower is ready, it holds no sector, its crane does
other lifts, and `waits()` doesn't list it. It still waits for its own `not_before` and truck.

A lift that follows a refused lift is refused too. Unless it has a fault of its own, the reason is
`cranes_Refusal_follows_refused`, which names the lift that it follows.

A truck *needs* another if both are for the same berth, and one of its accepted lifts follows one of
the other's, directly or through a chain of followers. It joins the queue no sooner than one second
after each truck that it needs. So a column's truck goes in before its beam's, whichever came first.

**A truck can still hold its berth while a follower waits.** A soonest time doesn't count how long
anything takes, so the truck may be berthed well before the lift that's followed is done. It also
comes in as soon as any one of its loads is wanted, and stays until the last is lifted off. To keep
the berth free, put the follower on a truck of its own, with a `not_before` near when it can start.

**A day that would never end is a bad plan:**

```text
lift 2 follows a lift that can't be done until lift 2's truck has left its berth
```

- Trucks may need each other in a ring, as when one brings a column and a slab, and another the beam
  that goes between them. No order would work, and with one berth this is the only such day. Send one
  of them to another berth or the kerb, or move the named lift to a truck of its own.
- With several berths, two beams' trucks may each hold the berth that the other's column is bound for.
  **Such a day is rejected even if another order would have worked,** since the library doesn't search
  for one. Send the named lift's truck to the kerb or a spare berth. Or set the order yourself: give all
  of that truck's lifts a later `not_before`, so that it queues behind the truck that it kept out.

A day of 100,000 followers takes about 3 s, which is nearly all routing.

## Bad plans

A `BadPlan` tells of one mistake, even if there are several. For a number that's out of range, it
gives the item, the field, the value and the range:

```text
lift 2's rigging_seconds is 0, and has to be from 1 to 10000000000
crane 0's reach row 1's capacity is -1, and has to be at least 0
```

A forbidden area's outline may be concave, and go either way round, but it may not cross or touch
itself, even where no crane can reach it. Separate areas may touch or overlap, so draw a ring or a
figure of eight as several areas.

- Edge n runs from corner n to the next, and the last returns to corner 0. An edge of no length is
  skipped, and the others keep their numbers. So a corner may be given twice running, and the first
  may be repeated at the end.
- Neighbouring edges may share only the corner between them, and other edges no point at all. Edges
  that miss each other, however narrowly, don't touch.
- An outline whose corners are all on one line or one point is allowed, and forbids just that.
- The message names the first such area, and its lowest pair of edges: "forbidden area 0 crosses or
  touches itself, at edges 0 and 2".

## What's proved

These hold for every plan, in each call that returns. Three gaps apply throughout:

- The floating-point geometry is only tested. So "passes the check" means that the library's own check
  says yes, and the distance and bearing of a place are whatever the library measured.
- That a lift starts, a sector is freed or a truck drives as soon as it can is only tested. So is the
  order in which a crane takes its lifts.
- What `waits()`, `delays()` and `bay()` report is only tested, and so is the text of each message.

The rules are:

- **Sectors.** No two cranes hold the same sector, and a working crane holds every sector that was
  found on the rest of its route. A lift gets all of its sectors together, or none. When it asks, it
  gets them exactly if they're all free and no earlier request is waiting for one. When each crane
  asks is only tested.
- **Whole routes.** An accepted lift's movements join up, from the parking place and back to it, and
  each is within the crane's travel and given enough time for its speeds. The load is rigged at its
  pickup, unrigged at its landing, and counts as on the hook all the way between.
- **Weight.** The reach table allows the load at every radius from its pickup to its landing. A crane
  that's reported with a load on its hook is within its reach table at that radius.
- **Forbidden areas.** Every loaded movement passes the check against every forbidden area. A crane's
  reported bearing, radius and height lie within its present movement, or are its parking place.
- **Outlines.** No plan is accepted with an outline that crosses or touches itself, unless it's all
  on one line. No other outline is rejected for that, and the first such area and pair of edges are
  the ones found. This uses no floats, so here the geometry is proved too.
- **Collisions.** Every movement passes the check against each other crane's mast and parked jib, and
  each pair of parked cranes passes a check too. Of any two working cranes, one passes the check that
  it's outside a circle round the other. That circle takes in the other's jibs, load and clearance.
- **Refusals.** A lift that follows a refused lift is refused. Any other gets the quickest of the
  routes tried that pass the checks, and is refused only if none does. A route is tried for each
  radius that NOTES.md lists, either way round. The shape of those routes is only tested, as is the
  reason that's reported.
- **Weather.** However the clock is stepped, a crane has done one second of its lift for each second
  outside a stoppage since it started, and it parks when that adds up to its route's time. Within a
  stoppage, no lift starts and no sector changes hands.
- **Times.** No lift starts before its `not_before`, or before its truck has come. It's reported as
  hooked, done and parked in the very second that the work for each ends. It's reported as lifted off
  when the first second of work after rigging begins. Its ready time is as NOTES.md says.
- **Followers.** No lift starts before the one that it follows is done. A follower's ready time counts
  that lift just when it's done, and never if the follower is refused.
- **Deadlocks.** A plan with no other mistake is rejected exactly when some of its trucks need each
  other in a ring, or some of its lifts wait for each other in one. A lift waits for the one that it
  follows, and for the accepted loads of each truck that's ahead of its own for a berth. With one
  berth, it's rejected exactly when no order puts each truck after those that it needs. That these are
  just the days that would never end is only tested, as is which lift is named.
- **Trucks.** A truck uses a berth just when it names one and has an accepted load. It then waits from
  its arrival until it has driven out. Any other truck waits until its last accepted load is lifted
  off. A wait that isn't over is counted up to now.
- **Berths.** By the times in `trucks()`, no berth, nor the lane, ever holds two trucks. No drive
  starts while the gate is shut, and each takes its berth's time. No lift starts before its truck is
  berthed, and no truck drives out with an accepted load aboard. Once a truck has an `emptied_at`,
  that's when its last accepted load was lifted off.
- **The queue.** A truck's time for joining it is the earliest soonest time of its accepted lifts, or
  one second after the last truck that it needs, whichever is later. No truck drives in before then,
  or before each truck that it needs, and everyone else ahead of it for that berth, has left. The lane
  goes to the first truck that's known to be ready to drive, in the order in NOTES.md. That a truck
  counts as ready in the very second that it's emptied is only tested.
- **No lost lifts.** When `finish()` returns, every lift is done or refused, and every truck has
  left. Each call checks that the day is over, and would throw if it got stuck. That it never gets
  stuck is only tested.
- **Ranges.** A plan is rejected for a number out of range exactly when it has one. That the right
  item, field, value and range are named is only tested. An accepted plan has just the numbers that
  the planner gave, each in its own place.
- **The plan** never changes once the `Day` is made.

The cranes.h that `stet release` writes lists the exports' claims as proved, which slow/header.sh
checks. The one from `stet build`, which test/hosts.sh leaves in dist/c, lists them all as not
proved, since a plain build doesn't try them.

## What's only tested

- The checks on forbidden areas, parked cranes and circles agree with separate geometry, on thousands
  of random movements. The areas include concave ones, ones with no width and ones that cross themselves.
- Random days are watched with that geometry, at each second and between seconds. No load is over a
  forbidden area, the cranes keep their clearance and speeds and make one movement at a time, each
  hook's x and y are right, and each load is picked up and landed in the right place.
- Routes' times, the reasons for refusals and the sectors that each movement needs match a plain
  search that uses that geometry.
- Lifts' times, waits and trucks' reports match a plain second-by-second model, in which sectors
  are freed as soon as they're left behind, and every lift that isn't refused gets done. They also do
  when a stoppage begins at every change of phase.
- So do days with berths and gate closures, where `bay()` and `delays()` are compared at each second.
  Berths and closures change nothing in random days on which no truck names a berth.
- So do days with followers, where ready times are compared at each second too. A plan is rejected
  for a deadlock just when the model never finishes it, and the lift that's named is then a follower
  whose truck is in a ring of needs, or stuck in its berth. With one berth, a plan is rejected just
  when a search of every order of its trucks finds none that works.
- The messages about outlines match a plain model, on every small outline and on random ones that
  span the drawing.
- Every field that has a range is tried from C++, at both ends and beyond them. The message has the
  right item, field, value and range.
- The C++ wrapper, and the other reasons for rejecting a plan, are tested by examples.
- A site with 25 cranes, 2,500 lifts and 55 forbidden areas is routed in about 2 s. Reading its
  positions for every second of 24 hours takes under 1 s.
- Areas that are out of reach add little to the routing, in several shapes and even 10 mm beyond it.
- A round outline of 100,000 corners is checked in about 0.1 s. Long slanting edges that lie side by
  side are slower: a star takes 0.1 s with 10,000 corners, and about 15 s with 100,000.

A plan's ranges, outlines and references are checked at run time, when the `Day` is made.
