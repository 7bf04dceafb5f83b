# Reviews

## 2027-01-08, at 58bb894

**No bug found.**

### What was tried
All of it ran against the released library, from C++ callers that aren't committed.

- 58,809 random plans, with up to five overlapping cranes, berths, followers, overlapping stoppages
  and closures, many ties, and coordinates near their limit. A new second-by-second model, which took
  only each lift's route from the library, agreed on the lifts' and trucks' times, held sectors, waits,
  delays and the queue. It stuck on just the 3,880 plans that were rejected for a deadlock. `finish()`,
  and one step to the largest time, gave the same waits and delays.
- Those days were watched with separate geometry. No load was too heavy or over a forbidden area, and
  no cranes came within their clearance.
- 3,000 lifts among concave areas and lines. A brute-force search agreed on which 1,065 to refuse.
- An empty plan, a pickup at the mast, lifts that need no movement, the longest times, and the edge of
  a reach row. The demo's output, and README.md's waits of 198 s, 898 s and 87 s, are right.
- Four threads with a day each, and a day that changed threads. Memory stayed flat over a million reads
  of each report, and 50,000 replaced days and bad plans.
- A chain of 100,000 followers on as many trucks takes under 3 s, whether it's done, refused or
  deadlocked. 100,000 loads on one truck take 8 s, and 10,000 berths or closures under 2 s. README.md's
  slow cases (40,000 stoppages, the star, and 50 million delays) cost about what it says, or less.

### For the owner to decide
These follow the written rules, but could hurt a planner. They use the crane and lift of README.md's
example. Crane 1 is a copy, 200 m east, and berth 0 takes 60 s in and 40 s out.

1. **An ordinary day can be rejected as a deadlock, even with its trucks arriving in the right order.**
   The column's truck arrives for berth 0 at 1000, and its lift has a `not_before` of 2000. The beam's
   arrives for berth 0 at 1100, and its lift, on crane 1, follows the column's. The beam's truck joins
   the queue first, so the plan throws "lift 1 follows a lift that can't be done until lift 1's truck
   has left its berth". So it does with no `not_before`, if both arrive at 1000 and the beam's truck is
   listed first. The ticket doesn't ask for this rejection. It's the open question in NOTES.md.
2. **A follower's early truck can block a berth for hours.** Lift 0 has no truck, and a `not_before` of
   20,000. Lift 1 follows it, on a truck that arrives for berth 0 at 1000. Lift 2 follows nothing, and
   its truck arrives for berth 0 at 1100. Both are on crane 1. That last truck waits 19,903 s, or 298 s
   if lift 1 is given the same `not_before`. The ticket for berths said that "an early truck blocks
   nobody", but for a follower the planner still has to guess a time to get that.
3. **A lift that has a safe way through a tight gap can be refused.** Forbid the line x = 0 from
   y = -50 m to 18.55 m, and from 21.7 m to 50 m, and land the load at (-25 m, 0). It's 3 m wide and the
   gap is 3.15 m, but it's refused for area 0, since radii are tried every 250 mm. With the gap 100 mm
   nearer the mast, it's done at 399. Nothing tells this refusal from one that has no way through.
4. **Refusals are slow beside a very detailed outline.** With an outline of 100,000 corners under the
   jib, 100 lifts that have no way round take 25 s. With 10,000 corners they take 3 s. README.md's 0.1 s
   for such an outline is only the check that it doesn't cross itself.

### What's called proved
Two slips, made in a scratch copy, left all 232 claims proved. Tests catch each of them.

- Giving out the lane before noting that a truck was emptied in that second, so that one going in gets
  ahead of it. README.md called the lane's order proved without that exception.
- Having a crane take its lifts out of turn. README.md didn't say that this order is only tested.

## 2027-01-08, at 43ec01e

**No bug found.** This is a second review of the same code, and looks where the first didn't.

### What was tried
All of it ran against the released library, from C++ callers that aren't committed.

- 10,000 random plans with no follower, against a build from before that ticket (48dab45). Reports,
  positions and the queue were the same, during the day and at its end.
- 4,638 random days, each rewritten in ways that shouldn't matter. The answers didn't change when the
  site was moved, turned or lowered, the clock was shifted, the cranes or areas were reordered, outlines
  were reversed or given twice, or reach rows were split. Nor did they with stoppages and closures cut
  up and shuffled among empty ones, with an idle crane and refused lifts added, or with uneven, repeated
  and backward steps. Mirroring changed 69 days, each with a slew that's as quick either way (case 1).
- 200,000 lifts built to pass within 5 mm of the limit for an area, a mast or a sector, with jibs of up
  to 990 m and edges of up to 8,000 km. Each fell on the right side. The vertical clearance is right to
  the millimetre, both over and under a parked jib.
- The C++ side, under the address and undefined-behaviour sanitizers: a plan in read-only memory that's
  unreadable once the `Day` is made, one vector lent twice, junk in a `value` that's none, days that are
  swapped or moved to themselves, other rounding modes, floating-point traps, and a 128 KB stack.
- Failing each of a day's 90 allocations in turn gave `std::bad_alloc` every time.
- A reach row for every millimetre, a 1 km jib, 43,200 closures, 100,000 followers of one lift, 100
  cranes, and 50 that all overlap each take under 4 s. 400 cranes with 20,000 lifts take 33 s.

### For the owner to decide
These break no written rule, but could hurt a planner. They use the crane and lift of README.md's
example, and places are in metres. Crane 1 is a copy that's 45 m high.

1. **A crane can wait for a sector that an equally quick route wouldn't need.** Crane 1 stands at
   (60, 0), and parks at 90 degrees. Lift 0 is its own, from (35, 0) to (60, 15), with 1,800 s of rigging.
   Lift 1, on crane 0, goes from (0, 25) to (0, -15). That half turn is made clockwise, towards crane 1,
   so it waits 2,004 s. Landed 100 mm farther west, it goes the other way, takes just as long, and doesn't
   wait at all. NOTES.md doesn't say which way a tie goes.
2. **A wide load late in the day makes earlier lifts wait.** Crane 1 stands at (83, 0), and parks at 180
   degrees, so the jibs stay 3 m apart, which is more than the clearance. Lift 0 is the example's, and
   lift 1, on crane 1, goes from (58, 0) to (83, -15). Both start at 0. Now give each crane one more lift,
   with a `not_before` of 50,000 and a load of radius 6 m, picked up 38 m out towards the other. Lift 1
   then waits from 0 to 264. NOTES.md says that a circle includes such loads, but not that it does all day.
3. **Areas that no crane can reach can make routing a thousand times slower.** Crane 1 stands at (25, 25),
   and parks at 45 degrees, so the example's lift goes the long way round its mast. 100 of those lifts
   are routed in 0.01 s. With 2,000 areas of 20 corners, all over 200 m away, they take 13 s and get the
   same answers. This needs a neighbour in the way: on the demo's site, 300 lifts with those areas take
   0.5 s. README.md could tell the planner to leave such areas out.
4. **If `delays()` runs out of memory, the whole day is lost.** Finish README.md's queue of 10,000
   trucks, and have allocations of over 1 GB fail. `delays()` throws `std::bad_alloc`, and `trucks()` then
   throws "an earlier error ended this day", even with memory to spare. README.md gives the 4 GB, but
   doesn't say to read the other reports first.
