# Reviews

## 2027-01-08, at 58bb894

**No bug found.**

### What was tried
All of it ran against the released library, from C++ callers that aren't committed.

- 58,809 random plans, with up to five overlapping cranes, berths, followers, overlapping stoppages
  and closures, many ties, and coordinates near their limit. A new second-by-second model, which took
  only each lift's route from the library, agreed on the lifts' and trucks' times, held sectors, waits,
  delays and the queue. It stuck on just the 3,880 plans that were rejected for a deadlock. `finish()`,
  and one step to the largest time, gave the same waits and delays.
- Those days were watched with separate geometry. No load was too heavy or over a forbidden area, and
  no cranes came within their clearance.
- 3,000 lifts among concave areas and lines. A brute-force search agreed on which 1,065 to refuse.
- An empty plan, a pickup at the mast, lifts that need no movement, the longest times, and the edge of
  a reach row. The demo's output, and README.md's waits of 198 s, 898 s and 87 s, are right.
- Four threads with a day each, and a day that changed threads. Memory stayed flat over a million reads
  of each report, and 50,000 replaced days and bad plans.
- A chain of 100,000 followers on as many trucks takes under 3 s, whether it's done, refused or
  deadlocked. 100,000 loads on one truck take 8 s, and 10,000 berths or closures under 2 s. README.md's
  slow cases (40,000 stoppages, the star, and 50 million delays) cost about what it says, or less.

### For the owner to decide
These follow the written rules, but could hurt a planner. They use the crane and lift of README.md's
example. Crane 1 is a copy, 200 m east, and berth 0 takes 60 s in and 40 s out.

1. **An ordinary day can be rejected as a deadlock, even with its trucks arriving in the right order.**
   The column's truck arrives for berth 0 at 1000, and its lift has a `not_before` of 2000. The beam's
   arrives for berth 0 at 1100, and its lift, on crane 1, follows the column's. The beam's truck joins
   the queue first, so the plan throws "lift 1 follows a lift that can't be done until lift 1's truck
   has left its berth". So it does with no `not_before`, if both arrive at 1000 and the beam's truck is
   listed first. The ticket doesn't ask for this rejection. It's the open question in NOTES.md.
2. **A follower's early truck can block a berth for hours.** Lift 0 has no truck, and a `not_before` of
   20,000. Lift 1 follows it, on a truck that arrives for berth 0 at 1000. Lift 2 follows nothing, and
   its truck arrives for berth 0 at 1100. Both are on crane 1. That last truck waits 19,903 s, or 298 s
   if lift 1 is given the same `not_before`. The ticket for berths said that "an early truck blocks
   nobody", but for a follower the planner still has to guess a time to get that.
3. **A lift that has a safe way through a tight gap can be refused.** Forbid the line x = 0 from
   y = -50 m to 18.55 m, and from 21.7 m to 50 m, and land the load at (-25 m, 0). It's 3 m wide and the
   gap is 3.15 m, but it's refused for area 0, since radii are tried every 250 mm. With the gap 100 mm
   nearer the mast, it's done at 399. Nothing tells this refusal from one that has no way through.
4. **Refusals are slow beside a very detailed outline.** With an outline of 100,000 corners under the
   jib, 100 lifts that have no way round take 25 s. With 10,000 corners they take 3 s. README.md's 0.1 s
   for such an outline is only the check that it doesn't cross itself.

### What's called proved
Two slips, made in a scratch copy, left all 232 claims proved. Tests catch each of them.

- Giving out the lane before noting that a truck was emptied in that second, so that one going in gets
  ahead of it. README.md called the lane's order proved without that exception.
- Having a crane take its lifts out of turn. README.md didn't say that this order is only tested.
