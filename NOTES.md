# Notes

## Open questions
None.

## Rules that always hold
1. No two cranes hold the same shared sector, and a crane never works in one that it doesn't hold.
2. A lift gets all of its sectors together, or none of them.
3. No crane carries more than its reach table allows, at any radius that the load passes through.
4. No part of a suspended load passes over a forbidden area.
5. No crane hits another, whether that one is working or parked.
6. Nobody jumps the queue for a sector, and every lift that isn't refused gets done.
7. No crane moves while work is stopped for weather.
8. No plan is accepted with an outline that crosses or touches itself, but for one that's all on a
   line. No other outline is rejected for that.
9. A number is reported as out of range exactly when it is, and the message points to it.
10. No berth, nor the lane, ever holds two trucks, and no lift starts before its truck is berthed. No
    truck drives out with an accepted load aboard.
11. Nobody jumps the queue for a berth, and every truck leaves.
12. Berths and gate closures make no difference to a day in which no truck names a berth.
13. No lift starts before the one that it follows is done.
14. No truck drives in ahead of one that it needs.
15. With one berth, a plan is rejected as never ending only if no order of its trucks would work.

## Other rules
- A lift's `crane` and `truck.value`, and a truck's `berth.value`, range from 0 to 2^56. Within that,
  one that's past the end of its list "isn't in the plan". A `value` is ignored unless `is_some`.
- A lift's `follows.value` has that range too. Within it, the lift "has to follow an earlier lift".
- A crane makes one movement at a time, at a steady speed, rounded up to whole seconds. The hook
  goes up to its full height before the trolley or the jib moves.
- Each lift starts and ends at the crane's parking bearing, and an idle crane doesn't move aside,
  even inside a neighbour's circle. It holds no sector, and a lift that can't clear it is refused.
- A parked crane has its hook up and its trolley in. An empty hook is slewed with the trolley in.
- A load is slewed once, either way round, at one radius. The quickest safe choice is taken, from the
  pickup's radius, the landing's, and one every 250 mm along the jib. A lift that would need two
  slews, or a narrower gap, is refused, and the planner can split it in two. The second half has no
  truck, and follows the first.
- A slew that's as quick and as safe either way goes clockwise, even if only that way needs a sector.
- A refusal names a fault at the pickup or the landing if there is one, and otherwise what's wrong
  with the quickest route. A lift with no fault of its own is refused if it follows a refused lift.
- A hook goes to the nearest millimetre of radius, and thousandth of a degree, to its place. A place
  at the very centre of the mast counts as north of it.
- A load may touch its own crane's mast, but not overlap it. The clearance doesn't apply there.
- A radius between two rows of a reach table gets the farther row's capacity.
- A load is a disc around the hook, from the start of rigging to the end of unrigging. Coming within
  a millimetre of a forbidden area counts as passing over it. Jibs and empty hooks may cross one.
- A forbidden area is its outline, however thin, and all that the outline goes round.
- The library works out one sector for each pair of cranes, where their circles overlap. So two
  cranes take turns even at opposite ends of their overlap.
- A lift needs a sector if its jib, counter-jib or load comes within the horizontal clearance of the
  other crane's circle, at any height. All day, the circle includes any of that day's loads that stick
  out past the jib's tip.
- Heights decide whether a jib or a load may pass over or under a parked crane.
- Sectors are reserved before the crane leaves its parking place. Each is freed at the end of the
  last movement that's in it.
- A lift is ready once its `not_before` has come, its truck is berthed or has arrived at the kerb, and
  any lift that it follows is landed and unrigged. It can be ready in that very second. A crane takes
  its lifts in the order that they become ready, and asks for sectors once it's parked.
- A lift's `ready_at` starts as the later of its `not_before` and its truck's arrival. Unless it's
  refused, it counts its truck's berthing, and the lift that it follows, once each has happened.
- Sectors go to cranes in the order that they asked. In the same second, the lift that was ready
  first goes first, and then the one that's first in the plan. Nobody asks during a stoppage.
- A stoppage halts every crane where it is, even with a load in the air, and each keeps its sectors.
- Time in a stoppage is a wait for weather, and never for another crane. A lift that isn't ready, or
  whose own crane is busy, isn't listed as waiting, though its truck's wait includes that time.
- A load is lifted off as soon as it's rigged, or when work resumes if a stoppage begins just then.
- A truck at the kerb waits until its last load is lifted off, and the kerb has room for any number.
  No truck stays for a refused load, and one with no accepted load leaves on arrival.
- A truck at the kerb, or with no accepted load, has no delays, and no times for driving in, being
  berthed, being emptied or driving out.
- Any other truck joins the queue by its lifts' soonest times and the trucks that it needs, as
  README.md says. It drives in as soon as the gate is open, and its berth and the lane are free.
- It's emptied when its last accepted load is lifted off, and drives out as soon as the gate is open
  and the lane is free. It holds its berth from the start of one drive to the end of the other.
- Of the trucks that could drive, those going out go first, earliest emptied first, and then those
  going in, earliest queued first. Ties go by the plan's order. What's freed or ready at a second can
  be taken at that second.
- The gate is shut at a closure's `from`, and open at its `until`. A drive that's under way finishes.
  The gate doesn't stop cranes, and weather doesn't stop trucks.
- Each second that a truck spends queuing, or emptied and not yet driving, has the first cause that
  applies once that second's drives have begun: the gate, its berth's holder, or the lane's. A delay
  is listed once its first second has passed, and is split each time that its berth changes hands.
