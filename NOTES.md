# Notes

## Open questions
None.

## Rules that always hold
1. No two cranes hold the same shared sector, and a crane never works in one that it doesn't hold.
2. A lift gets all of its sectors together, or none of them.
3. No crane carries more than its reach table allows, at any radius that the load passes through.
4. No part of a suspended load passes over a forbidden area.
5. No crane hits another, whether that one is working or parked.
6. Nobody jumps the queue for a sector, and every lift that isn't refused gets done.
7. No crane moves while work is stopped for weather.
8. No plan is accepted with an outline that crosses or touches itself, but for one that's all on a
   line. No other outline is rejected for that.
9. A number is reported as out of range exactly when it is, and the message points to it.
10. No berth, nor the lane, ever holds two trucks, and no lift starts before its truck is berthed. No
    truck drives out with an accepted load aboard.
11. Nobody jumps the queue for a berth, and every truck leaves.
12. No lift starts before the one that it follows is done.
13. No truck drives in ahead of one that it needs.
14. With one berth, a plan is rejected as never ending only if no order of its trucks would work.

## Other rules

### Plans
- A lift's `crane`, `truck.value` and `follows.value`, and a truck's `berth.value`, range from 0 to
  2^56. Within that, one that's past the end of its list "isn't in the plan", or the lift "has to
  follow an earlier lift". A `value` is ignored unless `is_some`.
- A radius between two rows of a reach table gets the farther row's capacity.
- A forbidden area is its outline, however thin, and all that the outline goes round, either way. One
  whose corners are all on one line or one point forbids just that.
- An outline's edge n runs from corner n to the next, and the last returns to corner 0. An edge of no
  length is skipped, and the others keep their numbers. So a corner may be given twice running, and the
  first may be repeated at the end.
- Neighbouring edges may share only the corner between them, and other edges no point at all, even
  where no crane can reach. Edges that miss each other, however narrowly, don't touch. The message
  names the first area that breaks this, and its lowest pair of edges.

### Routes
- A crane makes one movement at a time, at a steady speed, rounded up to whole seconds. The hook
  goes up to its full height before the trolley or the jib moves.
- Each lift starts and ends with the crane parked: at its parking bearing, with its hook up and its
  trolley in. An empty hook is slewed with the trolley in.
- A parked crane holds no sector, and doesn't move aside, even inside a neighbour's circle. Heights
  decide whether a jib or a load may pass over or under it, and a lift that can't clear it is refused.
- A load is slewed once, either way round, at one radius. The quickest safe choice is taken, from the
  pickup's radius, the landing's, the trolley's limits, and every 250 mm from its inner limit.
- A slew that's as quick and as safe either way, such as a half turn, goes clockwise, even if only
  that way needs a sector.
- A hook goes to the nearest millimetre of radius, and thousandth of a degree, to its place. A place
  at the very centre of the mast counts as north of it.
- A load is a disc around the hook, from the start of rigging to the end of unrigging. Coming within
  a millimetre of a forbidden area counts as passing over it. Jibs and empty hooks may cross one.
- A load may touch its own crane's mast, but not overlap it. The clearance doesn't apply there.
- A refusal names a fault at the pickup or the landing if there is one, and otherwise what's wrong
  with the quickest route. Only a lift with no fault of its own gets `follows_refused`, which names
  the lift that it follows.

### Sectors
- The library works out one sector for each pair of cranes, where their circles overlap. So two
  cranes take turns even at opposite ends of their overlap.
- A lift needs a sector if its jib, counter-jib or load comes within the horizontal clearance of the
  other crane's circle, at any height.
- A wide load that sticks out past the jib's tip widens its crane's circle for the whole day, unless
  it's refused. So it can make much earlier lifts wait.
- A lift asks for its sectors once it's its crane's next, it's ready, and the crane is parked. Each is
  freed at the end of the last movement that's in it.
- Sectors go to cranes in the order that they asked. In the same second, the lift that was ready
  first goes first, and then the one that's first in the plan. Nobody asks during a stoppage.

### Lifts and weather
- A lift is ready in the very second that its `not_before` has come, its truck is berthed or has
  arrived at the kerb, and any lift that it follows is landed and unrigged. Its `ready_at` starts as
  the later of its `not_before` and its truck's arrival. Unless it's refused, that then counts the
  berthing, and the lift that it follows, once each has happened.
- A crane takes its lifts in the order that they become ready, so it does others while one is held back.
- A load is lifted off as soon as it's rigged, or when work resumes if a stoppage begins just then.
- A stoppage halts every crane where it is, even with a load in the air, and each keeps its sectors.
- Time in a stoppage is a wait for weather, and never for another crane. A lift that isn't ready, or
  whose own crane is busy, isn't listed as waiting, though its truck's wait includes that time.

### Trucks
- No truck stays for a refused load. One at the kerb leaves when its last accepted load is lifted off,
  and any with no accepted load leaves on arrival. Neither has delays, or times for driving in, being
  berthed, being emptied or driving out.
- A truck in the queue drives in as soon as the gate is open, and its berth and the lane are free. It's
  emptied when its last accepted load is lifted off, and drives out as soon as the gate is open and
  the lane is free. It holds its berth from the start of one drive to the end of the other.
- Of the trucks that could drive, those going out go first, earliest emptied first, and then those
  going in, earliest queued first. Ties go by the plan's order. What's freed or ready at a second can
  be taken at that second.
- The gate is shut at a closure's `from`, and open at its `until`. A drive that's under way finishes.
  The gate doesn't stop cranes, and weather doesn't stop trucks.
- A truck's wait counts from its arrival, but it has no delay until it joins the queue. Each second
  that it spends queuing, or emptied and not yet driving, has the first cause that applies once that
  second's drives have begun: the gate, its berth's holder, or the lane's. A delay is listed once its
  first second has passed, and is split each time that its berth changes hands.
