# Notes

## Open questions
- **Who draws the shared sectors?** SPEC.md doesn't list them among the planner's inputs, so the
  library works them out: one for each pair of cranes, where their circles overlap. That's cautious,
  since two cranes take turns even at opposite ends of their overlap.
- **Where does an idle crane stand?** Each lift starts and ends at the crane's parking bearing. On a
  tight site that may lie inside a neighbour's circle. The parked crane then holds no sector, but
  the air around it is its own, and a lift that can't keep clear of it is refused.
- **What happens to a load that's in the air when the weather turns?** "Pauses" is taken literally:
  the crane stops where it is and keeps its sectors. A real crew would land the load first. The
  planner says when work stops, for the whole site.
- **When does a truck stop waiting?** When its last load is lifted off. The time at which the first
  hook reached it is reported too.

## Rules that always hold
1. No two cranes hold the same shared sector, and a crane never works in one that it doesn't hold.
2. A lift gets all of its sectors together, or none of them.
3. No crane carries more than its reach table allows, at any radius that the load passes through.
4. No part of a suspended load passes over a forbidden area.
5. No crane hits another, whether that one is working or parked.
6. Nobody jumps the queue for a sector, and every lift that isn't refused gets done.
7. Nothing moves while work is stopped for weather.
