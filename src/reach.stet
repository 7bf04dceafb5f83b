// Reads a crane's reach table.

import ./units { Kilograms, Length }

// A row of a reach table. It gives the capacity at each radius past the row before it, up to and
// including `radius`. Nothing is interpolated.
pub data ReachRow { radius: Length, capacity: Kilograms }

spec fn applies_at(rows: [ReachRow], row: Int, radius: Int) -> Bool {
  0 <= row < rows.size
    and radius <= rows[row].radius
    and (row == 0 or rows[row - 1].radius < radius)
}

// Whether the table goes as far as this radius, and allows the weight there.
pub spec fn is_rated(rows: [ReachRow], weight: Int, radius: Int) -> Bool {
  rows.size > 0 and radius <= rows[rows.size - 1].radius and every row in 0..rows.size {
    if applies_at(rows, row, radius) { weight <= rows[row].capacity }
  }
}

// Returns the smallest radius from `inner` to `outer` at which the weight isn't allowed. Capacity
// needn't fall with the radius, so every row on the way counts.
pub fn first_overload(
  rows: [ReachRow],
  weight: Kilograms,
  inner: Length,
  outer: Length,
) -> Length? {
  require inner <= outer

  claim if result is none {
    every radius in inner..=outer { is_rated(rows, weight, radius) }
  }

  claim if result is some(radius) {
    inner <= radius <= outer and not is_rated(rows, weight, radius)
  }

  var from: Int = inner
  for row in rows {
    if from <= min(row.radius, outer) and weight > row.capacity { return from }
    from = max(inner, row.radius + 1)
  }

  if from <= outer { from } else { none }
}
