// Rehearses a day of lifts for tower cranes that share airspace.
