// The units of a plan. Their ranges are far beyond any real site. They keep sums from overflowing,
// and the rounding of the geometry's floats well under a millimetre.

// Millimetres east or north of the drawing's origin, which may be that of a national grid.
pub type Coordinate = Int where -10_000_000_000 <= it <= 10_000_000_000

// Millimetres.
pub type Length = Int where 0 <= it <= 1_000_000

// Millimetres above the site's datum, or below it if negative.
pub type Height = Int where -1_000_000 <= it <= 1_000_000

pub type Kilograms = Int where 0 <= it

// Thousandths of a degree, clockwise from north.
pub type Bearing = Int where 0 <= it < full_turn

// Thousandths of a degree, clockwise if positive.
pub type Turn = Int where -full_turn < it < full_turn

pub const full_turn = 360_000

// Millimetres, or thousandths of a degree, in a second.
pub type Speed = Int where 1 <= it <= 1_000_000

// How long something takes.
pub type Seconds = Int where 1 <= it <= 10_000_000_000

// Seconds on the planner's clock, such as since midnight.
pub type Time = Int where 0 <= it <= 10_000_000_000
