// How fast things turn, as both the maps and the report count it.

// Degrees per second, as a whole number of thousandths.
pub type Rate = Decimal(3)
pub type Speed = Rate where it > 0, "has to be above 0"

// What a mount needs at one point of the sky, or at one moment of a pass.
pub type Demand = finite(Rate) | unbounded
