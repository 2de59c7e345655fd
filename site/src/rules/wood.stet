import ./vector { Vector, at }

// A straight piece of trunk or bough with round ends, which grows `from` its root `to` its free
// end. Wood is all that's solid. Neither a jet nor an insect goes through it, as they do through
// leaves.
pub data Wood { from: Vector, to: Vector, radius: F64 }

// A trunk stands at each end of every pool, this far from its middle.
pub const bank = 690.0
pub const trunk_radius = 40.0

pub const trunks: List<Wood> = [
  Wood { from: at(-bank, 0.0), to: at(-bank, 4000.0), radius: trunk_radius },
  Wood { from: at(bank, 0.0), to: at(bank, 4000.0), radius: trunk_radius },
]

// The point on the wood's middle line that's nearest to `point`.
pub fn Wood.core_near(self, point: Vector) -> Vector {
  along = @to - @from
  @from + along * ((point - @from).dot(along) / along.dot(along)).clamp(0.0, 1.0)
}

// The direction straight out from the wood to `point`.
pub fn Wood.outward(self, point: Vector) -> Vector { (point - @core_near(point)).direction() }

pub fn Wood.touches(self, point: Vector, margin: F64) -> Bool {
  reach = @radius + margin

  // Most points are well clear, and this is much quicker than measuring.
  if point.x < min(@from.x, @to.x) - reach or point.x > max(@from.x, @to.x) + reach { return false }
  @core_near(point).distance_to(point) < reach
}
