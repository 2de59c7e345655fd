import ../rules/vector { Vector }

// A rectangle of the world, which reaches `half` to each side of its center.
pub data Area { center: Vector = Vector {}, half: Vector = Vector {} }

pub fn Area.is_apart_from(self, other: Area) -> Bool {
  (@center.x - other.center.x).abs() > @half.x + other.half.x
    or (@center.y - other.center.y).abs() > @half.y + other.half.y
}
