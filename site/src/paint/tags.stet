// Where each insect's grip is written while you aim.
import ../rules/vector { Vector, at }
import ./lens

// A rectangle of the world, which reaches `half` to each side of its center.
pub data Area { center: Vector, half: Vector }

// An insect's grip, and where the insect is seen.
pub data Sighting { grip: Int, image: Vector }

pub data Tag { words: Text, area: Area }

// How far a tag reaches above its center, for each millimeter of its writing's height.
pub const half_height = 0.72

// How many millimeters high writing has to be, to be read on a canvas of so many pixels.
pub fn text_height(canvas_width: Int) -> F64 {
  max(20.0, 10.0 * lens.width / F64(max(canvas_width, 200)))
}

pub fn lay_out(insects: [Sighting], height: F64) -> List<Tag> {
  claim result.size == insects.size
  claim every i, insect in insects { result[i].words == "grip {insect.grip}" }

  insects.map(insect => {
    center = at(insect.image.x, min(insect.image.y + 68.0, lens.top - height))
    Tag { words: "grip {insect.grip}", area: Area { center, half: half_size(insect.grip, height) } }
  })
}

// This doesn't depend on the font, which is squeezed if it's too wide.
fn half_size(grip: Int, height: F64) -> Vector {
  at(F64("{grip}".size) * 0.325 + 1.75, half_height) * height
}
