import ../rules/insect { Insect, Perch }
import ../rules/pools
import ./lens { Lens }

fn sightings(perches: [Perch], position: Int) -> List<Sighting> {
  sight = Lens { eye_x: F64(position) * 10.0, distortion: 1.0 }
  perches.map(perch => Sighting { grip: perch.insect.grip, image: sight.see(perch.place()) })
}

fn tags_of(perches: [Perch], position: Int, canvas_width: Int) -> List<Tag> {
  lay_out(sightings(perches, position), text_height(canvas_width))
}

fn overlap(one: Area, other: Area) -> Bool {
  (one.center.x - other.center.x).abs() < one.half.x + other.half.x
    and (one.center.y - other.center.y).abs() < one.half.y + other.half.y
}

fn grip_on(tag: Tag) -> Int? { (tag.words.strip_prefix("grip ") else tag.words).to_int() }

// The grips on the tags that no other tag overlaps, from 48 cm right on a canvas of 360 pixels.
fn clear_grips(pool_number: Int) -> List<Int> {
  all = tags_of(pools.all[pool_number].perches, 48, 360)
  all.filter(tag => all.count(other => overlap(tag.area, other.area)) == 1).filter_map(grip_on)
}

test "on a phone, no tag hides another from the right of The Low Bough or Lanterns" {
  expect clear_grips(1) == [30, 20, 30]
  expect clear_grips(8) == [40, 40, 110, 40, 40]
}
