// Where each insect's grip is written while you aim.
import ../rules/insect { Stance }
import ../rules/vector { Vector, at, leaning }
import ./area { Area }
import ./lens

// An insect's grip and stance from where you are, and where the insect is seen.
pub data Sighting { grip: Int, stance: Stance, image: Vector }

// The word before the number on a tag that's in full, and the room that it needs on each side.
table heading(stance: Stance) -> (Str, F64) {
  :ordinary => ("grip", 1.75)
  :wary     => ("wary", 2.0)
  :braced   => ("braced", 2.55)
}

// A tag fills its area but for the corners, since it has round ends.
pub data Tag { words: Text, text_height: F64, area: Area, insect: Sighting }

// The point on the tag's middle line that's nearest to `point`.
pub fn Tag.core_near(self, point: Vector) -> Vector {
  straight = @area.half.x - @area.half.y
  at(min(max(point.x, @area.center.x - straight), @area.center.x + straight), @area.center.y)
}

pub fn Tag.gap_to(self, point: Vector) -> F64 {
  @core_near(point).distance_to(point) - @area.half.y
}

// A place for a tag. Its edge is `gap` from the middle of its insect, so many degrees from straight
// up, and it's centered there or else runs off to the left (-1) or the right (1).
data Spot { gap: F64, degrees: F64, run: F64 }

// Each has a spot's degrees and run.
const sides: List<(F64, F64)> = [
  (0.0, 0.0), (0.0, -1.0), (0.0, 1.0), (-30.0, -1.0), (30.0, 1.0), (-60.0, -1.0), (60.0, 1.0),
  (-90.0, -1.0), (90.0, 1.0), (180.0, 0.0), (180.0, -1.0), (180.0, 1.0), (-150.0, -1.0),
  (150.0, 1.0), (-120.0, -1.0), (120.0, 1.0),
]

// The best come first. The first gap just clears a hint's ring, and the second the largest insect.
const spots: List<Spot> =
  [54.0, 46.0, 84.0].flat_map(gap => sides.map(((degrees, run)) => Spot { gap, degrees, run }))

// `taken` has whatever else is written over the air.
pub fn lay_out(insects: [Sighting], height: F64, taken: [Area]) -> List<Tag> {
  claim give_grips(result, insects)

  // Only a canvas that's too small to play on has no room, and it still gets its tags.
  find_room(insects, height, taken)
    else insects.map(insect => tag_at(spots[0], insect, height, is_short: true))
}

// The tags are in full if each fits right over its insect. Otherwise they're just numbers, on
// whichever sides have room, and a little smaller if that's what it takes.
fn find_room(insects: [Sighting], height: F64, taken: [Area]) -> List<Tag>? {
  claim if result is some(tags) {
    give_grips(tags, insects) and are_clear(tags, insects, taken)
  }

  for (is_short, size) in [(false, 1.0), (true, 1.0), (true, 0.92), (true, 0.84)] {
    choices = insects.map(insect => choices_for(insect, height * size, is_short, insects, taken))
    if choose([], choices) is some(tags) { return tags }
  }

  none
}

fn choices_for(
  insect: Sighting,
  height: F64,
  is_short: Bool,
  insects: [Sighting],
  taken: [Area],
) -> List<Tag> {
  claim every tag in result { gives_grip(tag, insect) and has_room(tag, insects, taken) }

  (if is_short { spots[..] } else { spots[..1] })
    .map(spot => tag_at(spot, insect, height, is_short))
    .filter(tag => fits(tag, insects, taken))
}

// A tag's width doesn't depend on the font, which is squeezed if it's too wide.
fn tag_at(spot: Spot, insect: Sighting, height: F64, is_short: Bool) -> Tag {
  number = "{insect.grip}"
  (word, room) = heading(insect.stance)
  around_number = if is_short { at(0.3, 0.6) } else { at(room, 0.72) }
  half = (at(F64(number.size) * 0.325, 0.0) + around_number) * height
  out = leaning(spot.degrees) * (spot.gap + half.y) + at(spot.run * (half.x - half.y), 0.0)
  words = if is_short { number } else { "{word} {number}" }
  Tag { words, text_height: height, area: Area { center: insect.image + out, half }, insect }
}

fn fits(tag: Tag, insects: [Sighting], taken: [Area]) -> Bool {
  Area { center, half } = tag.area
  own_gap = tag.gap_to(tag.insect.image)
  center.x.abs() + half.x <= -lens.left
    and half.y <= center.y <= lens.top - half.y
    and taken.all(area => area.is_apart_from(tag.area))
    and insects.all(other => other == tag.insect or tag.gap_to(other.image) >= own_gap * 1.3)
}

// Adds one tag from each list of choices to those that are chosen, so that no two touch.
fn choose(chosen: [Tag], choices: [List<Tag>]) -> List<Tag>? {
  proved require are_chosen_from(chosen, choices)
  claim if result is some(tags) { tags.size == choices.size and are_chosen_from(tags, choices) }

  next = choices.get(chosen.size) else return chosen
  for tag in next {
    if not chosen.all(other => other.area.is_apart_from(tag.area)) { continue }
    if choose(chosen + [tag], choices) is some(tags) { return tags }
  }

  none
}

spec fn are_chosen_from(tags: [Tag], choices: [List<Tag>]) -> Bool {
  tags.size <= choices.size and every i, tag in tags {
    (any choice in choices[i] { identical(choice, tag) })
      and every j in 0..i { tags[j].area.is_apart_from(tag.area) }
  }
}

// Each insect has one tag, with its own grip on it.
pub spec fn give_grips(tags: [Tag], insects: [Sighting]) -> Bool {
  tags.size == insects.size and every i, insect in insects { gives_grip(tags[i], insect) }
}

spec fn gives_grip(tag: Tag, insect: Sighting) -> Bool {
  identical(tag.insect, insect)
    and (tag.words == in_full(insect.stance, insect.grip) or tag.words == "{insect.grip}")
}

pub spec fn in_full(stance: Stance, grip: Int) -> Str {
  match stance {
    :ordinary => "grip {grip}"
    :wary => "wary {grip}"
    :braced => "braced {grip}"
  }
}

spec fn are_clear(tags: [Tag], insects: [Sighting], taken: [Area]) -> Bool {
  every i, tag in tags {
    has_room(tag, insects, taken) and every j in 0..i { tags[j].area.is_apart_from(tag.area) }
  }
}

// The tag is on the canvas, above the water and clear of what's taken, and it's plainly nearer to
// its own insect than to any other.
spec fn has_room(tag: Tag, insects: [Sighting], taken: [Area]) -> Bool {
  tag.area.center.x.abs() + tag.area.half.x <= 700.0
    and tag.area.half.y <= tag.area.center.y <= 780.0 - tag.area.half.y
    and every area in taken { area.is_apart_from(tag.area) }
    and every other in insects {
      other == tag.insect or tag.gap_to(other.image) >= tag.gap_to(tag.insect.image) * 1.3
    }
}
