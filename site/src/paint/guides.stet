// What's drawn over the fish's view to help with a shot. None of it shows where anything really is.
import browser
import ../rules/handle
import ../rules/insect { Perch, Stance }
import ../rules/jet { Aim }
import ../rules/play { Play }
import ../rules/race
import ../rules/vector { Vector, at, leaning }
import ./area { Area }
import ./brush {
  Frame, Pen, fill_disc, fill_shape, gold, stroke_dots, stroke_line, text_height, write_in,
}
import ./fish
import ./lens { Lens }
import ./prompts
import ./spray
import ./tags { Sighting, Tag }

const shadow = "rgb(7 26 36 / 0.55)"

// `badge` is the part of the canvas that the page covers.
pub fn paint(pen: Pen, sight: Lens, play: Play, hinted: Perch?, badge: Area) {
  // Each insect's tag gives the grip that a push from here has to exceed.
  spec position = play.aim.position
  claim every perch in play.perched() {
    write_in(words: tags.in_full(perch.stance(position), perch.grip(position))) called
      or write_in(words: "{perch.grip(position)}") called
  }

  if hinted is some(perch) { paint_ring(pen, sight.see(perch.place())) }
  if play.last_shot is some(shot) { spray.paint_trail(pen, sight, shot, shot.flight.seconds()) }
  paint_arrow(pen, play.aim)
  prompted = prompts.paint(pen, play)

  // The tags are painted last, so that nothing is drawn over them.
  paint_tags(pen, sight, play, [badge] + prompted)
}

fn paint_ring(pen: Pen, center: Vector) {
  ring = List.filled_by(37, i => center + leaning(F64(i) * 10.0) * 48.0)
  stroke_line(pen, ring, shadow, 9.0)
  stroke_line(pen, ring, gold, 5.0)
}

fn paint_arrow(pen: Pen, aim: Aim) {
  start = aim.eye() + aim.direction() * 45.0
  end = handle.place(aim)
  stroke_dots(pen, [end, end + aim.direction() * 1400.0], shadow, 6.5)
  stroke_dots(pen, [end, end + aim.direction() * 1400.0], gold, 3.5)
  stroke_line(pen, [start, end], shadow, 8.0)
  fill_disc(pen, end, 13.0, shadow)
  stroke_line(pen, [start, end], gold, 4.0)
  fill_disc(pen, end, 10.5, gold)
}

// They keep clear of the areas that are taken.
fn paint_tags(pen: Pen, sight: Lens, play: Play, taken: [Area]) {
  insects = play.perched().map(perch => Sighting {
    grip: perch.grip(play.aim.position),
    stance: perch.stance(play.aim.position),
    image: sight.see(perch.place()),
  })

  for tag in tags.lay_out(insects, text_height(pen.canvas.client_width), taken) {
    (ink, frame) = look_of(tag.insect.stance)
    paint_pointer(pen, tag)
    write_in(pen, tag.area, tag.words, ink, tag.text_height, frame)
  }
}

// Even a tag that's just a number shows its insect's stance, to someone who sees no color.
table look_of(stance: Stance) -> (Str, Frame) {
  :ordinary => ("#ffffff", Frame {})
  :wary     => ("#071a24", Frame { fill: "#fff3c9", rim: "#071a24" })
  :braced   => ("#ffffff", Frame { fill: "#a3160f", rim: "#ffffff", corner: 0.0 })
}

// A tag points at its insect, as a speech bubble does.
fn paint_pointer(pen: Pen, tag: Tag) {
  image = tag.insect.image
  out = (tag.core_near(image) - image).direction()
  base = image + out * (tag.gap_to(image) + 1.0)
  across = at(out.y, -out.x) * (tag.area.half.y * 0.45)
  fill_shape(pen, [base - across, image + out * 33.0, base + across], brush.shade)
}

// Each stretch of the surface has the color of the fish that would get there first.
pub fn paint_territories(pen: Pen, swimmers: [race.Swimmer]) {
  for area in race.territories(swimmers) {
    pen.fill_style = fish.color(area.fish)
    pen.fill_rect(F64(area.from) - 0.5, -9, area.to - area.from + 1, 7)
  }
}
