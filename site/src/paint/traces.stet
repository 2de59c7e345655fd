// What's drawn over the true scene to explain a shot.
import browser
import ../rules/bearings
import ../rules/optics
import ../rules/replay
import ../rules/shot { Shot }
import ../rules/vector { Vector, at }
import ./brush { Pen, label, stroke_dots, stroke_line, stroke_trail }
import ./fish
import ./insects
import ./lens { Lens }
import ./spray

pub fn paint(pen: Pen, sight: Lens, shot: Shot, now: F64) {
  // The result is told once the insect has been eaten and not before, and it's the true one.
  spec eater = if shot.outcome is :fell(fall) and now >= replay.gulp(shot, fall) {
    some(fall.eater.fish)
  } else {
    none
  }

  claim (label(words: "Gulp!") called) == (eater == :you)
  claim (label(words: "Stolen!") called) == (eater is some(fish) and fish != :you)

  paint_illusion(pen, sight, shot)
  spray.paint_trail(pen, sight, shot, (now - replay.launch).clamp(0.0, shot.flight.seconds()))

  :fell(fall) = shot.outcome else return
  airborne = (now - replay.impact(shot)).clamp(0.0, fall.tumble.seconds())
  path = List.filled_by(81, i => sight.see(fall.tumble.place_at(airborne * F64(i) / 80.0)))
  stroke_trail(pen, path, "#d65432")
  if now >= replay.gulp(shot, fall) {
    rise = 60.0 + 35.0 * replay.ease(now - replay.gulp(shot, fall), 0.0, 0.4)
    words = if fall.eater.fish == :you { "Gulp!" } else { "Stolen!" }
    label(pen, words, at(F64(fall.splash), rise), fish.color(fall.eater.fish), size: 1.5)
  }
}

// A ghost stays where the insect looked to be. The light really came along the bent line.
fn paint_illusion(pen: Pen, sight: Lens, shot: Shot) {
  perch = bearings.target(shot)
  eye = shot.aim.eye()
  image = optics.apparent(eye.x, perch.place())
  if image.distance_to(perch.place()) < 45.0 { return }

  crossing = optics.crossing(eye.x, perch.place())
  stroke_line(pen, [eye] + sight.see_line(crossing, perch.place()), "rgb(255 255 255 / 0.85)", 2.5)
  stroke_dots(pen, [crossing, image], "rgb(255 255 255 / 0.85)", 3.0)
  pen.save()
  pen.translate(image.x, image.y)
  brush.fill_disc(pen, Vector {}, 40.0, "rgb(255 255 255 / 0.4)")
  pen.global_alpha = pen.global_alpha * 0.35
  insects.paint(pen, perch.insect, 0.0)
  pen.restore()
  label(pen, "it looked here", image + at(0.0, 62.0), "#ffffff")
}
