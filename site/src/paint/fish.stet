// An archerfish: silver, with a straight back, an upturned mouth and black wedges down its side.
import browser
import ../rules/race { Fish }
import ../rules/replay { Pose }
import ../rules/vector { Vector, at }
import ./brush { Pen, fill_disc, fill_oval, stroke_line }

// Each fish has this color wherever the page mentions it.
pub table color(fish: Fish) -> Literal {
  :you     => "#ffd45e"
  :moss    => "#9fd07a"
  :pip     => "#ff8f6b"
  :duchess => "#c9a2ff"
  :sly     => "#6fd3ff"
}

table size(fish: Fish) -> F64 {
  :you     => 1.0
  :moss    => 0.95
  :pip     => 0.62
  :duchess => 1.2
  :sly     => 0.85
}

const ink = "#14222b"

// `beat` turns once for each beat of the tail.
pub fn paint(pen: Pen, pose: Pose, beat: F64) {
  scale = size(pose.fish)
  pen.save()
  pen.translate(pose.eye.x, pose.eye.y)
  pen.rotate((90.0 - pose.lean).to_radians())

  // It rolls over as it passes the vertical, to keep its back up.
  pen.scale(scale, if pose.lean < 0.0 { -scale } else { scale })
  paint_fins(pen, pose.fish, beat.sin())
  paint_body(pen, pose.fish)
  paint_face(pen, pose.fish)
  fill_oval(pen, at(-30.0, -17.0), at(13.0, 5.0), color(pose.fish), turn: 0.5 + 0.3 * beat.cos())
  pen.restore()
}

fn paint_fins(pen: Pen, fish: Fish, sway: F64) {
  pen.fill_style = color(fish)
  pen.begin_path()
  pen.move_to(-96, 5)
  pen.quadratic_curve_to(-112, 10, -131, 19.0 + sway * 6.0)
  pen.quadratic_curve_to(-125.0 + sway * 2.0, -3, -131, -25.0 + sway * 6.0)
  pen.quadratic_curve_to(-112, -16, -96, -11)
  pen.move_to(-48, 19)
  pen.quadratic_curve_to(-66, 40, -98, 25.0 + sway * 2.0)
  pen.line_to(-92, 5)
  pen.move_to(-54, -32)
  pen.quadratic_curve_to(-76, -50, -99, -30.0 + sway * 2.0)
  pen.line_to(-92, -10)
  pen.fill()
  stroke_line(pen, [at(-66.0, -40.0), at(-80.0, -40.0), at(-98.0, -30.0 + sway * 2.0)], ink, 3.0)
  fill_oval(pen, at(-82.0, 24.0), at(8.0, 5.0), ink)
}

fn paint_body(pen: Pen, fish: Fish) {
  flank = pen.create_linear_gradient(0, 24, 0, -36)
  flank.add_color_stop(0, color(fish))
  flank.add_color_stop(if fish == :you { 0.55 } else { 0.95 }, "#eef6f2")
  flank.add_color_stop(1, "#bcd5d4")

  pen.save()
  pen.begin_path()
  pen.move_to(replay.snout, 1)
  pen.bezier_curve_to(0, 15, -56, 36, -101, 5)
  pen.line_to(-101, -11)
  pen.bezier_curve_to(-66, -48, -6, -42, replay.snout, -1)
  pen.fill_style = flank
  pen.fill()
  pen.clip()
  for (x, length) in [(-20.0, 20.0), (-45.0, 25.0), (-70.0, 21.0), (-92.0, 14.0)] {
    fill_oval(pen, at(x, 18.0), at(6.5, length), ink, turn: 0.14)
  }

  pen.restore()
}

fn paint_face(pen: Pen, fish: Fish) {
  stroke_line(pen, [at(25.0, 0.0), at(10.0, -11.0)], "rgb(20 34 43 / 0.6)", 1.5)
  fill_disc(pen, Vector {}, 8.5, ink)
  fill_disc(pen, Vector {}, 7.2, if fish == :you { "#fff3c9" } else { "#ffffff" })
  fill_disc(pen, at(1.2, 0.4), 4.8, ink)
  fill_disc(pen, at(2.6, 2.2), 1.5, "#ffffff")
}
