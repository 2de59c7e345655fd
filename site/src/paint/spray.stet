// Water on the move: the jet, the drops where it strikes, and the splash.
import browser
import math
import ../rules/replay
import ../rules/shot { Shot }
import ../rules/vector { Vector, at, leaning }
import ./brush { Pen, fill_disc, scatter, stroke_line, stroke_trail }
import ./lens { Lens, are_seen }

// The fish goes on spitting for this long, so the jet has a length.
const spitting_seconds = 0.22

pub fn paint(pen: Pen, lens: Lens, shot: Shot, now: F64) {
  // The ripples spread from the spot that the fish race for.
  claim if shot.outcome is :fell(fall) { paint_ripples(x: F64(fall.splash)) called }

  paint_jet(pen, lens, shot, now - replay.launch)
  paint_ripples(pen, shot.aim.muzzle().x, now - replay.launch, 50.0)
  if shot.flight.ending != :nothing {
    paint_drops(pen, lens, shot.aim.jet_at(shot.flight.seconds()), now - replay.impact(shot), 180.0)
  }

  if shot.outcome is :fell(fall) {
    paint_drops(pen, lens, fall.tumble.splash(), now - replay.splash(shot, fall), 32.0)
    paint_ripples(pen, F64(fall.splash), now - replay.splash(shot, fall), 130.0)
  }
}

// Dots along the jet's first so many seconds.
pub fn paint_trail(pen: Pen, lens: Lens, shot: Shot, seconds: F64) {
  claim before stroke_trail(_, points, _) { are_seen(points) }

  path = List.filled_by(41, i => lens.see(shot.aim.jet_at(seconds * F64(i) / 40.0)))
  stroke_trail(pen, path, "#1f86cc")
}

// The jet's tail catches up with its head, so that it strikes as one blob.
fn paint_jet(pen: Pen, lens: Lens, shot: Shot, seconds: F64) {
  head = min(seconds, shot.flight.seconds())
  tail = max(seconds - spitting_seconds, 0.0)
  if tail >= head { return }

  points = List.filled_by(17, i => lens.see(shot.aim.jet_at(tail + (head - tail) * F64(i) / 16.0)))
  thickness = 7.0 + F64(shot.aim.strength) * 0.07
  for (color, rim) in [("#2c8fc4", 4.0), ("#effcff", 0.0)] {
    for i in 1..points.size {
      stroke_line(pen, points[i - 1..=i], color, rim + thickness * (0.15 + F64(i * i) / 300.0))
    }
  }
}

// Drops fly out up to `spread` degrees on each side of straight up.
fn paint_drops(pen: Pen, lens: Lens, from: Vector, age: F64, spread: F64) {
  if age <= 0.0 or age >= 0.9 { return }
  for i in 0..22 {
    velocity = leaning(scatter(i, -spread, spread)) * scatter(i + 40, 90.0, 330.0)
    place = from + velocity * age - at(0.0, 400.0 * age * age)
    radius = scatter(i + 80, 2.5, 6.0) * (1.0 - age / 0.9)
    if place.y > 0.0 {
      fill_disc(pen, lens.see(place), radius + 1.0, "rgb(44 143 196 / 0.6)")
      fill_disc(pen, lens.see(place), radius, "#effcff")
    }
  }
}

fn paint_ripples(pen: Pen, x: F64, age: F64, widest: F64) {
  for ring in 0..3 {
    share = age - F64(ring) * 0.16
    if share <= 0.0 or share >= 1.0 { continue }
    pen.begin_path()
    pen.ellipse(x, 0, widest * share.sqrt(), widest * share.sqrt() * 0.11, 0, 0, math.tau)
    pen.stroke_style = "rgb(239 252 255 / {(1.0 - share).to_fixed(2)})"
    pen.line_width = 3
    pen.stroke()
  }
}
