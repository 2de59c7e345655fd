// The insects, seen from behind. Each is drawn about the origin with its head up, and about as
// large as a jet finds it.
import browser
import ../rules/insect { Insect, Stance }
import ../rules/vector { Vector, at }
import ./brush { Pen, fill_disc, fill_glow, fill_oval, fill_shape, stroke_line }

const ink = "#1d1b24"

// `stir` goes from -1 to 1 and back as its legs and wings move.
pub fn paint(pen: Pen, insect: Insect, stir: F64) {
  if insect == :firefly {
    fill_glow(
      pen,
      at(0.0, -10.0),
      62.0 + stir * 14.0,
      "rgb(240 255 140 / 0.7)",
      "rgb(240 255 140 / 0)",
    )
  }

  // They're all symmetrical, so each is painted as a half and its mirror image.
  for side in [1.0, -1.0] {
    pen.save()
    pen.scale(side, 1)
    match insect {
      :fly => paint_fly(pen, stir)
      :firefly => paint_firefly(pen, stir)
      :moth => paint_moth(pen, stir)
      :cricket => paint_cricket(pen, stir)
      :spider => paint_spider(pen, stir)
      :beetle => paint_beetle(pen, stir)
    }

    pen.restore()
  }
}

// A wary insect stares, and one that's braced has screwed its eyes up and clamped on to its leaf.
pub fn paint_stance(pen: Pen, stance: Stance) {
  if stance == :ordinary { return }

  for side in [1.0, -1.0] {
    eye = at(side * 9.0, 22.0)
    fill_disc(pen, eye, 10.5, ink)
    fill_disc(pen, eye, 8.5, "#ffffff")
    if stance == :wary {
      fill_disc(pen, eye - at(0.0, 3.0), 4.2, ink)
    } else {
      stroke_line(pen, [eye + at(side * 7.0, 3.5), eye - at(side * 7.0, 2.5)], ink, 4.0)
      clamp = [at(24.0, 20.0), at(35.0, 20.0), at(35.0, -24.0), at(24.0, -24.0)]
      stroke_line(pen, clamp.map(point => at(side * point.x, point.y)), ink, 5.0)
    }
  }
}

// Legs fan out from the middle, each with a bend at its knee.
fn paint_legs(pen: Pen, count: Int, length: F64, stir: F64) {
  for i in 0..count {
    wiggle = if i % 2 == 0 { stir * 5.0 } else { -stir * 5.0 }
    degrees = 42.0 + 92.0 * F64(i) / F64(count - 1) + wiggle
    knee = vector.leaning(degrees) * (length * 0.68)
    foot = knee + vector.leaning(degrees * 1.6 - 54.0) * (length * 0.4)
    stroke_line(pen, [at(0.0, 2.0), knee, foot], ink, 2.2)
  }
}

fn paint_fly(pen: Pen, stir: F64) {
  paint_legs(pen, 3, 25.0, stir)
  fill_oval(pen, at(0.0, -8.0), at(9.0, 13.0), "#1f4a5c")
  fill_disc(pen, at(0.0, 6.0), 9.0, ink)
  fill_disc(pen, at(5.0, 16.0), 5.5, "#d2402f")
  fill_oval(pen, at(12.0, -9.0), at(7.0, 17.0), "rgb(240 250 255 / 0.78)", turn: 0.55 + stir * 0.1)
}

fn paint_firefly(pen: Pen, stir: F64) {
  paint_legs(pen, 3, 18.0, stir)
  stroke_line(pen, [at(1.0, 14.0), at(6.0, 21.0), at(11.0 + stir, 23.0)], ink, 1.4)
  fill_oval(pen, at(0.0, -11.0), at(8.0, 10.0), "#fbffb0")
  fill_oval(pen, at(4.0, 0.0), at(4.6, 12.0), ink, turn: 0.2)
  fill_disc(pen, at(0.0, 12.0), 5.5, "#e8683a")
}

fn paint_moth(pen: Pen, stir: F64) {
  spread = 1.0 + stir * 0.06
  fill_oval(pen, at(12.0 * spread, -13.0), at(11.0, 15.0), "#c77d4c", turn: 0.6)
  wing = [
    at(0.0, 12.0), at(29.0, 21.0), at(33.0, 13.0), at(25.0, -7.0), at(0.0, -3.0), at(0.0, 12.0),
  ].map(point => at(point.x * spread, point.y))
  fill_shape(pen, wing, "#fbe9c8")
  stroke_line(pen, wing, "#8a5533", 1.8)
  fill_disc(pen, at(20.0 * spread, 8.0), 5.5, "#8a5533")
  fill_disc(pen, at(20.0 * spread, 8.0), 2.4, "#ffcf6b")
  stroke_line(pen, [at(1.0, 15.0), at(5.0, 25.0), at(11.0, 29.0)], "#5d3823", 2.0)
  fill_oval(pen, Vector {}, at(4.5, 18.0), "#5d3823")
}

fn paint_cricket(pen: Pen, stir: F64) {
  paint_legs(pen, 2, 19.0, stir)
  stroke_line(pen, [at(2.0, 20.0), at(8.0, 32.0), at(20.0 + stir * 4.0, 39.0)], ink, 1.3)
  stroke_line(pen, [at(23.0, 3.0), at(20.0, -26.0), at(26.0, -29.0)], ink, 2.2)
  fill_oval(pen, at(14.0, -3.0), at(12.0, 4.5), "#7a4718", turn: 0.6)
  fill_oval(pen, at(0.0, -6.0), at(9.0, 20.0), "#b06d22")
  stroke_line(pen, [at(0.0, 8.0), at(0.0, -24.0)], "#5d3410", 1.4)
  fill_disc(pen, at(0.0, 15.0), 8.0, "#5d3410")
}

fn paint_spider(pen: Pen, stir: F64) {
  paint_legs(pen, 4, 32.0, stir)
  fill_disc(pen, at(0.0, 9.0), 7.5, ink)
  fill_oval(pen, at(0.0, -9.0), at(12.0, 14.0), "#39284a")
  for y in [-3.0, -10.0, -17.0] {
    stroke_line(pen, [at(0.0, y), at(8.0 + y * 0.15, y + 3.0)], "#ffd45e", 2.4)
  }
}

fn paint_beetle(pen: Pen, stir: F64) {
  paint_legs(pen, 3, 30.0, stir)
  stroke_line(pen, [at(3.0, 20.0), at(8.0, 27.0), at(3.0, 32.0)], ink, 3.0)
  fill_oval(pen, at(0.0, 15.0), at(11.0, 9.0), ink)
  fill_oval(pen, at(0.0, -5.0), at(18.0, 21.0), "#2746b8")
  stroke_line(pen, [at(0.0, 15.0), at(0.0, -25.0)], ink, 1.8)
  for x in [-9.0, 9.0] {
    fill_oval(pen, at(x, 0.0), at(3.0, 9.0), "rgb(150 235 255 / 0.75)")
  }
}
