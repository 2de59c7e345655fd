// The mangroves: their trunks, boughs and leaves.
import browser
import ../rules/insect { Perch }
import ../rules/pool { Pool }
import ../rules/vector { Vector, at }
import ../rules/wood { Wood }
import ./brush { Pen, fill_shape, scatter, stroke_line, through }
import ./lens { Lens, are_seen }
import ./palette { Color, Palette }

const canopy = 820.0

pub fn paint(pen: Pen, lens: Lens, colors: Palette, pool: Pool) {
  // The outline of every trunk and bough goes through the lens, point by point.
  claim before fill_shape(_, points, _) { are_seen(points) }

  for i in 0..6 { paint_far_tree(pen, lens, colors, i) }
  for i, perch in pool.perches { paint_vine(pen, lens, colors, perch, i) }
  for bough in pool.boughs { paint_sprigs(pen, lens, colors, bough) }
  for bough in pool.boughs { paint_wood(pen, lens, colors, bough) }
  for trunk in wood.trunks {
    paint_wood(pen, lens, colors, Wood { ..trunk, to: at(trunk.to.x, canopy) })
  }

  paint_canopy(pen, lens, colors)
}

// These stand beyond the trunks, so only the fish's view has room for them.
fn paint_far_tree(pen: Pen, lens: Lens, colors: Palette, number: Int) {
  x = (850.0 + F64(number / 2) * 190.0) * (if number % 2 == 0 { 1.0 } else { -1.0 })
  haze = Palette { ..colors, bark: colors.bark.mix(colors.sky, 0.55) }
  paint_wood(pen, lens, haze, Wood { from: at(x, 0.0), to: at(x * 1.05, canopy), radius: 18.0 })
}

fn paint_wood(pen: Pen, lens: Lens, colors: Palette, piece: Wood) {
  claim before stroke_line(_, points, _, _) { are_seen(points) }

  paint_rod(pen, lens, piece, colors.bark.mix(colors.deep, 0.25))
  lit = at(-0.25, 0.3) * piece.radius
  inner = Wood { from: piece.from + lit, to: piece.to + lit, radius: piece.radius * 0.55 }
  paint_rod(pen, lens, inner, colors.bark.mix(colors.horizon, 0.1))

  along = (piece.to - piece.from).direction()
  side = at(along.y, -along.x) * piece.radius
  for i in 0..(piece.from.distance_to(piece.to) / 30.0).to_int_clamped(0, 99) {
    start = piece.from + along * (F64(i) * 30.0) + side * scatter(i + 3, -0.7, 0.7)
    crack = lens.see_line(start, start + along * scatter(i + 60, 12.0, 30.0))
    stroke_line(pen, crack, colors.deep.css(alpha: 0.3), 2.0)
  }
}

fn paint_sprigs(pen: Pen, lens: Lens, colors: Palette, bough: Wood) {
  heading = (bough.to - bough.from).lean()
  count = (bough.from.distance_to(bough.to) / 55.0).to_int_clamped(1, 20)
  for i in 1..=count {
    stalk = bough.from.toward(bough.to, F64(i) / F64(count) - 0.03)
    degrees = heading + (if i % 2 == 0 { 1.0 } else { -1.0 }) * scatter(i + count, 40.0, 70.0)
    color = colors.leaf.mix(colors.deep, scatter(i, 0.05, 0.35))
    paint_leaf(pen, lens, stalk, degrees, scatter(i + 9, 48.0, 66.0), color)
  }
}

// Fills exactly the shape that's solid.
fn paint_rod(pen: Pen, lens: Lens, piece: Wood, color: Color) {
  heading = (piece.to - piece.from).lean()
  side = vector.leaning(heading + 90.0) * piece.radius
  edge = lens.see_line(piece.from - side, piece.to - side)
    + round_end(lens, piece.to, piece.radius, heading)
    + lens.see_line(piece.to + side, piece.from + side)
    + round_end(lens, piece.from, piece.radius, heading + 180.0)
  fill_shape(pen, edge, color.css())
}

fn round_end(lens: Lens, center: Vector, radius: F64, heading: F64) -> List<Vector> {
  List.filled_by(9, i => lens.see(center + vector.leaning(heading + F64(i - 4) * 22.5) * radius))
}

// A creeper hangs from the canopy, and ends in the broad leaf that the insect sits on.
fn paint_vine(pen: Pen, lens: Lens, colors: Palette, perch: Perch, number: Int) {
  end = perch.place() + at(0.0, 52.0)
  bow = scatter(perch.x + number, -45.0, 45.0)
  stem = List.filled_by(17, i => {
    rise = (canopy - end.y) * F64(i) / 16.0
    end + at(bow * (rise / 130.0).sin(), rise)
  })

  stroke_line(
    pen,
    stem.map(point => lens.see(point)),
    colors.leaf.mix(colors.deep, 0.45).css(),
    4.0,
  )
  for i in 2..16 by 3 {
    degrees = (if i % 2 == 0 { 1.0 } else { -1.0 }) * scatter(i + number, 105.0, 140.0)
    paint_leaf(pen, lens, stem[i], degrees, 46.0, colors.leaf.mix(colors.deep, 0.12))
  }

  paint_leaf(pen, lens, end, 180.0, 122.0, colors.leaf.mix(palette.rgb(0xe4f5a0), 0.42))
}

fn paint_canopy(pen: Pen, lens: Lens, colors: Palette) {
  for i in 0..330 {
    x = scatter(i + 1000, -1300.0, 1300.0)

    // The leaves hang lower near the trunks.
    droop = 130.0 * (1.0 - min((x.abs() - 690.0).abs() / 260.0, 1.0))
    place = at(x, 815.0 - (55.0 + droop) * scatter(i + 2000, 0.0, 1.3))
    color = colors.leaf.mix(colors.deep, 0.62 - F64(i) / 330.0 * 0.55)
    paint_leaf(pen, lens, place, scatter(i + 3000, 115.0, 245.0), scatter(i, 60.0, 92.0), color)
  }
}

// The leaf points `degrees` clockwise from straight up.
fn paint_leaf(pen: Pen, lens: Lens, stalk: Vector, degrees: F64, length: F64, color: Color) {
  claim through called

  through(pen, lens, stalk + vector.leaning(degrees) * (length / 2.0), () => {
    pen.rotate(-degrees.to_radians())
    pen.scale(length / 100.0, length / 100.0)
    pen.begin_path()
    pen.move_to(0, -50)
    pen.bezier_curve_to(42, -42, 36, 18, 0, 50)
    pen.bezier_curve_to(-36, 18, -42, -42, 0, -50)
    pen.fill_style = color.css()
    pen.fill()
    stroke_line(pen, [at(0.0, -50.0), at(0.0, 38.0)], "rgb(0 30 20 / 0.18)", 2.0)
  })
}
