// The water, and the underside of its surface.
import browser
import math { pi }
import ../rules/optics
import ../rules/vector { Vector, at }
import ./brush { Pen, fill_oval, fill_shape, scatter, stroke_line }
import ./lens { Lens, bottom, left, top, width }
import ./palette { Palette, rgb }
import ./sky

const bed: F64 = bottom + 26.0

pub fn paint(pen: Pen, colors: Palette) {
  depths = pen.create_linear_gradient(0, 0, 0, bottom)
  depths.add_color_stop(0, colors.shallows.css())
  depths.add_color_stop(1, colors.deep.mix(colors.shallows, 0.2).css())
  pen.fill_style = depths
  pen.fill_rect(left, bottom, width, -bottom)
  for side in [-1.0, 1.0] { paint_roots(pen, colors, side) }
  for i in 0..34 { paint_weed(pen, colors, i) }
  paint_bed(pen, colors)
}

// Outside the fan no light gets in from the air, and the surface is a mirror for the pool.
pub fn paint_mirror(pen: Pen, lens: Lens, colors: Palette) {
  pen.save()
  pen.scale(1, -1)
  paint(pen, colors)
  pen.restore()

  murk = pen.create_linear_gradient(0, 0, 0, -bottom)
  murk.add_color_stop(0, colors.deep.css(alpha: 0.35))
  murk.add_color_stop(1, colors.deep.css())
  pen.fill_style = murk
  pen.fill_rect(left, 0, width, top)

  pen.line_width = 2
  for ring in 1..24 {
    pen.stroke_style = colors.shallows.css(alpha: 0.34 - F64(ring) * 0.012)
    pen.begin_path()
    pen.arc(lens.eye_x, -optics.eye_depth, 110.0 + F64(ring) * (26.0 + F64(ring) * 1.6), 0, pi)
    pen.stroke()
  }
}

// Water bends blue light more than red, so the rim of the fan has a colored fringe.
pub fn paint_fringe(pen: Pen, lens: Lens) {
  rim = sky.level(lens, 0.0)
  pen.global_alpha = lens.distortion
  stroke_line(pen, rim.map(point => point - at(0.0, 6.0)), "rgb(255 150 110 / 0.6)", 3.0)
  stroke_line(pen, rim.map(point => point - at(0.0, 2.0)), "rgb(255 236 170 / 0.8)", 4.0)
  stroke_line(pen, rim.map(point => point + at(0.0, 4.0)), "rgb(130 210 255 / 0.55)", 4.0)
  pen.global_alpha = 1
}

fn paint_roots(pen: Pen, colors: Palette, side: F64) {
  color = colors.deep.mix(colors.shallows, 0.25).mix(colors.bark, 0.15).css()
  for i in 0..4 {
    spread = F64(i) * 48.0 - 20.0
    root = List.filled_by(11, step => {
      share = F64(step) / 10.0
      at(
        side * (695.0 - F64(i) * 11.0 - spread * share * (2.0 - share)),
        (bottom + 8.0) * share - 8.0,
      )
    })

    stroke_line(pen, root, color, 26.0 - F64(i) * 4.0)
  }
}

fn paint_weed(pen: Pen, colors: Palette, number: Int) {
  clump = scatter(number / 4 + 11, left, left + width)
  x = clump + scatter(number, -22.0, 22.0)
  tip = at(x + scatter(number + 50, -40.0, 40.0), bed + scatter(number + 99, 40.0, 130.0))
  pen.begin_path()
  pen.move_to(x - 5.0, bottom)
  pen.quadratic_curve_to(x - 8.0, tip.y - 40.0, tip.x, tip.y)
  pen.quadratic_curve_to(x + 4.0, tip.y - 50.0, x + 5.0, bottom)
  pen.fill_style = colors.leaf.mix(colors.deep, scatter(number + 7, 0.35, 0.65)).css(alpha: 0.7)
  pen.fill()
}

fn paint_bed(pen: Pen, colors: Palette) {
  sand = colors.deep.mix(rgb(0xc9b787), 0.22)
  dunes = List.filled_by(57, i => {
    x = left + F64(i) * 25.0
    at(x, bed + 7.0 * (x / 110.0).sin() + 4.0 * (x / 47.0).sin())
  })

  fill_shape(pen, dunes + [at(left + width, bottom), at(left, bottom)], sand.css())
  for i in 0..40 {
    place = at(scatter(i + 200, left, left + width), scatter(i + 300, bottom, bed - 4.0))
    size = scatter(i + 400, 4.0, 15.0)
    fill_oval(pen, place, at(size, size * 0.55), sand.mix(colors.deep, scatter(i, 0.2, 0.7)).css())
  }
}
