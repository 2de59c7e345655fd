// The sky and the far shore. In the fish's view they're folded up into a fan, with the horizon
// along its two edges.
import browser
import ../rules/vector { Vector, at, leaning }
import ./brush { Pen, fill_disc, fill_glow, fill_oval, fill_shape, scatter, through }
import ./lens { Lens, are_seen, is_seen }
import ./palette { Color, Palette }

const band_count = 32
const band_height = 25.0

// From anywhere that the fish can be, nothing further off than this is on the canvas.
const sight = 1800.0

pub fn paint(pen: Pen, lens: Lens, colors: Palette) {
  pen.save()
  brush.trace(pen, outline(lens))
  pen.clip()
  paint_bands(pen, lens, colors)
  if colors.has_stars { paint_stars(pen, lens) }
  paint_sun(pen, lens, colors)
  for i in 0..9 { paint_cloud(pen, lens, colors, i) }
  paint_shore(pen, lens, colors.horizon.mix(colors.leaf, 0.2).mix(colors.sky, 0.3), 120.0, 1.0)
  paint_shore(pen, lens, colors.horizon.mix(colors.leaf, 0.45).mix(colors.zenith, 0.2), 62.0, 4.0)
  pen.restore()
}

// The edge of all that's above the water.
pub fn outline(lens: Lens) -> List<Vector> {
  level(lens, 0.0) + [at(lens.eye_x + sight, 3000.0), at(lens.eye_x - sight, 3000.0)]
}

// A level line from one side of the world to the other. Its points are closest together overhead,
// where it bends most.
pub fn level(lens: Lens, y: F64) -> List<Vector> {
  claim are_seen(result)

  List.filled_by(49, i => {
    share = F64(i - 24) / 24.0
    lens.see(at(lens.eye_x + sight * share * share.abs(), y))
  })
}

fn paint_bands(pen: Pen, lens: Lens, colors: Palette) {
  claim before fill_shape(_, points, _) { are_seen(points) }

  for i in 0..band_count {
    share = F64(i) / F64(band_count - 1)
    color = if share < 0.45 {
      colors.horizon.mix(colors.sky, share / 0.45)
    } else {
      colors.sky.mix(colors.zenith, (share - 0.45) / 0.55)
    }

    // Each band runs on under the next, so that no seam shows.
    y = F64(i) * band_height
    fill_shape(pen, level(lens, y) + level(lens, y + band_height * 1.5).reversed(), color.css())
  }
}

fn paint_stars(pen: Pen, lens: Lens) {
  claim before fill_disc(_, center, _, _) { is_seen(center) }

  for i in 0..140 {
    place = at(scatter(i, -1400.0, 1400.0), scatter(i + 500, 220.0, 780.0))
    color = "rgb(255 255 255 / {(place.y / 900.0).to_fixed(2)})"
    fill_disc(pen, lens.see(place), scatter(i + 900, 0.8, 2.2), color)
  }
}

fn paint_sun(pen: Pen, lens: Lens, colors: Palette) {
  claim through called

  through(pen, lens, at(520.0, colors.sun_height), () => {
    fill_glow(pen, Vector {}, 260.0, colors.sun.css(alpha: 0.55), colors.sun.css(alpha: 0.0))
    fill_disc(pen, Vector {}, 48.0, colors.sun.css())
  })
}

fn paint_cloud(pen: Pen, lens: Lens, colors: Palette, number: Int) {
  claim before fill_shape(_, points, _) { are_seen(points) }

  middle = at(F64(number - 4) * 310.0 - 60.0, scatter(number + 43, 230.0, 600.0))
  length = scatter(number + 70, 110.0, 200.0)
  color = colors.sun.css(alpha: if colors.has_stars { 0.08 } else { 0.26 })
  for (shift, scale) in [(at(0.0, 0.0), 1.0), (at(length * 0.4, 17.0), 0.6)] {
    edge = List.filled_by(24, i => {
      spoke = leaning(F64(i) * 15.0)
      lens.see(middle + shift + at(spoke.x * length * scale, spoke.y * 13.0))
    })

    fill_shape(pen, edge, color)
  }
}

// A line of round treetops, which are at most `height` tall.
fn paint_shore(pen: Pen, lens: Lens, color: Color, height: F64, phase: F64) {
  claim before fill_shape(_, points, _) { are_seen(points) }

  treetops = List.filled_by(301, i => {
    x = F64(i - 150) * 15.0
    hills = 0.55 + 0.25 * (x / 230.0 + phase).sin()
    crowns = 0.2 * (x / 33.0 + phase + (x / 90.0).sin()).sin().abs()
    lens.see(at(x, height * (hills + crowns)))
  })

  prove are_seen(treetops)
  fill_shape(pen, treetops + level(lens, 0.0).reversed(), color.css())
}
