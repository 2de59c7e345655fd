// All that stands still. It's slow to paint, so it's kept on a sheet of its own until the fish
// moves or the view unfolds.
import browser
import ../rules/pool { Pool }
import ./brush { Pen }
import ./grove
import ./lens { Lens }
import ./palette
import ./sky
import ./water

pub type Backdrop { pub readonly sheet: HTMLCanvasElement, painted: (Pool, Lens)? = none }

pub fn Backdrop.new() -> Backdrop { Backdrop { sheet: document.create_element("canvas") } }

pub fn Backdrop.forget(edit self) { @painted = none }

// Covers the whole of the pen's canvas.
pub fn Backdrop.paint(edit self, pen: Pen, pool: Pool, lens: Lens) {
  // No part of the scenery has a lens of its own.
  claim before Lens.see(used, _) { identical(used, lens) }

  if @sheet.width != pen.canvas.width or @painted != (pool, lens) {
    repaint(brush.pen_for(@sheet, pen.canvas.width) else return, pool, lens)
    @painted = (pool, lens)
  }

  pen.save()
  pen.reset_transform()
  pen.draw_image(@sheet, 0, 0)
  pen.restore()
}

fn repaint(pen: Pen, pool: Pool, lens: Lens) {
  colors = palette.of(pool.light)
  water.paint_mirror(pen, lens, colors)
  sky.paint(pen, lens, colors)
  grove.paint(pen, lens, colors, pool)
  water.paint(pen, colors)
  water.paint_fringe(pen, lens)
}
