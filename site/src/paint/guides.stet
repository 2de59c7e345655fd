// What's drawn over the fish's view to help with a shot. None of it shows where anything really is.
import browser
import ../rules/handle
import ../rules/insect { Perch }
import ../rules/jet { Aim }
import ../rules/play { Play }
import ../rules/pools
import ../rules/race
import ../rules/vector { at, leaning }
import ./brush { Pen, fill_disc, label, stroke_dots, stroke_line, write_in }
import ./fish
import ./lens { Lens }
import ./spray
import ./tags { Sighting }

const gold = "#ffd45e"
const shadow = "rgb(7 26 36 / 0.55)"

pub fn paint(pen: Pen, sight: Lens, play: Play, hinted: Perch?) {
  // Each insect's tag gives the grip that a push has to exceed.
  claim every perch in play.perched() { write_in(words: "grip {perch.insect.grip}") called }

  if hinted is some(perch) {
    ring = List.filled_by(37, i => sight.see(perch.place()) + leaning(F64(i) * 10.0) * 48.0)
    stroke_line(pen, ring, shadow, 9.0)
    stroke_line(pen, ring, gold, 5.0)
  }

  if play.last_shot is some(shot) { spray.paint_trail(pen, sight, shot, shot.flight.seconds()) }

  insects = play.perched().map(perch => {
    Sighting { grip: perch.insect.grip, image: sight.see(perch.place()) }
  })

  for tag in tags.lay_out(insects, tags.text_height(pen.canvas.client_width)) {
    write_in(pen, tag.area, tag.words, "#ffffff")
  }

  paint_arrow(pen, play.aim)
  if play.shown.pool.name == pools.all[0].name and play.last_shot is none and play.aim == Aim {} {
    label(pen, "Drag up here to aim", handle.place(play.aim) - at(0.0, 130.0), gold)
    label(pen, "Drag down here to swim", at(-340.0, -130.0), gold)
  }
}

fn paint_arrow(pen: Pen, aim: Aim) {
  start = aim.eye() + aim.direction() * 45.0
  end = handle.place(aim)
  stroke_dots(pen, [end, end + aim.direction() * 1400.0], shadow, 6.5)
  stroke_dots(pen, [end, end + aim.direction() * 1400.0], gold, 3.5)
  stroke_line(pen, [start, end], shadow, 8.0)
  fill_disc(pen, end, 13.0, shadow)
  stroke_line(pen, [start, end], gold, 4.0)
  fill_disc(pen, end, 10.5, gold)
}

// Each stretch of the surface has the color of the fish that would get there first.
pub fn paint_territories(pen: Pen, swimmers: [race.Swimmer]) {
  for area in race.territories(swimmers) {
    pen.fill_style = fish.color(area.fish)
    pen.fill_rect(F64(area.from) - 0.5, -9, area.to - area.from + 1, 7)
  }
}
