// The words that tell a beginner where to drag.
import browser
import ../rules/handle
import ../rules/jet { Aim }
import ../rules/play { Play }
import ../rules/vector { at }
import ./area { Area }
import ./brush { Pen, gold, label, label_area, text_height, write_in }

const aim_words = "Drag up here to aim"

// On a tiny canvas the longer words would run under Moss's name.
fn swim_words(height: F64) -> Str {
  if height > 50.0 { "Drag to swim" } else { "Drag down here to swim" }
}

// They're shown before the first spit, while the aim is as it began.
fn are_due(play: Play) -> Bool {
  play.shown.pool.has_prompts and play.last_shot is none and play.aim == Aim {}
}

// Returns the areas of the air that it has written over.
pub fn paint(pen: Pen, play: Play) -> List<Area> {
  if not are_due(play) { return [] }

  height = text_height(pen.canvas.client_width)
  in_air = label_area(pen, aim_words, handle.place(play.aim) - at(0.0, 130.0), height)
  write_in(pen, in_air, aim_words, gold, height)
  label(pen, swim_words(height), at(-340.0, -130.0), gold)
  [in_air]
}
