// An angle, a position and a strength in words, as the sliders and the reports give them.
import ./jet { Aim }

pub fn angle_words(degrees: Int) -> Text {
  if degrees == 0 { "straight up" } else { "{degrees.abs()}° {left_or_right(degrees)}" }
}

pub fn position_words(centimeters: Int) -> Text {
  if centimeters == 0 { "middle" } else { "{centimeters.abs()} cm {left_or_right(centimeters)}" }
}

pub fn strength_words(percent: Int) -> Text { "{percent}%" }

pub fn aim_words(aim: Aim) -> Text {
  "{position_words(aim.position)}, {angle_words(aim.angle)}, {strength_words(aim.strength)}"
}

pub fn exact_position_words(millimeters: Int) -> Text {
  if millimeters % 10 == 0 { return position_words(millimeters / 10) }
  "{millimeters.abs() / 10}.{millimeters.abs() % 10} cm {left_or_right(millimeters)}"
}

fn left_or_right(amount: Int) -> Str {
  if amount < 0 { "left" } else { "right" }
}
