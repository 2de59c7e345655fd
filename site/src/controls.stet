// The sliders that set the aim.
import ./game
import ./rules/jet { Aim, furthest_position, least_strength, widest_angle }

pub view Controls() {
  live aim = game.play.aim

  <fieldset class="controls" disabled={game.play.phase != :aiming}>
    <Slider
      label="Position"
      low={-furthest_position}
      high={furthest_position}
      number={@aim.position}
      reading={sideways(@aim.position, " cm", "middle")}
      on.slide={game.set_aim(Aim { ..game.play.aim, position: value })}
    />
    <Slider
      label="Angle"
      low={-widest_angle}
      high={widest_angle}
      number={@aim.angle}
      reading={sideways(@aim.angle, "°", "straight up")}
      on.slide={game.set_aim(Aim { ..game.play.aim, angle: value })}
    />
    <Slider
      label="Strength"
      low={least_strength}
      high={100}
      number={@aim.strength}
      reading="{@aim.strength}%"
      on.slide={game.set_aim(Aim { ..game.play.aim, strength: value })}
    />
  </fieldset>
}

view Slider(label: Str, low: Int, high: Int, number: Int, reading: Str, on.slide: Int) {
  <label>
    <span>{label}</span>
    <span class="reading">{reading}</span>
    <input
      type="range"
      aria-label={label}
      aria-valuetext={reading}
      min={low}
      max={high}
      value={number}
      on.input={on.slide(value)}
    />
  </label>
}

fn sideways(amount: Int, unit: Str, zero: Str) -> Text {
  if amount == 0 { return zero }
  "{amount.abs()}{unit} {if amount < 0 { "left" } else { "right" }}"
}
