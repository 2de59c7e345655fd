// The sliders that set the aim, and the buttons under them.
import icons { Icon }
import ./game
import ./keys
import ./rules/jet { Aim, furthest_position, least_strength, widest_angle }
import ./rules/wording
import ./steady { SteadyLine }

pub view Controls() {
  <Sliders/>
  <div class="actions" on.keydown={keys.press_in_buttons(event)}>
    // It's never disabled outright, so that it keeps the focus from one shot to the next.
    <button id="go" class="primary" aria-disabled={game.is_waiting} on.click={press_main(event)}>
      {game.move.label}
    </button>
    <button
      disabled={game.play.phase != :aiming}
      on.click={
        game.ask_for_hint()
        keys.focus_main_button()
      }
    >
      <Icon name={icons.lightbulb}/>"Hint"
    </button>
    <button
      class="icon"
      aria-label="Start over"
      data-tip="Start over"
      on.click={
        game.start_over()
        keys.focus_main_button()
      }
    >
      <Icon name={icons.rotate_ccw}/>
    </button>
  </div>
}

// The second half of a double click on "Next pool" would waste a spit there.
fn press_main(event: PointerEvent) {
  if event.click_count < 2 { game.make_move() }
}

view Sliders() {
  live aim = game.play.aim

  <fieldset
    class="sliders"
    aria-label="Aim"
    on.keydown={keys.press_in_sliders(event)}
    disabled={game.play.phase != :aiming}
  >
    <Slider
      label="Position"
      low={-furthest_position}
      high={furthest_position}
      number={@aim.position}
      reading={wording.position_words(@aim.position)}
      on.slide={game.set_aim(Aim { ..game.play.aim, position: value })}
    />
    <Slider
      label="Angle"
      low={-widest_angle}
      high={widest_angle}
      number={@aim.angle}
      reading={wording.angle_words(@aim.angle)}
      on.slide={game.set_aim(Aim { ..game.play.aim, angle: value })}
    />
    <Slider
      label="Strength"
      low={least_strength}
      high={100}
      number={@aim.strength}
      reading={wording.strength_words(@aim.strength)}
      on.slide={game.set_aim(Aim { ..game.play.aim, strength: value })}
    />
    <small><SteadyLine words={push_words(@aim)} widest={push_words(Aim { strength: 100 })}/></small>
  </fieldset>
}

fn push_words(aim: Aim) -> Text {
  "The jet pushes with {aim.push_after(0.0)} at your lips, and {aim.push_after(500.0)} at 50 cm."
}

view Slider(label: Str, low: Int, high: Int, number: Int, reading: Str, on.slide: Int) {
  <label>
    <span>{label}</span>
    <span class="reading">{reading}</span>
    <input
      type="range"
      aria-label={label}
      aria-valuetext={reading}
      min={low}
      max={high}
      value={number}
      on.input={on.slide(value)}
    />
  </label>
}
