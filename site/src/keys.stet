// The keyboard.
import browser
import widgets/shortcuts { Command }
import ./game

pub type Action = nudge(position: Int, angle: Int, strength: Int) | move | hint | start_over

pub const commands: List<Command<Action>> = [
  Command { id: :nudge(-2, 0, 0), label: "Swim left", keys: "a" },
  Command { id: :nudge(2, 0, 0), label: "Swim right", keys: "d" },
  Command { id: :nudge(0, -1, 0), label: "Aim left", keys: "left" },
  Command { id: :nudge(0, 1, 0), label: "Aim right", keys: "right" },
  Command { id: :nudge(0, 0, 2), label: "Stronger", keys: "up" },
  Command { id: :nudge(0, 0, -2), label: "Weaker", keys: "down" },
  Command { id: :move, label: "Spit, or go on", keys: "space" },
  Command { id: :hint, label: "Hint", keys: "h" },
  Command { id: :start_over, label: "Start over", keys: "shift+r" },
]

var listener = shortcuts.Listener()

pub fn press(event: KeyEvent) {
  chosen = @listener.press(event, commands) else return
  match chosen {
    :nudge(position, angle, strength) =>
      game.set_aim(game.play.aim.nudged(position, angle, strength))
    _ if event.repeat => return
    :move => {
      // A slider that has the focus is about to be disabled.
      if game.move == :spit { focus_main_button() }
      game.make_move()
    }
    :hint => game.ask_for_hint()
    :start_over => game.start_over()
  }
}

// After another button has done its job, Space should spit and not press that button again. The
// page doesn't scroll to it, since that would move the controls.
pub fn focus_main_button() { document.element("button#go").focus(prevent_scroll: true) }

// A button that has the focus keeps Space for itself. Holding a key down only presses it once.
pub fn press_in_buttons(event: KeyEvent) {
  if event.key is not " " | "Enter" { return }
  event.stop_propagation()
  if event.repeat { event.prevent_default() }
}

// A slider that has the focus keeps the arrows for itself.
pub fn press_in_sliders(event: KeyEvent) {
  if event.key.starts_with("Arrow") { event.stop_propagation() }
}
