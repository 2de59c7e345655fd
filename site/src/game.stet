// The state of the page, and all the ways to change it.
import ./rules/jet { Aim }
import ./rules/play { Play }
import ./rules/pools

pub var pool_number = 0
pub var play = Play(pools.all[0])

task keep_time {
  run while @play.phase != :aiming

  var last_frame = await Window.next_frame()
  loop {
    now = await Window.next_frame()

    // A hidden tab gets no frames, so a long gap counts as a short one.
    @play.advance(min(now - last_frame, 250.0) / 1000.0)
    last_frame = now
  }
}

pub fn set_aim(aim: Aim) { @play.set_aim(aim) }

pub fn dive() { @play.dive() }

// Does what the main button says.
pub fn go_on() {
  match @play.phase {
    :aiming => @play.spit()
    :reviewing => @play.dive()
    :watching | :diving => return
  }
}
