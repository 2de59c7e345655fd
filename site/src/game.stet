// The state of the page, and all the ways to change it.
import storage
import ./rules/hints { Hint }
import ./rules/jet { Aim }
import ./rules/play { Play }
import ./rules/pool { Pool }
import ./rules/pools
import ./rules/progress { Progress }
import ./rules/replay
import ./rules/wild
import ./sound

// What the main button does.
pub table Move | label: Str {
  spit         | "Spit"
  dive         | "Dive again"
  next_pool    | "Next pool"
  try_again    | "Try again"
}

// Where the supper is: one of the evenings' pools, counted from 0, or a random one.
pub type Venue = numbered(Int) | random(wild.Kind)

// The last of the evenings' pools leads to a wary one, and a random pool to another of its kind.
fn Venue.next(self) -> Venue {
  :numbered(number) = self else return self
  if number + 1 < pools.all.size { :numbered(number + 1) } else { :random(:wary) }
}

live saved = storage.slot("progress", Progress {})
pub live earned = @saved.value

pub var venue = Venue.numbered(@earned.next_pool())
pub var play = Play(pools.all[@earned.next_pool()])

// Every star that you've been seen to earn in one of the evenings' pools has been saved.
tested claim @venue is :random(_) or @earned.stars(@play.shown.pool.name) >= @play.shown.stars()

pub var hint: Hint? = none

pub live is_waiting = @play.phase is :watching | :diving

pub live move: Move = if @play.is_finished() {
  if @play.shown.stars() > 0 { :next_pool } else { :try_again }
} else if @play.phase is :aiming | :diving {
  :spit
} else {
  :dive
}

task keep_time {
  run while @play.phase != :aiming

  var last_frame = await Window.next_frame()
  loop {
    now = await Window.next_frame()

    // A hidden tab gets no frames, so a long gap counts as a short one.
    advance(min(now - last_frame, 250.0) / 1000.0)
    last_frame = now
  }
}

fn advance(seconds: F64) {
  supper_before = copy @play.shown
  before = @play.shot_seconds
  @play.advance(seconds)
  if @hint is some(hint) and not hint.lasts(supper_before, @play.shown) { @hint = none }
  if @play.last_shot is some(shot) {
    for cue in replay.cues(shot, before, @play.shot_seconds) { sound.play(cue) }
  }

  if @play.shown.stars() > supper_before.stars() { record_stars() }
}

fn record_stars() {
  if @venue is :random(_) { return }
  name = @play.shown.pool.name
  stars = @play.shown.stars()
  @saved.change(it => it.record(name, stars))
}

pub fn set_aim(aim: Aim) { @play.set_aim(aim) }
pub fn dive() { @play.dive() }
pub fn start_over() { sit_down(@play.shown.fresh_pool) }

pub fn visit(chosen: Venue) {
  @venue = chosen
  sit_down(match chosen {
    :numbered(number) => pools.all[number]
    :random(kind) => wild.grow(kind, Random.below(1_000_000_000))
  })
}

fn sit_down(take pool: Pool) {
  @play = Play(pool)
  @hint = none
}

// This takes you to a good place with a good strength, and leaves the angle to you.
pub fn ask_for_hint() {
  if @play.phase != :aiming { return }
  found = hints.of(@play.shown)
  if found.opening() is some(opening) { set_aim(opening.stand.aim(@play.aim.angle)) }
  @hint = found
}

pub fn make_move() {
  sound.wake()
  match @move {
    :spit => @play.spit()
    :dive => @play.dive()
    :next_pool => visit(@venue.next())
    :try_again => start_over()
  }
}
