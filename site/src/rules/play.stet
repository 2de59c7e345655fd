// The turn of play: aim in the fish's view, watch the true scene, and dive to aim again.
import ./insect { Perch }
import ./jet { Aim, treetops }
import ./pool { Pool }
import ./race { Swimmer }
import ./replay { Pose, ease }
import ./shot { Shot }
import ./supper { Meal, Supper }

const unfolding_seconds = 0.6

// After a shot has ended, the true scene stays for as long as the player likes.
pub type Phase = aiming | watching | reviewing | diving

// `supper` takes in a shot at once, and `shown` catches up when the player has seen it end.
pub type Play {
  supper: Supper,
  pub readonly shown: Supper,
  pub readonly aim: Aim = Aim {},
  pub readonly phase: Phase = :aiming,
  pub readonly last_shot: Shot? = none,
  pub readonly shot_seconds: F64 = 0.0,
  dive_seconds: F64 = 0.0,
}
  claim if @phase != :watching { identical(@shown, @supper) }
  claim if @phase is :aiming | :diving { not @supper.is_over() }
  // The shot that's played back has the aim that's set, and it's all that the score has yet to
  // show.
  claim if @phase != :aiming { @last_shot is some(taken) and taken.aim == @aim }
  claim if @phase == :watching and @last_shot is some(taken) {
    supper.leads_to(@shown, taken, @supper)
  }
  // No shot is left over from another supper, and none tells of any meal but the latest.
  claim (@last_shot is none) == (@supper.meals.is_empty() and @supper.wasted_spits == 0)
  claim if @last_shot is some(taken) and taken.outcome is :fell(fall) {
    @supper.meals.last() == Meal { perch: fall.perch, eater: fall.eater.fish }
  }

pub fn Play.new(take pool: Pool) -> Play {
  require not pool.perches.is_empty()
  claim result.phase == :aiming and identical(result.shown.pool, old pool)
  claim identical(result.shown.fresh_pool, old pool)
  claim result.shown.meals.is_empty() and result.shown.wasted_spits == 0
  claim result.recalled_shot() is none

  fresh = Supper(pool)
  Play { supper: fresh, shown: fresh }
}

// The aim can only be changed in the fish's view.
pub fn Play.set_aim(edit self, aim: Aim) {
  claim if @phase == :aiming { @aim == aim }
  claim @aim == old @aim or @distortion() == 1.0
  claim identical(self, Play { ..old self, aim: @aim })

  if @phase == :aiming { @aim = aim }
}

pub fn Play.spit(edit self) {
  claim @aim == old @aim
  claim if old @phase != :aiming { identical(self, old self) }

  // In the fish's view it always takes one shot, with the aim that was set, and shows it from the
  // start.
  claim if old @phase == :aiming {
    @last_shot is some(taken)
      and taken.aim == old @aim
      and supper.leads_to(old @supper, taken, @supper)
      and @phase == :watching
      and @shot_seconds == 0.0
  }

  // Each fish races from where it was shown.
  claim if old @phase == :aiming {
    @last_shot is some(taken) and taken.swimmers == old @swimmers()
  }

  claim identical(@shown, old @shown)
  claim if old @phase == :aiming { @recalled_shot() is none }

  if @phase != :aiming { return }
  @last_shot = @supper.spit(@aim)
  @shot_seconds = 0.0
  @phase = :watching
}

pub fn Play.dive(edit self) {
  claim @aim == old @aim
  claim if old @phase == :reviewing and not @shown.is_over() {
    identical(self, Play { ..old self, phase: :diving, dive_seconds: 0.0 })
  } else {
    identical(self, old self)
  }

  if @phase != :reviewing or @supper.is_over() { return }
  @dive_seconds = 0.0
  @phase = :diving
}

pub fn Play.advance(edit self, seconds: F64) {
  claim @aim == old @aim

  // Time never takes a shot or changes what came of one. The score shows a shot once it has ended.
  claim identical(@supper, old @supper) and identical(@last_shot, old @last_shot)
  claim match old @phase {
    :aiming | :reviewing => @phase == old @phase
    :watching => @last_shot is some(taken)
      and @phase == (if @shot_seconds >= replay.end(taken) { :reviewing } else { :watching })
    :diving => @phase is :diving | :aiming
  }

  claim if @phase == :watching { identical(@shown, old @shown) }
  claim (@recalled_shot() is none) == (old @recalled_shot() is none)

  shot = @last_shot else return

  // Time is hurried while the insect is out of sight in the treetops.
  is_out_of_sight = replay.loose_insect(shot, @shot_seconds) is some(place) and place.y > treetops
  @shot_seconds += if is_out_of_sight { seconds * 4.0 } else { seconds }
  @dive_seconds += seconds
  if @phase == :watching and @shot_seconds >= replay.end(shot) {
    @shown = @supper
    @phase = :reviewing
  } else if @phase == :diving and @dive_seconds >= unfolding_seconds {
    @phase = :aiming
  }
}

// The shot that the player is reminded of, from the dive until the next spit.
pub fn Play.recalled_shot(self) -> read Shot? {
  claim (result is not none) == (@phase is :diving | :aiming and @last_shot is not none)
  claim if result is some(recalled) { @last_shot is some(taken) and identical(recalled, taken) }

  if @phase is :watching | :reviewing { return none }
  try @last_shot
}

pub fn Play.spits_left(self) -> Int { @supper.spits_left() }
pub fn Play.is_finished(self) -> Bool { @phase == :reviewing and @shown.is_over() }

// This is 1 for the fish's view, and 0 for the true scene.
pub fn Play.distortion(self) -> F64 {
  claim if @phase == :aiming { result == 1.0 }
  claim if @phase is :watching | :reviewing and @shot_seconds >= 0.7 { result == 0.0 }

  match @phase {
    :aiming => 1.0
    :watching | :reviewing => 1.0 - ease(@shot_seconds, 0.0, unfolding_seconds)
    :diving => ease(@dive_seconds, 0.0, unfolding_seconds)
  }
}

// The insects that are still to be seen on their leaves.
pub fn Play.perched(self) -> List<Perch> {
  // One that falls leaves its leaf when the jet gets to it, and no other is ever left out.
  claim if @phase == :watching and @last_shot is some(taken) {
    result == if @shot_seconds >= replay.impact(taken) { @supper.perched } else { @shown.perched }
  } else {
    result == @shown.perched
  }

  has_struck = @last_shot is some(shot) and @shot_seconds >= replay.impact(shot)
  if has_struck { @supper.perched } else { @shown.perched }
}

// Where each fish is shown to race from. A shot keeps its own posts until you dive, since they
// explain its race.
pub fn Play.swimmers(self) -> List<Swimmer> {
  if @phase is :watching | :reviewing and @last_shot is some(shot) { return shot.swimmers }
  @shown.pool.swimmers(@aim.position)
}

// As you dive, each fish swims from where the race left it to its post, which may be a new one.
pub fn Play.poses(self) -> List<Pose> {
  claim if @phase == :aiming {
    result.size == @swimmers().size and every i, swimmer in @swimmers() {
      result[i].fish == swimmer.fish and identical(result[i].eye.x, F64(swimmer.x))
    }
  }

  resting = @swimmers().map(swimmer => replay.resting_pose(swimmer, @aim))
  if @phase == :aiming { return resting }

  shot = @last_shot else return resting
  raced = shot.swimmers.map(swimmer => replay.pose(swimmer, shot, @shot_seconds))
  if @phase != :diving { return raced }
  List.filled_by(raced.size, i => raced[i].toward(resting[i], @distortion()))
}
