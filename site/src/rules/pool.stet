import ./insect { Perch }
import ./jet { Position }
import ./race { Across, Fish, Swimmer }
import ./wood { Wood }

pub type Light = afternoon | sunset | dusk | night

// A rival either waits at one spot, or keeps so many millimeters to the right of you.
pub type Offset = Int where -200 <= it <= 200
pub type Post = waits_at(Across) | follows(Offset)
pub data Rival { fish: Fish, post: Post } where fish != :you

// How many millimeters a rival's post moves after a fall, in a pool whose rivals creep.
const creeping_distance = 150

pub fn Rival.crept_toward(self, splash: Across) -> Rival {
  claim has_crept(self, result, splash)

  :waits_at(x) = @post else return self
  Rival { ..self, post: :waits_at(splash.clamp(x - creeping_distance, x + creeping_distance)) }
}

// A post comes 15 cm nearer to the splash, or all the way, and never goes past it. A follower has
// no post to move.
spec fn has_crept(before: Rival, after: Rival, splash: Int) -> Bool {
  after.fish == before.fish and match before.post {
    :waits_at(from) => after.post is :waits_at(to)
      and (to - from).abs() == min((splash - from).abs(), 150)
      and min(from, splash) <= to <= max(from, splash)
    :follows(_) => after.post == before.post
  }
}

// A level of the game. One that `has_prompts` tells a beginner where to drag.
pub data Pool {
  name: Text,
  advice: Text,
  light: Light,
  perches: List<Perch>,
  boughs: List<Wood> = [],
  rivals: List<Rival>,
  rivals_creep: Bool = false,
  spare_spits: Size = 3,
  has_prompts: Bool = false,
}

pub fn Pool.react_to(edit self, splash: Across) {
  claim has_reacted(old self, self, splash)

  if @rivals_creep { @rivals = @rivals.map(rival => rival.crept_toward(splash)) }
}

// All that a fall changes in a pool is its rivals' posts, and only if they creep.
pub spec fn has_reacted(before: Pool, after: Pool, splash: Int) -> Bool {
  identical(after, Pool { ..before, rivals: after.rivals })
    and after.rivals.size == before.rivals.size
    and if before.rivals_creep {
      every i, rival in before.rivals { has_crept(rival, after.rivals[i], splash) }
    } else {
      identical(after.rivals, before.rivals)
    }
}

// Where each fish is while you're at `position`. You're first, so a dead heat is yours.
pub fn Pool.swimmers(self, position: Position) -> List<Swimmer> {
  claim result.size == @rivals.size + 1 and result[0] == Swimmer { fish: :you, x: position * 10 }
  claim every i, rival in @rivals { result[i + 1].fish == rival.fish }
  claim every i, rival in @rivals {
    match rival.post {
      :waits_at(x) => result[i + 1].x == x
      :follows(offset) => result[i + 1].x - result[0].x == offset
    }
  }

  you = Swimmer { fish: :you, x: position * 10 }
  [you] + @rivals.map(rival => rival.swimmer(position))
}

fn Rival.swimmer(self, position: Position) -> Swimmer {
  match @post {
    :waits_at(x) => Swimmer { fish: @fish, x }
    :follows(offset) => Swimmer { fish: @fish, x: position * 10 + offset }
  }
}
