import ./insect { Perch }
import ./jet { Position }
import ./race { Across, Fish, Swimmer }
import ./wood { Wood }

pub type Light = afternoon | sunset | dusk | night

// A rival either waits at one spot, or keeps so many millimeters to the right of you.
pub type Offset = Int where -200 <= it <= 200
pub type Post = waits_at(Across) | follows(Offset)
pub data Rival { fish: Fish, post: Post } where fish != :you

// A level of the game.
pub data Pool {
  name: Text,
  advice: Text,
  light: Light,
  perches: List<Perch>,
  boughs: List<Wood> = [],
  rivals: List<Rival>,
  spare_spits: Size = 3,
}

// Where each fish is while you're at `position`. You're first, so a dead heat is yours.
pub fn Pool.swimmers(self, position: Position) -> List<Swimmer> {
  claim result.size == @rivals.size + 1 and result[0] == Swimmer { fish: :you, x: position * 10 }
  claim every i, rival in @rivals { result[i + 1].fish == rival.fish }
  claim every i, rival in @rivals {
    match rival.post {
      :waits_at(x) => result[i + 1].x == x
      :follows(offset) => result[i + 1].x - result[0].x == offset
    }
  }

  you = Swimmer { fish: :you, x: position * 10 }
  [you] + @rivals.map(rival => rival.swimmer(position))
}

fn Rival.swimmer(self, position: Position) -> Swimmer {
  match @post {
    :waits_at(x) => Swimmer { fish: @fish, x }
    :follows(offset) => Swimmer { fish: @fish, x: position * 10 + offset }
  }
}
