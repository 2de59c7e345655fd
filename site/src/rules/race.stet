// The race for a fallen insect. It's run in whole millimeters and milliseconds, so it's exact.
import ./vector { Vector, at }

// A fish sets off `reaction_ms` after the insect lets go, and swims `speed` millimeters a second.
// You're slow off the mark, since you've just spat.
pub table Fish | label: Str | reaction_ms: Int | speed: Int | depth: Int {
  you          | "You"      | 800              | 330        | 90
  moss         | "Moss"     | 1300             | 180        | 190
  pip          | "Pip"      | 150              | 190        | 130
  duchess      | "Duchess"  | 1350             | 700        | 200
  sly          | "Sly"      | 550              | 340        | 150
}

// Millimeters to the right of the pool's middle.
pub type Across = Int where -700 <= it <= 700

// A fish, and where it's waiting.
pub data Swimmer { fish: Fish, x: Across }

pub fn Swimmer.place(self) -> Vector { at(F64(@x), -F64(@fish.depth)) }

// Whether a fish that swims straight for the splash has had time to get there.
pub spec fn can_reach(swimmer: Swimmer, splash: Int, ms: Int) -> Bool {
  swum = (ms - swimmer.fish.reaction_ms) * swimmer.fish.speed
  across = (splash - swimmer.x) * 1000
  up = swimmer.fish.depth * 1000
  swum >= 0 and swum * swum >= across * across + up * up
}

pub fn Swimmer.arrival_ms(self, splash: Across) -> Int {
  claim every ms: Int { can_reach(self, splash, ms) == (ms >= result) }

  across = (splash - @x) * 1000
  up = @fish.depth * 1000
  microns = root_rounded_up(across * across + up * up)
  swim_ms = microns.ceil_div(@fish.speed)
  prove every ms: Int {
    can_reach(self, splash, ms) == ((ms - @fish.reaction_ms) * @fish.speed >= microns)
  }

  @fish.reaction_ms + swim_ms
}

fn root_rounded_up(square: Int) -> Int {
  require square > 0
  claim result > 0 and (result - 1) * (result - 1) < square <= result * result

  (square - 1).isqrt() + 1
}

// Whether no other fish can reach the splash before this one can.
pub spec fn is_first(swimmer: Swimmer, swimmers: [Swimmer], splash: Int) -> Bool {
  every other in swimmers {
    every ms: Int {
      if can_reach(other, splash, ms) { can_reach(swimmer, splash, ms) }
    }
  }
}

// Whether a fish is one of the swimmers and first to the splash, and no fish that's listed before
// it is there as soon.
pub spec fn wins(swimmer: Swimmer, swimmers: [Swimmer], splash: Int) -> Bool {
  is_first(swimmer, swimmers, splash) and any i in 0..swimmers.size {
    swimmers[i] == swimmer and every j in 0..i { not is_first(swimmers[j], swimmers, splash) }
  }
}

// A dead heat goes to the fish that's listed first.
pub fn winner(swimmers: [Swimmer], splash: Across) -> Swimmer {
  require not swimmers.is_empty()
  claim wins(result, swimmers, splash)

  first = swimmers.min_by(swimmer => swimmer.arrival_ms(splash)) else panic("there are no fish")
  prove can_reach(first, splash, first.arrival_ms(splash))
  first
}

// A stretch of the surface in which one fish would win.
pub data Territory { fish: Fish, from: Across, to: Across }

pub fn territories(swimmers: [Swimmer]) -> List<Territory> {
  require not swimmers.is_empty()

  // They run from one end of the surface to the other, with no gap and no overlap.
  claim result.first()?.from == -700 and result.last()?.to == 700
  claim every i in 1..result.size { result[i].from == result[i - 1].to + 1 }
  claim every area in result {
    area.from <= area.to
      and every x in area.from..=area.to { winner(swimmers, x).fish == area.fish }
  }

  var found = List<Territory>()
  for x in -700..=700 {
    fish = winner(swimmers, x).fish
    if found.last()?.fish == fish {
      found[found.size - 1].to = x
    } else {
      found.push(Territory { fish, from: x, to: x })
    }
  }

  found
}
