import ./jet { Position }
import ./vector { Vector, at }

// A grip is in millinewtons, like the jet's push. An insect that's knocked off flies faster by
// `kick` for each millinewton that the push had to spare, and loses `drag` of its speed a second.
pub table Insect | label: Str | grip: Int | radius: F64 | kick: F64 | drag: F64 {
  fly            | "fly"      | 30        | 26.0        | 7.0       | 0.5
  firefly        | "firefly"  | 40        | 20.0        | 8.0       | 0.5
  moth           | "moth"     | 20        | 32.0        | 6.0       | 2.2
  cricket        | "cricket"  | 60        | 28.0        | 10.0      | 0.3
  spider         | "spider"   | 80        | 25.0        | 8.0       | 0.6
  beetle         | "beetle"   | 110       | 28.0        | 9.0       | 0.1
}

// An insect on its leaf.
pub data Perch { insect: Insect, x: Int, y: Int, is_wary: Bool = false }

pub fn Perch.place(self) -> Vector { at(F64(@x), F64(@y)) }

// A wary insect braces itself while you're less than so many centimeters to its left or right.
pub const bracing_distance = 20
pub const braced_grip = 200

pub type Stance = ordinary | wary | braced

pub fn Perch.stance(self, position: Position) -> Stance {
  claim (result == :ordinary) == not @is_wary
  claim (result == :braced) == (@is_wary and @x - 200 < position * 10 < @x + 200)

  if not @is_wary { return :ordinary }
  (left, right) = (position - bracing_distance, position + bracing_distance)
  if left * 10 < @x < right * 10 { :braced } else { :wary }
}

// The grip that a jet meets if you spit from `position`.
pub fn Perch.grip(self, position: Position) -> Int {
  claim result == if @stance(position) == :braced { 200 } else { @insect.grip }

  if @stance(position) == :braced { braced_grip } else { @insect.grip }
}
