import ./vector { Vector, at }

// A grip is in millinewtons, like the jet's push. An insect that's knocked off flies faster by
// `kick` for each millinewton that the push had to spare, and loses `drag` of its speed a second.
pub table Insect | label: Str | grip: Int | radius: F64 | kick: F64 | drag: F64 {
  fly            | "fly"      | 30        | 26.0        | 7.0       | 0.5
  firefly        | "firefly"  | 40        | 20.0        | 8.0       | 0.5
  moth           | "moth"     | 20        | 32.0        | 6.0       | 2.2
  cricket        | "cricket"  | 60        | 28.0        | 10.0      | 0.3
  spider         | "spider"   | 80        | 25.0        | 8.0       | 0.6
  beetle         | "beetle"   | 110       | 28.0        | 9.0       | 0.1
}

// An insect on its leaf.
pub data Perch { insect: Insect, x: Int, y: Int }

pub fn Perch.place(self) -> Vector { at(F64(@x), F64(@y)) }
