import ./insect { Insect }
import ./jet { Position, Strength }
import ./samples { pool_named }
import ./shot { Shot }
import ./vector { at }
import ./wood { Wood }

fn expect_every_fall_to_be_tried(perch: Perch, position: Position, strength: Strength) {
  pool = pool_named("First Bite")
  from = Aim { position, strength }
  falls = List
    .filled_by(131, i => Aim { ..from, angle: i - 65 })
    .filter(aim => Shot(aim, pool, [perch]).outcome is :fell(_))
  near = near_aims(from, perch)
  expect falls.all(aim => near.has(aim))
  expect falls.is_empty() or prospects_of(perch).has(Prospect { perch, from })
}

type LeafX = Int where -640 <= it <= 640
type LeafY = Int where 50 <= it <= 830

test "no shot that fells an insect is left out" (
  insect: Insect,
  x: LeafX,
  y: LeafY,
  is_wary: Bool,
  position: Position,
) {
  for strength in 10..=100 by 9 {
    expect_every_fall_to_be_tried(Perch { insect, x, y, is_wary }, position, strength)
  }
}

test "nor is a lob, which fells an insect on its way back down" {
  moth = Perch { insect: :moth, x: 600, y: 200 }
  lob = Aim { position: -48, angle: 61, strength: 20 }
  shot = Shot(lob, pool_named("First Bite"), [moth])
  expect shot.outcome is :fell(_) and lob.jet_velocity(shot.flight.seconds()).y < 0.0
  expect_every_fall_to_be_tried(moth, lob.position, lob.strength)
}

test "it says that there's no way only if it has tried every shot" {
  roof = Wood { from: at(-690.0, 100.0), to: at(690.0, 100.0), radius: 15.0 }
  pool = Pool { ..pool_named("First Bite"), boughs: [roof] }
  moths = [-200, 200].map(x => Perch { insect: :moth, x, y: 300 })
  beetles = [-200, 200].map(x => Perch { insect: :beetle, x, y: 300 })
  expect search(pool, moths[..1]) == :no_way and search(pool, beetles) == :no_way
  expect search(pool, moths) == :none_found
}
