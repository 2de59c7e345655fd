import ./insect { Insect }
import ./jet { Position }
import ./samples { pool_named }
import ./shot { Shot }
import ./vector { at }
import ./wood { Wood }

fn expect_every_fall_to_be_tried(stand: Stand) {
  pool = pool_named("First Bite")
  falls = List
    .filled_by(131, i => i - 65)
    .filter(angle => Shot(stand.aim(angle), pool, [stand.perch]).outcome is :fell(_))
  tried = angles_to_try(stand)
  expect falls.all(angle => tried.has(angle))
  expect falls.is_empty() or stands_at(stand.perch).has(stand)
}

type LeafX = Int where -640 <= it <= 640
type LeafY = Int where 50 <= it <= 830

test "no shot that fells an insect is left out" (
  insect: Insect,
  x: LeafX,
  y: LeafY,
  is_wary: Bool,
  position: Position,
) {
  perch = Perch { insect, x, y, is_wary }
  for strength in 10..=100 by 9 {
    expect_every_fall_to_be_tried(Stand { perch, position, strength })
  }
}

test "nor is a lob, which fells an insect on its way back down" {
  moth = Perch { insect: :moth, x: 600, y: 200 }
  stand = Stand { perch: moth, position: -48, strength: 20 }
  lob = stand.aim(61)
  shot = Shot(lob, pool_named("First Bite"), [moth])
  expect shot.outcome is :fell(_) and lob.jet_velocity(shot.flight.seconds()).y < 0.0
  expect_every_fall_to_be_tried(stand)
}

test "it says that there's no way only if it has tried every shot" {
  roof = Wood { from: at(-690.0, 100.0), to: at(690.0, 100.0), radius: 15.0 }
  pool = Pool { ..pool_named("First Bite"), boughs: [roof] }
  moths = [-200, 200].map(x => Perch { insect: :moth, x, y: 300 })
  beetles = [-200, 200].map(x => Perch { insect: :beetle, x, y: 300 })
  expect hint(pool, moths[..1]) == :no_way and hint(pool, beetles) == :no_way
  expect hint(pool, moths) == :none_found
}
