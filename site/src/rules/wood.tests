type Near = Int where -60 <= it <= 60
type Spot = (Near, Near)
type Margin = Int where 0 <= it <= 16

fn place_of(spot: Spot) -> Vector { at(F64(spot.0), F64(spot.1)) }

test "a bough has flat sides and round ends" {
  bough = Wood { from: at(100.0, 50.0), to: at(0.0, 50.0), radius: 10.0 }
  expect bough.touches(at(40.0, 59.0), 0.0) and not bough.touches(at(40.0, 61.0), 0.0)
  expect bough.touches(at(-9.0, 50.0), 0.0) and not bough.touches(at(-8.0, 58.0), 0.0)
  expect bough.touches(at(114.0, 50.0), 5.0) and not bough.touches(at(116.0, 50.0), 5.0)
}

test "wood touches what a row of discs along it would" (from: Spot, to: Spot, margin: Margin) {
  if from == to { return }
  bough = Wood { from: place_of(from), to: place_of(to), radius: 15.0 }
  centers = List.filled_by(201, i => bough.from.toward(bough.to, F64(i) / 200.0))
  for x in -90..=90 by 15 {
    for y in -90..=90 by 15 {
      point = at(F64(x), F64(y))
      reach = 15.0 + F64(margin)
      if bough.touches(point, F64(margin)) {
        expect centers.any(center => center.distance_to(point) < reach + 0.01)
      } else {
        expect centers.all(center => center.distance_to(point) > reach - 0.01)
      }
    }
  }
}
