// What the tests ask of a fall.
import ./insect { Insect }
import ./tumble { Tumble }
import ./vector { Vector }
import ./wood { Wood, trunks }

// How far a point is from the bark. It owes nothing to the game's own measure of wood.
fn gap(point: Vector, piece: Wood) -> F64 {
  (along, out) = (piece.to - piece.from, point - piece.from)
  to_middle_line = if along.dot(out) > 0.0 and along.dot(point - piece.to) < 0.0 {
    (along.x * out.y - along.y * out.x).abs() / along.length()
  } else {
    min(point.distance_to(piece.from), point.distance_to(piece.to))
  }

  to_middle_line - piece.radius
}

// The insect's body, which is half as wide as its legs and wings, stays out of the wood. Between
// two steps it may cut a corner by under a millimeter.
pub fn expect_solid_wood(tumble: Tumble, insect: Insect, boughs: [Wood]) {
  woods = boughs + trunks
  var at_steps = 1e9, between_steps = 1e9
  for i in 1..tumble.path.size {
    (from, to) = (tumble.path[i - 1], tumble.path[i])
    expect from.distance_to(to) < 15.0
    for piece in woods {
      at_steps = min(at_steps, gap(to, piece))
      between_steps = min(between_steps, gap(from.toward(to, 0.5), piece))
    }
  }

  expect at_steps > insect.radius / 2.0 - 1e-6
  expect between_steps > insect.radius / 2.0 - 1.0
  expect tumble.splash().y == 0.0 and tumble.seconds() <= 6.0
}

// It covers some ground in every quarter of a second, even at the top of its flight.
pub fn expect_never_stuck(tumble: Tumble) {
  var way: List<F64> = [0.0]
  for i in 1..tumble.path.size {
    way.push(way[i - 1] + tumble.path[i - 1].distance_to(tumble.path[i]))
    if i >= 30 { expect way[i] - way[i - 30] > 5.0 }
  }
}
