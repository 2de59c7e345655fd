import ../rules/insect { Perch }
import ../rules/pools

fn is_always_in_sight(perch: Perch) -> Bool {
  [-480.0, 0.0, 480.0].all(eye_x => {
    image = Lens { eye_x, distortion: 1.0 }.see(perch.place())
    image.x.abs() < 670.0 and image.y < top - 30.0
  })
}

test "every insect is on the canvas, from either end of the pool" {
  for pool in pools.all {
    for perch in pool.perches { expect is_always_in_sight(perch) }
  }
}

test "so is the highest and furthest insect that a wild pool can have" {
  expect is_always_in_sight(Perch { insect: :moth, x: each(-400, 400), y: 480 })
}
