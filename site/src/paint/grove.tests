import test_tabs { TestColor }
import ../pixels { colors_at, colors_now, image_of }
import ../player { open_game, open_pool, set_aim, shoot, visit_pool }

with test_tabs

fn is_bark(color: TestColor) -> Bool { 160 > color.r > color.g > color.b }
fn is_leaf(color: TestColor) -> Bool { color.g > color.r + 30 and color.g > color.b + 50 }

// These are on the middle lines of The Low Bough's two boughs, and of the trunks.
const in_wood = [
  at(-490.0, 162.0), at(-340.0, 186.0), at(-200.0, 208.4),
  at(495.0, 190.0), at(310.0, 228.0),
  at(-680.0, 290.0), at(680.0, 290.0),
]

test "wood is drawn only at its image while you aim, and at its place after a spit" {
  set_time_limit(120s)
  tab = open_pool("The Low Bough")
  for position in [0, 10] {
    set_aim(tab, position, 0, 10)
    expect colors_at(tab, in_wood.map(place => image_of(place, position))).all(is_bark)
    expect not colors_now(tab, in_wood).any(is_bark)
  }

  shoot(tab, 10, 0, 10)
  expect colors_at(tab, in_wood).all(is_bark)
  expect not colors_now(tab, in_wood.map(place => image_of(place, 10))).any(is_bark)
}

test "an insect's leaf is drawn at its image, and doesn't give the true place away" {
  // This is on the leaf, below the fly.
  place = at(-303.0, 262.0)
  tab = open_game()
  expect colors_at(tab, [image_of(place, 0), place]).map(is_leaf) == [true, false]
  shoot(tab, 0, 20, 50)
  expect colors_at(tab, [image_of(place, 0), place]).map(is_leaf) == [false, true]
}

// The mirror is a dark teal, in which the fish and their reflections are the only things that move.
fn is_mirror(color: TestColor) -> Bool { color.r < 30 and color.g < 100 and color.g <= color.b }

test "nothing of the air shows outside the fan, though that's where much of it really is" {
  set_time_limit(120s)
  tab = open_pool("The Low Bough")
  set_aim(tab, -48, 0, 50)

  // The first row goes through the sprigs, the second through a fly, and the third through its
  // vine.
  rows = [(262.0, 12), (420.0, 12), (510.0, 3)].flat_map(((y, gap)) => {
    List.filled_by(150 / gap, i => at(280.0 + F64(i * gap), y))
  })

  expect colors_at(tab, rows + [at(680.0, 600.0), at(680.0, 750.0)]).all(is_mirror)
}

test "no mark on a stump's bark runs out of the fan to where the stump really stands" {
  set_time_limit(120s)

  // Both pools are at dusk, and only The Thicket has a stump, whose foot is at x = -50.
  row = List.filled_by(40, i => at(F64(i - 60), 30.0))
  tab = open_game()
  var mirrors = List<List<TestColor>>()
  for name in ["Off the Trunk", "The Thicket"] {
    visit_pool(tab, name)
    set_aim(tab, 48, 0, 50)
    mirrors.push(colors_at(tab, row))
  }

  expect mirrors[0] == mirrors[1]
}
