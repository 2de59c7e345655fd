fn you(x: Across) -> Swimmer { Swimmer { fish: :you, x } }

test "a fish arrives after its reaction and its swim" {
  // 120 across and 90 up is 150 mm, which takes 454.5 ms at 330 mm a second.
  expect you(0).arrival_ms(120) == 1255
  expect you(0).arrival_ms(-120) == 1255

  // 150 across and 200 up is 250 mm, which takes 357.1 ms at 700 mm a second.
  expect Swimmer { fish: :duchess, x: 50 }.arrival_ms(200) == 1708
}

test "Pip wins a short race from the same spot, and loses a long one" {
  swimmers = [you(0), Swimmer { fish: :pip, x: 0 }]
  expect winner(swimmers, 100).fish == :pip
  expect winner(swimmers, 600).fish == :you
}

test "Duchess loses a short race from the same spot, and wins a long one" {
  swimmers = [you(0), Swimmer { fish: :duchess, x: 0 }]
  expect winner(swimmers, 100).fish == :you
  expect winner(swimmers, 600).fish == :duchess
}

test "a dead heat feeds only the fish that's listed first" {
  left = Swimmer { fish: :pip, x: -100 }
  right = Swimmer { fish: :pip, x: 100 }
  expect winner([left, right], 0) == left
  expect winner([right, left], 0) == right
}

test "a fish that's alone has the whole surface" {
  expect territories([you(0)]) == [Territory { fish: :you, from: -700, to: 700 }]
}

test "each spot is in one territory, which is the winner's" (
  x: Across,
  rivals: (Swimmer, Swimmer),
  splash: Across,
) {
  swimmers = [you(x), rivals.0, rivals.1]
  owners = territories(swimmers).filter(area => area.from <= splash <= area.to)
  expect owners.map(area => area.fish) == [winner(swimmers, splash).fish]
}
