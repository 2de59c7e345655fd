import ./insect { Insect }
import ./pool { Rival }
import ./samples { fall_of, first_shot, pool_with }
import ./wood { Wood }

// A spider, whose grip is 80 mN, with Pip waiting a little to its right.
const spider = Perch { insect: :spider, x: 0, y: 280 }
const test_pool: Pool = pool_with([spider], rivals: [Rival { fish: :pip, post: :waits_at(250) }])

fn outcome_of(aim: Aim) -> Outcome { first_shot(test_pool, aim).outcome }

test "a push that only equals the grip isn't enough, and one more millinewton is" {
  // The jet meets the spider after 250 mm, with four fifths of its push.
  expect outcome_of(Aim { strength: 50 }) == :held(spider, 80)
  expect outcome_of(Aim { strength: 51 }) is :fell(Fall { push: 81, splash: 0, .. })
}

test "a jet that goes wide is missed or blocked" {
  expect outcome_of(Aim { position: 20, strength: 10 }) == :missed
  expect outcome_of(Aim { angle: 60 }) == :blocked
}

test "the side that you shoot from decides who eats" {
  toward_pip = fall_of(first_shot(test_pool, Aim { position: -15, angle: 21, strength: 70 }))
  away = fall_of(first_shot(test_pool, Aim { position: 15, angle: -21, strength: 70 }))
  expect toward_pip.splash > 100 and toward_pip.eater.fish == :pip
  expect away.splash == -toward_pip.splash and away.eater.fish == :you
}

test "a follower keeps its distance from you" {
  followed = Pool { ..test_pool, rivals: [Rival { fish: :sly, post: :follows(-150) }] }
  expect Shot(Aim { position: 30 }, followed, [spider]).swimmers.map(it => it.x) == [300, 150]
}

test "an insect that's only just knocked off drops close to its leaf" {
  // The jet comes some 277 mm, which leaves 1 to spare. The spider sets off at 98 mm a second, of
  // which a third is sideways, and falls for a second.
  aim = Aim { position: -15, angle: 21, strength: 52 }
  expect outcome_of(aim) is :fell(fall) and fall.push == 81 and 20 < fall.splash < 40
}

test "a pool's bough turns the insect aside, and the race is for where it then lands" {
  // This slopes down toward Pip, and is above the jet but under the spider's way down.
  slope = Wood { from: at(-10.0, 190.0), to: at(120.0, 150.0), radius: 15.0 }
  aim = Aim { position: -15, angle: 21, strength: 52 }
  expect outcome_of(aim) is :fell(fall) and fall.eater.fish == :you
  shot = Shot(aim, Pool { ..test_pool, boughs: [slope] }, [spider])
  expect shot.outcome is :fell(fall) and fall.splash > 150 and fall.eater.fish == :pip
}

test "an insect flies the way that the jet was going when it struck, and not the way it was aimed" {
  // The jet leaves at 60° from the vertical, and has drooped to 82° by the time that it strikes.
  moth = Perch { insect: :moth, x: 434, y: 266 }
  shot = Shot(Aim { position: -48, angle: 60, strength: 25 }, test_pool, [moth])
  expect (fall_of(shot).tumble.path[1] - moth.place()).lean().is_near(84.0, 3.0)
}

const wary_spider = Perch { ..spider, is_wary: true }

test "a wary insect is braced from under 20 cm to its side, and not from exactly 20" {
  expect [-21, -20, -19, 0, 19, 20].map(position => wary_spider.grip(position))
    == [80, 80, 200, 200, 200, 80]
  expect [-20, -19, 20, 21].map(position => Perch { ..wary_spider, x: 1 }.stance(position))
    == [:wary, :braced, :braced, :wary]
  expect spider.stance(0) == :ordinary and spider.grip(0) == 80
}

test "a braced insect holds on against the hardest push there is" {
  // It's so low that the jet has lost nothing.
  low = Perch { insect: each(Insect.all), x: 0, y: 10, is_wary: true }
  expect Shot(Aim { strength: 100 }, test_pool, [low]).outcome is :held(_, 198..=200)
}

test "a wary insect that isn't braced falls just as an ordinary one does" {
  aim = Aim { position: -20, angle: 28, strength: 70 }
  ordinary = fall_of(first_shot(test_pool, aim))
  expect Shot(aim, test_pool, [wary_spider]).outcome
    == :fell(Fall { ..ordinary, perch: wary_spider })
  expect Shot(Aim { ..aim, position: -19 }, test_pool, [wary_spider]).outcome is :held(_, _)
}
