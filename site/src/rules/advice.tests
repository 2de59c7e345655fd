// The second evening's pools are as they're meant to be, and their advice is true.
import ./jet { Aim }
import ./look_ahead { sweeps_in }
import ./pools { first_evening, second_evening }
import ./samples { pool_named }
import ./shot { Fall }
import ./supper { Supper }

test "the second evening has six pools of three to five insects, all wary but one at most" {
  expect second_evening.size == 6 and Set.of(pools.all.map(pool => pool.name)).size == 15
  for pool in second_evening {
    expect 3 <= pool.perches.size <= 5 and pool.perches.count(it => not it.is_wary) <= 1
    expect pool.rivals_creep
  }

  later = second_evening[1..]
  expect later.any(pool => not pool.boughs.is_empty())
  expect later.any(pool => pool.perches.any(it => it.insect == :beetle))
  expect Set.of(later.flat_map(pool => pool.rivals.map(rival => rival.fish))).size == 4
}

test "nothing in the first evening is wary or creeps" {
  expect first_evening.all(pool => not pool.rivals_creep and not pool.perches.any(it => it.is_wary))
}

// A shot that feeds you, and the supper that it leaves.
data Win { aim: Aim, fall: Fall, supper: Supper }

// The wins among a spread of shots.
fn wins_in(supper: Supper) -> List<Win> {
  var wins = List<Win>()
  for sweep in sweeps_in(supper.pool, supper.perched) {
    for drop in sweep.drops {
      aim = sweep.stand.aim(drop.angle)
      var next = supper
      if next.spit(aim).outcome is :fell(fall) and fall.eater.fish == :you {
        wins.push(Win { aim, fall, supper: next })
      }
    }
  }

  wins
}

// Each order in which those shots can win all that's left, by the insects' numbers from the left.
fn orders_from(supper: Supper) -> List<Text> {
  var orders = Set<Text>(), tried = List<Supper>()
  if supper.is_over() { return [""] }
  for win in wins_in(supper) {
    // Only Pip's post is told apart, since Moss would have one for nearly every splash.
    if tried.any(it => it.perched == win.supper.perched and pip_in(it) == pip_in(win.supper)) {
      continue
    }

    tried.push(win.supper)
    number = supper.pool.perches.find(win.fall.perch) else panic("it's not in the pool")
    for rest in orders_from(win.supper) { orders.add("{number + 1}{rest}") }
  }

  orders.keys().sorted()
}

fn pip_in(supper: Supper) -> Int { supper.pool.swimmers(0)[1].x }

test "in The Lure, the moth can only be won last" {
  set_time_limit(120s)
  expect orders_from(Supper(pool_named("The Lure"))) == ["123", "213"]
}

test "in Close Enough, only a close, hard shot wins, and each beetle is won from just 20 cm" {
  set_time_limit(120s)
  var supper = Supper(pool_named("Close Enough"))
  for win in wins_in(supper) {
    expect (win.fall.perch.x - win.aim.position * 10).abs() < 300 and win.aim.strength > 80
  }

  for perch in copy supper.perched {
    win = wins_in(supper)
      .first_where(it => it.fall.perch == perch and (perch.x - it.aim.position * 10).abs() == 200)
    supper = (win else panic("it can't be won from there")).supper
  }

  expect supper.stars() == 3
}

test "in Special Delivery, the boughs bring the cricket and the spider back to the middle" {
  supper = Supper(pool_named("Special Delivery"))
  wins = wins_in(supper).filter(it => it.fall.perch.insect != :firefly)
  expect Set.of(wins.map(it => it.fall.perch)).size == 2
  for win in wins {
    expect any tenths in 0..60 {
      win.fall.tumble.scrambling_at(F64(tenths) / 10.0) is not none
    }

    expect win.fall.splash.abs() < 100 and win.aim.position.abs() < 40
  }
}

test "in To and Fro, each beetle has to follow the moth on the other side" {
  set_time_limit(120s)
  expect orders_from(Supper(pool_named("To and Fro"))) == ["1342", "4213"]
}

test "in The Procession, everything goes left, and the right firefly is won once the rest go by" {
  var supper = Supper(pool_named("The Procession"))
  expect wins_in(supper).all(win => win.aim.angle < 0 and win.fall.splash < win.aim.position * 10)
  for (position, angle, strength) in [(10, -25, 80), (25, -19, 60), (-5, -17, 20), (-20, -21, 30)] {
    _ = supper.spit(Aim { position, angle, strength })
  }

  expect supper.perched.map(it => it.x) == [200]
  expect supper.pool.swimmers(40)[1..4].all(rival => rival.x < 0)
  _ = supper.spit(Aim { position: 40, angle: -22, strength: 30 })
  expect supper.stars() == 3
}
