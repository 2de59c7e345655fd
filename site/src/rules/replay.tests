import ./samples { first_shot, pool_named }

fn heard(aim: Aim) -> List<Cue> {
  shot = first_shot(pool_named("First Bite"), aim)
  var all = List<Cue>()
  for frame in 0..500 {
    all.extend(cues(shot, F64(frame) / 50.0, F64(frame + 1) / 50.0))
  }

  all
}

test "each thing that happens is heard once, in order" {
  expect heard(Aim { position: 4, strength: 30 }) == [:spit, :knock, :splash, :eaten]
  expect heard(Aim { position: -48, angle: 57, strength: 60 }) == [:spit, :knock, :splash, :stolen]
  expect heard(Aim { position: 33, strength: 15 }) == [:spit, :thud]
  expect heard(Aim { position: -15 }) == [:spit]
}

test "a fish is seen to wait out its reaction time, and then to swim at its own speed" {
  shot = first_shot(pool_named("First Bite"), Aim { position: -48, angle: 57, strength: 60 })

  // Moss sets off after 1.3 s at 180 mm a second, and an eye goes a little slower than the lips.
  moss = shot.swimmers[1]
  swum = [1.29, 2.3].map(seconds => {
    pose(moss, shot, impact(shot) + seconds).eye.distance_to(moss.place())
  })

  expect swum[0] == 0.0 and 165.0 < swum[1] < 180.0
}
