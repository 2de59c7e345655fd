import ./pools

fn heard(aim: Aim) -> List<Cue> {
  pool = pools.all[0]
  shot = Shot(aim, pool, pool.perches)
  var all = List<Cue>()
  for frame in 0..500 {
    all.extend(cues(shot, F64(frame) / 50.0, F64(frame + 1) / 50.0))
  }

  all
}

test "each thing that happens is heard once, in order" {
  expect heard(Aim { position: 4, strength: 30 }) == [:spit, :knock, :splash, :eaten]
  expect heard(Aim { position: -48, angle: 57, strength: 60 }) == [:spit, :knock, :splash, :stolen]
  expect heard(Aim { position: 33, strength: 15 }) == [:spit, :thud]
  expect heard(Aim { position: -15 }) == [:spit]
}
