// The pools and the shots that tests start from.
import random { Rng }
import ./insect { Perch }
import ./jet { Aim }
import ./pool { Pool, Rival }
import ./pools
import ./shot { Fall, Shot }
import ./wood { Wood }

pub fn pool_named(name: Str) -> Pool {
  pools.all.first_where(pool => pool.name == name) else panic("there's no such pool")
}

// A pool that has only what a test puts in it.
pub fn pool_with(
  perches: [Perch],
  rivals: [Rival] = [],
  boughs: [Wood] = [],
  rivals_creep: Bool = false,
) -> Pool {
  Pool { name: "", advice: "", light: :dusk, perches, boughs, rivals, rivals_creep }
}

pub fn first_shot(pool: Pool, aim: Aim) -> Shot { Shot(aim, pool, pool.perches) }

pub fn fall_of(shot: Shot) -> Fall {
  :fell(fall) = shot.outcome else panic("it didn't fall")
  fall
}

pub fn random_aim(edit rng: Rng) -> Aim {
  Aim {}.nudged(rng.between(-48, 48), rng.between(-65, 65), rng.between(-40, 50))
}
