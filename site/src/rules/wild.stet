// Pools that are made up by chance, for when the evenings are done.
import random { Rng }
import ./coarse_search
import ./insect { Insect, Perch }
import ./look_ahead
import ./pool { Light, Pool, Rival }
import ./race { Fish }
import ./vector { at }
import ./wood { Wood, bank }

pub type Kind = wild | wary

table name_and_advice(kind: Kind) -> (Str, Str) {
  :wild => ("Wild Water", "Nobody has fished here before, but there's a way to win every insect.")
  :wary => (
    "Wary Water",
    "Every insect is watching you, and the rivals creep. But there's a way to win them all.",
  )
}

const insect_count = 4

// How many insects chance proposes for one pool.
const proposals = 30

// An insect has to be winnable at this many angles, from some place and at some strength.
const least_leeway = 4

// A seed's pool depends on the order in which things are drawn.
pub fn grow(kind: Kind, seed: Int) -> Pool {
  var rng = random.new(seed)
  loop {
    if attempt(kind, edit rng) is some(pool) { return pool }
  }
}

fn attempt(kind: Kind, edit rng: Rng) -> Pool? {
  (name, advice) = name_and_advice(kind)
  bare = Pool {
    name,
    advice,
    light: try rng.choice(Light.all),
    perches: [],
    boughs: [-1.0, 1.0].map(side => random_bough(edit rng, side)),
    rivals: [],
    rivals_creep: kind == :wary,
  }

  match kind {
    :wild => stock_wild(bare, edit rng)
    :wary => stock_wary(bare, edit rng)
  }
}

// Chance proposes each insect, and a search decides whether it's fair.
fn stock_wild(take pool: Pool, edit rng: Rng) -> Pool? {
  pool.rivals = random_rivals(edit rng)
  for _ in 0..proposals {
    perch = try random_perch(edit rng)
    if not has_room(perch, pool) { continue }
    perches = pool.perches + [perch]
    if perches.reversed().all(it => is_fair(it, pool, perches)) { pool.perches = perches }
    if pool.perches.size == insect_count { return pool }
  }

  none
}

// Here one meal changes the next, so the look ahead decides whether the whole supper is fair.
fn stock_wary(take pool: Pool, edit rng: Rng) -> Pool? {
  for _ in 0..proposals {
    perch = Perch { ..try random_perch(edit rng), is_wary: true }
    if pool.perches.size < insect_count and has_room(perch, pool) { pool.perches.push(perch) }
  }

  if pool.perches.size < insect_count { return none }

  // Finding where the insects land is the slow part, so several pairs of rivals get a try.
  sweeps = look_ahead.sweeps_in(pool, pool.perches)
  for _ in 0..5 {
    pool.rivals = random_rivals(edit rng)
    if look_ahead.has_sure_way(sweeps, pool) { return pool }
  }

  none
}

fn random_perch(edit rng: Rng) -> Perch? {
  Perch { insect: try rng.choice(Insect.all), x: rng.between(-400, 400), y: rng.between(280, 480) }
}

fn has_room(perch: Perch, pool: Pool) -> Bool {
  pool.perches.all(other => (other.x - perch.x).abs() >= 140)
    and not pool.boughs.any(bough => bough.touches(perch.place(), 80.0))
}

fn is_fair(perch: Perch, pool: Pool, perches: [Perch]) -> Bool {
  coarse_search.has_leeway(least_leeway, perch, pool, perches)
}

// It slopes down to the middle or to its trunk, and leaves room for an insect to hop off its tip.
fn random_bough(edit rng: Rng, side: F64) -> Wood {
  tip = at(side * F64(rng.between(130, 420)), F64(rng.between(170, 240)))
  rise = if rng.chance(0.5) { 130.0 } else { -110.0 }
  Wood { from: at(side * bank, tip.y + rise), to: tip, radius: 15.0 }
}

fn random_rivals(edit rng: Rng) -> List<Rival> {
  var rivals = List<Rival>()
  for i, fish in rng.sample([Fish.moss, :pip, :duchess, :sly], 2) {
    side = if i == 0 { -1 } else { 1 }
    rivals.push(
      if fish == :sly {
        Rival { fish, post: :follows(side * rng.between(110, 190)) }
      } else {
        Rival { fish, post: :waits_at(side * rng.between(100, 520)) }
      }
    )
  }

  rivals
}
