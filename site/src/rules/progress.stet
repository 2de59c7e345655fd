// The stars that the player has earned, which the browser keeps.
import json { Json }
import ./pools
import ./supper { Stars }

// These are kept by the pool's name, so that pools can be added or put in another order.
pub data Progress { best: Map<Text, Stars> = Map() }
pub Progress is Json

pub fn Progress.stars(self, name: Str) -> Stars { @best.get(name) else 0 }

// A worse supper never takes stars away.
pub fn Progress.record(edit self, name: Str, stars: Stars) {
  claim @stars(name) == max(stars, old @stars(name))
  claim every other: Text { other == name or @stars(other) == (old self).stars(other) }

  @best[name] = max(stars, @stars(name))
}

pub fn Progress.total(self) -> Int { pools.all.sum(pool => @stars(pool.name)) }

// The first pool that has no star, or else the first of all.
pub fn Progress.next_pool(self) -> Int {
  pools.all.find_where(pool => @stars(pool.name) == 0) else 0
}
