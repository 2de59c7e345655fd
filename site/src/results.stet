// The stars: those for the supper that has just ended, and the best for each pool.
import icons { Icon }
import widgets/dialog
import ./game
import ./rules/pools
import ./rules/supper { Stars }

table verdict(stars: Stars) -> (Str, Str) {
  0    => ("Still hungry", "Eat half of them for a star.")
  1    => ("A fair supper", "Eat them all for two stars.")
  2    => ("A feast", "Waste no spit for three stars.")
  else => ("A perfect supper", "Not a drop was wasted.")
}

pub view Ending() {
  live supper = game.play.shown

  <div class="ending" role="alert">
    (title, goal) = verdict(@supper.stars())
    <StarRow stars={@supper.stars()}/>
    <h3>{title}</h3>
    <p>"You ate {@supper.meals_of(:you)} of {@supper.pool.perches.size}. {goal}"</p>
  </div>
}

view StarRow(stars: Stars) {
  <span class="stars" role="img" aria-label={stars.with_noun("star", "stars")}>
    for i in 0..3 { <Icon name={icons.star} class.earned={i < stars}/> }
  </span>
}

pub view PoolPicker(on.close) {
  <dialog.Dialog class="picker" aria-label="Pools" on.close={on.close()}>
    <header>
      <h2>"Pools"</h2>
      <p class="muted total">"{game.earned.total()} of {pools.all.size * 3} stars"</p>
    </header>
    <Evening
      title="The first evening"
      from={0}
      to={pools.first_evening.size}
      on.visit={on.close()}
    />
    <Evening
      title="The second evening"
      from={pools.first_evening.size}
      to={pools.all.size}
      on.visit={on.close()}
    />
    <footer>
      <button
        on.click={
          game.visit(:random(:wild))
          on.close()
        }
      >
        <Icon name={icons.dices}/>"Find a wild pool"
      </button>
      <button
        on.click={
          game.visit(:random(:wary))
          on.close()
        }
      >
        <Icon name={icons.eye}/>"Find a wary pool"
      </button>
      <button on.click={on.close()}>"Close"</button>
    </footer>
  </dialog.Dialog>
}

view Evening(title: Str, from: Int, to: Int, on.visit) {
  <section class="evening" aria-label={title}>
    <h3>{title}</h3>
    <div class="pools">
      for number in from..to {
        pool = pools.all[number]
        <button
          class="plain {pool.light.name}"
          aria-current={game.venue == :numbered(number)}
          on.click={
            game.visit(:numbered(number))
            on.visit()
          }
        >
          // The inner span hugs the words, so a test can tell where they are.
          <span><span class="name">"{number + 1}. {pool.name}"</span></span>
          <StarRow stars={game.earned.stars(pool.name)}/>
        </button>
      }
    </div>
  </section>
}
