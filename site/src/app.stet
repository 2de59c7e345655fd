// The page's frame.
import ./controls { Controls }
import ./game
import ./panel { Note, Tally }
import ./rules/pools
import ./stage { Stage }

view Page() {
  <div class="game dark">
    <header>
      <h1>"The Archerfish's Supper"</h1>
    </header>
    <main>
      <Stage/>
      <section class="panel" aria-labelledby="pool-name">
        <hgroup>
          <p>"Pool {game.pool_number + 1} of {pools.all.size}"</p>
          <h2 id="pool-name">{game.play.shown.pool.name}</h2>
        </hgroup>
        <Tally/>
        <Note/>
        <Controls/>
      </section>
    </main>
  </div>
}
