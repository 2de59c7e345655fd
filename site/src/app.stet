// The page's frame.
import icons { Icon }
import widgets/tooltips
import ./controls { Controls }
import ./game
import ./keys
import ./panel { Note, Tally }
import ./results { PoolPicker }
import ./rules/pools
import ./stage { Stage }

view Page() {
  var is_picking = false

  fn close_dialog() {
    @is_picking = false
    await next_draw()
    keys.focus_main_button()
  }

  <div class="game dark" on.keydown={keys.press(event)}>
    <header on.keydown={keys.press_in_buttons(event)}>
      <h1>"The Archerfish's Supper"</h1>
      <button class="ghost" on.click={@is_picking = true}><Icon name={icons.map}/>"Pools"</button>
    </header>
    <main>
      <Stage/>
      <section class="panel" aria-labelledby="pool-name">
        <hgroup>
          if game.pool_number is some(number) { <p>"Pool {number + 1} of {pools.all.size}"</p> }
          <h2 id="pool-name">{game.play.shown.pool.name}</h2>
        </hgroup>
        <Tally/>
        <Note/>
        <Controls/>
      </section>
    </main>
    if @is_picking { <PoolPicker on.close={await close_dialog()}/> }
    <tooltips.Tooltips/>
  </div>
}
