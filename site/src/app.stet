// The page's frame.
import icons { Icon }
import widgets/tooltips
import ./controls { Controls }
import ./game
import ./help { Help }
import ./keys
import ./panel { Note, Tally }
import ./results { PoolPicker }
import ./rules/pools
import ./sound
import ./stage { Stage }

type Overlay = picker | help

var overlay: Overlay? = none

fn close_overlay() {
  @overlay = none
  await next_draw()
  Window.focus("go")
}

view Page() {
  <div class="game" on.keydown={keys.press(event)}>
    <TopBar/>
    <main>
      <Stage/>
      <section class="panel" aria-labelledby="pool-name">
        <hgroup>
          if game.venue is :numbered(number) { <p>"Pool {number + 1} of {pools.all.size}"</p> }
          <h2 id="pool-name">{game.play.shown.pool.name}</h2>
        </hgroup>
        <Tally/>
        <Note/>
        <Controls/>
      </section>
    </main>
    if @overlay == :picker { <PoolPicker on.close={await close_overlay()}/> }
    if @overlay == :help { <Help on.close={await close_overlay()}/> }
    <tooltips.Tooltips/>
  </div>
}

view TopBar() {
  live sound_label = if sound.is_muted { "Turn sound on" } else { "Turn sound off" }

  <header on.keydown={keys.press_in_buttons(event)}>
    <h1>"The Archerfish's Supper"</h1>
    <button class="ghost" aria-label="Pools" on.click={@overlay = :picker}>
      <Icon name={icons.map}/>
      <span class="wide-only">"Pools"</span>
    </button>
    <button class="ghost" aria-label="How to play" on.click={@overlay = :help}>
      <Icon name={icons.circle_help}/>
      <span class="wide-only">"How to play"</span>
    </button>
    <button
      class="ghost icon"
      aria-label={@sound_label}
      data-tip={@sound_label}
      on.click={
        sound.toggle()
        keys.focus_main_button()
      }
    >
      <Icon name={if sound.is_muted { icons.volume_x } else { icons.volume_2 }}/>
    </button>
  </header>
}
