import ./controls { Controls }
import ./game
import ./stage { Stage }

view Page() {
  <main>
    <Stage/>
    <Controls/>
    <button class="primary" on.click={game.go_on()}>
      if game.play.phase == :aiming { "Spit" } else { "Dive again" }
    </button>
  </main>
}
