import widgets/dialog
import widgets/shortcuts
import ./keys

pub view Help(on.close) {
  <dialog.Dialog class="help" aria-label="How to play" on.close={on.close()}>
    <h2 tabindex="-1" autofocus>"How to play"</h2>
    <p>
      "You're the golden fish. Drag in the water to swim. Drag in the air to aim, and pull further for"
      " a stronger jet. Then spit."
    </p>
    <h3>"Nothing is where it looks"</h3>
    <p>
      "Light bends as it enters the water, so the whole sky is squeezed into a fan above you. The"
      " further to one side an insect is, the more it's lifted. Your jet isn't bent, though it"
      " does droop. Blue dots show where the last one went."
    </p>
    <h3>"Push has to beat grip"</h3>
    <p>
      "An insect falls only if the jet's push exceeds its grip, which is the number beside it. It"
      " flies the way that the jet was going, and further the more push there was to spare."
    </p>
    <h3>"Wood is solid"</h3>
    <p>
      "Wood stops jets. An insect that lands on top of a bough scrambles to its free end, and hops"
      " off. It bounces off any other wood."
    </p>
    <h3>"The first fish there eats"</h3>
    <p>
      "Everyone dashes for the splash, you included. The first fish there keeps the spot, even if"
      " it has to wait for the insect to land. The line along the surface has the color of the fish"
      " that would get there first, so drop your supper on the gold."
    </p>
    <h3>"Correct your last shot"</h3>
    <p>
      "From the dive until your next spit, “Last shot” in the panel reminds you of that shot's"
      " position, angle and strength, and of what came of it. It stays the same while you aim."
    </p>
    <h3>"Wary insects brace"</h3>
    <p>
      "In the second evening and in wary pools, an insect with staring eyes and a light tag is wary."
      " While you're less than 20 cm to the left or right of its true place, it's braced. Its tag"
      " then turns square and gives a grip of 200, which no push exceeds. That's judged from where"
      " you spit, so swim further to one side."
    </p>
    <h3>"Rivals creep"</h3>
    <p>
      "After every fall in those pools, whoever ate, each waiting rival moves its post 15 cm toward"
      " the splash, or to the splash if that's nearer. It races from there next time. Sly just"
      " follows you. A spit that fells nothing moves nobody, and Start over puts everyone back."
    </p>
    <h3>"Hints look ahead"</h3>
    <p>
      "A hint takes you to a good place and strength, and leaves the angle to you. Follow the hints"
      " from the start, and the right angles earn three stars. Ask again after each meal, since a"
      " hint is dropped when a rival's post moves. If it finds no way to win all that's left, it"
      " offers one insect. It tries finer shots before it gives up and suggests Start over."
    </p>
    <div class="wide-only">
      <h3>"Keys"</h3>
      <shortcuts.Sheet commands={keys.commands}/>
    </div>
    <footer><button class="primary" on.click={on.close()}>"Back to the water"</button></footer>
  </dialog.Dialog>
}
