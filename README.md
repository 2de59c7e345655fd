# The Archerfish's Supper

A game on a 2D canvas. You're an archerfish, and you knock insects off leaves with a jet of water.
But the surface bends light, so the sky is folded into a fan above you and the insects aren't where
they look. When you spit, the fan unfolds into the true scene, and every fish races for the splash.

There are nine pools, from afternoon to night, and then as many random ones as you like.

## Playing

| To | Pointer | Keys |
|-|-|-|
| Swim | Drag in the water | A and D |
| Aim | Drag in the air | ← and → |
| Set the strength | Drag further out, or nearer | ↑ and ↓ |
| Spit, and dive again | The main button | Space |
| Be taken to a good spot | Hint | H |

The sliders do the same. Aim below what you see. An insect flies the way that the jet was going, and
further the more push there was to spare. The line along the surface has the color of the fish that
would be first to a splash there, and yours is gold.

Eating half of a pool's insects earns a star, eating all of them earns two, and doing that without a
wasted spit earns three. The browser keeps your best stars for the nine pools, but not a supper
that's half eaten.

## Running it

It's written in Stet, whose pages are experimental. This one has only been tried in Chromium. It
needs Node 22.15 or later, and its page tests need Chromium.

    stet run --watch    # serves it at http://127.0.0.1:8080
    stet test
    stet prove
    stet release        # writes the site to site/dist

## Where the brief is silent

- Refraction fixes the direction of an image, but not its distance. Here it's drawn as far away as
  its light has come.
- The fish spits with its lips at the surface, so the jet isn't bent. Gravity pulls it down, and its
  push halves over the first meter. Wood stops it, and leaves don't.
- "The first that can reach it" is the first to get to where the insect will land, even if that fish
  then has to wait. Each has its own reaction time and speed, and your fish dashes by itself.
- The race is timed to the millisecond. A dead heat is yours, or else goes to the rival that the
  pool lists first.
- An insect that's still bouncing after four seconds slips through the boughs, so every one lands.
- Hints cost nothing, and no pool is locked.

## The rules, and how they're kept

**Apparent positions always follow one law of refraction** (rules/optics.stet).
- Proved: the light from a point in the air is taken to cross the surface within a micron of where
  Snell's law holds, with an index of 4/3. The image lies on the straight line from the eye through
  that crossing. Whatever is under the water is seen where it is.
- Only tested: how far along that line the image is, and that the canvas draws things there.

**An insect falls only if the jet's push exceeds its grip** (rules/shot.stet, rules/supper.stet).
- Proved: an insect that's struck falls if the push is greater than its grip, and holds on if it's
  equal or less. A spit that fells nothing leaves every insect where it was.
- Only tested: what the jet strikes, how hard, and where the insect tumbles to.

**Each fallen insect feeds exactly one fish, the first that can reach it** (rules/race.stet,
rules/supper.stet).
- Proved: a fall adds one meal, for one of the fish in the pool. No other fish could have reached
  the splash in fewer milliseconds, and a dead heat is yours. Every insect is either on its leaf or
  in one meal, so none is lost or eaten twice.
- Only tested: that the animation, the score, the race times and the line along the surface show
  that result.

**You only aim in the fish's view** (rules/play.stet).
- Proved: the aim can't be changed, and a spit does nothing, unless the view is fully distorted.
- Only tested: that the true places aren't drawn or described while you aim.

It's also proved that recording a supper never lowers a pool's saved stars.

Tests show that each of the nine pools can be won with three stars. A random pool's insects are only
kept once a winning shot has been found for each. Page tests play by pointer, touch, keys and
sliders, and read back the words and some of the canvas's pixels. Which sounds are cued is tested,
but not how they sound.

## The code

It's all in site/src.

- rules/ has the physics, the pools and the turn of play. It has no vars or views.
- paint/ draws on the canvas. Whatever is above the water goes through paint/lens.stet.
- game.stet has the state, and the other files beside it are the views, the keys and the sound.

The page uses Stet's look, icons, dialogs, tooltips and shortcuts. It leaves out extra/data_table,
since the race's result is a bar chart in a fixed order. It leaves out extra/gestures, since nothing
pans or zooms, and toasts, since a shot's report has to stay until you dive.
