# The Archerfish's Supper

This is a game for the browser about aiming through water. You're an archerfish, and you knock
insects off leaves with a jet. The surface bends light, so the sky is folded into a fan above you
and the insects aren't where they look. When you spit, the fan unfolds into the true scene, and
every fish races for the splash.

## Starting it

The game is written in Stet, whose pages are experimental, and it needs Node 22.15 or later. Run
this, and open http://127.0.0.1:8080.

    stet run --watch

## A first shot

A new player begins in the pool called First Bite, where a moth sits almost overhead.

1. Press D twice, and ↓ ten times. The sliders read "4 cm right", "straight up" and "30%".
2. Press Space. The moth falls, and the panel gives this report:

       You ate the moth
       Your push of 43 broke its grip of 20, and the race was on.
       You   1.073 s
       Moss  2.612 s

3. Press Space again to dive. For an insect that isn't overhead, aim below what you see.

| To | Pointer | Keys |
|-|-|-|
| Swim | Drag in the water | A and D |
| Aim | Drag in the air | ← and → |
| Set the strength | Drag further out, or nearer | ↑ and ↓ |
| Spit, and dive again | The main button | Space |
| Be taken to a good spot | Hint | H |

The three sliders also swim, aim and set the strength.

## The rules

### What you see

You can aim and spit only in the fish's view. There, everything in the air is refracted by Snell's
law, with an index of 4/3. A point is seen straight along the ray that reaches your eye, as far
beyond the surface as its light has come, and a part that dips into the water is seen at the
surface. Nothing that's shown or read aloud while you aim gives an insect's true angle or place.

A spit reveals the true scene within 0.7 s, and replays the shot there, four times as fast while the
insect is above 80 cm. The jet, the splash and the ghost that says "it looked here" are never shown
while you aim. The dive folds the true scene away in 0.6 s, and you can't aim until it has.

While you aim, each insect has a tag that points at it and gives its grip against a jet from your
place. Crowded tags are just numbers, on whichever side has room. A tag stays on the canvas, above
the water and clear of the insect, the badge and the other tags, and any other insect is at least
1.3 times as far from it. Its writing is at least 10 pixels high, or 8 on a canvas under 236 wide.

### The jet and the fall

You spit with your lips at the surface, so the jet isn't bent. Gravity pulls it down, and its push
halves over the first meter. It passes through leaves, and ends at the first wood or insect that it
touches. A jet that rises above 80 cm is lost in the treetops.

An insect stays on its leaf until a jet is seen to strike it with a push, to the nearest
millinewton, that's greater than its grip. It then flies the way that the jet was going, and further
the more push there was to spare. It always reaches the water within six seconds, without lying
still or passing through wood. It bounces off a trunk, the underside of a bough, and bark that's
steeper than 60°. If it lands on top of a bough, it scrambles to the free end, uphill or down, and
hops off. The elbow of The Thicket's stump counts as a free end.

The report of a miss gives a place where the jet really was, and blames the wood only if a bough
stopped it.

### The race

Each fallen insect feeds exactly one fish, the first that can reach the splash. Each rival races
from its post, except Sly, who follows you at a fixed distance. Every fish has its own reaction time
and speed, and yours dashes by itself. The race goes by whole millimeters and milliseconds. A dead
heat is yours, or else goes to the rival that the pool lists first. The earliest fish keeps the spot
even if it has to wait for the insect, so that knocking the meal away from the rivals matters.

The meal is counted once the insect has landed and its eater is there. Only then does the canvas
say "Gulp!" if it's yours, or "Stolen!" if it isn't.

The line along the surface has the color of the fish that would be first to a splash there, and
yours is gold. After a shot, it keeps the posts of that race until you dive.

### Pools and stars

There are fifteen pools in two evenings, and none is locked. Each can be won with three stars. There
are also as many random pools as you like. A wild one has a winning shot at every insect. A wary one
has four wary insects, and the hints lead through it. Next pool goes through the fifteen in order,
from the last to a wary pool, and from a random pool to another of its kind.

Eating at least half of a pool's insects earns a star, eating them all earns two, and doing that
without a wasted spit earns three. Playing on never costs a star. The browser keeps your best stars
for the fifteen pools from the moment that they're earned, and keeps none for the random ones.

A supper is one sitting at a pool, with a spit for each insect and a few to spare. It's so short
that a half-eaten one isn't kept. A reload, Start over or choosing a pool ends it without asking,
and drops a shot that's still in the air. Those and Try again begin a fresh supper, with every rival
at its first post.

The ending gives the stars and a verdict at the foot of the pool. It may cover a fish, but never an
insect or a ghost.

### Wary insects and creeping rivals

These two rules hold only in the second evening, which is pools 10 to 15, and in a wary pool.

A wary insect is braced while you're less than 20 cm to the left or right of its true place. Its
grip is then 200, which no push exceeds, so striking it wastes the spit. From 20 cm or more it has
its usual grip. That's judged from where you spit, and holds for the whole shot. An ordinary
insect's tag is dark. A wary one stares, and has a light tag. A braced one screws up its eyes and
clamps on, and its tag is square.

After every fall, whoever ate, each waiting rival moves its post 15 cm toward the splash, or to the
splash if that's nearer. It swims there as you dive, and races from there next time. A spit that fells
nothing moves nobody. Rivals may share a post.

### Hints

A hint costs nothing. It rings an insect, takes you to a place and a strength that win it, and
leaves the angle to you. A right angle is any that wins the ringed insect from there. The hint goes
by the braces and the present posts, and lasts until its insect has gone or a post has moved.

It first tries every 6 cm and every 10% of strength. Where rivals creep, it tries the edges of each
brace too, and looks ahead for a way to win all that's left. From a fresh supper, following the
hints with right angles earns three stars. If you've strayed from them, the way on may need one
certain right angle. If the look ahead finds no way, the hint offers one insect, though finer shots
might have won them all.

Before a hint gives up, in any pool, it goes by every centimeter, degree and percent, without
looking ahead. With one insect left it tries every shot that could fell it, and offers the place and
strength that the most angles win from. With more, it tries up to 6,000 of the places and strengths
that have push enough, evenly spread and at every angle. If it tried them all and none wins, it says
that there's no way to win with your next spit. If it didn't, it says that it found none and that a
finer shot may still win. Either way it suggests Start over.

Neither a hint nor finding a pool should take over two seconds.

### The panel and the screen

From the dive until your next spit, the panel has a reminder headed "Last shot". It gives that
shot's position, angle and strength and what its report said, with the first two times of a race and
yours. Of a missed insect it says only where it looked. Nothing changes it but the next spit, and a
fresh supper has none. The pool's advice and the fishes' speeds come after it. A hint comes before
it, and hides the advice and the speeds, with or without a reminder.

Within one supper, nothing that you play moves the pool, the sliders or the buttons, or scrolls the
page. The words always have the same room, which is enough for the advice and a reminder if the
window allows, and they scroll where room is short. In a low window the pool is in sight from the
main button. On a tiny screen it stays at the top, and the panel scrolls under it.

The "What you see" badge hides no insect, and the rivals' names move apart to stay readable. The
picture comes back by itself after the browser resets its graphics. If you've asked for reduced
motion, it keeps still while you aim. First Bite says where to drag, before your first spit and
while the aim is as it began.

## Known limits

- A second finger on the pool stops the first.
- A wild pool has taken 1.6 s to find, while the page doesn't answer. A slower device may go over
  the two seconds.
- At about 480 by 400, "Dive again" is wider than its button.
- Scrolling far down an upright phone takes the pool and the ending out of sight.
- A window that's smaller than 320 by 240 may have no room for the tags. Each number then goes right
  over its insect.
- Only Chromium has been tried.

## What's proved, and what's only tested

The proofs cover what the game works out, and a few of its drawing calls. None says what ends up on
the screen, and they assume that Stet's page runtime behaves as its model says. The tests try a
spread of shots, pools and screens, and read back the words and some of the pixels.

| Subject | This is proved | This is only tested |
|-|-|-|
| Refraction | While you aim, the lens gives a point's image by the law above, to a hundredth of a millimeter and inside the fan. The scenery and all that moves are given the same lens, and it's asked where each perched insect is seen. | The insects, leaves, wood, ring and trail are drawn at their images, and the scenery is repainted when the view changes. No test looks at where the sun, the shore or the canopy is drawn. |
| The jet | A jet ends at the first of its steps, 300 a second, that touches wood or an insect or has left the air. That insect falls just when the push that's left exceeds its grip, and a braced one never does. | The jet has the right arc and always ends, the wood has the right shape, and a jet can only graze something between steps. |
| The fall | A fall goes from the leaf to the water, between the trunks. If the leaf is clear of the boughs, so is the insect at each of its steps, 120 a second. | It flies, bounces and scrambles as it should, and crosses no wood between steps. No pool traps an insect, or has a leaf in a bough. |
| The race | A fall feeds the one fish that the rules give it to, and no insect is lost or eaten twice. The surface is shared out by the same race. The replay has no meal, "Gulp!" or "Stolen!" too early. | The replay, the line's colors, the score and the times are shown as they were worked out. |
| Creeping | Posts move as the rule says and at no other time, and a spit races from the posts that were worked out while you aimed. | A rival swims to its new post, and Start over puts it back. |
| A turn | Only the fish's view takes an aim or a spit. A spit takes one shot with that aim, and calls for the true scene. Its jet, splash and ghost aren't painted while you aim. | The controls set the aim, the canvas unfolds, and no words give a true angle away. |
| Tags and names | Whenever tags are painted, they include each perched insect's grip. If the search finds room, each is on the canvas, above the water, clear of the other tags and nearest to its own insect. The places for a row of names don't overlap. | The search finds room on canvases from 192 pixels wide. The tags and names are drawn there, can be read, and avoid the badge. |
| The reminder | The game offers this supper's latest shot for it, from the dive to the next spit and at no other time. | The panel gives that shot's words and figures. |
| Stars | A supper earns the stars that the rule gives. Neither playing on nor recording a worse supper lowers them. | The page shows them, and saves each at once. |

The hints, the random pools, the reports, the layout, the recovery from a graphics reset, and that
each pool can be won are only tested. So is which sounds are cued, but not how they sound. The two
seconds were only measured by hand.

A few conditions are checked as the game runs, and it panics if one of them fails. A fall lands
within six seconds, a pool has an insect, a race has a fish, a leaf is in the air between the
trunks, and a refracted point is no more than ten meters out or up.

## Working on it

    stet test --scripts   # needs Chromium
    stet prove
    stet release          # writes the site to site/dist

The code is in site/src, with each file's tests beside it. A script in test/ resets Chromium's
graphics.

- rules/ has the physics, the pools and the turn of play, with no vars or views. To read the hints,
  begin at rules/hints.stet.
- paint/ draws on the canvas. Whatever is above the water goes through paint/lens.stet.
- game.stet has the state, and the files beside it are the views, the keys and the sound.
- The tests share player.tests, which plays the page, and pixels.tests, which reads the canvas with
  optics of its own. In rules/ they share samples.tests, falls.tests and winning.tests.

The page uses Stet's look, icons, dialogs, tooltips and shortcuts. It leaves out extra/data_table,
since the race's result is a bar chart in a fixed order. It leaves out extra/gestures, since nothing
pans or zooms, and toasts, since a shot's report has to stay until you dive.
