# The Archerfish's Supper

A game on a 2D canvas. You're an archerfish, and you knock insects off leaves with a jet of water.
But the surface bends light, so the sky is folded into a fan above you and the insects aren't where
they look. When you spit, the fan unfolds into the true scene, and every fish races for the splash.

There are fifteen pools in two evenings, and as many random ones as you like. In the second evening,
the pool watches you.

## Playing

| To | Pointer | Keys |
|-|-|-|
| Swim | Drag in the water | A and D |
| Aim | Drag in the air | ← and → |
| Set the strength | Drag further out, or nearer | ↑ and ↓ |
| Spit, and dive again | The main button | Space |
| Be taken to a good spot | Hint | H |

The sliders do the same. Aim below what you see. An insect flies the way that the jet was going, and
further the more push there was to spare. The line along the surface has the color of the fish that
would be first to a splash there, and yours is gold.

While you aim, each insect has a tag that gives its grip and points at it. Where the tags are
crowded they're just numbers, on whichever side has room. On a tiny screen the pool stays at the
top, and the panel scrolls under it.

From the dive until your next spit, the panel has a reminder headed "Last shot". It gives that
shot's position, angle and strength, and what its report said, with the first two times of a race
and yours. Of a missed insect it says only where it looked, since nothing that's shown or read aloud
while you aim gives an insect's true angle or place. Nothing changes it but the next spit, and a
fresh supper has none. It comes after a hint, and before the pool's advice and the fishes' speeds.

Within one supper, nothing that you play moves the pool, the sliders or the buttons, or scrolls the
page. The words always have the same room, which is enough for the pool's advice and a reminder if
the window allows. Where room is short, they scroll.

Wood is solid. An insect that lands on top of a bough scrambles to its free end, uphill or down, and
hops off. It bounces off a trunk, the underside of a bough, and any bark that's steeper than 60°.
The elbow of The Thicket's stump counts as a free end too.

Eating half of a pool's insects earns a star, eating all of them earns two, and doing that without a
wasted spit earns three. The browser keeps your best stars for the fifteen pools, from the
moment that they're earned. The random pools keep none. The ending gives the stars and a verdict at
the foot of the pool, where it may cover a fish, but no insect or "it looked here" ghost.

## The second evening

Pools 10 to 15 answer back, and so does a wary pool, which is a random one with four wary insects.
Next pool goes from Lanterns to The Watchers, from pool 15 to a wary pool, and from a random pool to
another of its kind.

**Wary insects.** A wary insect is braced while you're less than 20 cm to the left or right of its
true place. Its grip is then 200, which no push exceeds, so striking it wastes the spit. From 20 cm
or more it has its usual grip. That's judged from where you spit, and holds for the whole shot. An
ordinary insect's tag is dark. A wary one stares, and has a light tag. A braced one screws up its
eyes and clamps on, and its tag is square.

**Rivals that creep.** After every fall, whoever ate, each waiting rival moves its post 15 cm toward
the splash, or to the splash if that's nearer. It swims there as you dive, and races from there next
time. Sly follows you as before. A spit that fells nothing moves nobody, and Start over puts
everyone back. Rivals may share a post, and in every pool their names move apart to stay readable.

**Hints look ahead.** A hint goes by the braces and the present posts, and is dropped when a post
moves. From a fresh supper, following the hints with the right angles earns three stars. If it finds
no way to win all that's left, it offers one insect. Neither a hint nor finding a pool should take
over two seconds.

**Before a hint gives up,** in any pool, it goes by every centimeter, degree and percent. With one
insect left it tries every shot that could fell it, and offers the place and strength that the most
angles win from. With more, it counts each insect's places and strengths that have push enough, and
tries up to 6,000 of them in all, evenly spread and at every angle. If that was all of them and none
wins, it says that there's no way to win with your next spit. If it wasn't, it says that it found
none and that a finer shot may still win. Either way it suggests Start over.

## Settled rules

- When several fish could be at the spot before the insect lands, the earliest one eats. It keeps
  the spot even if it has to wait. That's not a dead heat, since knocking the meal away from the
  rivals has to matter.
- A half-eaten supper isn't kept, and its stars are. A supper is only a few shots long, so a reload,
  Start over or choosing a pool ends it without asking, and drops a shot that's still in the air.

## Running it

It's written in Stet, whose pages are experimental. This one has only been tried in Chromium. It
needs Node 22.15 or later, and its page tests need Chromium.

    stet run --watch    # serves it at http://127.0.0.1:8080
    stet test --scripts
    stet prove
    stet release        # writes the site to site/dist

## Where the brief is silent

- Refraction fixes the direction of an image, but not its distance. Here it's drawn as far away as
  its light has come.
- The fish spits with its lips at the surface, so the jet isn't bent. Gravity pulls it down, and its
  push halves over the first meter. Wood stops it, and leaves don't.
- Each fish has its own reaction time and speed, and yours dashes by itself.
- The race is timed to the millisecond. A dead heat is yours, or else goes to the rival that the
  pool lists first.
- A jet that rises above 80 cm is lost in the treetops, and doesn't come back down.
- Hints cost nothing, and no pool is locked.
- A hint's "right angle" is any that wins the ringed insect from the hinted place and strength. If
  you've strayed from the hints, one may be offered whose way on needs a certain one of those.
- A look ahead tries every 6 cm, the edges of each brace and every 10% of strength. So it may miss
  a way to win them all that needs a finer shot. The finer search doesn't look ahead.
- The dive takes 0.6 s, in which the true scene folds back into the fan. You can't aim until it has.
- After a shot, the line along the surface keeps the posts of that race until you dive.
- A hint takes the place of the pool's advice and the fishes' speeds, with or without a reminder.

## The rules, and how they're kept

The proofs cover what the game works out, and a few of its drawing calls. None says what ends up on
the screen: the canvas's pixels and the panel's words are at most tested. The proofs also assume
that Stet's page runtime behaves as its model says.

**Apparent positions always follow one law of refraction** (rules/optics.stet, paint/). One piece of
code, the lens, turns a true place into its image, which is where it's seen.
- Proved: light bends at the surface by Snell's law, with an index of 4/3, to within a micron. You
  see a point straight along the ray that reaches your eye, and as far beyond the surface as the
  light has come, to a hundredth of a millimeter.
- Proved: while you aim, the lens gives exactly that image, from where your fish is, and always
  inside the fan. The part of a thing that dips into the water is seen at the surface. The still
  scenery and all that moves are given the same lens.
- Proved: the lens is asked where each insect on its leaf is seen. It's also used for the wood, the
  leaves, the sky, the sun, the stars, the clouds, the far shore and the last jet's trail, but the
  proofs don't say that it's given the right points for those.
- Only tested: that the insects, their leaves and tags, the wood, the hint's ring and the last jet's
  trail are drawn at their images and not at their true places, that the scenery is repainted when
  the view changes, and that nothing of the air shows in three patches outside the fan. No test
  looks at where the sun, the shore or the canopy is drawn.

**An insect falls only if the jet's push exceeds its grip** (rules/jet.stet, rules/shot.stet).
- Proved: a jet is followed in steps of 1/300 s, and ends at the first step at which it touches wood
  or an insect, or has left the air. An insect that's struck is one that it touches there. The push
  is what's left after the way that the jet has come, to the nearest millinewton.
- Proved: that insect falls if that push is greater than its grip, and holds on if it's equal or
  less. A spit that fells nothing leaves every insect where it was.
- Proved: that grip is 200 if the insect is wary and you spat from less than 20 cm to its side, and
  otherwise it's the usual one. A braced insect never falls.
- Only tested, against plain models: the jet's arc and the shape of the wood, which those proofs
  take as given, and that a jet can only graze something between two steps.
- Only tested: that the replay keeps an insect on its leaf until the jet is seen to get there.
- Only tested: that a miss's report gives a place where the jet really was, and blames the wood
  only if a bough stopped it.

**A fallen insect never passes through wood, and always reaches the water** (rules/tumble.stet).
- Proved: a tumble is followed in steps of 1/120 s. It starts at the insect's leaf, then stays
  between the trunks, and ends on the surface. If the leaf is clear of the pool's boughs, so is the
  insect's body at every step.
- Checked on every fall: that it lands within six seconds. Boughs that trapped an insect would make
  the spit panic, and it's proved that they can't make it hang.
- Only tested: that no pool has such boughs or a leaf in a bough, that an insect never lies still,
  and that it doesn't cross wood between two steps. The tests try a spread of shots in the fifteen
  pools, and falls in every direction between random wild boughs. The shape of the wood, and how an
  insect flies, bounces and scrambles, are only tested too.

**Each fallen insect feeds exactly one fish, the first that can reach it** (rules/tumble.stet,
rules/race.stet, rules/supper.stet).
- Proved: the fish race for the spot where the tumble ends, to the nearest millimeter, from their
  present posts.
- Proved: a fall adds one meal, for one of the fish in the pool. No other fish could have reached
  the splash in fewer milliseconds, and a dead heat is yours, or else the first listed rival's.
  Every insect is either on its leaf or in one meal, so none is lost or eaten twice.
- Proved: each millimeter of the line along the surface is given to the fish that would win there.
- Proved: the replay has no insect eaten before it has landed and its eater has had time to get
  there. Only then does the canvas write "Gulp!" if it's yours, or "Stolen!" if it isn't.
- Only tested: that every jet comes to an end, and how the jet, the tumbling insect, the fishes'
  dash, the line's colors, the score and the race times are shown.

**Rivals creep, and race from where they're shown** (rules/pool.stet, rules/play.stet).
- Proved: where rivals creep, a fall moves each waiting one 15 cm toward the splash, or to it if
  that's nearer. A follower keeps its distance. No post moves in any other pool, or after a spit
  that fells nothing.
- Proved: while you aim, each fish's place and the line along the surface are worked out from the
  posts that a spit would then race from.
- Only tested: that Start over puts everyone back, and that a rival swims to its new post.
- Proved: the places that are worked out for a row of names don't overlap. Only tested: that the
  two rows are clear of each other and on the canvas. A few pixels show that they're drawn there.

**Hints** (rules/hints.stet, and its three searches) are only tested.
- In the second evening and in a dozen wary pools, the tests follow the hints and spit at every
  angle. Three or more win each time, and every supper that they lead to earns three stars. A wary
  pool is only kept once the hints' own search has found such a way through it.
- In ten suppers that call for the finer search, the tests take every shot there is. The hint's
  opening is as good as the best, and it says that there's no way just when none wins. For random
  insects, they check that the search passes over no shot that fells one.
- The two seconds were measured by hand, on one computer. The slowest of 2,700 hints took 1.1 s, in
  a finer search. The slowest of 4,000 wary pools took 0.4 s to find, and of 4,000 wild ones, 0.7 s.
  A later review timed 3,400 wild ones in Chromium, and the slowest took 1.6 s, so a slower device
  may go over.

**You only aim in the fish's view** (rules/play.stet).
- Proved: you can only change the aim or spit in the fish's view. There a spit always takes one
  shot, with the aim that was set, at the insects that are left. Its meal is counted when its
  replay ends.
- Proved: the jet, its splash and the "it looked here" ghost aren't painted while you aim.
- A spit reveals the true scene. It's proved that the game calls for that view by 0.7 s into the
  replay, and only tested that the canvas follows.
- Only tested: that the pointer, the keys and the sliders set that aim and spit. After random shots,
  the page and the canvas's description give no angle but your own and those that you saw.

**While you aim, each grip can be read, and is plainly its insect's** (paint/tags.stet).
- Proved: whenever the tags are painted, they include each perched insect's grip against a jet from
  your place. Only tested: that they're painted while you aim, and that each is at its own insect.
- Proved: if the search for room succeeds, the place that it finds for each tag is on the canvas,
  above the water, and clear of the other tags and of the areas that it was told to avoid. Any other
  insect is at least 1.3 times as far from the tag as its own is.
- Only tested: that the search does succeed, that a tag is clear of its own insect, and that the
  writing is 10 pixels high, or at least 8 on a canvas that's under 236 wide. The tests try every
  position in the fifteen pools, and random wild and wary ones, on canvases from 192 pixels wide.
  Forty screens from 320 by 240 up are shown to have such a canvas. A window that's lower still may
  have a smaller one, and if there's no room, each number goes right over its insect.
- Only tested, by a few pixels: that the tags are drawn there, that the page has them avoid the
  badge, that the arrow doesn't cover them, and that a tag's shade and shape give its stance.

**The reminder is of this supper's latest shot** (rules/play.stet, panel.stet).
- Proved: the shot that the game offers for the reminder is your latest, with the aim and the posts
  that it had. It's offered from the dive until the next spit and at no other time, and neither
  aiming nor waiting changes it. A fresh supper has none.
- Only tested: that the panel shows that shot, with the right words and figures, and that Start
  over, Try again, another pool and a reload each begin a fresh supper.

**Playing never moves the pool or the controls** (style.css, steady.stet) is only tested.
- The tests measure them through a whole supper of The Procession on 28 screens, and through a shot
  on pages that are scrolled. Their browser hides its scroll bars, so 137 sizes of window with real
  ones were compared by hand, in three pools.

**The picture comes back after the browser resets its graphics** (stage.stet) is only tested.
- test/graphics_reset.mjs restarts Chromium's GPU process, on an emulated GPU, while you aim. It
  also acts out the loss of each canvas, in either order and in both views.

**Stars** (rules/supper.stet, rules/progress.stet).
- Proved: a supper has a star or more just when you've eaten at least half of the pool's insects,
  two or more just when you've eaten them all, and three just when every spit also felled one.
  Playing on never costs a star, and recording a supper never lowers a pool's saved stars.
- Only tested: that the page shows those stars, and saves each as soon as it's earned. On 28
  screens, each ending is in sight, and clear of the fifteen pools' insects and a spread of ghosts.

A few conditions are checked as the game runs, wherever they aren't proved: a pool has an insect, a
race has a fish, a leaf is in the air between the trunks, and a point that's refracted is no more
than ten meters out or up.

Tests show that each of the fifteen pools can be won with three stars, and try the advice of the
last five on a spread of shots. A wild pool's insects are only kept once a winning shot has been
found for each. Page tests play by pointer, touch, keys and
sliders, and read back the words and some of the canvas's pixels. They work out where an image
should be by hand, or with a ray tracer of their own in pixels.tests. They also check that the pool
is in sight from the main button in low windows, and that the "What you see" badge hides no insect
on fourteen screens. Which sounds are cued is tested, but not how they sound.

## The code

It's all in site/src, but for a script in test/ that drives Chromium.

- rules/ has the physics, the pools and the turn of play. It has no vars or views.
- paint/ draws on the canvas. Whatever is above the water goes through paint/lens.stet.
  paint/tags.stet finds room for the grips, and paint/names.stet for the rivals' names.
- game.stet has the state, and the other files beside it are the views, the keys and the sound.

The page uses Stet's look, icons, dialogs, tooltips and shortcuts. It leaves out extra/data_table,
since the race's result is a bar chart in a fixed order. It leaves out extra/gestures, since nothing
pans or zooms, and toasts, since a shot's report has to stay until you dive.
