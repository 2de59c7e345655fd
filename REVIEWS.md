# Reviews

## 2027-01-09, of b94bf67

One small bug, in the layout. None was found in the physics, the race, the stars or their saving.

### Bug: on a page that's scrolled down, Spit makes the pool and the controls jump

- **Input.** On a touch screen of 390 by 844, choose Lanterns. Spit from 38 cm left, straight up, at
  100%, and dive. Scroll to the foot of the page, as you would to read the fishes' speeds. Spit is
  still in sight. Tap it.
- **Right answer.** Nothing moves. README.md says that the reminder "never moves the pool or the
  controls", and its ticket says "on any screen". In a fresh supper, which has no reminder, the same
  scroll and tap move nothing.
- **What it did.** As the reminder went, the pool, the sliders and the buttons all jumped 108 px
  down. Spit went from 460 px below the top of the window to 568. They jumped 109 px at 360 by 740.
  At 1280 by 600 the controls jumped 108 px and the pool 52. The shot itself was right.

### For the owner to decide

README.md allows for each of these, but a player could mind.

1. **A hint can tell you to give up a supper that's one shot from perfect.** In Close Enough, spit
   from 7 cm right, 18° right, at 90%, and then from 3 cm right, 25° left, at 90%. You eat both
   beetles. Hint now says "There seems to be no way to win any insect that's left. Try Start over."
   But 19 cm left, 20° right, at 82% wins the last one and three stars, and six angles win from that
   place and strength. Nine other pairs of winning shots there ended the same way. It happens in
   Special Delivery too, though there the missed shots have just one winning angle. This is the "may
   miss a way that needs a finer shot" of README.md.
2. **A hint can push the whole reminder out of sight.** At 900 by 700, in The Watchers, spit from
   3 cm left, 27° right, at 50%, dive, and press Hint. Only the hint shows, with a thin scroll bar,
   though the window has over 130 px free under the panel. It's the same at 800 by 700, and at 960
   by 900 under a third of the reminder shows. The ticket says "both are shown", but lets
   the words scroll.
3. **Finding a wild pool has little margin on its two seconds.** In Chromium, the slowest of 3,461
   took 1.6 s, about one in 170 took over a second, and half took about 0.1 s or less. The page
   doesn't answer meanwhile. A device that's half as fast would now and then go over the limit.

### What was tried

- Every aim at each insect of the fifteen pools, and a spread of aims in 400 wild and 300 wary
  pools. No fall was trapped, and the longest took 4.7 s of the 6 allowed.
- 3,000 wild and 3,000 wary pools, following the hints with a random winning angle. Each earned
  three stars, and had room for its tags from every position, on four sizes of canvas.
- Hints after stray shots in the second evening. Where one found no way, every aim was tried. After
  one stray win, no hint was found whose way on needs a certain angle.
- The reports of about 800,000 misses, for wood that should have been blamed or an odd choice of
  insect. Under 200 name one insect though the jet came much closer to another, which is harmless.
- In Chromium: keys with a dialog open, Caps Lock, a drag that ends off the canvas, a double click
  on Next pool, Start over and a dialog during a shot, and stars earned in two tabs, which are all
  kept. With the storage full, the page says that it couldn't save.
- The reminder in seventeen sizes of window: six scrolled and not, and eleven with a hint and without.
- Four slips, planted in a copy, that the claims in their files didn't notice: a canvas that never
  unfolds, tags that are never painted, tags at the wrong insects, and an insect that lets go before
  the jet arrives. README.md now says that those things are only tested.

No other browser was tried, and no real phone.

## 2027-01-09, a second review, of eb22074

This one looked where the first didn't. It found one small bug, in the painting. The first review's
bug and questions are still open.

### Bug: after the browser resets its graphics, the scenery is gone and the rest smears

- **Input.** In Chromium with accelerated canvases, choose The Thicket. Have the browser restart its
  GPU process, as it does after a driver's reset. Then turn the aim from straight up to 27° left.
  Here the GPU was emulated (`--enable-gpu --ignore-gpu-blocklist --use-angle=swiftshader`), and the
  restart came from DevTools' `Browser.crashGpuProcess`.
- **Right answer.** Once the browser has restored the canvas, it shows the fish's view as before,
  with one arrow. You can't choose a shot without seeing the wood.
- **What it did.** The sky, the fan, the leaves and all the wood were missing, so every insect looked
  to be in the clear. Nothing was erased between frames, so each angle left an arrow behind and the
  bubbles left streaks. It was still so 20 s later, and after Start over from the middle. Swimming or
  spitting brought the scenery back, and nothing was lost.

### For the owner to decide

Nothing in SPEC.md or README.md rules these out, but a player could mind.

1. **In a middling window, the pool and the controls jump at each report and each dive.** At 900 by
   700, in The Procession, spit from the middle, 60° right, at 50%, and click Dive again. The pool
   jumps 82 px up and the button 82 px down, which leaves the mouse on the Strength slider. Click
   there again to spit, and you set the strength to 13% instead. They jump 77 px at 960 by 900 and
   53 at 1024 by 768, and the button stays put at 1280 by 720. This isn't the first review's bug: the
   page isn't scrolled, and the button goes back to where a fresh supper has it.
2. **On a phone, the ending hides the last shot.** In Close Enough, spit seven times from 5 cm left,
   12° left, at 90%. As the last miss ends, "Still hungry" covers the beetles and the place where the
   jet went by, and it can't be put away. It covers all three at 320 by 568 and 740 by 360, two at
   360 by 740 and 390 by 844, and none at 1280 by 800.
3. **A second finger on the pool stops the first from working.** Swim with one thumb, and touch the
   air with the other to aim. The first thumb no longer moves the fish, even after the second lifts.

### What was tried

- The second evening's advice. From a fresh supper, at every place and strength, and every angle
  within 8° of the direct one, nothing won The Lure's moth or To and Fro's beetles, as it says.
  Following it never came to a dead end in 16,000 ways through The Lure and 4,802 through To and Fro.
- The replays of 26,658 falls in the fifteen pools. The eater was always at the splash, nearer than
  any loser, and first in the report. No fish had left the water or the canvas.
- Doing things twice: a double click or tap on each dialog's closing button on eleven screens, Enter
  held on Pools and on How to play, and steady tapping on the main button. No supper was lost. A
  double click on "Back to the water" can land on the pool and move your fish.
- A slider held through a spit and a dive, a large default font and high-contrast colors. With
  storage blocked, the game plays on and says that it couldn't save. With a Russian keyboard, A, D
  and H do nothing.
- Swimming across all fifteen pools on two small screens, where no frame took over 50 ms. In four
  minutes of play, the page's script heap stayed under 5 MB.

Only Chromium was tried, and no real phone or GPU. The sounds weren't listened to.
