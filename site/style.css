@import "stet/look";

@palette { color: #ffd45e; gray: cool }

:root {
  --font-heading: "Iowan Old Style", "Palatino Linotype", Palatino, Georgia, serif;
  --font-size: 15px;
  --radius: 10px;
}

/* The page is always dark, in the colors of deep water. */

:root.dark {
  --background: #071a24;
  --card: #0d2733;
  --popover: #0d2733;
  --secondary: #153746;
  --muted: #102e3b;
  --accent: #1c4456;
  --border: #1f4554;
  --muted-foreground: #a3c0c9;
  --gold: #ffd45e;
}

h1, h2, h3, p, ul, ol { margin: 0 }
h2, h3 { font-family: var(--font-heading) }

/* The frame. On a wide screen the pool is as large as the window's height allows. */

.game {
  --panel-width: min(22rem, 50vw);
  --stage-width: min((100dvh - 5rem) * 4 / 3, 100vw - var(--panel-width) - 3rem);
  display: grid;
  place-content: center;
  grid-template-columns: calc(var(--stage-width) + var(--panel-width) + 1rem);
  min-height: 100dvh;
  padding-bottom: 1rem;
}

.game > header { display: flex; align-items: center; gap: 0.25rem; height: 3.75rem }
.game > header button { color: var(--foreground) }

h1 {
  margin-right: auto;
  font-size: 1.6rem;
  font-style: italic;
  font-weight: 600;
  color: var(--gold);
}

main { display: grid; grid-template-columns: var(--stage-width) var(--panel-width); gap: 1rem }

/* Beside the panel, the pool stays in sight while that scrolls. */
.stage { position: sticky; top: 0; align-self: start; container-type: inline-size }

canvas {
  display: block;
  width: 100%;
  aspect-ratio: 4 / 3;
  border-radius: 14px;
  background: #08323f;
  cursor: crosshair;
  touch-action: none;
  user-select: none;
}

.viewpoint {
  position: absolute;
  top: 0.75rem;
  left: 0.75rem;
  display: flex;
  align-items: center;
  gap: 0.4rem;
  padding: 0.25rem 0.8rem;
  border-radius: 1rem;
  background: rgb(7 26 36 / 0.8);
  font-size: 0.9rem;
  white-space: nowrap;
  pointer-events: none;
}

/* The ending lies on the pool's bed, where no insect, ghost or jet ever is. */

.ending {
  position: absolute;
  bottom: 1cqw;
  left: 50%;
  translate: -50%;
  display: flex;
  flex-wrap: wrap;
  align-items: center;
  justify-content: center;
  column-gap: 0.6em;
  width: max-content;
  max-width: 98%;
  padding: 0.3em 1.2em;
  border-radius: 14px;
  background: var(--background);
  box-shadow: 0 6px 30px rgb(0 0 0 / 0.35);
  line-height: 1.25;
  text-align: center;
  animation: arrive 0.5s ease-out;
}

.ending h3, .ending .stars { font-size: 1.4em }
.stars { display: inline-flex; gap: 0.15em; color: #5b7d89 }
.stars svg { width: 1em; height: 1em }
.stars .earned { color: var(--gold); fill: currentColor }

@keyframes arrive { from { opacity: 0; scale: 0.85 } }

/* What's laid over a small pool is small too, so that the badge is clear of every insect. */

@container (max-width: 34rem) {
  .viewpoint {
    top: 1cqw;
    left: 1cqw;
    padding: 0 1.5cqw;
    font-size: clamp(min(9px, 4.2cqw), 3.6cqw, 0.8rem);
  }

  .viewpoint svg { display: none }
  .ending { padding-inline: 0.6em; font-size: clamp(min(9px, 4.7cqw), 3.6cqw, 0.85rem) }
}

/* The panel */

.panel {
  display: flex;
  flex-direction: column;
  gap: 0.75rem;
  max-height: calc(100dvh - 5rem);
  padding: 1rem 1.25rem 1.25rem;
  border-radius: 14px;
  background: var(--card);
  font-variant-numeric: tabular-nums;
}

.panel hgroup { display: flex; flex-flow: row-reverse; align-items: baseline }
.panel hgroup p { color: var(--muted-foreground); font-size: 0.85rem }
.panel h2 { flex: 1; font-size: 1.5rem }

.tally, .tally ul { display: flex; flex-wrap: wrap; align-items: center; gap: 0.35rem }
.tally ul { display: contents; list-style: none }
.tally li, .spits { margin: 0; padding: 0.1rem 0.6rem; border-radius: 1rem; font-size: 0.85rem }
.tally li { color: var(--fish); background: color-mix(in srgb, var(--fish) 14%, transparent) }
.spits { display: flex; align-items: center; gap: 0.25rem; margin-left: auto; padding-right: 0 }

/* Steady words, which steady.stet explains. */

.steady-line { display: grid }
.steady-line::after { content: attr(data-widest); visibility: hidden }
.steady-line::after, .steady-line span { grid-area: 1 / 1 }

.note {
  position: relative;
  flex: auto;
  min-height: 0;
  padding-top: 0.75rem;
  border-top: 1px solid var(--border);
  overflow-y: clip;
}

.spacer, .words { display: flex; flex-direction: column; gap: 0.5rem }

/* The padding is the room for a reminder. */
.spacer { padding-bottom: 8rem; visibility: hidden }

.words {
  position: absolute;
  inset: 0.75rem -1rem 0 0;
  padding-right: 1rem;
  overflow-y: auto;
  scrollbar-width: thin;
}

/* What the note says */

.note h3 { font-size: 1.2rem; color: var(--gold) }

.note small { color: var(--muted-foreground); font-size: 0.78rem }

.speeds {
  margin-top: 0.25rem;
  padding: 0;
  list-style: none;
  font-size: 0.85rem;
  color: var(--muted-foreground);
}

.speeds li { margin: 0; padding-left: 0.6rem; border-left: 4px solid var(--fish) }
.speeds b { display: inline-block; width: 4.4rem; color: var(--fish) }

.race {
  display: grid;
  grid-template-columns: auto 1fr auto;
  gap: 0.1rem 0.6rem;
  padding: 0;
  font-size: 0.85rem;
}

.race li {
  display: grid;
  grid-column: span 3;
  grid-template-columns: subgrid;
  align-items: center;
  margin: 0;
}

.race li:first-child { font-weight: 700 }
.race .bar { height: 0.4rem; border-radius: 1rem; background: var(--fish) }

.reminder {
  display: grid;
  gap: 0.2rem;
  padding: 0.45rem 0.65rem 0.5rem;
  border-radius: var(--radius);
  background: var(--secondary);
  font-size: 0.85rem;
}

.reminder :is(header, ol) { display: flex; flex-wrap: wrap; align-items: baseline; gap: 0 0.7rem }
.reminder header { justify-content: space-between }
.reminder h3 { font-size: 1rem }
.reminder ol { padding: 0; list-style: none }
.reminder li { margin: 0; color: var(--fish) }

/* The controls */

.sliders { display: grid; gap: 0.35rem; margin: 0; padding: 0; border: 0 }
.sliders:disabled { opacity: 0.55 }

.sliders label {
  display: grid;
  grid-template-columns: 4.2rem 1fr 5.2rem;
  align-items: center;
  gap: 0.5rem;
}

.sliders input { grid-area: 1 / 2; width: 100%; min-width: 0 }

.sliders .reading {
  grid-area: 1 / 3;
  text-align: right;
  white-space: nowrap;
  font-weight: 400;
}

.sliders small { color: var(--muted-foreground); font-size: 0.78rem }

.actions { display: flex; gap: 0.5rem }
.actions button { height: 2.9rem; min-width: 2.9rem }
#go { flex: 1; font-size: 1.1rem; font-weight: 700 }

/* The dialogs */

.help, .picker { width: min(38rem, 100vw - 2rem) }
:is(.help, .picker) h2 { font-size: 1.5rem }
.help h2 { outline: none }
.help h3 { margin: 1rem 0 0.25rem; font-size: 1.15rem; color: var(--gold) }
.help h3 + p { margin-top: 0 }
.help .shortcuts { display: block; columns: 2; column-gap: 2rem }

.evening h3 { margin: 0.75rem 0 0.4rem; font-size: 1.15rem; color: var(--gold) }

.pools {
  display: grid;
  grid-template-columns: repeat(auto-fill, minmax(min(10rem, 45%), 1fr));
  gap: 0.6rem;
}

.pools button {
  display: grid;
  gap: 0.4rem;
  justify-items: center;
  text-align: center;
  padding: 2.4rem 0.75rem 0.7rem;
  border-radius: var(--radius);
  background: linear-gradient(var(--zenith), var(--horizon) 1.8rem, #12414d 1.8rem, #0b2c38);
  font-weight: 600;
}

.pools button:hover { filter: brightness(1.15) }
.pools [aria-current="true"] { box-shadow: 0 0 0 2px var(--gold) }
.afternoon { --zenith: #5cb2d6; --horizon: #fff0bd }
.sunset { --zenith: #b8719f; --horizon: #ffdf8a }
.dusk { --zenith: #3b3f85; --horizon: #f7a889 }
.night { --zenith: #172452; --horizon: #6d9fb8 }

/* On a low, a narrow or an upright screen, the controls come before the words so that they're still
   in sight, and the page starts at the top and scrolls to the words. Its scroll bar is always there,
   so that the pool's width doesn't hang on the page's length. */

@media (max-height: 38rem), (max-width: 44rem), (max-aspect-ratio: 1) {
  body { overflow-y: scroll }
  .game { align-content: start }
  .panel { max-height: none }
  .note { order: 1 }
}

/* The two layouts that follow have the panel under the pool. Both run to the edges of the screen,
   and have a smaller header. */

@media (max-width: 44rem) and (min-height: 38rem), (max-aspect-ratio: 1),
  (width < 30rem) and (height < 32rem) {
  .game { padding: 0 }
  .game > header { height: 3rem; gap: 0; padding: 0 0.25rem 0 0.75rem }
  h1 { font-size: 1.15rem }
  canvas, .panel { border-radius: 0 }
}

/* On an upright screen, or a narrow one that isn't low, the pool scrolls with the page. */

@media (max-width: 44rem) and (min-height: 38rem), (max-aspect-ratio: 1) {
  .game { grid-template-columns: min(100%, 80dvh) }
  main { grid-template-columns: 100%; gap: 0 }
  .stage { position: relative }
  .panel { padding: 0.75rem 1rem 1.5rem }
  .panel h2 { font-size: 1.2rem }
}

/* On a tiny screen, a pool beside the panel would be too small for the grips to be read, and one
   above it would scroll away. So it stays at the top, and the panel scrolls under it. */

@media (width < 30rem) and (height < 32rem) {
  html { scroll-padding-top: 62dvh }
  .game { grid-template-columns: 100% }
  main { display: block }

  /* The border hides what scrolls past on each side. */
  .stage {
    position: sticky;
    z-index: 1;
    border-inline: max(0px, 50vw - 40dvh) solid var(--background);
  }
}
