#!/usr/bin/env node
// The whole picture comes back by itself after the browser has lost and restored its canvases.
import assert from "node:assert";
import { setTimeout as sleep } from "node:timers/promises";
import { becomesTrue, withPage } from "./chromium.mjs";

// This runs in the page. It keeps every canvas that's painted on, whether or not it's shown.
function watchCanvases() {
  window.canvases = [];
  window.restored = 0;
  const getContext = HTMLCanvasElement.prototype.getContext;
  HTMLCanvasElement.prototype.getContext = function (...options) {
    if (!canvases.includes(this)) {
      canvases.push(this);
      this.addEventListener("contextrestored", () => restored++);
    }

    return getContext.apply(this, options);
  };
}

// A GPU smooths an edge a little differently each time, by up to 13 levels in 255.
function areAlike(one, other) {
  const [ones, others] = [one, other].map(it => it.levels.split(","));
  return one.words === other.words
    && ones.length === others.length
    && ones.every((level, i) => Math.abs(level - others[i]) <= 40);
}

await withPage(watchCanvases, async ({ run, restartGpu }) => {
  async function click(words) {
    const press = words => {
      const button = [...document.querySelectorAll("button")]
        .find(it => it.textContent.includes(words) && it.ariaDisabled !== "true");
      button?.click();
      return button !== undefined;
    };

    assert(await becomesTrue(() => run(press, words)), `there's no button for ${words}`);
  }

  const setAngle = degrees => run(degrees => {
    const slider = document.querySelector("[aria-label=Angle]");
    slider.value = degrees;
    slider.dispatchEvent(new Event("input", { bubbles: true }));
  }, degrees);

  // The canvas and the words, a few frames from now.
  const picture = () => run(async () => {
    for (let frame = 0; frame < 3; frame++) await new Promise(requestAnimationFrame);
    const canvas = document.querySelector("canvas");
    const pen = new OffscreenCanvas(canvas.width, canvas.height).getContext("2d");
    pen.drawImage(canvas, 0, 0);
    const { data } = pen.getImageData(0, 0, canvas.width, canvas.height);
    return { levels: data.join(), words: document.body.innerText };
  });

  async function expectPicture(expected, when) {
    const isBack = async () => areAlike(await picture(), expected);
    assert(await becomesTrue(isBack), `it differs ${when}`);
  }

  await click("Pools");
  await click("The Thicket");
  await setAngle(-27);
  const turned = await picture();
  await setAngle(0);
  const straight = await picture();
  assert(!areAlike(straight, turned));

  await restartGpu();
  assert(await becomesTrue(() => run(() => restored >= canvases.length)), "nothing was lost");
  await expectPicture(straight, "after the GPU process has restarted");
  await setAngle(-27);
  await expectPicture(turned, "once the aim has been turned");

  // A browser may lose just some canvases, and restore them in any order. This acts that out.
  const wipe = index => run(index => {
    const canvas = canvases[index];
    canvas.dispatchEvent(new Event("contextlost"));

    // Chromium goes on giving out a canvas's old picture after a mere reset, but not a resize.
    canvas.width += 1;
    canvas.width -= 1;
    canvas.dispatchEvent(new Event("contextrestored"));
  }, index);

  async function expectEveryLossToBeMended(view) {
    const all = await run(() => canvases.map((_, index) => index));
    for (const order of [...all.map(index => [index]), all, all.toReversed()]) {
      const before = await picture();
      for (const index of order) {
        await wipe(index);
        await picture();
      }

      await expectPicture(before, `in ${view}, after canvases ${order} were restored`);
    }
  }

  await click("Hint");
  await expectEveryLossToBeMended("the fish's view");
  await setAngle(65);
  await click("Spit");
  const offeredMove = () => document.querySelector("#go:not([aria-disabled=true])")?.innerText;
  assert(await becomesTrue(async () => await run(offeredMove) === "Dive again"), "no report came");

  // The last drops are still falling when the report comes, and for longer if frames are slow.
  await sleep(1500);
  assert(await becomesTrue(async () => areAlike(await picture(), await picture())));
  await expectEveryLossToBeMended("the true scene");
});
