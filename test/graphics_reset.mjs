#!/usr/bin/env node
// The whole picture comes back by itself after the browser has lost and restored its canvases.
import assert from "node:assert";
import { becomesTrue, withPage } from "./chromium.mjs";

// This runs in the page. It keeps every canvas that's painted on, whether or not it's shown.
function watchCanvases() {
  window.canvases = [];
  window.restored = 0;
  const getContext = HTMLCanvasElement.prototype.getContext;
  HTMLCanvasElement.prototype.getContext = function (...options) {
    if (!canvases.includes(this)) {
      canvases.push(this);
      this.addEventListener("contextrestored", () => restored++);
    }

    return getContext.apply(this, options);
  };
}

await withPage(watchCanvases, async ({ run, restartGpu }) => {
  async function click(words) {
    const press = words => {
      const button = [...document.querySelectorAll("button")]
        .find(it => it.textContent.includes(words) && it.ariaDisabled !== "true");
      button?.click();
      return button !== undefined;
    };

    assert(await becomesTrue(() => run(press, words)), `there's no button for ${words}`);
  }

  const setAngle = degrees => run(degrees => {
    const slider = document.querySelector("[aria-label=Angle]");
    slider.value = degrees;
    slider.dispatchEvent(new Event("input", { bubbles: true }));
  }, degrees);

  // The canvas and the words, a few frames from now.
  const picture = () => run(async () => {
    for (let frame = 0; frame < 3; frame++) await new Promise(requestAnimationFrame);
    return document.querySelector("canvas").toDataURL() + document.body.innerText;
  });

  async function expectPicture(expected, when) {
    assert(await becomesTrue(async () => await picture() === expected), `it differs ${when}`);
  }

  await click("Pools");
  await click("The Thicket");
  await setAngle(-27);
  const turned = await picture();
  await setAngle(0);
  const straight = await picture();
  assert.notEqual(straight, turned);

  await restartGpu();
  assert(await becomesTrue(() => run(() => restored >= canvases.length)), "nothing was lost");
  await expectPicture(straight, "after the GPU process has restarted");
  await setAngle(-27);
  await expectPicture(turned, "once the aim has been turned");
});
