// Flicks the page, and stops it with a finger. A page test can't, since its page never glides on
// after a finger lifts.

// The finger came too late for the glide, as it may on a busy machine, so nothing was tested.
export class TooLate extends Error {}

// Flicks the page, and lands a finger on the target as it glides past. The finger stays down.
export function stopGlideOn(phone, selector, percent) {
  return stopOn(phone, selector, percent, async () => {
    // The flick takes the page about 570 pixels toward its top, and is stopped 100 short of that.
    const line = await phone.ask(it => {
      const box = document.querySelector(it).getBoundingClientRect();
      const line = Math.min(400, box.y + scrollY - 120);
      scrollBy({ top: box.y - line + 470, behavior: "instant" });
      return line;
    }, selector);
    await flick(phone, { x: 5, y: 300 }, 25);
    return line;
  });
}

// The same at twice the size, where her view glides up from the middle of the first screen.
export function stopZoomedGlideOn(phone, selector, percent) {
  return stopOn(phone, selector, percent, async () => {
    await phone.send("Emulation.setPageScaleFactor", { pageScaleFactor: 2 });
    await phone.ask(() => document.querySelector("h1").scrollIntoView({ block: "end", inline: "end" }));
    await phone.ask(() => document.querySelector(".weights .hint").scrollIntoView({ block: "center" }));
    const { y } = await phone.pointOf(selector, percent);
    await flick(phone, { x: 3, y: 100 }, 8);
    return y + 90;
  });
}

// The same in a panel that has its own scroll bar, which glides up from its end.
export function stopPanelGlideOn(phone, panel, selector, percent) {
  return stopOn(phone, selector, percent, async () => {
    await phone.ask(it => document.querySelector(it).scrollTo(0, 10_000), panel);
    const { y } = await phone.pointOf(selector, percent);
    await flick(phone, { x: 30, y: 200 }, 20);
    return y + 280;
  });
}

// `startGlide` gives the height on the screen at which to catch the target.
async function stopOn(phone, selector, percent, startGlide) {
  for (let tries = 0; tries < 20; tries++) {
    const landing = await landAt(phone, selector, percent, await startGlide(), 4 + 6 * (tries % 5));
    if (!landing.isGliding) throw new TooLate("the page was at rest before the finger landed");
    if (landing.isOnTarget) return;
    await phone.lift();
  }

  throw Error(`the finger kept missing ${selector}`);
}

// From now on, only these tests hear that a scroll has ended.
export function hideScrollEnds(phone) {
  return phone.ask(() => addEventListener("scrollend", event => event.stopPropagation(), true));
}

// Each move says when it was made, so the speed is the same on any machine.
async function flick(phone, { x, y }, pixelsEachFrame) {
  await phone.frames(3);
  const start = Date.now() / 1000 - 0.08;
  phone.touch("touchStart", { x, y }, start);
  for (let frame = 1; frame <= 5; frame++) {
    phone.touch("touchMove", { x, y: y + pixelsEachFrame * frame }, start + 0.016 * frame);
  }

  return phone.touch("touchEnd", undefined, start + 0.081);
}

// Lands a finger once the target has come down the screen as far as `line`. It aims `lead`
// pixels ahead.
async function landAt(phone, selector, percent, line, lead) {
  await phone.ask(async (it, line) => {
    const target = document.querySelector(it);
    let isGliding = true;
    for (const scroller of [window, visualViewport]) {
      scroller.addEventListener("scrollend", () => isGliding = false, { capture: true, once: true });
    }

    window.landing = new Promise(resolve => addEventListener(
      "pointerdown",
      event => resolve({ isGliding, isOnTarget: target.contains(event.target) }),
      { capture: true, once: true },
    ));
    while (isGliding && target.getBoundingClientRect().y - visualViewport.offsetTop < line) {
      await new Promise(requestAnimationFrame);
    }
  }, selector, line);

  const { x, y } = await phone.pointOf(selector, percent);
  await phone.land({ x, y: y + lead });
  return phone.ask(() => window.landing);
}
