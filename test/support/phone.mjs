// Works the built site with a finger in Chromium, in real time. A page test can't do these jobs,
// since its page never glides on after a finger lifts.
import { spawn } from "node:child_process";
import { once } from "node:events";
import { mkdtempSync, readFile, rmSync } from "node:fs";
import { createServer } from "node:http";
import { tmpdir } from "node:os";
import { extname, join } from "node:path";
import { setTimeout as sleep } from "node:timers/promises";

export const labeled = name => `[aria-label="${name}"]`;

// The finger came too late for the glide, as it may on a busy machine, so nothing was tested.
class TooLate extends Error {}

// Runs each test from the opening screen.
export async function run(tests) {
  const server = await serve(process.env.SITE);
  const chromium = await launch();
  try {
    for (const [title, test] of Object.entries(tests)) {
      for (let tries = 1; ; tries++) {
        const phone = await Phone.open(chromium, `http://127.0.0.1:${server.address().port}/`);
        const error = await test(phone).then(() => null, thrown => thrown);
        await phone.close();
        if (error instanceof TooLate && tries < 5) continue;
        console.log(error ? `FAILED: ${title}\n${error.stack}` : `ok: ${title}`);
        if (error) process.exitCode = 1;
        break;
      }
    }
  } finally {
    await chromium.close();
    server.close();
  }
}

async function serve(site) {
  const types = { ".html": "text/html", ".js": "text/javascript", ".css": "text/css" };
  const server = createServer((request, response) => {
    const file = join(site, request.url === "/" ? "index.html" : request.url);
    readFile(file, (error, body) => {
      response.writeHead(error ? 404 : 200, { "content-type": types[extname(file)] ?? "" });
      response.end(body);
    });
  });
  await once(server.listen(0, "127.0.0.1"), "listening");
  return server;
}

// Chromium takes commands on one pipe and answers on another, and quits if they're closed.
async function launch() {
  const profile = mkdtempSync(join(tmpdir(), "phone-"));
  const child = spawn(
    process.env.CHROME_PATH ?? "chromium",
    ["--headless", "--no-sandbox", "--remote-debugging-pipe", `--user-data-dir=${profile}`],
    { stdio: ["ignore", "ignore", "ignore", "pipe", "pipe"] },
  );
  await once(child, "spawn");

  const waiting = new Map();
  let count = 0, unread = "";
  child.stdio[4].setEncoding("utf8").on("data", text => {
    const messages = (unread + text).split("\0");
    unread = messages.pop();
    for (const reply of messages.map(it => JSON.parse(it))) waiting.get(reply.id)?.(reply);
  });

  const send = (method, params, sessionId) => new Promise((resolve, reject) => {
    waiting.set(++count, ({ error, result }) => error ? reject(Error(error.message)) : resolve(result));
    child.stdio[3].write(JSON.stringify({ id: count, method, params, sessionId }) + "\0");
  });
  const close = async () => {
    send("Browser.close");
    await once(child, "exit");
    rmSync(profile, { recursive: true, maxRetries: 10 });
  };
  return { send, close };
}

class Phone {
  static async open(chromium, url) {
    const context = await chromium.send("Target.createBrowserContext");
    const { targetId } = await chromium.send("Target.createTarget", { url: "about:blank", ...context });
    const { sessionId } = await chromium.send("Target.attachToTarget", { targetId, flatten: true });
    const phone = new Phone();
    phone.send = (method, params) => chromium.send(method, params, sessionId);
    phone.close = () => chromium.send("Target.disposeBrowserContext", context);
    await phone.send("Emulation.setTouchEmulationEnabled", { enabled: true });
    await phone.resize(390, 800);
    await phone.send("Page.navigate", { url });
    await phone.ask(async () => {
      while (!document.querySelector(".bid")) await new Promise(requestAnimationFrame);
    });
    return phone;
  }

  resize(width, height) {
    const metrics = { width, height, deviceScaleFactor: 1, mobile: true };
    return this.send("Emulation.setDeviceMetricsOverride", metrics);
  }

  // Calls a function in the page.
  async ask(question, ...args) {
    const expression = `(${question})(...${JSON.stringify(args)})`;
    const { result, exceptionDetails } =
      await this.send("Runtime.evaluate", { expression, awaitPromise: true, returnByValue: true });
    if (exceptionDetails) throw Error(result.description);
    return result.value;
  }

  // What each match holds, if it's a field, or else says.
  async read(selector) {
    await this.frames(2);
    return this.ask(
      it => [...document.querySelectorAll(it)].map(found => found.value ?? found.textContent.trim()),
      selector,
    );
  }

  usableButtons() {
    return this.ask(() => [...document.querySelectorAll(".toolbar :enabled")].map(it => it.innerText));
  }

  pressButton(name) {
    return this.ask(
      it => [...document.querySelectorAll(".toolbar button")].find(button => button.innerText === it).click(),
      name,
    );
  }

  async type(selector, text) {
    await this.ask(it => { document.querySelector(it).focus(); document.activeElement.select(); }, selector);
    await this.send("Input.insertText", { text });
  }

  pressEnter() { return this.send("Input.dispatchKeyEvent", { type: "keyDown", key: "Enter" }); }

  frames(count) {
    return this.ask(async left => { while (left--) await new Promise(requestAnimationFrame); }, count);
  }

  // The middle of a slider's thumb, or the same point of anything else, this many percent along.
  pointOf(selector, percent) {
    return this.ask((it, share) => {
      const box = document.querySelector(it).getBoundingClientRect(), thumb = 19.5;
      const x = box.x + thumb / 2 + (box.width - thumb) * share, y = box.y + box.height / 2;
      return { x: x - visualViewport.offsetLeft, y: y - visualViewport.offsetTop };
    }, selector, percent / 100);
  }

  touch(type, point, timestamp) {
    return this.send("Input.dispatchTouchEvent", { type, touchPoints: point ? [point] : [], timestamp });
  }

  lift() { return this.touch("touchEnd"); }

  async tap(selector, percent) {
    await this.touch("touchStart", await this.pointOf(selector, percent));
    await this.lift();
  }

  // Takes the finger that's down straight across to that point.
  async dragTo(selector, percent) {
    const { x, y } = this.finger, end = await this.pointOf(selector, percent);
    for (let step = 1; step <= 8; step++) {
      await this.touch("touchMove", { x: x + (end.x - x) * step / 8, y });
    }
  }

  // Flicks the page, and lands a finger on the target as it glides past. The finger stays down.
  stopGlideOn(selector, percent) {
    return this.stopOn(selector, percent, async () => {
      // The flick takes the page about 570 pixels toward its top, and is stopped 100 short of that.
      const line = await this.ask(it => {
        const box = document.querySelector(it).getBoundingClientRect();
        const line = Math.min(400, box.y + scrollY - 120);
        scrollBy({ top: box.y - line + 470, behavior: "instant" });
        return line;
      }, selector);
      await this.flick({ x: 5, y: 300 }, 25);
      return line;
    });
  }

  // The same at twice the size, where her view glides up from the middle of the first screen.
  stopZoomedGlideOn(selector, percent) {
    return this.stopOn(selector, percent, async () => {
      await this.send("Emulation.setPageScaleFactor", { pageScaleFactor: 2 });
      await this.ask(() => document.querySelector("h1").scrollIntoView({ block: "end", inline: "end" }));
      await this.ask(() => document.querySelector(".weights .hint").scrollIntoView({ block: "center" }));
      const { y } = await this.pointOf(selector, percent);
      await this.flick({ x: 3, y: 100 }, 8);
      return y + 90;
    });
  }

  // The same in a panel that has its own scroll bar, which glides up from its end.
  stopPanelGlideOn(panel, selector, percent) {
    return this.stopOn(selector, percent, async () => {
      await this.ask(it => document.querySelector(it).scrollTo(0, 10_000), panel);
      const { y } = await this.pointOf(selector, percent);
      await this.flick({ x: 30, y: 200 }, 20);
      return y + 280;
    });
  }

  // `startGlide` gives the height on the screen at which to catch the target.
  async stopOn(selector, percent, startGlide) {
    for (let tries = 0; tries < 20; tries++) {
      const landing = await this.landAt(selector, percent, await startGlide(), 4 + 6 * (tries % 5));
      if (!landing.isGliding) throw new TooLate("the page was at rest before the finger landed");
      if (landing.isOnTarget) return;
      await this.lift();
    }

    throw Error(`the finger kept missing ${selector}`);
  }

  // From now on, only these tests hear that a scroll has ended.
  hideScrollEnds() {
    return this.ask(() => addEventListener("scrollend", event => event.stopPropagation(), true));
  }

  // Each move says when it was made, so the speed is the same on any machine.
  async flick({ x, y }, pixelsEachFrame) {
    await this.frames(3);
    const start = Date.now() / 1000 - 0.08;
    this.touch("touchStart", { x, y }, start);
    for (let frame = 1; frame <= 5; frame++) {
      this.touch("touchMove", { x, y: y + pixelsEachFrame * frame }, start + 0.016 * frame);
    }

    return this.touch("touchEnd", undefined, start + 0.081);
  }

  // Lands a finger once the target has come down the screen as far as `line`. It aims `lead`
  // pixels ahead.
  async landAt(selector, percent, line, lead) {
    await this.ask(async (it, line) => {
      const target = document.querySelector(it);
      let isGliding = true;
      for (const scroller of [window, visualViewport]) {
        scroller.addEventListener("scrollend", () => isGliding = false, { capture: true, once: true });
      }

      window.landing = new Promise(resolve => addEventListener(
        "pointerdown",
        event => resolve({ isGliding, isOnTarget: target.contains(event.target) }),
        { capture: true, once: true },
      ));
      while (isGliding && target.getBoundingClientRect().y - visualViewport.offsetTop < line) {
        await new Promise(requestAnimationFrame);
      }
    }, selector, line);

    const { x, y } = await this.pointOf(selector, percent);
    this.finger = { x, y: y + lead };
    await this.touch("touchStart", this.finger);
    return this.ask(() => window.landing);
  }
}

export { sleep };
