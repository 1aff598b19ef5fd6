// A tab in Chromium with a touch screen, and the ways to read it and work it.

export const labeled = name => `[aria-label="${name}"]`;

export class Phone {
  static async open(chromium, url) {
    const context = await chromium.send("Target.createBrowserContext");
    const { targetId } = await chromium.send("Target.createTarget", { url: "about:blank", ...context });
    const { sessionId } = await chromium.send("Target.attachToTarget", { targetId, flatten: true });
    const phone = new Phone();
    phone.send = (method, params) => chromium.send(method, params, sessionId);
    phone.close = () => chromium.send("Target.disposeBrowserContext", context);
    await phone.send("Emulation.setTouchEmulationEnabled", { enabled: true });
    await phone.resize(390, 800);
    await phone.send("Page.navigate", { url });
    await phone.ask(async () => {
      while (!document.querySelector(".bid")) await new Promise(requestAnimationFrame);
    });
    return phone;
  }

  resize(width, height) {
    const metrics = { width, height, deviceScaleFactor: 1, mobile: true };
    return this.send("Emulation.setDeviceMetricsOverride", metrics);
  }

  // Calls a function in the page.
  async ask(question, ...args) {
    const expression = `(${question})(...${JSON.stringify(args)})`;
    const { result, exceptionDetails } =
      await this.send("Runtime.evaluate", { expression, awaitPromise: true, returnByValue: true });
    if (exceptionDetails) throw Error(result.description);
    return result.value;
  }

  // What each match holds, if it's a field, or else says.
  async read(selector) {
    await this.frames(2);
    return this.ask(
      it => [...document.querySelectorAll(it)].map(found => found.value ?? found.textContent.trim()),
      selector,
    );
  }

  usableButtons() {
    return this.ask(() => [...document.querySelectorAll(".toolbar :enabled")].map(it => it.innerText));
  }

  pressButton(name) {
    return this.ask(
      it => [...document.querySelectorAll(".toolbar button")].find(button => button.innerText === it).click(),
      name,
    );
  }

  async type(selector, text) {
    await this.ask(it => { document.querySelector(it).focus(); document.activeElement.select(); }, selector);
    await this.send("Input.insertText", { text });
  }

  pressEnter() { return this.send("Input.dispatchKeyEvent", { type: "keyDown", key: "Enter" }); }

  frames(count) {
    return this.ask(async left => { while (left--) await new Promise(requestAnimationFrame); }, count);
  }

  // The middle of a slider's thumb, or the same point of anything else, this many percent along.
  pointOf(selector, percent) {
    return this.ask((it, share) => {
      const box = document.querySelector(it).getBoundingClientRect(), thumb = 19.5;
      const x = box.x + thumb / 2 + (box.width - thumb) * share, y = box.y + box.height / 2;
      return { x: x - visualViewport.offsetLeft, y: y - visualViewport.offsetTop };
    }, selector, percent / 100);
  }

  touch(type, point, timestamp) {
    return this.send("Input.dispatchTouchEvent", { type, touchPoints: point ? [point] : [], timestamp });
  }

  land(point) {
    this.finger = point;
    return this.touch("touchStart", point);
  }

  lift() { return this.touch("touchEnd"); }

  async tap(selector, percent) {
    await this.land(await this.pointOf(selector, percent));
    await this.lift();
  }

  // Takes the finger that's down straight across to that point.
  async dragTo(selector, percent) {
    const { x, y } = this.finger, end = await this.pointOf(selector, percent);
    for (let step = 1; step <= 8; step++) {
      await this.touch("touchMove", { x: x + (end.x - x) * step / 8, y });
    }
  }
}
