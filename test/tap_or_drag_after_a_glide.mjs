#!/usr/bin/env node
// She flicks the page, and stops it with a finger that lands on a slider. That isn't a tap, but it
// may go on to drag, and her next tap counts.
import { deepEqual } from "node:assert/strict";
import { setTimeout as sleep } from "node:timers/promises";
import { stopGlideOn } from "./support/glides.mjs";
import { labeled } from "./support/phone.mjs";
import { run } from "./support/run.mjs";

const mark = labeled("Gleam & Co mark for Cleaning plan");
const price = labeled("Price weight");
const priceBox = labeled("Price weight in percent");

async function expectOpening(phone) {
  deepEqual(await phone.read(mark), ["10"]);
  deepEqual(await phone.read(".bid .score strong"), ["61.0", "74.8", "73.3", "–"]);
  deepEqual(await phone.read(".weight .slider"), ["40", "30", "15", "15"]);
  deepEqual((await phone.usableButtons()).includes("Undo"), false);
}

async function expectOneStepToFive(phone) {
  deepEqual(await phone.read(mark), ["5"]);
  deepEqual(await phone.read(".bid .score strong"), ["61.0", "59.8", "73.3", "–"]);
  deepEqual((await phone.read(".bid .place"))[2], "Winner");
  await phone.pressButton("Undo");
  await expectOpening(phone);
}

await run({
  async "the finger changes nothing, however long it rests, and Redo is kept"(phone) {
    await phone.tap(price, 45);
    await phone.frames(2);
    await phone.pressButton("Undo");
    for (const [slider, percent, rest] of [[mark, 50, 0], [mark, 50, 1000], [price, 80, 0]]) {
      await stopGlideOn(phone, slider, percent);
      await sleep(rest);
      await phone.lift();
      await expectOpening(phone);
    }

    await phone.pressButton("Redo");
    deepEqual(await phone.read(".weight .percent"), ["45", "27", "14", "14"]);
  },

  async "a tap works once the page is at rest"(phone) {
    await stopGlideOn(phone, mark, 50);
    await phone.lift();
    await sleep(500);
    await expectOpening(phone);
    await phone.tap(mark, 50);
    await expectOneStepToFive(phone);
  },

  async "the slider follows that finger if it goes on sideways"(phone) {
    await stopGlideOn(phone, mark, 95);
    await phone.dragTo(mark, 50);
    await phone.lift();
    await expectOneStepToFive(phone);
  },

  async "the finger doesn't enter what she's typing"(phone) {
    await phone.type(priceBox, "60");
    await stopGlideOn(phone, labeled("Brook & Sons mark for Green fleet"), 20);
    await phone.lift();
    await expectOpening(phone);
    deepEqual(await phone.read(priceBox), ["60"]);
    await phone.pressEnter();
    deepEqual(await phone.read(".weight .percent"), ["60", "20", "10", "10"]);
  },
});
