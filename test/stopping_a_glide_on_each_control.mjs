#!/usr/bin/env node
// Whatever is gliding, and whatever the finger that stops it lands on, nothing changes.
import { deepEqual } from "node:assert/strict";
import { setTimeout as sleep } from "node:timers/promises";
import { hideScrollEnds, stopGlideOn, stopPanelGlideOn, stopZoomedGlideOn } from "./support/glides.mjs";
import { labeled } from "./support/phone.mjs";
import { run } from "./support/run.mjs";

const mark = labeled("Gleam & Co mark for Cleaning plan");

// One of each kind of control, and a place that has none.
const landings = [
  labeled("Price weight"),
  labeled("Local jobs weight"),
  labeled("Cleaning plan weight in percent"),
  labeled("Lock Green fleet"),
  ".also-rans button",
  labeled("Name of bidder 2"),
  labeled("Try this price for Brook & Sons"),
  labeled("Gleam & Co price"),
  mark,
  labeled("Dust Devils has Liability insurance"),
  ".method-lowest_bid .stretch",
  ".briefing dl",
];

// With something to redo and a weight half typed, takes the steps, which have to change nothing.
// Saves are counted, so a change that's made and then taken back fails too.
async function expectNoChange(phone, steps) {
  await phone.tap(labeled("Price weight"), 45);
  await phone.frames(2);
  await phone.pressButton("Undo");
  await phone.type(labeled("Price weight in percent"), "60");
  await phone.ask(() => {
    const save = Storage.prototype.setItem;
    window.saves = 0;
    Storage.prototype.setItem = function (...args) { saves++; save.apply(this, args); };
  });

  const seen = async () => [
    await phone.read("input, .bid .score"),
    await phone.usableButtons(),
    await phone.ask(() => [saves, document.activeElement.ariaLabel]),
  ];
  const was = await seen();
  deepEqual(was[1], ["Redo", "Start over"]);
  for (const [land, rest] of steps) {
    await land();
    await sleep(rest);
    deepEqual(await seen(), was);
    await phone.lift();
    deepEqual(await seen(), was);
  }
}

// Half a second after the page has come to rest, a tap on that slider has to count.
async function expectTapToWork(phone, slider, percent, figure) {
  await sleep(500);
  await phone.tap(slider, percent);
  deepEqual(await phone.read(slider), [figure]);
}

const onEachControl = rest => phone =>
  expectNoChange(phone, landings.map(it => [() => stopGlideOn(phone, it, 30), rest]));

await run({
  "on any control, if the finger lifts at once": onEachControl(0),
  "on any control, if it rests as long as a long press": onEachControl(700),

  async "in a browser that doesn't say when a scroll ends"(phone) {
    await hideScrollEnds(phone);
    await expectNoChange(phone, [[() => stopGlideOn(phone, mark, 30), 0]]);
    await expectTapToWork(phone, mark, 30, "3");
  },

  async "when she has zoomed in, and only her view of the page glides"(phone) {
    const slider = labeled("Cleaning plan weight");
    await expectNoChange(phone, [[() => stopZoomedGlideOn(phone, slider, 10), 0]]);
    await expectTapToWork(phone, slider, 10, "10");
  },

  async "on a wide screen, where the weights scroll by themselves"(phone) {
    const slider = labeled("Cleaning plan weight");
    await phone.resize(1000, 400);
    await expectNoChange(phone, [[() => stopPanelGlideOn(phone, ".controls", slider, 80), 0]]);
    await expectTapToWork(phone, slider, 80, "80");
  },
});
