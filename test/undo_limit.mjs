#!/usr/bin/env node
// Undo keeps just the last 1,000 steps. A page test takes minutes over that many.
import { deepEqual } from "node:assert/strict";
import { labeled } from "./support/phone.mjs";
import { run } from "./support/run.mjs";

// Removes Penny Sweep, moves Price to 41% and 42% by turns, and counts how often Undo then works.
async function countUndos(phone, moves) {
  await phone.ask(more => document.querySelector(more).click(), labeled("More for Penny Sweep"));
  await phone.frames(2);
  return phone.ask(async (selector, moves) => {
    const button = name => [...document.querySelectorAll("button")].find(it => it.innerText === name);
    const slider = document.querySelector(selector), undo = button("Undo");
    button("Remove").click();
    for (let move = 0; move < moves; move++) {
      slider.value = 41 + move % 2;
      for (const type of ["input", "change"]) slider.dispatchEvent(new Event(type, { bubbles: true }));
    }

    await new Promise(requestAnimationFrame);
    let undos = 0;
    for (; !undo.disabled; undos++) await undo.click();
    return undos;
  }, labeled("Price weight"), moves);
}

const bidders = ["Penny Sweep", "Gleam & Co", "Brook & Sons", "Dust Devils"];

const expectToComeBackTo = (moves, names) => async phone => {
  deepEqual(await countUndos(phone, moves), 1000);
  deepEqual(await phone.read(".weight .percent"), ["40", "30", "15", "15"]);
  deepEqual(await phone.read(".bid input.name"), names);
};

await run({
  "1,000 steps can all be undone": expectToComeBackTo(999, bidders),
  "one more, and the first can't": expectToComeBackTo(1000, bidders.slice(1)),
});
