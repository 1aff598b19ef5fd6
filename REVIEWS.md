# Reviews

## 2027-01-08, at 6cddda4

**One bug, on a touch screen.** This review looked where the one at 1fad906, below, didn't.

### The bug: after typing a weight, her next drag is overwritten, and Lock locks a figure that she never saw

Seen in Chromium with emulated touch at 390 by 800, and not on a real phone. From the opening screen:

1. Tap Price's box, and type 60 in place of 40. Don't press Enter.
2. Drag Cleaning plan's slider to 50% with a finger.
3. Tap Cleaning plan's lock.

**The right answer** is Cleaning plan locked at 50%, since its box and its slider both said 50 when she tapped, and that was her latest move. README.md says that a weight goes where she sends it, and that locking one changes no weight. With a mouse, the same steps give 35, 50, 8 and 7, and Gleam & Co wins before and after the lock.

**What the page did.** After the drag, the boxes read 60, 50, 11 and 11 under "100% in all", while the scores used 28 for Price, and Gleam & Co won. The tap then changed the weights to 60, 28, 6 and 6, and **locked Cleaning plan at 28%**. The winner became Penny Sweep, and there was no message.

Price's own slider does it too. Type 60, drag Price to 20% and tap its lock, and it's locked at 60%. A tap on the page's title, in place of the lock, also overwrites the drag. If she presses Enter before she drags, all is well.

### What I tried

All of it was on the built page in Chromium.

- Touch: taps, drags, scrolling, a drag while something is half typed, and a lock during a drag.
- The chart and the chosen method's strip against the cards, on 400 tenders reached by random edits, at some 18,000 price weights in all. They always agreed. Each mark's worth and the winner's extra cost matched my own sums.
- Saves written by three earlier builds, blocked storage, Back with the browser's page cache on and off, a crashed tab, and another tab that removes a criterion while the editor is open.
- Double clicks on Remove and the other one-shot buttons, Undo with a menu or the editor open, and leaving a new name by Done, Escape or a click outside.
- Odd names through a reload, odd pasted prices, dark and high-contrast screens, and the print layout with the editor open.

### For the owner to decide

Each starts from the opening screen.

1. **Should scrolling with a finger be able to change a mark or a weight?** Start an upward swipe on the middle of Gleam & Co's slider for Cleaning plan. The page scrolls, that mark goes from 10 to 5, and Brook & Sons becomes the winner, with the result off the screen. Chromium's plain sliders do the same, but on a phone these span every card.
2. **Should Done keep a requirement that she has typed but not added?** Type "ISO 14001" as a new requirement, and press Done. It's dropped without a word, as a new criterion is. A new name for an existing one is kept by Done.
3. **Should Ctrl+Z in a price undo the whole price?** Type 900000 over Gleam & Co's price, and press Ctrl+Z. The result says "Gleam & Co wins at £9 a year", until she presses it again. After Enter, Ctrl+Z there does nothing.
4. **Is the fullest tender quick enough on a slow phone?** With eight bids and six quality criteria, each step of a weight's slider took about 50 ms here, and about 250 ms with the processor slowed four times.
5. **Should the page suit high-contrast mode?** There the sliders lose their tracks, the bars vanish, and the chart's legend loses its colors, so nothing says whose line is whose. The cards and the note can still be read.
6. **Should README.md give Undo's limit?** It says that every change can be undone, but only the last 1,000 can. I removed Penny Sweep and moved Price 1,001 times, and Undo couldn't bring it back.

## 2027-01-08, at 1fad906

**No bug found.**

### What I tried

All of it was on the built page in Chromium, with key presses, clicks and pastes. Phones were only narrow windows.

- Lists of weights: the figures and refusals in the ticket's seven cases, spreadsheet rows and columns, odd spaces, signs and digits, 100,000 entries, locks, and a double click on the button.
- Some 2,700 random edits, and 400 drawn tenders with eight bids, six quality criteria and many equal prices. Every score, place, winning price, warning and row of the note matched an exact model of my own, which tries every group of losers. No locked weight moved, a pressed strip gave the winner that it named, and Undo, Redo and a reload brought back the right screen.
- Two tabs, Back after another tab's edit, a save cut short, full storage, odd names, the fullest tender, and the copied note and its print layout.

### For the owner to decide

Each starts from the opening screen.

1. **Should Ctrl+Z in a weight's box undo the step?** Type 45 for Price, and press Enter and then Ctrl+Z. The browser undoes just the typing, so the boxes read 40, 27, 14 and 14 under "100% in all". The scores still use 45, and show Brook & Sons winning, where 40 gives Gleam & Co. The 40 is only used once she leaves the box. One Ctrl+Z too many in "Enter all weights" jumps back to that box and does the same, and her next click moves the weights.
2. **Should a bidder's name follow the rules for other names?** It's cut to 24 characters without a word, and two may be the same. Paste "Westshire Environmental North" over Gleam & Co, and "Westshire Environmental South" over Brook & Sons. The warning says "Westshire Environmental would win instead of Westshire Environmental". README.md's rule for "a name" allows 40 characters and no repeats, and doesn't say that it leaves bidders out.
3. **Should Start over still not ask?** Add three criteria, use a list, press Start over and reload. Her tender is gone for good. You accepted this, but before she could set up a tender of her own.
4. **Should a list that matches the weights reset their proportions?** README.md asks this too. Move Price to 95%, use "95, 3, 1, 1", and move Price to 40%. That gives 40, 30, 15 and 15. Without the first move, the same list and move give 40, 36, 12 and 12.
5. **Should a list be able to move a locked weight?** README.md asks this too. With Price locked, "50, 30, 5, 15" is refused, and the page names the lock. I think that's what SPEC.md calls for.

These behave as you've already ruled, though each could surprise her:

- A price of "400000,50" becomes £40,000,050, and the list "60,0 40,0" is used as four weights.
- Two Undos release a lock and then move its weight.
- With weights of 0, 95, 1, 1, 1, 1 and 1, moving Price to 47% turns the 95 into 48, where its exact share is 50.35.

### What's called proved

In a scratch copy, I made six slips at once, and `stet prove` still passed:

- A card shows a score that's a point too high.
- A card names the wrong unmet requirement.
- The result names the wrong winner.
- The note gives the all-clear despite a deciding group.
- The note gives every criterion the same one's mark's worth.
- Moving a weight forgets the others' proportions, which the chart needs in order to agree with the cards.

The committed code has none of these. README.md said that the proofs cover "the figures and words that the views are given", which is too much, so the next commit says where they stop.
