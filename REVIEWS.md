# Reviews

## 2027-01-08, at 1fad906

**No bug found.**

### What I tried

All of it was on the built page in Chromium, with key presses, clicks and pastes. Phones were only narrow windows.

- Lists of weights: the figures and refusals in the ticket's seven cases, spreadsheet rows and columns, odd spaces, signs and digits, 100,000 entries, locks, and a double click on the button.
- Some 2,700 random edits, and 400 drawn tenders with eight bids, six quality criteria and many equal prices. Every score, place, winning price, warning and row of the note matched an exact model of my own, which tries every group of losers. No locked weight moved, a pressed strip gave the winner that it named, and Undo, Redo and a reload brought back the right screen.
- Two tabs, Back after another tab's edit, a save cut short, full storage, odd names, the fullest tender, and the copied note and its print layout.

### For the owner to decide

Each starts from the opening screen.

1. **Should Ctrl+Z in a weight's box undo the step?** Type 45 for Price, and press Enter and then Ctrl+Z. The browser undoes just the typing, so the boxes read 40, 27, 14 and 14 under "100% in all". The scores still use 45, and show Brook & Sons winning, where 40 gives Gleam & Co. The 40 is only used once she leaves the box. One Ctrl+Z too many in "Enter all weights" jumps back to that box and does the same, and her next click moves the weights.
2. **Should a bidder's name follow the rules for other names?** It's cut to 24 characters without a word, and two may be the same. Paste "Westshire Environmental North" over Gleam & Co, and "Westshire Environmental South" over Brook & Sons. The warning says "Westshire Environmental would win instead of Westshire Environmental". README.md's rule for "a name" allows 40 characters and no repeats, and doesn't say that it leaves bidders out.
3. **Should Start over still not ask?** Add three criteria, use a list, press Start over and reload. Her tender is gone for good. You accepted this, but before she could set up a tender of her own.
4. **Should a list that matches the weights reset their proportions?** README.md asks this too. Move Price to 95%, use "95, 3, 1, 1", and move Price to 40%. That gives 40, 30, 15 and 15. Without the first move, the same list and move give 40, 36, 12 and 12.
5. **Should a list be able to move a locked weight?** README.md asks this too. With Price locked, "50, 30, 5, 15" is refused, and the page names the lock. I think that's what SPEC.md calls for.

These behave as you've already ruled, though each could surprise her:

- A price of "400000,50" becomes £40,000,050, and the list "60,0 40,0" is used as four weights.
- Two Undos release a lock and then move its weight.
- With weights of 0, 95, 1, 1, 1, 1 and 1, moving Price to 47% turns the 95 into 48, where its exact share is 50.35.

### What's called proved

In a scratch copy, I made six slips at once, and `stet prove` still passed:

- A card shows a score that's a point too high.
- A card names the wrong unmet requirement.
- The result names the wrong winner.
- The note gives the all-clear despite a deciding group.
- The note gives every criterion the same one's mark's worth.
- Moving a weight forgets the others' proportions, which the chart needs in order to agree with the cards.

The committed code has none of these. README.md said that the proofs cover "the figures and words that the views are given", which is too much, so the next commit says where they stop.
