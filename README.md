# Tender Weights Rehearsal

A page where a council buyer tries the scoring weights for a street cleaning contract on made-up bids, and sees in pounds what they'd pay for before she publishes them. It has no server, and keeps her rehearsal in her browser.

It's written in Stet, whose pages are experimental. It has only been tried in Chromium.

    stet run --watch    # serves the page, and needs Node 22.15 or later
    stet prove          # proves the rules
    stet test           # runs the tests, some of which need Chromium
    stet release        # writes the site to site/dist

## Open questions

- **May a list of weights move a locked one?** Its ticket doesn't mention locks. SPEC.md says that a locked weight never moves, and a list can't be partly used, so such a list is refused.
- **Should a list that matches the weights in use reset their proportions?** It's meant to change nothing, so it doesn't. After moving Price to 100% and using "100, 0, 0, 0", moving Price back still restores the others.

## Using it

- **Move the weights,** and lock any that are settled. Each card shows its score, and the highest price at which it would win if the other bids stayed as they are.
- **Type or paste a whole list** under "Enter all weights", which shows the order. Nothing changes until you press Enter or "Use these weights", and Escape there, or closing it, drops what you typed.
- **Set up your own tender** under "Edit criteria and requirements", which also has the minimum marks. A new name for one is used on Enter, or on leaving its field, and Escape drops it.
- **Change a card's** name, price, marks or mandatory requirements. Add bidders, remove them, or have one sit out.
- **Score price** against the lowest bid or a fixed budget. The budget's field only shows with that method, but its strip always names the sum.
- **Watch for the warning** that a losing bidder, or a group of them, decides who wins. The page opens on such a case.
- **Scroll down** for the winners and winning prices at every price weight, and for a note to copy or print for councillors.

Every change can be undone, including Start over. A refusal, or an edit that leaves everything as it was, isn't a step.

## Rules and limits

- **A fixed budget is also a ceiling.** A bid above it is ruled out, or a polished bid could "win" at a price that the council can't pay. It plays no part when price is scored against the lowest bid.
- **Price** earns its weight × lowest valid price ÷ own price, or its weight × (budget − price) ÷ budget.
- **Quality** has one to six criteria, which she can add, rename and remove. Each earns its weight × its mark ÷ 10. The sample's are Cleaning plan, Green fleet and Local jobs. Price can't be renamed or removed.
- **A new criterion** goes last, unlocked, at 0%, with no minimum, and every bid gets 5 for it.
- **Removing a criterion** shares out its weight just as moving it to 0% would. The page refuses, and says why, if it's locked, or the last quality criterion, or above 0% while every other weight is locked.
- **A minimum mark** is from 1 to 10, or none. A bid below one is ruled out, even if that criterion weighs 0%, and the other bids' figures and the warning are as if it had never been sent. A mark equal to the minimum passes. A mark's worth is between two bids that both pass, so with a minimum of 10 it reads "Pass or fail".
- **Mandatory requirements** number up to six, or none, and she can add, rename and remove them. A new one goes last, and every bid meets it. The sample's are Liability insurance and Waste carrier licence.
- **A card gives one reason** for leaving its bid out: its first unmet requirement, else its first missed minimum, else that it's sitting out, else that it's over budget.
- **A name** has 1 to 40 characters, once spaces at its ends are dropped. It must differ, ignoring case, from every other criterion's and requirement's, including Price. Otherwise nothing changes, and the page says why. Names appear just as typed. An accented letter or an emoji is one character, however it was typed.
- **Each mark, tick, minimum and lock stays with its own criterion or requirement,** whatever is added, renamed or removed. Adding or renaming one changes no score, place or winning price. A lock holds only the weight, not the name or the minimum.
- **The note** lists the requirements and the minimums, in order. An empty list's sentence is left out.
- **Add a bidder** gives a firm its usual marks and ticks for whichever of the sample's criteria and requirements remain, even renamed. For those she added, it gets 5 and a tick.
- **Ties** go to the cheaper bid, and then to the one listed first. Scores are compared as exact fractions, and rounded only to be shown.
- **The warning** shows whenever taking away any group of losing bids would change the winner. It names the smallest such group, in the cards' order, and who would win without just those. The note, the scoreboard and the strips' hatching follow it. "See it without them" has the whole group sit out, as one step.
- **Weights** are whole percentages. When one moves, the other unlocked ones give way in proportion, so the last unlocked one can't move. They keep the proportions that they had when it first moved, until another weight is moved, a list changes the weights, a criterion is removed or a lock is changed. Points are shared out by the Sainte-Laguë method. When up to three weights give way, each ends within a point of its exact share. With more, several small ones may round the same way, and leave a large one a point or two from its own.
- **A typed weight** is a whole number, with or without a percent sign, and spaces around either are ignored. One that's out of range goes as far as it can. Anything else changes no weight and isn't a step: on Enter, or on leaving the box, the page puts back the weight in use and says so.
- **A list of weights** has Price first, and then her quality criteria in order. Each entry is a whole number from 0 to 100, with or without a percent sign, which may follow spaces but not a tab or a line break. Any run of commas, slashes, spaces, tabs or line breaks separates entries, and those at the ends are ignored. So "7,5" is two entries, and an empty cell is none.
- **A list is used exactly as given, or not at all.** Using it is one step, and changes only the weights. One that matches the weights in use changes nothing. Either way its box closes, and it always opens empty.
- **A list that's refused** stays in its box, with one reason: its first bad entry, else how many weights are needed and how many it has, else its total that isn't 100%, else the locked weights that it would move. A list that gives each locked weight its present value is fine. The reason goes when she changes the text or the rehearsal.
- **Start over** brings back the sample, with its criteria, requirements and names and no minimums, but keeps each lock and its weight. The unlocked weights share the rest in the sample's proportions. It changes nothing, and says what to unlock, if a criterion that she added or renamed is locked, or if the locks would leave the sample's weights short of 100%.
- **Start over and Remove don't ask first, and Undo isn't saved.** A reload, or an edit in another tab, ends Undo, and what they erased is then lost.
- **A rehearsal saved before she could set up her own tender** still opens, with the same figures and locks.
- **If a saved rehearsal can't be read,** the page opens on the sample and says so near the top, until her first change. The saved text is left alone until then. An edit that leaves everything as it was, such as Start over on the sample, isn't a change. A price is used as it's typed, so its first digit is one.
- **Undo doesn't stop at a lock.** Setting one is a step like any other, so one Undo releases it and the next may move that weight.
- **Commas in a price are ignored wherever they are,** so that it can be edited in place. A comma is never a decimal point: "400000,50" is £40,000,050.
- **Limits.** There are at most eight bids, in whole pounds from £1 to £50,000,000 a year. "Any price" and "No price wins" are about that range. A mark's worth isn't limited to it.

## What's proved

These hold for every tender that she can set up, with any weights and bids. A bid is valid if it meets every requirement, reaches every minimum, isn't sitting out, and isn't over a fixed budget. The files are in site/src, where rules/rulebook.stet states the published rules a second time, so that the claims don't take the code's word for them.

| Rule | File |
|-|-|
| The weights add up to 100%. Moving one never changes a locked one, and locking changes none. A weight that's free goes where it's sent, as far as the locks allow. | rules/weights.stet |
| No edit to the weights, the criteria, the minimums, the requirements, the method, the budget or the bids moves a locked weight, or sets or releases a lock. That includes pressing a strip, using a list, and Start over. | session.stet |
| A list is used just when it has a good entry for each criterion, they make 100%, and no locked weight would move. Each weight is then exactly its entry, with Price first. No name, minimum, requirement, bid or lock changes, nor the method or the budget. A list that's refused, or that matches the weights in use, changes nothing. Splitting her text into entries, and reading each as a number, are only tested. | rules/weight_list.stet |
| Adding, renaming or removing a criterion or a requirement changes no lock, and no other's name, minimum, marks, ticks or order. A refused edit, or a refused Start over, changes nothing. | rules/tender.stet |
| Adding or renaming one changes no score, place or winning price. A new criterion is last, unlocked, at 0%, with no minimum and a 5 for every bid. A new requirement is last, and every bid meets it. | rules/tender.stet |
| Removing a criterion is refused in just the three cases above, and otherwise leaves the weights that moving it to 0% would. | rules/tender.stet |
| Only a weight's row in the panel can toggle a lock, and only the toolbar and its shortcuts can undo, redo or start over. | app.stet |
| Each valid bid gets exactly the score that the formulas above give, and no other bid gets one. Its parts add up to that score, rounded to the nearest tenth. The reason for leaving a bid out is a true one, and is its first unmet requirement, or else its first missed minimum, if it has either. | rules/scoring.stet, rules/rehearsal.stet |
| A valid bid's place is one more than the number of valid bids ahead of it, by score and then by the tie rule. No two share a place, and if any bid is valid there's a winner. | rules/ranking.stet, rules/rehearsal.stet |
| Better marks never lower a score. No valid bid is placed behind one that costs more and is better at nothing. | rules/scoring.stet, rules/ranking.stet |
| A bid that fails a mandatory requirement, or is below a minimum mark, has no score, place or winning price. Every other card's figures, and the bids that the warning names, are just what they'd be had it never been sent. | rules/rehearsal.stet, rules/spoilers.stet |
| The price that a card states, read as a typed price is, puts that bid first. So does every lower price, and no higher one. It says "No price wins" or "Any price" exactly when that's so, and "Winner" and "Still wins" exactly when it's the winner. The scoreboard states the same price. | words/card.stet, rules/winning_price.stet |
| A price that the page has written reads back as the same price, and so do its bare digits. | rules/money.stet |
| The all-clear is given only when no group of losing bids, taken away, would change the winner. | words/verdict.stet, rules/spoilers.stet |
| The group that's found is of valid losing bids, in the cards' order. Without them, the bid that's said to win does, whether they sit out or were never sent. Every group that changes the winner includes them all, so none is smaller. One of them has the lowest valid price, and a fixed budget never has such a group. | rules/spoilers.stet |
| A stretch on a strip names the bid that wins, or one of the group that decides who wins, at every price weight that it covers. A point on the chart has that bid's winning price at that weight. No winner, deciding group or winning price is missed at a price weight that the locks allow. | rules/sweep.stet, rules/curves.stet |
| The worth that the note states for one mark is the most that it would outweigh, however large. It says "Any amount" only if there's no such limit. With a minimum of 10, it says "Pass or fail" instead. | words/briefing.stet, rules/mark_worth.stet |
| Moving a weight, working out the cards' figures and looking for also-rans always finish, and can't overflow or crash. | rules/weights.stet, rules/rehearsal.stet, rules/spoilers.stet |

### Where the proofs stop

- **At the screen.** They cover the figures and words that the views are given. Handing them over, drawing them, and turning a press or a keystroke into the right edit, are only tested.
- **At changes that replace the whole rehearsal.** Undo, Redo, a reload and another tab each bring their own weights and locks. Those weights add up to 100%, but what becomes of a lock is only tested, and so is session.stet's own bookkeeping.
- **At Stet's model of a page.** The claims in session.stet and app.stet assume that pages behave as that experimental model says.
- **At crashes elsewhere.** Beyond the table's last row, a claim may only be about calls that return.

## What's only tested

- All that the proofs stop short of in the first two points above. locks.tests presses the strips, Undo, Redo and Start over with locks set. contests.tests opens the page on drawn rehearsals, and types each stated price back in.
- That weights give way in proportion, and come back after a drag to 100%, and that Start over resets the unlocked ones.
- How a list of weights is split and its entries read, which reason a refused one gets, the order that's shown, and that the others then give way from its values.
- Which names are accepted, that there's room for six criteria and six requirements, when Start over is refused and what it brings back, and the words of each refusal.
- The marks and ticks that "Add a bidder" gives, the minimum that a card shows, each criterion's part of the bars, and that earlier saves open as they were.
- That a mark's worth is measured from the cheapest valid bid, and the premium over that bid.
- How scores, places after first and reasons for leaving a bid out are worded, why a card says that no price wins, the note's table, and the sentences in the findings and the note. That includes putting the right names and price into the warning.
- Typed weights, half-typed prices, Undo, saving, the message about an unreadable save, two tabs, phones, the keyboard's focus and printing. history.tests compares Undo and Redo with a list of what was on the screen.

As a check on the claims themselves, rules/model.tests works out scores, places, winning prices and also-rans a separate slow way, on up to eight bids with any criteria, requirements, minimums, weights, prices and marks. It tries taking away every group of losers.

## What's checked as it runs

- A typed price is only used if it's a whole number of pounds within the limits.
- Every criterion and requirement has a name, of 1 to 40 characters, and no two are the same but for case.
- A saved rehearsal is checked as it's loaded. If its weights don't add up to 100%, or it breaks a limit, the page opens on the sample instead.

## The code

In site/src, rules/ has the arithmetic, words/ turns its answers into sentences, session.stet keeps the rehearsal with its locks and history, state.stet has every edit that can be made to it, and views/ draws the page. Each criterion and requirement has a fixed id, under which all that belongs to it is kept, and the tender lists the ids that it uses. Tests and styles sit beside the files that they're for.

It uses Stet's look, icons, dialog, menus, toasts, tooltips, shortcuts, data table and undo. It leaves out tabs, since the price method is a setting and has no panel of its own, and the dialog's questions, since Undo takes the place of asking "Are you sure?". A list of weights isn't in a popover or a dialog, since it has to stay open while she releases a lock, and its reason isn't a toast, since it belongs beside the text that she's correcting. This kit has no part for charts, so those are drawn here.
