# Tender Weights Rehearsal

A page where a council buyer tries the scoring weights for a street cleaning contract on made-up bids, and sees in pounds what they'd pay for before she publishes them. It has no server, and keeps her rehearsal in her browser.

It's written in Stet, whose pages are experimental. It has only been tried in Chromium.

    stet run --watch       # serves the page, and needs Node 22.15 or later
    stet prove             # proves the rules
    stet test --scripts    # runs the tests, some of which need Chromium
    stet release           # writes the site to site/dist

## Using it

- **Move the weights,** and lock any that are settled. Each card shows its score, and the highest price at which it would win if the other bids stayed as they are.
- **Type or paste a whole list** under "Enter all weights", which shows the order. Nothing changes until you press Enter or "Use these weights", and Escape there, or closing it, drops what you typed.
- **Set up your own tender** under "Edit criteria and requirements", which also has the minimum marks. A new name for one is used on Enter, or on leaving its field, and Escape drops it. Done doesn't add a new name that's only been typed, so press Enter or Add first.
- **Change a card's** name, price, marks or mandatory requirements. Add bidders, remove them, or have one sit out.
- **Score price** against the lowest bid or a fixed budget. The budget's field only shows with that method, but its strip always names the sum.
- **Watch for the warning** that a losing bidder, or a group of them, decides who wins. The page opens on such a case.
- **Scroll down** for the winners and winning prices at every price weight, and for a note to copy or print for councillors.

Any change can be undone, including Start over, and Undo keeps 1,000 steps. A refusal, or an edit that leaves everything as it was, isn't a step.

## Rules and limits

- **A fixed budget is also a ceiling.** A bid above it is ruled out, or a polished bid could "win" at a price that the council can't pay. It plays no part when price is scored against the lowest bid.
- **Price** earns its weight × lowest valid price ÷ own price, or its weight × (budget − price) ÷ budget.
- **Quality** has one to six criteria, which she can add, rename and remove. Each earns its weight × its mark ÷ 10. The sample's are Cleaning plan, Green fleet and Local jobs. Price can't be renamed or removed.
- **A new criterion** goes last, unlocked, at 0%, with no minimum, and every bid gets 5 for it.
- **Removing a criterion** shares out its weight just as moving it to 0% would. The page refuses, and says why, if it's locked, or the last quality criterion, or above 0% while every other weight is locked.
- **A minimum mark** is from 1 to 10, or none. A bid below one is ruled out, even if that criterion weighs 0%, and the other bids' figures and the warning are as if it had never been sent. A mark equal to the minimum passes. A mark's worth is between two bids that both pass, so with a minimum of 10 it reads "Pass or fail".
- **Mandatory requirements** number up to six, or none, and she can add, rename and remove them. A new one goes last, and every bid meets it. The sample's are Liability insurance and Waste carrier licence.
- **A card gives one reason** for leaving its bid out: its first unmet requirement, else its first missed minimum, else that it's sitting out, else that it's over budget.
- **A criterion's or a requirement's name** has 1 to 40 characters, once spaces at its ends are dropped. It can't be blank, and must differ from every other criterion's and requirement's, including Price. Otherwise nothing changes, and the page says why. Names appear just as typed. An accented letter or an emoji is one character, however it was typed.
- **A bidder's name** has up to 40 characters, counted in the same way, and must differ from every other bidder's. It's used on Enter or on leaving its field, and Escape drops it. A refusal changes nothing, and says why. A blank one gives "The green firm" and the like, which no other bidder can then take.
- **In comparing any names,** case and invisible characters are ignored, and a run of spaces of any kind counts as one. A name with nothing visible is blank. Other look-alikes aren't caught, such as "O" and "0", or a Latin "a" and a Cyrillic one.
- **A repeat is told apart by a number.** Where a blank name or "Add a bidder" would repeat a name, that bidder gets the first free number from 2, as in "Volt Clean (2)". In a save, so does the newer of two bidders, criteria or requirements. The number is then part of the name, which is shortened if it would pass 40 characters. A criterion or a requirement that was saved with a blank name is called "Unnamed".
- **Each mark, tick, minimum and lock stays with its own criterion or requirement,** whatever is added, renamed or removed. Adding or renaming one changes no score, place or winning price. A lock holds only the weight, not the name or the minimum.
- **The note** lists the requirements and the minimums, in order. An empty list's sentence is left out.
- **Add a bidder** gives a firm its usual marks and ticks for whichever of the sample's criteria and requirements remain, even renamed. For those she added, it gets 5 and a tick.
- **Ties** go to the cheaper bid, and then to the one listed first. Scores are compared as exact fractions, and rounded only to be shown.
- **The warning** shows whenever taking away any group of losing bids would change the winner. It names the smallest such group, in the cards' order, and who would win without just those. The note, the scoreboard and the strips' hatching follow it. "See it without them" has the whole group sit out, as one step.
- **Weights** are whole percentages. When one moves, the other unlocked ones give way in proportion, so the last unlocked one can't move. They keep the proportions that they had when it first moved, until another weight is moved, a list changes the weights, a criterion is removed or a lock is changed. Points are shared out by the Sainte-Laguë method. When up to three weights give way, each ends within a point of its exact share. With more, several small ones may round the same way, and leave a large one a point or two from its own.
- **A typed weight** is a whole number, with or without a percent sign, and spaces around either are ignored. One that's out of range goes as far as it can. Anything else changes no weight and isn't a step: on Enter, or on leaving the box, the page puts back the weight in use and says so.
- **A whole number may end in a point and zeros,** in a weight's box or a list, as a spreadsheet's "50.00%" does. Nothing is ever rounded, so "7.50" is refused, and so is "60.".
- **When she goes on from a box to a slider or a strip,** what she typed is dealt with first, as if she'd pressed Enter. Her move follows, as its own step, and a strip gives the percentage that it offered as she pressed it. A list of weights still waits for its own Enter.
- **A touch that scrolls the page changes nothing,** wherever it starts, and doesn't enter what she's typing. A slider moves for a tap as the finger lifts, and for a drag once it has gone sideways.
- **A touch that lands while the page is gliding isn't a tap,** however long it rests, so it changes nothing either. If it goes on sideways, the slider follows it. Where the browser doesn't report that a scroll has ended, as when she has zoomed in, the page counts as at rest after a fifth of a second without moving.
- **Two fingers move no slider** until both have lifted, if both were down before one moved. A drag that's already under way carries on, as one step, and the second finger does nothing.
- **A pinch doesn't zoom if either finger is on a slider.** She has to start it somewhere else.
- **A lock holds the figure that its box showed.** So if she types one weight and presses another's lock, the lock is set first, and the typed weight then goes as far as it can. If it can't move at all, the page says so.
- **A list of weights** has Price first, and then her quality criteria in order. Each entry is a whole number from 0 to 100, with or without a percent sign, which may follow spaces but not a tab or a line break. Any run of commas, slashes, spaces, tabs or line breaks separates entries, and those at the ends are ignored. So "7,5" is two entries, and an empty cell is none.
- **A list is used exactly as given, or not at all.** Using it is one step, and changes only the weights. One that matches the weights in use changes nothing, not even the proportions that they'd come back to. Either way its box closes, and it always opens empty.
- **A list that's refused** stays in its box, with one reason: its first bad entry, else how many weights are needed and how many it has, else its total that isn't 100%, else the locked weights that it would move. A list that gives each locked weight its present value is fine. The reason goes when she changes the text or the rehearsal.
- **Start over** brings back the sample, with its criteria, requirements and names and no minimums, but keeps each lock and its weight. The unlocked weights share the rest in the sample's proportions. It changes nothing, and says what to unlock, if a criterion that she added or renamed is locked, or if the locks would leave the sample's weights short of 100%.
- **Start over and Remove don't ask first, and Undo isn't saved.** A reload, or an edit in another tab, ends Undo, and what they erased is then lost.
- **A rehearsal saved before she could set up her own tender** still opens, with the same figures and locks.
- **If a saved rehearsal can't be read,** the page opens on the sample and says so near the top, until her first change. The saved text is left alone until then. An edit that leaves everything as it was, such as Start over on the sample, isn't a change. A price is used as it's typed, so its first digit is one.
- **Ctrl+Z and Ctrl+Shift+Z** do what Undo and Redo do, also in a weight's box, a price or the budget. But if a typed weight hasn't been entered yet, Ctrl+Z only drops that typing, and Ctrl+Shift+Z enters it first, as going to the Redo button would. In any other text box, they only undo and redo that box's own typing.
- **Undo doesn't stop at a lock.** Setting one is a step like any other, so one Undo releases it and the next may move that weight.
- **Commas in a price are ignored wherever they are,** so that it can be edited in place. A comma is never a decimal point: "400000,50" is £40,000,050.
- **Limits.** There are at most eight bids, in whole pounds from £1 to £50,000,000 a year. "Any price" and "No price wins" are about that range. A mark's worth isn't limited to it.
- **Cards that are side by side are level,** however long any name is, and each shows its name whole.
- **High-contrast mode loses the bars and the legends' colors.**
- **A phone's scoreboard shortens a long name,** so there two bidders may differ only by color. The cards and the sentences give names whole.

## What's proved

These hold for every tender that she can set up, with any weights and bids. They're about what the page works out. Showing it, and most of the wording, are only tested: see "Where the proofs stop".

A bid is valid if it meets every requirement, reaches every minimum, isn't sitting out, and isn't over a fixed budget. The files are in site/src. There, rules/rulebook.stet states the scoring rules a second time, and the code is proved against it.

| Weights and her tender | File |
|-|-|
| The weights add up to 100%. A weight that she moves goes where she sends it, as far as the locks allow. Locking one changes no weight. | rules/weights.stet |
| No edit moves a locked weight, or sets or releases a lock. That includes moving another weight, using a list, pressing a strip and Start over. Undo and Redo aren't covered. | session.stet |
| Only a weight's own row can lock or unlock it. Only the toolbar and its shortcuts can undo, redo or start over. | app.stet |
| A list of weights is used if it has a number from 0 to 100 for each criterion, they make 100%, and no locked weight would move. Each weight is then exactly its number, with Price first, and only the weights change. Any other list changes nothing, and nor does one that matches the weights in use. | rules/weight_list.stet |
| Adding, renaming or removing a criterion or a requirement leaves the others' names, minimums, marks, ticks and order alone. If that edit or Start over is refused, nothing changes. | rules/tender.stet |
| Adding or renaming a criterion or a requirement changes no score, place or winning price. A new criterion is last, unlocked, at 0%, with no minimum and a 5 for every bid. A new requirement is last, and every bid meets it. | rules/tender.stet |
| A criterion can be removed unless it's locked, or the last quality criterion, or above 0% while every other weight is locked. Its weight is shared out as if she'd moved it to 0%. | rules/tender.stet |

| Bidders' names | File |
|-|-|
| No edit gives two bidders the same name, counting a blank one as "The green firm" and the like. The sample, and any save once it's opened, have no two the same either. Which spellings count as the same is only tested. | session.stet, rules/samples.stet, rules/saves.stet |
| Renaming a bidder changes only that name, and a refusal changes nothing. A name that isn't blank or refused is kept as typed, less the spaces at its ends. | rules/bidders.stet |
| Telling a save's bidders apart changes only their names, and changes nothing if they all differ. | rules/bidders.stet |

| Scores and winning prices | File |
|-|-|
| Each valid bid gets exactly the score that the formulas above give, and no other bid gets one. Its points for each criterion add up to that score, rounded to the nearest tenth. | rules/scoring.stet, rules/rehearsal.stet |
| A bid is only left out for a true reason. Its first unmet requirement comes before any other reason, and then its first missed minimum. | rules/scoring.stet |
| Valid bids are placed by score, and then by the tie rule. No two share a place, none is skipped, and if any bid is valid there's a winner. | rules/ranking.stet, rules/rehearsal.stet |
| Better marks never lower a score. No valid bid is placed behind one that costs more and is better at nothing. | rules/scoring.stet, rules/ranking.stet |
| A bid that fails a mandatory requirement, or is below a minimum mark, has no score, place or winning price. The other bids' figures, and the group that decides who wins, are as if it had never been sent. | rules/rehearsal.stet, rules/spoilers.stet |
| A card's winning price puts that bid first. So does every lower price, and no higher one. The card says "No price wins", "Any price", "Winner" and "Still wins" exactly when they're true. The scoreboard states the same price. | words/card.stet, rules/winning_price.stet |
| A price that the page has written is read back as the same price, and so are its bare digits. | rules/money.stet |
| A mark's worth is the most extra that a bid could charge for one more mark, and still beat a bid that's otherwise the same. It's "Any amount" only if there's no limit, and "Pass or fail" if the minimum is 10. | words/briefing.stet, rules/mark_worth.stet |

| Also-rans, the strips and the chart | File |
|-|-|
| The also-ran check gives the all-clear only if no group of losing bids, taken away, would change the winner. | words/verdict.stet, rules/spoilers.stet |
| Otherwise it finds the smallest such group, in the cards' order, and the bid that would win without them. That bid wins whether they sit out or were never sent. | rules/spoilers.stet |
| That group has only valid bids, and one of them has the lowest valid price. With a fixed budget, there's never such a group. | rules/spoilers.stet |
| At every price weight that the locks allow, the strips have the right winner, and are hatched just where a group of losing bids decides. | rules/sweep.stet |
| For the weights that it's given, the chart has each bid's winning price at every price weight that the locks allow. It's given her weights with Price moved to 0%, and it's only tested that this makes no difference. | rules/curves.stet |

It's also proved that moving a weight, working out the cards' figures and looking for also-rans always finish, and never crash.

### Where the proofs stop

- **At what she types and presses.** Turning a press or a keystroke into the right edit is only tested. So are the order of her typing and her next move, telling a tap or a drag from a scroll, the stopping of one or a pinch, splitting a list of weights, and reading a weight as a number.
- **At what she reads.** Apart from the wording that the tables mention, putting the right figure or name on the screen is only tested. That includes a card's score, the requirement or criterion that it says a bid missed, and the names and prices in the result and the warning.
- **At the note for councillors.** It's put together from the proved answers, and that step is only tested. That includes its table, its warning or all-clear, and giving each criterion its own mark's worth, measured from the cheapest valid bid.
- **At Undo, Redo, a reload and another tab.** Each brings back a whole rehearsal, with its own weights and locks. Those weights are proved to add up to 100%. That it's the right rehearsal, with the right locks and names, is only tested.
- **At Stet's model of a page.** The rules in session.stet and app.stet assume that pages behave as that experimental model says.
- **At other crashes.** The rules say that an answer is right. Only the three jobs named just above this list are proved always to give one.

## What's only tested

- The first four points above. locks.tests presses the strips, Undo, Redo and Start over with locks set. contests.tests opens the page on random rehearsals, and types each stated price back in. history.tests compares Undo and Redo with a list of what was on the screen. moving_on.tests compares going straight on from a box with pressing Enter first, and undo_keys.tests compares the keys with the buttons. scrolling.tests swipes from each kind of control, and pinching.tests draws what two fingers do. A page test's page never glides, so the scripts in test/ flick the built site in real time, and stop it on each kind of control. Touch is Chromium's emulation, and hasn't been tried on a real phone.
- That weights give way in proportion, and come back after a drag to 100%, and that Start over resets the unlocked ones.
- Which reason a refused list gets, the order that's shown for a list, and that the weights then give way from its values.
- Which names are accepted, the number that a repeat gets, and that criteria and requirements never look the same.
- That there's room for six criteria and six requirements, when Start over is refused and what it brings back, and the words of each refusal.
- The marks and ticks that "Add a bidder" gives, and that earlier saves open with the same figures.
- How much more the winner costs than the cheapest valid bid, and why a card says that no price wins.
- That cards are level, which lining_up.tests tries with drawn names at six widths.
- Half-typed prices, saving, the message about an unreadable save, phones, the keyboard's focus and printing.

As a check on the claims themselves, rules/model.tests works out scores, places, winning prices and also-rans a separate slow way, on up to eight bids with any criteria, requirements, minimums, weights, prices and marks. It tries taking away every group of losers.

## What's checked as it runs

- A typed price is only used if it's a whole number of pounds within the limits.
- Every criterion and requirement has a name, of 1 to 40 characters, and no two are the same but for case.
- A saved rehearsal is checked as it's loaded. If its weights don't add up to 100%, or it breaks a limit, the page opens on the sample instead.

## The code

In site/src, rules/ has the arithmetic, words/ turns its answers into sentences, session.stet keeps the rehearsal with its locks and history, state.stet has every edit that can be made to it, and views/ draws the page. There, typing.stet holds what's been typed and not yet entered, and slider.stet tells a move from a scroll or a pinch, for which screen.stet watches the fingers and the scrolling on the whole screen. Each criterion and requirement has a fixed id, under which all that belongs to it is kept, and the tender lists the ids that it uses. Tests and styles sit beside the files that they're for.

It uses Stet's look, icons, dialog, menus, toasts, tooltips, shortcuts, data table and undo. It leaves out tabs, since the price method is a setting and has no panel of its own, and the dialog's questions, since Undo takes the place of asking "Are you sure?". A list of weights isn't in a popover or a dialog, since it has to stay open while she releases a lock, and its reason isn't a toast, since it belongs beside the text that she's correcting. This kit has no part for charts, so those are drawn here.
