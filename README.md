# Tender Weights Rehearsal

This page lets a council buyer try the scoring weights for a street cleaning contract on made-up bids, and see in pounds what they'd pay for before she publishes them. It has no server. Her tender and its bids, which together are her *rehearsal*, are kept in her browser.

It's written in Stet, whose pages are experimental, and has only been tried in Chromium. To start it, you need Node 22.15 or later. Run this, and open the address that it prints:

    stet run --watch

## An example

The page opens on a sample, with Price at 40% and three quality criteria sharing the rest. Each of four bids has a card, with its price and its marks out of 10 for those criteria. Dust Devils is ruled out for having no liability insurance, so only three bids are valid. Gleam & Co is winning at £1,150,000 a year.

1. **Move a weight.** Type 50 in Price's box, and press Enter. The other three weights give way, to 25%, 13% and 12%. Brook & Sons now beats Gleam & Co by 73.3 points to 71.7.
2. **Read a winning price.** That's the highest price at which a bid would come first, if the others stayed as they are. Gleam & Co's card says "Would win at up to £1,088,091", which is £61,909 below its bid.
3. **Try that price.** Press "Try this price" on that card. Gleam & Co now wins at £1,088,091, and these weights would pay £448,091 more than the cheapest valid bid.
4. **Read the warning** above the cards: "Penny Sweep loses, yet decides who wins". Every price is scored against Penny Sweep's £640,000, and without that bid Brook & Sons would win. The page calls a losing bidder an *also-ran*.

Below the cards, a chart shows the winning prices at every price weight. Two colored bars, the *strips*, show who would win there when price is scored against the lowest bid, and when it's scored against a fixed budget. They're hatched where also-rans decide, and pressing one tries that way of scoring, at the weight that it offers. Last comes a *note* to copy or print for councillors. On a phone, a small *scoreboard* keeps the scores in sight.

## The rules

### Scores and winners

- A bid is *valid*, and is scored, unless it fails a mandatory requirement, is below a minimum mark, has been set to sit out, or is over a fixed budget. Its card gives the first of those reasons that applies, and the first requirement or minimum that it missed. A bid that fails a requirement or a minimum leaves the other bids' figures and the warning as if it had never been sent.
- Price earns its weight × lowest valid price ÷ own price, or else its weight × (budget − price) ÷ budget. Each quality criterion earns its weight × its mark ÷ 10.
- The budget plays no part when price is scored against the lowest bid. Its box is then hidden, though its strip still names the sum.
- Ties go to the cheaper bid, and then to the one listed first. Scores are compared exactly, and rounded only to be shown.
- The warning shows whenever taking away any group of also-rans would change the winner. It names the smallest such group, in the cards' order, and who would win without them. The note, the scoreboard and the strips' hatching follow it, and "See it without them" has the whole group sit out.
- The note lists the requirements and the minimums in order, and leaves out an empty list. It also gives each *mark's worth*, which is the most extra that a bid could charge for one more mark, and still beat one that's otherwise the same. Both bids have to pass, so with a minimum of 10 it reads "Pass or fail".

### Bids

- There are at most eight bids. She can add and remove them, have one sit out, and change its name, its price, its marks and its ticks for the requirements.
- A price is in whole pounds, from £1 to £50,000,000 a year. "Any price" and "No price wins" are about that range, but a mark's worth isn't limited to it. Commas are ignored wherever they are, so "400000,50" is £40,000,050.
- "Add a bidder" gives a firm its usual marks and ticks for whichever of the sample's criteria and requirements remain, even renamed. For those that she added, it gets 5 and a tick.

### Weights and locks

- Weights are whole percentages that add up to 100%. When one moves, the other unlocked ones give way in proportion, so the last unlocked one can't move. They keep the proportions that they had when it first moved, until another weight is moved, a list changes the weights, a criterion is removed or a lock is changed.
- Points are shared out by the Sainte-Laguë method, as seats are in some elections. When up to three weights give way, each ends within a point of its exact share. With more, several small ones may round the same way, and leave a large one a point or two from its own.
- She can lock any weight that's settled, and no edit then moves it. A lock doesn't hold the criterion's name or minimum.
- A typed weight is a whole number, with or without a percent sign, and spaces around either are ignored. It may end in a point and zeros, as "50.00%" does, but nothing is rounded, so "7.50" and "60." are refused. One that's out of range goes as far as it can. For anything else, the page puts back the weight in use, and says so.

### A list of weights

- "Enter all weights" takes Price first, and then the quality criteria, in the order that it shows. Each entry is a whole number from 0 to 100, which may end in a point and zeros. It may have a percent sign, after spaces but not after a tab or a line break.
- Any run of commas, slashes, spaces, tabs or line breaks separates entries, and those at the ends are ignored. So "7,5" is two entries, and an empty cell is none.
- A list is used exactly as given or not at all, and changes only the weights. One that matches the weights in use changes nothing, not even the proportions that they keep. Once it's used its box closes, and that always opens empty.
- A refused list stays in its box, with the first of these reasons that applies: its first bad entry, how many weights are needed and how many it has, its total that isn't 100%, or the locked weights that it would move. The reason goes when she changes the text or the rehearsal.

### Criteria and requirements

- Under "Edit criteria and requirements" she can add, rename and remove both. There are one to six quality criteria, and up to six mandatory requirements. Price can't be renamed or removed.
- The sample's criteria are Cleaning plan, Green fleet and Local jobs, and its requirements are Liability insurance and Waste carrier licence.
- A new criterion goes last, unlocked, at 0%, with no minimum and a 5 for every bid. A new requirement goes last, and every bid meets it. Adding or renaming either changes no score, place or winning price. Each mark, tick, minimum and lock stays with its own criterion or requirement, whatever is added, renamed or removed.
- Removing a criterion shares out its weight just as moving it to 0% would. The page refuses, and says why, if it's locked, or the last quality criterion, or above 0% while every other weight is locked.
- A minimum mark is from 1 to 10, or none. A mark equal to it passes, and it applies even if its criterion weighs 0%.

### Names

- A name has up to 40 characters once the spaces at its ends are dropped, and otherwise appears just as typed. An accented letter or an emoji is one character, however it was typed. A name that's refused changes nothing, and the page says why.
- No two bidders have the same name, and nor do any two of the criteria and requirements, including Price. Case and invisible characters are ignored, and a run of spaces of any kind counts as one. Other look-alikes aren't caught, such as "O" and "0", or a Latin "a" and a Cyrillic one.
- A name with nothing visible is blank, and is refused for a criterion or a requirement. A bidder with a blank name is called "The green firm" and the like, which no other bidder can then take. If that or "Add a bidder" would repeat a name, the bidder gets the first free number from 2, as in "Volt Clean (2)". The number becomes part of the name, which is shortened if it would pass 40 characters.

### Typing

- A price or the budget is used as it's typed. A weight or a changed name waits until it's *entered*, by pressing Enter or leaving its box. Escape drops a name that's waiting.
- A list of weights waits for Enter or "Use these weights", and Escape or closing its box drops it. A new criterion or requirement waits for Enter or Add, so Done drops it.
- If she goes straight on to a slider or a strip, her typing is entered first, unless it's a list. A strip still gives the percentage that it offered as she pressed it.
- A lock holds the figure that its box showed. So if she types one weight and presses another's lock, the lock is set first, and the typed weight goes as far as it then can. If it can't move at all, the page says so.

### Touch

- A slider moves for a tap as the finger lifts, and for a drag once the finger has gone sideways. A touch that scrolls the page changes nothing and enters no typing, wherever it starts. Nor does one that stops the page as it glides, however long it rests, unless it goes on to drag. Where the browser doesn't report a scroll's end, as when she has zoomed in, a fifth of a second without moving counts as rest.
- If two fingers are down before a slider has moved, neither moves one until both have lifted. A drag that's under way carries on, and the second finger does nothing. A pinch doesn't zoom if either finger is on a slider.

### Undo and Start over

- Undo takes back one *step*, and keeps the last 1,000. Each change is a step, such as a whole drag, a whole typed price, a list of weights, "See it without them" or Start over. Her typing and the move that follows it are two steps. A refusal isn't one, and nor is an edit that leaves everything as it was.
- Setting a lock is a step too, so one Undo releases it and the next may move that weight.
- Ctrl+Z and Ctrl+Shift+Z do what Undo and Redo do, even in the box for a weight, a price or the budget. But if a typed weight is waiting, Ctrl+Z only drops it, and Ctrl+Shift+Z enters it first. In any other text box, they only undo and redo that box's own typing.
- Start over brings back the sample, with its criteria, requirements and names and no minimums, but keeps each lock and its weight. The unlocked weights share the rest in the sample's proportions. It changes nothing, and says what to unlock, if a criterion that she added or renamed is locked, or if the locks would leave the sample's weights short of 100%.
- Start over and Remove don't ask first. A reload, or an edit in another tab, ends Undo, and what they erased is then lost.

### Saves

- A rehearsal that an earlier version saved still opens, with the same figures and locks. If it repeats a name, the newer bidder, criterion or requirement gets a number, as above. A criterion or a requirement with a blank name is called "Unnamed".
- A save can't be read if it's damaged, breaks a limit, or has weights that don't add up to 100%. The page then opens on the sample, says so near the top, and leaves the saved text alone until her first change. A price's first digit is a change, but Start over on the sample isn't.

### On the screen

- Cards that are side by side are level, however long any name is. The cards and the sentences show names whole, but the scoreboard shortens a long one, so there two bidders may differ only by color.
- High-contrast mode loses the bars and the legends' colors.

## What's proved

These hold for every tender that she can set up, with any weights and bids. The scoring rules are written a second time in site/src/rules/rulebook.stet, and the code is proved against that.

**Weights and her tender**

- The weights add up to 100%. A weight goes where she sends it, as far as the locks allow, and locking one changes no weight.
- No edit moves a locked weight, or sets or releases a lock, though Undo and Redo aren't covered. Only a weight's own row can lock or unlock it, and only the toolbar and the undo keys can undo, redo or start over.
- A list is used just if it has a number from 0 to 100 for each criterion, they make 100%, and no locked weight would move. Each weight is then exactly its number, and nothing else changes. A list that's refused, or that matches the weights in use, changes nothing.
- Adding, renaming or removing a criterion or a requirement leaves the others' names, minimums, marks, ticks and order alone. If that edit or Start over is refused, nothing changes.
- Adding or renaming one changes no score, place or winning price, and a new one starts as the rules say. A criterion can be removed just when they say, and its weight is shared out as if she'd moved it to 0%.

**Bidders' names**

- No two bidders have the same name in the sample or in a save that's been opened, and no edit gives two the same. A blank one counts as "The green firm" and the like.
- Renaming a bidder changes only that name, and a refusal changes nothing. A name that isn't blank or refused is kept as typed, less the spaces at its ends. Telling a save's bidders apart changes only their names, and nothing if they all differ.

**Scores and winning prices**

- Each valid bid gets exactly the score that the formulas give, and its points for each criterion add up to that, to the nearest tenth. No other bid gets a score. A bid is only left out for a true reason, with its first unmet requirement before any other, and then its first missed minimum.
- Valid bids are placed by score, and then by the tie rule. No place is shared or skipped, and if any bid is valid there's a winner. Better marks never lower a score, and no valid bid is placed behind one that costs more and is better at nothing.
- A bid that fails a requirement or a minimum has no score, place or winning price. The other bids' figures, and the group that decides who wins, are as if it had never been sent.
- A card's winning price puts that bid first. So does every lower price, and no higher one. The card says "No price wins", "Any price", "Winner" and "Still wins" exactly when they're true, and the scoreboard states the same price. A price that the page has written is read back as the same price, and so are its bare digits.
- A mark's worth is just what the rules say. It's "Any amount" only if there's no limit, and "Pass or fail" if the minimum is 10.

**Also-rans, the strips and the chart**

- The page says "No also-ran decides who wins" only if no group of them, taken away, would change the winner. Otherwise it finds the smallest such group, in the cards' order, and the bid that would win whether they sat out or were never sent. That group has only valid bids, one of which has the lowest valid price. With a fixed budget there's never such a group.
- At every price weight that the locks allow, the strips have the right winner, and are hatched just where such a group decides. The chart has each bid's winning price there, for the weights that it's given.

Moving a weight, working out the cards' figures and looking for also-rans are also proved always to finish, and never to crash. The other proofs only say that an answer is right if there is one. For instance, the search for a name's free number isn't proved to end. Those about locks, edits and who may undo also assume that pages behave as Stet's experimental model says.

## What's only tested

The proofs are about what the page works out, so they stop at these places.

- **They stop at what she types and presses.** Turning a key or a touch into the right edit is only tested. So are the order of her typing and her next move, half-typed prices, splitting a list and reading a weight. Touch is tested in Chromium's emulation, and hasn't been tried on a real phone.
- **They stop at what she reads.** Apart from the wording that "What's proved" mentions, putting the right figure or name on the screen is only tested. That includes a card's score and its reason, the result and how much more the winner costs, the warning, the refusals, the layout, the keyboard's focus and printing.
- **They stop at the note and the chart.** Putting the note together from the proved answers is only tested, including giving each criterion its own mark's worth, measured from the cheapest valid bid. The chart is given her weights with Price moved to 0%, and it's only tested that this makes no difference.
- **They stop at Undo, Redo, a reload and another tab.** Each brings back weights that are proved to add up to 100%. That it's the right rehearsal is only tested, as are saving, earlier saves and unreadable ones.

Some rules are only tested too:

- Weights give way in proportion, from a list's values if she has used one, and come back after a drag to 100%.
- A refused list gets the right reason, and its box shows the right order.
- The right names are accepted, the right spellings count as the same, and a repeat gets the right number.
- There's room for six criteria and six requirements, "Add a bidder" gives the right marks and ticks, and Start over is refused, or brings back the sample, as the rules say.

As a check on the proofs, the tests also work out scores, places, winning prices and also-rans a separate slow way, on random tenders. And as it runs, the page checks each typed price, each save that it loads, and that every criterion and requirement has a name of 1 to 40 characters that differs from the others by more than case.

## Working on it

    stet prove             # proves the rules
    stet test --scripts    # runs the tests, some of which need Chromium
    stet release           # writes the site to site/dist

In site/src, rules/ has the arithmetic, words/ turns its answers into sentences, and views/ draws the page. session.stet keeps the rehearsal and its history, state.stet has the edits, and rules/saves/ opens earlier saves. Each criterion and requirement has a fixed id, under which all that belongs to it is kept. Tests and styles sit beside the files that they're for, and helpers/ has what the tests share. The scripts in test/ drive the built site in real time.

The page uses Stet's look, icons, dialog, menus, toasts, tooltips, shortcuts, data table and undo. It leaves out tabs, since the price method has no panel of its own, and the dialog's questions, since Undo takes their place. A list of weights isn't in a popover or a dialog, since it has to stay open while she releases a lock, and its reason isn't a toast, since it belongs beside her text. This kit has no part for charts, so those are drawn here.
