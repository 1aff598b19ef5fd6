# Tender Weights Rehearsal

A page where a council buyer tries the scoring weights for a street cleaning contract on made-up bids, and sees in pounds what they'd pay for before she publishes them. It has no server, and keeps her rehearsal in her browser.

It's written in Stet, whose pages are experimental. It has only been tried in Chromium.

    stet run --watch    # serves the page, and needs Node 22.15 or later
    stet prove          # proves the rules
    stet test           # runs the tests, some of which need Chromium
    stet release        # writes the site to site/dist

## Using it

- **Move the weights,** and lock any that are settled. Each card shows its score, and the highest price at which it would win if the other bids stayed as they are.
- **Change a card's** name, price, marks or mandatory requirements. Add bidders, remove them, or have one sit out.
- **Score price** against the lowest bid or a fixed budget.
- **Watch for the warning** that a losing bidder decides who wins. The page opens on such a case.
- **Scroll down** for the winners and winning prices at every price weight, and for a note to copy or print for councillors.

Every change can be undone, including Start over, which resets the locks too. Undo doesn't reach back past a reload, or a change in another tab.

## What the brief left open

- **Is a fixed budget also a ceiling?** Here it is: a bid above it is ruled out, or a polished bid could "win" at a price that the council can't pay. It plays no part when price is scored against the lowest bid.
- **Price** earns its weight × lowest valid price ÷ own price, or its weight × (budget − price) ÷ budget.
- **Quality** is a cleaning plan, a green fleet and local jobs. Each earns its weight × its mark ÷ 10. Liability insurance and a waste carrier licence are mandatory.
- **Ties** go to the cheaper bid, and then to the one listed first. Scores are compared as exact fractions, and rounded only to be shown.
- **Weights** are whole percentages. When one moves, the other unlocked ones give way in proportion, so the last unlocked one can't move.
- **Losing bidders** are taken away one at a time, and not in groups.
- **Limits.** There are at most eight bids, in whole pounds from £1 to £50,000,000 a year. "Any price" and "No price wins" are about that range.

## What's proved

These hold for every set of weights and bids. The claims are in site/src/rules.

| Rule | File |
|-|-|
| The weights add up to 100%. Moving one never changes a locked one, and locking changes none. A weight that's free goes where it's sent, as far as the locks allow. | weights.stet |
| A bid that fails a mandatory requirement never wins. The winner and everyone else's scores are just what they'd be had it never been sent. | ranking.stet |
| If any bid is valid there's exactly one winner, and no valid bid outscores it. A winner that costs more than a valid rival has a better mark for something. | ranking.stet |
| A bid wins at its winning price and at every lower one, and at no higher one. It has no winning price only when no price wins. | winning_price.stet, rehearsal.stet |
| A price that the page has written reads back as the same price, and so do its bare digits. | money.stet |
| An also-ran is reported exactly when taking it away changes the winner, along with who'd win instead. There's at most one, it has the lowest valid price, and a fixed budget never has one. | spoilers.stet |
| Working out and comparing scores can't overflow. | scoring.stet |

## What's only tested

- That the score formulas and the tie rule are those given above. The claims share that code, so it's tested against answers worked out by hand, and against a separate slow model on generated bids.
- That weights give way in proportion, and come back after a drag to 100%.
- Places after first, the chart, the strips, the worth of one mark and all the sentences.
- The page itself: that each control calls the right rule and each figure is shown where it belongs, half-typed prices, Undo, saving, two tabs, phones and printing.

## The code

In site/src, rules/ has the arithmetic, words/ turns its answers into sentences, state.stet has every change that can be made, and views/ draws the page. Tests and styles sit beside the files that they're for.

It uses Stet's look, icons, menus, toasts, tooltips, shortcuts, data table and undo. It leaves out tabs, since the price method is a setting and has no panel of its own, and dialogs, since Undo takes the place of asking "Are you sure?". This kit has no part for charts, so those are drawn here.
