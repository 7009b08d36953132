# Hedges and Blue Eyes

A logic puzzle for the browser. Up to six perfect logicians know that at least one of them has blue eyes, and each rings a bell on the first evening that they can deduce their own color. You draw hedges that block their sight, so that the bells ring on the evenings that you're asked for.

It's written in Stet, whose pages are experimental. It has been tried only in Chromium.

    stet run --watch                   # serves it at http://127.0.0.1:8080 (needs Node 22.15)
    stet prove --thorough
    stet test --thorough --scripts
    stet release                       # writes a static site to site/dist

## How to play

- **Plant** by drawing across the soil in front of someone, by tapping it, or by dragging from them to the person you want hidden. Do it again to cut. Tab and Enter work too.
- **Let the days pass** to hear the bells, or pick an evening in the chart. Any hedges that give the wanted bells win, and no more than par earns a star.
- **Tap an islander** to see the possibilities that they still believe in on each day, and which bell or silence ruled out each of the others. Tap a possibility to step inside it, and ask what the people there would believe, as deep as you like.
- **All islands** has twenty puzzles. Later ones add rocks, yews that can't be cut, and *rumors*: several sets of eye colors that one layout has to suit. It also has endless generated puzzles, and an island of your own, which you can send to a friend as a link.

The browser keeps your stars for the twenty puzzles, and your own island. A puzzle's hedges last as long as the tab.

## The rules that it keeps

1. An islander rings on the first evening when every possibility that fits their sight, and the bells so far, agrees on their color.
2. All the decisions of one evening happen together.
3. Everyone knows the hedges, and that at least one of them has blue eyes. They hear whose bell rings, but not what color it's for. The speech bubbles are just for the player.
4. Each target comes from a real layout of hedges.

**A hedge works one way,** which SPEC.md leaves open. It blocks the view of the islander behind it, who can still be seen, and it takes two to block both ways. A search of every two-way layout for up to six islanders found only the classic schedule or total silence, so two-way hedges would leave no puzzle.

## What's proved

- For any hedges and eyes, and on every day without end, an islander has rung exactly when rule 1 says, going only by the bells of earlier evenings. So a schedule's "never" means never.
- The possibilities considered are all the colorings with at least one pair of blue eyes.
- What an islander believes is exactly what fits their sight and the bells so far. It always includes the truth, and is down to one color of their own just when they've rung or will that evening. Each reason that's worked out for dropping a possibility is true.
- A puzzle's target is the schedule of a layout whose planted hedges are all on open ground. An attempt's bells are accepted exactly when they match it in every rumor. Trimming spare hedges from an answer doesn't change its target.
- No hedge is planted on rocks, on a yew or twice, and planting or cutting one leaves the others alone.
- Adding a win to the record never makes any level's best worse.

These are about the functions in site/src/rules, when they return. That they always finish is only tested.

## What's only tested

- The schedules agree with a second method that never looks at possibilities (chain_law.tests, which is a spoiler). That's tried for every layout of up to four islanders, and for generated ones of up to six.
- No bell comes later than evening *n* on an island of *n* people. The chart's "Never" column relies on that.
- Each of the twenty pars is the fewest hedges possible. For a generated or shared puzzle, par can be reached, and might be beaten.
- A generated puzzle needs some planting, and links read back as the island that they were made from.
- Everything on the page: the map, the chart, the beliefs and their wording, strokes by mouse and finger, the keyboard, undo, saving and narrow screens. One test plays the whole game. Of the sound, only that it raises no error is tested. The hints and lessons aren't tested.

## The code

| In site/src | What it has |
|-|-|
| rules/ | Plain functions and their claims. Start with forecast.stet. |
| state/ | The page's vars, and what changes them. |
| views/ | The HTML and SVG, each with its styles, and the page tests. |

It uses Stet's look, icons, dialog, tabs, toasts, tooltips, shortcuts and undo. It leaves out extra/data_table, since the bell chart is a timeline whose headings pick an evening, and has nothing to sort, filter or turn into cards.
