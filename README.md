# Hedges and Blue Eyes

A logic puzzle for the browser. Up to six perfect logicians know that at least one of them has blue eyes, and each rings a bell on the first evening that they can deduce their own color. You draw hedges that block their sight, so that the bells ring on the evenings that you're asked for.

It's written in Stet, whose pages are experimental. It has been tried only in Chromium.

    stet run --watch                   # serves it at http://127.0.0.1:8080 (needs Node 22.15)
    stet prove --thorough
    stet test --thorough --scripts
    stet release                       # writes a static site to site/dist

## How to play

- **Plant** by drawing across the soil in front of someone, by tapping it, or by dragging from them to the person you want hidden. Do it again to cut. Tab works too, with Enter or Space, and so does a screen reader's default action. On a plot, an islander, the pencil or the gardener's buttons, one press acts once, however long it's held. The other buttons may repeat under a held key. A blocked line of sight is dotted, and has an arrowhead at the person who's hidden.
- **A tap** on a hedge, yews, rocks or a cross is for the plot whose drawing is on top there, and so are the highlight and the caption. Elsewhere it's for the nearest plot within reach. A stroke goes by the plots' middles.
- **Cross out** the plots that you've ruled out, with the Pencil switch beside the scissors, on any island but your own.
- **Let the days pass** to hear the bells, or pick an evening in the chart. Any hedges that give the wanted bells win, and no more than par earns a star.
- **Tap an islander** to see the possibilities that they still believe in on each day, and which bell or silence ruled out each of the others. Tap a possibility to step inside it, and ask what the people there would believe, as deep as you like.
- **Ask the gardener** what to do with the hedges that you've planted, on any island but your own. The button is hidden only while a win in par is showing.
- **All islands** has twenty puzzles. Later ones add rocks, yews that can't be cut, and *rumors*: several sets of eye colors that one layout has to suit. It also has endless generated puzzles, and an island of your own, which you can send to a friend as a link once its hedges change the bells. A gift whose bells are the same without any hedges is treated as a link that leads to no island.

The browser keeps your stars and sprouts for the twenty puzzles, which puzzles the gardener has helped with, and your own island, which is the same in every tab. It also keeps the hedges of each level, generated puzzle and gift:

- A tab where you've changed that puzzle's hedges keeps its own layout, through reloads too, so two tabs can try different ones.
- Any other tab opens the puzzle with the layout that was changed last, in whichever tab. Undo, Redo and cutting all hedges are changes. Opening a puzzle isn't.
- A puzzle opens on day 1, with nothing to undo, and wins nothing until the days pass.
- Back and Forward open a puzzle as a reload would, so it has no crosses and no gardener's answers.
- Saving one puzzle's hedges never disturbs another's.

If two tabs save your stars, your sprouts, your own island or one puzzle's hedges within a few milliseconds, one of the changes may be lost. If the browser won't save, the page says so. A tab that the browser duplicates or restores counts as the one that it came from.

Undo takes back any change to the hedges, or on your own island to the people and their eyes. It forgets its steps when you leave the island, or another tab changes it.

At browser font sizes from 16 to 24 pixels, in a window of at least 1024 × 700, the map is at least 400 pixels wide, and none of its tools covers an islander or a plot. The panels move to make room. With forced colors, eyes, the marks for bells and a pencil that's on keep their usual colors.

### The pencil

It's off when a puzzle opens. While it's on, a tap, Enter or Space crosses out a bare plot, or rubs out its cross. A stroke picks its plots as it does for planting. If the first has a cross it rubs them all out, and otherwise it crosses out the bare ones. The pencil leaves hedges, yews and rocks alone, without a word, and tapping an islander still opens their beliefs.

Until you rub it out, a crossed-out plot is treated as rocks are, and nothing is planted there. With the pencil off, a stroke passes over it, and a tap or a key says "You crossed that out." The one exception is Undo or Redo, which may bring a hedge back, and rubs out the cross under it.

Crosses are the same in every rumor. Making one or rubbing it out isn't a change: it isn't undone, doesn't rewind the days, and leaves the gardener's answers. Cutting all hedges leaves the crosses. They aren't saved, and go when you leave the island or reload.

### The gardener

A *best layout* wins every rumor with exactly par hedges. The gardener aims for whichever are nearest to your hedges, counting each cut or planting as one change. The next step is a change that brings you one nearer: cutting a *hopeless* hedge if there is one, or else any other cut, or else a planting. A hedge is hopeless if, alone with the yews, it silences someone who should ring in some rumor. Ties go by who stands behind the hedge, and then by who's hidden, from Ada to Fay.

Each press gives one more answer:

1. How many hedges there are to cut and to plant. For a best layout that's "Nothing to change", and there's no more to ask.
2. Who stands behind the next step's plot. They're marked on the map.
3. The step itself, with its plot marked, and whom a hopeless hedge silences. "Do it" makes that change, like any other.

The answers stay until the hedges change, or you leave or reload. Asking isn't a change.

Crosses never alter the first answer. Of the nearest best layouts, the gardener aims for those with the fewest crossed-out plots, and leaves those plots for last. So a new step is on a cross only when no other change brings you nearer, and then rule 9 wins over your cross. The third answer keeps to whoever the second named, even if you've crossed out that plot since. While the step's plot is crossed out, the gardener says so, and "Rub it out" takes the place of "Do it". "Do it" plants or cuts even when the pencil is on.

**The third answer costs the star,** and its button says so. The puzzle is then *helped*, for good and in every tab. A helped win in par shows a sprout, which counts as solved but not as a star, and a helped win over par is offered no star. A level that already has its star keeps it, and all help there is free. Nor is there a warning on a puzzle that's already helped. Help goes by a puzzle's link, as its hedges do.

If the browser won't save that a puzzle is helped, you still get the answer, and the page says so. That tab counts the help, and tries again with each question, change or win. A reload before then forgets it. On a screen so narrow that an islander's beliefs would cover the answer, asking closes them.

## The rules that it keeps

1. An islander rings on the first evening when every possibility that fits their sight, and the bells so far, agrees on their color.
2. All the decisions of one evening happen together.
3. Everyone knows the hedges, and that at least one of them has blue eyes. They hear whose bell rings, but not what color it's for. The speech bubbles are just for the player.
4. Each target comes from a real layout of hedges.
5. No layout wins a puzzle with fewer hedges than its par, and some layout wins with exactly par.
6. A link to a puzzle that needs planting always opens that same puzzle: its people, eyes, rumors, rocks, yews and wanted bells.
7. Closing a tab never loses the hedges that you changed last on a puzzle.
8. Reaching an evening plays the notes of just those who ring on it, and none if it's reached while muted. Once an evening's notes have begun, they may go on starting for a quarter of a second after Mute, and then fade out.
9. From any hedges, following the gardener reaches a best layout in exactly as many changes as the first answer counted, and no fewer would do.
10. When the gardener says that someone can never ring with a hedge, that's true whatever else you plant.
11. A helped puzzle never earns a star, and asking never takes away a star that a level has earned. The one exception is help that the browser wouldn't save, as above.
12. No plot ever has both a hedge and a cross.
13. Crosses never change the bells that your hedges give, or whether they win.
14. Back and Forward never lose a hedge that you planted. One that the browser wouldn't save, as the page will have said, lasts only while the browser keeps that page.
15. One click, tap, key or activation on the map acts once, on the thing that you chose.

**A hedge works one way.** It blocks the view of the islander behind it, who can still be seen, and it takes two to block both ways. A search of every two-way layout for up to six islanders found only the classic schedule or total silence, so two-way hedges would leave no puzzle.

## Known limits

REVIEWS.md has the steps for each.

- A double click on the gardener's button can take the third answer, and so cost the star, before its warning has been read.
- The third answer may be to plant on a cross, even when a best layout avoids every cross. That happens when such a layout is farther away, or you crossed out the plot after the second answer.
- A tab that was left open on a puzzle doesn't show another tab's later hedges, and one change there replaces them.
- Shrinking your own island loses the hedges of those who go, once you leave it.
- A double click in All islands can plant a hedge in the puzzle that it opens.
- Pinching or swiping the map draws on it, and doesn't zoom or scroll.

## What's proved

The proofs cover the game's logic, and not the page that shows it. Rules 1 to 4, 10 and 12 are proved. So are parts of rules 5, 9 and 13, as below. Rules 6, 7, 8, 11, 14 and 15 rest on tests.

**The bells**
- For any hedges and eyes, and on every day without end, an islander has rung exactly when rule 1 says, going only by the bells of earlier evenings. So a schedule's "never" means never.
- The possibilities considered are all the colorings with at least one pair of blue eyes.
- On an island of *n* people, no bell comes after evening *n*, and nobody's possibilities change after the day that follows. So the chart's "Never" column and the "Later" tab can stand for the rest of time.
- The shortcut that's used to find par and to advise gives the same bells as rule 1. It's explained in chains.stet, which is a spoiler.
- Whoever is hidden from someone with blue eyes never rings.
- Working out the bells always ends, and never panics.
- An evening's list of ringers has everyone who rings on it, once, and nobody else.

**The beliefs**
- What an islander believes is exactly what fits their sight and the bells so far. It always includes the truth, and is down to one color of their own just when they've rung or will that evening.
- What they've ruled out is exactly what fits their sight but not the bells. The reason for each is true, and comes from the earliest evening that gave one.
- Neither list repeats a possibility, and each one that's believed is put under the right color, once.
- A color that an islander knows is the true one. They know the color of everyone they see, and their own just when they've rung or will that evening.
- What they say of their own color is true. Nobody says "I'll never know my color" who could deduce it on any day.

**The puzzles**
- A puzzle's wanted bells come from a layout that you're allowed to plant.
- No layout wins a generated puzzle or a gift with fewer hedges than its par, and one wins with exactly par. Working out par never changes the puzzle's rumors, rocks, yews or wanted bells. For the twenty puzzles, par is only tested.
- A generated puzzle's par is never 0, and no gift that a link opens can be won by planting nothing. That every other gift does open is only tested.
- Your hedges win exactly when they give the wanted bells in every rumor. Otherwise the bell that's reported is the first wrong one, by rumor and then from Ada to Fay, with the true evenings.
- A hedge can be planted on any plot but rocks or yews, and never counts twice. Planting or cutting one leaves the others alone.
- With the pencil off, a stroke plants or cuts just the plots that it picks, and passes over crosses. One from an islander to another changes only the plot that hides the second from the first. Which plots any other stroke picks, and who is under the pointer, are only tested.
- Recording a win keeps that level's fewest hedges so far, and changes no other level.
- In All islands, a level has a star just when it has a recorded win in par without help. Failing that, it has a sprout just when it has a helped one. That wins and help are recorded rightly is only tested, and so is the star or sprout that's shown as you win.

**The pencil**
- No plot has both a hedge and a cross, and no cross is on yews or rocks. That's a rule of the type that holds them, so no code can break it.
- Making or rubbing out crosses, singly or by a stroke, leaves the hedges and the ground exactly as they were. That the page works out the bells and the win from those alone is only tested.
- A pencil stroke rubs out all the plots that it picked if the first has a cross, and otherwise crosses out the bare ones. It changes no other.
- A planting stroke keeps every cross. A layout that Undo or Redo brings back rubs out just the crosses under its hedges. That a tap or the gardener's button never plants on a cross is only tested.

**The gardener**
- The gardener considers every best layout, and no other.
- From any hedges and crosses, the numbers to cut and to plant are those of a best layout, and no best layout takes fewer changes.
- The next step is never on rocks or yews, and is a cut just when there's a hedge there. Making it takes exactly one off the count. Which of several such steps comes first is only tested.
- There's nothing to change just when your hedges win every rumor with exactly par.
- If one of the nearest best layouts avoids all your crosses, the next step leads toward one that does. That may not hold for a cross that's made after the second answer. That case is only tested, and so is the advice when none avoids them.
- Whoever is said never to ring with a hedge should ring in that rumor, and never does, whatever else is planted. That every hopeless hedge is noticed, and that the first rumor and islander are named, is only tested.

**Your own island**
- The island is saved and sent as one number, which reads back as the same people, eyes and hedges. As a gift, it asks for the bells that those hedges give. Putting that number in a link, and saving it, are only tested.
- Changing someone's eyes changes nothing else, and is refused just when they're the last blue pair. Changing the number of islanders keeps the hedges and eyes of those who stay, except that Ada's turn blue if nobody else's would be.

**Where the proofs stop.** They're about the functions in site/src/rules, when they return, and only working out the bells is proved always to return. They say nothing of taps and keys, saving, sound, which values the page passes to those functions, or how it draws their answers. Nor do they cover wording, apart from what islanders say of their own color. So the sentences that give a reason, a wrong bell or the gardener's advice are only tested. The claims use `eye_color`, `Level.par`, `islander_at` and `Stroke.plots` as the code does, so read those as part of the rules.

## What's checked as it runs

A world or an islander has to belong to the island that it's used with, the gardener's hedges have to be on the puzzle's own ground, and a puzzle needs at least one rumor. A call that broke one of those would panic. A link or a saved number that isn't a real island is refused. Saved hedges that can't be read leave that one puzzle bare.

## What's only tested

- Links keep their meaning. links.tests fixes each part of a gift's number, and the puzzles of seven gifts, three levels and over a hundred seeds of each weather. returning.tests opens old links and saves in the page itself. If one of those fails, mend the code and not the answer.
- A gift opens just when its hedges change the bells. That's tried on every gift of two or three people, and on drawn ones of any size.
- Each of the twenty pars is the fewest hedges possible, and each level has the rocks and yews that are written for it.
- Generating a puzzle ends, and gives one that has bells.
- The chart, the map and the notebook agree with a plain model on every day of 17 islands (any_island.tests).
- After each event of every page test, the ground and the rumor being played are the puzzle's own, and your own island is the one that's saved.
- Two tabs that change your own island stay the same, and Undo and Redo go through every kind of change to it (state/own_island.tests).
- Which hedges a puzzle opens with, as three tabs change, reload and close, agrees with a plain model (state/kept_hedges.tests).
- Back and Forward open each island afresh with the tab's latest hedges, on random walks through Chromium's history that visit another site too, with its back/forward cache on (test/history.mjs).
- The gardener agrees with a plain model that tries every layout, at each step from seven starts, with and without crosses, on every level, on six generated puzzles and gifts, and on drawn puzzles (rules/gardener.tests).
- The gardener's answers and marks, what clears them, and that they're in view together on a phone (views/gardener.tests). What's there for a screen reader hasn't been tried with a real one.
- Hedges, crosses, Undo, Redo and the bells agree with a plain model in random play (pencil.tests), and any stroke treats crosses as it would rocks (rules/stroke.tests).
- The pencil's switch, its captions, and that crosses go when you leave (views/crosses.tests). What's there for a screen reader hasn't been tried with a real one. The colors of a cross and of the switch were only looked at.
- Rule 11, with tabs that slept through a save, with full storage, and with three tabs against a plain model (state/help.tests).
- A held Enter or Space acts once on every plot and islander of two levels (views/map.tests), and on the pencil and the gardener's buttons.
- A click, a tap, or the default action in Chromium's accessibility tree does just what Enter does, on every plot and islander of four levels, with the pencil off and on (test/activation.mjs).
- A tap, with its highlight, caption and focus, is for the plot that's drawn there. That's tried at the middle and the far ends of every plot of four levels, going by a picture of the map (test/taps.mjs).
- The map's width, and that nothing covers it, at each font size from 16 to 24 pixels, in drawn windows, by mouse and by touch (test/large_text.mjs).
- Eye colors, the marks for bells and the pencil show in Chromium's light and dark forced colors, going by the page's pixels (test/forced_colors.mjs).
- Which notes are played on each evening, in a rumor or a daydream too, that they all start within a quarter of a second, and that an evening that's reached while muted plays none (state/chimes.tests). Of the Web Audio that makes a note, only that it raises no error is tested.
- The rest of the page: the verdict, the other wording, strokes by mouse and finger, the keyboard, undo, saving, several tabs that win at once, and narrow screens. One test plays the whole game. The hints aren't tested, and nor are the lessons but the second.

## The code

| In site/src | What it has |
|-|-|
| rules/ | Plain functions and their claims. Start with forecast.stet. fewest.stet finds par and the best layouts, and gardener.stet advises. sketch.stet keeps the crosses. chains.stet, chain_proof.stet and the lemmas' files are only for proofs. |
| state/ | The page's vars, and what changes them. picking.stet finds what's under the pointer. |
| views/ | The HTML and SVG, each with its styles, and the page tests. |

Page tests all run in Chromium, since the simulated browser lacks the BroadcastChannel that kept_hedges.stet uses. The scripts in test/ drive the built page there, for what a page test can't set up. To run one alone, use `stet build`, and then `SITE=site/tmp/site test/history.mjs`.

It uses Stet's look, icons, dialog, tabs, toasts, tooltips, shortcuts and undo. It leaves out extra/data_table, since the bell chart is a timeline whose headings pick an evening, and has nothing to sort, filter or turn into cards.
