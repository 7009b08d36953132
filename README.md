# Hedges and Blue Eyes

This is a logic puzzle for the browser, for people who enjoy reasoning about what others know. Up to six perfect logicians live on an island. None can see their own eyes, and each rings a bell on the first evening that they can work out their own color. You plant hedges that block their sight, and you win when the bells ring on the evenings that the puzzle asks for.

## Solve your first puzzle

You need Stet, and Node 22.15 or later. Stet's pages are experimental, and this one has been tried only in Chromium. Run this in the project's folder:

    stet run --watch

1. Open http://127.0.0.1:8080/?island=1, which is "A little doubt". Only Ada has blue eyes. The chart wants her bell on evening 2, Cy's on evening 3, and Bo's never.
2. Press "Let the days pass". Ada knows that someone has blue eyes, and sees only brown, so she rings at once. The page says "Ada rang on evening 1, but should ring on evening 2."
3. Drag from Ada to Bo. That plants a hedge in front of Ada, which hides Bo from her.
4. Press "Let the days pass" again. For all Ada knows, the blue eyes could be Bo's, until Bo stays silent on the first evening. She rings on the second, and the page says "Right on schedule!" You used the fewest hedges possible, so you earn a star.
5. Press "Sail on" for the next puzzle.

If a bell surprises you, tap that islander to see what they believe. If you're stuck, press "Need a hint?" or "Ask the gardener".

## What's proved, and what's only tested

The game's logic is proved, which means that Stet has checked it for every input:

- Each islander rings on just the evening that logic allows, and believes just what fits their sight and the bells.
- Every puzzle can be won, and your hedges win exactly when they give the wanted bells.
- The par of a generated puzzle or a friend's is the fewest hedges that can win it.
- The gardener's advice leads to a win in par by the fewest changes.
- No plot ever has both a hedge and a pencil's cross.

The page round that logic is only tested. That includes taps and keys, what's drawn, sound, saving, Back and Forward, and what help does to a star. So are the pars of the twenty levels, and that a link always opens the same puzzle. Touch and screen readers were tried in headless Chromium, with no real phone or screen reader.

Below, a note under a group of rules says just how far its proofs go. Any other rule is only tested.

## The rules

### The bells

1. Everyone knows the hedges, and that at least one of them has blue eyes. They hear whose bell rings, but not what color it's for. The speech bubbles are just for the player.
2. An islander rings on the first evening when every possibility that fits their sight, and the bells so far, agrees on their color. All the decisions of one evening happen together.
3. A hedge works one way. It blocks the view of the islander behind it, who can still be seen, so it takes two to block both ways. A blocked line of sight is dotted, with an arrowhead at whoever is hidden. (A search of every two-way layout for up to six islanders found only the classic schedule or total silence, which would leave no puzzle.)
4. You let the days pass to hear the bells, or pick an evening in the chart. Reaching an evening plays the notes of just those who ring on it, and none while muted. Notes of an evening that has begun may go on starting for a quarter of a second after Mute, and then fade out.
5. Tapping an islander shows the possibilities that they still believe in on each day, and which bell or silence ruled out each of the others. Tapping a possibility steps inside it, where you can ask what its people would believe, as deep as you like.

**Proved:** The bells follow rule 2, with one-way hedges and every coloring that has a blue pair. That holds on every day without end, so "never" means never, and working it out always ends without a panic. With *n* people, no bell comes after evening *n* and no belief changes after the next day, so "Never" and "Later" can stand for the rest of time. Whoever is hidden from someone with blue eyes never rings. An evening's list of ringers has just those who ring, once each. The shortcut that finds par and advice gives the same bells as rule 2.

An islander's two lists hold exactly the possibilities that fit their sight, once each. Those that fit the bells are believed, under the right color, and include the truth. Each of the others has a true reason, from the earliest evening that gave one. They know the true color of everyone they see, and their own just when they've rung or will that evening. What they say of their own color is true, even "I'll never know my color".

### Puzzles and stars

6. "All islands" has twenty levels, endless generated puzzles, and an island of your own. Later puzzles add rocks, where nothing grows, and yews, which block sight and can't be cut. Some have *rumors*: several sets of eye colors that one layout has to suit.
7. Each puzzle's wanted bells come from a layout that you're allowed to plant, and any hedges that give them in every rumor win. Otherwise you're told the first wrong bell, by rumor and then from Ada to Fay.
8. *Par* is the fewest hedges that can win. A win in par earns a star, unless the puzzle is helped (rule 24). Each level records the fewest hedges that you've won it with.
9. A link to a puzzle that needs planting always opens the same people, eyes, rumors, rocks, yews and wanted bells.

**Proved:** The wanted bells, the win and the first wrong bell are as rule 7 says, with their true evenings. Par is right for every generated puzzle and gift, and is never 0 for a generated one. Finding it changes nothing else about the puzzle. Recording a win keeps that level's fewest hedges, and changes no other level. "All islands" gives a star just for a recorded win in par without help, and failing that, a sprout just for a helped one. That wins and help are recorded rightly is only tested, and so is the prize that's shown as you win.

### Your own island

10. You choose its people and their eyes, and plant what you like. It has no pencil and no gardener. A change of eyes is refused just when they're the last blue pair. Changing the number of islanders keeps the hedges and eyes of those who stay, except that Ada's turn blue if nobody else's would be.
11. Once its hedges change the bells, you can send it to a friend as a link. That *gift* asks for the bells that your hedges gave. A gift whose bells are the same without any hedges is treated as a link that leads to no island.

**Proved:** Changing eyes or the number of islanders does just what rule 10 says. The island's number reads back as the same people, eyes and hedges, and as a gift it asks for their bells. No gift that opens can be won by planting nothing. That every other gift opens is only tested, and so are saving the number and putting it in a link.

### Planting

12. A *plot* is the soil in front of one islander, in line with another. You plant it by tapping it, by drawing across it, or by dragging from that islander to the other. Doing that again cuts the hedge. Tab with Enter or Space works too, and so does a screen reader's default action.
13. One click, tap, key or activation on the map acts once, on the thing that you chose. A key that's held there acts once too, as it does on the pencil and the gardener's buttons. The other buttons may repeat.
14. A tap on a hedge, yews, rocks or a cross is for the plot whose drawing is on top there, and so are the highlight and the caption. Elsewhere it's for the islander that it's on, or the nearest plot within reach. A stroke goes by the plots' middles.
15. Undo takes back any change to the hedges, or on your own island to the people and their eyes. It forgets its steps when you leave the island, or another tab changes your own.

**Proved:** A hedge can be planted on any plot but rocks or yews, never counts twice, and leaves the others alone. A planting stroke changes just the plots that it picks. One from an islander to another changes only the plot that hides the second from the first. Which plots any other stroke picks, and who is under the pointer, are only tested.

### The pencil

16. The Pencil switch, beside the scissors, lets you cross out the plots that you've ruled out. While it's on, a tap, Enter or Space crosses out a bare plot, or rubs out its cross. A stroke picks its plots as it does for planting. If the first has a cross it rubs them all out, and otherwise it crosses out the bare ones. The pencil leaves hedges, yews and rocks alone, without a word, and tapping an islander still opens their beliefs.
17. No plot ever has both a hedge and a cross. With the pencil off, a stroke passes over a cross as it would rocks, and a tap or a key says "You crossed that out." If Undo or Redo brings a hedge back, that rubs out the cross under it.
18. Crosses never change the bells, or whether you win. They're the same in every rumor, and outlast cutting all hedges. Making one or rubbing it out isn't a change: it isn't undone or saved, doesn't rewind the days, and leaves the gardener's answers.

**Proved:** Crosses are only ever on bare plots. Given the plots that a stroke picks, or a layout that's brought back, they change just as rules 16 and 17 say. Making or rubbing them out never alters the hedges or the ground. That the page judges the hedges alone is only tested, and so is that a tap or "Do it" never plants on a cross.

### The gardener

19. "Ask the gardener" is hidden only while a win in par is showing. Each press gives one more answer, and they stay until the hedges change. Asking isn't a change. On a screen so narrow that an islander's beliefs would cover the answer, asking closes them.
    - The first says how many hedges there are to cut and to plant. If that's "Nothing to change", there's no more to ask.
    - The second says who stands behind the next step's plot, and marks them on the map.
    - The third gives the step, marks its plot, and says whom a hopeless hedge silences. "Do it" makes that change like any other, even when the pencil is on.
20. A *best layout* wins with exactly par hedges. The gardener aims for whichever are nearest to your hedges, counting each cut or planting as one change. From any hedges, following the gardener reaches one in exactly as many changes as the first answer counted, and no fewer would do.
21. The next step cuts a *hopeless* hedge if there is one, or else makes any other cut, or else plants. Ties go by who stands behind the hedge, and then by who's hidden, from Ada to Fay.
22. A hedge is hopeless if, alone with the yews, it silences someone who should ring in some rumor. When the gardener says that they can never ring with it, that's true whatever else you plant.
23. Crosses never alter the first answer. Of the nearest best layouts, the gardener aims for those with the fewest crossed-out plots, and leaves those plots for last. So a new step is on a cross only when no other change brings you nearer. The third answer keeps to whoever the second named, even if you've crossed out that plot since. While the step's plot is crossed out, the gardener says so, and "Rub it out" takes the place of "Do it".
24. The third answer costs the star, and its button says so. The puzzle is then *helped*, for good and in every tab, and never earns a star. A helped win in par shows a sprout, which counts as solved, and a helped win over par is offered no star. A level that already has its star keeps it, and all help there is free. There's no warning on such a level, or on a puzzle that's already helped.
25. If the browser won't save that a puzzle is helped, you still get the answer. That tab counts the help, and tries again with each question, change or win. A reload before then forgets it, which is the one exception to rule 24.

**Proved:** Rule 20 holds for any hedges and crosses, and rule 22's "never" is true. The gardener considers every best layout and no other, and has nothing to change just when your hedges are one. A step is never on rocks or yews, and is a cut just when there's a hedge there. If one of the nearest best layouts avoids all your crosses, the step leads toward one that does, unless you made a cross after the second answer. The order of the steps is only tested, as are the other advice about crosses, that every hopeless hedge is noticed, and which rumor and islander are named.

### What the browser keeps

26. The browser keeps your stars and sprouts for the twenty levels, and your own island, which is the same in every tab. For any puzzle, it keeps the hedges and whether it's helped, going by the puzzle's link. Saving one puzzle's hedges never disturbs another's.
27. A tab where you've changed a puzzle's hedges keeps its own layout, so two tabs can try different ones. Any other tab opens the layout that was changed last, in whichever tab. Undo, Redo and cutting all hedges are changes, and opening a puzzle isn't. A tab that the browser duplicates or restores counts as the one that it came from.
28. Reloading, Back and Forward never lose a hedge that you planted, and closing a tab never loses the layout that was changed last.
29. Whether by a link, a reload, Back or Forward, a puzzle opens on day 1 with the pencil off. It has no crosses, no gardener's answers and nothing to undo, and wins nothing until the days pass.
30. If the browser won't save something, the page says so. Hedges that it wouldn't save last only while the browser keeps that page. If two tabs save your stars, your sprouts, your own island or one puzzle's hedges within a few milliseconds, one of the changes may be lost.
31. A link or a saved number that isn't a real island is refused. Saved hedges that can't be read leave that one puzzle bare.

### The screen

32. At browser font sizes from 16 to 24 pixels, in a window of at least 1024 × 700, the map is at least 400 pixels wide, and none of its tools covers an islander or a plot. The panels move to make room.
33. With forced colors, eyes, the marks for bells and a pencil that's on keep their usual colors.

## Known limits

- **A double click can cost the star.** After the gardener's first answer, the button has no warning yet. A double click or tap then takes the second answer and the third, before you can read it.
- **The third answer may be to plant on a cross,** even when a best layout avoids every cross. That happens when such a layout is farther away: on level 4, hide Dot from Bo, cross out Bo from Dot, and ask three times. It also happens if you cross out the plot after the second answer.
- **A tab that was left open can replace later work.** It doesn't show the hedges that another tab has since planted on its puzzle. One change there replaces them as the layout that was changed last, and Undo doesn't bring them back.
- **Shrinking your own island loses the hedges of those who go.** Undo brings them back only until you leave the island. Adding the people again doesn't.
- **A double click in "All islands" can plant a hedge.** The first click opens a puzzle, and the second lands on its map. Undo takes it back.
- **Pinching or swiping the map draws on it,** and doesn't zoom or scroll. Undo takes that back too.

## For programmers

    stet prove --thorough              # proves the claims
    stet test --thorough --scripts     # runs every test
    stet release                       # writes a static site to site/dist

| In site/ | What it has |
|-|-|
| src/rules/ | Plain functions and their claims. Start with forecast.stet, which works out the bells. fewest.stet finds par and the best layouts, gardener.stet advises, and hit.stet says what a press is for. chains.stet explains the shortcut, and is a spoiler. It, chain_proof.stet and the lemmas' files are only for proofs. |
| src/state/ | The page's vars, and what changes them. stars.stet, help.stet, kept_hedges.stet and own_island.stet each save one thing. |
| src/views/ | The HTML and SVG, each with its styles. |
| breakpoints.css | Every style that depends on the window's size. |

The page uses Stet's look, icons, dialog, tabs, toasts, tooltips, shortcuts and undo. It leaves out extra/data_table, since the bell chart is a timeline whose headings pick an evening, and has nothing to sort, filter or turn into cards.

### Names in the code

| Name | What it means |
|-|-|
| world | One set of eye colors. The page calls a puzzle's worlds rumors, and an islander's possibilities. |
| `Ground`, `Garden`, `Sketch` | The ground has the yews and rocks. A garden adds the player's hedges, and is what the rules call a layout. A sketch adds the crosses. |
| `Island` | Who can see whom. Its `hedges` include the yews. |
| `Forecast` | Everyone's bells, in every world of one island. |
| answer, par | A puzzle's answer is the garden that its wanted bells came from. Its size is par once the puzzle is finished. |
| `Design` | The people, eyes and hedges of your own island or a gift. |
| `Place`, slug | An island that you can go to, and its name in a link. |
| almanac, atlas | The twenty levels, and the dialog "All islands". |
| voyage, `Weather` | A generated puzzle, which the page calls uncharted, and how hard it is. |
| mind, notebook, daydream | Whose beliefs are open, the card that shows them, and a possibility that you've stepped inside. |
| `Hit`, `Stroke`, aim | What's under the pointer, one press until it's let go, and the plot that's lit. |
| tab's copy, shared copy | The two saved layouts of rule 27. Their storage keys are "drafts" and "hedges/" with the slug. |

### Where the proofs stop

The claims are about the functions in src/rules, when they return, and only working out the bells is proved always to return. They say nothing of which values the page passes to those functions, or how it draws their answers. Nor do they cover wording, apart from what islanders say of their own color. They use `eye_color`, `Level.par`, `islander_at` and `Stroke.plots` as the code does, so read those as part of the rules.

Three things are checked as the page runs, and a call that broke one would panic. A world or an islander has to belong to the island that it's used with, the gardener's hedges have to be on the puzzle's own ground, and a puzzle needs at least one rumor.

### The tests

A file's tests are beside it, and those that span the page are at the top of src/. playing.tests has the helpers that page tests share. Page tests all run in Chromium, since the simulated browser lacks the BroadcastChannel that kept_hedges.stet uses. After each of their events, Stet checks that the ground and the rumor are the puzzle's own, and that your own island is the one that's saved.

- **Plain models** check par and the gardener against trying every layout (rules/), and the chart, the map and the notebook on every day of 17 islands (any_island.tests). Others check the pencil in random play (pencil.tests), and the notes, and three tabs' hedges and help (state/). Keep each model apart from the code that it checks.
- **Old links and saves** are fixed by rules/links.tests and returning.tests. If one of those fails, mend the code and not the answer.
- **The scripts in test/** drive the built page, for what a page test can't set up: Chromium's back/forward cache, its accessibility tree, a picture of what's under a tap, the mouse's other buttons, font sizes and forced colors. To run one alone, use `stet build`, and then `SITE=site/tmp/site test/history.mjs`.

That generating a puzzle ends, and gives one with bells, is only tested. Of the hints' and lessons' wording, only the first hint and the second lesson are tested. Of the Web Audio that makes a note, only that it raises no error is tested. The colors of a cross and of the pencil's switch were only looked at, except in forced colors.
