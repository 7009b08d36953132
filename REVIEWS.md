# Reviews

## 2027-01-08, at 923020b

I played the built page in Chromium, by mouse, keyboard and emulated touch, at sizes from 320 × 454 to 1366 × 768. I didn't use a real phone or screen reader.

These showed nothing wrong:
- Par, bells, beliefs on every day, and following the gardener from random hedges and crosses, against a model of my own, on the twenty levels, 11 generated puzzles and 5 gifts.
- Every hint and lesson, read against its level's answer.
- Odd and oversized links, a gift with all 30 hedges, and 900 generated puzzles. The slowest opened in 0.25 s.
- Storage that's full, blocked or cut short, held keys, and a stroke that ends off the map.

### Bugs, worst first

**1. On a short touch screen, tapping an islander also jumps to another evening.**
- **Input:** on a touch screen of 667 × 375, which is a phone on its side, open `?island=1` and tap Bo once.
- **Right answer:** Bo's beliefs open on day 1, with "My eyes could still be either color.", as they do for a mouse click at that size. A tap only opens beliefs, and the player picks the day.
- **What it did:** the island went to "Evening 3", and Bo said "My eyes are brown. I rang on evening 2." On level 18, a tap on Eli went to evening 3 and rang three bells. It happened to islanders in the lower half of the map on levels 1, 3, 5 and 18, and at 740 × 360 too. Upright, it happened for a tap on Dot's name on level 18 at 360 × 512 and 320 × 454, but not on taller screens.

**2. After a tap near the end of a plot, the caption and the highlight are for its neighbor.**
- **Input:** on a touch screen of 390 × 844, open `?island=18`, turn the pencil on, and tap Cy from Ada 9 pixels from its middle, toward Dot from Ada.
- **Right answer:** the cross, the highlight and the caption are all for one plot. A tap on its middle says "You’ve ruled out hiding Cy from Ada."
- **What it did:** it crossed out Cy from Ada, but lit Dot from Ada and its line of sight, and said "A hedge here would hide Dot from Ada."

**3. Notes can start just after Mute.** This one is slight.
- **Input:** on your own island, give all six blue eyes and plant nothing. Let the days pass, and press Mute as the first bell sounds.
- **Right answer:** by rule 8, no note starts while muted. Only those already sounding may fade out.
- **What it did:** with Mute pressed 0.06 s after the first note, four more were still due to start, 0.04 to 0.19 s after Mute, going by the start times that the page gave to Web Audio.

### For the owner to decide

I saw each of these. The rules allow them, but they could hurt a player.

- **A double click can cost the star for good.** On level 2, ask the gardener once, and then double-click the button. It has no warning before the first click, and the second gives the third answer. A double tap does the same. Should the button pause before it takes that press?
- **The star can be spent on advice to plant on a cross,** even when a best layout avoids every cross. This is README.md's open question. On level 4, hide Dot from Bo, cross out Bo from Dot, and ask three times. The answer is "Hide Bo from Dot. You’ll have to rub out your cross first.", though hedging Ada and Bo from each other wins in par. On level 3, ask twice, cross out Dot from Ada, and ask again. It names that plot, though Dot from Cy is just as near.
- **A tab that was left open can replace later work.** Open level 20 in two tabs. Plant four hedges in the second, and close it. The first still shows no hedges, and one change there replaces the four for good, since Undo doesn't bring them back.
- **Shrinking your own island loses hedges once you leave.** Hide Bo from Ada and Eli from Fay, choose 2 islanders, and press "Try it". Back on your island, choosing 6 doesn't bring back Eli from Fay, and the steps to undo have gone.
