# Reviews

## 2027-01-08, at 923020b

I played the built page in Chromium, by mouse, keyboard and emulated touch, at sizes from 320 × 454 to 1366 × 768. I didn't use a real phone or screen reader.

These showed nothing wrong:
- Par, bells, beliefs on every day, and following the gardener from random hedges and crosses, against a model of my own, on the twenty levels, 11 generated puzzles and 5 gifts.
- Every hint and lesson, read against its level's answer.
- Odd and oversized links, a gift with all 30 hedges, and 900 generated puzzles. The slowest opened in 0.25 s.
- Storage that's full, blocked or cut short, held keys, and a stroke that ends off the map.

### Bugs, worst first

**1. On a short touch screen, tapping an islander also jumps to another evening.**
- **Input:** on a touch screen of 667 × 375, which is a phone on its side, open `?island=1` and tap Bo once.
- **Right answer:** Bo's beliefs open on day 1, with "My eyes could still be either color.", as they do for a mouse click at that size. A tap only opens beliefs, and the player picks the day.
- **What it did:** the island went to "Evening 3", and Bo said "My eyes are brown. I rang on evening 2." On level 18, a tap on Eli went to evening 3 and rang three bells. It happened to islanders in the lower half of the map on levels 1, 3, 5 and 18, and at 740 × 360 too. Upright, it happened for a tap on Dot's name on level 18 at 360 × 512 and 320 × 454, but not on taller screens.

**2. After a tap near the end of a plot, the caption and the highlight are for its neighbor.**
- **Input:** on a touch screen of 390 × 844, open `?island=18`, turn the pencil on, and tap Cy from Ada 9 pixels from its middle, toward Dot from Ada.
- **Right answer:** the cross, the highlight and the caption are all for one plot. A tap on its middle says "You’ve ruled out hiding Cy from Ada."
- **What it did:** it crossed out Cy from Ada, but lit Dot from Ada and its line of sight, and said "A hedge here would hide Dot from Ada."

**3. Notes can start just after Mute.** This one is slight.
- **Input:** on your own island, give all six blue eyes and plant nothing. Let the days pass, and press Mute as the first bell sounds.
- **Right answer:** by rule 8, no note starts while muted. Only those already sounding may fade out.
- **What it did:** with Mute pressed 0.06 s after the first note, four more were still due to start, 0.04 to 0.19 s after Mute, going by the start times that the page gave to Web Audio.

### For the owner to decide

I saw each of these. The rules allow them, but they could hurt a player.

- **A double click can cost the star for good.** On level 2, ask the gardener once, and then double-click the button. It has no warning before the first click, and the second gives the third answer. A double tap does the same. Should the button pause before it takes that press?
- **The star can be spent on advice to plant on a cross,** even when a best layout avoids every cross. This is README.md's open question. On level 4, hide Dot from Bo, cross out Bo from Dot, and ask three times. The answer is "Hide Bo from Dot. You’ll have to rub out your cross first.", though hedging Ada and Bo from each other wins in par. On level 3, ask twice, cross out Dot from Ada, and ask again. It names that plot, though Dot from Cy is just as near.
- **A tab that was left open can replace later work.** Open level 20 in two tabs. Plant four hedges in the second, and close it. The first still shows no hedges, and one change there replaces the four for good, since Undo doesn't bring them back.
- **Shrinking your own island loses hedges once you leave.** Hide Bo from Ada and Eli from Fay, choose 2 islanders, and press "Try it". Back on your island, choosing 6 doesn't bring back Eli from Fay, and the steps to undo have gone.

## 2027-01-08, at 2510847

A second look at the same code, in Chromium, where the first review didn't go. Touch, font size and high contrast were emulated. I used no real phone or screen reader.

These showed nothing wrong:
- About 3,900 random taps, strokes, keys, Backs and Forwards at three screen sizes, with daydreams up to four deep. After each, the chart, the speech bubbles, the possibilities, the reasons and the verdict agreed with a model of my own, and nothing panicked.
- Coming Back to the page after another tab changed the stars, the sprouts, Mute and your own island.
- Undo or turning the phone during a stroke, a long press, two mouse buttons at once, and shortcuts while All islands is open.
- Dark mode, hosting in a subfolder, links with other parameters, and copying a gift's link.

### Bugs, worst first

**1. Back can show a tab's older hedges, and the next change loses the newer ones.**
- **Input:** in one tab, open `?island=18` and hide Eli from Ada. Load `?island=17` from the address bar, as you would a friend's link. Press "Next puzzle", and hide Ada from Bo, Ada from Cy and Fay from Dot. Press the browser's Back twice, and then hide Cy from Bo.
- **Right answer:** level 18 shows its four hedges after Back, and then five. README.md says that a tab keeps its own layout, and these four are also the ones that were changed last.
- **What it did:** after Back it showed just Eli from Ada, with no warning. The next change saved two hedges over the four. Neither Undo nor a reload brought the other three back. Chromium had restored the page from its back/forward cache. Crosses come back that way too, though they should go when you leave.

**2. A screen reader's "activate" does nothing on a plot or an islander.**
- **Input:** open `?island=18`, and have Chromium's accessibility tree do the default action of "Hide Bo from Ada", and then of "Ada, blue eyes". That's the action that assistive tools ask for to press a control. I sent it by `doDefault()` of `chrome.automation`, from an extension loaded with `--allowlisted-extension-id`.
- **Right answer:** the hedge is planted, and Ada's beliefs open. They're offered as a checkbox and a button, and views/map.tests says that a screen reader's click does both.
- **What it did:** each took the focus, and nothing else happened. The same action did turn on the Pencil switch, but then crossed nothing out. The page was sent `pointerdown` and `pointerup` at (0, 0), and a `click` whose `detail` was 1. So a player whose tool presses controls this way, and doesn't send keys, can't plant.

**3. A tap on the yews can plant a hedge on the next plot.**
- **Input:** open `?island=20`, and tap the upper of the two yews at Fay from Bo, a third of the way down from its tip. That's (806, 250) with a mouse at 1366 × 768, and (258, 161) with a finger at 390 × 844.
- **Right answer:** "The old yews can’t be cut.", and no change. With the pencil on there's no cross, by case 5 of the pencil's ticket.
- **What it did:** it planted Ada from Bo, while the caption said "These old yews hide Fay from Bo, and can’t be cut." With the pencil on, it crossed out Ada from Bo. By my measure about a quarter of those two trees belongs to a neighboring plot, and up to a fifth of a pair on levels 9, 10, 14 and 19. A hedge's end does it too: on level 18, a click on the tip of the hedge at Cy from Ada planted Bo from Ada, and cut nothing. In the first review's bug 2 the right plot changed. Here the wrong one does.

**4. With the browser's font size at "Very large", the map shrinks until the tools cover it.**
- **Input:** set the default font size to 24 pixels, and open `?island=20` at 1280 × 720. Hide Dot and Eli from Cy, and click Ada.
- **Right answer:** Ada's beliefs open, on a map that's large enough to play on. It's 529 pixels wide at the usual font size.
- **What it did:** the click pressed "Cut all hedges", which lay over Ada and all five of her plots. The map was 161 pixels wide. It was 81 at 1200 × 800, and 247 at 1366 × 768, where Redo covered Ada.

**5. In high contrast, the possibilities have no eye colors.**
- **Input:** with forced colors on, as in Windows' contrast themes, open `?island=18`, hide Eli from Ada, tap Ada, and choose evening 4.
- **Right answer:** each possibility shows who has blue eyes, since SPEC.md says that a tap shows what an islander still believes in.
- **What it did:** all four, believed or ruled out, read "A B C D E F" in one color. So did the rumors that weren't selected. The legend had no marks for "right" and "wrong".

### For the owner to decide

Undo takes back each of these, if the player notices before leaving the island.

- **A double click in All islands can change the puzzle that it opens.** At 1366 × 768, double-click "Red herrings". The second click lands on the map, and plants and saves Dot from Bo. On "Early and late" it plants Ada from Cy.
- **Pinching the map plants hedges, and doesn't zoom.** On level 18 at 390 × 664, spreading two fingers from the middle of the map planted Ada and Fay from Cy. A swipe up the map to scroll planted two as well. Should a second finger cancel the stroke?
