# Reviews

## 2027-01-08, at f94562c

I read the rules, the session and the views, and drove the built page in a real Chromium, with touch emulated. Two random runs of 27 walls each, about 2,200 steps in all, matched a model of my own on marks, the lift, levels, stamps, averages and strays. They mixed placings, key moves, Undo, touch-ups, retries, reloads and resizing. I also tried double clicks and taps in 16 window sizes, keys behind dialogs, a second tab, full storage, killing the browser, and a save that an older build had rewritten.

### Bugs

**1. On a tablet, a double tap on Step Back can wipe all 18 marks.**
- Input: a touch screen of 820 by 1180, with all 18 marks placed. Tap twice near the left end of Step Back, holding each tap for 60 ms, with a pause between them. Chromium counts it as a double tap: the second click's `detail` is 2.
- Right answer: the answer shows, with her 18 marks, as it does after a double click with a mouse. The ticket says that a double click on Step Back doesn't take it back, and she never chose Retry.
- What happened: the second tap pressed "Retry this wall". The answer went, no marks were left, and Undo can't bring them back. A first try stays in the logbook, but she has no time to read its verdict or tip. In the middle of the button, the tap pressed "Touch up patch A" and wiped three marks.
- How often: it depends on how busy the device is. With four browsers on four cores, and pauses of 150 to 250 ms, it happened 41 times in 48. With one browser, it happened in 3 of 5 tries with a pause of 360 ms, in 2 of some 20 near 300 ms, and never at 200 ms or less. I also saw it, under load, at 768 by 1024 and 844 by 390. I never saw it with a mouse, or in an upright phone's window.
- Likewise, at 390 by 800 under that load, a double tap on Undo with a pause of 150 ms took back the Step Back and took off mark 18 too. That was 2 of 36 double taps. The ticket says that taking back a Step Back loses no mark.

**2. A learner at level 1 can be told that she has reached the top level's standard.** This is minor, since it needs a tab that was left open from before strays.
- Input: at level 1, step back with mark 18 off by 30 cm and the rest exact: "Not yet", 1.7 cm, one stray. In the build of 0f50557, with the same storage, press P. Then open today's page.
- Right answer: she stays at level 1, and is told so. README.md warns that such a wall reads as passed, but not of this.
- What happened: the stamp says "Passed", and the verdict says "That’s the top level’s standard. Go and hire the lift." She's still at level 1.

### For the owner to decide

- **Should the page say that Undo on a first try makes it a retry?** README.md's question covers the rule. But once she's back at work, the heading still says "To pass, average within 9.0 cm…", and nothing on the screen says that she no longer can. She finds out at her next Step Back, or in the Manual.
- **Should a held Undo key stop once it has taken back the Step Back?** With eight repeats of the key, it went on to take off eight marks. There's no Redo.
- **Should one stray choose the next wall?** With one mark in the open 30 cm off and 17 exact, she's told "You got lost in empty stretches", and gets that drill. The ticket on strays left the weaknesses as they were, but README.md's "Strays play no part in finding weaknesses or choosing the next wall" reads as if such a mark were left out.
- **Are README.md's limits on crashes acceptable?** I saw two of them bring a revealed wall back as a first try, with its 18 marks. One was a kill within about 30 ms of Step Back, though a kill after 0.1 s kept the reveal. The other was a kill after 2 s, and then a backup that wouldn't open, which she's warned of.

## 2027-01-08, at b3d513c

A second look, where the first didn't go, in a real Chromium with touch emulated. The two bugs above are still open, and I didn't try them again. These held up:
- **The builder, in the browser.** I built 3,110 walls, over all levels, designs and drills. Every point was within reach, and Next wall took at most 45 ms. The rules' tests also pass as JavaScript.
- **The weaknesses.** About 4,000 simulated learners had none, one or all three. With a wobble of 1.5 cm, each was told of just her own. With 5 cm, a drift was named in the right direction nine times in ten, and 6% of those with no drift were told of one.
- **The pointer.** Marks landed on the exact millimeter from 320 to 2,560 pixels wide, at fractional pixel ratios, and on a pinched page.
- **The rest.** I tried blocked storage, storage that fills twice, the browser's Back button after work in another tab, a wall that changes under the open Manual, a full logbook on a slow processor, keys with modifiers, dark mode and high contrast, where only the level's bars, the habits' boxes and the target's key lose their colors. README.md's odds for a remembered design are right.

### Bugs

**1. The notice that her work isn't being saved has a blank button.** This is minor, and loses nothing.
- Input: fill the site's local storage, and make a mark. Blocking storage does it too.
- Right answer: a button that she can read, since the notice stays until she presses it or a save works.
- What happened: "Your changes couldn't be saved on this device." comes with what looks like an empty white box. Its label, "Dismiss", is rgb(252, 250, 246) on rgb(255, 253, 247). I saw it at 1280 by 800 and at 390 by 800. In the phone's window, the notice also covers Undo, Next patch and Step Back, so she has to scroll or guess at the box to go on.

**2. Bug 1 of the review above also reaches Next wall.** This one is rare.
- Input: a touch screen of 1180 by 820, a full logbook, and the processor slowed six times. With the answer showing, scroll down until "Your tip and next wall" is about 450 pixels from the window's top. Double tap its right half, holding each tap for 60 ms, with a pause of 350 ms. The second click's `detail` is 2.
- Right answer: the page scrolls to her tip, as it does with a mouse. She never chose Next wall, which can't be undone.
- What happened: the second tap pressed Next wall. Her result stayed in the logbook, but the report went unread, and she could no longer retry or touch up that wall. That was one of two tries. It never happened with a shorter pause, at full speed or with a mouse.

### For the owner to decide

- **Should a damaged save fall back on a good backup?** At level 3, I cut the save's text short by hand, and reloaded. The page gave a fresh start, though the backup still held level 3. Pressing Dismiss on the notice then replaced that backup too. README.md says that a backup is used only if it's newer, but a save that's missing altogether does get restored.
- **Should Erase come up under her finger?** At 390 by 800, if Start over is about 450 pixels from the window's top, the dialog puts Erase in its place. Some 80 double taps did no harm, even under load. But a second tap 0.55 s after the first erased level 7 and 24 walls, in both of two tries, and nothing brings them back.
- **Should two marks in the wrong order count as getting lost?** With marks 11 and 12 exactly on each other's points and the rest exact, the report says "It’s on point 12.", and then "You got lost in empty stretches", and she gets that drill. That happened for 240 of 793 such swaps. It's akin to the question above on one stray.
- **Should a held Enter make a mark?** Held on Next patch or Touch up, it goes on to put a mark in the middle of the patch. Undo takes it off.
- **Should a small phone on its side show both figures?** At 667 by 375, Fig. 1 is 470 pixels tall, with Fig. 2 below it, so she scrolls between them for each point.
- **What should a failed wall say at level 7?** It says "You stay at level 7. Pass a new wall at the first try to move on.", though there's no level 8.
