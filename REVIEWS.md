# Reviews

## 2027-01-08, at f94562c

I read the rules, the session and the views, and drove the built page in a real Chromium, with touch emulated. Two random runs of 27 walls each, about 2,200 steps in all, matched a model of my own on marks, the lift, levels, stamps, averages and strays. They mixed placings, key moves, Undo, touch-ups, retries, reloads and resizing. I also tried double clicks and taps in 16 window sizes, keys behind dialogs, a second tab, full storage, killing the browser, and a save that an older build had rewritten.

### Bugs

**1. On a tablet, a double tap on Step Back can wipe all 18 marks.**
- Input: a touch screen of 820 by 1180, with all 18 marks placed. Tap twice near the left end of Step Back, holding each tap for 60 ms, with a pause between them. Chromium counts it as a double tap: the second click's `detail` is 2.
- Right answer: the answer shows, with her 18 marks, as it does after a double click with a mouse. The ticket says that a double click on Step Back doesn't take it back, and she never chose Retry.
- What happened: the second tap pressed "Retry this wall". The answer went, no marks were left, and Undo can't bring them back. A first try stays in the logbook, but she has no time to read its verdict or tip. In the middle of the button, the tap pressed "Touch up patch A" and wiped three marks.
- How often: it depends on how busy the device is. With four browsers on four cores, and pauses of 150 to 250 ms, it happened 41 times in 48. With one browser, it happened in 3 of 5 tries with a pause of 360 ms, in 2 of some 20 near 300 ms, and never at 200 ms or less. I also saw it, under load, at 768 by 1024 and 844 by 390. I never saw it with a mouse, or in an upright phone's window.
- Likewise, at 390 by 800 under that load, a double tap on Undo with a pause of 150 ms took back the Step Back and took off mark 18 too. That was 2 of 36 double taps. The ticket says that taking back a Step Back loses no mark.

**2. A learner at level 1 can be told that she has reached the top level's standard.** This is minor, since it needs a tab that was left open from before strays.
- Input: at level 1, step back with mark 18 off by 30 cm and the rest exact: "Not yet", 1.7 cm, one stray. In the build of 0f50557, with the same storage, press P. Then open today's page.
- Right answer: she stays at level 1, and is told so. README.md warns that such a wall reads as passed, but not of this.
- What happened: the stamp says "Passed", and the verdict says "That’s the top level’s standard. Go and hire the lift." She's still at level 1.

### For the owner to decide

- **Should the page say that Undo on a first try makes it a retry?** README.md's question covers the rule. But once she's back at work, the heading still says "To pass, average within 9.0 cm…", and nothing on the screen says that she no longer can. She finds out at her next Step Back, or in the Manual.
- **Should a held Undo key stop once it has taken back the Step Back?** With eight repeats of the key, it went on to take off eight marks. There's no Redo.
- **Should one stray choose the next wall?** With one mark in the open 30 cm off and 17 exact, she's told "You got lost in empty stretches", and gets that drill. The ticket on strays left the weaknesses as they were, but README.md's "Strays play no part in finding weaknesses or choosing the next wall" reads as if such a mark were left out.
- **Are README.md's limits on crashes acceptable?** I saw two of them bring a revealed wall back as a first try, with its 18 marks. One was a kill within about 30 ms of Step Back, though a kill after 0.1 s kept the reveal. The other was a kill after 2 s, and then a backup that wouldn't open, which she's warned of.
