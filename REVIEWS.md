# Reviews

## 2027-01-09, of a1e1c86

I drove the built page in headless Chromium, with keys, a mouse and emulated touch. I found two small
bugs, and no lost arrow, wrong score or panic. No real phone was used, and nobody listened: I read
what the page gave to Web Audio. Gaps below are in milliseconds.

**Tried.** 300 random turns on a quickened clock, on both speeds and lengths, with slips and 26
echoes. Their phrases, arrows, endings and the scores of complete answers agreed with a separate
model. No echo among them flew off. I also tried the ticket's cases 1 and 2 in real time, twenty
sessions by players who always tap one pattern, double clicks, and thirteen window sizes. For the
saved map, I tried two tabs, storage that fills and is freed, a map cut short, and 2,000 arrows.

### Bugs, worst first

1. **In a short window, the review scrolls its own result off the screen.**
   - Input: at 1366 by 657, as in a browser on a small laptop, follow the echo of an arrow that was
     heard as 780, 440, 460 and tapped as 720, 480, 480. Answer 560, 560, 560 twice, and touch nothing.
   - Right: "The echo settled on the march, 1:1:1" stays in view long enough to read. It's the result
     of the whole echo, and the player hasn't scrolled.
   - Seen: it shows for 0.7 s. Then the page jumps down 164 pixels, which leaves 3 pixels of that line.
     After five answers it jumps 216, and the line is gone. It's also gone at 375 by 553, and at 390 by
     664 after six answers. It stays at 1280 by 800.
   - On a phone that's held sideways (844 by 390), an ordinary review does it too. Start, and tap 560,
     560, 560. After 0.7 s the page jumps 217 pixels, and the score and the verdict are both out of view.

2. **On a touch screen, the first trial tap is silent, and is heard later.**
   - Input: open the page afresh at 390 by 800 with touch, and touch the welcome card once, as its hint
     asks: "Turn your sound on, and try a tap now with the space bar or on the screen." Wait four
     seconds, and touch **Start listening**.
   - Right: the blue bird knocks at that first touch, as it does for a first click of the mouse. This
     tap is how a player checks their sound.
   - Seen: no sound plays in those four seconds, and the audio stays suspended. The knock is played when
     **Start listening** is touched, 800 ms before the first phrase, so five knocks sound for a phrase of
     four. If the second touch is another trial tap, both knocks sound at once.

### For the owner to decide

README.md names or allows the first four, so I haven't counted them as bugs.

- **The favorite can be a pattern that the player never tapped.** I answered all ten phrases with an
  exact tresillo, 630, 630, 420. Four sessions out of four said "The march pulls you in", with 6 to 8
  arrows for the march and 3 to 5 for the tresillo. Always tapping an exact 1:1:2, 1:2:3 or 1:1:3 gave
  "No clear favorite yet" in all twelve sessions. Should ten arrows that end on one pattern name it?
- **Below half speed, five taps can enter the map as four.** To the phrase 280, 400, 1000, the answer
  135, 145, 400, 1000 scores 67 with "1 extra tap", and isn't mapped. At 45% of that speed (300, 322, 889,
  2222) it's judged before its last tap. It scores 87, is "Tidied toward the flourish", and saves an
  arrow that only erasing the whole map removes. SPEC.md's rules on speed and on the number of taps both
  give way here, and the player isn't told.
- **A picked arrow can be off the screen.** At 844 by 390, picking an answer that was tapped as 840, 560,
  280 in the table shows **Follow the echo**, and none of the arrow.
- **A damaged map can't be got back from the page.** With the last 20 characters cut from a map of 30
  arrows, the page says that it can't be read. The next answer sets it aside, and nothing offers it again.
- **Erasing in one tab leaves another tab's session counting.** That tab still says "4 of 10 mapped" with
  an empty map, and its card still shows the rhythms of an arrow that was picked there.
