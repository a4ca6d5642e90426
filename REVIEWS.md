# Reviews

## 2027-01-09, of a1e1c86

I drove the built page in headless Chromium, with keys, a mouse and emulated touch. I found two small
bugs, and no lost arrow, wrong score or panic. No real phone was used, and nobody listened: I read
what the page gave to Web Audio. Gaps below are in milliseconds.

**Tried.** 300 random turns on a quickened clock, on both speeds and lengths, with slips and 26
echoes. Their phrases, arrows, endings and the scores of complete answers agreed with a separate
model. No echo among them flew off. I also tried the ticket's cases 1 and 2 in real time, twenty
sessions by players who always tap one pattern, double clicks, and thirteen window sizes. For the
saved map, I tried two tabs, storage that fills and is freed, a map cut short, and 2,000 arrows.

### Bugs, worst first

1. **In a short window, the review scrolls its own result off the screen.**
   - Input: at 1366 by 657, as in a browser on a small laptop, follow the echo of an arrow that was
     heard as 780, 440, 460 and tapped as 720, 480, 480. Answer 560, 560, 560 twice, and touch nothing.
   - Right: "The echo settled on the march, 1:1:1" stays in view long enough to read. It's the result
     of the whole echo, and the player hasn't scrolled.
   - Seen: it shows for 0.7 s. Then the page jumps down 164 pixels, which leaves 3 pixels of that line.
     After five answers it jumps 216, and the line is gone. It's also gone at 375 by 553, and at 390 by
     664 after six answers. It stays at 1280 by 800.
   - On a phone that's held sideways (844 by 390), an ordinary review does it too. Start, and tap 560,
     560, 560. After 0.7 s the page jumps 217 pixels, and the score and the verdict are both out of view.

2. **On a touch screen, the first trial tap is silent, and is heard later.**
   - Input: open the page afresh at 390 by 800 with touch, and touch the welcome card once, as its hint
     asks: "Turn your sound on, and try a tap now with the space bar or on the screen." Wait four
     seconds, and touch **Start listening**.
   - Right: the blue bird knocks at that first touch, as it does for a first click of the mouse. This
     tap is how a player checks their sound.
   - Seen: no sound plays in those four seconds, and the audio stays suspended. The knock is played when
     **Start listening** is touched, 800 ms before the first phrase, so five knocks sound for a phrase of
     four. If the second touch is another trial tap, both knocks sound at once.

### For the owner to decide

README.md names or allows the first four, so I haven't counted them as bugs.

- **The favorite can be a pattern that the player never tapped.** I answered all ten phrases with an
  exact tresillo, 630, 630, 420. Four sessions out of four said "The march pulls you in", with 6 to 8
  arrows for the march and 3 to 5 for the tresillo. Always tapping an exact 1:1:2, 1:2:3 or 1:1:3 gave
  "No clear favorite yet" in all twelve sessions. Should ten arrows that end on one pattern name it?
- **Below half speed, five taps can enter the map as four.** To the phrase 280, 400, 1000, the answer
  135, 145, 400, 1000 scores 67 with "1 extra tap", and isn't mapped. At 45% of that speed (300, 322, 889,
  2222) it's judged before its last tap. It scores 87, is "Tidied toward the flourish", and saves an
  arrow that only erasing the whole map removes. SPEC.md's rules on speed and on the number of taps both
  give way here, and the player isn't told.
- **A picked arrow can be off the screen.** At 844 by 390, picking an answer that was tapped as 840, 560,
  280 in the table shows **Follow the echo**, and none of the arrow.
- **A damaged map can't be got back from the page.** With the last 20 characters cut from a map of 30
  arrows, the page says that it can't be read. The next answer sets it aside, and nothing offers it again.
- **Erasing in one tab leaves another tab's session counting.** That tab still says "4 of 10 mapped" with
  an empty map, and its card still shows the rhythms of an arrow that was picked there.

## 2027-01-09, of ea2433f

This looks where the review above didn't, again in headless Chromium with emulated touch and nobody
listening. I found one bug that saves a wrong arrow, and two small ones in what's shown. The program
hasn't changed, so the two bugs above still stand.

**Tried.** 120 turns with random dropped and extra taps, on both speeds and lengths. Their scores,
slips and mapping agreed with a Python copy of the matching, which I then ran over all 507 phrases.
These did no harm: playing by keyboard alone, a double tap on **Erase the map** or a table's button,
Back after an erasure elsewhere, blocked storage, a map damaged five times, dark mode, and the beads
against the audio clock on a slowed processor. I also tried high contrast and large text.

### Bugs, worst first

1. **A dropped knock and a doubled tap often cancel out, and the answer is mapped.**
   - Input: on 7 knocks, to the phrase 640, 520, 520, tap 1160, 70, 450, 640, 520, 520. That's an exact
     copy with the second knock left out, and a stray tap 70 ms after the third.
   - Right: "1 knock dropped and 1 extra tap", 67, and no arrow. Six taps are exactly on their knocks,
     and the answer isn't steady. README.md says that then "two slips don't cancel out", if they explain
     it better. The page does say this for 640, 520, 70, 450, 640, 1040, which has the same stray tap
     and leaves out the sixth knock.
   - Seen: it scores 38, says "Tidied toward the staircase, 3:1:2", and saves an arrow to 54 : 18 : 29,
     which neither round played. Only erasing the whole map removes it. On 4 knocks, 1160, 70, 450
     scores 0 and is mapped too.
   - It ends an echo as well. To an echo's 720, 480, 480, tap 1200, 70, 410. It "flew off the map" and is
     saved, though README.md says that taps that don't line up with the knocks never end one.
   - In the Python copy, exact answers with one knock dropped and another doubled 70 ms later were mapped
     in 1,427 of 2,028 tries on 4 knocks, and in 874 of 3,549 on 7.

2. **On a phone that's held sideways, picking an echo doesn't bring its trail into view.**
   - Input: have an arrow that was heard as 400, 400, 880 and tapped as 340, 340, 1000, with an echo
     that was answered 336, 336, 1008 twice. At 844 by 390, pick that echo in its table.
   - Right: its trail is on the screen, as TICKET.md says that it is. README.md makes an exception only
     for a picked answer, in favor of **Follow the echo**, and an echo has no such button.
   - Seen: the page stops at the triangle's empty lower part. Only the first bead shows, at the top
     edge, and the journey's card is out of view too. At 667 by 331, none of the trail shows.

3. **In a high-contrast theme, the beads never fill.**
   - Input: with `forced-colors: active`, as a Windows contrast theme sets, start a turn and tap twice.
   - Right: two of the four beads are filled, since they count the knocks and taps.
   - Seen: all four are empty. On the map, the bars and three of the legend's four symbols are blank.

### For the owner to decide

- **After a slip, the sentence about speed can be far out.** To 820, 520, 340, I tapped 780, 530, which
  is the first three knocks at about their speed. The review marks the first knock as the dropped one,
  and says "You played at 66% of its speed". In the Python copy, with gaps that vary by 4% and one of
  four knocks dropped, 6 answers in 100 were over a fifth out. Three taps can be read either way.
- **An arrow that couldn't be saved is dropped when another tab saves.** Fill the storage, answer in
  one tab, free it, and answer in a second. The first tab's arrow is gone from its own map, and its
  session still counts it. That tab had said that its changes couldn't be saved.
- **Very large text cuts off a journey's numbers.** At 390 pixels wide, with the browser's font at 24
  pixels, 48 : 26 : 26 reads as "48 : 26 : 2". They fit at 20 pixels.
