# Answer the Woodpecker

This web page shows how your memory tidies uneven rhythms. A woodpecker drums a few knocks whose
gaps fall between familiar musical proportions, and you tap them back. After ten answers, a
triangular map shows an arrow from each rhythm that you heard to the one that you tapped, and names
the patterns that pull you in.

The page synthesizes its own sound and has no server. It's written in Stet, whose pages are
experimental, and it has only been tried in Chromium.

    stet run --watch    # serves it at http://127.0.0.1:8080
    stet release        # writes the site to site/dist

## Play a session

1. Try a tap on the space bar, and then press Enter or **Start listening**. The woodpecker drums a
   *phrase*, which is a *round* of three gaps, played once (4 knocks) or twice over (7).
   Choose **Slow** if it goes by too quickly.
2. Tap it back on any key, or with a mouse or a finger, and then wait a moment. Escape pauses. Tab,
   Shift, the function keys and shortcuts are left to the browser.
3. The *review* scores your answer, and plays both performances from their trees, in turn and then
   together. Enter goes on to the next phrase.
4. Ten arrows make a session, which ends at **Your map**. Press an arrow, a pattern, any spot or a
   table's number to hear it, or walk over the triangle with the arrow keys.
5. **Follow the echo**, from a mapped answer's review or an arrow that you've picked, and the
   woodpecker drums your answers back to you, so that small pulls add up.

For example, say that the knocks fall at 0, 360, 840 and 1680 ms, and you tap at 0, 400, 800 and
1600. You score 86, and the map gains an arrow that ends on 1:1:2. This prints what the review says:

    $ stet eval site/src/views/words.stet 'said([0, 400, 800, 1600])'
    said([0, 400, 800, 1600]) => "Tidied toward the gallop, 1:1:2. You heard 21:29:50 and tapped 25:25:50, in percent."

## The rules

- A *rhythm* is how three gaps share a round, whatever the speed. It's rounded to whole *parts*, of
  which a round has 840, and distances on the map are in parts too.
- A *pattern* is a familiar proportion, such as 1:2:1, and its *family* is those gaps in any order.
  There are 22 patterns, and 1:1:4 and 1:3:3 aren't among them.
- A *slip* is a dropped knock or an extra tap. An answer is *complete* if it has no slip.

### Phrases

A new phrase probes the map's emptiest region. Of the rhythms that the woodpecker knows, it picks one
that's farthest from the nearest arrow's start. Each of those is at least 36 parts from every pattern,
and none is in the triangle's corners, which lie beyond the patterns. Any phrase is drummed again
until it gets a complete answer.

**Slow** makes every gap twice as long, but not the pauses before and after a phrase. The choice
applies from the next time that any phrase is drummed, and never changes which rhythm comes next. It
isn't saved, so the page always opens on **Usual**. The same taps are judged alike on either. A review
keeps the speed that its phrase was drummed at, in its milliseconds, its playback and its sentence
about your speed. The map and **Hear the journey** always play at the usual speed.

### Tapping

Taps are timed to the millisecond, two within 50 ms count as one, and an answer holds 20. A silence
ends the answer. Once there are enough taps, that's a little over twice the phrase's longest gap as
it was drummed, or more for a slow player, and it's never over ten seconds.

So a new phrase can be copied at from 40% to 500% of the speed that it was drummed at. An echo's can
be copied at from 40% to 336%, since its gaps may be as short as 168 ms. On Slow, the upper limits are
twice as high. Below 50%, an answer with a slip may be judged before it's over, so one with too many
taps can be cut short and mapped.

Leaving in the middle of a turn pauses it and throws the answer away, even if it has all its taps.
The first trial tap knocks by the time that a finger has lifted, which is when a browser first allows
sound. A tap that couldn't sound, such as a swipe or Caps Lock, is never played later.

### Matching and scoring

Each tap matches at most one knock, and matches keep their order. The first of these that applies
decides how they're matched.

1. **An answer with a doubled tap** gets the best matching that has slips, so it's never complete.
   It has the right number of taps, but once it's brought to the phrase's length, some gap is both
   under a tenth of a round and under half of the phrase's gap in the same place. Exactly a tenth, or
   exactly half, isn't under. A slower bounce can still be mapped, since taps can't always show what
   was meant.
2. **A steady answer** has each tap matched with its own knock, however far it is from the phrase. It
   has the right number of taps, and no gap is under a tenth of a round, or over two thirds longer than
   it is in the other round.
3. **Any other answer** gets the best matching, in which a slip counts as much as a tap that's 420 ms
   out at the usual speed. That may find a dropped knock and an extra tap in the right number of taps,
   as when one of seven follows a long hesitation.

The **score** starts at 100, and playing the whole phrase faster or slower doesn't change it. The taps
are scaled to the usual speed and rounded to milliseconds, and only the stretch from the first match
to the last is measured. The errors in its gaps are added up, and each hundredth of it that they come
to costs two points. Any two taps fit at some speed, so two matches earn nothing, and slips leave you
(matches − 2) / (matches − 2 + slips) of what remains. After a slip, the sentence about your speed is a
guess, since it goes by the taps that were matched.

### The map

Each complete answer in a session adds one arrow, and no other answer does. With seven taps, each gap
is added to its repeat. The triangle leaves out rhythms with a gap under a tenth, so an arrow toward
one is dashed and stops at the edge.

- **Where an answer landed.** The nearest pattern has pulled an answer in if the answer ends within 52
  parts of it, having come at least a third of the way. The review, the table, the sentence "You
  tidied…" and up to six rings around a pattern show that. Unsteady tapping can do it by chance, so it
  doesn't decide the favorite.
- **Where an arrow points.** An arrow points at a family if it heads within 30 degrees of the order
  that's nearest to what was heard, and ends closer to that order than it began. Exactly 30 counts, and
  so does any order that ties for nearest. It's measured to what was really tapped, even beyond the
  edge. An arrow counts once for each family that it points at, and an exact copy points at none.
- **A favorite** is a family with the highest count, which must be at least 3 plus three tenths of all
  the arrows: 6 of 10, or 9 of 20. One or two favorites are named, and any other map with arrows has
  "No clear favorite yet". Chance still names a favorite in a few sessions out of 100. Families that
  lie in the same direction can be mixed up, so ten exact tresillos can name the march.

### Echoes

An echo begins from an arrow whose tapped rhythm is inside the triangle. The woodpecker drums that
rhythm with the chosen 4 or 7 knocks. Only complete answers count, and each becomes the next phrase,
even if it's a pattern. The echo ends by the first of these that applies.

1. It *flew off the map* if the answer has a gap under a tenth, and its trail then stops at the edge.
2. It *settled* on a pattern if its last two answers are both within 24 parts of it, in the same
   order. Exactly 24 counts, and the arrow isn't one of its answers.
3. It *didn't settle* if that was its sixth answer.

In an echo's review, an answer that began by a pattern and is still within 24 parts of it has "stayed
by" it, unless it came a third of the way closer. The echo's *journey* is the arrow's two rhythms and
then each of its answers, played once each. Afterward the session carries on where it was, with a
phrase that was paused or missed, or at the map if it had its ten arrows.

An unfinished echo outlasts a pause or a look at the map. Starting another or reloading throws it
away. So does **Stop the echo**, which goes back to the card that the echo interrupted. The map lists
the finished echoes, draws their trails and counts those that settled on each family. They add no
arrows, and change nothing that the arrows decide.

Settling doesn't prove a pull. For simulated players with no pull, one or two echoes in ten settle if
their gaps vary by 4%. That reaches a quarter by 8%, which is about the most.

### Saving

The map is kept in your browser, and grows from one session to the next until you erase it. A reload
keeps the map and starts a new session.

- **A map that can't be read** is left alone, and both screens say so. That includes one in which a
  rhythm's parts don't add up, a score is out of range, or an echo doesn't stop just where its rules
  end it. Nothing checks that a map came from real answers. The next mapped answer starts a new map,
  the old one is set aside in the browser's storage, and the notice goes once that's saved. If the
  damage comes while the page is open, the new map keeps the arrows that the tab still shows.
- **Erasing** is offered only while the map shows an arrow. It removes every arrow and echo, a map that
  was set aside, and an echo that's half played in another tab. But that tab's session goes on
  counting, and its card may still show an arrow that was picked there.
- **An arrow that couldn't be saved,** because storage was full, is dropped when another tab saves,
  though its session still counts it.
- **A browser that's killed** may lose its last minute of arrows and echoes.
- **A page from before there were echoes** can open today's map, but leaves them out when it saves.

### On the screen

- **A review opens on its result,** which is how the echo ended, if it just has, and otherwise the
  score and verdict. That stays in view until you scroll or move on, even if the buttons are then
  below the edge.
- **What you pick comes into view** in any window down to 667 by 331. That's an echo's whole trail, or
  a whole arrow with its **Follow the echo**. In a short window the triangle is smaller, with its card
  beside it, and its labels are still 12 pixels tall.
- **The labels** are drawn over everything else, so on a phone they can hide a short arrow, which the
  table still plays.
- **In a high-contrast theme,** the beads, the session's marks and the map's bars are outlines that
  fill. The triangle, its legend and the review's drawing keep their own colors.
- **Very large text** can cut off a journey's numbers, as a 24-pixel font does at 390 pixels wide.

## What's proved, and what's only tested

A proof holds for every input, and a test only for those that it tries.

| Subject | This is proved | This is only tested |
|-|-|-|
| Judging | Judging any taps finishes and never crashes. Collecting them and laying out their review never crash either. | The review is drawn correctly. |
| Matching | No tap or knock is matched twice, and matches keep their order. Four taps always match four knocks if no gap is under a ninth of a round. That holds for seven too, if both rounds are the same to the millisecond. | The best matching is chosen, and slips are found. Any pattern is matched with each gap up to a fifth out. |
| Doubled taps | An answer that's found to have one leaves the map and the echo as they were. No complete answer ends beyond the triangle's edge, unless the gap that's too short was under a fifth in the phrase. | They're found exactly by their rule, and get the best matching that has slips. |
| Your speed | Two answers whose times are in exact proportion get the same matches, score and arrow, and both or neither have a doubled tap. | A true copy of any phrase scores 100, an echo's too. |
| The silence | On Usual and on Slow, it's longer than any of the phrase's gaps at half speed. While there are too few taps, it also allows for a dropped knock at that speed, or for a true copy at 40%. | The page waits for that silence, and longer for a slower player. |
| The score | It follows its rule to the nearest point, for the matches that were found. No answer with a slip scores 100. | It agrees with a separate, simpler calculation. |
| Arrows | A complete answer adds one arrow and keeps the rest, and any other leaves the map as it was. The arrow starts at the rhythm that the knocks are timed by, and ends within 1.01 parts in each gap of the one that was tapped. | The arrow is drawn in the right place. |
| Slow | It doubles each gap, and the same taps get the same matches, score, arrow and pattern. Choosing a speed saves nothing, starts or stops no sound, and draws no random number. A review is laid out at its own phrase's speed, to the nearest millisecond. | Each turn uses the chosen speed, and the sound, the bird and the beads keep time. Choosing changes neither the next rhythm nor the review. Slow answers reach the session, the map and an echo, and the map and the journey play at the usual speed. |
| New phrases | The woodpecker always finds one of the chosen length, and picks it by its rule, so it repeats none that's on the map until they all are. Each keeps its distance from every pattern. | It's given the saved map, and the rhythms that it knows cover the space between the patterns. |
| Landing | A pattern gets credit just by its rule, in a review and on the map, and never for an answer that didn't move toward it. The count of tidied answers and the average score are right. | The words and rings show this. |
| Favorites | An arrow counts for a family just when it points at it, and so never unless it ends closer. The counts, their order and the count that's needed are right. Just the families with enough arrows and the most qualify, so none does with under five arrows. | The headline names those families, or none if there are three or more. |
| An echo's turns | Only complete answers are added, each with the rhythm that its arrow would have had. Its next phrase, its ending and its journey follow their rules, and it never has over six answers. | The page drums that phrase, gives the echo each answer, stops at its ending, says how it ended, and plays and draws its journey. |
| Finished echoes | Keeping one adds it, if its arrow is still on the map, and changes no arrow. Echoes have no effect on the favorites, the count of tidied answers or the next phrase. They're counted and ranked correctly. | An echo's answers aren't mapped too, and the rings, the table, the average and the session stay as they were. |
| Saving | The map is saved only after an arrow or a finished echo has been added, or you've said yes in a dialog. It's erased only after a yes. | The right map is saved, with your earlier arrows and echoes. Erasing leaves none in storage, even if a map was set aside or storage is full, and ends an unfinished echo. |

The proofs have these limits.

- They cover site/src/rules and timeline.stet, setting the speed, and when the page saves. That the
  page hands those rules your taps, and shows what they return, is only tested.
- The list of patterns and the formula for distance are only tested, as is their agreement with the
  triangle on the screen. Every proof about patterns, distances or angles relies on them.
- Unless a row rules out a crash, its proof says only that the result is right when there is one.
  Indexes and sums that aren't proved safe are checked as the page runs, and stop with an error.
- They take Stet's own libraries and its page runtime on trust.

Everything else is only tested, including the timing of taps, the turns, the sound, the drawings, the
words and the notice of an unreadable map. Touch, high contrast and small windows are emulated, and
nobody has listened to the sound.

## The code

| Where | What's there |
|-|-|
| site/src/rules/ | The rules have no state or views. answer.stet judges an answer, by matching.stet, score.stet and tapped_rhythm.stet. matching.stet picks one of alignment.stet's three ways to match. chart.stet is what's on the map. |
| site/src/game.stet, keys.stet, screens.stet | These run the turns, say which presses are taps, and decide what follows a review. |
| site/src/timeline.stet | This lays an answer out for its review. |
| site/src/saved_map.stet | This keeps the map in the browser. |
| site/src/sound/ | These make and play the sound, and keep the birds in step with it. |
| site/src/views/ | The screens begin at woods.stet and map.stet. Both of the map's tables are drawn by numbered_table.stet. |
| site/styles/ | These are the views' styles. map_layout.css fits the map to the window. |
| site/test/ | These scripts drive the built page in Chromium, and need Python 3.10. speaker.py records the real speaker, which most page tests replace with a fake, and checks each knock's time, side and pitch. first_tap.py taps before sound is allowed, contrast.py looks at high contrast, and rows.py at a row under the pointer. |

A module's tests are beside it, in a .tests file. pace.tests tries Slow across the page, and
views/map_layout.tests tries the map in windows of many sizes. The tests share player.tests, which
plays the page, and rules/helpers.tests, which has their rhythms and arrows. The models in
rules/model.tests, like the spec functions, are kept apart from the code that they check.

The page uses Stet's look, icons, tabs, dialog and data table. It leaves out widgets/shortcuts, since
nearly every key is a tap and not a command, and widgets/tooltips, since the map's details have to
show on a touch screen too.

Before a change lands, run `stet prove --thorough` and `stet test --thorough --scripts`.
