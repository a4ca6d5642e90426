# Answer the Woodpecker

A woodpecker drums a few knocks whose gaps fall between familiar musical proportions. You tap them
back, and hear how your memory tidied them. After ten answers, a triangular map shows an arrow from
each rhythm that you heard to the one that you tapped, and names the patterns that pull you in.

It's a web page that synthesizes its own sound. It's written in Stet, whose pages are experimental,
and it has only been tried in Chromium.

    stet run --watch    # serves it at http://127.0.0.1:8080
    stet release        # writes the site to site/dist

## How to play

1. Try a tap on the space bar, and then press Enter or **Start listening**. A phrase has three gaps,
   drummed once (4 knocks) or twice over (7). Choose **Slow** if it goes by too quickly.
2. Tap it back on any key, or with a mouse or a finger, and then wait a moment. Escape pauses. Tab,
   Shift, the function keys and shortcuts are left to the browser.
3. The two performances play from their trees, in turn and then together.
4. On **Your map**, press an arrow, a pattern or any spot to hear it. The arrow keys walk over the
   triangle, and the table plays each arrow and brings it into view. The map is kept in your
   browser, and grows from one session to the next until you erase it.
5. **Follow the echo**, from a mapped answer's review or an arrow that you've picked, and the
   woodpecker drums your answers back to you, so that small pulls add up.

## Usual and Slow

- **On Slow,** the woodpecker drums the same rhythms with every gap twice as long. The pauses before
  and after a phrase aren't gaps, and don't change. The page opens on Usual, also after a reload.
- **The choice applies** from the next time that a phrase is drummed, whether it's new, paused,
  missed or an echo's. Changing it never changes which rhythm comes next, a review or the saved map.
- **A review belongs to its phrase as that was drummed.** That goes for its milliseconds, all that it
  plays back and its sentence about your speed.
- **Answers are judged alike.** The same taps get the same matches, score and arrow on either, and
  count for sessions and echoes in the same way. The map doesn't record the choice.
- **The silence that ends an answer** follows the phrase as it was drummed, so it's longer on Slow.
  It's never over ten seconds on either.
- **The map and Hear the journey** always play at the usual speed.

## Echoes

- **An echo begins** from an arrow whose tapped rhythm has no gap under a tenth. The woodpecker drums
  that rhythm at the chosen speed, with the chosen 4 or 7 knocks.
- **A complete answer** is one that would have been mapped. Its rhythm is the next phrase, even if
  that's a familiar pattern. After any other answer, the same phrase is drummed again. So taps that
  don't line up with the knocks never end an echo, even if one of their gaps is under a tenth.
  Nor does a doubled tap, so an echo can fly off only from a phrase that has a short gap already.
- **It ends** by the first of these that applies. It *flew off the map* if the answer has a gap under
  a tenth. It *settled* on a pattern if its last two answers are both within 24 parts in 840 of it,
  in the same order. It *didn't settle* if that was its sixth. The arrow isn't one of its answers.
  Rhythms are rounded to whole parts first, as an arrow's end is, and exactly 24 counts.
- **Its reviews** are the usual ones. But an answer that began by a pattern and is still within 24
  parts of it has "stayed by" it, unless it came a third of the way closer.
- **Its journey** is the arrow's two rhythms and then each complete answer, played once each.
- **Then the session carries on where it was.** A phrase that was paused or missed is drummed again,
  and a session that had its ten answers ends at the map.
- **An unfinished echo** outlasts a pause or a look at the map. Starting another or reloading throws
  it away. So does **Stop the echo**, which goes back to the card that the echo interrupted.
- **Finished echoes** are saved with the map, which lists them, draws their trails and counts those
  that settled on each family. They add no arrows, and change nothing that the arrows decide.
- **Erasing** removes every echo, even one that's half played in another tab.
- **Settling doesn't prove a pull.** For simulated players with no pull, up to a quarter of echoes
  still settle. It's one or two in ten if their gaps vary by 4%, and reaches a quarter by 8%.

## The rules that it keeps

A rhythm is measured in *parts*, and its three gaps add up to 840 of them. A *slip* is a dropped knock
or an extra tap. A *pattern* is a familiar proportion, such as 1:2:1, and its *family* is those gaps in
any order. "Choices and limits", below, has the score, and says when an arrow points at a family.

| Rule | Proved | Only tested |
|-|-|-|
| Each tap matches at most one knock, and matches keep their order. | All of it, for any taps. | That the best matching is chosen, and that slips are found. |
| Any taps can be judged. | Judging them always finishes, and never crashes. Collecting them and laying out their review never crash either. | Drawing the review. |
| Playing the whole phrase faster or slower doesn't change its score. | Two answers whose times are in exact proportion get the same matches, score and arrow. | That a true copy scores 100, which is tried for every phrase, an echo's too. |
| The woodpecker waits for a slower answer. | The silence that ends an answer is longer than any of the phrase's gaps at half speed. While there are too few taps, it also allows for a dropped knock at that speed, or for a true copy at 40%. This holds on Usual and on Slow. | That the page waits for that silence, and longer for a slower player. |
| The score is the one that's described below. | It is, to the nearest point, for the matches that were found. The taps are first scaled to the usual speed, and rounded to milliseconds. No answer with a slip scores 100. | That it agrees with a separate, simpler calculation, with and without slips. |
| Only answers with the right number of taps enter the map. | Any other answer leaves the map as it was. Only taps before the closing silence count, so below half speed a longer answer can be cut short and mapped. | Only the gaps that all the rules share, below. |
| An answer with a doubled tap never adds an arrow, and never counts for an echo. | One that's found to have a doubled tap leaves the map and the echo as they were. Playing faster or slower doesn't change whether one is found. No complete answer ends beyond the triangle's edge, unless the gap that's too short was under a fifth in the phrase. | That finding them follows the rule below exactly, and that the answer gets the best matching that has slips. |
| An answer whose taps and knocks all match enters the map. | It adds one arrow, and keeps the rest. Four taps always match four knocks if no gap is under a ninth of the three. For seven, that's proved only if both rounds are the same to the millisecond. | That uneven taps match too, for any pattern with each gap up to a fifth out. |
| An arrow runs from what was heard to what was tapped. | It starts at the rhythm that the knocks are timed by. It ends at the one that was tapped, to within 1.01 parts in each gap. With seven taps, each gap is added to its repeat. | Where it's drawn. |
| On Slow, every gap is exactly twice what it would be on Usual. | Any phrase that's set to Slow has its gaps doubled, and keeps its rhythm and number of knocks. | That each turn uses the chosen speed, and that the sound, the bird and the beads keep time. |
| Answers on Slow count as any others do. | The same taps get the same matches, score, arrow and pattern on either. | That they reach the session, the map and an echo, and that the map and the journey play at the usual speed. |
| Choosing Usual or Slow never changes the next rhythm, the review or the saved map. | Setting the speed saves nothing, starts or stops no sound, and draws no random number. A review's knocks and taps are laid out at the speed of its own phrase, to the nearest millisecond. | That the same rhythm comes next, and that the review reads and plays as it did before the choice. |
| In an echo, the woodpecker drums only your last complete answer, or the arrow's end at first. | An echo's next phrase has that rhythm and the chosen length. Only complete answers are added to it, each with the rhythm that its arrow would have had. | That the page drums that phrase, and gives the echo each answer. |
| An echo ends exactly by its three rules. | It ends when and how they say, and never has more than six answers. Its journey is the arrow's two rhythms and then its answers. | That the page stops there, says how it ended, and plays and draws that journey. |
| Echoes leave the arrows as they were. | Saving an echo adds it, if its arrow is still on the map, and changes no arrow. Echoes have no effect on the favorites, the count of tidied answers or the next phrase. Those that settled on each family are counted and ranked correctly. | That an echo's answers aren't mapped too, and that the rings, table, average and session stay as they were. |
| The saved map changes only when an answer is mapped, an echo finishes or you agree to erase it. | The map is saved only after an arrow or a finished echo has been added, or you've said yes in a dialog. It's erased only after a yes. | That it's saved at all, and that what's saved is the right map, with your earlier arrows and echoes still on it. |
| Erasing leaves no arrow or echo behind. | None of it. | That the browser's storage has neither afterward, even if a map had been set aside or storage is full, and that an unfinished echo goes too. |
| New phrases probe the map's emptiest regions. | The woodpecker always finds a phrase of the chosen length. Of the rhythms that it knows, it picks one that's farthest from its nearest arrow's start. So it picks none that's on the map until they all are. | That it's given the saved map, and that the rhythms it knows cover the space between the patterns. |
| New phrases fall between familiar proportions. | Each of the woodpecker's own rhythms is at least 36 parts from every pattern. | Only the gaps that all the rules share, below. |
| A pattern gets credit only for answers that moved toward it. | All of it. The nearest pattern gets the credit just when the answer ends within 52 parts of it, having come at least a third of the way. That holds in a review and on the map. The count of tidied answers and the average score are right. | The words and rings that show this. |
| An arrow never counts for a family unless it ends closer to one of its patterns. | All of it, and that it counts just when it points at the family. | Only the gaps that all the rules share, below. |
| A family is named as the favorite only if enough arrows point at it, and no family has more. | The counts, their order and the count that's needed are right. Just the families with enough arrows and the most qualify, so none does on a map with under five. | That the headline names those families, or none if there are three or more. |

**Where the proofs stop.**

- They're about the calculations in site/src/rules and timeline.stet, and about setting the speed and
  when the page saves. That the page hands those calculations the player's taps, and shows what they
  return, is only tested.
- Every rule about patterns, distances or angles relies on the list of 22 patterns and the formula for
  distance. Those are only tested, as is their agreement with the triangle on the screen.
- The favorite is proved to follow its rule, and not to be the pattern that you really tap. Ten exact
  tresillos can name the march.
- Unless a row rules out a crash, its proof says only that the result is right when there is one.
- The proofs take Stet's own libraries and its page runtime on trust.

**Checked as it runs.** A saved map counts as unreadable if a rhythm's shares don't add up, a score
is out of range, or an echo doesn't stop just where its rules end it. Nothing checks that its arrows
and echoes came from real answers. Indexes and sums outside the proved functions are checked too, and
stop with an error if they fail.

**Only tested.** That's everything else: timing the taps, the turns, the sound, the drawings, the
words and the notice of an unreadable map. Most page tests use a fake speaker. site/test/speaker.py
plays the built page's real one into a recording, in Chromium, and checks each knock's millisecond
and side, the birds' pitches, and that pausing silences a phrase. site/test/first_tap.py makes a
first tap in a browser that allows no sound before a gesture. site/test/contrast.py looks at the page
in high contrast, and site/test/rows.py at a table's row under the pointer. They need Python 3.10.
Touch, high contrast and small windows are emulated, and nobody has listened to the sound.

## Choices and limits

- **The score** starts at 100. The errors in the gaps are added up, and each hundredth of the phrase
  that they come to costs two points. A dropped or extra tap then costs its share of what's left.
  Only the stretch from the first match to the last is measured. Any two taps fit at some speed, so
  two matches earn nothing, and the share that's kept is (matches − 2) / (matches − 2 + slips).
- **A steady answer has no slips,** however far it is from the phrase. That's one with the right
  number of taps, in which no gap is under a tenth of a round, or over two thirds longer than it is
  in the other round. Each of its taps matches its own knock.
- **An answer with a doubled tap is never complete.** Take one with the right number of taps, brought
  to the phrase's length. It has a doubled tap if any gap is both under a tenth of a round and under
  half of the phrase's gap in the same place. Exactly a tenth, or exactly half, isn't under. It's
  scored by the best matching that has slips, and the phrase is drummed again. A slower bounce can
  still be mapped, since taps can't always show what was meant.
- **Any other answer gets the best matching,** in which a slip counts as much as a tap that's 420 ms
  out at the usual speed. If that has a dropped knock and an extra tap, the answer stays off the map
  too. An unsteady answer may be read that way, as when one of seven taps follows a long hesitation.
- **After a slip, the sentence about speed is a guess,** since it goes by the taps that were matched.
- **A phrase that misses the map is drummed again,** since its region is still the emptiest.
- **Speed has practical limits.** Taps are timed to the millisecond, two within 50 ms count as one,
  an answer holds 20, and a silence ends it. Once there are enough taps, that's a little over twice
  the phrase's longest gap, or more for a slow player. Any new phrase can be copied at from 40% to
  500% of its speed, and any phrase of an echo at from 40% to 336%, since its gaps may be as short as
  168 ms. Below 50%, an answer with a slip may be judged before it's over. On Slow, these are shares
  of the slow speed, and the upper limits are twice as high.
- **Where an answer landed.** A pattern has pulled an answer in if it ends near that pattern, having
  come at least a third of the way. The review, the rings, the table and the sentence "You tidied…"
  show that. Unsteady tapping can do it by chance, so it doesn't decide the favorite.
- **Where an arrow points.** A family is a proportion with its gaps in any order. An arrow points at
  it if it heads within 30 degrees of the order that's nearest to what was heard, and ends closer to
  that order than it began. Exactly 30 counts, and so does any order that ties for nearest. It's
  measured on the triangle, to what was really tapped, even beyond the edge. An arrow counts once
  for each family that it points at, and an exact copy points at none.
- **A favorite** has the highest count, which must be at least 3 plus three tenths of all the map's
  arrows: 6 of 10, or 9 of 20. One or two favorites are named, and any other map with arrows has
  "No clear favorite yet". Chance still names a favorite in a few sessions out of 100, and families
  that lie in the same direction can be mixed up.
- **There are 22 patterns.** 1:1:4 and 1:3:3 aren't among them, and no new phrase probes the triangle's
  corners, which lie beyond the patterns.
- **The triangle** leaves out rhythms with a gap under a tenth of the phrase. An arrow toward one is
  dashed, and stops at the edge, as does the trail of an echo that flew off. The labels are drawn
  over everything else, so on a phone they can hide a short arrow, which the table still plays.
- **The first trial tap knocks** by the time that a finger has lifted, which is when a browser first
  allows sound. A tap that couldn't sound, such as a swipe or Caps Lock, is never played later.
- **A review opens on its result,** which is how the echo ended, if it just has, and otherwise the
  score and verdict. That stays on the screen until you scroll or move on, even if the buttons are
  then below the edge. Enter goes on from there.
- **What you pick comes into view:** an echo's whole trail, or a whole arrow with its **Follow the
  echo**, in any window down to 667 by 331. In a short one the triangle is smaller, with its card
  beside it, and its labels are still 12 pixels tall.
- **In a high-contrast theme,** the beads, the session's marks and the map's bars are outlines that
  fill. The triangle, its legend and the review's drawing keep their own colors.
- **A saved map that can't be read** is left alone, and both screens say so. The next mapped answer
  starts a new map, and the old one is set aside in the browser's storage. The notice goes once that
  answer is saved. If the damage comes while the page is open, the new map keeps the arrows that the
  tab still shows.
- **Erasing** also removes a map that was set aside. It's offered only while the map shows an arrow.
- **Leaving in the middle of a turn** pauses it, and throws the answer away, even if it has all its
  taps and the review is a moment off. A reload starts a new session, and keeps the map.
- **Erasing in one tab** leaves another tab's session counting, and its card may still show an arrow
  that was picked there.
- **An arrow that couldn't be saved,** because storage was full, is dropped when another tab saves,
  though its session still counts it.
- **Very large text** can cut off a journey's numbers, as a 24-pixel font does at 390 pixels wide.
- **A browser that's killed** may lose its last minute of arrows and echoes.
- **A page from before there were echoes** can open today's map, but leaves them out when it saves.

## The code

| In site/src | |
|-|-|
| rules/ | Rhythms, phrases, alignment, scores, echoes and the map's arrows, with no state or views |
| sound/ | The synthesis, the speaker, and the clock that keeps the birds in step with it |
| game.stet, keys.stet, screens.stet, timeline.stet | The turns, and what starts and stops them |
| saved_map.stet | The map that's kept in the browser |
| views/ | The woods, the review and the map. Their styles are in site/styles |

The page uses Stet's look, icons, tabs, dialog and data table. It leaves out widgets/shortcuts, since
nearly every key is a tap and not a command, and widgets/tooltips, since the map's details have to
show on a touch screen too.

Before a change lands, run `stet prove --thorough` and `stet test --thorough --scripts`.
