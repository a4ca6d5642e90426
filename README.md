# Answer the Woodpecker

A woodpecker drums a few knocks whose gaps fall between familiar musical proportions. You tap them
back, and hear how your memory tidied them. After ten answers, a triangular map shows an arrow from
each rhythm that you heard to the one that you tapped, and names the patterns that pull you in.

It's a web page that synthesizes its own sound. It's written in Stet, whose pages are experimental,
and it has only been tried in Chromium.

    stet run --watch    # serves it at http://127.0.0.1:8080
    stet release        # writes the site to site/dist

## How to play

1. Press **Start listening**. A phrase has three gaps, drummed once (4 knocks) or twice over (7).
2. Tap it back on any key, or with a mouse or a finger, and then wait a moment. Escape pauses. Tab,
   Shift, the function keys and shortcuts are left to the browser.
3. The two performances play from their trees, in turn and then together.
4. On **Your map**, press an arrow, a pattern or any spot to hear it. The map is kept in your
   browser, and grows from one session to the next until you erase it.

## The rules that it keeps

| Rule | Proved | Only tested |
|-|-|-|
| Each tap matches at most one knock, and matches keep their order. | All of it, for any taps. | That the matching is the best one, against a search of them all, and that dropped and extra taps are found. |
| Playing the whole phrase faster or slower doesn't change its score. | Two answers whose times are in exact proportion get the same matches, score and arrow. | That the score is the right number, and that a true copy scores 100. |
| Only answers with the right number of taps enter the map. | Recording any other answer leaves the map as it was. One whose taps and knocks all match adds one arrow, and keeps the rest. | That the arrow ends at the rhythm that was tapped. |
| New phrases probe the map's emptiest regions. | Of all the rhythms that the woodpecker knows, it picks one that's farthest from the start of any arrow. So it repeats none until all are on the map. | The formula for distance, and that those rhythms cover the space between the patterns. |
| Phrases fall between familiar proportions. | None of the woodpecker's rhythms is close to any of the 22 patterns. | The list of patterns. |
| A pattern gets credit only for answers that moved toward it. | All of it. | Counting and ranking the favorites. |

The proofs are about the functions in site/src/rules, for calls that return. Everything else is only
tested: timing the taps, the turns, saving, the drawings and the words. Tests check the samples of
each sound and which strokes are played, but nobody has listened to them.

## Choices that the brief left open

- **The score** starts at 100. The errors in the gaps are added up, and each hundredth of the phrase
  that they come to costs two points. A dropped or extra tap then costs its share of what's left.
- **Two slips don't cancel out.** An answer with a dropped knock and an extra tap has the right
  count, but its gaps aren't the phrase's gaps, so it stays off the map too.
- **A phrase that misses the map is drummed again,** since its region is still the emptiest.
- **Speed has practical limits.** Taps are timed to the millisecond, two within 50 ms count as one,
  an answer holds 20, and a silence ends it. Any phrase can be copied at from 40% to 500% of its speed.
- **A pull** is an answer that ends near a pattern, having come at least a third of the way to it.
  Unsteady tapping can do that by chance, so the map is a toy and not a measurement.
- **The triangle** leaves out rhythms with a gap under a tenth of the phrase. An arrow toward one is
  dashed, and stops at the edge.
- **Leaving in the middle of a turn** pauses it, and throws the unfinished answer away. A reload
  starts a new session, and keeps the map.

## The code

| In site/src | |
|-|-|
| rules/ | Rhythms, phrases, alignment, scores and the map's arrows, with no state or views |
| sound/ | The synthesis, the speaker, and the clock that keeps the birds in step with it |
| game.stet, keys.stet, screens.stet, timeline.stet | The turns, and what starts and stops them |
| views/ | The woods, the review and the map. Their styles are in site/styles |

The page uses Stet's look, icons, tabs, dialog and data table. It leaves out widgets/shortcuts, since
nearly every key is a tap and not a command, and widgets/tooltips, since the map's details have to
show on a touch screen too.

Before a change lands, run `stet prove --thorough` and `stet test --thorough --scripts`.
