// The sentences that tell a player what happened to their answers.
import ../rules/answer { Answer }
import ../rules/chart { Chart, average_score }
import ../rules/echo { Ending, rests_on }
import ../rules/patterns { patterns }
import ../rules/rhythm { Rhythm, divide_rounded, whole }

// A review's verdict, or the map's summary.
pub data Message { headline: Text, detail: Text }

// An answer that no pattern pulled in is praised if it scores this much.
const faithful_score = 90

pub fn verdict(answer: Answer, is_echo: Bool = false) -> Message {
  tapped = answer.tapped else return slip_verdict(answer, is_echo)
  heard = answer.phrase.rhythm
  both = "You heard {in_percent(heard)} and tapped {in_percent(tapped)}, in percent."
  if answer.pull() is some(pattern) {
    return Message {
      headline: "Tidied toward the {pattern.family.title}, {pattern.label}",
      detail: both,
    }
  }

  // An echo's phrase may be on a pattern already, and then there's nothing to tidy or keep crooked.
  if patterns.first_where(pattern => rests_on(pattern, tapped)) is some(pattern) {
    return Message {
      headline: "You stayed by the {pattern.family.title}, {pattern.label}",
      detail: both,
    }
  }

  was_crooked = not patterns.any(pattern => rests_on(pattern, heard))
  Message {
    headline: if was_crooked and answer.score >= faithful_score {
      "You kept it crooked"
    } else {
      "You drifted your own way"
    },
    detail: "{both} You didn’t land on a familiar pattern.",
  }
}

fn slip_verdict(answer: Answer, is_echo: Bool) -> Message {
  (dropped, extra) = (answer.dropped_count(), answer.extra_count())
  var slips = List<Text>()
  if dropped > 0 {
    slips.push(dropped.with_noun("knock dropped", "knocks dropped"))
  }

  if extra > 0 { slips.push(extra.with_noun("extra tap", "extra taps")) }
  count = answer.phrase.knock_count()
  fate = if is_echo { "doesn’t count for the echo" } else { "stays off the map" }
  Message {
    headline: slips.join(" and "),
    detail: if answer.taps.count() == count {
      "That’s {count} taps, but they don’t all line up with the knocks, so this one {fate}."
    } else {
      "This one {fate}, which needs one tap for each of the {count} knocks."
    },
  }
}

// This follows "The echo".
pub fn outcome(ending: Ending) -> Text {
  match ending {
    :flew_off => "flew off the map"
    :settled(pattern) => "settled on the {pattern.family.title}, {pattern.label}"
    :unsettled => "didn’t settle"
  }
}

pub fn summary(chart: Chart) -> Message {
  average = average_score(chart.arrows) else return Message {
    headline: "No arrows yet",
    detail: "Each answer whose taps all line up with the knocks adds an arrow, from what you heard to what you tapped.",
  }

  headline = match chart.leaders().map(tally => tally.family.title) {
    [only] => "The {only} pulls you in"
    [one, other] => "The {one} and the {other} pull you in"
    else => "No clear favorite yet"
  }

  answers = chart.arrows.size.with_noun("answer", "answers")
  Message {
    headline,
    detail: "You tidied {chart.tidied_count()} of {answers} toward a familiar pattern. Your average score is {average}.",
  }
}

// How the highest count compares with what a favorite needs.
pub fn evidence(chart: Chart) -> Text {
  ranked = chart.favorites()
  (highest, needed) = (ranked[0].count, chart.needed_count())
  tied = ranked.count(tally => tally.count == highest)
  shared = if highest >= needed and tied > 1 { ", and {tied} patterns share it" } else { "" }
  "A favorite needs {needed} arrows pointing at it. The highest count is {highest}{shared}."
}

// What erasing the map would remove.
pub fn erasure(chart: Chart, has_unfinished_echo: Bool) -> Text {
  (arrows, finished) = (chart.arrows.size.with_noun("arrow", "arrows"), chart.echoes.size)
  echoes = if has_unfinished_echo {
    " and {(finished + 1).with_noun("echo", "echoes")} ({finished} finished and 1 unfinished)"
  } else if finished > 0 {
    " and {finished.with_noun("echo", "echoes")}"
  } else {
    ""
  }

  "This removes {arrows}{echoes}, and can’t be undone."
}

pub fn speed(percent: Int) -> Text {
  if (percent - 100).abs() < 3 { return "You kept the woodpecker’s speed." }
  "You played at {percent}% of its speed, which is evened out here and costs nothing."
}

// Each gap is rounded by itself, so that equal gaps look equal even if the three then add up to 99.
pub fn in_percent(rhythm: Rhythm) -> Text {
  rhythm.shares().map(share => "{divide_rounded(100 * share, whole)}").join("\u{a0}:\u{a0}")
}
