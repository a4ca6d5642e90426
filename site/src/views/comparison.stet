// Draws the knocks above the taps, on one clock, with a line for each match.
import ../rules/answer { Answer }
import ../sound/playback
import ../timeline { Timeline }

const width = 540.0
const margin = 20.0
const upper_lane = 52.0
const lower_lane = 122.0

fn x_of(timeline: Timeline, time: Int) -> F64 {
  (margin + (width - 2.0 * margin) * F64(time) / F64(timeline.length_ms)).round_to(1)
}

pub view Comparison(answer: Answer, timeline: Timeline) {
  live pairs = answer.alignment.pairs

  <svg
    class="comparison"
    viewBox="0 0 {width} 174"
    role="img"
    aria-label="The woodpecker’s knocks, above your taps"
  >
    for i, time in timeline.tidy key i {
      <line class="tidy" x1={x_of(timeline, time)} x2={x_of(timeline, time)} y1="26" y2="148"/>
    }
    for i, pair in @pairs key i {
      <line
        class="match"
        x1={x_of(timeline, timeline.knocks[pair.knock])}
        y1={upper_lane}
        x2={x_of(timeline, timeline.taps[pair.tap])}
        y2={lower_lane}
      />
    }
    <g
      class="lane woodpecker"
      class.quiet={playback.part is some(:you | :pattern)}
      transform="translate(0 {upper_lane})"
    >
      <text class="name" x="10" y="-34">"Woodpecker"</text>
      <Lane
        timeline={timeline}
        times={timeline.knocks}
        matched={@pairs.map(pair => Int(pair.knock))}
        label_y={-11.0}
      />
    </g>
    <g
      class="lane you"
      class.quiet={playback.part is some(:woodpecker | :pattern)}
      transform="translate(0 {lower_lane})"
    >
      <text class="name" x="10" y="45">"You"</text>
      <Lane
        timeline={timeline}
        times={timeline.taps}
        matched={@pairs.map(pair => Int(pair.tap))}
        label_y={21.0}
      />
    </g>
    <text class="key" x={width - 10.0} y="167">
      if answer.pull() is some(pattern) {
        "Dashes mark an exact {pattern.label}"
      } else if answer.tapped is none {
        "Hollow dots found no match"
      }
    </text>
    if playback.part is not none
        and playback.elapsed_ms is some(time)
        and 0 <= time <= timeline.length_ms {
      <line class="playhead" x1={x_of(timeline, time)} x2={x_of(timeline, time)} y1="30" y2="144"/>
    }
  </svg>
}

// One performance, as a dot for each stroke and the length of each gap that has room for it.
view Lane(timeline: Timeline, times: List<Int>, matched: List<Int>, label_y: F64) {
  for i in 1..times.size {
    (left, right) = (x_of(timeline, times[i - 1]), x_of(timeline, times[i]))
    <line class="gap" x1={left} x2={right}/>
    if right - left >= 36.0 {
      <text class="length" x={(left + right) / 2.0} y={label_y}>
        "{times[i] - times[i - 1]}"
        if right - left >= 75.0 { " ms" }
      </text>
    }
  }
  for i, time in times key i {
    <circle class.unmatched={not matched.has(i)} cx={x_of(timeline, time)} r="8"/>
  }
}
