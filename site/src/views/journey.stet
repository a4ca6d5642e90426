// The rhythms that an echo went through, to hear in order and to see laid out.
import ../rules/echo { Echo }
import ../rules/phrase { knock_times }
import ../sound/playback { Pass }
import ../sound/strokes { strokes_of }
import ./strip { Strip }
import ./words { in_percent }

// Only the first rhythm was the woodpecker's own.
pub fn play(echo: Echo) {
  rhythms = echo.journey()
  playback.play(List.filled_by(rhythms.size, step => Pass {
    cue: :step(step),
    strokes: strokes_of(
      if step == 0 { :woodpecker } else { :you },
      knock_times(rhythms[step], :once),
    ),
  }))
}

fn name_of(step: Int) -> Text {
  match step {
    0 => "Heard"
    1 => "Tapped"
    else => "Answer {step - 1}"
  }
}

pub view Journey(echo: Echo) {
  <ol class="journey" aria-label="The echo’s journey, in percent">
    for step, rhythm in echo.journey() key step {
      <li class.sounding={playback.step == step} aria-current={playback.step == step}>
        <strong>{name_of(step)}</strong>" {in_percent(rhythm)}"
        <Strip rhythm={rhythm}/>
      </li>
    }
  </ol>
}
