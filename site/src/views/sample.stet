// Whatever has been picked on the map, to hear and to see laid out.
import ../rules/chart { Arrow }
import ../rules/echo { Echo }
import ../rules/patterns { Pattern }
import ../rules/phrase { Length, knock_times }
import ../rules/rhythm { Rhythm }
import ../sound/playback { Part, Pass }
import ../sound/strokes { Voice, strokes_of }
import ./echo_card { FollowButton }
import ./journey { Journey }
import ./strip { Strip }
import ./words { in_percent }

pub type Sample = pattern(Pattern) | spot(Rhythm) | arrow(Arrow) | echo(Echo)

pub fn Sample.play(self) {
  match self {
    // A rhythm by itself comes round twice, which makes its beat easier to feel.
    :pattern(Pattern { rhythm, .. }) | :spot(rhythm) => {
      playback.play([pass_of(rhythm, :twice, :pattern, :pattern)])
    }
    :arrow(Arrow { heard, tapped, .. }) => playback.play([
      pass_of(heard, :once, :woodpecker, :woodpecker),
      pass_of(tapped, :once, :you, :you),
    ])
    :echo(echo) => journey.play(echo)
  }
}

fn pass_of(rhythm: Rhythm, length: Length, part: Part, voice: Voice) -> Pass {
  Pass { cue: :part(part), strokes: strokes_of(voice, knock_times(rhythm, length)) }
}

pub view SampleCard(sample: Sample?) {
  <div class="sample" role="status">
    match sample {
      none => <p class="hint">
        "Every point in the triangle is a rhythm. Press an arrow, a pattern or any spot to hear it."
      </p>
      some(:pattern(Pattern { family, label, rhythm })) => {
        <Row part={:pattern} label="The {family.title}, {label}" rhythm={rhythm}/>
      }
      some(:spot(rhythm)) => {
        <Row part={:pattern} label="This spot, {in_percent(rhythm)}" rhythm={rhythm}/>
      }
      some(:arrow(arrow)) => {
        <Row part={:woodpecker} label="Heard {in_percent(arrow.heard)}" rhythm={arrow.heard}/>
        <Row part={:you} label="Tapped {in_percent(arrow.tapped)}" rhythm={arrow.tapped}/>
        <FollowButton arrow={arrow}/>
      }
      some(:echo(echo)) => {
        if echo.ending() is some(ending) {
          <p class="outcome">"This echo {words.outcome(ending)}"</p>
        }
        <Journey echo={echo}/>
      }
    }
  </div>
}

// One rhythm, which is outlined while its part is sounding.
view Row(part: Part, label: Str, rhythm: Rhythm) {
  <div class={part.name} class.sounding={playback.part == part}>
    <p>{label}</p>
    <Strip rhythm={rhythm}/>
  </div>
}
