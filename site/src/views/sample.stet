// A rhythm that's been picked on the map, to hear and to see laid out.
import ../rules/chart { Arrow }
import ../rules/echo { Echo }
import ../rules/patterns { Pattern }
import ../rules/phrase { knock_times }
import ../rules/rhythm { Rhythm, whole }
import ../sound/playback { Part, Pass }
import ../sound/strokes { Voice, strokes_of }
import ./echo_card { FollowButton }
import ./journey { Journey }
import ./words { in_percent }

pub type Sample = pattern(Pattern) | arrow(Arrow) | spot(Rhythm) | echo(Echo)

data Row { key part: Part, voice: Voice, label: Text, rhythm: Rhythm }

fn Sample.rows(self) -> List<Row> {
  match self {
    :pattern(Pattern { family, label, rhythm }) => [
      Row { part: :pattern, voice: :pattern, label: "The {family.title}, {label}", rhythm },
    ]
    :spot(rhythm) => [
      Row { part: :pattern, voice: :pattern, label: "This spot, {in_percent(rhythm)}", rhythm },
    ]
    :arrow(Arrow { heard, tapped, .. }) => [
      Row {
        part: :woodpecker,
        voice: :woodpecker,
        label: "Heard {in_percent(heard)}",
        rhythm: heard,
      },
      Row { part: :you, voice: :you, label: "Tapped {in_percent(tapped)}", rhythm: tapped },
    ]
    // An echo has a journey instead.
    :echo(_) => []
  }
}

pub fn Sample.play(self) {
  if self is :echo(echo) { return journey.play(echo) }

  // A rhythm by itself comes round twice, which makes its beat easier to feel.
  length: phrase.Length = if self is :arrow(_) { :once } else { :twice }
  playback.play(@rows().map(row => Pass {
    cue: :part(row.part),
    strokes: strokes_of(row.voice, knock_times(row.rhythm, length)),
  }))
}

pub view SampleCard(sample: Sample?) {
  <div class="sample" role="status">
    if sample is some(:echo(echo)) {
      if echo.ending() is some(ending) {
        <p class="outcome">"This echo {words.outcome(ending)}"</p>
      }
      <Journey echo={echo}/>
    } else if sample is some(picked) {
      for row in picked.rows() {
        <div class={row.part.name} class.sounding={playback.part == row.part}>
          <p>{row.label}</p>
          <Strip rhythm={row.rhythm}/>
        </div>
      }
      if picked is :arrow(arrow) { <FollowButton arrow={arrow}/> }
    } else {
      <p class="hint">
        "Every point in the triangle is a rhythm. Press an arrow, a pattern or any spot to hear it."
      </p>
    }
  </div>
}

// Four knocks along a line.
pub view Strip(rhythm: Rhythm) {
  <svg class="strip" viewBox="-40 -40 {whole + 80} 80" aria-hidden="true">
    <line x2={whole}/>
    for i, x in [0, rhythm.first, rhythm.first + rhythm.second, whole] key i {
      <circle cx={x} r="30"/>
    }
  </svg>
}
