// Draws a rhythm as four knocks along a line.
import ../rules/rhythm { Rhythm, whole }

pub view Strip(rhythm: Rhythm) {
  <svg class="strip" viewBox="-40 -40 {whole + 80} 80" aria-hidden="true">
    <line x2={whole}/>
    for i, x in [0, rhythm.first, rhythm.first + rhythm.second, whole] key i {
      <circle cx={x} r="30"/>
    }
  </svg>
}
