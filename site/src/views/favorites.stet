// Says which patterns pull this player in.
import ../rules/chart { Chart }
import ../rules/patterns { Pattern }
import ./sample { Strip }
import ./words

pub view Favorites(chart: Chart, on.pick: Pattern) {
  live summary = words.summary(chart)
  live ranked = chart.favorites()
  live most = max(@ranked[0].pulls, 1)

  <div class="summary">
    <h2>{@summary.headline}</h2>
    <p>{@summary.detail}</p>
  </div>
  <ol class="favorites" aria-label="Patterns, and the answers that each pulled in">
    for favorite in @ranked {
      pattern = favorite.family.usual()
      <li class.unused={favorite.pulls == 0}>
        <button
          class="plain"
          aria-label="Hear the {favorite.family.title}, with {favorite.pulls.with_noun("pull", "pulls")}"
          on.click={on.pick(pattern)}
        >
          <span class="title">{favorite.family.title}" "<small>{pattern.label}</small></span>
          <Strip rhythm={pattern.rhythm}/>
          <span class="bar"><span style.width="{100 * favorite.pulls / @most}%"></span></span>
          <span class="number">{favorite.pulls}</span>
        </button>
      </li>
    }
  </ol>
  <p class="hint">
    "Each pattern counts its gaps in any order. Unsteady taps cause some pulls by chance, and the staircase gets the most of those, since it has six orders."
  </p>
}
