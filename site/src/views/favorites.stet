// Says which patterns pull this player in.
import ../rules/chart { Chart }
import ../rules/patterns { Pattern }
import ./strip { Strip }
import ./words

pub view Favorites(chart: Chart, on.pick: Pattern) {
  live summary = words.summary(chart)
  live ranked = chart.favorites()
  live most = max(@ranked[0].count, 1)

  <div class="summary">
    <h2>{@summary.headline}</h2>
    if not chart.arrows.is_empty() { <p class="evidence">{words.evidence(chart)}</p> }
    <p>{@summary.detail}</p>
  </div>
  <h3 id="counts">"Arrows that point at each pattern"</h3>
  <ol class="favorites" aria-labelledby="counts">
    for tally in @ranked {
      pattern = tally.family.usual()
      <li class.unused={tally.count == 0}>
        <button
          class="plain"
          aria-label="Hear the {tally.family.title}, with {tally.count.with_noun("arrow", "arrows")} pointing at it"
          on.click={on.pick(pattern)}
        >
          <span class="title">{tally.family.title}" "<small>{pattern.label}</small></span>
          <Strip rhythm={pattern.rhythm}/>
          <span class="bar"><span style.width="{100 * tally.count / @most}%"></span></span>
          <span class="number">{tally.count}</span>
        </button>
      </li>
    }
  </ol>
  <p class="hint">
    "An arrow points at a pattern, with its gaps in any order, if it heads that way and ends closer. It can point at several. The rings and the word “tidied” tell you where it landed, which may be elsewhere."
  </p>
}
