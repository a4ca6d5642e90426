// Draws the triangle, with the familiar patterns and an arrow for each answer.
import ../keys { is_shortcut }
import ../rules/chart { Arrow }
import ../rules/patterns { Family, Pattern, patterns }
import ../rules/rhythm { Rhythm }
import ../sound/playback
import ./sample { Sample }
import ./triangle { Point, arrow_tip, height, point_of, width }

// A pattern grows a ring for each answer that it has pulled in, up to this many.
const max_rings = 6

// A press this near to a pattern is meant for it.
const snap_distance = 24

// Each step of the arrow keys is long enough to leave a pattern that the cursor has snapped to.
table step_for(key: Str) -> (F64, F64)? {
  "ArrowLeft"  => (-30.0, 0.0)
  "ArrowRight" => (30.0, 0.0)
  "ArrowUp"    => (0.0, -30.0)
  "ArrowDown"  => (0.0, 30.0)
  else         => none
}

// The arrows that aren't in `latest` are from earlier sessions, and are fainter.
pub view MapDrawing(arrows: List<Arrow>, latest: List<Arrow>, picked: Sample?, on.pick: Sample) {
  live pulls = arrows.filter_map(arrow => arrow.pull())
  live first_picked = arrows.find_where(arrow => picked == Sample.arrow(arrow))

  live cursor: Point? = match picked {
    some(:pattern(Pattern { rhythm, .. }) | :spot(rhythm)) => point_of(rhythm)
    else => none
  }

  fn pick_at(point: Point) {
    rhythm = triangle.rhythm_at(point) else return
    closest = patterns.nearest(rhythm)
    is_close = rhythm.squared_distance(closest.rhythm) <= snap_distance * snap_distance
    on.pick(if is_close { :pattern(closest) } else { :spot(rhythm) })
  }

  fn press(event: PointerEvent) {
    scale = width / event.width
    pick_at(Point { x: event.x * scale, y: event.y * scale })
  }

  fn walk(event: KeyEvent) {
    if is_shortcut(event) { return }
    (across, down) = step_for(event.key) else return
    event.prevent_default()
    from = @cursor else point_of(Family.march.usual().rhythm)
    pick_at(Point { x: from.x + across, y: from.y + down })
  }

  <div class="drawing" id="drawing" role="presentation" on.click={press(event)}>
    <svg
      class="triangle"
      class.has-trail={picked is some(:echo(_))}
      viewBox="0 0 {width} {height}"
      role="application"
      tabindex="0"
      aria-label="A triangular map of three-gap rhythms, with {arrows.size.with_noun("arrow", "arrows")}"
      on.keydown={walk(event)}
    >
      <radialGradient id="glow">
        <stop offset="0" stop-color="#ffc94d" stop-opacity="0.75"/>
        <stop offset="1" stop-color="#ffc94d" stop-opacity="0"/>
      </radialGradient>
      <path class="ground" d={triangle.outline}/>
      <path class="grid" d={triangle.grid}/>
      <text class="corner" x="14" y="634">"Long first gap"</text>
      <text class="corner" x={width - 14.0} y="634" text-anchor="end">"Long second gap"</text>
      <text class="corner" x={width / 2.0} y="18" text-anchor="middle">"Long third gap"</text>
      for pattern in patterns {
        <Landmark pattern={pattern} pulls={@pulls.count(other => other == pattern)}/>
      }
      for i, arrow in arrows key i {
        <ArrowMark
          id={if @first_picked == i { "picked" } else { none }}
          arrow={arrow}
          is_old={not latest.is_empty() and not latest.has(arrow)}
          is_picked={picked == Sample.arrow(arrow)}
          on.pick={on.pick(:arrow(arrow))}
        />
      }
      if picked is some(:echo(echo)) { <Trail journey={echo.journey()}/> }
      if @cursor is some(point) {
        <circle class="cursor" r="9" transform="translate({point.text()})"/>
      }
      // The labels come last, so that nothing is drawn over them.
      for pattern in patterns {
        <Label
          pattern={pattern}
          is_pulling={@pulls.has(pattern)}
          on.pick={on.pick(:pattern(pattern))}
        />
      }
    </svg>
  </div>
}

pub fn scroll_to_triangle() { Window.scroll_into_view("drawing") }
pub fn scroll_to_picked_arrow() { Window.scroll_into_view("picked") }

view Landmark(pattern: Pattern, pulls: Int) {
  live rings = min(pulls, max_rings)

  <g
    class="landmark"
    class.pulling={pulls > 0}
    data-pattern={pattern.label}
    transform="translate({point_of(pattern.rhythm).text()})"
  >
    if pulls > 0 {
      <circle class="glow" r={26 + 8 * @rings} fill="url(#glow)"/>
    }
    for ring in 0..@rings { <circle class="ring" r={11 + 5 * ring}/> }
    <path d="M0 -6L6 0L0 6L-6 0Z"/>
  </g>
}

// A label reaches farther than a press would snap, so it takes its own presses.
view Label(pattern: Pattern, is_pulling: Bool, on.pick) {
  // Below their marks, these two would run into the tresillo's labels on a phone.
  live is_above = pattern.label is "1:2:2" | "2:1:2"

  <g
    role="presentation"
    class="label"
    class.pulling={is_pulling}
    class.above={@is_above}
    transform="translate({point_of(pattern.rhythm).text()})"
    on.click={
      event.stop_propagation()
      on.pick()
    }
  >
    <rect x="-1.25em" y="-0.5em" width="2.5em" height="1em" rx="0.3em"/>
    <text y="0.35em">{pattern.label}</text>
  </g>
}

view ArrowMark(arrow: Arrow, is_old: Bool, is_picked: Bool, on.pick, ...g) {
  live start = point_of(arrow.heard)
  live tip = arrow_tip(arrow.heard, arrow.tapped)
  live degrees = (@tip.y - @start.y).atan2(@tip.x - @start.x).to_degrees()

  <g
    ...
    role="presentation"
    class="arrow"
    class.old={is_old}
    class.picked={is_picked}
    class.cut-short={not arrow.tapped.is_on_map()}
    on.click={
      event.stop_propagation()
      on.pick()
    }
  >
    <path class="target" d="M{@start.text()}L{@tip.text()}"/>
    <path class="shaft" d="M{@start.text()}L{@tip.text()}"/>
    <circle class="heard" r="4.5" transform="translate({@start.text()})"/>
    <path
      class="head"
      d="M1 0L-11 -6L-8 0L-11 6Z"
      transform="translate({@tip.text()}) rotate({@degrees.to_fixed(0)})"
    />
  </g>
}

// An echo's rhythms, as beads on a string. One that flew off is drawn where it crossed the edge.
view Trail(journey: List<Rhythm>) {
  live stops = List.filled_by(journey.size, i => arrow_tip(journey[max(i - 1, 0)], journey[i]))
  live path = "M{@stops.map(stop => stop.text()).join("L")}"

  <g class="trail">
    <path class="edge" d={@path}/>
    <path class="string" d={@path}/>
    for step, stop in @stops key step {
      <circle
        class="bead"
        class.last={step == @stops.size - 1}
        r="6"
        transform="translate({stop.text()})"
      />
    }
    if playback.step is some(step) and @stops.get(step) is some(stop) {
      <circle class="sounding" r="12" transform="translate({stop.text()})"/>
    }
  </g>
}
