// A tree with a bird on it. Both birds are drawn facing right, and the style sheet mirrors one.
import random
import ../sound/drumming { ripple_ms }
import ../sound/strokes { Voice }

pub view Tree(voice: Voice, label: Str) {
  live ages = drumming.ages(voice)

  <svg class="tree {voice.name}" viewBox="40 40 280 400" role="img" aria-label={label}>
    <Trunk/>
    for i, age in @ages key i {
      if 0 <= age < ripple_ms { <Impact progress={F64(age) / F64(ripple_ms)}/> }
    }
    <Perched lean={strokes.lean(@ages)}/>
  </svg>
}

// A ring spreads from the beak, and chips of bark fly out and fall.
view Impact(progress: F64) {
  <g class="impact" opacity={(1.0 - progress).to_fixed(2)} transform="translate(208 150)">
    <circle class="ripple" r={10.0 + 120.0 * progress.sqrt()}/>
    for i, (across, up) in [(-70.0, 130.0), (-30.0, 190.0), (-12.0, 40.0), (24.0, 110.0)] key i {
      (x, y) = (across * progress, (260.0 * progress - up) * progress)
      <path
        class="chip"
        d="M-4 -2L4 -3L3 3Z"
        transform="translate({x} {y}) rotate({across * progress * 9.0})"
      />
    }
  </g>
}

const bark: Text = bark_lines()

fn bark_lines() -> Text {
  var rng = random.new(7)
  var path = ""
  for row in 0..80 {
    (x, y, length) = (rng.between(216, 286), row * 28 - 800, rng.between(24, 70))
    path.add("M{x} {y}q{rng.between(-4, 4)} {length / 2} 0 {length}")
  }

  path
}

// The trunk runs far past the drawing's box, so that it fills a window of any height.
view Trunk() {
  <path class="bough" d="M214 10C170 -10 120 -50 60 -62S-60 -70 -120 -100"/>
  for i in 0..9 {
    (x, y) = (170 - 34 * i, -22 - 20 * i + i * i * 3 / 2)
    <path
      class="leaf"
      d="M0 0C14 -14 40 -14 58 0C40 14 14 14 0 0Z"
      transform="translate({x} {y}) rotate({if i % 2 == 0 { 125 + i * 3 } else { 245 - i * 3 }})"
    />
  }
  <path
    class="trunk"
    d="M212 -1600C208 -200 206 100 206 400S200 900 186 2000H312C300 900 296 400 294 100S290 -400 288 -1600Z"
  />
  <path
    class="trunk-shade"
    d="M212 -1600C208 -200 206 100 206 400S200 900 186 2000H222C228 900 228 400 228 100S230 -400 230 -1600Z"
  />
  <path class="bark" d={bark}/>
  <ellipse class="scar" cx="211" cy="150" rx="6" ry="15"/>
}

// At a lean of 0 the beak touches the bark, and at 1 the bird is at rest.
view Perched(lean: F64) {
  <path
    class="legs"
    d="M176 268L194 262L208 246M194 262L209 270M174 284L192 286L208 278M192 286L207 298"
  />
  <path class="dark" d="M146 300L180 312L208 404L197 394L191 398Z"/>
  <g class="body" transform="rotate({(-7.0 * lean).to_fixed(1)} 176 300)">
    <path class="breast" d="M112 160C96 200 104 262 150 312L180 326C194 280 192 212 162 164Z"/>
    <path class="bright" d="M156 292C168 296 178 292 186 284C186 304 184 322 188 346L160 322Z"/>
    <path class="dark" d="M112 162C88 206 102 280 168 350C172 290 164 212 130 172Z"/>
    <path class="breast" d="M122 190C138 200 146 220 146 240C130 232 120 212 122 190Z"/>
    <path
      class="spots"
      d="M116 246Q134 258 156 254M126 270Q142 280 160 276M139 294Q150 301 164 298"
    />
    <g transform="rotate({(-9.0 * lean).to_fixed(1)} 136 182)"><Head/></g>
  </g>
}

view Head() {
  <path class="beak" d="M160 139L210 150L160 158Z"/>
  <path
    class="breast"
    d="M108 150C108 128 122 118 138 118S167 130 167 150C167 164 162 172 164 186L112 182Z"
  />
  <path
    class="dark"
    d="M108 140L122 140C116 152 120 162 132 164C146 164 156 156 166 154L165 162C154 164 146 172 146 194C138 188 124 196 101 204C102 176 106 156 108 140Z"
  />
  <path
    class="bright"
    d="M165 138C158 112 124 102 86 112C98 117 102 122 103 126L92 130C102 133 106 139 107 148C120 130 144 126 165 138Z"
  />
  <circle class="eye" cx="147" cy="143" r="4.6"/>
  <circle class="glint" cx="148.5" cy="141.5" r="1.4"/>
}
