/* How the triangle, its card, its legend and the findings look. map_layout.css says where they go. */

.atlas { outline: none; }

/* The triangle and its legend share these colors. */
.atlas {
  --heard: #ff8069;
  --tapped: #8fe0f2;
  --familiar: #a9b79f;
  --pulling: #ffd267;
}

.triangle { display: block; width: 100%; user-select: none; -webkit-user-select: none; }
.triangle .ground { fill: var(--pine); stroke: var(--pine); stroke-width: 14; stroke-linejoin: round; }
.triangle .grid { fill: none; stroke: #ffffff14; }
.triangle .corner { fill: var(--faint); font: italic var(--corner-size) var(--font-heading); }

.landmark { fill: var(--familiar); }
.label { fill: #d5dfcb; }
.landmark.pulling, .label.pulling { fill: var(--pulling); }
.landmark .ring { fill: none; stroke: var(--pulling); stroke-opacity: 0.6; }
.landmark circle { pointer-events: none; }

.label > * { translate: 0 calc(9px + 0.5em); }
.label.above > * { translate: 0 calc(-9px - 0.5em); }
.label rect { fill: var(--pine); opacity: 0.85; }
.label text { text-anchor: middle; paint-order: stroke; stroke: var(--pine); stroke-width: 3; stroke-linejoin: round; }
.label.pulling text { font-weight: 700; }

.arrow .shaft { stroke: var(--tapped); stroke-width: 2.5; }
.arrow .head { fill: var(--tapped); stroke: var(--pine); stroke-width: 2; paint-order: stroke; }
.arrow .heard { fill: var(--heard); }
.arrow .target { stroke: transparent; stroke-width: 16; stroke-linecap: round; }
.arrow.old { opacity: 0.45; }
.arrow.cut-short .shaft { stroke-dasharray: 5 4; }
.arrow:hover, .arrow.picked { --tapped: white; opacity: 1; }
.arrow.picked .target { stroke: #ffffff30; }
.triangle .ground, .landmark, .label, .arrow { cursor: pointer; }
.triangle .cursor { fill: none; stroke: white; stroke-width: 2.5; pointer-events: none; }

.strip { display: block; width: 100%; fill: currentColor; }
.strip line { stroke: currentColor; stroke-width: 16; opacity: 0.35; }

.sample { display: grid; gap: 0.3rem; }
.sample > div { padding: 0.4rem 0.6rem 0.55rem; border: 2px solid transparent; border-radius: 10px; background: var(--well); font-weight: 600; }
.sample .woodpecker { color: var(--woodpecker); }
.sample .you { color: var(--you); }
.sample .pattern { color: var(--pattern); }
.sample .sounding { border-color: currentColor; }

.legend { display: grid; gap: 0.35rem; margin: 0; padding: 0; list-style: none; }
.legend li { display: flex; gap: 0.55rem; align-items: center; margin: 0; }
.legend span { display: grid; place-content: center; width: 1.5rem; height: 1.5rem; border-radius: 6px; background: var(--pine); }
.legend span::before { content: ""; width: 0.65rem; height: 0.65rem; }
.legend .heard::before { border-radius: 50%; background: var(--heard); }
.legend .tapped::before { background: var(--tapped); clip-path: polygon(0 0, 100% 50%, 0 100%, 25% 50%); }
.legend .familiar::before { background: var(--familiar); rotate: 45deg; scale: 0.8; }
.legend .rings::before { border-radius: 50%; background: var(--pulling); outline: 1px solid var(--pulling); outline-offset: 3px; scale: 0.8; }

.findings { display: flex; flex-direction: column; gap: 1rem; }
.findings > .primary { min-height: 2.9rem; font-size: 1.05rem; }

.summary p { margin-top: 0.5rem; font-size: 1rem; }

.findings h3 { margin: 0 0 -0.75rem; font: 600 1.05rem var(--font-heading); }

.favorites { margin: 0 -0.5rem; padding: 0; list-style: none; }
.favorites li { margin: 0; }

.favorites button {
  display: grid;
  grid-template-columns: 7.4rem 5.5rem 1fr 1.8rem;
  gap: 0.6rem;
  align-items: center;
  width: 100%;
  min-height: 2.6rem;
  padding: 0 0.5rem;
  border-radius: 8px;
  text-align: left;
}

/* Beside the triangle on a short laptop screen, this keeps the button below the list in view. */
@media (width > 66rem) and (height <= 48rem) {
  .favorites button { min-height: 2rem; }
}

.favorites button:hover { background: var(--well); }
.favorites .title { font-weight: 600; text-transform: capitalize; }
.favorites small { color: var(--faint); font-weight: 400; }
.favorites .strip { color: var(--pattern); }
.favorites .bar { height: 0.7rem; border-radius: 0.35rem; background: var(--well); }
.favorites .bar span { display: block; height: 100%; border-radius: inherit; background: var(--gold); }
.favorites .number { font-weight: 600; text-align: right; }
.favorites .unused :is(.title, .strip, .number) { color: var(--faint); font-weight: 400; }
