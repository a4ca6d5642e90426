/* The triangular map, and what stands beside it. */

.atlas {
  --heard: #ff8069;
  --tapped: #8fe0f2;
  display: grid;
  grid-template-columns: minmax(0, 1fr) 22rem;
  gap: 1.5rem 2.5rem;

  /* The last limit keeps the whole triangle in view on a short screen. */
  width: min(74rem, 100% - 1.2rem, max(62rem, (100dvh - 7rem) * 1.09 + 28rem));
  margin: 1.1rem auto;
  align-self: start;
  outline: none;
}

.atlas figure { position: relative; margin: 0; }

.triangle { display: block; width: 100%; font-size: 13px; user-select: none; -webkit-user-select: none; }
.triangle .ground { fill: #17352f; stroke: #17352f; stroke-width: 14; stroke-linejoin: round; }
.triangle .grid { fill: none; stroke: #ffffff14; }
.triangle .corner { fill: var(--faint); font: italic 1.25em var(--font-heading); }

.landmark { fill: #a9b79f; }
.label { fill: #d5dfcb; }
.landmark.pulling, .label.pulling { fill: #ffd267; }
.landmark .ring { fill: none; stroke: #ffd267; stroke-opacity: 0.6; }
.landmark circle { pointer-events: none; }

.label > * { translate: 0 calc(9px + 0.5em); }
.label.above > * { translate: 0 calc(-9px - 0.5em); }
.label rect { fill: #17352f; opacity: 0.85; }
.label text { text-anchor: middle; paint-order: stroke; stroke: #17352f; stroke-width: 3; stroke-linejoin: round; }
.label.pulling text { font-weight: 700; }

.arrow .shaft { stroke: var(--tapped); stroke-width: 2.5; }
.arrow .head { fill: var(--tapped); stroke: #17352f; stroke-width: 2; paint-order: stroke; }
.arrow .heard { fill: var(--heard); }
.arrow .target { stroke: transparent; stroke-width: 16; stroke-linecap: round; }
.arrow.old { opacity: 0.45; }
.arrow.cut-short .shaft { stroke-dasharray: 5 4; }
.arrow:hover, .arrow.picked { --tapped: white; opacity: 1; }
.arrow.picked .target { stroke: #ffffff30; }
.triangle .ground, .landmark, .label, .arrow { cursor: pointer; }
.triangle .cursor { fill: none; stroke: white; stroke-width: 2.5; pointer-events: none; }

.strip { display: block; width: 100%; fill: currentColor; }
.strip line { stroke: currentColor; stroke-width: 16; opacity: 0.35; }

.sample { position: absolute; top: 0; right: 0; display: grid; gap: 0.3rem; width: 29%; }
.sample > div { padding: 0.4rem 0.6rem 0.55rem; border: 2px solid transparent; border-radius: 10px; background: var(--well); font-weight: 600; }
.sample .woodpecker { color: var(--woodpecker); }
.sample .you { color: var(--you); }
.sample .pattern { color: var(--pattern); }
.sample .sounding { border-color: currentColor; }

.legend { position: absolute; top: 0.25rem; left: 0; display: grid; gap: 0.35rem; margin: 0; padding: 0; list-style: none; }
.legend li { display: flex; gap: 0.55rem; align-items: center; margin: 0; }
.legend span { display: grid; place-content: center; width: 1.5rem; height: 1.5rem; border-radius: 6px; background: #17352f; }
.legend span::before { content: ""; width: 0.65rem; height: 0.65rem; }
.legend .heard::before { border-radius: 50%; background: var(--heard); }
.legend .tapped::before { background: var(--tapped); clip-path: polygon(0 0, 100% 50%, 0 100%, 25% 50%); }
.legend .familiar::before { background: #a9b79f; rotate: 45deg; scale: 0.8; }
.legend .rings::before { border-radius: 50%; background: #ffd267; outline: 1px solid #ffd267; outline-offset: 3px; scale: 0.8; }

.findings { display: flex; flex-direction: column; gap: 1rem; }
.findings > .primary { min-height: 2.9rem; font-size: 1.05rem; }

.summary p { margin-top: 0.5rem; font-size: 1rem; }

.findings h3 { margin: 0 0 -0.75rem; font: 600 1.05rem var(--font-heading); }

.favorites { margin: 0 -0.5rem; padding: 0; list-style: none; }
.favorites li { margin: 0; }

.favorites button {
  display: grid;
  grid-template-columns: 7.4rem 5.5rem 1fr 1.8rem;
  gap: 0.6rem;
  align-items: center;
  width: 100%;
  min-height: 2.6rem;
  padding: 0 0.5rem;
  border-radius: 8px;
  text-align: left;
}

.favorites button:hover { background: var(--well); }
.favorites .title { font-weight: 600; text-transform: capitalize; }
.favorites small { color: var(--faint); font-weight: 400; }
.favorites .strip { color: var(--pattern); }
.favorites .bar { height: 0.7rem; border-radius: 0.35rem; background: var(--well); }
.favorites .bar span { display: block; height: 100%; border-radius: inherit; background: var(--gold); }
.favorites .number { font-weight: 600; text-align: right; }
.favorites .unused :is(.title, .strip, .number) { color: var(--faint); font-weight: 400; }

.listing { grid-column: 1 / -1; padding-top: 1rem; border-top: 1px solid var(--rule); }
.listing > header { display: flex; align-items: center; justify-content: space-between; margin-bottom: 0.5rem; }
.listing h3 { margin: 0; font: 600 1.3rem var(--font-heading); }
.listing :is(table, thead, tbody, tr, th, td, div) { border-color: var(--rule); background: transparent; }
.listing table { margin-bottom: 0.5rem; }
.listing td button { background: var(--well); }

/* The data table carries this color a little past each end of the row. */
.listing tbody tr:hover { --row-background: #faf4e5; background: var(--row-background); }

/* This keeps the button below the list in view on a short laptop screen. */
@media (width > 66rem) and (max-height: 48rem) {
  .favorites button { min-height: 2rem; }
}

@media (max-width: 66rem) {
  .atlas { grid-template-columns: minmax(0, 1fr); max-width: 48rem; }
}

@media (max-width: 44rem) {
  .triangle { font-size: 17px; }
  .sample { position: static; grid-auto-flow: column; grid-auto-columns: 1fr; align-items: center; width: auto; min-height: 4rem; margin-top: 0.5rem; font-size: 0.85rem; }
  .sample:has(> button) { grid-auto-flow: row; grid-template-columns: 1fr 1fr; }
  .sample > button { grid-column: 1 / -1; }
  .legend { position: static; grid-template-columns: 1fr 1fr; margin-top: 0.75rem; }
}

/* On a phone the triangle takes the sheet's whole width, and its labels are as big as will fit. */
@media (max-width: 36rem) {
  .drawing { margin-inline: -0.9rem; }
  .triangle { font-size: 23px; }
  .triangle .corner { font-size: 1em; }

  /* A table keeps to one row for each entry, since ten cards would fill two screens. */
  .listing table { font-size: 0.78rem; }
  .listing :is(th, td) { padding: 0.2rem 0.35rem; }
  .listing th, .listing th button { white-space: normal; font-size: inherit; text-align: start; }
  .listing td:not(.wrap) { word-spacing: -0.2em; }
  .listing td.wrap { min-width: 0; line-height: 1.2; }
  .listing td button { gap: 0.15rem; padding-inline: 0.35rem; }
}

/* Where the triangle would be too tall for the window, it shrinks, and its card stands beside it.
   Its labels are drawn larger to make up for that, and never come to under 12 pixels. */
@media (width >= 40rem) and (height < 32rem),
  (40rem <= width <= 66rem) and (height < 42rem),
  (40rem <= width <= 44rem) and (height < 46rem) {
  .atlas { width: min(74rem, 100% - 1.2rem); }

  .atlas figure {
    display: grid;
    grid-template: auto 1fr / minmax(0, max(352px, (100svh - 8px) * 700 / 640)) minmax(11rem, 1fr);
    gap: 0.5rem 0.75rem;
    align-items: start;
  }

  .drawing { grid-row: span 2; container-type: inline-size; scroll-margin-block: 4px; }
  .triangle { font-size: 24px; }
  .triangle .corner { font-size: 1em; }
  .atlas .sample { position: static; grid-auto-flow: row; grid-template-columns: 1fr; width: auto; max-width: 20rem; margin: 0; font-size: 0.85rem; }
  .atlas .sample .journey { grid-template-columns: 1fr 1fr; }
  .legend { position: static; grid-template-columns: 1fr; margin: 0; }

  @container (width > 400px) { .triangle { font-size: 21px; } }
  @container (width > 495px) { .triangle { font-size: 17px; } }
}
