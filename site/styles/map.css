/* The triangular map, and what stands beside it. */

.atlas {
  --heard: #ff8069;
  --tapped: #8fe0f2;
  display: grid;
  grid-template-columns: minmax(0, 1fr) 22rem;
  gap: 1.5rem 2.5rem;
  width: min(74rem, 100% - 1.2rem);
  margin: 1.1rem auto auto;
  margin-bottom: 1.1rem;
  align-self: start;
  outline: none;
}

.atlas figure { position: relative; margin: 0; }

.triangle { display: block; width: 100%; font-size: 13px; user-select: none; -webkit-user-select: none; }
.triangle .ground { fill: #17352f; stroke: #17352f; stroke-width: 14; stroke-linejoin: round; }
.triangle .grid { fill: none; stroke: #ffffff14; }
.triangle .corner { fill: var(--faint); font: italic 1.25em var(--font-heading); }

.landmark { fill: #a9b79f; }
.landmark.pulling { fill: #ffd267; }
.landmark .ring { fill: none; stroke: #ffd267; stroke-opacity: 0.6; }
.landmark text { text-anchor: middle; paint-order: stroke; stroke: #17352f; stroke-width: 3; stroke-linejoin: round; }
.landmark.pulling text { font-weight: 700; }

.arrow .shaft { stroke: var(--tapped); stroke-width: 2.5; }
.arrow .head { fill: var(--tapped); stroke: #17352f; stroke-width: 2; paint-order: stroke; }
.arrow .heard { fill: var(--heard); }
.arrow.old { opacity: 0.45; }
.arrow.cut-short .shaft { stroke-dasharray: 5 4; }

.legend { position: absolute; top: 0.25rem; left: 0; display: grid; gap: 0.35rem; margin: 0; padding: 0; list-style: none; }
.legend li { display: flex; gap: 0.55rem; align-items: center; margin: 0; }
.legend span { display: grid; place-content: center; width: 1.5rem; height: 1.5rem; border-radius: 6px; background: #17352f; }
.legend span::before { content: ""; width: 0.65rem; height: 0.65rem; }
.legend .heard::before { border-radius: 50%; background: var(--heard); }
.legend .tapped::before { background: var(--tapped); clip-path: polygon(0 0, 100% 50%, 0 100%, 25% 50%); }
.legend .familiar::before { background: #a9b79f; rotate: 45deg; scale: 0.8; }
.legend .rings::before { border-radius: 50%; background: #ffd267; outline: 1px solid #ffd267; outline-offset: 3px; scale: 0.8; }

.findings { display: flex; flex-direction: column; gap: 1rem; }
.findings > .primary { min-height: 2.9rem; font-size: 1.05rem; }

@media (max-width: 66rem) {
  .atlas { grid-template-columns: minmax(0, 1fr); max-width: 48rem; }
}

@media (max-width: 44rem) {
  .triangle { font-size: 17px; }
  .legend { position: static; grid-template-columns: 1fr 1fr; margin-top: 0.75rem; }
}
