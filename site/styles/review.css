/* The verdict on an answer, and the drawing that compares it with the phrase. */

.verdicts { display: grid; gap: 1rem; scroll-margin-block: 0.5rem; }
.verdict { display: flex; gap: 1.1rem; align-items: center; text-align: left; }
.verdict h2 { margin-bottom: 0.3rem; font-size: 1.6rem; }

.score {
  flex: none;
  padding: 0.6rem 0.7rem;
  border-radius: 14px;
  background: var(--pine);
  color: var(--paper);
  font-size: 0.72rem;
  text-align: center;
}

.score strong { display: block; font: 600 2.5rem/1.05 var(--font-heading); }

.turn figure { margin: 0; }
.comparison { display: block; width: 100%; margin-bottom: 0.5rem; padding: 0.4rem 0.2rem; border-radius: 12px; background: var(--well); font-size: 13px; }
.comparison .lane { transition: opacity 0.25s; }
.comparison .woodpecker { color: var(--woodpecker); }
.comparison .you { color: var(--you); }
.comparison .quiet { opacity: 0.45; }
.comparison .name { fill: currentColor; font-weight: 700; }
.comparison .length { fill: var(--ink); text-anchor: middle; }
.comparison .key { fill: var(--faint); text-anchor: end; }
.comparison .gap { stroke: currentColor; stroke-width: 5; opacity: 0.35; }
.comparison circle { fill: currentColor; stroke: currentColor; stroke-width: 2.5; }
.comparison .unmatched { fill: var(--paper); }
.comparison .match { stroke: var(--ink); stroke-width: 2; }
.comparison .tidy { stroke: #cf9417; stroke-width: 2; stroke-dasharray: 4 4; }
.comparison .playhead { stroke: var(--ink); stroke-width: 3; stroke-linecap: round; opacity: 0.4; }

.replays button { --voice: var(--ink); min-height: 2.1rem; background: var(--well); color: var(--voice); }
.replays .woodpecker { --voice: var(--woodpecker); }
.replays .you { --voice: var(--you); }
.replays .pattern { --voice: var(--pattern); }
.replays .sounding { background: var(--voice); color: white; }

@media (max-width: 36rem) {
  .verdict { gap: 0.8rem; font-size: 0.9rem; }
  .verdict h2 { font-size: 1.25rem; }
  .score strong { font-size: 2rem; }
  .comparison { font-size: 17px; }
  .replays { gap: 0.25rem; }
  .replays button { gap: 0.15rem; padding-inline: 0.35rem; }
}
