/* Echoes, on the turn's card and on the map. */

.follow { background: var(--echo-well); color: var(--echo); font-weight: 600; }
.actions .follow { min-height: 2.9rem; }

.echo-header {
  display: flex;
  align-items: center;
  justify-content: space-between;
  min-height: 2.4rem;
  margin-top: -0.5rem;
  padding: 0 0.3rem 0 0.8rem;
  border-radius: 10px;
  background: var(--echo-well);
  color: var(--echo);
  text-align: left;
}

.echo-header button { color: inherit; }

/* A late tap mustn't stop the echo. */
.turn:has(.locked) .echo-header { pointer-events: none; }

.ending { scroll-margin-block: 0.5rem; }
.ending h2 { color: var(--echo); font-size: 1.6rem; }

.journey-player { display: grid; gap: 0.5rem; }
.journey-player > button { justify-self: center; }

.journey { display: grid; grid-template-columns: repeat(4, minmax(0, 1fr)); gap: 0.3rem; margin: 0; padding: 0; list-style: none; }
.journey li { margin: 0; padding: 0.2rem 0.3rem; border-radius: 8px; background: var(--well); color: var(--echo); font-size: 0.75rem; line-height: 1.25; text-align: center; word-spacing: -0.1em; }
.journey strong { display: block; word-spacing: normal; }
.journey .sounding { background: var(--echo); color: white; }

.sample .outcome { color: var(--echo); font-weight: 600; }

.atlas { --trail: #e3a8ff; }
.has-trail .arrow:not(:hover) { opacity: 0.25; }
.trail { fill: none; stroke-linecap: round; stroke-linejoin: round; pointer-events: none; }
.trail .edge { stroke: var(--pine); stroke-width: 9; }
.trail .string { stroke: var(--trail); stroke-width: 4.5; }
.trail .bead { fill: var(--pine); stroke: var(--trail); stroke-width: 3; }
.trail .last { fill: var(--trail); }
.trail .sounding { stroke: white; stroke-width: 3; }
.legend .beaded::before { border: 2px solid var(--trail); border-radius: 50%; }

.echoes .hint { margin-bottom: 0.75rem; }
.settlings { display: flex; flex-wrap: wrap; gap: 0.4rem; margin: 0.5rem 0; padding: 0; list-style: none; }
.settlings li { margin: 0; padding: 0.2rem 0.7rem; border-radius: 1rem; background: var(--echo-well); color: var(--echo); text-transform: capitalize; }
.settlings .unused { background: var(--well); color: var(--faint); }

@media (max-width: 36rem) {
  .echo-header { margin-top: 0; font-size: 0.9rem; }
  .ending { font-size: 0.9rem; }
  .ending h2 { font-size: 1.25rem; }
}
