/* Echoes, on the turn's card and on the map. */

.follow { background: var(--echo-well); color: var(--echo); font-weight: 600; }
.actions .follow { min-height: 2.9rem; }

.echo-header {
  display: flex;
  align-items: center;
  justify-content: space-between;
  min-height: 2.4rem;
  margin-top: -0.5rem;
  padding: 0 0.3rem 0 0.8rem;
  border-radius: 10px;
  background: var(--echo-well);
  color: var(--echo);
  text-align: left;
}

.echo-header button { color: inherit; }

/* A late tap mustn't stop the echo. */
.turn:has(.unsettled) .echo-header { pointer-events: none; }

.verdicts { display: grid; gap: 1rem; }
.ending h2 { color: var(--echo); font-size: 1.6rem; }

.journey-player { display: grid; gap: 0.5rem; }
.journey-player > button { justify-self: center; }

.journey { display: grid; grid-template-columns: repeat(4, minmax(0, 1fr)); gap: 0.3rem; margin: 0; padding: 0; list-style: none; }
.journey li { margin: 0; padding: 0.2rem 0.3rem; border-radius: 8px; background: var(--well); color: var(--echo); font-size: 0.75rem; line-height: 1.25; text-align: center; word-spacing: -0.1em; }
.journey strong { display: block; word-spacing: normal; }
.journey .sounding { background: var(--echo); color: white; }

@media (max-width: 36rem) {
  .echo-header { margin-top: 0; font-size: 0.9rem; }
  .ending { font-size: 0.9rem; }
  .ending h2 { font-size: 1.25rem; }
}
