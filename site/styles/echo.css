/* Echoes, on the turn's card and on the map. */

.follow { border-color: var(--echo); background: transparent; color: var(--echo); }
.actions .follow { min-height: 2.9rem; }

.echo-header {
  display: flex;
  align-items: center;
  justify-content: space-between;
  min-height: 2.4rem;
  margin-top: -0.5rem;
  padding: 0 0.3rem 0 0.8rem;
  border-radius: 10px;
  background: #efe4f7;
  color: var(--echo);
  text-align: left;
}

.echo-header button { color: inherit; }

/* A late tap mustn't stop the echo. */
.turn:has(.unsettled) .echo-header { pointer-events: none; }

.verdicts { display: grid; gap: 1rem; }
.ending h2 { color: var(--echo); font-size: 1.6rem; }

@media (max-width: 36rem) {
  .echo-header { margin-top: 0; font-size: 0.9rem; }
  .ending { font-size: 0.9rem; }
  .ending h2 { font-size: 1.25rem; }
}
