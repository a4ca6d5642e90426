/* The card between the trees. */

/* Quick taps mustn't select text, or zoom or scroll a phone's screen. */
.woods { touch-action: manipulation; -webkit-tap-highlight-color: transparent; }
.woods.in-play { touch-action: none; user-select: none; -webkit-user-select: none; cursor: pointer; }

.turn {
  grid-area: panel;
  display: flex;
  flex-direction: column;
  gap: 1rem;
  outline: none;
  text-align: center;
}

.turn .lead { font-size: 1.05rem; text-wrap: balance; }

.turn > footer {
  display: flex;
  flex-wrap: wrap;
  gap: 0.5rem;
  align-items: center;
  justify-content: space-between;
  padding-top: 0.9rem;
  border-top: 1px solid var(--rule);
}

.steps {
  display: grid;
  grid-template-columns: repeat(3, 1fr);
  gap: 1rem;
  margin: 0.25rem 0;
  padding: 0;
  list-style: none;
  font-size: 0.92rem;
}

.steps li { margin: 0; counter-increment: step; }
.steps strong { display: block; }

.steps li::before {
  content: counter(step);
  display: grid;
  place-content: center;
  width: 2rem;
  height: 2rem;
  margin: 0 auto 0.4rem;
  border-radius: 50%;
  background: var(--woodpecker);
  color: white;
  font-weight: 700;
}

.steps li:nth-child(2)::before { background: var(--you); }
.steps li:nth-child(3)::before { background: var(--pattern); }

.actions { display: flex; flex-wrap: wrap; gap: 0.5rem; justify-content: center; align-self: center; }
.actions .primary { min-height: 2.9rem; padding-inline: 1.6rem; font-size: 1.05rem; }

/* A review's buttons take no presses at first, in case one is a late tap. */
.locked { pointer-events: none; }

.pad {
  --bead: var(--woodpecker);
  display: grid;
  gap: 1.75rem;
  place-content: center;
  min-height: min(24.5rem, 48dvh);
  padding: 1rem;
  border: 2px dashed transparent;
  border-radius: 14px;
  background: var(--well);
}

.pad.yours { --bead: var(--you); border-color: var(--you); background: #e3f1f0; }
.pad h2 { color: var(--bead); font-size: 2.6rem; }
.pad .lead { min-height: 2lh; }

.beads { display: flex; flex-wrap: wrap; gap: 0.6rem; justify-content: center; }
.beads span { width: 2rem; height: 2rem; border: 2.5px solid var(--bead); border-radius: 50%; }
.beads .done { background: var(--bead); }
.beads .extra { --bead: #b3ab98; }

.choices { display: flex; flex-wrap: wrap; gap: 0.5rem; }
.turn .segmented { background: var(--well); }
.turn .segmented button { padding-block: 0.25rem; }

.progress { display: flex; gap: 0.6rem; align-items: center; color: var(--faint); font-size: 0.875rem; }
.notches { display: flex; gap: 2px; }
.notches span { width: 5px; height: 16px; border-radius: 3px; background: var(--rule); }
.notches .done { background: var(--you); }

@media (max-width: 36rem) {
  .turn { gap: 0.8rem; }
  .turn > footer { column-gap: 0; }
  .turn > footer:has(.choices), .choices { justify-content: center; column-gap: 0.5rem; }
  .turn > footer .actions { gap: 0; }
  .turn > footer .actions svg, .in-play .notches { display: none; }
  .steps { gap: 0.5rem; font-size: 0.85rem; }
}

@media (max-height: 30rem) {
  .pad { gap: 0.6rem; }
}
