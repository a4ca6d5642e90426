@import "stet/look";
@import "./styles/woods.css";
@import "./styles/turn.css";
@import "./styles/review.css";
@import "./styles/map.css";
@import "./styles/map_layout.css";
@import "./styles/tables.css";
@import "./styles/echo.css";
@import "./styles/contrast.css";

@palette { color: #1f5c4d }

:root {
  --font-heading: "Iowan Old Style", "Palatino Linotype", Palatino, Georgia, serif;
  --radius: 10px;
  --ink: #21332f;
  --faint: #5c6b63;
  --paper: #fffaf0;
  --well: #f6eedb;
  --rule: #e2d8c1;
  --pine: #17352f;
  --pine-shadow: #17352f80;
  --woodpecker: #c93a2e;
  --you: #16708a;
  --pattern: #96630a;
  --echo: #7a3fa8;
  --echo-well: #efe4f7;
  --gold: #f2b63c;
}

.app {
  position: relative;
  isolation: isolate;
  display: grid;
  grid-template: auto 1fr / minmax(0, 1fr);
  min-height: 100dvh;
  overflow: clip;
  color: var(--ink);
  background: #2f5f55;
}

.masthead {
  z-index: 1;
  display: flex;
  flex-wrap: wrap;
  gap: 0.5rem 1.5rem;
  align-items: center;
  justify-content: space-between;
  padding: 0.6rem 1.5rem;
  background: var(--pine);
  color: var(--paper);
}

.masthead h1 {
  margin: 0;
  font-size: 1.35rem;
  font-weight: 600;
}

.masthead [role="tablist"] { gap: 0.25rem; margin: 0; border: 0; box-shadow: none; }

.masthead [role="tab"] {
  min-height: 2rem;
  padding: 0 0.9rem;
  border: 0;
  border-radius: 1rem;
  box-shadow: none;
  color: #cfdccf;
  outline-color: var(--gold);
}

.masthead [role="tab"][aria-selected="true"] { background: var(--paper); color: var(--ink); }

main, [role="tabpanel"] { display: grid; grid-template-columns: minmax(0, 1fr); margin: 0; padding: 0; }

main:has(> .unreadable) { grid-template-rows: auto 1fr; }
.unreadable { z-index: 1; padding: 0.5rem 1.5rem; background: var(--gold); font-weight: 600; text-align: center; }

.sheet {
  z-index: 1;
  padding: 1.5rem 1.75rem;
  border-radius: 18px;
  background: var(--paper);
  box-shadow: 0 12px 40px -12px var(--pine-shadow);
}

h2 { margin: 0; font: 600 1.9rem/1.15 var(--font-heading); text-wrap: balance; }
p { margin: 0; }
.hint { color: var(--faint); font-size: 0.875rem; }

@media (max-width: 36rem) {
  .masthead { gap: 0.25rem; padding-inline: 0.7rem; }
  .masthead h1 { font-size: 1.05rem; }
  .masthead [role="tab"] { padding-inline: 0.55rem; font-size: 0.85rem; }
  .sheet { padding: 1rem; }
  h2 { font-size: 1.55rem; }
}
