@import "stet/look";
@import "./styles/woods.css";

@palette { color: #1f5c4d }

:root {
  --font-heading: "Iowan Old Style", "Palatino Linotype", Palatino, Georgia, serif;
  --radius: 10px;
  --ink: #21332f;
  --faint: #5c6b63;
  --paper: #fffaf0;
  --rule: #e2d8c1;
  --woodpecker: #c93a2e;
  --you: #16708a;
  --pattern: #96630a;
  --gold: #f2b63c;
}

.app {
  position: relative;
  isolation: isolate;
  display: grid;
  grid-template: auto 1fr / minmax(0, 1fr);
  min-height: 100dvh;
  overflow: clip;
  color: var(--ink);
  background: linear-gradient(#f3e6c8, #fbd9a8 35dvh, #f7b98c 60dvh);
}

.masthead {
  z-index: 1;
  display: flex;
  flex-wrap: wrap;
  gap: 0.5rem 1.5rem;
  align-items: center;
  justify-content: space-between;
  padding: 0.6rem 1.5rem;
  background: #17352f;
  color: var(--paper);
}

.masthead h1 {
  margin: 0;
  font-size: 1.35rem;
  font-weight: 600;
}
