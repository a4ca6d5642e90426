/* The forest, the two trees and their birds. */

.forest { position: fixed; inset: 0; z-index: -1; width: 100%; height: 100lvh; background: linear-gradient(#f3e6c8, #fbd9a8 35%, #f7b98c 60%); }
.sun { fill: #fff6dc; }
.sun-glow { fill: #fff3cf; opacity: 0.3; }
.ridge-0 { fill: #dcc39c; }
.ridge-1 { fill: #a9b597; }
.ridge-2 { fill: #6a9381; }
.ridge-3 { fill: #2f5f55; }

.woods {
  display: grid;
  grid-template: "woodpecker panel you" 1fr / minmax(15%, 1fr) minmax(0, 37rem) minmax(15%, 1fr);
  gap: 0 min(1.5rem, 2vw);
  align-items: center;
  padding: 1rem 0;
}

.tree { width: 100%; max-width: 22rem; overflow: visible; pointer-events: none; }

.tree.woodpecker {
  --dark: #22262c; --bright: #d93d2f; --breast: #fff8ea; --bark: #6b4a37;
  grid-area: woodpecker;
  justify-self: end;
}

.tree.you {
  --dark: #14566b; --bright: #2ba3bd; --breast: #ffe9b0; --bark: #7b6048;
  grid-area: you;
  transform: scaleX(-1);
}

.tree .trunk { fill: var(--bark); }
.tree .trunk-shade { fill: #1d110a; opacity: 0.2; }
.tree .bark { fill: none; stroke: #24150c; stroke-opacity: 0.3; stroke-width: 3; stroke-linecap: round; }
.tree .bough { fill: none; stroke: var(--bark); stroke-width: 11; stroke-linecap: round; }
.tree .leaf { fill: #4d8560; }
.tree .leaf:nth-of-type(odd) { fill: #79a562; }
.tree .scar { fill: #e8c48f; }
.tree .dark { fill: var(--dark); }
.tree .bright { fill: var(--bright); }
.tree .breast { fill: var(--breast); }
.tree .glint { fill: #fffdf6; }
.tree .beak { fill: #3f444b; }
.tree .eye { fill: #15171a; }
.tree .legs { fill: none; stroke: #3f444b; stroke-width: 4; stroke-linecap: round; stroke-linejoin: round; }
.tree .spots { fill: none; stroke: #fffdf6; stroke-width: 6; stroke-linecap: round; stroke-dasharray: 0.1 11; }
.tree .ripple { fill: none; stroke: var(--bright); stroke-width: 4; }
.tree .chip { fill: #f6dcab; }

@media (prefers-reduced-motion: reduce) {
  .tree .chip { display: none; }
  .tree .ripple { r: 22px; }
}

/* On a narrow screen the birds go above the card, unless it's a phone that's held sideways. */
@media (max-width: 56rem) and (orientation: portrait) {
  .woods {
    grid-template: "woodpecker you" auto "panel panel" 1fr / 1fr 1fr;
    gap: 0 1rem;
    align-items: start;
    padding: 0.5rem 0.6rem 1rem;
  }

  .tree { max-width: min(14rem, 20dvh); }
}
