/* A high-contrast theme paints over every background, and gives a clear border a color. So what's
   shown only by one of those takes the theme's own colors here. */

@media (forced-colors: active) {
  .pad:not(.yours), .sample > div:not(.sounding) { border-color: Canvas; }

  .app :is(.replays .sounding, .journey .sounding, .masthead [role="tab"][aria-selected="true"]) {
    forced-color-adjust: none;
    background: Highlight;
    color: HighlightText;
    outline-color: CanvasText;
  }

  .notches span, .favorites .bar { border: 1px solid CanvasText; }
  .beads .done, .notches .done, .favorites .bar span { background: CanvasText; }
  .beads .extra { border-style: dashed; background-clip: content-box; padding: 0.3rem; }

  /* The triangle keeps its colors, so its legend does too. Its corners' names lie on the card. */
  .legend span { forced-color-adjust: none; }
  .triangle .corner { fill: CanvasText; }
}
