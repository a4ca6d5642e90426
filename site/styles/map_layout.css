/* Where the parts of the map's screen go. The window's size makes two choices: how many columns the
   sheet has, and where the card and the legend go. Any window matches just one query of each. */

.atlas { display: grid; gap: 1.5rem 2.5rem; align-self: start; margin: 1.1rem auto; }
.atlas figure { margin: 0; }

/* ---- The sheet has the findings below the figure, or beside it. ---- */

@media (width <= 66rem) {
  .atlas { grid-template-columns: minmax(0, 1fr); width: min(48rem, 100% - 1.2rem); }
}

@media (width > 66rem) {
  .atlas { grid-template-columns: minmax(0, 1fr) 22rem; width: min(74rem, 100% - 1.2rem); }
}

/* ---- The card and the legend go in the triangle's empty corners, below it or beside it. ----

   The window's width    Beside, if its height is    Otherwise
   under 40rem           never                       below
   40rem to 44rem        under 46rem                 below
   up to 66rem           under 42rem                 in the corners
   over 66rem            under 32rem                 in the corners

   The drawing is 700 units by 640 (views/triangle.stet), and its font's size is in those units. So
   a smaller triangle needs a larger font to keep its labels 12 pixels tall. */

/* In the corners. */
@media (44rem < width <= 66rem) and (height >= 42rem), (width > 66rem) and (height >= 32rem) {
  /* This keeps the whole triangle in view on a short screen. About 7rem of the height goes to the
     masthead and the margins, and the triangle is 1.09 times as wide as what's left, since that's
     700 / 640. The findings, the gap and the sheet's padding are 28rem wide. */
  .atlas { max-width: max(62rem, (100dvh - 7rem) * 1.09 + 28rem); }

  .atlas figure { position: relative; }
  .triangle { font-size: 13px; --corner-size: 1.25em; }
  .sample { position: absolute; top: 0; right: 0; width: 29%; }
  .sample .journey { grid-template-columns: 1fr 1fr; }
  .legend { position: absolute; top: 0.25rem; left: 0; }
}

/* Below. A card's rhythms stand side by side, and its button or its journey has a row to itself. */
@media (width < 40rem), (40rem <= width <= 44rem) and (height >= 46rem) {
  .sample { align-items: center; grid-auto-columns: 1fr; min-height: 4rem; margin-top: 0.5rem; font-size: 0.85rem; }
  .sample:not(:has(> button, .journey)) { grid-auto-flow: column; }
  .sample:has(> button) { grid-template-columns: 1fr 1fr; }
  .sample > button { grid-column: 1 / -1; }
  .legend { grid-template-columns: 1fr 1fr; margin-top: 0.75rem; }

  @media (width > 36rem) {
    .triangle { font-size: 17px; --corner-size: 1.25em; }
  }

  /* On a phone the triangle takes the sheet's whole width, and its labels are as big as will fit. */
  @media (width <= 36rem) {
    .drawing { margin-inline: -0.9rem; }
    .triangle { font-size: 23px; --corner-size: 1em; }
  }
}

/* Beside, where the triangle has to shrink to fit the window's height. */
@media (40rem <= width <= 44rem) and (height < 46rem),
  (44rem < width <= 66rem) and (height < 42rem),
  (width > 66rem) and (height < 32rem) {
  /* The triangle is as tall as the window, less its scroll margin of 4px above and below. It stops
     shrinking at 352px wide, which still fits a window that's 331px tall. */
  .atlas figure {
    display: grid;
    grid-template: auto 1fr / minmax(0, max(352px, (100svh - 8px) * 700 / 640)) minmax(11rem, 1fr);
    gap: 0.5rem 0.75rem;
    align-items: start;
  }

  .drawing { grid-row: span 2; container-type: inline-size; scroll-margin-block: 4px; }
  .sample { grid-template-columns: 1fr; max-width: 20rem; font-size: 0.85rem; }
  .sample .journey { grid-template-columns: 1fr 1fr; }
  .legend { grid-template-columns: 1fr; }

  /* A font of size n is 12 pixels tall once the drawing is 12 * 700 / n pixels wide. That's 350px
     for 24, 400px for 21 and just under 495px for 17. */
  .triangle { --corner-size: 1em; }
  @container (width <= 400px) { .triangle { font-size: 24px; } }
  @container (400px < width <= 495px) { .triangle { font-size: 21px; } }
  @container (width > 495px) { .triangle { font-size: 17px; } }

  /* In a narrow window, the card has the same least height as when it's below. */
  @media (width <= 44rem) {
    .sample { align-items: center; min-height: 4rem; }
  }
}
