/* The sections that list the map's echoes and its answers. */

.listing { grid-column: 1 / -1; padding-top: 1rem; border-top: 1px solid var(--rule); }
.listing > header { display: flex; align-items: center; justify-content: space-between; margin-bottom: 0.5rem; }
.listing h3 { margin: 0; font: 600 1.3rem var(--font-heading); }
.listing :is(table, thead, tbody, tr, th, td, div) { border-color: var(--rule); background: transparent; }
.listing table { margin-bottom: 0.5rem; }
.listing td button { background: var(--well); }

/* The data table carries this color a little past each end of the row. */
.listing tbody tr:hover { --row-background: #faf4e5; background: var(--row-background); }

/* A table keeps to one row for each entry, since ten cards would fill two screens. */
@media (max-width: 36rem) {
  .listing table { font-size: 0.78rem; }
  .listing :is(th, td) { padding: 0.2rem 0.35rem; }
  .listing th, .listing th button { white-space: normal; font-size: inherit; text-align: start; }
  .listing td:not(.wrap) { word-spacing: -0.2em; }
  .listing td.wrap { min-width: 0; line-height: 1.2; }
  .listing td button { gap: 0.15rem; padding-inline: 0.35rem; }
}
