/* fit.css lays the screen out, and sets --bar and --sheet-height. */

/* A browser would otherwise scroll to follow her box down the sheet. */
main { min-height: calc(100dvh - var(--bar)); outline: 0; overflow-anchor: none; }
header { grid-area: name; }
h1 { font-size: 1.3rem; overflow-wrap: anywhere; }
.controls { grid-area: controls; }
.desk { grid-area: desk; container-type: inline-size; }

.desk :global(.sheet) {
  --square: min(4rem, 100cqw / (var(--columns) + 1), var(--sheet-height) / (var(--rows) + 1));
}

/* A browser scrolls to what gets the focus, unless that already spans the window. This class is
   on while `is_tapping` is, in practice.stet. */
.held-still :global(.box) { scroll-margin: 1000vmax; }

.desk :global(.writing-brought_down) { animation: come-down 0.5s ease-out; }
@keyframes come-down { from { translate: 0 calc(var(--square) * -2); opacity: 0.2; } }
