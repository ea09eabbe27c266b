/* The coach's row has room for her longest advice, and doesn't grow, so that the keys stay put under
   a child's finger. */
.practice {
  display: grid;
  grid-template: "name name" auto "desk coach" 13rem "desk controls" 1fr / minmax(0, 1fr) min(25rem, 48%);
  gap: 1rem 1.5rem;
  padding: 1rem max(0.7rem, 50% - 35rem);
}

/* A browser would otherwise scroll to follow her box down the sheet. */
main { min-height: calc(100dvh - 4rem); outline: 0; overflow-anchor: none; }
header { grid-area: name; }
h1 { font-size: 1.3rem; overflow-wrap: anywhere; }
.controls { grid-area: controls; }
.desk { grid-area: desk; container-type: inline-size; --height: max(28rem, 100dvh - 18rem); }

.desk :global(.sheet) {
  --square: min(4rem, 100cqw / (var(--columns) + 1), var(--height) / (var(--rows) + 1));
}

/* A browser scrolls to what gets the focus, unless that already spans the window. */
.held-still :global(.box) { scroll-margin: 1000vmax; }

.desk :global(.writing-brought_down) { animation: come-down 0.5s ease-out; }
@keyframes come-down { from { translate: 0 calc(var(--square) * -2); opacity: 0.2; } }

@media (width < 46rem) {
  .practice {
    grid-template: "name" "desk" "coach" minmax(8rem, 1fr) "controls" / minmax(0, 1fr);
    min-height: calc(100dvh - 4rem);
    gap: 0.35rem;
    padding-block: 0.35rem;
  }

  /* The sheet takes what the rest leaves, so that no key has to be scrolled to. */
  .desk { --height: max(12.5rem, 100dvh - 27.5rem); }
}

/* On a low screen, the sheet is beside the coach and the keys, and together they just fill it. */
@media (orientation: landscape) and (width >= 35rem) and ((height < 40rem) or (width < 46rem)) {
  .practice {
    --room: max(19rem, 100dvh - var(--bar, 4.3rem));
    grid-template: "name coach" 1.6rem "desk coach" minmax(0, 1fr) "desk controls" auto / minmax(0, 1fr) min(27rem, 49%);
    height: var(--room);
    min-height: 0;
    gap: 0.3rem 0.5rem;
    padding: 0.3rem max(0.4rem, 50% - 35rem);
  }

  header { flex-wrap: nowrap; }
  header :global(.avatar) { width: 1.6rem; height: 1.6rem; }
  h1 { overflow: hidden; font-size: 1rem; text-overflow: ellipsis; white-space: nowrap; }
  .tally { font-size: 0.82rem; white-space: nowrap; }
  .desk { --height: calc(var(--room) - 2.5rem); }
}

/* The bar at the top is lower here. */
@media (orientation: landscape) and (height < 30rem) {
  .practice { --bar: 2.6rem; }
}
