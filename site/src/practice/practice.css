/* The coach's row has room for her longest advice, and doesn't grow, so that the keys stay put under
   a child's finger. */
.practice {
  display: grid;
  grid-template: "name name" auto "desk coach" 13rem "desk controls" 1fr / minmax(0, 1fr) min(25rem, 48%);
  gap: 1rem 1.5rem;
  padding: 1rem max(0.7rem, 50% - 35rem);
}

main { min-height: calc(100dvh - 4rem); outline: 0; }
header { grid-area: name; }
h1 { font-size: 1.3rem; overflow-wrap: anywhere; }
.controls { grid-area: controls; }
.desk { grid-area: desk; container-type: inline-size; --height: max(28rem, 100dvh - 18rem); }

.desk :global(.sheet) {
  --square: min(4rem, 100cqw / (var(--columns) + 1), var(--height) / (var(--rows) + 1));
}

.desk :global(.writing-brought_down) { animation: come-down 0.5s ease-out; }
@keyframes come-down { from { translate: 0 calc(var(--square) * -2); opacity: 0.2; } }

@media (width < 46rem) {
  .practice {
    grid-template: "name" "desk" "coach" minmax(8rem, 1fr) "controls" / minmax(0, 1fr);
    min-height: calc(100dvh - 4rem);
    gap: 0.35rem;
    padding-block: 0.35rem;
  }

  /* The sheet takes what the rest leaves, so that no key has to be scrolled to. */
  .desk { --height: max(12.5rem, 100dvh - 27.5rem); }
}
