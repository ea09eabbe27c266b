/* How a child's screen fits its window. Every size that another depends on is here, and so is every
   rule that goes by the window's shape, since a browser can't share a query between sheets. Each
   selector here outweighs the one in the view's own sheet. practice/keypad.tests measures the result. */

:root {
  /* The bar at the top, which app.css draws. What's in it has to be no taller. */
  --bar: 4rem;
  --low-bar: 2.6rem;
}

/* A wide screen has the sheet beside the coach and the keys. The coach's row has room for her longest
   advice, and doesn't grow, so that the keys stay put under a child's finger. */
.practice {
  /* Her name, the gaps, and her emblems under the sheet. */
  --around-sheet: 14rem;
  --sheet-height: max(28rem, 100dvh - var(--bar) - var(--around-sheet));
  display: grid;
  grid-template: "name name" auto "desk coach" 13rem "desk controls" 1fr / minmax(0, 1fr) min(25rem, 48%);
  gap: 1rem 1.5rem;
  padding: 1rem max(0.7rem, 50% - 35rem);
}

/* A narrow screen has one column. The sheet takes what the rest leaves, so that no key has to be
   scrolled to. */
@media (width < 46rem) {
  .practice {
    --row-gap: 0.35rem;
    --coach-row: 8rem;
    --key: 2.6rem;
    --key-gap: 0.3rem;
    /* This one is measured, and not set. It's the height of her avatar, and a pixel to spare. */
    --name-row: 2.45rem;
    --keypad-row: calc(4 * var(--key) + 3 * var(--key-gap));
    /* There are three gaps between the rows, and one at each end. */
    --around-sheet: calc(var(--name-row) + var(--coach-row) + var(--keypad-row) + 5 * var(--row-gap));
    --sheet-height: max(12.5rem, 100dvh - var(--bar) - var(--around-sheet));
    grid-template: "name" "desk" "coach" minmax(var(--coach-row), 1fr) "controls" / minmax(0, 1fr);
    min-height: calc(100dvh - var(--bar));
    gap: var(--row-gap);
    padding-block: var(--row-gap);
  }

  .practice :is(.keypad, .figures, .tools) { gap: var(--key-gap); }
  .practice .keypad button { min-height: var(--key); }
  .practice .figures button { font-size: 1.3rem; }
}

/* A sideways screen that's short or narrow has two columns again, which together just fill it. */
@media (orientation: landscape) and (width >= 35rem) and ((height < 40rem) or (width < 46rem)) {
  .practice {
    --row-gap: 0.3rem;
    --name-row: 1.6rem;
    /* The bar, and a little to spare. A low bar replaces this, below. */
    --above: calc(var(--bar) + 0.3rem);
    --room: max(19rem, 100dvh - var(--above));
    /* There's one gap under her name, and one at each end. */
    --around-sheet: calc(var(--name-row) + 3 * var(--row-gap));
    --sheet-height: calc(var(--room) - var(--around-sheet));
    grid-template: "name coach" var(--name-row) "desk coach" minmax(0, 1fr) "desk controls" auto / minmax(0, 1fr) min(27rem, 49%);
    height: var(--room);
    min-height: 0;
    gap: var(--row-gap) 0.5rem;
    padding: var(--row-gap) max(0.4rem, 50% - 35rem);
  }

  .practice header { flex-wrap: nowrap; }
  .practice header .avatar { width: var(--name-row); height: var(--name-row); }
  .practice h1 { overflow: hidden; font-size: 1rem; text-overflow: ellipsis; white-space: nowrap; }
  .practice .tally { font-size: 0.82rem; white-space: nowrap; }

  /* The keypad has three rows, so that the coach keeps room for her advice. */
  .practice :is(.keypad, .figures, .tools) { gap: 0.3rem; }
  .practice .keypad { grid-template: auto 3.4rem / minmax(0, 5fr) minmax(0, 2fr); }
  .practice .keypad button { min-height: clamp(2.5rem, 11.5dvh, 3.3rem); }
  .practice .keypad small { display: none; }
  .practice .figures { grid-column: 1 / -1; }
  .practice .figures button { font-size: 1.3rem; }
  .practice .tools button { font-size: 0.72rem; }

  .practice .hand-in {
    flex-direction: column;
    gap: 0.1rem;
    font-size: 0.82rem;
    line-height: 1.1;
    white-space: normal;
  }

  /* A finished problem takes the keypad's place. */
  .practice .controls .stack { display: grid; grid-template-columns: 1fr 1fr; gap: 0.3rem; }
  .practice .controls label { gap: 0; margin: 0; font-size: 0.82rem; }
  .practice .proof { grid-column: 1 / -1; padding: 0.3rem; font-size: 0.82rem; }
  .practice .proof h2 { margin: 0; font-size: 1rem; }
  .practice .proof p { margin: 0; }
  .practice .equation { font-size: 1.15rem; }

  .practice .next {
    align-self: end;
    height: auto;
    padding-inline: 0.4rem;
    font-size: 1rem;
    line-height: 1.1;
    white-space: normal;
  }
}

/* On a phone that's held sideways, a child's screen needs the height, so every screen has a low bar. */
@media (orientation: landscape) and (height < 30rem) {
  header.top { min-height: var(--low-bar); padding-block: 0 6px; }
  header.top::after { height: 6px; border-block-width: 1px; background-size: 8px 4px; }
  header.top nav a { height: 2.2rem; min-height: 0; }
  .practice { --above: var(--low-bar); }
}

/* On a narrow screen, and under a low bar, the coach is smaller, so that her advice fits her row. */
@media (width < 46rem), (orientation: landscape) and (height < 30rem) {
  .practice .coach { grid-template-columns: 2.6rem 1fr; }
  .practice .speech { gap: 0.2rem; padding: 0.5rem 0.7rem; }
  .practice .speech p { font-size: 0.82rem; }
  .practice .speech .lead { font-size: 1rem; }
}
