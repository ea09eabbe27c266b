/* Whoever draws a sheet sets --square, which is the side of one square. */
.sheet {
  --ruling: max(2px, var(--square) / 18) solid var(--print);
  display: grid;
  grid-template: repeat(var(--rows), var(--square)) / repeat(var(--columns), var(--square));
  justify-content: center;
  padding-block: calc(var(--square) / 2);
  border-radius: var(--radius);
  background:
    linear-gradient(var(--grid) 1px, transparent 0),
    linear-gradient(90deg, var(--grid) 1px, transparent 0), var(--paper);
  background-size: var(--square) var(--square);
  /* This keeps the printed squares under the figures, whether the columns are odd or even. */
  background-position: calc(50% + var(--square) * (var(--columns) - 1) / 2) calc(var(--square) / 2);
  box-shadow: var(--lift);
  color: var(--print);
  font-size: calc(var(--square) * 0.66);
  font-weight: 600;
  line-height: var(--square);
}

.writing { position: relative; white-space: nowrap; }
.figure { display: inline-block; width: var(--square); text-align: center; }
.writing-product, .writing-remainder { color: var(--pencil); }
.writing-quotient { color: var(--primary-text); }
.writing-product { border-bottom: var(--ruling); }

.corner { border-left: var(--ruling); border-bottom: var(--ruling); }

.sheet-roof .writing-dividend::before {
  content: "";
  position: absolute;
  inset: 0;
  border-top: var(--ruling);
  border-left: var(--ruling);
}

.spotlight { margin: 0.14em 2px; border-radius: 0.25em; background: var(--highlighter); }
